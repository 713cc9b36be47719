import server/scenarios
import ./account { signed_in }
import ./main { play }
import ./people { invited }
import ./reports { controller }
import ./service { what_runs }

with scenarios

pub fn load_sample() { signed_in("admin").send(Server.sample.load()) }

test "a planner can load the sample, but only into an empty network" {
  play(() => {
    expect controller("kaisa").send(Server.sample.load()) fails e and e.kind is :forbidden

    (pia, _) = invited("pia", :planner)
    pia.send(Server.sample.load())
    expect what_runs().size == 8 and what_runs()[7] == "10 Kirurgi–Pikku Huopalahti"
    expect pia.send(Server.sample.load()) fails e
      and e.message == "The sample can only be loaded while there are no lines."
  })
}
