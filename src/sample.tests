import server/scenarios
import ./helpers/accounts { controller, invited }
import ./helpers/running { what_runs }
import ./main { play }

with scenarios

test "a planner can load the sample, but only into an empty network" {
  play(() => {
    expect controller("kaisa").send(Server.sample.load()) fails e and e.kind is :forbidden

    (pia, _) = invited("pia", :planner)
    pia.send(Server.sample.load())
    expect what_runs().size == 8 and what_runs()[7] == "10 Kirurgi–Pikku Huopalahti"
    expect pia.send(Server.sample.load()) fails e
      and e.message == "The sample can only be loaded while there are no lines."
  })
}
