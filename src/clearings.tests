// The clearings that were just made. A scene starts on a Monday, just after 9:00.
import calls { Seen }
import server/scenarios { TestClient, anonymous, kill, start }
import ../share/problems { Details }
import ./account { joined, signed_in }
import ./announcing { announcing, cancelling, coming, on, wait_until }
import ./main { play }
import ./people { invited }
import ./reports { along, clearing, controller, open_problems, reporting_all }
import ./sample { load_sample }

with scenarios

// Loads the sample, and has Kaisa report the ticket's car. Returns her.
pub fn report_car() -> TestClient {
  load_sample()
  kaisa = controller("kaisa")
  kaisa.send(Server.reports.add(along(["Erottaja", "Ylioppilastalo"]), Details {
    cause: :parked_car,
    message: "Tow truck on its way",
    expected_until: on(:monday, "10:00"),
  }))

  kaisa
}

pub fn clear_at(who: TestClient, clock: Str, cause: Cause = :parked_car) {
  problem = open_problems().first_where(it => it.details.cause == cause) else panic("it isn't open")
  wait_until(on(:monday, clock))
  _ = who.send(clearing(problem))
}

pub fn just_cleared() -> List<Clearing> { signed_in("admin").send(Server.clearings.recent()) }

test "clearings are listed newest first for ten minutes, across a restart, and cancellings aren't" {
  play(() => {
    (kaisa, mikko) = (report_car(), controller("mikko"))
    kaisa.send(reporting_all(along(["Ooppera", "Töölön halli", "Kansaneläkelaitos"])))
    kaisa.send(announcing(["Eira", "Viiskulma"], on(:tuesday, "08:00")))
    expect just_cleared() == []

    wait_until(on(:monday, "09:19"))
    part = along(["Ooppera", "Töölön halli"])
    _ = mikko.send(Server.reports.clear(Seen.of(open_problems()[1]), part))
    clear_at(kaisa, "09:20")
    kaisa.send(cancelling(coming()[0]))
    kill()
    start([])
    listed = just_cleared()
    expect listed.map(it => (it.stretches, it.cause, it.clearer))
      == [(along(["Erottaja", "Ylioppilastalo"]), :parked_car, "kaisa"), (part, :event, "mikko")]
    expect 0s <= listed[0].cleared_at - on(:monday, "09:20") < 1s

    wait_until(listed[0].cleared_at + 10m - 1s)
    expect kaisa.send(Server.clearings.recent()) == listed[..1]
    wait_until(listed[0].cleared_at + 10m)
    expect kaisa.send(Server.clearings.recent()) == []
  })
}

test "planners see what was just cleared, and passengers and visitors don't" {
  play(() => {
    clear_at(report_car(), "09:20")
    expect invited("pia", :planner).0.send(Server.clearings.recent()).size == 1
    expect joined("ann").send(Server.clearings.recent()) fails e and e.kind is :forbidden
    expect anonymous().send(Server.clearings.recent()) fails e and e.kind is :signed_out
  })
}
