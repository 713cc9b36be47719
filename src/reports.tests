import tasks
import server/scenarios { anonymous, kill, start, wait }
import ./helpers/accounts { controller, invited, signed_in }
import ./helpers/networks { add_test_lines }
import ./helpers/reporting { along, blocking, clearing, reporting_all }
import ./helpers/running { open_problems, what_runs }
import ./main { play }
import ./people
import ./roles { Role }

with scenarios

const all_running: List<Text> = ["1 Eira–Käpylä", "2 Arabia–Töölö", "10 Töölö–Haaga"]

// What's left when the track between Kamppi and Kaisaniemi is blocked.
const cut_at_kamppi: List<Text> = [
  "1 Eira–Kamppi", "1 Hakaniemi–Käpylä", "2 Arabia–Sörnäinen", "2 Kamppi–Töölö", "10 Töölö–Haaga",
]

test "a report cuts each line that uses the stretch back to its own turning points" {
  play(() => {
    add_test_lines()
    kaisa = controller("kaisa")
    expect what_runs() == all_running
    kaisa.send(blocking("Kamppi", "Kaisaniemi"))
    expect what_runs() == cut_at_kamppi
    expect kaisa.send(clearing(open_problems()[0])) == [0]
    expect what_runs() == all_running
  })
}

test "a stretch with two reports stays closed until both are cleared, in either order" {
  play(() => {
    add_test_lines()
    (kaisa, mikko) = (controller("kaisa"), controller("mikko"))
    kaisa.send(blocking("Kamppi", "Kaisaniemi"))
    mikko.send(blocking("Kaisaniemi", "Kamppi", :overhead_wire))
    (both, first) = (open_problems(), each(0, 1))

    expect kaisa.send(clearing(both[first])) == [1]
    expect what_runs() == cut_at_kamppi and open_problems() == [both[1 - first]]
    expect mikko.send(clearing(both[1 - first])) == [0]
    expect what_runs() == all_running
  })
}

test "two controllers who clear the same report at once don't clear the other one" {
  play(() => {
    simulate(only: [], () => {
      add_test_lines()
      controllers = [controller("kaisa"), controller("mikko")]
      reporting = blocking("Kamppi", "Kaisaniemi")
      _ = tasks.map(controllers, it => it.post_call(reporting))
      both = open_problems()
      expect both.size == 2

      replies = tasks.map(controllers, it => it.post_call(clearing(both[0])))
      expect replies.count(reply => reply.status() == 200) == 1
      expect replies.count(reply => reply.contains("has already cleared that report.")) == 1
      expect what_runs() == cut_at_kamppi and open_problems() == [both[1]]
    })
  })
}

test "a report is saved once, even if the server crashes or its disk fails" {
  play(() => {
    add_test_lines()
    same_call = controller("kaisa").with_header("idempotency-key", "first-report")
    reporting = blocking("Kamppi", "Kaisaniemi")
    _ = simulate(() => same_call.post_call(reporting))
    same_call.send(reporting)
    kill()
    start([])
    expect open_problems().size == 1 and what_runs() == cut_at_kamppi
  })
}

test "only the track between neighbors can be reported" {
  play(() => {
    add_test_lines()
    expect controller("kaisa").send(blocking("Eira", each("Eira", "Kamppi", "Haaga"))) fails e
      and e.message.starts_with("No line runs directly between those stops.")
  })
}

test "a report closes each of its stretches, and one that's listed twice counts once" {
  play(() => {
    add_test_lines()
    kaisa = controller("kaisa")
    stretches = along(["Kamppi", "Kaisaniemi"]) + along(["Töölö", "Meilahti"])
    kaisa.send(reporting_all(stretches + along(["Kaisaniemi", "Kamppi"]) + stretches))
    expect open_problems().map(it => it.stretches) == [stretches]
    expect what_runs() == cut_at_kamppi[..4]
  })
}

test "a report is refused whole if it has no stretch, or one that's on no line" {
  play(() => {
    add_test_lines()
    kaisa = controller("kaisa")
    expect kaisa.send(reporting_all([])) fails e and e.message == "Choose at least one stretch."
    expect kaisa.send(reporting_all(along(["Eira", "Erottaja", "Haaga", "Meilahti"]))) fails e
      and e.message.starts_with("No line runs directly between those stops.")
    expect open_problems() == [] and what_runs() == all_running
  })
}

test "clearing some stretches changes no other stretch and no other report" {
  play(() => {
    add_test_lines()
    kaisa = controller("kaisa")
    kaisa.send(reporting_all(along(["Kaisaniemi", "Kamppi", "Töölö", "Meilahti"])))
    kaisa.send(blocking("Kamppi", "Kaisaniemi"))
    [parade, car] = open_problems() else panic("there are two reports")
    expect kaisa.send(Server.reports.clear(Seen.of(parade), [])) fails e
      and e.message == "Choose at least one stretch."
    expect kaisa.send(Server.reports.clear(Seen.of(car), parade.stretches)) fails e
      and e.message == "That stretch isn't in this report."

    clearing_two = Server.reports.clear(Seen.of(parade), along(["Töölö", "Kamppi", "Kaisaniemi"]))
    expect kaisa.send(clearing_two) == [0, 1]
    expect open_problems() == [Problem { ..parade, stretches: along(["Töölö", "Meilahti"]) }, car]
    expect what_runs() == cut_at_kamppi[..4]
    expect kaisa.send(clearing(parade)) fails e and e.code == "changed_elsewhere"
  })
}

test "an estimate has to be in the future, and reopens nothing when it passes" {
  play(() => {
    add_test_lines()
    kaisa = controller("kaisa")
    expect kaisa.send(blocking("Kamppi", "Kaisaniemi", until: Clock.now() - 1m)) fails e
      and e.message.starts_with("That time has already passed.")
    kaisa.send(blocking("Kamppi", "Kaisaniemi", until: Clock.now() + 10m))
    wait(1h)
    expect what_runs() == cut_at_kamppi

    Problem { id, details, .. } = open_problems()[0]
    stale = Details { ..details, expected_until: Clock.now() - 1m }
    expect kaisa.send(Server.reports.update(id, Edit.of(details, stale))) fails e
      and e.message.starts_with("That time has already passed.")
    reworded = Details { ..details, message: "The tow truck is late." }
    expect kaisa.send(Server.reports.update(id, Edit.of(details, reworded))) == reworded
  })
}

test "a report that has been updated isn't cleared from a screen that's out of date" {
  play(() => {
    add_test_lines()
    (kaisa, mikko) = (controller("kaisa"), controller("mikko"))
    kaisa.send(blocking("Kamppi", "Kaisaniemi"))
    seen = open_problems()[0]
    _ = mikko.send(Server.reports.update(seen.id, Edit.of(seen.details, Details {
      cause: :collision,
    })))

    expect kaisa.send(clearing(seen)) fails e and e.code == "changed_elsewhere"
    expect what_runs() == cut_at_kamppi
  })
}

test "a controller who has been disabled can't clear their report, which stays for the next shift" {
  play(() => {
    add_test_lines()
    (kaisa, kaisa_id) = invited("kaisa", :controller)
    kaisa.send(blocking("Kamppi", "Kaisaniemi"))
    signed_in("admin").send(Server.people.set_disabled(kaisa_id, true))
    expect kaisa.send(clearing(open_problems()[0])) fails e and e.kind is :signed_out
    expect what_runs() == cut_at_kamppi
    expect controller("mikko").send(clearing(open_problems()[0])) == [0]
  })
}

test "only a controller reports, updates or clears a problem" {
  play(() => {
    add_test_lines()
    controller("kaisa").send(blocking("Kamppi", "Kaisaniemi"))
    (outsider, _) = invited("ann", each(Role.passenger, Role.planner))
    problem = open_problems()[0]
    updating = Server.reports.update(problem.id, Edit.of(problem.details, Details { cause: :snow }))
    reason = "Only a traffic controller can report, update or clear a problem."
    expect outsider.send(blocking("Eira", "Erottaja")) fails e and e.message == reason
    expect outsider.send(updating) fails e and e.message == reason
    expect outsider.send(clearing(problem)) fails e and e.message == reason
    expect anonymous().send(clearing(problem)) fails e and e.kind is :signed_out
    expect open_problems() == [problem]
  })
}
