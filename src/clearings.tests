// The clearings that were just made, and undoing them.
import calls { Edit, Seen }
import tasks
import extra/data_table { Query }
import server/scenarios { anonymous, kill, start }
import ../share/problems { Details, Problem }
import ./helpers/accounts { controller, invited, joined, signed_in }
import ./helpers/clock { on, wait_until }
import ./helpers/networks { add_test_lines, load_sample, rerouting }
import ./helpers/reporting {
  along, announcing, blocking, cancelling, clear_at, clearing, just_cleared, report_car,
  reporting_all, undoing_newest,
}
import ./helpers/running { coming, open_problems, what_runs }
import ./history
import ./main { play }
import ./people
import ./reports

with scenarios

// What passengers are told of each open problem.
fn told() -> List<Problem> { open_problems().map(it => Problem { ..it, id: "" }) }

const too_late = "It's too late to undo that clearing. Report the problem again instead."

test "clearings are listed newest first for ten minutes, across a restart, and cancellings aren't" {
  play(() => {
    (kaisa, mikko) = (report_car(), controller("mikko"))
    kaisa.send(reporting_all(along(["Ooppera", "Töölön halli", "Kansaneläkelaitos"])))
    kaisa.send(announcing(["Eira", "Viiskulma"], on(:tuesday, "08:00")))
    expect just_cleared() == []

    wait_until(on(:monday, "09:19"))
    part = along(["Ooppera", "Töölön halli"])
    _ = mikko.send(Server.reports.clear(Seen.of(open_problems()[1]), part))
    clear_at(kaisa, "09:20")
    kaisa.send(cancelling(coming()[0]))
    kill()
    start([])
    listed = just_cleared()
    expect listed.map(it => (it.stretches, it.cause, it.clearer))
      == [(along(["Erottaja", "Ylioppilastalo"]), :parked_car, "kaisa"), (part, :event, "mikko")]
    expect 0s <= listed[0].cleared_at - on(:monday, "09:20") < 1s

    wait_until(listed[0].cleared_at + 10m - 1s)
    expect kaisa.send(Server.clearings.recent()) == listed[..1]
    wait_until(listed[0].cleared_at + 10m)
    expect kaisa.send(Server.clearings.recent()) == []
  })
}

test "planners see what was just cleared, and passengers and visitors don't" {
  play(() => {
    clear_at(report_car(), "09:20")
    expect invited("pia", :planner).0.send(Server.clearings.recent()).size == 1
    expect joined("ann").send(Server.clearings.recent()) fails e and e.kind is :forbidden
    expect anonymous().send(Server.clearings.recent()) fails e and e.kind is :signed_out
  })
}

test "an undo is accepted for ten minutes, even across a restart, and is then too late" {
  play(() => {
    load_sample()
    (kaisa, all_running) = (controller("kaisa"), what_runs())
    kaisa.send(blocking("Erottaja", "Ylioppilastalo"))
    (car, cut) = (told(), what_runs())
    clear_at(kaisa, "09:20")
    slip = just_cleared()[0]
    wait_until(on(:monday, "09:25"))
    kill()
    start([])
    if each(true, false) {
      wait_until(slip.cleared_at + 10m - 1s)
      kaisa.send(Server.clearings.undo(slip.id))
      expect told() == car and what_runs() == cut and just_cleared() == []
    } else {
      wait_until(slip.cleared_at + 10m)
      expect kaisa.send(Server.clearings.undo(slip.id)) fails e and e.message == too_late
      expect told() == [] and what_runs() == all_running
    }
  })
}

test "two controllers who undo a clearing at once bring its report back once" {
  play(() => {
    (kaisa, mikko) = (report_car(), controller("mikko"))
    car = told()
    clear_at(kaisa, "09:20")
    (undoing, controllers) = (undoing_newest(), [kaisa, mikko])
    replies = simulate(only: [], () => tasks.map(controllers, it => it.post_call(undoing)))
    first = replies.find_where(reply => reply.status() == 200) else panic("neither was accepted")
    refusal: Text = "{["kaisa", "mikko"][first]} has already undone that clearing."
    expect replies[1 - first].status() == 400 and replies[1 - first].contains(refusal)
    expect told() == car

    // Nor can it be undone again once its report has been cleared again.
    expect kaisa.send(clearing(open_problems()[0])) == [0]
    expect mikko.send(undoing) fails e and e.message == refusal
    expect told() == []
  })
}

test "an undo is saved once, even if the server crashes or its disk fails" {
  play(() => {
    add_test_lines()
    kaisa = controller("kaisa")
    kaisa.send(blocking("Kamppi", "Kaisaniemi"))
    car = told()
    _ = kaisa.send(clearing(open_problems()[0]))
    (same_call, undoing) = (kaisa.with_header("idempotency-key", "first-undo"), undoing_newest())
    _ = simulate(() => same_call.post_call(undoing))
    same_call.send(undoing)
    kill()
    start([])
    expect told() == car and just_cleared() == []
  })
}

test "an undo keeps its place beside a newer report on the stretch, and outlasts that" {
  play(() => {
    (kaisa, mikko) = (report_car(), controller("mikko"))
    (car, cut) = (told(), what_runs())
    clear_at(kaisa, "09:20")
    wait_until(on(:monday, "09:21"))
    mikko.send(blocking("Erottaja", "Ylioppilastalo", :collision))
    collision = told()
    wait_until(on(:monday, "09:22"))
    kaisa.send(undoing_newest())
    expect told() == car + collision
    expect mikko.send(clearing(open_problems()[1])) == [1] and told() == car and what_runs() == cut
  })
}

test "some stretches come back as they were, whatever has become of the rest of their report" {
  play(() => {
    add_test_lines()
    kaisa = controller("kaisa")
    kaisa.send(announcing(["Eira", "Erottaja", "Kamppi"], on(:monday, "09:10")))
    wait_until(on(:monday, "09:20"))
    (works, part) = (open_problems()[0], along(["Eira", "Erottaja"]))
    _ = kaisa.send(Server.reports.clear(Seen.of(works), part))
    undoing = undoing_newest()
    snow = Details { ..works.details, cause: :snow, expected_until: on(:monday, "12:00") }
    _ = kaisa.send(Server.reports.update(works.id, Edit.of(works.details, snow)))
    if each(false, true) { _ = kaisa.send(clearing(open_problems()[0])) }

    (rest, entries) = (told(), kaisa.send(Server.history.list(Query {})))
    signed_in("admin").send(undoing)
    expect told() == rest + [Problem { ..works, id: "", stretches: part }]
    expect kaisa.send(Server.reports.open()).all(it => it.reporter == "kaisa")

    // Its entry is marked, and the history is otherwise as it was.
    marked = entries.rows.map(it => if it.stretches == "Eira–Erottaja" {
      history.Entry { ..it, outcome: :undone("Admin") }
    } else {
      it
    })

    expect kaisa.send(Server.history.list(Query {})).rows == marked
  })
}

test "a report can be cleared and brought back any number of times" {
  play(() => {
    kaisa = report_car()
    car = told()
    for _ in 0..40 {
      _ = kaisa.send(clearing(open_problems()[0]))
      kaisa.send(Server.clearings.undo(kaisa.send(Server.clearings.recent())[0].id))
    }

    expect told() == car and open_problems()[0].id.size < 100
  })
}

test "a controller whose screen missed a clearing and its undo isn't told that the track is clear" {
  play(() => {
    kaisa = report_car()
    seen = open_problems()[0]
    clear_at(kaisa, "09:20")
    kaisa.send(undoing_newest())
    expect kaisa.send(clearing(seen)) fails e and e.message.contains("but that was undone.")
    expect open_problems().size == 1
  })
}

test "an undo is refused whole while one of its stretches is on no line" {
  play(() => {
    add_test_lines()
    admin = signed_in("admin")
    admin.send(reporting_all(along(["Kamppi", "Töölö", "Meilahti"])))
    parade = told()
    _ = admin.send(clearing(open_problems()[0]))
    _ = admin.send(rerouting("10", "*Töölö, Tilkka, Meilahti, *Haaga"))
    expect admin.send(undoing_newest()) fails e and e.message.contains("no longer on any line")
    expect told() == []

    _ = admin.send(rerouting("10", "*Haaga, Meilahti, *Töölö"))
    admin.send(undoing_newest())
    expect told() == parade
  })
}

test "only a controller undoes a clearing, and nobody undoes a cancelling" {
  play(() => {
    (kaisa, kaisa_id) = invited("kaisa", :controller)
    add_test_lines()
    kaisa.send(blocking("Kamppi", "Kaisaniemi"))
    kaisa.send(announcing(["Eira", "Erottaja"], on(:monday, "09:21")))
    works = coming()[0]
    clear_at(kaisa, "09:20")
    kaisa.send(cancelling(works))
    wait_until(on(:monday, "09:22"))
    expect kaisa.send(Server.clearings.undo((works.id, 0))) fails e
      and e.message == "A cancelling can't be undone."
    expect kaisa.send(Server.clearings.undo((works.id, 1))) fails e and e.kind is :not_found

    undoing = undoing_newest()
    for outsider in [invited("pia", :planner).0, joined("ann")] {
      expect outsider.send(undoing) fails e and e.kind is :forbidden
    }

    signed_in("admin").send(Server.people.set_disabled(kaisa_id, true))
    for outsider in [kaisa, anonymous()] {
      expect outsider.send(undoing) fails e and e.kind is :signed_out
    }

    expect told() == [] and coming() == [] and just_cleared().size == 1
  })
}
