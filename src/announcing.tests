// Closures that are announced ahead.
import calls { Edit, Seen }
import tasks
import server/scenarios { kill, start }
import ../share/problems { too_late_to_cancel }
import ./helpers/accounts { controller, invited, signed_in }
import ./helpers/clock { on, wait_until }
import ./helpers/networks { deleting, rerouting }
import ./helpers/reporting {
  along, announce_works, announcing, blocking, cancelling, clearing, moving, starting, works_stops,
}
import ./helpers/running { coming, line_id, open_problems, sections_on }
import ./main { play }
import ./planning { Plan }
import ./reports
import ./roles { Role }

with scenarios

const whole_6: List<Text> = ["Hietalahti–Arabia"]
const cut_6: List<Text> = ["Hietalahti–Hakaniemi", "Sörnäinen–Arabia"]

test "a closure begins at its start, even if the server is down, and outlasts its estimate" {
  play(() => {
    announce_works()
    works = coming()
    wait_until(on(:saturday, "07:59"))
    expect sections_on("6") == whole_6 and open_problems() == []
    expect signed_in("admin").send(clearing(works[0])) fails e
      and e.message == "This closure hasn't begun, so cancel it instead."

    is_down = each(false, true)
    if is_down { kill() }
    wait_until(on(:saturday, if is_down { "08:10" } else { "08:00" }))
    if is_down { start([]) }
    expect sections_on("6") == cut_6 and open_problems() == works and coming() == []

    wait_until(on(:saturday, "18:30"))
    expect sections_on("6") == cut_6
    expect signed_in("admin").send(clearing(works[0])) == [0, 0, 0] and sections_on("6") == whole_6
  })
}

test "a start is in the future, at most 365 days ahead, and before the estimate" {
  play(() => {
    announce_works()
    (mikko, saturday) = (controller("mikko"), on(:saturday, "08:00"))
    refused: List<(Moment, Moment?, Str)> = [
      (on(:monday, "08:59"), none, "The start has to be in the future."),
      (Clock.now() + 24h * 365 + 1m, none, "The start can be at most 365 days ahead."),
      (Clock.now() + 24h * 366, none, "The start can be at most 365 days ahead."),
      (saturday, saturday, "The estimate has to be after the start."),
      (on(:sunday, "08:00"), on(:saturday, "18:00"), "The estimate has to be after the start."),
    ]

    works = coming()
    for (starts_at, until, reason) in refused {
      expect mikko.send(announcing(works_stops, starts_at, until)) fails e
        and e.message.starts_with(reason)
      expect mikko.send(moving(works[0], starts_at, until)) fails e
        and e.message.starts_with(reason)
    }

    expect mikko.send(moving(works[0], none, none)) fails e
      and e.message.starts_with("Enter a start")
    expect coming() == works
    mikko.send(announcing(works_stops, Clock.now() + 24h * 365))
  })
}

test "a start can be moved until it comes, and then only the rest can be updated" {
  play(() => {
    announce_works()
    (admin, sunday) = (signed_in("admin"), on(:sunday, "08:00"))
    _ = admin.send(moving(coming()[0], sunday, each(none, some(sunday + 1h))))
    seen = coming()[0]
    wait_until(sunday - 1m)
    expect sections_on("6") == whole_6

    wait_until(sunday)
    expect admin.send(moving(seen, each(none, some(sunday + 1m)), none)) fails e
      and e.message == "This closure has begun, so its start can't be moved."
    _ = admin.send(moving(seen, sunday, sunday + 2h))
    expect sections_on("6") == cut_6
  })
}

test "an announced stretch stays on its lines, though the rest of them can be changed" {
  play(() => {
    announce_works()
    (admin, id) = (signed_in("admin"), line_id("6"))
    plan = admin.send(Server.planning.plan(id))
    _ = admin.send(Server.planning.update_line(id, Edit.of(plan, Plan { ..plan, color: :slate })))
    expect admin.send(deleting("6")) fails e and e.message.contains("has a closure coming up")
    expect admin.send(rerouting("6", "*Hakaniemi, Haapaniemi, *Sörnäinen")) fails e
      and e.message.starts_with("Haapaniemi–Käenkuja has a closure coming up")
  })
}

test "a closure that's only announced doesn't keep a cleared stretch closed" {
  play(() => {
    announce_works()
    admin = signed_in("admin")
    admin.send(blocking("Hakaniemi", "Haapaniemi"))
    expect admin.send(clearing(open_problems()[0])) == [0] and sections_on("6") == whole_6
  })
}

test "cancelled stretches never close, and the rest can't be cancelled once they have" {
  play(() => {
    announce_works()
    mikko = controller("mikko")
    mikko.send(Server.reports.cancel(Seen.of(coming()[0]), along(["Sörnäinen", "Käenkuja"])))
    rest = coming()[0]
    if each(true, false) { mikko.send(starting(rest)) } else { wait_until(on(:saturday, "08:00")) }
    admin = signed_in("admin")
    expect admin.send(cancelling(rest)) fails e and e.message == too_late_to_cancel
    expect admin.send(starting(rest)) fails e and e.message == "This closure has already begun."
    expect open_problems().map(it => it.stretches) == [along(works_stops[..3])]
    expect sections_on("6") == cut_6 and Clock.now() - open_problems()[0].start() < 1m
  })
}

test "a closure that's cancelled whole is gone, and frees its lines" {
  play(() => {
    announce_works()
    (mikko, works) = (controller("mikko"), coming()[0])
    mikko.send(cancelling(works))
    expect mikko.send(starting(works)) fails e
      and e.message == "mikko has already cancelled that report."
    wait_until(on(:saturday, "08:00"))
    expect sections_on("6") == whole_6 and coming() == []
    signed_in("admin").send(deleting("6"))
  })
}

test "a closure that's started and cancelled at once is one or the other" {
  play(() => {
    announce_works()
    (admin, mikko, works) = (signed_in("admin"), controller("mikko"), coming()[0])
    start_is_first = each(true, false)
    statuses = simulate(
      only: [],
      () => tasks.map([start_is_first, not start_is_first], is_start => {
        if is_start {
          admin.post_call(starting(works)).status()
        } else {
          mikko.post_call(cancelling(works)).status()
        }
      }),
    )

    is_started = statuses[if start_is_first { 0 } else { 1 }] < 300
    expect statuses.count(status => status < 300) == 1 and statuses.has(400)
    expect coming() == [] and sections_on("6") == if is_started { cut_6 } else { whole_6 }
  })
}

test "only a controller starts or cancels a closure, and only as they saw it" {
  play(() => {
    announce_works()
    works = coming()[0]
    call = each(starting(works), cancelling(works))
    (outsider, _) = invited("ann", each(Role.passenger, Role.planner))
    expect outsider.send(call) fails e and e.kind is :forbidden

    admin = signed_in("admin")
    _ = admin.send(moving(works, on(:friday, "08:00"), none))
    expect admin.send(call) fails e and e.code == "changed_elsewhere"
  })
}
