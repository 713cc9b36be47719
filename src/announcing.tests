// Closures that are announced ahead. A scene starts on a Monday, just after 9:00.
import calls { Edit, ExportCall }
import time
import server/scenarios { anonymous, kill, start, wait }
import ../share/problems { Details, Problem }
import ./account { signed_in }
import ./main { play }
import ./planning { Plan, deleting, rerouting }
import ./reports { along, blocking, clearing, controller, open_problems }
import ./sample { load_sample }
import ./service { line_id, what_runs }

with scenarios

pub type Day = monday | tuesday | wednesday | thursday | friday | saturday | sunday

// A time in the scene's first week, such as `on(:saturday, "08:00")`.
pub fn on(day: Day, clock: Str) -> Moment {
  time.parse("2027-03-0{Int(day) + 1}T{clock}:00Z") else panic("that isn't a time")
}

pub fn wait_until(moment: Moment) { wait(moment - Clock.now()) }

pub fn announcing(stops: [Str], starts_at: Moment, until: Moment? = none) -> ExportCall<()> {
  Server.reports.add(along(stops), Details { cause: :works, starts_at, expected_until: until })
}

const works_stops: [Str] = ["Hakaniemi", "Haapaniemi", "Käenkuja", "Sörnäinen"]

// Loads the sample, and has Kaisa announce the ticket's works on line 6.
pub fn announce_works() {
  load_sample()
  controller("kaisa").send(announcing(works_stops, on(:saturday, "08:00"), on(:saturday, "18:00")))
}

pub fn coming() -> List<Problem> { anonymous().send(Server.service.current()).coming }

pub fn line_6() -> List<Text> { what_runs().filter(it => it.starts_with("6 ")) }

pub const whole_6: List<Text> = ["6 Hietalahti–Arabia"]
pub const cut_6: List<Text> = ["6 Hietalahti–Hakaniemi", "6 Sörnäinen–Arabia"]

pub fn moving(problem: Problem, starts_at: Moment?, until: Moment?) -> ExportCall<Details> {
  moved = Details { ..problem.details, starts_at, expected_until: until }
  Server.reports.update(problem.id, Edit.of(problem.details, moved))
}

test "a closure begins at its start, even if the server is down, and outlasts its estimate" {
  play(() => {
    announce_works()
    works = coming()
    wait_until(on(:saturday, "07:59"))
    expect line_6() == whole_6 and open_problems() == []
    expect signed_in("admin").send(clearing(works[0])) fails e
      and e.message == "This closure hasn't begun, so cancel it instead."

    is_down = each(false, true)
    if is_down { kill() }
    wait_until(on(:saturday, if is_down { "08:10" } else { "08:00" }))
    if is_down { start([]) }
    expect line_6() == cut_6 and open_problems() == works and coming() == []

    wait_until(on(:saturday, "18:30"))
    expect line_6() == cut_6
    expect signed_in("admin").send(clearing(works[0])) == [0, 0, 0] and line_6() == whole_6
  })
}

test "a start is in the future, at most 365 days ahead, and before the estimate" {
  play(() => {
    announce_works()
    (mikko, saturday) = (controller("mikko"), on(:saturday, "08:00"))
    refused: List<(Moment, Moment?, Str)> = [
      (on(:monday, "08:59"), none, "The start has to be in the future."),
      (Clock.now() + 24h * 365 + 1m, none, "The start can be at most 365 days ahead."),
      (Clock.now() + 24h * 366, none, "The start can be at most 365 days ahead."),
      (saturday, saturday, "The estimate has to be after the start."),
      (on(:sunday, "08:00"), on(:saturday, "18:00"), "The estimate has to be after the start."),
    ]

    works = coming()
    for (starts_at, until, reason) in refused {
      expect mikko.send(announcing(works_stops, starts_at, until)) fails e
        and e.message.starts_with(reason)
      expect mikko.send(moving(works[0], starts_at, until)) fails e
        and e.message.starts_with(reason)
    }

    expect mikko.send(moving(works[0], none, none)) fails e
      and e.message.starts_with("Enter a start")
    expect coming() == works
    mikko.send(announcing(works_stops, Clock.now() + 24h * 365))
  })
}

test "a start can be moved until it comes, and then only the rest can be updated" {
  play(() => {
    announce_works()
    (admin, sunday) = (signed_in("admin"), on(:sunday, "08:00"))
    _ = admin.send(moving(coming()[0], sunday, each(none, some(sunday + 1h))))
    seen = coming()[0]
    wait_until(sunday - 1m)
    expect line_6() == whole_6

    wait_until(sunday)
    expect admin.send(moving(seen, each(none, some(sunday + 1m)), none)) fails e
      and e.message == "This closure has begun, so its start can't be moved."
    _ = admin.send(moving(seen, sunday, sunday + 2h))
    expect line_6() == cut_6
  })
}

test "an announced stretch stays on its lines, though the rest of them can be changed" {
  play(() => {
    announce_works()
    (admin, id) = (signed_in("admin"), line_id("6"))
    plan = admin.send(Server.planning.plan(id))
    _ = admin.send(Server.planning.update_line(id, Edit.of(plan, Plan { ..plan, color: :slate })))
    expect admin.send(deleting("6")) fails e and e.message.contains("has a closure coming up")
    expect admin.send(rerouting("6", "*Hakaniemi, Haapaniemi, *Sörnäinen")) fails e
      and e.message.starts_with("Haapaniemi–Käenkuja has a closure coming up")
  })
}

test "a closure that's only announced doesn't keep a cleared stretch closed" {
  play(() => {
    announce_works()
    admin = signed_in("admin")
    admin.send(blocking("Hakaniemi", "Haapaniemi"))
    expect admin.send(clearing(open_problems()[0])) == [0] and line_6() == whole_6
  })
}
