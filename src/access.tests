import server/access_test { Customer }
import server/scenarios { Reply, TestClient, anonymous }
import server/two_worlds
import ../share/lines { LineNumber }
import ../share/problems { Details, Problem }
import ./clearings
import ./helpers/accounts { controller, invited, joined, signed_in }
import ./helpers/clock { on }
import ./helpers/networks { add_test_lines, deleting, rerouting }
import ./helpers/reporting { along, announcing, blocking, cancelling, clearing, starting }
import ./helpers/running { coming, open_problems, stop_id }
import ./main { play }
import ./people
import ./planning
import ./reset
import ./sample { planned }
import ./saved_stops

// This fails if a user can see or change what's another's, or use what their role doesn't allow. It
// finds each export by itself.
test "each route keeps users apart" with scenarios {
  set_time_limit(5m)
  access_test.run(play, set_up_users, [
    :shared("/_calls/account/join"),
    :shared("/_calls/reset/*"),
    :shared("/_calls/service/current"),
    :shared("/_calls/service/forecast"),
  ])
}

// The test above lets a `:shared` route send anything. This one plays a scene twice, changing only
// a secret, and fails if any route then sends an outsider something different.
test "only an admin can tell what someone's email address is" with scenarios {
  set_time_limit(5m)
  two_worlds.run(play, worlds => {
    add_test_lines()
    (admin, (bo, _)) = (signed_in("admin"), invited("bo"))
    _ = worlds.secretly_either(
      owner: admin,
      outsiders: [bo, anonymous()],
      () => admin.post_call(Server.people.invite("Ann", "ann@example.com", :passenger)),
      () => admin.post_call(Server.people.invite("Ann", "amy@example.com", :passenger)),
    )

    try_writes([bo, anonymous()])
  })
}

test "nobody else can tell which stops a passenger has saved" with scenarios {
  set_time_limit(5m)
  two_worlds.run(play, worlds => {
    add_test_lines()
    ((ann, ann_id), bo, admin) = (invited("ann"), joined("bo"), signed_in("admin"))
    saving = Server.saved_stops.set(stop_id("Eira"), true)
    _ = worlds.secretly(
      owner: ann,
      outsiders: [bo, admin, anonymous()],
      () => ann.post_call(saving),
    )

    try_writes([bo, admin, anonymous()])
    worlds.also_get([ann_id])  // Her stops are saved under it.

    // The sample only loads into an empty network. It has a stop called Eira too.
    for problem in open_problems() { _ = admin.send(clearing(problem)) }
    for number in ["1", "2", "7", "10"] { admin.send(deleting(number)) }
    admin.send(Server.sample.load())
    admin.send(blocking("Eira", "Viiskulma"))  // so that there's a report to try updating
  })
}

test "a passenger can't tell which controller made, ended or brought back a report" with scenarios {
  set_time_limit(5m)
  two_worlds.run(play, worlds => {
    add_test_lines()
    (kaisa, mikko, ann) = (controller("kaisa"), controller("mikko"), joined("ann"))
    _ = worlds.secretly_either(
      owner: signed_in("admin"),
      outsiders: [ann, anonymous()],
      () => work_a_shift(kaisa),
      () => work_a_shift(mikko),
    )

    try_writes([ann, anonymous()])
  })
}

// two_worlds can't make up the arguments of these, so the outsiders send them in the scene. Those
// that name a stop name Eira, which the secrets are about.
fn try_writes(outsiders: [TestClient]) {
  guess = coming().first() else Problem {
    id: "guess",
    stretches: along(["Eira", "Erottaja"]),
    details: Details { cause: :works },
    reported_at: Moment.epoch(),
  }

  for outsider in outsiders {
    _ = outsider.post_call(Server.planning.add_line(planned("7", "*Eira, *Haaga")))
    _ = outsider.post_call(rerouting("1", "*Eira, Erottaja, *Kamppi"))
    _ = outsider.post_call(blocking("Eira", "Erottaja"))
    _ = outsider.post_call(starting(guess))
    _ = outsider.post_call(cancelling(guess))
    _ = outsider.post_call(Server.clearings.undo((guess.id, 0)))
    _ = outsider.post_call(Server.sample.load())
    _ = outsider.post_call(Server.reset.set_password("no-such-code", "another-password"))
  }
}

// Does each thing that a controller can, and leaves some reports open and some announced.
fn work_a_shift(author: TestClient) -> Reply {
  for _ in 0..2 { author.send(blocking("Eira", "Erottaja")) }
  for _ in 0..4 {
    author.send(announcing(["Eira", "Erottaja"], on(:sunday, "08:00")))
  }

  author.send(starting(coming()[0]))
  author.send(cancelling(coming()[0]))
  slip = open_problems()[0]
  _ = author.send(clearing(slip))
  author.send(Server.clearings.undo((slip.id, 0)))
  author.post_call(clearing(open_problems()[0]))
}

// This is called for each of two users, on one server.
fn set_up_users(name: Str) -> Customer {
  (user, signed_out, admin) = (joined(name), joined("old-{name}"), signed_in("admin"))
  expect signed_out.post("/_calls/sign_out", "").status() == 204
  on_duty = controller("controller-{name}")
  (planner, _) = invited("planner-{name}", :planner)
  (leaver, leaver_id) = invited("left-{name}", :controller)

  // A leaver only tries the ids of the customer's records, and a passenger makes none.
  (disabled, disabled_id) = invited("disabled-{name}", :admin)
  admin.send(Server.people.set_disabled(disabled_id, true))

  number: LineNumber = if name == access_test.names[0] { "1" } else { "2" }
  _ = planner.send(Server.planning.add_line(planned(number, "*Eira, Erottaja, *Töölö")))
  _ = work_a_shift(leaver)
  user.send(Server.saved_stops.set(stop_id("Eira"), true))
  Customer {
    people: [user],
    staff: [copy admin, copy on_duty, copy planner],
    staff_only: [
      "/_calls/people/*", "/_calls/planning/*", "/_calls/reports/*", "/_calls/history/*",
      "/_calls/clearings/*", "/_calls/sample/*",
    ],
    refused: [
      (signed_out, "/_calls/account/change_password"),
      (disabled, "/_calls/people/* /_calls/planning/* /_calls/reports/* /_calls/history/*"),
      (disabled, "/_calls/sample/* /_calls/saved_stops/set /_calls/account/change_password"),
      (disabled, "/_calls/clearings/*"),
      (on_duty, "/_calls/people/* /_calls/planning/* /_calls/sample/*"),
      (planner, "/_calls/people/* /_calls/reports/* except /_calls/reports/open"),
      (planner, "/_calls/clearings/undo"),
    ],
    leavers: [(leaver, admin.new_call(Server.people.set_disabled(leaver_id, true)))],
  }
}
