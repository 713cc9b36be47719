// These tests break each rule in `State.rules` on purpose. The mutations never do, so nothing else
// would notice if a rule were weakened or removed.
import ./helpers/rows { line_through }

// Returns the name of the rule that stops Ann from making this edit in this role, or "".
fn broken_rule(role: Role, make_edit: fn(edit State)) -> Text {
  before = sample_state()
  var after = copy before, tx = saved_state.fake_tx("ann", Moment.epoch(), role.rank())
  make_edit(edit after)
  saved_state.run_rules(before, after, edit tx)
  if tx.broken_rule is some(rule) { "{rule.text()}" } else { "" }
}

const each_stop: List<StopName> = ["a", "b", "c", "d"]

const ab = Stretch { from: "a", to: "b" }
const bc = Stretch { from: "b", to: "c" }

fn sample_state() -> State {
  var sample = State {}
  for name in each_stop { sample.stops.insert(name, Stop { name }) }
  sample.lines.insert("one", line_through("1", ["a", "b", "c"]))
  sample.reports.insert("first", report_by("bo", "a", "b"))
  sample.reports.insert("second", report_by("cy", "b", "a"))
  sample.reports.insert("both", Report { ..report_by("bo", "a", "b"), stretches: [ab, bc] })
  for (id, start) in [("begun", Moment.epoch()), ("coming", Moment.epoch() + 1s)] {
    details = Details { cause: :works, starts_at: start }
    sample.reports.insert(id, Report { ..report_by("bo", "a", "b"), details })
  }

  sample.history.insert(("old", 0), cleared_by("bo", report_by("bo", "b", "c")))
  sample
}

fn report_by(reporter_id: Str, from: Str, to: Str) -> Report {
  details = Details { cause: :snow }
  Report { stretches: [Stretch { from, to }], details, reporter_id, reported_at: Moment.epoch() }
}

fn cleared_by(ender_id: Str, report: Report) -> EndedReport {
  EndedReport { report, ender_id, ended_at: Moment.epoch() }
}

fn clear(edit db: State, id: Str, ender_id: Str = "ann") {
  db.history.insert((id, 0), cleared_by(ender_id, db.reports.get(id) else panic("it isn't open")))
  db.reports.remove(id)
}

fn keep_only(edit db: State, id: Str, stretches: List<Stretch>) {
  _ = db.reports.update(id, report => { report.stretches = stretches })
}

test "only an admin sets someone else's name" {
  expect broken_rule(:passenger, db => db.names.put("ann", "Ann")) == ""
  expect broken_rule(:admin, db => db.names.put("bo", "Bo")) == ""
  expect broken_rule(each(Role.passenger, Role.planner), db => db.names.put("bo", "Bo"))
    == "only an admin sets someone else's name"
}

test "an invitation is sent by an admin, in their own name" {
  rule = "an invitation needs an active admin, until it's accepted"
  (hers, his) = (OpenInvitation { sender_id: "ann" }, OpenInvitation { sender_id: "bo" })
  expect broken_rule(:admin, db => db.invitations.put("cy", hers)) == ""
  expect broken_rule(:admin, db => db.invitations.put("cy", his)) == rule
  expect broken_rule(:planner, db => db.invitations.put("cy", hers)) == rule
}

test "an invitation is only accepted while its sender is an active admin" {
  (role, is_disabled) = (each(Role.admin, Role.planner), each(false, true))
  var tx = saved_state.fake_tx("ann", Moment.epoch(), Role.passenger.rank())
  sender_id = members.add_account(edit tx, "bo", members.no_password(), database).id
  guest_id = members.add_account(edit tx, "cy", members.no_password(), database).id
  members.set_role(edit tx, sender_id, role.rank(), members.allowed_by_app(), database)
  if is_disabled {
    members.disable(edit tx, sender_id, members.allowed_by_app(), database)
  }

  var before = State {}
  before.invitations.insert(guest_id, OpenInvitation { sender_id })
  saved_state.run_rules(before, State {}, edit tx)
  expect (tx.broken_rule is none) == (role == :admin and not is_disabled)
}

test "nobody changes someone else's saved stops" {
  rule = "nobody changes someone else's saved stops"
  saved = SavedStops { stop_ids: ["a"] }
  expect broken_rule(:passenger, db => db.saved_stops.put("ann", Private("ann", saved))) == ""
  expect broken_rule(:admin, db => db.saved_stops.put("bo", Private(each("ann", "bo"), saved)))
    == rule
  expect broken_rule(:admin, db => db.saved_stops.put("ann", Private("bo", saved))) == rule
}

test "only a planner changes a line or a stop" {
  rule = "only a planner changes a line or a stop"
  (id, line) = (each("one", "two"), line_through("2", ["a", "b", "c"]))
  expect broken_rule(each(Role.planner, Role.admin), db => db.lines.put(id, line)) == ""

  outsider = each(Role.passenger, Role.controller)
  expect broken_rule(outsider, db => db.lines.put(id, line)) == rule
  expect broken_rule(outsider, db => db.lines.remove("one")) == rule
  expect broken_rule(outsider, db => db.stops.put("a", Stop { name: "Eira" })) == rule
}

test "a line's stops exist, and are never removed" {
  expect broken_rule(:admin, db => db.lines.put("two", line_through("2", ["a", "nowhere"])))
    == "a line's stops exist"
  expect broken_rule(:admin, db => db.stops.remove("a")) == "a stop is never removed"
}

test "a stop isn't given another's name" {
  (id, name): (Str, StopName) = (each("a", "new"), each("b-c", "B – C"))
  expect broken_rule(:planner, db => db.stops.put(id, Stop { name })) == ""
  expect broken_rule(:planner, db => {
    db.stops.put("b", Stop { name: "b−c" })
    db.stops.put(id, Stop { name })
  }) == "a stop isn't given another's name"
}

test "only a controller changes a report" {
  rule = "only a controller changes a report"
  report = report_by("ann", "b", "c")
  expect broken_rule(each(Role.controller, Role.admin), db => db.reports.put("new", report)) == ""

  outsider = each(Role.passenger, Role.planner)
  expect broken_rule(outsider, db => db.reports.put("new", report)) == rule
  expect broken_rule(outsider, db => clear(edit db, "first")) == rule
}

test "a report keeps its true author and time, and gains no stretch" {
  rule = "a report keeps its true author and time, and gains no stretch"
  updated = Report { ..report_by("bo", "a", "b"), details: Details { cause: :works } }
  expect broken_rule(:controller, db => db.reports.put("first", updated)) == ""

  postdated = Report { ..report_by("ann", "a", "b"), reported_at: Moment.epoch() + 1h }
  expect broken_rule(:controller, db => db.reports.put("new", postdated)) == rule
  expect broken_rule(:controller, db => db.reports.put("new", report_by("bo", "a", "b"))) == rule
  expect broken_rule(:controller, db => db.reports.put("first", report_by("ann", "a", "b"))) == rule
  expect broken_rule(:controller, db => db.reports.put("first", report_by("bo", "b", "c"))) == rule
  expect broken_rule(:controller, db => keep_only(edit db, "first", [ab, bc])) == rule
}

test "a start is only set or moved ahead of time" {
  (now, year) = (Moment.epoch(), 24h * 365)
  (id, start, is_allowed): (Str, Moment?, Bool) = each(
    ("new", now + year, true),
    ("new", now + year + 1s, false),
    ("new", now - 1s, false),
    ("coming", now, true),
    ("coming", now - 1s, false),
    ("coming", none, false),
    ("begun", now + 1h, false),
    ("first", now + 1h, false),
  )

  expect broken_rule(:controller, db => {
    var report = db.reports.get(id) else report_by("ann", "a", "b")
    report.details.starts_at = start
    db.reports.put(id, report)
  }) == if is_allowed { "" } else { "a start is only set or moved ahead of time" }
}

test "a report is about neighboring stops" {
  var report = report_by("ann", "a", each("a", "c", "d"))
  if each(false, true) { report.stretches.insert(0, ab) }
  expect broken_rule(:controller, db => db.reports.put("new", report))
    == "a report is about neighboring stops"
}

test "reports end one at a time, and only by being cleared" {
  expect broken_rule(:controller, db => clear(edit db, "first")) == ""
  rule = "a stretch only leaves a report for the history"
  expect broken_rule(:controller, db => db.reports.remove("first")) == rule
  expect broken_rule(:controller, db => keep_only(edit db, "both", [bc])) == rule
  expect broken_rule(:controller, db => {
    for id in ["first", "second"] { clear(edit db, id) }
  }) == "clearing one report clears no other"
}

test "the history is true, and never changes" {
  rule = "the history is true, and never changes"
  entry = cleared_by("ann", report_by("bo", "a", "b"))
  expect broken_rule(:admin, db => clear(edit db, "first", "bo")) == rule
  expect broken_rule(:admin, db => db.history.put((each("old", "first", "new"), 0), entry)) == rule
  expect broken_rule(:admin, db => db.history.remove(("old", 0))) == rule
}

test "an entry in the history has just the stretches that left its report" {
  (listed, is_true): (List<Stretch>, Bool) = each(([ab], true), ([bc], false), ([ab, bc], false))
  entry = cleared_by("ann", Report { ..report_by("bo", "a", "b"), stretches: listed })
  expect broken_rule(:controller, db => {
    keep_only(edit db, "both", [bc])
    db.history.insert(("both", 1), entry)
  }) == if is_true { "" } else { "the history is true, and never changes" }
}

// Returns the rule that stops Ann from undoing a clearing of an announced closure at this age, with
// this slip, or "".
fn rule_against_undo(age: Duration, slip: fn(edit State, edit State)) -> Text {
  report = Report {
    ..report_by("bo", "b", "c"),
    details: Details { cause: :works, starts_at: Moment.epoch() + 1m },
  }

  var before = sample_state()
  ended_at = Moment.epoch() + 1h
  before.history.insert(("slip", 0), EndedReport { report, ender_id: "bo", ended_at })
  var after = copy before, tx = saved_state.fake_tx("ann", ended_at + age, Role.controller.rank())
  after.reports.insert("back", report)
  after.undos.insert(("slip", 0), Undo { undoer_id: "ann", report_id: "back" })
  slip(edit before, edit after)
  saved_state.run_rules(before, after, edit tx)
  if tx.broken_rule is some(rule) { "{rule.text()}" } else { "" }
}

test "a clearing is undone once, in time, and just as it was" {
  rule = "a clearing is undone once, in time, and just as it was"
  key = ("slip", 0)
  by_bo = Undo { undoer_id: "bo", report_id: "back" }
  expect rule_against_undo(10m - 1ms, (_, _) => {}) == ""
  expect rule_against_undo(10m, (_, _) => {}) == rule
  expect rule_against_undo(0s, (before, _) => before.undos.put(key, by_bo)) == rule
  expect rule_against_undo(0s, (before, _) => before.undos.put(("old", 0), by_bo)) == rule
  expect rule_against_undo(0s, (_, after) => after.undos.put(key, by_bo)) == rule
  expect rule_against_undo(0s, (_, after) => after.reports.remove("back")) == rule
  expect rule_against_undo(0s, (_, after) => keep_only(edit after, "back", [ab, bc])) == rule
  expect rule_against_undo(0s, (before, _) => before.reports.put("back", report_by("bo", "a", "b")))
    == rule

  // It was cancelled, since it hadn't begun.
  expect rule_against_undo(-1h, (before, after) => {
    _ = before.history.update(key, entry => { entry.ended_at = Moment.epoch() })
    after.history = copy before.history
  }) == rule
}

test "an undo lets off only its own report from being signed and dated now" {
  expect rule_against_undo(0s, (_, after) => after.reports.put("new", report_by("bo", "b", "c")))
    == "a report keeps its true author and time, and gains no stretch"
  expect rule_against_undo(0s, (_, after) => {
    _ = after.reports.update("first", report => { report.details.starts_at = Moment.epoch() })
  }) == "a start is only set or moved ahead of time"
}

test "a blocked stretch isn't taken off a line" {
  rule = "a blocked stretch isn't taken off a line"
  expect broken_rule(:planner, db => db.lines.put("one", line_through("1", ["d", "c", "b", "a"])))
    == ""
  expect broken_rule(:planner, db => db.lines.put("one", line_through("1", ["a", "b"]))) == rule
  expect broken_rule(:planner, db => db.lines.put("one", line_through("1", ["a", "d", "b"])))
    == rule
  expect broken_rule(:planner, db => db.lines.remove("one")) == rule
}
