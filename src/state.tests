// These tests break each rule in `State.rules` on purpose. The mutations never do, so nothing else
// would notice if a rule were weakened or removed.

// Returns the name of the rule that stops Ann from making this edit in this role, or "".
fn broken_rule(role: Role, make_edit: fn(edit State)) -> Text {
  before = sample_state()
  var after = copy before, tx = saved_state.fake_tx("ann", Moment.epoch(), role.rank())
  make_edit(edit after)
  saved_state.run_rules(before, after, edit tx)
  if tx.broken_rule is some(rule) { "{rule.text()}" } else { "" }
}

const each_stop: List<StopName> = ["a", "b", "c", "d"]

fn sample_state() -> State {
  var sample = State {}
  for name in each_stop { sample.stops.insert(name, Stop { name }) }
  sample.lines.insert("one", line_through("1", ["a", "b", "c"]))
  sample
}

fn line_through(number: LineNumber, stop_ids: [Str]) -> Line {
  Line {
    number,
    color: :blue,
    stops: stop_ids.map(stop_id => LineStop { stop_id, can_turn: true }),
  }
}

test "only an admin sets someone else's name" {
  expect broken_rule(:passenger, db => db.names.put("ann", "Ann")) == ""
  expect broken_rule(:admin, db => db.names.put("bo", "Bo")) == ""
  expect broken_rule(each(Role.passenger, Role.planner), db => db.names.put("bo", "Bo"))
    == "only an admin sets someone else's name"
}

test "only a planner changes a line or a stop" {
  rule = "only a planner changes a line or a stop"
  (id, line) = (each("one", "two"), line_through("2", ["a", "b"]))
  expect broken_rule(each(Role.planner, Role.admin), db => db.lines.put(id, line)) == ""

  outsider = each(Role.passenger, Role.controller)
  expect broken_rule(outsider, db => db.lines.put(id, line)) == rule
  expect broken_rule(outsider, db => db.lines.remove("one")) == rule
  expect broken_rule(outsider, db => db.stops.put("a", Stop { name: "Eira" })) == rule
}

test "a line's stops exist, and are never removed" {
  expect broken_rule(:admin, db => db.lines.put("two", line_through("2", ["a", "nowhere"])))
    == "a line's stops exist"
  expect broken_rule(:admin, db => db.stops.remove("a")) == "a stop is never removed"
}
