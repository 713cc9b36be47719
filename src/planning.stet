// What a planner does: list each line's stops, and mark where its trams can turn.
import calls { Edit, Seen }
import fields
import server/backend { Tx, User }
import ../share/lines { Color, LineNumber, LineNumbers, timetable_order }
import ../share/stops
import ../share/stops { StopName, name_key, spelling_key, twin_order }
import ../share/track { LineStop }
import ./access
import ./state { Line, State, Stop }

// The stop that has this id. If none has, it's whichever stop has the name, or else a new one.
// The editor leaves out a saved stop's name, so that a rename is no change to a planner's work.
pub data PlannedStop { key stop_id: Text? = none, name: StopName? = none, can_turn: Bool = false }

// A line as a planner writes it.
pub data Plan { number: LineNumber, color: Color = :blue, stops: List<PlannedStop> = [] }

// A stop, with the numbers of the lines that call there and of those that can turn there. It's
// hidden while no line calls there.
pub data StopUse { key id: Text, name: StopName, lines: LineNumbers, turning_lines: LineNumbers }

pub StopUse is fields.Fields

const max_stops = 100

export query stops_in_use(user: User, db: State) -> List<StopUse> {
  all_stops(user, db).filter(stop => not stop.lines.is_empty())
}

// A planner's unsaved work may have a stop that no line calls at.
export query all_stops(user: User, db: State) -> List<StopUse> {
  access.permit(user.role, :plan)
  lines = db.lines.all().values().sorted_by(line => timetable_order(line.number))
  db.stops.all().to_list().map(((id, stop)) => {
    calling = lines.filter(line => line.calls_at(id))
    turning = calling.filter(line => line.stops.has(LineStop { stop_id: id, can_turn: true }))
    StopUse { id, name: stop.name, lines: numbers(calling), turning_lines: numbers(turning) }
  })
}

fn numbers(lines: [Line]) -> LineNumbers { LineNumbers { all: lines.map(it => Text(it.number)) } }

export query plan(user: User, db: State, id: Text) -> Plan {
  // What the editor starts from is saved back, so a slip here would change a line unasked.
  claim if succeeds {
    db.lines.row(id) is some(line)
      and (result.number, result.color) == (line.number, line.color)
      and result.stops.size == line.stops.size
      and every at in 0..line.stops.size {
        result.stops[at].stop_id == line.stops[at].stop_id
          and result.stops[at].can_turn == line.stops[at].can_turn
          and result.stops[at].name is none
      }
  }

  access.permit(user.role, :plan)
  plan_of(saved_line(db, id))
}

// The line has the plan's number, color and stops, and can turn just where the planner said.
spec fn is_as_planned(earlier: State, db: State, line: Line, plan: Plan) -> Bool {
  (line.number, line.color, line.stops.size) == (plan.number, plan.color, plan.stops.size)
    and every at in 0..plan.stops.size {
      is_planned_stop(earlier, db, line.stops[at], plan.stops[at])
    }
}

spec fn is_planned_stop(earlier: State, db: State, stop: LineStop, planned: PlannedStop) -> Bool {
  stop.can_turn == planned.can_turn and match planned.stop_id {
    some(id) if earlier.stops.row(id) is not none => stop.stop_id == id
    else => planned.name is some(name) and is_called(db, stop.stop_id, stops.tidy(name))
  }
}

spec fn is_called(db: State, stop_id: Str, name: Str) -> Bool {
  db.stops.row(stop_id) is some(stop) and name_key(stop.name) == name_key(name)
}

spec fn keeps_stops(earlier: State, later: State) -> Bool {
  every id: Text {
    if earlier.stops.row(id) is some(stop) { later.stops.row(id) == stop }
  }
}

export mutation add_line(edit db: State, edit tx: Tx, plan: Plan) -> Text {
  claim if succeeds {
    (old db).lines.row(result) is none
      and db.lines.row(result) is some(line)
      and is_as_planned(old db, db, line, plan)
      and db.lines.differs_only_at(old db.lines, result)
      and keeps_stops(old db, db)
  }

  access.permit(tx.role, :plan)
  add(edit db, edit tx, plan)
}

export mutation update_line(edit db: State, edit tx: Tx, id: Text, change: Edit<Plan>) -> Plan {
  claim if succeeds {
    (old db).lines.row(id) is some(earlier)
      and db.lines.row(id) is some(line)
      and is_as_planned(old db, db, line, change.over(plan_of(earlier)))
      and db.lines.differs_only_at(old db.lines, id)
      and keeps_stops(old db, db)
  }

  access.permit(tx.role, :plan)
  saved = saved_line(db, id)
  changed = change.over(plan_of(saved))
  check_number_is_free(db, changed.number, id)
  line = line_from(edit db, changed, saved.stops)
  check_blockages_stay(db, tx.now, saved.stops, line.stops)
  db.lines.put(id, line)
  plan_of(line)
}

export mutation delete_line(edit db: State, edit tx: Tx, id: Text, seen: Seen<Plan>) {
  claim if succeeds {
    db.lines.row(id) is none and db.lines.differs_only_at(old db.lines, id)
  }

  claim identical(db, State { ..old db, lines: db.lines })

  access.permit(tx.role, :plan)
  saved = saved_line(db, id)
  seen.check_unchanged(plan_of(saved))
  check_blockages_stay(db, tx.now, saved.stops, [])
  db.lines.remove(id)
}

export mutation rename_stop(
  edit db: State,
  edit tx: Tx,
  id: Text,
  change: Edit<StopName>,
) -> StopName {
  // The stop keeps its id, and so its place on every line and its reports.
  claim if succeeds {
    (old db).stops.row(id) is some(earlier)
      and result == stops.tidy(change.over(earlier.name))
      and db.stops.row(id)?.name == result
      and db.stops.differs_only_at(old db.stops, id)
  }

  claim identical(db, State { ..old db, stops: db.stops })

  access.permit(tx.role, :plan)
  old_name = saved_stop(db, id).name
  name = tidied(change.over(old_name))

  // A twin may keep the name that it shares, in any spelling but the other's.
  is_taken = if name_key(name) == name_key(old_name) {
    db.stops.find(it => it.spelling, spelling_key(name)) is some((other_id, _)) and other_id != id
  } else {
    find_stop(db, name) is not none
  }

  if is_taken {
    fail calls.invalid(
      "Another stop is called {name}. To use that one, put it on the line instead."
    )
  }

  db.stops.put(id, Stop { name })
  name
}

// Saves a new line, and returns its id.
pub fn add(edit db: State, edit tx: Tx, plan: Plan) -> Text {
  id = tx.new_id()
  check_number_is_free(db, plan.number, id)
  line = line_from(edit db, plan, [])
  db.lines.insert(id, line)
  id
}

fn saved_line(db: State, id: Str) -> Line {
  db.lines.get(id) else fail calls.not_found("That line has been deleted.")
}

fn saved_stop(db: State, id: Str) -> Stop {
  db.stops.get(id) else fail calls.not_found("There's no such stop.")
}

fn plan_of(line: Line) -> Plan {
  Plan {
    number: line.number,
    color: line.color,
    stops: line.stops.map(it => PlannedStop { stop_id: it.stop_id, can_turn: it.can_turn }),
  }
}

// Also saves the stops that no line has had before.
fn line_from(edit db: State, plan: Plan, old_stops: [LineStop]) -> Line {
  claim if succeeds {
    is_as_planned(old db, db, result, plan) and keeps_stops(old db, db)
  }

  named = plan.stops.map(it => with_current_name(db, it))
  check_stops(db, named, old_stops)
  var line_stops = List<LineStop>()
  for done, stop in named {
    invariant line_stops.size == done
    invariant every at in 0..done { is_planned_stop(old db, db, line_stops[at], plan.stops[at]) }

    stop_id = stop.saved_id else find_or_add_stop(edit db, tidied(stop.name))
    line_stops.push(LineStop { stop_id, can_turn: stop.can_turn })
  }

  Line { number: plan.number, color: plan.color, stops: line_stops }
}

data NamedStop { saved_id: Text?, name: StopName, can_turn: Bool }

fn with_current_name(db: State, planned: PlannedStop) -> NamedStop {
  if planned.stop_id is some(id) and db.stops.get(id) is some(stop) {
    return NamedStop { saved_id: id, name: stop.name, can_turn: planned.can_turn }
  }

  name = planned.name else fail calls.not_found("There's no such stop.")
  NamedStop { saved_id: none, name, can_turn: planned.can_turn }
}

fn check_number_is_free(db: State, number: Str, line_id: Str) {
  if db.lines.find(it => it.number, number.upper_ascii()) is some((id, _)) and id != line_id {
    fail calls.invalid("There's already a line {number}.")
  }
}

fn check_stops(db: State, planned: [NamedStop], old_stops: [LineStop]) {
  if planned.size < 2 { fail calls.invalid("A line needs at least two stops.") }
  if planned.size > max_stops {
    fail calls.invalid("A line can have up to {max_stops} stops.")
  }

  var ids_by_name = Map<Text, List<Text?>>()
  for stop in planned {
    id = if stop.saved_id is none { find_stop(db, stops.tidy(stop.name)) } else { stop.saved_id }
    edit namesakes = ids_by_name.get_or_insert(name_key(stop.name), [])
    if not namesakes.all(other_id => are_twins_on(old_stops, id, other_id)) {
      fail calls.invalid("{stop.name} is listed twice. A line calls at each stop once.")
    }

    namesakes.push(id)
  }

  for end in [planned[0], planned[planned.size - 1]] {
    if not end.can_turn {
      fail calls.invalid("The line ends at {end.name}, so mark that as a turning point.")
    }
  }
}

// A line may keep two stops of the same name if it had both, or else it could never be saved again.
fn are_twins_on(old_stops: [LineStop], one_id: Text?, other_id: Text?) -> Bool {
  old_stops.count(stop => stop.stop_id == one_id or stop.stop_id == other_id) == 2
}

fn check_blockages_stay(db: State, now: Moment, old_stops: [LineStop], new_stops: [LineStop]) {
  stretch = db.dropped_blockage(old_stops, new_stops) else return
  name = db.stretch_name(stretch)
  if db.reports.all()
      .values()
      .any(it => it.details.has_begun(now) and stretch.is_among(it.stretches)) {
    fail calls.invalid("{name} is blocked, so it has to stay on the line until that's cleared.")
  }

  fail calls.invalid(
    "{name} has a closure coming up, so it has to stay on the line until that's cancelled or cleared."
  )
}

fn tidied(name: Str) -> StopName {
  StopName.of(stops.tidy(name)) else fail calls.invalid("Every stop needs a name.")
}

fn find_stop(db: State, tidy_name: Str) -> Text? {
  found = db.stops.all_with_key(it => it.name, name_key(tidy_name)).to_list()
  if found.size < 2 { return found.first()?.0 }
  lines = db.lines.all().values()
  found.min_by(
    ((id, stop)) => twin_order(tidy_name, stop.name, lines.any(it => it.calls_at(id)))
  )?.0
}

fn find_or_add_stop(edit db: State, name: StopName) -> Text {
  claim is_called(db, result, name)
  claim keeps_stops(old db, db)

  if find_stop(db, name) is some(known_id) { return known_id }
  id = stops.new_stop_id(name, it => db.stops.has(it))
  db.stops.insert(id, Stop { name })
  id
}
