// The part of a line's form that lists its stops in order.
import calls
import editing { Draft }
import icons { Icon }
import text_search
import extra/sortable { Sortable }
import widgets/combobox { Combobox }
import ../../share/stops
import ../../share/stops { StopName, name_key, spelling_key }
import ../../src/planning { Plan, PlannedStop, StopUse }

pub view StopList(edit draft: Draft<Plan>, edit next_stop: Text, known: [StopUse]) {
  live listed = @draft.stops.filter_map(stop => stop.value())
  live color = @draft.color.value() else :slate

  fn position_of(name: Str) -> Size? { @draft.stops.find_where(stop => stop.name.text() == name) }

  fn move_stop(move: sortable.Move<Text>) {
    row = @draft.stops.remove(move.from.index)
    @draft.stops.insert(move.to.index, row)
  }

  <h2>"Stops, from one end to the other"</h2>
  <Sortable
    class="planned-stops line-{@color.name}"
    items={@listed}
    id={stop => Text(stop.name)}
    name={stop => Text(current_name(stop, known))}
    label="Stops"
    by_handle_only
    on.move={move_stop(value)}
  >
    view row(stop) {
      <StopRow
        stop={PlannedStop { ..stop, name: current_name(stop, known) }}
        use={use_of(stop, known)}
        is_end={@listed.first() == stop or @listed.last() == stop}
        on.mark={if position_of(stop.name) is some(at) { @draft.stops[at].can_turn.set(value) }}
        on.remove={if position_of(stop.name) is some(at) { _ = @draft.stops.remove(at) }}
      />
    }
  </Sortable>
  <AddStops
    typed={edit @next_stop}
    known={known}
    listed={@listed}
    on.add={@draft.stops.push(Draft.of(value))}
  />
}

fn use_of(stop: PlannedStop, known: [StopUse]) -> StopUse? {
  known.first_where(it => if stop.stop_id is some(id) { it.id == id } else { it.name == stop.name })
}

// The stop may have been renamed since it was put on the list.
fn current_name(stop: PlannedStop, known: [StopUse]) -> StopName {
  use_of(stop, known)?.name else stop.name
}

// A misspelled name would make a stop that other lines' blockages miss, so a new one is pointed
// out.
view StopRow(stop: PlannedStop, use: StopUse?, is_end: Bool, on.mark: Bool, on.remove) {
  <div class="planned-stop" class.turn={stop.can_turn}>
    <span class="dot"></span>
    <div>
      <span class="name">{stop.name}</span>
      if is_end and not stop.can_turn {
        <small class="danger">"Trams have to turn at the end of the line"</small>
      } else if use is some(it) {
        <small class="muted">
          if it.lines.has(',') { "Lines {it.lines}" } else { "Line {it.lines}" }
        </small>
      } else {
        <small class="warning">"New stop"</small>
      }
    </div>
    <label>
      <input
        type="checkbox"
        aria-label="Trams can turn at {stop.name}"
        checked={stop.can_turn}
        on.change={on.mark(checked)}
      />
      "Can turn"
    </label>
    <button type="button" class="ghost icon" aria-label="Remove {stop.name}" on.click={on.remove()}>
      <Icon name={icons.x}/>
    </button>
  </div>
}

view AddStops(edit typed: Text, known: [StopUse], listed: [PlannedStop], on.add: PlannedStop) {
  var problem = ""
  live suggestions = known
    .map(stop => Text(stop.name))
    .filter(
      name => text_search.contains(name, @typed.trim()) and not listed.any(it => it.name == name)
    )

  fn add(names: Str) {
    added = read_stops(names, known, listed) catch mistake {
      @problem = mistake.message
      return
    }

    for stop in added { on.add(stop) }
    (@typed, @problem) = ("", "")
  }

  <div class="add-stops" on.keydown.enter.prevent={add(@typed)}>
    <Combobox
      aria-label="Next stop"
      placeholder="Next stop, or several with commas between"
      no_options=""
      text={@typed}
      options={@suggestions}
      on.input={@typed = value}
      on.pick={add(value)}
    >
      view row(name) { {name} }
    </Combobox>
    <button type="button" on.click={add(@typed)}><Icon name={icons.plus}/>"Add"</button>
  </div>
  if not @problem.is_empty() { <p role="alert" class="danger">{@problem}</p> }
}

// Reads names with commas between them. A stop that's already known keeps its own spelling, and of
// twins, the one that's spelled as it was typed is taken.
fn read_stops(names: Str, known: [StopUse], listed: [PlannedStop]) -> List<PlannedStop> {
  var known_by_key = Map<Text, List<StopUse>>()
  for stop in known {
    known_by_key.get_or_insert(name_key(stop.name), []).push(stop)
  }

  var added = List<PlannedStop>(), keys = Set.of(listed.map(it => name_key(it.name)))
  for entry in names.split(',') {
    tidied = stops.tidy(entry)
    if tidied.is_empty() { continue }
    typed =
      StopName.of(tidied) else fail calls.invalid("A stop's name can have up to 40 characters.")
    key = name_key(typed)
    use = known_by_key.get(key)?.min_by(it => spelling_key(it.name) != spelling_key(typed))
    name = use?.name else typed
    if not keys.add(key) { fail calls.invalid("{name} is already on this line.") }
    can_turn = listed.is_empty() and added.is_empty()
    added.push(PlannedStop { name, can_turn, stop_id: use?.id })
  }

  added
}
