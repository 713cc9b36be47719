// The part of a line's form that lists its stops in order.
import calls
import editing { Draft }
import icons { Icon }
import extra/sortable { Sortable }
import widgets/combobox { Combobox }
import ../../share/lines { LineNumbers }
import ../../share/stops
import ../../share/stops { StopName, name_key, twin_order }
import ../../src/planning { Plan, PlannedStop, StopUse }
import ./stop_finder { StopFinder, in_name_order }

pub view StopList(edit draft: Draft<Plan>, edit next_stop: Text, saved: [StopUse]) {
  live known = Known(saved)
  live listed = @draft.stops.filter_map(stop => stop.value()).map(it => @known.listing(it))
  live color = @draft.color.value() else :slate

  fn position_of(id: Str) -> Size? { @listed.find_where(stop => stop.id == id) }

  fn move_stop(move: sortable.Move<Text>) {
    row = @draft.stops.remove(move.from.index)
    @draft.stops.insert(move.to.index, row)
  }

  <h2>"Stops, from one end to the other"</h2>
  <Sortable
    class="planned-stops line-{@color.name}"
    items={@listed}
    id={stop => stop.id}
    name={stop => stop.name}
    label="Stops"
    by_handle_only
    on.move={move_stop(value)}
  >
    view row(stop) {
      <StopRow
        stop={stop}
        is_end={@listed.first() == stop or @listed.last() == stop}
        on.mark={if position_of(stop.id) is some(at) { @draft.stops[at].can_turn.set(value) }}
        on.remove={if position_of(stop.id) is some(at) { _ = @draft.stops.remove(at) }}
      />
    }
  </Sortable>
  <AddStops
    typed={edit @next_stop}
    known={@known}
    listed={@listed}
    on.add={@draft.stops.push(Draft.of(value))}
  />
}

// A stop in the draft, under the name that it has now. `lines` are those that call at it.
data ListedStop { key id: Text, name: Text, lines: LineNumbers, can_turn: Bool }

// Every saved stop, whether or not a line calls at it.
type Known { by_id: Map<Text, StopUse>, by_name: Map<Text, List<StopUse>> }

fn Known.new(saved: [StopUse]) -> Known {
  var by_name = Map<Text, List<StopUse>>()
  for stop in saved { by_name.get_or_insert(name_key(stop.name), []).push(stop) }
  Known { by_id: Map.of(saved, stop => (stop.id, stop)), by_name }
}

fn Known.called(self, name: Str) -> StopUse? {
  twins = try @by_name.get(name_key(name))
  twins.min_by(it => twin_order(name, it.name, is_on_line: not it.lines.is_empty()))
}

fn Known.names_in_use(self) -> List<Text> {
  in_use = @by_id.values().filter(it => not it.lines.is_empty())
  in_name_order(in_use.map(it => Text(it.name)), name => name)
}

fn Known.listing(self, stop: PlannedStop) -> ListedStop {
  id = stop.stop_id else panic("the editor gives each stop an id")
  typed: Text = stop.name else ""
  use = if @by_id.get(id) is some(saved) { some(saved) } else { @called(typed) }
  lines = use?.lines else LineNumbers {}
  ListedStop { id, name: use?.name else typed, lines, can_turn: stop.can_turn }
}

// A misspelled name would make a stop that other lines' blockages miss, so a new one is pointed
// out.
view StopRow(stop: ListedStop, is_end: Bool, on.mark: Bool, on.remove) {
  <div class="planned-stop" class.turn={stop.can_turn}>
    <span class="dot"></span>
    <div>
      <span class="name">{stop.name}</span>
      if is_end and not stop.can_turn {
        <small class="danger">"Trams have to turn at the end of the line"</small>
      } else if not stop.lines.is_empty() {
        <small class="muted">
          "{if stop.lines.all.size == 1 { "Line" } else { "Lines" }} {stop.lines.joined()}"
        </small>
      } else {
        <small class="warning">"New stop"</small>
      }
    </div>
    <label>
      <input
        type="checkbox"
        aria-label="Trams can turn at {stop.name}"
        checked={stop.can_turn}
        on.change={on.mark(checked)}
      />
      "Can turn"
    </label>
    <button type="button" class="ghost icon" aria-label="Remove {stop.name}" on.click={on.remove()}>
      <Icon name={icons.x}/>
    </button>
  </div>
}

view AddStops(edit typed: Text, known: Known, listed: [ListedStop], on.add: PlannedStop) {
  var problem = ""
  live finder = StopFinder(known.names_in_use(), name => name)
  live suggestions = @finder.matching(@typed).filter(name => not listed.any(it => it.name == name))

  fn add(names: Str) {
    added = read_stops(names, known, listed) catch mistake {
      @problem = mistake.message
      return
    }

    for stop in added { on.add(stop) }
    (@typed, @problem) = ("", "")
  }

  <div class="add-stops" on.keydown.enter.prevent={add(@typed)}>
    <Combobox
      aria-label="Next stop"
      placeholder="Next stop, or several with commas between"
      no_options=""
      text={@typed}
      options={@suggestions}
      on.input={@typed = value}
      on.pick={add(value)}
    >
      view row(name) { {name} }
    </Combobox>
    <button type="button" on.click={add(@typed)}><Icon name={icons.plus}/>"Add"</button>
  </div>
  if not @problem.is_empty() { <p role="alert" class="danger">{@problem}</p> }
}

// Reads names with commas between them. A stop that's already known keeps its own spelling.
fn read_stops(names: Str, known: Known, listed: [ListedStop]) -> List<PlannedStop> {
  var added = List<PlannedStop>(), keys = Set.of(listed.map(it => name_key(it.name)))
  for entry in names.split(',') {
    tidied = stops.tidy(entry)
    if tidied.is_empty() { continue }
    typed =
      StopName.of(tidied) else fail calls.invalid("A stop's name can have up to 40 characters.")
    use = known.called(typed)
    name = use?.name else typed
    if not keys.add(name_key(name)) { fail calls.invalid("{name} is already on this line.") }
    can_turn = listed.is_empty() and added.is_empty()
    stop_id = use?.id else stops.new_stop_id(name, id => known.by_id.has(id))
    added.push(PlannedStop { stop_id, name: if use is none { name } else { none }, can_turn })
  }

  added
}
