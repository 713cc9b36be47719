// The fields in which a controller chooses a new report's stretches.
import calls
import icons { Icon }
import ../../share/network { Line, Network }
import ../../share/track { Stretch, runs_over, without_repeats }
import ./stop_finder { ids_in_name_order }

// A stretch, and the line that it was chosen on.
pub data Place { line_id: Text, stretch: Stretch }

// A planner may have changed the line since the stretch was chosen. If it's no longer on that line,
// closing it would leave the line running.
fn Place.is_on_line(self, network: Network) -> Bool {
  network.lines.any(line => line.id == @line_id and runs_over(line.stops, @stretch))
}

// `latest` is what the fields show, which changing them replaces. It counts without another click.
pub data Choice { kept: List<Place> = [], latest: List<Place> = [] }

fn Choice.places(self) -> List<Place> {
  again = @latest.map(it => it.stretch)
  @kept.filter(it => not it.stretch.is_among(again)) + @latest
}

// What's chosen, apart from any stretch that has left its line.
pub fn Choice.stretches(self, network: Network) -> List<Stretch> {
  lost = @lost(network)
  without_repeats(@places().map(it => it.stretch)).filter(it => not it.is_among(lost))
}

fn Choice.lost(self, network: Network) -> List<Stretch> {
  without_repeats(@places().filter(it => not it.is_on_line(network)).map(it => it.stretch))
}

pub fn Choice.check(self, network: Network) {
  if @stretches(network).is_empty() { fail calls.invalid("Choose the stretch that's blocked.") }
  if @lost(network).first() is some(stretch) {
    fail calls.invalid(
      "{network.stretch_name(stretch)} has left its line. Drop it, or choose it again."
    )
  }
}

fn Choice.drop(edit self, stretch: Stretch) {
  @kept.retain(it => not it.stretch.is_among([stretch]))
  @latest.retain(it => not it.stretch.is_among([stretch]))
}

fn between(line: Line, one_id: Str, other_id: Str) -> List<Place> {
  one = line.position_of(one_id) else return []
  other = line.position_of(other_id) else return []
  line.stretches()[min(one, other)..max(one, other)]
    .map(stretch => Place { line_id: line.id, stretch })
}

fn at_stop(network: Network, stop_id: Str) -> List<Place> {
  network.lines_at(stop_id).flat_map(line => {
    beside = line.stretches().filter(it => it.from == stop_id or it.to == stop_id)
    beside.map(stretch => Place { line_id: line.id, stretch })
  })
}

table Way | label: Str {
  one     | "A stretch"
  between | "All between two stops"
  at_stop | "All at one stop"
}

pub view StretchPicker(network: Network, edit choice: Choice) {
  var way = Way.one
  var line_id: Text = @choice.latest.first()?.line_id else ""
  var from_id = ""
  var to_id = ""
  live line = network.lines.first_where(it => it.id == @line_id)

  fn add_more(next_way: Way) {
    @choice = Choice { kept: @choice.places() }
    (@way, @from_id, @to_id) = (next_way, "", "")
  }

  fn choose(from: Text, to: Text) {
    (@from_id, @to_id) = (from, to)
    @choice.latest = if @way is :at_stop {
      at_stop(network, @from_id)
    } else {
      @line.map(it => between(it, @from_id, @to_id)) else []
    }
  }

  <div class="field-pair place-fields">
    if @way is :at_stop {
      <StopSelect
        network={network}
        label="Stop"
        ids={ids_in_name_order(network)}
        chosen={@from_id}
        on.pick={choose(value, "")}
      />
    } else {
      <label>
        "Line"
        <select
          value={@line?.id else ""}
          on.change={
            @line_id = value
            choose("", "")
          }
        >
          <option value="">"Choose…"</option>
          for it in network.lines {
            <option value={it.id}>"{it.number} {network.section_name(it, it.whole())}"</option>
          }
        </select>
      </label>
      if @way is :one {
        <StretchSelect
          network={network}
          stretches={@line.map(it => it.stretches()) else []}
          chosen={@choice.latest.map(it => it.stretch)}
          on.pick={choose(value?.from else "", value?.to else "")}
        />
      } else {
        ids = @line.map(it => it.stops.map(stop => stop.stop_id)) else []
        <StopSelect
          network={network}
          label="From"
          ids={ids}
          chosen={@from_id}
          on.pick={choose(value, @to_id)}
        />
        <StopSelect
          network={network}
          label="To"
          ids={ids}
          chosen={@to_id}
          on.pick={choose(@from_id, value)}
        />
      }
    }
  </div>
  <Chosen
    network={network}
    choice={@choice}
    on.drop={
      if @way is not :one { add_more(@way) }
      @choice.drop(value)
    }
  />
  <div class="row add-more" role="group" aria-label="Add more stretches">
    for it in Way.all {
      <button type="button" class="small" on.click={add_more(it)}>
        <Icon name={icons.plus}/>{it.label}
      </button>
    }
  </div>
}

view StopSelect(network: Network, label: Str, ids: List<Text>, chosen: Text, on.pick: Text) {
  <label>
    {label}
    <select
      disabled={ids.is_empty()}
      value={if ids.has(chosen) { chosen } else { "" }}
      on.change={on.pick(value)}
    >
      <option value="">"Choose…"</option>
      for id in ids { <option value={id}>{network.stop_name(id)}</option> }
    </select>
  </label>
}

fn option_value(stretch: Stretch) -> Text { "{stretch.from} {stretch.to}" }

view StretchSelect(
  network: Network,
  stretches: List<Stretch>,
  chosen: List<Stretch>,
  on.pick: Stretch?,
) {
  <label>
    "Stretch"
    <select
      disabled={stretches.is_empty()}
      value={stretches.first_where(it => it.is_among(chosen)).map(it => option_value(it)) else ""}
      on.change={on.pick(stretches.first_where(it => option_value(it) == value))}
    >
      <option value="">"Choose…"</option>
      for it in stretches key option_value(it) {
        <option value={option_value(it)}>{network.stretch_name(it)}</option>
      }
    </select>
  </label>
}

view Chosen(network: Network, choice: Choice, on.drop: Stretch) {
  live lost = choice.lost(network)
  live listed = choice.stretches(network) + @lost

  if not @listed.is_empty() {
    <ul class="stretches chosen" aria-label="Chosen stretches">
      for stretch in @listed key stretch.in_id_order() {
        name = network.stretch_name(stretch)
        <li>
          <span>{name}</span>
          if @lost.has(stretch) { <strong class="danger">"has left its line"</strong> }
          <button
            type="button"
            class="ghost icon small"
            aria-label="Drop {name}"
            on.click={on.drop(stretch)}
          >
            <Icon name={icons.x}/>
          </button>
        </li>
      }
    </ul>
  }
}
