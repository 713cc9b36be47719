// A field for picking a stop by typing a part of its name.
import locale
import widgets/combobox { Combobox }
import ../../share/network { Network }
import ../../share/stops { search_key }
import ./line_parts { LinesAtStop }

// Each stop's id and search key, in the order of their names.
fn search_keys(network: Network) -> List<(Text, Text)> {
  var ids = network.stop_ids()
  locale.sort_by(edit ids, id => network.stop_name(id))
  ids.map(id => (id, search_key(network.stop_name(id))))
}

// Names that begin with what was typed come first.
fn matching_stops(keys: [(Text, Text)], typed: Str) -> List<Text> {
  words = search_key(typed)
  found = keys.filter(((_, key)) => key.contains(words))
  found.sorted_by(((_, key)) => not key.starts_with(words)).map(((id, _)) => id)
}

// `on.pick` is given the stop's id.
pub view StopSearch(network: Network, label: Str, on.pick: Text) {
  var typed = ""
  live keys = search_keys(network)

  <Combobox
    aria-label={label}
    placeholder={label}
    mode={:auto_highlight}
    no_options="No stop has that name."
    text={@typed}
    options={matching_stops(@keys, @typed)}
    on.input={@typed = value}
    on.pick={
      @typed = ""
      on.pick(value)
    }
  >
    view row(id) { <StopOption network={network} stop_id={id}/> }
  </Combobox>
}

pub view StopOption(network: Network, stop_id: Str) {
  <span class="stop-option">
    <span class="name">{network.stop_name(stop_id)}</span>
    <LinesAtStop network={network} stop_id={stop_id}/>
  </span>
}
