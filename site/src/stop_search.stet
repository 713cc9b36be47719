// A field for picking a stop by typing a part of its name.
import locale
import text_search
import widgets/combobox { Combobox }
import ../../share/network { Network }
import ./line_parts { LinesAtStop }

// Ignores accents, so that "toolo" finds Töölö. Names that begin with what was typed come first.
pub fn matching_stops(network: Network, typed: Str) -> List<Text> {
  words = text_search.fold(typed.trim())
  var ids = network.stop_ids().filter(id => text_search.fold(network.stop_name(id)).contains(words))
  locale.sort_by(edit ids, id => network.stop_name(id))
  ids.sorted_by(id => not text_search.fold(network.stop_name(id)).starts_with(words))
}

// `on.pick` is given the stop's id.
pub view StopSearch(network: Network, label: Str, on.pick: Text) {
  var typed = ""

  <Combobox
    aria-label={label}
    placeholder={label}
    mode={:auto_highlight}
    no_options="No stop has that name."
    text={@typed}
    options={matching_stops(network, @typed)}
    on.input={@typed = value}
    on.pick={
      @typed = ""
      on.pick(value)
    }
  >
    view row(id) { <StopOption network={network} stop_id={id}/> }
  </Combobox>
}

pub view StopOption(network: Network, stop_id: Str) {
  <span class="stop-option">
    <span class="name">{network.stop_name(stop_id)}</span>
    <LinesAtStop network={network} stop_id={stop_id}/>
  </span>
}
