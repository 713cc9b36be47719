// A field for picking a stop by typing a part of its name.
import widgets/combobox { Combobox }
import ../../share/network { Network }
import ./line_parts { LinesAtStop }
import ./stop_finder { StopFinder, ids_in_name_order }

// `on.pick` is given the stop's id.
pub view StopSearch(network: Network, label: Str, on.pick: Text) {
  var typed = ""
  live finder = StopFinder(ids_in_name_order(network), id => network.stop_name(id))

  <Combobox
    aria-label={label}
    placeholder={label}
    mode={:auto_highlight}
    no_options="No stop has that name."
    text={@typed}
    options={@finder.best_first(@typed)}
    on.input={@typed = value}
    on.pick={
      @typed = ""
      on.pick(value)
    }
  >
    view row(id) { <StopOption network={network} stop_id={id}/> }
  </Combobox>
}

pub view StopOption(network: Network, stop_id: Str) {
  <span class="stop-option">
    <span class="name">{network.stop_name(stop_id)}</span>
    <LinesAtStop network={network} stop_id={stop_id}/>
  </span>
}
