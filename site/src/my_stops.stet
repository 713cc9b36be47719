// The stops that a passenger has saved.
import icons { Icon }
import ../../share/network { Network }
import ../../src/saved_stops
import ./line_parts { LinesAtStop }
import ./links { link }
import ./rides

// `saved_ids` is none for a visitor.
pub view SaveButton(stop_id: Text, saved_ids: List<Text>?, forecast_for: Moment?) {
  live is_saved = Server.saved_stops.set.pending_for(stop_id)?.is_saved
    else (saved_ids is some(ids) and ids.has(stop_id))

  if saved_ids is none {
    <a class="button ghost" href={link(:sign_in(stop_id), forecast_for)}>
      <Icon name={icons.star}/>"Sign in to save"
    </a>
  } else {
    <button
      class="ghost save"
      aria-pressed={@is_saved}
      on.click={Server.saved_stops.set(stop_id, not @is_saved)}
    >
      <Icon name={icons.star}/>
      if @is_saved { "Saved" } else { "Save this stop" }
    </button>
  }
}

pub view MyStops(network: Network, saved_ids: [Text]) {
  // A stop that has lost its last line stays saved, in case one comes back.
  live shown = saved_ids.filter(id => not network.lines_at(id).is_empty())

  if not @shown.is_empty() {
    <section>
      <h2>"Your stops"</h2>
      <div class="my-stops">
        for id in @shown {
          verdict = rides.verdict(network, id)
          <a class="card" href={link(:stop(id), network.forecast_for)}>
            <strong>{network.stop_name(id)}</strong>
            <LinesAtStop network={network} stop_id={id}/>
            <small class={verdict.tone}>{verdict.text}</small>
          </a>
        }
      </div>
    </section>
  }
}
