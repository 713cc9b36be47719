// Tells a passenger whether the trams that are left can still get them to another stop.
import icons { Icon }
import ../../share/network { Network }
import ./line_parts { LineBadge }
import ./rides
import ./stop_search { StopSearch }
import ./trips
import ./trips { Leg }

// `to` is the id of the stop that they're going to, or "" until they've picked one.
pub view TripFinder(network: Network, from: Str, edit to: Text) {
  <div class="card stack trip-finder">
    <div class="row">
      <Icon name={icons.signpost}/>
      <StopSearch network={network} label="Where are you going?" on.pick={@to = value}/>
    </div>
    <div role="status" class="trip">
      if network.stop_names.get(@to) is some(name) {
        match trips.find(network.lines, from, @to) {
          none => <h2 class="danger">"No trams can take you to {name} {rides.when(network)}"</h2>
          some([]) => <h2>"You're already at {name}"</h2>
          some(legs) => {
            <h2>"To {name}, {changes_text(legs.size - 1)}"</h2>
            <ol>
              for i, leg in legs key i { <LegRow network={network} leg={leg}/> }
            </ol>
          }
        }
      }
    </div>
  </div>
}

fn changes_text(count: Int) -> Text {
  if count == 0 { "with no changes" } else { "with {count.with_noun("change", "changes")}" }
}

view LegRow(network: Network, leg: Leg) {
  // A tram's sign shows where it really turns, which may be short of the terminus.
  section = leg.line.section_at(leg.from) else return
  last_stop = if leg.to > leg.from { section.last } else { section.first }

  <li>
    <LineBadge line={leg.line}/>
    <div>
      <strong>
        "{network.name_at(leg.line, leg.from)} to {network.name_at(leg.line, leg.to)}"
      </strong>
      <small>
        "{leg.length().with_noun("stop", "stops")}, on a tram to {network.name_at(leg.line, last_stop)}"
      </small>
    </div>
  </li>
}
