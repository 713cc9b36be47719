// One stop, and how far each of its lines can take a passenger from there.
import icons { Icon }
import router
import ../../share/network { Line, Network }
import ../../src/saved_stops
import ../../src/service
import ./layout { Missing, Shell }
import ./line_parts { LineHeader }
import ./links { Screen, link }
import ./looking_ahead { ForecastBar, LookAhead, title }
import ./my_stops { SaveButton }
import ./problem_parts { Closures, on_lines }
import ./rides
import ./rides { Direction }
import ./stop_search { StopSearch }
import ./strip { Strip }
import ./trip_finder { TripFinder }

view StopScreen(id: Text, edit to: Text = "", at: Moment? = none) at "/stops/{id}" in Shell {
  live network = await Server.service.forecast(at)
  live saved_ids = await Server.saved_stops.mine()
  live lines = @network.lines_at(id)
  live verdict = rides.verdict(@network, id)
  live here: Screen = if @to == "" { :stop(id) } else { :trip(id, @to) }
  live problems = on_lines(@network.problems, @lines)

  if @lines.is_empty() {
    <Missing what="No line calls at that stop." forecast_for={@network.forecast_for}/>
    return
  }

  <title>{title(@network, "{@network.stop_name(id)} · What Still Runs")}</title>
  <main class="flow">
    <ForecastBar network={@network} asked={at} here={@here}/>
    <header>
      <h1>{@network.stop_name(id)}</h1>
      <div class="row stop-tools">
        <SaveButton stop_id={id} saved_ids={@saved_ids} forecast_for={@network.forecast_for}/>
        <StopSearch
          network={@network}
          label="Another stop"
          on.pick={router.push(link(:stop(value), @network.forecast_for))}
        />
      </div>
    </header>
    <p role="status" class="verdict alert {@verdict.tone}">{@verdict.text}</p>
    <TripFinder network={@network} from={id} to={edit @to}/>
    <section>
      <h2>"How far you can ride"</h2>
      for line in @lines.sorted_by(line => not line.serves(id)) {
        position = line.position_of(id) else continue
        <LineFromStop network={@network} line={line} position={position}/>
      }
    </section>
    if not @problems.is_empty() {
      <section>
        <h2>"Blocked track on these lines"</h2>
        <Closures network={@network} problems={@problems}/>
      </section>
    }
    <LookAhead network={@network} coming={on_lines(@network.coming, @lines)} here={@here}/>
  </main>
}

view LineFromStop(network: Network, line: Line, position: Int) {
  <article class="card line-card" aria-label="Line {line.number}">
    <LineHeader network={network} line={line}/>
    if line.section_at(position) is none {
      <p class="reason">{rides.why_unserved(network, line, position)}</p>
    }
    <div class="rides">
      for direction in Direction.all if rides.terminus(line, direction) != position {
        <Ride network={network} line={line} from={position} direction={direction}/>
      }
    </div>
    <Strip network={network} line={line} here={position}/>
  </article>
}

view Ride(network: Network, line: Line, from: Int, direction: Direction) {
  live terminus = rides.terminus(line, direction)
  live farthest = rides.farthest(line, from, direction)
  live length = (@farthest - from).abs().with_noun("stop", "stops")

  <div class="ride">
    <Icon name={if direction is :forward { icons.arrow_right } else { icons.arrow_left }}/>
    <small>"Towards {network.name_at(line, @terminus)}"</small>
    if @farthest == from {
      <strong class="danger">"No trams"</strong>
    } else if @farthest == @terminus {
      <strong>"All the way, {@length}"</strong>
    } else {
      <strong class="warning">"As far as {network.name_at(line, @farthest)}, {@length}"</strong>
    }
    if rides.resumes_at(line, from, direction) is some(next) {
      <small>
        "Trams run again from "
        <a href={link(:stop(line.stops[next].stop_id), network.forecast_for)}>
          {network.name_at(line, next)}
        </a>
      </small>
    }
  </div>
}
