// One line from top to bottom, with each problem shown where it begins.
import ../../share/network { Line, Network }
import ../../share/problems { Problem }
import ../../src/service
import ./layout { Missing, Shell }
import ./line_parts { LineBadge, LineStatus, running_text }
import ./links { link }
import ./looking_ahead { ForecastBar, LookAhead, title }
import ./problem_parts { LinesOver, ProblemText, StretchNames, on_lines }
import ./strip { Legend, TrackMark, is_section_end, stop_label }

view LineScreen(id: Text, at: Moment? = none) at "/lines/{id}" in Shell {
  live network = await Server.service.forecast(at)

  if @network.lines.first_where(line => line.id == id) is some(line) {
    <Ladder network={@network} line={line} asked={at}/>
  } else {
    <Missing what="There's no such line." forecast_for={@network.forecast_for}/>
  }
}

view Ladder(network: Network, line: Line, asked: Moment?) {
  live problems = by_first_stretch(network.problems, line)

  <title>{title(network, "Line {line.number} · What Still Runs")}</title>
  <main class="flow narrow">
    <ForecastBar network={network} asked={asked} here={:line(line.id)}/>
    <header class="line-header">
      <LineBadge line={line}/>
      <div>
        <h1>{network.section_name(line, line.whole())}</h1>
        <p class="running">{running_text(network, line)}</p>
      </div>
      <LineStatus line={line}/>
    </header>
    <ol class="card ladder line-{line.color.name}" aria-label="Stops on line {line.number}">
      for position, stop in line.stops key stop.stop_id {
        <Rung
          network={network}
          line={line}
          position={position}
          problems={@problems.get(position) else []}
        />
      }
    </ol>
    <Legend/>
    <LookAhead network={network} coming={on_lines(network.coming, [line])} here={:line(line.id)}/>
  </main>
}

// Lists each of the line's problems once, under the position of its first stretch there.
fn by_first_stretch(problems: [Problem], line: Line) -> Map<Int, List<Problem>> {
  stretches = line.stretches()
  var found = Map<Int, List<Problem>>()
  for problem in problems {
    position = stretches.find_where(it => it.is_among(problem.stretches)) else continue
    found.get_or_insert(position, []).push(problem)
  }

  found
}

// A stop, the track that leads on from it, and the problems that begin there.
view Rung(network: Network, line: Line, position: Int, problems: List<Problem>) {
  stop = line.stops.get(position) else return
  is_served = line.section_at(position) is not none
  is_terminus = position == 0 or position == line.stops.size - 1

  <li
    class.turn={stop.can_turn}
    class.unserved={not is_served}
    class.section-end={is_section_end(line, position)}
  >
    <span class="dot" role="img" aria-label={stop_label(is_served, stop.can_turn)}></span>
    <a class="name" href={link(:stop(stop.stop_id), network.forecast_for)}>
      {network.stop_name(stop.stop_id)}
    </a>
    if not is_served {
      <span class="badge">"No trams"</span>
    } else if is_section_end(line, position) and not is_terminus {
      <span class="badge warning">"Trams turn here"</span>
    }
    <span class="line-badges">
      for other in network.lines_at(stop.stop_id) if other.id != line.id {
        <LineBadge line={other} is_running={other.serves(stop.stop_id)}/>
      }
    </span>
    if position + 1 < line.stops.size {
      <TrackMark track={network.track_after(line, position)}/>
      for problem in problems {
        <ProblemText network={network} problem={problem}>
          if problem.stretches.size > 1 {
            <StretchNames network={network} stretches={problem.stretches}/>
            <LinesOver network={network} stretches={problem.stretches}/>
          }
        </ProblemText>
      }
    }
  </li>
}
