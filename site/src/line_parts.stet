// The small parts that name a line and say how it's running.
import locale
import ../../share/network { Line, Network, Status }
import ./links { link }

// A line's number on its color. It's faded where the line doesn't run.
pub view LineBadge(line: Line, is_running: Bool = true) {
  <span class="line-badge line-{line.color.name}" class.stopped={not is_running}>
    {line.number}
    if not is_running { <span class="sr-only">" (not running)"</span> }
  </span>
}

pub view LinesAtStop(network: Network, stop_id: Str) {
  <span class="line-badges">
    for line in network.lines_at(stop_id) {
      <LineBadge line={line} is_running={line.serves(stop_id)}/>
    }
  </span>
}

table status_label(status: Status) -> Str {
  :normal    => "Running normally"
  :partial   => "Running in part"
  :suspended => "Not running"
}

table status_tone(status: Status) -> Literal {
  :normal    => "success"
  :partial   => "warning"
  :suspended => "danger"
}

pub view LineStatus(line: Line) {
  <span class="badge {status_tone(line.status())}">{status_label(line.status())}</span>
}

// What's left of a line, in words.
pub fn running_text(network: Network, line: Line) -> Text {
  pieces = line.sections.map(section => network.section_name(line, section))
  match line.status() {
    :normal => "Runs from end to end"
    :partial => "Runs only {locale.list(pieces)}"
    :suspended => "No trams, since no two turning points have clear track between them"
  }
}

pub view LineHeader(network: Network, line: Line) {
  <header class="line-header">
    <LineBadge line={line}/>
    <div>
      <h3>
        <a href={link(:line(line.id), network.forecast_for)}>
          {network.section_name(line, line.whole())}
        </a>
      </h3>
      if line.status() != :normal { <p class="running">{running_text(network, line)}</p> }
    </div>
    <LineStatus line={line}/>
  </header>
}
