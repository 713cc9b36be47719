// How an open or announced problem is shown, to passengers and controllers alike.
import icons { Icon }
import ../../share/network { Line, Network, in_board_order }
import ../../share/problems { Cause, Problem }
import ../../share/track { Stretch }
import ./line_parts { LineBadge }
import ./times
import ./times { full_time, short_time }

pub view ProblemText(network: Network, problem: Problem, children: view()) {
  live details = problem.details

  <div class="problem">
    <strong>{@details.cause.label}</strong>
    if not @details.message.is_blank() { <p>{@details.message}</p> }
    <small>
      if network.is_coming(problem) {
        "From {full_time(problem.start())} · "
      } else {
        "Since {short_time(network, problem.start(), times.now)} · "
      }
      match @details.expected_until {
        none => "No estimate yet"
        some(until)
          if until > times.now => "Expected to clear by {short_time(network, until, times.now)}"
        some(_) => <span class="warning">"Taking longer than expected"</span>
      }
    </small>
    children()
  </div>
}

pub fn on_lines(problems: [Problem], lines: [Line]) -> List<Problem> {
  problems.filter(problem => lines.any(line => line.runs_over_any(problem.stretches)))
}

// Names a report in a button, a question or a message, as in "Collision at Eira–Kamppi".
pub fn report_label(network: Network, cause: Cause, stretches: [Stretch]) -> Text {
  "{cause.label} at {place_name(network, stretches)}"
}

// Says where these stretches are in a few words, as in "Eira–Kamppi and 2 more". It doesn't depend
// on the lines, so a button or a dialog keeps its name while they're disrupted or changed.
pub fn place_name(network: Network, stretches: [Stretch]) -> Text {
  first = network.stretch_name(stretches[0])
  if stretches.size == 1 { first } else { "{first} and {stretches.size - 1} more" }
}

// A card says "Eira to Kamppi" if these are just the stretches between two stops of a line. That
// tells a passenger more than `place_name` does, but it follows the board's order of lines, and so
// can turn around when one is disrupted.
fn heading(network: Network, stretches: [Stretch]) -> Text {
  if stretches is [only] { return network.stretch_name(only) }
  for line in in_board_order(network.lines_over(stretches[..1])) {
    track = line.stretches()
    first = track.find_where(it => it.is_among(stretches)) else continue

    // A report names each stretch once, so these are all of them if that many in a row are among
    // them.
    last = first + stretches.size
    if last <= track.size and track[first..last].all(it => it.is_among(stretches)) {
      return "{network.name_at(line, first)} to {network.name_at(line, last)}"
    }
  }

  place_name(network, stretches)
}

pub view StretchNames(network: Network, stretches: [Stretch]) {
  <ul class="stretches">
    for it in stretches key it.in_id_order() { <li>{network.stretch_name(it)}</li> }
  </ul>
}

pub view LinesOver(network: Network, stretches: [Stretch]) {
  <span class="line-badges">
    for line in network.lines_over(stretches) { <LineBadge line={line}/> }
  </span>
}

// Closed or announced stretches, and the lines that use them. `children` are their reports.
pub view ClosureCard(
  network: Network,
  stretches: [Stretch],
  is_coming: Bool = false,
  children: view(),
) {
  <article class="card closure" class.coming={is_coming}>
    <header>
      <Icon name={if is_coming { icons.calendar_clock } else { icons.octagon_x }}/>
      <h3>{heading(network, stretches)}</h3>
      <LinesOver network={network} stretches={stretches}/>
      if stretches.size > 1 { <StretchNames network={network} stretches={stretches}/> }
    </header>
    children()
  </article>
}

// The problems that share a card, since they're on just the same stretches.
pub data Closure { key track: Text, stretches: List<Stretch>, problems: List<Problem> = [] }

pub fn closures(problems: [Problem]) -> List<Closure> {
  var by_track = Map<Text, Closure>()
  for problem in problems {
    ids = problem.stretches.map(it => it.in_id_order()).sorted()
    track = ids.map(((from, to)) => "{from} {to}").join(" ")
    edit closure = by_track.get_or_insert(track, Closure { track, stretches: problem.stretches })
    closure.problems.push(problem)
  }

  by_track.values()
}

pub view Closures(network: Network, problems: [Problem]) {
  <div class="closures">
    for closure in closures(problems) {
      <ClosureCard network={network} stretches={closure.stretches}>
        for problem in closure.problems { <ProblemText network={network} problem={problem}/> }
      </ClosureCard>
    }
  </div>
}

// `body` is what each card says under its stretches.
pub view ComingUp(network: Network, problems: [Problem], body: view(Problem)) {
  if not problems.is_empty() {
    <section class="coming-up">
      <h2>"Coming up"</h2>
      <div class="closures">
        for problem in problems {
          <ClosureCard network={network} stretches={problem.stretches} is_coming>
            body(problem)
          </ClosureCard>
        }
      </div>
    </section>
  }
}
