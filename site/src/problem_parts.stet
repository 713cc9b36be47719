// How an open problem is shown, to passengers and controllers alike.
import icons { Icon }
import locale
import ../../share/network { Network }
import ../../share/problems { Problem }
import ../../share/track { Stretch }
import ./line_parts { LineBadge }

// An estimate can pass while nothing changes on the server, so the page keeps the time itself.
var now = Clock.now()

task keep_time {
  loop {
    await sleep(15s)
    @now = Clock.now()
  }
}

// Leaves out the date if it's today.
fn short_time(at: Moment, today: Moment) -> Text {
  if locale.local_date(at) == locale.local_date(today) {
    locale.moment_time(at)
  } else {
    locale.date_time(at)
  }
}

pub view ProblemText(problem: Problem) {
  live details = problem.details

  <div class="problem">
    <strong>{@details.cause.label}</strong>
    if not @details.message.is_blank() { <p>{@details.message}</p> }
    <small>
      "Since {short_time(problem.reported_at, @now)} · "
      match @details.expected_until {
        none => "No estimate yet"
        some(until) if until > @now => "Expected to clear by {short_time(until, @now)}"
        some(_) => <span class="warning">"Taking longer than expected"</span>
      }
    </small>
  </div>
}

// A closed stretch and the lines that use it. `children` are its reports.
pub view ClosureCard(network: Network, stretch: Stretch, children: view()) {
  <article class="card closure">
    <header>
      <Icon name={icons.octagon_x}/>
      <h3>{network.stretch_name(stretch)}</h3>
      <span class="line-badges">
        for line in network.lines_over(stretch) { <LineBadge line={line}/> }
      </span>
    </header>
    children()
  </article>
}

pub view Closures(network: Network, stretches: [Stretch]) {
  <div class="closures">
    for stretch in stretches key stretch.in_id_order() {
      <ClosureCard network={network} stretch={stretch}>
        for problem in network.problems_at(stretch) { <ProblemText problem={problem}/> }
      </ClosureCard>
    }
  </div>
}
