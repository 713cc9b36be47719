// The control desk, where problems are reported and cleared. Planners may look at it too.
import calls
import icons { Icon }
import widgets/dialog
import ../../share/network { Line, Network }
import ../../share/problems { Problem }
import ../../share/track { Stretch }
import ../../src/account
import ../../src/reports { OpenReport }
import ../../src/service
import ./clearing
import ./clearing { ClearDialog }
import ./layout { Shell }
import ./line_parts { LineHeader }
import ./problem_parts { ClosureCard, ProblemText, closures, place_name }
import ./rails
import ./rails { Rails }
import ./report_forms { ReportDialog, SharedRails, UpdateDialog }
import ./stretch_picker { Choice, Place }
import ./strip { Legend, Strip }

view ControlScreen() at "/control" in Shell {
  live network = await Server.service.current()
  live open = await Server.reports.open()
  live viewer = await Server.account.viewer()
  live may_control = @viewer is some(person) and person.allowed.has(:control)
  var reporting: Choice? = none

  <title>"Control desk"</title>
  <main class="flow">
    <header>
      <hgroup>
        <h1>"Control desk"</h1>
        <p>{summary(@network)}</p>
      </hgroup>
      if @may_control and not @network.lines.is_empty() {
        <button class="primary" on.click={@reporting = Choice {}}>
          <Icon name={icons.octagon_x}/>
          "Report a blockage"
        </button>
      }
    </header>
    <OpenReports network={@network} open={@open} may_control={@may_control}/>
    if not @network.lines.is_empty() {
      <section>
        <header>
          <hgroup>
            <h2>"Lines"</h2>
            if @may_control {
              <p class="wide-only">"Click the track between two stops to report it."</p>
            }
          </hgroup>
          <Legend/>
        </header>
        for line in @network.lines {
          <DeskLine
            network={@network}
            line={line}
            may_control={@may_control}
            on.pick={@reporting = Choice { latest: [Place { line_id: line.id, stretch: value }] }}
          />
        }
      </section>
    }
    if @reporting is some(choice) {
      <ReportDialog network={@network} start={choice} on.close={@reporting = none}/>
    }
  </main>
}

fn summary(network: Network) -> Text {
  [
    network.problems.size.with_noun("open report", "open reports"),
    network.closed_stretches().size.with_noun("closed stretch", "closed stretches"),
    "{network.stops_without_trams().size.with_noun("stop", "stops")} without trams",
  ].join(" · ")
}

view DeskLine(network: Network, line: Line, may_control: Bool, on.pick: Stretch) {
  <article class="card line-card">
    <LineHeader network={network} line={line}/>
    <Strip network={network} line={line}>
      view over_track(stretch) {
        if may_control {
          <button
            class="plain pick-track wide-only"
            aria-label="Report {network.stretch_name(stretch)} on line {line.number}"
            on.click={on.pick(stretch)}
          ></button>
        }
      }
    </Strip>
  </article>
}

type JobKind = update | clear

// A dialog that's open on a report. Its row can't keep that, since a report may move to another
// card.
data Job { id: Text, kind: JobKind }

view OpenReports(network: Network, open: [OpenReport], may_control: Bool) {
  live shared_rails = Rails(network.lines)
  live closed = rails.closed_by(network.problems)
  live reporters = Map.of(open, it => (it.problem.id, it.reporter))
  var job: Job? = none

  <div class="closures" tabindex="-1">
    if network.problems.is_empty() { <p class="empty">"All track is clear."</p> }
    for closure in closures(network.problems) {
      <ClosureCard network={network} stretches={closure.stretches}>
        for problem in closure.problems {
          <ReportRow
            network={network}
            problem={problem}
            reporter={@reporters.get(problem.id) else ""}
            may_control={may_control}
            on.begin={@job = value}
          />
        }
        <SharedRails network={network} routes={@shared_rails.warnings(closure.stretches, @closed)}/>
      </ClosureCard>
    }
  </div>
  if @job is some(Job { id, kind })
      and network.problems.first_where(it => it.id == id) is some(problem) {
    match kind {
      :update => <UpdateDialog key={id} network={network} problem={problem} on.close={@job = none}/>
      :clear => <ClearDialog key={id} network={network} problem={problem} on.close={@job = none}/>
    }
  }
}

view ReportRow(
  network: Network,
  problem: Problem,
  reporter: Str,
  may_control: Bool,
  on.begin: Job,
) {
  live name = "{problem.details.cause.label} at {place_name(network, problem.stretches)}"
  live decision = calls.deciding_on(problem)

  fn clear() {
    [stretch] = problem.stretches else return on.begin(Job { id: problem.id, kind: :clear })
    outcome = clearing.outcome_of_clearing(network, stretch)
    if await dialog.confirm("Clear {@name}?", "The stretch {outcome}.", accept: "Clear it") {
      await clearing.clear(network, @decision.seen, [stretch])
    }
  }

  <div class="report">
    <ProblemText network={network} problem={problem}/>
    <div class="row">
      <small class="muted">"Reported by {reporter}"</small>
      if may_control {
        <button
          class="ghost small end"
          aria-label="Update {@name}"
          on.click={on.begin(Job { id: problem.id, kind: :update })}
        >
          "Update"
        </button>
        <button class="small" aria-label="Clear {@name}" on.click={await clear()}>
          <Icon name={icons.check}/>
          "Clear"
        </button>
      }
    </div>
  </div>
}
