// The control desk, where problems are reported and cleared. Planners may look at it too.
import calls
import icons { Icon }
import widgets/dialog
import widgets/toasts
import ../../share/network { Line, Network }
import ../../share/problems { Problem }
import ../../share/track { Stretch }
import ../../src/account
import ../../src/reports { OpenReport }
import ../../src/service
import ./layout { Shell }
import ./line_parts { LineHeader }
import ./problem_parts { ClosureCard, ProblemText, closures, place_name }
import ./rails
import ./rails { Rails }
import ./report_forms { Place, ReportDialog, SharedRails, UpdateDialog }
import ./strip { Legend, Strip }

view ControlScreen() at "/control" in Shell {
  live network = await Server.service.current()
  live open = await Server.reports.open()
  live viewer = await Server.account.viewer()
  live may_control = @viewer is some(person) and person.allowed.has(:control)
  var reporting: Place? = none

  <title>"Control desk"</title>
  <main class="flow">
    <header>
      <hgroup>
        <h1>"Control desk"</h1>
        <p>{summary(@network)}</p>
      </hgroup>
      if @may_control and not @network.lines.is_empty() {
        <button class="primary" on.click={@reporting = Place {}}>
          <Icon name={icons.octagon_x}/>
          "Report a blockage"
        </button>
      }
    </header>
    <OpenReports network={@network} open={@open} may_control={@may_control}/>
    if not @network.lines.is_empty() {
      <section>
        <header>
          <hgroup>
            <h2>"Lines"</h2>
            if @may_control {
              <p class="wide-only">"Click the track between two stops to report it."</p>
            }
          </hgroup>
          <Legend/>
        </header>
        for line in @network.lines {
          <DeskLine
            network={@network}
            line={line}
            may_control={@may_control}
            on.pick={@reporting = Place { line_id: line.id, stretch: value }}
          />
        }
      </section>
    }
    if @reporting is some(place) {
      <ReportDialog network={@network} start={place} on.close={@reporting = none}/>
    }
  </main>
}

fn summary(network: Network) -> Text {
  [
    network.problems.size.with_noun("open report", "open reports"),
    network.closed_stretches().size.with_noun("closed stretch", "closed stretches"),
    "{network.stops_without_trams().size.with_noun("stop", "stops")} without trams",
  ].join(" · ")
}

view DeskLine(network: Network, line: Line, may_control: Bool, on.pick: Stretch) {
  <article class="card line-card">
    <LineHeader network={network} line={line}/>
    <Strip network={network} line={line}>
      view over_track(stretch) {
        if may_control {
          <button
            class="plain pick-track wide-only"
            aria-label="Report {network.stretch_name(stretch)} on line {line.number}"
            on.click={on.pick(stretch)}
          ></button>
        }
      }
    </Strip>
  </article>
}

view OpenReports(network: Network, open: [OpenReport], may_control: Bool) {
  live shared_rails = Rails(network.lines)
  live closed = rails.closed_by(network.problems)
  live reporters = Map.of(open, it => (it.problem.id, it.reporter))

  <div class="closures" tabindex="-1">
    if network.problems.is_empty() { <p class="empty">"All track is clear."</p> }
    for closure in closures(network.problems) {
      <ClosureCard network={network} stretches={closure.stretches}>
        for problem in closure.problems {
          <ReportRow
            network={network}
            problem={problem}
            reporter={@reporters.get(problem.id) else ""}
            may_control={may_control}
          />
        }
        <SharedRails network={network} routes={@shared_rails.warnings(closure.stretches, @closed)}/>
      </ClosureCard>
    }
  </div>
}

view ReportRow(network: Network, problem: Problem, reporter: Str, may_control: Bool) {
  live place = place_name(network, problem.stretches)
  live name = "{problem.details.cause.label} at {@place}"
  live decision = calls.deciding_on(problem)
  var is_updating = false

  fn clear() {
    outcome = outcome_text(network.problems_at(problem.stretches[0]).size - 1)
    if not await dialog.confirm("Clear {@name}?", "The stretch {outcome}.", accept: "Clear it") {
      return
    }

    // Another report may have come in since the question, so this goes by the server's answer.
    stretch_name = copy @place
    others = (await Server.reports.clear(@decision.seen))[0]
    toasts.show(
      "{stretch_name} {outcome_text(others)}.",
      kind: if others == 0 { :success } else { :warning },
    )
  }

  <div class="report">
    <ProblemText problem={problem}/>
    <div class="row">
      <small class="muted">"Reported by {reporter}"</small>
      if may_control {
        <button class="ghost small end" aria-label="Update {@name}" on.click={@is_updating = true}>
          "Update"
        </button>
        <button class="small" aria-label="Clear {@name}" on.click={await clear()}>
          <Icon name={icons.check}/>
          "Clear"
        </button>
      }
    </div>
    if @is_updating {
      <UpdateDialog network={network} problem={problem} on.close={@is_updating = false}/>
    }
  </div>
}

fn outcome_text(other_reports: Int) -> Text {
  match other_reports {
    0 => "reopens"
    1 => "stays closed until 1 other report is cleared"
    else => "stays closed until {other_reports} other reports are cleared"
  }
}
