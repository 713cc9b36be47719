// The control desk, where problems are reported, announced and cleared. Planners may look at it
// too.
import calls
import icons { Icon }
import widgets/dialog
import ../../share/network { Line, Network }
import ../../share/problems { Problem }
import ../../share/track { Stretch }
import ../../src/account
import ../../src/clearings
import ../../src/reports
import ../../src/service
import ./desk_dialog { DeskDialog, Job }
import ./just_cleared { JustCleared }
import ./layout { Shell }
import ./line_parts { LineHeader }
import ./looking_ahead { ForecastLink }
import ./problem_parts { ClosureCard, ComingUp, ProblemText, closures, report_label }
import ./rails
import ./rails { Rails }
import ./report_forms { SharedRails }
import ./stretch_picker { Choice, Place }
import ./strip { Legend, Strip }

view ControlScreen() at "/control" in Shell {
  live network = await Server.service.current()
  live open = await Server.reports.open()
  live just_cleared = await Server.clearings.recent()
  live viewer = await Server.account.viewer()
  live may_control = @viewer is some(person) and person.allowed.has(:control)
  live shared_rails = Rails(@network.lines)
  live reporters = Map.of(@open, it => (it.problem.id, it.reporter))
  var job: Job? = none

  <title>"Control desk"</title>
  <main class="flow">
    <header>
      <hgroup>
        <h1>"Control desk"</h1>
        <p>{summary(@network)}</p>
      </hgroup>
      if @may_control and not @network.lines.is_empty() {
        <button class="primary" on.click={@job = :report(Choice {})}>
          <Icon name={icons.octagon_x}/>
          "Report a blockage"
        </button>
      }
    </header>
    <OpenReports network={@network} shared_rails={@shared_rails}>
      view row(problem) {
        <ReportRow
          network={@network}
          problem={problem}
          reporter={@reporters.get(problem.id) else ""}
          may_control={@may_control}
          on.begin={@job = value}
        />
      }
    </OpenReports>
    <JustCleared network={@network} recent={@just_cleared} may_control={@may_control}/>
    <ComingUp network={@network} problems={@network.coming}>
      view body(problem) {
        closed_then = rails.closed_by(@network.counted_at(problem.start()))
        <ReportRow
          network={@network}
          problem={problem}
          reporter={@reporters.get(problem.id) else ""}
          may_control={@may_control}
          on.begin={@job = value}
        />
        <ForecastLink problem={problem} screen={:board}/>
        <SharedRails
          network={@network}
          routes={@shared_rails.warnings(problem.stretches, closed_then)}
        />
      }
    </ComingUp>
    if not @network.lines.is_empty() {
      <section>
        <header>
          <hgroup>
            <h2>"Lines"</h2>
            if @may_control {
              <p class="wide-only">"Click the track between two stops to report it."</p>
            }
          </hgroup>
          <Legend/>
        </header>
        for line in @network.lines {
          <DeskLine
            network={@network}
            line={line}
            may_control={@may_control}
            on.pick={
              place = Place { line_id: line.id, stretch: value }
              @job = :report(Choice { latest: [place] })
            }
          />
        }
      </section>
    }
    <DeskDialog network={@network} job={edit @job}/>
  </main>
}

fn summary(network: Network) -> Text {
  [
    network.problems.size.with_noun("open report", "open reports"),
    network.closed_stretches().size.with_noun("closed stretch", "closed stretches"),
    "{network.stops_without_trams().size.with_noun("stop", "stops")} without trams",
  ].join(" · ")
}

view DeskLine(network: Network, line: Line, may_control: Bool, on.pick: Stretch) {
  <article class="card line-card">
    <LineHeader network={network} line={line}/>
    <Strip network={network} line={line}>
      view over_track(stretch) {
        if may_control {
          <button
            class="plain pick-track wide-only"
            aria-label="Report {network.stretch_name(stretch)} on line {line.number}"
            on.click={on.pick(stretch)}
          ></button>
        }
      }
    </Strip>
  </article>
}

// A card for each closure, with a `row` for each of its reports.
view OpenReports(network: Network, shared_rails: Rails, row: view(Problem)) {
  live closed = rails.closed_by(network.problems)

  <div class="closures" tabindex="-1">
    if network.problems.is_empty() { <p class="empty">"All track is clear."</p> }
    for closure in closures(network.problems) {
      <ClosureCard network={network} stretches={closure.stretches}>
        for problem in closure.problems { row(problem) }
        <SharedRails network={network} routes={shared_rails.warnings(closure.stretches, @closed)}/>
      </ClosureCard>
    }
  </div>
}

view ReportRow(
  network: Network,
  problem: Problem,
  reporter: Str,
  may_control: Bool,
  on.begin: Job,
) {
  live name = report_label(network, problem.details.cause, problem.stretches)
  live is_coming = network.is_coming(problem)
  live decision = calls.deciding_on(problem)
  live is_being_cleared = problem.stretches.size == 1
    and Server.reports.clear.pending.any(call => call.args.seen.value.id == problem.id)

  fn ask_to_clear() {
    if problem.stretches.size > 1 { return on.begin(:end(problem.id, :clear)) }
    if not @is_being_cleared { on.begin(:clear_only_stretch(@decision.seen)) }
  }

  fn start_now() {
    if await dialog.confirm("Start {@name} now?", "The track closes at once.", accept: "Start it") {
      await Server.reports.start_now(@decision.seen)
    }
  }

  <div class="report">
    <ProblemText network={network} problem={problem}/>
    <div class="row">
      <small class="muted">
        "{if @is_coming { "Announced" } else { "Reported" }} by {reporter}"
      </small>
      if may_control {
        <div class="row end">
          <button
            class="ghost small"
            aria-label="Update {@name}"
            on.click={on.begin(:update(problem.id))}
          >
            "Update"
          </button>
          if @is_coming {
            <button
              class="ghost small"
              aria-label="Start now: {@name}"
              on.click={await start_now()}
            >
              "Start now"
            </button>
            <button
              class="small"
              aria-label="Cancel {@name}"
              on.click={on.begin(:end(problem.id, :cancel))}
            >
              "Cancel"
            </button>
          } else {
            <button
              class="small"
              aria-label="Clear {@name}"
              aria-busy={@is_being_cleared}
              on.click={ask_to_clear()}
            >
              <Icon name={icons.check}/>
              "Clear"
            </button>
          }
        </div>
      }
    </div>
  </div>
}
