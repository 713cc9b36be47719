// The dialogs in which a controller reports or announces a problem, and updates it.
import editing { Draft }
import icons { Icon }
import locale
import widgets/dialog { AlertDialog }
import widgets/toasts
import ../../share/network { Network }
import ../../share/problems { Cause, Details, Problem }
import ../../share/track { Stretch }
import ../../src/reports
import ./line_parts { LineBadge, running_text }
import ./problem_parts { place_name }
import ./rails
import ./rails { Rails, Route }
import ./stretch_picker { Choice, StretchPicker }
import ./times { full_time }

pub view ReportDialog(network: Network, start: Choice, on.close) {
  var choice = start
  live chosen = @choice.stretches(network)
  live shared_rails = Rails(network.lines)
  var draft = Draft.of(Details { cause: :parked_car })
  live starts_at = @draft.starts_at.value()
  live at_start = network.at_start(@starts_at)

  <AlertDialog class="report-dialog" aria-label="Report a blockage" on.close={on.close()}>
    <form
      edits={edit @draft}
      key={1}
      on.submit={
        @choice.check(network)
        done = done_text(network, @chosen, @starts_at)
        await Server.reports.add(@chosen, form)
        toasts.show(done)
        await on.close()
      }
    >
      <h2>"Report a blockage"</h2>
      <StretchPicker network={network} choice={edit @choice}/>
      <label>
        "Starts"
        <input type="datetime-local" aria-label="Starts" value={edit @draft.starts_at}/>
        <small>"Leave this empty to close the track now."</small>
      </label>
      if not @chosen.is_empty() {
        <Impact network={@at_start} stretches={@chosen}/>
        <SharedRails
          network={network}
          routes={@shared_rails.warnings(@chosen, rails.closed_by(@at_start.problems))}
          role="alert"
        />
      }
      <DetailFields draft={edit @draft}/>
      <footer>
        <button type="button" on.click={on.close()}>"Cancel"</button>
        <button class="primary">
          if @starts_at is not none {
            "Announce the closure"
          } else if @chosen.size > 1 {
            "Close {@chosen.size} stretches"
          } else {
            "Close the stretch"
          }
        </button>
      </footer>
    </form>
  </AlertDialog>
}

fn done_text(network: Network, stretches: [Stretch], starts_at: Moment?) -> Text {
  if starts_at is some(at) {
    return "{place_name(network, stretches)} will close on {full_time(at)}."
  }

  "{place_name(network, stretches)} {if stretches.size == 1 { "is" } else { "are" }} closed."
}

pub view UpdateDialog(network: Network, problem: Problem, on.close) {
  var draft = Draft.of(problem.details)

  // If it begins meanwhile, a start that was typed stays in sight, beside the reason that it's
  // refused.
  var has_start_field = network.is_coming(problem)

  <AlertDialog class="report-dialog" aria-label="Update the report" on.close={on.close()}>
    <form
      edits={edit @draft}
      key={problem.id}
      on.submit={
        await Server.reports.update(problem.id, form)
        await on.close()
      }
    >
      <h2>{place_name(network, problem.stretches)}</h2>
      if @has_start_field {
        <label>"Starts" <input type="datetime-local" value={edit @draft.starts_at}/></label>
      }
      <DetailFields draft={edit @draft}/>
      <footer>
        <button type="button" on.click={on.close()}>"Cancel"</button>
        <button class="primary">"Save"</button>
      </footer>
    </form>
  </AlertDialog>
}

// What closing the stretches would do, so that a wrong choice is noticed before it's published.
view Impact(network: Network, stretches: [Stretch]) {
  live after = network.if_closed(stretches)
  live stranded_now = network.stops_without_trams()
  live stranded = @after.stops_without_trams().filter(id => not @stranded_now.has(id))
  live disrupted = @after.lines.count(line => line.status() != :normal)
  live reported = stretches.filter(it => not network.problems_at(it).is_empty())

  <div class="impact" role="status">
    if network.forecast_for is some(at) { <small>"Forecast for {full_time(at)}"</small> }
    if stretches is [only] and not @reported.is_empty() {
      <p>
        "This stretch already has {network.problems_at(only).size.with_noun("report", "reports")}. Add yours if it's a separate problem, and the stretch stays closed until each is cleared."
      </p>
    } else {
      <strong>
        if stretches.size == 1 {
          "With this stretch closed"
        } else {
          "With these {stretches.size} stretches closed"
        }
      </strong>
      <p>"{@disrupted} of {network.lines.size.with_noun("line", "lines")} would be disrupted."</p>
      for line in @after.lines_over(stretches) {
        <p><LineBadge line={line}/><span>{running_text(@after, line)}</span></p>
      }
      if not @stranded.is_empty() {
        <p>
          "No trams would be left at {locale.list(@stranded.map(id => network.stop_name(id)))}."
        </p>
      }
      if not @reported.is_empty() {
        <p>"Already reported: {locale.list(@reported.map(it => network.stretch_name(it)))}."</p>
      }
    }
  </div>
}

// Warns of the routes that go on running, though they may be on the blocked track.
pub view SharedRails(network: Network, routes: List<Route>, ...div) {
  if not routes.is_empty() {
    <div class="alert warning shared-rails" ...>
      <Icon name={icons.triangle_alert}/>
      <div>
        for i, route in routes key i { <p>{shared_rails_text(network, route)}</p> }
      </div>
    </div>
  }
}

fn shared_rails_text(network: Network, route: Route) -> Text {
  noun = if route.line_numbers.size == 1 { "Line" } else { "Lines" }
  stretches = locale.list(route.stretches.map(stretch => network.stretch_name(stretch)))
  "{noun} {locale.list(route.line_numbers)} may use the same rails, on {stretches}. If it's the same track, report that too."
}

table Estimate | label: Str | length: Duration {
  quarter      | "15 min"   | 15m
  half         | "30 min"   | 30m
  hour         | "1 h"      | 1h
  three_hours  | "3 h"      | 3h
}

view DetailFields(edit draft: Draft<Details>) {
  <label>
    "Cause"
    <select value={edit @draft.cause}>
      for cause in Cause.all { <option value={cause.name}>{cause.label}</option> }
    </select>
  </label>
  <label>
    "Message to passengers"
    <textarea
      value={edit @draft.message}
      placeholder="Optional, such as which bus to take"
    ></textarea>
  </label>
  <div class="field-pair">
    <div>
      <label>
        "Expected to clear by"
        <input type="datetime-local" value={edit @draft.expected_until}/>
      </label>
    </div>
    <div class="row estimates">
      for estimate in Estimate.all {
        <button
          type="button"
          on.click={@draft.expected_until.set(ending(@draft.starts_at.value(), estimate.length))}
        >
          {estimate.label}
        </button>
      }
    </div>
  </div>
}

// Counts from now, or from a start that's still to come. The field shows only whole minutes.
fn ending(starts_at: Moment?, length: Duration) -> Moment {
  now = Clock.now()
  later = max(now, starts_at else now) + length
  later - Duration.from_ms(later.ms() % 1m.ms())
}
