// The dialogs in which a controller reports a problem and updates it.
import calls
import editing { Draft }
import icons { Icon }
import locale
import widgets/dialog { AlertDialog }
import widgets/toasts
import ../../share/network { Line, Network }
import ../../share/problems { Cause, Details, Problem }
import ../../share/track { Stretch }
import ../../src/reports
import ./line_parts { LineBadge, running_text }
import ./problem_parts { place_name }
import ./rails
import ./rails { Rails, Route }

// Where a new report is, as far as that has been chosen.
pub data Place { line_id: Text = "", stretch: Stretch? = none }

fn Place.line(self, network: Network) -> read Line? {
  from network

  network.lines.first_where(line => line.id == @line_id)
}

// A planner may have changed the line since the stretch was chosen. If it's no longer on that line,
// closing it would leave the line running.
fn Place.stretch_on_line(self, network: Network) -> Stretch? {
  Stretch { from, to } = try @stretch
  (try @line(network)).stretches().first_where(it => it.joins(from, to))
}

pub view ReportDialog(network: Network, start: Place, on.close) {
  var place = start
  live chosen = @place.stretch_on_line(network)
  live shared_rails = Rails(network.lines)
  var draft = Draft.of(Details { cause: :parked_car })

  <AlertDialog class="report-dialog" aria-label="Report a blockage" on.close={on.close()}>
    <form
      edits={edit @draft}
      key={1}
      on.submit={
        stretch = @chosen else fail calls.invalid("Choose the stretch that's blocked.")
        await Server.reports.add([stretch], form)
        toasts.show("{network.stretch_name(stretch)} is closed.")
        await on.close()
      }
    >
      <h2>"Report a blockage"</h2>
      <PlaceFields network={network} place={edit @place}/>
      if @chosen is some(stretch) {
        <Impact network={network} stretch={stretch}/>
        <SharedRails
          network={network}
          routes={@shared_rails.warnings([stretch], rails.closed_by(network.problems))}
          role="alert"
        />
      }
      <DetailFields draft={edit @draft}/>
      <footer>
        <button type="button" on.click={on.close()}>"Cancel"</button>
        <button class="primary">"Close the stretch"</button>
      </footer>
    </form>
  </AlertDialog>
}

pub view UpdateDialog(network: Network, problem: Problem, on.close) {
  var draft = Draft.of(problem.details)

  <AlertDialog class="report-dialog" aria-label="Update the report" on.close={on.close()}>
    <form
      edits={edit @draft}
      key={problem.id}
      on.submit={
        await Server.reports.update(problem.id, form)
        await on.close()
      }
    >
      <h2>{place_name(network, problem.stretches)}</h2>
      <DetailFields draft={edit @draft}/>
      <footer>
        <button type="button" on.click={on.close()}>"Cancel"</button>
        <button class="primary">"Save"</button>
      </footer>
    </form>
  </AlertDialog>
}

fn option_value(stretch: Stretch) -> Text { "{stretch.from} {stretch.to}" }

view PlaceFields(network: Network, edit place: Place) {
  live line = @place.line(network)
  live stretches = @line.map(it => it.stretches()) else []

  <div class="field-pair">
    <label>
      "Line"
      <select value={@line?.id else ""} on.change={@place = Place { line_id: value }}>
        <option value="">"Choose…"</option>
        for it in network.lines {
          <option value={it.id}>"{it.number} {network.section_name(it, it.whole())}"</option>
        }
      </select>
    </label>
    <label>
      "Stretch"
      <select
        disabled={@line is none}
        value={@place.stretch_on_line(network).map(it => option_value(it)) else ""}
        on.change={@place.stretch = @stretches.first_where(it => option_value(it) == value)}
      >
        <option value="">"Choose…"</option>
        for it in @stretches key option_value(it) {
          <option value={option_value(it)}>{network.stretch_name(it)}</option>
        }
      </select>
    </label>
  </div>
}

// What closing a stretch would do, so that a wrong choice is noticed before it's published.
view Impact(network: Network, stretch: Stretch) {
  live after = network.if_closed([stretch])
  live stranded_now = network.stops_without_trams()
  live stranded = @after.stops_without_trams().filter(id => not @stranded_now.has(id))
  live report_count = network.problems_at(stretch).size

  <div class="impact" role="status">
    if @report_count > 0 {
      <p>
        "This stretch already has {@report_count.with_noun("report", "reports")}. Add yours if it's a separate problem, and the stretch stays closed until each is cleared."
      </p>
    } else {
      <strong>"With this stretch closed"</strong>
      for line in @after.lines_over([stretch]) {
        <p><LineBadge line={line}/><span>{running_text(@after, line)}</span></p>
      }
      if not @stranded.is_empty() {
        <p>
          "No trams would be left at {locale.list(@stranded.map(id => network.stop_name(id)))}."
        </p>
      }
    }
  </div>
}

// Warns of the routes that go on running, though they may be on the blocked track.
pub view SharedRails(network: Network, routes: List<Route>, ...div) {
  if not routes.is_empty() {
    <div class="alert warning shared-rails" ...>
      <Icon name={icons.triangle_alert}/>
      <div>
        for i, route in routes key i { <p>{shared_rails_text(network, route)}</p> }
      </div>
    </div>
  }
}

fn shared_rails_text(network: Network, route: Route) -> Text {
  noun = if route.line_numbers.size == 1 { "Line" } else { "Lines" }
  stretches = locale.list(route.stretches.map(stretch => network.stretch_name(stretch)))
  "{noun} {locale.list(route.line_numbers)} may use the same rails, on {stretches}. If it's the same track, report that too."
}

table Estimate | label: Str | length: Duration {
  quarter      | "15 min"   | 15m
  half         | "30 min"   | 30m
  hour         | "1 h"      | 1h
  three_hours  | "3 h"      | 3h
}

view DetailFields(edit draft: Draft<Details>) {
  <label>
    "Cause"
    <select value={edit @draft.cause}>
      for cause in Cause.all { <option value={cause.name}>{cause.label}</option> }
    </select>
  </label>
  <label>
    "Message to passengers"
    <textarea
      value={edit @draft.message}
      placeholder="Optional, such as which bus to take"
    ></textarea>
  </label>
  <div class="field-pair">
    <div>
      <label>
        "Expected to clear by"
        <input type="datetime-local" value={edit @draft.expected_until}/>
      </label>
    </div>
    <div class="row estimates">
      for estimate in Estimate.all {
        <button type="button" on.click={@draft.expected_until.set(from_now(estimate.length))}>
          {estimate.label}
        </button>
      }
    </div>
  </div>
}

// The field shows only whole minutes.
fn from_now(length: Duration) -> Moment {
  later = Clock.now() + length
  later - Duration.from_ms(later.ms() % 1m.ms())
}
