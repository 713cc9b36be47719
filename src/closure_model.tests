// Compares the server with a slow model of the rules for closures, over drawn series of actions.
import calls { Seen }
import extra/data_table { Query }
import server/scenarios { TestClient }
import ../share/network { Network }
import ../share/problems { Details }
import ../share/track { Stretch }
import ./clearings
import ./helpers/accounts { signed_in }
import ./helpers/clock { on, wait_until }
import ./helpers/reporting { along, moving, starting }
import ./helpers/running { forecast_for }
import ./history
import ./history_keys { HistoryKey }
import ./main { play }
import ./planning
import ./reports
import ./sample { planned }

with scenarios

// Each bit is one of the line's three stretches.
type Stretches = u8 where it <= 7

// Counted from the present hour. It's always half past, so 0 is a time that has passed.
type Hours = Int where 0 <= it <= 3

// Picks one of the reports that haven't ended, or for an undo, one of the latest endings.
type Which = Int where 0 <= it <= 2

type Step =
  | report(Stretches, start: Hours?, until: Hours?)
  | move(Which, start: Hours, until: Hours?)
  | start_now(Which)
  | cancel(Which, Stretches)
  | clear(Which, Stretches)
  | undo(Which)
  | wait_an_hour

data ModelReport { number: Int, stretches: u8, start: Int, until: Int? }

data Ending { report: ModelReport, hour: Int, is_clearing: Bool, is_undone: Bool = false }

type Model {
  hour: Int = 0,
  reports_made: Int = 0,
  reports: List<ModelReport> = [],
  endings: List<Ending> = [],  // newest first
}

// The steps within an hour take far less than ten minutes.
fn Ending.can_be_undone(self, hour: Int) -> Bool {
  @is_clearing and not @is_undone and @hour == hour
}

// Returns whether the step is accepted.
fn Model.take_step(edit self, step: Step) -> Bool {
  now = @hour
  match step {
    :wait_an_hour => @hour += 1
    :report(stretches, start, until) => {
      if stretches == 0 or start == 0 or (until is some(end) and end <= (start else 0)) {
        return false
      }

      @reports_made += 1
      @reports.push(ModelReport {
        number: @reports_made,
        stretches,
        start: now + (start else 0),
        until: until.map(it => now + it),
      })
    }
    :move(which, start, until) => {
      edit report = @reports[which % @reports.size]
      if report.start <= now or start == 0 or (until is some(end) and end <= start) { return false }
      (report.start, report.until) = (now + start, until.map(it => now + it))
    }
    :start_now(which) => {
      edit report = @reports[which % @reports.size]
      if report.start <= now { return false }
      report.start = now
    }
    :cancel(which, stretches) | :clear(which, stretches) => {
      edit report = @reports[which % @reports.size]
      has_begun = report.start <= now
      if has_begun != (step is :clear(..)) { return false }
      if stretches == 0 or (stretches & ~report.stretches) != 0 { return false }
      ended = ModelReport { ..report, stretches }
      report.stretches &= ~stretches
      @endings.insert(0, Ending { report: ended, hour: now, is_clearing: has_begun })
      @reports.retain(it => it.stretches != 0)
    }
    :undo(which) => {
      edit ending = @endings[which % @endings.size]
      if not ending.can_be_undone(now) { return false }
      ending.is_undone = true
      @reports.push(ending.report)
      @reports.sort_by(it => it.number)
    }
  }

  true
}

fn Model.closed_at(self, then: Int) -> u8 {
  var closed: u8 = 0
  for report in @reports {
    is_expected_to_clear = report.until is some(until) and @hour < until <= then
    if report.start <= then and not is_expected_to_clear { closed |= report.stretches }
  }

  closed
}

fn at_hour(hour: Int) -> Moment { on(:monday, "09:00") + 1h * hour }

// Trams can turn at every stop, so a stretch is closed just if it's in no section.
fn closed_in(network: Network) -> u8 {
  var closed: u8 = 7
  for section in network.lines[0].sections {
    for at in section.first..section.last { closed &= ~(u8(1) << at) }
  }

  closed
}

fn chosen(track: [Stretch], stretches: u8) -> List<Stretch> {
  [0, 1, 2].filter(at => (stretches >> at) % 2 == 1).map(at => track[at])
}

fn stretch_names(stretches: u8) -> Text {
  [0, 1, 2].filter(at => (stretches >> at) % 2 == 1).map(at => ["A–B", "B–C", "C–D"][at]).join(", ")
}

// Returns whether the server accepts the step. `ended` has the history's keys, newest first.
fn send_step(
  admin: TestClient,
  track: [Stretch],
  hour: Int,
  step: Step,
  edit ended: List<HistoryKey>,
) -> Bool {
  open = admin.send(Server.reports.open()).map(it => it.problem)
  reply = match step {
    :wait_an_hour => {
      wait_until(at_hour(hour + 1) + 30m)
      return true
    }
    :report(stretches, start, until) => admin.post_call(
      Server.reports.add(chosen(track, stretches), Details {
        cause: :works,
        starts_at: start.map(it => at_hour(hour + it)),
        expected_until: until.map(it => at_hour(hour + it)),
      })
    )
    :move(which, start, until) => {
      problem = open[which % open.size]

      // That's no move.
      if problem.start() == at_hour(hour + start) and start == 0 { return false }
      admin.post_call(moving(problem, at_hour(hour + start), until.map(it => at_hour(hour + it))))
    }
    :start_now(which) => admin.post_call(starting(open[which % open.size]))
    :cancel(which, stretches) => admin.post_call(
      Server.reports.cancel(Seen.of(open[which % open.size]), chosen(track, stretches))
    )
    :clear(which, stretches) => admin.post_call(
      Server.reports.clear(Seen.of(open[which % open.size]), chosen(track, stretches))
    )
    :undo(which) => admin.post_call(Server.clearings.undo(ended[which % ended.size]))
  }

  expect reply.status() is 200 | 400
  if reply.status() == 200 and step is :cancel(which, stretches) | :clear(which, stretches) {
    problem = open[which % open.size]
    ended.insert(0, (problem.id, problem.stretches.size - chosen(track, stretches).size))
  }

  reply.status() == 200
}

test "whatever controllers do, what runs and what's forecast follow the model" (steps: [Step; 12]) {
  set_time_limit(3m)
  play(() => {
    admin = signed_in("admin")
    _ = admin.send(Server.planning.add_line(planned("1", "*A, *B, *C, *D")))
    track = along(["A", "B", "C", "D"])
    wait_until(at_hour(0) + 30m)
    var model = Model {}, ended = List<HistoryKey>()
    opening = [
      Step.report(7, 2, 3), :report(3, none, 1), :report(6, none, 2), :clear(2, 2), :clear(2, 4),
    ]
    for step in opening + steps.list() {
      if model.reports.is_empty() and step is not :report(..) | :undo(_) { continue }
      is_accepted = send_step(admin, track, model.hour, step, edit ended)
      expect is_accepted == model.take_step(step)
      for then in model.hour..=model.hour + 3 {
        expect closed_in(forecast_for(at_hour(then))) == model.closed_at(then)
      }

      listed = model.endings.filter(it => it.can_be_undone(model.hour))
      expect admin.send(Server.clearings.recent()).map(it => it.stretches)
        == listed.map(it => chosen(track, it.report.stretches))
    }

    entries = admin.send(Server.history.list(Query {})).rows
    expect entries.count(it => it.outcome is :cancelled)
      == model.endings.count(it => not it.is_clearing)
    expect entries.count(it => it.outcome is :lasted(_))
      == model.endings.count(it => it.is_clearing and not it.is_undone)
    for (search, endings) in [
      ("", model.endings),
      ("undone", model.endings.filter(it => it.is_undone)),
      ("cancelled", model.endings.filter(it => not it.is_clearing)),
    ] {
      found = admin.send(Server.history.list(Query { search })).rows
      expect found.map(it => it.stretches).sorted()
        == endings.map(it => stretch_names(it.report.stretches)).sorted()
    }
  })
}
