// What anyone may see, whether or not they're signed in.
import server/backend { Now }
import ../share/lines { timetable_order }
import ../share/network { Line, Network }
import ../share/problems { Details, Problem }
import ../share/track { LineStop, Stretch, are_in_order, is_cut_right, running_sections }
import ./reports { public_part }
import ./state { Report, State }

// Every saved line is listed once, just as it was saved, and there are no others.
spec fn has_each_line(db: State, lines: [Line]) -> Bool {
  is_permutation(lines.map(line => line.id), db.lines.entries().map(((id, _)) => id))
    and every line in lines {
      db.lines.row(line.id) is some(saved)
        and (line.number, line.color, line.stops) == (saved.number, saved.color, saved.stops)
    }
}

spec fn is_in_timetable_order(db: State, lines: [Line]) -> Bool {
  lines.map(line => line.id) == in_timetable_order(db.lines.entries()).map(((id, _)) => id)
}

// This doesn't call `public_part`, or a slip there would change the claims too.
spec fn all_problems(db: State) -> [Problem] {
  db.reports.entries().map(((id, Report { stretches, details, reported_at, .. })) => {
    Problem { id, stretches, details, reported_at }
  })
}

pub spec fn is_saved(db: State, it: Problem) -> Bool {
  db.reports.row(it.id) is some(report)
    and (it.stretches, it.details, it.reported_at)
      == (report.stretches, report.details, report.reported_at)
}

fn saved_problems(db: State) -> List<Problem> {
  claim result == all_problems(db)
  claim every it: Problem { result.has(it) == is_saved(db, it) }
  claim every id: Text {
    if db.reports.row(id) is not none {
      any it in result { it.id == id }
    }
  }

  db.reports.all().to_list().map(((id, report)) => public_part(id, report))
}

// Every report is listed once, as a problem if it has begun and otherwise as coming, and there are
// no others.
spec fn has_each_report(db: State, now: Moment, sent: Network) -> Bool {
  sent.problems == all_problems(db).filter(it => it.details.has_begun(now))
    and is_permutation(sent.coming, all_problems(db).filter(it => not it.details.has_begun(now)))
    and every i in 1..sent.coming.size { sent.coming[i - 1].start() <= sent.coming[i].start() }
}

// Every section is usable, everything that's usable is in a section, and the sections are in the
// line's order with no stop in two of them.
spec fn follows_reports(db: State, now: Moment, line: Line) -> Bool {
  (every it in line.sections { is_usable(db, now, line.stops, it.first, it.last) })
    and are_in_order(line.sections)
    and every first: Int, last: Int {
      if is_usable(db, now, line.stops, first, last) {
        any section in line.sections { section.first <= first and last <= section.last }
      }
    }
}

// This reads the saved reports themselves, and shares no code with what cuts the lines.
spec fn is_usable(db: State, now: Moment, stops: [LineStop], first: Int, last: Int) -> Bool {
  0 <= first < last < stops.size
    and stops[first].can_turn
    and stops[last].can_turn
    and every at in first..last {
      not is_closed(db, now, Stretch { from: stops[at].stop_id, to: stops[at + 1].stop_id })
        and not is_closed(db, now, Stretch { from: stops[at + 1].stop_id, to: stops[at].stop_id })
    }
}

// A report closes its stretches from its start, whatever its estimate.
pub spec fn is_closed(db: State, now: Moment, stretch: Stretch) -> Bool {
  any id: Text {
    db.reports.row(id) is some(report)
      and report.stretches.has(stretch)
      and if report.details.starts_at is some(start) { start <= now }
  }
}

// Since this takes `now`, a page that follows it hears of a closure's start within a few seconds.
export query current(db: State, now: Now) -> Network by anyone {
  claim succeeds and has_each_line(db, result.lines) and is_in_timetable_order(db, result.lines)
  claim succeeds and has_each_report(db, now, result) and result.forecast_for is none
  claim succeeds and every line in result.lines { follows_reports(db, now, line) }
  claim succeeds and every id: Text { result.stop_names.get(id) == db.stops.row(id)?.name }

  // So the page can tell from the problems that it's sent why each line is cut as it is.
  claim succeeds and result.is_cut_right()

  // And so it can work out a forecast.
  claim succeeds and every it: Problem {
    is_saved(db, it) == (result.problems.has(it) or result.coming.has(it))
  }

  claim succeeds and every id: Text { result.overdue_ids.has(id) == is_overdue(db, now, id) }

  all = saved_problems(db)
  problems = all.filter(it => it.details.has_begun(now))
  sent = Network {
    stop_names: Map.of(db.stops.all().to_list(), ((id, stop)) => (id, Text(stop.name))),
    lines: running_lines(db, problems.flat_map(it => it.stretches)),
    problems,
    coming: all.filter(it => not it.details.has_begun(now)).sorted_by(it => it.start()),
    overdue_ids: overdue_ids(db, now),
  }

  prove every problem in sent.problems {
    every it in problem.stretches { is_closed(db, now, it) }
  }

  prove every it: Stretch { sent.reported().has(it) == is_closed(db, now, it) }
  sent
}

spec fn is_overdue(db: State, now: Moment, id: Text) -> Bool {
  db.reports.row(id)?.details.expected_until is some(until) and until <= now
}

fn overdue_ids(db: State, now: Moment) -> List<Text> {
  claim every id: Text { result.has(id) == is_overdue(db, now, id) }

  db.reports.all().to_list().filter(((_, it)) => it.details.is_due_by(now)).map(((id, _)) => id)
}

// A forecast's rule: the report will have begun by then, and its estimate isn't after now and no
// later than then.
pub spec fn is_counted(details: Details, now: Moment, then: Moment) -> Bool {
  (if details.starts_at is some(start) { start <= then })
    and not (details.expected_until is some(until) and now < until <= then)
}

// The forecast for `at`, or what runs now if there's no such time or it has passed.
export query forecast(db: State, now: Now, at: Moment?) -> Network by anyone {
  claim succeeds and has_each_line(db, result.lines) and is_in_timetable_order(db, result.lines)
  claim succeeds and result.is_cut_right()
  claim succeeds and every id: Text { result.stop_names.get(id) == db.stops.row(id)?.name }
  claim succeeds
    and if at is some(then) and now < then {
      result.forecast_for == then and every it: Problem {
        result.problems.has(it) == (is_saved(db, it) and is_counted(it.details, now, then))
      }
    } else {
      result.forecast_for is none and has_each_report(db, now, result) and every it: Problem {
        result.problems.has(it) == (is_saved(db, it) and it.details.has_begun(now))
      }
    }

  present = current(db, now)
  if at is some(then) and now < then { present.forecast(then) } else { present }
}

fn running_lines(db: State, closed: [Stretch]) -> List<Line> {
  claim has_each_line(db, result) and is_in_timetable_order(db, result)
  claim every line in result { is_cut_right(line.stops, closed, line.sections) }

  in_order = in_timetable_order(db.lines.all().to_list())
  var lines = List<Line>()
  for done, (id, saved) in in_order {
    invariant lines.map(line => line.id) == in_order[..done].map(((it, _)) => it)

    state.Line { number, color, stops } = saved
    lines.push(Line { id, number, color, stops, sections: running_sections(stops, closed) })
  }

  proof permutation_map(in_order, db.lines.entries(), ((id, _)) => id)
  lines
}

fn in_timetable_order(rows: [(Text, state.Line)]) -> List<(Text, state.Line)> {
  claim is_permutation(result, rows)

  rows.sorted_by(((_, line)) => timetable_order(line.number))
}
