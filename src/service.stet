// What anyone may see, whether or not they're signed in.
import ../share/lines { timetable_order }
import ../share/network { Line, Network }
import ../share/problems { Problem }
import ../share/track {
  LineStop, Stretch, are_in_order, is_blocked_after, is_cut_right, running_sections,
}
import ./reports { public_part }
import ./state { Report, State }

// Every saved line is listed once, just as it was saved, and there are no others.
spec fn has_each_line(db: State, lines: [Line]) -> Bool {
  is_permutation(lines.map(line => line.id), db.lines.entries().map(((id, _)) => id))
    and every line in lines {
      db.lines.row(line.id) is some(saved)
        and (line.number, line.color, line.stops) == (saved.number, saved.color, saved.stops)
    }
}

spec fn is_in_timetable_order(db: State, lines: [Line]) -> Bool {
  lines.map(line => line.id) == in_timetable_order(db.lines.entries()).map(((id, _)) => id)
}

// Every open report is listed once, oldest first, and there are no others. This doesn't call
// `public_part`, or a slip there would change the claim too.
spec fn has_each_report(db: State, problems: [Problem]) -> Bool {
  problems == db.reports.entries().map(((id, Report { stretches, details, reported_at, .. })) => {
    Problem { id, stretches, details, reported_at }
  })
}

// Every section is usable, everything that's usable is in a section, and the sections are in the
// line's order with no stop in two of them.
spec fn follows_reports(db: State, line: Line) -> Bool {
  (every it in line.sections { is_usable(db, line.stops, it.first, it.last) })
    and are_in_order(line.sections)
    and every first: Int, last: Int {
      if is_usable(db, line.stops, first, last) {
        any section in line.sections { section.first <= first and last <= section.last }
      }
    }
}

// This reads the saved reports themselves, and shares no code with what cuts the lines.
spec fn is_usable(db: State, stops: [LineStop], first: Int, last: Int) -> Bool {
  0 <= first < last < stops.size
    and stops[first].can_turn
    and stops[last].can_turn
    and every at in first..last {
      not is_reported(db, stops[at].stop_id, stops[at + 1].stop_id)
    }
}

spec fn is_reported(db: State, one_id: Str, other_id: Str) -> Bool {
  any id: Text {
    db.reports.row(id) is some(report)
      and (report.stretches.has(Stretch { from: one_id, to: other_id })
        or report.stretches.has(Stretch { from: other_id, to: one_id }))
  }
}

spec fn reported(db: State) -> [Stretch] {
  db.reports.entries().flat_map(((_, it)) => it.stretches)
}

export query current(db: State) -> Network by anyone {
  claim succeeds and has_each_line(db, result.lines) and is_in_timetable_order(db, result.lines)
  claim succeeds and has_each_report(db, result.problems)
  claim succeeds and every line in result.lines { follows_reports(db, line) }
  claim succeeds and every id: Text { result.stop_names.get(id) == db.stops.row(id)?.name }

  // So the page can tell from the problems that it's sent why each line is cut as it is.
  claim succeeds and result.is_cut_right()

  sent = Network {
    stop_names: Map.of(db.stops.all().to_list(), ((id, stop)) => (id, Text(stop.name))),
    lines: running_lines(db),
    problems: db.reports.all().to_list().map(((id, report)) => public_part(id, report)),
  }

  prove sent.reported() == reported(db)
  sent
}

fn running_lines(db: State) -> List<Line> {
  claim has_each_line(db, result) and is_in_timetable_order(db, result)
  claim every line in result { follows_reports(db, line) }
  claim every line in result { is_cut_right(line.stops, reported(db), line.sections) }

  closed = db.closed_stretches()
  prove closed == reported(db)
  in_order = in_timetable_order(db.lines.all().to_list())
  var lines = List<Line>()
  for done, (id, saved) in in_order {
    invariant lines.map(line => line.id) == in_order[..done].map(((it, _)) => it)

    state.Line { number, color, stops } = saved
    line = Line { id, number, color, stops, sections: running_sections(stops, closed) }
    prove every at in 0..stops.size - 1 {
      is_blocked_after(stops, at, closed)
        == is_reported(db, stops[at].stop_id, stops[at + 1].stop_id)
    }

    prove follows_reports(db, line)
    lines.push(line)
  }

  proof permutation_map(in_order, db.lines.entries(), ((id, _)) => id)
  lines
}

fn in_timetable_order(rows: [(Text, state.Line)]) -> List<(Text, state.Line)> {
  claim is_permutation(result, rows)

  rows.sorted_by(((_, line)) => timetable_order(line.number))
}
