// Proves that a controller's preview of a closure is what passengers see once it's reported, or the
// forecast that they get for its start once it's announced. Nothing calls this code. It's proved
// because main.stet imports it.
import server/backend { Tx }
import ../share/network { Network }
import ../share/problems { Details, Problem }
import ../share/track { Stretch, covers_track, only_one_cut }
import ./reports
import ./service
import ./state { Report, State }

// The desk draws its preview from `if_closed`, and uses only the lines and the stops' names.
pub fn comes_true(edit db: State, edit tx: Tx, stretches: List<Stretch>, details: Details) -> Bool
    fails nothing {
  claim result

  (now, starts_at) = (tx.now, details.starts_at)
  if starts_at is some(start) and start <= now { return true }  // `add` refuses that.
  before = service.current(db, now) catch _ { return false }
  at_start = before.at_start(starts_at)
  preview = at_start.if_closed(stretches)
  spec earlier = db
  proof lists_counted(db, now, starts_at, at_start)
  reports.add(edit db, edit tx, stretches, details) catch _ { return true }
  after = service.forecast(db, now, starts_at) catch _ { return false }
  proof lists_counted(db, now, starts_at, after)
  prove every it: Stretch {
    if has_report(db, now, starts_at, it) {
      stretches.has(it) or has_report(earlier, now, starts_at, it)
    }
  }

  prove every it in stretches {
    has_report(db, now, starts_at, it)
      or has_report(db, now, starts_at, Stretch { from: it.to, to: it.from })
  }

  spec closed = at_start.reported() + stretches
  prove covers_track(closed, after.reported()) and covers_track(after.reported(), closed)
  prove after.lines.size == preview.lines.size and every i in 0..after.lines.size {
    after.lines[i].id == preview.lines[i].id and after.lines[i].stops == preview.lines[i].stops
  }

  prove every i in 0..after.lines.size { after.lines[i] == preview.lines[i] } by {
    spec line = after.lines[i]
    only_one_cut(line.stops, after.reported(), line.sections, closed, preview.lines[i].sections)
  }

  after.lines == preview.lines and after.stop_names == preview.stop_names
}

// Whether a report with these details blocks track at a new one's start.
spec fn counts(details: Details, now: Moment, starts_at: Moment?) -> Bool {
  if starts_at is some(start) {
    service.is_counted(details, now, start)
  } else {
    details.has_begun(now)
  }
}

spec fn has_report(db: State, now: Moment, starts_at: Moment?, stretch: Stretch) -> Bool {
  any id: Text {
    db.reports.row(id) is some(report)
      and report.stretches.has(stretch)
      and counts(report.details, now, starts_at)
  }
}

proof fn lists_counted(db: State, now: Moment, starts_at: Moment?, network: Network) {
  require every it: Problem {
    network.problems.has(it) == (service.is_saved(db, it) and counts(it.details, now, starts_at))
  }

  claim every it: Stretch {
    network.reported().has(it) == has_report(db, now, starts_at, it)
  }

  prove every id: Text {
    if db.reports.row(id) is some(Report { stretches, details, reported_at, .. })
        and counts(details, now, starts_at) {
      network.problems.has(Problem { id, stretches, details, reported_at })
    }
  }
}
