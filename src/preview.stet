// Proves that a controller's preview of a closure is what passengers see once it's reported.
// Nothing calls this code. It's proved because main.stet imports it.
import server/backend { Tx }
import ../share/problems { Details }
import ../share/track { Stretch, only_one_cut }
import ./reports
import ./service
import ./state { State }

// The desk draws its preview from `if_closed`, and uses only the lines and the stops' names.
pub fn comes_true(edit db: State, edit tx: Tx, stretches: List<Stretch>, details: Details) -> Bool
    fails nothing {
  claim result

  if details.starts_at is not none { return true }
  before = service.current(db, tx.now) catch _ { return false }
  preview = before.if_closed(stretches)
  prove every it: Stretch { before.reported().has(it) == has_report(db, it) }
  reports.add(edit db, edit tx, stretches, details) catch _ { return true }
  after = service.current(db, tx.now) catch _ { return false }
  prove every it: Stretch { after.reported().has(it) == has_report(db, it) }

  spec closed = before.reported() + stretches
  prove every i in 0..after.lines.size { after.lines[i] == preview.lines[i] } by {
    spec line = after.lines[i]
    only_one_cut(line.stops, after.reported(), line.sections, closed, preview.lines[i].sections)
  }

  after.lines == preview.lines and after.stop_names == preview.stop_names
}

spec fn has_report(db: State, stretch: Stretch) -> Bool {
  any id: Text {
    db.reports.row(id) is some(report) and report.stretches.has(stretch)
  }
}
