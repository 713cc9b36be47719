// Proves that a controller's preview of a closure is what passengers see once it's reported, or the
// forecast that they get for its start once it's announced. Nothing calls this code. It's proved
// because main.stet imports it.
import server/backend { Tx }
import ../share/problems { Details }
import ../share/track { Stretch, only_one_cut }
import ./reports
import ./service
import ./state { State }

// The desk draws its preview from `if_closed`, and uses only the lines and the stops' names.
pub fn comes_true(edit db: State, edit tx: Tx, stretches: List<Stretch>, details: Details) -> Bool
    fails nothing {
  claim result

  before = service.current(db, tx.now) catch _ { return false }
  at_start = before.at_start(details.starts_at)
  preview = at_start.if_closed(stretches)
  reports.add(edit db, edit tx, stretches, details) catch _ { return true }
  after = service.forecast(db, tx.now, details.starts_at) catch _ { return false }

  spec closed = at_start.reported() + stretches
  prove every i in 0..after.lines.size { after.lines[i] == preview.lines[i] } by {
    spec line = after.lines[i]
    only_one_cut(line.stops, after.reported(), line.sections, closed, preview.lines[i].sections)
  }

  after.lines == preview.lines and after.stop_names == preview.stop_names
}
