// The clearings that were just made, and undoing one that was a slip.
import calls
import server/backend { Now, Tx, User }
import ../share/problems { Cause }
import ../share/track { Stretch }
import ./access
import ./account
import ./state { State, Undo, time_to_undo }

pub data Clearing {
  key id: (Text, Int),  // its key in the history
  stretches: List<Stretch>,
  cause: Cause,
  clearer: Text,
  cleared_at: Moment,
}

// The newest comes first. Since this takes `now`, an open desk drops each within a few seconds.
export query recent(user: User, db: State, now: Now) -> List<Clearing> {
  access.permit(user.role, :see_reports)
  rows = db.history.all_by(it => it.cleared_at).after(now - time_to_undo).reversed().to_list()
  standing = rows.filter(((id, entry)) => not entry.was_cancelled() and not db.undos.has(id))
  standing.map(((id, entry)) => Clearing {
    id,
    stretches: entry.report.stretches,
    cause: entry.report.details.cause,
    clearer: account.name_of(db, entry.clearer_id),
    cleared_at: entry.cleared_at,
  })
}

// The stretches come back as a report of their own, since what's left of theirs may have been
// updated or cleared meanwhile.
export mutation undo(edit db: State, edit tx: Tx, id: (Text, Int)) {
  access.permit(tx.role, :control)
  entry = db.history.get(id) else fail calls.not_found("There's no such clearing.")
  if entry.was_cancelled() { fail calls.invalid("A cancelling can't be undone.") }
  if db.undos.get(id) is some(earlier) {
    fail calls.invalid("{account.name_of(db, earlier.undoer_id)} has already undone that clearing.")
  }

  if tx.now >= entry.cleared_at + time_to_undo {
    fail calls.invalid("It's too late to undo that clearing. Report the problem again instead.")
  }

  if not db.has_track(entry.report.stretches) {
    fail calls.invalid(
      "That clearing can't be undone, since one of its stretches is no longer on any line. Report the track as it is now."
    )
  }

  // Reports are listed by id, so one that begins with the first report's keeps its place.
  report_id: Text = "{id.0.cut('.').0}.{tx.new_id()}"
  db.reports.insert(report_id, entry.report)
  db.undos.insert(id, Undo { undoer_id: tx.user_id, report_id })
}
