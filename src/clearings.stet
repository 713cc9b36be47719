// The clearings that were just made, in case one was a slip.
import server/backend { Now, User }
import ../share/problems { Cause }
import ../share/track { Stretch }
import ./access
import ./account
import ./state { State, time_to_undo }

pub data Clearing {
  key id: (Text, Int),  // its key in the history
  stretches: List<Stretch>,
  cause: Cause,
  clearer: Text,
  cleared_at: Moment,
}

// The newest comes first. Since this takes `now`, an open desk drops each within a few seconds.
export query recent(user: User, db: State, now: Now) -> List<Clearing> {
  access.permit(user.role, :see_reports)
  rows = db.history.all_by(it => it.cleared_at).after(now - time_to_undo).reversed().to_list()
  rows.filter(((_, entry)) => not entry.was_cancelled()).map(((id, entry)) => Clearing {
    id,
    stretches: entry.report.stretches,
    cause: entry.report.details.cause,
    clearer: account.name_of(db, entry.clearer_id),
    cleared_at: entry.cleared_at,
  })
}
