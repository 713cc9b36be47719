// The clearings that were just made, and undoing one that was a slip.
import calls
import server/backend { Now, Tx, User }
import ../share/problems { Cause }
import ../share/track { Stretch }
import ./access
import ./account
import ./history_keys { HistoryKey, report_id_of }
import ./service
import ./state { EndedReport, State, Undo, time_to_undo }

pub data Clearing {
  key id: HistoryKey,
  stretches: List<Stretch>,
  cause: Cause,
  clearer: Text,
  cleared_at: Moment,
}

// It's a clearing and not a cancelling, it's less than ten minutes old, and nobody has undone it.
spec fn can_be_undone(db: State, now: Moment, id: HistoryKey) -> Bool {
  db.history.row(id) is some(entry)
    and entry.report.details.has_begun(entry.ended_at)
    and now < entry.ended_at + 10m
    and db.undos.row(id) is none
}

// The newest comes first. Since this takes `now`, an open desk drops each within a few seconds.
export query recent(user: User, db: State, now: Now) -> List<Clearing> {
  claim succeeds == (access.holds(user.role, :controller) or access.holds(user.role, :planner))
  claim if succeeds {
    every id: HistoryKey {
      (any it in result { it.id == id }) == can_be_undone(db, now, id)
    }
  }

  claim if succeeds {
    every i in 1..result.size { result[i - 1].cleared_at >= result[i].cleared_at }
  }

  // What the controller is shown is what the button beside it would bring back.
  claim if succeeds {
    every it in result {
      db.history.row(it.id) is some(entry)
        and (it.stretches, it.cause, it.cleared_at)
          == (entry.report.stretches, entry.report.details.cause, entry.ended_at)
    }
  }

  access.permit(user.role, :see_reports)
  undoable(db, now).map(((id, entry)) => Clearing {
    id,
    stretches: entry.report.stretches,
    cause: entry.report.details.cause,
    clearer: account.name_of(db, entry.ender_id),
    cleared_at: entry.ended_at,
  })
}

fn undoable(db: State, now: Now) -> List<(HistoryKey, EndedReport)> {
  claim every (id, entry) in result { db.history.row(id) == entry }
  claim every id: HistoryKey {
    (any it in result { it.0 == id }) == can_be_undone(db, now, id)
  }

  claim every i in 1..result.size { result[i - 1].1.ended_at >= result[i].1.ended_at }

  rows = db.history.all_by(it => it.ended_at).after(now - time_to_undo).reversed().to_list()
  prove every i in 0..rows.size {
    every j in 0..i { rows[j].1.ended_at >= rows[i].1.ended_at }
  }

  rows.filter(((id, entry)) => not entry.was_cancelled() and not db.undos.has(id))
}

// The stretches come back as a report of their own, since what's left of theirs may have been
// updated or cleared meanwhile.
export mutation undo(edit db: State, edit tx: Tx, id: HistoryKey) {
  claim succeeds
    == (access.holds(old tx.role, :controller)
      and can_be_undone(old db, old tx.now, id)
      and (old db).history.row(id) is some(cleared)
      and (old db).has_track(cleared.report.stretches))

  // It adds the report that was cleared, changes no other, and records who did that.
  claim if succeeds {
    db.undos.row(id) is some(undone)
      and undone.undoer_id == old tx.user_id
      and db.undos.differs_only_at(old db.undos, id)
      and (old db).reports.row(undone.report_id) is none
      and db.reports.row(undone.report_id) == (old db).history.row(id)?.report
      and db.reports.differs_only_at(old db.reports, undone.report_id)
  }

  claim identical(db, State { ..old db, reports: db.reports, undos: db.undos })

  // No track reopens, and from the clearing's time on, just its stretches are closed as well.
  claim every at: Moment, stretch: Stretch {
    if service.is_closed(old db, at, stretch) { service.is_closed(db, at, stretch) }
  }

  claim if succeeds and (old db).history.row(id) is some(cleared) {
    every at: Moment, stretch: Stretch {
      if cleared.ended_at <= at {
        service.is_closed(db, at, stretch)
          == (service.is_closed(old db, at, stretch) or cleared.report.stretches.has(stretch))
      }
    }
  }

  access.permit(tx.role, :control)
  entry = db.history.get(id) else fail calls.not_found("There's no such clearing.")
  if entry.was_cancelled() { fail calls.invalid("A cancelling can't be undone.") }
  if db.undos.get(id) is some(earlier) {
    fail calls.invalid("{account.name_of(db, earlier.undoer_id)} has already undone that clearing.")
  }

  if tx.now >= entry.ended_at + time_to_undo {
    fail calls.invalid("It's too late to undo that clearing. Report the problem again instead.")
  }

  if not db.has_track(entry.report.stretches) {
    fail calls.invalid(
      "That clearing can't be undone, since one of its stretches is no longer on any line. Report the track as it is now."
    )
  }

  report_id = id_beside(report_id_of(id), tx.new_id())
  db.reports.insert(report_id, entry.report)
  db.undos.insert(id, Undo { undoer_id: tx.user_id, report_id })
}

// Reports are listed by id, so one that comes back keeps its place if its id is the original's, a
// dot and a new one. If the cleared report had come back itself, its own new part is left out, so
// that ids don't grow.
fn id_beside(cleared_id: Str, new_id: Str) -> Text {
  (original_id, _) = cleared_id.cut('.')
  "{original_id}.{new_id}"
}

expect id_beside("a", "b") == "a.b" and id_beside("a.b", "c") == "a.c"
