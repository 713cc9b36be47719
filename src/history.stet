// What has been cleared or cancelled, with an entry for each time that was done.
import fields
import json { Json }
import text_search
import extra/data_table { Query, ServerPage }
import server/backend { User }
import ../share/history_order { by_length, newest_first }
import ./access
import ./account
import ./history_keys { HistoryKey, key_text, oldest_first }
import ./state { EndedReport, State }

pub type Outcome = lasted(minutes: Int) | cancelled | undone(undoer: Text)

pub data Entry {
  key id: Text,
  stretches: Text,
  cause: Text,
  message: Text,
  reported_at: Moment,
  starts_at: Moment?,
  reporter: Text,
  outcome: Outcome,
  ender: Text,  // whoever cleared or cancelled it
}

pub Entry is fields.Fields
pub Entry is Json { ender as "clearer" }  // Scripts know it by that name.

export query list(user: User, db: State, query: Query) -> ServerPage<Entry> {
  claim if succeeds {
    access.holds(user.role, :controller) or access.holds(user.role, :planner)
  }

  access.permit(user.role, :see_reports)
  words = query.search_words()
  var entries = all_entries(db)
  if not words.is_empty() { entries.retain(it => mentions(it, words)) }

  order = query.order(newest_first)
  if order.field == by_length {
    entries.sort_by(it => if it.outcome is :lasted(minutes) { minutes } else { -1 })
  } else {
    entries.sort_by(it => it.reported_at)
  }

  if order.is_descending { entries.reverse() }
  query.page_of(entries)
}

// This is that row of the history, and it's marked as undone just if it was, by whoever did that.
spec fn is_entry_for(db: State, id: HistoryKey, it: Entry) -> Bool {
  (report_id, stretches_left) = id
  db.history.row(id) is not none
    and it.id == "{report_id}/{stretches_left}"
    and match db.undos.row(id) {
      some(undo) => it.outcome is :undone(name) and name == (db.names.row(undo.undoer_id) else "")
      none => it.outcome is not :undone(_)
    }
}

fn all_entries(db: State) -> List<Entry> {
  claim result.size == db.history.size()
  claim every it in result {
    any id: HistoryKey { is_entry_for(db, id, it) }
  }

  claim every id: HistoryKey {
    if db.history.row(id) is not none {
      any it in result { is_entry_for(db, id, it) }
    }
  }

  // A report's entries tie in the sorts in `list`, which then keep this order.
  rows = db.history.all().to_list().sorted_by(((id, _)) => oldest_first(id))
  entries = rows.map(((id, ended)) => entry(db, id, ended))
  prove every at in 0..rows.size { is_entry_for(db, rows[at].0, entries[at]) }
  prove every id: HistoryKey {
    if db.history.row(id) is some(ended) { rows.has((id, ended)) }
  }

  entries
}

fn entry(db: State, id: HistoryKey, ended: EndedReport) -> Entry {
  report = ended.report
  Entry {
    id: key_text(id),
    stretches: report.stretches.map(it => db.stretch_name(it)).join(", "),
    cause: report.details.cause.label,
    message: report.details.message,
    reported_at: report.reported_at,
    starts_at: report.details.starts_at,
    reporter: account.name_of(db, report.reporter_id),
    outcome: outcome(db, id, ended),
    ender: account.name_of(db, ended.ender_id),
  }
}

fn outcome(db: State, id: HistoryKey, ended: EndedReport) -> Outcome {
  if db.undos.get(id) is some(undo) { return :undone(account.name_of(db, undo.undoer_id)) }
  if ended.was_cancelled() { return :cancelled }
  length = ended.ended_at - (ended.report.details.starts_at else ended.report.reported_at)
  :lasted(length.ms() / 1m.ms())
}

fn mentions(it: Entry, words: [Text]) -> Bool {
  mark: Text = match it.outcome {
    :lasted(_) => ""
    :cancelled => "cancelled"
    :undone(undoer) => "undone by {undoer}"
  }

  text = text_search.fold("{it.stretches} {it.cause} {it.message} {it.reporter} {it.ender} {mark}")
  words.all(word => text.contains(word))
}
