// What has been cleared or cancelled, with an entry for each time that was done.
import fields
import text_search
import extra/data_table { Query, ServerPage }
import server/backend { User }
import ./access
import ./account
import ./state { ClearedReport, State }

pub type Outcome = lasted(minutes: Int) | cancelled | undone(undoer: Text)

pub data Entry {
  key id: Text,
  stretches: Text,
  cause: Text,
  message: Text,
  reported_at: Moment,
  starts_at: Moment?,
  reporter: Text,
  outcome: Outcome,
  clearer: Text,
}

pub Entry is fields.Fields

export query list(user: User, db: State, query: Query) -> ServerPage<Entry> {
  claim if succeeds {
    access.holds(user.role, :controller) or access.holds(user.role, :planner)
  }

  access.permit(user.role, :see_reports)
  words = query.search_words()
  var entries = all_entries(db)
  if not words.is_empty() { entries.retain(it => mentions(it, words)) }

  order = query.order("-reported_at")
  if order.field == "minutes" {
    entries.sort_by(it => if it.outcome is :lasted(minutes) { minutes } else { -1 })
  } else {
    entries.sort_by(it => it.reported_at)
  }

  if order.is_descending { entries.reverse() }
  query.page_of(entries)
}

// This is that row of the history, and it's marked as undone just if it was, by whoever did that.
spec fn is_entry_for(db: State, id: (Text, Int), it: Entry) -> Bool {
  db.history.row(id) is not none and it.id == "{id.0}/{id.1}" and match db.undos.row(id) {
    some(undo) => it.outcome is :undone(name) and name == (db.names.row(undo.undoer_id) else "")
    none => it.outcome is not :undone(_)
  }
}

fn all_entries(db: State) -> List<Entry> {
  claim result.size == db.history.size()
  claim every it in result {
    any id: (Text, Int) { is_entry_for(db, id, it) }
  }

  claim every id: (Text, Int) {
    if db.history.row(id) is not none {
      any it in result { is_entry_for(db, id, it) }
    }
  }

  // The sorts in `list` keep this order for a report's clearings, which is the one that they were
  // made in.
  rows = db.history.all().to_list().sorted_by((((id, left), _)) => (id, -left))
  entries = rows.map(((id, cleared)) => entry(db, id, cleared))
  prove every at in 0..rows.size { is_entry_for(db, rows[at].0, entries[at]) }
  prove every id: (Text, Int) {
    if db.history.row(id) is some(cleared) { rows.has((id, cleared)) }
  }

  entries
}

fn entry(db: State, id: (Text, Int), cleared: ClearedReport) -> Entry {
  report = cleared.report
  Entry {
    id: "{id.0}/{id.1}",
    stretches: report.stretches.map(it => db.stretch_name(it)).join(", "),
    cause: report.details.cause.label,
    message: report.details.message,
    reported_at: report.reported_at,
    starts_at: report.details.starts_at,
    reporter: account.name_of(db, report.reporter_id),
    outcome: outcome(db, id, cleared),
    clearer: account.name_of(db, cleared.clearer_id),
  }
}

fn outcome(db: State, id: (Text, Int), cleared: ClearedReport) -> Outcome {
  if db.undos.get(id) is some(undo) { return :undone(account.name_of(db, undo.undoer_id)) }
  if cleared.was_cancelled() { return :cancelled }
  length = cleared.cleared_at - (cleared.report.details.starts_at else cleared.report.reported_at)
  :lasted(length.ms() / 1m.ms())
}

fn mentions(it: Entry, words: [Text]) -> Bool {
  mark: Text = match it.outcome {
    :lasted(_) => ""
    :cancelled => "cancelled"
    :undone(undoer) => "undone by {undoer}"
  }

  text =
    text_search.fold("{it.stretches} {it.cause} {it.message} {it.reporter} {it.clearer} {mark}")
  words.all(word => text.contains(word))
}
