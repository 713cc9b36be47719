// What has been cleared, with an entry for each clearing.
import fields
import text_search
import extra/data_table { Query, ServerPage }
import server/backend { User }
import ./access
import ./account
import ./state { ClearedReport, State }

pub data Entry {
  key id: Text,
  stretches: Text,
  cause: Text,
  message: Text,
  reported_at: Moment,
  reporter: Text,
  minutes: Int,
  clearer: Text,
}

pub Entry is fields.Fields

export query list(user: User, db: State, query: Query) -> ServerPage<Entry> {
  claim if succeeds {
    access.holds(user.role, :controller) or access.holds(user.role, :planner)
  }

  access.permit(user.role, :see_reports)
  words = query.search_words()

  // The sorts keep this order for a report's clearings, which is the one that they were made in.
  rows = db.history.all().to_list().sorted_by((((id, left), _)) => (id, -left))
  var entries = rows.map((((id, left), cleared)) => entry(db, "{id}/{left}", cleared))
  if not words.is_empty() { entries.retain(it => mentions(it, words)) }

  order = query.order("-reported_at")
  if order.field == "minutes" {
    entries.sort_by(it => it.minutes)
  } else {
    entries.sort_by(it => it.reported_at)
  }

  if order.is_descending { entries.reverse() }
  query.page_of(entries)
}

fn entry(db: State, id: Str, cleared: ClearedReport) -> Entry {
  report = cleared.report
  Entry {
    id,
    stretches: report.stretches.map(it => db.stretch_name(it)).join(", "),
    cause: report.details.cause.label,
    message: report.details.message,
    reported_at: report.reported_at,
    reporter: account.name_of(db, report.reporter_id),
    minutes: (cleared.cleared_at - report.reported_at).ms() / 1m.ms(),
    clearer: account.name_of(db, cleared.clearer_id),
  }
}

fn mentions(it: Entry, words: [Text]) -> Bool {
  text = text_search.fold("{it.stretches} {it.cause} {it.message} {it.reporter} {it.clearer}")
  words.all(word => text.contains(word))
}
