// Proves that no query's reply depends on what's hidden from whoever asks. Nothing calls this
// code. It's proved because main.stet imports it.
import calls { CallError }
import error
import extra/data_table { Query, ServerPage }
import server/backend { Now, User }
import server/private_rows { Private }
import ../share/network { Network }
import ./account
import ./account { Viewer }
import ./clearings
import ./clearings { Clearing }
import ./history
import ./history_keys { HistoryKey }
import ./planning
import ./planning { Plan, StopUse }
import ./reports
import ./reports { OpenReport }
import ./roles { Role }
import ./saved_stops
import ./service
import ./state { EndedReport, SavedStops, State, Undo }

// Each query that takes the saved State, with its parameters. Add a case for each new one.
pub type Ask =
  | network
  | forecast(Moment?)
  | viewer
  | my_stops
  | open_reports
  | just_cleared
  | history(Query)
  | stops_in_use
  | all_stops
  | plan(Text)

type Reply =
  | network(Network)
  | viewer(Viewer?)
  | my_stops(List<Text>?)
  | open_reports(List<OpenReport>)
  | just_cleared(List<Clearing>)
  | history(ServerPage<history.Entry>)
  | stops(List<StopUse>)
  | plan(Plan)
  | refused(CallError)
  | failed(error.Error)

// `user` is none for a visitor, whom the server turns away from the staff's queries by itself.
fn reply_to(db: State, now: Now, user: User?, ask: Ask) -> Reply? {
  reply: Reply = match ask {
    :network => :network(service.current(db, now))
    :forecast(at) => :network(service.forecast(db, now, at))
    :viewer => :viewer(account.viewer(user, db))
    :my_stops => :my_stops(saved_stops.mine(user, db))
    :open_reports => :open_reports(reports.open(try user, db))
    :just_cleared => :just_cleared(clearings.recent(try user, db, now))
    :history(query) => :history(history.list(try user, db, query))
    :stops_in_use => :stops(planning.stops_in_use(try user, db))
    :all_stops => :stops(planning.all_stops(try user, db))
    :plan(id) => :plan(planning.plan(try user, db, id))
  } catch failure {
    match failure {
      CallError(refusal) => return some(:refused(refusal))
      error.Error(fault) => return some(:failed(fault))
    }
  }

  reply
}

// Whether someone has saved stops, and which, makes no difference to anyone else, even an admin.
pub fn others_stops_change_no_reply(
  edit db: State,
  now: Now,
  user: User?,
  ask: Ask,
  owner_id: Text,
  saved: SavedStops?,
) -> ProofOnly<Bool> fails nothing {
  claim result

  if user?.id == owner_id { return proof_only(true) }
  before = reply_to(db, now, user, ask)
  if saved is some(stops) {
    db.saved_stops.put(owner_id, Private(owner_id, stops))
  } else {
    db.saved_stops.remove(owner_id)
  }

  proof_only(identical(before, reply_to(db, now, user, ask)))
}

// A passenger or a visitor learns nothing of the history, not even whether a report is in it,
// or of who undid a clearing.
pub fn history_changes_no_reply(
  edit db: State,
  now: Now,
  user: User?,
  ask: Ask,
  id: HistoryKey,
  entry: EndedReport?,
  undo: Undo?,
) -> ProofOnly<Bool> fails nothing {
  claim result

  if is_on_staff(user) { return proof_only(true) }
  before = reply_to(db, now, user, ask)
  if entry is some(ended) { db.history.put(id, ended) } else { db.history.remove(id) }
  if undo is some(undone) { db.undos.put(id, undone) } else { db.undos.remove(id) }
  proof_only(identical(before, reply_to(db, now, user, ask)))
}

// This doesn't ask access.stet, or a slip there would change the rule along with the code.
fn is_on_staff(user: User?) -> Bool {
  user is some(person)
    and [Role.controller, :planner, :admin].any(role => role.rank() == person.role)
}
