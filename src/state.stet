// What the server saves, and the rules that it follows. Rows are held in memory, and each change is
// synced to a log on disk before the reply is sent.
import server/members
import server/saved_state
import server/store
import ../share/lines { Color, LineNumber }
import ../share/problems { Details }
import ../share/stops { StopName, name_key }
import ../share/track { LineStop, Stretch, is_whole_line, runs_over }
import ./roles { Role }

// A form shows the message that follows each `where`.
pub type UserName = Text
  where not it.is_blank() and it.char_count() <= 100, "Enter a name of up to 100 characters."

pub data Stop { name: StopName }

pub data StopIndexes { name: store.Index<Text> }

pub StopIndexes is store.Indexes<Text, Stop> {
  fn add_keys(edit self, _id: Text, stop: Stop) { @name.add_unique(name_key(stop.name)) }
}

pub data Line { number: LineNumber, color: Color, stops: List<LineStop> } where is_whole_line(stops)

pub data LineIndexes { number: store.Index<Text> }

pub LineIndexes is store.Indexes<Text, Line> {
  fn add_keys(edit self, _id: Text, line: Line) { @number.add_unique(line.number.upper_ascii()) }
}

pub data Report { stretch: Stretch, details: Details, reporter_id: Text, reported_at: Moment }

pub data ClearedReport { report: Report, clearer_id: Text, cleared_at: Moment }

pub type State {
  // By user id. Show these to others, and not email addresses.
  pub names: store.Table<Text, UserName> = store.Table(),

  // A stop stays when its last line leaves it, so that its address works again if one comes back.
  pub stops: store.Table<Text, Stop, store.InMemory, StopIndexes> = store.Table(),
  pub lines: store.Table<Text, Line, store.InMemory, LineIndexes> = store.Table(),

  // Nothing records that a stretch is closed, apart from its open reports. Clearing one moves it to
  // the history, under the same id.
  pub reports: store.Table<Text, Report> = store.Table(),
  pub history: store.Table<Text, ClearedReport> = store.Table(),
}

pub State is store.Tables

pub fn State.stop_name(self, id: Str) -> StopName {
  @stops.get(id)?.name else panic("stops are never removed")
}

// A stretch is listed once for each of its open reports.
pub fn State.closed_stretches(self) -> List<Stretch> {
  @reports.all().values().map(report => report.stretch)
}

pub fn State.has_track(self, stretch: Stretch) -> Bool {
  @lines.all().values().any(line => runs_over(line.stops, stretch))
}

pub const database = saved_state.Database<State>.new()

// Users sign in with an email address that they've shown is theirs. Their session is in a cookie.
pub const store_options: saved_state.Options = saved_state.Options {
  members: members.Options {
    token_transport: :cookie,
    names: :confirmed_emails,
    // So that an admin who leaves can be removed by another.
    top_role: Role.admin.rank(),
  },
}

pub State is saved_state.Stored {
  keeps_members = true
  keeps_jobs = true
  staff_role = Role.admin.rank()  // An export that takes `Staff` is only for admins.

  // This runs after every change, whichever mutation made it. If a rule is broken, nothing is
  // saved.
  fn rules(before: State, after: State, edit tx: saved_state.Tx) {
    State { names, stops, lines, reports, history: _ } = after
    is_admin = tx.role == Role.admin.rank()
    is_planner = is_admin or tx.role == Role.planner.rank()
    is_controller = is_admin or tx.role == Role.controller.rank()

    only_own_name = names.all_changes(before.names, (member_id, _, _) => member_id == tx.user_id)
    tx.guard_rule("only an admin sets someone else's name", only_own_name or is_admin)

    only_planners = is_planner
      or (stops.all_changes(before.stops, (_, _, _) => false)
        and lines.all_changes(before.lines, (_, _, _) => false))
    tx.guard_rule("only a planner changes a line or a stop", only_planners)

    only_controllers = reports.all_changes(before.reports, (_, _, _) => is_controller)
    tx.guard_rule("only a controller changes a report", only_controllers)
  }

  fn invariants(before: State, after: State, edit checks: saved_state.Checks) {
    State { stops, lines, .. } = after

    stops_stay = stops.all_changes(before.stops, (id, _, _) => stops.has(id))
    checks.guard_rule("a stop is never removed", stops_stay)

    stops_exist = lines.all_new_values(
      before.lines,
      line => line.stops,
      line_stops => line_stops.all(stop => stops.has(stop.stop_id)),
    )
    checks.guard_rule("a line's stops exist", stops_exist)
  }
}
