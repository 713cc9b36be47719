// What the server saves, and the rules that it follows. Rows are held in memory, and each change is
// synced to a log on disk before the reply is sent.
import server/members
import server/private_rows { Private }
import server/saved_state
import server/saved_state { Tx }
import server/store
import ../share/lines { Color, LineNumber }
import ../share/problems { Details, max_days_ahead }
import ../share/stops { StopName, name_key, spelling_key }
import ../share/track { LineStop, Stretch, is_whole_line, runs_over }
import ./history_keys { HistoryKey }
import ./roles { Role }

part state_rules

// A form shows the message that follows each `where`.
pub type UserName = Text
  where not it.is_blank() and it.char_count() <= 100, "Enter a name of up to 100 characters."

// An invitation that nobody has accepted. Its account and its link are kept by server/members.
pub data OpenInvitation { sender_id: Text }

pub data Stop { name: StopName }

pub data StopIndexes { name: store.Index<Text>, spelling: store.Index<Text> }

pub StopIndexes is store.Indexes<Text, Stop> {
  // If `name` were unique, the store wouldn't open on saved twins. `State.rules` stops new ones.
  fn add_keys(edit self, _id: Text, stop: Stop) {
    @name.add(name_key(stop.name))
    @spelling.add_unique(spelling_key(stop.name))
  }
}

pub data Line { number: LineNumber, color: Color, stops: List<LineStop> } where is_whole_line(stops)

pub fn Line.calls_at(self, stop_id: Str) -> Bool { @stops.any(it => it.stop_id == stop_id) }

pub data LineIndexes { number: store.Index<Text> }

pub LineIndexes is store.Indexes<Text, Line> {
  fn add_keys(edit self, _id: Text, line: Line) { @number.add_unique(line.number.upper_ascii()) }
}

pub data Report {
  stretches: List<Stretch>,
  details: Details,
  reporter_id: Text,
  reported_at: Moment,
} where not stretches.is_empty()

pub Report is store.Row {
  version = 2

  fn upgrade(take old: ReportV1) -> Report {
    ReportV1 { stretch, details, reporter_id, reported_at } = take old
    Report { stretches: [stretch], details, reporter_id, reported_at }
  }
}

// A report as it was saved before it could name several stretches.
pub data ReportV1 { stretch: Stretch, details: Details, reporter_id: Text, reported_at: Moment }

pub ReportV1 is store.Row

// One clearing or cancelling. Its report is as it was then, with just the stretches that ended.
pub data EndedReport { report: Report, ender_id: Text, ended_at: Moment }

// It's saved under the names that it had before there were cancellings.
pub EndedReport is store.Row {
  ender_id as "clearer_id"
  ended_at as "cleared_at"
}

pub fn EndedReport.was_cancelled(self) -> Bool { not @report.details.has_begun(@ended_at) }

pub data HistoryIndexes { ended_at: store.Index<Moment> }

pub HistoryIndexes is store.Indexes<HistoryKey, EndedReport> {
  fn add_keys(edit self, _key: HistoryKey, entry: EndedReport) { @ended_at.add(entry.ended_at) }
}

pub const time_to_undo = 10m

// `report_id` is the report that the clearing's stretches came back as.
pub data Undo { undoer_id: Text, report_id: Text }

pub data SavedStops { stop_ids: List<Text> }

pub type State {
  // By user id. Show these to others, and not email addresses.
  pub names: store.Table<Text, UserName> = store.Table(),

  // By the id of whoever is invited. Those from before senders were recorded have no row.
  pub invitations: store.Table<Text, OpenInvitation> = store.Table(),

  // A stop stays when its last line leaves it, so that its address works again if one comes back.
  pub stops: store.Table<Text, Stop, store.InMemory, StopIndexes> = store.Table(),
  pub lines: store.Table<Text, Line, store.InMemory, LineIndexes> = store.Table(),

  // Nothing records that a stretch is closed, apart from its reports. Clearing or cancelling
  // stretches moves them to the history.
  pub reports: store.Table<Text, Report> = store.Table(),
  pub history: store.Table<HistoryKey, EndedReport, store.InMemory, HistoryIndexes> = store.Table(),

  // The history never changes, so the clearings that were undone are here, under their keys in it.
  pub undos: store.Table<HistoryKey, Undo> = store.Table(),

  pub saved_stops: store.Table<Text, Private<SavedStops>> = store.Table(),  // by user id
}

pub State is store.Tables { history as store.key_version(2, by: with_none_left) }

// Reports used to be cleared whole, leaving no stretches, and kept under just their id.
fn with_none_left(report_id: Text) -> HistoryKey? { (report_id, 0) }

pub fn State.stop_name(self, id: Str) -> StopName {
  @stops.get(id)?.name else panic("stops are never removed")
}

pub fn State.stretch_name(self, stretch: Stretch) -> Text {
  "{@stop_name(stretch.from)}–{@stop_name(stretch.to)}"
}

// The stretches that are closed or announced. One is listed once for each of its reports.
fn State.reported_stretches(self) -> List<Stretch> {
  claim every stretch: Stretch {
    result.has(stretch) == any id: Text {
      @reports.row(id) is some(report) and report.stretches.has(stretch)
    }
  }

  @reports.all().values().flat_map(report => report.stretches)
}

// Whether each of the stretches is on some line.
pub fn State.has_track(self, stretches: [Stretch]) -> Bool {
  // The rules and the mutations share this and the next function, so each has a claim of its own.
  claim result == every stretch in stretches {
    any id: Text {
      @lines.row(id) is some(line) and runs_over(line.stops, stretch)
    }
  }

  lines = @lines.all().values()
  stretches.all(stretch => lines.any(line => runs_over(line.stops, stretch)))
}

// A blocked or announced stretch that a line runs over with its old stops, and wouldn't with its
// new ones.
pub fn State.dropped_blockage(self, old_stops: [LineStop], new_stops: [LineStop]) -> Stretch? {
  claim (result is none) == every id: Text {
    if @reports.row(id) is some(report) {
      every it in report.stretches { runs_over(new_stops, it) or not runs_over(old_stops, it) }
    }
  }

  @reported_stretches().first_where(it => runs_over(old_stops, it) and not runs_over(new_stops, it))
}

pub const database = saved_state.Database<State>.new()

// Users sign in with an email address that they've shown is theirs. Their session is in a cookie.
pub const store_options: saved_state.Options = saved_state.Options {
  members: members.Options {
    token_transport: :cookie,
    names: :confirmed_emails,
    // So that an admin who leaves can be removed by another.
    top_role: Role.admin.rank(),
  },
}

pub State is saved_state.Stored {
  keeps_members = true
  keeps_jobs = true
  staff_role = Role.admin.rank()  // An export that takes `Staff` is only for admins.

  // This runs after every change, whichever mutation made it. If a rule is broken, nothing is
  // saved. Those with `proved require` are also proved, and state_rules.stet says what each means.
  fn rules(before: State, after: State, edit tx: Tx) {
    // A new table won't compile until it's listed here, so that its rules aren't forgotten.
    State {
      names: _,
      invitations: _,
      saved_stops: _,
      stops: _,
      lines: _,
      undos: _,
      reports: _,
      history: _,
    } = after

    // People
    tx.guard_rule("only an admin sets someone else's name", only_own_name(before, after, tx))
    is_vouched_for = senders_vouch(before, after, tx)
    tx.guard_rule("an invitation needs an active admin, until it's accepted", is_vouched_for)
    is_own = only_own_stops(before, after, tx)
    kept_own_stops = tx.keeps_rule("nobody changes someone else's saved stops", is_own)
    proved require kept_own_stops

    // Lines and stops
    by_planner = only_planners(before, after, tx)
    kept_planners = tx.keeps_rule("only a planner changes a line or a stop", by_planner)
    proved require kept_planners
    tx.guard_rule("a stop isn't given another's name", no_new_twins(before, after))
    stays_blocked = blockages_stay(before, after)
    kept_blockages = tx.keeps_rule("a blocked stretch isn't taken off a line", stays_blocked)
    proved require kept_blockages

    // Undos
    is_as_was = undos_are_true(before, after, tx)
    kept_undos = tx.keeps_rule("a clearing is undone once, in time, and just as it was", is_as_was)
    proved require kept_undos

    // Reports
    by_controller = only_controllers(before, after, tx)
    kept_controllers = tx.keeps_rule("only a controller changes a report", by_controller)
    proved require kept_controllers
    is_signed = reports_are_signed(before, after, tx)
    kept_signed =
      tx.keeps_rule("a report keeps its true author and time, and gains no stretch", is_signed)
    proved require kept_signed
    is_ahead = starts_are_ahead(before, after, tx)
    kept_starts_ahead = tx.keeps_rule("a start is only set or moved ahead of time", is_ahead)
    proved require kept_starts_ahead
    is_on_track = reports_are_on_track(before, after)
    kept_on_track = tx.keeps_rule("a report is about neighboring stops", is_on_track)
    proved require kept_on_track

    // The history
    is_recorded = stretches_end_in_history(before, after)
    kept_recorded = tx.keeps_rule("a stretch only leaves a report for the history", is_recorded)
    proved require kept_recorded
    is_true = history_is_true(before, after, tx)
    kept_history = tx.keeps_rule("the history is true, and never changes", is_true)
    proved require kept_history
    is_alone = one_report_at_a_time(before, after)
    kept_one_at_a_time = tx.keeps_rule("clearing one report clears no other", is_alone)
    proved require kept_one_at_a_time
  }

  fn invariants(before: State, after: State, edit checks: saved_state.Checks) {
    State { stops, lines, .. } = after

    stops_stay = stops.all_changes(before.stops, (id, _, _) => stops.has(id))
    kept_stops_stay = checks.keeps_rule("a stop is never removed", stops_stay)
    proved require kept_stops_stay

    stops_exist = lines.all_new_values(
      before.lines,
      line => line.stops,
      line_stops => line_stops.all(stop => stops.has(stop.stop_id)),
    )
    kept_stops_exist = checks.keeps_rule("a line's stops exist", stops_exist)
    proved require kept_stops_exist
  }
}
