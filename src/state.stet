// What the server saves, and the rules that it follows. Rows are held in memory, and each change is
// synced to a log on disk before the reply is sent.
import server/members
import server/private_rows { Private }
import server/saved_state
import server/store
import ../share/lines { Color, LineNumber }
import ../share/problems { Details, max_days_ahead }
import ../share/stops { StopName, name_key, spelling_key }
import ../share/track { LineStop, Stretch, is_whole_line, runs_over }
import ./history_keys { HistoryKey }
import ./roles { Role }

// A form shows the message that follows each `where`.
pub type UserName = Text
  where not it.is_blank() and it.char_count() <= 100, "Enter a name of up to 100 characters."

// An invitation that nobody has accepted. Its account and its link are kept by server/members.
pub data OpenInvitation { sender_id: Text }

pub data Stop { name: StopName }

pub data StopIndexes { name: store.Index<Text>, spelling: store.Index<Text> }

pub StopIndexes is store.Indexes<Text, Stop> {
  // If `name` were unique, the store wouldn't open on saved twins. `State.rules` stops new ones.
  fn add_keys(edit self, _id: Text, stop: Stop) {
    @name.add(name_key(stop.name))
    @spelling.add_unique(spelling_key(stop.name))
  }
}

pub data Line { number: LineNumber, color: Color, stops: List<LineStop> } where is_whole_line(stops)

pub fn Line.calls_at(self, stop_id: Str) -> Bool { @stops.any(it => it.stop_id == stop_id) }

pub data LineIndexes { number: store.Index<Text> }

pub LineIndexes is store.Indexes<Text, Line> {
  fn add_keys(edit self, _id: Text, line: Line) { @number.add_unique(line.number.upper_ascii()) }
}

pub data Report {
  stretches: List<Stretch>,
  details: Details,
  reporter_id: Text,
  reported_at: Moment,
} where not stretches.is_empty()

pub Report is store.Row {
  version = 2

  fn upgrade(take old: ReportV1) -> Report {
    ReportV1 { stretch, details, reporter_id, reported_at } = take old
    Report { stretches: [stretch], details, reporter_id, reported_at }
  }
}

// A report as it was saved before it could name several stretches.
pub data ReportV1 { stretch: Stretch, details: Details, reporter_id: Text, reported_at: Moment }

pub ReportV1 is store.Row

// One clearing or cancelling. Its report is as it was then, with just the stretches that ended.
pub data EndedReport { report: Report, ender_id: Text, ended_at: Moment }

// It's saved under the names that it had before there were cancellings.
pub EndedReport is store.Row {
  ender_id as "clearer_id"
  ended_at as "cleared_at"
}

pub fn EndedReport.was_cancelled(self) -> Bool { not @report.details.has_begun(@ended_at) }

pub data HistoryIndexes { ended_at: store.Index<Moment> }

pub HistoryIndexes is store.Indexes<HistoryKey, EndedReport> {
  fn add_keys(edit self, _key: HistoryKey, entry: EndedReport) { @ended_at.add(entry.ended_at) }
}

pub const time_to_undo = 10m

// `report_id` is the report that the clearing's stretches came back as.
pub data Undo { undoer_id: Text, report_id: Text }

pub data SavedStops { stop_ids: List<Text> }

pub type State {
  // By user id. Show these to others, and not email addresses.
  pub names: store.Table<Text, UserName> = store.Table(),

  // By the id of whoever is invited. Those from before senders were recorded have no row.
  pub invitations: store.Table<Text, OpenInvitation> = store.Table(),

  // A stop stays when its last line leaves it, so that its address works again if one comes back.
  pub stops: store.Table<Text, Stop, store.InMemory, StopIndexes> = store.Table(),
  pub lines: store.Table<Text, Line, store.InMemory, LineIndexes> = store.Table(),

  // Nothing records that a stretch is closed, apart from its reports. Clearing or cancelling
  // stretches moves them to the history.
  pub reports: store.Table<Text, Report> = store.Table(),
  pub history: store.Table<HistoryKey, EndedReport, store.InMemory, HistoryIndexes> = store.Table(),

  // The history never changes, so the clearings that were undone are here, under their keys in it.
  pub undos: store.Table<HistoryKey, Undo> = store.Table(),

  pub saved_stops: store.Table<Text, Private<SavedStops>> = store.Table(),  // by user id
}

pub State is store.Tables { history as store.key_version(2, by: with_none_left) }

// Reports used to be cleared whole, leaving no stretches, and kept under just their id.
fn with_none_left(report_id: Text) -> HistoryKey? { (report_id, 0) }

pub fn State.stop_name(self, id: Str) -> StopName {
  @stops.get(id)?.name else panic("stops are never removed")
}

pub fn State.stretch_name(self, stretch: Stretch) -> Text {
  "{@stop_name(stretch.from)}–{@stop_name(stretch.to)}"
}

// The stretches that are closed or announced. One is listed once for each of its reports.
fn State.reported_stretches(self) -> List<Stretch> {
  claim every stretch: Stretch {
    result.has(stretch) == any id: Text {
      @reports.row(id) is some(report) and report.stretches.has(stretch)
    }
  }

  @reports.all().values().flat_map(report => report.stretches)
}

// Whether each of the stretches is on some line.
pub fn State.has_track(self, stretches: [Stretch]) -> Bool {
  // The rules and the mutations share this and the next function, so each has a claim of its own.
  claim result == every stretch in stretches {
    any id: Text {
      @lines.row(id) is some(line) and runs_over(line.stops, stretch)
    }
  }

  lines = @lines.all().values()
  stretches.all(stretch => lines.any(line => runs_over(line.stops, stretch)))
}

// A blocked or announced stretch that a line runs over with its old stops, and wouldn't with its
// new ones.
pub fn State.dropped_blockage(self, old_stops: [LineStop], new_stops: [LineStop]) -> Stretch? {
  claim (result is none) == every id: Text {
    if @reports.row(id) is some(report) {
      every it in report.stretches { runs_over(new_stops, it) or not runs_over(old_stops, it) }
    }
  }

  @reported_stretches().first_where(it => runs_over(old_stops, it) and not runs_over(new_stops, it))
}

// The stretches that a report has, which are none once it has ended.
fn State.stretches_of(self, report_id: Str) -> List<Stretch> {
  @reports.get(report_id)?.stretches else []
}

// Whether this change saves an undo that made the report. It's then as the history has it.
fn is_brought_back(before: State, after: State, report_id: Str) -> Bool {
  not after.undos.all_changes(before.undos, (_, _, undo) => undo?.report_id != report_id)
}

fn is_active_admin(tx: saved_state.Tx, id: Str) -> Bool {
  tx.members.get(id) is some(member) and member.role == Role.admin.rank() and not member.disabled
}

pub const database = saved_state.Database<State>.new()

// Users sign in with an email address that they've shown is theirs. Their session is in a cookie.
pub const store_options: saved_state.Options = saved_state.Options {
  members: members.Options {
    token_transport: :cookie,
    names: :confirmed_emails,
    // So that an admin who leaves can be removed by another.
    top_role: Role.admin.rank(),
  },
}

pub State is saved_state.Stored {
  keeps_members = true
  keeps_jobs = true
  staff_role = Role.admin.rank()  // An export that takes `Staff` is only for admins.

  // This runs after every change, whichever mutation made it. If a rule is broken, nothing is
  // saved.
  fn rules(before: State, after: State, edit tx: saved_state.Tx) {
    State { names, invitations, stops, lines, reports, history, undos, saved_stops } = after
    is_admin = tx.role == Role.admin.rank()
    is_planner = is_admin or tx.role == Role.planner.rank()
    is_controller = is_admin or tx.role == Role.controller.rank()

    only_own_name = names.all_changes(before.names, (member_id, _, _) => member_id == tx.user_id)
    tx.guard_rule("only an admin sets someone else's name", only_own_name or is_admin)

    // The row goes with the account if it's withdrawn, so one that's left was accepted.
    senders_vouch = invitations.all_changes(before.invitations, (id, earlier, later) => {
      if later is some(sent) { return is_admin and sent.sender_id == tx.user_id }
      tx.members.get(id) is none or (earlier is some(sent) and is_active_admin(tx, sent.sender_id))
    })

    tx.guard_rule("an invitation needs an active admin, until it's accepted", senders_vouch)

    only_own_stops = saved_stops.all_changes(before.saved_stops, (user_id, _, row) => {
      user_id == tx.user_id and (row is none or row?.owner == user_id)
    })

    kept_own_stops = tx.keeps_rule("nobody changes someone else's saved stops", only_own_stops)
    proved require kept_own_stops

    only_planners = stops.all_changes(before.stops, (_, _, _) => is_planner)
      and lines.all_changes(before.lines, (_, _, _) => is_planner)
    kept_planners = tx.keeps_rule("only a planner changes a line or a stop", only_planners)
    proved require kept_planners

    no_new_twins = stops.all_new_values(
      before.stops,
      stop => name_key(stop.name),
      key => stops.count_by(it => it.name, key) == 1,
    )
    tx.guard_rule("a stop isn't given another's name", no_new_twins)

    only_controllers = reports.all_changes(before.reports, (_, _, _) => is_controller)
    kept_controllers = tx.keeps_rule("only a controller changes a report", only_controllers)
    proved require kept_controllers

    undos_are_true = undos.all_changes(before.undos, (key, old_undo, new_undo) => {
      old_undo is none
        and new_undo is some(undo)
        and undo.undoer_id == tx.user_id
        and before.history.get(key) is some(entry)
        and not entry.was_cancelled()
        and tx.now < entry.ended_at + time_to_undo
        and not before.reports.has(undo.report_id)
        and reports.get(undo.report_id) == entry.report
    })

    kept_undos =
      tx.keeps_rule("a clearing is undone once, in time, and just as it was", undos_are_true)
    proved require kept_undos

    is_signed = reports.all_changes(before.reports, (id, old_report, new_report) => {
      report = new_report else return true
      match old_report {
        none => {
          (report.reporter_id == tx.user_id and report.reported_at == tx.now)
            or is_brought_back(before, after, id)
        }
        some(earlier) => {
          (report.reporter_id, report.reported_at) == (earlier.reporter_id, earlier.reported_at)
            and report.stretches.all(it => earlier.stretches.has(it))
        }
      }
    })

    kept_signed =
      tx.keeps_rule("a report keeps its true author and time, and gains no stretch", is_signed)
    proved require kept_signed

    // So nothing is closed in the past, and nothing that has closed reopens by being put off.
    starts_ahead = reports.all_changes(before.reports, (id, earlier, later) => {
      report = later else return true
      if report.details.starts_at == earlier?.details.starts_at { return true }
      if is_brought_back(before, after, id) { return true }
      earlier?.details.has_begun(tx.now) != true
        and report.details.starts_at is some(start)
        and tx.now <= start <= tx.now + 24h * max_days_ahead
    })

    kept_starts_ahead = tx.keeps_rule("a start is only set or moved ahead of time", starts_ahead)
    proved require kept_starts_ahead

    on_track = reports.all_changes(before.reports, (id, earlier, _) => {
      earlier is not none or after.has_track(after.stretches_of(id))
    })

    kept_on_track = tx.keeps_rule("a report is about neighboring stops", on_track)
    proved require kept_on_track

    ends_in_history = reports.all_changes(before.reports, (id, _, _) => {
      left = after.stretches_of(id)
      key: HistoryKey = (id, left.size)
      before.stretches_of(id).all(it => left.has(it))
        or (history.has(key) and not before.history.has(key))
    })

    kept_ends_in_history =
      tx.keeps_rule("a stretch only leaves a report for the history", ends_in_history)
    proved require kept_ends_in_history

    history_is_true = history.all_changes(
      before.history,
      ((id, count_left), old_entry, new_entry) => {
        left = after.stretches_of(id)
        old_entry is none
          and new_entry is some(entry)
          and entry.ender_id == tx.user_id
          and entry.ended_at == tx.now
          and count_left == left.size
          and before.reports.get(id) is some(earlier)
          and entry.report.stretches == earlier.stretches.filter(it => not left.has(it))
          and Report { ..entry.report, stretches: earlier.stretches } == earlier
      },
    )

    kept_history = tx.keeps_rule("the history is true, and never changes", history_is_true)
    proved require kept_history

    one_at_a_time = history.size() <= before.history.size() + 1
    kept_one_at_a_time = tx.keeps_rule("clearing one report clears no other", one_at_a_time)
    proved require kept_one_at_a_time

    // Otherwise a stop that's added in the middle of blocked track would show trams running on it.
    blockages_stay = lines.all_changes(before.lines, (_, old_line, new_line) => {
      earlier = old_line else return true
      before.dropped_blockage(earlier.stops, new_line?.stops else []) is none
    })

    kept_blockages = tx.keeps_rule("a blocked stretch isn't taken off a line", blockages_stay)
    proved require kept_blockages
  }

  fn invariants(before: State, after: State, edit checks: saved_state.Checks) {
    State { stops, lines, .. } = after

    stops_stay = stops.all_changes(before.stops, (id, _, _) => stops.has(id))
    kept_stops_stay = checks.keeps_rule("a stop is never removed", stops_stay)
    proved require kept_stops_stay

    stops_exist = lines.all_new_values(
      before.lines,
      line => line.stops,
      line_stops => line_stops.all(stop => stops.has(stop.stop_id)),
    )
    kept_stops_exist = checks.keeps_rule("a line's stops exist", stops_exist)
    proved require kept_stops_exist
  }
}
