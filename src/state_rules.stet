// What each rule in `State.rules` means. Each function says whether a change keeps one of them.
part of state

// This doesn't ask access.stet, or a slip there would change the rules along with the code.
fn acts_as(tx: Tx, role: Role) -> Bool { tx.role == role.rank() or tx.role == Role.admin.rank() }

// ## People

fn only_own_name(before: State, after: State, tx: Tx) -> Bool {
  acts_as(tx, :admin) or after.names.all_changes(before.names, (id, _, _) => id == tx.user_id)
}

// The row goes with the account if it's withdrawn, so one that's left was accepted.
fn senders_vouch(before: State, after: State, tx: Tx) -> Bool {
  after.invitations.all_changes(before.invitations, (id, earlier, later) => {
    if later is some(sent) { return acts_as(tx, :admin) and sent.sender_id == tx.user_id }
    tx.members.get(id) is none or (earlier is some(sent) and is_active_admin(tx, sent.sender_id))
  })
}

fn is_active_admin(tx: Tx, id: Str) -> Bool {
  tx.members.get(id) is some(member) and member.role == Role.admin.rank() and not member.disabled
}

fn only_own_stops(before: State, after: State, tx: Tx) -> Bool {
  after.saved_stops.all_changes(before.saved_stops, (user_id, _, row) => {
    user_id == tx.user_id and (row is none or row?.owner == user_id)
  })
}

// ## Lines and stops

fn only_planners(before: State, after: State, tx: Tx) -> Bool {
  after.stops.all_changes(before.stops, (_, _, _) => acts_as(tx, :planner))
    and after.lines.all_changes(before.lines, (_, _, _) => acts_as(tx, :planner))
}

fn no_new_twins(before: State, after: State) -> Bool {
  after.stops.all_new_values(
    before.stops,
    stop => name_key(stop.name),
    key => after.stops.count_by(it => it.name, key) == 1,
  )
}

// Otherwise a stop that's added in the middle of blocked track would show trams running on it.
fn blockages_stay(before: State, after: State) -> Bool {
  after.lines.all_changes(before.lines, (_, old_line, new_line) => {
    earlier = old_line else return true
    before.dropped_blockage(earlier.stops, new_line?.stops else []) is none
  })
}

// ## Undos

fn undos_are_true(before: State, after: State, tx: Tx) -> Bool {
  after.undos.all_changes(before.undos, (key, old_undo, new_undo) => {
    old_undo is none
      and new_undo is some(undo)
      and undo.undoer_id == tx.user_id
      and before.history.get(key) is some(entry)
      and not entry.was_cancelled()
      and tx.now < entry.ended_at + time_to_undo
      and not before.reports.has(undo.report_id)
      and after.reports.get(undo.report_id) == entry.report
  })
}

// Whether this change adds an undo that made the report. The rule above then vouches for its
// author, time and start, which are all from the past.
fn is_brought_back(before: State, after: State, report_id: Str) -> Bool {
  undos_added =
    after.undos.total_change(before.undos, undo => if undo.report_id == report_id { 1 } else { 0 })
  undos_added > 0
}

// ## Reports

fn only_controllers(before: State, after: State, tx: Tx) -> Bool {
  after.reports.all_changes(before.reports, (_, _, _) => acts_as(tx, :controller))
}

fn reports_are_signed(before: State, after: State, tx: Tx) -> Bool {
  after.reports.all_changes(before.reports, (id, old_report, new_report) => {
    report = new_report else return true
    match old_report {
      none => {
        (report.reporter_id == tx.user_id and report.reported_at == tx.now)
          or is_brought_back(before, after, id)
      }
      some(earlier) => {
        (report.reporter_id, report.reported_at) == (earlier.reporter_id, earlier.reported_at)
          and report.stretches.all(it => earlier.stretches.has(it))
      }
    }
  })
}

// So nothing is closed in the past, and nothing that has closed reopens by being put off.
fn starts_are_ahead(before: State, after: State, tx: Tx) -> Bool {
  after.reports.all_changes(before.reports, (id, earlier, later) => {
    report = later else return true
    if report.details.starts_at == earlier?.details.starts_at { return true }
    if is_brought_back(before, after, id) { return true }
    earlier?.details.has_begun(tx.now) != true
      and report.details.starts_at is some(start)
      and tx.now <= start <= tx.now + 24h * max_days_ahead
  })
}

fn reports_are_on_track(before: State, after: State) -> Bool {
  after.reports.all_changes(before.reports, (id, earlier, _) => {
    earlier is not none or after.has_track(stretches_of(after, id))
  })
}

// The stretches that a report has, which are none once it has ended.
fn stretches_of(db: State, report_id: Str) -> List<Stretch> {
  db.reports.get(report_id)?.stretches else []
}

// ## The history

fn stretches_end_in_history(before: State, after: State) -> Bool {
  after.reports.all_changes(before.reports, (id, _, _) => {
    left = stretches_of(after, id)
    key: HistoryKey = (id, left.size)
    stretches_of(before, id).all(it => left.has(it))
      or (after.history.has(key) and not before.history.has(key))
  })
}

fn history_is_true(before: State, after: State, tx: Tx) -> Bool {
  after.history.all_changes(before.history, ((id, stretches_left), old_entry, new_entry) => {
    left = stretches_of(after, id)
    old_entry is none
      and new_entry is some(entry)
      and entry.ender_id == tx.user_id
      and entry.ended_at == tx.now
      and stretches_left == left.size
      and before.reports.get(id) is some(earlier)
      and entry.report.stretches == earlier.stretches.filter(it => not left.has(it))
      and Report { ..entry.report, stretches: earlier.stretches } == earlier
  })
}

// By the two rules above, each report that loses a stretch adds an entry of its own, and no entry
// goes. So if the history grows by at most one, at most one report has lost any.
fn one_report_at_a_time(before: State, after: State) -> Bool {
  after.history.size() <= before.history.size() + 1
}
