// What a traffic controller does: report or announce blocked track, update that, and end it.
import calls { Edit, Seen }
import server/backend { Tx, User }
import ../share/problems { Details, Problem, max_days_ahead, too_late_to_cancel }
import ../share/track { Stretch, has_no_repeats, without_repeats }
import ./access
import ./account
import ./history_keys { final_key, history_key }
import ./state { EndedReport, Report, State }

pub data OpenReport { problem: Problem, reporter: Text }

// The oldest comes first. Those that are only announced are here too.
export query open(user: User, db: State) -> List<OpenReport> {
  claim succeeds == (access.holds(user.role, :controller) or access.holds(user.role, :planner))

  access.permit(user.role, :see_reports)
  db.reports.all().to_list().map(((id, report)) => OpenReport {
    problem: public_part(id, report),
    reporter: account.name_of(db, report.reporter_id),
  })
}

spec fn is_in_future(estimate: Moment?, now: Moment) -> Bool {
  if estimate is some(until) { now < until }
}

spec fn is_within_a_year(start: Moment?, now: Moment) -> Bool {
  start is some(it) and now < it <= now + 24h * 365
}

spec fn ends_after_start(details: Details) -> Bool {
  if details.starts_at is some(start) { is_in_future(details.expected_until, start) }
}

// A report has ended once the history has an entry that left it with no stretches. This doesn't
// call `final_key`, or a slip there would change the claims too.
spec fn still_open(db: State, id: Str) -> Report? {
  if db.history.row((id, 0)) is none { db.reports.row(id) } else { none }
}

// `saved` has each of the chosen stretches once, and no others.
spec fn names_each_once(saved: [Stretch], chosen: [Stretch]) -> Bool {
  has_no_repeats(saved)
    and (every it in saved { chosen.has(it) })
    and (every it in chosen { it.is_among(saved) })
}

// Each call makes a report of its own, even if its stretches are already closed.
export mutation add(edit db: State, edit tx: Tx, stretches: List<Stretch>, details: Details) {
  claim succeeds
    == (access.holds(old tx.role, :controller)
      and not stretches.is_empty()
      and (old db).has_track(stretches)
      and is_in_future(details.expected_until, old tx.now)
      and (details.starts_at is none or is_within_a_year(details.starts_at, old tx.now))
      and ends_after_start(details))

  // It's saved as it was asked for, under an id that no open report had.
  claim if succeeds {
    any id: Text {
      (old db).reports.row(id) is none
        and db.reports.row(id) is some(report)
        and names_each_once(report.stretches, stretches)
        and (report.details, report.reporter_id, report.reported_at)
          == (details, old tx.user_id, old tx.now)
        and db.reports.differs_only_at(old db.reports, id)
    }
  }

  // Nothing that was closed reopens, and nothing else is touched.
  claim every id: Text {
    if (old db).reports.row(id) is some(report) { db.reports.row(id) == report }
  }

  claim identical(db, State { ..old db, reports: db.reports })

  access.permit(tx.role, :control)
  chosen = without_repeats(stretches)
  if chosen.is_empty() { fail calls.invalid("Choose at least one stretch.") }
  if not db.has_track(chosen) {
    fail calls.invalid("No line runs directly between those stops. It may just have been changed.")
  }

  if details.starts_at is some(start) { check_start(start, tx.now) }
  check_estimate(details.expected_until, tx.now)
  check_ends_after_start(details)
  report = Report { stretches: chosen, details, reporter_id: tx.user_id, reported_at: tx.now }
  db.reports.insert(tx.new_id(), report)
}

export mutation update(edit db: State, edit tx: Tx, id: Text, change: Edit<Details>) -> Details {
  claim succeeds
    == (access.holds(old tx.role, :controller)
      and still_open(old db, id) is some(earlier)
      and change.over(earlier.details) returns typed
      and (typed.expected_until == earlier.details.expected_until
        or is_in_future(typed.expected_until, old tx.now))
      and (typed.starts_at == earlier.details.starts_at
        or (not earlier.details.has_begun(old tx.now)
          and is_within_a_year(typed.starts_at, old tx.now)))
      and ends_after_start(typed))

  // The report gets the details that were typed. The rest of it stays, and so does everything else.
  claim if succeeds {
    (old db).reports.row(id) is some(earlier)
      and result == change.over(earlier.details)
      and db.reports.row(id) == Report { ..earlier, details: result }
  }

  claim every other_id: Text {
    other_id == id or db.reports.row(other_id) == (old db).reports.row(other_id)
  }

  claim identical(db, State { ..old db, reports: db.reports })

  access.permit(tx.role, :control)
  report = open_report(db, id)
  details = change.over(report.details)
  if details.starts_at != report.details.starts_at {
    if report.details.has_begun(tx.now) {
      fail calls.invalid("This closure has begun, so its start can't be moved.")
    }

    start =
      details.starts_at else fail calls.invalid("Enter a start, or start it now from the desk.")
    check_start(start, tx.now)
  }

  // An estimate that has passed mustn't keep anyone from correcting the message.
  if details.expected_until != report.details.expected_until {
    check_estimate(details.expected_until, tx.now)
  }

  check_ends_after_start(details)
  db.reports.put(id, Report { ..report, details })
  details
}

spec fn is_as_seen(db: State, seen: Seen<Problem>) -> Bool {
  still_open(db, seen.value.id) is some(report)
    and seen.check_unchanged(public_part(seen.value.id, report)) returns _
}

spec fn can_end(db: State, seen: Seen<Problem>, stretches: [Stretch]) -> Bool {
  is_as_seen(db, seen)
    and not stretches.is_empty()
    and every it in stretches { it.is_among(seen.value.stretches) }
}

// The report has lost just these stretches, and is gone if that was all of them. Every other report
// is as it was.
spec fn has_ended(earlier: State, later: State, id: Text, stretches: [Stretch]) -> Bool {
  later.reports.differs_only_at(earlier.reports, id)
    and earlier.reports.row(id) is some(report)
    and match later.reports.row(id) {
      none => every it in report.stretches { it.is_among(stretches) }
      some(rest) => {
        rest.stretches == report.stretches.filter(it => not it.is_among(stretches))
          and Report { ..rest, stretches: report.stretches } == report
      }
    }
}

// Returns how many other reports still keep each of these stretches closed.
export mutation clear(
  edit db: State,
  edit tx: Tx,
  seen: Seen<Problem>,
  stretches: List<Stretch>,
) -> List<Int> {
  claim succeeds
    == (access.holds(old tx.role, :controller)
      and can_end(old db, seen, stretches)
      and seen.value.details.has_begun(old tx.now))

  claim if succeeds { has_ended(old db, db, seen.value.id, stretches) }

  // The controller is told that a stretch reopens just when no report that has begun is left on it.
  claim if succeeds {
    result == stretches.map(stretch => {
      db.reports.entries().count(((_, other)) => {
        other.details.has_begun(old tx.now) and stretch.is_among(other.stretches)
      })
    })
  }

  claim identical(db, State { ..old db, reports: db.reports, history: db.history })

  access.permit(tx.role, :control)
  report = open_report(db, seen.value.id)
  if not report.details.has_begun(tx.now) {
    fail calls.invalid("This closure hasn't begun, so cancel it instead.")
  }

  seen.check_unchanged(public_part(seen.value.id, report))
  move_to_history(edit db, tx, seen.value.id, report, stretches)
  others = db.reports.all().to_list()
  stretches.map(stretch => {
    others.count(
      ((_, other)) => other.details.has_begun(tx.now) and stretch.is_among(other.stretches)
    )
  })
}

export mutation cancel(edit db: State, edit tx: Tx, seen: Seen<Problem>, stretches: List<Stretch>) {
  claim succeeds
    == (access.holds(old tx.role, :controller)
      and can_end(old db, seen, stretches)
      and not seen.value.details.has_begun(old tx.now))

  claim if succeeds { has_ended(old db, db, seen.value.id, stretches) }
  claim identical(db, State { ..old db, reports: db.reports, history: db.history })

  access.permit(tx.role, :control)
  report = open_report(db, seen.value.id)
  if report.details.has_begun(tx.now) { fail calls.invalid(too_late_to_cancel) }
  seen.check_unchanged(public_part(seen.value.id, report))
  move_to_history(edit db, tx, seen.value.id, report, stretches)
}

export mutation start_now(edit db: State, edit tx: Tx, seen: Seen<Problem>) {
  claim succeeds
    == (access.holds(old tx.role, :controller)
      and is_as_seen(old db, seen)
      and not seen.value.details.has_begun(old tx.now))

  // Only its start changes.
  claim if succeeds {
    (old db).reports.row(seen.value.id) is some(earlier)
      and db.reports.row(seen.value.id)
        == Report { ..earlier, details: Details { ..earlier.details, starts_at: old tx.now } }
      and db.reports.differs_only_at(old db.reports, seen.value.id)
  }

  claim identical(db, State { ..old db, reports: db.reports })

  access.permit(tx.role, :control)
  var report = open_report(db, seen.value.id)
  if report.details.has_begun(tx.now) { fail calls.invalid("This closure has already begun.") }
  seen.check_unchanged(public_part(seen.value.id, report))
  report.details.starts_at = tx.now
  db.reports.put(seen.value.id, report)
}

fn move_to_history(edit db: State, tx: Tx, id: Str, report: Report, stretches: [Stretch]) {
  if stretches.is_empty() { fail calls.invalid("Choose at least one stretch.") }
  if not stretches.all(it => it.is_among(report.stretches)) {
    fail calls.invalid("That stretch isn't in this report.")
  }

  left = report.stretches.filter(it => not it.is_among(stretches))
  ended = Report { ..report, stretches: report.stretches.filter(it => not left.has(it)) }
  db.history.insert(history_key(id, stretches_left: left.size), EndedReport {
    report: ended,
    ender_id: tx.user_id,
    ended_at: tx.now,
  })

  if left.is_empty() {
    db.reports.remove(id)
  } else {
    db.reports.put(id, Report { ..report, stretches: left })
  }
}

pub fn public_part(id: Str, report: Report) -> Problem {
  Report { stretches, details, reported_at, .. } = report
  Problem { id, stretches, details, reported_at }
}

fn open_report(db: State, id: Str) -> Report {
  if db.history.get(final_key(id)) is some(entry) {
    if db.undos.has(final_key(id)) {
      fail calls.invalid(
        "That report was cleared, but that was undone. Look for it on the desk again."
      )
    }

    ended = if entry.was_cancelled() { "cancelled" } else { "cleared" }
    fail calls.invalid("{account.name_of(db, entry.ender_id)} has already {ended} that report.")
  }

  db.reports.get(id) else fail calls.not_found("There's no such report.")
}

fn check_estimate(expected_until: Moment?, now: Moment) {
  if expected_until is some(estimate) and estimate <= now {
    fail calls.invalid("That time has already passed. Choose a later one, or leave it empty.")
  }
}

fn check_start(start: Moment, now: Moment) {
  if start <= now { fail calls.invalid("The start has to be in the future.") }
  if start > now + 24h * max_days_ahead {
    fail calls.invalid("The start can be at most {max_days_ahead} days ahead.")
  }
}

fn check_ends_after_start(details: Details) {
  if details.starts_at is some(start) and details.expected_until is some(until) and until <= start {
    fail calls.invalid("The estimate has to be after the start. Move it, or leave it empty.")
  }
}
