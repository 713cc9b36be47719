// What a controller says about blocked track. All of it is public.
import ./track { Stretch }

pub table Cause | label: Str {
  parked_car    | "Parked car"
  collision     | "Collision"
  broken_tram   | "Broken-down tram"
  overhead_wire | "Overhead wire fault"
  track_fault   | "Track fault"
  snow          | "Snow or ice"
  works         | "Street works"
  event         | "Public event"
  emergency     | "Emergency services"
  other         | "Obstruction"
}

pub type Message = Text where it.char_count() <= 300, "Keep the message to 300 characters."

// The part of a report that can be updated. `expected_until` is only an estimate, and opens
// nothing.
pub data Details {
  cause: Cause,
  message: Message = "",
  expected_until: Moment? = none,
  starts_at: Moment? = none,  // only if it was announced
}

pub const max_days_ahead = 365

pub const too_late_to_cancel = "This closure has begun, so it can't be cancelled. Clear it instead."

// Nothing is saved when a closure begins, so it begins even while the server is down.
pub fn Details.has_begun(self, now: Moment) -> Bool {
  claim result == not (@starts_at is some(start) and now < start)

  (@starts_at else now) <= now
}

pub fn Details.is_due_by(self, time: Moment) -> Bool {
  @expected_until is some(until) and until <= time
}

pub data Problem { key id: Text, stretches: List<Stretch>, details: Details, reported_at: Moment }

// When it closed the track, or when it will.
pub fn Problem.start(self) -> Moment { @details.starts_at else @reported_at }
