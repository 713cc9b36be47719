// The track that a line runs on, and how blockages cut it into the sections that can still run.

// One of a line's stops. Whether a tram can turn there is up to the line, since a loop can't always
// be reached from every track.
pub data LineStop { stop_id: Text, can_turn: Bool }

// Whether these stops make a line that could run from end to end.
pub fn is_whole_line(stops: [LineStop]) -> Bool {
  stops.size >= 2
    and stops[0].can_turn
    and stops[stops.size - 1].can_turn
    and Set.of(stops.map(stop => stop.stop_id)).size == stops.size
}

// The track between two neighboring stops, given by their ids in either order.
pub data Stretch { from: Text, to: Text }

pub fn Stretch.joins(self, one_id: Str, other_id: Str) -> Bool {
  claim result == ((@from, @to) == (one_id, other_id) or (@to, @from) == (one_id, other_id))

  (@from == one_id and @to == other_id) or (@from == other_id and @to == one_id)
}

// This is the same for both directions, so it can be a key.
pub fn Stretch.in_id_order(self) -> (Text, Text) {
  if @from <= @to { (@from, @to) } else { (@to, @from) }
}

// Whether the stretch is one of these, in either direction.
pub fn Stretch.is_among(self, stretches: [Stretch]) -> Bool {
  claim result == any other in stretches { other.joins(@from, @to) }

  stretches.any(other => other.joins(@from, @to))
}

pub spec fn has_no_repeats(stretches: [Stretch]) -> Bool {
  every i in 0..stretches.size {
    every j in 0..i { not stretches[j].joins(stretches[i].from, stretches[i].to) }
  }
}

// Each stretch once, as it was first listed.
pub fn without_repeats(stretches: [Stretch]) -> List<Stretch> {
  claim every stretch in result { stretches.has(stretch) }
  claim every stretch in stretches { stretch.is_among(result) }
  claim has_no_repeats(result)

  var kept = List<Stretch>(), seen = Set<(Text, Text)>()
  for stretch in stretches {
    invariant every it in kept { seen.has(it.in_id_order()) }
    invariant has_no_repeats(kept)

    if seen.add(stretch.in_id_order()) { kept.push(stretch) }
  }

  kept
}

// Whether a line with these stops runs over the stretch.
pub fn runs_over(stops: [LineStop], stretch: Stretch) -> Bool {
  claim result
    == any at in 1..stops.size { stretch.joins(stops[at - 1].stop_id, stops[at].stop_id) }

  for at in 1..stops.size {
    if stretch.joins(stops[at - 1].stop_id, stops[at].stop_id) { return true }
  }

  false
}

// A part of a line that trams run back and forth on. These are the positions of its end stops.
pub data Section { first: Size, last: Size }

// Whether the track is closed between the stop at `position` and the next one.
pub fn is_blocked_after(stops: [LineStop], position: Int, closed: [Stretch]) -> Bool {
  require 0 <= position < stops.size - 1

  closed.any(stretch => stretch.joins(stops[position].stop_id, stops[position + 1].stop_id))
}

// The claims use this and not `is_blocked_after`, so that a slip there can't change them too.
pub spec fn is_clear(stops: [LineStop], closed: [Stretch], first: Int, last: Int) -> Bool {
  0 <= first <= last < stops.size and every at in first..last {
    not any stretch in closed { stretch.joins(stops[at].stop_id, stops[at + 1].stop_id) }
  }
}

// The rule for a running section: a turning point at both ends, and no blockage between them.
pub spec fn can_run(stops: [LineStop], closed: [Stretch], first: Int, last: Int) -> Bool {
  0 <= first < last < stops.size
    and stops[first].can_turn
    and stops[last].can_turn
    and is_clear(stops, closed, first, last)
}

spec fn covers(sections: [Section], first: Int, last: Int) -> Bool {
  any section in sections { section.first <= first and last <= section.last }
}

// The sections are in the line's order, and no stop is in two of them.
pub spec fn are_in_order(sections: [Section]) -> Bool {
  every i in 0..sections.size {
    every j in 0..i { sections[j].last < sections[i].first }
  }
}

// Every section can run, nothing is cut that could run, and no sections overlap.
pub spec fn is_cut_right(stops: [LineStop], closed: [Stretch], sections: [Section]) -> Bool {
  (every section in sections { can_run(stops, closed, section.first, section.last) })
    and (every first: Int, last: Int {
      if can_run(stops, closed, first, last) { covers(sections, first, last) }
    })
    and are_in_order(sections)
}

// Each of `others` is among the stretches, in either direction.
pub spec fn covers_track(stretches: [Stretch], others: [Stretch]) -> Bool {
  every it in others {
    any stretch in stretches { stretch.joins(it.from, it.to) }
  }
}

// Those rules leave no choice. So the same stretches give the same sections, in whatever order and
// direction they were closed and however often.
pub proof fn only_one_cut(
  stops: [LineStop],
  closed: [Stretch],
  one: [Section],
  also_closed: [Stretch],
  other: [Section],
) {
  require is_cut_right(stops, closed, one) and is_cut_right(stops, also_closed, other)
  require covers_track(closed, also_closed) and covers_track(also_closed, closed)
  claim one == other

  prove every first: Int, last: Int {
    can_run(stops, closed, first, last) == can_run(stops, also_closed, first, last)
  }

  // Both have the same sections, and both are in the line's order.
  same_members_sorted(one, other, (a, b) => a.first < b.first)
}

// Cuts a line back to its usable turning points, and returns what's left in the line's order.
pub fn running_sections(stops: [LineStop], closed: [Stretch]) -> List<Section> {
  claim is_cut_right(stops, closed, result)

  var sections = List<Section>(), start: Size = 0
  while start < stops.size {
    // Each round begins just past a blockage, so no section can span two rounds.
    invariant if 0 < start < stops.size { is_blocked_after(stops, start - 1, closed) }

    // The sections so far can all run.
    invariant every section in sections {
      section.last < start and can_run(stops, closed, section.first, section.last)
    }

    // They have everything that can run from a stop before `start`.
    invariant every first: Int, last: Int {
      if first < start and can_run(stops, closed, first, last) { covers(sections, first, last) }
    }

    end = end_of_clear_track(stops, start, closed)
    if between_turning_points(stops, start, end) is some(section) { sections.push(section) }
    start = end + 1
  }

  sections
}

// The last stop that the track is clear to, going along the line from `start`.
fn end_of_clear_track(stops: [LineStop], start: Size, closed: [Stretch]) -> Size {
  require start < stops.size
  claim start <= result < stops.size
  claim every at in start..result { not is_blocked_after(stops, at, closed) }
  claim result == stops.size - 1 or is_blocked_after(stops, result, closed)

  for at in start..stops.size - 1 {
    if is_blocked_after(stops, at, closed) { return at }
  }

  stops.size - 1
}

// The section between the outermost turning points from `start` to `end`, if there are two.
fn between_turning_points(stops: [LineStop], start: Size, end: Size) -> Section? {
  require start <= end < stops.size
  claim if result is some(section) {
    start <= section.first < section.last <= end
      and stops[section.first].can_turn
      and stops[section.last].can_turn
  }

  claim every first in start..end {
    every last in first + 1..=end {
      if stops[first].can_turn and stops[last].can_turn {
        result is some(section) and section.first <= first and last <= section.last
      }
    }
  }

  var first = start, last = end
  while first < last and not stops[first].can_turn { first += 1 }
  while first < last and not stops[last].can_turn { last -= 1 }
  if first < last { Section { first, last } } else { none }
}
