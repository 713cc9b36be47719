// How far a passenger can ride from a stop, and why they can't ride further.
import locale
import ../../share/network { Line, Network }
import ../../share/track { Section, Stretch, are_in_order, is_clear }

// `forward` is the order that the line's stops are listed in.
pub type Direction = backward | forward

pub fn terminus(line: Line, direction: Direction) -> Int {
  if direction is :forward { line.stops.size - 1 } else { 0 }
}

// The position of the last stop that can be ridden to. It's `from` if no tram leaves this way.
pub fn farthest(line: Line, from: Int, direction: Direction) -> Int {
  // A ride never leaves the section that it starts in.
  claim result == from or any it in line.sections {
    it.first <= from <= it.last and it.first <= result <= it.last
  }

  // It goes all the way to that section's end, in the direction that was asked for.
  claim every it in line.sections {
    if are_in_order(line.sections) and it.first <= from <= it.last {
      result == match direction {
        :forward => it.last
        :backward => it.first
      }
    }
  }

  section = line.section_at(from) else return from
  if direction is :forward { section.last } else { section.first }
}

// Whether going this way from `from` leads to `to`.
spec fn is_ahead(from: Int, to: Int, direction: Direction) -> Bool {
  match direction {
    :forward => from < to
    :backward => to < from
  }
}

// What `farthest` means to a passenger. This goes by the problems, and never mentions sections.
pub proof fn farthest_is_true(network: Network, line: Line, from: Int, direction: Direction) {
  require network.is_cut_right() and network.lines.has(line) and 0 <= from < line.stops.size

  spec end = farthest(line, from, direction)

  // They're never sent the wrong way or over a blockage, and their tram can turn where it stops.
  claim end == from or (is_ahead(from, end, direction) and line.stops[end].can_turn)
  claim is_clear(line.stops, network.reported(), min(from, end), max(from, end))

  // Of the stops ahead, they're offered just those that a tram can take them to.
  claim every to: Int {
    if is_ahead(from, to, direction) {
      (not is_ahead(end, to, direction)) == network.can_ride(line, from, to)
    }
  }
}

// The position where the next section begins, past the gap that ends a ride.
pub fn resumes_at(line: Line, from: Int, direction: Direction) -> Size? {
  // It's the nearest end of the nearest section that's wholly ahead, if there is one.
  claim if result is some(at) {
    is_ahead(from, at, direction) and any it in line.sections { at == near_end(it, direction) }
  }

  claim every it in line.sections {
    if are_in_order(line.sections)
        and line.sections.all(other => other.first < other.last)
        and is_ahead(from, near_end(it, direction), direction) {
      result is some(at) and not is_ahead(near_end(it, direction), at, direction)
    }
  }

  match direction {
    :forward => line.sections.first_where(section => section.first > from)?.first
    :backward => line.sections.last_where(section => section.last < from)?.last
  }
}

spec fn near_end(section: Section, direction: Direction) -> Int {
  match direction {
    :forward => section.first
    :backward => section.last
  }
}

// The blockage that a tram leaving this way would meet before it came to a turning point.
pub fn dead_end(network: Network, line: Line, from: Int, direction: Direction) -> Stretch? {
  var at = from
  while at != terminus(line, direction) {
    next = if direction is :forward { at + 1 } else { at - 1 }
    stretch = line.stretch_after(min(at, next))
    if not network.problems_at(stretch).is_empty() { return stretch }
    if line.stops[next].can_turn { return none }
    at = next
  }

  none
}

// Explains why a line's trams don't come to a stop, which may well have clear track on both sides.
pub fn why_unserved(network: Network, line: Line, position: Int) -> Text {
  blocked = Direction.all.filter_map(direction => dead_end(network, line, position, direction))
  names = blocked.map(stretch => network.stretch_name(stretch)).join(" and ")
  blockages: Text = if blocked.size == 1 { "blockage at {names}" } else { "blockages at {names}" }
  if line.stops[position].can_turn {
    "Trams could turn here, but can't reach another turning point because of the {blockages}."
  } else {
    "Trams have nowhere to turn between here and the {blockages}."
  }
}

// A stop's service in a sentence or two. `tone` is the class that colors it.
pub data Verdict { text: Text, tone: Literal }

pub fn verdict(network: Network, stop_id: Str) -> Verdict {
  lines = network.lines_at(stop_id)
  missing = lines.filter(line => not line.serves(stop_id))
  if missing.size == lines.size {
    return Verdict { text: "No trams call here {when(network)}.", tone: "danger" }
  }

  cut_short = lines.filter(line => line.serves(stop_id) and line.status() != :normal)
  var sentences = List<Text>()
  if not missing.is_empty() { sentences.push("{lines_are(missing)} not calling here.") }
  if not cut_short.is_empty() { sentences.push("{lines_are(cut_short)} cut short.") }
  if sentences.is_empty() {
    Verdict { text: "Every tram from here is running normally.", tone: "success" }
  } else {
    Verdict { text: sentences.join(" "), tone: "warning" }
  }
}

pub fn when(network: Network) -> Str {
  if network.forecast_for is none { "right now" } else { "at that time" }
}

fn lines_are(lines: [Line]) -> Text {
  numbers = locale.list(lines.map(line => line.number))
  if lines.size == 1 { "Line {numbers} is" } else { "Lines {numbers} are" }
}
