// How far a passenger can ride from a stop, and why they can't ride further.
import locale
import ../../share/network { Line, Network }
import ../../share/track { Stretch }

// `forward` is the order that the line's stops are listed in.
pub type Direction = backward | forward

pub fn terminus(line: Line, direction: Direction) -> Int {
  if direction is :forward { line.stops.size - 1 } else { 0 }
}

// The position of the last stop that can be ridden to. It's `from` if no tram leaves this way.
pub fn farthest(line: Line, from: Int, direction: Direction) -> Int {
  // A ride never leaves the section that it starts in.
  claim result == from or any it in line.sections {
    it.first <= from <= it.last and it.first <= result <= it.last
  }

  section = line.section_at(from) else return from
  if direction is :forward { section.last } else { section.first }
}

// The position where the next section begins, past the gap that ends a ride.
pub fn resumes_at(line: Line, from: Int, direction: Direction) -> Size? {
  match direction {
    :forward => line.sections.first_where(section => section.first > from)?.first
    :backward => line.sections.last_where(section => section.last < from)?.last
  }
}

// The blockage that a tram leaving this way would meet before it came to a turning point.
pub fn dead_end(network: Network, line: Line, from: Int, direction: Direction) -> Stretch? {
  var at = from
  while at != terminus(line, direction) {
    next = if direction is :forward { at + 1 } else { at - 1 }
    stretch = line.stretch_after(min(at, next))
    if not network.problems_at(stretch).is_empty() { return stretch }
    if line.stops[next].can_turn { return none }
    at = next
  }

  none
}

// Explains why a line's trams don't come to a stop, which may well have clear track on both sides.
pub fn why_unserved(network: Network, line: Line, position: Int) -> Text {
  blocked = Direction.all.filter_map(direction => dead_end(network, line, position, direction))
  names = blocked.map(stretch => network.stretch_name(stretch)).join(" and ")
  blockages: Text = if blocked.size == 1 { "blockage at {names}" } else { "blockages at {names}" }
  if line.stops[position].can_turn {
    "Trams could turn here, but can't reach another turning point because of the {blockages}."
  } else {
    "Trams have nowhere to turn between here and the {blockages}."
  }
}

// A stop's service in a sentence or two. `tone` is the class that colors it.
pub data Verdict { text: Text, tone: Literal }

pub fn verdict(lines: [Line], stop_id: Str) -> Verdict {
  missing = lines.filter(line => not line.serves(stop_id))
  if missing.size == lines.size {
    return Verdict { text: "No trams call here right now.", tone: "danger" }
  }

  cut_short = lines.filter(line => line.serves(stop_id) and line.status() != :normal)
  var sentences = List<Text>()
  if not missing.is_empty() { sentences.push("{lines_are(missing)} not calling here.") }
  if not cut_short.is_empty() { sentences.push("{lines_are(cut_short)} cut short.") }
  if sentences.is_empty() {
    Verdict { text: "Every tram from here is running normally.", tone: "success" }
  } else {
    Verdict { text: sentences.join(" "), tone: "warning" }
  }
}

fn lines_are(lines: [Line]) -> Text {
  numbers = locale.list(lines.map(line => line.number))
  if lines.size == 1 { "Line {numbers} is" } else { "Lines {numbers} are" }
}
