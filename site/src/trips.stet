// Finds a way from one stop to another on the trams that still run.
import ../../share/network { Line }

// One ride, between two positions on a line.
pub type Leg { pub readonly line: Line, pub readonly from: Int, pub readonly to: Int }
  // Nobody is offered a ride that leaves a running section.
  claim any it in @line.sections { it.first <= @from <= it.last and it.first <= @to <= it.last }

pub fn Leg.length(self) -> Int { (@to - @from).abs() }

pub fn length(trip: [Leg]) -> Int { trip.sum(leg => leg.length()) }

// Returns the trip with the fewest changes, and of those the one with the fewest stops.
pub fn find(lines: [Line], from_id: Str, to_id: Str) -> List<Leg>? {
  var visited = Set<Text>()

  // The best trip to each stop that the latest ride has reached.
  var newest = Map<Text, List<Leg>>()
  newest[from_id] = []
  while newest.size > 0 {
    if newest.get(to_id) is some(trip) { return trip }
    for stop_id, _ in newest { _ = visited.add(stop_id) }
    newest = with_one_more_ride(lines, newest, visited)
  }

  none
}

fn with_one_more_ride(
  lines: [Line],
  trips: Map<Text, List<Leg>>,
  visited: Set<Text>,
) -> Map<Text, List<Leg>> {
  var longer = Map<Text, List<Leg>>()
  for stop_id, trip in trips {
    for leg in lines.flat_map(line => legs_from(line, stop_id)) {
      end_id = leg.line.stops[leg.to].stop_id
      if visited.has(end_id) { continue }
      if longer.get(end_id) is some(best) and length(best) <= length(trip) + leg.length() {
        continue
      }

      longer[end_id] = copy trip + [copy leg]
    }
  }

  longer
}

fn legs_from(line: Line, stop_id: Str) -> List<Leg> {
  from = line.position_of(stop_id) else return []
  section = line.section_at(from) else return []
  var legs = List<Leg>()
  for to in section.first..=section.last {
    if to != from { legs.push(Leg { line: copy line, from, to }) }
  }

  legs
}
