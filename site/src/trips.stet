// Finds a way from one stop to another on the trams that still run.
import ../../share/network { Line, Network }
import ../../share/track { is_clear }

// One ride, between two positions on a line. A search makes one for each pair of stops that it
// tries, so they share their line.
pub type Leg { pub readonly line: Frozen<Line>, pub readonly from: Int, pub readonly to: Int }
  // Nobody is offered a ride that leaves a running section.
  claim any it in @line.sections { it.first <= @from <= it.last and it.first <= @to <= it.last }

pub fn Leg.length(self) -> Int { (@to - @from).abs() }

pub fn length(trip: [Leg]) -> Int { trip.sum(leg => leg.length()) }

// The rides are on these lines and lead from one stop to the other, each beginning where the last
// one ended.
spec fn leads(trip: [Leg], lines: [Line], from_id: Str, to_id: Str) -> Bool {
  stop_after(trip, trip.size, from_id) == to_id and every i in 0..trip.size {
    lines.has(trip[i].line)
      and trip[i].line.stops.get(trip[i].from)?.stop_id == stop_after(trip, i, from_id)
  }
}

// Where a passenger is once they've taken this many of the rides.
spec fn stop_after(trip: [Leg], count: Int, from_id: Str) -> Text? {
  if count == 0 { return from_id }
  leg = try trip.get(count - 1)
  leg.line.stops.get(leg.to)?.stop_id
}

// No ride of a trip goes over a blocked stretch, or needs a tram to turn where it can't.
pub proof fn trip_can_be_ridden(network: Network, from_id: Str, to_id: Str) {
  require network.is_cut_right()
  claim if find(network.lines, from_id, to_id) returns some(trip) {
    every leg in trip {
      is_clear(leg.line.stops, network.reported(), min(leg.from, leg.to), max(leg.from, leg.to))
        and network.can_ride(leg.line, leg.from, leg.to)
    }
  }
}

// Returns the trip with the fewest changes, and of those the one with the fewest stops.
pub fn find(lines: [Line], from_id: Str, to_id: Str) -> List<Leg>? {
  claim if result is some(trip) { leads(trip, lines, from_id, to_id) }

  var visited = Set<Text>()

  // The best trip to each stop that the latest ride has reached.
  var newest = Map<Text, List<Leg>>()
  newest[from_id] = []
  while newest.size > 0 {
    invariant every stop_id, trip in newest { leads(trip, lines, from_id, stop_id) }

    if newest.get(to_id) is some(trip) { return trip }
    for stop_id, _ in newest { _ = visited.add(stop_id) }
    newest = with_one_more_ride(lines, newest, visited)
  }

  none
}

fn with_one_more_ride(
  lines: [Line],
  trips: Map<Text, List<Leg>>,
  visited: Set<Text>,
) -> Map<Text, List<Leg>> {
  claim every from_id: Text {
    if every stop_id, trip in trips { leads(trip, lines, from_id, stop_id) } {
      every stop_id, trip in result { leads(trip, lines, from_id, stop_id) }
    }
  }

  var longer = Map<Text, List<Leg>>()
  for stop_id, trip in trips {
    for leg in lines.flat_map(line => legs_from(line, stop_id)) {
      end_id = leg.line.stops[leg.to].stop_id
      if visited.has(end_id) { continue }
      if longer.get(end_id) is some(best) and length(best) <= length(trip) + leg.length() {
        continue
      }

      longer[end_id] = copy trip + [copy leg]
    }
  }

  longer
}

fn legs_from(line: Line, stop_id: Str) -> List<Leg> {
  claim every leg in result {
    leg.line == line and line.stops.get(leg.from)?.stop_id == stop_id
  }

  from = line.position_of(stop_id) else return []
  section = line.section_at(from) else return []
  shared_line = Frozen.of(copy line)
  var legs = List<Leg>()
  for to in section.first..=section.last {
    if to != from { legs.push(Leg { line: shared_line, from, to }) }
  }

  legs
}
