// The lists of stops can't say whether two lines use the same rails, so a report closes only the
// stretch that it names. This finds what else a controller may have to report.
import ../../share/network { Line, Network }
import ../../share/track { Stretch }

const max_stops_between = 3

// A way from one stop to another, and the lines that run all of it. The stretches are in the first
// line's order.
pub data Route { line_numbers: List<Text> = [], stretches: List<Stretch> }

// For each stretch, the routes that may share rails with a route over it, and that aren't blocked.
pub type Warnings { by_stretch: Map<(Text, Text), List<Route>> = Map() }

pub fn Warnings.at(self, stretch: Stretch) -> List<Route> {
  @by_stretch.get(stretch.in_id_order()) else []
}

// This does every stretch at once, since the desk may have hundreds of reports.
pub fn warnings(network: Network) -> Warnings {
  closed = Set.of(network.problems.map(problem => problem.stretch.in_id_order()))
  var found = Warnings {}
  for (short, long) in route_pairs(network.lines) {
    if not long.is_blocked(closed) { found.add(short, long) }
    if not short.is_blocked(closed) { found.add(long, short) }
  }

  found
}

fn Route.is_blocked(self, closed: Set<(Text, Text)>) -> Bool {
  @stretches.any(stretch => closed.has(stretch.in_id_order()))
}

fn Warnings.add(edit self, route: Route, other: Route) {
  for stretch in route.stretches {
    edit others = @by_stretch.get_or_insert(stretch.in_id_order(), [])
    if not others.has(other) { others.push(other) }
  }
}

// Two routes may share rails when one line has two stops as neighbors, and another calls at both
// with a few stops between. The short route comes first in each pair.
fn route_pairs(lines: [Line]) -> List<(Route, Route)> {
  var short_routes = Map<(Text, Text), Route>()
  for line in lines {
    for stretch in line.stretches() {
      edit route = short_routes.get_or_insert(stretch.in_id_order(), Route { stretches: [stretch] })
      route.line_numbers.push(line.number)
    }
  }

  // The key is the long route's stops, in an order that's the same for both directions.
  var pairs = Map<List<Text>, (Route, Route)>()
  for line in lines {
    (ids, stretches) = (line.stops.map(stop => stop.stop_id), line.stretches())
    for between in 1..=max_stops_between {
      for last in between + 1..ids.size {
        first = last - between - 1
        ends = Stretch { from: ids[first], to: ids[last] }
        short = short_routes.get(ends.in_id_order()) else continue
        path = ids[first..last + 1]
        key = min(path.list(), path.reversed())
        edit pair = pairs.get_or_insert(key, (short, Route { stretches: stretches[first..last] }))
        pair.1.line_numbers.push(line.number)
      }
    }
  }

  pairs.values()
}
