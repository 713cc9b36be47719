// The lists of stops can't say whether two lines use the same rails, so a report closes only the
// stretches that it names. This finds what else a controller may have to report.
import ../../share/network { Line }
import ../../share/problems { Problem }
import ../../share/track { Stretch }

const max_stops_between = 3

// A way from one stop to another, and the lines that run all of it. The stretches are in the first
// line's order.
pub data Route { line_numbers: List<Text> = [], stretches: List<Stretch> }

// For each stretch, the routes that may share rails with a route over it.
pub type Rails { by_stretch: Map<(Text, Text), List<Route>> = Map() }

// This does every stretch at once, since the desk may have hundreds of reports.
pub fn Rails.new(lines: [Line]) -> Rails {
  var found = Rails {}
  for (short, long) in route_pairs(lines) {
    found.add(short, long)
    found.add(long, short)
  }

  found
}

fn Rails.add(edit self, route: Route, other: Route) {
  for stretch in route.stretches {
    @by_stretch.get_or_insert(stretch.in_id_order(), []).push(other)
  }
}

// The stretches that these problems close, for `warnings`.
pub fn closed_by(problems: [Problem]) -> Set<(Text, Text)> {
  Set.of(problems.flat_map(problem => problem.stretches.map(it => it.in_id_order())))
}

// Each route that may share rails with a chosen stretch, and has none that's chosen or closed.
pub fn Rails.warnings(self, chosen: [Stretch], closed: Set<(Text, Text)>) -> List<Route> {
  chosen_ids = Set.of(chosen.map(it => it.in_id_order()))
  var found = Set<Route>()
  for ids in chosen_ids {
    for route in @by_stretch.get(ids) else continue {
      if not route.has_any(closed) and not route.has_any(chosen_ids) { _ = found.add(route) }
    }
  }

  found.keys()
}

fn Route.has_any(self, ids: Set<(Text, Text)>) -> Bool {
  @stretches.any(stretch => ids.has(stretch.in_id_order()))
}

// Two routes may share rails when one line has two stops as neighbors, and another calls at both
// with a few stops between. The short route comes first in each pair.
fn route_pairs(lines: [Line]) -> List<(Route, Route)> {
  var short_routes = Map<(Text, Text), Route>()
  for line in lines {
    for stretch in line.stretches() {
      edit route = short_routes.get_or_insert(stretch.in_id_order(), Route { stretches: [stretch] })
      route.line_numbers.push(line.number)
    }
  }

  // The key is the long route's stops, in an order that's the same for both directions.
  var pairs = Map<List<Text>, (Route, Route)>()
  for line in lines {
    (ids, stretches) = (line.stops.map(stop => stop.stop_id), line.stretches())
    for between in 1..=max_stops_between {
      for last in between + 1..ids.size {
        first = last - between - 1
        ends = Stretch { from: ids[first], to: ids[last] }
        short = short_routes.get(ends.in_id_order()) else continue
        path = ids[first..last + 1]
        key = min(path.list(), path.reversed())
        edit pair = pairs.get_or_insert(key, (short, Route { stretches: stretches[first..last] }))
        pair.1.line_numbers.push(line.number)
      }
    }
  }

  pairs.values()
}
