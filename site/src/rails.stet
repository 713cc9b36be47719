// The lists of stops can't say whether two lines use the same rails, so a report closes only the
// stretch that it names. This finds what else a controller may have to report.
import ../../share/network { Network }
import ../../share/track { Stretch }

// A way from one stop to another, and the lines that run all of it. The stretches are in the first
// line's order.
pub data Route { line_numbers: List<Text> = [], stretches: List<Stretch> }

// For each stretch, the routes that may share rails with a route over it, and that aren't blocked.
pub type Warnings { by_stretch: Map<(Text, Text), List<Route>> = Map() }

pub fn Warnings.at(self, stretch: Stretch) -> List<Route> {
  @by_stretch.get(stretch.in_id_order()) else []
}

pub fn warnings(_network: Network) -> Warnings { Warnings {} }
