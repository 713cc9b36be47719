// The tram network as anyone may see it.
import ./lines { Color }
import ./track { LineStop }

pub data Line { key id: Text, number: Text, color: Color, stops: List<LineStop> }

pub data Network {
  stop_names: Map<Text, Text>,  // by id
  lines: List<Line>,
}
