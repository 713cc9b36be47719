// The tram network as anyone may see it.
import ./lines { Color }
import ./problems { Problem }
import ./track { LineStop, Section }

pub data Line {
  key id: Text,
  number: Text,
  color: Color,
  stops: List<LineStop>,
  sections: List<Section>,  // what still runs
}

pub data Network {
  stop_names: Map<Text, Text>,  // by id
  lines: List<Line>,
  problems: List<Problem>,  // the open ones, oldest first
}

pub fn Network.stop_name(self, id: Str) -> Text { @stop_names.get(id) else "an unknown stop" }

// The name of the stop at this position on the line.
pub fn Network.name_at(self, line: Line, position: Int) -> Text {
  @stop_name(line.stops[position].stop_id)
}

pub fn Network.section_name(self, line: Line, section: Section) -> Text {
  "{@name_at(line, section.first)}–{@name_at(line, section.last)}"
}
