// The tram network as anyone may see it, and what the screens read from it.
import ./lines { Color }
import ./problems { Problem }
import ./track {
  LineStop, Section, Stretch, can_run, is_clear, is_cut_right, is_whole_line, running_sections,
  runs_over, has_no_repeats, without_repeats,
}

pub data Line {
  key id: Text,
  number: Text,
  color: Color,
  stops: List<LineStop>,
  sections: List<Section>,  // what still runs
}

pub data Network {
  stop_names: Map<Text, Text>,  // by id
  lines: List<Line>,
  problems: List<Problem>,       // the ones that close track, in the order that they were reported
  coming: List<Problem> = [],    // the ones that are announced and haven't begun, soonest first
  overdue_ids: List<Text> = [],  // the problems whose estimates have passed, by the server's clock
  forecast_for: Moment? = none,
}

// The stretches of each open problem.
pub spec fn Network.reported(self) -> [Stretch] { @problems.flat_map(problem => problem.stretches) }

// The server proves this of each network that it sends, and the page's proofs go on from there.
pub spec fn Network.is_cut_right(self) -> Bool {
  every line in @lines { is_cut_right(line.stops, @reported(), line.sections) }
}

// Whether a tram can run between two turning points that have both of these positions between them.
pub spec fn Network.can_ride(self, line: Line, from: Int, to: Int) -> Bool {
  any first: Int, last: Int {
    can_run(line.stops, @reported(), first, last) and first <= from <= last and first <= to <= last
  }
}

// ## Names

pub fn Network.stop_name(self, id: Str) -> Text { @stop_names.get(id) else "an unknown stop" }

// The name of the stop at this position on the line.
pub fn Network.name_at(self, line: Line, position: Int) -> Text {
  @stop_name(line.stops[position].stop_id)
}

pub fn Network.section_name(self, line: Line, section: Section) -> Text {
  "{@name_at(line, section.first)}–{@name_at(line, section.last)}"
}

pub fn Network.stretch_name(self, stretch: Stretch) -> Text {
  "{@stop_name(stretch.from)}–{@stop_name(stretch.to)}"
}

// ## Lines

pub type Status = normal | partial | suspended

pub fn Line.whole(self) -> Section { Section { first: 0, last: @stops.size - 1 } }

pub fn Line.status(self) -> Status {
  if @sections.is_empty() {
    :suspended
  } else if @sections == [@whole()] {
    :normal
  } else {
    :partial
  }
}

// The disrupted lines come first.
pub fn in_board_order(lines: [Line]) -> List<Line> {
  lines.sorted_by(line => line.status() == :normal)
}

pub fn Line.position_of(self, stop_id: Str) -> Size? {
  @stops.find_where(stop => stop.stop_id == stop_id)
}

// The section that serves the stop at this position, if any does.
pub fn Line.section_at(self, position: Int) -> Section? {
  @sections.first_where(section => section.first <= position <= section.last)
}

spec fn Line.has_in_section(self, stop_id: Str) -> Bool {
  any section in @sections {
    any at in section.first..=section.last { @stops.get(at)?.stop_id == stop_id }
  }
}

pub fn Line.serves(self, stop_id: Str) -> Bool {
  claim if is_whole_line(@stops) { result == @has_in_section(stop_id) }

  @position_of(stop_id) is some(position) and @section_at(position) is not none
}

fn Line.served_ids(self) -> List<Text> {
  claim every id: Text { result.has(id) == @has_in_section(id) }

  @sections.flat_map(it => @stops[it.first..it.last + 1].map(stop => stop.stop_id))
}

pub fn Line.stretch_after(self, position: Int) -> Stretch {
  Stretch { from: @stops[position].stop_id, to: @stops[position + 1].stop_id }
}

pub fn Line.stretches(self) -> List<Stretch> {
  List.filled_by(@stops.size - 1, position => @stretch_after(position))
}

pub fn Line.runs_over_any(self, stretches: [Stretch]) -> Bool {
  stretches.any(stretch => runs_over(@stops, stretch))
}

// `unused` track is clear, but the line's trams can't reach it or can't turn beyond it.
pub type Track = running | blocked | unused

pub fn Network.track_after(self, line: Line, position: Int) -> Track {
  if line.section_at(position) is some(section) and position < section.last { return :running }
  if @problems_at(line.stretch_after(position)).is_empty() { :unused } else { :blocked }
}

// What a passenger is shown of a line is true of its track.
pub proof fn Network.shows_line_truly(self, line: Line) {
  require @is_cut_right() and @lines.has(line)

  // A stretch is drawn as blocked just if it's reported, and as running just if it can be ridden.
  claim every at in 0..line.stops.size - 1 {
    (@track_after(line, at) == :blocked) == (not is_clear(line.stops, @reported(), at, at + 1))
      and (@track_after(line, at) == :running) == @can_ride(line, at, at + 1)
  }

  // A stop is drawn as served just if a tram can get to it.
  claim every at in 0..line.stops.size {
    (line.section_at(at) is not none) == @can_ride(line, at, at)
  }

  claim (line.status() == :normal) == can_run(line.stops, @reported(), 0, line.stops.size - 1)
  claim (line.status() == :suspended) == not any at: Int { @can_ride(line, at, at) }
}

// The lines that run over any of these stretches.
pub fn Network.lines_over(self, stretches: [Stretch]) -> List<Line> {
  @lines.filter(line => line.runs_over_any(stretches))
}

// ## Stops

// The ids of the stops that are on a line, in the order that the lines reach them.
pub fn Network.stop_ids(self) -> List<Text> {
  claim every id: Text {
    result.has(id) == any line in @lines {
      any stop in line.stops { stop.stop_id == id }
    }
  }

  var ids = List<Text>(), seen = Set<Text>()
  for line in @lines {
    for stop in line.stops {
      if seen.add(stop.stop_id) { ids.push(stop.stop_id) }
    }
  }

  ids
}

pub fn Network.lines_at(self, stop_id: Str) -> List<Line> {
  @lines.filter(line => line.position_of(stop_id) is not none)
}

// The ids of the stops that have lost all of their lines.
pub fn Network.stops_without_trams(self) -> List<Text> {
  claim every id: Text {
    result.has(id) == (@stop_ids().has(id) and not any line in @lines { line.has_in_section(id) })
  }

  served = Set.of(@lines.flat_map(line => line.served_ids()))
  @stop_ids().filter(id => not served.has(id))
}

// ## Problems

pub fn Network.is_coming(self, problem: Problem) -> Bool { @coming.any(it => it.id == problem.id) }

pub fn Network.problems_at(self, stretch: Stretch) -> List<Problem> {
  @problems.filter(problem => stretch.is_among(problem.stretches))
}

// Each closed stretch once, however many reports it has. The one that closed first comes first.
pub fn Network.closed_stretches(self) -> List<Stretch> {
  claim every stretch in result { @reported().has(stretch) }
  claim every stretch in @reported() { stretch.is_among(result) }
  claim has_no_repeats(result)

  without_repeats(@problems.flat_map(problem => problem.stretches))
}

// The network with its lines cut as they would be if these stretches were closed too.
pub fn Network.if_closed(self, stretches: [Stretch]) -> Network {
  claim identical(result, Network { ..self, lines: result.lines })
  claim result.lines.size == @lines.size
  claim every i in 0..@lines.size {
    sections = result.lines[i].sections
    result.lines[i] == Line { ..@lines[i], sections }
      and is_cut_right(@lines[i].stops, @reported() + stretches, sections)
  }

  closed = @closed_stretches() + stretches
  lines = @lines.map(line => Line { ..line, sections: running_sections(line.stops, closed) })
  Network { ..self, lines }
}

// ## Forecasts

// What will have begun by then, less what's expected to clear between now and then.
pub fn Network.counted_at(self, at: Moment) -> List<Problem> {
  claim every it: Problem {
    result.has(it)
      == ((@problems.has(it) or (@coming.has(it) and it.details.has_begun(at)))
        and (@overdue_ids.has(it.id) or not it.details.is_due_by(at)))
  }

  begun = @problems + @coming.filter(it => it.details.has_begun(at))
  begun.filter(it => @overdue_ids.has(it.id) or not it.details.is_due_by(at))
}

// Today's lines, cut as they would be at a later time.
pub fn Network.forecast(self, at: Moment) -> Network {
  claim result.is_cut_right()

  coming = @coming.filter(it => not it.details.has_begun(at))
  Network { ..self, problems: @counted_at(at), coming, forecast_for: at }.if_closed([])
}

// The network that a new report would close its stretches in.
pub fn Network.at_start(self, starts_at: Moment?) -> Network {
  if starts_at is some(at) { @forecast(at) } else { self }
}
