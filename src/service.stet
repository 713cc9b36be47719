// What anyone may see, whether or not they're signed in.
import ../share/lines { timetable_order }
import ../share/network { Line, Network }
import ../share/track { running_sections }
import ./reports { public_part }
import ./state { State }

export query current(db: State) -> Network by anyone {
  Network {
    stop_names: Map.of(db.stops.all().to_list(), ((id, stop)) => (id, Text(stop.name))),
    lines: running_lines(db),
    problems: db.reports.all().to_list().map(((id, report)) => public_part(id, report)),
  }
}

fn running_lines(db: State) -> List<Line> {
  closed = db.closed_stretches()
  lines = db.lines.all().to_list().map(((id, line)) => Line {
    id,
    number: line.number,
    color: line.color,
    stops: line.stops,
    sections: running_sections(line.stops, closed),
  })

  lines.sorted_by(line => timetable_order(line.number))
}
