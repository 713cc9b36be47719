// What anyone may see, whether or not they're signed in.
import ../share/lines { timetable_order }
import ../share/network { Line, Network }
import ./state { State }

export query current(db: State) -> Network by anyone {
  lines = db.lines.all().to_list().map(((id, line)) => {
    Line { id, number: line.number, color: line.color, stops: line.stops }
  })

  Network {
    stop_names: Map.of(db.stops.all().to_list(), ((id, stop)) => (id, Text(stop.name))),
    lines: lines.sorted_by(line => timetable_order(line.number)),
  }
}
