import ../../share/pictures { read_picture }
import ../../share/problems { Details, Problem }
import ../../share/track { running_sections }

// A network with one line, whose stops are named by their positions. Its blockages are reported
// against the line's direction, which mustn't show in what a passenger is told.
fn network_of(picture: Str) -> Network {
  (stops, blocked) = read_picture(picture)
  closed = blocked.map(it => Stretch { from: it.to, to: it.from })
  sections = running_sections(stops, closed)
  Network {
    stop_names: Map.of(stops, stop => (stop.stop_id, stop.stop_id)),
    lines: [Line { id: "one", number: "1", color: :blue, stops, sections }],
    problems: closed.map(stretch => Problem {
      id: stretch.from,
      stretches: [stretch],
      details: Details { cause: :snow },
      reported_at: Moment.epoch(),
    }),
  }
}

// The stretch of the first x on each side of a stop, unless there's a T before it.
fn blockages_beside(picture: Str, position: Int) -> List<Text> {
  at = position * 2
  nearest = [
    picture.bytes[..at].find_last_where(c => c is 'x' | 'T'),
    picture.bytes[at + 1..].find_where(c => c is 'x' | 'T').map(it => it + at + 1),
  ]

  nearest.filter_map(it => it).filter(it => picture[it] == 'x').map(it => "{it / 2}–{it / 2 + 1}")
}

test "on every line of five stops, a stop with no trams is told just which blockages are to blame" {
  var pictures: List<Text> = ["T"]
  for _ in 0..3 {
    pictures = pictures.flat_map(start => ["-T", "-o", "xT", "xo"].map(it => "{start}{it}"))
  }

  for picture in pictures.flat_map(start => ["-T", "xT"].map(it => "{start}{it}")) {
    network = network_of(picture)
    line = network.lines[0]
    for position, stop in line.stops {
      if line.serves(stop.stop_id) { continue }
      (reason, blamed) =
        (why_unserved(network, line, position), blockages_beside(picture, position))
      expect not blamed.is_empty() and reason.ends_with(" at {blamed.join(" and ")}.")
      expect reason.starts_with("Trams could turn here") == stop.can_turn
    }
  }
}
