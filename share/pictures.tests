// Pictures of a line, for tests. T is a turning point, o is another stop, - is clear track and x is
// a blockage.
import ./track { LineStop, Stretch }

// Returns the stops, whose ids are their positions, and the closed stretches.
pub fn read_picture(picture: Str) -> (List<LineStop>, List<Stretch>) {
  var stops = List<LineStop>(), closed = List<Stretch>()
  for mark in picture.bytes {
    match mark {
      'x' => closed.push(Stretch { from: "{stops.size - 1}", to: "{stops.size}" })
      '-' => {}
      else => stops.push(LineStop { stop_id: "{stops.size}", can_turn: mark == 'T' })
    }
  }

  (stops, closed)
}
