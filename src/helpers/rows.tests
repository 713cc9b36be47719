// Saved rows, for tests that fill the tables themselves.
import ../../share/lines { LineNumber }
import ../../share/track { LineStop }
import ../state { Line }

// It can turn at every stop.
pub fn line_through(number: LineNumber, stop_ids: [Str]) -> Line {
  stops = stop_ids.map(stop_id => LineStop { stop_id, can_turn: true })
  Line { number, color: :blue, stops }
}
