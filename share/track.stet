// The track that a line runs on.

// One of a line's stops. Whether a tram can turn there is up to the line, since a loop can't always
// be reached from every track.
pub data LineStop { stop_id: Text, can_turn: Bool }
