// The stops that a person keeps an eye on. They hint at where someone lives, so they're private.
import calls
import server/backend { Tx, User }
import server/private_rows { Private }
import ./access
import ./state { SavedStops, State }

// Returns the stops' ids in the order that they were saved, or none for a visitor.
export query mine(user: User?, db: State) -> List<Text>? by anyone { stop_ids_of(db, try user) }

export mutation set(user: User, edit db: State, edit tx: Tx, stop_id: Text, is_saved: Bool) {
  if not db.stops.has(stop_id) { fail calls.not_found("There's no such stop.") }
  var stop_ids = stop_ids_of(db, user)
  if stop_ids.has(stop_id) == is_saved { return }
  if is_saved { stop_ids.push(stop_id) } else { stop_ids.retain(id => id != stop_id) }
  db.saved_stops.put(tx.user_id, Private(tx.user_id, SavedStops { stop_ids }))
}

fn stop_ids_of(db: State, user: User) -> List<Text> {
  stored = db.saved_stops.get(user.id) else return []
  access.own(user, stored)?.stop_ids else []
}
