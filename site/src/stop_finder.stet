// How every list and search of stops orders them, and finds them by a part of their name. A stop
// here is whatever the caller knows it by, such as its id.
import locale
import ../../share/network { Network }
import ../../share/stops { search_key }

pub fn in_name_order<T: Copy + Owned>(take stops: List<T>, name_of: fn(T) -> Text) -> List<T> {
  locale.sort_by(edit stops, stop => name_of(stop))
  stops
}

// The ids of the stops that are on a line.
pub fn ids_in_name_order(network: Network) -> List<Text> {
  in_name_order(network.stop_ids(), id => network.stop_name(id))
}

// Stops with their search keys, so that those aren't worked out again for each letter that's typed.
pub type StopFinder<T> { keyed: List<(T, Text)> }

pub fn StopFinder.new<T: Copy + Owned>(stops: [T], name_of: fn(T) -> Text) -> StopFinder<T> {
  StopFinder { keyed: stops.map(stop => (stop, search_key(name_of(stop)))) }
}

// These are in the order that the stops were given in.
pub fn StopFinder.matching<T: Copy + Owned>(self, typed: Str) -> List<T> {
  @containing(search_key(typed)).map(((stop, _)) => stop)
}

// The same stops, but those whose names begin with what was typed come first.
pub fn StopFinder.best_first<T: Copy + Owned>(self, typed: Str) -> List<T> {
  words = search_key(typed)
  @containing(words).sorted_by(((_, key)) => not key.starts_with(words)).map(((stop, _)) => stop)
}

fn StopFinder.containing<T: Copy + Owned>(self, words: Str) -> List<(T, Text)> {
  @keyed.filter(((_, key)) => key.contains(words))
}
