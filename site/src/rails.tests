import ../../share/network { Network }
import ../../share/problems { Details }
import ../../share/track { LineStop }

// Each letter is a stop, and each pair of letters in `blocked` is a report.
fn network_of(routes: [Text], blocked: [Text]) -> Network {
  lines = List.filled_by(routes.size, at => Line {
    id: "{at}",
    number: "{at + 1}",
    color: :blue,
    stops: routes[at].bytes.map(c => LineStop { stop_id: "{Char(c)}", can_turn: true }),
    sections: [],
  })

  problems = blocked.map(pair => Problem {
    id: pair,
    stretches: [stretch_of(pair)],
    details: Details { cause: :snow },
    reported_at: Moment.epoch(),
  })

  Network { stop_names: Map(), lines, problems }
}

fn stretch_of(pair: Str) -> Stretch { Stretch { from: pair[..1], to: pair[1..] } }

fn letters_of(route: Route) -> Text {
  route.stretches[0].from + route.stretches.map(it => it.to).join("")
}

fn warned(routes: [Text], chosen: Str, blocked: [Text] = []) -> List<Text> {
  network = network_of(routes, blocked)
  found = Rails(network.lines).warnings([stretch_of(chosen)], closed_by(network.problems))
  found.map(route => "{route.line_numbers.join(",")} {letters_of(route)}")
}

test "each other route has a warning of its own, until any of its stretches is blocked" {
  routes: List<Text> = ["ab", "axyb", "bzxa", "byxa", "ba"]
  expect warned(routes, "ba") == ["2,4 axyb", "3 bzxa"]
  expect warned(routes, "ba", ["yx"]) == ["3 bzxa"]
  expect warned(routes, "ax") == ["1,5 ab"]
  expect warned(routes, "ax", ["ba"]) == []
}

test "a stretch can be the short route of one pair, and in the long route of another" {
  expect warned(["ac", "abc", "axb"], "ab") == ["1 ac", "3 axb"]
}

test "the rule misses four stops between, and two routes that each have a stop between" {
  expect warned(["ab", "awxyzb"], each("ab", "xy")) == []
  expect warned(["axb", "ayb"], "ax") == []
}

fn backward(letters: Str) -> Text { letters.bytes.reversed().utf8_lossy() }

fn either_way(letters: Str) -> Text { min(Text(letters), backward(letters)) }

fn has_stretch(route: Str, pair: Str) -> Bool {
  route.contains(pair) or route.contains(backward(pair))
}

// The rule in the owner's words, tried on each two lines. Gives a line's number and its route.
fn by_the_rule(routes: [Text], chosen: Str, blocked: [Text]) -> List<Text> {
  var found = Set<Text>()
  for i, one in routes {
    for j, another in routes {
      for at in 1..one.size {
        neighbors = one[at - 1..at + 1]
        a = another.bytes.find(neighbors[0]) else continue
        b = another.bytes.find(neighbors[1]) else continue
        longer = another[min(a, b)..max(a, b) + 1]
        if i == j or not (1 <= longer.size - 2 <= 3) { continue }
        for (route, other, line) in [(neighbors, longer, j), (longer, neighbors, i)] {
          if has_stretch(route, chosen) and not blocked.any(it => has_stretch(other, it)) {
            _ = found.add("{line + 1} {either_way(other)}")
          }
        }
      }
    }
  }

  found.keys().sorted()
}

type Letter = Int where 0 <= it <= 6

fn without_repeats(letters: [Letter]) -> Text {
  Set.of(letters).keys().map(it => "abcdefg"[it..it + 1]).join("")
}

test "on any network, each stretch warns of just the lines and routes that the rule names" (
  lines: List<[Letter; 8]>,
  reports: List<[Letter; 2]>,
) {
  routes = lines.map(it => without_repeats(it)).filter(it => it.size >= 2)
  blocked = reports.map(it => without_repeats(it)).filter(it => it.size == 2)
  network = network_of(routes, blocked)
  (rails, closed) = (Rails(network.lines), closed_by(network.problems))
  for from in "abcdefg".chars {
    for to in "abcdefg".chars {
      others = rails.warnings([stretch_of("{from}{to}")], closed)
      named = others.flat_map(it => it.line_numbers.map(n => "{n} {either_way(letters_of(it))}"))
      expect named.sorted() == by_the_rule(routes, "{from}{to}", blocked)
      expect Set.of(others.map(it => either_way(letters_of(it)))).size == others.size
    }
  }
}
