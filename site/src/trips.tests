import ../../share/track { LineStop, Stretch, running_sections }

// Each letter is a stop, and a capital is a turning point.
fn line_of(number: Str, letters: Str, closed: [Stretch] = []) -> Line {
  stops = letters.bytes.map(c => LineStop { stop_id: "{Char(c)}".lower_ascii(), can_turn: c < 'a' })
  Line { id: number, number, color: :blue, stops, sections: running_sections(stops, closed) }
}

fn described(lines: [Line], from: Str, to: Str) -> Text {
  trip = find(lines, from, to) else return "no way"
  trip.map(leg => "{leg.line.number} to {leg.line.stops[leg.to].stop_id}").join(", ")
}

test "a longer ride is better than a change, and a shorter one breaks a tie" {
  lines = [line_of("1", "AbcdE"), line_of("2", "AX"), line_of("3", "XE"), line_of("4", "EbA")]
  expect described(lines[..3], "a", "e") == "1 to e"
  expect described(lines, "a", "e") == "4 to e"
}

test "a trip goes around a blockage on other lines, if it can" {
  closed = [Stretch { from: "b", to: "c" }]
  lines = [line_of("1", "ABcDE", closed), line_of("2", "BxD", closed)]
  expect described(lines, "a", "e") == "1 to b, 2 to d, 1 to e"
  expect described(lines, "a", "c") == "no way"
  expect described(lines[..1], "a", "e") == "no way"
}

type Letter = Int where 0 <= it <= 7

// The fewest rides and stops from "a" to each stop, by improving on them until nothing changes.
fn best_costs(lines: [Line]) -> Map<Text, (Int, Int)> {
  var costs = Map<Text, (Int, Int)>()
  costs["a"] = (0, 0)
  for _ in 0..8 {
    for line in lines {
      for section in line.sections {
        for i in section.first..=section.last {
          (rides, stops) = copy (costs.get(line.stops[i].stop_id) else continue)
          for j in section.first..=section.last {
            end = line.stops[j].stop_id
            cost = (rides + 1, stops + (Int(i) - j).abs())
            if cost < (costs.get(end) else (99, 0)) { costs[end] = cost }
          }
        }
      }
    }
  }

  costs
}

fn stop_of(letter: Letter) -> Str { "abcdefgh"[letter..letter + 1] }

test "a trip is found whenever there's one, joins up, and is the best" (
  routes: List<List<(Letter, Bool)>>,
  blockages: List<(Letter, Letter)>,
  goal: Letter,
) {
  closed = blockages.map(((from, to)) => Stretch { from: stop_of(from), to: stop_of(to) })
  lines = routes.map(route => {
    var letters = ""
    for (letter, can_turn) in route {
      if letters.lower_ascii().contains(stop_of(letter)) { continue }
      letters.add(if can_turn { stop_of(letter).upper_ascii() } else { Text(stop_of(letter)) })
    }

    line_of("1", letters, closed)
  })

  trip = find(lines, "a", stop_of(goal))
  expect trip.map(legs => (Int(legs.size), length(legs))) == best_costs(lines).get(stop_of(goal))

  var at = "a"
  for leg in trip else return {
    expect leg.line.stops[leg.from].stop_id == at
    at = leg.line.stops[leg.to].stop_id
  }

  expect at == stop_of(goal)
}
