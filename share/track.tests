import ./pictures { read_picture }

// The positions of each section's ends.
fn cut(picture: Str) -> List<(Int, Int)> {
  (stops, closed) = read_picture(picture)
  running_sections(stops, closed).map(section => (Int(section.first), Int(section.last)))
}

test "a clear line runs from end to end, as one section" { expect cut("T-o-T-o-T") == [(0, 4)] }

test "a blockage cuts the line back to the nearest turning point on each side" {
  expect cut("T-T-o-oxo-T-o-T") == [(0, 1), (5, 7)]
  expect cut("T-o-TxT-o-T") == [(0, 2), (3, 5)]
}

test "one turning point isn't enough to run" {
  expect cut("T-oxo-T") == []
  expect cut("T-Txo-T-oxT-T") == [(0, 1), (5, 6)]
}

test "trams can shuttle between two blockages" { expect cut("T-oxo-T-o-T-oxT") == [(3, 5)] }

test "nothing runs on a line with fewer than two stops" { expect cut(each("", "T")) == [] }

test "a blockage closes both directions, and only between neighbors" {
  stops = ["a", "b", "c"].map(stop_id => LineStop { stop_id, can_turn: true })
  expect running_sections(stops, [Stretch { from: "c", to: "b" }])
    == [Section { first: 0, last: 1 }]
  expect running_sections(stops, [Stretch { from: "a", to: "c" }])
    == [Section { first: 0, last: 2 }]
}

// This splits the picture at its blockages, and takes the outermost turning points of each piece.
test "any line is cut as it would be by hand" (marks: List<(Bool, Bool)>) {
  var picture = "T"
  for (is_blocked, can_turn) in marks {
    picture.add(if is_blocked { "x" } else { "-" })
    picture.add(if can_turn { "T" } else { "o" })
  }

  var expected = List<(Int, Int)>(), offset = 0
  for piece in picture.split('x') {
    stops = piece.replace("-", "")
    if stops.bytes.find('T') is some(first)
        and stops.bytes.find_last('T') is some(last)
        and first < last {
      expected.push((offset + first, offset + last))
    }

    offset += stops.size
  }

  expect cut(picture) == expected
}

test "a line has two or more stops, none of them twice, and can turn at both ends" {
  (a, b) = (LineStop { stop_id: "a", can_turn: true }, LineStop { stop_id: "b", can_turn: true })
  plain = LineStop { stop_id: "c", can_turn: false }
  expect is_whole_line([a, b]) and is_whole_line([a, plain, b])
  expect not is_whole_line([]) and not is_whole_line([a]) and not is_whole_line([a, b, a])
  expect not is_whole_line([plain, a, b]) and not is_whole_line([a, b, plain])
}
