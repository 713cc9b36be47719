// How passengers tell one line from another.

// A form shows the message that follows each `where`.
pub type LineNumber = Text
  where 1 <= it.size <= 4 and it.bytes.all(c => c is '0'..='9' | 'A'..='Z' | 'a'..='z'),
    "Use up to 4 digits and letters, as in 4 or 10H."

pub type Color = blue | green | pink | purple | orange | teal | brown | olive | navy | slate

// A key that sorts lines as a timetable does: 2, 10, 10H, and then those with no number.
pub fn timetable_order(number: Str) -> (Int, Text) {
  digit_count = number.bytes.find_where(c => not c.is_digit()) else number.size
  (number[..digit_count].to_int() else Int.max_value(), number.upper_ascii())
}

// Some lines, such as those that call at a stop.
pub data LineNumbers { all: List<Text> = [] }

pub fn LineNumbers.is_empty(self) -> Bool { @all.is_empty() }

pub fn LineNumbers.joined(self) -> Text { @all.join(", ") }

// Scripts and the planners' table get them as one text, such as "1, 2".
pub LineNumbers is StandIn {
  fn stand_in(self) -> Text { @joined() }

  fn from_stand_in(take joined: Text) -> LineNumbers? {
    if joined.is_empty() { return LineNumbers {} }
    LineNumbers { all: joined.split_text(", ").list().map(number => Text(number)) }
  }
}

test "any lines are read back from their text" {
  numbers = LineNumbers { all: ["1", "2", "10H"][..each(0..=3)].map(it => Text(it)) }
  expect LineNumbers.from_stand_in(numbers.stand_in()) == numbers
}

test "lines are sorted by the value of their number, and then by its letters" {
  numbers: List<Text> = ["X", "10H", "2", "10", "1t", "1H"]
  expect numbers.sorted_by(number => timetable_order(number)) == ["1H", "1t", "2", "10", "10H", "X"]
}
