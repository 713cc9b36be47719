// The characters in a list that has the first and the last code point of each range.
fn chars_in(ranges: List<Int>?) -> List<Char> {
  var chars = List<Char>()
  for range in (ranges else panic("Unicode has no such class")).chunks(2) {
    for code in range[0]..=range[1] { chars.push(Char.of(code) else panic("that's no character")) }
  }

  chars
}

test "no character that can't be seen tells two stops apart" {
  ignorable = chars_in(unicode.property_ranges("Default_Ignorable_Code_Point"))
  for c in ignorable + chars_in(unicode.category_ranges("Cc")) {
    expect tidy("{c}Töölön{c} halli{c}") == "Töölön halli"
  }
}

test "every Latin letter, digit and mark of punctuation stays in a name" {
  for c in chars_in([0x21, 0x7e, 0xa1, 0xac, 0xae, 0x24f, 0x2010, 0x2027]) {
    expect tidy("A{c}B") == "A{c}B"
  }
}

// Unicode's dashes, and the hyphen and the minus signs that it doesn't count among them.
fn dashes() -> List<Char> {
  chars_in(unicode.property_ranges("Dash")) + "⁃˗⁒➖".chars.list()
}

fn apostrophes() -> List<Char> { "'’‘ʼ＇".chars.list() }

test "no kind of dash tells two stops apart, and nor does any space beside it" {
  spaces = chars_in(unicode.property_ranges("White_Space"))
  for dash in dashes() {
    expect name_key("Itä{dash}Pasila") == name_key("Itä-Pasila")
    for space in spaces {
      for joint in ["{space}{dash}", "{dash}{space}", "{space} {dash}\u{200b}{space} "] {
        expect name_key("A{joint}B{joint}C") == name_key("A-B-C")
      }
    }
  }
}

test "no kind of apostrophe tells two stops apart" {
  for mark in apostrophes() { expect name_key("King{mark}s") == name_key("King's") }
}

test "no other mark or letter is taken for a hyphen or an apostrophe, and neither is left out" {
  (all_dashes, all_apostrophes) = (dashes(), apostrophes())
  for c in chars_in([0x20, 0x7e, 0xa0, 0x2ff, 0x2000, 0x27bf]) {
    expect (name_key("A{c}B") == name_key("A-B")) == all_dashes.has(c)
    expect (name_key("A{c}B") == name_key("A'B")) == all_apostrophes.has(c)
  }

  expect name_key("A' B") != name_key("A'B") and name_key("A-B C") != name_key("A-BC")
}
