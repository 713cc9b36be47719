// The characters in a list that has the first and the last code point of each range.
fn chars_in(ranges: List<Int>?) -> List<Char> {
  var chars = List<Char>()
  for range in (ranges else panic("Unicode has no such class")).chunks(2) {
    for code in range[0]..=range[1] { chars.push(Char.of(code) else panic("that's no character")) }
  }

  chars
}

test "no character that can't be seen tells two stops apart" {
  ignorable = chars_in(unicode.property_ranges("Default_Ignorable_Code_Point"))
  for c in ignorable + chars_in(unicode.category_ranges("Cc")) {
    expect tidy("{c}Töölön{c} halli{c}") == "Töölön halli"
  }
}

test "every Latin letter, digit and mark of punctuation stays in a name" {
  for c in chars_in([0x21, 0x7e, 0xa1, 0xac, 0xae, 0x24f, 0x2010, 0x2027]) {
    expect tidy("A{c}B") == "A{c}B"
  }
}
