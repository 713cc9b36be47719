// The names of stops. Lines share a stop by giving it the same name, and so share its blockages.
import fnv
import text_search
import unicode

// The editor takes several names at once, with commas between them.
pub type StopName = Text
  where not it.is_blank() and it.char_count() <= 40 and not it.has(','),
    "Enter a name of up to 40 characters, with no comma."

// Removes the stray spaces and invisible marks that pasting leaves. A soft hyphen would otherwise
// make a second stop that looks just like the first.
pub fn tidy(name: Str) -> Text {
  var visible = ""
  for c in name.chars {
    if c.is_space() {
      visible.push(' ')
    } else if not unicode.is_default_ignorable(c) and unicode.category(c) != :control {
      visible.push_char(c)
    }
  }

  visible.words().list().join(" ")
}

// Two names are the same stop's if they have the same key. Saved stops that share one are twins,
// which an earlier release told apart.
pub fn name_key(name: Str) -> Text {
  var key = ""
  for c in spelling_key(tidy(name)).chars { key.push_char(plain_mark(c)) }
  key.replace(" -", "-").replace("- ", "-")
}

// A search finds a stop if this of its name contains this of what was typed. It's the same for each
// spelling of a name, and ignores accents too, so that "toolo" finds Töölö.
pub fn search_key(text: Str) -> Text { text_search.fold(name_key(text)) }

// Even twins differ in this. The store wouldn't open if it were changed so that they didn't.
pub fn spelling_key(name: Str) -> Text { unicode.name_key(name) }

// A name that fits several twins means the one with the least of this key. That's one that's still
// on a line, and then the one that's spelled as it was typed.
pub fn twin_order(tidy_name: Str, twin_name: Str, is_on_line: Bool) -> (Bool, Bool) {
  (not is_on_line, spelling_key(twin_name) != spelling_key(tidy_name))
}

// The id that a new stop of this name gets. The editor can tell it before anyone has saved the
// stop, and so still means that stop if it's saved on another line and renamed meanwhile.
pub fn new_stop_id(name: Str, is_taken: fn(Str) -> Bool) -> Text {
  claim not is_taken(result)

  var id = fnv.hash_64(name_key(name)).hex(16)
  while is_taken(id) { id = fnv.hash_64(id).hex(16) }
  id
}

fn plain_mark(c: Char) -> Char {
  match c {
    '’' | '‘' | 'ʼ' | '＇' => '\''
    // Unicode files these apart from its dashes.
    '−' | '⁻' | '₋' | '˗' | '⁒' | '➖' | '⁃' | '⁓' => '-'
    else => if unicode.category(c) == :dash_punctuation { '-' } else { c }
  }
}

expect name_key(" TÖÖLÖN \u{a0}halli ") == name_key("Töölön halli")
expect name_key("Sörnäinen") != name_key("Sornainen")
expect tidy("Kauppa\u{ad}tori\u{200b}") == "Kauppatori"
expect new_stop_id("Itä – PASILA", _ => false) == new_stop_id("Itä-Pasila", _ => false)
