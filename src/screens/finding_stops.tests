// The fields that offer stops as one types.
import test_tabs { BrowserTab, css }
import server/scenarios { TestClient, wait }
import ../../share/stops { name_key }
import ../helpers/accounts { signed_in }
import ../helpers/editor { add_stops }
import ../helpers/networks { deleting, load_sample }
import ../helpers/running { line_id, stop_id }
import ../main { play }
import ../planning
import ../sample { planned }

with scenarios, test_tabs

type Field = board | another_stop | trip | next_stop | stop_table

fn Field.address(self) -> Text {
  match self {
    :board => "/"
    :another_stop | :trip => "/stops/{stop_id("Eira")}"
    :next_stop => "/planning/new"
    :stop_table => "/planning?tab=stops"
  }
}

fn Field.offered(self, tab: BrowserTab, typed: Str) -> List<Text> {
  (target, offers): (Text, Str) = match self {
    :board => ("Find your stop", ".stop-option .name")
    :another_stop => ("Another stop", ".stop-option .name")
    :trip => ("Where are you going?", ".stop-option .name")
    :next_stop => ("Next stop", "[role=option]")
    :stop_table => (css("input[type=search]"), "tbody tr:has(button.icon) td:first-child")
  }

  tab.type(target, typed)
  wait(1s)
  tab.texts(css(offers))
}

test "each field finds a stop by another spelling of its name, and finds no other" {
  set_time_limit(2m)
  play(() => {
    load_sample()
    admin = signed_in("admin")
    _ = admin.send(Server.planning.add_line(planned("7", "*Länsi-Pasila, *Eira")))
    field = Field.all[each(0..Field.all.size)]
    tab = admin.open_tab(field.address())
    for typed in ["Länsi - Pasila", "länsi – pa", "lansi-pasila", "Länsi -"] {
      expect field.offered(tab, typed) == ["Länsi-Pasila"]
    }

    expect field.offered(tab, "Pikku  Huopalahti") == ["Pikku Huopalahti"]
    expect field.offered(tab, "toolo").has("Töölöntori")
    expect field.offered(tab, "Länsi - Eira") == []
    expect tab.is_visible("No stop has that name.") == (field is :board | :another_stop | :trip)
  })
}

const names: List<Text> = ["Länsi-Pasila", "Itä – Pasila", "King’s Road", "Große Straße"]

type Choice = Int where 0 <= it <= 3

// Writes each character in one of the ways that count as the same.
fn respelled(name: Str, choices: [Choice]) -> Text {
  var spelling = ""
  for i, c in name.chars.list() {
    ways: List<Text> = match c {
      '-' | '–' => ["-", " – ", "− ", " ‐"]
      '’' => ["’", "'", "ʼ", "‘"]
      ' ' => [" ", "  ", "\u{a0}", " \u{200b} "]
      'ä' => ["ä", "Ä", "a\u{308}", "ä\u{ad}"]
      'ß' => ["ß", "SS", "ss", "ẞ"]
      else => ["{c}", "{c}".upper_ascii(), "{c}\u{ad}", "{c}".lower_ascii()]
    }

    spelling.add(ways[choices[i]])
  }

  spelling
}

test "each field finds a stop by any spelling of its name, or the start of one" (
  field: Field,
  choices: [Choice; 12],
  cut: u8,
) {
  set_time_limit(3m)
  play(() => {
    admin = signed_in("admin")
    _ = admin.send(Server.planning.add_line(planned("7", "*{names.join(", ")}, *Eira")))
    tab = admin.open_tab(field.address())
    for name in names {
      spelling = respelled(name, choices)
      expect name_key(spelling) == name_key(name)
      expect field.offered(tab, spelling) == [name]
      expect field.offered(tab, spelling.first_bytes(1 + Int(cut) % spelling.size)).has(name)
    }
  })
}

test "the board offers first the names that begin with what was typed, and the editor doesn't" {
  play(() => {
    load_sample()
    tab = signed_in("admin").open_tab("/")
    others: List<Text> = [
      "Aleksanterin teatteri",
      "Aleksanterinkatu",
      "Auroran sairaala",
      "Eiran sairaala",
      "Jämsänkatu",
      "Jätkäsaari",
      "Kaisaniemi",
      "Kansallismuseo",
      "Kansaneläkelaitos",
      "Marian sairaala",
      "Meilahden sairaala",
    ]

    expect Field.board.offered(tab, "sa") == ["Sammonkatu"] + others
    tab.visit("/planning/new")
    expect Field.next_stop.offered(tab, "sa") == others + ["Sammonkatu"]

    // Line 1 has Sammonkatu already.
    tab.visit("/planning/lines/{line_id("1")}")
    expect Field.next_stop.offered(tab, "sa") == others
  })
}

test "a hidden stop isn't offered, but comes back by its name, with its spelling and its address" {
  play(() => {
    load_sample()
    (admin, address): (TestClient, Text) = (signed_in("admin"), "/stops/{stop_id("Ruskeasuo")}")
    admin.send(deleting("10"))
    tab = admin.open_tab("/planning/lines/{line_id("1")}")
    expect Field.next_stop.offered(tab, "ruskea") == []

    add_stops(tab, "RUSKEASUO, Koskela")
    tab.click("Trams can turn at Koskela")
    expect tab.texts(css(".planned-stop > div > *"))[38..]
      == ["Ruskeasuo", "New stop", "Koskela", "New stop"]

    tab.click("Save the line")
    tab.visit(address)
    expect tab.texts(css("h1, .line-header .line-badge")) == ["Ruskeasuo", "1"]
  })
}
