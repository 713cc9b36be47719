// The fields that offer stops as one types.
import test_tabs { BrowserTab, css }
import server/scenarios { wait }
import ../account { signed_in }
import ../main { play }
import ../planning
import ../sample { load_sample, planned }
import ../service { stop_id }

with scenarios, test_tabs

type Field = board | another_stop | trip | next_stop | stop_table

fn Field.address(self) -> Text {
  match self {
    :board => "/"
    :another_stop | :trip => "/stops/{stop_id("Eira")}"
    :next_stop => "/planning/new"
    :stop_table => "/planning?tab=stops"
  }
}

fn Field.offered(self, tab: BrowserTab, typed: Str) -> List<Text> {
  (target, names): (Text, Str) = match self {
    :board => ("Find your stop", ".stop-option .name")
    :another_stop => ("Another stop", ".stop-option .name")
    :trip => ("Where are you going?", ".stop-option .name")
    :next_stop => ("Next stop", "[role=option]")
    :stop_table => (css("input[type=search]"), "tbody tr:has(button.icon) td:first-child")
  }

  tab.type(target, typed)
  wait(1s)
  tab.texts(css(names))
}

test "each field finds a stop by another spelling of its name, and finds no other" {
  set_time_limit(2m)
  play(() => {
    load_sample()
    admin = signed_in("admin")
    _ = admin.send(Server.planning.add_line(planned("7", "*Länsi-Pasila, *Eira")))
    field = Field.all[each(0..Field.all.size)]
    tab = admin.open_tab(field.address())
    for typed in ["Länsi - Pasila", "länsi – pa", "lansi-pasila", "Länsi -"] {
      expect field.offered(tab, typed) == ["Länsi-Pasila"]
    }

    expect field.offered(tab, "Pikku  Huopalahti") == ["Pikku Huopalahti"]
    expect field.offered(tab, "toolo").has("Töölöntori")
    expect field.offered(tab, "Länsi - Eira") == []
    expect tab.is_visible("No stop has that name.") == (field is :board | :another_stop | :trip)
  })
}
