import test_tabs { BrowserTab, css }
import server/scenarios { wait }
import ../helpers/accounts { controller, invited, signed_in }
import ../helpers/editor { add_stops, edit_line, listed_stops, move_stop }
import ../helpers/networks { add_test_lines, rerouting, saved_plan }
import ../helpers/reporting { blocking }
import ../helpers/running { line_id, what_runs }
import ../main { play }
import ../planning
import ../sample { planned }

with scenarios, test_tabs

test "a planner lists a new line's stops and marks its turning points" {
  play(() => {
    add_test_lines()
    tab = invited("pia", :planner).0.open_tab("/planning")
    tab.click("Add a line")
    tab.type("Number", "7")
    tab.click("teal")
    tab.type("Next stop", "Kamp")
    tab.press("down")
    tab.press("enter")
    tab.type("Next stop", "töölö, Pasila,  Ilmala")
    tab.press("enter")
    expect listed_stops(tab) == ["Kamppi", "Töölö", "Pasila", "Ilmala"]
    expect tab.texts(css(".planned-stop small"))
      == ["Lines 1, 2", "Lines 2, 10", "New stop", "Trams have to turn at the end of the line"]

    add_stops(tab, "PASILA")
    expect tab.is_visible("PASILA is already on this line.")
    tab.type("Next stop", "")

    tab.click("Save the line")
    expect tab.is_visible("The line ends at Ilmala, so mark that as a turning point.")
    tab.click("Trams can turn at Ilmala")
    tab.click("Save the line")
    expect tab.address() == "/planning"
    expect saved_plan("7") == planned("7", "*Kamppi, Töölö, Pasila, *Ilmala", :teal)
  })
}

test "a name that's typed with another kind of hyphen is listed as the stop that's known" {
  play(() => {
    admin = signed_in("admin")
    _ = admin.send(Server.planning.add_line(planned("4", "*Itä-Pasila, *Eira")))
    tab = admin.open_tab("/planning/new")
    add_stops(tab, "Itä – Pasila")
    expect tab.texts(css(".planned-stop > div > *")) == ["Itä-Pasila", "Line 4"]
    add_stops(tab, "Itä−Pasila")
    expect tab.is_visible("Itä-Pasila is already on this line.")
  })
}

test "a planner moves one stop and removes another" {
  play(() => {
    add_test_lines()
    tab = edit_line("2")
    tab.click("Remove Hakaniemi")
    tab.click("Trams can turn at Kamppi")
    move_stop(tab, "Sörnäinen", "down")
    tab.click("Save the line")
    expect saved_plan("2") == planned("2", "*Arabia, Kaisaniemi, *Sörnäinen, Kamppi, *Töölö")
  })
}

test "a new turning point brings back service at once" {
  play(() => {
    add_test_lines()
    controller("kaisa").send(blocking("Meilahti", "Haaga"))
    tab = edit_line("10")
    tab.click("Trams can turn at Meilahti")
    tab.click("Save the line")
    expect what_runs().last() == "10 Töölö–Meilahti"
  })
}

test "a blockage that's reported while the editor is open stops the stretch from being removed" {
  play(() => {
    add_test_lines()
    tab = edit_line("10")
    tab.click("Remove Meilahti")
    controller("kaisa").send(blocking("Meilahti", "Haaga"))
    tab.click("Save the line")
    expect tab.is_visible(
      "Meilahti–Haaga is blocked, so it has to stay on the line until that's cleared."
    )
    expect saved_plan("10").stops.size == 3
  })
}

test "two planners' changes to a line are both kept" {
  play(() => {
    add_test_lines()
    tab = edit_line("10")
    tab.click("Trams can turn at Meilahti")
    _ = signed_in("admin").send(rerouting("10", "*Töölö, Meilahti, Ruskeasuo, *Haaga"))
    wait(2s)

    // The first press only points out the other change.
    tab.click("Save the line")
    tab.click("Save the line")
    expect saved_plan("10") == planned("10", "*Töölö, *Meilahti, Ruskeasuo, *Haaga")
  })
}

test "a line isn't saved without the stops that were typed and not yet added" {
  play(() => {
    add_test_lines()
    tab = edit_line("10")
    tab.type("Next stop", "Pasila, Ilmala")
    tab.click("Save the line")
    expect tab.is_visible("“Pasila, Ilmala” isn't on the line yet. Add it, or clear the field.")
    expect tab.value("Next stop") == "Pasila, Ilmala"
  })
}

test "a new line's stops are still there after a reload" {
  play(() => {
    tab = invited("pia", :planner).0.open_tab("/planning/new")
    add_stops(tab, "Pasila, Ilmala")
    wait(2s)
    tab.reload()
    expect listed_stops(tab) == ["Pasila", "Ilmala"]
  })
}

fn work_in(tab: BrowserTab) -> (Text, Bool, List<Text>, Int) {
  (
    tab.value("Number"),
    tab.is_checked("teal"),
    listed_stops(tab),
    tab.count(css(".planned-stop.turn")),
  )
}

type Interruption = reload | another_screen | early_save

test "in either editor, a planner's work is kept until they save it or cancel" {
  play(() => {
    add_test_lines()
    address: Text = each("/planning/new", "/planning/lines/{line_id("10")}")
    tab = signed_in("admin").open_tab(address)
    untouched = work_in(tab)
    tab.type("Number", "7")
    tab.click("teal")
    add_stops(tab, "Eira, Pasila, Ilmala")
    tab.click("Remove Pasila")
    tab.click("Trams can turn at Ilmala")
    work = work_in(tab)
    for interruption in Interruption.all {
      wait(2s)
      match interruption {
        :reload => tab.reload()
        :another_screen => {
          tab.click("Service")
          tab.back()
        }
        :early_save => {
          tab.type("Next stop", "Kumpula")
          tab.click("Save the line")
          expect tab.value("Next stop") == "Kumpula"
          tab.type("Next stop", "")
          tab.press("escape")  // The suggestions would cover the buttons.
        }
      }

      expect tab.address() == address and work_in(tab) == work
    }

    is_saved = each(true, false)
    tab.click(if is_saved { "Save the line" } else { "Cancel" })
    expect what_runs().any(it => it.starts_with("7 ") and it.ends_with("–Ilmala")) == is_saved
    tab.visit(address)
    expect work_in(tab) == if is_saved and address != "/planning/new" { work } else { untouched }
  })
}

test "a planner deletes a line" {
  play(() => {
    add_test_lines()
    tab = edit_line("10")
    tab.click("Delete")
    tab.click("Delete it")
    expect tab.texts(css(".list .line-badge")) == ["1", "2"]
  })
}
