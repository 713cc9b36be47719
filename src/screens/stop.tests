import test_tabs { BrowserTab, css, open_tab }
import server/scenarios { becomes_true }
import ../helpers/accounts { controller, signed_in }
import ../helpers/networks { add_test_lines }
import ../helpers/reporting { blocking }
import ../helpers/screens { open_stop }
import ../main { play }
import ../planning
import ../sample { planned }

with scenarios, test_tabs

fn rides(tab: BrowserTab, number: Str) -> Text {
  tab.texts(css("[aria-label='Line {number}'] .ride > :not(svg)")).join(" / ")
}

fn verdict(tab: BrowserTab) -> Text { tab.texts(css(".verdict")).join("") }

test "a passenger finds their stop without typing its accents" {
  play(() => {
    add_test_lines()
    tab = open_tab("/")
    tab.type("Find your stop", "to")
    expect tab.texts(css(".stop-option .name")) == ["Töölö"]
    tab.type("Find your stop", "ka")
    expect tab.texts(css(".stop-option .name")) == ["Kaisaniemi", "Kamppi", "Käpylä", "Hakaniemi"]
    tab.type("Find your stop", "sorn")
    tab.press("enter")
    expect tab.texts(css("h1")) == ["Sörnäinen"]
    expect verdict(tab) == "Every tram from here is running normally."
    expect rides(tab, "1")
      == "Towards Eira / All the way, 5 stops / Towards Käpylä / All the way, 2 stops"
  })
}

test "a stop shows how far each line goes each way, and where it starts again" {
  play(() => {
    add_test_lines()
    tab = open_stop("Sörnäinen")
    controller("kaisa").send(blocking("Kamppi", "Kaisaniemi"))
    expect becomes_true(2s, () => verdict(tab) == "Lines 1 and 2 are cut short.")
    expect rides(tab, "1")
      == "Towards Eira / As far as Hakaniemi, 1 stop / Trams run again from Kamppi / "
        + "Towards Käpylä / All the way, 2 stops"
    expect rides(tab, "2")
      == "Towards Arabia / All the way, 1 stop / Towards Töölö / No trams / Trams run again from Kamppi"
    expect tab.texts(css(".strip [aria-current] .name")) == ["Sörnäinen", "Sörnäinen"]
    expect tab.texts(css(".out-of-reach .name"))
      == ["Eira", "Erottaja", "Kamppi", "Kamppi", "Töölö"]
    expect tab.texts(css(".closure h3")) == ["Kamppi–Kaisaniemi"]
    expect not open_stop("Meilahti").is_visible("Kamppi–Kaisaniemi")
  })
}

test "a stop with clear track on both sides loses a line that can't turn beyond it" {
  play(() => {
    add_test_lines()
    controller("kaisa").send(blocking("Kamppi", "Kaisaniemi"))
    tab = open_stop("Hakaniemi")
    expect verdict(tab) == "Line 2 is not calling here. Line 1 is cut short."
    expect tab.texts(css(".reason"))
      == ["Trams have nowhere to turn between here and the blockage at Kaisaniemi–Kamppi."]
    expect rides(tab, "2")
      == "Towards Arabia / No trams / Trams run again from Sörnäinen / "
        + "Towards Töölö / No trams / Trams run again from Kamppi"
  })
}

test "a turning point with no other in reach has no trams" {
  play(() => {
    add_test_lines()
    kaisa = controller("kaisa")
    kaisa.send(blocking("Kamppi", "Kaisaniemi"))
    kaisa.send(blocking("Vallila", "Käpylä"))
    tab = open_stop("Hakaniemi")
    expect verdict(tab) == "No trams call here right now."
    expect tab.texts(css(".reason"))[0]
      == "Trams could turn here, but can't reach another turning point because of the blockages at "
        + "Kamppi–Kaisaniemi and Vallila–Käpylä."
    expect rides(open_stop("Käpylä"), "1")
      == "Towards Eira / No trams / Trams run again from Kamppi"
  })
}

test "on a line that's in three pieces, a passenger is sent to the nearest" {
  play(() => {
    admin = signed_in("admin")
    _ = admin.send(Server.planning.add_line(planned("5", "*A, *B, *C, *D, *E, *F")))
    admin.send(blocking("B", "C"))
    admin.send(blocking("D", "E"))
    expect rides(open_stop("A"), "5") == "Towards F / As far as B, 1 stop / Trams run again from C"
    expect rides(open_stop("F"), "5") == "Towards A / As far as E, 1 stop / Trams run again from D"
  })
}

test "a trip is worked out again when the track closes" {
  play(() => {
    add_test_lines()
    tab = open_stop("Vallila")
    tab.type("Where are you going?", "haaga")
    tab.press("enter")
    expect tab.is_visible("To Haaga, with 2 changes")
    expect tab.texts(css(".trip .line-badge")) == ["1", "2", "10"]

    kaisa = controller("kaisa")
    kaisa.send(blocking("Kamppi", "Kaisaniemi"))
    expect becomes_true(2s, () => tab.is_visible("No trams can take you to Haaga right now"))

    tab.type("Where are you going?", "arabia")
    tab.press("enter")
    tab.reload()
    expect tab.texts(css(".trip :is(h2, strong, small)")) == [
      "To Arabia, with 1 change", "Vallila to Sörnäinen", "1 stop, on a tram to Hakaniemi",
      "Sörnäinen to Arabia", "1 stop, on a tram to Arabia",
    ]
  })
}

test "an address that isn't a stop's says so" {
  play(() => {
    expect open_tab("/stops/nowhere").is_visible("No line calls at that stop.")
  })
}

test "a visitor's search field stays inside the margin on a phone" {
  play(() => {
    add_test_lines()
    tab = open_stop("Kamppi")
    tab.resize(390, 800)
    (field, below) = (tab.bounding_box("Another stop"), tab.bounding_box(css(".verdict")))
    expect field.x + field.width <= below.x + below.width
  })
}
