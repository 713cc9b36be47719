import test_tabs { BrowserTab, css, open_tab }
import server/scenarios { anonymous, becomes_true, wait }
import ../helpers/accounts { controller, joined, signed_in }
import ../helpers/networks { rerouting }
import ../helpers/reporting { blocking, clearing }
import ../helpers/running { line_id, open_problems, stop_id, what_runs }
import ../main { play }
import ../planning
import ../sample { planned }
import ../service

with scenarios, test_tabs

// Line 2 skips Erottaja.
fn add_skipping_lines() {
  admin = signed_in("admin")
  _ = admin.send(Server.planning.add_line(planned("1", "*Eira, Erottaja, Kamppi, *Töölö")))
  _ = admin.send(Server.planning.add_line(planned("2", "*Töölö, Kamppi, *Eira")))
}

fn warning(lines: Str, stretches: Str) -> Text {
  "{lines} may use the same rails, on {stretches}. If it's the same track, report that too."
}

fn in_dialog(tab: BrowserTab) -> List<Text> { tab.texts(css("dialog .shared-rails p")) }

fn on_desk(tab: BrowserTab) -> List<Text> { tab.texts(css(".closure .shared-rails p")) }

test "a controller is warned of a line that skips a stop, just until it's reported too" {
  play(() => {
    add_skipping_lines()
    kaisa = controller("kaisa")
    tab = kaisa.open_tab("/control")
    of_line_2: List<Text> = [warning("Line 2", "Kamppi–Eira")]
    tab.click("Report Eira–Erottaja on line 1")
    expect in_dialog(tab) == of_line_2
    tab.click("Close the stretch")
    expect what_runs() == ["2 Töölö–Eira"] and on_desk(tab) == of_line_2

    tab.click("Report Kamppi–Eira on line 2")
    expect in_dialog(tab) == []
    tab.click("Close the stretch")
    expect what_runs() == [] and on_desk(tab) == []

    _ = kaisa.send(clearing(open_problems()[1]))
    expect becomes_true(2s, () => on_desk(tab) == of_line_2)
  })
}

test "the dialog names each stretch of the longer route, and every line on it" {
  play(() => {
    add_skipping_lines()
    tab = controller("kaisa").open_tab("/control")
    tab.click("Report Kamppi–Eira on line 2")
    expect in_dialog(tab) == [warning("Line 1", "Eira–Erottaja and Erottaja–Kamppi")]
    tab.type("Stretch", "Töölö–Kamppi")
    expect in_dialog(tab) == []

    _ = signed_in("admin").send(Server.planning.add_line(planned("3", "*Kamppi, Erottaja, *Eira")))
    wait(2s)
    tab.type("Stretch", "Kamppi–Eira")
    expect in_dialog(tab) == [warning("Lines 1 and 3", "Eira–Erottaja and Erottaja–Kamppi")]
  })
}

test "the dialog counts every chosen stretch as blocked, and warns of each route once" {
  play(() => {
    add_skipping_lines()
    tab = controller("kaisa").open_tab("/control")
    tab.click("Report Eira–Erottaja on line 1")
    tab.click("A stretch")
    tab.type("Stretch", "Erottaja–Kamppi")
    expect in_dialog(tab) == [warning("Line 2", "Kamppi–Eira")]
    tab.click("A stretch")
    tab.type("Line", "2 Töölö–Eira")
    tab.type("Stretch", "Kamppi–Eira")
    expect in_dialog(tab) == []
    tab.click("Drop Kamppi–Eira")
    expect in_dialog(tab) == [warning("Line 2", "Kamppi–Eira")]
    tab.click("Close 2 stretches")
    expect on_desk(tab) == [warning("Line 2", "Kamppi–Eira")]
  })
}

test "a report's warning goes by what's blocked now, and an announcement's by its forecast" {
  play(() => {
    add_skipping_lines()
    tab = controller("kaisa").open_tab("/control")
    of_line_2: List<Text> = [warning("Line 2", "Kamppi–Eira")]
    of_line_1: List<Text> = [warning("Line 1", "Eira–Erottaja and Erottaja–Kamppi")]
    tab.click("Report Eira–Erottaja on line 1")
    expect in_dialog(tab) == of_line_2
    tab.click("A stretch")
    tab.type("Line", "2 Töölö–Eira")
    tab.type("Stretch", "Kamppi–Eira")
    expect in_dialog(tab) == []
    tab.click("Drop Kamppi–Eira")
    tab.type("Expected to clear by", "2027-03-01T10:00")
    tab.click("Close the stretch")

    tab.click("Report Kamppi–Eira on line 2")
    expect in_dialog(tab) == []
    tab.type("Starts", "2027-03-06T08:00")
    expect in_dialog(tab) == of_line_1
    tab.click("Announce the closure")
    expect on_desk(tab) == of_line_2 + of_line_1
    expect tab.texts(css(".coming .shared-rails p")) == of_line_1

    // Once the report is overdue, the forecast counts it.
    tab.hide()
    wait(1h)
    tab.show()
    expect becomes_true(5s, () => on_desk(tab) == of_line_2)
  })
}

test "a report's warning follows the lines as they're changed, up to three stops between" {
  play(() => {
    add_skipping_lines()
    (admin, tab) = (signed_in("admin"), controller("kaisa").open_tab("/control"))
    admin.send(blocking("Kamppi", "Töölö"))
    _ = admin.send(Server.planning.add_line(planned("3", "*Kamppi, A, B, C, D, *Töölö")))
    wait(2s)
    expect tab.is_visible("Report C–D on line 3") and on_desk(tab) == []
    expect what_runs() == ["3 Kamppi–Töölö"]

    _ = admin.send(rerouting("3", "*Kamppi, A, B, C, *Töölö"))
    wait(2s)
    expect on_desk(tab) == [warning("Line 3", "Kamppi–A, A–B, B–C, and C–Töölö")]
    expect what_runs() == ["3 Kamppi–Töölö"]
  })
}

test "passengers aren't shown the warning" {
  play(() => {
    add_skipping_lines()
    controller("kaisa").send(blocking("Eira", "Erottaja"))
    for tab in [open_tab("/", browser: "visitor"), joined("ann").open_tab("/")] {
      for address in ["/", "/lines/{line_id("1")}", "/stops/{stop_id("Eira")}"] {
        tab.visit(address)
        expect tab.screen().contains("Parked car") and not tab.screen().contains("same rails")
      }
    }
  })
}

test "no stretch of the sample has a warning" {
  set_time_limit(2m)
  play(() => {
    admin = signed_in("admin")
    admin.send(Server.sample.load())
    (network, tab) = (anonymous().send(Server.service.current()), admin.open_tab("/control"))
    tab.click("Report a blockage")
    for line in network.lines {
      tab.type("Line", "{line.number} {network.section_name(line, line.whole())}")
      for stretch in line.stretches() {
        tab.type("Stretch", network.stretch_name(stretch))
        expect tab.is_visible("With this stretch closed") and in_dialog(tab) == []
      }
    }
  })
}
