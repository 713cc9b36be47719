// Reports that name several stretches.
import test_tabs { BrowserTab, css, open_tab }
import server/scenarios { wait }
import ../account { signed_in }
import ../main { play }
import ../planning { add_test_lines }
import ../reports { along, blocking, controller, open_problems, reporting_all }
import ../sample
import ../service { line_id, stop_id }

with scenarios, test_tabs

pub fn load_sample() { signed_in("admin").send(Server.sample.load()) }

// The numbers of the lines that the board shows as disrupted.
pub fn disrupted(tab: BrowserTab) -> List<Text> {
  tab.texts(css(".line-header:has(.running) .line-badge"))
}

// A column of the history, counted from 1.
pub fn history_column(number: Int) -> List<Text> {
  signed_in("admin").open_tab("/history").texts(css("tbody td:nth-child({number})"))
}

test "each screen lists a report once, with all of its stretches and lines" {
  play(() => {
    add_test_lines()
    kaisa = controller("kaisa")
    kaisa.send(reporting_all(along(["Kaisaniemi", "Kamppi", "Töölö", "Meilahti"])))
    kaisa.send(blocking("Kamppi", "Töölö", :snow))
    tab = kaisa.open_tab("/")
    for address in ["/", "/control", "/lines/{line_id("2")}", "/stops/{stop_id("Arabia")}"] {
      tab.visit(address)
      expect tab.texts(css(".problem strong")) == ["Public event", "Snow or ice"]
      expect tab.texts(css(".stretches li"))
        == ["Kaisaniemi–Kamppi", "Kamppi–Töölö", "Töölö–Meilahti"]
      expect tab.texts(css(":has(> .stretches) > .line-badges > *")) == ["1", "2", "10"]
    }

    expect open_tab("/stops/{stop_id("Haaga")}").texts(css(".closure h3")) == ["3 stretches"]
  })
}

test "a parade is cleared a part at a time, and the controller is told what stays closed" {
  play(() => {
    load_sample()
    kaisa = controller("kaisa")
    kaisa.send(
      reporting_all(
        along(["Kauppatori", "Senaatintori", "Aleksanterinkatu", "Ylioppilastalo", "Lasipalatsi"])
          + along(["Erottaja", "Ylioppilastalo", "Rautatieasema"])
          + along(["Kolmikulma", "Ylioppilastalo"])
      )
    )

    controller("mikko").send(blocking("Erottaja", "Ylioppilastalo"))
    (tab, board) = (kaisa.open_tab("/control"), open_tab("/", browser: "passenger"))
    tab.click("Clear Public event at Kauppatori–Senaatintori and 6 more")
    tab.click("All of them")
    for name in [
      "Erottaja–Ylioppilastalo", "Kolmikulma–Ylioppilastalo", "Ylioppilastalo–Lasipalatsi",
    ] {
      tab.click(name)
    }

    expect tab.texts(css(".stretch-boxes small"))
      == ["reopens", "stays closed until 1 other report is cleared", "reopens"]
    tab.click("Clear 3 stretches")
    expect tab.is_visible(
      "Cleared 3 stretches. Erottaja–Ylioppilastalo stays closed under other reports."
    )
    wait(2s)
    expect board.is_visible("5 of 8 lines are disrupted")
    expect disrupted(board) == ["1", "2", "3", "4", "6"]
    first = "Ylioppilastalo–Lasipalatsi, Erottaja–Ylioppilastalo, Kolmikulma–Ylioppilastalo"
    expect history_column(1) == [first]

    tab.click("Clear Public event at Kauppatori–Senaatintori and 3 more")
    tab.click("Clear 4 stretches")
    expect tab.is_visible("4 stretches reopen.")
    wait(2s)
    expect disrupted(board) == ["1", "3", "6"] and open_problems().size == 1
    expect history_column(1) == [
      "Kauppatori–Senaatintori, Senaatintori–Aleksanterinkatu, Aleksanterinkatu–Ylioppilastalo, "
        + "Ylioppilastalo–Rautatieasema",
      first,
    ]
  })
}

test "an update that's being typed outlasts another controller's clearing of some stretches" {
  play(() => {
    add_test_lines()
    (kaisa, mikko) = (controller("kaisa"), controller("mikko").open_tab("/control"))
    kaisa.send(reporting_all(along(["Eira", "Erottaja", "Kamppi"])))
    tab = kaisa.open_tab("/control")
    tab.click("Update Public event at Eira–Erottaja and 1 more")
    tab.type("Message to passengers", "Take the metro.")
    wait(2s)
    mikko.click("Clear Public event at Eira–Erottaja and 1 more")
    mikko.click("Erottaja–Kamppi")
    mikko.click("Clear 1 stretch")
    wait(2s)
    tab.click("Save")
    expect open_problems().map(it => (it.stretches, Text(it.details.message)))
      == [(along(["Erottaja", "Kamppi"]), "Take the metro.")]
  })
}
