// Reports that name several stretches.
import calls { Seen }
import test_tabs { BrowserTab, css, open_tab }
import server/scenarios { wait }
import ../../share/problems { Cause }
import ../helpers/accounts { controller, signed_in }
import ../helpers/networks { add_test_lines, load_sample, rerouting }
import ../helpers/reporting { along, blocking, reporting_all }
import ../helpers/running { line_id, open_problems, stop_id }
import ../helpers/screens { disrupted, history_column }
import ../main { play }
import ../reports

with scenarios, test_tabs

test "each screen lists a report once, with all of its stretches and lines" {
  play(() => {
    add_test_lines()
    kaisa = controller("kaisa")
    kaisa.send(reporting_all(along(["Kaisaniemi", "Kamppi", "Töölö", "Meilahti"])))
    kaisa.send(blocking("Kamppi", "Töölö", :snow))
    tab = kaisa.open_tab("/")
    for address in ["/", "/control", "/lines/{line_id("2")}", "/stops/{stop_id("Arabia")}"] {
      tab.visit(address)
      expect tab.texts(css(".problem strong")) == ["Public event", "Snow or ice"]
      expect tab.texts(css(".stretches li"))
        == ["Kaisaniemi–Kamppi", "Kamppi–Töölö", "Töölö–Meilahti"]
      expect tab.texts(css(":has(> .stretches) > .line-badges > *")) == ["1", "2", "10"]
    }

    expect open_tab("/stops/{stop_id("Haaga")}").texts(css(".closure h3"))
      == ["Kaisaniemi–Kamppi and 2 more"]
  })
}

fn chosen(tab: BrowserTab) -> List<Text> { tab.texts(css(".chosen span")) }

test "a parade is chosen between two stops and at a stop, and does what its preview said" {
  play(() => {
    load_sample()
    tab = controller("kaisa").open_tab("/control")
    tab.click("Report a blockage")
    tab.click("All between two stops")
    tab.type("Line", "2 Olympiaterminaali–Pasilan asema")
    (from, to) = each(("Kauppatori", "Ylioppilastalo"), ("Ylioppilastalo", "Kauppatori"))
    tab.type("From", from)
    tab.type("To", to)
    tab.click("All at one stop")
    tab.type("Stop", "Ylioppilastalo")
    expect chosen(tab).sorted() == [
      "Aleksanterinkatu–Ylioppilastalo", "Erottaja–Ylioppilastalo", "Kauppatori–Senaatintori",
      "Kolmikulma–Ylioppilastalo", "Senaatintori–Aleksanterinkatu", "Ylioppilastalo–Lasipalatsi",
      "Ylioppilastalo–Rautatieasema",
    ]

    expect tab.is_visible("6 of 8 lines would be disrupted.")
    previewed = tab.texts(css(".impact span:not(.line-badge)"))
    first_and_more: Text = "{chosen(tab)[0]} and 6 more"
    tab.click("Close 7 stretches")

    board = open_tab("/", browser: "passenger")
    expect board.texts(css(".closure h3")) == [first_and_more]
    expect board.count(css(".problem")) == 1
    expect board.is_visible("6 of 8 lines are disrupted")
      and board.is_visible("No trams at 9 stops")
    expect disrupted(board) == ["1", "2", "3", "4", "6", "10"]
    expect board.texts(css("p.running")) == previewed
    expect previewed[1] == "Runs only Olympiaterminaali–Kauppatori and Lasipalatsi–Pasilan asema"
    expect previewed[5] == "Runs only Kirurgi–Kolmikulma and Lasipalatsi–Pikku Huopalahti"
  })
}

test "any chosen stretch can be dropped, however often and in whichever direction it was chosen" {
  play(() => {
    add_test_lines()
    tab = controller("kaisa").open_tab("/control")
    tab.click("Report Kaisaniemi–Kamppi on line 2")
    tab.click("All at one stop")
    tab.type("Stop", "Kamppi")
    expect chosen(tab) == ["Erottaja–Kamppi", "Kamppi–Kaisaniemi", "Kamppi–Töölö"]
    tab.click("Drop Kamppi–Kaisaniemi")
    tab.type("Stop", "Haaga")
    tab.click("Close 3 stretches")
    expect open_problems().map(it => it.stretches)
      == [along(["Erottaja", "Kamppi", "Töölö"]) + along(["Meilahti", "Haaga"])]
  })
}

test "nothing is reported while one of the chosen stretches has left its line" {
  play(() => {
    add_test_lines()
    tab = controller("kaisa").open_tab("/control")
    tab.click("Report Kamppi–Kaisaniemi on line 1")
    tab.click("A stretch")
    tab.type("Stretch", "Eira–Erottaja")
    _ = signed_in("admin").send(rerouting("1", "*Eira, Erottaja, *Kamppi, Simonkatu, *Kaisaniemi"))
    wait(2s)
    tab.click("Close the stretch")
    expect open_problems() == []
    expect tab.is_visible("Kamppi–Kaisaniemi has left its line. Drop it, or choose it again.")

    tab.click("A stretch")
    tab.type("Line", "2 Arabia–Töölö")
    tab.type("Stretch", "Kaisaniemi–Kamppi")
    tab.click("Close 2 stretches")
    expect open_problems().map(it => it.stretches.size) == [2]
  })
}

test "a parade is cleared a part at a time, and the controller is told what stays closed" {
  play(() => {
    load_sample()
    kaisa = controller("kaisa")
    kaisa.send(
      reporting_all(
        along(["Kauppatori", "Senaatintori", "Aleksanterinkatu", "Ylioppilastalo", "Lasipalatsi"])
          + along(["Erottaja", "Ylioppilastalo", "Rautatieasema"])
          + along(["Kolmikulma", "Ylioppilastalo"])
      )
    )

    controller("mikko").send(blocking("Erottaja", "Ylioppilastalo"))
    (tab, board) = (kaisa.open_tab("/control"), open_tab("/", browser: "passenger"))
    tab.click("Clear Public event at Kauppatori–Senaatintori and 6 more")
    tab.click("All of them")
    for name in [
      "Erottaja–Ylioppilastalo", "Kolmikulma–Ylioppilastalo", "Ylioppilastalo–Lasipalatsi",
    ] {
      tab.click(name)
    }

    expect tab.texts(css(".stretch-boxes small"))
      == ["reopens", "stays closed until 1 other report is cleared", "reopens"]
    tab.click("Clear 3 stretches")
    expect tab.is_visible(
      "Cleared 3 stretches. Erottaja–Ylioppilastalo stays closed under other reports."
    )
    wait(2s)
    expect board.is_visible("5 of 8 lines are disrupted")
    expect disrupted(board) == ["1", "2", "3", "4", "6"]
    first = "Ylioppilastalo–Lasipalatsi, Erottaja–Ylioppilastalo, Kolmikulma–Ylioppilastalo"
    expect history_column(1) == [first]

    tab.click("Clear Public event at Kauppatori–Senaatintori and 3 more")
    tab.click("Clear 4 stretches")
    expect tab.is_visible("4 stretches reopen.")
    wait(2s)
    expect disrupted(board) == ["1", "3", "6"] and open_problems().size == 1
    expect history_column(1) == [
      "Kauppatori–Senaatintori, Senaatintori–Aleksanterinkatu, Aleksanterinkatu–Ylioppilastalo, "
        + "Ylioppilastalo–Rautatieasema",
      first,
    ]
  })
}

test "an update that's being typed outlasts another controller's clearing of some stretches" {
  play(() => {
    add_test_lines()
    (kaisa, mikko) = (controller("kaisa"), controller("mikko").open_tab("/control"))
    kaisa.send(reporting_all(along(["Eira", "Erottaja", "Kamppi"])))
    tab = kaisa.open_tab("/control")
    tab.click("Update Public event at Eira–Erottaja and 1 more")
    tab.type("Message to passengers", "Take the metro.")
    wait(2s)
    mikko.click("Clear Public event at Eira–Erottaja and 1 more")
    mikko.click("Erottaja–Kamppi")
    mikko.click("Clear 1 stretch")
    wait(2s)
    tab.click("Save")
    expect open_problems().map(it => (it.stretches, Text(it.details.message)))
      == [(along(["Erottaja", "Kamppi"]), "Take the metro.")]
  })
}

test "a report is named by its first stretch in its dialogs, which count each stretch's others" {
  play(() => {
    load_sample()
    kaisa = controller("kaisa")
    kaisa.send(reporting_all(along(["Hakaniemi", "Haapaniemi", "Käenkuja", "Sörnäinen"])))
    for cause in [Cause.parked_car, :snow] {
      kaisa.send(blocking("Hakaniemi", "Haapaniemi", cause))
    }

    kaisa.send(blocking("Käenkuja", "Sörnäinen", :snow))
    tab = kaisa.open_tab("/control")
    expect tab.texts(css(".closure h3"))[0] == "Hakaniemi to Sörnäinen"
    tab.click("Update Public event at Hakaniemi–Haapaniemi and 2 more")
    expect tab.texts(css("dialog h2")) == ["Hakaniemi–Haapaniemi and 2 more"]
    tab.click("Cancel")

    tab.click("Clear Public event at Hakaniemi–Haapaniemi and 2 more")
    expect tab.texts(css(".stretch-boxes small")) == [
      "stays closed until 2 other reports are cleared",
      "reopens",
      "stays closed until 1 other report is cleared",
    ]

    tab.click("Clear 3 stretches")
    expect tab.is_visible(
      "Cleared 3 stretches. Hakaniemi–Haapaniemi and Käenkuja–Sörnäinen stay closed under other reports."
    )
  })
}

test "the dialog for several stretches stays when a colleague clears all but one" {
  play(() => {
    load_sample()
    (kaisa, mikko) = (controller("kaisa"), controller("mikko"))
    kaisa.send(reporting_all(along(["Hakaniemi", "Haapaniemi", "Käenkuja"])))
    tab = kaisa.open_tab("/control")
    tab.click("Clear Public event at Hakaniemi–Haapaniemi and 1 more")
    _ = mikko.send(
      Server.reports.clear(Seen.of(open_problems()[0]), along(["Hakaniemi", "Haapaniemi"]))
    )
    wait(5s)
    expect tab.texts(css("dialog :is(h2, .row label)"))
      == ["Clear stretches", "Haapaniemi–Käenkuja"]

    tab.click("Clear 1 stretch")
    expect tab.screen().contains("this has changed") and open_problems().size == 1
    tab.click("Clear 1 stretch")
    expect tab.is_visible("Haapaniemi–Käenkuja reopens.") and open_problems() == []
  })
}
