import calls { Edit }
import test_tabs { BrowserTab, css, open_tab }
import server/scenarios { anonymous, becomes_true, wait }
import ../../share/problems { Details }
import ../helpers/accounts { controller, invited, joined, signed_in }
import ../helpers/networks { add_test_lines, deleting, rerouting }
import ../helpers/reporting { blocking }
import ../helpers/running { line_id, open_problems }
import ../helpers/screens { drawing }
import ../main { play }
import ../reports
import ../service

with scenarios, test_tabs

fn summary(tab: BrowserTab) -> Text { copy tab.texts(css("main > header p"))[0] }

test "a controller clicks a stretch, sees what closing it would do, and reports it" {
  play(() => {
    add_test_lines()
    tab = controller("kaisa").open_tab("/")
    tab.click("Control")
    expect tab.is_visible("All track is clear.")
    tab.click("Report Kamppi–Kaisaniemi on line 1")
    expect tab.texts(css(".impact span:not(.line-badge)")) == [
      "Runs only Eira–Kamppi and Hakaniemi–Käpylä",
      "Runs only Arabia–Sörnäinen and Kamppi–Töölö",
    ]
    expect tab.is_visible("No trams would be left at Kaisaniemi.")

    tab.type("Cause", "collision")
    tab.type("Message to passengers", "Take the metro.")
    tab.click("30 min")
    tab.click("Close the stretch")
    expect summary(tab) == "1 open report · 1 closed stretch · 1 stop without trams"
    expect tab.is_visible("Reported by kaisa") and drawing(tab, "1") == "T=o=Tx.-T=o=o=T"
    expect open_tab("/", browser: "passenger").texts(css(".problem > *"))
      == ["Collision", "Take the metro.", "Since 9:00 AM · Expected to clear by 9:30 AM"]

    // Nothing is carried over to the next report.
    tab.click("Report Eira–Erottaja on line 1")
    expect tab.value("Message to passengers") == "" and tab.value("Expected to clear by") == ""
  })
}

test "the preview follows another closure that comes in meanwhile, and is what passengers get" {
  play(() => {
    add_test_lines()
    tab = controller("kaisa").open_tab("/control")
    tab.click("Report Kamppi–Kaisaniemi on line 1")
    controller("mikko").send(blocking("Käpylä", "Vallila"))

    // Hakaniemi is now left with no other turning point. Vallila and Käpylä have no trams already.
    expect becomes_true(2s, () => {
      tab.is_visible("No trams would be left at Kaisaniemi and Hakaniemi.")
    })

    previewed = tab.texts(css(".impact span:not(.line-badge)"))
    expect previewed == ["Runs only Eira–Kamppi", "Runs only Arabia–Sörnäinen and Kamppi–Töölö"]

    wait(1s)
    tab.click("Close the stretch")
    passenger = open_tab("/", browser: "passenger")
    expect passenger.texts(css("p.running")) == previewed
    expect passenger.texts(css(".stranded a")) == ["Kaisaniemi", "Hakaniemi", "Vallila", "Käpylä"]
  })
}

test "a stretch can be chosen from lists, and mistakes are explained" {
  play(() => {
    add_test_lines()
    kaisa = controller("kaisa")
    kaisa.send(blocking("Kamppi", "Kaisaniemi"))
    tab = kaisa.open_tab("/control")
    tab.click("Report a blockage")
    tab.click("Close the stretch")
    expect tab.is_visible("Choose the stretch that's blocked.")

    tab.type("Line", "10 Töölö–Haaga")
    tab.type("Stretch", "Meilahti–Haaga")
    expect tab.is_visible("No trams would be left at Meilahti and Haaga.")
    tab.type("Expected to clear by", "2027-03-01T08:00")
    tab.click("Close the stretch")
    expect tab.is_visible("That time has already passed. Choose a later one, or leave it empty.")
    tab.type("Expected to clear by", "")
    tab.click("Close the stretch")
    expect summary(tab) == "2 open reports · 2 closed stretches · 3 stops without trams"
  })
}

test "a stretch that leaves the chosen line while the dialog is open has to be chosen again" {
  play(() => {
    add_test_lines()
    tab = controller("kaisa").open_tab("/control")
    tab.click("Report Kamppi–Kaisaniemi on line 1")
    _ = signed_in("admin").send(rerouting("1", "*Eira, *Kamppi, Rautatieasema, *Kaisaniemi"))
    wait(2s)
    tab.click("Close the stretch")
    expect open_problems() == [] and tab.is_visible("Choose the stretch that's blocked.")
  })
}

test "however the chosen line changes, just the stretch that's shown is closed, and on that line" {
  play(() => {
    add_test_lines()
    (tab, id) = (controller("kaisa").open_tab("/control"), line_id("1"))
    tab.click("Report Kamppi–Kaisaniemi on line 1")
    (route, is_on_line): (Str?, Bool) = each(
      ("*Kamppi, *Kaisaniemi", true),
      ("*Kaisaniemi, Kamppi, *Eira", true),
      ("*Eira, *Kamppi", false),
      ("*Kamppi, Eira, *Kaisaniemi", false),
      (none, false),
    )

    admin = signed_in("admin")
    if route is some(stops) {
      _ = admin.send(rerouting("1", stops))
    } else {
      admin.send(deleting("1"))
    }

    wait(2s)
    expect (tab.value("Stretch") != "") == is_on_line
    expect tab.is_visible("With this stretch closed") == is_on_line

    tab.click("Close the stretch")
    network = anonymous().send(Server.service.current())
    expect network.problems.size == if is_on_line { 1 } else { 0 }
    for problem in network.problems {
      expect network.lines_over(problem.stretches).any(line => line.id == id)
    }
  })
}

test "two controllers report the same stretch, and each is told what clearing does" {
  play(() => {
    add_test_lines()
    (kaisa, mikko) = (controller("kaisa"), controller("mikko").open_tab("/control"))
    kaisa.send(blocking("Kamppi", "Kaisaniemi", :collision))
    wait(2s)
    mikko.click("Report Kaisaniemi–Kamppi on line 2")
    expect mikko.has_text(css(".impact"), "This stretch already has 1 report.")
    mikko.click("Close the stretch")
    expect summary(mikko) == "2 open reports · 1 closed stretch · 1 stop without trams"

    tab = kaisa.open_tab("/control")
    tab.click("Clear Collision at Kamppi–Kaisaniemi")
    expect tab.is_visible("The stretch stays closed until 1 other report is cleared.")
    tab.click("Clear it")
    expect tab.is_visible("Kamppi–Kaisaniemi stays closed until 1 other report is cleared.")
    expect drawing(tab, "1") == "T=o=Tx.-T=o=o=T"

    wait(2s)
    mikko.click("Clear Parked car at Kaisaniemi–Kamppi")
    expect mikko.is_visible("The stretch reopens.")
    mikko.click("Clear it")
    expect mikko.is_visible("Kaisaniemi–Kamppi reopens.")
    expect becomes_true(2s, () => drawing(tab, "1") == "T=o=T=o=T=o=o=T")
  })
}

test "a report that comes in during a clear keeps the stretch closed, and the controller is told" {
  play(() => {
    add_test_lines()
    (kaisa, mikko) = (controller("kaisa"), controller("mikko"))
    kaisa.send(blocking("Kamppi", "Kaisaniemi"))
    tab = kaisa.open_tab("/control")
    tab.click("Clear Parked car at Kamppi–Kaisaniemi")
    tab.set_network(:late_request(2s))
    tab.click("Clear it")
    mikko.send(blocking("Kamppi", "Kaisaniemi", :snow))
    expect becomes_true(10s, () => {
      tab.is_visible("Kamppi–Kaisaniemi stays closed until 1 other report is cleared.")
    })
  })
}

test "a report is made once, whatever the network does" {
  play(() => {
    add_test_lines()
    tab = controller("kaisa").open_tab("/control")
    tab.click("Report Eira–Erottaja on line 1")
    tab.set_network(each(:lost_request(1), :lost_reply(1), :repeat(5s)))
    tab.click("Close the stretch")
    wait(45s)
    expect open_problems().size == 1 and not tab.is_visible("Close the stretch")
  })
}

test "an update keeps what another controller has changed meanwhile" {
  play(() => {
    add_test_lines()
    (kaisa, mikko) = (controller("kaisa"), controller("mikko"))
    kaisa.send(blocking("Kamppi", "Kaisaniemi"))
    tab = kaisa.open_tab("/control")
    tab.click("Update Parked car at Kamppi–Kaisaniemi")
    tab.type("Message to passengers", "Take the metro.")
    seen = open_problems()[0]
    _ = mikko.send(Server.reports.update(seen.id, Edit.of(seen.details, Details { cause: :snow })))
    wait(2s)

    // The first press only points out the other change.
    tab.click("Save")
    tab.click("Save")
    expect open_problems()[0].details == Details { cause: :snow, message: "Take the metro." }
  })
}

test "a planner may only look at the desk, and a passenger is turned away" {
  play(() => {
    add_test_lines()
    controller("kaisa").send(blocking("Kamppi", "Kaisaniemi"))
    planner = invited("pia", :planner).0.open_tab("/control")
    expect planner.is_visible("Reported by kaisa") and planner.count(css("main button")) == 0

    passenger = joined("ann").open_tab("/control")
    expect passenger.is_visible("Only controllers and planners can see the reports.")
    expect not passenger.is_visible("Control")
    expect open_tab("/control", browser: "visitor").is_visible("Create an account")
  })
}
