// Announced closures, on the passengers' screens and on the desk.
import test_tabs { BrowserTab, css, open_tab }
import server/scenarios { becomes_true, wait }
import ../../share/problems { too_late_to_cancel }
import ../helpers/accounts { controller, invited, signed_in }
import ../helpers/clock { on, wait_until }
import ../helpers/networks { load_sample }
import ../helpers/reporting { announce_works, announcing, blocking }
import ../helpers/running { coming, line_id, open_problems, stop_id }
import ../helpers/screens { drawing, history_column }
import ../main { play }

with scenarios, test_tabs

fn coming_up(tab: BrowserTab) -> List<Text> { tab.texts(css(".coming-up :is(h3, .stretches li)")) }

const the_works: List<Text> = [
  "Hakaniemi to Sörnäinen",
  "Hakaniemi–Haapaniemi",
  "Haapaniemi–Käenkuja",
  "Käenkuja–Sörnäinen",
]

test "an announced closure is listed on the board, and on its lines and all of their stops" {
  play(() => {
    announce_works()
    tab = open_tab("/")
    expect tab.is_visible("All trams are running normally") and not tab.is_visible("Blocked track")
    for address in ["/", "/lines/{line_id("6")}", "/stops/{stop_id("Arabia")}"] {
      tab.visit(address)
      expect coming_up(tab) == the_works and tab.texts(css(".coming-up .line-badge")) == ["6"]
      expect tab.texts(css(".problem > *")) == [
        "Street works",
        "From Sat, Mar 6, 2027, 8:00 AM · Expected to clear by Mar 6, 2027, 6:00 PM",
      ]

      expect not tab.received_text().contains("kaisa")
    }

    for address in ["/lines/{line_id("8")}", "/stops/{stop_id("Kirurgi")}"] {
      tab.visit(address)
      expect not tab.is_visible("Coming up")
    }

    admin = signed_in("admin")
    admin.send(announcing(["Eira", "Viiskulma"], on(:sunday, "08:00")))
    admin.send(announcing(["Kuusitie", "Ruskeasuo"], on(:friday, "08:00")))
    tab.visit("/")
    expect tab.texts(css(".coming-up h3"))
      == ["Kuusitie–Ruskeasuo", "Hakaniemi to Sörnäinen", "Eira–Viiskulma"]
  })
}

test "a page that's left open follows a closure's start within five seconds" {
  play(() => {
    announce_works()
    wait_until(on(:saturday, "07:59") + each(0s, 700ms, 1400ms))
    tab = open_tab("/lines/{line_id("6")}")
    wait_until(on(:saturday, "08:00") - 100ms)
    expect tab.is_visible("Runs from end to end") and coming_up(tab) == the_works

    wait_until(on(:saturday, "08:00") + 5s)
    expect tab.is_visible("Runs only Hietalahti–Hakaniemi and Sörnäinen–Arabia")
    expect tab.is_visible("Since 8:00 AM · Expected to clear by 6:00 PM")
      and not tab.is_visible("Coming up")

    tab.hide()
    wait_until(on(:saturday, "18:30"))
    tab.show()
    expect becomes_true(20s, () => tab.is_visible("Since 8:00 AM · Taking longer than expected"))
    expect tab.is_visible("Runs only Hietalahti–Hakaniemi and Sörnäinen–Arabia")
  })
}

const works_name = "Street works at Hakaniemi–Haapaniemi and 2 more"

test "a controller announces a closure, with a preview that goes by the forecast for its start" {
  play(() => {
    load_sample()
    kaisa = controller("kaisa")
    kaisa.send(blocking("Erottaja", "Ylioppilastalo", until: on(:monday, "10:00")))
    kaisa.send(announcing(["Kumpulan kampus", "Arabia"], on(:friday, "08:00")))
    tab = kaisa.open_tab("/control")
    tab.click("Report a blockage")
    tab.click("All between two stops")
    tab.type("Line", "6 Hietalahti–Arabia")
    tab.type("From", "Hakaniemi")
    tab.type("To", "Sörnäinen")
    tab.type("Cause", "works")
    expect tab.is_visible("Runs only Rautatieasema–Hakaniemi and Sörnäinen–Arabia")
    tab.type("Starts", "2027-03-01T08:59")
    tab.click("Announce the closure")
    expect tab.is_visible("The start has to be in the future.")

    tab.type("Starts", "2027-03-06T08:00")
    previewed = "Runs only Hietalahti–Hakaniemi and Sörnäinen–Paavalinkirkko"
    expect tab.is_visible("Forecast for Sat, Mar 6, 2027, 8:00 AM") and tab.is_visible(previewed)
    expect tab.is_visible("2 of 8 lines would be disrupted.")
    tab.click("3 h")
    tab.click("Announce the closure")
    expect coming_up(tab) == ["Kumpulan kampus–Arabia"] + the_works
    expect coming()[1].details.expected_until == on(:saturday, "11:00")

    planner = invited("pia", :planner).0.open_tab("/control")
    expect planner.is_visible("Announced by kaisa") and planner.count(css("main button")) == 0
    planner.click(css(".coming:last-of-type a"))
    expect planner.is_visible("Forecast: 2 of 8 lines are disrupted")
      and planner.is_visible(previewed)
  })
}

test "a start is only moved past its estimate if that's moved or removed too" {
  play(() => {
    announce_works()
    tab = controller("mikko").open_tab("/control")
    tab.click("Update {works_name}")
    tab.type("Starts", "2027-03-07T08:00")
    tab.click("Save")
    expect tab.is_visible("The estimate has to be after the start. Move it, or leave it empty.")
    tab.type("Expected to clear by", each("", "2027-03-07T08:01"))
    tab.click("Save")
    expect coming()[0].start() == on(:sunday, "08:00") and tab.count(css("dialog")) == 0
  })
}

test "a closure is cancelled in part and then started, just as another controller would cancel it" {
  play(() => {
    announce_works()
    (first, second) =
      (signed_in("admin").open_tab("/control"), controller("mikko").open_tab("/control"))
    first.click("Cancel {works_name}")
    first.click("All of them")
    first.click("Käenkuja–Sörnäinen")
    first.click("Cancel 1 stretch")
    expect history_column(1) == ["Käenkuja–Sörnäinen"] and history_column(4) == ["Cancelled"]

    wait(2s)
    rest = "Street works at Hakaniemi–Haapaniemi and 1 more"
    second.click("Cancel {rest}")
    has_heard = each(true, false)
    if not has_heard { second.set_network(:late_reply(10m), only: "/_calls/live") }
    wait(3s)
    first.click("Start now: {rest}")
    first.click("Start it")
    wait(2s)
    second.click("Cancel 2 stretches")
    expect second.is_visible(too_late_to_cancel) and history_column(4) == ["Cancelled"]
    expect drawing(first, "6") == "T=o=o=o=o=T=o=Tx.x.-T=o=o=T=o=T" and coming_up(first) == []
    expect first.is_visible("Since 9:00 AM · Expected to clear by Mar 6, 2027, 6:00 PM")

    // It's now an ordinary report.
    first.click("Update {rest}")
    expect not first.is_visible("Starts")
    first.type("Message to passengers", "Take the metro.")
    first.click("Save")
    expect open_problems()[0].details.message == "Take the metro."
  })
}

test "a closure that begins while it's being updated takes a new message, but no new start" {
  play(() => {
    announce_works()
    wait_until(on(:saturday, "07:59"))
    (tab, is_moved) = (signed_in("admin").open_tab("/control"), each(false, true))
    tab.click("Update {works_name}")
    tab.type("Message to passengers", "Take the metro.")
    if is_moved { tab.type("Starts", "2027-03-06T09:00") }
    wait(2m)
    tab.click("Save")
    expect tab.is_visible("This closure has begun, so its start can't be moved.") == is_moved
    expect open_problems()[0].details.message == if is_moved { "" } else { "Take the metro." }
  })
}
