// What a page says while it can't reach the server, and that it catches up by itself.
import test_tabs { BrowserTab, css, open_tab }
import server/scenarios { becomes_true, kill, start, wait }
import ../helpers/accounts { controller, signed_in }
import ../helpers/networks { add_test_lines, renaming }
import ../helpers/reporting { blocking, clearing }
import ../helpers/running { line_id, open_problems, stop_id }
import ../helpers/screens { drawing, open_stop }
import ../main { play }

with scenarios, test_tabs

fn is_warned(tab: BrowserTab) -> Bool {
  tab.is_visible("This page couldn't be brought up to date. It will keep trying.")
}

test "a passenger who is offline while a stretch closes is warned until their page has caught up" {
  play(() => {
    add_test_lines()
    tab = open_tab("/stops/{stop_id("Kaisaniemi")}?to={stop_id("Eira")}")
    wait(2s)
    expect tab.is_visible("To Eira, with no changes") and not is_warned(tab)

    tab.set_network(:offline)
    controller("kaisa").send(blocking("Kamppi", "Kaisaniemi"))
    expect becomes_true(5s, () => is_warned(tab))

    // What the page last knew stays, so the warning has to stay too.
    expect not tab.is_visible("Dismiss")
    wait(10m)
    expect is_warned(tab) and tab.is_visible("Every tram from here is running normally.")

    tab.set_network(:ok)
    expect becomes_true(2s, () => not is_warned(tab))
    expect tab.is_visible("No trams call here right now.")
    expect tab.is_visible("No trams can take you to Eira right now")
    expect drawing(tab, "1") == "T=o=Tx.-T=o=o=T"
  })
}

test "the warning follows an offline passenger to another screen, which catches up too" {
  play(() => {
    add_test_lines()
    (kaisa, tab) = (controller("kaisa"), open_tab("/"))
    tab.set_network(:offline)
    kaisa.send(blocking("Kamppi", "Kaisaniemi"))
    wait(5s)
    tab.click("Arabia–Töölö")
    expect becomes_true(40s, () => tab.texts(css("h1")) == ["Arabia–Töölö"])
    expect is_warned(tab)

    tab.set_network(:ok)
    expect becomes_true(2s, () => not is_warned(tab))
    expect drawing(tab, "2") == "T=T-.-.xT=T"
  })
}

test "a page that missed several changes shows the last of them, and goes on following" {
  play(() => {
    add_test_lines()
    kaisa = controller("kaisa")
    kaisa.send(blocking("Meilahti", "Haaga"))
    tab = open_tab("/")
    tab.set_network(:offline)
    _ = kaisa.send(clearing(open_problems()[0]))
    kaisa.send(blocking("Kamppi", "Kaisaniemi"))
    wait(1m)
    expect is_warned(tab) and tab.texts(css(".closure h3")) == ["Meilahti–Haaga"]

    tab.set_network(:ok)
    expect becomes_true(2s, () => not is_warned(tab))
    expect tab.texts(css(".closure h3")) == ["Kamppi–Kaisaniemi"] and drawing(tab, "10") == "T=o=T"
    _ = kaisa.send(clearing(open_problems()[0]))
    expect becomes_true(2s, () => tab.is_visible("All trams are running normally"))
  })
}

test "a phone that's taken out of a pocket has caught up, or else says that it couldn't" {
  play(() => {
    add_test_lines()
    (tab, is_offline) = (open_stop("Kaisaniemi"), each(false, true))
    tab.hide()
    if is_offline { tab.set_network(:offline) }
    controller("kaisa").send(blocking("Kamppi", "Kaisaniemi"))
    wait(10m)
    tab.show()
    wait(5s)
    expect is_warned(tab) == is_offline
    expect tab.is_visible("No trams call here right now.") == (not is_offline)
  })
}

// The browser stays online, so nothing tells the page when the server is back.
test "a passenger is warned while the server is down, and hears of a closure once it's back" {
  play(() => {
    add_test_lines()
    (kaisa, tab) = (controller("kaisa"), open_stop("Kaisaniemi"))
    reporting = blocking("Kamppi", "Kaisaniemi")
    kill()
    expect becomes_true(5s, () => is_warned(tab))
    wait(2m)
    start([])
    kaisa.send(reporting)
    expect becomes_true(10s, () => tab.is_visible("No trams call here right now."))
    expect becomes_true(40s, () => not is_warned(tab))
  })
}

test "a page whose connection hangs with no sign hears of a closure within 35 seconds" {
  play(() => {
    add_test_lines()
    (kaisa, tab) = (controller("kaisa"), open_stop("Kaisaniemi"))
    tab.set_network(:late_reply(10m), only: "/_calls/live")
    kaisa.send(blocking("Meilahti", "Haaga"))  // The page's next request for news is the one held.
    wait(each(1s, 10s, 25s))
    kaisa.send(blocking("Kamppi", "Kaisaniemi"))
    expect becomes_true(35s, () => tab.is_visible("No trams call here right now."))
  })
}

// Over a dialog it's Stet that draws the warning, with a button to dismiss it.
test "a controller who dismisses the warning over a dialog is still warned on the desk" {
  play(() => {
    add_test_lines()
    tab = controller("kaisa").open_tab("/control")
    tab.click("Report Kamppi–Kaisaniemi on line 1")
    tab.set_network(:offline)
    expect becomes_true(5s, () => is_warned(tab))
    tab.click("Dismiss")
    tab.click("Cancel")
    controller("mikko").send(blocking("Meilahti", "Haaga"))
    wait(5m)
    expect tab.is_visible("All track is clear.") and is_warned(tab)
  })
}

test "after any dialog, the warning is up for just as long as the page is behind" {
  play(() => {
    add_test_lines()
    admin = signed_in("admin")
    admin.send(blocking("Eira", "Erottaja"))
    (address, opener): (Text, Str) = each(
      ("/control", "Report a blockage"),
      ("/control", "Update Parked car at Eira–Erottaja"),
      ("/control", "Clear Parked car at Eira–Erottaja"),
      ("/planning?tab=stops", "Rename Eira"),
      ("/planning/lines/{line_id("10")}", "Delete"),
    )

    tab = admin.open_tab(address)
    tab.click(opener)
    tab.set_network(:offline)
    wait(5s)
    tab.click("Dismiss")
    tab.press("escape")
    _ = admin.send(renaming("Haaga", "Huopalahti"))
    for pause in [1s, 30s, 5m] {
      wait(pause)
      expect tab.count(css("dialog")) == 0 and tab.count(css(".out-of-date")) == 1
      expect is_warned(tab) and not tab.is_visible("Dismiss")
    }

    tab.set_network(:ok)
    expect becomes_true(5s, () => not is_warned(tab))
    expect tab.screen().contains("Huopalahti")
  })
}
