// The passengers' screens, as they're forecast for a later time.
import test_tabs { BrowserTab, css, open_blank_tab, open_tab }
import server/scenarios { becomes_true, wait }
import ../helpers/accounts { joined, sign_in_by_form, signed_in }
import ../helpers/clock { on, wait_until }
import ../helpers/reporting { announce_works, blocking }
import ../helpers/running { line_id, stop_id }
import ../helpers/screens { disrupted }
import ../main { play }
import ../saved_stops

with scenarios, test_tabs

fn forecast_time(tab: BrowserTab) -> Text { tab.texts(css(".forecast-bar strong")).join("") }

const saturday = "Forecast for Sat, Mar 6, 2027, 8:00 AM"

fn plan_trip(tab: BrowserTab, to: Str) {
  tab.type("Where are you going?", to)
  tab.press("enter")
}

test "a closure's forecast has an address that shows the same moment anywhere, until it has passed" {
  play(() => {
    announce_works()
    tab = open_tab("/stops/{stop_id("Hakaniemi")}")
    plan_trip(tab, "haapaniemi")
    expect tab.texts(css(".trip .line-badge")) == ["6"] and forecast_time(tab) == ""

    tab.visit("/")
    tab.click("See what will run then")
    expect forecast_time(tab) == saturday and disrupted(tab) == ["6"]
    expect tab.texts(css("h1")) == ["Forecast: 1 of 8 lines is disrupted"]
      and not tab.is_visible("Coming up")
    tab.type("Find your stop", "hakaniemi")
    tab.press("enter")
    plan_trip(tab, "haapaniemi")
    no_trip = "No trams can take you to Haapaniemi at that time"
    expect forecast_time(tab) == saturday and tab.is_visible(no_trip)
    expect tab.title() == "Forecast · Hakaniemi · What Still Runs"

    (address, visitor) = (tab.address(), open_blank_tab(browser: "visitor"))
    visitor.set_time_zone("Europe/Helsinki")
    visitor.visit(address)
    expect forecast_time(visitor) == "Forecast for Sat, Mar 6, 2027, 10:00 AM"
      and visitor.is_visible(no_trip)
    visitor.close()

    tab.click("Back to now")
    expect forecast_time(tab) == "" and tab.is_visible("To Haapaniemi, with no changes")
    tab.close()

    wait_until(on(:sunday, "09:00"))
    later = open_tab(address)
    expect forecast_time(later) == ""
      and later.is_visible("No trams can take you to Haapaniemi right now")
    expect later.is_visible("Sat, Mar 6, 2027, 8:00 AM has passed, so this is what runs now.")
  })
}

test "a time is picked in the reader's zone, and a forecast's times have their dates" {
  play(() => {
    announce_works()
    signed_in("admin").send(blocking("Erottaja", "Ylioppilastalo"))
    tab = open_blank_tab()
    tab.set_time_zone("Europe/Helsinki")
    tab.visit("/lines/{line_id("6")}")
    tab.type("Look ahead to", "2027-03-06T09:59")
    tab.click("See the forecast")
    expect tab.is_visible("Runs only Rautatieasema–Arabia") and tab.is_visible("Coming up")
    expect tab.is_visible("Since Mar 1, 2027, 11:00 AM · No estimate yet")

    wait(1s)
    tab.type("Look ahead to", "2027-03-06T10:00")
    tab.click("See the forecast")
    expect tab.is_visible("Runs only Rautatieasema–Hakaniemi and Sörnäinen–Arabia")
    expect forecast_time(tab) == "Forecast for Sat, Mar 6, 2027, 10:00 AM"
  })
}

test "every link of a forecast keeps its time, but for the way back to now" {
  play(() => {
    announce_works()
    (ann, stop) = (joined("ann"), stop_id("Hakaniemi"))
    ann.send(Server.saved_stops.set(stop, true))
    for tab in [open_tab("/", browser: "visitor"), ann.open_tab("/")] {
      for path in ["/", "/lines/{line_id("6")}", "/stops/{stop}"] {
        tab.visit("{path}?at=2027-03-06T08:00:00Z")
        expect forecast_time(tab) == saturday
        expect tab.texts(css("a:not([href*='at=2027-03-06T08'], [href='/account'])"))
          == ["Back to now"]
      }
    }

    visitor = open_tab("/stops/{stop}?at=2027-03-06T08:00:00Z", browser: "visitor")
    visitor.click("Sign in to save")
    sign_in_by_form(visitor, "ann", "a-password")
    expect becomes_true(5s, () => forecast_time(visitor) == saturday)
    expect visitor.texts(css("h1")) == ["Hakaniemi"]
  })
}

test "a forecast that's left open follows the reports, and turns into now when its time comes" {
  play(() => {
    announce_works()
    tab = open_tab("/?at=2027-03-01T09:02:00Z")
    signed_in("admin").send(blocking("Erottaja", "Ylioppilastalo"))
    expect becomes_true(2s, () => tab.is_visible("Forecast: 3 of 8 lines are disrupted"))
    wait_until(on(:monday, "09:02") + 5s)
    expect forecast_time(tab) == "" and tab.is_visible("3 of 8 lines are disrupted")
  })
}
