// What an open page says once the server has been replaced by a release that refuses its queries.
import test_tabs { BrowserTab, css, open_tab }
import server/backend
import server/built_page
import server/http
import server/saved_state
import server/scenarios { becomes_true, kill, start, wait }
import ../account
import ../clearings
import ../helpers/accounts { controller, signed_in }
import ../helpers/networks { add_test_lines, load_sample }
import ../helpers/reporting { blocking }
import ../helpers/running { line_id, stop_id }
import ../history
import ../main { play_after }
import ../people
import ../planning
import ../reports
import ../routes
import ../saved_stops
import ../service
import ../state { database }

with scenarios, test_tabs

// A release from which one file's exports have gone. It refuses a page just as one whose answers
// differ does.
fn serve_without(file: Str) {
  page = built_page.load()
  with saved_state.Store = database.open(state.store_options) {
    http.serve(
      "127.0.0.1",
      scenarios.port,
      routes.config(),
      routes.identify,
      backend.error_response,
      store: database.upkeep(),
      router => {
        if file != "account" { account.add_routes(edit router) }
        if file != "clearings" { clearings.add_routes(edit router) }
        if file != "history" { history.add_routes(edit router) }
        if file != "people" { people.add_routes(edit router) }
        if file != "planning" { planning.add_routes(edit router) }
        if file != "reports" { reports.add_routes(edit router) }
        if file != "saved_stops" { saved_stops.add_routes(edit router) }
        if file != "service" { service.add_routes(edit router) }
        router.public_page("GET /*", page)
      },
    )
  }
}

fn play_upgrade(scene: fn()) {
  play_after(() => {
    if Env.get("WITHOUT") is some(file) and not file.is_empty() { serve_without(file) }
  }, scene)
}

fn upgrade(without: Str) {
  kill()
  start(["WITHOUT={without}"])
}

fn dismiss_all(tab: BrowserTab) {
  while tab.is_visible("Dismiss") { tab.click("Dismiss") }
}

fn asks_for_reload(tab: BrowserTab) -> Bool {
  tab.texts(css(".out-of-date :is(span, button)"))
    == ["This page is out of date. Please reload it.", "Reload"]
}

test "a board and a desk that an upgrade leaves behind say so until they're reloaded" {
  set_time_limit(3m)
  play_upgrade(() => {
    load_sample()
    (kaisa, reporting) = (controller("kaisa"), blocking("Erottaja", "Ylioppilastalo"))
    (board, desk) = (open_tab("/", browser: "passenger"), kaisa.open_tab("/control"))
    board.type("Find your stop", "Eir")
    desk.click("Report a blockage")
    desk.type("Message to passengers", "Take the")

    upgrade(without: "service")
    kaisa.send(reporting)
    for tab in [board, desk] {
      expect becomes_true(10s, () => tab.screen().contains("This page is out of date."))
      dismiss_all(tab)
    }

    for pause in [1m, 10m] {
      wait(pause)
      expect board.is_visible("All trams are running normally") and asks_for_reload(board)
      expect board.value("Find your stop") == "Eir"
      expect desk.value("Message to passengers") == "Take the"
    }

    desk.click("Cancel")
    expect desk.is_visible("All track is clear.") and asks_for_reload(desk)

    // A scene has only one page, so this stands in for the new release's.
    upgrade(without: "")
    for tab in [board, desk] {
      tab.click("Reload")
      expect tab.texts(css(".closure h3")) == ["Erottaja–Ylioppilastalo"]
      expect tab.count(css(".out-of-date")) == 0
    }
  })
}

test "whichever of a screen's queries is refused, the warning can't be got rid of" {
  set_time_limit(3m)
  play_upgrade(() => {
    add_test_lines()
    admin = signed_in("admin")
    admin.send(blocking("Eira", "Erottaja"))
    (address, opener, file): (Text, Str?, Str) = each(
      ("/", none, "service"),
      ("/", none, "saved_stops"),
      ("/lines/{line_id("1")}", none, "service"),
      ("/stops/{stop_id("Eira")}", none, "service"),
      ("/control", none, "account"),
      ("/control", "Report a blockage", "reports"),
      ("/control", "Clear Parked car at Eira–Erottaja", "clearings"),
      ("/history", none, "history"),
      ("/planning?tab=stops", "Rename Eira", "planning"),
      ("/planning/lines/{line_id("10")}", "Delete", "planning"),
      ("/people", none, "people"),
    )

    tab = admin.open_tab(address)
    if opener is some(button) { tab.click(button) }

    // A slow upgrade is an outage first.
    kill()
    wait(each(0s, 20s))
    dismiss_all(tab)
    start(["WITHOUT={file}"])
    wait(1m)
    for pause in [0s, 5s, 2m] {
      dismiss_all(tab)
      tab.press("escape")
      wait(pause)
      expect asks_for_reload(tab) and tab.count(css(".out-of-date")) == 1
    }
  })
}

test "a page that's cut off by an upgrade isn't left saying that it will keep trying" {
  play_upgrade(() => {
    tab = controller("kaisa").open_tab("/history")
    kill()
    wait(20s)
    start(["WITHOUT=service"])
    expect becomes_true(1m, () => asks_for_reload(tab))
  })
}

test "a planner who presses Reload keeps their unsaved changes" {
  play_upgrade(() => {
    add_test_lines()
    tab = signed_in("admin").open_tab("/planning/lines/{line_id("10")}")
    tab.click("Trams can turn at Meilahti")
    upgrade(without: "planning")
    expect becomes_true(1m, () => asks_for_reload(tab))
    upgrade(without: "")
    tab.click("Reload")
    expect tab.is_checked("Trams can turn at Meilahti") and not asks_for_reload(tab)
  })
}

test "an upgrade that still answers a page leaves it with no warning" {
  play_upgrade(() => {
    add_test_lines()
    (kaisa, tab) = (controller("kaisa"), open_tab("/"))
    upgrade(without: "history")
    kaisa.send(blocking("Eira", "Erottaja"))
    wait(1m)
    expect tab.texts(css(".closure h3")) == ["Eira–Erottaja"]
      and tab.count(css(".out-of-date")) == 0
  })
}
