// What an open page says once the server has been replaced by a release that refuses its queries.
import test_tabs { BrowserTab, css, open_tab }
import server/backend
import server/built_page
import server/http
import server/saved_state
import server/scenarios { becomes_true, kill, start, wait }
import ../account
import ../account { signed_in }
import ../clearings
import ../history
import ../main { play_after }
import ../people
import ../planning
import ../reports
import ../reports { blocking, controller }
import ../routes
import ../sample { load_sample }
import ../saved_stops
import ../service
import ../state
import ../state { database }

with scenarios, test_tabs

// A release from which one file's exports have gone. It refuses a page just as one whose answers
// differ does.
fn serve_without(file: Str) {
  page = built_page.load()
  with saved_state.Store = database.open(state.store_options) {
    http.serve(
      "127.0.0.1",
      scenarios.port,
      routes.config(),
      routes.identify,
      backend.error_response,
      store: database.upkeep(),
      router => {
        if file != "account" { account.add_routes(edit router) }
        if file != "clearings" { clearings.add_routes(edit router) }
        if file != "history" { history.add_routes(edit router) }
        if file != "people" { people.add_routes(edit router) }
        if file != "planning" { planning.add_routes(edit router) }
        if file != "reports" { reports.add_routes(edit router) }
        if file != "saved_stops" { saved_stops.add_routes(edit router) }
        if file != "service" { service.add_routes(edit router) }
        router.public_page("GET /*", page)
      },
    )
  }
}

fn play_upgrade(scene: fn()) {
  play_after(() => {
    if Env.get("WITHOUT") is some(file) and not file.is_empty() { serve_without(file) }
  }, scene)
}

fn upgrade(without: Str) {
  kill()
  start(["WITHOUT={without}"])
}

fn dismiss_all(tab: BrowserTab) {
  while tab.is_visible("Dismiss") { tab.click("Dismiss") }
}

fn asks_for_reload(tab: BrowserTab) -> Bool {
  tab.texts(css(".out-of-date :is(span, button)"))
    == ["This page is out of date. Please reload it.", "Reload"]
}

test "a board and a desk that an upgrade leaves behind say so until they're reloaded" {
  play_upgrade(() => {
    load_sample()
    (kaisa, reporting) = (controller("kaisa"), blocking("Erottaja", "Ylioppilastalo"))
    (board, desk) = (open_tab("/", browser: "passenger"), kaisa.open_tab("/control"))
    board.type("Find your stop", "Eir")
    desk.click("Report a blockage")
    desk.type("Message to passengers", "Take the")

    upgrade(without: "service")
    kaisa.send(reporting)
    for tab in [board, desk] {
      expect becomes_true(10s, () => tab.screen().contains("This page is out of date."))
      dismiss_all(tab)
    }

    for pause in [1m, 10m] {
      wait(pause)
      expect board.is_visible("All trams are running normally") and asks_for_reload(board)
      expect board.value("Find your stop") == "Eir"
      expect desk.value("Message to passengers") == "Take the"
    }

    desk.click("Cancel")
    expect desk.is_visible("All track is clear.") and asks_for_reload(desk)

    // A scene has only one page, so this stands in for the new release's.
    upgrade(without: "")
    for tab in [board, desk] {
      tab.click("Reload")
      expect tab.texts(css(".closure h3")) == ["Erottaja–Ylioppilastalo"]
      expect tab.count(css(".out-of-date")) == 0
    }
  })
}
