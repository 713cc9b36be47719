import test_tabs { css, open_tab }
import server/scenarios
import ../helpers/accounts { signed_in }
import ../helpers/networks { add_test_lines }
import ../helpers/running { stop_id }
import ../main { play }

test "every screen has something to show, whatever its address holds" with scenarios, test_tabs {
  play(() => {
    add_test_lines()
    (tab, odd) = (signed_in("admin").open_tab("/"), each("", "..", "-1", "a%2Fb", "9".repeat(30)))
    for address in [
      "/sign-in?stop={odd}",
      "/?at={odd}",
      "/stops/x{odd}",
      "/stops/{stop_id("Eira")}?to={odd}",
      "/lines/x{odd}",
      "/planning?tab={odd}",
      "/planning/lines/x{odd}",
      "/history?search={odd}&filter={odd}&sort={odd}&page={odd}&page_size={odd}",
    ] {
      tab.visit(address)
      expect tab.count(css("main h1")) == 1
    }
  })
}

test "a forecast can be asked for at either end of time" with scenarios, test_tabs {
  play(() => {
    add_test_lines()
    tab = open_tab(
      "/?at={each("0000-01-01T00:00:00Z", "9999-12-31T23:59:59Z", "9999-12-31T23:59:59-23:00")}"
    )
    expect tab.count(css("main h1")) == 1 and tab.is_visible("Eira–Käpylä")
  })
}
