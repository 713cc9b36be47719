import test_tabs { css, open_tab }
import server/scenarios { becomes_true }
import ../helpers/accounts { controller, signed_in }
import ../helpers/networks { add_test_lines, deleting }
import ../helpers/reporting { blocking }
import ../helpers/running { line_id }
import ../helpers/screens { drawing }
import ../main { play }

with scenarios, test_tabs

test "a line's screen shows where trams turn, which stops are left out, and why" {
  play(() => {
    add_test_lines()
    controller("kaisa").send(blocking("Kamppi", "Kaisaniemi", :snow))
    tab = open_tab("/")
    tab.click("Arabia–Töölö")
    expect drawing(tab, "2") == "T=T-.-.xT=T"
    expect tab.texts(css(".ladder :is(.name, .badge, .problem strong)")) == [
      "Arabia", "Sörnäinen", "Trams turn here", "Hakaniemi", "No trams", "Kaisaniemi", "No trams",
      "Snow or ice", "Kamppi", "Trams turn here", "Töölö",
    ]

    // These are the other lines at each stop. Line 1 still reaches Hakaniemi, but not Kaisaniemi.
    expect tab.texts(css(".ladder .line-badge")) == ["1", "1", "1 (not running)", "1", "10"]
  })
}

test "a line that's deleted while it's on the screen says so" {
  play(() => {
    add_test_lines()
    tab = open_tab("/lines/{line_id("10")}")
    signed_in("admin").send(deleting("10"))
    expect becomes_true(2s, () => tab.is_visible("There's no such line."))
  })
}
