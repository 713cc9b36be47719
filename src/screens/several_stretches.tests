// Reports that name several stretches.
import test_tabs { css, open_tab }
import server/scenarios
import ../main { play }
import ../planning { add_test_lines }
import ../reports { along, blocking, controller, reporting_all }
import ../service { line_id, stop_id }

with scenarios, test_tabs

test "each screen lists a report once, with all of its stretches and lines" {
  play(() => {
    add_test_lines()
    kaisa = controller("kaisa")
    kaisa.send(reporting_all(along(["Kaisaniemi", "Kamppi", "Töölö", "Meilahti"])))
    kaisa.send(blocking("Kamppi", "Töölö", :snow))
    tab = kaisa.open_tab("/")
    for address in ["/", "/control", "/lines/{line_id("2")}", "/stops/{stop_id("Arabia")}"] {
      tab.visit(address)
      expect tab.texts(css(".problem strong")) == ["Public event", "Snow or ice"]
      expect tab.texts(css(".stretches li"))
        == ["Kaisaniemi–Kamppi", "Kamppi–Töölö", "Töölö–Meilahti"]
      expect tab.texts(css(":has(> .stretches) > .line-badges > *")) == ["1", "2", "10"]
    }

    expect open_tab("/stops/{stop_id("Haaga")}").texts(css(".closure h3")) == ["3 stretches"]
  })
}
