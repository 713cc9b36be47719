import test_tabs { css, open_tab }
import server/scenarios
import ../helpers/accounts { joined, signed_in }
import ../helpers/clock { on }
import ../helpers/networks { add_test_lines, renaming }
import ../helpers/reporting { announcing, blocking }
import ../helpers/running { line_id, stop_id }
import ../main { play }
import ../saved_stops

test "no passenger's screen scrolls sideways on the narrowest phone" with scenarios, test_tabs {
  set_time_limit(2m)
  play(() => {
    add_test_lines()
    (admin, stop) = (signed_in("admin"), stop_id("Kaisaniemi"))
    admin.send(blocking("Kamppi", "Kaisaniemi"))
    admin.send(announcing(["Kamppi", "Kaisaniemi", "Hakaniemi"], on(:saturday, "08:00")))
    _ = admin.send(renaming("Kaisaniemi", "Kansaneläkelaitoksenpuistonkulmanpysäkki"))
    ann = joined("ann")
    ann.send(Server.saved_stops.set(stop, true))
    for tab in [open_tab("/", browser: "visitor"), ann.open_tab("/")] {
      tab.resize(320, 640)
      for address in ["/?", "/lines/{line_id("1")}?", "/stops/{stop}?to={stop_id("Eira")}&"] {
        for forecast in ["", "at=2027-03-06T08:00:00Z"] {
          tab.visit("{address}{forecast}")
          expect not tab.overflows_horizontally(css("html"))
        }
      }
    }
  })
}
