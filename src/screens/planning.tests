import test_tabs { css, open_tab }
import server/scenarios { wait }
import ../helpers/accounts { controller, invited, signed_in }
import ../helpers/networks { add_test_lines, deleting }
import ../helpers/reporting { blocking }
import ../main { play }

with scenarios, test_tabs

test "a planner with an empty network loads the sample" {
  play(() => {
    tab = invited("pia", :planner).0.open_tab("/")
    tab.click("Planning")
    tab.click("Load the sample")
    expect tab.texts(css(".list .line-badge")) == ["1", "2", "3", "4", "6", "8", "9", "10"]
    expect tab.is_visible(
      "19 stops · Turns at Eira, Lasipalatsi, Ooppera, Urheilutalo, Sörnäinen, Käpylä"
    )
  })
}

test "the stops that are on a line are listed, with the lines that can turn at each" {
  play(() => {
    add_test_lines()
    admin = signed_in("admin")
    admin.send(deleting("10"))
    tab = admin.open_tab("/planning")
    tab.click("Stops")
    expect tab.count(css("tbody tr")) == 10 and not tab.is_visible("Haaga")
    expect tab.texts(css("tbody tr:nth-child(4) td"))[..3] == ["Hakaniemi", "1, 2", "1"]
  })
}

test "the table's search finds stops by their lines too" {
  play(() => {
    add_test_lines()
    tab = signed_in("admin").open_tab("/planning?tab=stops")
    tab.type(css("input[type=search]"), "10")
    wait(1s)
    expect tab.texts(css("tbody td:first-child")) == ["Haaga", "Meilahti", "Töölö"]
  })
}

test "a stop is renamed for passengers too, and its blockage stays" {
  play(() => {
    add_test_lines()
    controller("kaisa").send(blocking("Kamppi", "Kaisaniemi"))
    tab = invited("pia", :planner).0.open_tab("/planning?tab=stops")
    tab.click("Rename Kaisaniemi")
    tab.type("Name", "Eira")
    tab.click(css("dialog button.primary"))
    expect tab.has_text(css("dialog"), "Another stop is called Eira.")
    tab.type("Name", "Yliopisto")
    tab.click(css("dialog button.primary"))
    expect tab.is_visible("Rename Yliopisto")
    expect open_tab("/", browser: "passenger").texts(css(".closure h3")) == ["Kamppi–Yliopisto"]
  })
}

test "a controller is turned away from planning" {
  play(() => {
    tab = controller("kaisa").open_tab("/planning")
    expect tab.is_visible("Only a planner can change the lines and stops.")
    expect not tab.is_visible("Planning")
  })
}
