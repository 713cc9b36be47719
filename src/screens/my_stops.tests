import test_tabs { css }
import server/scenarios { anonymous, becomes_true, kill, start }
import ../helpers/accounts { controller, joined, sign_in_by_form, signed_in }
import ../helpers/networks { add_test_lines, deleting }
import ../helpers/reporting { blocking }
import ../helpers/running { stop_id }
import ../helpers/screens { open_stop }
import ../main { play }
import ../planning
import ../sample { planned }
import ../saved_stops

with scenarios, test_tabs

test "a passenger signs in to save a stop, and sees its service on the first screen" {
  play(() => {
    add_test_lines()
    (ann, tab) = (joined("ann"), open_stop("Kaisaniemi"))
    tab.click("Sign in to save")
    sign_in_by_form(tab, "ann", "a-password")
    tab.click("Save this stop")
    ann.send(Server.saved_stops.set(stop_id("Haaga"), true))

    tab.visit("/")
    controller("kaisa").send(blocking("Kamppi", "Kaisaniemi"))
    expect becomes_true(2s, () => tab.is_visible("No trams call here right now."))
    expect tab.texts(css(".my-stops :is(strong, small)")) == [
      "Kaisaniemi",
      "No trams call here right now.",
      "Haaga",
      "Every tram from here is running normally.",
    ]

    tab.click(css(".my-stops strong", text: "Kaisaniemi"))
    tab.click("Saved")
    tab.visit("/")
    expect tab.texts(css(".my-stops strong")) == ["Haaga"]
  })
}

test "a saved stop is hidden while no line calls there, and comes back with the line" {
  play(() => {
    add_test_lines()
    (ann, admin) = (joined("ann"), signed_in("admin"))
    ann.send(Server.saved_stops.set(stop_id("Haaga"), true))
    admin.send(deleting("10"))
    tab = ann.open_tab("/")
    expect not tab.is_visible("Your stops")
    _ = admin.send(Server.planning.add_line(planned("11", "*Töölö, *Haaga")))
    expect becomes_true(2s, () => tab.texts(css(".my-stops strong")) == ["Haaga"])
  })
}

test "a stop is saved once, for one person, and lasts through a restart" {
  play(() => {
    add_test_lines()
    (ann, eira) = (joined("ann"), stop_id("Eira"))
    for _ in 0..2 { ann.send(Server.saved_stops.set(eira, true)) }
    expect ann.send(Server.saved_stops.set("nowhere", true)) fails e and e.kind is :not_found
    expect anonymous().send(Server.saved_stops.set(eira, true)) fails e and e.kind is :signed_out
    kill()
    start([])
    expect ann.send(Server.saved_stops.mine()) == some([eira])
    expect signed_in("admin").send(Server.saved_stops.mine())?.size == 0
  })
}

test "a sign-in link that names no real stop leads to the first screen" {
  play(() => {
    add_test_lines()
    tab = joined("ann").open_tab("/sign-in?stop={each("..", ".", "", "%2F", "nowhere")}")
    expect tab.address() == "/"
  })
}
