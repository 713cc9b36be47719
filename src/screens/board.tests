import test_tabs { css, open_blank_tab, open_tab }
import server/scenarios { becomes_true, wait }
import ../helpers/accounts { controller, signed_in }
import ../helpers/networks { add_test_lines }
import ../helpers/reporting { blocking, clearing }
import ../helpers/running { open_problems }
import ../helpers/screens { drawing, has_match }
import ../main { play }
import ../sample

with scenarios, test_tabs

test "a visitor to a new server is told that there are no lines yet" {
  play(() => {
    expect open_tab("/").is_visible("No tram lines have been added yet.")
  })
}

test "the board draws what remains of each line, and follows the controllers" {
  play(() => {
    add_test_lines()
    (kaisa, tab) = (controller("kaisa"), open_tab("/"))
    expect tab.is_visible("All trams are running normally")
    expect drawing(tab, "1") == "T=o=T=o=T=o=o=T"

    kaisa.send(blocking("Kamppi", "Kaisaniemi"))
    expect becomes_true(2s, () => tab.is_visible("2 of 3 lines are disrupted"))
    expect drawing(tab, "1") == "T=o=Tx.-T=o=o=T"
    expect drawing(tab, "2") == "T=T-.-.xT=T"
    expect drawing(tab, "10") == "T=o=T"
    expect tab.texts(css("p.running")) == [
      "Runs only Eira–Kamppi and Hakaniemi–Käpylä",
      "Runs only Arabia–Sörnäinen and Kamppi–Töölö",
    ]

    // Hakaniemi has lost line 2, but still has line 1.
    expect tab.texts(css(".stranded > *")) == ["No trams at 1 stop", "Kaisaniemi"]

    _ = kaisa.send(clearing(open_problems()[0]))
    expect becomes_true(2s, () => tab.is_visible("All trams are running normally"))
    expect drawing(tab, "2") == "T=T=o=o=T=T" and not tab.is_visible("Blocked track")
  })
}

test "the banner looks like a warning just while a line is disrupted" {
  play(() => {
    admin = signed_in("admin")
    admin.send(Server.sample.load())
    tab = open_tab("/")
    expect has_match(tab, ".hero:not(.disrupted)")

    admin.send(blocking("Erottaja", "Ylioppilastalo"))
    expect becomes_true(2s, () => tab.is_visible("3 of 8 lines are disrupted"))
    expect has_match(tab, ".hero.disrupted")

    _ = admin.send(clearing(open_problems()[0]))
    expect becomes_true(2s, () => tab.is_visible("All trams are running normally"))
    expect has_match(tab, ".hero:not(.disrupted)")
  })
}

test "a line that can't run at all says so, and comes before those that are running normally" {
  play(() => {
    add_test_lines()
    controller("kaisa").send(blocking("Meilahti", "Haaga"))
    tab = open_tab("/")
    expect tab.is_visible("1 of 3 lines is disrupted") and drawing(tab, "10") == "t-.xt"
    expect has_match(tab, ".hero.disrupted")
    expect tab.texts(css(".line-header .line-badge")) == ["10", "1", "2"]
    expect tab.texts(css(".line-header .badge"))
      == ["Not running", "Running normally", "Running normally"]
    expect tab.texts(css(".stranded a")) == ["Meilahti", "Haaga"]
  })
}

test "two reports on a stretch are shown together, and an estimate that has passed is called late" {
  play(() => {
    add_test_lines()
    kaisa = controller("kaisa")
    kaisa.send(blocking("Kamppi", "Kaisaniemi", :collision, until: Clock.now() + 30m))
    kaisa.send(blocking("Kaisaniemi", "Kamppi", :overhead_wire))
    tab = open_tab("/")
    expect tab.texts(css(".closure h3")) == ["Kamppi–Kaisaniemi"]
    expect tab.texts(css(".closure .line-badge")) == ["1", "2"]
    expect tab.texts(css(".problem strong")) == ["Collision", "Overhead wire fault"]
    expect tab.texts(css(".problem small"))
      == ["Since 9:00 AM · Expected to clear by 9:30 AM", "Since 9:00 AM · No estimate yet"]

    wait(31m)
    expect tab.texts(css(".problem small"))[0] == "Since 9:00 AM · Taking longer than expected"
    expect drawing(tab, "1") == "T=o=Tx.-T=o=o=T"
  })
}

test "times are the reader's, and have a date unless they're today's" {
  play(() => {
    add_test_lines()
    controller("kaisa").send(blocking("Kamppi", "Kaisaniemi", until: Clock.now() + 14h))
    tab = open_blank_tab()
    tab.set_time_zone("Europe/Helsinki")
    tab.visit("/")
    expect tab.texts(css(".problem small"))
      == ["Since 11:00 AM · Expected to clear by Mar 2, 2027, 1:00 AM"]
  })
}
