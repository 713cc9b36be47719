import test_tabs { css, open_tab }
import server/scenarios
import ../helpers/accounts { sign_in_by_form }
import ../main { play }

test "the example in README.md runs as it's shown" with scenarios, test_tabs {
  play(() => {
    tab = open_tab("/")
    tab.click("Sign in")
    sign_in_by_form(tab, "admin", "a-password")
    tab.click("Planning")
    tab.click("Load the sample")

    tab.click("Control")
    tab.click("Report a blockage")
    tab.type("Line", "1 Eira–Käpylä")
    tab.type("Stretch", "Erottaja–Ylioppilastalo")
    tab.click("Close the stretch")
    tab.click("Service")
    expect tab.texts(css("p.running"))[0] == "Runs only Lasipalatsi–Käpylä"
    expect tab.texts(css(".stranded a")).has("Eira")

    tab.click("Control")
    tab.click(css("button", text: "Clear"))
    tab.click("Clear it")
    tab.click("Service")
    expect tab.is_visible("All trams are running normally")
  })
}
