// The question before a clearing, while other reports come and go.
import test_tabs { BrowserTab, css }
import server/scenarios { becomes_true }
import ../clearings { report_car }
import ../main { play }
import ../reports { blocking, clearing, controller, open_problems }
import ../service { what_runs }

with scenarios, test_tabs

fn soon_says(tab: BrowserTab, text: Str) -> Bool {
  becomes_true(5s, () => tab.has_text(css("dialog"), text))
}

test "the question follows a colleague's clearing and report, and then clears only its own" {
  play(() => {
    (kaisa, mikko) = (report_car(), controller("mikko"))
    kaisa.send(blocking("Erottaja", "Ylioppilastalo", :snow))
    (tab, cut) = (kaisa.open_tab("/control"), what_runs())
    tab.click("Clear Parked car at Erottaja–Ylioppilastalo")
    expect tab.is_visible("The stretch stays closed until 1 other report is cleared.")

    _ = mikko.send(clearing(open_problems()[1]))
    expect soon_says(tab, "The stretch reopens.")
    mikko.send(blocking("Erottaja", "Ylioppilastalo", :collision))
    expect soon_says(tab, "The stretch stays closed until 1 other report is cleared.")

    tab.click("Clear it")
    expect tab.is_visible("Erottaja–Ylioppilastalo stays closed until 1 other report is cleared.")
    expect open_problems().map(it => it.details.cause) == [:collision] and what_runs() == cut
  })
}
