// Announced closures, on the passengers' screens and on the desk.
import test_tabs { BrowserTab, css, open_tab }
import server/scenarios { becomes_true, wait }
import ../account { signed_in }
import ../announcing { announce_works, announcing, on, wait_until }
import ../main { play }
import ../service { line_id, stop_id }

with scenarios, test_tabs

pub fn coming_up(tab: BrowserTab) -> List<Text> {
  tab.texts(css(".coming-up :is(h3, .stretches li)"))
}

const the_works: List<Text> = [
  "3 stretches", "Hakaniemi–Haapaniemi", "Haapaniemi–Käenkuja", "Käenkuja–Sörnäinen",
]

test "an announced closure is listed on the board, and on its lines and all of their stops" {
  play(() => {
    announce_works()
    tab = open_tab("/")
    expect tab.is_visible("All trams are running normally") and not tab.is_visible("Blocked track")
    for address in ["/", "/lines/{line_id("6")}", "/stops/{stop_id("Arabia")}"] {
      tab.visit(address)
      expect coming_up(tab) == the_works and tab.texts(css(".coming-up .line-badge")) == ["6"]
      expect tab.texts(css(".problem > *")) == [
        "Street works",
        "From Sat, Mar 6, 2027, 8:00 AM · Expected to clear by Mar 6, 2027, 6:00 PM",
      ]

      expect not tab.received_text().contains("kaisa")
    }

    for address in ["/lines/{line_id("8")}", "/stops/{stop_id("Kirurgi")}"] {
      tab.visit(address)
      expect not tab.is_visible("Coming up")
    }

    admin = signed_in("admin")
    admin.send(announcing(["Eira", "Viiskulma"], on(:sunday, "08:00")))
    admin.send(announcing(["Kuusitie", "Ruskeasuo"], on(:friday, "08:00")))
    tab.visit("/")
    expect tab.texts(css(".coming-up h3"))
      == ["Kuusitie–Ruskeasuo", "3 stretches", "Eira–Viiskulma"]
  })
}

test "a page that's left open follows a closure's start within five seconds" {
  play(() => {
    announce_works()
    wait_until(on(:saturday, "07:59") + each(0s, 700ms, 1400ms))
    tab = open_tab("/lines/{line_id("6")}")
    wait_until(on(:saturday, "08:00") - 100ms)
    expect tab.is_visible("Runs from end to end") and coming_up(tab) == the_works

    wait_until(on(:saturday, "08:00") + 5s)
    expect tab.is_visible("Runs only Hietalahti–Hakaniemi and Sörnäinen–Arabia")
    expect tab.is_visible("Since 8:00 AM · Expected to clear by 6:00 PM")
      and not tab.is_visible("Coming up")

    tab.hide()
    wait_until(on(:saturday, "18:30"))
    tab.show()
    expect becomes_true(20s, () => tab.is_visible("Since 8:00 AM · Taking longer than expected"))
    expect tab.is_visible("Runs only Hietalahti–Hakaniemi and Sörnäinen–Arabia")
  })
}
