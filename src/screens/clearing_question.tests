// The question before a clearing, while other reports come and go.
import calls { Edit }
import test_tabs { BrowserTab, css }
import server/scenarios { becomes_true, wait }
import ../../share/problems { Details }
import ../helpers/accounts { controller }
import ../helpers/networks { add_test_lines, load_sample }
import ../helpers/reporting {
  along, announcing, blocking, clearing, report_car, reporting_all, undoing_newest,
}
import ../helpers/running { open_problems, what_runs }
import ../main { play }
import ../reports

with scenarios, test_tabs

fn soon_says(tab: BrowserTab, text: Str) -> Bool {
  becomes_true(5s, () => tab.has_text(css("dialog"), text))
}

test "the question follows a colleague's clearing and report, and then clears only its own" {
  play(() => {
    (kaisa, mikko) = (report_car(), controller("mikko"))
    kaisa.send(blocking("Erottaja", "Ylioppilastalo", :snow))
    (tab, cut) = (kaisa.open_tab("/control"), what_runs())
    tab.click("Clear Parked car at Erottaja–Ylioppilastalo")
    expect tab.is_visible("The stretch stays closed until 1 other report is cleared.")

    _ = mikko.send(clearing(open_problems()[1]))
    expect soon_says(tab, "The stretch reopens.")
    mikko.send(blocking("Erottaja", "Ylioppilastalo", :collision))
    expect soon_says(tab, "The stretch stays closed until 1 other report is cleared.")

    tab.click("Clear it")
    expect tab.is_visible("Erottaja–Ylioppilastalo stays closed until 1 other report is cleared.")
    expect open_problems().map(it => it.details.cause) == [:collision] and what_runs() == cut
  })
}

// What a colleague does on the stretch between Kamppi and Kaisaniemi.
type Step = report | report_backward | report_longer | announce | clear_oldest | undo

fn outcome(other_reports: Int) -> Text {
  match other_reports {
    0 => "reopens"
    1 => "stays closed until 1 other report is cleared"
    else => "stays closed until {other_reports} other reports are cleared"
  }
}

test "whatever comes and goes, each question says what clearing would do" (steps: [Step; 5]) {
  set_time_limit(3m)
  play(() => {
    add_test_lines()
    (kaisa, mikko) = (controller("kaisa"), controller("mikko"))
    mikko.send(blocking("Kaisaniemi", "Kamppi", :snow))

    // A report on several stretches has a dialog of its own.
    (stops, place): (List<Str>, Str) = each(
      (["Kamppi", "Kaisaniemi"], "Kamppi–Kaisaniemi"),
      (["Kamppi", "Kaisaniemi", "Hakaniemi"], "Kamppi–Kaisaniemi and 1 more"),
    )

    kaisa.send(reporting_all(along(stops)))
    tab = kaisa.open_tab("/control")
    tab.click("Clear Public event at {place}")
    var others = 1, cleared = 0
    for step in steps {
      match step {
        :report => mikko.send(blocking("Kamppi", "Kaisaniemi"))
        :report_backward => mikko.send(blocking("Kaisaniemi", "Kamppi"))
        :report_longer => mikko.send(
          Server.reports.add(along(["Erottaja", "Kamppi", "Kaisaniemi"]), Details { cause: :snow })
        )
        :announce => {
          mikko.send(announcing(["Kamppi", "Kaisaniemi"], Clock.now() + 3s))
          wait(3s)
        }
        :clear_oldest => {
          oldest = open_problems().first_where(it => it.details.cause != :event) else continue
          _ = mikko.send(clearing(oldest))
          cleared += 1
        }
        :undo => {
          if cleared == 0 { continue }
          mikko.send(undoing_newest())
          cleared -= 1
        }
      }

      others += if step is :clear_oldest { -1 } else { 1 }
      expect becomes_true(5s, () => {
        tab.texts(css("dialog > p, .stretch-boxes small"))[0].contains(outcome(others))
      })
    }
  })
}

test "the question clears nothing if it's declined, or its report changes or ends meanwhile" {
  play(() => {
    (kaisa, mikko) = (report_car(), controller("mikko"))
    (tab, car) = (kaisa.open_tab("/control"), open_problems()[0])
    tab.click("Clear Parked car at Erottaja–Ylioppilastalo")
    expect tab.is_focused("Cancel")
    if each(true, false) { tab.click("Cancel") } else { tab.press("escape") }
    expect tab.count(css("dialog")) == 0 and open_problems() == [car]

    tab.click("Clear Parked car at Erottaja–Ylioppilastalo")
    _ = mikko.send(Server.reports.update(car.id, Edit.of(car.details, Details { cause: :snow })))
    wait(2s)
    tab.click("Clear it")
    expect tab.screen().contains("this has changed") and open_problems().size == 1

    tab.click("Clear Snow or ice at Erottaja–Ylioppilastalo")
    _ = mikko.send(clearing(open_problems()[0]))
    expect becomes_true(5s, () => tab.count(css("dialog")) == 0)
  })
}

test "the question stays open while its card moves down the desk" {
  play(() => {
    load_sample()
    (kaisa, mikko) = (controller("kaisa"), controller("mikko"))
    kaisa.send(blocking("Erottaja", "Ylioppilastalo", :snow))
    kaisa.send(blocking("Eira", "Viiskulma", :snow))
    kaisa.send(blocking("Ylioppilastalo", "Erottaja"))
    tab = kaisa.open_tab("/control")
    tab.click("Clear Parked car at Ylioppilastalo–Erottaja")
    _ = mikko.send(clearing(open_problems()[0]))
    expect soon_says(tab, "The stretch reopens.")
    expect tab.texts(css(".closure h3")) == ["Eira–Viiskulma", "Ylioppilastalo–Erottaja"]

    tab.click("Clear it")
    expect open_problems().map(it => it.stretches) == [along(["Eira", "Viiskulma"])]
  })
}

test "a change to the report stops just one clearing, even if it came before the question" {
  play(() => {
    (kaisa, mikko) = (report_car(), controller("mikko"))
    (tab, car) = (kaisa.open_tab("/control"), open_problems()[0])
    is_asked_first = each(false, true)
    if is_asked_first { tab.click("Clear Parked car at Erottaja–Ylioppilastalo") }
    _ = mikko.send(Server.reports.update(car.id, Edit.of(car.details, Details { cause: :snow })))
    wait(2s)
    if not is_asked_first { tab.click("Clear Snow or ice at Erottaja–Ylioppilastalo") }
    expect tab.texts(css("dialog h2")) == ["Clear Snow or ice at Erottaja–Ylioppilastalo?"]
    tab.click("Clear it")
    expect tab.screen().contains("this has changed") and open_problems().size == 1

    tab.click("Clear Snow or ice at Erottaja–Ylioppilastalo")
    tab.click("Clear it")
    expect open_problems() == []
  })
}

test "while a clearing is on its way, its button is busy, and another report can be cleared" {
  play(() => {
    kaisa = report_car()
    kaisa.send(blocking("Eira", "Viiskulma", :snow))
    tab = kaisa.open_tab("/control")
    (car, snow) =
      ("Clear Parked car at Erottaja–Ylioppilastalo", "Clear Snow or ice at Eira–Viiskulma")
    tab.set_network(:late_request(10s))
    tab.click(car)
    tab.click("Clear it")
    expect tab.attribute(car, "aria-busy") == "true" and tab.attribute(snow, "aria-busy") != "true"
    tab.click(car)
    expect tab.count(css("dialog")) == 0

    tab.click(snow)
    tab.click("Clear it")
    wait(45s)
    expect tab.is_visible("All track is clear.")
  })
}

test "the question outlasts the late answer to an update that was left" {
  play(() => {
    kaisa = report_car()
    kaisa.send(blocking("Eira", "Viiskulma", :snow))
    tab = kaisa.open_tab("/control")
    tab.click("Update Snow or ice at Eira–Viiskulma")
    tab.type("Message to passengers", "Walk.")
    tab.set_network(:late_request(10s))
    tab.click("Save")
    tab.press("escape")
    tab.click("Clear Parked car at Erottaja–Ylioppilastalo")
    wait(25s)
    expect open_problems()[1].details.message == "Walk."
    expect tab.texts(css("dialog h2")) == ["Clear Parked car at Erottaja–Ylioppilastalo?"]
  })
}
