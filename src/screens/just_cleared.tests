// Undoing a clearing from the desk.
import test_tabs { BrowserTab, css, open_tab }
import server/scenarios { wait }
import ../helpers/accounts { controller, invited, signed_in }
import ../helpers/clock { on, wait_until }
import ../helpers/networks { load_sample }
import ../helpers/reporting {
  along, announcing, blocking, cancelling, clear_at, report_car, reporting_all, undoing_newest,
}
import ../helpers/running { coming, open_problems }
import ../helpers/screens { disrupted, history_column }
import ../main { play }

with scenarios, test_tabs

const car = "Parked car at Erottaja–Ylioppilastalo"

fn listed(tab: BrowserTab) -> List<Text> {
  tab.texts(css(".just-cleared :is(strong, .stretches li, small)"))
}

fn cards(tab: BrowserTab) -> List<Text> { tab.texts(css(".closure :is(h3, .problem > *)")) }

test "a second controller undoes a clearing, and an open board shows the report as it was" {
  play(() => {
    (kaisa, mikko) = (report_car(), controller("mikko"))
    wait_until(on(:monday, "09:20"))
    (desk, board) = (kaisa.open_tab("/control"), open_tab("/", browser: "passenger"))
    expect not desk.is_visible("Just cleared")
    desk.click("Clear {car}")
    desk.click("Clear it")
    wait_until(on(:monday, "09:25"))
    expect board.is_visible("All trams are running normally")
    expect listed(desk) == ["Parked car", "Erottaja–Ylioppilastalo", "Cleared by kaisa at 9:20 AM"]

    second = mikko.open_tab("/control")
    second.click("Undo clearing {car}")
    expect second.is_visible("{car} is back on the board.")
    wait(2s)
    expect disrupted(board) == ["1", "3", "6"]
    expect board.texts(css("p.running"))[0] == "Runs only Lasipalatsi–Käpylä"
    expect cards(board) == [
      "Erottaja–Ylioppilastalo",
      "Parked car",
      "Tow truck on its way",
      "Since 9:00 AM · Expected to clear by 10:00 AM",
    ]

    expect not desk.is_visible("Just cleared") and not second.is_visible("Just cleared")
    expect not board.received_text().contains("kaisa")
      and not board.received_text().contains("mikko")
  })
}

test "a desk that's left open drops a clearing within five seconds of its tenth minute" {
  play(() => {
    kaisa = report_car()
    clear_at(kaisa, "09:20")
    wait_until(on(:monday, "09:29") + each(0s, 700ms, 1400ms))
    desk = kaisa.open_tab("/control")
    wait_until(on(:monday, "09:30") - 1s)
    expect desk.is_visible("Just cleared")
    wait_until(on(:monday, "09:30") + 5s)
    expect not desk.is_visible("Just cleared") and desk.is_visible("All track is clear.")
  })
}

test "a report comes back overdue, and can be updated, cleared and brought back again" {
  play(() => {
    kaisa = report_car()
    clear_at(kaisa, "09:58")
    wait_until(on(:monday, "10:03"))
    desk = kaisa.open_tab("/control")
    desk.click("Undo clearing {car}")
    overdue: Text = "Since 9:00 AM · Taking longer than expected"
    expect cards(desk)[2..] == ["Tow truck on its way", overdue]
    desk.click("Update {car}")
    desk.type("Message to passengers", "The tow truck is late.")
    desk.click("Save")

    wait_until(on(:monday, "10:20"))
    desk.click("Clear {car}")
    desk.click("Clear it")
    wait_until(on(:monday, "10:21"))
    desk.click("Undo clearing {car}")
    expect cards(open_tab("/", browser: "passenger"))[2..] == ["The tow truck is late.", overdue]

    // This counts from just after 9:00, and is rounded down.
    clear_at(kaisa, "10:30")
    expect history_column(4) == ["1h 29m", "Undone by kaisa", "Undone by kaisa"]
  })
}

test "a controller whose undo arrives second is told who undid it" {
  play(() => {
    (kaisa, mikko) = (report_car(), controller("mikko"))
    clear_at(kaisa, "09:20")
    desk = kaisa.open_tab("/control")
    desk.set_network(:late_request(3s))
    desk.click("Undo clearing {car}")
    mikko.send(undoing_newest())
    wait(10s)
    expect desk.is_visible("mikko has already undone that clearing.")
    expect desk.count(css(".closure .problem")) == 1 and not desk.is_visible("Just cleared")
  })
}

test "an undo whose reply is lost is made once, and isn't refused" {
  play(() => {
    kaisa = report_car()
    clear_at(kaisa, "09:20")
    desk = kaisa.open_tab("/control")
    desk.set_network(each(:lost_request(1), :lost_reply(1), :repeat(5s)))
    desk.click("Undo clearing {car}")
    wait(45s)
    expect open_problems().size == 1 and not desk.screen().contains("already undone")
  })
}

test "the newest clearing is first, a cancelling isn't listed, and a planner has no buttons" {
  play(() => {
    (kaisa, admin) = (report_car(), signed_in("admin"))
    kaisa.send(blocking("Ooppera", "Töölön halli", :snow))
    kaisa.send(announcing(["Eira", "Viiskulma"], on(:tuesday, "09:00")))
    clear_at(kaisa, "09:20")
    clear_at(admin, "09:21", :snow)
    wait_until(on(:monday, "09:22"))
    kaisa.send(cancelling(coming()[0]))

    (desk, planner) = (kaisa.open_tab("/control"), invited("pia", :planner).0.open_tab("/control"))
    snow: List<Text> = ["Snow or ice", "Ooppera–Töölön halli", "Cleared by Admin at 9:21 AM"]
    expect listed(desk)
      == snow + ["Parked car", "Erottaja–Ylioppilastalo", "Cleared by kaisa at 9:20 AM"]
    expect listed(planner) == listed(desk) and planner.count(css("main button")) == 0

    desk.click("Undo clearing {car}")
    expect disrupted(open_tab("/", browser: "passenger")) == ["1", "3", "6"]
      and listed(desk) == snow
  })
}

test "each clearing of a report is listed with its own stretches, and undone by itself" {
  play(() => {
    load_sample()
    kaisa = controller("kaisa")
    kaisa.send(reporting_all(along(["Hakaniemi", "Haapaniemi", "Käenkuja", "Sörnäinen"])))
    desk = kaisa.open_tab("/control")
    desk.click("Clear Public event at Hakaniemi–Haapaniemi and 2 more")
    desk.click("Käenkuja–Sörnäinen")
    desk.click("Clear 2 stretches")
    desk.click("Clear Public event at Käenkuja–Sörnäinen")
    desk.click("Clear it")
    expect desk.texts(css(".just-cleared .stretches li"))
      == ["Käenkuja–Sörnäinen", "Hakaniemi–Haapaniemi", "Haapaniemi–Käenkuja"]

    desk.click("Undo clearing Public event at Hakaniemi–Haapaniemi and 1 more")
    expect desk.texts(css(".closure h3")) == ["Hakaniemi to Käenkuja"]
    expect desk.texts(css(".just-cleared .stretches li")) == ["Käenkuja–Sörnäinen"]
  })
}
