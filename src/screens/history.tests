import calls { Seen }
import test_tabs { css }
import extra/data_table { Query }
import server/scenarios { anonymous, kill, start, wait }
import ../clearings
import ../helpers/accounts { controller, invited, joined, signed_in }
import ../helpers/clock { on, wait_until }
import ../helpers/networks { add_test_lines, load_sample }
import ../helpers/reporting {
  along, announce_works, announcing, blocking, cancelling, clear_at, clearing, report_car,
  reporting_all, undoing_newest,
}
import ../helpers/running { coming, open_problems }
import ../helpers/screens { history_column }
import ../history
import ../main { play }
import ../reports

with scenarios, test_tabs

test "the history says who reported and cleared each problem, and how long it lasted" {
  play(() => {
    add_test_lines()
    (kaisa, mikko) = (controller("kaisa"), controller("mikko"))
    kaisa.send(blocking("Töölö", "Meilahti", :snow))
    wait(1h)
    mikko.send(blocking("Eira", "Erottaja"))
    kaisa.send(blocking("Vallila", "Käpylä"))
    wait(20m)
    for problem in open_problems()[..2] { _ = mikko.send(clearing(problem)) }

    tab = invited("pia", :planner).0.open_tab("/")
    tab.click("History")
    expect tab.texts(css("tbody td")) == [
      "Eira–Erottaja", "Parked car", "Mar 1, 2027, 10:00 AM", "20m", "mikko", "mikko",
      "Töölö–Meilahti", "Snow or ice", "Mar 1, 2027, 9:00 AM", "1h 20m", "kaisa", "mikko",
    ]

    tab.visit("/history?sort=-minutes")
    expect tab.texts(css("tbody td:first-child")) == ["Töölö–Meilahti", "Eira–Erottaja"]
    tab.type(css("input[type=search]"), "toolo snow")
    wait(1s)
    expect tab.texts(css("tbody td:first-child")) == ["Töölö–Meilahti"]
  })
}

test "an announced closure lasts from its start, and what was cancelled has no length" {
  play(() => {
    announce_works()
    controller("mikko")
      .send(Server.reports.cancel(Seen.of(coming()[0]), along(["Käenkuja", "Sörnäinen"])))
    wait_until(on(:saturday, "19:00"))
    admin = signed_in("admin")
    _ = admin.send(clearing(open_problems()[0]))
    tab = admin.open_tab("/history")
    expect tab.texts(css("tbody td:is(:first-child, :nth-child(4), :last-child)")) == [
      "Hakaniemi–Haapaniemi, Haapaniemi–Käenkuja",
      "11h",
      "Admin",
      "Käenkuja–Sörnäinen",
      "Cancelled",
      "mikko",
    ]

    expect tab.texts(css("td:nth-child(3) small"))[0] == "for Mar 6, 2027, 8:00 AM"
    tab.visit("/history?search=cancelled")
    expect tab.texts(css("tbody td:first-child")) == ["Käenkuja–Sörnäinen"]
  })
}

test "an undone clearing says who undid it in place of a length, and is found and sorted by that" {
  play(() => {
    (kaisa, mikko) = (report_car(), controller("mikko"))
    clear_at(kaisa, "09:20")
    wait_until(on(:monday, "09:21"))
    mikko.send(undoing_newest())
    wait_until(open_problems()[0].reported_at + 50m)
    _ = kaisa.send(clearing(open_problems()[0]))
    kill()
    start([])

    tab = kaisa.open_tab("/history?sort=-minutes")
    car: List<Text> = [
      "Erottaja–Ylioppilastalo",
      "Parked car Tow truck on its way",
      "Mar 1, 2027, 9:00 AM",
    ]
    expect tab.texts(css("tbody td"))
      == car + ["50m", "kaisa", "kaisa"] + car + ["Undone by mikko", "kaisa", "kaisa"]

    kaisa.send(announcing(["Eira", "Viiskulma"], on(:tuesday, "08:00")))
    kaisa.send(cancelling(coming()[0]))
    kaisa.send(blocking("Eira", "Viiskulma"))
    _ = kaisa.send(clearing(open_problems()[0]))
    cases: List<(Str, List<Text>)> = [
      ("sort=minutes", ["Undone by mikko", "Cancelled", "Under a minute", "50m"]),
      ("search=undone", ["Undone by mikko"]),
      ("search=Mikko", ["Undone by mikko"]),
      ("search=undone+by+mikko", ["Undone by mikko"]),
      ("search=cancelled", ["Cancelled"]),
    ]

    for (query, lengths) in cases {
      tab.visit("/history?{query}")
      expect tab.texts(css("tbody td:nth-child(4)")) == lengths
    }
  })
}

test "of a report's two clearings, only the one that was undone is marked" {
  play(() => {
    load_sample()
    kaisa = controller("kaisa")
    kaisa.send(reporting_all(along(["Hakaniemi", "Haapaniemi", "Käenkuja", "Sörnäinen"])))
    for part in [["Hakaniemi", "Haapaniemi"], ["Haapaniemi", "Käenkuja"]] {
      _ = kaisa.send(Server.reports.clear(Seen.of(open_problems()[0]), along(part)))
    }

    kaisa.send(undoing_newest())
    expect history_column(1) == ["Haapaniemi–Käenkuja", "Hakaniemi–Haapaniemi"]
    expect history_column(4) == ["Undone by kaisa", "Under a minute"]
  })
}

test "a script gets a clearing's key as a pair, and whoever ended an entry as its clearer" {
  play(() => {
    kaisa = report_car()
    id = open_problems()[0].id
    clear_at(kaisa, "09:20")
    expect kaisa.post_call(Server.clearings.recent()).contains("\"id\":[\"{id}\",0]")
    entries = kaisa.post_call(Server.history.list(Query {}))
    expect entries.contains("\"id\":\"{id}/0\"") and entries.contains(`"clearer":"kaisa"`)
  })
}

test "passengers and visitors can't read the history" {
  play(() => {
    expect joined("ann").send(Server.history.list(Query {})) fails e and e.kind is :forbidden
    expect anonymous().send(Server.history.list(Query {})) fails e and e.kind is :signed_out
  })
}

test "a report that's cleared and brought back keeps its place, on the board and in the history" {
  play(() => {
    load_sample()
    kaisa = controller("kaisa")
    for report in [
      blocking("Eira", "Viiskulma", :snow),
      blocking("Erottaja", "Ylioppilastalo"),
      blocking("Hakaniemi", "Haapaniemi", :collision),
    ] {
      kaisa.send(report)
      wait(1m)
    }

    for pause in [0m, 1m, 1m] {
      wait(pause)
      _ = kaisa.send(clearing(open_problems()[1]))
      kaisa.send(undoing_newest())
    }

    expect kaisa.open_tab("/").texts(css(".problem strong"))
      == ["Snow or ice", "Parked car", "Collision"]

    for problem in open_problems() { _ = kaisa.send(clearing(problem)) }
    expect history_column(2) == ["Collision"] + List.filled(4, Text("Parked car")) + ["Snow or ice"]
    expect history_column(4) == ["3m", "4m"] + List.filled(3, Text("Undone by kaisa")) + ["5m"]
  })
}

test "the address has the history's order and page, and a search keeps the order" {
  play(() => {
    load_sample()
    kaisa = controller("kaisa")
    for minutes in 1..=30 {
      kaisa.send(blocking("Eira", "Viiskulma", if minutes % 2 == 0 { :snow } else { :parked_car }))
      wait(1m * minutes)
      _ = kaisa.send(clearing(open_problems()[0]))
    }

    tab = kaisa.open_tab("/history?sort=-minutes&page=2")
    lengths = css("tbody td:nth-child(4)")
    expect tab.texts(lengths) == ["5m", "4m", "3m", "2m", "1m"]
    tab.type(css("input[type=search]"), "snow")
    wait(1s)
    expect tab.address() == "/history?sort=-minutes&search=snow"
    expect tab.texts(lengths) == List.filled_by(15, at => Text("{30 - 2 * at}m"))
  })
}
