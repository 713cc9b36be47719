import calls { Seen }
import test_tabs { css }
import extra/data_table { Query }
import server/scenarios { anonymous, wait }
import ../account { joined, signed_in }
import ../announcing { announce_works, coming, on, wait_until }
import ../history
import ../main { play }
import ../people { invited }
import ../planning { add_test_lines }
import ../reports { along, blocking, clearing, controller, open_problems }

with scenarios, test_tabs

test "the history says who reported and cleared each problem, and how long it lasted" {
  play(() => {
    add_test_lines()
    (kaisa, mikko) = (controller("kaisa"), controller("mikko"))
    kaisa.send(blocking("Töölö", "Meilahti", :snow))
    wait(1h)
    mikko.send(blocking("Eira", "Erottaja"))
    kaisa.send(blocking("Vallila", "Käpylä"))
    wait(20m)
    for problem in open_problems()[..2] { _ = mikko.send(clearing(problem)) }

    tab = invited("pia", :planner).0.open_tab("/")
    tab.click("History")
    expect tab.texts(css("tbody td")) == [
      "Eira–Erottaja", "Parked car", "Mar 1, 2027, 10:00 AM", "20m", "mikko", "mikko",
      "Töölö–Meilahti", "Snow or ice", "Mar 1, 2027, 9:00 AM", "1h 20m", "kaisa", "mikko",
    ]

    tab.visit("/history?sort=-minutes")
    expect tab.texts(css("tbody td:first-child")) == ["Töölö–Meilahti", "Eira–Erottaja"]
    tab.type(css("input[type=search]"), "toolo snow")
    wait(1s)
    expect tab.texts(css("tbody td:first-child")) == ["Töölö–Meilahti"]
  })
}

test "an announced closure lasts from its start, and what was cancelled has no length" {
  play(() => {
    announce_works()
    controller("mikko")
      .send(Server.reports.cancel(Seen.of(coming()[0]), along(["Käenkuja", "Sörnäinen"])))
    wait_until(on(:saturday, "19:00"))
    admin = signed_in("admin")
    _ = admin.send(clearing(open_problems()[0]))
    tab = admin.open_tab("/history")
    expect tab.texts(css("tbody td:is(:first-child, :nth-child(4), :last-child)")) == [
      "Hakaniemi–Haapaniemi, Haapaniemi–Käenkuja",
      "11h",
      "Admin",
      "Käenkuja–Sörnäinen",
      "Cancelled",
      "mikko",
    ]

    expect tab.texts(css("td:nth-child(3) small"))[0] == "for Mar 6, 2027, 8:00 AM"
    tab.visit("/history?search=cancelled")
    expect tab.texts(css("tbody td:first-child")) == ["Käenkuja–Sörnäinen"]
  })
}

test "passengers and visitors can't read the history" {
  play(() => {
    expect joined("ann").send(Server.history.list(Query {})) fails e and e.kind is :forbidden
    expect anonymous().send(Server.history.list(Query {})) fails e and e.kind is :signed_out
  })
}
