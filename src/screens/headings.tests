// What a card with several stretches is headed.
import calls { Seen }
import test_tabs { css, open_tab }
import server/scenarios
import ../../share/problems { Details }
import ../helpers/accounts { controller, signed_in }
import ../helpers/clock { on }
import ../helpers/networks { load_sample }
import ../helpers/reporting { along, announcing, blocking, reporting_all }
import ../helpers/running { open_problems }
import ../main { play }
import ../planning
import ../reports
import ../sample { planned }

with scenarios, test_tabs

fn on_board(selector: Str) -> List<Text> {
  open_tab("/", browser: "passenger").texts(css(selector))
}

test "a card is headed by the two stops that its stretches are between, or else by its first" {
  play(() => {
    load_sample()
    kaisa = controller("kaisa")
    stops: [Str] = ["Sörnäinen", "Käenkuja", "Haapaniemi", "Hakaniemi"]
    kaisa.send(reporting_all(along(stops)))
    kaisa.send(announcing(stops, on(:tuesday, "08:00")))
    expect on_board(".closure h3") == ["Hakaniemi to Sörnäinen", "Hakaniemi to Sörnäinen"]
    expect on_board(".closure:not(.coming) .stretches li")
      == ["Sörnäinen–Käenkuja", "Käenkuja–Haapaniemi", "Haapaniemi–Hakaniemi"]

    middle = along(["Haapaniemi", "Käenkuja"])
    _ = kaisa.send(Server.reports.clear(Seen.of(open_problems()[0]), middle))
    kaisa.send(reporting_all(along(["Fredrikinkatu", "Erottaja", "Ylioppilastalo"])))
    kaisa.send(blocking("Eira", "Viiskulma"))
    expect on_board(".closure:not(.coming) h3")
      == ["Sörnäinen–Käenkuja and 1 more", "Fredrikinkatu to Ylioppilastalo", "Eira–Viiskulma"]
  })
}

test "a heading goes by the first line on the board that has just those stretches in a row" {
  play(() => {
    admin = signed_in("admin")
    for plan in [planned("10", "*E, *D, *C, *B, *A"), planned("9", "*B, *C, *D, *F")] {
      _ = admin.send(Server.planning.add_line(plan))
    }

    for stretches in [
      along(["D", "C", "B"]),
      along(["C", "D"]) + along(["D", "E"]),
      along(["B", "C"]) + along(["A", "B"]) + along(["C", "D", "E"]),
      along(["E", "D", "F"]),
      along(["D", "F"]) + along(["A", "B", "C", "D"]),
    ] {
      details = Details { cause: :works, starts_at: on(:tuesday, "08:00") }
      admin.send(Server.reports.add(stretches, details))
    }

    rest: List<Text> = ["E to C", "E to A", "E–D and 1 more", "D–F and 3 more"]
    expect on_board(".line-card .line-badge") == ["9", "10"]
    expect on_board(".coming h3") == ["B to D"] + rest

    admin.send(blocking("A", "B"))
    expect on_board(".line-card .line-badge") == ["10", "9"]
    expect on_board(".coming h3") == ["D to B"] + rest
  })
}
