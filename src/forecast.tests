// Which reports a forecast counts.
import server/scenarios { anonymous }
import ./helpers/accounts { signed_in }
import ./helpers/clock { on, wait_until }
import ./helpers/reporting { announce_works, blocking }
import ./helpers/running { forecast_for, sections_on }
import ./main { play }
import ./service

with scenarios

fn disrupted_at(at: Moment) -> List<Text> {
  forecast_for(at).lines.filter(line => line.status() != :normal).map(line => line.number)
}

test "a forecast counts what will have begun, unless it's expected to clear between now and then" {
  play(() => {
    announce_works()
    (admin, saturday) = (signed_in("admin"), on(:saturday, "08:00"))
    admin.send(blocking("Erottaja", "Ylioppilastalo"))
    admin.send(blocking("Ooppera", "Töölön halli", until: on(:monday, "10:00")))
    expect disrupted_at(saturday) == ["1", "3", "6"]
    expect sections_on("6", at: saturday) == ["Rautatieasema–Hakaniemi", "Sörnäinen–Arabia"]
    expect sections_on("6", at: saturday - 1ms) == ["Rautatieasema–Arabia"]
    expect sections_on("6", at: on(:saturday, "18:00") - 1ms) == sections_on("6", at: saturday)
    expect sections_on("6", at: on(:saturday, "18:00")) == ["Rautatieasema–Arabia"]
    expect forecast_for(saturday - 1ms).coming.size == 1 and forecast_for(saturday).coming == []

    wait_until(on(:monday, "10:30"))
    expect disrupted_at(saturday) == ["1", "2", "3", "4", "6", "10"]
  })
}

test "a time that has passed gives what runs now" {
  play(() => {
    announce_works()
    wait_until(on(:sunday, "09:00"))
    at = each(none, some(on(:friday, "08:00")), some(Moment.epoch()))
    expect forecast_for(at) == anonymous().send(Server.service.current())
  })
}
