// A network to try the app with. It's loosely based on Helsinki's, and isn't fit to travel by.
import calls
import server/backend { Tx }
import ../share/lines { Color, LineNumber }
import ../share/stops { StopName }
import ./access
import ./planning
import ./planning { Plan, PlannedStop }
import ./state { State }

export mutation load(edit db: State, edit tx: Tx) {
  access.permit(tx.role, :plan)
  if db.lines.size() > 0 {
    fail calls.invalid("The sample can only be loaded while there are no lines.")
  }

  for plan in sample_plans() { _ = planning.add(edit db, edit tx, plan) }
}

// Reads a list such as "*Eira, Erottaja, *Kallio", in which a star marks a turning point.
pub fn planned(number: LineNumber, route: Str, color: Color = :blue) -> Plan {
  stops = route.split(',').list().map(entry => PlannedStop {
    name: StopName.of(entry.replace("*", "").trim()) else panic("that isn't a stop's name"),
    can_turn: entry.has('*'),
  })

  Plan { number, color, stops }
}

fn sample_plans() -> List<Plan> {
  [
    planned(
      "1",
      """
        *Eira, Viiskulma, Fredrikinkatu, Erottaja, Ylioppilastalo, *Lasipalatsi, Sammonkatu,
        Töölöntori, *Ooppera, Kaupunginpuutarha, Linnanmäki, *Urheilutalo, Helsinginkatu,
        *Sörnäinen, Lautatarhankatu, Hattulantie, Mäkelänrinne, Kimmontie, *Käpylä
        """,
      :blue,
    ),
    planned(
      "2",
      """
        *Olympiaterminaali, Eteläranta, *Kauppatori, Senaatintori, Aleksanterinkatu,
        Ylioppilastalo, *Lasipalatsi, Sammonkatu, Töölöntori, *Ooppera, Töölön halli,
        Kansaneläkelaitos, *Auroran sairaala, Eläintarha, *Pasilan asema
        """,
      :green,
    ),
    planned(
      "3",
      """
        *Olympiaterminaali, Kaivopuisto, Neitsytpolku, *Eiran sairaala, Viiskulma, Fredrikinkatu,
        Erottaja, Ylioppilastalo, *Rautatieasema, Kaisaniemi, *Hakaniemi, Kallion virastotalo,
        Karhupuisto, *Urheilutalo, Alppila, Eläintarha, *Auroran sairaala, *Kuusitie
        """,
      :teal,
    ),
    planned(
      "4",
      """
        *Katajanokka, Vyökatu, Kauppiaankatu, *Ritarihuone, Senaatintori, Aleksanterinkatu,
        Ylioppilastalo, *Lasipalatsi, Kansallismuseo, Hesperian puisto, *Ooppera, Töölön halli,
        Kansaneläkelaitos, *Töölön tulli, Meilahden sairaala, Paciuksenkaari, Laajalahden aukio,
        *Munkkiniemi
        """,
      :pink,
    ),
    planned(
      "6",
      """
        *Hietalahti, Aleksanterin teatteri, Fredrikinkatu, Erottaja, Ylioppilastalo,
        *Rautatieasema, Kaisaniemi, *Hakaniemi, Haapaniemi, Käenkuja, *Sörnäinen, Lautatarhankatu,
        Hauhon puisto, *Paavalinkirkko, Kumpulan kampus, *Arabia
        """,
      :orange,
    ),
    planned(
      "8",
      """
        *Jätkäsaari, Crusellinsilta, *Ruoholahti, Marian sairaala, Perhonkatu, Töölöntori,
        *Ooppera, Kaupunginpuutarha, Linnanmäki, *Urheilutalo, Helsinginkatu, *Sörnäinen,
        Lautatarhankatu, Hauhon puisto, *Paavalinkirkko, Kumpulan kampus, *Arabia
        """,
      :purple,
    ),
    planned(
      "9",
      """
        *Länsiterminaali, Huutokonttori, Ruoholahden villat, *Kampintori, Simonkatu,
        *Rautatieasema, Kaisaniemi, *Hakaniemi, Kallion virastotalo, Karhupuisto, Helsinginkatu,
        Fleminginkatu, Jämsänkatu, *Pasilan asema, *Ilmala
        """,
      :brown,
    ),
    planned(
      "10",
      """
        *Kirurgi, Johanneksenkirkko, *Kolmikulma, Ylioppilastalo, *Lasipalatsi, Kansallismuseo,
        Hesperian puisto, *Ooppera, Töölön halli, Kansaneläkelaitos, *Töölön tulli, Jalavatie,
        *Kuusitie, Ruskeasuo, *Pikku Huopalahti
        """,
      :navy,
    ),
  ]
}
