// The example in README.md.

import time { Date }
import ./matchday
import ./seasons { Season }

fn date(text: Str) -> Date { Date.parse(text) else panic("that's a date") }

test "a red card rules Ana out of the next match" {
  var season = Season()
  season.add_competition("League")
  for team in ["Rovers", "City"] { season.add_team(team) }
  season.add_player("Ana", "Rovers")
  season.add_fixture("L1", date("2027-01-02"), "League", "Rovers", "City")
  season.add_fixture("L2", date("2027-01-09"), "League", "City", "Rovers")
  season.add_fixture("L3", date("2027-01-16"), "League", "Rovers", "City")
  season.add_card("L1", "Ana", :red)

  today = date("2027-01-09")
  ana = matchday.statuses(season, today)[0]
  expect ana.forecast.is_out_on(today)
  expect ana.forecast.return_match()?.fixture.id == "L3"
}
