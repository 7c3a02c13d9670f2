import time { Date }
import ./fixtures { Fixture }
import ./seasons { Season }

// A day of January 2027.
pub fn january(day: Int) -> Date { Date.of(2027, 1, day) else panic("January has that day") }

pub fn fixture_on(day: Int, competition: Str = "League") -> Fixture {
  Fixture {
    id: "{competition} {day}",
    date: january(day),
    competition,
    home: "Rovers",
    away: "City",
  }
}

// Ana plays for Rovers, who meet City in the League on January 2, 9, 16 and 23 (L2 to L23), and
// Town in the Cup on the 12th (C12).
pub fn small_season() -> Season {
  var season = Season()
  for name in ["League", "Cup"] { season.add_competition(name) }
  for name in ["Rovers", "City", "Town"] { season.add_team(name) }
  season.add_player("Ana", "Rovers")
  for day in [2, 9, 16, 23] {
    season.add_fixture("L{day}", january(day), "League", "Rovers", "City")
  }

  season.add_fixture("C12", january(12), "Cup", "Town", "Rovers")
  season
}

// Ana is sent off on January 2, for two games.
pub fn with_red_card() -> Season {
  var season = small_season()
  season.set_dismissal("League", :red, 2)
  season.add_card("L2", "Ana", :red)
  season
}
