import time { Date }
import ./fixtures { Fixture }

// A day of January 2027.
pub fn january(day: Int) -> Date { Date.of(2027, 1, day) else panic("January has that day") }

pub fn fixture_on(day: Int, competition: Str = "League") -> Fixture {
  Fixture {
    id: "{competition} {day}",
    date: january(day),
    competition,
    home: "Rovers",
    away: "City",
  }
}
