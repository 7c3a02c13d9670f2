// A match in the calendar.

import time { Date }

pub data Fixture {
  id: Text,
  date: Date,
  competition: Text,
  home: Text,
  away: Text,

  // Whether it was called off, and has no new date yet. If so, `date` is when it was to be played.
  is_postponed: Bool = false,
}

pub fn Fixture.involves(self, team: Str) -> Bool { @home == team or @away == team }

// Whether both are played, on the same day.
pub spec fn Fixture.coincides_with(self, other: Fixture) -> Bool {
  not @is_postponed and not other.is_postponed and @date == other.date
}

// Whether no two of these are played on one day. So none that's played is there twice.
pub spec fn is_one_a_day(fixtures: [Fixture]) -> Bool {
  every later, second in fixtures {
    every first in fixtures[..later] { not first.coincides_with(second) }
  }
}
