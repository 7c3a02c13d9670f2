// A match in the calendar.

import time { Date }

pub data Fixture {
  id: Text,
  date: Date,
  competition: Text,
  home: Text,
  away: Text,

  // Whether it was called off, and has no new date yet. If so, `date` is when it was to be played.
  is_postponed: Bool = false,
}

pub fn Fixture.involves(self, team: Str) -> Bool { @home == team or @away == team }
