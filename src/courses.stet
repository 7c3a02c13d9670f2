// How a player's standing follows from their timeline, for proofs. None of this is built.

import time { Date }
import ./fixtures { Fixture }
import ./players { Booking, Player, Rescission }
import ./standings { Standing }
import ./timelines { Calendar, Event, is_in_order }

// One way for a player's events to go. A calm course, which a forecast takes, leaves out their
// cards and rescissions.
pub spec data Course { calendar: Calendar, player: Player, is_calm: Bool }

pub spec fn Course.step(self, standing: Standing, event: Event) -> Standing {
  match event {
    :amnesty(_, competition) => standing.after_amnesty(competition)
    :rescission(rescission) => if @is_calm {
      standing
    } else {
      standing.after_rescission(rescission)
    }
    :fixture(fixture) => {
      if @is_calm or fixture.is_postponed { return standing.after_match(fixture) }
      booking = @player.bookings.get(fixture.id) else return standing.after_match(fixture)
      rules =
        @calendar.competitions.get(fixture.competition) else return standing.after_match(fixture)
      standing.after_match(fixture).after_booking(rules, fixture, booking)
    }
  }
}

pub spec fn Course.after(self, start: Standing, events: [Event]) -> Standing {
  last = events.last() else return start
  @step(@after(start, events[..events.size - 1]), last)
}

// How many of the events come before kickoff on that day.
pub spec fn count_before(events: [Event], day: Date) -> Int {
  events.count(event => event.is_before_kickoff(day))
}

// The standing before kickoff on that day.
pub spec fn Course.morning(self, start: Standing, events: [Event], day: Date) -> Standing {
  @after(start, events[..count_before(events, day)])
}

// The events before kickoff are the first ones.
pub proof fn earlier_come_first(events: [Event], day: Date) {
  require is_in_order(events)
  claim every at, event in events {
    event.is_before_kickoff(day) == (at < count_before(events, day))
  }

  if events.size > 0 { earlier_come_first(events[..events.size - 1], day) }
}

// Nothing happens between the morning of a match and its kickoff.
pub proof fn morning_lasts(
  course: Course,
  start: Standing,
  events: [Event],
  at: Int,
  fixture: Fixture,
) {
  require is_in_order(events), 0 <= at < events.size
  require events[at] == :fixture(fixture) and not fixture.is_postponed
  claim count_before(events, fixture.date) <= at
  claim identical(course.after(start, events[..at]), course.morning(start, events, fixture.date))

  earlier_come_first(events, fixture.date)
  from = count_before(events, fixture.date)
  postponed_change_nothing(course, start, events, from, at)
}

proof fn postponed_change_nothing(
  course: Course,
  start: Standing,
  events: [Event],
  from: Int,
  to: Int,
) {
  require 0 <= from <= to <= events.size
  require every at in from..to { events[at] is :fixture(fixture) and fixture.is_postponed }
  claim identical(course.after(start, events[..to]), course.after(start, events[..from]))

  if from < to {
    postponed_change_nothing(course, start, events, from, to - 1)
  }
}
