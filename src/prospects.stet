// What a forecast has to say, for proofs. None of this is built.

import time { Date }
import ./competitions { Games }
import ./courses { Course }
import ./fixtures { Fixture }
import ./forecasts { Availability, Forecast, Risk, Upcoming }
import ./players { Player }
import ./standings { Standing }
import ./timelines { Calendar, Event }

// All that a forecast is made from.
pub spec data Prospect { calendar: Calendar, player: Player, present: Standing, ahead: List<Event> }

pub spec fn Prospect.has(self, fixture: Fixture) -> Bool { @ahead.has(:fixture(fixture)) }

// The player's standing before kickoff on a later day, if all stays calm.
pub spec fn Prospect.morning(self, day: Date) -> Standing {
  opaque
  Course { calendar: @calendar, player: @player, is_calm: true }.morning(@present, @ahead, day)
}

pub spec fn Prospect.availability(self, fixture: Fixture) -> Availability {
  if fixture.is_postponed { return :postponed }
  if @morning(fixture.date).bars(fixture) { :banned } else { :free }
}

// Whether the matches that are listed are right, and include all that the player misses.
pub spec fn Prospect.confirms_matches(self, matches: [Upcoming]) -> Bool {
  are_right = every next in matches {
    @has(next.fixture) and next.availability == @availability(next.fixture)
  }

  are_right and every fixture: Fixture {
    if @has(fixture) and @availability(fixture) is :banned {
      any next in matches { next.fixture == fixture }
    }
  }
}

// Whether the return is the first match after all those that the player misses.
pub spec fn Prospect.confirms_return(self, forecast: Forecast, back: Upcoming?) -> Bool {
  if not forecast.matches.any(next => next.availability is :banned) { return back is none }
  if back is some(next) and not @is_after_absences(forecast, next.fixture) { return false }
  every fixture: Fixture {
    if @is_after_absences(forecast, fixture) {
      back is some(next) and next.fixture.date <= fixture.date
    }
  }
}

spec fn Prospect.is_after_absences(self, forecast: Forecast, fixture: Fixture) -> Bool {
  @has(fixture) and not fixture.is_postponed and not forecast.misses_any_from(fixture.date)
}

pub spec fn Prospect.can_play(self, fixture: Fixture) -> Bool {
  @has(fixture) and @availability(fixture) is :free
}

pub spec fn Prospect.can_play_in(self, competition: Text) -> Bool {
  any fixture: Fixture { @can_play(fixture) and fixture.competition == competition }
}

// Whether this is the first match of its competition that the player can play.
pub spec fn Prospect.is_next(self, fixture: Fixture) -> Bool {
  @can_play(fixture) and every other: Fixture {
    if @can_play(other) and other.competition == fixture.competition { fixture.date <= other.date }
  }
}

// The ban for a yellow in that competition, on the morning of that day.
pub spec fn Prospect.price(self, standing: Standing, competition: Text, day: Date) -> Games? {
  standing.price_of_caution(try @calendar.competitions.get(competition), day)
}

// Whether a yellow in the match that the warning names, or today if it names none, earns that ban.
pub spec fn Prospect.is_real(self, risk: Risk, today: Date) -> Bool {
  fixture = risk.next?.fixture
    else return not @can_play_in(risk.competition)
      and risk.cautions > 0
      and risk.cautions == @present.cautions_in(risk.competition)
      and risk.games == @price(@present, risk.competition, today)

  @is_next(fixture)
    and risk.competition == fixture.competition
    and risk.cautions == @morning(fixture.date).cautions_in(risk.competition)
    and risk.games == @price(@morning(fixture.date), risk.competition, fixture.date)
}

// Whether there's a warning for this match, if a yellow in it would ban the player.
pub spec fn Prospect.is_heeded(self, fixture: Fixture, risks: [Risk]) -> Bool {
  @price(@morning(fixture.date), fixture.competition, fixture.date) is none
    or any risk in risks { risk.next?.fixture == fixture }
}

// The same, for a competition in which the player has no match to play.
pub spec fn Prospect.is_heeded_today(self, competition: Text, risks: [Risk], today: Date) -> Bool {
  @present.cautions_in(competition) == 0
    or @price(@present, competition, today) is none
    or any risk in risks { risk.competition == competition }
}

// Whether each warning is real, and none is left out.
pub spec fn Prospect.confirms_risks(self, risks: [Risk], today: Date) -> Bool {
  (every risk in risks { @is_real(risk, today) })
    and (every fixture: Fixture {
      if @is_next(fixture) { @is_heeded(fixture, risks) }
    })
    and every name: Text { @can_play_in(name) or @is_heeded_today(name, risks, today) }
}
