// What lies ahead for a player if nobody shows them another card or rescinds a ban.

import time { Date }
import ./competitions { Competition, Games }
import ./courses { Course, morning_lasts }
import ./fixtures { Fixture }
import ./players { Player }
import ./records { Count, Record }
import ./standings { Standing }
import ./timelines { Calendar, Event, is_in_order }

pub type Availability = free | banned | postponed

// A match of the team that the player will be with on its day.
pub data Upcoming { fixture: Fixture, team: Text, availability: Availability }

// The player is one booking away from a ban of `games`.
pub data Risk {
  competition: Text,
  cautions: Count,
  games: Games,
  next: Upcoming?,  // the next match of that competition that they can play, if one is scheduled
}

pub data Forecast {
  // Every match up to the last that the player misses, and on to their return if there's a fixture
  // for it. It's empty if they miss none.
  matches: List<Upcoming>,

  // For each of the record's bans, the games that no scheduled fixture will serve.
  unscheduled: List<Count>,
  risks: List<Risk>,
}

pub fn Forecast.is_out_on(self, day: Date) -> Bool {
  @matches.any(next => next.availability is :banned and next.fixture.date == day)
}

// The first match after the last one that the player misses.
pub fn Forecast.return_match(self) -> Upcoming? {
  last = try @matches.last()
  if last.availability is :free { last } else { none }
}

// Whether the player misses a match on that day or later.
pub spec fn Forecast.misses_any_from(self, day: Date) -> Bool {
  any next in @matches { next.availability is :banned and day <= next.fixture.date }
}

// All that a forecast is made from.
pub spec data Prospect { calendar: Calendar, player: Player, present: Standing, ahead: List<Event> }

pub spec fn Prospect.has(self, fixture: Fixture) -> Bool { @ahead.has(:fixture(fixture)) }

// The player's standing before kickoff on a later day, if all stays calm.
pub spec fn Prospect.morning(self, day: Date) -> Standing {
  opaque
  Course { calendar: @calendar, player: @player, is_calm: true }.morning(@present, @ahead, day)
}

pub spec fn Prospect.availability(self, fixture: Fixture) -> Availability {
  if fixture.is_postponed { return :postponed }
  if @morning(fixture.date).bars(fixture) { :banned } else { :free }
}

// Whether the matches that are listed are right, and include all that the player misses.
pub spec fn Prospect.confirms_matches(self, matches: [Upcoming]) -> Bool {
  (every next in matches {
    @has(next.fixture) and next.availability == @availability(next.fixture)
  })
    and every fixture: Fixture {
      if @has(fixture) and @availability(fixture) is :banned {
        any next in matches { next.fixture == fixture }
      }
    }
}

// Whether the return is the first match after all those that the player misses.
pub spec fn Prospect.confirms_return(self, forecast: Forecast, back: Upcoming?) -> Bool {
  if not forecast.matches.any(next => next.availability is :banned) { return back is none }
  (if back is some(next) {
    @has(next.fixture)
      and not next.fixture.is_postponed
      and not forecast.misses_any_from(next.fixture.date)
  })
    and every fixture: Fixture {
      if @has(fixture) and not fixture.is_postponed and not forecast.misses_any_from(fixture.date) {
        back is some(next) and next.fixture.date <= fixture.date
      }
    }
}

pub spec fn Prospect.can_play(self, fixture: Fixture) -> Bool {
  @has(fixture) and @availability(fixture) is :free
}

pub spec fn Prospect.can_play_in(self, competition: Text) -> Bool {
  any fixture: Fixture { @can_play(fixture) and fixture.competition == competition }
}

// Whether this is the first match of its competition that the player can play.
pub spec fn Prospect.is_next(self, fixture: Fixture) -> Bool {
  @can_play(fixture) and every other: Fixture {
    if @can_play(other) and other.competition == fixture.competition { fixture.date <= other.date }
  }
}

// The ban for a yellow in that competition, on the morning of that day.
pub spec fn Prospect.price(self, standing: Standing, competition: Text, day: Date) -> Games? {
  standing.price_of_caution(try @calendar.competitions.get(competition), day)
}

// Whether a yellow in the match that the warning names, or today if it names none, earns that ban.
pub spec fn Prospect.is_real(self, risk: Risk, today: Date) -> Bool {
  fixture = risk.next?.fixture
    else return not @can_play_in(risk.competition)
      and risk.cautions > 0
      and risk.cautions == @present.cautions_in(risk.competition)
      and risk.games == @price(@present, risk.competition, today)

  @is_next(fixture)
    and risk.competition == fixture.competition
    and risk.cautions == @morning(fixture.date).cautions_in(risk.competition)
    and risk.games == @price(@morning(fixture.date), risk.competition, fixture.date)
}

// Whether there's a warning for this match, if a yellow in it would ban the player.
pub spec fn Prospect.is_heeded(self, fixture: Fixture, risks: [Risk]) -> Bool {
  @price(@morning(fixture.date), fixture.competition, fixture.date) is none
    or any risk in risks { risk.next?.fixture == fixture }
}

// The same, for a competition in which the player has no match to play.
pub spec fn Prospect.is_heeded_today(self, competition: Text, risks: [Risk], today: Date) -> Bool {
  @present.cautions_in(competition) == 0
    or @price(@present, competition, today) is none
    or any risk in risks { risk.competition == competition }
}

// Whether each warning is real, and none is left out.
pub spec fn Prospect.confirms_risks(self, risks: [Risk], today: Date) -> Bool {
  (every risk in risks { @is_real(risk, today) })
    and (every fixture: Fixture {
      if @is_next(fixture) { @is_heeded(fixture, risks) }
    })
    and every name: Text { @can_play_in(name) or @is_heeded_today(name, risks, today) }
}

// Whether the matches that are played come in order of date, one to a day.
spec fn is_chronological(matches: [Upcoming]) -> Bool {
  every later, second in matches {
    every earlier in 0..later {
      matches[earlier].fixture.is_postponed
        or second.fixture.is_postponed
        or matches[earlier].fixture.date < second.fixture.date
    }
  }
}

// `present` is the player's record before kickoff on `day`, and `ahead` has their events from then.
pub fn forecast(
  calendar: Calendar,
  player: Player,
  present: Record,
  ahead: [Event],
  day: Date,
) -> Forecast {
  proved require is_in_order(ahead)

  spec prospect = Prospect { calendar, player, present: present.standing(), ahead }
  claim prospect.confirms_matches(result.matches)
  claim prospect.confirms_return(result, result.return_match())
  claim prospect.confirms_risks(result.risks, day)

  spec calm = Course { calendar, player, is_calm: true }
  var record = copy present, matches = List<Upcoming>(), risks = List<Risk>()
  var with_next_match = Set<Text>()
  for at, event in ahead {
    invariant identical(record.standing(), calm.after(present.standing(), ahead[..at]))
    invariant every next in matches {
      ahead[..at].has(:fixture(next.fixture))
        and next.availability == prospect.availability(next.fixture)
    }

    invariant every fixture: Fixture {
      if ahead[..at].has(:fixture(fixture)) {
        any next in matches { next.fixture == fixture }
      }
    }

    invariant is_chronological(matches)
    invariant every name: Text {
      with_next_match.has(name) == any next in matches {
        next.availability is :free and next.fixture.competition == name
      }
    }

    invariant every risk in risks { prospect.is_real(risk, day) }
    invariant every next in matches {
      if prospect.is_next(next.fixture) { prospect.is_heeded(next.fixture, risks) }
    }

    match event {
      :amnesty(_, competition) => record.grant_amnesty(competition)
      :rescission(_) => {}
      :fixture(fixture) => {
        prove if not fixture.is_postponed {
          identical(record.standing(), prospect.morning(fixture.date))
        } by {
          morning_lasts(calm, present.standing(), ahead, at, fixture)
        }

        availability = attend(fixture, edit record)
        prove availability == prospect.availability(fixture)
        next = Upcoming { fixture, team: player.team_on(fixture.date), availability }
        prove prospect.is_next(fixture)
          == (availability is :free and not with_next_match.has(fixture.competition))
        if availability is :free and with_next_match.add(fixture.competition) {
          rules = calendar.competitions[fixture.competition]
          if risk_in(rules, record, fixture.date, next) is some(risk) { risks.push(risk) }
        }

        matches.push(next)
      }
    }
  }

  // A cup's next round may not be drawn yet, and the cautions still stand.
  prove every name: Text { with_next_match.has(name) == prospect.can_play_in(name) }
  for name, rules in calendar.competitions {
    invariant every risk in risks { prospect.is_real(risk, day) }
    invariant every done: Text {
      _rest.has(done) or with_next_match.has(done) or prospect.is_heeded_today(done, risks, day)
    }

    if with_next_match.has(name) or present.cautions_in(name) == 0 { continue }
    if risk_in(rules, present, day, none) is some(risk) { risks.push(risk) }
  }

  Forecast { matches: until_return(matches), unscheduled: record.bans.map(ban => ban.owed), risks }
}

fn attend(fixture: Fixture, edit record: Record) -> Availability {
  claim identical(record.standing(), (old record).standing().after_match(fixture))
  claim (result is :banned) == (old record).standing().bars(fixture)
  claim (result is :postponed) == fixture.is_postponed

  if record.serve(fixture) { return :banned }
  if fixture.is_postponed { :postponed } else { :free }
}

fn risk_in(rules: Competition, record: Record, day: Date, next: Upcoming?) -> Risk? {
  games = try record.ban_for_next_caution(rules, day)
  Risk { competition: rules.name, cautions: record.cautions_in(rules.name), games, next }
}

fn until_return(matches: [Upcoming]) -> [Upcoming] {
  last_missed = matches.find_last_where(next => next.availability is :banned) else return []
  wait = matches[last_missed..].find_where(next => next.availability is :free) else return matches
  matches[..last_missed + wait + 1]
}
