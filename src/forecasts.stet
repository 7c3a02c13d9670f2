// What lies ahead for a player if nobody shows them another card or rescinds a ban.

import time { Date }
import ./competitions { Competition, Games }
import ./courses { Course, morning_lasts }
import ./fixtures { Fixture }
import ./players { Player }
import ./prospects { Prospect }
import ./records { Count, Record }
import ./timelines { Calendar, Event, is_in_order }

pub type Availability = free | banned | postponed

// A match of the team that the player will be with on its day.
pub data Upcoming { fixture: Fixture, team: Text, availability: Availability }

// The player is one booking away from a ban of `games`.
pub data Risk {
  competition: Text,
  cautions: Count,
  games: Games,
  next: Upcoming?,  // the next match of that competition that they can play, if one is scheduled
}

pub data Forecast {
  // Every match up to the last that the player misses, and on to their return if there's a fixture
  // for it. It's empty if they miss none.
  matches: List<Upcoming>,

  // For each of the record's bans, the games that no scheduled fixture will serve.
  unscheduled: List<Count>,
  risks: List<Risk>,
}

pub fn Forecast.is_out_on(self, day: Date) -> Bool {
  @matches.any(next => next.availability is :banned and next.fixture.date == day)
}

// The first match after the last one that the player misses.
pub fn Forecast.return_match(self) -> Upcoming? {
  last = try @matches.last()
  if last.availability is :free { last } else { none }
}

// Whether the player misses a match on that day or later.
pub spec fn Forecast.misses_any_from(self, day: Date) -> Bool {
  any next in @matches { next.availability is :banned and day <= next.fixture.date }
}

// Whether the matches that are played come in order of date, one to a day.
spec fn is_chronological(matches: [Upcoming]) -> Bool {
  every later, second in matches {
    every earlier in 0..later {
      matches[earlier].fixture.is_postponed
        or second.fixture.is_postponed
        or matches[earlier].fixture.date < second.fixture.date
    }
  }
}

// `present` is the player's record before kickoff on `day`, and `ahead` has their events from then.
pub fn forecast(
  calendar: Calendar,
  player: Player,
  present: Record,
  ahead: [Event],
  day: Date,
) -> Forecast {
  proved require is_in_order(ahead)

  spec prospect = Prospect { calendar, player, present: present.standing(), ahead }
  claim prospect.confirms_matches(result.matches)
  claim prospect.confirms_return(result, result.return_match())
  claim prospect.confirms_risks(result.risks, day)

  spec calm = Course { calendar, player, is_calm: true }
  var record = copy present, matches = List<Upcoming>(), risks = List<Risk>()
  var with_next_match = Set<Text>()
  for at, event in ahead {
    invariant identical(record.standing(), calm.after(present.standing(), ahead[..at]))
    invariant every next in matches {
      ahead[..at].has(:fixture(next.fixture))
        and next.availability == prospect.availability(next.fixture)
    }

    invariant every fixture: Fixture {
      if ahead[..at].has(:fixture(fixture)) {
        any next in matches { next.fixture == fixture }
      }
    }

    invariant is_chronological(matches)
    invariant every name: Text {
      with_next_match.has(name) == any next in matches {
        next.availability is :free and next.fixture.competition == name
      }
    }

    invariant every risk in risks { prospect.is_real(risk, day) }
    invariant every next in matches {
      if prospect.is_next(next.fixture) { prospect.is_heeded(next.fixture, risks) }
    }

    match event {
      :amnesty(_, competition) => record.grant_amnesty(competition)
      :rescission(_) => {}
      :fixture(fixture) => {
        prove if not fixture.is_postponed {
          identical(record.standing(), prospect.morning(fixture.date))
        } by {
          morning_lasts(calm, present.standing(), ahead, at, fixture)
        }

        availability = attend(fixture, edit record)
        prove availability == prospect.availability(fixture)
        next = Upcoming { fixture, team: player.team_on(fixture.date), availability }
        prove prospect.is_next(fixture)
          == (availability is :free and not with_next_match.has(fixture.competition))
        if availability is :free and with_next_match.add(fixture.competition) {
          rules = calendar.competitions[fixture.competition]
          if risk_in(rules, record, fixture.date, next) is some(risk) { risks.push(risk) }
        }

        matches.push(next)
      }
    }
  }

  // A cup's next round may not be drawn yet, and the cautions still stand.
  prove every name: Text { with_next_match.has(name) == prospect.can_play_in(name) }
  for name, rules in calendar.competitions {
    invariant every risk in risks { prospect.is_real(risk, day) }
    invariant every done: Text {
      _rest.has(done) or with_next_match.has(done) or prospect.is_heeded_today(done, risks, day)
    }

    if with_next_match.has(name) or present.cautions_in(name) == 0 { continue }
    if risk_in(rules, present, day, none) is some(risk) { risks.push(risk) }
  }

  Forecast { matches: until_return(matches), unscheduled: record.bans.map(ban => ban.owed), risks }
}

fn attend(fixture: Fixture, edit record: Record) -> Availability {
  claim identical(record.standing(), (old record).standing().after_match(fixture))
  claim (result is :banned) == (old record).standing().bars(fixture)
  claim (result is :postponed) == fixture.is_postponed

  if record.serve(fixture) { return :banned }
  if fixture.is_postponed { :postponed } else { :free }
}

fn risk_in(rules: Competition, record: Record, day: Date, next: Upcoming?) -> Risk? {
  games = try record.ban_for_next_caution(rules, day)
  Risk { competition: rules.name, cautions: record.cautions_in(rules.name), games, next }
}

fn until_return(matches: [Upcoming]) -> [Upcoming] {
  last_missed = matches.find_last_where(next => next.availability is :banned) else return []
  wait = matches[last_missed..].find_where(next => next.availability is :free) else return matches
  matches[..last_missed + wait + 1]
}
