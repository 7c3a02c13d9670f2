// What lies ahead for a player if nobody shows them another card or rescinds a ban.

import time { Date }
import ./competitions { Competition, Games }
import ./fixtures { Fixture }
import ./players { Player }
import ./records { Count, Record }
import ./timelines { Calendar, Event }

pub type Availability = free | banned | postponed

// A match of the team that the player will be with on its day.
pub data Upcoming { fixture: Fixture, team: Text, availability: Availability }

// The player is one booking away from a ban of `games`.
pub data Risk {
  competition: Text,
  cautions: Count,
  games: Games,
  next: Upcoming?,  // the next match of that competition that they can play, if one is scheduled
}

pub data Forecast {
  // Every match up to the last that the player misses, and on to their return if there's a fixture
  // for it. It's empty if they miss none.
  matches: List<Upcoming>,

  // For each of the record's bans, the games that no scheduled fixture will serve.
  unscheduled: List<Count>,
  risks: List<Risk>,
}

pub fn Forecast.is_out_on(self, day: Date) -> Bool {
  @matches.any(next => next.availability is :banned and next.fixture.date == day)
}

// The first match after the last one that the player misses.
pub fn Forecast.return_match(self) -> Upcoming? {
  last = try @matches.last()
  if last.availability is :free { last } else { none }
}

// `present` is the player's record before kickoff on `day`, and `ahead` has their events from then.
pub fn forecast(
  calendar: Calendar,
  player: Player,
  present: Record,
  ahead: [Event],
  day: Date,
) -> Forecast {
  var record = copy present, matches = List<Upcoming>(), risks = List<Risk>()
  var with_next_match = Set<Text>()
  for event in ahead {
    match event {
      :amnesty(_, competition) => record.grant_amnesty(competition)
      :rescission(_) => {}
      :fixture(fixture) => {
        availability = attend(fixture, edit record)
        next = Upcoming { fixture, team: player.team_on(fixture.date), availability }
        if availability is :free and with_next_match.add(fixture.competition) {
          rules = calendar.competitions[fixture.competition]
          if risk_in(rules, record, fixture.date, next) is some(risk) { risks.push(risk) }
        }

        matches.push(next)
      }
    }
  }

  // A cup's next round may not be drawn yet, and the cautions still stand.
  for name, rules in calendar.competitions {
    if with_next_match.has(name) or present.cautions_in(name) == 0 { continue }
    if risk_in(rules, present, day, none) is some(risk) { risks.push(risk) }
  }

  Forecast { matches: until_return(matches), unscheduled: record.bans.map(ban => ban.owed), risks }
}

fn attend(fixture: Fixture, edit record: Record) -> Availability {
  if record.serve(fixture) { return :banned }
  if fixture.is_postponed { :postponed } else { :free }
}

fn risk_in(rules: Competition, record: Record, day: Date, next: Upcoming?) -> Risk? {
  games = try record.ban_for_next_caution(rules, day)
  Risk { competition: rules.name, cautions: record.cautions_in(rules.name), games, next }
}

fn until_return(matches: [Upcoming]) -> [Upcoming] {
  last_missed = matches.find_last_where(next => next.availability is :banned) else return []
  wait = matches[last_missed..].find_where(next => next.availability is :free) else return matches
  matches[..last_missed + wait + 1]
}
