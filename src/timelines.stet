// Puts what happens to each player in order, and replays it onto their record.

import time { Date }
import ./competitions { Cause, Competition }
import ./courses { Course }
import ./fixtures { Fixture, is_one_a_day }
import ./players { Booking, Player, Rescission }
import ./records { Record }
import ./seasons { Season }

// Entries that can't all be true. They're only looked for once the season is whole, since a later
// entry, such as a postponement, can settle one.
pub type Conflict =
  | two_in_a_day(team: Text, Date, first: Text, second: Text)
  | card_in_postponed(player: Text, fixture: Text)
  | card_for_neither_team(player: Text, fixture: Text, team: Text)
  | card_while_banned(player: Text, fixture: Text, earned_in: Text)
  | no_such_ban(player: Text, Rescission)

pub Conflict is Shown {
  fn text(self) -> Text {
    match self {
      :two_in_a_day(team, date, first, second) => "{team} has both {first} and {second} on {date}"
      :card_in_postponed(player, fixture) => "{player} has a card in {fixture}, which is postponed"
      :card_for_neither_team(player, fixture, team) =>
        "{player} has a card in {fixture}, but was with {team} that day"
      :card_while_banned(player, fixture, earned_in) =>
        "{player} has a card in {fixture}, but was still serving a ban earned in {earned_in}"
      :no_such_ban(player, asked) => "{player} has no \"{asked.cause.label}\" ban from {asked.fixture} to rescind at the start of {asked.date}"
    }
  }
}

pub type Event = amnesty(Date, competition: Text) | rescission(Rescission) | fixture(Fixture)

// The event's day, and whether it comes after the morning. Events happen in this order.
fn Event.when(self) -> (Date, Bool) {
  match self {
    :amnesty(date, _) => (date, false)
    :rescission(rescission) => (rescission.date, false)
    :fixture(fixture) => (fixture.date, true)
  }
}

pub fn Event.is_before_kickoff(self, day: Date) -> Bool { @when() < (day, true) }

// Whether the events are in order of time, with at most one match played on a day.
pub spec fn is_in_order(events: [Event]) -> Bool {
  has_one_match_a_day(events) and every later, second in events {
    every earlier in 0..later { events[earlier].when() <= second.when() }
  }
}

spec fn has_one_match_a_day(events: [Event]) -> Bool {
  every later, second in events {
    every earlier in 0..later { not events[earlier].clashes_with(second) }
  }
}

spec fn Event.clashes_with(self, other: Event) -> Bool {
  self is :fixture(first) and other is :fixture(second) and first.coincides_with(second)
}

// A season's fixtures and rules, arranged for replaying one player at a time.
pub type Calendar {
  fixtures_by_team: Map<Text, List<Fixture>>,
  pub readonly competitions: Map<Text, Competition>,  // by name
}
  claim every name, rules in @competitions { rules.name == name }
  claim every _, fixtures in @fixtures_by_team { is_one_a_day(fixtures) }

// Whether this is one of that team's fixtures.
pub spec fn Calendar.lists(self, team: Text, fixture: Fixture) -> Bool {
  @fixtures_by_team.get(team) is some(fixtures) and fixtures.has(fixture)
}

// Whether that competition has an amnesty on that day.
pub spec fn Calendar.grants(self, competition: Text, day: Date) -> Bool {
  @competitions.get(competition) is some(rules) and rules.amnesties.has(day)
}

pub fn Calendar.new(season: Season) -> Calendar {
  claim if succeeds {
    every team: Text {
      every fixture: Fixture {
        result.lists(team, fixture) == (season.has_fixture(fixture) and fixture.involves(team))
      }
    }
  }

  claim if succeeds {
    every _, rules in season.competitions { result.competitions.get(rules.name) == rules }
  }

  claim if succeeds { has_possible_cards(season) }

  fixtures = season.fixtures.values()
  check_days(fixtures)
  check_cards(season)
  prove every fixture: Fixture { fixtures.has(fixture) == season.has_fixture(fixture) }

  competitions = Map.of(season.competitions.values(), rules => (rules.name, rules))
  Calendar { fixtures_by_team: by_team(season.teams.values(), fixtures), competitions }
}

fn by_team(teams: [Text], fixtures: [Fixture]) -> Map<Text, List<Fixture>> {
  proved require has_no_clash(fixtures)
    and every fixture in fixtures { fixture.home != fixture.away }
  claim every team, listed in result {
    is_one_a_day(listed) and is_selection(listed, team, fixtures)
  }

  claim every fixture in fixtures { result.has(fixture.home) and result.has(fixture.away) }

  var lists = Map.of(teams, team => (team, List<Fixture>()))
  for at, fixture in fixtures {
    invariant every team, listed in lists { is_selection(listed, team, fixtures[..at]) }
    invariant every _, listed in lists { is_one_a_day(listed) }
    invariant every done in fixtures[..at] { lists.has(done.home) and lists.has(done.away) }

    lists[fixture.home].push(fixture)
    lists[fixture.away].push(fixture)
  }

  lists
}

// Whether `listed` has that team's fixtures, and no others.
spec fn is_selection(listed: [Fixture], team: Text, fixtures: [Fixture]) -> Bool {
  every fixture: Fixture {
    listed.has(fixture) == (fixtures.has(fixture) and fixture.involves(team))
  }
}

// Whether no team plays two of these on one day.
spec fn has_no_clash(fixtures: [Fixture]) -> Bool {
  every later, second in fixtures {
    every first in fixtures[..later] {
      not (first.coincides_with(second)
        and (first.involves(second.home) or first.involves(second.away)))
    }
  }
}

// If a team played twice in a day, nothing would say which match came first.
fn check_days(fixtures: [Fixture]) {
  claim if succeeds { has_no_clash(fixtures) }

  var taken = Map<(Text, Date), Text>()
  for at, fixture in fixtures {
    invariant has_no_clash(fixtures[..at])
    invariant every done in fixtures[..at] {
      done.is_postponed or (taken.has((done.home, done.date)) and taken.has((done.away, done.date)))
    }

    if fixture.is_postponed { continue }
    for team in [fixture.home, fixture.away] {
      if taken.get((team, fixture.date)) is some(first) {
        fail Conflict.two_in_a_day(team, fixture.date, first, fixture.id)
      }

      taken[(team, fixture.date)] = fixture.id
    }
  }
}

// Whether each card is in a match that was played, by the player's team of that day.
pub spec fn has_possible_cards(season: Season) -> Bool {
  every _, player in season.players {
    every _, fixture in season.fixtures {
      if player.bookings.has(fixture.id) { player.is_due_in(fixture) }
    }
  }
}

fn check_cards(season: Season) {
  claim if succeeds { has_possible_cards(season) }

  for _, player in season.players { check_cards_of(player, season) }
}

fn check_cards_of(player: Player, season: Season) {
  claim if succeeds {
    every _, fixture in season.fixtures {
      if player.bookings.has(fixture.id) { player.is_due_in(fixture) }
    }
  }

  for id, _ in player.bookings {
    invariant every _, fixture in season.fixtures {
      if player.bookings.has(fixture.id) and not _rest.has(fixture.id) { player.is_due_in(fixture) }
    }

    fixture = season.fixture(id) catch _ { panic("a card's fixture was found as it was added") }
    if fixture.is_postponed { fail Conflict.card_in_postponed(player.name, id) }
    team = player.team_on(fixture.date)
    if not fixture.involves(team) { fail Conflict.card_for_neither_team(player.name, id, team) }
  }
}

// Whether the event belongs in this player's timeline.
pub spec fn Calendar.concerns(self, player: Player, event: Event) -> Bool {
  match event {
    :amnesty(date, name) => @grants(name, date)
    :rescission(rescission) => player.rescissions.has(rescission)
    :fixture(fixture) => @lists(player.team_on(fixture.date), fixture)
  }
}

// Everything that can change a player's record, in order.
pub fn Calendar.events_of(self, player: Player) -> List<Event> {
  claim every event: Event { result.has(event) == @concerns(player, event) }
  claim is_in_order(result)

  var events = @fixture_events(player)
  events.append(@amnesty_events())
  events.append(player.rescissions.map(rescission => Event.rescission(rescission)))

  // A match that's called off comes before one that's played that day, whichever was entered first.
  events.sort_by(event => (event.when(), event is :fixture(fixture) and not fixture.is_postponed))
  events
}

fn Calendar.amnesty_events(self) -> List<Event> {
  claim every event: Event {
    result.has(event) == (event is :amnesty(date, name) and @grants(name, date))
  }

  var events = List<Event>()
  for name, competition in @competitions {
    invariant every event: Event {
      events.has(event)
        == (event is :amnesty(date, done) and @grants(done, date) and not _rest.has(done))
    }

    spec before = events
    for at, date in competition.amnesties {
      invariant events == before + competition.amnesties[..at].map(day => Event.amnesty(day, name))

      events.push(:amnesty(date, name))
    }
  }

  events
}

fn Calendar.fixture_events(self, player: Player) -> List<Event> {
  claim every event: Event {
    result.has(event) == (event is :fixture(_) and @concerns(player, event))
  }

  claim has_one_match_a_day(result)

  var events = List<Event>()
  teams = player.teams().keys()
  for done, team in teams {
    invariant has_one_match_a_day(events)
    invariant every event: Event {
      events.has(event)
        == (event is :fixture(listed)
          and @concerns(player, event)
          and teams[..done].has(player.team_on(listed.date)))
    }

    spec before = events
    fixtures = @fixtures_by_team[team]
    for at, fixture in fixtures {
      invariant has_one_match_a_day(events)
      invariant every event: Event {
        events.has(event)
          == (before.has(event)
            or (event is :fixture(listed)
              and fixtures[..at].has(listed)
              and player.team_on(listed.date) == team))
      }

      if player.team_on(fixture.date) == team { events.push(:fixture(fixture)) }
    }
  }

  events
}

pub fn Calendar.replay(self, player: Player, events: [Event], edit record: Record) {
  proved require every event in events {
    if event is :fixture(fixture) {
      not (fixture.is_postponed and player.bookings.has(fixture.id))
    }
  }

  spec course = Course { calendar: self, player, is_calm: false }
  claim if succeeds {
    identical(record.standing(), course.after((old record).standing(), events))
  }

  for at, event in events {
    // The record keeps step with the course, an event at a time.
    invariant identical(record.standing(), course.after((old record).standing(), events[..at]))

    match event {
      :amnesty(_, competition) => record.grant_amnesty(competition)
      :rescission(rescission) => rescind(player, rescission, edit record)
      :fixture(fixture) => play(player, fixture, @competitions[fixture.competition], edit record)
    }
  }
}

fn rescind(player: Player, rescission: Rescission, edit record: Record) {
  claim if succeeds {
    identical(record.standing(), (old record).standing().after_rescission(rescission))
  }

  position = record.bans.find_where(ban => {
    ban.earned_in.id == rescission.fixture and ban.cause == rescission.cause
  }) else fail Conflict.no_such_ban(player.name, rescission)

  record.rescind(position, rescission.games)
}

fn play(player: Player, fixture: Fixture, rules: Competition, edit record: Record) {
  spec served = (old record).standing().after_match(fixture)
  claim if succeeds {
    identical(
      record.standing(),
      served.after_booking(rules, fixture, player.bookings.get(fixture.id) else Booking {}),
    )
  }

  booking = player.bookings.get(fixture.id) else {
    _ = record.serve(fixture)
    return
  }

  if record.bans.first_where(ban => ban.bars(fixture)) is some(ban) {
    fail Conflict.card_while_banned(player.name, fixture.id, ban.earned_in.id)
  }

  // A yellow can only come before a red, so its ban is queued first.
  if booking.counts_as_caution() { record.caution(rules, fixture) }
  dismissal = booking.dismissal else return
  (cause, games) = match dismissal {
    :second_yellow => (Cause.second_yellow, rules.second_yellow_games)
    :red => (Cause.red, rules.red_games)
  }

  record.impose(cause, fixture, games, rules.reach_of(cause))
}
