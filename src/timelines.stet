// Puts what happens to each player in order, and replays it onto their record.

import time { Date }
import ./competitions { Cause, Competition }
import ./fixtures { Fixture }
import ./players { Player, Rescission }
import ./records { Record }
import ./seasons { Season }

// Entries that can't all be true. They're only looked for once the season is whole, since a later
// entry, such as a postponement, can settle one.
pub type Conflict =
  | two_in_a_day(team: Text, Date, first: Text, second: Text)
  | card_in_postponed(player: Text, fixture: Text)
  | card_for_neither_team(player: Text, fixture: Text, team: Text)
  | card_while_banned(player: Text, fixture: Text, earned_in: Text)
  | no_such_ban(player: Text, Rescission)

pub Conflict is Shown {
  fn text(self) -> Text {
    match self {
      :two_in_a_day(team, date, first, second) => "{team} has both {first} and {second} on {date}"
      :card_in_postponed(player, fixture) => "{player} has a card in {fixture}, which is postponed"
      :card_for_neither_team(player, fixture, team) =>
        "{player} has a card in {fixture}, but was with {team} that day"
      :card_while_banned(player, fixture, earned_in) =>
        "{player} has a card in {fixture}, but was still serving a ban earned in {earned_in}"
      :no_such_ban(player, asked) => "{player} has no \"{asked.cause.label}\" ban from {asked.fixture} to rescind at the start of {asked.date}"
    }
  }
}

pub type Event = amnesty(Date, competition: Text) | rescission(Rescission) | fixture(Fixture)

// The event's day, and whether it comes after the morning. Events happen in this order.
fn Event.when(self) -> (Date, Bool) {
  match self {
    :amnesty(date, _) => (date, false)
    :rescission(rescission) => (rescission.date, false)
    :fixture(fixture) => (fixture.date, true)
  }
}

pub fn Event.is_before_kickoff(self, day: Date) -> Bool { @when() < (day, true) }

// A season's fixtures and rules, arranged for replaying one player at a time.
pub type Calendar {
  fixtures_by_team: Map<Text, List<Fixture>>,
  pub readonly competitions: Map<Text, Competition>,  // by name
}

pub fn Calendar.new(season: Season) -> Calendar {
  check_days(season)
  check_cards(season)

  var fixtures_by_team = Map.of(season.teams.values(), team => (team, List<Fixture>()))
  for _, fixture in season.fixtures {
    fixtures_by_team[fixture.home].push(fixture)
    fixtures_by_team[fixture.away].push(fixture)
  }

  competitions = Map.of(season.competitions.values(), rules => (rules.name, rules))
  Calendar { fixtures_by_team, competitions }
}

// If a team played twice in a day, nothing would say which match came first.
fn check_days(season: Season) {
  var taken = Map<(Text, Date), Text>()
  for _, fixture in season.fixtures {
    if fixture.is_postponed { continue }
    for team in [fixture.home, fixture.away] {
      if taken.get((team, fixture.date)) is some(first) {
        fail Conflict.two_in_a_day(team, fixture.date, first, fixture.id)
      }

      taken[(team, fixture.date)] = fixture.id
    }
  }
}

fn check_cards(season: Season) {
  for _, player in season.players {
    for id, _ in player.bookings {
      fixture = season.fixture(id) catch _ { panic("a card's fixture was found as it was added") }
      if fixture.is_postponed { fail Conflict.card_in_postponed(player.name, id) }
      team = player.team_on(fixture.date)
      if not fixture.involves(team) { fail Conflict.card_for_neither_team(player.name, id, team) }
    }
  }
}

// Everything that can change a player's record, in order.
pub fn Calendar.events_of(self, player: Player) -> List<Event> {
  var events = player.rescissions.map(rescission => Event.rescission(rescission))
  for name, competition in @competitions {
    for date in competition.amnesties { events.push(:amnesty(date, name)) }
  }

  for team in player.teams() {
    for fixture in @fixtures_by_team[team] {
      if player.team_on(fixture.date) == team { events.push(:fixture(fixture)) }
    }
  }

  events.sort_by(event => event.when())
  events
}

pub fn Calendar.replay(self, player: Player, events: [Event], edit record: Record) {
  for event in events {
    match event {
      :amnesty(_, competition) => record.grant_amnesty(competition)
      :rescission(rescission) => rescind(player, rescission, edit record)
      :fixture(fixture) => play(player, fixture, @competitions[fixture.competition], edit record)
    }
  }
}

fn rescind(player: Player, rescission: Rescission, edit record: Record) {
  position = record.bans.find_where(ban => {
    ban.earned_in.id == rescission.fixture and ban.cause == rescission.cause
  }) else fail Conflict.no_such_ban(player.name, rescission)

  record.rescind(position, rescission.games)
}

fn play(player: Player, fixture: Fixture, rules: Competition, edit record: Record) {
  booking = player.bookings.get(fixture.id) else {
    _ = record.serve(fixture)
    return
  }

  if record.bans.first_where(ban => ban.bars(fixture)) is some(ban) {
    fail Conflict.card_while_banned(player.name, fixture.id, ban.earned_in.id)
  }

  // A yellow can only come before a red, so its ban is queued first.
  if booking.counts_as_caution() { record.caution(rules, fixture) }
  dismissal = booking.dismissal else return
  (cause, games) = match dismissal {
    :second_yellow => (Cause.second_yellow, rules.second_yellow_games)
    :red => (Cause.red, rules.red_games)
  }

  record.impose(cause, fixture, games, rules.reach_of(cause))
}
