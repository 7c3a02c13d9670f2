// Everything that the user enters. A name has to be added before it's used, but otherwise entries
// can come in any order, since their dates decide. An entry that's refused changes nothing.

import time { Date }
import unicode
import ./competitions { Cause, Competition, Games, Reach, Threshold }
import ./fixtures { Fixture }
import ./players { Booking, Card, Dismissal, Player, Rescission, Transfer }

pub type Kind = competition | team | player | fixture

pub type Refusal =
  | blank_name(Kind)
  | unknown(Kind, Text)
  | already_added(Kind, Text)
  | plays_itself(team: Text)
  | repeated_yellow(player: Text)
  | sent_off_twice(player: Text)
  | two_transfers(player: Text, Date)
  | two_rescissions(player: Text, Date)

pub Refusal is Shown {
  fn text(self) -> Text {
    match self {
      :blank_name(kind) => "a {kind.name} needs a name"
      :unknown(kind, name) => "no {kind.name} called \"{name}\" has been added"
      :already_added(kind, name) => "there's already a {kind.name} called \"{name}\""
      :plays_itself(team) => "{team} can't play itself"
      :repeated_yellow(player) =>
        "{player} already has a yellow in that match, so another is a \"second yellow\""
      :sent_off_twice(player) => "{player} was already sent off in that match"
      :two_transfers(player, date) => "{player} already has a transfer on {date}"
      :two_rescissions(player, date) => "{player} already has a rescission of that ban on {date}"
    }
  }
}

// Each map is keyed by `unicode.name_key`, so that case doesn't matter. The values always spell a
// name as it was first added, so they can be compared with ==.
pub type Season {
  pub readonly competitions: Map<Text, Competition> = Map(),
  pub readonly teams: Map<Text, Text> = Map(),
  pub readonly players: Map<Text, Player> = Map(),
  pub readonly fixtures: Map<Text, Fixture> = Map(),
}
  // So no two fixtures share an id, and a match that's moved leaves no copy on its old date.
  claim every key, fixture in @fixtures { key == unicode.name_key(fixture.id) }
  claim every key, rules in @competitions { key == unicode.name_key(rules.name) }
  claim every _, fixture in @fixtures { fixture.home != fixture.away }

// Whether the calendar has just this fixture, on this date.
pub spec fn Season.has_fixture(self, fixture: Fixture) -> Bool {
  any _, other in @fixtures { other == fixture }
}

pub fn Season.new() -> Season { Season {} }

fn unused_key<T>(named: Map<Text, T>, kind: Kind, name: Str) -> Text {
  key = unicode.name_key(name)
  if key.is_empty() { fail Refusal.blank_name(kind) }
  if named.has(key) { fail Refusal.already_added(kind, name) }
  key
}

fn find<T>(named: Map<Text, T>, kind: Kind, name: Str) -> edit T fails Refusal {
  named.get(unicode.name_key(name)) else fail Refusal.unknown(kind, name)
}

pub fn Season.team(self, name: Str) -> Str fails Refusal { find(@teams, :team, name) }
pub fn Season.player(self, name: Str) -> read Player fails Refusal { find(@players, :player, name) }
pub fn Season.fixture(self, id: Str) -> read Fixture fails Refusal { find(@fixtures, :fixture, id) }

// Adds a competition with no thresholds, in which a sending-off costs one of its own games.
pub fn Season.add_competition(edit self, name: Str) fails Refusal {
  key = unused_key(@competitions, :competition, name)
  @competitions[key] = Competition { name }
}

pub fn Season.add_threshold(edit self, competition: Str, threshold: Threshold) fails Refusal {
  find(edit @competitions, :competition, competition).thresholds.push(threshold)
}

pub fn Season.set_dismissal(edit self, competition: Str, dismissal: Dismissal, games: Games)
    fails Refusal {
  edit rules = find(edit @competitions, :competition, competition)
  match dismissal {
    :second_yellow => rules.second_yellow_games = games
    :red => rules.red_games = games
  }
}

// Has the competition's bans with this cause served in `other` too.
pub fn Season.add_reach(edit self, competition: Str, cause: Cause, other: Str) fails Refusal {
  reach = Reach { cause, competition: find(@competitions, :competition, other).name }
  find(edit @competitions, :competition, competition).reaches.push(reach)
}

// Clears the competition's cautions at the start of a day.
pub fn Season.add_amnesty(edit self, competition: Str, date: Date) fails Refusal {
  find(edit @competitions, :competition, competition).amnesties.push(date)
}

pub fn Season.add_team(edit self, name: Str) fails Refusal {
  key = unused_key(@teams, :team, name)
  @teams[key] = name
}

// Adds a player, with the team that they're with until their first transfer.
pub fn Season.add_player(edit self, name: Str, team: Str) fails Refusal {
  key = unused_key(@players, :player, name)
  @players[key] = Player { name, first_team: @team(team) }
}

pub fn Season.add_fixture(edit self, id: Str, date: Date, competition: Str, home: Str, away: Str)
    fails Refusal {
  key = unused_key(@fixtures, :fixture, id)
  fixture = Fixture {
    id,
    date,
    competition: find(@competitions, :competition, competition).name,
    home: @team(home),
    away: @team(away),
  }

  if fixture.home == fixture.away { fail Refusal.plays_itself(fixture.home) }
  @fixtures[key] = fixture
}

// Moves a fixture to a new date, or calls it off until it has one.
pub fn Season.postpone(edit self, id: Str, new_date: Date? = none) fails Refusal {
  spec key = unicode.name_key(id)
  claim succeeds == (old @fixtures).has(key)
  claim if (old @fixtures).get(key) is some(planned) {
    @fixtures.get(key) == match new_date {
      some(date) => Fixture { ..planned, date, is_postponed: false }
      none => Fixture { ..planned, is_postponed: true }
    }
  }

  claim every other: Text {
    other == key or @fixtures.get(other) == (old @fixtures).get(other)
  }

  claim identical(self, Season { ..old self, fixtures: @fixtures })

  edit fixture = find(edit @fixtures, :fixture, id)
  fixture.is_postponed = new_date is none
  if new_date is some(date) { fixture.date = date }
}

// A second yellow stands for both yellows, so the first needn't be added.
pub fn Season.add_card(edit self, fixture: Str, player: Str, card: Card) fails Refusal {
  id = @fixture(fixture).id
  edit booked = find(edit @players, :player, player)
  booking = (booked.bookings.get(id) else Booking {}).adding(card) else {
    if card is :yellow { fail Refusal.repeated_yellow(booked.name) }
    fail Refusal.sent_off_twice(booked.name)
  }

  booked.bookings[id] = booking
}

// Moves a player at the start of a day, along with their cautions and bans.
pub fn Season.add_transfer(edit self, date: Date, player: Str, team: Str) fails Refusal {
  transfer = Transfer { date, team: @team(team) }
  edit moving = find(edit @players, :player, player)
  if moving.transfers.any(other => other.date == date) {
    fail Refusal.two_transfers(moving.name, date)
  }

  moving.transfers.push(transfer)
}

// At the start of a day, lifts what's still owed of the ban that a player earned in a fixture, or
// at most `games` of it. A ban can have one rescission a day, so that a repeat can't lift more.
pub fn Season.add_rescission(
  edit self,
  date: Date,
  fixture: Str,
  player: Str,
  cause: Cause,
  games: Games? = none,
) fails Refusal {
  rescission = Rescission { date, fixture: @fixture(fixture).id, cause, games }
  edit banned = find(edit @players, :player, player)
  if banned.rescissions.any(other => Rescission { ..other, games } == rescission) {
    fail Refusal.two_rescissions(banned.name, date)
  }

  banned.rescissions.push(rescission)
}
