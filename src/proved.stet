// The rules of NOTES.md, proved of what `matchday.statuses` returns for any season that it accepts.
// The `require` and `claim` lines are the rules. The lines after them are steps of the proof.

import time { Date }
import ./competitions { Cause, Competition, reach_list }
import ./courses { Course, count_before, earlier_come_first, morning_lasts }
import ./fixtures { Fixture }
import ./matchday { Status, statuses }
import ./players { Booking, Player, Rescission }
import ./prospects { Prospect }
import ./seasons { Season }
import ./standings { Debt, Standing, clean_slate }
import ./timelines { Calendar, Event, is_in_order }

part proved/lemmas

// Whether `statuses` gives this status to this player on that day.
pub spec fn is_reported(season: Season, player: Player, day: Date, status: Status) -> Bool {
  statuses(season, day) returns _
    and statuses(season, day) returns all
    and any at, listed in season.players.values() {
      identical(listed, player) and identical(all.get(at), status)
    }
}

// Rule 4. A player is out exactly when their team plays that day, and they owe a game of an earlier
// ban that reaches the match's competition.
pub proof fn out_exactly_when_banned(season: Season, player: Player, day: Date, status: Status) {
  require is_reported(season, player, day, status)
  claim status.forecast.is_out_on(day) == any _, fixture in season.fixtures {
    fixture.date == day and player.is_due_in(fixture) and any ban in status.record.bans {
      ban.owed > 0 and ban.reach.has(fixture.competition) and ban.earned_in.date < day
    }
  }

  has_timeline(season, player, day, status)
  timeline = timeline_of(season, player) else return
  out_when_barred(timeline, day, day, status)
  forecast_holds_while_calm(timeline, day, day)
  prove every fixture: Fixture {
    timeline.standing(day).bars(fixture) == status.record.bans.any(ban => ban.bars(fixture))
  }
}

// Whether the player gets no card and wins no appeal from kickoff on one day to kickoff on another.
pub spec fn is_calm(season: Season, player: Player, from: Date, to: Date) -> Bool {
  from <= to
    and (every _, fixture in season.fixtures {
      not (player.bookings.has(fixture.id) and from <= fixture.date < to)
    })
    and every rescission in player.rescissions { not (from < rescission.date <= to) }
}

// Rule 7. While all is calm, the player is out on just the days that were forecast.
pub proof fn forecast_comes_true(
  season: Season,
  player: Player,
  day: Date,
  status: Status,
  later_day: Date,
  later: Status,
) {
  require is_reported(season, player, day, status), is_reported(season, player, later_day, later)
  require is_calm(season, player, day, later_day)
  claim status.forecast.is_out_on(later_day) == later.forecast.is_out_on(later_day)

  has_timeline(season, player, day, status)
  has_timeline(season, player, later_day, later)
  timeline = timeline_of(season, player) else return
  out_when_barred(timeline, day, later_day, status)
  out_when_barred(timeline, later_day, later_day, later)
  forecast_holds_while_calm(timeline, day, later_day)
  forecast_holds_while_calm(timeline, later_day, later_day)
}

// Rule 7. The return is the team's first match after the last one that the player is to miss. It's
// only left out if they miss none, or there's no such match.
pub proof fn return_is_first_match_back(season: Season, player: Player, day: Date, status: Status) {
  require is_reported(season, player, day, status)

  spec forecast = status.forecast
  claim if forecast.return_match()?.fixture is some(back) {
    season.has_fixture(back)
      and player.is_due_in(back)
      and forecast.misses_any_from(day)
      and not forecast.misses_any_from(back.date)
  }

  claim every _, fixture in season.fixtures {
    if player.is_due_in(fixture)
        and forecast.misses_any_from(day)
        and not forecast.misses_any_from(fixture.date) {
      forecast.return_match() is some(back) and back.fixture.date <= fixture.date
    }
  }

  has_timeline(season, player, day, status)
  timeline = timeline_of(season, player) else return
  ahead_is_from_today(timeline, day)
}

// Rules 2 and 7. Each match that a forecast lists is the team's, and is on the date that it has
// now. It's shown as postponed exactly when it is.
pub proof fn forecast_lists_real_matches(
  season: Season,
  player: Player,
  day: Date,
  status: Status,
) {
  require is_reported(season, player, day, status)
  claim every next in status.forecast.matches {
    season.has_fixture(next.fixture)
      and next.fixture.involves(player.team_on(next.fixture.date))
      and day <= next.fixture.date
      and (next.availability is :postponed) == next.fixture.is_postponed
  }

  has_timeline(season, player, day, status)
  timeline = timeline_of(season, player) else return
  ahead_is_from_today(timeline, day)
}

// Rules 2 and 4. A ban is only served by a match that the player's team of that day has played, on
// the date that it has now. So a match that's moved serves nothing on its old date.
pub proof fn only_played_matches_serve(season: Season, player: Player, day: Date, status: Status) {
  require is_reported(season, player, day, status)
  claim every absence in status.record.absences {
    season.has_fixture(absence.fixture)
      and player.is_due_in(absence.fixture)
      and absence.fixture.date < day
      and every _, fixture in season.fixtures {
        fixture.id != absence.fixture.id or fixture == absence.fixture
      }
  }

  has_timeline(season, player, day, status)
  timeline = timeline_of(season, player) else return
  missed_when_barred(timeline, day)
}

// Rule 4. Every later record has a game served on just the days when the player was said to be out.
pub proof fn days_out_are_served(
  season: Season,
  player: Player,
  day: Date,
  status: Status,
  later_day: Date,
  later: Status,
) {
  require is_reported(season, player, day, status), is_reported(season, player, later_day, later)
  require day < later_day
  claim status.forecast.is_out_on(day)
    == later.record.absences.any(absence => absence.fixture.date == day)

  has_timeline(season, player, day, status)
  has_timeline(season, player, later_day, later)
  timeline = timeline_of(season, player) else return
  out_when_barred(timeline, day, day, status)
  forecast_holds_while_calm(timeline, day, day)
  missed_when_barred(timeline, later_day)
  prove every fixture: Fixture {
    timeline.standing(later_day).missed.has(fixture)
      == later.record.absences.any(absence => absence.fixture == fixture)
  }
}

// Whether these are the season's rules for the competition of this name.
pub spec fn are_rules_of(season: Season, name: Text, rules: Competition) -> Bool {
  rules.name == name and any _, listed in season.competitions { listed == rules }
}

// All the games that were imposed for this cause in that match.
pub spec fn games_for(status: Status, fixture: Fixture, cause: Cause) -> Int {
  status.record.bans.sum(ban => if ban.earned_in == fixture and ban.cause == cause {
    ban.imposed
  } else {
    0
  })
}

// Whether the player has a yellow in the match that isn't half of a sending-off.
pub spec fn is_cautioned(player: Player, fixture: Fixture) -> Bool {
  player.bookings.get(fixture.id) is some(booking)
    and booking.has_yellow
    and booking.dismissal != :second_yellow
}

// Nobody is banned without a card of their own in an earlier match. The ban is served in just the
// competitions that the rules give for its cause.
pub proof fn bans_come_from_cards(season: Season, player: Player, day: Date, status: Status) {
  require is_reported(season, player, day, status)
  claim every ban in status.record.bans {
    season.has_fixture(ban.earned_in)
      and ban.earned_in.date < day
      and player.bookings.has(ban.earned_in.id)
  }

  claim every ban in status.record.bans {
    every _, rules in season.competitions {
      if rules.name == ban.earned_in.competition {
        every name: Text { ban.reach.has(name) == rules.is_served_in(ban.cause, name) }
      }
    }
  }

  has_timeline(season, player, day, status)
  timeline = timeline_of(season, player) else return
  earlier_come_first(timeline.events, day)
  debts_are_earned(timeline, count_before(timeline.events, day))
  prove every at, ban in status.record.bans { timeline.standing(day).debts[at] == ban.debt() }
}

// From the day after a match, its cards have earned just what the rules say. `before` is the
// player's status on the morning of the match.
pub proof fn cards_earn_their_bans(
  season: Season,
  player: Player,
  fixture: Fixture,
  rules: Competition,
  before: Status,
  later_day: Date,
  later: Status,
) {
  require season.has_fixture(fixture), are_rules_of(season, fixture.competition, rules)
  require is_reported(season, player, fixture.date, before)
  require is_reported(season, player, later_day, later), fixture.date < later_day

  spec dismissal = player.bookings.get(fixture.id)?.dismissal
  spec price = rules.price_of_caution(before.record.cautions_in(rules.name) + 1, fixture.date)
  claim games_for(later, fixture, :red) == if dismissal == :red { rules.red_games } else { 0 }
  claim games_for(later, fixture, :second_yellow)
    == if dismissal == :second_yellow { rules.second_yellow_games } else { 0 }
  claim games_for(later, fixture, :cautions)
    == if is_cautioned(player, fixture) { price else 0 } else { 0 }

  has_timeline(season, player, fixture.date, before)
  has_timeline(season, player, later_day, later)
  timeline = timeline_of(season, player) else return
  games_as_earned(timeline, later_day, later, fixture, :red)
  games_as_earned(timeline, later_day, later, fixture, :second_yellow)
  games_as_earned(timeline, later_day, later, fixture, :cautions)
}

// Whether this is a match from `day` on, for which the status has the player available.
pub spec fn can_play(
  season: Season,
  player: Player,
  day: Date,
  status: Status,
  fixture: Fixture,
) -> Bool {
  season.has_fixture(fixture)
    and player.is_due_in(fixture)
    and day <= fixture.date
    and not status.forecast.is_out_on(fixture.date)
}

// Whether it's the first such match of its competition.
pub spec fn is_next_match(
  season: Season,
  player: Player,
  day: Date,
  status: Status,
  fixture: Fixture,
) -> Bool {
  can_play(season, player, day, status, fixture) and every other: Fixture {
    if can_play(season, player, day, status, other) and other.competition == fixture.competition {
      fixture.date <= other.date
    }
  }
}

// Rule 6. A warning is about the next match of its competition that the player can play, and only
// names none if there isn't one.
pub proof fn warnings_name_the_next_match(
  season: Season,
  player: Player,
  day: Date,
  status: Status,
) {
  require is_reported(season, player, day, status)
  claim every risk in status.forecast.risks {
    match risk.next?.fixture {
      some(fixture) => fixture.competition == risk.competition
        and is_next_match(season, player, day, status, fixture)
      none => every fixture: Fixture {
        not (can_play(season, player, day, status, fixture)
          and fixture.competition == risk.competition)
      }
    }
  }

  has_timeline(season, player, day, status)
  timeline = timeline_of(season, player) else return
  playable_as_forecast(season, timeline, day, status)
}

// Rule 6. If all is calm until that match and the player then gets a yellow, it bans them exactly
// when they were warned, and for as many games as the warning said.
pub proof fn warning_comes_true(
  season: Season,
  player: Player,
  day: Date,
  status: Status,
  fixture: Fixture,
  later_day: Date,
  later: Status,
) {
  require is_reported(season, player, day, status),
    is_next_match(season, player, day, status, fixture)
  require is_calm(season, player, day, fixture.date), is_cautioned(player, fixture)
  require is_reported(season, player, later_day, later), fixture.date < later_day

  spec games = games_for(later, fixture, :cautions)
  claim (games > 0) == any risk in status.forecast.risks { risk.next?.fixture == fixture }
  claim every risk in status.forecast.risks {
    if risk.next?.fixture == fixture { risk.games == games }
  }

  has_timeline(season, player, day, status)
  has_timeline(season, player, later_day, later)
  timeline = timeline_of(season, player) else return
  playable_as_forecast(season, timeline, day, status)
  forecast_holds_while_calm(timeline, day, fixture.date)
  games_as_earned(timeline, later_day, later, fixture, :cautions)
}

// Rule 6. With no match to play in a competition, a player who has yellows in it is warned exactly
// when one more today would ban them.
pub proof fn warned_with_no_match(
  season: Season,
  player: Player,
  day: Date,
  status: Status,
  rules: Competition,
) {
  require is_reported(season, player, day, status), are_rules_of(season, rules.name, rules)
  require every fixture: Fixture {
    not (can_play(season, player, day, status, fixture) and fixture.competition == rules.name)
  }

  spec cautions = status.record.cautions_in(rules.name)
  spec price = rules.price_of_caution(cautions + 1, day)
  claim (cautions > 0 and price is not none)
    == any risk in status.forecast.risks { risk.competition == rules.name }
  claim every risk in status.forecast.risks {
    if risk.competition == rules.name { risk.games == price }
  }

  has_timeline(season, player, day, status)
  timeline = timeline_of(season, player) else return
  playable_as_forecast(season, timeline, day, status)
  prove not timeline.prospect(day).can_play_in(rules.name)
}

// Whether the player has had a caution in this match of that competition, with no amnesty since.
pub spec fn still_stands(player: Player, day: Date, rules: Competition, fixture: Fixture) -> Bool {
  fixture.competition == rules.name
    and is_cautioned(player, fixture)
    and fixture.date < day
    and not rules.amnesties.any(amnesty => fixture.date < amnesty <= day)
}

// Rule 5. A player's count is their cautions in that competition since its last amnesty.
pub proof fn cautions_count_since_amnesty(
  season: Season,
  player: Player,
  day: Date,
  status: Status,
  rules: Competition,
) {
  require is_reported(season, player, day, status), are_rules_of(season, rules.name, rules)
  claim status.record.cautions_in(rules.name)
    == season.fixtures.values().count(fixture => still_stands(player, day, rules, fixture))

  has_timeline(season, player, day, status)
  timeline = timeline_of(season, player) else return
  fixtures = season.fixtures.values()
  count = count_before(timeline.events, day)
  cautions_so_far(timeline, count, fixtures, rules.name)
  prove every fixture in fixtures {
    timeline.still_counts(count, fixture, rules.name) == still_stands(player, day, rules, fixture)
  } by {
    counts_until_amnesty(season, timeline, day, rules, fixture)
  }
}

// Rules 1 and 5. A game is only let off by a rescission of that very ban, once its day has come. So
// no amnesty, transfer or postponement shortens a ban.
pub proof fn only_appeals_lift_games(season: Season, player: Player, day: Date, status: Status) {
  require is_reported(season, player, day, status)
  claim every ban in status.record.bans {
    ban.owed == ban.imposed - ban.served or any appeal in player.rescissions {
      appeal.fixture == ban.earned_in.id and appeal.cause == ban.cause and appeal.date <= day
    }
  }

  has_timeline(season, player, day, status)
  timeline = timeline_of(season, player) else return
  earlier_come_first(timeline.events, day)
  lifted_by_appeal(timeline, count_before(timeline.events, day))
  prove every at, ban in status.record.bans { timeline.standing(day).debts[at] == ban.debt() }
}
