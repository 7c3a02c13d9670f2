// The rules of NOTES.md, proved of what `matchday.statuses` returns for any season that it accepts.
// The `require` and `claim` lines are the rules. The lines after them are steps of the proof.

import time { Date }
import ./courses { Course, count_before, earlier_come_first, morning_lasts }
import ./fixtures { Fixture }
import ./forecasts { Prospect }
import ./matchday { Status, statuses }
import ./players { Player, Rescission }
import ./seasons { Season }
import ./standings { Standing, clean_slate }
import ./timelines { Calendar, Event, is_in_order }

part proved/lemmas

// Whether `statuses` gives this status to this player on that day.
pub spec fn is_reported(season: Season, player: Player, day: Date, status: Status) -> Bool {
  statuses(season, day) returns _
    and statuses(season, day) returns all
    and any at, listed in season.players.values() {
      identical(listed, player) and identical(all.get(at), status)
    }
}

// Rule 4. A player is out exactly when their team plays that day, and they owe a game of an earlier
// ban that reaches the match's competition.
pub proof fn out_exactly_when_banned(season: Season, player: Player, day: Date, status: Status) {
  require is_reported(season, player, day, status)
  claim status.forecast.is_out_on(day) == any _, fixture in season.fixtures {
    fixture.date == day and player.is_due_in(fixture) and any ban in status.record.bans {
      ban.owed > 0 and ban.reach.has(fixture.competition) and ban.earned_in.date < day
    }
  }

  has_timeline(season, player, day, status)
  timeline = timeline_of(season, player) else return
  out_when_barred(timeline, day, day, status)
  forecast_holds_while_calm(timeline, day, day)
  prove every fixture: Fixture {
    timeline.standing(day).bars(fixture) == status.record.bans.any(ban => ban.bars(fixture))
  }
}

// Whether the player gets no card and wins no appeal from kickoff on one day to kickoff on another.
pub spec fn is_calm(season: Season, player: Player, from: Date, to: Date) -> Bool {
  from <= to
    and (every _, fixture in season.fixtures {
      not (player.bookings.has(fixture.id) and from <= fixture.date < to)
    })
    and every rescission in player.rescissions { not (from < rescission.date <= to) }
}

// Rule 7. While all is calm, the player is out on just the days that were forecast.
pub proof fn forecast_comes_true(
  season: Season,
  player: Player,
  day: Date,
  status: Status,
  later_day: Date,
  later: Status,
) {
  require is_reported(season, player, day, status), is_reported(season, player, later_day, later)
  require is_calm(season, player, day, later_day)
  claim status.forecast.is_out_on(later_day) == later.forecast.is_out_on(later_day)

  has_timeline(season, player, day, status)
  has_timeline(season, player, later_day, later)
  timeline = timeline_of(season, player) else return
  out_when_barred(timeline, day, later_day, status)
  out_when_barred(timeline, later_day, later_day, later)
  forecast_holds_while_calm(timeline, day, later_day)
  forecast_holds_while_calm(timeline, later_day, later_day)
}
