// Where each player stands before kickoff on a given day.

import time { Date }
import ./courses { Course, count_before }
import ./fixtures { Fixture }
import ./forecasts { Forecast }
import ./players { Player }
import ./prospects { Prospect }
import ./records { Record }
import ./seasons { Season }
import ./standings { clean_slate }
import ./timelines { Calendar, Event }

pub data Status { player: Text, team: Text, record: Record, forecast: Forecast }

// Whether this is the status that the player's timeline gives on that day.
internal spec fn Status.follows(
  self,
  calendar: Calendar,
  player: Player,
  events: [Event],
  day: Date,
) -> Bool {
  opaque
  present = Course { calendar, player, is_calm: false }.morning(clean_slate(), events, day)
  prospect = Prospect { calendar, player, present, ahead: events[count_before(events, day)..] }
  @player == player.name
    and @team == player.team_on(day)
    and identical(@record.standing(), present)
    and prospect.confirms_matches(@forecast.matches)
    and prospect.confirms_return(@forecast, @forecast.return_match())
    and prospect.confirms_risks(@forecast.risks, day)
}

// Returns a status for each player, in the order that they were added. It fails with a
// `timelines.Conflict` if the season contradicts itself, even after that day.
pub fn statuses(season: Season, day: Date) -> List<Status> {
  claim if succeeds {
    Calendar(season) returns _ and result.size == season.players.size
  }

  claim if succeeds {
    every at, player in season.players.values() {
      Calendar(season).events_of(player) returns _
        and result[at].follows(Calendar(season), player, Calendar(season).events_of(player), day)
    }
  }

  calendar = Calendar(season)
  all = season.players.map((_, player) => status_of(calendar, player, day))

  // Each status is the one that `status_of` vouched for. Without this, the proof takes a long
  // search.
  prove every at, player in season.players.values() {
    calendar.events_of(player) returns _
      and all[at].follows(calendar, player, calendar.events_of(player), day)
  }

  all
}

fn status_of(calendar: Calendar, player: Player, day: Date) -> Status {
  proved require every fixture: Fixture {
    if calendar.concerns(player, :fixture(fixture)) and player.bookings.has(fixture.id) {
      not fixture.is_postponed
    }
  }

  claim if succeeds {
    calendar.events_of(player) returns _
      and result.follows(calendar, player, calendar.events_of(player), day)
  }

  events = calendar.events_of(player)
  past = events.count(event => event.is_before_kickoff(day))
  var record = Record()
  calendar.replay(player, events[..past], edit record)

  // The rest is replayed only for its conflicts, so that a season is accepted on all days or none.
  var later = copy record
  calendar.replay(player, events[past..], edit later)

  forecast = forecasts.forecast(calendar, player, record, events[past..], day)
  Status { player: player.name, team: player.team_on(day), record, forecast }
}
