// Where each player stands before kickoff on a given day.

import time { Date }
import ./forecasts { Forecast }
import ./players { Player }
import ./records { Record }
import ./seasons { Season }
import ./timelines { Calendar }

pub data Status { player: Text, team: Text, record: Record, forecast: Forecast }

// Returns a status for each player, in the order that they were added. It fails with a
// `timelines.Conflict` if the season contradicts itself, even after that day.
pub fn statuses(season: Season, day: Date) -> List<Status> {
  calendar = Calendar(season)
  season.players.map((_, player) => status_of(calendar, player, day))
}

fn status_of(calendar: Calendar, player: Player, day: Date) -> Status {
  events = calendar.events_of(player)
  past = events.count(event => event.is_before_kickoff(day))
  var record = Record()
  calendar.replay(player, events[..past], edit record)

  // The rest is replayed only for its conflicts, so that a season is accepted on all days or none.
  var later = copy record
  calendar.replay(player, events[past..], edit later)

  forecast = forecasts.forecast(calendar, player, record, events[past..], day)
  Status { player: player.name, team: player.team_on(day), record, forecast }
}
