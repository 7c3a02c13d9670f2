// Turns soccer cards and fixtures into suspensions. Build a `Season`, or `parse` one, and then ask
// for its `statuses` on a day. Nothing here reads a file or the clock.

pub module

import time { Date }
import ./src/competitions
import ./src/fixtures
import ./src/forecasts
import ./src/matchday
import ./src/players
import ./src/records
import ./src/reports
import ./src/season_file
import ./src/seasons
import ./src/timelines

// What's entered.
pub type Season = seasons.Season
pub type Competition = competitions.Competition
pub type Threshold = competitions.Threshold
pub type Reach = competitions.Reach
pub type Cause = competitions.Cause
pub type Games = competitions.Games
pub type Cautions = competitions.Cautions
pub type Fixture = fixtures.Fixture
pub type Player = players.Player
pub type Card = players.Card
pub type Dismissal = players.Dismissal
pub type Booking = players.Booking
pub type Transfer = players.Transfer
pub type Rescission = players.Rescission

// What comes of it.
pub type Status = matchday.Status
pub type Record = records.Record
pub type Ban = records.Ban
pub type Absence = records.Absence
pub type Count = records.Count
pub type Forecast = forecasts.Forecast
pub type Upcoming = forecasts.Upcoming
pub type Availability = forecasts.Availability
pub type Risk = forecasts.Risk

// Why an entry, a line or a whole season is refused.
pub type Refusal = seasons.Refusal
pub type Kind = seasons.Kind
pub type BadLine = season_file.BadLine
pub type Problem = season_file.Problem
pub type Keyword = season_file.Keyword
pub type Conflict = timelines.Conflict

// Reads a season file's text, which README.md describes.
pub fn parse(text: Str) -> Season fails BadLine { season_file.parse(text) }

// Where each player stands before kickoff on that day, in the order that they were added. It fails
// if the season contradicts itself, even after that day.
pub fn statuses(season: Season, day: Date) -> List<Status> fails Conflict {
  // So the rules in src/proved.stet hold of this too.
  claim if succeeds {
    matchday.statuses(season, day) returns all and identical(result, all)
  }

  matchday.statuses(season, day)
}

// Lists who is out, who else is suspended, and who is one booking away. `day` is the statuses' own.
pub fn team_news(statuses: [Status], day: Date) -> Text { reports.team_news(statuses, day) }

// Accounts for every game of one player's bans. `day` is the status's own.
pub fn player_record(status: Status, day: Date) -> Text { reports.player_record(status, day) }
