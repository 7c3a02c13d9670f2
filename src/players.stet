// What has been entered about a player: their teams, their cards and their appeals.

import time { Date }
import ./competitions { Cause, Games }
import ./fixtures { Fixture }

pub table Card  | label: Str {
  yellow        | "yellow"
  second_yellow | "second yellow"
  red           | "red"
}

pub table Dismissal | label: Str {
  second_yellow     | "second yellow"
  red               | "red"
}

// A player's cards in one match.
pub data Booking { has_yellow: Bool = false, dismissal: Dismissal? = none }

// Returns the booking with one more card, or none if a referee couldn't show both.
pub fn Booking.adding(self, card: Card) -> Booking? {
  match card {
    :yellow if not @has_yellow => Booking { ..self, has_yellow: true }
    :second_yellow if @dismissal is none => Booking { ..self, dismissal: :second_yellow }
    :red if @dismissal is none => Booking { ..self, dismissal: :red }
    :yellow | :second_yellow | :red => none
  }
}

// Two yellows are punished by the sending-off, so neither counts toward a threshold.
pub fn Booking.counts_as_caution(self) -> Bool { @has_yellow and @dismissal != :second_yellow }

pub data Transfer { date: Date, team: Text }

// A decision to lift the ban that was earned in a fixture, or some games of it.
pub data Rescission { date: Date, fixture: Text, cause: Cause, games: Games? = none }

pub data Player {
  name: Text,
  first_team: Text,
  transfers: List<Transfer> = [],        // in any order, but no two on one day
  bookings: Map<Text, Booking> = Map(),  // by the fixture's id
  rescissions: List<Rescission> = [],
}

// Every team that the player is ever with.
pub fn Player.teams(self) -> Set<Text> {
  claim every day: Date { result.has(@team_on(day)) }

  var teams = Set.of(@transfers.map(transfer => transfer.team))
  teams.add(@first_team)
  teams
}

// A transfer takes effect at the start of its day.
pub fn Player.team_on(self, day: Date) -> Text {
  claim never panics
  claim if @transfers.all(transfer => day < transfer.date) {
    result == @first_team
  } else {
    any last in @transfers {
      last.date <= day
        and last.team == result
        and not @transfers.any(other => last.date < other.date <= day)
    }
  }

  latest = @transfers.filter(transfer => transfer.date <= day).max_by(transfer => transfer.date)
  latest?.team else @first_team
}

// Whether the match is played, and by the team that the player is with on its day.
pub spec fn Player.is_due_in(self, fixture: Fixture) -> Bool {
  not fixture.is_postponed and fixture.involves(@team_on(fixture.date))
}
