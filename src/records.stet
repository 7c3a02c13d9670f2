// One player's disciplinary record: their cautions, their queue of bans, and the matches that
// served those.

import time { Date }
import ./competitions { Cause, Competition, Games }
import ./fixtures { Fixture }
import ./standings { Debt, Standing, clean_slate }

pub type Count = Int where it >= 0

pub type Ban {
  pub readonly cause: Cause,
  pub readonly earned_in: Fixture,
  pub readonly reach: List<Text>,  // the competitions whose matches it's served in
  pub readonly imposed: Games,
  pub readonly served: Count = 0,
  pub readonly rescinded: Count = 0,
  pub readonly owed: Count,
}
  claim @imposed == @served + @rescinded + @owed

internal spec fn Ban.debt(self) -> Debt {
  Debt {
    cause: @cause,
    earned_in: @earned_in,
    reach: @reach,
    imposed: @imposed,
    rescinded: @rescinded,
    owed: @owed,
  }
}

// Whether this ban keeps the player out of a match of their team.
pub fn Ban.bars(self, fixture: Fixture) -> Bool {
  @owed > 0
    and not fixture.is_postponed
    and @reach.has(fixture.competition)
    and @earned_in.date < fixture.date
}

// A match that the player sat out, and the position of the ban that it served.
pub data Absence { fixture: Fixture, ban: Size }

pub type Record {
  pub readonly bans: List<Ban> = [],  // oldest first, including those that are over
  pub readonly absences: List<Absence> = [],
  cautions: Map<Text, Count> = Map(),  // by competition, since its last amnesty
}
  // Each game that's counted as served is a match that the player sat out.
  claim every position, ban in @bans {
    ban.served == @absences.count(absence => absence.ban == position)
  }

  // A postponed match serves no ban.
  claim every absence in @absences { not absence.fixture.is_postponed }

  // A ban is only served within its reach, and after the match that earned it.
  claim every absence in @absences {
    absence.ban < @bans.size
      and @bans[absence.ban].reach.has(absence.fixture.competition)
      and @bans[absence.ban].earned_in.date < absence.fixture.date
  }

  // No two games are served on one day, so one match serves at most one.
  claim every later in 0..@absences.size {
    every earlier in 0..later {
      @absences[earlier].fixture.date < @absences[later].fixture.date
    }
  }

internal spec fn Record.standing(self) -> Standing {
  Standing {
    debts: @bans.map(ban => ban.debt()),
    missed: @absences.map(absence => absence.fixture),
    cautions: SpecMap.of(@cautions),
  }
}

pub fn Record.new() -> Record {
  claim identical(result.standing(), clean_slate())

  Record {}
}

// How many cautions the player has accumulated in a competition.
pub fn Record.cautions_in(self, competition: Str) -> Count { @cautions.get(competition) else 0 }

// The ban that one more caution would earn on that day, if any.
pub fn Record.ban_for_next_caution(self, competition: Competition, day: Date) -> Games? {
  claim result == @standing().price_of_caution(competition, day)

  competition.ban_for_caution(@cautions_in(competition.name) + 1, day)
}

// Counts a yellow card, and imposes a ban if that reaches a threshold.
pub fn Record.caution(edit self, competition: Competition, fixture: Fixture) {
  claim every name: Text {
    @cautions_in(name)
      == (old self).cautions_in(name) + if name == competition.name { 1 } else { 0 }
  }

  // A warning is never a false alarm, and no such ban comes without one.
  claim match (old self).ban_for_next_caution(competition, fixture.date) {
    some(games) => @bans.size == (old @bans).size + 1 and @bans[(old @bans).size].owed == games
    none => @bans.size == (old @bans).size
  }

  // That ban is for yellows, from this match, and is served wherever the rules send such bans.
  claim every ban in @bans[(old @bans).size..] {
    ban.cause == :cautions
      and ban.earned_in == fixture
      and ban.imposed == ban.owed
      and every name: Text {
        ban.reach.has(name) == competition.is_served_in(:cautions, name)
      }
  }

  // The player really has the cautions that they're banned for, and got them in time.
  claim if @bans.size > (old @bans).size {
    any threshold in competition.thresholds {
      threshold.cautions <= @cautions_in(competition.name)
        and fixture.date <= (threshold.until else fixture.date)
    }
  }

  claim @bans[..(old @bans).size] == old @bans and @absences == old @absences
  claim identical(@standing(), (old self).standing().after_caution(competition, fixture))

  if @ban_for_next_caution(competition, fixture.date) is some(games) {
    @impose(:cautions, fixture, games, competition.reach_of(:cautions))
  }

  @cautions[competition.name] = @cautions_in(competition.name) + 1
}

// Clears the cautions of one competition.
pub fn Record.grant_amnesty(edit self, competition: Str) {
  claim every name: Text {
    @cautions_in(name) == if name == competition { 0 } else { (old self).cautions_in(name) }
  }

  claim @bans == old @bans and @absences == old @absences
  claim identical(@standing(), (old self).standing().after_amnesty(competition))

  @cautions[competition] = 0
}

// Puts a ban at the back of the queue.
pub fn Record.impose(edit self, cause: Cause, earned_in: Fixture, games: Games, reach: [Text]) {
  claim @bans == old @bans + [Ban { cause, earned_in, reach, imposed: games, owed: games }]
  claim identical(self, Record { ..old self, bans: @bans })

  @bans.push(Ban { cause, earned_in, reach, imposed: games, owed: games })
}

// Takes the team's next match. If a ban keeps the player out of it, this serves one game of the
// oldest such ban, and returns true.
pub fn Record.serve(edit self, fixture: Fixture) -> Bool {
  require if @absences.last() is some(latest) {
    fixture.is_postponed or latest.fixture.date < fixture.date
  }

  claim result == (old @bans).any(ban => {
    ban.owed > 0
      and not fixture.is_postponed
      and ban.reach.has(fixture.competition)
      and ban.earned_in.date < fixture.date
  })

  claim if not result { identical(self, old self) }
  claim identical(@cautions, old @cautions)
  claim if (old @bans).find_where(ban => ban.bars(fixture)) is some(oldest) {
    @absences == old @absences + [Absence { fixture, ban: oldest }]
  }

  // Nothing is let off but that one game.
  claim @bans.size == (old @bans).size
  claim every position, ban in old @bans {
    @bans[position] == Ban { ..ban, served: @bans[position].served, owed: @bans[position].owed }
  }

  claim @bans.sum(ban => ban.owed) == (old @bans).sum(ban => ban.owed) - if result { 1 } else { 0 }
  claim result == (old self).standing().bars(fixture)
  claim identical(@standing(), (old self).standing().after_match(fixture))

  oldest = @bans.find_where(ban => ban.bars(fixture)) else return false
  edit ban = @bans[oldest]
  ban.served += 1
  ban.owed -= 1
  @absences.push(Absence { fixture, ban: oldest })
  true
}

// Takes up to `games` off what's owed of a ban, or all of it if that's none.
pub fn Record.rescind(edit self, position: Size, games: Games?) {
  require position < @bans.size

  spec before = old @bans[position]
  spec lifted = if games is some(asked) and asked < before.owed { asked } else { before.owed }
  claim @bans.size == (old @bans).size
  claim @bans[position]
    == Ban { ..before, rescinded: before.rescinded + lifted, owed: before.owed - lifted }

  // Winning an appeal never lengthens a ban, touches another, or undoes a game that was served.
  claim @bans[position].owed <= before.owed
  claim every other, ban in old @bans { other == position or @bans[other] == ban }
  claim identical(self, Record { ..old self, bans: @bans })
  claim identical(@standing(), (old self).standing().after_lifting(position, games))

  edit ban = @bans[position]
  taken = min(games else ban.owed, ban.owed)
  ban.rescinded += taken
  ban.owed -= taken
}
