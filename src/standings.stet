// What a player's record means, for proofs. None of this is built. A Record is proved to change
// just as its Standing does, which lets a proof compare the reports of two different days.

import time { Date }
import ./competitions { Cause, Competition, Games, reach_list }
import ./fixtures { Fixture }
import ./players { Booking, Rescission }
import ./records { Count }

pub spec data Debt {
  cause: Cause,
  earned_in: Fixture,
  reach: List<Text>,
  imposed: Int,
  rescinded: Int,
  owed: Int,
}

pub spec data Standing {
  debts: List<Debt>,  // one for each ban, oldest first
  missed: List<Fixture>,
  cautions: SpecMap<Text, Count>,  // by competition
}

pub spec fn Debt.bars(self, fixture: Fixture) -> Bool {
  @owed > 0
    and not fixture.is_postponed
    and @reach.has(fixture.competition)
    and @earned_in.date < fixture.date
}

pub spec fn Standing.bars(self, fixture: Fixture) -> Bool { @debts.any(debt => debt.bars(fixture)) }

pub spec fn Standing.cautions_in(self, competition: Text) -> Int {
  @cautions.get(competition) else 0
}

// Rescinds up to this many games of one debt, or all that's owed if that's none.
pub spec fn Standing.after_lifting(self, position: Int, games: Games?) -> Standing {
  require 0 <= position < @debts.size

  debt = @debts[position]
  lifted = min(games else debt.owed, debt.owed)
  lighter = Debt { ..debt, rescinded: debt.rescinded + lifted, owed: debt.owed - lifted }
  Standing { ..self, debts: @debts.with_item_at(position, lighter) }
}

// After a match in which the player gets no card, whether or not they can play in it.
pub spec fn Standing.after_match(self, fixture: Fixture) -> Standing {
  oldest = @debts.find_where(debt => debt.bars(fixture)) else return self
  lighter = Debt { ..@debts[oldest], owed: @debts[oldest].owed - 1 }
  Standing { ..self, debts: @debts.with_item_at(oldest, lighter), missed: @missed + [fixture] }
}

pub spec fn Standing.after_amnesty(self, competition: Text) -> Standing {
  Standing { ..self, cautions: @cautions.with_entry(competition, 0) }
}

pub spec fn Standing.with_ban(
  self,
  rules: Competition,
  fixture: Fixture,
  cause: Cause,
  games: Int,
) -> Standing {
  reach = reach_list(rules.name, rules.reaches, cause)
  debt = Debt { cause, earned_in: fixture, reach, imposed: games, rescinded: 0, owed: games }
  Standing { ..self, debts: @debts + [debt] }
}

// The ban that one more caution would earn on that day, if any.
pub spec fn Standing.price_of_caution(self, rules: Competition, day: Date) -> Games? {
  rules.price_of_caution(@cautions_in(rules.name) + 1, day)
}

pub spec fn Standing.after_caution(self, rules: Competition, fixture: Fixture) -> Standing {
  // The code would panic sooner than pass this limit, which only gives the spec a value there.
  count = min(@cautions_in(rules.name) + 1, Int.max_value())
  counted = Standing { ..self, cautions: @cautions.with_entry(rules.name, count) }
  games = @price_of_caution(rules, fixture.date) else return counted
  counted.with_ban(rules, fixture, :cautions, games)
}

pub spec fn Standing.after_booking(
  self,
  rules: Competition,
  fixture: Fixture,
  booking: Booking,
) -> Standing {
  is_cautioned = booking.has_yellow and booking.dismissal != :second_yellow
  cautioned = if is_cautioned { @after_caution(rules, fixture) } else { self }
  match booking.dismissal {
    none => cautioned
    some(:second_yellow) =>
      cautioned.with_ban(rules, fixture, :second_yellow, rules.second_yellow_games)
    some(:red) => cautioned.with_ban(rules, fixture, :red, rules.red_games)
  }
}

pub spec fn Standing.after_rescission(self, rescission: Rescission) -> Standing {
  position = @debts.find_where(
    debt => debt.earned_in.id == rescission.fixture and debt.cause == rescission.cause
  ) else return self
  @after_lifting(position, rescission.games)
}

// A player's standing before anything has happened.
pub spec fn clean_slate() -> Standing {
  Standing { debts: [], missed: [], cautions: SpecMap<Text, Count>() }
}
