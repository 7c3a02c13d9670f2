// A competition's rules: which cards earn a ban, how long it is, and where it's served.

import time { Date }

pub type Games = Int where it >= 1
pub type Cautions = Int where it >= 1

pub table Cause | label: Str {
  cautions      | "yellows"
  second_yellow | "second yellow"
  red           | "red"
}

// A number of cautions that earns a ban.
pub data Threshold {
  cautions: Cautions,
  games: Games,
  repeat: Cautions? = none,  // earned again after each further run of this many
  until: Date? = none,       // the last day on which it can be reached
}

// The count at which a threshold is reached, after it has come round again this many times.
spec fn Threshold.count_after(self, repeats: Int) -> Int { @cautions + repeats * (@repeat else 0) }

// Whether the nth caution is one of those counts, and comes in time.
pub spec fn Threshold.falls_on(self, nth: Int, day: Date) -> Bool {
  day <= (@until else day) and any repeats in 0..nth { nth == @count_after(repeats) }
}

// Whether a player reaches this threshold by getting their nth caution on that day.
pub fn Threshold.is_reached(self, nth: Cautions, day: Date) -> Bool {
  claim result == @falls_on(nth, day)

  spec runs = if @repeat is some(run) { (nth - @cautions) / run } else { 0 }
  prove @count_after(runs) == @cautions + runs * (@repeat else 0)
  if nth < @cautions or (@until is some(last) and day > last) { return false }
  nth == @cautions or (@repeat is some(run) and (nth - @cautions) % run == 0)
}

// Bans with this cause are also served in that other competition.
pub data Reach { cause: Cause, competition: Text }

pub data Competition {
  name: Text,
  thresholds: List<Threshold> = [],
  amnesties: List<Date> = [],
  second_yellow_games: Games = 1,
  red_games: Games = 1,
  reaches: List<Reach> = [],
}

// The longest ban of the thresholds that fall on the nth caution, if any do.
pub spec fn Competition.price_of_caution(self, nth: Int, day: Date) -> Games? {
  @thresholds
    .filter(threshold => threshold.falls_on(nth, day))
    .map(threshold => threshold.games)
    .max()
}

// The ban for a player's nth caution, if it earns one. Where thresholds coincide, as "every 5" and
// "10" do, it's the longest of theirs.
pub fn Competition.ban_for_caution(self, nth: Cautions, day: Date) -> Games? {
  claim result == @price_of_caution(nth, day)
  claim (result is not none) == @thresholds.any(threshold => threshold.is_reached(nth, day))
  claim if result is some(games) {
    @thresholds.any(threshold => threshold.is_reached(nth, day) and threshold.games == games)
      and @thresholds.all(
        threshold => not threshold.is_reached(nth, day) or threshold.games <= games
      )
  }

  // Nobody is banned short of a threshold, or after its last day.
  claim if result is not none {
    @thresholds.any(threshold => threshold.cautions <= nth and day <= (threshold.until else day))
  }

  reached = @thresholds.filter(threshold => threshold.is_reached(nth, day))
  reached.max_by(threshold => threshold.games)?.games
}

// Whether this competition's bans with that cause are served in the named competition.
pub spec fn Competition.is_served_in(self, cause: Cause, name: Text) -> Bool {
  name == @name or any reach in @reaches { reach.cause == cause and reach.competition == name }
}

// The competition's own name, and then each other that's given for this cause, once.
pub spec fn reach_list(own: Text, reaches: [Reach], cause: Cause) -> List<Text> {
  claim every name: Text {
    result.has(name)
      == (name == own
        or any reach in reaches { reach.cause == cause and reach.competition == name })
  }

  last = reaches.last() else return [own]
  names = reach_list(own, reaches[..reaches.size - 1], cause)
  if last.cause == cause and not names.has(last.competition) {
    names + [last.competition]
  } else {
    names
  }
}

// The competitions in which a ban is served, beginning with this one.
pub fn Competition.reach_of(self, cause: Cause) -> List<Text> {
  claim result == reach_list(@name, @reaches, cause)
  claim every name: Text { result.has(name) == @is_served_in(cause, name) }

  var names: List<Text> = [@name]
  for reach in @reaches {
    if reach.cause == cause { names.push_unique(reach.competition) }
  }

  names
}
