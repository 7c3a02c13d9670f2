// Checks the library against a plain model, which lives through one player's season a day at a time
// and keeps a token for each game that's owed. It calls none of the library's code.

import time { Date }
import ./competitions { Cause, Threshold }
import ./matchday
import ./seasons { Season }

type Contest = league | cup
type Club = rovers | city | town
type Few = Int where 1 <= it <= 3
type EarlyDay = Int where 0 <= it <= 24
type Cards = clean | yellow | two_yellows | red | yellow_and_red
type Timing = as_planned | rescheduled | called_off

data Rules {
  limit: Few,
  repeats: Bool,
  last_day: EarlyDay?,
  caution_games: Few,
  second_yellow_games: Few,
  red_games: Few,
  wide_causes: List<Cause>,  // those whose bans are served in both contests
}

data Day {
  amnesty: Contest?,
  move_to: Club?,
  appeal: (Few, Few?)?,  // which ban, counting back from the latest, and how many games
  contest: Contest,
  resting: Club,  // the other two meet
  timing: Timing,
  cards: Cards,
}

data World { league: Rules, cup: Rules, days: List<Day> }

fn World.rules(self, contest: Contest) -> read Rules {
  if contest is :league { @league } else { @cup }
}

data Sentence { day: Int, cause: Cause, contest: Contest, games: Int, lifted: Int = 0 }

data State {
  club: Club = :rovers,
  yellows: List<Contest> = [],
  sentences: List<Sentence> = [],
  tokens: List<Int> = [],  // the sentence that each owed game belongs to
  missed: List<Int> = [],
  played: List<Int> = [],
  appeals: List<(Int, Sentence, Few?)> = [],
}

fn State.sentence(edit self, day: Int, cause: Cause, contest: Contest, games: Int) {
  for _ in 0..games { @tokens.push(@sentences.size) }
  @sentences.push(Sentence { day, cause, contest, games })
}

fn State.wake(edit self, number: Int, day: Day) {
  if day.amnesty is some(contest) { @yellows.retain(yellow => yellow != contest) }
  if day.move_to is some(club) { @club = club }
  (back, games) = day.appeal else return
  if back > @sentences.size { return }
  which = @sentences.size - back
  @appeals.push((number, @sentences[which], games))
  for _ in 0..(games else 3) {
    token = @tokens.find(which) else break
    _ = @tokens.remove(token)
    @sentences[which].lifted += 1
  }
}

fn State.add_yellow(edit self, number: Int, contest: Contest, rules: Rules) {
  @yellows.push(contest)
  total = @yellows.count(yellow => yellow == contest)
  is_in_time = number <= (rules.last_day else number)
  if is_in_time and (total == rules.limit or (rules.repeats and total % rules.limit == 0)) {
    @sentence(number, :cautions, contest, rules.caution_games)
  }
}

fn State.kick_off(edit self, world: World, number: Int, day: Day) {
  if day.timing is :called_off or day.resting == @club { return }
  for position, token in copy @tokens {
    sentence = @sentences[token]
    is_wide = world.rules(sentence.contest).wide_causes.has(sentence.cause)
    if is_wide or sentence.contest == day.contest {
      _ = @tokens.remove(position)
      @missed.push(number)
      return
    }
  }

  @played.push(number)
  rules = world.rules(day.contest)
  if day.cards is :yellow | :yellow_and_red { @add_yellow(number, day.contest, rules) }
  if day.cards is :red | :yellow_and_red { @sentence(number, :red, day.contest, rules.red_games) }
  if day.cards is :two_yellows {
    @sentence(number, :second_yellow, day.contest, rules.second_yellow_games)
  }
}

// The state before kickoff on a day, which may be the one after the last.
fn World.morning_of(self, today: Int) -> State {
  var state = State {}
  for number, day in @days.first_items(today + 1) {
    state.wake(number, day)
    if number < today { state.kick_off(self, number, day) }
  }

  state
}

fn World.ending(self) -> State { @morning_of(@days.size) }

// The same world, with no cards from today on, and no appeals after it.
fn World.calm_from(self, today: Int) -> World {
  var calm = copy self
  for number in today..@days.size {
    calm.days[number].cards = :clean
    if number > today { calm.days[number].appeal = none }
  }

  calm
}

fn date_of(number: Int) -> Date { Date.from_day_number(20_000 + number) }

fn enter_rules(edit season: Season, contest: Contest, rules: Rules) {
  season.add_threshold(contest.name, Threshold {
    cautions: rules.limit,
    games: rules.caution_games,
    repeat: if rules.repeats { rules.limit } else { none },
    until: rules.last_day.map(last => date_of(last)),
  })

  season.set_dismissal(contest.name, :second_yellow, rules.second_yellow_games)
  season.set_dismissal(contest.name, :red, rules.red_games)
  for cause in rules.wide_causes {
    for other in Contest.all { season.add_reach(contest.name, cause, other.name) }
  }
}

// Enters the days backward, with just the cards and appeals that the model found possible.
fn season_of(world: World) -> Season {
  ending = world.ending()
  var season = Season()
  for club in Club.all { season.add_team(club.name) }
  for contest in Contest.all { season.add_competition(contest.name) }
  for contest in Contest.all { enter_rules(edit season, contest, world.rules(contest)) }
  season.add_player("Ana", "rovers")

  for number, day in reverse world.days {
    id = "{number}"
    date = date_of(number)
    clubs = Club.all.filter(club => club != day.resting)
    planned = if day.timing is :rescheduled { date_of(number / 2) } else { date }
    season.add_fixture(id, planned, day.contest.name, clubs[0].name, clubs[1].name)
    if day.timing is :rescheduled { season.postpone(id, date) }
    if day.timing is :called_off { season.postpone(id) }
    if day.amnesty is some(contest) { season.add_amnesty(contest.name, date) }
    if day.move_to is some(club) { season.add_transfer(date, "Ana", club.name) }
    if not ending.played.has(number) { continue }
    if day.cards is :red | :yellow_and_red { season.add_card(id, "Ana", :red) }
    if day.cards is :two_yellows { season.add_card(id, "Ana", :second_yellow) }
    if day.cards is :yellow | :two_yellows | :yellow_and_red { season.add_card(id, "Ana", :yellow) }
  }

  for (number, sentence, games) in ending.appeals {
    season.add_rescission(date_of(number), "{sentence.day}", "Ana", sentence.cause, games)
  }

  season
}

fn ids(days: [Int]) -> List<Text> { days.map(number => "{number}") }

fn check_record(world: World, today: Int, status: matchday.Status) {
  state = world.morning_of(today)
  expect status.team == state.club.name
  expect status.record.absences.map(absence => absence.fixture.id) == ids(state.missed)
  for contest in Contest.all {
    expect status.record.cautions_in(contest.name) == state.yellows.count(each => each == contest)
  }

  expect status.record.bans.size == state.sentences.size
  for which, sentence in state.sentences {
    ban = status.record.bans[which]
    expect ban.earned_in.id == "{sentence.day}" and ban.cause == sentence.cause
    expect ban.imposed == sentence.games and ban.rescinded == sentence.lifted
    expect ban.owed == state.tokens.count(token => token == which)
  }
}

fn check_forecast(world: World, today: Int, status: matchday.Status) {
  ending = world.calm_from(today).ending()
  missed = ending.missed.filter(number => number >= today)
  banned = status.forecast.matches.filter(next => next.availability is :banned)
  expect banned.map(next => next.fixture.id) == ids(missed)
  expect status.forecast.is_out_on(date_of(today)) == missed.has(today)

  back = if missed.last() is some(last) {
    ending.played.filter(day => day > last).min()
  } else {
    none
  }

  expect status.forecast.return_match()?.fixture.id == back.map(number => "{number}")
  for which, games in status.forecast.unscheduled {
    expect games == ending.tokens.count(token => token == which)
  }
}

// Shows the player a yellow in their next match of each contest, to see whether it bans them.
fn check_risks(world: World, today: Int, status: matchday.Status) {
  calm = world.calm_from(today)
  for contest in Contest.all {
    var state = world.morning_of(today), next_id: Text? = none
    before = state.sentences.size
    later = calm.ending().played.filter(day => day >= today and world.days[day].contest == contest)
    if later.first() is some(next) {
      var booked = copy calm
      booked.days[next].cards = :yellow
      state = booked.ending()
      next_id = "{next}"
    } else if state.yellows.has(contest) {
      state.add_yellow(today, contest, world.rules(contest))
    }

    risks = status.forecast.risks.filter(risk => risk.competition == contest.name)
    expect risks.map(risk => (Int(risk.games), risk.next.map(next => next.fixture.id)))
      == state.sentences[before..].map(sentence => (sentence.games, next_id))
  }
}

test "every day's record, forecast and warnings agree with the model" (world: World) {
  season = season_of(world)
  for today in 0..=world.days.size {
    status = matchday.statuses(season, date_of(today))[0]
    check_record(world, today, status)
    check_forecast(world, today, status)
    check_risks(world, today, status)
  }
}
