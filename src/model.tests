// Checks the library against a plain model, which lives through each player's season a day at a
// time and keeps a token for each game that's owed. It calls none of the library's code.

import time { Date }
import ./competitions { Cause, Threshold }
import ./matchday { Status }
import ./players { Card, Rescission }
import ./seasons { Refusal, Season }
import ./timelines { Conflict }

type Contest = league | cup | europe
type Club = rovers | city | town | united
type Person = ana | bo
type Few = Int where 1 <= it <= 3
type EarlyDay = Int where 0 <= it <= 24
type Cards = clean | yellow | two_yellows | red | yellow_and_red
type Timing = as_planned | put_back | brought_forward | called_off

data Limit { yellows: Few, games: Few, repeat: Few?, last_day: EarlyDay? }
type Limits = List<Limit> where it.size <= 3

data Rules {
  limits: Limits,
  second_yellow_games: Few,
  red_games: Few,
  reaches: [[Bool; 3]; 3],  // for each cause, whether its bans are also served in each contest
}

data Match { contest: Contest, timing: Timing }

// What's in store for one player on one day.
data Turn {
  move_to: Club?,
  appeal: (Few, Few?)?,  // which ban, counting back from the latest, and how many games
  cards: Cards,
}

data Day {
  amnesty: Contest?,
  rovers_meet: Few,      // the other two clubs meet too
  matches: [Match; 2],   // Rovers' match, and the other
  washed_out: Contest?,  // one more for City and Town, which was called off
  turns: [Turn; 2],      // for each person
}

pub data World {
  rules: [Rules; 3],  // for each contest
  days: List<Day>,

  // Sendings-off and amnesties are drawn so often that yellows would seldom add up, so some worlds
  // have none.
  has_dismissals: Bool,
  has_amnesties: Bool,
}

data Tie { id: Text, day: Int, contest: Contest, clubs: List<Club>, timing: Timing }

fn World.ties_on(self, number: Int) -> List<Tie> {
  day = @days[number]
  with_rovers: List<Club> = [:rovers, Club.all[day.rovers_meet]]
  others = Club.all.filter(club => not with_rovers.has(club))
  var ties = List<Tie>()
  for slot, clubs in [with_rovers, others] {
    Match { contest, timing } = day.matches[slot]
    ties.push(Tie { id: "{number}-{slot}", day: number, contest, clubs, timing })
  }

  if day.washed_out is some(contest) {
    clubs: List<Club> = [:town, :city]
    ties.push(Tie { id: "{number}-2", day: number, contest, clubs, timing: :called_off })
  }

  ties
}

fn World.amnesty_on(self, number: Int) -> Contest? {
  if @has_amnesties { @days[number].amnesty } else { none }
}

fn World.cards_for(self, person: Person, number: Int) -> Cards {
  cards = @days[number].turns[Int(person)].cards
  if @has_dismissals or cards is :clean { cards } else { :yellow }
}

data Sentence { tie: Tie, cause: Cause, games: Int, lifted: Int = 0 }

fn World.reaches(self, sentence: Sentence, contest: Contest) -> Bool {
  own = sentence.tie.contest
  contest == own or @rules[Int(own)].reaches[Int(sentence.cause)][Int(contest)]
}

data Miss { tie: Tie, sentence: Int }

data State {
  club: Club,
  yellows: List<Contest> = [],
  sentences: List<Sentence> = [],
  tokens: List<Int> = [],  // the sentence that each owed game belongs to
  missed: List<Miss> = [],
  played: List<Tie> = [],
  called_off: List<Tie> = [],
  appeals: List<(Int, Sentence, Few?)> = [],
}

fn State.sentence(edit self, tie: Tie, cause: Cause, games: Int) {
  for _ in 0..games { @tokens.push(@sentences.size) }
  @sentences.push(Sentence { tie, cause, games })
}

fn State.wake(edit self, world: World, person: Person, number: Int) {
  turn = world.days[number].turns[Int(person)]
  if world.amnesty_on(number) is some(contest) { @yellows.retain(yellow => yellow != contest) }
  if turn.move_to is some(club) { @club = club }
  (back, games) = turn.appeal else return
  if back > @sentences.size { return }
  which = @sentences.size - back
  @appeals.push((number, @sentences[which], games))
  for _ in 0..(games else 3) {
    token = @tokens.find(which) else break
    _ = @tokens.remove(token)
    @sentences[which].lifted += 1
  }
}

// The ban for a yellow that brings the total to this on that day, or 0 for none.
fn Rules.games_for(self, total: Int, number: Int) -> Int {
  var longest = 0
  for limit in @limits {
    var mark = Int(limit.yellows)
    while limit.repeat is some(run) and mark < total { mark += run }
    if mark == total and number <= (limit.last_day else number) {
      longest = max(longest, limit.games)
    }
  }

  longest
}

fn State.book(edit self, tie: Tie, cards: Cards, rules: Rules) {
  if cards is :yellow | :yellow_and_red {
    @yellows.push(tie.contest)
    games = rules.games_for(@yellows.count(yellow => yellow == tie.contest), tie.day)
    if games > 0 { @sentence(tie, :cautions, games) }
  }

  if cards is :red | :yellow_and_red { @sentence(tie, :red, rules.red_games) }
  if cards is :two_yellows { @sentence(tie, :second_yellow, rules.second_yellow_games) }
}

fn State.kick_off(edit self, world: World, person: Person, tie: Tie) {
  if not tie.clubs.has(@club) { return }
  if tie.timing is :called_off {
    @called_off.push(tie)
  } else if @tokens.find_where(token => world.reaches(@sentences[token], tie.contest))
      is some(position) {
    @missed.push(Miss { tie, sentence: @tokens.remove(position) })
  } else {
    @played.push(tie)
    @book(tie, world.cards_for(person, tie.day), world.rules[Int(tie.contest)])
  }
}

// The state before kickoff on a day, which may be the one after the last.
fn World.morning_of(self, person: Person, today: Int) -> State {
  var state = State { club: Club.all[Int(person)] }
  for number in 0..min(today + 1, @days.size) {
    state.wake(self, person, number)
    if number == today { break }
    for tie in @ties_on(number) { state.kick_off(self, person, tie) }
  }

  state
}

fn World.ending(self, person: Person) -> State { @morning_of(person, @days.size) }

// The same world, with no cards from today on, and no appeals after it.
fn World.calm_from(self, today: Int) -> World {
  var calm = copy self
  for number in today..@days.size {
    for edit turn in calm.days[number].turns {
      turn.cards = :clean
      if number > today { turn.appeal = none }
    }
  }

  calm
}

// The tenth day is New Year's Day.
pub fn date_of(number: Int) -> Date { Date.from_day_number(20_080 + number) }

fn enter_rules(edit season: Season, contest: Contest, rules: Rules) {
  for limit in rules.limits {
    season.add_threshold(contest.name, Threshold {
      cautions: limit.yellows,
      games: limit.games,
      repeat: limit.repeat,
      until: limit.last_day.map(last => date_of(last)),
    })
  }

  season.set_dismissal(contest.name, :second_yellow, rules.second_yellow_games)
  season.set_dismissal(contest.name, :red, rules.red_games)
  for other in Contest.all {
    for cause in Cause.all {
      if rules.reaches[Int(cause)][Int(other)] { season.add_reach(contest.name, cause, other.name) }
    }
  }
}

fn enter_tie(edit season: Season, tie: Tie) {
  planned = match tie.timing {
    :as_planned | :called_off => tie.day
    :put_back => tie.day / 2
    :brought_forward => tie.day + 2
  }

  season.add_fixture(
    tie.id,
    date_of(planned),
    tie.contest.name,
    tie.clubs[0].name,
    tie.clubs[1].name,
  )
  if tie.timing is :put_back | :called_off { season.postpone(tie.id) }
  if tie.timing is :put_back | :brought_forward { season.postpone(tie.id, date_of(tie.day)) }
}

// Enters just the cards and appeals that the model found possible.
fn enter_person(edit season: Season, world: World, person: Person) {
  season.add_player(person.name, Club.all[Int(person)].name)
  for number, day in reverse world.days {
    if day.turns[Int(person)].move_to is some(club) {
      season.add_transfer(date_of(number), person.name, club.name)
    }
  }

  ending = world.ending(person)
  for tie in reverse ending.played {
    cards = world.cards_for(person, tie.day)
    if cards is :red | :yellow_and_red { season.add_card(tie.id, person.name, :red) }
    if cards is :two_yellows { season.add_card(tie.id, person.name, :second_yellow) }
    if cards is :yellow | :two_yellows | :yellow_and_red {
      season.add_card(tie.id, person.name, :yellow)
    }
  }

  for (number, sentence, games) in reverse ending.appeals {
    season.add_rescission(date_of(number), sentence.tie.id, person.name, sentence.cause, games)
  }
}

// Enters the days backward, so that only the dates can put them in order.
pub fn season_of(world: World) -> Season {
  var season = Season()
  for club in Club.all { season.add_team(club.name) }
  for contest in Contest.all { season.add_competition(contest.name) }
  for contest in Contest.all { enter_rules(edit season, contest, world.rules[Int(contest)]) }
  for number in reverse 0..world.days.size {
    for tie in world.ties_on(number) { enter_tie(edit season, tie) }
    if world.amnesty_on(number) is some(contest) {
      season.add_amnesty(contest.name, date_of(number))
    }
  }

  for person in Person.all { enter_person(edit season, world, person) }
  season
}

fn check_record(world: World, state: State, status: Status) {
  expect status.team == state.club.name
  expect status.record.absences.map(absence => (absence.fixture.id, Int(absence.ban)))
    == state.missed.map(miss => (miss.tie.id, miss.sentence))
  for contest in Contest.all {
    expect status.record.cautions_in(contest.name) == state.yellows.count(each => each == contest)
  }

  expect status.record.bans.size == state.sentences.size
  for which, sentence in state.sentences {
    ban = status.record.bans[which]
    expect ban.earned_in.id == sentence.tie.id and ban.cause == sentence.cause
    expect ban.imposed == sentence.games and ban.rescinded == sentence.lifted
    expect ban.owed == state.tokens.count(token => token == which)
    expect Contest.all.all(
      contest => ban.reach.has(contest.name) == world.reaches(sentence, contest)
    )
  }
}

// `ending` is how the player's season ends if it's calm from today.
fn check_forecast(ending: State, today: Int, status: Status) {
  missed = ending.missed.map(miss => miss.tie).filter(tie => tie.day >= today)
  banned = status.forecast.matches.filter(next => next.availability is :banned)
  expect banned.map(next => next.fixture.id) == missed.map(tie => tie.id)
  expect status.forecast.is_out_on(date_of(today)) == missed.any(tie => tie.day == today)
  expect status.forecast.unscheduled.map(games => Int(games))
    == List.filled_by(ending.sentences.size, which => ending.tokens.count(token => token == which))

  last = missed.last() else {
    expect status.forecast.matches.is_empty()
    return
  }

  back = ending.played.first_where(tie => tie.day > last.day)
  expect status.forecast.return_match()?.fixture.id == back?.id

  free = status.forecast.matches.filter(next => next.availability is :free)
  expect free.map(next => next.fixture.id)
    == ending.played.filter(tie => today <= tie.day <= (back?.day else tie.day)).map(tie => tie.id)

  called_off = status.forecast.matches.filter(next => next.availability is :postponed)
  expect called_off.map(next => next.fixture.id)
    == ending.called_off
      .filter(tie => today <= tie.day <= (back?.day else tie.day))
      .map(tie => tie.id)
}

// Shows the player a yellow in their next match of each contest, to see whether it bans them.
fn check_risks(calm: World, person: Person, today: Int, status: Status) {
  state = calm.morning_of(person, today)
  played = calm.ending(person).played
  for contest in Contest.all {
    next = played.first_where(tie => tie.day >= today and tie.contest == contest)
    var yellows = state.yellows.count(each => each == contest), games = 0
    if next is some(tie) {
      var booked = copy calm
      booked.days[tie.day].turns[Int(person)].cards = :yellow
      evening = booked.morning_of(person, tie.day + 1)
      games = evening.sentences[state.sentences.size..].sum(sentence => sentence.games)
      yellows = booked.morning_of(person, tie.day).yellows.count(each => each == contest)
    } else if yellows > 0 {
      games = calm.rules[Int(contest)].games_for(yellows + 1, today)
    }

    risks = status.forecast.risks.filter(risk => risk.competition == contest.name)
    expect risks.size == if games > 0 { 1 } else { 0 }
    for risk in risks {
      expect risk.games == games and risk.cautions == yellows and risk.next?.fixture.id == next?.id
    }
  }
}

test "every day's records, forecasts and warnings agree with the model" (world: World) {
  set_time_limit(120s)
  season = season_of(world)
  for today in 0..=world.days.size {
    statuses = matchday.statuses(season, date_of(today))
    expect statuses.map(status => status.player) == ["ana", "bo"]
    calm = world.calm_from(today)
    for person in Person.all {
      status = statuses[Int(person)]
      check_record(world, world.morning_of(person, today), status)
      check_forecast(calm.ending(person), today, status)
      check_risks(calm, person, today, status)
    }
  }
}

// Why a report for that day is refused, if it is. The day shouldn't matter.
fn conflict_in(season: Season, today: Int) -> Conflict? {
  _ = matchday.statuses(season, date_of(today)) catch e { return e }
  none
}

test "a card in any match that the player didn't play in refuses the season" (
  world: World,
  today: EarlyDay,
  person: Person,
  card: Card,
) {
  set_time_limit(120s)
  season = season_of(world)
  ending = world.ending(person)
  for number in 0..world.days.size {
    for tie in world.ties_on(number).filter(tie => not ending.played.has(tie)) {
      expected: Conflict = if tie.timing is :called_off {
        :card_in_postponed(person.name, tie.id)
      } else if ending.missed.first_where(miss => miss.tie == tie) is some(miss) {
        :card_while_banned(person.name, tie.id, ending.sentences[miss.sentence].tie.id)
      } else {
        :card_for_neither_team(person.name, tie.id, world.morning_of(person, number).club.name)
      }

      var mistaken = copy season
      mistaken.add_card(tie.id, person.name, card)
      expect conflict_in(mistaken, today) == expected
    }
  }
}

test "a rescission is accepted only for a ban from an earlier day, and once a day" (
  world: World,
  today: EarlyDay,
  person: Person,
  cause: Cause,
  is_same_day: Bool,
) {
  set_time_limit(120s)
  season = season_of(world)
  State { sentences, appeals, .. } = world.ending(person)
  for number in 0..world.days.size {
    for tie in world.ties_on(number) {
      date = date_of(if is_same_day { number } else { number + 1 })
      var appealed = copy season
      is_repeat = appeals.any(((day, sentence, _)) => {
        date_of(day) == date and sentence.tie == tie and sentence.cause == cause
      })

      if is_repeat {
        refusal = Refusal.two_rescissions(person.name, date)
        expect appealed.add_rescission(date, tie.id, person.name, cause) fails refusal
        continue
      }

      appealed.add_rescission(date, tie.id, person.name, cause)
      asked = Rescission { date, fixture: tie.id, cause }
      has_ban = not is_same_day and sentences.any(each => each.tie == tie and each.cause == cause)
      expected: Conflict? = if has_ban { none } else { :no_such_ban(person.name, asked) }
      expect conflict_in(appealed, today) == expected
    }
  }
}

test "one more fixture refuses the season if either team has a match that day" (
  world: World,
  today: EarlyDay,
  club: Club,
  is_at_home: Bool,
) {
  set_time_limit(120s)
  var season = season_of(world)
  season.add_team("visitors")
  (home, away) = if is_at_home { (club.name, "visitors") } else { ("visitors", club.name) }
  for number in 0..world.days.size {
    date = date_of(number)
    var crowded = copy season
    crowded.add_competition("friendly")
    crowded.add_fixture("extra", date, "friendly", home, away)
    clash = world.ties_on(number)
      .first_where(tie => tie.clubs.has(club) and tie.timing is not :called_off)
    expected = clash.map(tie => Conflict.two_in_a_day(club.name, date, tie.id, "extra"))
    expect conflict_in(crowded, today) == expected
    crowded.postpone("extra")
    expect conflict_in(crowded, today) is none
  }
}
