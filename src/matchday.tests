import ./competitions { Cause, Threshold }
import ./helpers { january, small_season, with_red_card }

fn ana(season: Season, day: Int) -> Status { statuses(season, january(day))[0] }

// The fixtures that Ana has sat out by the end of the month.
fn sat_out(season: Season) -> List<Text> {
  ana(season, 31).record.absences.map(absence => absence.fixture.id)
}

test "a card counts from the day after its match" {
  expect ana(with_red_card(), 2).record.bans.is_empty()
  expect ana(with_red_card(), 3).record.bans[0].owed == 2
  expect ana(with_red_card(), 9).record.bans[0].owed == 2
  expect ana(with_red_card(), 10).record.bans[0].owed == 1
}

test "a ban is served as far as it reaches" {
  var season = with_red_card()
  expect sat_out(season) == ["L9", "L16"]
  season.add_reach("League", :red, "Cup")
  expect sat_out(season) == ["L9", "C12"]
}

test "a postponed match serves a ban only on its new date" {
  var season = with_red_card()
  season.postpone("L9")
  expect sat_out(season) == ["L16", "L23"]
  season.postpone("L9", january(20))
  expect sat_out(season) == ["L16", "L9"]
}

test "a ban follows a transfer, and is served in the new team's matches" {
  var season = with_red_card()
  season.add_fixture("T14", january(14), "League", "Town", "City")
  season.add_fixture("T20", january(20), "League", "Town", "City")
  season.add_transfer(january(15), "Ana", "Town")
  expect sat_out(season) == ["L9", "T20"]
}

test "joining the day's opponents doesn't make one match count twice" {
  var season = with_red_card()
  season.add_transfer(january(9), "Ana", "City")
  expect sat_out(season) == ["L9", "L16"]
}

test "a rescission frees the player for that day's match" {
  var season = with_red_card()
  season.add_rescission(january(16), "L2", "Ana", :red)
  expect sat_out(season) == ["L9"]
}

test "a yellow counts beside a red, but not beside a second yellow" {
  var season = small_season()
  season.add_threshold("League", Threshold { cautions: 1, games: 1 })
  season.add_card("L2", "Ana", :yellow)
  var twice = copy season
  season.add_card("L2", "Ana", :red)
  twice.add_card("L2", "Ana", :second_yellow)
  expect ana(season, 3).record.bans.map(ban => ban.cause) == [:cautions, :red]
  expect ana(twice, 3).record.bans.map(ban => ban.cause) == [:second_yellow]
  expect ana(twice, 3).record.cautions_in("League") == 0
}

test "an amnesty comes before that day's match" {
  var season = small_season()
  season.add_threshold("League", Threshold { cautions: 2, games: 1 })
  for id in ["L2", "L9"] { season.add_card(id, "Ana", :yellow) }
  var next_day = copy season
  season.add_amnesty("League", january(9))
  next_day.add_amnesty("League", january(10))
  expect sat_out(season) == [] and ana(season, 10).record.cautions_in("League") == 1
  expect sat_out(next_day) == ["L16"] and ana(next_day, 10).record.cautions_in("League") == 0
}

test "a team can't play twice in a day, unless one match is postponed" {
  var season = small_season()
  season.add_fixture("X", january(9), "Cup", "Town", "City")
  expect ana(season, 1) fails :two_in_a_day("City", _, "L9", "X")
  season.postpone("L9")
  expect sat_out(season) == []
}

test "a card that can't have been shown is refused, whatever the day" {
  day = each(1, 31)
  var postponed = with_red_card(), moved = with_red_card(), banned = with_red_card()
  postponed.postpone("L2")
  moved.add_transfer(january(2), "Ana", "Town")
  banned.add_card("L16", "Ana", :yellow)
  expect ana(postponed, day) fails :card_in_postponed("Ana", "L2")
  expect ana(moved, day) fails :card_for_neither_team("Ana", "L2", "Town")
  expect ana(banned, day) fails :card_while_banned("Ana", "L16", "L2")
}

test "a rescission needs a ban that has been imposed" {
  var season = with_red_card()
  (day, cause) = each((2, Cause.red), (3, Cause.cautions))
  season.add_rescission(january(day), "L2", "Ana", cause)
  expect ana(season, 1) fails :no_such_ban("Ana", _)
}
