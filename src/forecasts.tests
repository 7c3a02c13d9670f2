import ./competitions { Threshold }
import ./helpers { january, small_season, with_red_card }
import ./matchday
import ./seasons { Season }

fn for_ana(season: Season, day: Int) -> Forecast {
  matchday.statuses(season, january(day))[0].forecast
}

fn Forecast.outline(self) -> List<Text> {
  @matches.map(next => "{next.fixture.id} {next.availability.name}")
}

fn Forecast.warnings(self) -> List<Text> {
  @risks.map(risk => "{risk.competition} {risk.next?.fixture.id else "unscheduled"}")
}

test "the return is the first match after the last one that's missed" {
  ahead = for_ana(with_red_card(), 9)
  expect ahead.outline() == ["L9 banned", "C12 free", "L16 banned", "L23 free"]
  expect ahead.return_match()?.fixture.id == "L23" and ahead.unscheduled == [0]
}

test "a banned player is only out on a day with a match that the ban reaches" {
  expect [8, 9, 12, 16, 23].map(day => for_ana(with_red_card(), day).is_out_on(january(day)))
    == [false, true, false, true, false]
  expect for_ana(with_red_card(), 17).outline() == []
}

test "postponements put off the return, and can leave games with no fixture" {
  var season = with_red_card()
  season.postpone("L9")
  expect for_ana(season, 9).outline() == ["L9 postponed", "C12 free", "L16 banned", "L23 banned"]
  expect for_ana(season, 9).return_match() is none and not for_ana(season, 9).is_out_on(january(9))
  season.postpone("L23")
  expect for_ana(season, 9).return_match() is none and for_ana(season, 9).unscheduled == [1]
}

test "a forecast follows a later transfer, but doesn't foresee an appeal" {
  var season = with_red_card()
  season.add_transfer(january(11), "Ana", "Town")
  season.add_rescission(january(5), "L2", "Ana", :red)
  expect for_ana(season, 4).outline() == ["L9 banned", "C12 free"]
  expect for_ana(season, 4).return_match()?.team == "Town"
  expect for_ana(season, 5).outline() == []
}

fn on_one_of_two_yellows(until: Date? = none) -> Season {
  var season = small_season()
  season.add_threshold("League", Threshold { cautions: 2, games: 1, until })
  season.add_card("L2", "Ana", :yellow)
  season
}

test "a player one short of a threshold is at risk in the next match that they can play" {
  var season = on_one_of_two_yellows()
  expect for_ana(season, 2).warnings() == []
  expect for_ana(season, 3).warnings() == ["League L9"]
  season.add_card("L2", "Ana", :red)
  expect for_ana(season, 3).warnings() == ["League L16"]
  expect for_ana(season, 24).warnings() == ["League unscheduled"]
}

test "there's no risk if an amnesty or the threshold's last day comes before that match" {
  expect for_ana(on_one_of_two_yellows(until: january(9)), 3).warnings() == ["League L9"]
  expect for_ana(on_one_of_two_yellows(until: january(8)), 3).warnings() == []
  var season = on_one_of_two_yellows()
  season.add_amnesty("League", january(9))
  expect for_ana(season, 3).warnings() == []
}

test "with no match left, a warning stands until the day of an amnesty" {
  var season = on_one_of_two_yellows()
  season.add_amnesty("League", january(28))
  expect for_ana(season, 27).warnings() == ["League unscheduled"]
  expect for_ana(season, 28).warnings() == []
}

test "a match that's called off on the day of the return is shown, whichever was entered first" {
  var season = small_season()
  season.add_card("L2", "Ana", :red)
  season.add_fixture("X12", january(12), "Cup", "Rovers", "City")
  (called_off, played) = each(("C12", "X12"), ("X12", "C12"))
  season.postpone(called_off)
  expect for_ana(season, 3).outline() == ["L9 banned", "{called_off} postponed", "{played} free"]
}
