import ./helpers { january, small_season }

test "names match in any case, and keep their first spelling" {
  var season = small_season()
  season.add_player("N'Golo Kanté", "ROVERS")
  expect season.player("n'golo KANTÉ").name == "N'Golo Kanté"
  expect season.player("n'golo KANTÉ").first_team == "Rovers"
  expect season.add_team("rovers") fails :already_added(:team, "rovers")
}

test "a refused entry changes nothing" {
  var season = small_season()
  season.add_card("L2", "Ana", :yellow)
  season.add_card("L2", "Ana", :red)
  season.add_transfer(january(5), "Ana", "City")
  season.add_rescission(january(5), "L2", "Ana", :red, 1)
  before = copy season

  expect season.add_competition(" ") fails :blank_name(:competition)
  expect season.add_player("Bo", "Nowhere") fails :unknown(:team, "Nowhere")
  expect season.add_reach("League", :red, "Shield") fails :unknown(:competition, "Shield")
  expect season.add_fixture("X", january(3), "Cup", "City", "city") fails :plays_itself("City")
  expect season.postpone("X") fails :unknown(:fixture, "X")
  expect season.add_card("L2", "Bo", :red) fails :unknown(:player, "Bo")
  expect season.add_card("l2", "Ana", :yellow) fails :repeated_yellow("Ana")
  expect season.add_card("L2", "Ana", each(:red, :second_yellow)) fails :sent_off_twice("Ana")
  expect season.add_transfer(january(5), "Ana", "Town") fails :two_transfers("Ana", _)
  expect season.add_rescission(
    january(5),
    "l2",
    "Ana",
    :red,
    each(1, 2, none),
  ) fails :two_rescissions("Ana", _)
  expect season == before
}

test "rescissions on other days, or of other bans, are all kept" {
  var season = small_season()
  for day in [10, 11] {
    for id in ["L2", "L9"] {
      for cause in Cause.all { season.add_rescission(january(day), id, "Ana", cause, 1) }
    }
  }

  expect season.player("Ana").rescissions.size == 12
}

test "a postponed fixture can be given a new date later" {
  var season = small_season()
  season.postpone("L9")
  expect season.fixtures["l9"].is_postponed
  season.postpone("L9", january(30))
  expect not season.fixtures["l9"].is_postponed and season.fixtures["l9"].date == january(30)
}

test "transfers apply by date, from the start of the day" {
  var season = small_season()
  season.add_transfer(january(20), "Ana", "Town")
  season.add_transfer(january(10), "Ana", "City")
  ana = season.player("Ana")
  expect [9, 10, 19, 20].map(day => ana.team_on(january(day))) == ["Rovers", "City", "City", "Town"]
}
