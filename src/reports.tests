import ./competitions { Threshold }
import ./helpers { january, small_season, with_red_card }
import ./seasons { Season }

fn news(season: Season, day: Int) -> Text {
  team_news(matchday.statuses(season, january(day)), january(day))
}

test "a long wait is one row, and games with no fixture are counted" {
  var season = small_season()
  season.add_fixture("C1", january(1), "Cup", "Rovers", "Town")
  season.postpone("C12", january(20))
  season.set_dismissal("Cup", :second_yellow, 3)
  season.add_card("C1", "Ana", :second_yellow)
  expect news(season, 2).lines()[6..11] == [
    "  Ana (Rovers)",
    "    second yellow in Rovers v Town (Cup, Fri 1 Jan 2027): 3 of 3 games to serve, 2 with no Cup fixture yet",
    "    can play  Sat 2 Jan 2027   League  Rovers v City  and the next 2 matches",
    "    misses    Wed 20 Jan 2027  Cup     Town v Rovers",
    "    returns   Sat 23 Jan 2027  League  Rovers v City",
  ]
}

test "a player whose ban has no fixture at all isn't said to be missing anything" {
  var season = small_season()
  season.add_card("C12", "Ana", :red)
  expect news(season, 13).lines()[6..9] == [
    "  Ana (Rovers)",
    "    red in Town v Rovers (Cup, Tue 12 Jan 2027): 1 of 1 game to serve, 1 with no Cup fixture yet",
    "",
  ]
}

test "players are listed by team and then name, with control characters made harmless" {
  var season = with_red_card()
  season.add_threshold("Cup", Threshold { cautions: 1, games: 2 })
  for name in ["Zoe\u{1b}[2J", "bea"] {
    season.add_player(name, "City")
    season.add_card("L2", name, :red)
  }

  expect news(season, 9).lines().filter(line => line.ends_with(")"))
    == ["  bea (City)", "  Zoe\u{fffd}[2J (City)", "  Ana (Rovers)"]
  expect news(season, 9).lines().last()
    == "  Ana (Rovers)  0 yellows in Cup  risks 2 games  Tue 12 Jan 2027, Town v Rovers"
}
