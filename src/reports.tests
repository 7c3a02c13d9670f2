import ./competitions { Threshold }
import ./helpers { january, small_season, with_red_card }
import ./season_file
import ./seasons { Season }

fn news(season: Season, day: Int) -> Text {
  team_news(matchday.statuses(season, january(day)), january(day))
}

test "a long wait is one row, and games with no fixture are counted" {
  var season = small_season()
  season.add_fixture("C1", january(1), "Cup", "Rovers", "Town")
  season.postpone("C12", january(20))
  season.set_dismissal("Cup", :second_yellow, 3)
  season.add_card("C1", "Ana", :second_yellow)
  expect news(season, 2).lines()[6..11] == [
    "  Ana (Rovers)",
    "    second yellow in Rovers v Town (Cup, Fri 1 Jan 2027): 3 of 3 games to serve, 2 with no Cup fixture yet",
    "    can play  Sat 2 Jan 2027   League  Rovers v City  and the next 2 matches",
    "    misses    Wed 20 Jan 2027  Cup     Town v Rovers",
    "    returns   Sat 23 Jan 2027  League  Rovers v City",
  ]
}

test "a player whose ban has no fixture at all isn't said to be missing anything" {
  var season = small_season()
  season.add_card("C12", "Ana", :red)
  expect news(season, 13).lines()[6..9] == [
    "  Ana (Rovers)",
    "    red in Town v Rovers (Cup, Tue 12 Jan 2027): 1 of 1 game to serve, 1 with no Cup fixture yet",
    "",
  ]
}

test "players are listed by team and then name, with control characters made harmless" {
  var season = with_red_card()
  season.add_threshold("Cup", Threshold { cautions: 1, games: 2 })
  for name in ["Zoe\u{1b}[2J", "bea"] {
    season.add_player(name, "City")
    season.add_card("L2", name, :red)
  }

  expect news(season, 9).lines().filter(line => line.ends_with(")"))
    == ["  bea (City)", "  Zoe\u{fffd}[2J (City)", "  Ana (Rovers)"]
  expect news(season, 9).lines().last()
    == "  Ana (Rovers)  0 yellows in Cup  risks 2 games  Tue 12 Jan 2027, Town v Rovers"
}

// By the 13th, Ana has served one ban, owes games of two more, and is at risk in two competitions.
const eventful = """
  competition League
  competition Cup
  competition Europe
  threshold League, 1 yellow, 1 game
  threshold League, 2 yellows, 2 games
  threshold Cup, 1 yellow, 2 games
  threshold Cup, 2 yellows, 3 games
  dismissal Cup, red, 6 games
  reach Cup, red, League, Europe
  team Rovers
  team City
  player Ana, Rovers
  fixture L1, 2027-01-01, League, Rovers, City
  fixture L3, 2027-01-03, League, City, Rovers
  fixture C5, 2027-01-05, Cup, Rovers, City
  fixture L7, 2027-01-07, League, Rovers, City
  fixture E9, 2027-01-09, Europe, City, Rovers
  fixture C13, 2027-01-13, Cup, City, Rovers
  fixture L15, 2027-01-15, League, City, Rovers
  fixture E17, 2027-01-17, Europe, Rovers, City
  fixture L19, 2027-01-19, League, Rovers, City
  fixture E21, 2027-01-21, Europe, City, Rovers
  fixture L23, 2027-01-23, League, City, Rovers
  card L1, Ana, yellow
  card C5, Ana, yellow
  card C5, Ana, red
  rescind 2027-01-10, C5, Ana, red, 1 game
  """

test "team news has every ban that a player owes, and every warning" {
  expect news(season_file.parse(eventful), 13).lines() == [
    "Wednesday 13 January 2027",
    "",
    "Out today",
    "  Ana (Rovers)",
    "    yellows in Rovers v City (Cup, Tue 5 Jan 2027): 2 of 2 games to serve, 1 with no Cup fixture yet",
    "    red in Rovers v City (Cup, Tue 5 Jan 2027): 3 of 6 games to serve",
    "    misses   Wed 13 Jan 2027  Cup     City v Rovers",
    "    misses   Fri 15 Jan 2027  League  City v Rovers",
    "    misses   Sun 17 Jan 2027  Europe  Rovers v City",
    "    misses   Tue 19 Jan 2027  League  Rovers v City",
    "    returns  Thu 21 Jan 2027  Europe  City v Rovers",
    "",
    "Suspended for later matches",
    "  none",
    "",
    "One booking away",
    "  Ana (Rovers)  1 yellow in League  risks 2 games  Sat 23 Jan 2027, City v Rovers",
    "  Ana (Rovers)  1 yellow in Cup     risks 3 games  no fixture yet",
  ]
}

test "a player's record has each ban's own figures and missed matches" {
  status = matchday.statuses(season_file.parse(eventful), january(13))[0]
  expect player_record(status, january(13)).lines() == [
    "Ana (Rovers), Wednesday 13 January 2027",
    "",
    "Bans",
    "  yellows in Rovers v City (League, Fri 1 Jan 2027)",
    "    1 imposed = 1 served + 0 rescinded + 0 owed",
    "    missed  Sun 3 Jan 2027  League  City v Rovers",
    "  yellows in Rovers v City (Cup, Tue 5 Jan 2027)",
    "    2 imposed = 0 served + 0 rescinded + 2 owed, 1 with no Cup fixture yet",
    "  red in Rovers v City (Cup, Tue 5 Jan 2027)",
    "    6 imposed = 2 served + 1 rescinded + 3 owed",
    "    missed  Thu 7 Jan 2027  League  Rovers v City",
    "    missed  Sat 9 Jan 2027  Europe  City v Rovers",
    "",
    "Ahead",
    "  misses   Wed 13 Jan 2027  Cup     City v Rovers",
    "  misses   Fri 15 Jan 2027  League  City v Rovers",
    "  misses   Sun 17 Jan 2027  Europe  Rovers v City",
    "  misses   Tue 19 Jan 2027  League  Rovers v City",
    "  returns  Thu 21 Jan 2027  Europe  City v Rovers",
    "",
    "One booking away",
    "  Ana (Rovers)  1 yellow in League  risks 2 games  Sat 23 Jan 2027, City v Rovers",
    "  Ana (Rovers)  1 yellow in Cup     risks 3 games  no fixture yet",
  ]
}
