import ./helpers { january, small_season }

const small = """
  # The season of the other tests
  competition League
  competition Cup
  team Rovers
  team City
  team Town

  player Ana, Rovers
  fixture L2, 2027-01-02, League, Rovers, City
  fixture L9, 2027-01-09, League, Rovers, City
  fixture L16, 2027-01-16, League, Rovers, City
  fixture L23, 2027-01-23, League, Rovers, City
  fixture C12, 2027-01-12, Cup, Town, Rovers
  """

test "each kind of line makes its entry" {
  var season = small_season()
  season.add_threshold("League", Threshold { cautions: 5, games: 1 })
  season.add_threshold("Cup", Threshold { cautions: 3, games: 2, repeat: 4, until: january(30) })
  season.set_dismissal("League", :red, 3)
  season.set_dismissal("League", :second_yellow, 2)
  season.add_reach("League", :red, "Cup")
  season.add_reach("Cup", :cautions, "Cup")
  season.add_reach("Cup", :cautions, "League")
  season.add_amnesty("Cup", january(20))
  season.add_card("L2", "Ana", :yellow)
  season.add_card("L2", "Ana", :red)
  season.add_card("L23", "Ana", :second_yellow)
  season.postpone("L9")
  season.postpone("L16", january(18))
  season.add_transfer(january(15), "Ana", "City")
  season.add_rescission(january(4), "L2", "Ana", :red, 1)
  season.add_rescission(january(25), "L23", "Ana", :second_yellow)

  entries = """
    threshold League, 5 yellows, 1 game
    threshold Cup, 3 yellows, 2 games, until 2027-01-30, every 4
    dismissal League, red, 3 games
    dismissal League, second yellow, 2 games
    reach League, red, Cup
    reach Cup, yellows, Cup, League
    amnesty Cup, 2027-01-20
    card L2, Ana, yellow
    card L2, Ana, red
    card L23, Ana, second yellow
    postpone L9
    postpone L16, 2027-01-18
    transfer 2027-01-15, Ana, City
    rescind 2027-01-04, L2, Ana, red, 1 game
    rescind 2027-01-25, L23, Ana, second yellow
    """
  expect parse("{small}\n{entries}") == season
}

test "case, spacing, CR LF and a byte-order mark don't matter" {
  expect parse("\u{feff}{small.replace("\n", "\r\n")}\r\n  Card\tl2 ,ANA,  Red ")
    == parse("{small}\ncard L2, Ana, red")
}

test "files can be joined, even if each begins with a byte-order mark" {
  cards = each("card L2, Ana, red", "# Cards\ncard L2, Ana, red")
  expect parse("\u{feff}{small}\n\u{feff}{cards}") == parse("{small}\n{cards}")
}

fn complaint(line: Str) -> Text {
  _ = parse("{small}\n{line}") catch e { return "{e}".trim_prefix("line 14: ") }
  "accepted"
}

test "a bad line is reported with its number and what's wrong" {
  expect parse("\n# one\nteam") fails BadLine { number: 3, problem: :refused(:blank_name(:team)) }
  expect complaint("goal L2, Ana").starts_with(`"goal" isn't one of competition, threshold, `)
  expect complaint("card L2, Ana") == `expected "card FIXTURE, PLAYER, CARD"`
  expect complaint("card L2, Anna, red") == `no player called "Anna" has been added`
  expect complaint("card L2, Ana, blue")
    == `expected yellow, second yellow or red, but found "blue"`
  expect complaint("reach Cup, all, League").starts_with("expected yellows, second yellow or red")
  expect complaint("dismissal Cup, yellow, 1 game").starts_with("expected second yellow or red")
  expect complaint("postpone L2, 2027-02-30")
    == `expected a date such as 2027-01-31, but found "2027-02-30"`
  expect complaint("threshold Cup, 1 game, 2 yellows")
    == `expected an amount such as "2 yellows", but found "1 game"`
  expect complaint("threshold Cup, 2 yellows, 1 game, {each("often", "every 2, every 3")}")
    .starts_with(`expected "threshold COMPETITION, `)

  number = each("0", "-1", "1.5", "99999999999999999999")
  expect complaint("dismissal Cup, red, {number} games")
    == "expected a whole number from 1 up, but found \"{number}\""
}

test "an entry that the season refuses says why" {
  expect complaint("player , Rovers") == "a player needs a name"
  expect complaint("team CITY") == `there's already a team called "CITY"`
  expect complaint("fixture X, 2027-01-03, Cup, City, city") == "City can't play itself"
  expect complaint("card L2, Ana, yellow\ncard L2, Ana, yellow")
    == `line 15: Ana already has a yellow in that match, so another is a "second yellow"`
  expect complaint("card L2, Ana, red\ncard L2, Ana, second yellow")
    == "line 15: Ana was already sent off in that match"
  expect complaint("transfer 2027-01-05, Ana, City\ntransfer 2027-01-05, Ana, Town")
    == "line 15: Ana already has a transfer on 2027-01-05"
}
