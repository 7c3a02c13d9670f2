# Who Misses the Match

Turns soccer cards and fixtures into suspensions across several competitions. It says who is out
today, when each should return, and who is one booking away. It's a Stet library with a small
command.

## The command
Build it with `stet release`.

    $ out/who-misses examples/season.txt --on 2027-01-09
    Saturday 9 January 2027

    Out today
      Ana Ruiz (Rovers)
        red in Rovers v City (League, Sat 2 Jan 2027): 2 of 3 games to serve
        misses    Sat 9 Jan 2027   League  City v Rovers
        can play  Wed 13 Jan 2027  Europe  Atlético v Rovers
        misses    Sat 16 Jan 2027  Cup     Rovers v City
        returns   Sat 23 Jan 2027  League  Town v Rovers

    Suspended for later matches
      Cleo Park (Town)
        yellows in Town v Rovers (League, Tue 29 Dec 2026): 1 of 1 game to serve
        misses   Sat 30 Jan 2027  League  City v Town
        returns  no fixture yet

    One booking away
      Bo O'Neill (City)  2 yellows in League  risks 1 game  Sat 9 Jan 2027, City v Rovers

The report is as of before kickoff, so to see what today's cards cost, ask for tomorrow. Without
`--on`, the day is today. `--team Rovers` lists one team, and `--player "Ana Ruiz"` accounts for
every game of one player's bans. A file of `-` is standard input. It exits with 1 for a mistake in
the season or an unknown name, and 2 for a bad option or a failure to read or write.

## The season file
Each line is a keyword and then fields between commas, and `#` begins a comment line. Add a name
before you use it. Otherwise the dates decide, and not the order of the lines, except that a later
`postpone` of the same fixture, or `dismissal` for the same card, replaces the earlier one.
[examples/season.txt](examples/season.txt) is a whole one.

| Line | Meaning |
|-|-|
| `competition League` | At first, yellows ban nobody, and a sending-off costs 1 game. |
| `threshold League, 5 yellows, 1 game` | The fifth yellow earns a ban. Add `, every 5` to repeat it, or `, until 2026-12-31` for its last day. |
| `dismissal League, red, 3 games` | The ban for `red` or `second yellow`. |
| `reach League, red, Cup` | League bans for `red`, `second yellow` or `yellows` are also served in the Cup. List more after commas. |
| `amnesty League, 2027-03-01` | Yellows are cleared before that day's matches. |
| `team Rovers` | |
| `player Ana Ruiz, Rovers` | The team is theirs until their first transfer. |
| `fixture L4, 2027-01-02, League, Rovers, City` | `L4` is any id that you like. It counts as played on its date unless it's postponed. |
| `card L4, Ana Ruiz, red` | `yellow`, `second yellow` or `red`. |
| `postpone L4, 2027-02-10` | Leave out the date if there isn't one yet. |
| `transfer 2027-02-20, Ana Ruiz, City` | Yellows and bans move with the player. |
| `rescind 2027-02-12, L4, Ana Ruiz, red` | Lifts what's still owed of that ban. Add `, 1 game` to take just one game off. |

## The library
Add it to your project with `stet add DIR fan/who_misses`, where DIR is this folder. Build a
`Season`, or read one with `parse`. `statuses` gives each player's record and forecast as data, and
`team_news` and `player_record` word them. None of it reads a file or the clock.
[who_misses.stet](who_misses.stet) lists all that you can use.

```stet
import fan/who_misses { Season }
import time { Date }

fn date(text: Str) -> Date { Date.parse(text) else panic("that's a date") }

test "a red card rules Ana out of the next match" {
  var season = Season()
  season.add_competition("League")
  for team in ["Rovers", "City"] { season.add_team(team) }
  season.add_player("Ana", "Rovers")
  season.add_fixture("L1", date("2027-01-02"), "League", "Rovers", "City")
  season.add_fixture("L2", date("2027-01-09"), "League", "City", "Rovers")
  season.add_fixture("L3", date("2027-01-16"), "League", "Rovers", "City")
  season.add_card("L1", "Ana", :red)

  today = date("2027-01-09")
  ana = who_misses.statuses(season, today)[0]
  expect ana.forecast.is_out_on(today)
  expect ana.forecast.return_match()?.fixture.id == "L3"
}
```

## What's proved, and what's tested
**Proved of what `statuses` returns,** for every season that it accepts, every player and
every day (src/proved.stet):
- A player is out exactly when their team of that day plays, and they owe a game of an earlier ban
  that reaches the competition. Later records have a game served on just those days.
- A ban is only served by a match of their team that has been played, on the date that it has now.
  So a postponed match serves nothing, and one that's moved serves nothing on its old date.
- Nobody is banned without a card of their own. Each card earns just the games that the rules give,
  and its ban reaches just the competitions that they give for its cause.
- A player's count is their cautions in that competition since its last amnesty. A game is only let
  off by a rescission of that very ban, so an amnesty lifts none.
- Until their next card or rescission, a player is out on just the days that were forecast. The
  return is their team's first match after the last of those.
- A warning is about the next match of its competition that the player can play. If they get no card
  or rescission before it, a yellow in it bans them exactly when they were warned, and for the games
  that the warning said. With no such match, a player with yellows is warned exactly when one more
  that day would ban them.

**Proved of the parts:**
- Each ban's games imposed equal its games served, rescinded and still owed, and each game served is
  a match on the player's list of absences.
- No two games are served on one day. A match serves the first ban in the queue that reaches it.
- A threshold is reached at its own count and at each repeat after it, up to its last day, and at no
  other count. Where several are reached, the ban is the longest of theirs.
- An amnesty changes no ban, and no other competition's cautions.
- A rescission takes the games asked for, or all that are owed if that's fewer, from just one ban.
- A postponement moves or calls off its fixture, and changes nothing else.
- A player's team on a day is that of their latest transfer up to then.

The proofs go by way of standings.stet, courses.stet and prospects.stet, which say what a record, a
replay and a forecast mean. You needn't read those to judge the rules in proved.stet.

**Where the proofs stop.** They begin at a `Season` and end at the statuses, and they say nothing of
a call that's refused or panics. So these are only tested:

| Only tested | How |
|-|-|
| That a sound season is accepted, and which conflict refuses an unsound one | Generated seasons, as they are and with one impossible card, rescission or fixture |
| That each entry reaches the `Season`, and each rescission is applied just once; the games with "no fixture yet"; that a forecast lists every playable or postponed match before the return; that no warning is listed twice | A day-by-day model on generated seasons, with two players, four teams, three competitions, up to three thresholds in each, and several fixtures a day (src/model.tests) |
| The printed reports | Every line, against a plain wording of the same generated seasons (src/wording.tests), and the layout by examples |
| That a repeated line never counts twice, and that no comment or line ending hides an entry | Generated lines of every kind (src/lines.tests) |
| Reading the file, its messages, the options and today's date | Examples, and a script that runs the built program |
| That another project can use the library | A script that adds it to one, and runs the example above |

A record also checks, on every call, that it's given its matches in date order. A season of 25,000
players and 19,000 fixtures takes under a second.
