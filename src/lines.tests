// Checks rules that hold for every kind of line in a season file, on generated lines.

import ./competitions { Cause }
import ./helpers { january }
import ./matchday { Status }
import ./players { Card, Dismissal }
import ./season_file { BadLine, Keyword }

// There's a League ban of three games for each cause, and both players are free for the Cup.
const opening = """
  competition League
  competition Cup
  threshold League, 1 yellow, 3 games
  dismissal League, second yellow, 3 games
  dismissal League, red, 3 games
  team Rovers
  team City
  player Ana, Rovers
  player Bo, City
  fixture F1, 2027-01-01, League, Rovers, City
  fixture F2, 2027-01-04, League, City, Rovers
  fixture F3, 2027-01-07, Cup, Rovers, City
  fixture F4, 2027-01-10, League, Rovers, City
  card F1, Ana, yellow
  card F1, Ana, red
  card F1, Bo, second yellow
  """

type Few = Int where 1 <= it <= 3
type Day = Int where 1 <= it <= 8

// What a line is made from. Each keyword uses some of it.
data Draft {
  day: Day,
  fixture: Few,
  amount: Few,
  card: Card,
  cause: Cause,
  dismissal: Dismissal,
  is_ana: Bool,
  is_cup: Bool,
  is_long: Bool,  // whether it has its optional fields
}

fn Draft.line(self, keyword: Keyword) -> Text {
  date = january(@day)
  (player, other_team) = if @is_ana { ("Ana", "City") } else { ("Bo", "Rovers") }
  (competition, other) = if @is_cup { ("Cup", "League") } else { ("League", "Cup") }
  (fields, optional): (Text, Text) = match keyword {
    :competition | :team => ("New {@amount}", "")
    :threshold => ("{competition}, {@fixture} yellows, {@amount} games", ", every 1, until {date}")
    :dismissal => ("{competition}, {@dismissal.label}, {@amount} games", "")
    :reach => ("{competition}, {@cause.label}, {other}", ", {competition}")
    :amnesty => ("{competition}, {date}", "")
    :player => ("New {@amount}, {other_team}", "")
    :fixture => ("N{@day}, {date}, {competition}, Rovers, City", "")
    :card => ("F{@fixture}, {player}, {@card.label}", "")
    :postpone => ("F{@fixture}", ", {date}")
    :transfer => ("{date}, {player}, {other_team}", "")
    :rescind => ("{date}, F1, {player}, {@cause.label}", ", {@amount} games")
  }

  "{keyword.name} {fields}{if @is_long { optional } else { "" }}"
}

// Everyone's status before each match and after the last, or none if the season is refused.
fn outcome(text: Str) -> List<List<Status>>? {
  season = season_file.parse(text) catch _ { return none }
  [1, 4, 7, 10, 11].map(day => matchday.statuses(season, january(day))) catch _ { none }
}

type Earlier = List<(Keyword, Draft)> where it.size <= 6

// The opening, and then each of these lines that leaves the season sound.
fn season_text(earlier: Earlier) -> Text {
  var text: Text = opening
  for (keyword, draft) in earlier {
    longer = "{text}\n{draft.line(keyword)}"
    if outcome(longer) is not none { text = longer }
  }

  text
}

test "a line that's entered twice is refused, or changes nobody's status" (
  earlier: Earlier,
  drafts: [Draft; 3],
) {
  text = season_text(earlier)
  for draft in drafts {
    for keyword in Keyword.all {
      line = draft.line(keyword)
      once = outcome("{text}\n{line}") else continue
      twice = outcome("{text}\n{line}\n{line.upper_ascii()}") else continue
      expect twice == once
    }
  }
}

// Everything that Unicode says has to end a line.
table Ending          | text: Str {
  lf                  | "\n"
  cr_lf               | "\r\n"
  cr                  | "\r"
  vertical_tab        | "\u{b}"
  form_feed           | "\u{c}"
  next_line           | "\u{85}"
  line_separator      | "\u{2028}"
  paragraph_separator | "\u{2029}"
}

// How one entry is written: its ending, and that of a comment before it, if it has one.
data Layout { comment: Ending?, ending: Ending }

test "no comment or line ending hides an entry, or upsets the line numbers" (
  earlier: Earlier,
  layouts: [Layout; 7],
) {
  plain = season_text(earlier)
  var text = "", count = 0
  for at, line in plain.lines() {
    layout = layouts[at % layouts.size]
    if layout.comment is some(ending) {
      text.add("# card F3, Bo, red{ending.text}")
      count += 1
    }

    text.add("{line}{layout.ending.text}")
    count += 1
  }

  expect season_file.parse(text) == season_file.parse(plain)
  mistake = BadLine { number: count + 1, problem: :unknown_keyword("goal") }
  expect season_file.parse("{text}goal") fails mistake
}
