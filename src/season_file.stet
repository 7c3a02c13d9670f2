// Reads a season from text. Each line is a keyword, a space, and then fields between commas. Blank
// lines and those that begin with # are skipped.

import time { Date }
import unicode
import ./competitions { Cause, Games, Threshold }
import ./players { Card, Dismissal }
import ./seasons { Refusal, Season }

pub table Keyword | fields: Str {
  competition     | "NAME"
  threshold       | "COMPETITION, N yellows, N games[, every N][, until DATE]"
  dismissal       | "COMPETITION, red or second yellow, N games"
  reach           | "COMPETITION, CAUSE, OTHER COMPETITION[, ...]"
  amnesty         | "COMPETITION, DATE"
  team            | "NAME"
  player          | "NAME, TEAM"
  fixture         | "ID, DATE, COMPETITION, HOME, AWAY"
  card            | "FIXTURE, PLAYER, CARD"
  postpone        | "FIXTURE[, NEW DATE]"
  transfer        | "DATE, PLAYER, NEW TEAM"
  rescind         | "DATE, FIXTURE, PLAYER, CAUSE[, N games]"
}

pub type Problem =
  | unknown_keyword(Text)
  | wrong_fields(Keyword)
  | expected(what: Text, found: Text)
  | refused(Refusal)

pub data BadLine { number: Int, problem: Problem }

pub BadLine is Shown {
  fn text(self) -> Text {
    message = match @problem {
      :unknown_keyword(word) =>
        "\"{word}\" isn't one of {Keyword.all.map(keyword => keyword.name).join(", ")}"
      :wrong_fields(keyword) => "expected \"{keyword.name} {keyword.fields}\""
      :expected(what, found) => "expected {what}, but found \"{found}\""
      :refused(refusal) => "{refusal}"
    }

    "line {@number}: {message}"
  }
}

pub fn parse(text: Str) -> Season fails BadLine {
  var season = Season()
  for index, raw in lines_of(text) {
    line = unicode.trim(raw.trim_prefix("\u{feff}"))  // A joined file keeps its byte-order mark.
    if line.is_empty() or line.starts_with("#") { continue }
    enter(edit season, line) catch e {
      problem = match e {
        Problem(problem) => problem
        Refusal(refusal) => Problem.refused(refusal)
      }

      fail BadLine { number: index + 1, problem }
    }
  }

  season
}

// Whatever an editor may show as a line break ends a line, or a comment could hide what follows it.
fn lines_of(text: Str) -> List<Text> {
  var plain: Text = text
  for ending in ["\r\n", "\r", "\u{b}", "\u{c}", "\u{85}", "\u{2028}", "\u{2029}"] {
    plain = plain.replace(ending, "\n")
  }

  plain.lines().map(line => copy line)
}

fn enter(edit season: Season, line: Str) {
  word = line[..line.find_in(ascii_set(" \t")) else line.size]
  keyword = Keyword.from_name(word.lower_ascii()) else fail Problem.unknown_keyword(word)
  fields = line[word.size..].split(',').map(field => unicode.trim(field))
  match (keyword, fields[..]) {
    (:competition, [name]) => season.add_competition(name)
    (:threshold, [competition, cautions, games, ..]) =>
      season.add_threshold(competition, read_threshold(cautions, games, fields[3..]))
    (:dismissal, [competition, card, games]) =>
      season.set_dismissal(competition, read_dismissal(card), read_games(games))
    (:reach, [competition, cause, _, ..]) => for other in fields[2..] {
      season.add_reach(competition, read_cause(cause), other)
    }
    (:amnesty, [competition, date]) => season.add_amnesty(competition, read_date(date))
    (:team, [name]) => season.add_team(name)
    (:player, [name, team]) => season.add_player(name, team)
    (:fixture, [id, date, competition, home, away]) =>
      season.add_fixture(id, read_date(date), competition, home, away)
    (:card, [fixture, player, card]) => season.add_card(fixture, player, read_card(card))
    (:postpone, [fixture]) => season.postpone(fixture)
    (:postpone, [fixture, date]) => season.postpone(fixture, read_date(date))
    (:transfer, [date, player, team]) => season.add_transfer(read_date(date), player, team)
    (:rescind, [date, fixture, player, cause]) =>
      season.add_rescission(read_date(date), fixture, player, read_cause(cause))
    (:rescind, [date, fixture, player, cause, games]) =>
      season.add_rescission(read_date(date), fixture, player, read_cause(cause), read_games(games))
    else => fail Problem.wrong_fields(keyword)
  }
}

fn read_threshold(cautions: Str, games: Str, options: [Str]) -> Threshold {
  var threshold = Threshold { cautions: read_amount(cautions, "yellow"), games: read_games(games) }
  for option in options {
    lowered = option.lower_ascii()
    match lowered.words().list()[..] {
      ["every", run] if threshold.repeat is none => threshold.repeat = read_number(run)
      ["until", date] if threshold.until is none => threshold.until = read_date(date)
      else => fail Problem.wrong_fields(:threshold)
    }
  }

  threshold
}

fn read_games(field: Str) -> Games { read_amount(field, "game") }

// The unit is required, so that a threshold's two numbers can't be swapped.
fn read_amount(field: Str, unit: Str) -> Int {
  lowered = field.lower_ascii()
  if lowered.words().list()[..] is [digits, word] and word.trim_suffix("s") == unit {
    return read_number(digits)
  }

  fail Problem.expected("an amount such as \"2 {unit}s\"", field)
}

fn read_number(digits: Str) -> Int {
  if digits.to_int() is some(number) and number >= 1 { return number }
  fail Problem.expected("a whole number from 1 up", digits)
}

fn read_date(field: Str) -> Date {
  Date.parse(field) else fail Problem.expected("a date such as 2027-01-31", field)
}

fn read_card(field: Str) -> Card {
  Card.all.first_where(card => card.label.equals_no_case_ascii(field))
    else fail Problem.expected("yellow, second yellow or red", field)
}

fn read_cause(field: Str) -> Cause {
  Cause.all.first_where(cause => cause.label.equals_no_case_ascii(field))
    else fail Problem.expected("yellows, second yellow or red", field)
}

fn read_dismissal(field: Str) -> Dismissal {
  Dismissal.all.first_where(dismissal => dismissal.label.equals_no_case_ascii(field))
    else fail Problem.expected("second yellow or red", field)
}
