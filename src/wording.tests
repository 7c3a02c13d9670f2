// Checks every line of both reports, on the model's generated seasons, against a plain wording of
// the same statuses. It calls none of the reports' helpers, and leaves spacing to reports.tests.

import time { Date }
import ./fixtures { Fixture }
import ./matchday { Status }
import ./model { World, date_of, season_of }
import ./records { Ban }
import ./reports

const weekdays = "Monday Tuesday Wednesday Thursday Friday Saturday Sunday"

const months =
  "January February March April May June July August September October November December"

// The date, with up to this many letters of each name.
fn spelled(date: Date, letters: Size = 3) -> Text {
  weekday = weekdays.words().list()[date.weekday() - 1].first_bytes(letters)
  month = months.words().list()[date.month - 1].first_bytes(letters)
  "{weekday} {date.day} {month} {date.year}"
}

fn counted(number: Int, noun: Str) -> Text {
  if number == 1 { "1 {noun}" } else { "{number} {noun}s" }
}

fn match_line(verb: Str, fixture: Fixture) -> Text {
  "{verb} {spelled(fixture.date)} {fixture.competition} {fixture.home} v {fixture.away}"
}

fn ban_title(ban: Ban) -> Text {
  Fixture { home, away, competition, date, .. } = ban.earned_in
  "{ban.cause.label} in {home} v {away} ({competition}, {spelled(date)})"
}

fn shortfall(status: Status, position: Int) -> Text {
  games = status.forecast.unscheduled[position]
  if games == 0 { return "" }
  ", {games} with no {status.record.bans[position].reach.join(" or ")} fixture yet"
}

fn lines_ahead(status: Status) -> List<Text> {
  matches = status.forecast.matches
  var lines = List<Text>()
  for at, next in matches {
    if next.availability is :banned {
      lines.push(match_line("misses", next.fixture))
    } else if next.availability is :postponed {
      lines.push(match_line("postponed", next.fixture))
    } else if at == matches.size - 1 {
      return lines + [match_line("returns", next.fixture)]
    } else if at == 0 or matches[at - 1].availability is not :free {
      more = matches[at + 1..].find_where(later => later.availability is not :free)
        else panic("a match that's missed comes before the return")
      lines.push(
        match_line("can play", next.fixture) + match more {
          0 => ""
          1 => " and the next 1 match"
          else => " and the next {more} matches"
        }
      )
    }
  }

  if matches.is_empty() { [] } else { lines + ["returns no fixture yet"] }
}

fn warnings(status: Status) -> List<Text> {
  status.forecast.risks.map(risk => {
    when = match risk.next?.fixture {
      some(fixture) => "{spelled(fixture.date)}, {fixture.home} v {fixture.away}"
      none => "no fixture yet"
    }

    tally = "{counted(risk.cautions, "yellow")} in {risk.competition}"
    "{status.player} ({status.team}) {tally} risks {counted(risk.games, "game")} {when}"
  })
}

fn suspension(status: Status) -> List<Text> {
  var lines: List<Text> = ["{status.player} ({status.team})"]
  for position, ban in status.record.bans {
    if ban.owed == 0 { continue }
    left = "{ban.owed} of {counted(ban.imposed, "game")} to serve"
    lines.push("{ban_title(ban)}: {left}{shortfall(status, position)}")
  }

  lines + lines_ahead(status)
}

fn accounts(status: Status) -> List<Text> {
  var lines = List<Text>()
  for position, ban in status.record.bans {
    parts = "{ban.served} served + {ban.rescinded} rescinded + {ban.owed} owed"
    lines.push(ban_title(ban))
    lines.push("{ban.imposed} imposed = {parts}{shortfall(status, position)}")
    for absence in status.record.absences {
      if absence.ban == position { lines.push(match_line("missed", absence.fixture)) }
    }
  }

  lines
}

fn section(heading: Str, body: [Text]) -> Text {
  "\n\n{heading}\n{if body.is_empty() { "none" } else { body.join("\n") }}"
}

fn squeezed(report: Str) -> Text {
  report.lines().map(line => line.words().list().join(" ")).join("\n")
}

test "team news says all that the statuses do, and no more" (world: World) {
  set_time_limit(120s)
  season = season_of(world)
  for today in 0..=world.days.size {
    day = date_of(today)
    statuses = matchday.statuses(season, day)
    listed = statuses.sorted_by(status => (status.team[..], status.player[..]))
    owing = listed.filter(status => status.record.bans.sum(ban => ban.owed) > 0)
    out = owing.filter(status => status.forecast.is_out_on(day))
    later = owing.filter(status => not status.forecast.is_out_on(day))
    expect squeezed(reports.team_news(statuses, day))
      == spelled(day, 9)
        + section("Out today", out.flat_map(suspension))
        + section("Suspended for later matches", later.flat_map(suspension))
        + section("One booking away", listed.flat_map(warnings))
  }
}

test "a player's record says all that their status does, and no more" (world: World) {
  set_time_limit(120s)
  season = season_of(world)
  for today in 0..=world.days.size {
    day = date_of(today)
    for status in matchday.statuses(season, day) {
      expect squeezed(reports.player_record(status, day))
        == "{status.player} ({status.team}), {spelled(day, 9)}"
          + section("Bans", accounts(status))
          + section("Ahead", lines_ahead(status))
          + section("One booking away", warnings(status))
    }
  }
}
