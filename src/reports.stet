// Words players' statuses for fans.

import printf
import time { Date }
import unicode
import zone
import ./fixtures { Fixture }
import ./forecasts { Forecast, Upcoming }
import ./matchday { Status }
import ./records { Ban, Count }

// Lists who is out that day, who else is suspended, and who is one booking away, by team and name.
pub fn team_news(statuses: [Status], day: Date) -> Text {
  var out_today = List<Text>(), suspended = List<Text>(), at_risk = List<List<Text>>()
  for status in statuses.sorted_by(listing_order) {
    if status.forecast.is_out_on(day) {
      out_today.append(suspension_lines(status))
    } else if status.record.bans.any(ban => ban.owed > 0) {
      suspended.append(suspension_lines(status))
    }

    at_risk.append(risk_rows(status))
  }

  page(long_date(day), [
    ("Out today", out_today),
    ("Suspended for later matches", suspended),
    ("One booking away", aligned(at_risk)),
  ])
}

fn listing_order(status: Status) -> (Text, Text) {
  (unicode.name_key(status.team), unicode.name_key(status.player))
}

// Accounts for every game of one player's bans, and says what lies ahead.
pub fn player_record(status: Status, day: Date) -> Text {
  var bans = List<Text>()
  for position, ban in status.record.bans {
    bans.push(origin(ban))
    bans.append(indented(account_lines(status, position)))
  }

  page("{player_and_team(status)}, {long_date(day)}", [
    ("Bans", bans),
    ("Ahead", aligned(outlook_rows(status.forecast))),
    ("One booking away", aligned(risk_rows(status))),
  ])
}

fn account_lines(status: Status, position: Size) -> List<Text> {
  ban = status.record.bans[position]
  balance =
    "{ban.imposed} imposed = {ban.served} served + {ban.rescinded} rescinded + {ban.owed} owed"
  var lines: List<Text> = [balance + unscheduled_note(ban, status.forecast.unscheduled[position])]
  absences = status.record.absences.filter(absence => absence.ban == position)
  lines.append(aligned(absences.map(absence => match_row("missed", absence.fixture))))
  lines
}

fn suspension_lines(status: Status) -> List<Text> {
  var details = List<Text>()
  for position, ban in status.record.bans {
    if ban.owed > 0 {
      details.push(owed_line(ban, status.forecast.unscheduled[position]))
    }
  }

  details.append(aligned(outlook_rows(status.forecast)))
  var lines: List<Text> = [player_and_team(status)]
  lines.append(indented(details))
  lines
}

fn owed_line(ban: Ban, unscheduled: Count) -> Text {
  note = unscheduled_note(ban, unscheduled)
  "{origin(ban)}: {ban.owed} of {ban.imposed.with_noun("game")} to serve{note}"
}

fn unscheduled_note(ban: Ban, games: Count) -> Text {
  if games == 0 { "" } else { ", {games} with no {ban.reach.join(" or ")} fixture yet" }
}

fn origin(ban: Ban) -> Text {
  fixture = ban.earned_in
  "{ban.cause.label} in {teams(fixture)} ({fixture.competition}, {short_date(fixture.date)})"
}

fn outlook_rows(forecast: Forecast) -> List<List<Text>> {
  if forecast.matches.is_empty() { return [] }
  back = forecast.return_match()
  before_return = forecast.matches[..forecast.matches.size - if back is none { 0 } else { 1 }]
  var rows = List<List<Text>>()
  for run in before_return.chunks_by(next => next.availability) {
    match run[0].availability {
      :banned => for next in run { rows.push(match_row("misses", next.fixture)) }
      :postponed => for next in run { rows.push(match_row("postponed", next.fixture)) }
      :free => rows.push(playable_row(run))
    }
  }

  rows.push(
    if back is some(next) {
      match_row("returns", next.fixture)
    } else {
      ["returns", "no fixture yet"]
    }
  )
  rows
}

// A cup ban can wait for months, so the matches in between share a row.
fn playable_row(run: [Upcoming]) -> List<Text> {
  var row = match_row("can play", run[0].fixture)
  if run.size > 1 {
    row.push("and the next {(run.size - 1).with_noun("match", "matches")}")
  }

  row
}

fn match_row(verb: Str, fixture: Fixture) -> List<Text> {
  [verb, short_date(fixture.date), fixture.competition, teams(fixture)]
}

fn risk_rows(status: Status) -> List<List<Text>> {
  status.forecast.risks.map(risk => [
    player_and_team(status),
    "{risk.cautions.with_noun("yellow")} in {risk.competition}",
    "risks {risk.games.with_noun("game")}",
    risk.next.map(next => "{short_date(next.fixture.date)}, {teams(next.fixture)}")
      else "no fixture yet",
  ])
}

fn player_and_team(status: Status) -> Text { "{status.player} ({status.team})" }
fn teams(fixture: Fixture) -> Text { "{fixture.home} v {fixture.away}" }
fn short_date(date: Date) -> Text { zone.format("%a %-d %b %Y", date.start_of_day()) }
fn long_date(date: Date) -> Text { zone.format("%A %-d %B %Y", date.start_of_day()) }

fn aligned(rows: [List<Text>]) -> List<Text> {
  unicode.format_table(rows, []).lines().map(line => copy line)
}

fn indented(lines: [Text]) -> List<Text> { lines.map(line => "  {line}") }

fn page(title: Str, sections: [(Str, List<Text>)]) -> Text {
  var lines: List<Text> = [title]
  for (heading, body) in sections {
    lines.extend(["", heading])
    lines.append(if body.is_empty() { ["  none"] } else { indented(body) })
  }

  // Names may come from someone else's file, and mustn't control the terminal.
  lines.map(line => "{printf.replace_control_chars(line)}\n").join("")
}
