// who-misses FILE [--on DATE] [--team NAME | --player NAME]

import cli
import io
import system
import time { Date }
import who_misses
import zone

// Says who is suspended on match day, when they return, and who is one booking away.
data Options {
  file: cli.FileOrDash,
  on: Date?,      // the match day, such as 2027-01-31, if it isn't today
  team: Text?,    // list only this team's players
  player: Text?,  // account for this player's bans instead
} where team is none or player is none, "give --team or --player, but not both"

Options is cli.Cli {
  file as "FILE", on as "--on DATE", team as "--team NAME", player as "--player NAME"
}

fn report(text: Str, day: Date, options: Options) -> Text {
  season = who_misses.parse(text)
  var statuses = who_misses.statuses(season, day)
  if options.player is some(name) {
    player = season.player(name).name
    status = statuses.first_where(each => each.player == player) else panic("everyone has a status")
    return who_misses.player_record(status, day)
  }

  if options.team is some(name) {
    team = season.team(name)
    statuses.retain(status => status.team == team)
  }

  who_misses.team_news(statuses, day)
}

fn today() -> Date { zone.local(system.time_zone()).to_local(Clock.now()).date }

fn complain(code: u8, message: Str) -> u8 {
  io.report(code, "who-misses: {system.unquoted_line(message)}")
}

fn main() -> u8 {
  options = cli.read<Options>("who-misses") catch e { return cli.report(e) }
  day = (options.on else today()) catch e { return complain(2, "{e}, so give the day by --on") }
  bytes = io.reader_or_stdin(options.file.path()).read_all() catch e { return complain(2, "{e}") }

  text = bytes.utf8() else return complain(1, "the season isn't UTF-8 text")
  output = report(text, day, options) catch e { return complain(1, "{e}") }
  io.write_stdout(output) catch e { return complain(2, "the output is incomplete: {e}") }

  0
}
