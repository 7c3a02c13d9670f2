// These tests run the real main on a simulated machine.

import server/scenarios { CommandResult, run_command }

const example: [u8] = embed "../../examples/season.txt"

fn with_example(scene: fn()) {
  files: [(Str, [u8])] = [("season", example), ("latin1", [u8(0xe9)])]
  scenarios.run(main, autostart: false, files: files, scene)
}

fn printing(lines: Str) -> CommandResult { CommandResult { stdout: "{lines}\n" } }

fn refusing(exit_code: u8, message: Str) -> CommandResult {
  CommandResult { exit_code, stderr: "who-misses: {message}\n" }
}

test "the example's team news" with scenarios {
  expected = """
    Saturday 9 January 2027

    Out today
      Ana Ruiz (Rovers)
        red in Rovers v City (League, Sat 2 Jan 2027): 2 of 3 games to serve
        misses    Sat 9 Jan 2027   League  City v Rovers
        can play  Wed 13 Jan 2027  Europe  Atlético v Rovers
        misses    Sat 16 Jan 2027  Cup     Rovers v City
        returns   Sat 23 Jan 2027  League  Town v Rovers

    Suspended for later matches
      Cleo Park (Town)
        yellows in Town v Rovers (League, Tue 29 Dec 2026): 1 of 1 game to serve
        misses   Sat 30 Jan 2027  League  City v Town
        returns  no fixture yet

    One booking away
      Bo O'Neill (City)  2 yellows in League  risks 1 game  Sat 9 Jan 2027, City v Rovers
    """
  with_example(() => {
    expect run_command("season --on 2027-01-09") == printing(expected)
  })
}

test "--team keeps the players who are with that team on the day" with scenarios {
  expected = """
    Tuesday 5 January 2027

    Out today
      none

    Suspended for later matches
      Cleo Park (Town)
        yellows in Town v Rovers (League, Tue 29 Dec 2026): 1 of 1 game to serve
        postponed  Tue 5 Jan 2027   League  Town v City
        misses     Sat 30 Jan 2027  League  City v Town
        returns    no fixture yet

    One booking away
      none
    """
  with_example(() => {
    expect run_command("season --on 2027-01-05 --team town") == printing(expected)
    expect not run_command("season --on 2027-01-20 --team town").stdout.contains("Cleo")
  })
}

test "--player accounts for each game" with scenarios {
  expected = """
    Ana Ruiz (Rovers), Sunday 10 January 2027

    Bans
      red in Rovers v City (League, Sat 2 Jan 2027)
        3 imposed = 1 served + 1 rescinded + 1 owed
        missed  Sat 9 Jan 2027  League  City v Rovers

    Ahead
      can play  Wed 13 Jan 2027  Europe  Atlético v Rovers
      misses    Sat 16 Jan 2027  Cup     Rovers v City
      returns   Sat 23 Jan 2027  League  Town v Rovers

    One booking away
      none
    """
  with_example(() => {
    expect run_command("season --on 2027-01-10 --player 'ana ruiz'") == printing(expected)
    expect run_command("season --on 2027-01-10 --player Ana")
      == refusing(1, `no player called "Ana" has been added`)
    expect run_command("season --on 2027-01-10 --player 'Ana Ruiz' --team City").exit_code == 2
  })
}

test "each kind of mistake has its message and exit code" with scenarios {
  with_example(() => {
    expect run_command("- --on 2027-01-09", input: "team A\nplayer Bo, B")
      == refusing(1, `line 2: no team called "B" has been added`)
    expect run_command("- --on 2027-01-09", input: "{example.utf8_lossy()}card L5, Eva Lind, red")
      == refusing(1, "Eva Lind has a card in L5, which is postponed")
    expect run_command("season --on 2027-01-09 --team United")
      == refusing(1, `no team called "United" has been added`)
    expect run_command("latin1 --on 2027-01-09") == refusing(1, "the season isn't UTF-8 text")
    expect run_command("missing --on 2027-01-09").exit_code == 2
    expect run_command("season --on 2027-02-30").exit_code == 2
  })
}

test "--player picks the player that's named" with scenarios {
  with_example(() => {
    for name in ["Ana Ruiz (Rovers)", "Cleo Park (City)", "Eva Lind (City)"] {
      command = "season --on 2027-01-20 --player '{name.cut('(').0.trim()}'"
      expect run_command(command).stdout.lines()[0] == "{name}, Wednesday 20 January 2027"
    }
  })
}

test "a season that contradicts itself says how" with scenarios {
  (line, message) = each(
    ("fixture X, 2027-01-02, Cup, Town, City", "City has both L4 and X on 2027-01-02"),
    ("card L1, Eva Lind, yellow", "Eva Lind has a card in L1, but was with City that day"),
    (
      "card C2, Ana Ruiz, yellow",
      "Ana Ruiz has a card in C2, but was still serving a ban earned in L4",
    ),
    (
      "rescind 2027-01-03, L4, Ana Ruiz, yellows",
      `Ana Ruiz has no "yellows" ban from L4 to rescind at the start of 2027-01-03`,
    ),
  )
  with_example(() => {
    expect run_command("- --on 2027-01-09", input: "{example.utf8_lossy()}{line}")
      == refusing(1, message)
  })
}

test "a rescission that's entered twice is refused" with scenarios {
  line = "rescind 2027-01-06, L4, Ana Ruiz, red, 1 game"
  with_example(() => {
    expect run_command("- --on 2027-01-16", input: "{example.utf8_lossy()}{line}")
      == refusing(1, "line 55: Ana Ruiz already has a rescission of that ban on 2027-01-06")
  })
}

test "a season whose lines end in CR alone gives the same news" with scenarios {
  with_example(() => {
    expect run_command("- --on 2027-01-09", input: example.utf8_lossy().replace("\n", "\r"))
      == run_command("season --on 2027-01-09")
  })
}

test "the first and last dates, and the longest ban, are reported like any others" with scenarios {
  season = """
    competition League
    dismissal League, red, 9223372036854775807 games
    team Rovers
    team City
    player Ana, Rovers
    fixture last, 9999-12-31, League, City, Rovers
    fixture first, 0001-01-01, League, Rovers, City
    card first, Ana, red
    rescind 0001-01-02, first, Ana, red, 9223372036854775805 games
    """
  expected = """
    Ana (Rovers), Friday 31 December 9999

    Bans
      red in Rovers v City (League, Mon 1 Jan 0001)
        9223372036854775807 imposed = 0 served + 9223372036854775805 rescinded + 2 owed, 1 with no League fixture yet

    Ahead
      misses   Fri 31 Dec 9999  League  City v Rovers
      returns  no fixture yet

    One booking away
      none
    """
  with_example(() => {
    expect run_command("- --on 9999-12-31 --player Ana", input: season) == printing(expected)
  })
}
