import ./helpers { january }

// The ban for each of the first ten cautions, with 0 for none.
fn bans_under(thresholds: [Threshold], day: Int = 1) -> List<Int> {
  league = Competition { name: "League", thresholds }
  List.filled_by(10, before => Int(league.ban_for_caution(before + 1, january(day)) else 0))
}

test "a threshold is reached once, unless it repeats" {
  expect bans_under([]) == [0, 0, 0, 0, 0, 0, 0, 0, 0, 0]
  expect bans_under([Threshold { cautions: 5, games: 1 }]) == [0, 0, 0, 0, 1, 0, 0, 0, 0, 0]
  expect bans_under([Threshold { cautions: 3, games: 1, repeat: 2 }])
    == [0, 0, 1, 0, 1, 0, 1, 0, 1, 0]
}

test "the longest ban applies where thresholds coincide" {
  every_five = Threshold { cautions: 5, games: 1, repeat: 5 }
  ten = Threshold { cautions: 10, games: 2 }
  expect bans_under([every_five, ten]) == [0, 0, 0, 0, 1, 0, 0, 0, 0, 2]
  expect bans_under([ten, every_five]) == [0, 0, 0, 0, 1, 0, 0, 0, 0, 2]
  expect bans_under([every_five, every_five, ten]) == [0, 0, 0, 0, 1, 0, 0, 0, 0, 2]
}

test "a threshold can be reached on its last day, and not after" {
  two = Threshold { cautions: 2, games: 1, until: january(10) }
  expect bans_under([two], day: 10).sum() == 1
  expect bans_under([two], day: 11).sum() == 0
}

test "a ban reaches its own competition, and the others that are given for its cause" {
  cup = Reach { cause: :red, competition: "Cup" }
  league = Competition { name: "League", reaches: [cup, cup] }
  expect league.reach_of(:red) == ["League", "Cup"]
  expect league.reach_of(:cautions) == ["League"]
}

test "a ban can reach several other competitions" {
  reaches: List<Reach> = [
    Reach { cause: :red, competition: "Cup" },
    Reach { cause: :cautions, competition: "Europe" },
    Reach { cause: :red, competition: "Shield" },
  ]
  league = Competition { name: "League", reaches }
  expect league.reach_of(:red) == ["League", "Cup", "Shield"]
  expect league.reach_of(:cautions) == ["League", "Europe"]
}
