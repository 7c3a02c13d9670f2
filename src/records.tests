import ./competitions { Threshold }
import ./helpers { fixture_on }

fn Record.owed(self) -> List<Int> { @bans.map(ban => Int(ban.owed)) }

test "a ban is served in the next matches that it reaches" {
  var record = Record()
  record.impose(:red, fixture_on(1), 2, ["League", "Cup"])
  expect not record.serve(fixture_on(1))
  expect not record.serve(fixture_on(2, "Europe"))
  expect record.serve(fixture_on(3, "Cup"))
  expect record.serve(fixture_on(4))
  expect not record.serve(fixture_on(5))
  expect record.absences.map(absence => absence.fixture.id) == ["Cup 3", "League 4"]
}

test "a postponed match serves no ban" {
  var record = Record()
  record.impose(:red, fixture_on(1), 1, ["League"])
  expect not record.serve(Fixture { ..fixture_on(2), is_postponed: true })
  expect record.owed() == [1]
}

test "a match serves one game, of the oldest ban that reaches it" {
  var record = Record()
  record.impose(:cautions, fixture_on(1), 1, ["League"])
  record.impose(:red, fixture_on(1), 2, ["League", "Cup"])
  expect record.serve(fixture_on(2, "Cup")) and record.owed() == [1, 1]
  expect record.serve(fixture_on(3)) and record.owed() == [0, 1]
  expect record.serve(fixture_on(4)) and record.owed() == [0, 0]
}

test "only games that are still owed can be rescinded" {
  var record = Record()
  record.impose(:red, fixture_on(1), 4, ["League"])
  expect record.serve(fixture_on(2))
  record.rescind(0, 1)
  expect record.bans[0] is Ban { imposed: 4, served: 1, rescinded: 1, owed: 2, .. }
  record.rescind(0, each(none, 2, 9))
  expect record.bans[0] is Ban { imposed: 4, served: 1, rescinded: 3, owed: 0, .. }
}

fn banning_at_two(name: Str) -> Competition {
  Competition { name, thresholds: [Threshold { cautions: 2, games: 1 }] }
}

test "cautions add up to a ban within each competition" {
  var record = Record()
  record.caution(banning_at_two("League"), fixture_on(1))
  record.caution(banning_at_two("Cup"), fixture_on(2, "Cup"))
  expect record.bans.is_empty()
  record.caution(banning_at_two("League"), fixture_on(3))
  expect record.bans.size == 1 and record.bans[0].reach == ["League"]
  expect record.cautions_in("League") == 2 and record.cautions_in("Cup") == 1
}

test "an amnesty clears one competition's cautions, and leaves its bans" {
  var record = Record()
  record.caution(banning_at_two("Cup"), fixture_on(1, "Cup"))
  record.caution(banning_at_two("League"), fixture_on(2))
  record.caution(banning_at_two("League"), fixture_on(3))
  record.grant_amnesty("League")
  expect record.cautions_in("League") == 0 and record.cautions_in("Cup") == 1
  expect record.serve(fixture_on(4))
}
