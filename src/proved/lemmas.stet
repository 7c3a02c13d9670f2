// The steps that the laws share.

part of proved

// A player's events, with all that's needed to replay them.
spec data Timeline { calendar: Calendar, player: Player, events: List<Event> }

// Whether it has just the player's own events in this season, in order.
spec fn Timeline.is_from(self, season: Season) -> Bool {
  is_in_order(@events)
    and (every fixture: Fixture {
      @events.has(:fixture(fixture))
        == (season.has_fixture(fixture) and fixture.involves(@player.team_on(fixture.date)))
    })
    and (every asked: Rescission {
      @events.has(:rescission(asked)) == @player.rescissions.has(asked)
    })
    and (every day: Date {
      every name: Text {
        @events.has(:amnesty(day, name)) == @calendar.grants(name, day)
      }
    })
    and every _, rules in season.competitions { @calendar.competitions.get(rules.name) == rules }
}

spec fn Timeline.course(self, is_calm: Bool) -> Course {
  Course { calendar: @calendar, player: @player, is_calm }
}

// The player's standing after this many of their events.
spec fn Timeline.after(self, count: Int) -> Standing {
  require 0 <= count <= @events.size

  @course(is_calm: false).after(clean_slate(), @events[..count])
}

spec fn Timeline.standing(self, day: Date) -> Standing { @after(count_before(@events, day)) }

spec fn Timeline.prospect(self, day: Date) -> Prospect {
  Prospect {
    calendar: @calendar,
    player: @player,
    present: @standing(day),
    ahead: @events[count_before(@events, day)..],
  }
}

spec fn Timeline.gives(self, day: Date, status: Status) -> Bool {
  identical(status.record.standing(), @standing(day))
    and @prospect(day).confirms_matches(status.forecast.matches)
    and @prospect(day).confirms_return(status.forecast, status.forecast.return_match())
    and @prospect(day).confirms_risks(status.forecast.risks, day)
}

spec fn timeline_of(season: Season, player: Player) -> Timeline? {
  if Calendar(season) returns calendar {
    Timeline { calendar, player, events: calendar.events_of(player) }
  } else {
    none
  }
}

proof fn has_timeline(season: Season, player: Player, day: Date, status: Status) {
  require is_reported(season, player, day, status)
  claim every _, fixture in season.fixtures {
    if player.bookings.has(fixture.id) { player.is_due_in(fixture) }
  }

  claim timeline_of(season, player) is some(timeline)
    and timeline.is_from(season)
    and timeline.gives(day, status)
}

proof fn ahead_is_from_today(timeline: Timeline, day: Date) {
  require is_in_order(timeline.events)
  claim every fixture: Fixture {
    timeline.prospect(day).has(fixture)
      == (timeline.events.has(:fixture(fixture)) and day <= fixture.date)
  }

  earlier_come_first(timeline.events, day)
}

proof fn out_when_barred(timeline: Timeline, day: Date, later: Date, status: Status) {
  require is_in_order(timeline.events),
    timeline.prospect(day).confirms_matches(status.forecast.matches),
    day <= later
  claim status.forecast.is_out_on(later) == any fixture: Fixture {
    timeline.events.has(:fixture(fixture))
      and fixture.date == later
      and timeline.prospect(day).morning(later).bars(fixture)
  }

  ahead_is_from_today(timeline, day)
}

// Whether a forecast takes this event just as it happens.
spec fn is_foreseen(player: Player, event: Event) -> Bool {
  match event {
    :amnesty(_, _) => true
    :rescission(_) => false
    :fixture(fixture) => not player.bookings.has(fixture.id)
  }
}

proof fn forecast_holds_while_calm(timeline: Timeline, day: Date, later: Date) {
  require is_in_order(timeline.events), day <= later
  require every event in timeline.events {
    if event.is_before_kickoff(later) and not event.is_before_kickoff(day) {
      is_foreseen(timeline.player, event)
    }
  }

  claim identical(timeline.prospect(day).morning(later), timeline.standing(later))

  events = timeline.events
  earlier_come_first(events, day)
  earlier_come_first(events, later)
  from = count_before(events, day)
  to = count_before(events, later)
  prove count_before(events[..from], later) == from
  courses_agree(timeline, from, to)
}

proof fn courses_agree(timeline: Timeline, from: Int, to: Int) {
  require 0 <= from <= to <= timeline.events.size
  require every at in from..to { is_foreseen(timeline.player, timeline.events[at]) }
  claim identical(
    timeline.course(is_calm: true).after(timeline.after(from), timeline.events[from..to]),
    timeline.after(to),
  )

  if from < to { courses_agree(timeline, from, to - 1) }
}

proof fn missed_when_barred(timeline: Timeline, day: Date) {
  require is_in_order(timeline.events)
  claim every fixture: Fixture {
    timeline.standing(day).missed.has(fixture)
      == (timeline.events.has(:fixture(fixture))
        and fixture.date < day
        and timeline.standing(fixture.date).bars(fixture))
  }

  earlier_come_first(timeline.events, day)
  missed_so_far(timeline, count_before(timeline.events, day))
}

proof fn missed_so_far(timeline: Timeline, count: Int) {
  require is_in_order(timeline.events), 0 <= count <= timeline.events.size
  claim every fixture: Fixture {
    timeline.after(count).missed.has(fixture)
      == (timeline.events[..count].has(:fixture(fixture))
        and timeline.standing(fixture.date).bars(fixture))
  }

  if count == 0 { return }
  missed_so_far(timeline, count - 1)
  course = timeline.course(is_calm: false)
  before = timeline.after(count - 1)
  event = timeline.events[count - 1]
  step_misses(course, before, event)
  if event is :fixture(fixture) and not fixture.is_postponed {
    morning_lasts(course, clean_slate(), timeline.events, count - 1, fixture)
  }
}

proof fn step_misses(course: Course, before: Standing, event: Event) {
  claim course.step(before, event).missed
    == if event is :fixture(fixture) and before.bars(fixture) {
      before.missed + [fixture]
    } else {
      before.missed
    }
}

spec fn Timeline.has_earned(self, count: Int, debt: Debt) -> Bool {
  require 0 <= count <= @events.size

  @events[..count].has(:fixture(debt.earned_in))
    and @player.bookings.has(debt.earned_in.id)
    and @calendar.competitions.get(debt.earned_in.competition) is some(rules)
    and debt.reach == reach_list(rules.name, rules.reaches, debt.cause)
}

proof fn debts_are_earned(timeline: Timeline, count: Int) {
  require 0 <= count <= timeline.events.size
  claim every debt in timeline.after(count).debts { timeline.has_earned(count, debt) }

  if count == 0 { return }
  debts_are_earned(timeline, count - 1)
}

spec fn imposed_for(debts: [Debt], fixture: Fixture, cause: Cause) -> Int {
  debts.sum(debt => if debt.earned_in == fixture and debt.cause == cause {
    debt.imposed
  } else {
    0
  })
}

// The games that the player's cards in a match earn for this cause, given their standing before it.
spec fn Timeline.earns(self, before: Standing, fixture: Fixture, cause: Cause) -> Int {
  if fixture.is_postponed { return 0 }
  booking = @player.bookings.get(fixture.id) else return 0
  rules = @calendar.competitions.get(fixture.competition) else return 0
  match cause {
    :cautions => if is_cautioned(@player, fixture) {
      before.price_of_caution(rules, fixture.date) else 0
    } else {
      0
    }
    :second_yellow => if booking.dismissal == :second_yellow {
      rules.second_yellow_games
    } else {
      0
    }
    :red => if booking.dismissal == :red { rules.red_games } else { 0 }
  }
}

proof fn games_as_earned(
  timeline: Timeline,
  day: Date,
  status: Status,
  fixture: Fixture,
  cause: Cause,
) {
  require is_in_order(timeline.events),
    identical(status.record.standing(), timeline.standing(day)),
    fixture.date < day
  claim games_for(status, fixture, cause)
    == if timeline.events.has(:fixture(fixture)) {
      timeline.earns(timeline.standing(fixture.date), fixture, cause)
    } else {
      0
    }

  earlier_come_first(timeline.events, day)
  games_so_far(timeline, count_before(timeline.events, day), fixture, cause)
  prove games_for(status, fixture, cause)
    == imposed_for(status.record.standing().debts, fixture, cause)
}

proof fn games_so_far(timeline: Timeline, count: Int, fixture: Fixture, cause: Cause) {
  require is_in_order(timeline.events), 0 <= count <= timeline.events.size
  claim imposed_for(timeline.after(count).debts, fixture, cause)
    == if timeline.events[..count].has(:fixture(fixture)) {
      timeline.earns(timeline.standing(fixture.date), fixture, cause)
    } else {
      0
    }

  if count == 0 { return }
  games_so_far(timeline, count - 1, fixture, cause)
  event = timeline.events[count - 1]
  step_imposes(timeline, timeline.after(count - 1), event, fixture, cause)
  if event == :fixture(fixture) and not fixture.is_postponed {
    morning_lasts(
      timeline.course(is_calm: false),
      clean_slate(),
      timeline.events,
      count - 1,
      fixture,
    )
    prove not timeline.events[..count - 1].has(:fixture(fixture))
  }
}

proof fn step_imposes(
  timeline: Timeline,
  before: Standing,
  event: Event,
  fixture: Fixture,
  cause: Cause,
) {
  claim imposed_for(timeline.course(is_calm: false).step(before, event).debts, fixture, cause)
    == imposed_for(before.debts, fixture, cause)
      + if event == :fixture(fixture) { timeline.earns(before, fixture, cause) } else { 0 }
}

proof fn playable_as_forecast(season: Season, timeline: Timeline, day: Date, status: Status) {
  require timeline.is_from(season), timeline.prospect(day).confirms_matches(status.forecast.matches)
  claim every fixture: Fixture {
    can_play(season, timeline.player, day, status, fixture)
      == timeline.prospect(day).can_play(fixture)
  }

  ahead_is_from_today(timeline, day)
  prove every one: Fixture {
    every other: Fixture {
      if timeline.events.has(:fixture(one))
          and timeline.events.has(:fixture(other))
          and one.coincides_with(other) {
        one == other
      }
    }
  }
}

// Whether, after this many events, the player has had a caution in this match that no amnesty
// cleared.
spec fn Timeline.still_counts(self, count: Int, fixture: Fixture, name: Text) -> Bool {
  require 0 <= count <= @events.size

  fixture.competition == name
    and not fixture.is_postponed
    and is_cautioned(@player, fixture)
    and @events[..count].has(:fixture(fixture))
    and not @events[..count].any(
      event => event is :amnesty(date, cleared) and cleared == name and fixture.date < date
    )
}

proof fn cautions_so_far(timeline: Timeline, count: Int, fixtures: [Fixture], name: Text) {
  require is_in_order(timeline.events), 0 <= count <= timeline.events.size
  require timeline.calendar.competitions.has(name)
  require fixtures.all_distinct(fixture => fixture.id), fixtures.size < Int.max_value()
  require every event in timeline.events {
    if event is :fixture(fixture) { fixtures.has(fixture) }
  }

  claim timeline.after(count).cautions_in(name)
    == fixtures.count(fixture => timeline.still_counts(count, fixture, name))

  if count == 0 { return }
  cautions_so_far(timeline, count - 1, fixtures, name)
  prove identical(
    timeline.after(count),
    timeline.course(is_calm: false).step(timeline.after(count - 1), timeline.events[count - 1]),
  )
  event = timeline.events[count - 1]
  step_counts(timeline, timeline.after(count - 1), event, name)
  if event is :amnesty(_, cleared) and cleared == name {
    prove every fixture in fixtures { not timeline.still_counts(count, fixture, name) }
  } else if event is :fixture(played) and fixtures.find(played) is some(at) {
    prove every other, fixture in fixtures {
      other == at
        or timeline.still_counts(count, fixture, name)
          == timeline.still_counts(count - 1, fixture, name)
    }

    prove timeline.still_counts(count, played, name)
      == (played.competition == name
        and not played.is_postponed
        and is_cautioned(timeline.player, played))
  } else {
    prove every fixture in fixtures {
      timeline.still_counts(count, fixture, name) == timeline.still_counts(count - 1, fixture, name)
    }
  }
}

proof fn step_counts(timeline: Timeline, before: Standing, event: Event, name: Text) {
  require timeline.calendar.competitions.has(name)
  claim timeline.course(is_calm: false).step(before, event).cautions_in(name) == match event {
    :amnesty(_, cleared) if cleared == name => 0
    :fixture(fixture)
      if fixture.competition == name
        and not fixture.is_postponed
        and is_cautioned(timeline.player, fixture) =>
          min(before.cautions_in(name) + 1, Int.max_value())
    else => before.cautions_in(name)
  }
}

proof fn counts_until_amnesty(
  season: Season,
  timeline: Timeline,
  day: Date,
  rules: Competition,
  fixture: Fixture,
) {
  require timeline.is_from(season),
    are_rules_of(season, rules.name, rules),
    season.has_fixture(fixture)
  require if timeline.player.bookings.has(fixture.id) { timeline.player.is_due_in(fixture) }

  spec count = count_before(timeline.events, day)
  claim timeline.still_counts(count, fixture, rules.name)
    == still_stands(timeline.player, day, rules, fixture)

  earlier_come_first(timeline.events, day)
  past = timeline.events[..count]
  prove every event: Event {
    past.has(event) == (timeline.events.has(event) and event.is_before_kickoff(day))
  }

  prove every date: Date {
    past.has(:amnesty(date, rules.name)) == (rules.amnesties.has(date) and date <= day)
  }

  prove if is_cautioned(timeline.player, fixture) {
    past.has(:fixture(fixture)) == (fixture.date < day)
  }
}

proof fn lifted_by_appeal(timeline: Timeline, count: Int) {
  require 0 <= count <= timeline.events.size
  claim every debt in timeline.after(count).debts {
    debt.rescinded == 0 or any event in timeline.events[..count] {
      event is :rescission(appeal)
        and appeal.fixture == debt.earned_in.id
        and appeal.cause == debt.cause
    }
  }

  if count == 0 { return }
  lifted_by_appeal(timeline, count - 1)
}
