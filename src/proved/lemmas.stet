// The steps that the laws share.

part of proved

// A player's events, with all that's needed to replay them.
spec data Timeline { calendar: Calendar, player: Player, events: List<Event> }

// Whether it has just the player's own events in this season, in order.
spec fn Timeline.is_from(self, season: Season) -> Bool {
  is_in_order(@events)
    and (every fixture: Fixture {
      @events.has(:fixture(fixture))
        == (season.has_fixture(fixture) and fixture.involves(@player.team_on(fixture.date)))
    })
    and (every asked: Rescission {
      @events.has(:rescission(asked)) == @player.rescissions.has(asked)
    })
    and every _, rules in season.competitions { @calendar.competitions.get(rules.name) == rules }
}

spec fn Timeline.course(self, is_calm: Bool) -> Course {
  Course { calendar: @calendar, player: @player, is_calm }
}

// The player's standing after this many of their events.
spec fn Timeline.after(self, count: Int) -> Standing {
  require 0 <= count <= @events.size

  @course(is_calm: false).after(clean_slate(), @events[..count])
}

spec fn Timeline.standing(self, day: Date) -> Standing { @after(count_before(@events, day)) }

spec fn Timeline.prospect(self, day: Date) -> Prospect {
  Prospect {
    calendar: @calendar,
    player: @player,
    present: @standing(day),
    ahead: @events[count_before(@events, day)..],
  }
}

spec fn Timeline.gives(self, day: Date, status: Status) -> Bool {
  identical(status.record.standing(), @standing(day))
    and @prospect(day).confirms_matches(status.forecast.matches)
    and @prospect(day).confirms_return(status.forecast, status.forecast.return_match())
    and @prospect(day).confirms_risks(status.forecast.risks, day)
}

spec fn timeline_of(season: Season, player: Player) -> Timeline? {
  if Calendar(season) returns calendar {
    Timeline { calendar, player, events: calendar.events_of(player) }
  } else {
    none
  }
}

proof fn has_timeline(season: Season, player: Player, day: Date, status: Status) {
  require is_reported(season, player, day, status)
  claim timeline_of(season, player) is some(timeline)
    and timeline.is_from(season)
    and timeline.gives(day, status)
}

proof fn ahead_is_from_today(timeline: Timeline, day: Date) {
  require is_in_order(timeline.events)
  claim every fixture: Fixture {
    timeline.prospect(day).has(fixture)
      == (timeline.events.has(:fixture(fixture)) and day <= fixture.date)
  }

  earlier_come_first(timeline.events, day)
}

proof fn out_when_barred(timeline: Timeline, day: Date, later: Date, status: Status) {
  require is_in_order(timeline.events),
    timeline.prospect(day).confirms_matches(status.forecast.matches),
    day <= later
  claim status.forecast.is_out_on(later) == any fixture: Fixture {
    timeline.events.has(:fixture(fixture))
      and fixture.date == later
      and timeline.prospect(day).morning(later).bars(fixture)
  }

  ahead_is_from_today(timeline, day)
}

// Whether a forecast takes this event just as it happens.
spec fn is_foreseen(player: Player, event: Event) -> Bool {
  match event {
    :amnesty(_, _) => true
    :rescission(_) => false
    :fixture(fixture) => not player.bookings.has(fixture.id)
  }
}

proof fn forecast_holds_while_calm(timeline: Timeline, day: Date, later: Date) {
  require is_in_order(timeline.events), day <= later
  require every event in timeline.events {
    if event.is_before_kickoff(later) and not event.is_before_kickoff(day) {
      is_foreseen(timeline.player, event)
    }
  }

  claim identical(timeline.prospect(day).morning(later), timeline.standing(later))

  events = timeline.events
  earlier_come_first(events, day)
  earlier_come_first(events, later)
  from = count_before(events, day)
  to = count_before(events, later)
  prove from <= to
  prove count_before(events[..from], later) == from
  prove count_before(events[from..], later) == to - from
  courses_agree(timeline, from, to)
  prove events[from..][..to - from] == events[from..to]
}

proof fn courses_agree(timeline: Timeline, from: Int, to: Int) {
  require 0 <= from <= to <= timeline.events.size
  require every at in from..to { is_foreseen(timeline.player, timeline.events[at]) }
  claim identical(
    timeline.course(is_calm: true).after(timeline.after(from), timeline.events[from..to]),
    timeline.after(to),
  )

  if from < to { courses_agree(timeline, from, to - 1) }
}

proof fn missed_when_barred(timeline: Timeline, day: Date) {
  require is_in_order(timeline.events)
  claim every fixture: Fixture {
    timeline.standing(day).missed.has(fixture)
      == (timeline.events.has(:fixture(fixture))
        and fixture.date < day
        and timeline.standing(fixture.date).bars(fixture))
  }

  earlier_come_first(timeline.events, day)
  missed_so_far(timeline, count_before(timeline.events, day))
}

proof fn missed_so_far(timeline: Timeline, count: Int) {
  require is_in_order(timeline.events), 0 <= count <= timeline.events.size
  claim every fixture: Fixture {
    timeline.after(count).missed.has(fixture)
      == (timeline.events[..count].has(:fixture(fixture))
        and timeline.standing(fixture.date).bars(fixture))
  }

  if count == 0 { return }
  missed_so_far(timeline, count - 1)
  course = timeline.course(is_calm: false)
  before = timeline.after(count - 1)
  event = timeline.events[count - 1]
  prove identical(timeline.after(count), course.step(before, event))
  step_misses(course, before, event)
  if event is :fixture(fixture) and not fixture.is_postponed {
    morning_lasts(course, clean_slate(), timeline.events, count - 1, fixture)
  }
}

proof fn step_misses(course: Course, before: Standing, event: Event) {
  claim course.step(before, event).missed
    == if event is :fixture(fixture) and before.bars(fixture) {
      before.missed + [fixture]
    } else {
      before.missed
    }
}
