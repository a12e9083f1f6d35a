// Nothing calls this code. It is here to be proved. As in planning_terms.stet, the 4 rides a day
// are a plain number, so that a slip in `max_rides_per_day` is caught.
part of learner

// Rides that get nothing make no difference to when a learner finishes.
proof fn passes_idle_rides(
  standing: Standing,
  schedule: Schedule,
  due: [Piece],
  from: Int,
  to: Int,
) {
  require from <= to
  require if due.first() is some(next) {
    every slot in from..to { not standing.gets_some(schedule, slot, next.minutes) }
  }

  claim every day: Int {
    standing.ends_on(schedule, due, from, day) == standing.ends_on(schedule, due, to, day)
  }

  decreases to - from

  if from < to { passes_idle_rides(standing, schedule, due, from + 1, to) }
}

// Nor does it move when they take the first that gets something.
proof fn takes_a_ride(standing: Standing, schedule: Schedule, due: [Piece], from: Int, slot: Int) {
  require from <= slot and not due.is_empty() and standing.gets_some(schedule, slot, due[0].minutes)
  require every idle in from..slot { not standing.gets_some(schedule, idle, due[0].minutes) }

  spec read = standing.reads(schedule, slot, due)
  claim every day: Int {
    standing.ends_on(schedule, due, from, day)
      == standing.after(slot.floor_div(4), due[..read])
        .ends_on(schedule, due[read..], slot + 1, day)
  }

  passes_idle_rides(standing, schedule, due, from, slot)
}

// Nor does it depend on which parts are marked as catch-ups.
proof fn ends_alike(
  standing: Standing,
  schedule: Schedule,
  one: [Piece],
  other: [Piece],
  slot: Int,
  day: Int,
) {
  require packing.are_alike(one, other)
  claim standing.ends_on(schedule, one, slot, day) == standing.ends_on(schedule, other, slot, day)

  decreases (day + 1) * 4 - slot

  next = one.first() else return
  if slot >= (day + 1) * 4 { return }
  ends_alike(standing, schedule, one, other, slot + 1, day)

  minutes = schedule.length_of(slot) else return
  today = slot.floor_div(4)
  packing.marks_take_no_time(one, other, minutes - standing.recapped(today, minutes, next.minutes))
  read = standing.reads(schedule, slot, one)
  packing.marks_add_no_parts(one[..read], other[..read])
  ends_alike(
    standing.after(today, one[..read]),
    schedule,
    one[read..],
    other[read..],
    slot + 1,
    day,
  )
}

// Whether `later` comes after `now`, and no ride closes in between but the one that's open now. The
// two have to agree on which rides summer time skips, and the open ride can't be one of those.
spec fn misses_no_ride(learner: Learner, now: WallClock, later: WallClock) -> Bool {
  from = first_unclosed(learner.commute, now)
  to = first_unclosed(learner.commute, later)
  is_open = latest_opened(learner.commute, now) is not none
  from <= to
    and (every slot in from..to {
      (is_open and slot == from) or learner.schedule(now).length_of(slot) is none
    })
    and identical(now.skipped, later.skipped)
    and not (is_open and now.skipped.has(from))
}

// A finishing date comes true. A learner who asks now, and looks again before they've missed a
// ride, has the same finishing date, until nothing is left and it's the day of their last
// installment.
pub fn keeps_its_finishing_date(
  edit learner: Learner,
  outline: Outline,
  now: WallClock,
  later: WallClock,
) -> Bool fails nothing {
  proved require misses_no_ride(learner, now, later)
  claim result

  due = learner.progress.due(outline)
  forecast = learner.finishing_date(due, now)
  spec standing = learner.past().standing()
  spec schedule = learner.schedule(now)
  spec from = learner.plan_starts(now)
  spec to = learner.plan_starts(later)
  spec day = if forecast is some(date) { epoch_day(date) } else { 0 }
  prove due.is_empty() or standing.ends_on(schedule, due, from, day)

  ride = learner.collect(outline, now) catch _ {
    proof passes_idle_rides(standing, schedule, due, from, to)
    return learner.finishing_date(due, later) == forecast
  }

  spec read = standing.reads(schedule, from, due)
  prove slot_of(ride.id) == from
  proof takes_a_ride(standing, schedule, due, from, from)

  rest = learner.progress.due(outline)
  spec moved_on = learner.past().standing()
  proof packing.one_list_is_due(outline, learner.progress, due[read..], rest)
  proof ends_alike(moved_on, schedule, due[read..], rest, from + 1, day)

  spec next = learner.plan_starts(later)

  // No ride is missed between that one and the time when they look again.
  proof passes_idle_rides(moved_on, schedule, rest, from + 1, next)
  prove learner.ends_on(rest, later, day)
  again = learner.finishing_date(rest, later)

  // So the date that they're shown then is the same day.
  prove again is some(date) and epoch_day(date) == day
  again == forecast
}
