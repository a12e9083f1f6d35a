part of commute

pub proof fn rides_add_up(commute: Commute, from: Int, middle: Int, to: Int) {
  require from <= middle <= to
  claim rides_between(commute, from, to)
    == rides_between(commute, from, middle) + rides_between(commute, middle, to)

  decreases to - middle

  if middle < to { rides_add_up(commute, from, middle, to - 1) }
}

// 1 if the learner rides on the weekday that's so many days after a Monday, and otherwise 0.
spec fn rides_at(commute: Commute, offset: Int) -> Int {
  if commute.days.has(Weekday.all[offset.floor_mod(7)]) { 1 } else { 0 }
}

spec fn week_from(commute: Commute, offset: Int) -> Int {
  rides_at(commute, offset)
    + rides_at(commute, offset + 1)
    + rides_at(commute, offset + 2)
    + rides_at(commute, offset + 3)
    + rides_at(commute, offset + 4)
    + rides_at(commute, offset + 5)
    + rides_at(commute, offset + 6)
}

proof fn weeks_are_alike(commute: Commute, offset: Int) {
  claim week_from(commute, offset) == week_from(commute, 0)

  decreases offset.abs()

  if offset > 0 {
    weeks_are_alike(commute, offset - 1)
  } else if offset < 0 {
    weeks_are_alike(commute, offset + 1)
  }
}

// Any seven days from the start date on have one ride for each of the learner's weekdays.
proof fn rides_in_a_week(commute: Commute, from: Int) {
  require from >= epoch_day(commute.start_date)
  claim rides_between(commute, from, from + 7) == Weekday.all.count(day => commute.days.has(day))

  prove rides_between(commute, from, from + 7) == week_from(commute, from + 3)

  weeks_are_alike(commute, from + 3)
  prove week_from(commute, 0) == Weekday.all.count(day => commute.days.has(day))
}

proof fn rides_in_weeks(commute: Commute, from: Int, weeks: Int) {
  require from >= epoch_day(commute.start_date), weeks >= 0
  claim rides_between(commute, from, from + weeks * 7)
    == weeks * Weekday.all.count(day => commute.days.has(day))

  if weeks > 0 {
    rides_in_weeks(commute, from, weeks - 1)
    rides_in_a_week(commute, from + (weeks - 1) * 7)
    rides_add_up(commute, from, from + (weeks - 1) * 7, from + weeks * 7)
  }
}

pub proof fn one_date_per_ride(commute: Commute, from: Int, skipped: Int, one: Date, other: Date) {
  require is_ride_after(commute, from, skipped, one), is_ride_after(commute, from, skipped, other)
  claim one == other

  rides_add_up(
    commute,
    from,
    min(epoch_day(one), epoch_day(other)),
    max(epoch_day(one), epoch_day(other)),
  )
}
