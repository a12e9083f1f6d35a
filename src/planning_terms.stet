// The terms that claims about plans are written in. None of this runs in the server.
//
// The 4 rides a day, 14 days' absence and 3 recapped parts are from README.md and NOTES.md. They
// aren't the code's constants, so that a slip in those is caught.
part of learner

// The position among today's rides of the last whose time has come.
spec fn latest_opened(commute: Commute, clock: WallClock) -> Size? {
  commute.rides_on(clock.today)
    .first_items(4)
    .find_last_where(ride => ride.at.minute <= clock.time.minute)
}

// The slot of the open ride, or else today's first. Those before it have closed.
spec fn first_unclosed(commute: Commute, clock: WallClock) -> Int {
  epoch_day(clock.today) * 4 + (latest_opened(commute, clock) else 0)
}

// The first slot that hasn't closed, and is after the last installment's.
spec fn Learner.plan_starts(self, clock: WallClock) -> Int {
  unclosed = first_unclosed(@commute, clock)
  last = @last_ride else return unclosed
  max(unclosed, epoch_day(last.date) * 4 + last.number)
}

// Where a learner stands between two rides. It's a `Past` whose numbers have no limits.
spec data Standing { has_ridden: Bool, last_day: Int, was_only_recap: Bool, parts_had: Int }

spec fn Past.standing(self) -> Standing {
  Standing {
    has_ridden: @last_day is not none,
    last_day: @last_day else 0,
    was_only_recap: @was_only_recap,
    parts_had: @parts_had,
  }
}

// Where they stand once a ride on that day has brought these pieces, after any recap.
spec fn Standing.after(self, day: Int, read: [Piece]) -> Standing {
  Standing {
    has_ridden: true,
    last_day: day,
    was_only_recap: read.is_empty(),
    parts_had: @parts_had + packing.new_parts(read),
  }
}

// How many parts are recapped on a ride of that length, ahead of a piece of `next` minutes.
spec fn Standing.recapped(self, day: Int, minutes: Int, next: Int) -> Int {
  if not @has_ridden or day - @last_day < 14 { return 0 }
  room = if minutes > next { minutes - next } else if @was_only_recap { 0 } else { minutes }
  max(min(min(room, 3), @parts_had), 0)
}

// Whether that slot has a ride that gets an installment, if the next piece is that long.
spec fn Standing.gets_some(self, schedule: Schedule, slot: Int, next: Int) -> Bool {
  schedule.length_of(slot) is some(minutes)
    and (next <= minutes
      or @recapped(slot.floor_div(4), minutes, next) > 0
      or not schedule.has_room_later(slot, next))
}

// How much of what's due comes with such an installment.
spec fn Standing.reads(self, schedule: Schedule, slot: Int, due: [Piece]) -> Int {
  claim 0 <= result <= due.size

  minutes = schedule.length_of(slot) else return 0
  next = due.first() else return 0
  packing.taken(due, minutes, @recapped(slot.floor_div(4), minutes, next.minutes))
}

// Whether their last installment is on that day, if they ask on every ride from that slot on.
spec fn Standing.ends_on(self, schedule: Schedule, due: [Piece], slot: Int, day: Int) -> Bool {
  decreases (day + 1) * 4 - slot

  next = due.first() else return @has_ridden and @last_day == day
  if slot >= (day + 1) * 4 { return false }
  if not @gets_some(schedule, slot, next.minutes) { return @ends_on(schedule, due, slot + 1, day) }
  read = @reads(schedule, slot, due)
  @after(slot.floor_div(4), due[..read]).ends_on(schedule, due[read..], slot + 1, day)
}

spec fn Learner.ends_on(self, due: [Piece], clock: WallClock, day: Int) -> Bool {
  @past().standing().ends_on(@schedule(clock), due, @plan_starts(clock), day)
}

// Whether a plan has an installment on that ride, and it leaves the learner as `after` is. A ride
// that summer time skips is in no plan.
spec fn goes_as_planned(
  before: Learner,
  ride: RideId,
  after: Learner,
  outline: Outline,
  clock: WallClock,
) -> Bool {
  slot = slot_of(ride)
  if clock.skipped.has(slot) { return true }

  due = before.progress.due(outline)
  standing = before.past().standing()
  schedule = before.schedule(clock)
  read = standing.reads(schedule, slot, due)
  due.first() is some(next)
    and standing.gets_some(schedule, slot, next.minutes)
    and packing.is_all_thats_due(outline, after.progress, due[read..])
    and after.past().standing() == standing.after(day_of(slot), due[..read])
}

// Whether a plan has no installment on the open ride, if there is one.
spec fn Learner.has_nothing_planned_now(self, outline: Outline, clock: WallClock) -> Bool {
  unclosed = first_unclosed(@commute, clock)
  if latest_opened(@commute, clock) is not none
      and @plan_starts(clock) == unclosed
      and @progress.due(outline).first() is some(next) {
    not @past().standing().gets_some(@schedule(clock), unclosed, next.minutes)
  }
}
