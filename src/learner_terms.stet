// The terms that claims about collecting are written in, apart from those on plans, which are in
// planning_terms.stet. None of this runs in the server.
part of learner

// Whether that ride is open, the start date has come, and it's after the last installment's.
pub spec fn Learner.may_collect(self, ride: RideId, clock: WallClock) -> Bool {
  @commute.is_open(ride, clock)
    and clock.today >= @commute.start_date
    and if @last_ride is some(last) {
      last.date < ride.date or (last.date == ride.date and last.number < ride.number)
    }
}

// Whether an installment is for a ride in the timetable, and fits it. It may run over only if it's
// one piece, which no later ride, today or tomorrow, would hold.
spec fn Learner.has_time_for(self, ride: Ride, clock: WallClock) -> Bool {
  departure = @commute.departure(ride.id) else return false
  total = ride.pieces.sum(piece => piece.minutes)
  total <= departure.minutes
    or (ride.pieces.size == 1 and not @schedule(clock).has_room_later(slot_of(ride.id), total))
}

// Whether these pieces may come next for someone who has had `before`, and `after` records them.
spec fn delivers_in_turn(
  outline: Outline,
  before: Progress,
  pieces: [Piece],
  after: Progress,
) -> Bool {
  packing.follows_prerequisites(outline, before, pieces)
    and packing.keeps_parts_in_order(before, pieces)
    and packing.repeats_nothing(before, pieces)
    and packing.is_as_published(outline, pieces)
    and packing.revisits_only_the_past(before, pieces)
    and packing.brings_owed_catch_ups(outline, before, pieces)
    and packing.records(before, pieces, after)
    and packing.settles(outline, before, pieces, after)
}

// The 14 is from NOTES.md, and not `long_absence_days`, so that a slip there is caught.
spec fn Learner.has_been_absent(self, today: Date) -> Bool {
  @last_ride is some(last) and epoch_day(today) - epoch_day(last.date) >= 14
}

// Whether these pieces have a recap only after a long absence, and then open with one, unless the
// learner has had nothing or their last ride was just a recap. `after` has to know if this one was.
spec fn recaps_after_absence(
  before: Learner,
  pieces: [Piece],
  after: Learner,
  today: Date,
) -> Bool {
  was_absent = before.has_been_absent(today)
  needs_one = was_absent and before.progress.received.size > 0 and not before.last_was_only_recap
  (if pieces.any(piece => piece.kind is :recap) { was_absent })
    and (if needs_one { pieces.first() is some(first) and first.kind is :recap })
    and after.last_was_only_recap == every piece in pieces { piece.kind is :recap }
}

// Whether they've had every part and catch-up, and so nothing is due.
spec fn Learner.has_nothing_left(self, outline: Outline) -> Bool {
  packing.is_finished(outline, @progress) and @progress.due(outline).is_empty()
}

// Whether what's next is too long for the open ride, but fits a later one, today or tomorrow.
spec fn Learner.awaits_a_longer_ride(self, outline: Outline, clock: WallClock) -> Bool {
  @commute.open_ride(clock) is some(open)
    and @commute.departure(open) is some(ride)
    and @progress.due(outline).first() is some(next)
    and next.minutes > ride.minutes
    and @schedule(clock).has_room_later(slot_of(open), next.minutes)
}
