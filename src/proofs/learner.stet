// Nothing calls this code. It is here to be proved.
part of learner

// Whether `later` is no earlier than `now`, and no ride opens and closes again between the two.
spec fn misses_no_ride(learner: Learner, now: WallClock, later: WallClock) -> Bool {
  open = learner.commute.open_ride(now)
  unopened = if open is some(ride) { slot_of(ride) + 1 } else { first_slot(now.today) }
  learner.first_free_slot(later) >= learner.first_free_slot(now)
    and every slot in unopened..learner.first_free_slot(later) {
      slot < learner.first_free_slot(now) or learner.schedule(now).length_of(slot) is none
    }
}

// A finishing date comes true. A learner who asks now, and looks again before they've missed a
// ride, has the same finishing date, until nothing is left and it's the day of their last
// installment.
pub fn keeps_its_finishing_date(
  edit learner: Learner,
  outline: Outline,
  now: WallClock,
  later: WallClock,
) -> Bool fails nothing {
  proved require misses_no_ride(learner, now, later) and identical(now.skipped, later.skipped)
  proved require if learner.commute.open_ride(now) is some(open) {
    not now.skipped.has(slot_of(open))
  }

  claim result

  forecast = learner.finishing_date(learner.progress.due(outline), now)
  _ = learner.collect(outline, now) catch _ {}
  learner.finishing_date(learner.progress.due(outline), later) == forecast
}
