// One learner's way through a course: which installment is due when, and when they'll finish.
part learner_terms, planning, planning_terms, proofs/learner

import time { Date, epoch_day }
import server/store
import ./commute { Commute, RideId }
import ./outline { Minutes, Outline }
import ./packing { Piece, Progress, Recap }
import ./schedule { Schedule, Slot, day_of, first_slot, ride_in, slot_of }
import ./wall_clock { WallClock }

// A weekly rider's gap is 7 days, so this is at least one missed ride for anyone.
const long_absence_days = 14

// What's read on one ride, whether it has been delivered or is only planned.
pub data Ride { id: RideId, pieces: List<Piece> }

pub type Learner {
  pub commute: Commute,
  pub readonly progress: Progress = Progress(),
  pub readonly last_ride: RideId? = none,
  last_was_only_recap: Bool = false,
}

pub Learner is store.Row {
  version = 2
  fn upgrade(take old: LearnerV1) -> Learner {
    Learner {
      commute: old.commute,
      progress: old.progress,
      last_ride: old.last_ride.map(date => RideId { date, number: 1 }),
      last_was_only_recap: old.last_was_only_recap,
    }
  }
}

// As it was saved when a day had one ride.
data LearnerV1 {
  commute: Commute,
  progress: Progress = Progress(),
  last_ride: Date? = none,
  last_was_only_recap: Bool = false,
}

pub LearnerV1 is store.Row

pub fn Learner.new(commute: Commute) -> Learner { Learner { commute } }

// As much of a learner's past as decides their next recap.
data Past { last_day: Int?, was_only_recap: Bool, parts_had: Size }

fn Learner.past(self) -> Past {
  Past {
    last_day: @last_ride.map(ride => Int(ride.date.day_number())),
    was_only_recap: @last_was_only_recap,
    parts_had: @progress.received.size,
  }
}

fn Past.recap_on(self, day: Int) -> Recap {
  last = @last_day else return :not_due
  if day - last < long_absence_days { return :not_due }

  // Otherwise someone who came once a month might get nothing but recaps.
  if @was_only_recap { :if_room } else { :due }
}

// Why a learner who asks gets no new installment.
pub type NothingDue =
  | not_started
  | clock_went_back  // to a day before the last installment's
  | no_ride_today
  | too_early
  | ride_is_used  // The last installment was for the open ride, or a later one.
  | up_to_date
  | saved_for_later

// Why no ride may get an installment now, whatever the course has. It's none if the open ride may.
pub fn Learner.why_no_ride(self, clock: WallClock) -> NothingDue? {
  claim every ride: RideId {
    @may_collect(ride, clock) == (result is none and @commute.open_ride(clock) == some(ride))
  }

  claim if result is none { @commute.open_ride(clock) is not none }

  if clock.today < @commute.start_date { return :not_started }
  if @last_ride is some(last) and last.date > clock.today { return :clock_went_back }
  if @commute.rides_on(clock.today).is_empty() { return :no_ride_today }
  open = @commute.open_ride(clock) else return :too_early
  if @last_ride is some(last) and slot_of(last) >= slot_of(open) { :ride_is_used } else { none }
}

// The longer ride that a piece waits for, if it doesn't come on this one. A recap always fits.
fn saved_for(schedule: Schedule, slot: Slot, minutes: Minutes, piece: Piece) -> Slot? {
  if piece.minutes > minutes { schedule.room_later(slot, piece.minutes) } else { none }
}

// Returns the open ride's installment, and counts it as delivered.
pub fn Learner.collect(edit self, outline: Outline, clock: WallClock) -> Ride {
  // What an installment is for, and what's in it.
  claim if succeeds {
    (old self).may_collect(result.id, clock) and @last_ride == some(result.id)
  }

  claim if succeeds { @has_time_for(result, clock) }
  claim if succeeds {
    delivers_in_turn(outline, old @progress, result.pieces, @progress)
  }

  claim if succeeds {
    recaps_after_absence(old self, result.pieces, self, clock.today)
  }

  // A ride that may have one is only refused for these two reasons, and a refusal changes nothing.
  claim (succeeds or fails NothingDue.up_to_date or fails NothingDue.saved_for_later)
    == any ride: RideId { (old self).may_collect(ride, clock) }
  claim if fails NothingDue.up_to_date { @has_nothing_left(outline) }
  claim if fails NothingDue.saved_for_later { @awaits_a_longer_ride(outline, clock) }
  claim if fails { identical(self, old self) }

  // It does just what a plan expects of that ride, so that finishing dates come true.
  claim if succeeds { goes_as_planned(old self, result.id, self, outline, clock) }
  claim if fails { @has_nothing_planned_now(outline, clock) }

  if @why_no_ride(clock) is some(reason) {
    prove @has_nothing_planned_now(outline, clock)  // This spares the prover a long search.
    fail reason
  }

  id = @commute.open_ride(clock) else panic("a ride is open")
  minutes = @commute.departure(id)?.minutes else panic("an open ride is in the timetable")
  recap = @past().recap_on(id.date.day_number())
  first = @progress.queue(outline, minutes, recap).first() else fail NothingDue.up_to_date
  if saved_for(@schedule(clock), slot_of(id), minutes, first) is not none {
    fail NothingDue.saved_for_later
  }

  // The steps around `advance` show that it takes as much as a plan would.
  spec due = @progress.due(outline)
  spec queue = @progress.queue(outline, minutes, recap)
  spec recapped = @past().standing().recapped(epoch_day(id.date), minutes, due[0].minutes)
  prove queue[recapped..] == due
  proof packing.fits_behind_recap(queue, recapped, minutes)
  pieces = @progress.advance(outline, minutes, recap)
  spec read = packing.taken(due, minutes, recapped)
  prove packing.new_parts(pieces) == packing.new_parts(due[..read])

  @last_ride = id
  @last_was_only_recap = pieces.all(piece => piece.kind is :recap)
  Ride { id, pieces }
}
