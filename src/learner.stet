// One learner's way through a course: which installment is due when, and when they'll finish.
part planning, planning_terms, proofs/learner

import time { Date, epoch_day }
import server/store
import ./commute { Commute, RideId }
import ./outline { Minutes, Outline }
import ./packing { Piece, Progress, Recap }
import ./schedule { Schedule, Slot, day_of, first_slot, ride_in, slot_of }
import ./wall_clock { WallClock }

// A weekly rider's gap is 7 days, so this is at least one missed ride for anyone.
const long_absence_days = 14

// What's read on one ride, whether it has been delivered or is only planned.
pub data Ride { id: RideId, pieces: List<Piece> }

pub type Learner {
  pub commute: Commute,
  pub readonly progress: Progress = Progress(),
  pub readonly last_ride: RideId? = none,
  last_was_only_recap: Bool = false,
}

pub Learner is store.Row {
  version = 2
  fn upgrade(take old: LearnerV1) -> Learner {
    Learner {
      commute: old.commute,
      progress: old.progress,
      last_ride: old.last_ride.map(date => RideId { date, number: 1 }),
      last_was_only_recap: old.last_was_only_recap,
    }
  }
}

// As it was saved when a day had one ride.
data LearnerV1 {
  commute: Commute,
  progress: Progress = Progress(),
  last_ride: Date? = none,
  last_was_only_recap: Bool = false,
}

pub LearnerV1 is store.Row

pub fn Learner.new(commute: Commute) -> Learner { Learner { commute } }

// Whether that ride is open, the start date has come, and it's after the last installment's.
pub spec fn Learner.may_collect(self, ride: RideId, clock: WallClock) -> Bool {
  @commute.is_open(ride, clock)
    and clock.today >= @commute.start_date
    and if @last_ride is some(last) {
      last.date < ride.date or (last.date == ride.date and last.number < ride.number)
    }
}

// The 14 is from NOTES.md, and not `long_absence_days`, so that a slip there is caught.
spec fn Learner.has_been_absent(self, today: Date) -> Bool {
  @last_ride is some(last) and epoch_day(today) - epoch_day(last.date) >= 14
}

// As much of a learner's past as decides their next recap.
data Past { last_day: Int?, was_only_recap: Bool, parts_had: Size }

fn Learner.past(self) -> Past {
  Past {
    last_day: @last_ride.map(ride => Int(ride.date.day_number())),
    was_only_recap: @last_was_only_recap,
    parts_had: @progress.received.size,
  }
}

fn Past.recap_on(self, day: Int) -> Recap {
  last = @last_day else return :not_due
  if day - last < long_absence_days { return :not_due }

  // Otherwise someone who came once a month might get nothing but recaps.
  if @was_only_recap { :if_room } else { :due }
}

// Why a learner who asks gets no new installment.
pub type NothingDue =
  | not_started
  | clock_went_back  // to a day before the last installment's
  | no_ride_today
  | too_early
  | ride_is_used  // The last installment was for the open ride, or a later one.
  | up_to_date
  | saved_for_later

// Why no ride may get an installment now, whatever the course has. It's none if the open ride may.
pub fn Learner.why_no_ride(self, clock: WallClock) -> NothingDue? {
  claim every ride: RideId {
    @may_collect(ride, clock) == (result is none and @commute.open_ride(clock) == some(ride))
  }

  claim if result is none { @commute.open_ride(clock) is not none }

  if clock.today < @commute.start_date { return :not_started }
  if @last_ride is some(last) and last.date > clock.today { return :clock_went_back }
  if @commute.rides_on(clock.today).is_empty() { return :no_ride_today }
  open = @commute.open_ride(clock) else return :too_early
  if @last_ride is some(last) and slot_of(last) >= slot_of(open) { :ride_is_used } else { none }
}

// The longer ride that a piece waits for, if it doesn't come on this one. A recap always fits.
fn saved_for(schedule: Schedule, slot: Slot, minutes: Minutes, piece: Piece) -> Slot? {
  if piece.minutes > minutes { schedule.room_later(slot, piece.minutes) } else { none }
}

// Returns the open ride's installment, and counts it as delivered.
pub fn Learner.collect(edit self, outline: Outline, clock: WallClock) -> Ride {
  claim if succeeds {
    @commute.departure(result.id) is some(ride)
      and (result.pieces.size == 1 or result.pieces.sum(piece => piece.minutes) <= ride.minutes)
  }

  // It runs over only if no later ride, today or tomorrow, would hold it.
  claim if succeeds and @commute.departure(result.id) is some(ride) {
    total = result.pieces.sum(piece => piece.minutes)
    total <= ride.minutes or not @schedule(clock).has_room_later(slot_of(result.id), total)
  }

  claim if succeeds {
    packing.follows_prerequisites(outline, old @progress, result.pieces)
  }

  claim if succeeds { packing.keeps_parts_in_order(old @progress, result.pieces) }
  claim if succeeds { packing.repeats_nothing(old @progress, result.pieces) }
  claim if succeeds { packing.is_as_published(outline, result.pieces) }
  claim if succeeds { packing.revisits_only_the_past(old @progress, result.pieces) }
  claim if succeeds { packing.records(old @progress, result.pieces, @progress) }
  claim if succeeds {
    packing.brings_owed_catch_ups(outline, old @progress, result.pieces)
  }

  claim if succeeds {
    packing.settles(outline, old @progress, result.pieces, @progress)
  }

  // A recap comes only after a long absence, and always then, unless the last ride was just one.
  claim if succeeds and result.pieces.any(piece => piece.kind is :recap) {
    (old self).has_been_absent(clock.today)
  }

  claim if succeeds
      and (old self).has_been_absent(clock.today)
      and old @progress.received.size > 0
      and not old @last_was_only_recap {
    result.pieces.first() is some(first) and first.kind is :recap
  }

  claim if succeeds {
    @last_was_only_recap == every piece in result.pieces { piece.kind is :recap }
  }

  claim if succeeds { (old self).may_collect(result.id, clock) }
  claim if succeeds { @last_ride == some(result.id) }
  claim (succeeds or fails NothingDue.up_to_date or fails NothingDue.saved_for_later)
    == any ride: RideId { (old self).may_collect(ride, clock) }
  claim if fails NothingDue.up_to_date { packing.is_finished(outline, @progress) }
  claim if fails NothingDue.saved_for_later {
    identical(self, old self)
      and @commute.open_ride(clock) is some(open)
      and @commute.departure(open) is some(ride)
      and @progress.due(outline).first() is some(next)
      and next.minutes > ride.minutes
      and @schedule(clock).has_room_later(slot_of(open), next.minutes)
  }

  // It does just what a plan expects of that ride.
  spec due = (old @progress).due(outline)
  spec standing = (old self).past().standing()
  spec schedule = (old self).schedule(clock)
  claim if fails { identical(self, old self) }
  claim if fails NothingDue.up_to_date { due.is_empty() }
  claim if succeeds and not clock.skipped.has(slot_of(result.id)) {
    slot = slot_of(result.id)
    read = standing.reads(schedule, slot, due)
    due.first() is some(next)
      and standing.gets_some(schedule, slot, next.minutes)
      and packing.is_all_thats_due(outline, @progress, due[read..])
      and @past().standing() == standing.after(day_of(slot), due[..read])
  }

  spec unclosed = first_unclosed(old @commute, clock)
  claim if fails
      and latest_opened(@commute, clock) is not none
      and @plan_starts(clock) == unclosed
      and due.first() is some(next) {
    not standing.gets_some(schedule, unclosed, next.minutes)
  }

  if @why_no_ride(clock) is some(reason) { fail reason }
  id = @commute.open_ride(clock) else panic("a ride is open")
  minutes = @commute.departure(id)?.minutes else panic("an open ride is in the timetable")
  recap = @past().recap_on(id.date.day_number())
  first = @progress.queue(outline, minutes, recap).first() else fail NothingDue.up_to_date
  if saved_for(@schedule(clock), slot_of(id), minutes, first) is not none {
    fail NothingDue.saved_for_later
  }

  spec queue = @progress.queue(outline, minutes, recap)
  spec recapped = standing.recapped(epoch_day(id.date), minutes, due[0].minutes)
  prove queue[recapped..] == due
  proof packing.fits_behind_recap(queue, recapped, minutes)
  pieces = @progress.advance(outline, minutes, recap)
  spec read = packing.taken(due, minutes, recapped)
  prove pieces.size == recapped + read
  prove packing.new_parts(pieces) == packing.new_parts(due[..read])
  prove if not clock.skipped.has(slot_of(id)) { schedule.length_of(slot_of(id)) == some(minutes) }
  @last_ride = id
  @last_was_only_recap = pieces.all(piece => piece.kind is :recap)
  Ride { id, pieces }
}
