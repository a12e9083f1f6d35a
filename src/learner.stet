// One learner's way through a course: which installment is due when, and when they'll finish.
part proofs/learner

import time { Date, epoch_day }
import server/store
import ./commute { Commute, RideId }
import ./outline { Outline }
import ./packing { Piece, Progress, Recap }

// A weekly rider's gap is 7 days, so this is at least one missed ride for anyone.
const long_absence_days = 14

// What's read on one ride, whether it has been delivered or is only planned.
pub data Ride { id: RideId, pieces: List<Piece> }

pub type Learner {
  pub commute: Commute,
  pub readonly progress: Progress = Progress(),
  pub readonly last_ride: RideId? = none,
  last_was_only_recap: Bool = false,
}

pub Learner is store.Row {
  version = 2
  fn upgrade(take old: LearnerV1) -> Learner {
    Learner {
      commute: old.commute,
      progress: old.progress,
      last_ride: old.last_ride.map(date => RideId { date, number: 1 }),
      last_was_only_recap: old.last_was_only_recap,
    }
  }
}

// As it was saved when a day had one ride.
data LearnerV1 {
  commute: Commute,
  progress: Progress = Progress(),
  last_ride: Date? = none,
  last_was_only_recap: Bool = false,
}

pub LearnerV1 is store.Row

pub fn Learner.new(commute: Commute) -> Learner { Learner { commute } }

// The first day on which the learner may have another installment.
spec fn Learner.first_open_day(self, today: Date) -> Int {
  if @last_ride is some(last) {
    max(epoch_day(last.date) + 1, epoch_day(today))
  } else {
    epoch_day(today)
  }
}

// Missed rides aren't made up, so this is never before today, and there's one ride a day at most.
pub fn Learner.next_ride(self, today: Date) -> Date {
  claim commute.is_ride_after(@commute, @first_open_day(today), 0, result)

  if @last_ride is some(last) and last.date >= today { return @commute.ride_after(last.date) }
  @commute.ride_from(today)
}

// The 14 is from NOTES.md, and not `long_absence_days`, so that a slip there is caught.
spec fn Learner.has_been_absent(self, today: Date) -> Bool {
  @last_ride is some(last) and epoch_day(today) - epoch_day(last.date) >= 14
}

fn Learner.recap_on(self, date: Date) -> Recap {
  last = @last_ride else return :not_due
  if time.days_between(last.date, date) < long_absence_days { return :not_due }

  // Otherwise someone who came once a month might get nothing but recaps.
  if @last_was_only_recap { :if_room } else { :due }
}

pub type NothingDue = not_started | no_ride_today | up_to_date

// Returns today's installment, and counts it as delivered.
pub fn Learner.collect(edit self, outline: Outline, today: Date) -> Ride {
  claim if succeeds {
    result.pieces.size == 1 or result.pieces.sum(piece => piece.minutes) <= @commute.minutes
  }

  claim if succeeds {
    packing.follows_prerequisites(outline, old @progress, result.pieces)
  }

  claim if succeeds { packing.keeps_parts_in_order(old @progress, result.pieces) }
  claim if succeeds { packing.repeats_nothing(old @progress, result.pieces) }
  claim if succeeds { packing.is_as_published(outline, result.pieces) }
  claim if succeeds { packing.revisits_only_the_past(old @progress, result.pieces) }
  claim if succeeds { packing.records(old @progress, result.pieces, @progress) }
  claim if succeeds {
    packing.brings_owed_catch_ups(outline, old @progress, result.pieces)
  }

  claim if succeeds {
    packing.settles(outline, old @progress, result.pieces, @progress)
  }

  // A recap comes only after a long absence, and always then, unless the last ride was just one.
  claim if succeeds and result.pieces.any(piece => piece.kind is :recap) {
    (old self).has_been_absent(today)
  }

  claim if succeeds
      and (old self).has_been_absent(today)
      and old @progress.received.size > 0
      and not old @last_was_only_recap {
    result.pieces.first() is some(first) and first.kind is :recap
  }

  claim if succeeds {
    @last_was_only_recap == every piece in result.pieces { piece.kind is :recap }
  }

  claim if succeeds { result.id.date == today and today >= @commute.start_date }
  claim if succeeds { @last_ride == some(result.id) }
  claim (succeeds or fails NothingDue.up_to_date)
    == (commute.has_ride(@commute, epoch_day(today))
      and (old self).first_open_day(today) == epoch_day(today))
  claim if fails NothingDue.up_to_date { packing.is_finished(outline, @progress) }

  if today < @commute.start_date { fail NothingDue.not_started }
  if @next_ride(today) != today { fail NothingDue.no_ride_today }
  pieces = @progress.advance(outline, @commute.minutes, @recap_on(today))
  if pieces.is_empty() { fail NothingDue.up_to_date }

  id = RideId { date: today, number: 1 }
  @last_ride = id
  @last_was_only_recap = pieces.all(piece => piece.kind is :recap)
  Ride { id, pieces }
}

// All that the learner has yet to read, as of their next ride.
pub fn Learner.queue(self, outline: Outline, today: Date) -> List<Piece> {
  @progress.queue(outline, @commute.minutes, @recap_on(@next_ride(today)))
}

// The installments that their queue makes, if they collect one on every ride from today.
pub fn Learner.plan(self, queue: [Piece], today: Date) -> List<Ride> {
  var date = @next_ride(today), rides = List<Ride>(), at = 0
  while at < queue.size {
    end = at + packing.installment_size(queue[at..], @commute.minutes)
    rides.push(Ride { id: RideId { date, number: 1 }, pieces: copy queue[at..end] })
    date = @commute.ride_after(date)
    at = end
  }

  rides
}

// Whether that's the day of the learner's last installment, if they take every ride from today.
pub spec fn Learner.finishes_on(self, queue: [Piece], today: Date, date: Date?) -> Bool {
  if queue.is_empty() { return date == @last_ride?.date }
  rides = packing.rides_needed(queue, @commute.minutes, 0)
  date is some(last) and commute.is_ride_after(@commute, @first_open_day(today), rides - 1, last)
}

// The day of the last installment, planned or delivered. It's none while the course is empty.
// Publishing works this out for every learner while other writes wait, so it doesn't build a plan.
pub fn Learner.finishing_date(self, queue: [Piece], today: Date) -> Date? {
  claim @finishes_on(queue, today, result)

  var rides = 0, at = 0
  while at < queue.size {
    invariant packing.rides_needed(queue, @commute.minutes, 0)
      == rides + packing.rides_needed(queue[at..], @commute.minutes, 0)
    invariant (rides == 0) == (at == 0)

    at += packing.installment_size(queue[at..], @commute.minutes)
    rides += 1
  }

  if rides == 0 { @last_ride?.date } else { @commute.later_ride(@next_ride(today), rides - 1) }
}
