// What a learner will get, and when they'll finish, if they take every ride from now on.
part of learner

pub fn Learner.schedule(self, clock: WallClock) -> Schedule {
  Schedule(@commute.rides, @commute.start_date, clock.skipped)
}

// Closed rides aren't made up, and a ride gets one installment at most.
fn Learner.first_free_slot(self, clock: WallClock) -> Slot {
  claim result == @plan_starts(clock)

  unclosed = @commute.open_ride(clock).map(ride => slot_of(ride)) else first_slot(clock.today)
  if @last_ride is some(last) { max(unclosed, slot_of(last) + 1) } else { unclosed }
}

// A planned installment: a recap of so many parts, and then so many pieces of what's due.
data Portion { slot: Slot, recapped: Size, read: Size }

// The first installment in that slot or a later one. A recap may fall due while a stretch waits.
fn next_portion(schedule: Schedule, past: Past, due: [Piece], from: Slot) -> Portion {
  require not due.is_empty()
  spec standing = past.standing()
  claim result.slot >= from and standing.gets_some(schedule, result.slot, due[0].minutes)
  claim every slot in from..result.slot { not standing.gets_some(schedule, slot, due[0].minutes) }
  claim result.read == standing.reads(schedule, result.slot, due)

  var earliest = from
  loop {
    invariant earliest >= from
    invariant every slot in from..earliest {
      not standing.gets_some(schedule, slot, due[0].minutes)
    }

    (slot, minutes) = schedule.ride_from(earliest)
    recap = past.recap_on(day_of(slot))
    recapped = min(packing.recap_size(recap, minutes, due[0].minutes), past.parts_had)
    awaited = if recapped > 0 { none } else { saved_for(schedule, slot, minutes, due[0]) }
    longer = awaited
      else return Portion { slot, recapped, read: packing.installment_size(due, minutes, recapped) }

    // The rides until then get nothing either, unless it's a recap.
    earliest = if past.recap_on(day_of(longer)) is :not_due { longer } else { slot + 1 }
  }
}

// Publishing works these out for every learner while other writes wait, so they copy no pieces.
fn Learner.portions(self, due: [Piece], clock: WallClock) -> List<Portion> {
  claim result.is_empty() == due.is_empty()
  claim if result.last() is some(last) {
    last.slot >= @plan_starts(clock)
      and every day: Int { @ends_on(due, clock, day) == (day == day_of(last.slot)) }
  }

  schedule = @schedule(clock)
  var portions = List<Portion>(), past = @past(), from = @first_free_slot(clock), at = 0
  while at < due.size {
    invariant if portions.last() is some(last) {
      last.slot >= @plan_starts(clock) and past.last_day == some(day_of(last.slot)) and due.size > 0
    } else {
      at == 0
    }

    invariant every day: Int {
      @ends_on(due, clock, day) == past.standing().ends_on(schedule, due[at..], from, day)
    }

    portion = next_portion(schedule, past, due[at..], from)
    proof takes_a_ride(past.standing(), schedule, due[at..], from, portion.slot)
    new_parts = due[at..at + portion.read].count(piece => piece.kind.is_first_reading)
    past = Past {
      last_day: day_of(portion.slot),
      was_only_recap: portion.read == 0,
      parts_had: past.parts_had + new_parts,
    }

    from = portion.slot + 1
    at += portion.read
    portions.push(portion)
  }

  portions
}

pub fn Learner.plan(self, outline: Outline, clock: WallClock) -> List<Ride> {
  due = @progress.due(outline)
  var progress = copy @progress, rides = List<Ride>(), at = 0
  for portion in @portions(due, clock) {
    pieces = progress.recap(outline, portion.recapped) + due[at..at + portion.read]
    progress.record(pieces)
    rides.push(Ride { id: ride_in(portion.slot), pieces })
    at += portion.read
  }

  rides
}

// The day of the last installment, planned or delivered. It's none while the course is empty.
pub fn Learner.finishing_date(self, due: [Piece], clock: WallClock) -> Date? {
  claim if due.is_empty() {
    result == @last_ride?.date
  } else {
    result is some(date)
      and date >= clock.today
      and every day: Int { @ends_on(due, clock, day) == (day == epoch_day(date)) }
  }

  last = @portions(due, clock).last() else return @last_ride?.date
  ride_in(last.slot).date
}
