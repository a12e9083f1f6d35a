// Nothing calls this code. It is here to be proved.
part of learner

// A finishing date comes true. A learner who asks on their next ride gets an installment, and then
// has the same finishing date, until nothing is left and it's the day of their last one.
pub fn keeps_its_finishing_date(edit learner: Learner, outline: Outline, today: Date) -> Bool
    fails nothing {
  claim result

  queue = learner.queue(outline, today)
  forecast = learner.finishing_date(queue, today)
  day = learner.next_ride(today)
  spec was = learner
  again = learner.next_ride(day)
  prove again == day
  ride = learner.collect(outline, day) catch reason {
    return reason is :up_to_date and forecast == learner.last_ride?.date
  }

  // The next ride is too soon for a recap, so the new queue is just the rest of the old one.
  spec minutes = learner.commute.minutes
  next = learner.next_ride(day)
  prove epoch_day(next) <= epoch_day(day) + 7
  rest = learner.queue(outline, day)
  prove packing.is_all_thats_due(outline, learner.progress, queue[ride.pieces.size..])
  proof packing.what_is_due_takes_as_long(
    outline,
    learner.progress,
    rest,
    queue[ride.pieces.size..],
    minutes,
  )
  prove packing.rides_needed(queue, minutes, 0) == 1 + packing.rides_needed(rest, minutes, 0)

  // So it takes one ride fewer, counted from one ride later.
  later = learner.finishing_date(rest, day)
  proof if forecast is some(last) and later is some(also_last) {
    commute.rides_add_up(
      learner.commute,
      was.first_open_day(today),
      epoch_day(day),
      epoch_day(also_last),
    )
    if not rest.is_empty() {
      commute.rides_add_up(
        learner.commute,
        epoch_day(day),
        epoch_day(day) + 1,
        epoch_day(also_last),
      )
    }

    commute.one_date_per_ride(
      learner.commute,
      was.first_open_day(today),
      packing.rides_needed(rest, minutes, 0),
      last,
      also_last,
    )
  }

  later == forecast
}
