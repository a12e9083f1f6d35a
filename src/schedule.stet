// All of a learner's rides in one line, so that a plan of thousands is quick to walk.
//
// Claims, spec functions and proof steps write 4 rides a day and 28 a week as plain numbers, from
// README.md. They don't use the code's constants, so that a slip in those is caught.
import time { Date, epoch_day }
import ./commute { RideId }
import ./outline { Minutes }
import ./timetable { Rides, Weekday, max_rides_per_day }

const slots_per_week = 7 * max_rides_per_day

// Days count from Thursday 1970-01-01. Each has four slots, and its rides take the first of them.
pub type Slot = Int

pub fn day_of(slot: Slot) -> Int { slot.floor_div(max_rides_per_day) }
pub fn first_slot(date: Date) -> Slot { date.day_number() * max_rides_per_day }
pub fn slot_of(ride: RideId) -> Slot { first_slot(ride.date) + ride.number - 1 }

pub fn ride_in(slot: Slot) -> RideId {
  claim slot_of(result) == slot

  RideId { date: Date.from_day_number(day_of(slot)), number: slot.floor_mod(max_rides_per_day) + 1 }
}

// Both arrays are by a slot's place in its week. `steps` is how far on the next ride is, and
// `skipped` has the rides that never open.
pub type Schedule {
  start: Slot,
  week: [Minutes?; slots_per_week],
  steps: [Int; slots_per_week],
  skipped: Set<Slot>,
}
  claim every place, step in @steps {
    1 <= step <= slots_per_week
      and every passed in 1..step { @week[(place + passed) % slots_per_week] is none }
  }

// The length of the ride that a week like this has in that slot.
spec fn listed_minutes(rides: Rides, slot: Int) -> Minutes? {
  rides.on(Weekday.all[(slot.floor_div(4) + 3).floor_mod(7)]).get(slot.floor_mod(4))?.minutes
}

pub fn Schedule.new(rides: Rides, start_date: Date, take skipped: Set<Slot> = Set()) -> Schedule {
  claim every slot: Int {
    result.length_of(slot)
      == if slot < epoch_day(start_date) * 4 or (old skipped).has(slot) {
        none
      } else {
        listed_minutes(rides, slot)
      }
  }

  var week: [Minutes?; slots_per_week] = [none; slots_per_week]
  for day in 0..7 {
    invariant every place in 0..day * 4 { week[place] == listed_minutes(rides, place) }

    departures = rides.on(Weekday.all[(day + 3) % 7])
    for index in 0..max_rides_per_day {
      week[day * max_rides_per_day + index] = departures.get(index)?.minutes
    }
  }

  prove every slot: Int {
    listed_minutes(rides, slot) == listed_minutes(rides, slot.floor_mod(28))
  }

  var steps = [1; slots_per_week]
  for place in 0..slots_per_week { steps[place] = step_from(week, place) }
  Schedule { start: first_slot(start_date), week, steps, skipped }
}

fn step_from(week: [Minutes?; slots_per_week], place: Size) -> Int {
  claim 1 <= result <= slots_per_week
  claim every passed in 1..result { week[(place + passed) % slots_per_week] is none }

  for step in 1..slots_per_week {
    if week[(place + step) % slots_per_week] is not none { return step }
  }

  slots_per_week
}

pub spec fn Schedule.length_of(self, slot: Int) -> Minutes? {
  if slot < @start or @skipped.has(slot) { none } else { @week[slot.floor_mod(slots_per_week)] }
}

// The length of the ride in that slot, if it has one.
pub fn Schedule.minutes_at(self, slot: Slot) -> Minutes? {
  claim result == @length_of(slot)

  if slot < @start or @skipped.has(slot) { none } else { @week[slot.floor_mod(slots_per_week)] }
}

// The first ride in that slot or a later one, and its length.
pub fn Schedule.ride_from(self, earliest: Slot) -> (Slot, Minutes) {
  claim result.0 >= earliest and @length_of(result.0) == some(result.1)
  claim every slot in earliest..result.0 { @length_of(slot) is none }

  var slot = max(earliest, @start)
  loop {
    invariant slot >= max(earliest, @start)
    invariant every passed in earliest..slot { @length_of(passed) is none }

    if @minutes_at(slot) is some(minutes) { return (slot, minutes) }
    slot += @steps[slot.floor_mod(slots_per_week)]
  }
}

// Whether a ride after that slot, on the same day or the next, is at least so long.
pub spec fn Schedule.has_room_later(self, slot: Int, minutes: Int) -> Bool {
  any later in slot + 1..(slot.floor_div(4) + 2) * 4 {
    @length_of(later) is some(length) and length >= minutes
  }
}

// The first such ride.
pub fn Schedule.room_later(self, slot: Slot, minutes: Int) -> Slot? {
  claim (result is not none) == @has_room_later(slot, minutes)
  claim if result is some(first) {
    slot < first < (day_of(slot) + 2) * 4
      and @length_of(first) is some(length)
      and length >= minutes
      and every passed in slot + 1..first {
        if @length_of(passed) is some(other) { other < minutes }
      }
  }

  for later in max(slot + 1, @start)..(day_of(slot) + 2) * max_rides_per_day {
    is_long_enough = @week[later.floor_mod(slots_per_week)] is some(length) and length >= minutes
    if is_long_enough and not @skipped.has(later) { return later }
  }

  none
}
