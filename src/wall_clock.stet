// What a learner's clock shows, and what summer time does to their rides.
import time { Date }
import zone { LocalTime, Zone }
import ./commute { Commute, RideId }
import ./schedule { Slot, slot_of }
import ./timetable { ClockTime }

const minutes_per_day = 24 * 60

// The longest plan that the quotas allow is 3,000 weekly rides, which take under 60 years.
const planned_years = 64

// `skipped` has the rides to come that never open, because the clocks go forward over all of them.
pub data WallClock { today: Date, time: ClockTime, skipped: Set<Slot> }

pub fn WallClock.of(commute: Commute, now: Moment) -> WallClock {
  zone = commute.zone()
  local = latest_shown(zone, now)
  WallClock {
    today: local.date,
    time: ClockTime { minute: minute_of(local) },
    skipped: skipped_rides(commute, zone, max(local.date, commute.start_date)),
  }
}

fn minute_of(local: LocalTime) -> Int { local.time.hour * 60 + local.time.minute }

// When the clocks go back, a time that has come today has still come, so no ride opens twice.
fn latest_shown(zone: Zone, now: Moment) -> LocalTime {
  local = zone.to_local(now)
  change = zone.previous_change(now + 1ms) else return local
  before = zone.to_local(change - 1ms)
  if before.date == local.date and before.time > local.time { before } else { local }
}

fn skipped_rides(commute: Commute, zone: Zone, first_day: Date) -> Set<Slot> {
  var skipped = Set<Slot>()
  if commute.rides is :daily(..) { return skipped }  // Such a ride is open all day.

  var after = zone.start_of_day(first_day) - 1ms
  end = after + 24h * 366 * planned_years
  while zone.next_change(after) is some(change) and change < end {
    skipped.extend(rides_jumped(commute, zone.to_local(change - 1ms), zone.to_local(change)))
    after = change
  }

  skipped
}

// The rides that would open and close again as the clock jumps from `left` to `reached`. What it
// jumps over is all on one day, though that may be its first hour or its last.
fn rides_jumped(commute: Commute, left: LocalTime, reached: LocalTime) -> List<Slot> {
  date = reached.plus(-1ms)?.date else panic("the calendar began long ago")
  from = time.days_between(date, left.date) * minutes_per_day + minute_of(left)
  to = time.days_between(date, reached.date) * minutes_per_day + minute_of(reached)
  var slots = List<Slot>()
  if to <= from { return slots }

  rides = commute.rides_on(date)
  for index, ride in rides {
    closes = rides.get(index + 1)?.at.minute else minutes_per_day
    if from < ride.at.minute and closes <= to {
      slots.push(slot_of(RideId { date, number: index + 1 }))
    }
  }

  slots
}
