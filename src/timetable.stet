// The rides in a learner's week.
import json { Json }
import ./outline { Minutes }

pub const max_rides_per_day = 4

pub type Weekday = mon | tue | wed | thu | fri | sat | sun
pub type RideDays = List<Weekday> where 1 <= it.size <= 7, "must list 1 to 7 days"

// A time of day, as in 07:30. `minute` counts from midnight.
pub data ClockTime { minute: Int } where 0 <= minute < 24 * 60

pub ClockTime is Shown {
  fn text(self) -> Text { "{(@minute / 60).zero_pad(2)}:{(@minute % 60).zero_pad(2)}" }
}

pub ClockTime is FromText {
  misfit = "must be a time from 00:00 to 23:59"
  fn read(text: Str) -> ClockTime? {
    (hours, rest) = text.cut(':')
    (hour, minute) = (try two_digits(hours), try two_digits(try rest))
    if hour < 24 and minute < 60 { ClockTime { minute: hour * 60 + minute } } else { none }
  }
}

fn two_digits(text: Str) -> Int? {
  [tens, ones] = text.bytes else return none
  Int(try tens.to_digit(10)) * 10 + Int(try ones.to_digit(10))
}

pub data Entry is Json { days: RideDays, at: ClockTime, minutes: Minutes }

// It's kept as it was sent.
pub type Timetable = List<Entry>
  where 1 <= it.size <= 28, "must list 1 to 28 entries",
    is_rideable(it), "may have at most four rides on a day, and no two at the same time"

fn is_rideable(entries: [Entry]) -> Bool {
  Weekday.all.all(day => {
    times = entries.flat_map(entry => entry.days.filter(it => it == day).map(_ => entry.at))
    times.size <= max_rides_per_day and Set.of(times).size == times.size
  })
}

// A learner without a timetable has one ride on each of their days, at 00:00.
pub type Rides = daily(minutes: Minutes, days: RideDays) | timetable(Timetable)

pub data Departure { at: ClockTime, minutes: Minutes }

spec fn Rides.lists(self, day: Weekday, ride: Departure) -> Bool {
  match self {
    :daily(minutes, days) => days.has(day) and ride.at.minute == 0 and ride.minutes == minutes
    :timetable(entries) => any entry in entries {
      entry.days.has(day) and ride.at == entry.at and ride.minutes == entry.minutes
    }
  }
}

// That day's rides, in order of time.
pub fn Rides.on(self, day: Weekday) -> List<Departure> {
  claim every ride: Departure { result.has(ride) == @lists(day, ride) }
  claim every later, ride in result {
    every earlier in 0..later { result[earlier].at.minute <= ride.at.minute }
  }

  match self {
    :daily(minutes, days) => if days.has(day) {
      [Departure { at: ClockTime { minute: 0 }, minutes }]
    } else {
      []
    }
    :timetable(entries) => entries
      .filter(entry => entry.days.has(day))
      .map(entry => Departure { at: entry.at, minutes: entry.minutes })
      .sorted_by(ride => ride.at.minute)
  }
}
