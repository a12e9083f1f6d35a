// When a learner rides, and for how long. Every date here is on the learner's own clock.
import time { Date, epoch_day }
import tzdata
import zone { Zone }
import server/store
import ./outline { Minutes }
import ./timetable { Departure, RideDays, Rides, Weekday, max_rides_per_day }
import ./wall_clock { WallClock }

// The calendar ends with the year 9999, and any course has to be able to finish by then.
pub type StartDate = Date where it.year < 9000, "must be before the year 9000"

// A day's rides are numbered in order of time.
pub type RideNumber = Int where 1 <= it <= max_rides_per_day

pub data RideId { date: Date, number: RideNumber }
pub RideId is Ordered

// `time_zone` is a name that `is_time_zone` has accepted.
pub data Commute { start_date: StartDate, rides: Rides, time_zone: Text }

pub Commute is store.Row {
  version = 2
  fn upgrade(take old: CommuteV1) -> Commute {
    Commute {
      start_date: old.start_date,
      rides: :daily(old.minutes, old.days),
      time_zone: old.time_zone,
    }
  }
}

// As it was saved before there were timetables.
data CommuteV1 { start_date: StartDate, minutes: Minutes, days: RideDays, time_zone: Text }
pub CommuteV1 is store.Row

pub fn is_time_zone(name: Str) -> Bool { tzdata.load(name) is not none }

fn zone_named(name: Str) -> Zone {
  tzdata.load(name) else panic("a time zone has left the database")
}

pub fn date_in(time_zone: Str, now: Moment) -> Date { zone_named(time_zone).to_local(now).date }

pub fn Commute.zone(self) -> Zone { zone_named(@time_zone) }

// That day's rides, whether or not the start date has come.
pub fn Commute.rides_on(self, date: Date) -> List<Departure> {
  // 1970-01-01 was a Thursday.
  claim result == @rides.on(Weekday.all[(epoch_day(date) + 3).floor_mod(7)])

  @rides.on(Weekday.all[date.weekday() - 1])
}

pub fn Commute.departure(self, ride: RideId) -> Departure? {
  @rides_on(ride.date).get(ride.number - 1)
}

// Whether that's today's last ride whose time has come.
pub spec fn Commute.is_open(self, ride: RideId, clock: WallClock) -> Bool {
  ride.date == clock.today
    and @departure(ride) is some(its)
    and its.at.minute <= clock.time.minute
    and every index, later in @rides_on(clock.today) {
      index < ride.number or later.at.minute > clock.time.minute
    }
}

pub fn Commute.open_ride(self, clock: WallClock) -> RideId? {
  claim every ride: RideId { @is_open(ride, clock) == (result == some(ride)) }

  index = try @rides_on(clock.today).find_last_where(ride => ride.at.minute <= clock.time.minute)
  RideId { date: clock.today, number: index + 1 }
}
