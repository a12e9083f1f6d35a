// When a learner rides, and for how long. Every date here is on the learner's own clock.
import time { Date }
import tzdata
import ./outline { Minutes }

pub type Weekday = mon | tue | wed | thu | fri | sat | sun
pub type RideDays = List<Weekday> where 1 <= it.size <= 7, "must list 1 to 7 days"

// The calendar ends with the year 9999, and any course has to be able to finish by then.
pub type StartDate = Date where it.year < 9000, "must be before the year 9000"

// `time_zone` is a name that `is_time_zone` has accepted.
pub data Commute { start_date: StartDate, minutes: Minutes, days: RideDays, time_zone: Text }

pub fn is_time_zone(name: Str) -> Bool { tzdata.load(name) is not none }

pub fn date_in(time_zone: Str, now: Moment) -> Date {
  zone = tzdata.load(time_zone) else panic("a time zone has left the database")
  zone.to_local(now).date
}

pub fn Commute.today(self, now: Moment) -> Date { date_in(@time_zone, now) }

// The first ride on or after that date.
pub fn Commute.ride_from(self, earliest: Date) -> Date {
  var date = if earliest < @start_date { @start_date } else { earliest }
  while not @rides_on(date) { date = day_after(date) }
  date
}

pub fn Commute.ride_after(self, date: Date) -> Date { @ride_from(day_after(date)) }

fn Commute.rides_on(self, date: Date) -> Bool { @days.has(Weekday.all[date.weekday() - 1]) }

fn day_after(date: Date) -> Date { date.plus_days(1) else panic("the calendar has ended") }
