// When a learner rides, and for how long. Every date here is on the learner's own clock.
import time { Date }
import tzdata
import ./outline { Minutes }

pub type Weekday = mon | tue | wed | thu | fri | sat | sun
pub type RideDays = List<Weekday> where 1 <= it.size <= 7, "must list 1 to 7 days"

// The calendar ends with the year 9999, and any course has to be able to finish by then.
pub type StartDate = Date where it.year < 9000, "must be before the year 9000"

// `time_zone` is a name that `is_time_zone` has accepted.
pub data Commute { start_date: StartDate, minutes: Minutes, days: RideDays, time_zone: Text }

pub fn is_time_zone(name: Str) -> Bool { tzdata.load(name) is not none }

pub fn date_in(time_zone: Str, now: Moment) -> Date {
  zone = tzdata.load(time_zone) else panic("a time zone has left the database")
  zone.to_local(now).date
}

pub fn Commute.today(self, now: Moment) -> Date { date_in(@time_zone, now) }

// The first ride on or after that date.
pub fn Commute.ride_from(self, earliest: Date) -> Date {
  var date = if earliest < @start_date { @start_date } else { earliest }
  while not @rides_on(date) { date = days_after(date, 1) }
  date
}

pub fn Commute.ride_after(self, date: Date) -> Date { @ride_from(days_after(date, 1)) }

// The ride that comes that many after the one on `first`. Whole weeks are skipped at once.
pub fn Commute.later_ride(self, first: Date, rides: Size) -> Date {
  per_week = Weekday.all.count(day => @days.has(day))
  var date = days_after(first, rides / per_week * 7)
  for _ in 0..rides % per_week { date = @ride_after(date) }
  date
}

fn Commute.rides_on(self, date: Date) -> Bool { @days.has(Weekday.all[date.weekday() - 1]) }

fn days_after(date: Date, days: Int) -> Date {
  date.plus_days(days) else panic("the calendar has ended")
}
