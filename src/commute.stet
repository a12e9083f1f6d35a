// When a learner rides, and for how long. Every date here is on the learner's own clock.
part proofs/commute

import time { Date, epoch_day }
import tzdata
import ./outline { Minutes }
import ./timetable { RideDays, Weekday, max_rides_per_day }

// The calendar ends with the year 9999, and any course has to be able to finish by then.
pub type StartDate = Date where it.year < 9000, "must be before the year 9000"

// A day's rides are numbered in order of time.
pub type RideNumber = Int where 1 <= it <= max_rides_per_day

pub data RideId { date: Date, number: RideNumber }
pub RideId is Ordered

// `time_zone` is a name that `is_time_zone` has accepted.
pub data Commute { start_date: StartDate, minutes: Minutes, days: RideDays, time_zone: Text }

pub fn is_time_zone(name: Str) -> Bool { tzdata.load(name) is not none }

pub fn date_in(time_zone: Str, now: Moment) -> Date {
  zone = tzdata.load(time_zone) else panic("a time zone has left the database")
  zone.to_local(now).date
}

pub fn Commute.today(self, now: Moment) -> Date { date_in(@time_zone, now) }

// In claims, a day is a count from Thursday 1970-01-01.
pub spec fn has_ride(commute: Commute, day: Int) -> Bool {
  day >= epoch_day(commute.start_date) and commute.days.has(Weekday.all[(day + 3).floor_mod(7)])
}

// The number of rides on `from` or later, and before `to`.
pub spec fn rides_between(commute: Commute, from: Int, to: Int) -> Int {
  claim result >= 0
  claim (result == 0) == every day in from..to { not has_ride(commute, day) }

  decreases to - from

  if to <= from { return 0 }
  rides_between(commute, from, to - 1) + if has_ride(commute, to - 1) { 1 } else { 0 }
}

// Whether `date` has a ride, with just `skipped` others before it, counting from that day.
pub spec fn is_ride_after(commute: Commute, from: Int, skipped: Int, date: Date) -> Bool {
  from <= epoch_day(date)
    and has_ride(commute, epoch_day(date))
    and rides_between(commute, from, epoch_day(date)) == skipped
}

// The first ride on or after that date.
pub fn Commute.ride_from(self, earliest: Date) -> Date {
  claim is_ride_after(self, epoch_day(earliest), 0, result)
  claim epoch_day(result) < max(epoch_day(earliest), epoch_day(@start_date)) + 7

  var date = if earliest < @start_date { @start_date } else { earliest }
  while not @rides_on(date) {
    invariant every day in epoch_day(earliest)..epoch_day(date) { not has_ride(self, day) }

    date = days_after(date, 1)
  }

  proof rides_in_a_week(self, max(epoch_day(earliest), epoch_day(@start_date)))
  date
}

pub fn Commute.ride_after(self, date: Date) -> Date {
  claim is_ride_after(self, epoch_day(date) + 1, 0, result)

  @ride_from(days_after(date, 1))
}

// The ride that comes that many after the one on `first`. Whole weeks are skipped at once.
pub fn Commute.later_ride(self, first: Date, rides: Size) -> Date {
  proved require has_ride(self, epoch_day(first))
  claim is_ride_after(self, epoch_day(first), rides, result)

  per_week = Weekday.all.count(day => @days.has(day))
  var date = days_after(first, rides / per_week * 7)
  proof rides_in_weeks(self, epoch_day(first), rides / per_week)
  for done in 0..rides % per_week {
    invariant is_ride_after(self, epoch_day(first), rides / per_week * per_week + done, date)

    spec last = epoch_day(date)
    date = @ride_after(date)
    proof rides_add_up(self, epoch_day(first), last + 1, epoch_day(date))
  }

  date
}

fn Commute.rides_on(self, date: Date) -> Bool {
  claim result == @days.has(Weekday.all[(epoch_day(date) + 3).floor_mod(7)])

  @days.has(Weekday.all[date.weekday() - 1])
}

fn days_after(date: Date, days: Int) -> Date {
  claim epoch_day(result) == epoch_day(date) + days

  date.plus_days(days) else panic("the calendar has ended")
}
