import ./timetable { time_at, timetable_of }

pub fn date(text: Str) -> Date { Date.parse(text) else panic("that isn't a date") }

pub fn ride_on(day: Str, number: RideNumber = 1) -> RideId { RideId { date: date(day), number } }

// The clock at a time such as "2027-03-01 07:30". A date alone means noon.
pub fn clock_at(text: Str) -> WallClock {
  (day, time) = text.cut(' ')
  WallClock { today: date(day), time: time_at(time else "12:00"), skipped: Set() }
}

// These commutes start on Monday 2027-03-01.
pub fn commute_of(minutes: Minutes, days: RideDays = copy Weekday.all) -> Commute {
  Commute { start_date: date("2027-03-01"), rides: :daily(minutes, days), time_zone: "UTC" }
}

pub fn commute_by(entries: [Str]) -> Commute {
  Commute { ..commute_of(1), rides: timetable_of(entries) }
}

fn open_ride(now: Str) -> Int {
  commute_by(["mon 17:00 25", "mon 07:30 10"]).open_ride(clock_at(now))?.number else 0
}

test open_ride {
  "2027-03-01 07:29" => 0
  "2027-03-01 07:30" => 1
  "2027-03-01 16:59" => 1
  "2027-03-01 17:00" => 2
  "2027-03-01 23:59" => 2
  "2027-03-02 18:00" => 0
}

fn local_date(time_zone: Str, now: Str) -> Text {
  "{date_in(time_zone, time.parse(now) else panic("that isn't a time"))}"
}

test local_date {
  "Pacific/Auckland", "2027-03-01T11:00:00Z" => "2027-03-02"
  "America/New_York", "2027-03-02T04:30:00Z" => "2027-03-01"
  "America/New_York", "2027-07-02T04:30:00Z" => "2027-07-02"
}
