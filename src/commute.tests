pub fn date(text: Str) -> Date { Date.parse(text) else panic("that isn't a date") }

pub fn ride_on(day: Str, number: RideNumber = 1) -> RideId { RideId { date: date(day), number } }

// A commute that starts on Monday 2027-03-01.
pub fn commute_of(minutes: Minutes, days: RideDays = copy Weekday.all) -> Commute {
  Commute { start_date: date("2027-03-01"), minutes, days, time_zone: "UTC" }
}

fn ride_from(earliest: Str) -> Text { "{commute_of(10, [:sun, :tue]).ride_from(date(earliest))}" }

test ride_from {
  "2020-01-07" => "2027-03-02"
  "2027-03-02" => "2027-03-02"
  "2027-03-03" => "2027-03-07"
  "2027-12-29" => "2028-01-02"
}

fn local_date(time_zone: Str, now: Str) -> Text {
  "{date_in(time_zone, time.parse(now) else panic("that isn't a time"))}"
}

test local_date {
  "Pacific/Auckland", "2027-03-01T11:00:00Z" => "2027-03-02"
  "America/New_York", "2027-03-02T04:30:00Z" => "2027-03-01"
  "America/New_York", "2027-07-02T04:30:00Z" => "2027-07-02"
}
