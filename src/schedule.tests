import ./commute { date, ride_on }
import ./timetable { timetable_of }

// The first ride from that one on, for a learner who starts on Monday 2027-03-01.
fn ride_from(day: Str, number: commute.RideNumber) -> Text {
  rides = timetable_of(["sun,tue 07:30 10", "tue 17:00 25"])
  (slot, minutes) = Schedule(rides, date("2027-03-01")).ride_from(slot_of(ride_on(day, number)))
  "{ride_in(slot).date} {ride_in(slot).number} {minutes}"
}

test ride_from {
  "1969-01-07", 1 => "2027-03-02 1 10"
  "2020-01-07", 1 => "2027-03-02 1 10"
  "2027-03-02", 1 => "2027-03-02 1 10"
  "2027-03-02", 2 => "2027-03-02 2 25"
  "2027-03-02", 3 => "2027-03-07 1 10"
  "2027-03-03", 1 => "2027-03-07 1 10"
  "2027-12-29", 4 => "2028-01-02 1 10"
}

test "a weekly rider's next ride is a week on" (day: Weekday) {
  weekly = Schedule(:daily(10, [day]), date("2027-03-01"))
  (first, _) = weekly.ride_from(0)
  expect ride_in(first) == ride_on("2027-03-0{Int(day) + 1}")
  expect weekly.ride_from(first + 1) == (first + 28, 10)
}
