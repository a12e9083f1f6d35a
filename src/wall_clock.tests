import ./commute { commute_by }
import ./schedule { first_slot }

fn moment(text: Str) -> Moment { time.parse(text) else panic("that isn't a time") }

fn shown(time_zone: Str, now: Str) -> Text {
  clock = WallClock.of(Commute { ..commute_by(["mon 07:30 10"]), time_zone }, moment(now))
  "{clock.today} {clock.time}"
}

test shown {
  "Europe/Oslo", "2027-03-28T00:59:59Z"    => "2027-03-28 01:59"
  "Europe/Oslo", "2027-03-28T01:00:00Z"    => "2027-03-28 03:00"
  "Europe/Oslo", "2027-10-31T00:30:00Z"    => "2027-10-31 02:30"
  "Europe/Oslo", "2027-10-31T01:00:00Z"    => "2027-10-31 02:59"
  "Europe/Oslo", "2027-10-31T01:30:00Z"    => "2027-10-31 02:59"
  "Europe/Oslo", "2027-10-31T02:00:00Z"    => "2027-10-31 03:00"
  "Europe/Oslo", "2027-10-31T23:30:00Z"    => "2027-11-01 00:30"
  "Asia/Kathmandu", "2027-03-01T18:15:00Z" => "2027-03-02 00:00"
}

// Oslo skips 02:00 to 03:00, Santiago the first hour of a day, and Nuuk the last.
test "the skipped rides are just those that are open at no time of their day" {
  (time_zone, day) = each(
    ("Europe/Oslo", "2027-03-28"),
    ("Europe/Oslo", "2027-10-31"),
    ("Europe/Oslo", "2087-03-30"),
    ("America/Santiago", "2027-09-05"),
    ("America/Nuuk", "2027-03-27"),
    ("Australia/Lord_Howe", "2027-10-03"),
  )

  times = each(
    ["01:45", "02:00", "02:30", "03:00"],
    ["02:15", "02:45", "03:15", "23:00"],
    ["00:00", "00:30", "01:00", "22:45"],
    ["00:00", "22:45", "23:15", "23:45"],
  )

  entries = times.map(at => "sat,sun {at} 10")
  rider = Commute { ..commute_by(entries.map(entry => entry[..])), time_zone }
  date = commute.date(day)
  var opened = Set<Int>()
  for quarter in -100..200 {
    local = latest_shown(rider.zone(), date.start_of_day() + 15m * quarter)
    clock = WallClock {
      today: local.date,
      time: ClockTime { minute: minute_of(local) },
      skipped: Set(),
    }

    if rider.open_ride(clock) is some(ride) { opened.add(slot_of(ride)) }
  }

  skipped = WallClock.of(rider, moment("2027-03-01T09:00:00Z")).skipped
  for slot in first_slot(date)..first_slot(date) + 4 {
    expect skipped.has(slot) != opened.has(slot)
  }
}
