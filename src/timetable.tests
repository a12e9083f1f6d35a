pub fn time_at(text: Str) -> ClockTime { ClockTime.read(text) else panic("that isn't a time") }

// Writes a timetable as JSON, from entries such as "mon,tue 07:30 10".
pub fn entries_json(entries: [Str]) -> Text {
  written = entries.map(entry => {
    [days, at, minutes] = entry.words().list() else panic("an entry has three words")
    json.object()
      .put("days", days.split(',').map(day => "{day}"))
      .put("at", at)
      .put("minutes", minutes.to_int())
      .finish()
  })

  "[{written.join(",")}]"
}

fn read_entries(entries: [Str]) -> Timetable? {
  Timetable.of(try json.try_decode<List<Entry>>(entries_json(entries)))
}

pub fn timetable_of(entries: [Str]) -> Rides {
  :timetable(read_entries(entries) else panic("that isn't a timetable"))
}

test "every time of day reads back" {
  for minute in 0..24 * 60 { expect time_at("{ClockTime { minute }}").minute == minute }
  expect time_at("07:30").minute == 450 and "{time_at("00:05")}" == "00:05"
}

test "a time is written in just one way" {
  text = each("24:00", "7:30", "07:3", "07:60", "+7:30", "07:30:00", "0730", " 07:30", "é:30", "")
  expect ClockTime.read(text) is none
}

fn is_accepted(entries: Str) -> Bool { read_entries(entries.split(';').list()) is not none }

test is_accepted {
  "mon 01:00 5; mon 02:00 5; mon 03:00 5; mon,tue 04:00 5; tue 01:00 5" => true
  "sun 01:00 5; sun 02:00 5; sun 03:00 5; sun 04:00 5; tue,sun 05:00 5" => false
  "mon 07:30 5; tue 07:30 9"     => true
  "mon 07:30 5; tue,mon 07:30 9" => false
  "mon,mon 07:30 5"              => false
}

fn spelled(rides: Rides, day: Weekday) -> Text {
  rides.on(day).map(ride => "{ride.at} {ride.minutes}").join(", ")
}

test "a day's rides are in order of time, however they were listed" {
  rides = timetable_of(["mon,tue 17:00 25", "mon 07:30 10", "wed,mon 12:00 5"])
  expect spelled(rides, :mon) == "07:30 10, 12:00 5, 17:00 25"
  expect spelled(rides, :tue) == "17:00 25" and spelled(rides, :thu) == ""
}

test "without a timetable there's one ride a day at 00:00, even if the day is listed twice" {
  rides: Rides = :daily(10, [:mon, :mon])
  expect spelled(rides, :mon) == "00:00 10" and spelled(rides, :tue) == ""
}
