// A slow, plain course, written from SPEC.md and NOTES.md. It shares no code with the server. Days
// count from 0, which is Monday 2027-03-01.

// Something to read. `name` says which part it is, whatever its text has been corrected to.
// `notes` are those of the corrections that its text takes account of, oldest first.
pub data Reading { name: Text, text: Text, minutes: Int, notes: List<Text> = [] }
pub data Chapter { key: Text, title: Text, parts: List<Reading>, prerequisites: List<Text> = [] }

pub table Zone | label: Str           | winter_hours: Int {
  utc          | "UTC"                | 0
  honolulu     | "Pacific/Honolulu"   | -10
  new_york     | "America/New_York"   | -5
  kiritimati   | "Pacific/Kiritimati" | 14
}

// The hour there, so many hours after day 0 began in UTC. Only New York has a summer time, which in
// 2027 is from March 14 to November 7, and until 2031 comes every 52 weeks.
fn Zone.local_hour(self, hour: Int) -> Int {
  is_summer = self is :new_york and 13 * 24 + 7 <= hour % (52 * 7 * 24) < 251 * 24 + 6
  hour + @winter_hours + if is_summer { 1 } else { 0 }
}

pub fn Zone.day_at(self, hour: Int) -> Int { @local_hour(hour).floor_div(24) }

// A line of a timetable. Trains leave on the hour.
pub data Train { weekdays: List<Int>, hour: Int, minutes: Int }

// Its readings' texts are as `helpers.texts` writes them.
pub data Trip { day: Int, number: Int, hour: Int, readings: List<Reading> = [] }

pub fn Trip.texts(self) -> List<Text> { @readings.map(reading => reading.text) }
pub fn Trip.minutes(self) -> Int { @readings.sum(reading => reading.minutes) }

fn part_named(course: [Chapter], name: Str) -> Reading {
  course.flat_map(chapter => chapter.parts).first_where(part => part.name == name)
    else panic("there's no part {name}")
}

// Each part that the trip has an outdated text of. It's as it reads now, with just the notes that
// one of the trip's texts of it doesn't take account of.
pub fn Trip.corrections(self, course: [Chapter]) -> List<Reading> {
  var names = List<Text>()
  for reading in @readings { names.push_unique(reading.name) }
  names.filter_map(name => {
    now = part_named(course, name)
    notes =
      now.notes.filter(note => @readings.any(it => it.name == name and not it.notes.has(note)))
    if notes.is_empty() { none } else { Reading { ..now, notes } }
  })
}

pub data Rider {
  name: Text,
  minutes: Int,
  weekdays: List<Int> = [0, 1, 2, 3, 4, 5, 6],
  timetable: List<Train> = [],  // If there is one, it takes the place of those two.
  zone: Zone,
  start_day: Int,
  has_left: Bool = false,
  trips: List<Trip> = [],
  had: List<Text> = [],
  owed: List<Reading> = [],  // catch-ups for corrections, handed out as those are published
}

fn Rider.has_passed(self, later: [Chapter]) -> Bool {
  later.any(chapter => chapter.parts.any(part => @had.has(part.name)))
}

fn Rider.has_finished(self, course: [Chapter], key: Str) -> Bool {
  course.any(chapter => chapter.key == key and chapter.parts.all(part => @had.has(part.name)))
}

// What comes next, with its text as `helpers.texts` writes it.
fn Rider.next(self, course: [Chapter]) -> Reading? {
  if @owed.first() is some(owed) { return Reading { ..owed, text: "correction:{owed.text}" } }
  for at, chapter in course {
    if not chapter.prerequisites.all(key => @has_finished(course, key)) { continue }
    part = chapter.parts.first_where(it => not @had.has(it.name)) else continue
    label = if @has_passed(course[at + 1..]) { "catch_up:" } else { "" }
    return Reading { ..part, text: "{label}{part.text}" }
  }

  none
}

fn Rider.trains_on(self, day: Int) -> List<Train> {
  trains = if @timetable.is_empty() {
    [Train { weekdays: @weekdays, hour: 0, minutes: @minutes }] + @timetable
  } else {
    @timetable
  }

  trains.filter(train => train.weekdays.has(day.floor_mod(7))).sorted_by(train => train.hour)
}

// The day at that hour, and the number and train of the ride that's open then.
fn Rider.open_at(self, hour: Int) -> (Int, Int, Train)? {
  day = @zone.day_at(hour)
  gone = @trains_on(day).filter(train => day * 24 + train.hour <= @zone.local_hour(hour))
  (day, gone.size, try gone.last())
}

// Whether a ride that long will be open at some time today or tomorrow.
fn Rider.will_hold(self, hour: Int, minutes: Int) -> Bool {
  for later in hour..hour + 50 {
    (day, _, train) = @open_at(later) else continue
    if day <= @zone.day_at(hour) + 1 and train.minutes >= minutes { return true }
  }

  false
}

// Asks for an installment at that hour, and returns what `helpers.ride` would.
pub fn Rider.ride(edit self, course: [Chapter], hour: Int) -> Text {
  if @has_left { return "404 not_enrolled" }
  today = @zone.day_at(hour)
  if today >= @start_day
      and @open_at(hour) is some((_, number, train))
      and @trips.all(trip => (trip.day, trip.number) < (today, number)) {
    return @pack(course, hour, Trip { day: today, number, hour: train.hour }, train.minutes)
  }

  if @trips.last_where(trip => trip.day == today) is some(trip) { return trip.texts().join(" ") }
  if today < @start_day { return "409 not_started" }
  if @trains_on(today).is_empty() or @trips.any(trip => trip.day > today) {
    return "409 no_ride_today"
  }

  "409 too_early"
}

fn Rider.pack(edit self, course: [Chapter], hour: Int, empty: Trip, minutes: Int) -> Text {
  first = @next(course) else return "409 up_to_date"
  var trip = copy empty
  if @trips.last() is some(last) and trip.day - last.day >= 14 {
    room = minutes - first.minutes
    was_only_recap = last.texts().all(text => text.starts_with("recap:"))
    allowed = if room > 0 { room } else if was_only_recap { 0 } else { minutes }
    for name in @had.last_items(min(3, allowed)) {
      part = part_named(course, name)
      trip.readings.push(Reading { ..part, text: "recap:{part.text}", minutes: 1 })
    }
  }

  if trip.readings.is_empty() and first.minutes > minutes and @will_hold(hour, first.minutes) {
    return "409 saved_for_later"
  }

  loop {
    next = @next(course) else break
    if trip.minutes() > 0 and trip.minutes() + next.minutes > minutes { break }
    if @owed.is_empty() { @had.push(next.name) } else { _ = @owed.remove(0) }
    trip.readings.push(next)
  }

  @trips.push(trip)
  trip.texts().join(" ")
}

// Finds what's to come by asking every hour until nothing is left.
pub fn Rider.plan(self, course: [Chapter], hour: Int) -> List<Trip> {
  var rider = Rider { ..self, has_left: false }, later = hour
  while rider.next(course) is not none {
    trips = rider.trips.size
    while rider.trips.size == trips {
      _ = rider.ride(course, later)
      later += 1
    }
  }

  copy rider.trips[@trips.size..]
}

// The names of the parts that are still to come, and whose texts will begin with that label.
fn Rider.to_come(self, course: [Chapter], hour: Int, label: Str) -> List<Text> {
  @plan(course, hour)
    .flat_map(trip => trip.readings)
    .filter(it => it.text == "{label}{part_named(course, it.name).text}")
    .map(reading => reading.name)
}

pub fn Rider.finishing_day(self, course: [Chapter], hour: Int) -> Int {
  (@trips + @plan(course, hour)).last()?.day else panic("the course isn't empty")
}

pub data School { course: List<Chapter>, riders: List<Rider> }

pub fn School.can_insert(self, at: Int, chapter: Chapter) -> Bool {
  chapter.prerequisites.all(key => @course[..at].any(earlier => earlier.key == key))
}

fn School.order_after(self, key: Str, before: Str?) -> List<Chapter> {
  (moved, others) = (@course.filter(it => it.key == key), @course.filter(it => it.key != key))
  at = others.find_where(it => some(it.key[..]) == before) else others.size
  others[..at] + moved + others[at..]
}

// The code that a move of a published section is refused with, if it is.
pub fn School.refusal_of_move(self, key: Str, before: Str?) -> Text? {
  after = School { course: @order_after(key, before), riders: [] }
  if before == some(key) or after.course == @course { return "already_there" }
  for at, chapter in after.course {
    if not after.can_insert(at, chapter) { return "prerequisite_comes_later" }
  }

  none
}

// Each of these returns the names of those who will need a catch-up, and haven't left.
pub fn School.insert(edit self, at: Int, chapter: Chapter) -> List<Text> {
  @course.insert(at, chapter)
  @names_of(rider => rider.has_passed(@course[at + 1..]))
}

pub fn School.move(edit self, key: Str, before: Str?, hour: Int) -> List<Text> {
  was = copy @course
  @course = @order_after(key, before)
  @names_of(rider => {
    catch_ups = rider.to_come(@course, hour, "catch_up:")
    rider.to_come(was, hour, "").any(name => catch_ups.has(name))
  })
}

pub fn School.correct(
  edit self,
  at: Int,
  index: Int,
  text: Str,
  minutes: Int,
  catch_up: Int?,
  title: Str?,
  withdraws: Bool,
) -> List<Text> {
  if title is some(new) { @course[at].title = new }
  name = copy @course[at].parts[index].name
  notes = @course[at].parts[index].notes + ["now {text}"]
  @course[at].parts[index] = Reading { name, text, minutes, notes }
  for edit rider in @riders {
    if withdraws { rider.owed.retain(owed => owed.name != name) }
    if rider.had.has(name) and catch_up is some(reading) {
      rider.owed.push(Reading { name, text: "see {text}", minutes: reading, notes })
    }
  }

  @names_of(rider => catch_up is not none and rider.had.has(name))
}

fn School.names_of(self, is_affected: fn(Rider) -> Bool) -> List<Text> {
  @riders.filter(rider => not rider.has_left and is_affected(rider)).map(rider => rider.name)
}
