// A slow, plain course, written from SPEC.md and NOTES.md. It shares no code with the server. Days
// count from 0, which is Monday 2027-03-01.

// Something to read. `name` says which part it is, whatever its text has been corrected to.
pub data Reading { name: Text, text: Text, minutes: Int }
pub data Chapter { key: Text, parts: List<Reading> }

pub data Rider {
  name: Text,
  minutes: Int,
  weekdays: List<Int>,
  had: List<Text> = [],
  owed: List<Reading> = [],  // catch-ups for corrections, handed out as those are published
  last_day: Int? = none,
  last_was_only_recap: Bool = false,
}

fn Rider.has_passed(self, later: [Chapter]) -> Bool {
  later.any(chapter => chapter.parts.any(part => @had.has(part.name)))
}

// What comes next, with its text as `helpers.texts` writes it.
fn Rider.next(self, course: [Chapter]) -> Reading? {
  if @owed.first() is some(owed) { return Reading { ..owed, text: "correction:{owed.text}" } }
  for at, chapter in course {
    part = chapter.parts.first_where(it => not @had.has(it.name)) else continue
    label = if @has_passed(course[at + 1..]) { "catch_up:" } else { "" }
    return Reading { ..part, text: "{label}{part.text}" }
  }

  none
}

// Returns the day's installment, or none if there isn't one.
pub fn Rider.ride(edit self, course: [Chapter], day: Int) -> Text? {
  if not @weekdays.has(day % 7) or @last_day == day { return none }
  first = try @next(course)

  var texts = List<Text>()
  if @last_day is some(last) and day - last >= 14 {
    room = @minutes - first.minutes
    allowed = if room > 0 { room } else if @last_was_only_recap { 0 } else { @minutes }
    for name in @had.last_items(min(3, allowed)) {
      for chapter in course {
        for part in chapter.parts {
          if part.name == name { texts.push("recap:{part.text}") }
        }
      }
    }
  }

  var used = texts.size
  @last_was_only_recap = true
  loop {
    next = @next(course) else break
    if used > 0 and used + next.minutes > @minutes { break }
    if @owed.is_empty() { @had.push(next.name) } else { _ = @owed.remove(0) }
    texts.push(next.text)
    used += next.minutes
    @last_was_only_recap = false
  }

  @last_day = day
  texts.join(" ")
}

// Finds the finishing day by taking every ride until nothing is left.
pub fn Rider.finishing_day(self, course: [Chapter], today: Int) -> Int {
  var rider = copy self, day = today
  while rider.next(course) is not none {
    _ = rider.ride(course, day)
    day += 1
  }

  rider.last_day else panic("the course isn't empty")
}

pub data School { course: List<Chapter>, riders: List<Rider> }

// Each of these returns the names of those who will need a catch-up.
pub fn School.insert(edit self, at: Int, chapter: Chapter) -> List<Text> {
  @course.insert(at, chapter)
  @riders.filter(rider => rider.has_passed(@course[at + 1..])).map(rider => rider.name)
}

pub fn School.correct(
  edit self,
  at: Int,
  index: Int,
  text: Str,
  minutes: Int,
  catch_up: Int?,
) -> List<Text> {
  name = copy @course[at].parts[index].name
  @course[at].parts[index] = Reading { name, text, minutes }
  reading = catch_up else return []
  for edit rider in @riders {
    if rider.had.has(name) {
      rider.owed.push(Reading { name, text: "see {text}", minutes: reading })
    }
  }

  @riders.filter(rider => rider.had.has(name)).map(rider => rider.name)
}
