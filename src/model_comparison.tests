// The server and the plain model in model.tests go through the same drawn histories, and have to
// agree on every preview, plan and installment.
import json
import time
import server/scenarios { Reply, TestClient, kill, start, wait }
import ./helpers {
  attached, confirm, correction, log_in, move, new_course, new_draft, publish, refusal, section,
  sign_up, texts, try_to_publish, with_server,
}
import ./model { Chapter, Reading, Rider, School, Train, Zone }

with scenarios

// A class that's run on the server and on the model side by side.
type Class {
  course: Text,
  editor: TestClient,
  learners: List<TestClient> = [],
  model: School,
  hour: Int = 9,  // since the model's day 0 began
  publications: Int = 0,
  delivered: List<(Int, Text, Text)> = [],  // each installment's learner, path and items
}

type Short = Int where 1 <= it <= 8
type DaysAhead = Int where -3 <= it <= 20
type Who = first | second

table Gap       | hours: Int {
  no_time       | 0
  one_hour      | 1
  seven_hours   | 7
  overnight     | 24
  few_days      | 3 * 24 + 11
  thirteen_days | 13 * 24
  two_weeks     | 14 * 24
}

// What a learner sends besides their minutes. A set of weekdays has a bit for each.
type WeekdaySet = Int where 1 <= it <= 127
type Hour = Int where 0 <= it <= 23
type HoursApart = Int where 1 <= it <= 7
type LineCount = Int where 1 <= it <= 4

// A timetable of the first `count` lines, which leave so many hours apart and go round past
// midnight.
data Trains {
  first: Hour,
  apart: HoursApart,
  count: LineCount,
  days: [WeekdaySet; 4],
  minutes: [Short; 4],
}

data Settings { days: WeekdaySet? = none, zone: Zone? = none, start: DaysAhead? = none }

// `needs` picks prerequisites from the whole course, so some insertions and moves are refused.
// Someone who has left joins again by `set_commute`.
type Action =
  | insert(place: u8, first: Short, second: Short?, third: Short?, needs: (u8?, u8?))
  | correct(place: u8, part: u8, minutes: Short, catch_up: Short?, renames: Bool, withdraws: Bool?)
  | move(place: u8, ahead_of: u8)
  | set_commute(who: Who, minutes: Short?, settings: Settings)
  | set_timetable(who: Who, trains: Trains, settings: Settings)
  | leave(who: Who, by_editor: Bool)
  | nothing

// After each action, time passes and either learner may ask for an installment.
data Step { action: Action, gap: Gap, first_rides: Bool, second_rides: Bool }
type Steps = List<Step> where it.size <= 24

fn date_of(day_number: Int) -> Text {
  "{time.Date.parse("2027-03-01")?.plus_days(day_number) else panic("that's a date")}"
}

// Checks the draft's preview against what it did to the model, and publishes it.
fn Class.publish(edit self, draft: Str, before: School, catching_up: List<Text>) {
  path = new_draft(@editor, @course, draft)
  preview = @editor.get("{path}/preview")
  expect preview.json_at("needs_catch_up") == json.encode(catching_up)

  var moves = List<Text>()
  for at, rider in @model.riders {
    from = date_of(before.riders[at].finishing_day(before.course, @hour))
    to = date_of(rider.finishing_day(@model.course, @hour))
    if from != to and not rider.has_left {
      moves.push(json.object().put("learner", rider.name).put("from", from).put("to", to).finish())
    }
  }

  expect preview.json_at("finishing_date_moves") == "[{moves.join(",")}]"
  expect confirm(@editor, path, preview).status() == 200
  @publications += 1

  shown = @editor.get(@course)
  expect List.filled_by(shown.int_at("sections.size"), at => shown.text_at("sections.{at}.key"))
    == @model.course.map(chapter => chapter.key)
}

fn Class.ride(edit self, who: Int) {
  reply = @learners[who].post("{@course}/installments", "")
  edit rider = @model.riders[who]
  (today, earlier_trips) = (rider.zone.day_at(@hour), rider.trips.size)
  expect (if reply.status() < 400 { texts(reply) } else { refusal(reply) })
    == rider.ride(@model.course, @hour)
  expect (reply.status() == 201) == (rider.trips.size > earlier_trips)
  if reply.status() < 400 {
    number = rider.trips.last_where(trip => trip.day == today)?.number else panic("it was shown")
    @delivered.push(
      (who, "{@course}/installments/{date_of(today)}/{number}", reply.json_at("items"))
    )
  }
}

fn weekdays_in(bits: WeekdaySet) -> List<Int> {
  List.filled_by(7, at => Int(at)).filter(at => ((bits >> at) & 1) == 1)
}

fn day_names(weekdays: [Int]) -> List<Text> {
  names = ["mon", "tue", "wed", "thu", "fri", "sat", "sun"]
  weekdays.map(at => "{names[at]}")
}

data SentRide is json.Json { days: List<Text>, at: Text, minutes: Int }

// Gives the model's learner that commute, and sends it to the server. Returns the status.
fn Class.set_commute(
  edit self,
  who: Int,
  minutes: Short?,
  settings: Settings,
  trains: Trains? = none,
) -> Int {
  edit rider = @model.riders[who]
  var form = json.object()
  rider.has_left = false
  if minutes is some(length) {
    if not rider.timetable.is_empty() { rider.weekdays = weekdays_in(127) }
    rider.timetable = []
    rider.minutes = length
    form = form.put("minutes", length)
  }

  if settings.days is some(bits) {
    rider.weekdays = weekdays_in(bits)
    form = form.put("days", day_names(rider.weekdays))
  }

  if trains is some(drawn) {
    rider.timetable = List.filled_by(drawn.count, at => Train {
      weekdays: weekdays_in(drawn.days[at]),
      hour: (drawn.first + drawn.apart * at) % 24,
      minutes: drawn.minutes[at],
    })

    form = form.put("rides", rider.timetable.map(train => SentRide {
      days: day_names(train.weekdays),
      at: "{train.hour.zero_pad(2)}:00",
      minutes: train.minutes,
    }))
  }

  if settings.zone is some(zone) {
    rider.zone = zone
    form = form.put("time_zone", zone.label)
  }

  if settings.start is some(ahead) {
    rider.start_day = rider.zone.day_at(@hour) + ahead
    form = form.put("start_date", date_of(rider.start_day))
  }

  @learners[who].put("{@course}/enrollment", form.finish()).status()
}

fn Class.join(edit self, name: Str, minutes: Short, settings: Settings) {
  start_day = (settings.zone else Zone.utc).day_at(@hour)
  @learners.push(sign_up(name))
  @model.riders.push(Rider { name, minutes, zone: :utc, start_day })
  expect @set_commute(@learners.size - 1, minutes, settings) == 201
}

fn Class.act(edit self, action: Action) {
  before = copy @model
  key = "s{@publications}-"
  match action {
    :insert(place, first, second, third, (one, another)) => {
      at = Int(place) % (before.course.size + 1)
      minutes = [some(first), second, third].filter_map(length => length.map(it => Int(it)))
      prerequisites = [one, another].filter_map(pick => {
        pick.map(it => before.course[Int(it) % before.course.size].key)
      })

      new = Chapter { ..chapter(key, minutes), prerequisites }
      draft = section(key, minutes, prerequisites, before.course.get(at)?.key)
      if before.can_insert(at, new) {
        catching_up = @model.insert(at, new)
        @publish(draft, before, catching_up)
      } else {
        expect refusal(try_to_publish(@editor, @course, draft)) == "409 prerequisite_comes_later"
      }
    }
    :correct(place, part, minutes, catch_up, renames, withdraws) => {
      at = Int(place) % before.course.size
      index = Int(part) % before.course[at].parts.size
      reading = catch_up.map(length => Int(length))
      title: Text? = if renames { "Title {key}" } else { none }
      catching_up = @model.correct(at, index, key, minutes, reading, title, withdraws == true)
      draft = correction(
        before.course[at].key,
        part: index + 1,
        text: key,
        minutes: minutes,
        catch_up: reading,
        title: title,
        withdraws: withdraws,
      )
      @publish(draft, before, catching_up)
    }
    :move(place, ahead_of) => {
      moved = before.course[Int(place) % before.course.size].key
      next = before.course.get(Int(ahead_of) % (before.course.size + 1))?.key
      if before.refusal_of_move(moved, next) is some(code) {
        expect refusal(try_to_publish(@editor, @course, move(moved, next))) == "409 {code}"
      } else {
        catching_up = @model.move(moved, next, @hour)
        @publish(move(moved, next), before, catching_up)
      }
    }
    :set_commute(who, minutes, settings) => {
      has_timetable = not before.riders[Int(who)].timetable.is_empty()
      if has_timetable and minutes is none and settings.days is not none {
        expect @learners[Int(who)].put("{@course}/enrollment", `{"days":["mon"]}`).status() == 400
      } else {
        expect @set_commute(Int(who), minutes, settings) == 200
      }
    }
    :set_timetable(who, trains, settings) =>
      expect @set_commute(Int(who), none, Settings { ..settings, days: none }, trains) == 200
    :leave(who, by_editor) => {
      reply = if by_editor {
        @editor.delete("{@course}/learners/{before.riders[Int(who)].name}")
      } else {
        @learners[Int(who)].delete("{@course}/enrollment")
      }

      expect reply.status() == if before.riders[Int(who)].has_left { 404 } else { 204 }
      @model.riders[Int(who)].has_left = true
    }
    :nothing => {}
  }
}

fn Class.travel(edit self, gap: Gap) {
  if gap is :no_time { return }
  wait(1h * gap.hours)
  @hour += gap.hours

  // A session only lasts 30 days.
  @editor = log_in("eve")
  @learners = @model.riders.map(rider => log_in(rider.name))
}

fn Class.check_plans(self) {
  for who, rider in @model.riders {
    shown = @learners[who].get("{@course}/enrollment")
    expect shown.status() == if rider.has_left { 404 } else { 200 }
    if rider.has_left { continue }

    expect shown.text_at("finishing_date") == date_of(rider.finishing_day(@model.course, @hour))
    upcoming = List.filled_by(
      shown.int_at("upcoming.size"),
      at => (
        shown.text_at("upcoming.{at}.date"),
        shown.int_at("upcoming.{at}.ride"),
        shown.text_at("upcoming.{at}.at"),
        shown.int_at("upcoming.{at}.minutes"),
        shown.int_at("upcoming.{at}.items.size"),
      ),
    )

    expect upcoming == rider.plan(@model.course, @hour).map(
      it => (
        date_of(it.day),
        it.number,
        "{it.hour.zero_pad(2)}:00",
        it.minutes(),
        Int(it.readings.size),
      )
    )
  }
}

// An attached correction has all the words that a learner who got the part today would read.
fn Class.check_attached(self, installment: Reply, expected: [Reading]) {
  expect attached(installment)
    == expected.map(part => "{part.name} reads {part.text}: {part.notes.join(", ")}")
  for at in 0..expected.size {
    key = installment.text_at("corrections.{at}.section")
    now = @model.course.first_where(it => it.key == key) else panic("there's no section {key}")
    expect installment.text_at("corrections.{at}.title") == now.title
  }
}

// Each installment is as it was delivered, and has just the notes that are newer than its texts.
fn Class.check_history(self) {
  for (who, path, items) in @delivered { expect @learners[who].get(path).json_at("items") == items }

  for who, rider in @model.riders {
    listed = @learners[who].get("{@course}/installments")
    expect listed.int_at("items.size") == rider.trips.size
    for at, trip in rider.trips {
      expected = trip.corrections(@model.course)
      path = "{@course}/installments/{date_of(trip.day)}"
      @check_attached(@learners[who].get("{path}/{trip.number}"), expected)
      expect rider.trips.first_where(it => it.day == trip.day)?.number
        == @learners[who].get(path).int_at("ride")
      expect listed.int_at("items.{at}.ride") == trip.number
      expect listed.int_at("items.{at}.corrections") == expected.sum(part => part.notes.size)
    }
  }
}

fn chapter(key: Str, minutes: [Int]) -> Chapter {
  parts = List.filled_by(minutes.size, at => Reading {
    name: "{key}{at + 1}",
    text: "{key}{at + 1}",
    minutes: minutes[at],
  })

  Chapter { key, title: "On {key}", parts }
}

// Ann has the default commute, and Bo joins with the one that's given.
fn compare_with_model(bo: Settings, steps: [Step]) {
  with_server(() => {
    editor = sign_up("eve")
    course = new_course(editor)
    for key in ["a", "b", "c"] { publish(editor, course, section(key, [2, 3])) }
    chapters = [chapter("a", [2, 3]), chapter("b", [2, 3]), chapter("c", [2, 3])]
    var class = Class { course, editor, model: School { course: copy chapters[..], riders: [] } }
    class.join("ann", 7, Settings {})
    class.join("bo", 4, bo)

    for who in 0..2 { class.ride(who) }
    for step in steps {
      class.act(step.action)
      class.check_plans()
      class.travel(step.gap)
      if step.first_rides { class.ride(0) }
      if step.second_rides { class.ride(1) }
    }

    kill()
    start([])
    class.travel(:two_weeks)
    for who in 0..2 { class.ride(who) }
    class.check_plans()
    class.check_history()
  })
}

test "the server agrees with a plain model" (bo: Settings, steps: Steps) {
  set_time_limit(5m)
  compare_with_model(bo, steps)
}

// Other histories seldom correct one part twice, so these correct only the last two.
data Revision { is_last_part: Bool, catch_up: Short?, withdraws: Bool?, gap: Gap, rides: Bool }
type Revisions = List<Revision> where 3 <= it.size <= 12

test "it also agrees when the same parts are corrected again and again" (revisions: Revisions) {
  set_time_limit(5m)
  rest_of_course = Step { action: :nothing, gap: :overnight, first_rides: true, second_rides: true }
  steps = revisions.map(it => Step {
    action: :correct(2, if it.is_last_part { 1 } else { 0 }, 2, it.catch_up, false, it.withdraws),
    gap: it.gap,
    first_rides: it.rides,
    second_rides: true,
  })

  compare_with_model(Settings {}, List.filled(2, rest_of_course) + steps)
}

// Other histories have few moves, and their learners soon finish. Here the course is longer, its
// last three sections have prerequisites, and every step moves one.
data Shuffle { place: u8, ahead_of: u8, gap: Gap, rides: Bool }
type Shuffles = List<Shuffle> where 3 <= it.size <= 12

test "it also agrees when sections are moved again and again" (
  needs: [u8; 3],
  lengths: [Short; 3],
  shuffles: Shuffles,
) {
  set_time_limit(5m)
  insertions = List.filled_by(3, at => Step {
    action: :insert(u8(3 + at), lengths[at], 4, 5, (needs[at], none)),
    gap: :no_time,
    first_rides: false,
    second_rides: false,
  })

  moves = shuffles.map(it => Step {
    action: :move(it.place, it.ahead_of),
    gap: it.gap,
    first_rides: it.rides,
    second_rides: true,
  })

  compare_with_model(Settings {}, insertions + moves)
}

// Other histories seldom keep a timetable for long. Here Bo rides every day, so that stretches
// often wait, and both are in New York, whose summer time begins two weeks in.
test "it also agrees when both learners have timetables" (
  anns: Trains,
  bos: Trains,
  lengths: [Short; 6],
  steps: Steps,
) {
  set_time_limit(5m)
  every_day = Trains { ..bos, days: [127; 4] }
  in_new_york = Settings { zone: :new_york }
  opening: List<Action> = [
    :set_timetable(:first, anns, in_new_york),
    :set_timetable(:second, every_day, in_new_york),
    :insert(3, lengths[0], lengths[1], lengths[2], (none, none)),
    :insert(1, lengths[3], lengths[4], lengths[5], (none, none)),
  ]

  first_steps =
    opening.map(action => Step { action, gap: :seven_hours, first_rides: true, second_rides: true })
  rest = steps.map(step => if step.action is :set_commute(..) {
    Step { ..step, action: :nothing }
  } else {
    step
  })

  compare_with_model(Settings {}, first_steps + rest)
}
