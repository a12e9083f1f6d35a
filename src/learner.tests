import ./commute { clock_at, commute_by, commute_of, date }
import ./outline { outline_of, section }
import ./packing { spelled }
import ./timetable { Weekday }

fn course() -> Outline {
  outline_of([section("a", [5, 5]), section("b", [10]), section("c", [4])])
}

fn Learner.read_on(edit self, day: Str) -> Text {
  spelled(course(), @collect(course(), clock_at(day)).pieces)
}

fn Learner.plan_on(self, day: Str) -> Text {
  @plan(course(), clock_at(day))
    .map(ride => "{ride.id.date} {spelled(course(), ride.pieces)}")
    .join(", ")
}

fn Learner.finishing_on(self, outline: Outline, day: Str) -> Date? {
  @finishing_date(@progress.due(outline), clock_at(day))
}

test "there's one installment for each ride, from the start date" {
  var ann = Learner(commute_of(10, [:mon, :thu]))
  expect ann.read_on("2027-02-25") fails :not_started
  expect ann.read_on("2027-03-01") == "a1 a2"
  expect ann.read_on("2027-03-01") fails :ride_is_used
  expect ann.read_on("2027-03-02") fails :no_ride_today
  expect ann.read_on("2027-03-08") == "b1"
  expect ann.read_on("2027-03-04") fails :clock_went_back
  expect ann.read_on("2027-03-11") == "c1"
  expect ann.read_on("2027-03-15") fails :up_to_date
  expect ann.finishing_on(course(), "2027-03-15") == date("2027-03-11")
}

test "each of a day's rides has its own installment, of its own length" {
  var ann = Learner(commute_by(["mon,tue 07:30 5", "mon,tue 17:00 15"]))
  expect ann.plan_on("2027-03-01 07:00") == "2027-03-01 a1, 2027-03-01 a2 b1, 2027-03-02 c1"
  expect ann.plan_on("2027-03-01 17:00") == "2027-03-01 a1 a2, 2027-03-02 b1 c1"
  expect ann.read_on("2027-03-01 07:29") fails :too_early
  expect ann.read_on("2027-03-01 07:30") == "a1"
  expect ann.read_on("2027-03-01 16:59") fails :ride_is_used
  expect ann.read_on("2027-03-01 17:00") == "a2 b1"
  expect ann.read_on("2027-03-02 17:00") == "c1"
  expect ann.read_on("2027-03-01 07:00") fails :clock_went_back
}

test "a missed ride moves the plan back" {
  var ann = Learner(commute_of(10, [:mon, :thu]))
  expect ann.plan_on("2027-01-01") == "2027-03-01 a1 a2, 2027-03-04 b1, 2027-03-08 c1"
  _ = ann.read_on("2027-03-01")
  expect ann.plan_on("2027-03-01") == "2027-03-04 b1, 2027-03-08 c1"
  expect ann.plan_on("2027-03-05") == "2027-03-08 b1, 2027-03-11 c1"

  // Her next ride is 14 days after her last, so it's planned with a recap.
  expect ann.plan_on("2027-03-12") == "2027-03-15 recap:a1 recap:a2, 2027-03-18 b1, 2027-03-22 c1"
}

fn on_return(day: Str) -> Text {
  var ann = Learner(commute_of(12))
  _ = ann.read_on("2027-03-01")
  ann.read_on(day)
}

test on_return {
  "2027-03-14" => "b1"
  "2027-03-15" => "recap:a1 recap:a2 b1"
}

test "a late first installment has no recap, and a rare visitor still gets ahead" {
  var ann = Learner(commute_of(10))
  expect ann.read_on("2027-04-01") == "a1 a2"
  expect ann.read_on("2027-05-01") == "recap:a1 recap:a2"
  expect ann.read_on("2027-06-01") == "b1"
  expect ann.read_on("2027-07-01") == "recap:a1 recap:a2 recap:b1 c1"
}

test "an empty course has no finishing date" {
  ann = Learner(commute_of(10))
  expect ann.finishing_on(Outline(), "2027-03-01") is none
}

test "the finishing date is that of the plan's last ride" (
  day: Weekday,
  more: [Weekday; 4],
  parts: u8,
  weekday: Weekday,
) {
  ann = Learner(commute_of(10, [day, more[0], more[1], more[2], more[3]]))
  today = "2027-03-0{Int(weekday) + 1}"
  outline = outline_of([section("a", List.filled_by(parts, _ => 4))])
  expect ann.finishing_on(outline, today) == ann.plan(outline, clock_at(today)).last()?.id.date
}

test "the proof of finishing dates covers a learner who takes every ride, and not one who misses one" {
  ann = Learner(commute_by(["mon,thu 07:30 5", "mon,thu 17:00 15"]))
  (early, morning) = (clock_at("2027-03-01 07:00"), clock_at("2027-03-01 08:00"))
  (evening, thursday) = (clock_at("2027-03-01 17:00"), clock_at("2027-03-04 07:30"))
  claim misses_no_ride(ann, early, morning) and misses_no_ride(ann, morning, morning)
  claim misses_no_ride(ann, morning, evening) and misses_no_ride(ann, evening, thursday)
  claim not misses_no_ride(ann, early, evening) and not misses_no_ride(ann, morning, thursday)
}
