// The routes by which a member joins a course, describes their commute and sees what's to come.
import error
import json { Json }
import time { Date }
import server/http { Request, Response, SignedIn }
import server/verbs { Verbs }
import ./access
import ./commute { Commute, StartDate }
import ./learner { Learner, Ride }
import ./member_names { name_of }
import ./outline { Minutes, Outline }
import ./packing { Kind }
import ./paging { Listing, Wanted }
import ./repeats
import ./state { Enrollment, State, database }
import ./timetable { ClockTime, Entry, RideDays, Rides, Timetable, Weekday }
import ./wall_clock { WallClock }

const max_learners_per_course = 1000
const max_courses_per_learner = 100

pub fn add_routes(edit router: http.Router<Text>) {
  router.read("GET /enrollments", list)
  router.read("GET /courses/:course/enrollment", show)
  router.write("PUT /courses/:course/enrollment", enroll)
  router.write("DELETE /courses/:course/enrollment", leave)
}

// A field that's left out stays as it was, or has its default for a new learner. `minutes` has no
// default, and can't be null. `rides` takes the place of both it and `days`.
data CommuteForm is Json {
  minutes: Minutes??,
  days: RideDays?,
  rides: Timetable?,
  time_zone: Text?,
  start_date: StartDate?,
}

fn CommuteForm.applied_to(self, current: Commute?, now: Moment) -> Commute {
  rides = @rides_in_place_of(current?.rides)
  time_zone = @time_zone else current?.time_zone else "UTC"
  if not commute.is_time_zone(time_zone) {
    fail error.with_field(error.bad_request("must be a name such as Europe/Oslo"), "time_zone")
  }

  Commute {
    rides,
    time_zone,
    start_date: @start_date else current?.start_date else commute.date_in(time_zone, now),
  }
}

fn CommuteForm.rides_in_place_of(self, current: Rides?) -> Rides {
  has_daily_field = @minutes is not none or @days is not none
  if @rides is some(entries) {
    if not has_daily_field { return :timetable(entries) }
    fail error.with_field(error.bad_request("can't be sent with minutes or days"), "rides")
  }

  if current is some(unchanged) and not has_daily_field { return unchanged }
  if current is some(:daily(minutes, days)) {
    return :daily(error.check_field("minutes", @minutes else minutes, "is needed"), @days else days)
  }

  :daily(error.check_field("minutes", @minutes else none, "is needed"), @days else copy Weekday.all)
}

fn enroll(caller: SignedIn<Text>, request: Request, course: Str, form: CommuteForm) -> Response {
  receipt = database.write(request, caller, (state, tx) => {
    access.check_admitted(state, tx.user_id, course)
    current = state.enrollments.get((tx.user_id, course))
    new_commute = form.applied_to(current?.learner.commute, tx.now)
    var learner = current?.learner else Learner(new_commute)
    learner.commute = new_commute

    name = name_of(tx.members, tx.user_id)
    state.enrollments.put((tx.user_id, course), Enrollment { name, learner })
    check_quotas(state, tx.user_id, course)
    http.empty(if current is none { 201 } else { 200 })
  })

  saved = database.state()
  enrollment = saved.enrollments.get((caller.id, course)) else panic("an enrollment has gone")
  repeats.in_place_of(receipt, view(enrollment.learner, saved.outline(course), Clock.now()))
}

fn check_quotas(state: State, member: Str, course: Str) {
  if state.enrollments.count_by(it => it.course, course) > max_learners_per_course {
    fail error.conflict("The course has no place left.", code: "too_many_learners")
  }

  if state.enrollments.count_under(member) > max_courses_per_learner {
    fail error.conflict("You have joined too many courses.", code: "too_many_enrollments")
  }
}

fn leave(caller: SignedIn<Text>, request: Request, course: Str) -> Response {
  database.write(request, caller, (state, tx) => {
    _ = access.as_learner(state, tx.user_id, course)
    state.end_enrollment(tx.user_id, course)
    http.empty(204)
  })
}

pub data PlannedItem is Json { kind: Kind, section: Text, part: Int, minutes: Int }

pub data PlannedRide is Json {
  date: Date,
  ride: Int,
  at: ClockTime,
  minutes: Int,
  items: List<PlannedItem>,
}

// It has either `minutes` and `days`, or `rides`. The others are left out, and never null.
pub data EnrollmentView {
  minutes: Int?? = none,
  days: List<Weekday>?? = none,
  rides: List<Entry>?? = none,
  time_zone: Text,
  start_date: Date,
  finishing_date: Date?,
  upcoming: List<PlannedRide>,
}

pub EnrollmentView is Json { writes_null = true }

fn view(learner: Learner, outline: Outline, now: Moment) -> EnrollmentView {
  Commute { rides, time_zone, start_date } = learner.commute
  clock = WallClock.of(learner.commute, now)
  shown = EnrollmentView {
    time_zone,
    start_date,
    finishing_date: learner.finishing_date(learner.progress.due(outline), clock),
    upcoming: learner.plan(outline, clock).map(ride => ride_view(ride, learner.commute, outline)),
  }

  match rides {
    :daily(minutes, days) => EnrollmentView {
      ..shown,
      minutes: some(some(minutes)),
      days: some(some(days)),
    }
    :timetable(entries) => EnrollmentView { ..shown, rides: some(some(entries)) }
  }
}

fn ride_view(ride: Ride, commute: Commute, outline: Outline) -> PlannedRide {
  items = ride.pieces.map(piece => PlannedItem {
    kind: piece.kind,
    section: outline.section_of(piece.part).key,
    part: piece.part.index + 1,
    minutes: piece.minutes,
  })

  at = commute.departure(ride.id)?.at else panic("a planned ride is in the timetable")
  PlannedRide {
    date: ride.id.date,
    ride: ride.id.number,
    at,
    minutes: items.sum(item => item.minutes),
    items,
  }
}

fn show(caller: SignedIn<Text>, request: Request, course: Str) -> EnrollmentView {
  now = Clock.now()
  database.read(request, state => enrollment_for(state, caller.id, course, now))
}

pub fn enrollment_for(state: State, member: Str, course: Str, now: Moment) -> EnrollmentView {
  view(access.as_learner(state, member, course).learner, state.outline(course), now)
}

pub data EnrollmentLine is Json { course: Text, title: Text, has_left: Bool }

fn list(caller: SignedIn<Text>, request: Request, wanted: Wanted) -> Listing<EnrollmentLine> {
  database.read(request, state => listing_for(state, caller.id, wanted))
}

pub fn listing_for(state: State, member: Str, wanted: Wanted) -> Listing<EnrollmentLine> {
  claim every item in result.items {
    state.enrollments.row((member, item.course))?.has_left == some(item.has_left)
  }

  own = state.enrollments.all().under(member)
  Listing(own.page(wanted.from, wanted.limit, ((_, course), enrollment) => {
    title = state.courses.get(course)?.title else panic("no course is ever removed")
    EnrollmentLine { course, title, has_left: enrollment.has_left }
  }))
}
