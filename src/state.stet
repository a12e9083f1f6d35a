// The stored data.
import time { Date }
import server/saved_state { Tx }
import server/store
import ./commute { RideId }
import ./content { Change, Passage }
import ./learner { Learner }
import ./outline { Edition, Outline, PartId, Title }
import ./packing { Piece }
import ./rules
import ./timetable

// `editor` and `authors` are members' ids.
pub data Course {
  title: Title,
  editor: Text,
  authors: List<Text> = [],
  published_bytes: Int = 0,
  by_invitation: Bool = false,
}

pub data CourseIndexes { editor: store.Index<Text> }

pub CourseIndexes is store.Indexes<Text, Course> {
  fn add_keys(edit self, _id: Text, course: Course) { @editor.add(course.editor) }
}

// `size` is the change's, kept so that a quota doesn't have to measure every draft again.
// `drafted_at` is the course's edition when the draft was last saved.
pub data Draft { change: Change, size: Size, drafted_at: Edition }

// What publishing it adds to its course's bytes. A move stores no text, so a full course can have
// one.
pub fn Draft.published_size(self) -> Size {
  if @change is :move(_) { 0 } else { @size }
}

// What was published along with a part's corrected text.
pub data Correction { note: Text, catch_up: Text?, published_at: Moment }

// A course, a section's id, a part's index and the edition that published the text.
pub type TextKey = (Text, Edition, Int, Edition)

pub fn text_key(course: Str, part: PartId, edition: Edition) -> TextKey {
  (course, part.section, part.index, edition)
}

// `name` is the member's, for the editor to see.
pub data Enrollment { name: Text, learner: Learner, has_left: Bool = false }

pub fn Enrollment.has(self, part: PartId) -> Bool { @learner.progress.received.has(part) }

// `course` finds those who are taking a course now.
pub data EnrollmentIndexes { course: store.Index<Text> }

pub EnrollmentIndexes is store.Indexes<(Text, Text), Enrollment> {
  fn add_keys(edit self, key: (Text, Text), enrollment: Enrollment) {
    if not enrollment.has_left { @course.add(key.1) }
  }
}

// `name` is the member's, for the editor to see.
pub data Invitation { name: Text }

// A piece names a published text, which never changes. `titles` has its section's title as it was
// on the day, by the section's id.
pub data Installment { pieces: List<Piece>, titles: Map<Edition, Text> }

// Each part that it shows, in the order that they first appear, with the edition of its oldest text
// here. That isn't always the first, since a recap may be newer than the catch-up that follows it.
pub fn Installment.oldest_texts(self) -> Map<PartId, Edition> {
  claim every part, _ in result {
    any piece in @pieces { piece.part == part }
  }

  var oldest = Map<PartId, Edition>()
  for piece in @pieces {
    oldest[piece.part] = min(piece.edition, oldest.get(piece.part) else piece.edition)
  }

  oldest
}

pub fn Installment.minutes(self) -> Int { @pieces.sum(piece => piece.minutes) }

pub type State {
  pub courses: store.Table<Text, Course, store.InMemory, CourseIndexes> = store.Table(),
  pub drafts: store.Table<(Text, Text), Draft> = store.Table(),  // by course and id
  pub outlines: store.Table<Text, Outline> = store.Table(),
  pub passages: store.Table<TextKey, Passage> = store.Table(),
  pub corrections: store.Table<TextKey, Correction> = store.Table(),

  // By course and member.
  pub invitations: store.Table<(Text, Text), Invitation> = store.Table(),

  // By member and course.
  pub enrollments: store.Table<(Text, Text), Enrollment, store.InMemory, EnrollmentIndexes> =
    store.Table(),

  // By member, course and ride.
  pub installments: store.Table<(Text, Text, RideId), Installment> = store.Table(),
}

pub State is store.Tables { installments as store.key_version(2, by: as_first_ride) }

// Installments were saved by their date, when a day had one ride.
fn as_first_ride(old: (Text, Text, Date)) -> (Text, Text, RideId)? {
  (old.0, old.1, RideId { date: old.2, number: 1 })
}

pub const database = saved_state.Database<State>.new()

// Whether one change made this state from `before`. The rules can't compare any other two.
pub spec fn State.comes_from(self, before: State) -> Bool {
  @courses.has_same_origin(before.courses)
    and @drafts.has_same_origin(before.drafts)
    and @outlines.has_same_origin(before.outlines)
    and @passages.has_same_origin(before.passages)
    and @corrections.has_same_origin(before.corrections)
    and @enrollments.has_same_origin(before.enrollments)
    and @installments.has_same_origin(before.installments)
}

// A course that has published nothing has no row.
pub fn State.outline(self, course: Str) -> Outline { @outlines.get(course) else Outline() }

pub fn State.is_taking(self, member: Str, course: Str) -> Bool {
  @enrollments.get((member, course)) is some(found) and not found.has_left
}

// The learner's progress is kept, so that nothing comes twice as new if they join again.
pub fn State.end_enrollment(edit self, member: Str, course: Str) {
  _ = @enrollments.update((member, course), enrollment => enrollment.has_left = true)
}

// The rides on that day that gave the member an installment, in order.
pub fn State.rides_taken(self, member: Str, course: Str, date: Date) -> List<RideId> {
  List
    .filled_by(timetable.max_rides_per_day, at => RideId { date, number: at + 1 })
    .filter(ride => @installments.has((member, course, ride)))
}

pub fn State.passage(self, key: TextKey) -> Passage {
  @passages.get(key) else panic("a published text has gone")
}

// The corrections to a part that came after that edition, oldest first.
pub fn State.corrections_to(
  self,
  course: Str,
  part: PartId,
  since: Edition,
) -> store.Iter<TextKey, Correction> {
  @corrections.all().under((course, part.section, part.index)).after(text_key(course, part, since))
}

pub State is saved_state.Stored {
  keeps_members = true

  fn rules(before: State, after: State, edit tx: Tx) {
    // A new table won't compile until it's listed here. Give it a rule in rules.stet.
    State {
      courses: _,
      drafts: _,
      outlines: _,
      passages: _,
      corrections: _,
      invitations: _,
      enrollments: _,
      installments: _,
    } = after

    member = tx.user_id

    by_editor = tx.keeps_rule(
      "only its editor changes a course, publishes in it or invites to it",
      rules.is_by_editor(before, after, member),
    )
    proved require by_editor

    by_writer = tx.keeps_rule(
      "only a course's editor and authors change its drafts",
      rules.is_by_writer(before, after, member),
    )
    proved require by_writer

    by_learner = tx.keeps_rule(
      "only its learner changes an enrollment or collects for it, though the editor may end it",
      rules.is_by_learner(before, after, member),
    )
    proved require by_learner

    only_invited = tx.keeps_rule(
      "nobody joins a course that's by invitation without one",
      rules.admits_only_the_invited(before, after),
    )
    proved require only_invited

    history_stays = tx.keeps_rule(
      "what's delivered or published is never changed",
      rules.keeps_history(before, after),
    )
    proved require history_stays

    outlines_stay = tx.keeps_rule(
      "a published section keeps its shape, and only a move changes its place",
      rules.keeps_outlines(before, after),
    )
    proved require outlines_stay

    only_once =
      tx.keeps_rule("no part is delivered twice as new", rules.delivers_once(before, after))
    proved require only_once

    none_skipped = tx.keeps_rule(
      "nothing counts as read unless it was delivered",
      rules.records_only_deliveries(before, after),
    )
    proved require none_skipped

    in_time =
      tx.keeps_rule("an installment fits its ride's minutes", rules.fits_minutes(before, after))
    proved require in_time

    none_too_soon = tx.keeps_rule(
      "nothing runs over that a later ride, today or tomorrow, would hold",
      rules.saves_long_stretches(before, after, tx.now),
    )
    proved require none_too_soon

    one_at_a_time = tx.keeps_rule(
      "a learner gets one installment at a time",
      rules.delivers_one_at_a_time(before, after),
    )
    proved require one_at_a_time

    // This one is too slow to check at run time, so it's only proved.
    if not tx.skips_proof {
      proved require rules.delivers_what_may_come_next(before, after)
    }
  }
}
