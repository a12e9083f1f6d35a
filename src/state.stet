// The stored data, and the rules that every change to it has to pass.
import time { Date }
import server/saved_state { Tx }
import server/store
import ./content { Change, Passage, Title }
import ./learner { Learner }
import ./outline { Edition, Outline, PartId }
import ./packing { Piece }

// `editor` and `authors` are members' ids.
pub data Course { title: Title, editor: Text, authors: List<Text> = [], published_bytes: Int = 0 }

// Whether that member may read and write the course's drafts.
pub fn Course.has_writer(self, member: Str) -> Bool { @editor == member or @authors.has(member) }

pub data CourseIndexes { editor: store.Index<Text> }

pub CourseIndexes is store.Indexes<Text, Course> {
  fn add_keys(edit self, _id: Text, course: Course) { @editor.add(course.editor) }
}

// `size` is the change's, kept so that a quota doesn't have to measure every draft again.
// `drafted_at` is the course's edition when the draft was last saved.
pub data Draft { change: Change, size: Size, drafted_at: Edition }

// What was published along with a part's corrected text.
pub data Correction { note: Text, catch_up: Text?, published_at: Moment }

// A course, a section's id, a part's index and the edition that published the text.
pub type TextKey = (Text, Edition, Int, Edition)

pub fn text_key(course: Str, part: PartId, edition: Edition) -> TextKey {
  (course, part.section, part.index, edition)
}

// `name` is the member's, for the editor to see.
pub data Enrollment { name: Text, learner: Learner, has_left: Bool = false }

fn Enrollment.has(self, part: PartId) -> Bool { @learner.progress.received.has(part) }

// `course` finds those who are taking a course now.
pub data EnrollmentIndexes { course: store.Index<Text> }

pub EnrollmentIndexes is store.Indexes<(Text, Text), Enrollment> {
  fn add_keys(edit self, key: (Text, Text), enrollment: Enrollment) {
    if not enrollment.has_left { @course.add(key.1) }
  }
}

// A piece names a published text, which never changes. `titles` has its section's title as it was
// on the day, by the section's id.
pub data Installment { pieces: List<Piece>, titles: Map<Edition, Text> }

pub fn Installment.first_readings(self) -> List<Piece> {
  @pieces.filter(piece => piece.kind.is_first_reading)
}

pub fn Installment.minutes(self) -> Int { @pieces.sum(piece => piece.minutes) }

pub type State {
  pub courses: store.Table<Text, Course, store.InMemory, CourseIndexes> = store.Table(),
  pub drafts: store.Table<(Text, Text), Draft> = store.Table(),  // by course and id
  pub outlines: store.Table<Text, Outline> = store.Table(),
  pub passages: store.Table<TextKey, Passage> = store.Table(),
  pub corrections: store.Table<TextKey, Correction> = store.Table(),

  // By member and course.
  pub enrollments: store.Table<(Text, Text), Enrollment, store.InMemory, EnrollmentIndexes> =
    store.Table(),

  // By member, course and the day on the learner's clock.
  pub installments: store.Table<(Text, Text, Date), Installment> = store.Table(),
}

pub State is store.Tables

pub const database = saved_state.Database<State>.new()

// A course that has published nothing has no row.
pub fn State.outline(self, course: Str) -> Outline { @outlines.get(course) else Outline() }

pub fn State.passage(self, key: TextKey) -> Passage {
  @passages.get(key) else panic("a published text has gone")
}

// The corrections to a piece's part that came after its text, oldest first.
pub fn State.corrections_to(self, course: Str, piece: Piece) -> List<Correction> {
  all = @corrections.all().under((course, piece.part.section, piece.part.index))
  all.after(text_key(course, piece.part, piece.edition)).values()
}

fn State.is_editor(self, member: Str, course: Str) -> Bool {
  @courses.get(course) is some(found) and found.editor == member
}

pub State is saved_state.Stored {
  keeps_members = true

  fn rules(before: State, after: State, edit tx: Tx) {
    // A new table won't compile until it's listed here.
    State { courses, drafts, outlines, passages, corrections, enrollments, installments } = after

    by_editor = courses.all_old_rows(before.courses, course => course.editor == tx.user_id)
      and courses.all_new_values(before.courses, course => course.editor, id => id == tx.user_id)
    tx.guard_rule("only its editor changes a course", by_editor)

    by_writer = drafts.all_changes(before.drafts, ((course, _), _, _) => {
      before.courses.get(course) is some(found) and found.has_writer(tx.user_id)
    })

    tx.guard_rule("only a course's editor and authors change its drafts", by_writer)

    editor_publishes = outlines.all_changes(
      before.outlines,
      (course, _, _) => before.is_editor(tx.user_id, course),
    )
      and passages.all_changes(
        before.passages,
        ((course, _, _, _), _, _) => before.is_editor(tx.user_id, course),
      )
      and corrections.all_changes(
        before.corrections,
        ((course, _, _, _), _, _) => before.is_editor(tx.user_id, course),
      )
    tx.guard_rule("only a course's editor publishes", editor_publishes)

    texts_stay = passages.all_old_rows(before.passages, _ => false)
      and corrections.all_old_rows(before.corrections, _ => false)
    tx.guard_rule("a published text is never changed or removed", texts_stay)

    by_learner = enrollments.all_changes(
      before.enrollments,
      ((member, _), _, _) => member == tx.user_id,
    )
      and installments.all_changes(
        before.installments,
        ((member, _, _), _, _) => member == tx.user_id,
      )
    tx.guard_rule("only its learner changes an enrollment or collects for it", by_learner)

    installments_stay = installments.all_old_rows(before.installments, _ => false)
    tx.guard_rule("a delivered installment is never changed or removed", installments_stay)

    // With the next rule, this keeps any part from being delivered twice as new.
    nothing_forgotten = enrollments.all_changes(before.enrollments, (_, was, now) => {
      earlier = was else return true
      now is some(later) and earlier.learner.progress.received.all((part, _) => later.has(part))
    })

    tx.guard_rule("what a learner has received is never forgotten", nothing_forgotten)

    first_time = installments.all_changes(before.installments, ((member, course, _), _, new) => {
      installment = new else return true
      was = before.enrollments.get((member, course)) else return false
      now = enrollments.get((member, course)) else return false
      installment.pieces.all(piece => {
        not piece.kind.is_first_reading or (not was.has(piece.part) and now.has(piece.part))
      })
    })

    tx.guard_rule("a part is new to its learner, and is recorded as received", first_time)
  }
}
