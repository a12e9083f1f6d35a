// The rules that every change to the stored data has to pass, whichever route makes it. Each
// compares the State before a change with the State after it.
import ./commute { RideId }
import ./outline { Edition, PartId }
import ./packing { Piece, Progress }
import ./schedule { slot_of }
import ./state { Enrollment, State }
import ./wall_clock { WallClock }

pub fn is_by_editor(before: State, after: State, member: Str) -> Bool {
  after.courses.all_old_rows(before.courses, course => course.editor == member)
    and after.courses.all_new_values(before.courses, course => course.editor, id => id == member)
    and after.outlines.all_changes(before.outlines, (course, _, _) => edits(before, member, course))
    and after.passages.all_changes(before.passages, (key, _, _) => edits(before, member, key.0))
    and after.corrections.all_changes(
      before.corrections,
      (key, _, _) => edits(before, member, key.0),
    )
    and after.invitations.all_changes(
      before.invitations,
      (key, _, _) => edits(before, member, key.0),
    )
}

fn edits(state: State, member: Str, course: Str) -> Bool {
  state.courses.get(course) is some(found) and found.editor == member
}

pub fn is_by_writer(before: State, after: State, member: Str) -> Bool {
  after.drafts.all_changes(before.drafts, ((course, _), _, _) => {
    before.courses.get(course) is some(found)
      and (found.editor == member or found.authors.has(member))
  })
}

pub fn is_by_learner(before: State, after: State, member: Str) -> Bool {
  after.installments.all_changes(before.installments, (key, _, _) => key.0 == member)
    and after.enrollments.all_changes(before.enrollments, ((learner, course), was, now) => {
      learner == member or (edits(before, member, course) and only_ends(was, now))
    })
}

fn only_ends(was: Enrollment?, now: Enrollment?) -> Bool {
  was is some(earlier) and now == some(Enrollment { ..earlier, has_left: true })
}

// This goes by the state before, so one change can't both open a course and join it.
pub fn admits_only_the_invited(before: State, after: State) -> Bool {
  after.enrollments.all_changes(before.enrollments, ((member, course), was, now) => {
    joins = now?.has_left == some(false) and was?.has_left != some(false)
    is_closed = before.courses.get(course)?.by_invitation == some(true)
    not joins or not is_closed or before.invitations.has((course, member))
  })
}

// An installment refers to published texts, so it only keeps its contents if they stay too.
pub fn keeps_history(before: State, after: State) -> Bool {
  after.installments.all_old_rows(before.installments, _ => false)
    and after.passages.all_old_rows(before.passages, _ => false)
    and after.corrections.all_old_rows(before.corrections, _ => false)
}

// An installment is shown with its sections' keys from the outline, and a learner's record counts
// parts by their place in a section. So what's published has to keep its shape. A change of order
// has to make a new edition, so that it outdates previews, and may bring nothing else.
pub fn keeps_outlines(before: State, after: State) -> Bool {
  after.outlines.all_changes(before.outlines, (_, was, now) => {
    earlier = was else return true
    now is some(later) and (later.builds_on(earlier) or later.only_reorders(earlier))
  })
}

// A part is only delivered as new if it isn't on the learner's record, delivering it puts it there,
// and nothing takes it off.
pub fn delivers_once(before: State, after: State) -> Bool {
  is_recorded = after.installments.all_changes(
    before.installments,
    ((member, course, _), _, new) => {
      installment = new else return true
      was = before.enrollments.get((member, course)) else return false
      now = after.enrollments.get((member, course)) else return false
      installment.pieces.all(piece => {
        not piece.kind.is_first_reading or (not was.has(piece.part) and now.has(piece.part))
      })
    },
  )

  is_recorded and after.enrollments.all_changes(before.enrollments, (_, was, now) => {
    earlier = was else return true
    now is some(later) and earlier.learner.progress.received.all((part, _) => later.has(part))
  })
}

// A part or a catch-up only goes on a learner's record by being delivered. The other rules trust
// that record, so without this one a route could skip a part, and count it as a prerequisite met.
pub fn records_only_deliveries(before: State, after: State) -> Bool {
  after.enrollments.all_changes(before.enrollments, ((member, course), was, now) => {
    later = now else return true
    delivered = just_delivered(before, after, member, course, later.learner.last_ride)
    adds_only(was?.learner.progress else Progress(), delivered, later.learner.progress)
  })
}

// What this change delivers in that ride's installment.
fn just_delivered(
  before: State,
  after: State,
  member: Str,
  course: Str,
  ride: RideId?,
) -> List<Piece> {
  key = (member, course, ride else return [])
  if before.installments.has(key) { return [] }
  after.installments.get(key)?.pieces else []
}

// Whether all that's new on a record is among these pieces, apart from their recap.
fn adds_only(was: Progress, pieces: [Piece], now: Progress) -> Bool {
  claim if packing.records(was, pieces, now) or now == was { result }

  readings = pieces.filter(piece => piece.kind is not :recap)
  delivered = Set.of(readings.map(piece => (piece.part, piece.edition)))
  now.received.all((part, edition) => {
    delivered.has((part, edition)) or was.received.get(part) == some(edition)
  })
}

// Only one unbreakable thing may run over: a part, or a correction's catch-up. `may_come_next` ties
// the minutes that a piece records to those that were published.
pub fn fits_minutes(before: State, after: State) -> Bool {
  after.installments.all_changes(before.installments, ((member, course, id), _, new) => {
    installment = new else return true
    enrollment = before.enrollments.get((member, course)) else return false
    ride = enrollment.learner.commute.departure(id) else return false
    is_unbreakable = installment.pieces is [only] and only.kind is not :recap
    is_unbreakable or installment.pieces.sum(piece => piece.minutes) <= ride.minutes
  })
}

pub fn saves_long_stretches(before: State, after: State, now: Moment) -> Bool {
  after.installments.all_changes(before.installments, ((member, course, id), _, new) => {
    installment = new else return true
    learner = before.enrollments.get((member, course))?.learner else return false
    ride = learner.commute.departure(id) else return false
    minutes = installment.pieces.sum(piece => piece.minutes)
    minutes <= ride.minutes
      or learner.schedule(WallClock.of(learner.commute, now)).room_later(slot_of(id), minutes)
        is none
  })
}

// Each installment is judged by the record from before the change, so two in one change could both
// have the same part. There can't be two if each is for the learner's last ride.
pub fn delivers_one_at_a_time(before: State, after: State) -> Bool {
  after.installments.all_changes(before.installments, ((member, course, ride), _, new) => {
    new is none or after.enrollments.get((member, course))?.learner.last_ride == some(ride)
  })
}

pub spec fn delivers_what_may_come_next(before: State, after: State) -> Bool {
  every key: (Text, Text, RideId) {
    if after.installments.row(key) is some(new) and before.installments.row(key) is none {
      may_come_next(before, key.0, key.1, new.pieces)
        and settles_catch_ups(before, after, key.0, key.1, new.pieces)
    }
  }
}

// Whether that learner may be given these pieces, going by what's stored.
spec fn may_come_next(state: State, member: Text, course: Text, pieces: [Piece]) -> Bool {
  state.enrollments.row((member, course)) is some(enrollment)
    and state.outlines.row(course) is some(outline)
    and packing.follows_prerequisites(outline, enrollment.learner.progress, pieces)
    and packing.keeps_parts_in_order(enrollment.learner.progress, pieces)
    and packing.repeats_nothing(enrollment.learner.progress, pieces)
    and packing.revisits_only_the_past(enrollment.learner.progress, pieces)
    and packing.brings_owed_catch_ups(outline, enrollment.learner.progress, pieces)
    and packing.is_as_published(outline, pieces)
}

// Whether the learner stops being owed the catch-ups among these pieces, and no others.
spec fn settles_catch_ups(
  before: State,
  after: State,
  member: Text,
  course: Text,
  pieces: [Piece],
) -> Bool {
  before.enrollments.row((member, course)) is some(was)
    and after.enrollments.row((member, course)) is some(now)
    and before.outlines.row(course) is some(outline)
    and packing.settles(outline, was.learner.progress, pieces, now.learner.progress)
}
