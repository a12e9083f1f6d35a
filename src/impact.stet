// What a publication would do to those who are taking the course.
import json { Json }
import time { Date }
import ./learner { Learner }
import ./outline { Edition, Outline, PartId }
import ./packing { Kind, Piece, Progress }
import ./state { Enrollment, State }
import ./wall_clock { WallClock }

// A finishing date that would change. `from` is none if the course was empty.
pub data DateChange { learner: Text, from: Date?, to: Date? }
pub DateChange is Json { writes_null = true }

// Learners are given by name.
pub data Impact is Json {
  needs_catch_up: List<Text> = [],
  finishing_date_moves: List<DateChange> = [],
}

// Whether the change of outline gives this learner a catch-up: it put a section that they lack
// behind their place, or it corrected a part that they've had and came with one, or a part that
// would have come as new would now come as one.
pub spec fn needs_catch_up(before: Outline, after: Outline, progress: Progress) -> Bool {
  (any at, section in after.sections {
    section.id == after.edition
      and packing.has_passed(after, progress, at)
      and not packing.completes(progress, [], section)
  })
    or (any catch_up in after.catch_ups {
      catch_up.edition == after.edition and packing.is_owed(progress, catch_up)
    })
    or any part: PartId {
      lacks(before, progress, part, is_behind: false)
        and lacks(after, progress, part, is_behind: true)
    }
}

// Whether the learner has yet to get that part, and it's behind their place or else ahead of it.
spec fn lacks(outline: Outline, progress: Progress, part: PartId, is_behind: Bool) -> Bool {
  not progress.received.has(part) and any at, section in outline.sections {
    section.id == part.section
      and 0 <= part.index < section.parts.size
      and packing.has_passed(outline, progress, at) == is_behind
  }
}

// The finishing date that the learner would be shown, with that outline.
pub spec fn finishing_date(learner: Learner, outline: Outline, now: Moment) -> Date? {
  learner.finishing_date(learner.progress.due(outline), WallClock.of(learner.commute, now))
}

// How that learner's finishing date differs between the two outlines, if it does.
spec fn date_change_of(
  enrollment: Enrollment,
  before: Outline,
  after: Outline,
  now: Moment,
) -> DateChange? {
  from = finishing_date(enrollment.learner, before, now)
  to = finishing_date(enrollment.learner, after, now)
  if from == to { none } else { DateChange { learner: enrollment.name, from, to } }
}

pub spec fn taking(state: State, member: Text, course: Str) -> Enrollment? {
  if state.enrollments.row((member, course)) is some(found) and not found.has_left {
    found
  } else {
    none
  }
}

// Whether this lists whatever the change of outline does to that learner.
spec fn Impact.covers(self, it: Enrollment, before: Outline, after: Outline, now: Moment) -> Bool {
  (if needs_catch_up(before, after, it.learner.progress) { @needs_catch_up.has(it.name) })
    and (if date_change_of(it, before, after, now) is some(change) {
      @finishing_date_moves.has(change)
    })
}

// Whether all that this lists would really happen to someone who's taking the course.
spec fn Impact.invents_nothing(
  self,
  state: State,
  course: Str,
  after: Outline,
  now: Moment,
) -> Bool {
  catch_ups_are_real = every name in @needs_catch_up {
    any member: Text {
      taking(state, member, course) is some(it)
        and it.name == name
        and needs_catch_up(state.outline(course), after, it.learner.progress)
    }
  }

  catch_ups_are_real and every change in @finishing_date_moves {
    any member: Text {
      taking(state, member, course) is some(it)
        and date_change_of(it, state.outline(course), after, now) == some(change)
    }
  }
}

// What it would do to give the course that outline.
pub fn Impact.of(state: State, course: Str, after: Outline, now: Moment) -> Impact {
  claim every member: Text {
    if taking(state, member, course) is some(it) {
      result.covers(it, state.outline(course), after, now)
    }
  }

  claim result.invents_nothing(state, course, after, now)

  before = state.outline(course)
  var impact = Impact {}
  for row in state.enrollments.all_with_key(it => it.course, course) {
    invariant every key: (Text, Text) {
      if _rest.rows_left().get(key) is some(it) {
        key.1 == course and taking(state, key.0, course) is some(same) and identical(it, same)
      }
    }

    invariant every member: Text {
      if taking(state, member, course) is some(it) {
        _rest.rows_left().has((member, course)) or impact.covers(it, before, after, now)
      }
    }

    invariant impact.invents_nothing(state, course, after, now)

    prove taking(state, row.key().0, course) is some(it) and identical(it, row.value())
    impact.add(row.value(), before, after, now)
  }

  impact
}

// Adds one learner, by comparing what they have left to read in the two outlines.
fn Impact.add(edit self, enrollment: Enrollment, before: Outline, after: Outline, now: Moment) {
  claim @needs_catch_up
    == if needs_catch_up(before, after, enrollment.learner.progress) {
      old @needs_catch_up + [enrollment.name]
    } else {
      old @needs_catch_up
    }

  claim @finishing_date_moves == match date_change_of(enrollment, before, after, now) {
    some(change) => old @finishing_date_moves + [change]
    none => old @finishing_date_moves
  }

  Enrollment { name, learner, .. } = enrollment
  clock = WallClock.of(learner.commute, now)
  was_due = learner.progress.due(before)
  due = learner.progress.due(after)
  proof lists_what_it_lacks(before, learner.progress, was_due)
  proof lists_what_it_lacks(after, learner.progress, due)
  if due.any(piece => is_catch_up_for(piece, after.edition)) or falls_behind(was_due, due) {
    @needs_catch_up.push(name)
  }

  from = learner.finishing_date(was_due, clock)
  to = learner.finishing_date(due, clock)
  if from != to {
    @finishing_date_moves.push(DateChange { learner: name, from, to })
  }
}

// Correcting a catch-up that a learner is still waiting for doesn't give them another.
fn is_catch_up_for(piece: Piece, edition: Edition) -> Bool {
  match piece.kind {
    :catch_up => piece.part.section == edition
    :correction => piece.edition == edition
    :new | :recap => false
  }
}

// Whether a part that was due as new is now due as a catch-up.
fn falls_behind(was_due: [Piece], due: [Piece]) -> Bool {
  claim result == any part: PartId { has_as(was_due, part, :new) and has_as(due, part, :catch_up) }

  behind = Set.of(due.filter(piece => piece.kind is :catch_up).map(piece => piece.part))
  was_due.any(piece => piece.kind is :new and behind.has(piece.part))
}

spec fn has_as(pieces: [Piece], part: PartId, kind: Kind) -> Bool {
  any piece in pieces { piece.part == part and piece.kind == kind }
}

// What's due has each part that the learner lacks, as a catch-up just if it's behind their place.
proof fn lists_what_it_lacks(outline: Outline, progress: Progress, due: [Piece]) {
  require every section in outline.sections { packing.completes(progress, due, section) }
  require packing.is_as_published(outline, due), packing.repeats_nothing(progress, due)
  require packing.marks_catch_ups(outline, progress, due)
  claim every part: PartId {
    has_as(due, part, :new) == lacks(outline, progress, part, is_behind: false)
  }

  claim every part: PartId {
    has_as(due, part, :catch_up) == lacks(outline, progress, part, is_behind: true)
  }
}
