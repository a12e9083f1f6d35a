// What a publication would do to those who are taking the course.
import json { Json }
import time { Date }
import ./learner { Learner }
import ./outline { Edition, Outline }
import ./packing { Piece, Progress }
import ./state { Enrollment }

// `from` is none if the course was empty.
pub data Move { learner: Text, from: Date?, to: Date? }
pub Move is Json { writes_null = true }

// Learners are given by name.
pub data Impact is Json { needs_catch_up: List<Text> = [], finishing_date_moves: List<Move> = [] }

// Whether an outline's latest edition gives this learner a catch-up: it put a section that they
// lack behind their place, or it corrected a part that they've had and came with one.
pub spec fn needs_catch_up(outline: Outline, progress: Progress) -> Bool {
  (any at, section in outline.sections {
    section.id == outline.edition
      and packing.has_passed(outline, progress, at)
      and not packing.completes(progress, [], section)
  })
    or any catch_up in outline.catch_ups {
      catch_up.edition == outline.edition and packing.is_owed(progress, catch_up)
    }
}

// The finishing date that the learner would be shown, with that outline.
pub spec fn finishing_date(learner: Learner, outline: Outline, now: Moment) -> Date? {
  today = learner.commute.today(now)
  learner.finishing_date(learner.queue(outline, today), today)
}

// Adds one learner, by comparing what they have left to read in the two outlines.
pub fn Impact.add(edit self, enrollment: Enrollment, before: Outline, after: Outline, now: Moment) {
  claim @needs_catch_up
    == if needs_catch_up(after, enrollment.learner.progress) {
      old @needs_catch_up + [enrollment.name]
    } else {
      old @needs_catch_up
    }

  spec from_date = finishing_date(enrollment.learner, before, now)
  spec to_date = finishing_date(enrollment.learner, after, now)
  claim @finishing_date_moves
    == if from_date == to_date {
      old @finishing_date_moves
    } else {
      old @finishing_date_moves + [Move { learner: enrollment.name, from: from_date, to: to_date }]
    }

  Enrollment { name, learner, .. } = enrollment
  today = learner.commute.today(now)
  queue = learner.queue(after, today)
  if queue.any(piece => is_catch_up_for(piece, after.edition)) { @needs_catch_up.push(name) }

  from = learner.finishing_date(learner.queue(before, today), today)
  to = learner.finishing_date(queue, today)
  if from != to { @finishing_date_moves.push(Move { learner: name, from, to }) }
}

// Correcting a catch-up that a learner is still waiting for doesn't give them another.
fn is_catch_up_for(piece: Piece, edition: Edition) -> Bool {
  match piece.kind {
    :catch_up => piece.part.section == edition
    :correction => piece.edition == edition
    :new | :recap => false
  }
}
