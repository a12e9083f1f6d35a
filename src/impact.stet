// What a publication would do to those who are taking the course.
import json { Json }
import time { Date }
import ./outline { Edition, Outline }
import ./packing { Piece }
import ./state { Enrollment }

// `from` is none if the course was empty.
pub data Move { learner: Text, from: Date?, to: Date? }
pub Move is Json { writes_null = true }

// Learners are given by name.
pub data Impact is Json { needs_catch_up: List<Text> = [], finishing_date_moves: List<Move> = [] }

// Adds one learner, by comparing what they have left to read in the two outlines.
pub fn Impact.add(edit self, enrollment: Enrollment, before: Outline, after: Outline, now: Moment) {
  Enrollment { name, learner, .. } = enrollment
  today = learner.commute.today(now)
  queue = learner.queue(after, today)
  if queue.any(piece => is_catch_up_for(piece, after.edition)) { @needs_catch_up.push(name) }

  from = learner.finishing_date(learner.queue(before, today), today)
  to = learner.finishing_date(queue, today)
  if from != to { @finishing_date_moves.push(Move { learner: name, from, to }) }
}

// Correcting a catch-up that a learner is still waiting for doesn't give them another.
fn is_catch_up_for(piece: Piece, edition: Edition) -> Bool {
  match piece.kind {
    :catch_up => piece.part.section == edition
    :correction => piece.edition == edition
    :new | :recap => false
  }
}
