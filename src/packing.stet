// Decides what a learner reads next, and how much of it goes in one installment.
part packing_terms, proofs/packing

import server/store
import ./outline { CorrectionCatchUp, Edition, Minutes, Outline, PartId, Section }

const max_recapped_parts = 3

// A `catch_up` is a part that an insertion or a move left behind the place that the learner had
// reached. A `correction` is a CorrectionCatchUp, for a part that was corrected after they had it.
// A `recap` is the one-minute summary of a part that they've had. Replies and stored installments
// have these names.
pub table Kind | is_first_reading: Bool {
  new          | true
  catch_up     | true
  correction   | false
  recap        | false
}

// Whether an installment opens with a recap. With `if_room`, one that would have the ride to itself
// is left out.
pub type Recap = not_due | due | if_room

// One thing to read. `edition` is the one that published its text.
pub data Piece { kind: Kind, part: PartId, edition: Edition, minutes: Minutes }

// The parts that a learner has been given, each with the edition that they're level with. That's
// the one of its text, or of the last catch-up that they've had for it.
pub type Progress { pub readonly received: Map<PartId, Edition> = Map() }
pub Progress is store.Row

pub fn Progress.new() -> Progress { Progress {} }

// Everything that the learner has yet to read, in the order that they'll get it.
pub fn Progress.queue(self, outline: Outline, minutes: Minutes, recap: Recap) -> List<Piece> {
  claim every section in outline.sections { completes(self, result, section) }
  claim follows_prerequisites(outline, self, result)
  claim keeps_parts_in_order(self, result)
  claim repeats_nothing(self, result)
  claim is_as_published(outline, result)
  claim marks_catch_ups(outline, self, result)
  claim revisits_only_the_past(self, result)
  claim is_in_order(outline, result)
  claim if recap is :not_due { is_all_thats_due(outline, self, result) }
  claim every at, piece in result {
    if piece.kind is :recap { recap is not :not_due and at < minutes }
  }

  claim if recap is :due and @received.size > 0 and result.first() is some(first) {
    first.kind is :recap
  }

  claim every catch_up in outline.catch_ups { brings(result, catch_up) == is_owed(self, catch_up) }
  claim brings_owed_catch_ups(outline, self, result)

  // It's all that's due, behind a recap.
  spec rest = @due(outline)
  claim if rest.first() is some(next) {
    recapped = min(recap_size(recap, minutes, next.minutes), @received.size)
    result.size == recapped + rest.size
      and result[recapped..] == rest
      and every piece in result[..recapped] { piece.kind is :recap and piece.minutes == 1 }
  } else {
    result.is_empty()
  }

  due = @due(outline)
  next = due.first() else return []
  opening = @recap(outline, recap_size(recap, minutes, next.minutes))
  proof keeps_order_behind(outline, self, opening, due)
  opening + due
}

// The same, without a recap.
pub fn Progress.due(self, outline: Outline) -> List<Piece> {
  claim every section in outline.sections { completes(self, result, section) }
  claim follows_prerequisites(outline, self, result)
  claim keeps_parts_in_order(self, result)
  claim repeats_nothing(self, result)
  claim is_as_published(outline, result)
  claim marks_catch_ups(outline, self, result)
  claim revisits_only_the_past(self, result)
  claim is_all_thats_due(outline, self, result)
  claim every catch_up in outline.catch_ups { brings(result, catch_up) == is_owed(self, catch_up) }
  claim brings_owed_catch_ups(outline, self, result)

  corrections = @corrections(outline)
  unread = @unread(outline)
  proof keeps_order_behind(outline, self, corrections, unread)
  proof misses_nothing_due(outline, self, corrections + unread)
  corrections + unread
}

// Whether the learner has that part from before that edition.
pub fn Progress.has_older(self, part: PartId, edition: Edition) -> Bool {
  @received.get(part) is some(had) and had < edition
}

fn Progress.corrections(self, outline: Outline) -> List<Piece> {
  claim every piece in result { piece.kind is :correction }
  claim is_in_order(outline, result)
  claim is_as_published(outline, result)
  claim every catch_up in outline.catch_ups { brings(result, catch_up) == is_owed(self, catch_up) }
  claim brings_owed_catch_ups(outline, self, result)

  outline.catch_ups.filter(it => @has_older(it.part, it.edition)).map(it => {
    Piece { kind: :correction, part: it.part, edition: it.edition, minutes: it.minutes }
  })
}

// A recap is cut short if that lets it share the ride with what comes next.
pub fn recap_size(recap: Recap, minutes: Minutes, next_minutes: Minutes) -> Size {
  claim result <= minutes
  claim if recap is :due { result >= 1 }

  room = minutes - next_minutes
  match recap {
    :due | :if_room if room > 0 => min(room, max_recapped_parts)
    :due => min(minutes, max_recapped_parts)
    :not_due | :if_room => 0
  }
}

// The summaries of the parts that the learner got last, as they read now.
pub fn Progress.recap(self, outline: Outline, size: Size) -> List<Piece> {
  claim result.size == min(size, @received.size)
  claim every piece in result { piece.kind is :recap and @received.has(piece.part) }
  claim is_as_published(outline, result)

  if size == 0 { return [] }
  @received.keys().last_items(size).map(part => {
    Piece { kind: :recap, part, edition: outline.part(part).edition, minutes: 1 }
  })
}

// These are in the course's own order, so a catch-up comes ahead of the rest, even of a section
// that the learner has begun, which may rely on it.
fn Progress.unread(self, outline: Outline) -> List<Piece> {
  claim every piece in result { piece.kind.is_first_reading }
  claim every section in outline.sections { completes(self, result, section) }
  claim follows_prerequisites(outline, self, result)
  claim keeps_parts_in_order(self, result)
  claim repeats_nothing(self, result)
  claim is_as_published(outline, result)
  claim marks_catch_ups(outline, self, result)
  claim is_in_order(outline, result)

  furthest = outline.sections.find_last_where(section => @has_begun(section)) else 0
  var pieces = List<Piece>()
  for at, section in outline.sections {
    invariant every done in outline.sections[..at] { completes(self, pieces, done) }

    kind: Kind = if at < furthest { :catch_up } else { :new }
    for index, part in section.parts {
      invariant every i in 0..index {
        @received.has(PartId { section: section.id, index: i })
          or delivers(pieces, PartId { section: section.id, index: i })
      }

      invariant every piece in pieces {
        (piece.part.section == section.id and piece.part.index < index)
          or any earlier in 0..at { outline.sections[earlier].id == piece.part.section }
      }

      invariant follows_prerequisites(outline, self, pieces)
      invariant marks_catch_ups(outline, self, pieces)
      invariant is_in_order(outline, pieces)
      invariant keeps_parts_in_order(self, pieces)
      invariant repeats_nothing(self, pieces) and is_as_published(outline, pieces)

      id = PartId { section: section.id, index }
      if not @received.has(id) {
        pieces.push(Piece { kind, part: id, edition: part.edition, minutes: part.minutes })
      }
    }
  }

  pieces
}

fn Progress.has_begun(self, section: Section) -> Bool {
  @received.has(PartId { section: section.id, index: 0 })
}

// How many pieces from the front of the queue go in an installment that has `used` minutes so far.
pub fn installment_size(queue: [Piece], minutes: Minutes, used: Size = 0) -> Size {
  claim result <= queue.size and if used == 0 { (result == 0) == queue.is_empty() }
  claim (result == 1 and used == 0)
    or result == 0
    or used + queue[..result].sum(piece => piece.minutes) <= minutes

  // Nothing is held back that would have fitted.
  claim result == queue.size or used + queue[..result + 1].sum(piece => piece.minutes) > minutes
  claim result == taken(queue, minutes, used)

  var total = used
  for at, piece in queue {
    invariant total == used + queue[..at].sum(each => each.minutes)
    invariant if total <= minutes {
      fitting(queue, minutes - used) == at + fitting(queue[at..], minutes - total)
    } else {
      fitting(queue, minutes - used) == 0 and at == if used == 0 { 1 } else { 0 }
    }

    if total > 0 and total + piece.minutes > minutes { return at }
    total += piece.minutes
  }

  queue.size
}

// Returns the learner's next installment, and counts it as received.
pub fn Progress.advance(
  edit self,
  outline: Outline,
  minutes: Minutes,
  recap: Recap,
) -> List<Piece> {
  claim result.size == 1 or result.sum(piece => piece.minutes) <= minutes
  claim follows_prerequisites(outline, old self, result)
  claim keeps_parts_in_order(old self, result)
  claim repeats_nothing(old self, result)
  claim is_as_published(outline, result)
  claim revisits_only_the_past(old self, result)
  claim records(old self, result, self)
  claim brings_owed_catch_ups(outline, old self, result)
  claim settles(outline, old self, result, self)
  claim if result.is_empty() { is_finished(outline, self) }

  // It's the front of the queue, and the rest stays due.
  spec waiting = (old self).queue(outline, minutes, recap)
  claim result == waiting[..installment_size(waiting, minutes)]
  claim is_all_thats_due(outline, self, waiting[result.size..])
  claim @received.size == old @received.size + new_parts(result)

  var pieces = @queue(outline, minutes, recap)
  spec queue = pieces
  pieces.truncate(installment_size(pieces, minutes))
  @record(pieces)
  prove settles(outline, old self, pieces, self)
  proof rest_stays_due(outline, old self, self, queue, pieces.size)
  pieces
}

pub fn Progress.record(edit self, pieces: [Piece]) {
  spec is_in_turn = repeats_nothing(old self, pieces) and revisits_only_the_past(old self, pieces)
  claim if is_in_turn { records(old self, pieces, self) }
  claim if is_in_turn { @received.size == old @received.size + new_parts(pieces) }

  // A part is level with the last piece that brought it.
  claim every at, piece in pieces {
    piece.kind is :recap or any later in at..pieces.size {
      pieces[later].kind is not :recap
        and pieces[later].part == piece.part
        and @received.get(piece.part) == some(pieces[later].edition)
    }
  }

  for at, piece in pieces {
    invariant if is_in_turn { records(old self, pieces[..at], self) }
    invariant if is_in_turn {
      @received.size == old @received.size + new_parts(pieces[..at])
    }

    if piece.kind is not :recap { @received[piece.part] = piece.edition }
  }
}
