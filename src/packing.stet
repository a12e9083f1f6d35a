// Decides what a learner reads next, and how much of it goes in one installment.
part proofs/packing

import server/store
import ./outline { CatchUp, Edition, Minutes, Outline, PartId, Section }

const max_recapped_parts = 3

// A `catch_up` is a part that was inserted behind the place that the learner had reached. A
// `correction` is the catch-up reading for a part that was corrected after they had it. A `recap`
// is the one-minute summary of a part that they've had.
pub table Kind | is_first_reading: Bool {
  new          | true
  catch_up     | true
  correction   | false
  recap        | false
}

// Whether an installment opens with a recap. With `if_room`, one that would have the ride to itself
// is left out.
pub type Recap = not_due | due | if_room

// One thing to read. `edition` is the one that published its text.
pub data Piece { kind: Kind, part: PartId, edition: Edition, minutes: Minutes }

// The parts that a learner has been given, each with the edition that they're level with. That's
// the one of its text, or of the last catch-up that they've had for it.
pub type Progress { pub readonly received: Map<PartId, Edition> = Map() }
pub Progress is store.Row

pub fn Progress.new() -> Progress { Progress {} }

// Whether these pieces deliver that part as new.
spec fn delivers(pieces: [Piece], part: PartId) -> Bool {
  any piece in pieces { piece.kind.is_first_reading and piece.part == part }
}

// Whether a learner has the whole of a section once they've read these pieces.
pub spec fn completes(progress: Progress, pieces: [Piece], section: Section) -> Bool {
  every index in 0..section.parts.size {
    part = PartId { section: section.id, index }
    progress.received.has(part) or delivers(pieces, part)
  }
}

pub spec fn follows_prerequisites(outline: Outline, progress: Progress, pieces: [Piece]) -> Bool {
  every at, piece in pieces {
    every section in outline.sections {
      every needed in outline.sections {
        if piece.kind.is_first_reading
            and section.id == piece.part.section
            and section.prerequisites.has(needed.key) {
          completes(progress, pieces[..at], needed)
        }
      }
    }
  }
}

// Whether each part that's new comes after all the earlier parts of its section.
pub spec fn keeps_parts_in_order(progress: Progress, pieces: [Piece]) -> Bool {
  every at, piece in pieces {
    every index in 0..piece.part.index {
      earlier = PartId { section: piece.part.section, index }
      not piece.kind.is_first_reading
        or progress.received.has(earlier)
        or delivers(pieces[..at], earlier)
    }
  }
}

pub spec fn repeats_nothing(progress: Progress, pieces: [Piece]) -> Bool {
  every at, piece in pieces {
    if piece.kind.is_first_reading {
      not progress.received.has(piece.part) and not delivers(pieces[..at], piece.part)
    }
  }
}

// Whether each piece is one whole thing that's published, with the reading time that it has now.
pub spec fn is_as_published(outline: Outline, pieces: [Piece]) -> Bool {
  every piece in pieces {
    match piece.kind {
      :new | :catch_up => any section in outline.sections {
        section.id == piece.part.section
          and section.parts.get(piece.part.index) is some(part)
          and part.edition == piece.edition
          and part.minutes == piece.minutes
      }
      :correction => any catch_up in outline.catch_ups {
        catch_up.part == piece.part
          and catch_up.edition == piece.edition
          and catch_up.minutes == piece.minutes
      }
      :recap => piece.minutes == 1 and any section in outline.sections {
        section.id == piece.part.section
          and section.parts.get(piece.part.index) is some(part)
          and part.edition == piece.edition
      }
    }
  }
}

// Whether each recap and each correction's catch-up is of a part that the learner has had, so that
// neither can bring them a part ahead of its turn.
pub spec fn revisits_only_the_past(progress: Progress, pieces: [Piece]) -> Bool {
  every piece in pieces {
    piece.kind.is_first_reading or progress.received.has(piece.part)
  }
}

// Whether `after` has just what `before` had and what these pieces deliver.
pub spec fn records(before: Progress, pieces: [Piece], after: Progress) -> Bool {
  (every part: PartId {
    after.received.has(part) == (before.received.has(part) or delivers(pieces, part))
  })
    and every part, edition in after.received {
      before.received.get(part) == some(edition) or any piece in pieces {
        piece.kind is not :recap and piece.part == part and piece.edition == edition
      }
    }
}

// Whether the learner had the text that a correction replaced, and hasn't had its catch-up.
pub spec fn is_owed(progress: Progress, catch_up: CatchUp) -> Bool {
  progress.received.get(catch_up.part) is some(had) and had < catch_up.edition
}

spec fn brings(pieces: [Piece], catch_up: CatchUp) -> Bool {
  any piece in pieces {
    piece.kind is :correction and piece.edition == catch_up.edition
  }
}

// Whether each catch-up among these pieces is owed, and comes after all the older ones that are.
pub spec fn brings_owed_catch_ups(outline: Outline, progress: Progress, pieces: [Piece]) -> Bool {
  every at, piece in pieces {
    if piece.kind is :correction {
      progress.received.get(piece.part) is some(had)
        and had < piece.edition
        and every catch_up in outline.catch_ups {
          brings(pieces[..at], catch_up)
            == (is_owed(progress, catch_up) and catch_up.edition < piece.edition)
        }
    }
  }
}

// Whether `after` is owed just the catch-ups that `before` was, less those among these pieces.
pub spec fn settles(outline: Outline, before: Progress, pieces: [Piece], after: Progress) -> Bool {
  every catch_up in outline.catch_ups {
    is_owed(after, catch_up) == (is_owed(before, catch_up) and not brings(pieces, catch_up))
  }
}

pub spec fn is_finished(outline: Outline, progress: Progress) -> Bool {
  (every section in outline.sections { completes(progress, [], section) })
    and every catch_up in outline.catch_ups { not is_owed(progress, catch_up) }
}

// Whether the learner has begun a section that comes after the one at that position.
pub spec fn has_passed(outline: Outline, progress: Progress, at: Int) -> Bool {
  any later, section in outline.sections {
    later > at and progress.received.has(PartId { section: section.id, index: 0 })
  }
}

// Whether just the parts that are behind the learner's place are marked as catch-ups.
pub spec fn marks_catch_ups(outline: Outline, progress: Progress, pieces: [Piece]) -> Bool {
  every piece in pieces {
    every at, section in outline.sections {
      if piece.kind.is_first_reading and piece.part.section == section.id {
        (piece.kind is :catch_up) == has_passed(outline, progress, at)
      }
    }
  }
}

// Whether one piece belongs ahead of another: a recap comes first, then corrections' catch-ups from
// the oldest, and then parts in the course's order.
spec fn goes_before(outline: Outline, one: Piece, other: Piece) -> Bool {
  match one.kind {
    :recap => true
    :correction =>
      other.kind.is_first_reading or (other.kind is :correction and one.edition < other.edition)
    :new | :catch_up => other.kind.is_first_reading and every at, section in outline.sections {
      every other_at, other_section in outline.sections {
        if section.id == one.part.section and other_section.id == other.part.section {
          at < other_at or (at == other_at and one.part.index < other.part.index)
        }
      }
    }
  }
}

pub spec fn is_in_order(outline: Outline, pieces: [Piece]) -> Bool {
  every later, piece in pieces {
    every earlier in 0..later { goes_before(outline, pieces[earlier], piece) }
  }
}

// A piece, whether or not it's marked as a catch-up.
spec fn unmarked(piece: Piece) -> Piece {
  if piece.kind is :catch_up { Piece { ..piece, kind: :new } } else { piece }
}

// Whether that's something published that the learner has yet to read.
spec fn is_due(outline: Outline, progress: Progress, piece: Piece) -> Bool {
  is_as_published(outline, [piece]) and match piece.kind {
    :new => not progress.received.has(piece.part)
    :correction => progress.received.get(piece.part) is some(had) and had < piece.edition
    :catch_up | :recap => false
  }
}

spec fn lists(pieces: [Piece], due: Piece) -> Bool {
  any piece in pieces { unmarked(piece) == due }
}

// Whether these pieces are all that the learner has yet to read, in order and with no recap.
pub spec fn is_all_thats_due(outline: Outline, progress: Progress, pieces: [Piece]) -> Bool {
  is_in_order(outline, pieces)
    and (every piece in pieces { is_due(outline, progress, unmarked(piece)) })
    and every due: Piece {
      if is_due(outline, progress, due) { lists(pieces, due) }
    }
}

// Everything that the learner has yet to read, in the order that they'll get it.
pub fn Progress.queue(self, outline: Outline, minutes: Minutes, recap: Recap) -> List<Piece> {
  claim every section in outline.sections { completes(self, result, section) }
  claim follows_prerequisites(outline, self, result)
  claim keeps_parts_in_order(self, result)
  claim repeats_nothing(self, result)
  claim is_as_published(outline, result)
  claim marks_catch_ups(outline, self, result)
  claim revisits_only_the_past(self, result)
  claim is_in_order(outline, result)
  claim if recap is :not_due { is_all_thats_due(outline, self, result) }
  claim every at, piece in result {
    if piece.kind is :recap { recap is not :not_due and at < minutes }
  }

  claim every catch_up in outline.catch_ups { brings(result, catch_up) == is_owed(self, catch_up) }
  claim brings_owed_catch_ups(outline, self, result)

  corrections = @corrections(outline)
  unread = @unread(outline)
  proof keeps_order_behind(outline, self, corrections, unread)
  due = corrections + unread
  next = due.first() else return []
  opening = @recap(outline, recap_size(recap, minutes, next.minutes))
  proof keeps_order_behind(outline, self, opening, due)
  proof misses_nothing_due(outline, self, opening + due)
  opening + due
}

// Whether the learner has that part from before that edition.
pub fn Progress.has_older(self, part: PartId, edition: Edition) -> Bool {
  @received.get(part) is some(had) and had < edition
}

fn Progress.corrections(self, outline: Outline) -> List<Piece> {
  claim every piece in result { piece.kind is :correction }
  claim is_in_order(outline, result)
  claim is_as_published(outline, result)
  claim every catch_up in outline.catch_ups { brings(result, catch_up) == is_owed(self, catch_up) }
  claim brings_owed_catch_ups(outline, self, result)

  outline.catch_ups.filter(it => @has_older(it.part, it.edition)).map(it => {
    Piece { kind: :correction, part: it.part, edition: it.edition, minutes: it.minutes }
  })
}

// A recap is cut short if that lets it share the ride with what comes next.
fn recap_size(recap: Recap, minutes: Minutes, next_minutes: Minutes) -> Size {
  claim result <= minutes
  claim if recap is :due { result >= 1 }

  room = minutes - next_minutes
  match recap {
    :due | :if_room if room > 0 => min(room, max_recapped_parts)
    :due => min(minutes, max_recapped_parts)
    :not_due | :if_room => 0
  }
}

// The summaries of the parts that the learner got last, as they read now.
fn Progress.recap(self, outline: Outline, size: Size) -> List<Piece> {
  claim result.size <= size
  claim every piece in result { piece.kind is :recap and @received.has(piece.part) }
  claim is_as_published(outline, result)

  if size == 0 { return [] }
  @received.keys().last_items(size).map(part => {
    Piece { kind: :recap, part, edition: outline.part(part).edition, minutes: 1 }
  })
}

// These are in the course's own order, so a catch-up comes ahead of the rest, even of a section
// that the learner has begun, which may rely on it.
fn Progress.unread(self, outline: Outline) -> List<Piece> {
  claim every piece in result { piece.kind.is_first_reading }
  claim every section in outline.sections { completes(self, result, section) }
  claim follows_prerequisites(outline, self, result)
  claim keeps_parts_in_order(self, result)
  claim repeats_nothing(self, result)
  claim is_as_published(outline, result)
  claim marks_catch_ups(outline, self, result)
  claim is_in_order(outline, result)

  furthest = outline.sections.find_last_where(section => @has_begun(section)) else 0
  var pieces = List<Piece>()
  for at, section in outline.sections {
    invariant every done in outline.sections[..at] { completes(self, pieces, done) }

    kind: Kind = if at < furthest { :catch_up } else { :new }
    for index, part in section.parts {
      invariant every i in 0..index {
        @received.has(PartId { section: section.id, index: i })
          or delivers(pieces, PartId { section: section.id, index: i })
      }

      invariant every piece in pieces {
        (piece.part.section == section.id and piece.part.index < index)
          or any earlier in 0..at { outline.sections[earlier].id == piece.part.section }
      }

      invariant follows_prerequisites(outline, self, pieces)
      invariant marks_catch_ups(outline, self, pieces)
      invariant is_in_order(outline, pieces)
      invariant keeps_parts_in_order(self, pieces)
      invariant repeats_nothing(self, pieces) and is_as_published(outline, pieces)

      id = PartId { section: section.id, index }
      if not @received.has(id) {
        pieces.push(Piece { kind, part: id, edition: part.edition, minutes: part.minutes })
      }
    }
  }

  pieces
}

fn Progress.has_begun(self, section: Section) -> Bool {
  @received.has(PartId { section: section.id, index: 0 })
}

// How many more rides these pieces take, if the ride that's under way has `room` minutes left.
pub spec fn rides_needed(pieces: [Piece], minutes: Int, room: Int) -> Int {
  claim result >= 0

  first = pieces.first() else return 0
  if first.minutes <= room {
    return rides_needed(pieces[1..], minutes, room - first.minutes)
  }

  1 + rides_needed(pieces[1..], minutes, minutes - first.minutes)
}

// How many pieces from the front of the queue make one installment.
pub fn installment_size(queue: [Piece], minutes: Minutes) -> Size {
  claim result <= queue.size and (result == 0) == queue.is_empty()
  claim result == 1 or queue[..result].sum(piece => piece.minutes) <= minutes

  // Nothing is held back that would have fitted.
  claim result == queue.size or queue[..result + 1].sum(piece => piece.minutes) > minutes
  claim if not queue.is_empty() {
    rides_needed(queue, minutes, 0) == 1 + rides_needed(queue[result..], minutes, 0)
  }

  var total = 0
  for at, piece in queue {
    invariant total == queue[..at].sum(each => each.minutes)
    invariant at == 0
      or rides_needed(queue, minutes, 0) == 1 + rides_needed(queue[at..], minutes, minutes - total)

    total += piece.minutes
    if total > minutes and at > 0 { return at }
  }

  queue.size
}

// Returns the learner's next installment, and counts it as received.
pub fn Progress.advance(
  edit self,
  outline: Outline,
  minutes: Minutes,
  recap: Recap,
) -> List<Piece> {
  claim result.size == 1 or result.sum(piece => piece.minutes) <= minutes
  claim follows_prerequisites(outline, old self, result)
  claim keeps_parts_in_order(old self, result)
  claim repeats_nothing(old self, result)
  claim is_as_published(outline, result)
  claim revisits_only_the_past(old self, result)
  claim records(old self, result, self)
  claim brings_owed_catch_ups(outline, old self, result)
  claim settles(outline, old self, result, self)
  claim if result.is_empty() { is_finished(outline, self) }

  // It's the front of the queue, and the rest stays due.
  spec waiting = (old self).queue(outline, minutes, recap)
  claim result == waiting[..installment_size(waiting, minutes)]
  claim is_all_thats_due(outline, self, waiting[result.size..])

  var pieces = @queue(outline, minutes, recap)
  proof misses_nothing_due(outline, self, pieces)
  spec queue = pieces
  pieces.truncate(installment_size(pieces, minutes))
  prove every piece in queue[pieces.size..] { piece.kind is not :recap }
  prove every piece in queue[pieces.size..] { is_due(outline, self, unmarked(piece)) }
  for piece in pieces {
    if piece.kind is not :recap { @received[piece.part] = piece.edition }
  }

  proof rest_stays_due(outline, old self, self, queue, pieces.size)
  pieces
}
