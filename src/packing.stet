// Decides what a learner reads next, and how much of it goes in one installment.
import server/store
import ./outline { Edition, Minutes, Outline, Section }

// `section` is a Section's id, and `index` counts its parts from 0.
pub data PartId { section: Edition, index: Int }

// A `catch_up` is a part that was inserted behind the place that the learner had reached.
pub type Kind = new | catch_up

// One thing to read. `edition` is the one that published its text.
pub data Piece { kind: Kind, part: PartId, edition: Edition, minutes: Minutes }

// The parts that a learner has been given, each with the edition of its text.
pub type Progress { pub readonly received: Map<PartId, Edition> = Map() }
pub Progress is store.Row

pub fn Progress.new() -> Progress { Progress {} }

// Whether these pieces deliver that part.
spec fn delivers(pieces: [Piece], part: PartId) -> Bool {
  any piece in pieces { piece.part == part }
}

// Whether a learner has the whole of a section once they've read these pieces.
spec fn completes(progress: Progress, pieces: [Piece], section: Section) -> Bool {
  every index in 0..section.parts.size {
    part = PartId { section: section.id, index }
    progress.received.has(part) or delivers(pieces, part)
  }
}

pub spec fn follows_prerequisites(outline: Outline, progress: Progress, pieces: [Piece]) -> Bool {
  every at, piece in pieces {
    every section in outline.sections {
      every needed in outline.sections {
        if section.id == piece.part.section and section.prerequisites.has(needed.key) {
          completes(progress, pieces[..at], needed)
        }
      }
    }
  }
}

pub spec fn repeats_nothing(progress: Progress, pieces: [Piece]) -> Bool {
  every at, piece in pieces {
    not progress.received.has(piece.part) and not delivers(pieces[..at], piece.part)
  }
}

// Whether each piece is a whole part, with the text and the reading time that it has now.
pub spec fn is_as_published(outline: Outline, pieces: [Piece]) -> Bool {
  every piece in pieces {
    any section in outline.sections {
      section.id == piece.part.section
        and section.parts.get(piece.part.index) is some(part)
        and part.edition == piece.edition
        and part.minutes == piece.minutes
    }
  }
}

// Everything that the learner has yet to read, in the order that they'll get it. That's the
// course's own order, so a catch-up comes ahead of the rest, even of a section that they've begun.
pub fn Progress.queue(self, outline: Outline) -> List<Piece> {
  claim every section in outline.sections { completes(self, result, section) }
  claim follows_prerequisites(outline, self, result)
  claim repeats_nothing(self, result)
  claim is_as_published(outline, result)

  furthest = outline.sections.find_last_where(section => @has_begun(section)) else 0
  var pieces = List<Piece>()
  for at, section in outline.sections {
    invariant every done in outline.sections[..at] { completes(self, pieces, done) }
    invariant every piece in pieces {
      any earlier in 0..at { outline.sections[earlier].id == piece.part.section }
    }

    invariant follows_prerequisites(outline, self, pieces)
    invariant repeats_nothing(self, pieces) and is_as_published(outline, pieces)

    kind: Kind = if at < furthest { :catch_up } else { :new }
    for index, part in section.parts {
      invariant every done in outline.sections[..at] { completes(self, pieces, done) }
      invariant every i in 0..index {
        @received.has(PartId { section: section.id, index: i })
          or delivers(pieces, PartId { section: section.id, index: i })
      }

      invariant every piece in pieces {
        (piece.part.section == section.id and piece.part.index < index)
          or any earlier in 0..at { outline.sections[earlier].id == piece.part.section }
      }

      invariant follows_prerequisites(outline, self, pieces)
      invariant repeats_nothing(self, pieces) and is_as_published(outline, pieces)

      id = PartId { section: section.id, index }
      if not @received.has(id) {
        pieces.push(Piece { kind, part: id, edition: part.edition, minutes: part.minutes })
      }
    }
  }

  pieces
}

fn Progress.has_begun(self, section: Section) -> Bool {
  @received.has(PartId { section: section.id, index: 0 })
}

// How many pieces from the front of the queue make one installment.
pub fn installment_size(queue: [Piece], minutes: Minutes) -> Size {
  claim result <= queue.size and (result == 0) == queue.is_empty()
  claim result == 1 or queue[..result].sum(piece => piece.minutes) <= minutes

  // Nothing is held back that would have fitted.
  claim result == queue.size or queue[..result + 1].sum(piece => piece.minutes) > minutes

  var total = 0
  for at, piece in queue {
    invariant total == queue[..at].sum(each => each.minutes)
    invariant at <= 1 or total <= minutes

    total += piece.minutes
    if total > minutes and at > 0 { return at }
  }

  queue.size
}

// Returns the learner's next installment, and counts it as received.
pub fn Progress.advance(edit self, outline: Outline, minutes: Minutes) -> List<Piece> {
  claim result.size == 1 or result.sum(piece => piece.minutes) <= minutes
  claim follows_prerequisites(outline, old self, result)
  claim repeats_nothing(old self, result)
  claim is_as_published(outline, result)
  claim every part: PartId {
    @received.has(part) == ((old @received).has(part) or delivers(result, part))
  }

  claim if result.is_empty() {
    every section in outline.sections { completes(self, [], section) }
  }

  var pieces = @queue(outline)
  pieces.truncate(installment_size(pieces, minutes))
  for piece in pieces { @received[piece.part] = piece.edition }
  pieces
}
