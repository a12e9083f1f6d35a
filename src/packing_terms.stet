// The terms that claims about packing are written in. None of this runs in the server.
part of packing

// Whether these pieces deliver that part as new.
spec fn delivers(pieces: [Piece], part: PartId) -> Bool {
  any piece in pieces { piece.kind.is_first_reading and piece.part == part }
}

// Whether a learner has the whole of a section once they've read these pieces.
pub spec fn completes(progress: Progress, pieces: [Piece], section: Section) -> Bool {
  every index in 0..section.parts.size {
    part = PartId { section: section.id, index }
    progress.received.has(part) or delivers(pieces, part)
  }
}

pub spec fn follows_prerequisites(outline: Outline, progress: Progress, pieces: [Piece]) -> Bool {
  every at, piece in pieces {
    every section in outline.sections {
      every needed in outline.sections {
        if piece.kind.is_first_reading
            and section.id == piece.part.section
            and section.prerequisites.has(needed.key) {
          completes(progress, pieces[..at], needed)
        }
      }
    }
  }
}

// Whether each part that's new comes after all the earlier parts of its section.
pub spec fn keeps_parts_in_order(progress: Progress, pieces: [Piece]) -> Bool {
  every at, piece in pieces {
    every index in 0..piece.part.index {
      earlier = PartId { section: piece.part.section, index }
      not piece.kind.is_first_reading
        or progress.received.has(earlier)
        or delivers(pieces[..at], earlier)
    }
  }
}

pub spec fn repeats_nothing(progress: Progress, pieces: [Piece]) -> Bool {
  every at, piece in pieces {
    if piece.kind.is_first_reading {
      not progress.received.has(piece.part) and not delivers(pieces[..at], piece.part)
    }
  }
}

// Whether each piece is one whole thing that's published, with the reading time that it has now.
pub spec fn is_as_published(outline: Outline, pieces: [Piece]) -> Bool {
  every piece in pieces {
    match piece.kind {
      :new | :catch_up => any section in outline.sections {
        section.id == piece.part.section
          and section.parts.get(piece.part.index) is some(part)
          and part.edition == piece.edition
          and part.minutes == piece.minutes
      }
      :correction => any catch_up in outline.catch_ups {
        catch_up.part == piece.part
          and catch_up.edition == piece.edition
          and catch_up.minutes == piece.minutes
      }
      :recap => piece.minutes == 1 and any section in outline.sections {
        section.id == piece.part.section
          and section.parts.get(piece.part.index) is some(part)
          and part.edition == piece.edition
      }
    }
  }
}

// Whether each recap and each correction's catch-up is of a part that the learner has had, so that
// neither can bring them a part ahead of its turn.
pub spec fn revisits_only_the_past(progress: Progress, pieces: [Piece]) -> Bool {
  every piece in pieces {
    piece.kind.is_first_reading or progress.received.has(piece.part)
  }
}

// Whether `after` has just what `before` had and what these pieces deliver.
pub spec fn records(before: Progress, pieces: [Piece], after: Progress) -> Bool {
  (every part: PartId {
    after.received.has(part) == (before.received.has(part) or delivers(pieces, part))
  })
    and every part, edition in after.received {
      before.received.get(part) == some(edition) or any piece in pieces {
        piece.kind is not :recap and piece.part == part and piece.edition == edition
      }
    }
}

// Whether the learner had the text that a correction replaced, and hasn't had its catch-up.
pub spec fn is_owed(progress: Progress, catch_up: CorrectionCatchUp) -> Bool {
  progress.received.get(catch_up.part) is some(had) and had < catch_up.edition
}

spec fn brings(pieces: [Piece], catch_up: CorrectionCatchUp) -> Bool {
  any piece in pieces {
    piece.kind is :correction and piece.edition == catch_up.edition
  }
}

// Whether each catch-up among these pieces is owed, and comes after all the older ones that are.
pub spec fn brings_owed_catch_ups(outline: Outline, progress: Progress, pieces: [Piece]) -> Bool {
  every at, piece in pieces {
    if piece.kind is :correction {
      progress.received.get(piece.part) is some(had)
        and had < piece.edition
        and every catch_up in outline.catch_ups {
          brings(pieces[..at], catch_up)
            == (is_owed(progress, catch_up) and catch_up.edition < piece.edition)
        }
    }
  }
}

// Whether `after` is owed just the catch-ups that `before` was, less those among these pieces.
pub spec fn settles(outline: Outline, before: Progress, pieces: [Piece], after: Progress) -> Bool {
  every catch_up in outline.catch_ups {
    is_owed(after, catch_up) == (is_owed(before, catch_up) and not brings(pieces, catch_up))
  }
}

pub spec fn is_finished(outline: Outline, progress: Progress) -> Bool {
  (every section in outline.sections { completes(progress, [], section) })
    and every catch_up in outline.catch_ups { not is_owed(progress, catch_up) }
}

// Whether the learner has begun a section that comes after the one at that position.
pub spec fn has_passed(outline: Outline, progress: Progress, at: Int) -> Bool {
  any later, section in outline.sections {
    later > at and progress.received.has(PartId { section: section.id, index: 0 })
  }
}

// Whether just the parts that are behind the learner's place are marked as catch-ups.
pub spec fn marks_catch_ups(outline: Outline, progress: Progress, pieces: [Piece]) -> Bool {
  every piece in pieces {
    every at, section in outline.sections {
      if piece.kind.is_first_reading and piece.part.section == section.id {
        (piece.kind is :catch_up) == has_passed(outline, progress, at)
      }
    }
  }
}

// Whether one piece belongs ahead of another: a recap comes first, then corrections' catch-ups from
// the oldest, and then parts in the course's order.
spec fn goes_before(outline: Outline, one: Piece, other: Piece) -> Bool {
  match one.kind {
    :recap => true
    :correction =>
      other.kind.is_first_reading or (other.kind is :correction and one.edition < other.edition)
    :new | :catch_up => other.kind.is_first_reading and every at, section in outline.sections {
      every other_at, other_section in outline.sections {
        if section.id == one.part.section and other_section.id == other.part.section {
          at < other_at or (at == other_at and one.part.index < other.part.index)
        }
      }
    }
  }
}

pub spec fn is_in_order(outline: Outline, pieces: [Piece]) -> Bool {
  every later, piece in pieces {
    every earlier in 0..later { goes_before(outline, pieces[earlier], piece) }
  }
}

// A piece, whether or not it's marked as a catch-up.
spec fn unmarked(piece: Piece) -> Piece {
  if piece.kind is :catch_up { Piece { ..piece, kind: :new } } else { piece }
}

// Whether that's something published that the learner has yet to read.
spec fn is_due(outline: Outline, progress: Progress, piece: Piece) -> Bool {
  is_as_published(outline, [piece]) and match piece.kind {
    :new => not progress.received.has(piece.part)
    :correction => progress.received.get(piece.part) is some(had) and had < piece.edition
    :catch_up | :recap => false
  }
}

spec fn lists(pieces: [Piece], due: Piece) -> Bool {
  any piece in pieces { unmarked(piece) == due }
}

// Whether these pieces are all that the learner has yet to read, in order and with no recap.
pub spec fn is_all_thats_due(outline: Outline, progress: Progress, pieces: [Piece]) -> Bool {
  is_in_order(outline, pieces)
    and (every piece in pieces { is_due(outline, progress, unmarked(piece)) })
    and every due: Piece {
      if is_due(outline, progress, due) { lists(pieces, due) }
    }
}

// How many of these pieces, from the first on, fit in that many minutes.
spec fn fitting(pieces: [Piece], room: Int) -> Int {
  claim 0 <= result <= pieces.size

  first = pieces.first() else return 0
  if first.minutes > room { 0 } else { 1 + fitting(pieces[1..], room - first.minutes) }
}

// How many of them a ride takes after a recap of `used` minutes. Without one, it takes at least
// one.
pub spec fn taken(pieces: [Piece], minutes: Int, used: Int) -> Int {
  count = fitting(pieces, minutes - used)
  if used == 0 and not pieces.is_empty() { max(count, 1) } else { count }
}

pub spec fn new_parts(pieces: [Piece]) -> Int { pieces.count(piece => piece.kind.is_first_reading) }

// Whether two lists have the same pieces, apart from which are marked as catch-ups.
pub spec fn are_alike(one: [Piece], other: [Piece]) -> Bool {
  one.size == other.size and every at, piece in one { unmarked(piece) == unmarked(other[at]) }
}
