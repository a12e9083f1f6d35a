part of packing

// A recap or a correction's catch-up ahead of the new parts doesn't disturb their order.
proof fn keeps_order_behind(outline: Outline, progress: Progress, ahead: [Piece], unread: [Piece]) {
  require every piece in ahead { not piece.kind.is_first_reading }

  claim if follows_prerequisites(outline, progress, unread) {
    follows_prerequisites(outline, progress, ahead + unread)
  }

  claim if keeps_parts_in_order(progress, unread) { keeps_parts_in_order(progress, ahead + unread) }
  claim if repeats_nothing(progress, unread) { repeats_nothing(progress, ahead + unread) }

  // What's ahead delivers nothing as new, so each part has the same ones before it.
  prove every at in ahead.size..ahead.size + unread.size {
    every part: PartId {
      delivers((ahead + unread)[..at], part) == delivers(unread[..at - ahead.size], part)
    }
  }
}

// There's only one list of what's due, apart from which of its parts are marked as catch-ups.
pub proof fn one_list_is_due(outline: Outline, progress: Progress, one: [Piece], other: [Piece]) {
  require is_all_thats_due(outline, progress, one), is_all_thats_due(outline, progress, other)
  claim are_alike(one, other)

  same_members_sorted(one.map(unmarked), other.map(unmarked), (a, b) => {
    is_due(outline, progress, a) and is_due(outline, progress, b) and goes_before(outline, a, b)
  })
}

pub proof fn marks_take_no_time(one: [Piece], other: [Piece], room: Int) {
  require are_alike(one, other)
  claim fitting(one, room) == fitting(other, room)

  first = one.first() else return
  marks_take_no_time(one[1..], other[1..], room - first.minutes)
}

pub proof fn marks_add_no_parts(one: [Piece], other: [Piece]) {
  require are_alike(one, other)
  claim new_parts(one) == new_parts(other)

  if one.is_empty() { return }
  marks_add_no_parts(one[..one.size - 1], other[..one.size - 1])
}

// A recap that fits takes a minute of the ride for each of its parts.
pub proof fn fits_behind_recap(queue: [Piece], recapped: Int, minutes: Int) {
  require 0 <= recapped <= min(queue.size, minutes)
  require every piece in queue[..recapped] { piece.minutes == 1 }
  claim fitting(queue, minutes) == recapped + fitting(queue[recapped..], minutes - recapped)

  if recapped > 0 { fits_behind_recap(queue[1..], recapped - 1, minutes - 1) }
}

proof fn misses_nothing_due(outline: Outline, progress: Progress, queue: [Piece]) {
  require is_as_published(outline, queue)
  require every section in outline.sections { completes(progress, queue, section) }
  require every catch_up in outline.catch_ups {
    brings(queue, catch_up) == is_owed(progress, catch_up)
  }

  claim every due: Piece {
    if is_due(outline, progress, due) { lists(queue, due) }
  }
}

// Once the front of a queue has been delivered, the rest is all that's due.
proof fn rest_stays_due(
  outline: Outline,
  before: Progress,
  after: Progress,
  queue: [Piece],
  size: Int,
) {
  require 0 <= size <= queue.size, is_in_order(outline, queue), is_as_published(outline, queue)
  require every piece in queue[size..] { is_due(outline, before, unmarked(piece)) }
  require every due: Piece {
    if is_due(outline, before, due) { lists(queue, due) }
  }

  require records(before, queue[..size], after), settles(outline, before, queue[..size], after)
  claim is_all_thats_due(outline, after, queue[size..])
}
