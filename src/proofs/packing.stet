part of packing

// A recap or a correction's catch-up ahead of the new parts doesn't disturb their order.
proof fn keeps_order_behind(outline: Outline, progress: Progress, ahead: [Piece], unread: [Piece]) {
  require every piece in ahead { not piece.kind.is_first_reading }

  claim if follows_prerequisites(outline, progress, unread) {
    follows_prerequisites(outline, progress, ahead + unread)
  }

  claim if keeps_parts_in_order(progress, unread) { keeps_parts_in_order(progress, ahead + unread) }
  claim if repeats_nothing(progress, unread) { repeats_nothing(progress, ahead + unread) }

  // What's ahead delivers nothing as new, so each part has the same ones before it.
  prove every at in ahead.size..ahead.size + unread.size {
    every part: PartId {
      delivers((ahead + unread)[..at], part) == delivers(unread[..at - ahead.size], part)
    }
  }
}

// There's only one list of what's due, apart from which of its parts are marked as catch-ups.
pub proof fn one_list_is_due(outline: Outline, progress: Progress, one: [Piece], other: [Piece]) {
  require is_all_thats_due(outline, progress, one), is_all_thats_due(outline, progress, other)
  claim one.map(unmarked) == other.map(unmarked)

  same_members_sorted(one.map(unmarked), other.map(unmarked), (a, b) => {
    is_due(outline, progress, a) and is_due(outline, progress, b) and goes_before(outline, a, b)
  })
}

proof fn misses_nothing_due(outline: Outline, progress: Progress, queue: [Piece]) {
  require is_as_published(outline, queue)
  require every section in outline.sections { completes(progress, queue, section) }
  require every catch_up in outline.catch_ups {
    brings(queue, catch_up) == is_owed(progress, catch_up)
  }

  claim every due: Piece {
    if is_due(outline, progress, due) { lists(queue, due) }
  }
}

// Once the front of a queue has been delivered, the rest is all that's due.
proof fn rest_stays_due(
  outline: Outline,
  before: Progress,
  after: Progress,
  queue: [Piece],
  size: Int,
) {
  require 0 <= size <= queue.size, is_in_order(outline, queue), is_as_published(outline, queue)
  require every piece in queue[size..] { is_due(outline, before, unmarked(piece)) }
  require every due: Piece {
    if is_due(outline, before, due) { lists(queue, due) }
  }

  require records(before, queue[..size], after), settles(outline, before, queue[..size], after)
  claim is_all_thats_due(outline, after, queue[size..])
}
