part of packing

// A recap or a correction's catch-up ahead of the new parts doesn't disturb their order.
proof fn keeps_order_behind(outline: Outline, progress: Progress, ahead: [Piece], unread: [Piece]) {
  require every piece in ahead { not piece.kind.is_first_reading }

  claim if follows_prerequisites(outline, progress, unread) {
    follows_prerequisites(outline, progress, ahead + unread)
  }

  claim if keeps_parts_in_order(progress, unread) { keeps_parts_in_order(progress, ahead + unread) }
  claim if repeats_nothing(progress, unread) { repeats_nothing(progress, ahead + unread) }

  prove every at in ahead.size..ahead.size + unread.size {
    every part: PartId {
      delivers((ahead + unread)[..at], part) == delivers(unread[..at - ahead.size], part)
    }
  }
}
