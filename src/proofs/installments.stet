// Nothing calls this code. It is here to be proved.
part of installments

// After any change that passes the store's rules, a delivered installment shows what it did before.
pub proof fn shows_the_same_items(
  before: State,
  after: State,
  member: Text,
  course: Text,
  ride: RideId,
) {
  require after.comes_from(before)
  require rules.keeps_history(before, after), rules.keeps_outlines(before, after)

  claim if before.installments.row((member, course, ride)) is some(delivered)
      and view(before, course, ride, delivered) returns shown {
    after.installments.row((member, course, ride)) is some(kept)
      and if view(after, course, ride, kept) returns later {
        later.items == shown.items and later.minutes == shown.minutes
      }
  }

  delivered = before.installments.row((member, course, ride)) else return
  kept = after.installments.row((member, course, ride)) else return
  prove kept == delivered
  prove every piece in delivered.pieces {
    if item_view(before, course, before.outline(course), delivered, piece) returns item {
      item_view(after, course, after.outline(course), kept, piece) == item
    }
  } by {
    prove kept.titles.get(piece.part.section) == delivered.titles.get(piece.part.section)
    prove if text_of(before, course, piece) returns text { text_of(after, course, piece) == text }
    prove before.outlines.row(course) is some(earlier)
      and after.outlines.row(course) is some(later)
      and (later.builds_on(earlier) or later.only_reorders(earlier))
    prove if before.outline(course).section_of(piece.part) returns section {
      after.outline(course).section_of(piece.part).key == section.key
    }
  }
}
