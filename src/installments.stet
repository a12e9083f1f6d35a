// The routes by which a learner reads their installments again.
import error
import json { Json }
import time { Date }
import server/http { Request, Response, SignedIn }
import server/verbs { Verbs }
import ./access
import ./commute { RideId, RideNumber }
import ./outline { Edition, Outline, PartId }
import ./packing { Kind, Piece }
import ./paging { Listing, Wanted }
import ./rules
import ./state { Installment, State, TextKey, database, text_key }

pub fn add_routes(edit router: http.Router<Text>) {
  router.read("GET /courses/:course/installments", list)
  router.read("GET /courses/:course/installments/:date", show_first)
  router.read("GET /courses/:course/installments/:date/:ride", show)
}

pub data ItemView is Json {
  kind: Kind,
  section: Text,
  title: Text,
  part: Int,
  minutes: Int,
  text: Text,
}

pub data NoteView is Json { note: Text, published_at: Moment }

// `title` and `text` are how the part reads now.
pub data CorrectionView is Json {
  section: Text,
  title: Text,
  part: Int,
  text: Text,
  notes: List<NoteView>,
}

// `items` is as it was delivered, and only `corrections` can change.
pub data InstallmentView is Json {
  date: Date,
  ride: Int,
  minutes: Int,
  items: List<ItemView>,
  corrections: List<CorrectionView>,
}

fn view(state: State, course: Str, ride: RideId, installment: Installment) -> InstallmentView {
  outline = state.outline(course)
  items = installment.pieces.map(piece => item_view(state, course, outline, installment, piece))
  corrections = installment.oldest_texts()
    .filter_map((part, edition) => { correction_view(state, course, outline, part, edition) })

  InstallmentView {
    date: ride.date,
    ride: ride.number,
    minutes: installment.minutes(),
    items,
    corrections,
  }
}

fn item_view(
  state: State,
  course: Str,
  outline: Outline,
  installment: Installment,
  piece: Piece,
) -> ItemView {
  ItemView {
    kind: piece.kind,
    section: outline.section_of(piece.part).key,
    title: installment.titles[piece.part.section],
    part: piece.part.index + 1,
    minutes: piece.minutes,
    text: text_of(state, course, piece),
  }
}

// After any change that passes the store's rules, a delivered installment shows what it did before.
pub proof fn shows_the_same_items(
  before: State,
  after: State,
  member: Text,
  course: Text,
  ride: RideId,
) {
  require after.comes_from(before)
  require rules.keeps_history(before, after), rules.keeps_outlines(before, after)

  claim if before.installments.row((member, course, ride)) is some(delivered)
      and view(before, course, ride, delivered) returns shown {
    after.installments.row((member, course, ride)) is some(kept)
      and if view(after, course, ride, kept) returns later {
        later.items == shown.items and later.minutes == shown.minutes
      }
  }

  delivered = before.installments.row((member, course, ride)) else return
  kept = after.installments.row((member, course, ride)) else return
  prove kept == delivered
  prove every piece in delivered.pieces {
    if item_view(before, course, before.outline(course), delivered, piece) returns item {
      item_view(after, course, after.outline(course), kept, piece) == item
    }
  } by {
    prove kept.titles.get(piece.part.section) == delivered.titles.get(piece.part.section)
    prove if text_of(before, course, piece) returns text { text_of(after, course, piece) == text }
    prove before.outlines.row(course) is some(earlier)
      and after.outlines.row(course) is some(later)
      and (later.builds_on(earlier) or later.only_reorders(earlier))
    prove if before.outline(course).section_of(piece.part) returns section {
      after.outline(course).section_of(piece.part).key == section.key
    }
  }
}

spec fn is_of(key: TextKey, course: Str, part: PartId) -> Bool {
  key.0 == course and key.1 == part.section and key.2 == part.index
}

// Whether each of these is the note of a correction to that part.
spec fn are_notes_on(state: State, course: Str, part: PartId, notes: [NoteView]) -> Bool {
  every shown in notes {
    any key: TextKey {
      is_of(key, course, part) and state.corrections.row(key) is some(it) and it.note == shown.note
    }
  }
}

fn correction_view(
  state: State,
  course: Str,
  outline: Outline,
  part: PartId,
  shown: Edition,
) -> CorrectionView? {
  claim if result is some(entry) { are_notes_on(state, course, part, entry.notes) }

  corrections = state.corrections_to(course, part, shown).values()
  prove every it in corrections {
    any key: TextKey {
      is_of(key, course, part) and state.corrections.row(key) == some(it)
    }
  }

  if corrections.is_empty() { return none }
  section = outline.section_of(part)
  CorrectionView {
    section: section.key,
    title: section.title,
    part: part.index + 1,
    text: state.passage(text_key(course, part, outline.part(part).edition)).text,
    notes: corrections.map(it => NoteView { note: it.note, published_at: it.published_at }),
  }
}

fn text_of(state: State, course: Str, piece: Piece) -> Text {
  key = text_key(course, piece.part, piece.edition)
  match piece.kind {
    :new | :catch_up => state.passage(key).text
    :correction => state.corrections.get(key)?.catch_up else panic("a published text has gone")
    :recap => state.passage(key).summary
  }
}

fn show_first(
  caller: SignedIn<Text>,
  request: Request,
  course: Str,
  date: Date,
) -> InstallmentView {
  database.read(request, state => first_installment_for(state, caller.id, course, date))
}

pub fn first_installment_for(
  state: State,
  member: Str,
  course: Str,
  date: Date,
) -> InstallmentView {
  claim succeeds == any number: RideNumber {
    state.installments.row((member, course, RideId { date, number })) is not none
  }

  first = error.found(state.rides_taken(member, course, date).first())
  installment_for(state, member, course, first)
}

fn show(
  caller: SignedIn<Text>,
  request: Request,
  course: Str,
  date: Date,
  ride: RideNumber,
) -> InstallmentView {
  id = RideId { date, number: ride }
  database.read(request, state => installment_for(state, caller.id, course, id))
}

// Someone who has left a course keeps what they were given.
pub fn installment_for(state: State, member: Str, course: Str, ride: RideId) -> InstallmentView {
  claim succeeds == (state.installments.row((member, course, ride)) is not none)
  claim if succeeds and state.installments.row((member, course, ride)) is some(own) {
    every entry in result.corrections {
      any piece in own.pieces { are_notes_on(state, course, piece.part, entry.notes) }
    }
  }

  view(state, course, ride, error.found(state.installments.get((member, course, ride))))
}

// `corrections` counts the notes attached, so that a client can tell when there's a new one.
pub data InstallmentLine is Json { date: Date, ride: RideNumber, minutes: Int, corrections: Int }

fn list(
  caller: SignedIn<Text>,
  request: Request,
  course: Str,
  wanted: Wanted,
) -> Listing<InstallmentLine> {
  database.read(request, state => listing_for(state, caller.id, course, wanted))
}

pub fn listing_for(
  state: State,
  member: Str,
  course: Str,
  wanted: Wanted,
) -> Listing<InstallmentLine> {
  claim succeeds == (state.enrollments.row((member, course)) is not none)
  claim if succeeds {
    every item in result.items {
      state.installments.row((member, course, RideId { date: item.date, number: item.ride }))
          is some(own)
        and item.minutes == own.pieces.sum(piece => piece.minutes)
    }
  }

  if not state.enrollments.has((member, course)) { fail error.not_found() }
  own = state.installments.all().under((member, course))
  rides = own.page(wanted.from, wanted.limit, ((_, _, ride), _) => ride)
  Listing { items: rides.items.map(ride => line(state, member, course, ride)), next: rides.next }
}

fn line(state: State, member: Str, course: Str, ride: RideId) -> InstallmentLine {
  installment = state.installments.get((member, course, ride)) else panic("it was just listed")
  counts = installment.oldest_texts()
    .map((part, shown) => state.corrections_to(course, part, shown).count())
  InstallmentLine {
    date: ride.date,
    ride: ride.number,
    minutes: installment.minutes(),
    corrections: counts.sum(),
  }
}
