// How an installment is shown, whole and as a line in a list.
part of installments

pub data ItemView is Json {
  kind: Kind,
  section: Text,
  title: Text,
  part: Int,
  minutes: Int,
  text: Text,
}

pub data NoteView is Json { note: Text, published_at: Moment }

// `title` and `text` are how the part reads now.
pub data CorrectionView is Json {
  section: Text,
  title: Text,
  part: Int,
  text: Text,
  notes: List<NoteView>,
}

// `items` is as it was delivered, and only `corrections` can change.
pub data InstallmentView is Json {
  date: Date,
  ride: Int,
  minutes: Int,
  items: List<ItemView>,
  corrections: List<CorrectionView>,
}

// `corrections` counts the notes attached, so that a client can tell when there's a new one.
pub data InstallmentLine is Json { date: Date, ride: RideNumber, minutes: Int, corrections: Int }

fn view(state: State, course: Str, ride: RideId, installment: Installment) -> InstallmentView {
  outline = state.outline(course)
  items = installment.pieces.map(piece => item_view(state, course, outline, installment, piece))
  corrections = attached_to(state, course, installment)
    .map(attached => correction_view(state, course, outline, attached))

  InstallmentView {
    date: ride.date,
    ride: ride.number,
    minutes: installment.minutes(),
    items,
    corrections,
  }
}

fn line(state: State, member: Str, course: Str, ride: RideId) -> InstallmentLine {
  installment = state.installments.get((member, course, ride)) else panic("it was just listed")
  InstallmentLine {
    date: ride.date,
    ride: ride.number,
    minutes: installment.minutes(),
    corrections: attached_to(state, course, installment).sum(attached => attached.count),
  }
}

// The notes on one part that are attached to an installment: the `count` that came after the
// edition `since`. They aren't copied here, since a list only counts them.
data Attached { part: PartId, since: Edition, count: Size }

// A part has a note attached for each correction that's newer than its oldest text here.
fn attached_to(state: State, course: Str, installment: Installment) -> List<Attached> {
  claim every attached in result {
    any piece in installment.pieces { piece.part == attached.part }
  }

  var found = List<Attached>()
  for part, since in installment.oldest_texts() {
    count = state.corrections_to(course, part, since).count()
    if count > 0 { found.push(Attached { part, since, count }) }
  }

  found
}

fn item_view(
  state: State,
  course: Str,
  outline: Outline,
  installment: Installment,
  piece: Piece,
) -> ItemView {
  ItemView {
    kind: piece.kind,
    section: outline.section_of(piece.part).key,
    title: installment.titles[piece.part.section],
    part: piece.part.index + 1,
    minutes: piece.minutes,
    text: text_of(state, course, piece),
  }
}

fn text_of(state: State, course: Str, piece: Piece) -> Text {
  key = text_key(course, piece.part, piece.edition)
  match piece.kind {
    :new | :catch_up => state.passage(key).text
    :correction => state.corrections.get(key)?.catch_up else panic("a published text has gone")
    :recap => state.passage(key).summary
  }
}

fn correction_view(
  state: State,
  course: Str,
  outline: Outline,
  attached: Attached,
) -> CorrectionView {
  claim are_notes_on(state, course, attached.part, result.notes)

  Attached { part, since, .. } = attached
  corrections = state.corrections_to(course, part, since).values()
  prove every it in corrections {
    any key: TextKey {
      is_key_for_part(key, course, part) and state.corrections.row(key) == some(it)
    }
  }

  section = outline.section_of(part)
  CorrectionView {
    section: section.key,
    title: section.title,
    part: part.index + 1,
    text: state.passage(text_key(course, part, outline.part(part).edition)).text,
    notes: corrections.map(it => NoteView { note: it.note, published_at: it.published_at }),
  }
}
