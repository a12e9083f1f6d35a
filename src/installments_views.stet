// How an installment is shown, whole and as a line in a list.
part of installments

pub data ItemView is Json {
  kind: Kind,
  section: Text,
  title: Text,
  part: Int,
  minutes: Int,
  text: Text,
}

pub data NoteView is Json { note: Text, published_at: Moment }

// `title` and `text` are how the part reads now.
pub data CorrectionView is Json {
  section: Text,
  title: Text,
  part: Int,
  text: Text,
  notes: List<NoteView>,
}

// `items` is as it was delivered, and only `corrections` can change.
pub data InstallmentView is Json {
  date: Date,
  ride: Int,
  minutes: Int,
  items: List<ItemView>,
  corrections: List<CorrectionView>,
}

// `corrections` counts the notes attached, so that a client can tell when there's a new one.
pub data InstallmentLine is Json { date: Date, ride: RideNumber, minutes: Int, corrections: Int }

fn view(state: State, course: Str, ride: RideId, installment: Installment) -> InstallmentView {
  claim are_on_own_parts(state, course, installment, result.corrections)

  outline = state.outline(course)
  items = installment.pieces.map(piece => item_view(state, course, outline, installment, piece))
  var corrections = List<CorrectionView>()
  for_each_attached(state, course, installment, (part, newer) => {
    invariant are_on_own_parts(state, course, installment, corrections)

    prove any piece in installment.pieces { piece.part == part }
    attached = newer.values()
    if not attached.is_empty() {
      corrections.push(correction_view(state, course, outline, part, attached))
    }
  })

  InstallmentView {
    date: ride.date,
    ride: ride.number,
    minutes: installment.minutes(),
    items,
    corrections,
  }
}

fn line(state: State, member: Str, course: Str, ride: RideId) -> InstallmentLine {
  installment = state.installments.get((member, course, ride)) else panic("it was just listed")
  var count = 0
  for_each_attached(state, course, installment, (_, newer) => count += newer.count())
  InstallmentLine {
    date: ride.date,
    ride: ride.number,
    minutes: installment.minutes(),
    corrections: count,
  }
}

// Calls `f` with each part that the installment shows, and the corrections to it that are attached.
// Those are the ones that are newer than its oldest text here. They're left unread, so that a list
// can count them without copying any.
inline fn for_each_attached(
  state: State,
  course: Str,
  installment: Installment,
  f: fn(PartId, take store.Iter<TextKey, Correction>),
) {
  for part, oldest in installment.oldest_texts() {
    f(part, state.corrections_to(course, part, oldest))
  }
}

fn item_view(
  state: State,
  course: Str,
  outline: Outline,
  installment: Installment,
  piece: Piece,
) -> ItemView {
  ItemView {
    kind: piece.kind,
    section: outline.section_of(piece.part).key,
    title: installment.titles[piece.part.section],
    part: piece.part.index + 1,
    minutes: piece.minutes,
    text: text_of(state, course, piece),
  }
}

fn text_of(state: State, course: Str, piece: Piece) -> Text {
  key = text_key(course, piece.part, piece.edition)
  match piece.kind {
    :new | :catch_up => state.passage(key).text
    :correction => state.corrections.get(key)?.catch_up else panic("a published text has gone")
    :recap => state.passage(key).summary
  }
}

fn correction_view(
  state: State,
  course: Str,
  outline: Outline,
  part: PartId,
  corrections: [Correction],
) -> CorrectionView {
  proved require are_corrections_to(state, course, part, corrections)
  claim are_notes_on(state, course, part, result.notes)

  section = outline.section_of(part)
  CorrectionView {
    section: section.key,
    title: section.title,
    part: part.index + 1,
    text: state.passage(text_key(course, part, outline.part(part).edition)).text,
    notes: corrections.map(it => NoteView { note: it.note, published_at: it.published_at }),
  }
}
