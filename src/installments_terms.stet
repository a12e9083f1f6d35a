// The terms that claims about installments are written in. None of this runs in the server.
part of installments

// Whether that's the key of one of the part's texts, from any edition.
spec fn is_key_for_part(key: TextKey, course: Str, part: PartId) -> Bool {
  key.0 == course and key.1 == part.section and key.2 == part.index
}

// Whether each of these is a stored correction to that part.
spec fn are_corrections_to(state: State, course: Str, part: PartId, these: [Correction]) -> Bool {
  every it in these {
    any key: TextKey {
      is_key_for_part(key, course, part) and state.corrections.row(key) == some(it)
    }
  }
}

// Whether each of these is the note of a correction to that part.
spec fn are_notes_on(state: State, course: Str, part: PartId, notes: [NoteView]) -> Bool {
  every shown in notes {
    any key: TextKey {
      is_key_for_part(key, course, part)
        and state.corrections.row(key) is some(it)
        and it.note == shown.note
    }
  }
}

// Whether each entry has only notes on a part that the installment shows.
spec fn are_on_own_parts(
  state: State,
  course: Str,
  installment: Installment,
  entries: [CorrectionView],
) -> Bool {
  every entry in entries {
    any piece in installment.pieces { are_notes_on(state, course, piece.part, entry.notes) }
  }
}
