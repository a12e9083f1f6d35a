// The texts that a publication stores beside the outline.
part of publishing

// Stores the texts that the outline's latest edition refers to.
fn save_texts(edit state: State, course: Str, outline: Outline, change: Change, now: Moment) {
  claim if succeeds { has_texts_of(state, course, outline, change) }

  match change {
    :section(section) => for index, part in section.parts {
      id = PartId { section: outline.edition, index }
      state.passages.insert(text_key(course, id, outline.edition), part.passage())
    }
    :correction(correction) => {
      key = text_key(course, corrected_part(outline, correction), outline.edition)
      state.passages.insert(key, correction.replacement.passage())
      state.corrections.insert(key, Correction {
        note: correction.note,
        catch_up: correction.catch_up?.text,
        published_at: now,
      })
    }
    :move(_) => {}
  }
}

fn corrected_part(outline: Outline, correction: CorrectionDraft) -> PartId {
  outline.find_part(correction.section, correction.part - 1) catch misfit { fail explain(misfit) }
}
