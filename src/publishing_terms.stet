// The terms that claims about publishing are written in. None of this runs in the server.
part of publishing

// Whether the outline is `earlier` with the change made as it was written, and with nothing else.
spec fn is_changed_as_written(outline: Outline, change: Change, earlier: Outline) -> Bool {
  has_shape_of(outline, change)
    and has_nothing_but(outline, change, earlier.edition)
    and moves_nothing_else(outline, change, earlier)
    and keeps_whats_newer(outline, change, earlier)
    and withdraws_as_written(outline, change, earlier)
}

// Whether the outline's latest edition has the prerequisites, stopping points and reading times
// that the change gives, or for a move, the place.
spec fn has_shape_of(outline: Outline, change: Change) -> Bool {
  edition = outline.edition
  match change {
    :section(written) => any section in outline.sections {
      section.id == edition
        and section.key == written.key
        and section.prerequisites == written.prerequisites
        and section.parts == written.parts.map(part => Part { minutes: part.minutes, edition })
    }
    :correction(written) => any section in outline.sections {
      part = PartId { section: section.id, index: written.part - 1 }
      section.key == written.section
        and section.parts.get(part.index)
          == some(Part { minutes: written.replacement.minutes, edition })
        and if written.catch_up is some(catch_up) {
          outline.catch_ups.has(CorrectionCatchUp { part, edition, minutes: catch_up.minutes })
        }
    }
    :move(written) => outline.has_just_ahead(written.section, written.before)
  }
}

// Whether all that has come since that edition is in the change: no other part has a new text, and
// there's no catch-up that it didn't ask for.
spec fn has_nothing_but(outline: Outline, change: Change, since: Edition) -> Bool {
  parts_are_its_own = every section in outline.sections {
    every index, part in section.parts {
      part.edition <= since
        or (change is not :move(_)
          and section.key == change.section_key()
          and if change is :correction(written) { index == written.part - 1 })
    }
  }

  parts_are_its_own and every catch_up in outline.catch_ups {
    catch_up.edition <= since
      or (catch_up.edition == outline.edition
        and change is :correction(written)
        and written.catch_up is not none)
  }
}

// Whether the sections that the change doesn't move are in the order that they were.
spec fn moves_nothing_else(outline: Outline, change: Change, earlier: Outline) -> Bool {
  if change is :move(written) {
    outline.only_reorders(earlier) and outline.keeps_order_apart_from(written.section, earlier)
  } else {
    outline.builds_on(earlier)
  }
}

// Whether all that `earlier` got after the edition that a correction names is still there. A title
// is taken to be as new as its section's newest part.
spec fn keeps_whats_newer(outline: Outline, change: Change, earlier: Outline) -> Bool {
  :correction(written) = change else return true
  some(some(named)) = written.written_from else return true
  sections_stay = every at, was in earlier.sections {
    outline.sections.get(at) is some(now) and every index, part in was.parts {
      part.edition <= named or (now.parts.get(index) == some(part) and now.title == was.title)
    }
  }

  sections_stay and every catch_up in earlier.catch_ups {
    catch_up.edition <= named or outline.catch_ups.has(catch_up)
  }
}

// Whether the catch-ups that have gone are just those that the change withdraws.
spec fn withdraws_as_written(outline: Outline, change: Change, earlier: Outline) -> Bool {
  every catch_up in earlier.catch_ups {
    is_withdrawn = change is :correction(written)
      and written.withdraws_catch_ups == some(true)
      and catch_up.part.index == written.part - 1
      and any section in earlier.sections {
        section.key == written.section and section.id == catch_up.part.section
      }

    outline.catch_ups.has(catch_up) != is_withdrawn
  }
}

// Whether the change's texts are stored where the outline's latest edition refers to them.
spec fn has_texts_of(state: State, course: Str, outline: Outline, change: Change) -> Bool {
  edition = outline.edition
  match change {
    :section(written) => every index, part in written.parts {
      state.passages.row((course, edition, index, edition)) is some(passage)
        and passage.text == part.text
    }
    :correction(written) => every section in outline.sections {
      key: TextKey = (course, section.id, written.part - 1, edition)
      if section.key == written.section {
        state.passages.row(key) is some(passage)
          and passage.text == written.replacement.text
          and state.corrections.row(key) is some(attached)
          and attached.note == written.note
          and attached.catch_up == written.catch_up?.text
      }
    }
    :move(_) => true
  }
}
