// What a draft does to its course's outline, or why it can't be published. Nothing here is stored.
part of publishing

const max_published_bytes = 10_000_000

// The outline that the course would have with this draft published.
fn outline_with(state: State, course: Str, draft: Draft) -> Outline {
  published_bytes = error.found(state.courses.get(course)).published_bytes
  if published_bytes + draft.published_size() > max_published_bytes { fail explain(:course_full) }

  var outline = state.outline(course)
  apply(edit outline, draft) catch misfit { fail explain(misfit) }
  outline
}

fn apply(edit outline: Outline, draft: Draft) {
  claim if succeeds { is_changed_as_written(outline, draft.change, old outline) }

  match draft.change {
    :section(section) => outline.insert(Insertion {
      key: section.key,
      title: section.title,
      prerequisites: section.prerequisites,
      part_minutes: section.parts.map(part => part.minutes),
      before: section.before,
    })
    :correction(correction) => outline.correct(Amendment {
      section: correction.section,
      index: correction.part - 1,
      minutes: correction.replacement.minutes,
      title: correction.title,
      catch_up_minutes: correction.catch_up?.minutes,
      withdraws_catch_ups: correction.withdraws_catch_ups else false,
      last_seen: correction.last_seen(draft.drafted_at),
    })
    :move(move) => outline.move(move.section, move.before)
  }
}

table explain(misfit: Misfit) -> error.Error {
  :key_taken                => error.conflict("A published section has that key.", code: "key_taken")
  :unknown_section          => error.conflict("The section that it names isn't published.", code: "unknown_section")
  :unknown_prerequisite     => error.conflict("Publish its prerequisites first.", code: "unknown_prerequisite")
  :prerequisite_comes_later => error.conflict("It would come before a prerequisite.", code: "prerequisite_comes_later")
  :needed_earlier           => error.conflict("It would come after a section that needs it.", code: "prerequisite_comes_later")
  :already_there            => error.conflict("The section is already there.", code: "already_there")
  :unknown_part             => error.conflict("The section has no such part.", code: "unknown_part")
  :corrected_since          => error.conflict("That part, or the section that it renames, has changed since this draft was written. Read it again, and save the draft, with the new edition if it names one.", code: "corrected_since")
  :course_full              => error.conflict("The course has reached its size limit.", code: "course_full")
}
