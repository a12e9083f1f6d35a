// The routes by which an editor previews a draft and publishes it.
import codec
import error
import format { Flat }
import json { Json }
import sha256
import server/http { Request, Response, SignedIn }
import server/verbs { Verbs }
import ./access
import ./content { Change, CorrectionDraft }
import ./drafts { DraftView }
import ./impact { Impact }
import ./outline { Amendment, CatchUp, Edition, Insertion, Misfit, Outline, Part, PartId }
import ./state { Correction, Draft, State, TextKey, database, text_key }

const max_published_bytes = 10_000_000

pub fn add_routes(edit router: http.Router<Text>) {
  router.read("GET /courses/:course/drafts/:draft/preview", preview)

  // With the slowest timetables, planning for a full course takes about the usual limit of 250 ms.
  router.with(http.Options { cpu: 1s }, group => {
    group.write("POST /courses/:course/drafts/:draft/publish", publish)
  })
}

table explain(misfit: Misfit) -> error.Error {
  :key_taken                => error.conflict("A published section has that key.", code: "key_taken")
  :unknown_section          => error.conflict("The section that it names isn't published.", code: "unknown_section")
  :unknown_prerequisite     => error.conflict("Publish its prerequisites first.", code: "unknown_prerequisite")
  :prerequisite_comes_later => error.conflict("It would come before a prerequisite.", code: "prerequisite_comes_later")
  :needed_earlier           => error.conflict("It would come after a section that needs it.", code: "prerequisite_comes_later")
  :already_there            => error.conflict("The section is already there.", code: "already_there")
  :unknown_part             => error.conflict("The section has no such part.", code: "unknown_part")
  :corrected_since          => error.conflict("That part, or the section that it renames, has changed since this draft was written. Read it again, and save the draft, with the new edition if it names one.", code: "corrected_since")
  :course_full              => error.conflict("The course has reached its size limit.", code: "course_full")
}

// The outline that the course would have with this draft published.
fn outline_with(state: State, course: Str, draft: Draft) -> Outline {
  published_bytes = error.found(state.courses.get(course)).published_bytes
  if published_bytes + draft.published_size() > max_published_bytes { fail explain(:course_full) }

  var outline = state.outline(course)
  apply(edit outline, draft) catch misfit { fail explain(misfit) }
  outline
}

// Whether the outline's latest edition has the prerequisites, stopping points and reading times
// that the change gives, or for a move, the place.
spec fn has_shape_of(outline: Outline, change: Change) -> Bool {
  edition = outline.edition
  match change {
    :section(written) => any section in outline.sections {
      section.id == edition
        and section.key == written.key
        and section.prerequisites == written.prerequisites
        and section.parts == written.parts.map(part => Part { minutes: part.minutes, edition })
    }
    :correction(written) => any section in outline.sections {
      part = PartId { section: section.id, index: written.part - 1 }
      section.key == written.section
        and section.parts.get(part.index)
          == some(Part { minutes: written.replacement.minutes, edition })
        and if written.catch_up is some(catch_up) {
          outline.catch_ups.has(CatchUp { part, edition, minutes: catch_up.minutes })
        }
    }
    :move(written) => outline.has_just_ahead(written.section, written.before)
  }
}

// Whether all that has come since that edition is in the change: no other part has a new text, and
// there's no catch-up that it didn't ask for.
spec fn has_nothing_but(outline: Outline, change: Change, since: Edition) -> Bool {
  parts_are_its_own = every section in outline.sections {
    every index, part in section.parts {
      part.edition <= since
        or (change is not :move(_)
          and section.key == change.section_key()
          and if change is :correction(written) { index == written.part - 1 })
    }
  }

  parts_are_its_own and every catch_up in outline.catch_ups {
    catch_up.edition <= since
      or (catch_up.edition == outline.edition
        and change is :correction(written)
        and written.catch_up is not none)
  }
}

// Whether the sections that the change doesn't move are in the order that they were.
spec fn moves_nothing_else(outline: Outline, change: Change, earlier: Outline) -> Bool {
  if change is :move(written) {
    outline.only_reorders(earlier) and outline.keeps_order_apart_from(written.section, earlier)
  } else {
    outline.builds_on(earlier)
  }
}

// Whether all that `earlier` got after the edition that a correction names is still there. A title
// is taken to be as new as its section's newest part.
spec fn keeps_whats_newer(outline: Outline, change: Change, earlier: Outline) -> Bool {
  :correction(written) = change else return true
  some(some(named)) = written.written_from else return true
  sections_stay = every at, was in earlier.sections {
    outline.sections.get(at) is some(now) and every index, part in was.parts {
      part.edition <= named or (now.parts.get(index) == some(part) and now.title == was.title)
    }
  }

  sections_stay and every catch_up in earlier.catch_ups {
    catch_up.edition <= named or outline.catch_ups.has(catch_up)
  }
}

// Whether the catch-ups that have gone are just those that the change withdraws.
spec fn withdraws_as_written(outline: Outline, change: Change, earlier: Outline) -> Bool {
  every catch_up in earlier.catch_ups {
    is_withdrawn = change is :correction(written)
      and written.withdraws_catch_ups == some(true)
      and catch_up.part.index == written.part - 1
      and any section in earlier.sections {
        section.key == written.section and section.id == catch_up.part.section
      }

    outline.catch_ups.has(catch_up) != is_withdrawn
  }
}

fn apply(edit outline: Outline, draft: Draft) {
  claim if succeeds { has_shape_of(outline, draft.change) }
  claim if succeeds { has_nothing_but(outline, draft.change, old outline.edition) }
  claim if succeeds { moves_nothing_else(outline, draft.change, old outline) }
  claim if succeeds { keeps_whats_newer(outline, draft.change, old outline) }
  claim if succeeds { withdraws_as_written(outline, draft.change, old outline) }

  match draft.change {
    :section(section) => outline.insert(Insertion {
      key: section.key,
      title: section.title,
      prerequisites: section.prerequisites,
      part_minutes: section.parts.map(part => part.minutes),
      before: section.before,
    })
    :correction(correction) => outline.correct(Amendment {
      section: correction.section,
      index: correction.part - 1,
      minutes: correction.replacement.minutes,
      title: correction.title.map(title => title),
      catch_up_minutes: correction.catch_up?.minutes,
      withdraws_catch_ups: correction.withdraws_catch_ups else false,
      drafted_at: (correction.written_from else none) else draft.drafted_at,
    })
    :move(move) => outline.move(move.section, move.before)
  }
}

fn corrected_part(outline: Outline, correction: CorrectionDraft) -> PartId {
  outline.find_part(correction.section, correction.part - 1) catch misfit { fail explain(misfit) }
}

// Whether the change's texts are stored where the outline's latest edition refers to them.
spec fn has_texts_of(state: State, course: Str, outline: Outline, change: Change) -> Bool {
  edition = outline.edition
  match change {
    :section(written) => every index, part in written.parts {
      state.passages.row((course, edition, index, edition)) is some(passage)
        and passage.text == part.text
    }
    :correction(written) => every section in outline.sections {
      key: TextKey = (course, section.id, written.part - 1, edition)
      if section.key == written.section {
        state.passages.row(key) is some(passage)
          and passage.text == written.replacement.text
          and state.corrections.row(key) is some(attached)
          and attached.note == written.note
          and attached.catch_up == written.catch_up?.text
      }
    }
    :move(_) => true
  }
}

// Stores the texts that the outline's latest edition refers to.
fn save_texts(edit state: State, course: Str, outline: Outline, change: Change, now: Moment) {
  claim if succeeds { has_texts_of(state, course, outline, change) }

  match change {
    :section(section) => for index, part in section.parts {
      id = PartId { section: outline.edition, index }
      state.passages.insert(text_key(course, id, outline.edition), part.passage())
    }
    :correction(correction) => {
      key = text_key(course, corrected_part(outline, correction), outline.edition)
      state.passages.insert(key, correction.replacement.passage())
      state.corrections.insert(key, Correction {
        note: correction.note,
        catch_up: correction.catch_up?.text,
        published_at: now,
      })
    }
    :move(_) => {}
  }
}

// `confirmation` is a digest of the rest, and of the edition that the draft would make. Publishing
// takes it back, so the editor can only publish the draft that they saw, with the effects they saw.
pub data Preview is Json { draft: DraftView, impact: Flat<Impact>, confirmation: Text }

fn preview_of(state: State, course: Str, draft: DraftView, after: Outline, now: Moment) -> Preview {
  impact = Impact.of(state, course, after, now)
  seen = "{course} {after.edition} {json.encode(draft)} {json.encode(impact)}"
  Preview { draft, impact: Flat(impact), confirmation: codec.hex(sha256.sha256(seen)) }
}

fn preview(caller: SignedIn<Text>, request: Request, course: Str, draft: Str) -> Preview {
  now = Clock.now()
  database.read(request, state => preview_for(state, caller.id, course, draft, now))
}

pub fn preview_for(state: State, member: Str, course: Str, draft: Str, now: Moment) -> Preview {
  claim if succeeds { access.is_editor(state, member, course) }
  claim if succeeds {
    state.drafts.row((course, draft)) is some(found)
      and result.draft.id == draft
      and result.draft.change.value == found.change
      and result.impact.value == Impact.of(state, course, outline_with(state, course, found), now)
  }

  _ = access.as_editor(state, member, course)
  found = error.found(state.drafts.get((course, draft)))
  preview_of(state, course, DraftView(draft, found), outline_with(state, course, found), now)
}

data Confirmed is Json { confirmation: Text }
data Published is Json { edition: Edition }

fn publish(
  caller: SignedIn<Text>,
  request: Request,
  course: Str,
  draft: Str,
  confirmed: Confirmed,
) -> Response {
  database.write(request, caller, (state, tx) => {
    edition = publish_draft(edit state, tx.user_id, course, draft, confirmed.confirmation, tx.now)
    http.json_of(200, Published { edition })
  })
}

fn publish_draft(
  edit state: State,
  member: Str,
  course: Str,
  draft: Str,
  confirmation: Str,
  now: Moment,
) -> Edition {
  // It takes the confirmation of a preview that would be shown now, and no other.
  claim succeeds
    == (preview_for(old state, member, course, draft, now) returns shown
      and shown.confirmation == confirmation)

  // The course gets the outline whose impact was shown.
  claim if succeeds {
    (old state).drafts.row((course, draft)) is some(found)
      and state.outlines.row(course) == some(outline_with(old state, course, found))
  }

  // It's published as it was written, and nothing else is.
  claim if succeeds and (old state).drafts.row((course, draft)) is some(found) {
    state.outlines.row(course) is some(outline)
      and has_shape_of(outline, found.change)
      and has_nothing_but(outline, found.change, (old state).outline(course).edition)
      and moves_nothing_else(outline, found.change, (old state).outline(course))
      and keeps_whats_newer(outline, found.change, (old state).outline(course))
      and withdraws_as_written(outline, found.change, (old state).outline(course))
      and has_texts_of(state, course, outline, found.change)
  }

  var edited = access.as_editor(state, member, course)
  found = error.found(state.drafts.get((course, draft)))
  outline = outline_with(state, course, found)
  if preview_of(state, course, DraftView(draft, found), outline, now).confirmation != confirmation {
    fail error.conflict("Look at the draft's preview again.", code: "preview_outdated")
  }

  save_texts(edit state, course, outline, found.change, now)
  state.outlines.put(course, outline)
  state.drafts.remove((course, draft))
  edited.published_bytes += found.published_size()
  state.courses.put(course, edited)
  outline.edition
}
