// The routes by which an editor previews a draft and publishes it. The rest is in parts, and
// not modules, since package.stet lets only this module change an outline.
part publishing_outline, publishing_preview, publishing_terms, publishing_texts

import codec
import error
import format { Flat }
import json { Json }
import sha256
import server/http { Request, Response, SignedIn }
import server/verbs { Verbs }
import ./access
import ./content { Change, CorrectionDraft }
import ./drafts { DraftView }
import ./impact { Impact }
import ./outline { Amendment, CorrectionCatchUp, Edition, Insertion, Misfit, Outline, Part, PartId }
import ./state { Correction, Draft, State, TextKey, database, text_key }

pub fn add_routes(edit router: http.Router<Text>) {
  router.read("GET /courses/:course/drafts/:draft/preview", preview)

  // With the slowest timetables, planning for a full course takes about the usual limit of 250 ms.
  router.with(http.Options { cpu: 1s }, group => {
    group.write("POST /courses/:course/drafts/:draft/publish", publish)
  })
}

fn preview(caller: SignedIn<Text>, request: Request, course: Str, draft: Str) -> Preview {
  now = Clock.now()
  database.read(request, state => preview_for(state, caller.id, course, draft, now))
}

data Confirmed is Json { confirmation: Text }
data Published is Json { edition: Edition }

fn publish(
  caller: SignedIn<Text>,
  request: Request,
  course: Str,
  draft: Str,
  confirmed: Confirmed,
) -> Response {
  database.write(request, caller, (state, tx) => {
    edition = publish_draft(edit state, tx.user_id, course, draft, confirmed.confirmation, tx.now)
    http.json_of(200, Published { edition })
  })
}

fn publish_draft(
  edit state: State,
  member: Str,
  course: Str,
  draft: Str,
  confirmation: Str,
  now: Moment,
) -> Edition {
  // It takes the confirmation of a preview that would be shown now, and no other.
  claim succeeds
    == (preview_for(old state, member, course, draft, now) returns shown
      and shown.confirmation == confirmation)

  // The course gets the outline whose impact was shown.
  claim if succeeds {
    (old state).drafts.row((course, draft)) is some(found)
      and state.outlines.row(course) == some(outline_with(old state, course, found))
  }

  // It's published as it was written, and nothing else is.
  claim if succeeds and (old state).drafts.row((course, draft)) is some(found) {
    state.outlines.row(course) is some(outline)
      and is_changed_as_written(outline, found.change, (old state).outline(course))
      and has_texts_of(state, course, outline, found.change)
  }

  var edited = access.as_editor(state, member, course)
  found = error.found(state.drafts.get((course, draft)))
  outline = outline_with(state, course, found)
  if preview_of(state, course, DraftView(draft, found), outline, now).confirmation != confirmation {
    fail error.conflict("Look at the draft's preview again.", code: "preview_outdated")
  }

  save_texts(edit state, course, outline, found.change, now)
  state.outlines.put(course, outline)
  state.drafts.remove((course, draft))
  edited.published_bytes += found.published_size()
  state.courses.put(course, edited)
  outline.edition
}
