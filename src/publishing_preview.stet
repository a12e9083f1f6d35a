// What the editor is shown before she publishes a draft.
part of publishing

// `confirmation` is a digest of the rest, and of the edition that the draft would make. Publishing
// takes it back, so the editor can only publish the draft that they saw, with the effects they saw.
pub data Preview is Json { draft: DraftView, impact: Flat<Impact>, confirmation: Text }

pub fn preview_for(state: State, member: Str, course: Str, draft: Str, now: Moment) -> Preview {
  claim if succeeds { access.is_editor(state, member, course) }
  claim if succeeds {
    state.drafts.row((course, draft)) is some(found)
      and result.draft.id == draft
      and result.draft.change.value == found.change
      and result.impact.value == Impact.of(state, course, outline_with(state, course, found), now)
  }

  _ = access.as_editor(state, member, course)
  found = error.found(state.drafts.get((course, draft)))
  preview_of(state, course, DraftView(draft, found), outline_with(state, course, found), now)
}

fn preview_of(state: State, course: Str, draft: DraftView, after: Outline, now: Moment) -> Preview {
  impact = Impact.of(state, course, after, now)
  seen = "{course} {after.edition} {json.encode(draft)} {json.encode(impact)}"
  Preview { draft, impact: Flat(impact), confirmation: codec.hex(sha256.sha256(seen)) }
}
