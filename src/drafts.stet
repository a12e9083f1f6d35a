// The routes by which a course's authors and editor work on drafts.
import error
import format { Flat }
import json { Json }
import server/http { Created, Reply, Request, Response, SignedIn }
import server/verbs { Verbs }
import ./access
import ./content { Change }
import ./paging { Listing, Wanted }
import ./state { Draft, State, database }

const max_drafts = 500
const max_draft_bytes = 10_000_000  // for all of a course's drafts together

pub fn add_routes(edit router: http.Router<Text>) {
  router.read("GET /courses/:course/drafts", list)
  router.read("GET /courses/:course/drafts/:draft", show)
  router.write("DELETE /courses/:course/drafts/:draft", discard)
  router.with(http.Options { max_body: 1_000_000 }, group => {
    group.write("POST /courses/:course/drafts", create)
    group.write("PUT /courses/:course/drafts/:draft", rewrite)
  })
}

data DraftBody is Json { change: Flat<Change> }
pub data DraftView is Json { id: Text, change: Flat<Change> }

pub fn DraftView.new(id: Str, draft: Draft) -> DraftView {
  DraftView { id, change: Flat(draft.change) }
}

pub data DraftLine is Json { id: Text, kind: Text, section: Text }

fn line(id: Str, change: Change) -> DraftLine {
  kind = match change {
    :section(_) => "section"
    :correction(_) => "correction"
    :move(_) => "move"
  }

  DraftLine { id, kind, section: change.section_key() }
}

fn list(
  caller: SignedIn<Text>,
  request: Request,
  course: Str,
  wanted: Wanted,
) -> Listing<DraftLine> {
  database.read(request, state => listing_for(state, caller.id, course, wanted))
}

pub fn listing_for(state: State, member: Str, course: Str, wanted: Wanted) -> Listing<DraftLine> {
  claim succeeds == access.is_writer(state, member, course)
  claim if succeeds {
    every item in result.items {
      state.drafts.row((course, item.id)) is some(draft) and item == line(item.id, draft.change)
    }
  }

  _ = access.as_writer(state, member, course)
  drafts = state.drafts.all().under(course)
  Listing(drafts.page(wanted.from, wanted.limit, ((_, id), draft) => line(id, draft.change)))
}

fn show(caller: SignedIn<Text>, request: Request, course: Str, draft: Str) -> DraftView {
  database.read(request, state => draft_for(state, caller.id, course, draft))
}

pub fn draft_for(state: State, member: Str, course: Str, draft: Str) -> DraftView {
  claim succeeds
    == (access.is_writer(state, member, course) and state.drafts.row((course, draft)) is not none)

  _ = access.as_writer(state, member, course)
  DraftView(draft, error.found(state.drafts.get((course, draft))))
}

fn create(caller: SignedIn<Text>, request: Request, course: Str, body: DraftBody) -> Response {
  database.write(request, caller, (state, tx) => {
    _ = access.as_writer(state, tx.user_id, course)
    id = tx.new_id()
    save(edit state, course, id, body.change.value)
    Created(line(id, body.change.value)).respond()
  })
}

fn rewrite(
  caller: SignedIn<Text>,
  request: Request,
  course: Str,
  draft: Str,
  body: DraftBody,
) -> Response {
  database.write(request, caller, (state, tx) => {
    _ = access.as_writer(state, tx.user_id, course)
    if not state.drafts.has((course, draft)) { fail error.not_found() }
    save(edit state, course, draft, body.change.value)
    http.json_of(200, line(draft, body.change.value))
  })
}

// The sections that a draft names aren't looked up yet, since they may be drafts too.
fn save(edit state: State, course: Str, id: Str, change: Change) {
  edition = state.outline(course).edition
  if change is :correction(correction) and not correction.has_valid_written_from(edition) {
    fail error.with_field(error.bad_request("must be 0 to the course's edition"), "written_from")
  }

  state.drafts.put((course, id), Draft { change, size: change.size(), drafted_at: edition })
  sizes = state.drafts.all().under(course).map(row => row.value().size)
  if sizes.size > max_drafts or sizes.sum() > max_draft_bytes {
    fail error.conflict("Publish or delete some drafts first.", code: "too_many_drafts")
  }
}

fn discard(caller: SignedIn<Text>, request: Request, course: Str, draft: Str) -> Response {
  database.write(request, caller, (state, tx) => {
    _ = access.as_writer(state, tx.user_id, course)
    if not state.drafts.has((course, draft)) { fail error.not_found() }
    state.drafts.remove((course, draft))
    http.empty(204)
  })
}
