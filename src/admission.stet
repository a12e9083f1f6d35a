// The routes by which an editor decides who takes a course.
import error
import json { Json }
import server/http { Request, Response, SignedIn }
import server/store
import server/verbs { Verbs }
import ./access
import ./impact
import ./member_names { member_named }
import ./paging { Listing, Wanted }
import ./rules
import ./state { Invitation, State, database }

const max_invitations = 1000

pub fn add_routes(edit router: http.Router<Text>) {
  router.write("PUT /courses/:course/admission", set_admission)
  router.read("GET /courses/:course/learners", list)
  router.write("PUT /courses/:course/learners/:name", invite)
  router.write("DELETE /courses/:course/learners/:name", remove)
}

data Admission is Json { by_invitation: Bool }

fn set_admission(
  caller: SignedIn<Text>,
  request: Request,
  course: Str,
  new: Admission,
) -> Response {
  database.write(request, caller, (state, tx) => {
    var found = access.as_editor(state, tx.user_id, course)
    found.by_invitation = new.by_invitation
    state.courses.put(course, found)
    http.empty(204)
  })
}

fn invite(caller: SignedIn<Text>, request: Request, course: Str, name: Str) -> Response {
  database.write(request, caller, (state, tx) => {
    _ = access.as_editor(state, tx.user_id, course)
    member = member_named(tx.members, name)
    state.invitations.put((course, member.id), Invitation { name: member.name })
    if state.invitations.count_under(course) > max_invitations {
      fail error.conflict("The course has too many invitations.", code: "too_many_invitations")
    }

    http.empty(204)
  })
}

fn remove(caller: SignedIn<Text>, request: Request, course: Str, name: Str) -> Response {
  database.write(request, caller, (state, tx) => {
    _ = access.as_editor(state, tx.user_id, course)
    member = member_named(tx.members, name).id
    if not state.invitations.has((course, member)) and not state.is_taking(member, course) {
      fail error.not_found()
    }

    state.invitations.remove((course, member))
    state.end_enrollment(member, course)
    http.empty(204)
  })
}

pub data LearnerLine is Json { name: Text, invited: Bool, taking: Bool }

fn list(
  caller: SignedIn<Text>,
  request: Request,
  course: Str,
  wanted: Wanted,
) -> Listing<LearnerLine> {
  database.read(request, state => listing_for(state, caller.id, course, wanted))
}

pub fn listing_for(state: State, member: Str, course: Str, wanted: Wanted) -> Listing<LearnerLine> {
  claim succeeds == access.is_editor(state, member, course)

  _ = access.as_editor(state, member, course)
  Listing(
    members_of(state, course).all().page(wanted.from, wanted.limit, (name, id) => LearnerLine {
      name,
      invited: state.invitations.has((course, id)),
      taking: state.is_taking(id, course),
    })
  )
}

// The ids of those who are invited or taking the course, by name. It's a table so that it's paged
// like the stored ones, and the quotas keep it small.
fn members_of(state: State, course: Str) -> store.Table<Text, Text> {
  var ids = store.Table<Text, Text>()
  for row in state.invitations.all().under(course) { ids.put(row.value().name, row.key().1) }
  for row in state.enrollments.all_with_key(it => it.course, course) {
    ids.put(row.value().name, row.key().0)
  }

  ids
}

// Whether the course is by invitation, and that member doesn't write for it, take it or have one.
spec fn is_shut_out(state: State, member: Text, course: Text) -> Bool {
  state.courses.row(course) is some(found)
    and found.by_invitation
    and not access.is_writer(state, member, course)
    and state.invitations.row((course, member)) is none
    and impact.taking(state, member, course) is none
}

// No change of theirs that passes the store's rules touches what a preview is worked out from.
pub proof fn outsiders_outdate_no_preview(before: State, after: State, member: Text, course: Text) {
  require after.comes_from(before), is_shut_out(before, member, course)
  require rules.is_by_editor(before, after, member), rules.is_by_writer(before, after, member)
  require rules.is_by_learner(before, after, member), rules.admits_only_the_invited(before, after)

  claim after.courses.row(course) == before.courses.row(course)
  claim after.outlines.row(course) == before.outlines.row(course)
  claim every id: Text {
    after.drafts.row((course, id)) == before.drafts.row((course, id))
  }

  claim every learner: Text {
    impact.taking(after, learner, course) == impact.taking(before, learner, course)
  }
}
