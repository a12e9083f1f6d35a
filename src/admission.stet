// The routes by which an editor decides who takes a course.
import error
import server/http { Request, Response, SignedIn }
import server/members { Member, Members }
import server/verbs { Verbs }
import ./access
import ./state { database }

pub fn add_routes(edit router: http.Router<Text>) {
  router.write("DELETE /courses/:course/learners/:name", remove)
}

// `by_name` doesn't find a name that looks like an email address, since this service confirms none.
// Whoever signed up with one could then never be removed.
fn member_named(known: Members, name: Str) -> Member { error.found(known.any_by_name(name)) }

fn remove(caller: SignedIn<Text>, request: Request, course: Str, name: Str) -> Response {
  database.write(request, caller, (state, tx) => {
    _ = access.as_editor(state, tx.user_id, course)
    member = member_named(tx.members, name).id
    if not state.is_taking(member, course) { fail error.not_found() }
    state.end_enrollment(member, course)
    http.empty(204)
  })
}
