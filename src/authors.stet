// The routes by which an editor chooses a course's authors.
import error
import json { Json }
import server/http { Request, Response, SignedIn }
import server/verbs { Verbs }
import ./access
import ./member_names { member_named, name_of }
import ./state { database }

const max_authors = 100

pub fn add_routes(edit router: http.Router<Text>) {
  router.read("GET /courses/:course/authors", list)
  router.write("PUT /courses/:course/authors/:name", add)
  router.write("DELETE /courses/:course/authors/:name", remove)
}

data Writers is Json { editor: Text, authors: List<Text> }

fn list(caller: SignedIn<Text>, request: Request, course: Str) -> Writers {
  found = database.read(request, state => access.as_writer(state, caller.id, course))
  known = database.members()
  Writers {
    editor: name_of(known, found.editor),
    authors: found.authors.map(id => name_of(known, id)),
  }
}

fn add(caller: SignedIn<Text>, request: Request, course: Str, name: Str) -> Response {
  database.write(request, caller, (state, tx) => {
    var found = access.as_editor(state, tx.user_id, course)
    found.authors.push_unique(member_named(tx.members, name).id)
    if found.authors.size > max_authors {
      fail error.conflict("The course has too many authors.", code: "too_many_authors")
    }

    state.courses.put(course, found)
    http.empty(204)
  })
}

fn remove(caller: SignedIn<Text>, request: Request, course: Str, name: Str) -> Response {
  database.write(request, caller, (state, tx) => {
    var found = access.as_editor(state, tx.user_id, course)
    author = member_named(tx.members, name).id
    if not found.authors.has(author) { fail error.not_found() }
    found.authors.retain(id => id != author)
    state.courses.put(course, found)
    http.empty(204)
  })
}
