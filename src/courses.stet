// The routes that create courses, and that show them to any member.
import error
import json { Json }
import server/http { Created, Reply, Request, Response, SignedIn }
import server/verbs { Verbs }
import ./content { Title }
import ./paging { Listing, Wanted }
import ./state { Course, database }

const max_courses_per_editor = 10

pub fn add_routes(edit router: http.Router<Text>) {
  router.write("POST /courses", create)
  router.read("GET /courses", list)
}

data NewCourse is Json { title: Title }
data CourseView is Json { id: Text, title: Text }

fn create(caller: SignedIn<Text>, request: Request, new: NewCourse) -> Response {
  database.write(request, caller, (state, tx) => {
    if state.courses.count_by(it => it.editor, tx.user_id) >= max_courses_per_editor {
      fail error.conflict("You edit too many courses.", code: "too_many_courses")
    }

    id = tx.new_id()
    state.courses.insert(id, Course { title: new.title, editor: tx.user_id })
    Created(CourseView { id, title: new.title }).respond()
  })
}

fn list(_: SignedIn<Text>, request: Request, wanted: Wanted) -> Listing<CourseView> {
  database.read(request, state => {
    courses = state.courses.all()
    Listing(courses.page(wanted.from, wanted.limit, (id, course) => CourseView {
      id,
      title: course.title,
    }))
  })
}
