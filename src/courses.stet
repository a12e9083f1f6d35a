// The routes that create courses, and that show what they have published.
import error
import json { Json }
import server/http { Created, Reply, Request, Response, SignedIn }
import server/verbs { Verbs }
import ./access
import ./outline { Edition, PartId, SectionKey, Title }
import ./paging { Listing, Wanted }
import ./state { Course, State, database, text_key }

const max_courses_per_editor = 10

pub fn add_routes(edit router: http.Router<Text>) {
  router.write("POST /courses", create)
  router.read("GET /courses", list)
  router.read("GET /courses/:course", show)
  router.read("GET /courses/:course/sections/:key", show_section)
}

data NewCourse is Json { title: Title }
pub data CourseView is Json { id: Text, title: Text }

fn create(caller: SignedIn<Text>, request: Request, new: NewCourse) -> Response {
  database.write(request, caller, (state, tx) => {
    if state.courses.count_by(it => it.editor, tx.user_id) >= max_courses_per_editor {
      fail error.conflict("You edit too many courses.", code: "too_many_courses")
    }

    id = tx.new_id()
    state.courses.insert(id, Course { title: new.title, editor: tx.user_id })
    Created(CourseView { id, title: new.title }).respond()
  })
}

fn list(_: SignedIn<Text>, request: Request, wanted: Wanted) -> Listing<CourseView> {
  database.read(request, state => listing(state, wanted))
}

pub fn listing(state: State, wanted: Wanted) -> Listing<CourseView> {
  courses = state.courses.all()
  Listing(courses.page(wanted.from, wanted.limit, (id, course) => CourseView {
    id,
    title: course.title,
  }))
}

pub data SectionLine is Json {
  key: Text,
  title: Text,
  prerequisites: List<SectionKey>,
  part_minutes: List<Int>,
}

pub data OutlineView is Json {
  id: Text,
  title: Text,
  by_invitation: Bool,
  edition: Edition,
  sections: List<SectionLine>,
}

fn show(_: SignedIn<Text>, request: Request, course: Str) -> OutlineView {
  database.read(request, state => outline_of(state, course))
}

pub fn outline_of(state: State, course: Str) -> OutlineView {
  Course { title, by_invitation, .. } = error.found(state.courses.get(course))
  outline = state.outline(course)
  sections = outline.sections.map(section => SectionLine {
    key: section.key,
    title: section.title,
    prerequisites: section.prerequisites,
    part_minutes: section.parts.map(part => part.minutes),
  })

  OutlineView { id: course, title, by_invitation, edition: outline.edition, sections }
}

pub data PartView is Json { text: Text, minutes: Int, summary: Text }

// `edition` is the course's, for a correction's `written_from`.
pub data SectionView is Json { key: Text, title: Text, edition: Edition, parts: List<PartView> }

fn show_section(caller: SignedIn<Text>, request: Request, course: Str, key: Str) -> SectionView {
  database.read(request, state => section_for(state, caller.id, course, key))
}

// Learners can't use this, or they could read a section ahead of its prerequisites.
pub fn section_for(state: State, member: Str, course: Str, key: Str) -> SectionView {
  claim if succeeds { access.is_writer(state, member, course) }

  _ = access.as_writer(state, member, course)
  outline = state.outline(course)
  section = outline.sections[error.found(outline.position(key))]
  var parts = List<PartView>()
  for index, part in section.parts {
    passage = state.passage(text_key(course, PartId { section: section.id, index }, part.edition))
    parts.push(PartView { text: passage.text, minutes: part.minutes, summary: passage.summary })
  }

  SectionView { key, title: section.title, edition: outline.edition, parts }
}
