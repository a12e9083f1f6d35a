// Who may do what. Any member may see a course's title and outline, so a refusal is a 403.
import error
import settings
import sha256
import ./state { Course, Enrollment, State }

const min_join_code_characters = 16

// Who may sign up. Codes are compared by their digests, so that timing doesn't give away a length.
pub type SignUp = open | by_code(digest: [u8; 32])

// `settings.secret` would take an empty JOIN_CODE as unset, and so open sign-up by mistake.
pub fn SignUp.from_settings() -> SignUp {
  code = Env.get("JOIN_CODE") else return :open
  if code.char_count() < min_join_code_characters {
    fail settings.invalid("JOIN_CODE", "must have at least {min_join_code_characters} characters")
  }

  :by_code(sha256.sha256(code))
}

// Fails unless someone who sends that code may sign up.
pub fn SignUp.check_code(self, sent: Str?) {
  :by_code(digest) = self else return
  if sent is some(code) and sha256.constant_time_eq(sha256.sha256(code), digest) { return }
  fail error.forbidden("You need the right code to sign up.", code: "wrong_code")
}

pub spec fn is_editor(state: State, member: Str, course_id: Str) -> Bool {
  state.courses.row(course_id) is some(course) and course.editor == member
}

pub spec fn is_writer(state: State, member: Str, course_id: Str) -> Bool {
  state.courses.row(course_id) is some(course)
    and (course.editor == member or course.authors.has(member))
}

// Returns the course if that member is its editor.
pub fn as_editor(state: State, member: Str, course_id: Str) -> Course {
  claim succeeds == is_editor(state, member, course_id)

  course = error.found(state.courses.get(course_id))
  if course.editor != member {
    fail error.forbidden("Only the course's editor may do that.", code: "not_the_editor")
  }

  course
}

// Returns the course if that member is its editor or one of its authors.
pub fn as_writer(state: State, member: Str, course_id: Str) -> Course {
  claim succeeds == is_writer(state, member, course_id)

  course = error.found(state.courses.get(course_id))
  if course.editor != member and not course.authors.has(member) {
    fail error.forbidden("Only the course's editor and authors may do that.", code: "not_an_author")
  }

  course
}

// Fails unless that member may join the course, or is taking it already.
pub fn check_admitted(state: State, member: Str, course_id: Str) {
  course = error.found(state.courses.get(course_id))
  if course.by_invitation
      and not state.invitations.has((course_id, member))
      and not state.is_taking(member, course_id) {
    fail error.forbidden("You need an invitation to join that course.", code: "not_invited")
  }
}

// Returns that member's enrollment if they're taking the course now.
pub fn as_learner(state: State, member: Str, course_id: Str) -> Enrollment {
  if state.enrollments.get((member, course_id)) is some(found) and not found.has_left {
    return found
  }

  fail error.new(404, "You aren't taking that course.", code: "not_enrolled")
}
