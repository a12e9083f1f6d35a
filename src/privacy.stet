// Proves that no read tells a member anything about drafts, texts, corrections or installments that
// aren't theirs to see. Nothing calls this code. Each function makes a reply, changes a secret and
// makes it again.
//
// A proof can't compare two walks of a table that has changed, so the member's own lists are left
// out. Each `listing_for` claims that its items are their own, and privacy.tests tries the rest.
import error
import time { Date }
import ./access
import ./admission
import ./commute { RideId }
import ./content { Passage }
import ./courses
import ./drafts
import ./enrollments
import ./installments
import ./paging { Listing, Wanted }
import ./publishing
import ./state { Correction, Course, Draft, Enrollment, Installment, Invitation, State, TextKey }

// Every GET route that reads the stored data, with its parameters. Add a case for each new one.
pub type Get =
  | course_list(wanted: Wanted)
  | outline(course: Text)
  | section(course: Text, key: Text)
  | writers(course: Text)
  | draft_list(course: Text, wanted: Wanted)
  | draft(course: Text, id: Text)
  | preview(course: Text, draft: Text, now: Moment)
  | learner_list(course: Text, wanted: Wanted)
  | enrollment_list(wanted: Wanted)
  | enrollment(course: Text, now: Moment)
  | installment_list(course: Text, wanted: Wanted)
  | first_installment(course: Text, date: Date)
  | installment(course: Text, ride: RideId)

type Reply =
  | course_list(Listing<courses.CourseView>)
  | outline(courses.OutlineView)
  | section(courses.SectionView)
  | writers(Course)
  | draft_list(Listing<drafts.DraftLine>)
  | draft(drafts.DraftView)
  | preview(publishing.Preview)
  | learner_list(Listing<admission.LearnerLine>)
  | enrollment_list(Listing<enrollments.EnrollmentLine>)
  | enrollment(enrollments.EnrollmentView)
  | installment_list(Listing<installments.InstallmentLine>)
  | installment(installments.InstallmentView)
  | refusal(error.Error)

fn reply_to(state: State, member: Str, get: Get) -> Reply {
  answer(state, member, get) catch refusal { :refusal(refusal) }
}

fn answer(state: State, member: Str, get: Get) -> Reply {
  match get {
    :course_list(wanted) => :course_list(courses.listing(state, wanted))
    :outline(course) => :outline(courses.outline_of(state, course))
    :section(course, key) => :section(courses.section_for(state, member, course, key))
    :writers(course) => :writers(access.as_writer(state, member, course))
    :draft_list(course, wanted) => :draft_list(drafts.listing_for(state, member, course, wanted))
    :draft(course, id) => :draft(drafts.draft_for(state, member, course, id))
    :preview(course, draft, now) =>
      :preview(publishing.preview_for(state, member, course, draft, now))
    :learner_list(course, wanted) =>
      :learner_list(admission.listing_for(state, member, course, wanted))
    :enrollment_list(wanted) => :enrollment_list(enrollments.listing_for(state, member, wanted))
    :enrollment(course, now) => :enrollment(enrollments.enrollment_for(state, member, course, now))
    :installment_list(course, wanted) =>
      :installment_list(installments.listing_for(state, member, course, wanted))
    :first_installment(course, date) =>
      :installment(installments.first_installment_for(state, member, course, date))
    :installment(course, ride) =>
      :installment(installments.installment_for(state, member, course, ride))
  }
}

// These two don't call access.stet, or a mistake there would change the rule along with the code.
fn edits(state: State, member: Str, course: Str) -> Bool {
  state.courses.get(course) is some(found) and found.editor == member
}

fn writes_for(state: State, member: Str, course: Str) -> Bool {
  state.courses.get(course) is some(found) and (found.editor == member or found.authors.has(member))
}

fn is_own_installment(state: State, member: Str, get: Get) -> Bool {
  match get {
    :installment(course, ride) => state.installments.has((member, course, ride))
    :first_installment(course, date) => not state.rides_taken(member, course, date).is_empty()
    else => false
  }
}

// Adding, changing or discarding a draft makes no difference to anyone but its course's writers.
pub fn drafts_are_hidden(
  edit state: State,
  member: Str,
  get: Get,
  key: (Text, Text),
  other: Draft?,
) -> ProofOnly<Bool> fails nothing {
  claim result

  if writes_for(state, member, key.0) { return proof_only(true) }
  if get is :draft_list(course, _) and writes_for(state, member, course) { return proof_only(true) }

  before = reply_to(state, member, get)
  if other is some(draft) { state.drafts.put(key, draft) } else { state.drafts.remove(key) }
  after = reply_to(state, member, get)

  // The routes are too many to compare in one search.
  prove if get is :section(..) { identical(before, after) }
  prove if get is :draft_list(..) { identical(before, after) }
  prove if get is :draft(..) { identical(before, after) }
  prove if get is :preview(..) { identical(before, after) }
  prove if get is :first_installment(..) { identical(before, after) }
  prove if get is :installment(..) { identical(before, after) }  // It shares that one's view.
  proof_only(identical(before, after))
}

// Nor does an installment, to anyone but its learner.
pub fn installments_are_hidden(
  edit state: State,
  member: Str,
  get: Get,
  key: (Text, Text, RideId),
  other: Installment?,
) -> ProofOnly<Bool> fails nothing {
  claim result

  if key.0 == member or get is :installment_list(..) { return proof_only(true) }

  before = reply_to(state, member, get)
  if other is some(it) { state.installments.put(key, it) } else { state.installments.remove(key) }
  after = reply_to(state, member, get)
  proof_only(identical(before, after))
}

// Nor does an enrollment, apart from an editor's previews and list of learners.
pub fn enrollments_are_hidden(
  edit state: State,
  member: Str,
  get: Get,
  key: (Text, Text),
  other: Enrollment?,
) -> ProofOnly<Bool> fails nothing {
  claim result

  if key.0 == member or get is :enrollment_list(..) | :installment_list(..) {
    return proof_only(true)
  }

  if get is :preview(course, _, _) and edits(state, member, course) { return proof_only(true) }
  if get is :learner_list(course, _) and edits(state, member, course) { return proof_only(true) }

  before = reply_to(state, member, get)
  if other is some(it) { state.enrollments.put(key, it) } else { state.enrollments.remove(key) }
  after = reply_to(state, member, get)
  proof_only(identical(before, after))
}

// Nor does an invitation, apart from an editor's list of learners.
pub fn invitations_are_hidden(
  edit state: State,
  member: Str,
  get: Get,
  key: (Text, Text),
  other: Invitation?,
) -> ProofOnly<Bool> fails nothing {
  claim result

  if get is :learner_list(course, _) and edits(state, member, course) { return proof_only(true) }

  before = reply_to(state, member, get)
  if other is some(it) { state.invitations.put(key, it) } else { state.invitations.remove(key) }
  after = reply_to(state, member, get)
  proof_only(identical(before, after))
}

// Nor does a published text, so no read lets a learner get ahead. That leaves out the two replies
// that are made of texts: an installment that the member has been given, and a section, which
// `section_for` claims that only its course's writers get.
pub fn texts_are_hidden(
  edit state: State,
  member: Str,
  get: Get,
  key: TextKey,
  other: Passage,
) -> ProofOnly<Bool> fails nothing {
  claim result

  if get is :section(..) or is_own_installment(state, member, get) { return proof_only(true) }

  before = reply_to(state, member, get)
  state.passages.put(key, other)
  after = reply_to(state, member, get)
  proof_only(identical(before, after))
}

// Nor does a correction's note or catch-up, to anyone but its course's writers. That leaves out the
// member's own installments, whose notes `installment_for` has a claim about, and the list of them.
pub fn corrections_are_hidden(
  edit state: State,
  member: Str,
  get: Get,
  key: TextKey,
  other: Correction,
) -> ProofOnly<Bool> fails nothing {
  claim result

  if writes_for(state, member, key.0) { return proof_only(true) }
  if get is :installment_list(..) or is_own_installment(state, member, get) {
    return proof_only(true)
  }

  before = reply_to(state, member, get)
  state.corrections.put(key, other)
  after = reply_to(state, member, get)
  proof_only(identical(before, after))
}
