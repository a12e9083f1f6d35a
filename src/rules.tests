// These tests break each rule on purpose. The routes never do, so nothing else would notice if one
// were weakened or left out of `State.rules`.
import server/saved_state
import ./commute { clock_at, commute_by, commute_of, ride_on }
import ./content { Passage, SectionDraft, PartDraft }
import ./learner { Learner }
import ./outline { Edition, Outline, PartId, amend, outline_of, section }
import ./state { Correction, Course, Draft, Enrollment, Installment, Invitation }

// Eve edits course "c" and Al writes for it. Ann rides for 10 minutes, and has had two of its five
// 5-minute parts.
fn underway() -> State {
  var state = State {}
  state.courses.put("c", Course { title: "Tides", editor: "eve", authors: ["al"] })
  state.outlines.put("c", outline_of([section("a", [5, 5, 5, 5, 5])]))
  state.passages.put(("c", 1, 0, 1), Passage { text: "a1", summary: "a1" })
  state.corrections.put(("c", 1, 0, 1), Correction {
    note: "typo",
    catch_up: none,
    published_at: Moment.epoch(),
  })

  state.enrollments.put(("ann", "c"), Enrollment { name: "ann", learner: Learner(commute_of(10)) })
  deliver(edit state, "2027-03-01", 10)
  state
}

fn deliver(edit state: State, day: Str, minutes: Int) {
  var enrollment = state.enrollments.get(("ann", "c")) else panic("she's enrolled")
  enrollment.learner.commute = commute_of(minutes)
  pieces = enrollment.learner.collect(state.outline("c"), clock_at(day)).pieces
  state.installments.put(("ann", "c", ride_on(day)), Installment { pieces, titles: Map() })
  state.enrollments.put(("ann", "c"), enrollment)
}

// The name of the first rule that this edit breaks, or "" if it breaks none.
fn broken_by(member: Str, make_edit: fn(edit State)) -> Text {
  broken_from(underway(), member, make_edit)
}

fn broken_from(before: State, member: Str, make_edit: fn(edit State)) -> Text {
  var after = copy before, tx = saved_state.fake_tx(member, Moment.epoch())
  make_edit(edit after)
  saved_state.run_rules(before, after, edit tx)
  if tx.broken_rule is some(rule) { "{rule.text()}" } else { "" }
}

test "only its editor changes a course, publishes in it or invites to it" {
  rule = "only its editor changes a course, publishes in it or invites to it"
  passage = Passage { text: "x", summary: "x" }
  expect broken_by("eve", state => state.passages.put(("c", 1, 1, 1), passage)) == ""
  expect broken_by("al", state => state.passages.put(("c", 1, 1, 1), passage)) == rule
  expect broken_by("al", state => state.outlines.remove("c")) == rule
  expect broken_by("eve", state => state.invitations.put(("c", "al"), Invitation { name: "al" }))
    == ""
  expect broken_by("al", state => state.invitations.put(("c", "al"), Invitation { name: "al" }))
    == rule
  expect broken_by("al", state => state.corrections.remove(("c", 1, 0, 1))) == rule
  expect broken_by("al", state => state.courses.put("c", Course { title: "Mine", editor: "al" }))
    == rule
  expect broken_by("al", state => state.courses.put("d", Course { title: "Hers", editor: "eve" }))
    == rule
}

test "only a course's editor and authors change its drafts" {
  parts = [PartDraft { text: "x", minutes: 1, summary: none }]
  change: content.Change =
    :section(SectionDraft { key: "b", title: "B", before: none, parts: copy parts[..] })
  draft = Draft { change, size: 1, drafted_at: 1 }
  expect broken_by("al", state => state.drafts.put(("c", "d"), draft)) == ""
  expect broken_by("ann", state => state.drafts.put(("c", "d"), draft))
    == "only a course's editor and authors change its drafts"
}

const by_learner =
  "only its learner changes an enrollment or collects for it, though the editor may end it"

test "the editor may end an enrollment, and do nothing else to it" {
  key = ("ann", "c")
  expect broken_by("eve", state => state.end_enrollment("ann", "c")) == ""
  expect broken_by("al", state => state.end_enrollment("ann", "c")) == by_learner
  expect broken_by("eve", state => state.enrollments.remove(key)) == by_learner

  ann = underway().enrollments.get(key) else panic("she's enrolled")
  fresh = Enrollment { name: "ann", learner: Learner(commute_of(10)) }
  var slower = copy ann
  slower.learner.commute = commute_of(5)
  has_left = each(true, false)
  for (whose, enrollment) in [("bo", fresh), ("ann", fresh), ("ann", slower)] {
    changed = Enrollment { ..enrollment, has_left }
    expect broken_by("eve", state => state.enrollments.put((whose, "c"), changed)) == by_learner
  }

  var ended = underway()
  ended.end_enrollment("ann", "c")
  expect broken_from(ended, "eve", state => state.enrollments.put(key, ann)) == by_learner
}

test "nobody joins a course that's by invitation without one" {
  rule = "nobody joins a course that's by invitation without one"
  ann = underway().enrollments.get(("ann", "c")) else panic("she's enrolled")
  bo = Enrollment { name: "bo", learner: Learner(commute_of(10)) }
  var closed = underway()
  _ = closed.courses.update("c", course => course.by_invitation = true)
  closed.invitations.put(("another", "bo"), Invitation { name: "bo" })
  expect broken_from(closed, "ann", state => deliver(edit state, "2027-03-02", 10)) == ""
  expect broken_from(closed, "ann", state => state.end_enrollment("ann", "c")) == ""

  closed.end_enrollment("ann", "c")
  for (member, enrollment) in [("ann", ann), ("bo", bo)] {
    key = (member, "c")
    expect broken_from(closed, member, state => state.enrollments.put(key, enrollment)) == rule
    closed.invitations.put(("c", member), Invitation { name: member })
    expect broken_from(closed, member, state => state.enrollments.put(key, enrollment)) == ""
  }
}

test "only its learner collects an installment, and it has to fit" {
  expect broken_by("ann", state => deliver(edit state, "2027-03-02", 10)) == ""
  expect broken_by("eve", state => deliver(edit state, "2027-03-02", 10)) == by_learner
  expect broken_by("ann", state => deliver(edit state, "2027-03-02", 15))
    == "an installment fits its ride's minutes"
}

test "an installment has to fit the ride that it's for, and there has to be one" {
  rule = "an installment fits its ride's minutes"
  (timetable, expected) = each(
    ("tue 07:30 10; tue 17:00 5", ""),
    ("tue 17:00 10; tue 07:30 5", rule),
    ("wed 07:30 10", rule),
  )

  var before = underway()
  commute = commute_by(timetable.split(';').list())
  _ = before.enrollments.update(("ann", "c"), it => it.learner.commute = commute)
  expect broken_from(before, "ann", state => deliver(edit state, "2027-03-02", 10)) == expected
}

test "nothing runs over that a later ride, today or tomorrow, would hold" {
  rule = "nothing runs over that a later ride, today or tomorrow, would hold"
  (later, expected) =
    each(("tue 17:00 5", rule), ("wed 23:59 5", rule), ("wed 23:59 4", ""), ("thu 00:00 5", ""))
  var before = underway()
  commute = commute_by(["tue 07:30 3", later])
  _ = before.enrollments.update(("ann", "c"), it => it.learner.commute = commute)
  expect broken_from(before, "ann", state => deliver(edit state, "2027-03-02", 3)) == expected
}

test "what's delivered or published is never changed" {
  rule = "what's delivered or published is never changed"
  first = ("ann", "c", ride_on("2027-03-01"))
  expect broken_by("ann", state => state.installments.remove(first)) == rule
  expect broken_by("ann", state => _ = state.installments.update(first, it => it.pieces.clear()))
    == rule
  expect broken_by("eve", state => _ = state.passages.update(("c", 1, 0, 1), it => it.text = "x"))
    == rule
  expect broken_by("eve", state => state.corrections.remove(("c", 1, 0, 1))) == rule
}

test "no part is delivered twice as new" {
  rule = "no part is delivered twice as new"
  ann = underway().enrollments.get(("ann", "c")) else panic("she's enrolled")
  first =
    underway().installments.get(("ann", "c", ride_on("2027-03-01"))) else panic("she has had it")
  expect broken_by(
    "ann",
    state => state.installments.put(("ann", "c", ride_on("2027-03-02")), first),
  ) == rule
  expect broken_by("ann", state => state.enrollments.remove(("ann", "c"))) == rule

  starting_over = Enrollment { name: "ann", learner: Learner(commute_of(10)) }
  expect broken_by("ann", state => state.enrollments.put(("ann", "c"), starting_over)) == rule

  unrecorded = broken_by("ann", state => {
    deliver(edit state, "2027-03-02", 10)
    state.enrollments.put(("ann", "c"), ann)
  })

  expect unrecorded == rule
}

// The first rule that's broken if Eve gives her course that outline in place of `was`.
fn broken_by_outline(was: Outline, now: Outline?) -> Text {
  var before = underway()
  before.outlines.put("c", was)
  broken_from(before, "eve", state => {
    if now is some(outline) { state.outlines.put("c", outline) } else { state.outlines.remove("c") }
  })
}

test "a published section keeps its shape, and only a move changes its place" {
  rule = "a published section keeps its shape, and only a move changes its place"
  (a, b) = (section("a", [5, 5]), section("b"))
  was = outline_of([a, b])
  var grown = copy was
  grown.insert(section("between", before: "b"))
  amend(edit grown, "a", 2, 9, catch_up: 1)
  expect broken_by_outline(was, grown) == ""

  expect broken_by_outline(was, none) == rule
  for now in [
    outline_of([a]),
    outline_of([a, section("renamed")]),
    outline_of([a, section("b", before: "a")]),
    outline_of([a, section("b", prerequisites: ["a"])]),
    outline_of([section("a", [5]), b]),
    outline_of([section("a", [5, 5, 5]), b]),
    outline_of([section("a", [5, 1]), b]),
  ] {
    expect broken_by_outline(was, now) == rule
  }

  // A catch-up that learners may be waiting for can't just vanish.
  var without_catch_up = outline_of([a, b, section("between", before: "b")])
  amend(edit without_catch_up, "a", 2, 9)
  expect broken_by_outline(grown, without_catch_up) == rule
}

test "only a correction to its part withdraws a catch-up, and it never comes back" {
  rule = "a published section keeps its shape, and only a move changes its place"
  var was = outline_of([section("a", [5, 5])]), never_had_one = copy was
  amend(edit was, "a", 1, 5, catch_up: 1)
  var withdrawn = copy was, kept = copy was
  amend(edit withdrawn, "a", 1, 5, withdraws: true)
  expect broken_by_outline(was, withdrawn) == ""

  for part in [1, 2] { amend(edit never_had_one, "a", part, 5) }
  expect broken_by_outline(was, never_had_one) == rule

  for _ in 0..2 { amend(edit kept, "a", 1, 5) }
  expect broken_by_outline(withdrawn, kept) == rule
}

test "a move brings nothing else with it" {
  rule = "a published section keeps its shape, and only a move changes its place"
  (a, b) = (section("a", [5, 5]), section("b"))
  was = outline_of([a, b])
  var moved = copy was
  moved.move("b", "a")
  expect broken_by_outline(was, moved) == ""
  expect broken_by_outline(moved, was) == rule

  var grown = copy moved, corrected = copy moved, reshaped = outline_of([section("a", [5]), b])
  grown.insert(section("c"))
  amend(edit corrected, "a", 1, 5)
  reshaped.move("b", "a")
  for now in [grown, corrected, reshaped] { expect broken_by_outline(was, now) == rule }

  // Nor can it withdraw a catch-up.
  var with_catch_up = copy was, without = copy was
  amend(edit with_catch_up, "a", 1, 5, catch_up: 1)
  amend(edit without, "a", 1, 5)
  without.move("b", "a")
  expect broken_by_outline(with_catch_up, without) == rule
}

// Ann has had nothing yet of a course in which b needs a.
fn beginning() -> State {
  var state = underway()
  state.outlines.put("c", outline_of([section("a", [5, 5]), section("b", prerequisites: ["a"])]))
  state.installments.remove(("ann", "c", ride_on("2027-03-01")))
  state.enrollments.put(("ann", "c"), Enrollment { name: "ann", learner: Learner(commute_of(10)) })
  state
}

// A 5-minute part as it was first published, by its section's id and its index.
fn part(id: Edition, index: Int) -> Piece {
  Piece { kind: :new, part: PartId { section: id, index }, edition: id, minutes: 5 }
}

spec fn ann_may_get(state: State, pieces: [Piece]) -> Bool {
  may_come_next(state, "ann", "c", pieces)
}

test "no section comes before the whole of its prerequisites" {
  state = beginning()
  (a1, a2, b1) = (part(1, 0), part(1, 1), part(2, 0))
  claim ann_may_get(state, [a1, a2, b1])
  claim not ann_may_get(state, [b1])
  claim not ann_may_get(state, [a1, b1, a2])
  claim not ann_may_get(state, [a1, b1])
}

test "a section's parts come in order" {
  state = underway()
  claim ann_may_get(state, [part(1, 2), part(1, 3)])
  claim not ann_may_get(state, [part(1, 3)])
  claim not ann_may_get(state, [part(1, 3), part(1, 2)])
  claim not ann_may_get(state, [part(1, 2), part(1, 4)])
}

test "a piece is one published thing, with its published minutes" {
  var state = underway()
  _ = state.outlines.update("c", outline => amend(edit outline, "a", 1, 5, catch_up: 30))
  catch_up = Piece { ..part(1, 0), kind: :correction, edition: 2, minutes: 30 }
  recap = Piece { ..part(1, 0), kind: :recap, edition: 2, minutes: 1 }
  claim ann_may_get(state, [recap, catch_up, part(1, 2)])

  forged = [
    Piece { ..part(1, 2), minutes: 1 },
    Piece { ..part(1, 2), minutes: 15 },
    Piece { ..part(1, 2), edition: 2 },
    Piece { ..catch_up, minutes: 1 },
    Piece { ..catch_up, part: part(1, 1).part },
    Piece { ..recap, minutes: 30 },
    Piece { ..recap, edition: 1 },
    part(9, 0),
  ]

  claim every piece in forged { not ann_may_get(state, [piece]) }
}

test "a recap can't bring a part ahead of its turn" {
  claim not ann_may_get(underway(), [Piece { ..part(1, 4), kind: :recap, minutes: 1 }])
}

test "a recap can't run over, even by itself" {
  pieces = [Piece { ..part(1, 0), kind: :recap, minutes: 11 }]
  long = Installment { pieces: copy pieces[..], titles: Map() }
  expect broken_by(
    "ann",
    state => state.installments.put(("ann", "c", ride_on("2027-03-02")), long),
  ) == "an installment fits its ride's minutes"
}

test "no part comes twice in one installment" {
  claim not ann_may_get(underway(), [part(1, 2), part(1, 2)])
}

test "nothing counts as read unless it was delivered" {
  rule = "nothing counts as read unless it was delivered"
  second = ("ann", "c", ride_on("2027-03-02"))
  never_saved = broken_by("ann", state => {
    deliver(edit state, "2027-03-02", 10)
    state.installments.remove(second)
  })

  cut_short = broken_by("ann", state => {
    deliver(edit state, "2027-03-02", 10)
    _ = state.installments.update(second, it => it.pieces.truncate(1))
  })

  ann = underway().enrollments.get(("ann", "c")) else panic("she's enrolled")
  expect never_saved == rule and cut_short == rule
  expect broken_by("bo", state => state.enrollments.put(("bo", "c"), ann)) == rule
}

// Both of the parts that Ann has had are then corrected, each with a 5-minute catch-up.
fn corrected() -> State {
  var state = underway()
  for number in [1, 2] {
    _ = state.outlines.update("c", outline => amend(edit outline, "a", number, 5, catch_up: 5))
  }

  state
}

test "a catch-up comes once, in its turn, to someone who had the old text" {
  before = corrected()
  first = Piece { ..part(1, 0), kind: :correction, edition: 2 }
  second = Piece { ..part(1, 1), kind: :correction, edition: 3 }
  claim ann_may_get(before, [first, second])
  claim not ann_may_get(before, [second])
  claim not ann_may_get(before, [first, first])

  var after = copy before
  deliver(edit after, "2027-03-02", 10)
  claim not ann_may_get(after, [first])
  claim settles_catch_ups(before, after, "ann", "c", [first, second])
  claim not settles_catch_ups(before, after, "ann", "c", [first])
  claim not settles_catch_ups(before, before, "ann", "c", [first])

  skipped = broken_from(before, "ann", state => {
    deliver(edit state, "2027-03-02", 10)
    state.installments.remove(("ann", "c", ride_on("2027-03-02")))
  })

  expect skipped == "nothing counts as read unless it was delivered"
}

test "one change can't deliver the same installment for two days" {
  twice = broken_by("ann", state => {
    deliver(edit state, "2027-03-03", 10)
    new = state.installments.get(("ann", "c", ride_on("2027-03-03")))
      else panic("she has just had it")
    state.installments.put(("ann", "c", ride_on("2027-03-02")), new)
  })

  expect twice == "a learner gets one installment at a time"
}
