// Returns an insertion whose title is its key.
pub fn section(
  key: SectionKey,
  part_minutes: List<Minutes> = [5],
  prerequisites: List<SectionKey> = [],
  before: SectionKey? = none,
) -> Insertion {
  Insertion { key, title: key, prerequisites, part_minutes, before }
}

pub fn outline_of(insertions: [Insertion]) -> Outline {
  var outline = Outline {}
  for insertion in insertions { outline.insert(insertion) }
  outline
}

// Corrects a part, counted from 1, as of the latest edition.
pub fn amend(
  edit outline: Outline,
  key: SectionKey,
  part: Int,
  minutes: Minutes,
  catch_up: Minutes? = none,
  withdraws: Bool = false,
) {
  outline.correct(Amendment {
    section: key,
    index: part - 1,
    minutes,
    catch_up_minutes: catch_up,
    withdraws_catch_ups: withdraws,
    last_seen: outline.edition,
  })
}

test "a section goes at the end, or ahead of the one that it names" {
  outline = outline_of([
    section("a"),
    section("c", prerequisites: ["a"]),
    section("b", prerequisites: ["a"], before: "c"),
    section("intro", before: "a"),
  ])
  expect outline.sections.map(it => "{it.key}{it.id}").join(" ") == "intro4 a1 b3 c2"
  expect outline.edition == 4
}

test "a section that doesn't fit is refused" {
  var outline = outline_of([section("a"), section("b")])
  expect outline.insert(section("a")) fails :key_taken
  expect outline.insert(section("c", before: "x")) fails :unknown_section
  expect outline.insert(section("c", prerequisites: ["a", "x"])) fails :unknown_prerequisite
  expect outline.insert(section("c", prerequisites: ["c"])) fails :unknown_prerequisite
  expect outline.insert(
    section("c", prerequisites: ["b"], before: "b")
  ) fails :prerequisite_comes_later
  expect outline.insert(
    section("c", prerequisites: ["b"], before: "a")
  ) fails :prerequisite_comes_later
}

// The order after a move, or why it's refused, in a course of a to e in which d needs b.
fn moved(key: SectionKey, before: SectionKey?) -> Text {
  needs_b = section("d", prerequisites: ["b"])
  var outline = outline_of([section("a"), section("b"), section("c"), needs_b, section("e")])
  outline.move(key, before) catch misfit { return misfit.name }
  expect outline.edition == 6
  outline.sections.map(it => it.key).join(" ")
}

test moved {
  "e", "a"  => "e a b c d"
  "a", "c"  => "b a c d e"
  "a", none => "b c d e a"
  "d", "c"  => "a b d c e"
  "b", "d"  => "a c b d e"
  "d", "b"  => "prerequisite_comes_later"
  "d", "a"  => "prerequisite_comes_later"
  "b", "e"  => "needed_earlier"
  "b", none => "needed_earlier"
  "a", "a"  => "already_there"
  "a", "b"  => "already_there"
  "e", none => "already_there"
  "x", "a"  => "unknown_section"
  "a", "x"  => "unknown_section"
  "x", "x"  => "unknown_section"
}

test "a course has at most 500 sections and 2,000 parts" {
  var many = Outline {}
  for n in 0..500 { many.insert(section("s{n}")) }
  expect many.insert(section("more")) fails :course_full

  var long = outline_of([section("a", List.filled_by(1999, _ => 1))])
  expect long.insert(section("b", [1, 1])) fails :course_full
  expect long.insert(section("b", [1])) succeeds
}

test is_section_key {
  "tides-2" => true
  ""        => false
  "Tides"   => false
  "a/b"     => false
}

test "a correction changes one part, unless that has been corrected since it was drafted" {
  var outline = outline_of([section("a", [5, 5])])
  amendment = Amendment { section: "a", index: 1, minutes: 8, title: "A", last_seen: 1 }
  outline.correct(amendment)
  expect outline.sections[0].parts
    == [Part { minutes: 5, edition: 1 }, Part { minutes: 8, edition: 2 }]
  expect outline.sections[0].title == "A"

  expect outline.correct(amendment) fails :corrected_since
  expect outline.correct(Amendment { ..amendment, index: 2 }) fails :unknown_part
  expect outline.correct(Amendment { ..amendment, section: "b" }) fails :unknown_section
  expect outline.correct(Amendment { ..amendment, index: 0 }) succeeds
}

test "a course has at most 1,000 corrections with a catch-up" {
  var outline = outline_of([section("a")])
  for _ in 0..1000 { amend(edit outline, "a", 1, 5, catch_up: 1) }
  expect amend(edit outline, "a", 1, 5, catch_up: 1) fails :course_full
  expect amend(edit outline, "a", 1, 5) succeeds
}

test "withdrawn catch-ups don't count against the 1,000" {
  var outline = outline_of([section("a", [5, 5, 5])])
  for n in 0..1000 {
    amend(edit outline, "a", if n < 2 { 1 } else { 2 }, 5, catch_up: 1)
  }

  expect amend(edit outline, "a", 3, 5, catch_up: 1, withdraws: true) fails :course_full
  expect amend(edit outline, "a", 1, 5, catch_up: 1, withdraws: true) succeeds
  expect amend(edit outline, "a", 3, 5, catch_up: 1) succeeds
  expect amend(edit outline, "a", 3, 5, catch_up: 1) fails :course_full
}

type Choice = Int where 0 <= it <= 2

// A correction that was drafted `age` editions before it's published.
data Revision { section: Choice, index: Choice, title: Choice?, age: Choice }

test "a correction replaces only what its author had seen" (revisions: List<Revision>) {
  var editions: List<Outline> = [outline_of(["a", "b", "c"].map(key => section(key, [5, 5, 5])))]
  for revision in revisions {
    var outline = copy editions[editions.size - 1]
    drafted_in = copy editions[max(0, editions.size - 1 - revision.age)]
    seen = drafted_in.sections[revision.section]
    was = copy outline.sections[revision.section]
    title = revision.title.map(number => "Title {number}")
    amendment = Amendment {
      section: was.key,
      index: revision.index,
      minutes: 5,
      title,
      last_seen: drafted_in.edition,
    }

    outline.correct(amendment) catch _ {
      // It's only refused if its part has changed, or if it would rename a section that has.
      renames = title is some(new) and new != was.title
      expect was.parts[revision.index] != seen.parts[revision.index] or (renames and was != seen)
      continue
    }

    now = outline.sections[revision.section]
    expect now.title == was.title or was.title == seen.title
    for at, part in was.parts { expect now.parts[at] == part or part == seen.parts[at] }
    editions.push(outline)
  }
}
