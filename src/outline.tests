// Returns an insertion whose title is its key.
pub fn section(
  key: SectionKey,
  part_minutes: List<Minutes> = [5],
  prerequisites: List<SectionKey> = [],
  before: SectionKey? = none,
) -> Insertion {
  Insertion { key, title: key, prerequisites, part_minutes, before }
}

pub fn outline_of(insertions: [Insertion]) -> Outline {
  var outline = Outline {}
  for insertion in insertions { outline.insert(insertion) }
  outline
}

test "a section goes at the end, or ahead of the one that it names" {
  outline = outline_of([
    section("a"),
    section("c", prerequisites: ["a"]),
    section("b", prerequisites: ["a"], before: "c"),
    section("intro", before: "a"),
  ])
  expect outline.sections.map(it => "{it.key}{it.id}").join(" ") == "intro4 a1 b3 c2"
  expect outline.edition == 4
}

test "a section that doesn't fit is refused" {
  var outline = outline_of([section("a"), section("b")])
  expect outline.insert(section("a")) fails :key_taken
  expect outline.insert(section("c", before: "x")) fails :unknown_section
  expect outline.insert(section("c", prerequisites: ["a", "x"])) fails :unknown_prerequisite
  expect outline.insert(section("c", prerequisites: ["c"])) fails :unknown_prerequisite
  expect outline.insert(
    section("c", prerequisites: ["b"], before: "b")
  ) fails :prerequisite_comes_later
  expect outline.insert(
    section("c", prerequisites: ["b"], before: "a")
  ) fails :prerequisite_comes_later
}

test "a course has at most 500 sections and 2,000 parts" {
  var many = Outline {}
  for n in 0..500 { many.insert(section("s{n}")) }
  expect many.insert(section("more")) fails :course_full

  var long = outline_of([section("a", List.filled_by(1999, _ => 1))])
  expect long.insert(section("b", [1, 1])) fails :course_full
  expect long.insert(section("b", [1])) succeeds
}

test is_section_key {
  "tides-2" => true
  ""        => false
  "Tides"   => false
  "a/b"     => false
}
