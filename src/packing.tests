import ./outline { outline_of, section }

// Writes pieces as in "a1 a2 catch_up:b1", which is the first two parts of a and the first of b.
pub fn spelled(outline: Outline, pieces: [Piece]) -> Text {
  pieces
    .map(piece => {
      found =
        outline.sections.first_where(it => it.id == piece.part.section) else panic("no section")
      label = if piece.kind is :new { "" } else { "{piece.kind.name}:" }
      "{label}{found.key}{piece.part.index + 1}"
    })
    .join(" ")
}

// Takes every installment that's left, and writes them with a bar between.
fn read_to_end(edit progress: Progress, outline: Outline, minutes: Minutes) -> Text {
  var installments = List<Text>()
  loop {
    pieces = progress.advance(outline, minutes)
    if pieces.is_empty() { return installments.join(" | ") }
    installments.push(spelled(outline, pieces))
  }
}

fn packed(minutes: Minutes) -> Text {
  var progress = Progress {}
  outline = outline_of([section("a", [5, 5, 5]), section("b", [20]), section("c", [4, 6])])
  read_to_end(edit progress, outline, minutes)
}

test packed {
  1  => "a1 | a2 | a3 | b1 | c1 | c2"
  9  => "a1 | a2 | a3 | b1 | c1 | c2"
  10 => "a1 a2 | a3 | b1 | c1 c2"
  25 => "a1 a2 a3 | b1 c1 | c2"
  44 => "a1 a2 a3 b1 c1 | c2"
  45 => "a1 a2 a3 b1 c1 c2"
}

test "an insertion is a catch-up only for a learner who has begun something after it" {
  var outline = outline_of([section("a"), section("c", [5, 5])])
  var (at_a, in_c, done) = (Progress {}, Progress {}, Progress {})
  _ = at_a.advance(outline, 5)
  _ = in_c.advance(outline, 10)
  _ = done.advance(outline, 15)

  outline.insert(section("b", [5, 5], before: "c"))
  outline.insert(section("d"))
  expect read_to_end(edit at_a, outline, 15) == "b1 b2 c1 | c2 d1"
  expect read_to_end(edit in_c, outline, 5) == "catch_up:b1 | catch_up:b2 | c2 | d1"
  expect read_to_end(edit done, outline, 15) == "catch_up:b1 catch_up:b2 d1"
}

test "an empty course has nothing to deliver" {
  var progress = Progress {}
  expect progress.advance(Outline(), 10).is_empty()
}
