import ./outline { amend, outline_of, section }

// Writes pieces as in "a1 a2 catch_up:b1", which is the first two parts of a and the first of b.
pub fn spelled(outline: Outline, pieces: [Piece]) -> Text {
  pieces
    .map(piece => {
      label = if piece.kind is :new { "" } else { "{piece.kind.name}:" }
      "{label}{outline.section_of(piece.part).key}{piece.part.index + 1}"
    })
    .join(" ")
}

// Takes every installment that's left, and writes them with a bar between.
fn read_to_end(edit progress: Progress, outline: Outline, minutes: Minutes) -> Text {
  var installments = List<Text>()
  loop {
    pieces = progress.advance(outline, minutes, :not_due)
    if pieces.is_empty() { return installments.join(" | ") }
    installments.push(spelled(outline, pieces))
  }
}

fn packed(minutes: Minutes) -> Text {
  var progress = Progress {}
  outline = outline_of([section("a", [5, 5, 5]), section("b", [20]), section("c", [4, 6])])
  read_to_end(edit progress, outline, minutes)
}

test packed {
  1  => "a1 | a2 | a3 | b1 | c1 | c2"
  9  => "a1 | a2 | a3 | b1 | c1 | c2"
  10 => "a1 a2 | a3 | b1 | c1 c2"
  25 => "a1 a2 a3 | b1 c1 | c2"
  44 => "a1 a2 a3 b1 c1 | c2"
  45 => "a1 a2 a3 b1 c1 c2"
}

test "an insertion is a catch-up only for a learner who has begun something after it" {
  var outline = outline_of([section("a"), section("c", [5, 5])])
  var (at_a, in_c, done) = (Progress {}, Progress {}, Progress {})
  _ = at_a.advance(outline, 5, :not_due)
  _ = in_c.advance(outline, 10, :not_due)
  _ = done.advance(outline, 15, :not_due)

  outline.insert(section("b", [5, 5], before: "c"))
  outline.insert(section("d"))
  expect read_to_end(edit at_a, outline, 15) == "b1 b2 c1 | c2 d1"
  expect read_to_end(edit in_c, outline, 5) == "catch_up:b1 | catch_up:b2 | c2 | d1"
  expect read_to_end(edit done, outline, 15) == "catch_up:b1 catch_up:b2 d1"
}

test "an empty course has nothing to deliver" {
  var progress = Progress {}
  expect progress.advance(Outline(), 10, :not_due).is_empty()
}

// The next installment of a learner who has had a's four parts, and has b's 10 minutes left.
fn after_absence(minutes: Minutes, recap: Recap) -> Text {
  var progress = Progress {}
  outline = outline_of([section("a", [1, 1, 1, 1]), section("b", [10])])
  _ = progress.advance(outline, 4, :not_due)
  spelled(outline, progress.advance(outline, minutes, recap))
}

test after_absence {
  30, :not_due => "b1"
  30, :due     => "recap:a2 recap:a3 recap:a4 b1"
  11, :due     => "recap:a4 b1"
  10, :due     => "recap:a2 recap:a3 recap:a4"
  2, :due      => "recap:a3 recap:a4"
  12, :if_room => "recap:a3 recap:a4 b1"
  10, :if_room => "b1"
}

test "there's no recap with nothing to follow it" {
  var progress = Progress {}
  outline = outline_of([section("a")])
  _ = progress.advance(outline, 5, :not_due)
  expect progress.advance(outline, 5, :due).is_empty()
}

test "a correction's catch-up comes once, and only to those who had the old text" {
  var outline = outline_of([section("a", [5, 5, 5])])
  var (behind, ahead) = (Progress {}, Progress {})
  _ = behind.advance(outline, 5, :not_due)
  _ = ahead.advance(outline, 10, :not_due)

  amend(edit outline, "a", 2, 6, catch_up: 2)
  amend(edit outline, "a", 2, 6, catch_up: 20)
  amend(edit outline, "a", 1, 5)
  expect read_to_end(edit behind, outline, 10) == "a2 | a3"
  expect read_to_end(edit ahead, outline, 10) == "correction:a2 | correction:a2 | a3"
}

test "a recap of a corrected part doesn't stand in for its catch-up" {
  var outline = outline_of([section("a")]), progress = Progress {}
  _ = progress.advance(outline, 5, :not_due)
  amend(edit outline, "a", 1, 5, catch_up: 5)
  expect progress.advance(outline, 5, :due).map(piece => (piece.kind, piece.edition))
    == [(:recap, 2)]
  expect read_to_end(edit progress, outline, 5) == "correction:a1"
}
