import ./commute { clock_at, commute_of }
import ./outline { SectionKey, outline_of, section }

// Whether a move gives Ann a catch-up. She has had a and half of c, and b was then put between
// them.
fn catches_up_after(key: SectionKey, before: SectionKey?) -> Bool {
  var outline = outline_of([section("a"), section("c", [5, 5]), section("d"), section("e")])
  var learner = Learner(commute_of(10))
  _ = learner.collect(outline, clock_at("2027-03-01"))
  outline.insert(section("b", before: "c"))

  var state = State {}
  state.outlines.put("tides", outline)
  state.enrollments.put(("ann", "tides"), Enrollment { name: "ann", learner })
  outline.move(key, before)
  Impact.of(state, "tides", outline, Moment.epoch()).needs_catch_up.has("ann")
}

test catches_up_after {
  "d", "c"  => true   // the section that's moved
  "c", none => true   // those that it passes
  "a", "d"  => true   // the rest of the one that she's in
  "e", "d"  => false  // It's all ahead of her.
  "b", "a"  => false  // That was a catch-up already.
  "a", "c"  => false
  "b", none => false  // It's new again.
  "c", "a"  => true   // b stops being one, but the rest of c becomes one.
}
