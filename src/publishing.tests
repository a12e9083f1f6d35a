import ./content { MoveDraft }
import ./outline { outline_of, section }
import ./state { Course }

test "a course that has published its 10 MB can still have a move" {
  var state = State {}
  state.courses.put("c", Course { title: "Tides", editor: "eve", published_bytes: 10_000_000 })
  state.outlines.put("c", outline_of([section("a"), section("b")]))
  change: Change = :move(MoveDraft { section: "a", before: none })
  state.drafts.put(("c", "d"), Draft { change, size: change.size(), drafted_at: 2 })

  preview = preview_for(state, "eve", "c", "d", Moment.epoch())
  expect publish_draft(edit state, "eve", "c", "d", preview.confirmation, Moment.epoch()) == 3
  expect state.courses.get("c")?.published_bytes == 10_000_000
}
