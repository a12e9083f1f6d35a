// The editor publishes a draft. Previews, corrections and moves have files of their own.
import server/scenarios
import ./content { MoveDraft }
import ./helpers {
  confirm, new_course, new_draft, refusal, release, section, sign_up, try_to_publish, with_server,
}
import ./outline { outline_of }
import ./state { Course }

test "the editor publishes a draft once, after its prerequisites" with scenarios {
  with_server(() => {
    (eve, al, ann) = (sign_up("eve"), sign_up("al"), sign_up("ann"))
    course = new_course(eve)
    _ = eve.put("{course}/authors/al", "")
    draft = new_draft(al, course, section("b", [5, 7], prerequisites: ["a"]))
    expect refusal(release(eve, draft)) == "409 unknown_prerequisite"
    helpers.publish(eve, course, section("a", [5]))
    expect refusal(al.get("{draft}/preview")) == "403 not_the_editor"
    preview = eve.get("{draft}/preview")
    expect refusal(confirm(al, draft, preview)) == "403 not_the_editor"
    expect confirm(eve, draft, preview).int_at("edition") == 2
    expect confirm(eve, draft, preview).status() == 404

    expect ann.get(course).json_at("sections.1")
      == `{"key":"b","title":"On b","prerequisites":["a"],"part_minutes":[5,7]}`
    expect al.get("{course}/sections/b").text_at("parts.1.text") == "b2"
    expect refusal(ann.get("{course}/sections/b")) == "403 not_an_author"
  })
}

test "a section that doesn't fit the outline isn't published" with scenarios {
  with_server(() => {
    eve = sign_up("eve")
    course = new_course(eve)
    helpers.publish(eve, course, section("a", [5]))
    for (draft, expected) in [
      (section("a", [5]), "409 key_taken"),
      (section("b", [5], before: "x"), "409 unknown_section"),
      (section("b", [5], prerequisites: ["a"], before: "a"), "409 prerequisite_comes_later"),
    ] {
      expect refusal(try_to_publish(eve, course, draft)) == expected
    }

    expect eve.get(course).int_at("edition") == 1
  })
}

test "a course that has published its 10 MB can still have a move" {
  var state = State {}
  state.courses.put("c", Course { title: "Tides", editor: "eve", published_bytes: 10_000_000 })
  state.outlines.put("c", outline_of([outline.section("a"), outline.section("b")]))
  change: Change = :move(MoveDraft { section: "a", before: none })
  state.drafts.put(("c", "d"), Draft { change, size: change.size(), drafted_at: 2 })

  preview = preview_for(state, "eve", "c", "d", Moment.epoch())
  expect publish_draft(edit state, "eve", "c", "d", preview.confirmation, Moment.epoch()) == 3
  expect state.courses.get("c")?.published_bytes == 10_000_000
}
