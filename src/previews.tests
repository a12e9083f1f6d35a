// What the editor publishes is the draft that her preview showed.
import server/scenarios
import ./helpers {
  Part, confirm, correction, new_course, new_draft, publish, refusal, section, section_with,
  sign_up, with_server,
}

with scenarios

// A draft of each kind with every field, and for each field a text to replace and its replacement.
// One replacement changes nothing.
fn rewrites() -> List<(Text, Text, Text)> {
  part = Part { text: "new1", minutes: 7, summary: "gist" }
  insertion = section_with("new", [part], prerequisites: ["a"], before: "b")
  amendment = correction(
    "a",
    1,
    "fixed",
    7,
    summary: "gist",
    catch_up: 3,
    title: "Renamed",
    written_from: 2,
    withdraws: true,
  )
  in_both = [(`"gist"`, `"rude"`), (":7", ":8"), ("gist", "gist")]
  in_insertion = [
    (`"new"`, `"newer"`),
    ("On new", "Rude"),
    (`["a"]`, "[]"),
    (`"b"`, "null"),
    ("new1", "rude"),
  ]

  in_amendment = [
    (`"a"`, `"b"`),
    (":1", ":2"),
    (":2", ":1"),
    ("true", "false"),
    ("now fixed", "rude"),
    ("Renamed", "Rude"),
    (`"fixed"`, `"rude"`),
    ("see fixed", "rude"),
    (":3", ":4"),
  ]

  (in_both[..] + in_insertion[..]).map(((was, now)) => (insertion, "{was}", "{now}"))
    + (in_both[..] + in_amendment[..]).map(((was, now)) => (amendment, "{was}", "{now}"))
}

test "a confirmation publishes a draft just if it's the one that the preview showed" {
  (written, was, now) = each(rewrites())
  expect written.count(was) == 1
  with_server(() => {
    eve = sign_up("eve")
    course = new_course(eve)
    for key in ["a", "b"] { publish(eve, course, section(key, [5, 5])) }
    (draft, twin) = (new_draft(eve, course, written), new_draft(eve, course, written))
    preview = eve.get("{draft}/preview")
    expect preview.json_at("draft") == eve.get(draft).body

    for path in [twin, draft] {
      expect eve.put(path, written.replace(was, now)).status() == 200
      is_as_shown = eve.get(path).body == preview.json_at("draft")
      expect is_as_shown == (path == draft and was == now)
      outcome = confirm(eve, path, preview)
      expect if is_as_shown {
        outcome.status() == 200
      } else {
        refusal(outcome) == "409 preview_outdated"
      }
    }
  })
}
