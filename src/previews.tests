// A preview shows what a draft would do, and what the editor publishes is what it showed.
import tasks
import server/scenarios
import ./helpers {
  Cast, Part, confirm, correction, impact, new_course, new_draft, new_learner, publish, refusal,
  release, ride, section, section_with, set_clock, sign_up, texts, with_moon, with_server,
}

with scenarios

test "a preview shows who needs a catch-up and whose finishing date moves" {
  with_server(() => {
    eve = sign_up("eve")
    course = new_course(eve)
    for key in ["a", "c", "d"] { publish(eve, course, section(key, [10])) }
    for (name, minutes) in [("ann", 10), ("bo", 25), ("cy", 30), ("di", 30)] {
      learner = new_learner(name, course, "\{\"minutes\":{minutes}}")
      _ = ride(learner, course)
      if name == "di" { _ = learner.delete("{course}/enrollment") }
    }

    // Ann hasn't reached c. Bo has, with room to spare on his last ride. Cy had finished.
    insertion = eve.get("{new_draft(eve, course, section("b", [10], before: "c"))}/preview")
    expect insertion.json_at("needs_catch_up") == `["bo","cy"]`
    expect insertion.int_at("finishing_date_moves.size") == 2
    expect insertion.json_at("finishing_date_moves.0")
      == `{"learner":"ann","from":"2027-03-03","to":"2027-03-04"}`
    expect insertion.json_at("finishing_date_moves.1")
      == `{"learner":"cy","from":"2027-03-01","to":"2027-03-02"}`

    fix = eve.get("{new_draft(eve, course, correction("d", 1, "x", 10, catch_up: 1))}/preview")
    expect fix.json_at("needs_catch_up") == `["cy"]`
    typo = eve.get("{new_draft(eve, course, correction("d", 1, "x", 10))}/preview")
    expect typo.json_at("needs_catch_up") == "[]" and typo.json_at("finishing_date_moves") == "[]"
    expect eve.get(course).int_at("edition") == 3
  })
}

test "a preview is outdated once the draft, the course or its impact has changed" {
  with_server(() => {
    eve = sign_up("eve")
    course = new_course(eve)
    publish(eve, course, section("b", [5]))
    ann = new_learner("ann", course, `{"minutes":30}`)
    draft = new_draft(eve, course, section("a", [5], before: "b"))
    preview = eve.get("{draft}/preview")
    match each("draft", "course", "impact") {
      "draft" => _ = eve.put(draft, section("a", [6], before: "b"))
      "course" => publish(eve, course, section("c", [5]))
      else => _ = ride(ann, course)
    }

    expect refusal(confirm(eve, draft, preview)) == "409 preview_outdated"
    expect release(eve, draft).status() == 200
  })
}

test "a preview is outdated if just one of its two lists has changed" {
  with_server(() => {
    eve = sign_up("eve")
    course = new_course(eve)
    for key in ["b", "c"] { publish(eve, course, section(key, [6])) }
    ann = new_learner("ann", course, `{"minutes":10}`)

    // One minute fits in beside b or c, and ten need another ride.
    (minutes, changed, same) = each(
      (1, "needs_catch_up", "finishing_date_moves"),
      (10, "finishing_date_moves", "needs_catch_up"),
    )

    draft = new_draft(eve, course, section("a", [minutes], before: "b"))
    preview = eve.get("{draft}/preview")
    if changed == "needs_catch_up" {
      _ = ride(ann, course)
    } else {
      _ = ann.put("{course}/enrollment", `{"minutes":10,"days":["mon"]}`)
    }

    later = eve.get("{draft}/preview")
    expect later.json_at(changed) != preview.json_at(changed)
    expect later.json_at(same) == preview.json_at(same)
    expect refusal(confirm(eve, draft, preview)) == "409 preview_outdated"
  })
}

test "a ride that goes to plan doesn't outdate a preview" {
  with_server(() => {
    eve = sign_up("eve")
    course = new_course(eve)
    publish(eve, course, section("a", [5, 5]))
    ann = new_learner("ann", course, `{"minutes":5}`)
    draft = new_draft(eve, course, section("b", [5]))
    preview = eve.get("{draft}/preview")
    expect ride(ann, course) == "a1"
    expect confirm(eve, draft, preview).status() == 200
  })
}

test "a ride that's missed outdates a preview, though nobody has sent anything" {
  with_moon((Cast { course, eve, .. }) => {
    set_clock("03-01 23:00")
    draft = new_draft(eve, course, section("sun", [10]))
    preview = eve.get("{draft}/preview")
    expect impact(preview) == `[] [{"learner":"ann","from":"2027-03-02","to":"2027-03-03"}]`

    set_clock("03-02 00:01")
    expect refusal(confirm(eve, draft, preview)) == "409 preview_outdated"
    later = eve.get("{draft}/preview")
    expect impact(later) == `[] [{"learner":"ann","from":"2027-03-03","to":"2027-03-04"}]`
    expect confirm(eve, draft, later).int_at("edition") == 2
  })
}

test "a publication that races with a ride has the impact that was previewed, or is refused" {
  with_server(() => {
    eve = sign_up("eve")
    course = new_course(eve)
    publish(eve, course, section("b", [5]))
    ann = new_learner("ann", course, `{"minutes":10}`)
    draft = new_draft(eve, course, section("a", [5], before: "b"))
    preview = eve.get("{draft}/preview")
    replies = simulate(only: [], () => tasks.map_index(3, i => {
      if i == 0 { ann.post("{course}/installments", "") } else { confirm(eve, draft, preview) }
    }))

    statuses = replies[1..].map(reply => reply.status()).sorted()
    expect (texts(replies[0]) == "a1 b1" and statuses == [200, 404])
      or (texts(replies[0]) == "b1" and statuses == [409, 409])
  })
}

// A draft of each kind with every field, and for each field a text to replace and its replacement.
// One replacement changes nothing.
fn rewrites() -> List<(Text, Text, Text)> {
  part = Part { text: "new1", minutes: 7, summary: "gist" }
  insertion = section_with("new", [part], prerequisites: ["a"], before: "b")
  amendment = correction(
    "a",
    1,
    "fixed",
    7,
    summary: "gist",
    catch_up: 3,
    title: "Renamed",
    written_from: 2,
    withdraws: true,
  )
  in_both = [(`"gist"`, `"rude"`), (":7", ":8"), ("gist", "gist")]
  in_insertion = [
    (`"new"`, `"newer"`),
    ("On new", "Rude"),
    (`["a"]`, "[]"),
    (`"b"`, "null"),
    ("new1", "rude"),
  ]

  in_amendment = [
    (`"a"`, `"b"`),
    (":1", ":2"),
    (":2", ":1"),
    ("true", "false"),
    ("now fixed", "rude"),
    ("Renamed", "Rude"),
    (`"fixed"`, `"rude"`),
    ("see fixed", "rude"),
    (":3", ":4"),
  ]

  (in_both[..] + in_insertion[..]).map(((was, now)) => (insertion, "{was}", "{now}"))
    + (in_both[..] + in_amendment[..]).map(((was, now)) => (amendment, "{was}", "{now}"))
}

test "a confirmation publishes a draft just if it's the one that the preview showed" {
  (written, was, now) = each(rewrites())
  by_an_author = each(false, true)
  expect written.count(was) == 1
  with_server(() => {
    (eve, wes) = (sign_up("eve"), sign_up("wes"))
    course = new_course(eve)
    _ = eve.put("{course}/authors/wes", "")
    for key in ["a", "b"] { publish(eve, course, section(key, [5, 5])) }
    writer = if by_an_author { wes } else { eve }
    (draft, twin) = (new_draft(writer, course, written), new_draft(writer, course, written))
    preview = eve.get("{draft}/preview")
    expect preview.json_at("draft") == eve.get(draft).body

    for path in [twin, draft] {
      expect writer.put(path, written.replace(was, now)).status() == 200
      shown_now = eve.get("{path}/preview").json_at("draft")
      expect shown_now == eve.get(path).body and shown_now.contains("rude") == now.contains("rude")

      is_as_shown = shown_now == preview.json_at("draft")
      expect is_as_shown == (path == draft and was == now)
      outcome = confirm(eve, path, preview)
      expect if is_as_shown {
        outcome.status() == 200
      } else {
        refusal(outcome) == "409 preview_outdated"
      }
    }
  })
}
