// A published section is moved.
import tasks
import server/scenarios { TestClient, day, kill, start, wait }
import ./helpers {
  Cast, confirm, correction, impact, move, new_draft, new_learner, publish_for_impact, refusal,
  release, ride, section, texts, upcoming, with_server,
}

with scenarios

// The course is moon, sun and tides, and Ann has had the first of moon's two parts.
fn underway(scene: fn(Cast)) {
  with_server(() => {
    cast = Cast([section("moon", [10, 10]), section("sun", [10]), section("tides", [10])])
    expect ride(cast.ann, cast.course) == "moon1"
    scene(cast)
  })
}

// The course's edition and its sections, as in "3: moon sun tides".
fn order(member: TestClient, course: Str) -> Text {
  shown = member.get(course)
  keys = List.filled_by(shown.int_at("sections.size"), at => shown.text_at("sections.{at}.key"))
  "{shown.int_at("edition")}: {keys.join(" ")}"
}

test "an author drafts a move, and the editor previews and publishes it" {
  underway((Cast { course, eve, wes, ann }) => {
    created = wes.post("{course}/drafts", move("tides", before: "sun"))
    expect created.status() == 201
    listed = wes.get("{course}/drafts")
    expect listed.text_at("items.0.kind") == "move" and listed.text_at("items.0.section") == "tides"

    id = created.text_at("id")
    draft = "{course}/drafts/{id}"
    preview = eve.get("{draft}/preview")
    expect preview.json_at("draft")
      == `{"kind":"move","id":"` + id + `","section":"tides","before":"sun"}`
    expect impact(preview) == "[] []"
    expect refusal(confirm(wes, draft, preview)) == "403 not_the_editor"
    expect confirm(eve, draft, preview).int_at("edition") == 4
    expect order(ann, course) == "4: moon tides sun"

    kill()
    start([])
    expect order(ann, course) == "4: moon tides sun"
    expect upcoming(ann, course)
      == ["03-02/1 00:00 moon2", "03-03/1 00:00 tides1", "03-04/1 00:00 sun1"]
  })
}

test "a section that's moved behind a learner is a catch-up, and what she was given stays" {
  underway((Cast { course, eve, ann, .. }) => {
    bob = new_learner("bob", course, `{"minutes":10}`)
    given = ann.get("{course}/installments/2027-03-01")
    expect publish_for_impact(eve, course, move("tides", before: "moon")) == `["ann"] []`
    again = ann.post("{course}/installments", "")
    expect again.status() == 200 and again.body == given.body
    expect again.int_at("corrections.size") == 0

    wait(day)
    expect ride(ann, course) == "catch_up:tides1" and ride(bob, course) == "tides1"
    for expected in ["moon2", "sun1", "409 up_to_date"] {
      wait(day)
      expect ride(ann, course) == expected
    }
  })
}

test "a catch-up that's moved ahead of the learner is new again" {
  underway((Cast { course, eve, ann, .. }) => {
    _ = new_learner("bob", course, `{"minutes":10}`)
    _ = publish_for_impact(eve, course, move("tides", before: "moon"))
    expect publish_for_impact(eve, course, move("tides")) == "[] []"
    expect order(ann, course) == "5: moon sun tides"
    expect upcoming(ann, course)
      == ["03-02/1 00:00 moon2", "03-03/1 00:00 sun1", "03-04/1 00:00 tides1"]
  })
}

test "moving the section that a learner is in makes catch-ups of those that it passes" {
  underway((Cast { course, eve, ann, .. }) => {
    cyd = new_learner("cyd", course, `{"minutes":40}`)
    expect ride(cyd, course) == "moon1 moon2 sun1 tides1"
    expect publish_for_impact(eve, course, move("moon")) == `["ann"] []`
    expect upcoming(ann, course)
      == ["03-02/1 00:00 catch_up:sun1", "03-03/1 00:00 catch_up:tides1", "03-04/1 00:00 moon2"]
    wait(day)
    expect ride(cyd, course) == "409 up_to_date"
  })
}

test "a new order may pack into fewer rides" {
  sections = [
    section("moon", [6]),
    section("sun", [6]),
    section("tides", [4]),
    section("wind", [4]),
  ]
  with_server(() => {
    Cast { course, eve, ann, .. } = Cast(sections)
    expect publish_for_impact(eve, course, move("tides", before: "sun"))
      == `[] [{"learner":"ann","from":"2027-03-03","to":"2027-03-02"}]`
    expect ride(ann, course) == "moon1 tides1"
    wait(day)
    expect ride(ann, course) == "sun1 wind1"
  })
}

test "a move outdates a correction's preview, but not its draft" {
  underway((Cast { course, eve, ann, .. }) => {
    draft = new_draft(eve, course, correction("moon", 1, "fixed", 10))
    preview = eve.get("{draft}/preview")
    _ = publish_for_impact(eve, course, move("sun", before: "moon"))
    expect refusal(confirm(eve, draft, preview)) == "409 preview_outdated"
    expect release(eve, draft).status() == 200
    expect ann.get("{course}/installments").int_at("items.0.corrections") == 1
  })
}

// Saves a move, and returns the refusal that both its preview and publishing it get.
fn refusal_of(editor: TestClient, course: Str, change: Str) -> Text {
  draft = new_draft(editor, course, change)
  refused = refusal(editor.get("{draft}/preview"))
  expect refusal(editor.post("{draft}/publish", `{"confirmation":"none"}`)) == refused
  expect editor.get(draft).status() == 200
  refused
}

test "a move that names no published section, or changes no order, isn't published" {
  underway((Cast { course, eve, ann, .. }) => {
    expect refusal_of(eve, course, move("wind", before: "moon")) == "409 unknown_section"
    expect refusal_of(eve, course, move("moon", before: "wind")) == "409 unknown_section"
    expect refusal_of(eve, course, move("moon", before: "sun")) == "409 already_there"
    expect refusal_of(eve, course, move("moon", before: "moon")) == "409 already_there"
    expect refusal_of(eve, course, move("tides")) == "409 already_there"
    expect order(ann, course) == "3: moon sun tides"
  })
}

test "a malformed move isn't saved" {
  underway((Cast { course, eve, .. }) => {
    for draft in [
      `{"kind":"move","before":"moon"}`,
      `{"kind":"move","section":"sun","parts":[{"text":"x","minutes":1}]}`,
      move("Sun"),
      move("sun", before: ""),
    ] {
      expect eve.post("{course}/drafts", draft).status() == 400
    }

    expect eve.get("{course}/drafts").int_at("items.size") == 0
  })
}

test "no move puts a section ahead of its prerequisite" {
  tides = section("tides", [10], prerequisites: ["moon"])
  with_server(() => {
    Cast { course, eve, ann, .. } = Cast([section("moon", [10]), section("sun", [10]), tides])
    expect refusal_of(eve, course, move("tides", before: "moon")) == "409 prerequisite_comes_later"
    expect refusal_of(eve, course, move("moon")) == "409 prerequisite_comes_later"
    expect order(ann, course) == "3: moon sun tides"
    _ = publish_for_impact(eve, course, move("moon", before: "tides"))
    expect order(ann, course) == "4: sun moon tides"
  })
}

test "a move that races with a first ride has the impact that was previewed, or is refused" {
  with_server(() => {
    Cast { course, eve, ann, .. } = Cast([section("moon", [10]), section("sun", [10])])
    draft = new_draft(eve, course, move("sun", before: "moon"))
    preview = eve.get("{draft}/preview")
    expect impact(preview) == "[] []"
    replies = simulate(only: [], () => tasks.map_index(2, i => {
      if i == 0 { ann.post("{course}/installments", "") } else { confirm(eve, draft, preview) }
    }))

    // Had she got moon first, the move would give her a catch-up that the editor hadn't seen.
    if replies[1].status() == 200 {
      expect texts(replies[0]) == "sun1" and upcoming(ann, course) == ["03-02/1 00:00 moon1"]
    } else {
      expect refusal(replies[1]) == "409 preview_outdated"
      expect texts(replies[0]) == "moon1" and upcoming(ann, course) == ["03-02/1 00:00 sun1"]
    }
  })
}

test "a move's confirmation doesn't publish it once it has been rewritten" {
  underway((Cast { course, eve, ann, .. }) => {
    draft = new_draft(eve, course, move("tides", before: "sun"))
    preview = eve.get("{draft}/preview")

    // This gives the same order, and so the same impact.
    expect eve.put(draft, move("sun")).status() == 200
    expect refusal(confirm(eve, draft, preview)) == "409 preview_outdated"
    expect release(eve, draft).status() == 200
    expect order(ann, course) == "4: moon tides sun"
  })
}
