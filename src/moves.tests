// A published section is moved. Every scene begins on Monday 2027-03-01.
import tasks
import server/scenarios { Reply, TestClient, day, kill, start, wait }
import ./helpers {
  confirm, correction, impact, move, new_course, new_draft, new_learner, publish, refusal, release,
  ride, section, sign_up, texts, with_server,
}

with scenarios

data Cast { eve: TestClient, ann: TestClient, course: Text }

// Eve publishes those sections, and Ann joins with 10 minutes a day.
fn with_sections(drafts: [Text], scene: fn(Cast)) {
  with_server(() => {
    eve = sign_up("eve")
    course = new_course(eve)
    for draft in drafts { publish(eve, course, draft) }
    scene(Cast { eve, ann: new_learner("ann", course, `{"minutes":10}`), course })
  })
}

// The course is moon, sun and tides, and Ann has had the first of moon's two parts.
fn underway(scene: fn(Cast)) {
  with_sections([section("moon", [10, 10]), section("sun", [10]), section("tides", [10])], it => {
    expect ride(it.ann, it.course) == "moon1"
    scene(it)
  })
}

// The course's edition and its sections, as in "3: moon sun tides".
fn Cast.order(self) -> Text {
  shown = @ann.get(@course)
  keys = List.filled_by(shown.int_at("sections.size"), at => shown.text_at("sections.{at}.key"))
  "{shown.int_at("edition")}: {keys.join(" ")}"
}

// Ann's rides of one item each, as in "03-02 new moon2".
fn Cast.upcoming(self) -> List<Text> {
  shown = @ann.get("{@course}/enrollment")
  List.filled_by(shown.int_at("upcoming.size"), at => {
    expect shown.int_at("upcoming.{at}.items.size") == 1
    item = "upcoming.{at}.items.0"
    part = "{shown.text_at("{item}.section")}{shown.int_at("{item}.part")}"
    "{shown.text_at("upcoming.{at}.date")[5..]} {shown.text_at("{item}.kind")} {part}"
  })
}

// Publishes a move, and returns its preview's two lists.
fn Cast.moves(self, key: Str, before: Str? = none) -> Text {
  draft = new_draft(@eve, @course, move(key, before))
  preview = @eve.get("{draft}/preview")
  edition = @eve.get(@course).int_at("edition")
  expect confirm(@eve, draft, preview).int_at("edition") == edition + 1
  impact(preview)
}

test "an author drafts a move, and the editor previews and publishes it" {
  underway(it => {
    al = sign_up("al")
    _ = it.eve.put("{it.course}/authors/al", "")
    created = al.post("{it.course}/drafts", move("tides", "sun"))
    expect created.status() == 201
    listed = al.get("{it.course}/drafts")
    expect listed.text_at("items.0.kind") == "move" and listed.text_at("items.0.section") == "tides"

    id = created.text_at("id")
    draft = "{it.course}/drafts/{id}"
    preview = it.eve.get("{draft}/preview")
    expect preview.json_at("draft")
      == `{"kind":"move","id":"` + id + `","section":"tides","before":"sun"}`
    expect impact(preview) == "[] []"
    expect refusal(confirm(al, draft, preview)) == "403 not_the_editor"
    expect confirm(it.eve, draft, preview).int_at("edition") == 4
    expect it.order() == "4: moon tides sun"

    kill()
    start([])
    expect it.order() == "4: moon tides sun"
    expect it.upcoming() == ["03-02 new moon2", "03-03 new tides1", "03-04 new sun1"]
  })
}

test "a section that's moved behind a learner is a catch-up, and what she was given stays" {
  underway(it => {
    bob = new_learner("bob", it.course, `{"minutes":10}`)
    given = it.ann.get("{it.course}/installments/2027-03-01")
    expect it.moves("tides", "moon") == `["ann"] []`
    again = it.ann.post("{it.course}/installments", "")
    expect again.status() == 200 and again.body == given.body
    expect again.int_at("corrections.size") == 0

    wait(day)
    expect ride(it.ann, it.course) == "catch_up:tides1" and ride(bob, it.course) == "tides1"
    for expected in ["moon2", "sun1", "409 up_to_date"] {
      wait(day)
      expect ride(it.ann, it.course) == expected
    }
  })
}

test "a catch-up that's moved ahead of the learner is new again" {
  underway(it => {
    _ = new_learner("bob", it.course, `{"minutes":10}`)
    _ = it.moves("tides", "moon")
    expect it.moves("tides") == "[] []"
    expect it.order() == "5: moon sun tides"
    expect it.upcoming() == ["03-02 new moon2", "03-03 new sun1", "03-04 new tides1"]
  })
}

test "moving the section that a learner is in makes catch-ups of those that it passes" {
  underway(it => {
    cyd = new_learner("cyd", it.course, `{"minutes":40}`)
    expect ride(cyd, it.course) == "moon1 moon2 sun1 tides1"
    expect it.moves("moon") == `["ann"] []`
    expect it.upcoming() == ["03-02 catch_up sun1", "03-03 catch_up tides1", "03-04 new moon2"]
    wait(day)
    expect ride(cyd, it.course) == "409 up_to_date"
  })
}

test "a new order may pack into fewer rides" {
  sections = [
    section("moon", [6]),
    section("sun", [6]),
    section("tides", [4]),
    section("wind", [4]),
  ]
  with_sections(sections, it => {
    expect it.moves("tides", "sun")
      == `[] [{"learner":"ann","from":"2027-03-03","to":"2027-03-02"}]`
    expect ride(it.ann, it.course) == "moon1 tides1"
    wait(day)
    expect ride(it.ann, it.course) == "sun1 wind1"
  })
}

test "a move outdates a correction's preview, but not its draft" {
  underway(it => {
    draft = new_draft(it.eve, it.course, correction("moon", 1, "fixed", 10))
    preview = it.eve.get("{draft}/preview")
    _ = it.moves("sun", "moon")
    expect refusal(confirm(it.eve, draft, preview)) == "409 preview_outdated"
    expect release(it.eve, draft).status() == 200
    expect it.ann.get("{it.course}/installments").int_at("items.0.corrections") == 1
  })
}

// Saves a move, and returns the refusal that both its preview and publishing it get.
fn Cast.refuses(self, key: Str, before: Str? = none) -> Text {
  draft = new_draft(@eve, @course, move(key, before))
  refused = refusal(@eve.get("{draft}/preview"))
  expect refusal(@eve.post("{draft}/publish", `{"confirmation":"none"}`)) == refused
  expect @eve.get(draft).status() == 200
  refused
}

test "a move that names no published section, or changes no order, isn't published" {
  underway(it => {
    expect it.refuses("wind", "moon") == "409 unknown_section"
    expect it.refuses("moon", "wind") == "409 unknown_section"
    expect it.refuses("moon", "sun") == "409 already_there"
    expect it.refuses("moon", "moon") == "409 already_there"
    expect it.refuses("tides") == "409 already_there"
    expect it.order() == "3: moon sun tides"
  })
}

test "a malformed move isn't saved" {
  underway(it => {
    for draft in [
      `{"kind":"move","before":"moon"}`,
      `{"kind":"move","section":"sun","parts":[{"text":"x","minutes":1}]}`,
      move("Sun"),
      move("sun", ""),
    ] {
      expect it.eve.post("{it.course}/drafts", draft).status() == 400
    }

    expect it.eve.get("{it.course}/drafts").int_at("items.size") == 0
  })
}

test "no move puts a section ahead of its prerequisite" {
  tides = section("tides", [10], prerequisites: ["moon"])
  with_sections([section("moon", [10]), section("sun", [10]), tides], it => {
    expect it.refuses("tides", "moon") == "409 prerequisite_comes_later"
    expect it.refuses("moon") == "409 prerequisite_comes_later"
    expect it.order() == "3: moon sun tides"
    _ = it.moves("moon", "tides")
    expect it.order() == "4: sun moon tides"
  })
}

test "a move that races with a first ride has the impact that was previewed, or is refused" {
  with_sections([section("moon", [10]), section("sun", [10])], it => {
    draft = new_draft(it.eve, it.course, move("sun", "moon"))
    preview = it.eve.get("{draft}/preview")
    expect impact(preview) == "[] []"
    replies = simulate(only: [], () => tasks.map_index(2, i => {
      if i == 0 {
        it.ann.post("{it.course}/installments", "")
      } else {
        confirm(it.eve, draft, preview)
      }
    }))

    // Had she got moon first, the move would give her a catch-up that the editor hadn't seen.
    if replies[1].status() == 200 {
      expect texts(replies[0]) == "sun1" and it.upcoming() == ["03-02 new moon1"]
    } else {
      expect refusal(replies[1]) == "409 preview_outdated"
      expect texts(replies[0]) == "moon1" and it.upcoming() == ["03-02 new sun1"]
    }
  })
}

test "a move's confirmation doesn't publish it once it has been rewritten" {
  underway(it => {
    draft = new_draft(it.eve, it.course, move("tides", "sun"))
    preview = it.eve.get("{draft}/preview")

    // This gives the same order, and so the same impact.
    expect it.eve.put(draft, move("sun")).status() == 200
    expect refusal(confirm(it.eve, draft, preview)) == "409 preview_outdated"
    expect release(it.eve, draft).status() == 200
    expect it.order() == "4: moon tides sun"
  })
}
