// These tests run the real server on a simulated network, disk and clock.
import json
import tasks
import time
import server/access_test { Customer }
import server/request_search
import server/scenarios { Reply, TestClient, anonymous, day, kill, start, wait }
import ./helpers {
  Part, attached, confirm, correction, log_in, move, new_course, new_draft, new_learner, publish,
  refusal, release, ride, section, section_with, sign_up, texts, try_to_publish, with_server,
}

import ./model { Chapter, Reading, Rider, School, Train, Zone }

test "a member can create ten courses, which outlast a crash" with scenarios {
  with_server(() => {
    eve = sign_up("eve")
    expect anonymous().post("/courses", `{"title":"Tides"}`).status() == 401
    expect eve.post("/courses", `{"title":""}`).status() == 400
    for _ in 0..10 {
      expect eve.post("/courses", `{"title":"Tides"}`).status() == 201
    }

    kill()
    start([])
    expect refusal(eve.post("/courses", `{"title":"Tides"}`)) == "409 too_many_courses"
  })
}

test "any member can page through the courses" with scenarios {
  with_server(() => {
    (eve, ann) = (sign_up("eve"), sign_up("ann"))
    for title in ["Tides", "Stars"] { _ = new_course(eve, title) }
    first = ann.get("/courses?limit=1")
    expect first.text_at("items.0.title") == "Tides"
    second = ann.get("/courses?limit=1&from={first.text_at("next")}")
    expect second.text_at("items.0.title") == "Stars" and second.json_at("next") == "null"
  })
}

test "only the editor chooses a course's authors" with scenarios {
  with_server(() => {
    (eve, al) = (sign_up("eve"), sign_up("al"))
    course = new_course(eve)
    expect refusal(al.put("{course}/authors/al", "")) == "403 not_the_editor"
    expect refusal(al.get("{course}/authors")) == "403 not_an_author"
    expect eve.put("{course}/authors/nobody", "").status() == 404
    for _ in 0..2 { expect eve.put("{course}/authors/al", "").status() == 204 }
    expect al.get("{course}/authors").body == `{"editor":"eve","authors":["al"]}`
    expect refusal(al.delete("{course}/authors/al")) == "403 not_the_editor"
    expect eve.delete("{course}/authors/al").status() == 204
    expect refusal(al.get("{course}/authors")) == "403 not_an_author"
  })
}

test "authors share a course's drafts, and nobody else sees them" with scenarios {
  with_server(() => {
    (eve, al, ann) = (sign_up("eve"), sign_up("al"), sign_up("ann"))
    course = new_course(eve)
    _ = eve.put("{course}/authors/al", "")
    draft = new_draft(al, course, section("b", [5], prerequisites: ["a"]))
    expect eve.put(draft, section("b", [5, 7])).status() == 200
    expect al.get(draft).int_at("parts.1.minutes") == 7
    expect eve.get("{course}/drafts").text_at("items.0.section") == "b"

    for reply in [
      ann.get("{course}/drafts"),
      ann.get(draft),
      ann.post("{course}/drafts", section("c", [5])),
      ann.put(draft, section("c", [5])),
      ann.delete(draft),
    ] {
      expect refusal(reply) == "403 not_an_author"
    }

    expect al.delete(draft).status() == 204
    expect al.get(draft).status() == 404 and al.put(draft, section("b", [5])).status() == 404
  })
}

test "a malformed draft is refused" with scenarios {
  with_server(() => {
    eve = sign_up("eve")
    course = new_course(eve)
    for draft in [
      section("a", []),
      section("a", [0]),
      section("a", [1441]),
      section("A", [5]),
      section("a", [5]).replace("prerequisites", "prerequisite"),
      section("a", [5]).replace(`"section"`, `"chapter"`),
    ] {
      expect eve.post("{course}/drafts", draft).status() == 400
    }
  })
}

test "the editor publishes a draft once, after its prerequisites" with scenarios {
  with_server(() => {
    (eve, al, ann) = (sign_up("eve"), sign_up("al"), sign_up("ann"))
    course = new_course(eve)
    _ = eve.put("{course}/authors/al", "")
    draft = new_draft(al, course, section("b", [5, 7], prerequisites: ["a"]))
    expect refusal(release(eve, draft)) == "409 unknown_prerequisite"
    publish(eve, course, section("a", [5]))
    expect refusal(al.get("{draft}/preview")) == "403 not_the_editor"
    preview = eve.get("{draft}/preview")
    expect refusal(confirm(al, draft, preview)) == "403 not_the_editor"
    expect confirm(eve, draft, preview).int_at("edition") == 2
    expect confirm(eve, draft, preview).status() == 404

    expect ann.get(course).json_at("sections.1")
      == `{"key":"b","title":"On b","prerequisites":["a"],"part_minutes":[5,7]}`
    expect al.get("{course}/sections/b").text_at("parts.1.text") == "b2"
    expect refusal(ann.get("{course}/sections/b")) == "403 not_an_author"
  })
}

test "a section that doesn't fit the outline isn't published" with scenarios {
  with_server(() => {
    eve = sign_up("eve")
    course = new_course(eve)
    publish(eve, course, section("a", [5]))
    for (draft, expected) in [
      (section("a", [5]), "409 key_taken"),
      (section("b", [5], before: "x"), "409 unknown_section"),
      (section("b", [5], prerequisites: ["a"], before: "a"), "409 prerequisite_comes_later"),
    ] {
      expect refusal(try_to_publish(eve, course, draft)) == expected
    }

    expect eve.get(course).int_at("edition") == 1
  })
}

test "each learner's plan follows their own start date, rides and clock" with scenarios {
  with_server(() => {
    eve = sign_up("eve")
    course = new_course(eve)
    publish(eve, course, section("a", [10, 10, 10]))
    enrollment = "{course}/enrollment"

    ann = new_learner(
      "ann",
      course,
      `{"minutes":20,"days":["tue","fri"],"start_date":"2027-03-03"}`,
    )
    expect ann.get(enrollment).text_at("upcoming.0.date") == "2027-03-05"
    expect ann.get(enrollment).json_at("upcoming.1")
      == `{"date":"2027-03-09","ride":1,"at":"00:00","minutes":10,"items":[{"kind":"new","section":"a","part":3,"minutes":10}]}`
    expect ann.put(enrollment, `{"minutes":10}`).text_at("finishing_date") == "2027-03-12"

    bo = new_learner("bo", course, `{"minutes":30,"time_zone":"Pacific/Honolulu"}`)
    expect bo.get(enrollment).text_at("finishing_date") == "2027-02-28"
    expect bo.get("/enrollments").text_at("items.0.title") == "Tides"
    expect eve.get("/enrollments").int_at("items.size") == 0
    expect bo.delete(enrollment).status() == 204
    expect refusal(bo.get(enrollment)) == "404 not_enrolled"
    expect refusal(eve.get(enrollment)) == "404 not_enrolled"
  })
}

test "only a first enrollment needs its minutes" with scenarios {
  with_server(() => {
    (eve, bob) = (sign_up("eve"), sign_up("bob"))
    course = new_course(eve)
    enrollment = "{course}/enrollment"
    ann = new_learner("ann", course, `{"minutes":10}`)
    changed = ann.put(enrollment, `{"days":["tue"]}`)
    expect changed.status() == 200
    expect changed.int_at("minutes") == 10 and changed.json_at("days") == `["tue"]`
    expect ann.put(enrollment, `{"minutes":null}`).status() == 400
    _ = ann.delete(enrollment)
    expect ann.put(enrollment, `{}`).body == changed.body

    refused = bob.put(enrollment, `{"days":["tue"]}`)
    expect refused.status() == 400 and refused.text_at("field") == "minutes"
    expect bob.get("/enrollments").int_at("items.size") == 0
    _ = eve.put("{course}/admission", `{"by_invitation":true}`)
    expect refusal(bob.put(enrollment, `{"days":["tue"]}`)) == "403 not_invited"
  })
}

test "a commute that makes no sense is refused" with scenarios {
  with_server(() => {
    eve = sign_up("eve")
    course = new_course(eve)
    for commute in [
      `{"minutes":0}`,
      `{"minutes":10,"days":[]}`,
      `{"minutes":10,"days":["someday"]}`,
      `{"minutes":10,"time_zone":"Mars/Olympus"}`,
      `{"minutes":10,"start_date":"2027-02-30"}`,
      `{"minutes":10,"start_date":"9999-12-31"}`,
    ] {
      expect eve.put("{course}/enrollment", commute).status() == 400
    }

    expect eve.put("/courses/none/enrollment", `{"minutes":10}`).status() == 404
  })
}

test "a learner collects one installment a ride, and keeps them" with scenarios {
  with_server(() => {
    eve = sign_up("eve")
    course = new_course(eve)
    publish(eve, course, section("a", [5, 5, 5]))
    publish(eve, course, section("b", [25], prerequisites: ["a"]))
    ann = new_learner(
      "ann",
      course,
      `{"minutes":10,"days":["tue","thu"],"start_date":"2027-03-02"}`,
    )
    expect ride(ann, course) == "409 not_started"

    wait(day)
    first = ann.post("{course}/installments", "")
    again = ann.post("{course}/installments", "")
    expect texts(first) == "a1 a2" and first.status() == 201
    expect again.body == first.body and again.status() == 200

    for expected in ["409 no_ride_today", "a3"] {
      wait(day)
      expect ride(ann, course) == expected
    }

    // Leaving and joining again doesn't start the course over.
    _ = ann.delete("{course}/enrollment")
    expect ride(ann, course) == "404 not_enrolled"
    expect ann.get("{course}/installments/2027-03-02").body == first.body
    expect ann.put("{course}/enrollment", `{"minutes":10,"days":["fri","sat"]}`).status() == 200
    for expected in ["b1", "409 up_to_date"] {
      wait(day)
      expect ride(ann, course) == expected
    }

    expect ann.get("{course}/installments").int_at("items.2.minutes") == 25
    page = ann.get("{course}/installments?limit=2")
    rest = ann.get("{course}/installments?from={page.text_at("next")}")
    expect rest.body
      == `{"items":[{"date":"2027-03-05","ride":1,"minutes":25,"corrections":0}],"next":null}`
    expect ann.get("{course}/installments/2027-03-02/1").body == first.body
    expect first.int_at("ride") == 1
    for other in ["0", "2", "5", "first"] {
      expect ann.get("{course}/installments/2027-03-02/{other}").status() == 404
    }

    expect eve.get("{course}/installments/2027-03-02").status() == 404
    expect eve.get("{course}/installments/2027-03-02/1").status() == 404
    expect eve.get("{course}/installments").status() == 404
  })
}

test "the day turns at the learner's own midnight" with scenarios {
  with_server(() => {
    eve = sign_up("eve")
    course = new_course(eve)
    publish(eve, course, section("a", [5, 5]))
    ann = new_learner("ann", course, `{"minutes":5,"time_zone":"Pacific/Auckland"}`)
    bo = new_learner("bo", course, `{"minutes":5}`)
    expect ride(ann, course) == "a1" and ride(bo, course) == "a1"
    wait(2h)
    expect ride(ann, course) == "a2" and ride(bo, course) == "a1"

    // Moving west gives her a day again, but not another installment for it.
    _ = ann.put("{course}/enrollment", `{"minutes":5,"time_zone":"UTC"}`)
    expect ride(ann, course) == "a1"
  })
}

test "after a long absence come a recap, then a catch-up, then the rest" with scenarios {
  with_server(() => {
    eve = sign_up("eve")
    course = new_course(eve)
    publish(eve, course, section_with("b", [
      Part { text: "b1", minutes: 5 },
      Part { text: "b2", minutes: 5, summary: "gist" },
      Part { text: "b3", minutes: 4 },
    ]))
    ann = new_learner("ann", course, `{"minutes":11}`)
    expect ride(ann, course) == "b1 b2"
    publish(eve, course, section("a", [5], before: "b"))
    wait(day * 14)
    expect ride(ann, course) == "recap:b1 recap:gist catch_up:a1 b3"
  })
}

test "a correction is attached to a delivered installment, and built into a later one"
    with scenarios {
  with_server(() => {
    eve = sign_up("eve")
    course = new_course(eve)
    publish(eve, course, section("a", [5, 5, 5]))
    (ann, bo) =
      (new_learner("ann", course, `{"minutes":10}`), new_learner("bo", course, `{"minutes":5}`))
    delivered = ann.post("{course}/installments", "")
    expect ride(bo, course) == "a1"

    publish(eve, course, correction("a", 2, "typo", 5, title: "Renamed"))
    publish(eve, course, correction("a", 2, "fixed", 4, catch_up: 2))
    later = ann.get("{course}/installments/2027-03-01")
    expect later.json_at("items") == delivered.json_at("items") and later.int_at("minutes") == 10
    expect later.int_at("corrections.size") == 1 and later.int_at("corrections.0.part") == 2
    expect later.text_at("corrections.0.text") == "fixed"
    expect later.text_at("corrections.0.notes.0.note") == "now typo"
    expect later.text_at("corrections.0.notes.1.note") == "now fixed"
    expect ann.get("{course}/installments").int_at("items.0.corrections") == 2

    wait(day)
    expect ride(ann, course) == "correction:see fixed a3"
    fresh = bo.post("{course}/installments", "")
    expect texts(fresh) == "fixed" and fresh.text_at("items.0.title") == "Renamed"
    expect fresh.int_at("corrections.size") == 0
  })
}

test "a correction is attached to an earlier recap, and to a catch-up that it overturns"
    with scenarios {
  with_server(() => {
    eve = sign_up("eve")
    course = new_course(eve)
    publish(eve, course, section("moon", [10, 5, 10]))
    ann = new_learner("ann", course, `{"minutes":10}`)
    first = ann.post("{course}/installments", "")
    wait(day * 14)
    recap = ann.post("{course}/installments", "")
    publish(eve, course, correction("moon", 1, "A", 10, catch_up: 1))
    wait(day)
    catch_up = ann.post("{course}/installments", "")
    expect texts(recap) == "recap:moon1 moon2" and texts(catch_up) == "correction:see A"
    expect attached(catch_up).is_empty()

    publish(eve, course, correction("moon", 1, "B", 10))
    for (delivered, notes) in [
      (first, "now A, now B"),
      (recap, "now A, now B"),
      (catch_up, "now B"),
    ] {
      later = ann.get("{course}/installments/{delivered.text_at("date")}")
      expect attached(later) == ["moon1 reads B: {notes}"]
      expect later.json_at("items") == delivered.json_at("items")
    }

    listed = ann.get("{course}/installments")
    expect [0, 1, 2].map(at => listed.int_at("items.{at}.corrections")) == [2, 2, 1]
  })
}

test "a catch-up that's already overturned comes with the later note" with scenarios {
  with_server(() => {
    eve = sign_up("eve")
    course = new_course(eve)
    publish(eve, course, section("moon", [10, 5, 10]))
    ann = new_learner("ann", course, `{"minutes":10}`)
    _ = ride(ann, course)
    publish(eve, course, correction("moon", 1, "A", 10, catch_up: 1))
    publish(eve, course, correction("moon", 1, "B", 10))
    wait(day * 14)
    delivered = ann.post("{course}/installments", "")
    expect texts(delivered) == "recap:B correction:see A moon2" and delivered.int_at("minutes") == 7
    expect attached(delivered) == ["moon1 reads B: now B"]
    expect ann.get("{course}/installments").int_at("items.1.corrections") == 1
  })
}

test "a corrected title is attached to an installment that has the wrong one" with scenarios {
  with_server(() => {
    eve = sign_up("eve")
    course = new_course(eve)
    publish(eve, course, section("a", [5]))
    ann = new_learner("ann", course, `{"minutes":5}`)
    _ = ride(ann, course)
    publish(eve, course, correction("a", 1, "a1", 5, title: "Right"))
    later = ann.get("{course}/installments/2027-03-01")
    expect later.text_at("items.0.title") == "On a"
    expect later.text_at("corrections.0.title") == "Right"
  })
}

test "a correction doesn't undo one that its author hadn't seen" with scenarios {
  with_server(() => {
    eve = sign_up("eve")
    course = new_course(eve)
    publish(eve, course, section("a", [5]))
    stale = new_draft(eve, course, correction("a", 1, "mine", 5))
    publish(eve, course, correction("a", 1, "theirs", 5))
    expect refusal(release(eve, stale)) == "409 corrected_since"
    _ = eve.put(stale, correction("a", 1, "both", 5))
    expect release(eve, stale).status() == 200
    expect refusal(try_to_publish(eve, course, correction("a", 2, "x", 5))) == "409 unknown_part"
  })
}

test "a correction doesn't undo a new title that its author hadn't seen" with scenarios {
  with_server(() => {
    eve = sign_up("eve")
    course = new_course(eve)
    publish(eve, course, section("a", [5, 5]))
    stale = new_draft(eve, course, correction("a", 2, "x", 5, title: "Old idea"))
    publish(eve, course, correction("a", 1, "y", 5, title: "Right"))
    outcome = release(eve, stale)
    expect eve.get(course).text_at("sections.0.title") == "Right"
    expect refusal(outcome) == "409 corrected_since"
    _ = eve.put(stale, correction("a", 2, "x", 5, title: "Better"))
    expect release(eve, stale).status() == 200
    expect eve.get(course).text_at("sections.0.title") == "Better"
  })
}

test "a preview shows who needs a catch-up and whose finishing date moves" with scenarios {
  with_server(() => {
    eve = sign_up("eve")
    course = new_course(eve)
    for key in ["a", "c", "d"] { publish(eve, course, section(key, [10])) }
    for (name, minutes) in [("ann", 10), ("bo", 25), ("cy", 30), ("di", 30)] {
      learner = new_learner(name, course, "\{\"minutes\":{minutes}}")
      _ = ride(learner, course)
      if name == "di" { _ = learner.delete("{course}/enrollment") }
    }

    // Ann hasn't reached c. Bo has, with room to spare on his last ride. Cy had finished.
    insertion = eve.get("{new_draft(eve, course, section("b", [10], before: "c"))}/preview")
    expect insertion.json_at("needs_catch_up") == `["bo","cy"]`
    expect insertion.int_at("finishing_date_moves.size") == 2
    expect insertion.json_at("finishing_date_moves.0")
      == `{"learner":"ann","from":"2027-03-03","to":"2027-03-04"}`
    expect insertion.json_at("finishing_date_moves.1")
      == `{"learner":"cy","from":"2027-03-01","to":"2027-03-02"}`

    fix = eve.get("{new_draft(eve, course, correction("d", 1, "x", 10, catch_up: 1))}/preview")
    expect fix.json_at("needs_catch_up") == `["cy"]`
    typo = eve.get("{new_draft(eve, course, correction("d", 1, "x", 10))}/preview")
    expect typo.json_at("needs_catch_up") == "[]" and typo.json_at("finishing_date_moves") == "[]"
    expect eve.get(course).int_at("edition") == 3
  })
}

test "a preview is outdated once the draft, the course or its impact has changed" with scenarios {
  with_server(() => {
    eve = sign_up("eve")
    course = new_course(eve)
    publish(eve, course, section("b", [5]))
    ann = new_learner("ann", course, `{"minutes":30}`)
    draft = new_draft(eve, course, section("a", [5], before: "b"))
    preview = eve.get("{draft}/preview")
    match each("draft", "course", "impact") {
      "draft" => _ = eve.put(draft, section("a", [6], before: "b"))
      "course" => publish(eve, course, section("c", [5]))
      else => _ = ride(ann, course)
    }

    expect refusal(confirm(eve, draft, preview)) == "409 preview_outdated"
    expect release(eve, draft).status() == 200
  })
}

test "a preview is outdated if just one of its two lists has changed" with scenarios {
  with_server(() => {
    eve = sign_up("eve")
    course = new_course(eve)
    for key in ["b", "c"] { publish(eve, course, section(key, [6])) }
    ann = new_learner("ann", course, `{"minutes":10}`)

    // One minute fits in beside b or c, and ten need another ride.
    (minutes, changed, same) = each(
      (1, "needs_catch_up", "finishing_date_moves"),
      (10, "finishing_date_moves", "needs_catch_up"),
    )

    draft = new_draft(eve, course, section("a", [minutes], before: "b"))
    preview = eve.get("{draft}/preview")
    if changed == "needs_catch_up" {
      _ = ride(ann, course)
    } else {
      _ = ann.put("{course}/enrollment", `{"minutes":10,"days":["mon"]}`)
    }

    later = eve.get("{draft}/preview")
    expect later.json_at(changed) != preview.json_at(changed)
    expect later.json_at(same) == preview.json_at(same)
    expect refusal(confirm(eve, draft, preview)) == "409 preview_outdated"
  })
}

test "a preview shows the words that its confirmation would publish" with scenarios {
  with_server(() => {
    (eve, amy) = (sign_up("eve"), sign_up("amy"))
    course = new_course(eve)
    _ = eve.put("{course}/authors/amy", "")
    draft = new_draft(amy, course, section_with("a", [Part { text: "good", minutes: 5 }]))
    preview = eve.get("{draft}/preview")
    expect preview.json_at("draft") == eve.get(draft).body

    _ = amy.put(draft, section_with("a", [Part { text: "rude", minutes: 5 }]))
    expect refusal(confirm(eve, draft, preview)) == "409 preview_outdated"
    expect eve.get("{draft}/preview").text_at("draft.parts.0.text") == "rude"
  })
}

test "a preview's confirmation doesn't publish another draft with the same words" with scenarios {
  with_server(() => {
    eve = sign_up("eve")
    course = new_course(eve)
    (draft, twin) =
      (new_draft(eve, course, section("a", [5])), new_draft(eve, course, section("a", [5])))
    preview = eve.get("{draft}/preview")
    expect refusal(confirm(eve, twin, preview)) == "409 preview_outdated"
    expect confirm(eve, draft, preview).status() == 200
  })
}

test "a ride that goes to plan doesn't outdate a preview" with scenarios {
  with_server(() => {
    eve = sign_up("eve")
    course = new_course(eve)
    publish(eve, course, section("a", [5, 5]))
    ann = new_learner("ann", course, `{"minutes":5}`)
    draft = new_draft(eve, course, section("b", [5]))
    preview = eve.get("{draft}/preview")
    expect ride(ann, course) == "a1"
    expect confirm(eve, draft, preview).status() == 200
  })
}

test "two devices that collect at once get the same installment" with scenarios {
  with_server(() => {
    eve = sign_up("eve")
    course = new_course(eve)
    publish(eve, course, section("a", [5, 5]))
    ann = new_learner("ann", course, `{"minutes":5}`)
    replies =
      simulate(only: [], () => tasks.map_index(3, _ => ann.post("{course}/installments", "")))
    expect replies.all(reply => texts(reply) == "a1")
    expect replies.count(reply => reply.status() == 201) == 1
  })
}

test "a publication that races with a ride has the impact that was previewed, or is refused"
    with scenarios {
  with_server(() => {
    eve = sign_up("eve")
    course = new_course(eve)
    publish(eve, course, section("b", [5]))
    ann = new_learner("ann", course, `{"minutes":10}`)
    draft = new_draft(eve, course, section("a", [5], before: "b"))
    preview = eve.get("{draft}/preview")
    replies = simulate(only: [], () => tasks.map_index(3, i => {
      if i == 0 { ann.post("{course}/installments", "") } else { confirm(eve, draft, preview) }
    }))

    statuses = replies[1..].map(reply => reply.status()).sorted()
    expect (texts(replies[0]) == "a1 b1" and statuses == [200, 404])
      or (texts(replies[0]) == "b1" and statuses == [409, 409])
  })
}

test "whatever fails, no part is skipped or repeated, and a correction is whole or absent"
    with scenarios {
  with_server(() => {
    eve = sign_up("eve")
    course = new_course(eve)
    publish(eve, course, section("a", [5, 5, 5]))
    ann = new_learner("ann", course, `{"minutes":5}`)
    expect ride(ann, course) == "a1"
    wait(day)
    draft = new_draft(eve, course, correction("a", 1, "fixed", 5))
    preview = eve.get("{draft}/preview")
    replies = simulate(() => tasks.map_index(2, i => {
      if i == 0 { ann.post("{course}/installments", "") } else { confirm(eve, draft, preview) }
    }))

    retry = ann.post("{course}/installments", "")
    expect texts(retry) == "a2"
    if replies[0].end is :status(201) { expect retry.status() == 200 }

    is_published = eve.get(draft).status() == 404
    if replies[1].end is :status(200) { expect is_published }
    expect ann.get("{course}/installments/2027-03-01").int_at("corrections.size")
      == if is_published { 1 } else { 0 }
    wait(day)
    expect ride(ann, course) == "a3"
  })
}

// A customer is a course, with its editor, an author and a learner. The next two tests find each
// route by themselves.
fn set_up_customer(name: Str) -> Customer {
  (editor, author, spare) = (sign_up(name), sign_up("{name}-author"), log_in(name))
  course = new_course(editor, "{name}'s course")
  _ = editor.put("{course}/authors/{name}-author", "")
  own_text = Part { text: "{name}'s text", minutes: 5 }
  publish(editor, course, section_with("a", [own_text, Part { text: "a2", minutes: 5 }]))
  learner = new_learner("{name}-learner", course, `{"minutes":5}`)
  _ = ride(learner, course)
  _ = learner.get("{course}/installments/2027-03-01")
  _ = learner.get("{course}/installments/2027-03-01/1")
  _ = editor.get("{course}/sections/a")
  publish(editor, course, correction("a", 1, "{name}'s fix", 5, catch_up: 1))
  draft = new_draft(author, course, section("b", [5], before: "a", title: "{name}'s draft"))
  _ = editor.get("{draft}/preview")
  Customer {
    people: [editor, author, learner],
    leavers: [(spare, spare.new_request("POST", "/logout", ""))],
  }
}

test "each route keeps courses and learners apart" with scenarios {
  set_time_limit(5m)
  access_test.run(with_server, set_up_customer, [
    // Any member may see what courses there are, and join one.
    :shared("GET /courses"),
    :shared("GET /courses/:course"),
    :shared("PUT /courses/:course/enrollment"),
    // An editor may ask any member to write for their own course, or to take it.
    :shared_input("PUT /courses/:course/authors/:name", "name"),
    :shared_input("PUT /courses/:course/learners/:name", "name"),
  ])
}

test "no sequence of requests breaks a rule" (seed: request_search.Seed) with scenarios {
  set_time_limit(5m)
  request_search.run(with_server, seed, set_up_customer)
}

// A class that's run on the server and on the model side by side.
type Class {
  course: Text,
  editor: TestClient,
  learners: List<TestClient> = [],
  model: School,
  hour: Int = 9,  // since the model's day 0 began
  publications: Int = 0,
  delivered: List<(Int, Text, Text)> = [],  // each installment's learner, path and items
}

type Short = Int where 1 <= it <= 8
type DaysAhead = Int where -3 <= it <= 20
type Who = first | second

table Gap       | hours: Int {
  no_time       | 0
  one_hour      | 1
  seven_hours   | 7
  overnight     | 24
  few_days      | 3 * 24 + 11
  thirteen_days | 13 * 24
  two_weeks     | 14 * 24
}

// What a learner sends besides their minutes. A set of weekdays has a bit for each.
type WeekdaySet = Int where 1 <= it <= 127
type Hour = Int where 0 <= it <= 23
type HoursApart = Int where 1 <= it <= 7
type LineCount = Int where 1 <= it <= 4

// A timetable of the first `count` lines, which leave so many hours apart and go round past
// midnight.
data Trains {
  first: Hour,
  apart: HoursApart,
  count: LineCount,
  days: [WeekdaySet; 4],
  minutes: [Short; 4],
}

data Settings { days: WeekdaySet? = none, zone: Zone? = none, start: DaysAhead? = none }

// `needs` picks prerequisites from the whole course, so some insertions and moves are refused.
// Someone who has left joins again by `set_commute`.
type Action =
  | insert(place: u8, first: Short, second: Short?, third: Short?, needs: (u8?, u8?))
  | correct(place: u8, part: u8, minutes: Short, catch_up: Short?, renames: Bool, withdraws: Bool?)
  | move(place: u8, ahead_of: u8)
  | set_commute(who: Who, minutes: Short?, settings: Settings)
  | set_timetable(who: Who, trains: Trains, settings: Settings)
  | leave(who: Who, by_editor: Bool)
  | nothing

// After each action, time passes and either learner may ask for an installment.
data Step { action: Action, gap: Gap, first_rides: Bool, second_rides: Bool }
type Steps = List<Step> where it.size <= 24

fn date_of(day_number: Int) -> Text {
  "{time.Date.parse("2027-03-01")?.plus_days(day_number) else panic("that's a date")}"
}

// Checks the draft's preview against what it did to the model, and publishes it.
fn Class.publish(edit self, draft: Str, before: School, catching_up: List<Text>) {
  path = new_draft(@editor, @course, draft)
  preview = @editor.get("{path}/preview")
  expect preview.json_at("needs_catch_up") == json.encode(catching_up)

  var moves = List<Text>()
  for at, rider in @model.riders {
    from = date_of(before.riders[at].finishing_day(before.course, @hour))
    to = date_of(rider.finishing_day(@model.course, @hour))
    if from != to and not rider.has_left {
      moves.push(json.object().put("learner", rider.name).put("from", from).put("to", to).finish())
    }
  }

  expect preview.json_at("finishing_date_moves") == "[{moves.join(",")}]"
  expect confirm(@editor, path, preview).status() == 200
  @publications += 1

  shown = @editor.get(@course)
  expect List.filled_by(shown.int_at("sections.size"), at => shown.text_at("sections.{at}.key"))
    == @model.course.map(chapter => chapter.key)
}

fn Class.ride(edit self, who: Int) {
  reply = @learners[who].post("{@course}/installments", "")
  edit rider = @model.riders[who]
  (today, earlier_trips) = (rider.zone.day_at(@hour), rider.trips.size)
  expect (if reply.status() < 400 { texts(reply) } else { refusal(reply) })
    == rider.ride(@model.course, @hour)
  expect (reply.status() == 201) == (rider.trips.size > earlier_trips)
  if reply.status() < 400 {
    number = rider.trips.last_where(trip => trip.day == today)?.number else panic("it was shown")
    @delivered.push(
      (who, "{@course}/installments/{date_of(today)}/{number}", reply.json_at("items"))
    )
  }
}

fn weekdays_in(bits: WeekdaySet) -> List<Int> {
  List.filled_by(7, at => Int(at)).filter(at => ((bits >> at) & 1) == 1)
}

fn day_names(weekdays: [Int]) -> List<Text> {
  names = ["mon", "tue", "wed", "thu", "fri", "sat", "sun"]
  weekdays.map(at => "{names[at]}")
}

data SentRide is json.Json { days: List<Text>, at: Text, minutes: Int }

// Gives the model's learner that commute, and sends it to the server. Returns the status.
fn Class.set_commute(
  edit self,
  who: Int,
  minutes: Short?,
  settings: Settings,
  trains: Trains? = none,
) -> Int {
  edit rider = @model.riders[who]
  var form = json.object()
  rider.has_left = false
  if minutes is some(length) {
    if not rider.timetable.is_empty() { rider.weekdays = weekdays_in(127) }
    rider.timetable = []
    rider.minutes = length
    form = form.put("minutes", length)
  }

  if settings.days is some(bits) {
    rider.weekdays = weekdays_in(bits)
    form = form.put("days", day_names(rider.weekdays))
  }

  if trains is some(drawn) {
    rider.timetable = List.filled_by(drawn.count, at => Train {
      weekdays: weekdays_in(drawn.days[at]),
      hour: (drawn.first + drawn.apart * at) % 24,
      minutes: drawn.minutes[at],
    })

    form = form.put("rides", rider.timetable.map(train => SentRide {
      days: day_names(train.weekdays),
      at: "{train.hour.zero_pad(2)}:00",
      minutes: train.minutes,
    }))
  }

  if settings.zone is some(zone) {
    rider.zone = zone
    form = form.put("time_zone", zone.label)
  }

  if settings.start is some(ahead) {
    rider.start_day = rider.zone.day_at(@hour) + ahead
    form = form.put("start_date", date_of(rider.start_day))
  }

  @learners[who].put("{@course}/enrollment", form.finish()).status()
}

fn Class.join(edit self, name: Str, minutes: Short, settings: Settings) {
  start_day = (settings.zone else Zone.utc).day_at(@hour)
  @learners.push(sign_up(name))
  @model.riders.push(Rider { name, minutes, zone: :utc, start_day })
  expect @set_commute(@learners.size - 1, minutes, settings) == 201
}

fn Class.act(edit self, action: Action) {
  before = copy @model
  key = "s{@publications}-"
  match action {
    :insert(place, first, second, third, (one, another)) => {
      at = Int(place) % (before.course.size + 1)
      minutes = [some(first), second, third].filter_map(length => length.map(it => Int(it)))
      prerequisites = [one, another].filter_map(pick => {
        pick.map(it => before.course[Int(it) % before.course.size].key)
      })

      new = Chapter { ..chapter(key, minutes), prerequisites }
      draft = section(key, minutes, prerequisites, before.course.get(at)?.key)
      if before.can_insert(at, new) {
        catching_up = @model.insert(at, new)
        @publish(draft, before, catching_up)
      } else {
        expect refusal(try_to_publish(@editor, @course, draft)) == "409 prerequisite_comes_later"
      }
    }
    :correct(place, part, minutes, catch_up, renames, withdraws) => {
      at = Int(place) % before.course.size
      index = Int(part) % before.course[at].parts.size
      reading = catch_up.map(length => Int(length))
      title: Text? = if renames { "Title {key}" } else { none }
      catching_up = @model.correct(at, index, key, minutes, reading, title, withdraws == true)
      draft = correction(
        before.course[at].key,
        part: index + 1,
        text: key,
        minutes: minutes,
        catch_up: reading,
        title: title,
        withdraws: withdraws,
      )
      @publish(draft, before, catching_up)
    }
    :move(place, ahead_of) => {
      moved = before.course[Int(place) % before.course.size].key
      next = before.course.get(Int(ahead_of) % (before.course.size + 1))?.key
      if before.refusal_of_move(moved, next) is some(code) {
        expect refusal(try_to_publish(@editor, @course, move(moved, next))) == "409 {code}"
      } else {
        catching_up = @model.move(moved, next, @hour)
        @publish(move(moved, next), before, catching_up)
      }
    }
    :set_commute(who, minutes, settings) => {
      has_timetable = not before.riders[Int(who)].timetable.is_empty()
      if has_timetable and minutes is none and settings.days is not none {
        expect @learners[Int(who)].put("{@course}/enrollment", `{"days":["mon"]}`).status() == 400
      } else {
        expect @set_commute(Int(who), minutes, settings) == 200
      }
    }
    :set_timetable(who, trains, settings) =>
      expect @set_commute(Int(who), none, Settings { ..settings, days: none }, trains) == 200
    :leave(who, by_editor) => {
      reply = if by_editor {
        @editor.delete("{@course}/learners/{before.riders[Int(who)].name}")
      } else {
        @learners[Int(who)].delete("{@course}/enrollment")
      }

      expect reply.status() == if before.riders[Int(who)].has_left { 404 } else { 204 }
      @model.riders[Int(who)].has_left = true
    }
    :nothing => {}
  }
}

fn Class.travel(edit self, gap: Gap) {
  if gap is :no_time { return }
  wait(1h * gap.hours)
  @hour += gap.hours

  // A session only lasts 30 days.
  @editor = log_in("eve")
  @learners = @model.riders.map(rider => log_in(rider.name))
}

fn Class.check_plans(self) {
  for who, rider in @model.riders {
    shown = @learners[who].get("{@course}/enrollment")
    expect shown.status() == if rider.has_left { 404 } else { 200 }
    if rider.has_left { continue }

    expect shown.text_at("finishing_date") == date_of(rider.finishing_day(@model.course, @hour))
    upcoming = List.filled_by(
      shown.int_at("upcoming.size"),
      at => (
        shown.text_at("upcoming.{at}.date"),
        shown.int_at("upcoming.{at}.ride"),
        shown.text_at("upcoming.{at}.at"),
        shown.int_at("upcoming.{at}.minutes"),
        shown.int_at("upcoming.{at}.items.size"),
      ),
    )

    expect upcoming == rider.plan(@model.course, @hour).map(
      it => (
        date_of(it.day),
        it.number,
        "{it.hour.zero_pad(2)}:00",
        it.minutes(),
        Int(it.readings.size),
      )
    )
  }
}

// An attached correction has all the words that a learner who got the part today would read.
fn Class.check_attached(self, installment: Reply, expected: [Reading]) {
  expect attached(installment)
    == expected.map(part => "{part.name} reads {part.text}: {part.notes.join(", ")}")
  for at in 0..expected.size {
    key = installment.text_at("corrections.{at}.section")
    now = @model.course.first_where(it => it.key == key) else panic("there's no section {key}")
    expect installment.text_at("corrections.{at}.title") == now.title
  }
}

// Each installment is as it was delivered, and has just the notes that are newer than its texts.
fn Class.check_history(self) {
  for (who, path, items) in @delivered { expect @learners[who].get(path).json_at("items") == items }

  for who, rider in @model.riders {
    listed = @learners[who].get("{@course}/installments")
    expect listed.int_at("items.size") == rider.trips.size
    for at, trip in rider.trips {
      expected = trip.corrections(@model.course)
      path = "{@course}/installments/{date_of(trip.day)}"
      @check_attached(@learners[who].get("{path}/{trip.number}"), expected)
      expect rider.trips.first_where(it => it.day == trip.day)?.number
        == @learners[who].get(path).int_at("ride")
      expect listed.int_at("items.{at}.ride") == trip.number
      expect listed.int_at("items.{at}.corrections") == expected.sum(part => part.notes.size)
    }
  }
}

fn chapter(key: Str, minutes: [Int]) -> Chapter {
  parts = List.filled_by(minutes.size, at => Reading {
    name: "{key}{at + 1}",
    text: "{key}{at + 1}",
    minutes: minutes[at],
  })

  Chapter { key, title: "On {key}", parts }
}

// Ann has the default commute, and Bo joins with the one that's given.
fn compare_with_model(bo: Settings, steps: [Step]) {
  with_server(() => {
    editor = sign_up("eve")
    course = new_course(editor)
    for key in ["a", "b", "c"] { publish(editor, course, section(key, [2, 3])) }
    chapters = [chapter("a", [2, 3]), chapter("b", [2, 3]), chapter("c", [2, 3])]
    var class = Class { course, editor, model: School { course: copy chapters[..], riders: [] } }
    class.join("ann", 7, Settings {})
    class.join("bo", 4, bo)

    for who in 0..2 { class.ride(who) }
    for step in steps {
      class.act(step.action)
      class.check_plans()
      class.travel(step.gap)
      if step.first_rides { class.ride(0) }
      if step.second_rides { class.ride(1) }
    }

    kill()
    start([])
    class.travel(:two_weeks)
    for who in 0..2 { class.ride(who) }
    class.check_plans()
    class.check_history()
  })
}

test "the server agrees with a plain model" (bo: Settings, steps: Steps) with scenarios {
  set_time_limit(5m)
  compare_with_model(bo, steps)
}

// Other histories seldom correct one part twice, so these correct only the last two.
data Revision { is_last_part: Bool, catch_up: Short?, withdraws: Bool?, gap: Gap, rides: Bool }
type Revisions = List<Revision> where 3 <= it.size <= 12

test "it also agrees when the same parts are corrected again and again" (revisions: Revisions)
    with scenarios {
  set_time_limit(5m)
  rest_of_course = Step { action: :nothing, gap: :overnight, first_rides: true, second_rides: true }
  steps = revisions.map(it => Step {
    action: :correct(2, if it.is_last_part { 1 } else { 0 }, 2, it.catch_up, false, it.withdraws),
    gap: it.gap,
    first_rides: it.rides,
    second_rides: true,
  })

  compare_with_model(Settings {}, List.filled(2, rest_of_course) + steps)
}

// Other histories have few moves, and their learners soon finish. Here the course is longer, its
// last three sections have prerequisites, and every step moves one.
data Shuffle { place: u8, ahead_of: u8, gap: Gap, rides: Bool }
type Shuffles = List<Shuffle> where 3 <= it.size <= 12

test "it also agrees when sections are moved again and again" (
  needs: [u8; 3],
  lengths: [Short; 3],
  shuffles: Shuffles,
) with scenarios {
  set_time_limit(5m)
  insertions = List.filled_by(3, at => Step {
    action: :insert(u8(3 + at), lengths[at], 4, 5, (needs[at], none)),
    gap: :no_time,
    first_rides: false,
    second_rides: false,
  })

  moves = shuffles.map(it => Step {
    action: :move(it.place, it.ahead_of),
    gap: it.gap,
    first_rides: it.rides,
    second_rides: true,
  })

  compare_with_model(Settings {}, insertions + moves)
}

// Other histories seldom keep a timetable for long. Here Bo rides every day, so that stretches
// often wait, and both are in New York, whose summer time begins two weeks in.
test "it also agrees when both learners have timetables" (
  anns: Trains,
  bos: Trains,
  lengths: [Short; 6],
  steps: Steps,
) with scenarios {
  set_time_limit(5m)
  every_day = Trains { ..bos, days: [127; 4] }
  in_new_york = Settings { zone: :new_york }
  opening: List<Action> = [
    :set_timetable(:first, anns, in_new_york),
    :set_timetable(:second, every_day, in_new_york),
    :insert(3, lengths[0], lengths[1], lengths[2], (none, none)),
    :insert(1, lengths[3], lengths[4], lengths[5], (none, none)),
  ]

  first_steps =
    opening.map(action => Step { action, gap: :seven_hours, first_rides: true, second_rides: true })
  rest = steps.map(step => if step.action is :set_commute(..) {
    Step { ..step, action: :nothing }
  } else {
    step
  })

  compare_with_model(Settings {}, first_steps + rest)
}
