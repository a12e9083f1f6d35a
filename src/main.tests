// These tests run the real server on a simulated network, disk and clock.
import tasks
import server/scenarios { anonymous, day, kill, start, wait }
import ./helpers {
  Part, attached, confirm, correction, new_course, new_draft, new_learner, publish, refusal,
  release, ride, section, section_with, sign_up, texts, try_to_publish, with_server,
}

test "a member can create ten courses, which outlast a crash" with scenarios {
  with_server(() => {
    eve = sign_up("eve")
    expect anonymous().post("/courses", `{"title":"Tides"}`).status() == 401
    expect eve.post("/courses", `{"title":""}`).status() == 400
    for _ in 0..10 {
      expect eve.post("/courses", `{"title":"Tides"}`).status() == 201
    }

    kill()
    start([])
    expect refusal(eve.post("/courses", `{"title":"Tides"}`)) == "409 too_many_courses"
  })
}

test "any member can page through the courses" with scenarios {
  with_server(() => {
    (eve, ann) = (sign_up("eve"), sign_up("ann"))
    for title in ["Tides", "Stars"] { _ = new_course(eve, title) }
    first = ann.get("/courses?limit=1")
    expect first.text_at("items.0.title") == "Tides"
    second = ann.get("/courses?limit=1&from={first.text_at("next")}")
    expect second.text_at("items.0.title") == "Stars" and second.json_at("next") == "null"
  })
}

test "only the editor chooses a course's authors" with scenarios {
  with_server(() => {
    (eve, al) = (sign_up("eve"), sign_up("al"))
    course = new_course(eve)
    expect refusal(al.put("{course}/authors/al", "")) == "403 not_the_editor"
    expect refusal(al.get("{course}/authors")) == "403 not_an_author"
    expect eve.put("{course}/authors/nobody", "").status() == 404
    for _ in 0..2 { expect eve.put("{course}/authors/al", "").status() == 204 }
    expect al.get("{course}/authors").body == `{"editor":"eve","authors":["al"]}`
    expect refusal(al.delete("{course}/authors/al")) == "403 not_the_editor"
    expect eve.delete("{course}/authors/al").status() == 204
    expect refusal(al.get("{course}/authors")) == "403 not_an_author"
  })
}

test "authors share a course's drafts, and nobody else sees them" with scenarios {
  with_server(() => {
    (eve, al, ann) = (sign_up("eve"), sign_up("al"), sign_up("ann"))
    course = new_course(eve)
    _ = eve.put("{course}/authors/al", "")
    draft = new_draft(al, course, section("b", [5], prerequisites: ["a"]))
    expect eve.put(draft, section("b", [5, 7])).status() == 200
    expect al.get(draft).int_at("parts.1.minutes") == 7
    expect eve.get("{course}/drafts").text_at("items.0.section") == "b"

    for reply in [
      ann.get("{course}/drafts"),
      ann.get(draft),
      ann.post("{course}/drafts", section("c", [5])),
      ann.put(draft, section("c", [5])),
      ann.delete(draft),
    ] {
      expect refusal(reply) == "403 not_an_author"
    }

    expect al.delete(draft).status() == 204
    expect al.get(draft).status() == 404 and al.put(draft, section("b", [5])).status() == 404
  })
}

test "a malformed draft is refused" with scenarios {
  with_server(() => {
    eve = sign_up("eve")
    course = new_course(eve)
    for draft in [
      section("a", []),
      section("a", [0]),
      section("a", [1441]),
      section("A", [5]),
      section("a", [5]).replace("prerequisites", "prerequisite"),
      section("a", [5]).replace(`"section"`, `"chapter"`),
    ] {
      expect eve.post("{course}/drafts", draft).status() == 400
    }
  })
}

test "the editor publishes a draft once, after its prerequisites" with scenarios {
  with_server(() => {
    (eve, al, ann) = (sign_up("eve"), sign_up("al"), sign_up("ann"))
    course = new_course(eve)
    _ = eve.put("{course}/authors/al", "")
    draft = new_draft(al, course, section("b", [5, 7], prerequisites: ["a"]))
    expect refusal(release(eve, draft)) == "409 unknown_prerequisite"
    publish(eve, course, section("a", [5]))
    expect refusal(al.get("{draft}/preview")) == "403 not_the_editor"
    preview = eve.get("{draft}/preview")
    expect refusal(confirm(al, draft, preview)) == "403 not_the_editor"
    expect confirm(eve, draft, preview).int_at("edition") == 2
    expect confirm(eve, draft, preview).status() == 404

    expect ann.get(course).json_at("sections.1")
      == `{"key":"b","title":"On b","prerequisites":["a"],"part_minutes":[5,7]}`
    expect al.get("{course}/sections/b").text_at("parts.1.text") == "b2"
    expect refusal(ann.get("{course}/sections/b")) == "403 not_an_author"
  })
}

test "a section that doesn't fit the outline isn't published" with scenarios {
  with_server(() => {
    eve = sign_up("eve")
    course = new_course(eve)
    publish(eve, course, section("a", [5]))
    for (draft, expected) in [
      (section("a", [5]), "409 key_taken"),
      (section("b", [5], before: "x"), "409 unknown_section"),
      (section("b", [5], prerequisites: ["a"], before: "a"), "409 prerequisite_comes_later"),
    ] {
      expect refusal(try_to_publish(eve, course, draft)) == expected
    }

    expect eve.get(course).int_at("edition") == 1
  })
}

test "each learner's plan follows their own start date, rides and clock" with scenarios {
  with_server(() => {
    eve = sign_up("eve")
    course = new_course(eve)
    publish(eve, course, section("a", [10, 10, 10]))
    enrollment = "{course}/enrollment"

    ann = new_learner(
      "ann",
      course,
      `{"minutes":20,"days":["tue","fri"],"start_date":"2027-03-03"}`,
    )
    expect ann.get(enrollment).text_at("upcoming.0.date") == "2027-03-05"
    expect ann.get(enrollment).json_at("upcoming.1")
      == `{"date":"2027-03-09","ride":1,"at":"00:00","minutes":10,"items":[{"kind":"new","section":"a","part":3,"minutes":10}]}`
    expect ann.put(enrollment, `{"minutes":10}`).text_at("finishing_date") == "2027-03-12"

    bo = new_learner("bo", course, `{"minutes":30,"time_zone":"Pacific/Honolulu"}`)
    expect bo.get(enrollment).text_at("finishing_date") == "2027-02-28"
    expect bo.get("/enrollments").text_at("items.0.title") == "Tides"
    expect eve.get("/enrollments").int_at("items.size") == 0
    expect bo.delete(enrollment).status() == 204
    expect refusal(bo.get(enrollment)) == "404 not_enrolled"
    expect refusal(eve.get(enrollment)) == "404 not_enrolled"
  })
}

test "only a first enrollment needs its minutes" with scenarios {
  with_server(() => {
    (eve, bob) = (sign_up("eve"), sign_up("bob"))
    course = new_course(eve)
    enrollment = "{course}/enrollment"
    ann = new_learner("ann", course, `{"minutes":10}`)
    changed = ann.put(enrollment, `{"days":["tue"]}`)
    expect changed.status() == 200
    expect changed.int_at("minutes") == 10 and changed.json_at("days") == `["tue"]`
    expect ann.put(enrollment, `{"minutes":null}`).status() == 400
    _ = ann.delete(enrollment)
    expect ann.put(enrollment, `{}`).body == changed.body

    refused = bob.put(enrollment, `{"days":["tue"]}`)
    expect refused.status() == 400 and refused.text_at("field") == "minutes"
    expect bob.get("/enrollments").int_at("items.size") == 0
    _ = eve.put("{course}/admission", `{"by_invitation":true}`)
    expect refusal(bob.put(enrollment, `{"days":["tue"]}`)) == "403 not_invited"
  })
}

test "a commute that makes no sense is refused" with scenarios {
  with_server(() => {
    eve = sign_up("eve")
    course = new_course(eve)
    for commute in [
      `{"minutes":0}`,
      `{"minutes":10,"days":[]}`,
      `{"minutes":10,"days":["someday"]}`,
      `{"minutes":10,"time_zone":"Mars/Olympus"}`,
      `{"minutes":10,"start_date":"2027-02-30"}`,
      `{"minutes":10,"start_date":"9999-12-31"}`,
    ] {
      expect eve.put("{course}/enrollment", commute).status() == 400
    }

    expect eve.put("/courses/none/enrollment", `{"minutes":10}`).status() == 404
  })
}

test "a learner collects one installment a ride, and keeps them" with scenarios {
  with_server(() => {
    eve = sign_up("eve")
    course = new_course(eve)
    publish(eve, course, section("a", [5, 5, 5]))
    publish(eve, course, section("b", [25], prerequisites: ["a"]))
    ann = new_learner(
      "ann",
      course,
      `{"minutes":10,"days":["tue","thu"],"start_date":"2027-03-02"}`,
    )
    expect ride(ann, course) == "409 not_started"

    wait(day)
    first = ann.post("{course}/installments", "")
    again = ann.post("{course}/installments", "")
    expect texts(first) == "a1 a2" and first.status() == 201
    expect again.body == first.body and again.status() == 200

    for expected in ["409 no_ride_today", "a3"] {
      wait(day)
      expect ride(ann, course) == expected
    }

    // Leaving and joining again doesn't start the course over.
    _ = ann.delete("{course}/enrollment")
    expect ride(ann, course) == "404 not_enrolled"
    expect ann.get("{course}/installments/2027-03-02").body == first.body
    expect ann.put("{course}/enrollment", `{"minutes":10,"days":["fri","sat"]}`).status() == 200
    for expected in ["b1", "409 up_to_date"] {
      wait(day)
      expect ride(ann, course) == expected
    }

    expect ann.get("{course}/installments").int_at("items.2.minutes") == 25
    page = ann.get("{course}/installments?limit=2")
    rest = ann.get("{course}/installments?from={page.text_at("next")}")
    expect rest.body
      == `{"items":[{"date":"2027-03-05","ride":1,"minutes":25,"corrections":0}],"next":null}`
    expect ann.get("{course}/installments/2027-03-02/1").body == first.body
    expect first.int_at("ride") == 1
    for other in ["0", "2", "5", "first"] {
      expect ann.get("{course}/installments/2027-03-02/{other}").status() == 404
    }

    expect eve.get("{course}/installments/2027-03-02").status() == 404
    expect eve.get("{course}/installments/2027-03-02/1").status() == 404
    expect eve.get("{course}/installments").status() == 404
  })
}

test "the day turns at the learner's own midnight" with scenarios {
  with_server(() => {
    eve = sign_up("eve")
    course = new_course(eve)
    publish(eve, course, section("a", [5, 5]))
    ann = new_learner("ann", course, `{"minutes":5,"time_zone":"Pacific/Auckland"}`)
    bo = new_learner("bo", course, `{"minutes":5}`)
    expect ride(ann, course) == "a1" and ride(bo, course) == "a1"
    wait(2h)
    expect ride(ann, course) == "a2" and ride(bo, course) == "a1"

    // Moving west gives her a day again, but not another installment for it.
    _ = ann.put("{course}/enrollment", `{"minutes":5,"time_zone":"UTC"}`)
    expect ride(ann, course) == "a1"
  })
}

test "after a long absence come a recap, then a catch-up, then the rest" with scenarios {
  with_server(() => {
    eve = sign_up("eve")
    course = new_course(eve)
    publish(eve, course, section_with("b", [
      Part { text: "b1", minutes: 5 },
      Part { text: "b2", minutes: 5, summary: "gist" },
      Part { text: "b3", minutes: 4 },
    ]))
    ann = new_learner("ann", course, `{"minutes":11}`)
    expect ride(ann, course) == "b1 b2"
    publish(eve, course, section("a", [5], before: "b"))
    wait(day * 14)
    expect ride(ann, course) == "recap:b1 recap:gist catch_up:a1 b3"
  })
}

test "a correction is attached to a delivered installment, and built into a later one"
    with scenarios {
  with_server(() => {
    eve = sign_up("eve")
    course = new_course(eve)
    publish(eve, course, section("a", [5, 5, 5]))
    (ann, bo) =
      (new_learner("ann", course, `{"minutes":10}`), new_learner("bo", course, `{"minutes":5}`))
    delivered = ann.post("{course}/installments", "")
    expect ride(bo, course) == "a1"

    publish(eve, course, correction("a", 2, "typo", 5, title: "Renamed"))
    publish(eve, course, correction("a", 2, "fixed", 4, catch_up: 2))
    later = ann.get("{course}/installments/2027-03-01")
    expect later.json_at("items") == delivered.json_at("items") and later.int_at("minutes") == 10
    expect later.int_at("corrections.size") == 1 and later.int_at("corrections.0.part") == 2
    expect later.text_at("corrections.0.text") == "fixed"
    expect later.text_at("corrections.0.notes.0.note") == "now typo"
    expect later.text_at("corrections.0.notes.1.note") == "now fixed"
    expect ann.get("{course}/installments").int_at("items.0.corrections") == 2

    wait(day)
    expect ride(ann, course) == "correction:see fixed a3"
    fresh = bo.post("{course}/installments", "")
    expect texts(fresh) == "fixed" and fresh.text_at("items.0.title") == "Renamed"
    expect fresh.int_at("corrections.size") == 0
  })
}

test "a correction is attached to an earlier recap, and to a catch-up that it overturns"
    with scenarios {
  with_server(() => {
    eve = sign_up("eve")
    course = new_course(eve)
    publish(eve, course, section("moon", [10, 5, 10]))
    ann = new_learner("ann", course, `{"minutes":10}`)
    first = ann.post("{course}/installments", "")
    wait(day * 14)
    recap = ann.post("{course}/installments", "")
    publish(eve, course, correction("moon", 1, "A", 10, catch_up: 1))
    wait(day)
    catch_up = ann.post("{course}/installments", "")
    expect texts(recap) == "recap:moon1 moon2" and texts(catch_up) == "correction:see A"
    expect attached(catch_up).is_empty()

    publish(eve, course, correction("moon", 1, "B", 10))
    for (delivered, notes) in [
      (first, "now A, now B"),
      (recap, "now A, now B"),
      (catch_up, "now B"),
    ] {
      later = ann.get("{course}/installments/{delivered.text_at("date")}")
      expect attached(later) == ["moon1 reads B: {notes}"]
      expect later.json_at("items") == delivered.json_at("items")
    }

    listed = ann.get("{course}/installments")
    expect [0, 1, 2].map(at => listed.int_at("items.{at}.corrections")) == [2, 2, 1]
  })
}

test "a catch-up that's already overturned comes with the later note" with scenarios {
  with_server(() => {
    eve = sign_up("eve")
    course = new_course(eve)
    publish(eve, course, section("moon", [10, 5, 10]))
    ann = new_learner("ann", course, `{"minutes":10}`)
    _ = ride(ann, course)
    publish(eve, course, correction("moon", 1, "A", 10, catch_up: 1))
    publish(eve, course, correction("moon", 1, "B", 10))
    wait(day * 14)
    delivered = ann.post("{course}/installments", "")
    expect texts(delivered) == "recap:B correction:see A moon2" and delivered.int_at("minutes") == 7
    expect attached(delivered) == ["moon1 reads B: now B"]
    expect ann.get("{course}/installments").int_at("items.1.corrections") == 1
  })
}

test "a corrected title is attached to an installment that has the wrong one" with scenarios {
  with_server(() => {
    eve = sign_up("eve")
    course = new_course(eve)
    publish(eve, course, section("a", [5]))
    ann = new_learner("ann", course, `{"minutes":5}`)
    _ = ride(ann, course)
    publish(eve, course, correction("a", 1, "a1", 5, title: "Right"))
    later = ann.get("{course}/installments/2027-03-01")
    expect later.text_at("items.0.title") == "On a"
    expect later.text_at("corrections.0.title") == "Right"
  })
}

test "a correction doesn't undo one that its author hadn't seen" with scenarios {
  with_server(() => {
    eve = sign_up("eve")
    course = new_course(eve)
    publish(eve, course, section("a", [5]))
    stale = new_draft(eve, course, correction("a", 1, "mine", 5))
    publish(eve, course, correction("a", 1, "theirs", 5))
    expect refusal(release(eve, stale)) == "409 corrected_since"
    _ = eve.put(stale, correction("a", 1, "both", 5))
    expect release(eve, stale).status() == 200
    expect refusal(try_to_publish(eve, course, correction("a", 2, "x", 5))) == "409 unknown_part"
  })
}

test "a correction doesn't undo a new title that its author hadn't seen" with scenarios {
  with_server(() => {
    eve = sign_up("eve")
    course = new_course(eve)
    publish(eve, course, section("a", [5, 5]))
    stale = new_draft(eve, course, correction("a", 2, "x", 5, title: "Old idea"))
    publish(eve, course, correction("a", 1, "y", 5, title: "Right"))
    outcome = release(eve, stale)
    expect eve.get(course).text_at("sections.0.title") == "Right"
    expect refusal(outcome) == "409 corrected_since"
    _ = eve.put(stale, correction("a", 2, "x", 5, title: "Better"))
    expect release(eve, stale).status() == 200
    expect eve.get(course).text_at("sections.0.title") == "Better"
  })
}

test "a preview shows who needs a catch-up and whose finishing date moves" with scenarios {
  with_server(() => {
    eve = sign_up("eve")
    course = new_course(eve)
    for key in ["a", "c", "d"] { publish(eve, course, section(key, [10])) }
    for (name, minutes) in [("ann", 10), ("bo", 25), ("cy", 30), ("di", 30)] {
      learner = new_learner(name, course, "\{\"minutes\":{minutes}}")
      _ = ride(learner, course)
      if name == "di" { _ = learner.delete("{course}/enrollment") }
    }

    // Ann hasn't reached c. Bo has, with room to spare on his last ride. Cy had finished.
    insertion = eve.get("{new_draft(eve, course, section("b", [10], before: "c"))}/preview")
    expect insertion.json_at("needs_catch_up") == `["bo","cy"]`
    expect insertion.int_at("finishing_date_moves.size") == 2
    expect insertion.json_at("finishing_date_moves.0")
      == `{"learner":"ann","from":"2027-03-03","to":"2027-03-04"}`
    expect insertion.json_at("finishing_date_moves.1")
      == `{"learner":"cy","from":"2027-03-01","to":"2027-03-02"}`

    fix = eve.get("{new_draft(eve, course, correction("d", 1, "x", 10, catch_up: 1))}/preview")
    expect fix.json_at("needs_catch_up") == `["cy"]`
    typo = eve.get("{new_draft(eve, course, correction("d", 1, "x", 10))}/preview")
    expect typo.json_at("needs_catch_up") == "[]" and typo.json_at("finishing_date_moves") == "[]"
    expect eve.get(course).int_at("edition") == 3
  })
}

test "a preview is outdated once the draft, the course or its impact has changed" with scenarios {
  with_server(() => {
    eve = sign_up("eve")
    course = new_course(eve)
    publish(eve, course, section("b", [5]))
    ann = new_learner("ann", course, `{"minutes":30}`)
    draft = new_draft(eve, course, section("a", [5], before: "b"))
    preview = eve.get("{draft}/preview")
    match each("draft", "course", "impact") {
      "draft" => _ = eve.put(draft, section("a", [6], before: "b"))
      "course" => publish(eve, course, section("c", [5]))
      else => _ = ride(ann, course)
    }

    expect refusal(confirm(eve, draft, preview)) == "409 preview_outdated"
    expect release(eve, draft).status() == 200
  })
}

test "a preview is outdated if just one of its two lists has changed" with scenarios {
  with_server(() => {
    eve = sign_up("eve")
    course = new_course(eve)
    for key in ["b", "c"] { publish(eve, course, section(key, [6])) }
    ann = new_learner("ann", course, `{"minutes":10}`)

    // One minute fits in beside b or c, and ten need another ride.
    (minutes, changed, same) = each(
      (1, "needs_catch_up", "finishing_date_moves"),
      (10, "finishing_date_moves", "needs_catch_up"),
    )

    draft = new_draft(eve, course, section("a", [minutes], before: "b"))
    preview = eve.get("{draft}/preview")
    if changed == "needs_catch_up" {
      _ = ride(ann, course)
    } else {
      _ = ann.put("{course}/enrollment", `{"minutes":10,"days":["mon"]}`)
    }

    later = eve.get("{draft}/preview")
    expect later.json_at(changed) != preview.json_at(changed)
    expect later.json_at(same) == preview.json_at(same)
    expect refusal(confirm(eve, draft, preview)) == "409 preview_outdated"
  })
}

test "a preview shows the words that its confirmation would publish" with scenarios {
  with_server(() => {
    (eve, amy) = (sign_up("eve"), sign_up("amy"))
    course = new_course(eve)
    _ = eve.put("{course}/authors/amy", "")
    draft = new_draft(amy, course, section_with("a", [Part { text: "good", minutes: 5 }]))
    preview = eve.get("{draft}/preview")
    expect preview.json_at("draft") == eve.get(draft).body

    _ = amy.put(draft, section_with("a", [Part { text: "rude", minutes: 5 }]))
    expect refusal(confirm(eve, draft, preview)) == "409 preview_outdated"
    expect eve.get("{draft}/preview").text_at("draft.parts.0.text") == "rude"
  })
}

test "a preview's confirmation doesn't publish another draft with the same words" with scenarios {
  with_server(() => {
    eve = sign_up("eve")
    course = new_course(eve)
    (draft, twin) =
      (new_draft(eve, course, section("a", [5])), new_draft(eve, course, section("a", [5])))
    preview = eve.get("{draft}/preview")
    expect refusal(confirm(eve, twin, preview)) == "409 preview_outdated"
    expect confirm(eve, draft, preview).status() == 200
  })
}

test "a ride that goes to plan doesn't outdate a preview" with scenarios {
  with_server(() => {
    eve = sign_up("eve")
    course = new_course(eve)
    publish(eve, course, section("a", [5, 5]))
    ann = new_learner("ann", course, `{"minutes":5}`)
    draft = new_draft(eve, course, section("b", [5]))
    preview = eve.get("{draft}/preview")
    expect ride(ann, course) == "a1"
    expect confirm(eve, draft, preview).status() == 200
  })
}

test "two devices that collect at once get the same installment" with scenarios {
  with_server(() => {
    eve = sign_up("eve")
    course = new_course(eve)
    publish(eve, course, section("a", [5, 5]))
    ann = new_learner("ann", course, `{"minutes":5}`)
    replies =
      simulate(only: [], () => tasks.map_index(3, _ => ann.post("{course}/installments", "")))
    expect replies.all(reply => texts(reply) == "a1")
    expect replies.count(reply => reply.status() == 201) == 1
  })
}

test "a publication that races with a ride has the impact that was previewed, or is refused"
    with scenarios {
  with_server(() => {
    eve = sign_up("eve")
    course = new_course(eve)
    publish(eve, course, section("b", [5]))
    ann = new_learner("ann", course, `{"minutes":10}`)
    draft = new_draft(eve, course, section("a", [5], before: "b"))
    preview = eve.get("{draft}/preview")
    replies = simulate(only: [], () => tasks.map_index(3, i => {
      if i == 0 { ann.post("{course}/installments", "") } else { confirm(eve, draft, preview) }
    }))

    statuses = replies[1..].map(reply => reply.status()).sorted()
    expect (texts(replies[0]) == "a1 b1" and statuses == [200, 404])
      or (texts(replies[0]) == "b1" and statuses == [409, 409])
  })
}

test "whatever fails, no part is skipped or repeated, and a correction is whole or absent"
    with scenarios {
  with_server(() => {
    eve = sign_up("eve")
    course = new_course(eve)
    publish(eve, course, section("a", [5, 5, 5]))
    ann = new_learner("ann", course, `{"minutes":5}`)
    expect ride(ann, course) == "a1"
    wait(day)
    draft = new_draft(eve, course, correction("a", 1, "fixed", 5))
    preview = eve.get("{draft}/preview")
    replies = simulate(() => tasks.map_index(2, i => {
      if i == 0 { ann.post("{course}/installments", "") } else { confirm(eve, draft, preview) }
    }))

    retry = ann.post("{course}/installments", "")
    expect texts(retry) == "a2"
    if replies[0].end is :status(201) { expect retry.status() == 200 }

    is_published = eve.get(draft).status() == 404
    if replies[1].end is :status(200) { expect is_published }
    expect ann.get("{course}/installments/2027-03-01").int_at("corrections.size")
      == if is_published { 1 } else { 0 }
    wait(day)
    expect ride(ann, course) == "a3"
  })
}
