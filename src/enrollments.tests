// A member joins a course, and is shown a plan. Timetables are in rides.tests.
import server/scenarios
import ./helpers {
  Cast, new_course, new_learner, publish, refusal, section, sign_up, with_moon, with_server,
}

with scenarios

test "each learner's plan follows their own start date, rides and clock" {
  with_server(() => {
    eve = sign_up("eve")
    course = new_course(eve)
    publish(eve, course, section("a", [10, 10, 10]))
    enrollment = "{course}/enrollment"

    ann = new_learner(
      "ann",
      course,
      `{"minutes":20,"days":["tue","fri"],"start_date":"2027-03-03"}`,
    )
    expect ann.get(enrollment).text_at("upcoming.0.date") == "2027-03-05"
    expect ann.get(enrollment).json_at("upcoming.1")
      == `{"date":"2027-03-09","ride":1,"at":"00:00","minutes":10,"items":[{"kind":"new","section":"a","part":3,"minutes":10}]}`
    expect ann.put(enrollment, `{"minutes":10}`).text_at("finishing_date") == "2027-03-12"

    bo = new_learner("bo", course, `{"minutes":30,"time_zone":"Pacific/Honolulu"}`)
    expect bo.get(enrollment).text_at("finishing_date") == "2027-02-28"
    expect bo.get("/enrollments").text_at("items.0.title") == "Tides"
    expect eve.get("/enrollments").int_at("items.size") == 0
    expect bo.delete(enrollment).status() == 204
    expect refusal(bo.get(enrollment)) == "404 not_enrolled"
    expect refusal(eve.get(enrollment)) == "404 not_enrolled"
  })
}

test "only a first enrollment needs its minutes" {
  with_server(() => {
    (eve, bob) = (sign_up("eve"), sign_up("bob"))
    course = new_course(eve)
    enrollment = "{course}/enrollment"
    ann = new_learner("ann", course, `{"minutes":10}`)
    changed = ann.put(enrollment, `{"days":["tue"]}`)
    expect changed.status() == 200
    expect changed.int_at("minutes") == 10 and changed.json_at("days") == `["tue"]`
    expect ann.put(enrollment, `{"minutes":null}`).status() == 400
    _ = ann.delete(enrollment)
    expect ann.put(enrollment, `{}`).body == changed.body

    refused = bob.put(enrollment, `{"days":["tue"]}`)
    expect refused.status() == 400 and refused.text_at("field") == "minutes"
    expect bob.get("/enrollments").int_at("items.size") == 0
    _ = eve.put("{course}/admission", `{"by_invitation":true}`)
    expect refusal(bob.put(enrollment, `{"days":["tue"]}`)) == "403 not_invited"
  })
}

test "a commute that makes no sense is refused" {
  with_server(() => {
    eve = sign_up("eve")
    course = new_course(eve)
    for commute in [
      `{"minutes":0}`,
      `{"minutes":10,"days":[]}`,
      `{"minutes":10,"days":["someday"]}`,
      `{"minutes":10,"time_zone":"Mars/Olympus"}`,
      `{"minutes":10,"start_date":"2027-02-30"}`,
      `{"minutes":10,"start_date":"9999-12-31"}`,
    ] {
      expect eve.put("{course}/enrollment", commute).status() == 400
    }

    expect eve.put("/courses/none/enrollment", `{"minutes":10}`).status() == 404
  })
}

test "a member joins at most 100 courses, counting those that they've left, and pages through them" {
  with_moon((Cast { course, eve, ann, .. }) => {
    for n in 0..11 {
      editor = sign_up("editor{n}")
      for _ in 0..9 {
        expect ann.put("{new_course(editor)}/enrollment", `{"minutes":10}`).status() == 201
      }
    }

    expect ann.delete("{course}/enrollment").status() == 204
    one_more = ann.put("{new_course(eve)}/enrollment", `{"minutes":10}`)
    expect refusal(one_more) == "409 too_many_enrollments"
    expect ann.put("{course}/enrollment", `{"minutes":10}`).status() == 200

    (first, all) = (ann.get("/enrollments"), ann.get("/enrollments?limit=200"))
    expect first.int_at("items.size") == 50 and first.json_at("next") != "null"
    expect all.int_at("items.size") == 100 and all.json_at("next") == "null"
    for limit in [0, 201] { expect ann.get("/enrollments?limit={limit}").status() == 400 }
  })
}
