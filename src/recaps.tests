// A learner who has been away gets a recap.
import server/scenarios { day, wait }
import ./helpers {
  Cast, Part, ask_at, correction, new_course, new_learner, publish, ride, riding, section,
  section_with, set_clock, sign_up, texts, upcoming, with_server,
}

with scenarios

test "after a long absence come a recap, then a catch-up, then the rest" {
  with_server(() => {
    eve = sign_up("eve")
    course = new_course(eve)
    publish(eve, course, section_with("b", [
      Part { text: "b1", minutes: 5 },
      Part { text: "b2", minutes: 5, summary: "gist" },
      Part { text: "b3", minutes: 4 },
    ]))
    ann = new_learner("ann", course, `{"minutes":11}`)
    expect ride(ann, course) == "b1 b2"
    publish(eve, course, section("a", [5], before: "b"))
    wait(day * 14)
    expect ride(ann, course) == "recap:b1 recap:gist catch_up:a1 b3"
  })
}

test "a recap of a part that's corrected without a summary shows its first 300 characters" {
  with_server(() => {
    sun = section_with("sun", [Part { text: "sun1", minutes: 10, summary: "gist" }])
    Cast { course, eve, ann, .. } = Cast([sun, section("moon", [5])])
    expect ride(ann, course) == "sun1"
    publish(eve, course, correction("sun", 1, "é".repeat(301), 10))
    summary = "é".repeat(300) + "…"
    expect eve.get("{course}/sections/sun").text_at("parts.0.summary") == summary

    set_clock("03-15 09:00")
    delivered = ann.post("{course}/installments", "")
    expect texts(delivered) == "recap:{summary} moon1" and delivered.int_at("minutes") == 6
  })
}

test "a recap may use up the only ride that would hold a long part" {
  with_server(() => {
    commute = riding(["mon 08:00 25", "tue 08:00 10"])
    Cast { course, ann, .. } = Cast([section("moon", [25, 25])], commute)
    expect ride(ann, course) == "moon1"

    set_clock("03-15 09:00")
    expect upcoming(ann, course) == ["03-15/1 08:00 recap:moon1", "03-16/1 08:00 moon2"]
    expect ann.get("{course}/enrollment").int_at("upcoming.0.minutes") == 1
    expect ask_at(ann, course, "03-15 09:00") == "201 03-15/1 recap:moon1"
    expect ann.get("{course}/installments/2027-03-15").int_at("minutes") == 1
    expect ask_at(ann, course, "03-16 09:00") == "201 03-16/1 moon2"
    expect upcoming(ann, course).is_empty()
  })
}
