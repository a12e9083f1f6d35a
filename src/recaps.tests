// A learner who has been away gets a recap.
import server/scenarios { day, wait }
import ./helpers {
  Part, new_course, new_learner, publish, ride, section, section_with, sign_up, with_server,
}

with scenarios

test "after a long absence come a recap, then a catch-up, then the rest" {
  with_server(() => {
    eve = sign_up("eve")
    course = new_course(eve)
    publish(eve, course, section_with("b", [
      Part { text: "b1", minutes: 5 },
      Part { text: "b2", minutes: 5, summary: "gist" },
      Part { text: "b3", minutes: 4 },
    ]))
    ann = new_learner("ann", course, `{"minutes":11}`)
    expect ride(ann, course) == "b1 b2"
    publish(eve, course, section("a", [5], before: "b"))
    wait(day * 14)
    expect ride(ann, course) == "recap:b1 recap:gist catch_up:a1 b3"
  })
}
