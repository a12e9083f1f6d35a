// A learner keeps their installments, and reads them again.
import server/scenarios { day, wait }
import ./helpers { new_course, new_learner, publish, ride, section, sign_up, texts, with_server }

with scenarios

test "a learner collects one installment a ride, and keeps them" {
  with_server(() => {
    eve = sign_up("eve")
    course = new_course(eve)
    publish(eve, course, section("a", [5, 5, 5]))
    publish(eve, course, section("b", [25], prerequisites: ["a"]))
    ann = new_learner(
      "ann",
      course,
      `{"minutes":10,"days":["tue","thu"],"start_date":"2027-03-02"}`,
    )
    expect ride(ann, course) == "409 not_started"

    wait(day)
    first = ann.post("{course}/installments", "")
    again = ann.post("{course}/installments", "")
    expect texts(first) == "a1 a2" and first.status() == 201
    expect again.body == first.body and again.status() == 200

    for expected in ["409 no_ride_today", "a3"] {
      wait(day)
      expect ride(ann, course) == expected
    }

    // Leaving and joining again doesn't start the course over.
    _ = ann.delete("{course}/enrollment")
    expect ride(ann, course) == "404 not_enrolled"
    expect ann.get("{course}/installments/2027-03-02").body == first.body
    expect ann.put("{course}/enrollment", `{"minutes":10,"days":["fri","sat"]}`).status() == 200
    for expected in ["b1", "409 up_to_date"] {
      wait(day)
      expect ride(ann, course) == expected
    }

    expect ann.get("{course}/installments").int_at("items.2.minutes") == 25
    page = ann.get("{course}/installments?limit=2")
    rest = ann.get("{course}/installments?from={page.text_at("next")}")
    expect rest.body
      == `{"items":[{"date":"2027-03-05","ride":1,"minutes":25,"corrections":0}],"next":null}`
    expect ann.get("{course}/installments/2027-03-02/1").body == first.body
    expect first.int_at("ride") == 1
    for other in ["0", "2", "5", "first"] {
      expect ann.get("{course}/installments/2027-03-02/{other}").status() == 404
    }

    expect eve.get("{course}/installments/2027-03-02").status() == 404
    expect eve.get("{course}/installments/2027-03-02/1").status() == 404
    expect eve.get("{course}/installments").status() == 404
  })
}
