// A learner asks for an installment. Timetables are in rides.tests, and retries in repeats.tests.
import tasks
import server/scenarios { day, wait }
import ./helpers {
  confirm, correction, new_course, new_draft, new_learner, publish, ride, section, sign_up, texts,
  with_server,
}

with scenarios

test "the day turns at the learner's own midnight" {
  with_server(() => {
    eve = sign_up("eve")
    course = new_course(eve)
    publish(eve, course, section("a", [5, 5]))
    ann = new_learner("ann", course, `{"minutes":5,"time_zone":"Pacific/Auckland"}`)
    bo = new_learner("bo", course, `{"minutes":5}`)
    expect ride(ann, course) == "a1" and ride(bo, course) == "a1"
    wait(2h)
    expect ride(ann, course) == "a2" and ride(bo, course) == "a1"

    // Moving west gives her a day again, but not another installment for it.
    _ = ann.put("{course}/enrollment", `{"minutes":5,"time_zone":"UTC"}`)
    expect ride(ann, course) == "a1"
  })
}

test "two devices that collect at once get the same installment" {
  with_server(() => {
    eve = sign_up("eve")
    course = new_course(eve)
    publish(eve, course, section("a", [5, 5]))
    ann = new_learner("ann", course, `{"minutes":5}`)
    replies =
      simulate(only: [], () => tasks.map_index(3, _ => ann.post("{course}/installments", "")))
    expect replies.all(reply => texts(reply) == "a1")
    expect replies.count(reply => reply.status() == 201) == 1
  })
}

test "whatever fails, no part is skipped or repeated, and a correction is whole or absent" {
  with_server(() => {
    eve = sign_up("eve")
    course = new_course(eve)
    publish(eve, course, section("a", [5, 5, 5]))
    ann = new_learner("ann", course, `{"minutes":5}`)
    expect ride(ann, course) == "a1"
    wait(day)
    draft = new_draft(eve, course, correction("a", 1, "fixed", 5))
    preview = eve.get("{draft}/preview")
    replies = simulate(() => tasks.map_index(2, i => {
      if i == 0 { ann.post("{course}/installments", "") } else { confirm(eve, draft, preview) }
    }))

    retry = ann.post("{course}/installments", "")
    expect texts(retry) == "a2"
    if replies[0].end is :status(201) { expect retry.status() == 200 }

    is_published = eve.get(draft).status() == 404
    if replies[1].end is :status(200) { expect is_published }
    expect ann.get("{course}/installments/2027-03-01").int_at("corrections.size")
      == if is_published { 1 } else { 0 }
    wait(day)
    expect ride(ann, course) == "a3"
  })
}

test "a receipt from before rides had numbers is for ride 1" {
  expect json.decode<Receipt>(`{"date":"2027-03-01"}`).ride == 1
}
