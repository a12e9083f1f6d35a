// Each scene runs with a secret and without it, and then outsiders try every route in both. They
// have a course and installments of their own, so that their own lists have something in them.
import server/scenarios { TestClient, anonymous, day, wait }
import server/two_worlds
import ./helpers {
  Cast, correction, new_course, new_draft, new_learner, ride, section, sign_up, try_to_publish,
  with_server,
}

with scenarios

// Returns the cast and Bo, who takes the course too and edits another. Each learner has had a part.
fn underway() -> (Cast, TestClient) {
  cast = Cast([section("a", [5, 5, 5])], `{"minutes":5}`)
  bo = new_learner("bo", cast.course, `{"minutes":5}`)
  expect ride(cast.ann, cast.course) == "a1" and ride(bo, cast.course) == "a1"
  _ = new_draft(bo, new_course(bo, "Stars"), section("own", [5]))
  wait(day)
  (cast, bo)
}

test "a learner can't tell that there's a draft" {
  set_time_limit(5m)
  two_worlds.run(with_server, worlds => {
    (Cast { course, wes, .. }, bo) = underway()
    _ = worlds.secretly(owner: wes, outsiders: [bo, anonymous()], () => {
      wes.post("{course}/drafts", section("b", [5], before: "a"))
    })
  })
}

test "neither another learner nor an author can tell that I've collected an installment" {
  set_time_limit(5m)
  two_worlds.run(with_server, worlds => {
    (Cast { course, wes, ann, .. }, bo) = underway()
    _ = worlds.secretly(
      owner: ann,
      outsiders: [bo, wes],
      () => ann.post("{course}/installments", ""),
    )
  })
}

test "neither another learner nor an author can tell that I've joined a course" {
  set_time_limit(5m)
  two_worlds.run(with_server, worlds => {
    (Cast { course, wes, .. }, bo) = underway()
    cy = sign_up("cy")
    _ = worlds.secretly(
      owner: cy,
      outsiders: [bo, wes],
      () => cy.put("{course}/enrollment", `{"minutes":5}`),
    )
  })
}

test "neither a learner nor an author can tell whom I've invited" {
  set_time_limit(5m)
  two_worlds.run(with_server, worlds => {
    (Cast { course, eve, wes, .. }, bo) = underway()
    _ = sign_up("cy")
    _ = worlds.secretly(owner: eve, outsiders: [bo, wes], () => eve.put("{course}/learners/cy", ""))
  })
}

// Ann has had the part. Bo gets it only after the correction, and Cy never joins.
test "someone who hadn't had a part can't tell what its correction's note or catch-up says" {
  set_time_limit(5m)
  two_worlds.run(with_server, worlds => {
    (Cast { course, eve, ann, .. }, bo) = underway()
    cy = sign_up("cy")
    expect ride(ann, course) == "a2"
    draft = correction("a", 2, "fixed", 5, catch_up: 1)
    other = correction(
      "a",
      2,
      "fixed",
      5,
      note: "quite another note",
      catch_up: 1,
      catch_up_text: "more reading",
    )
    _ = worlds.secretly_either(
      owner: ann,
      outsiders: [bo, cy],
      () => try_to_publish(eve, course, draft),
      () => try_to_publish(eve, course, other),
    )

    expect ride(bo, course) == "fixed"
  })
}
