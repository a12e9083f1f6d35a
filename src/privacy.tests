// Each scene runs with a secret and without it, and then outsiders try every route in both. They
// have a course and installments of their own, so that their own lists have something in them.
import server/scenarios { TestClient, anonymous, day, wait }
import server/two_worlds
import ./helpers {
  correction, new_course, new_draft, new_learner, publish, ride, section, sign_up, try_to_publish,
  with_server,
}

with scenarios

data Cast { course: Text, eve: TestClient, al: TestClient, ann: TestClient, bo: TestClient }

// Eve edits the course and Al writes for it. Ann and Bo take it, and Bo edits another.
fn cast() -> Cast {
  (eve, al) = (sign_up("eve"), sign_up("al"))
  course = new_course(eve)
  _ = eve.put("{course}/authors/al", "")
  publish(eve, course, section("a", [5, 5, 5]))
  (ann, bo) =
    (new_learner("ann", course, `{"minutes":5}`), new_learner("bo", course, `{"minutes":5}`))
  expect ride(ann, course) == "a1" and ride(bo, course) == "a1"
  _ = new_draft(bo, new_course(bo, "Stars"), section("own", [5]))
  wait(day)
  Cast { course, eve, al, ann, bo }
}

test "a learner can't tell that there's a draft" {
  set_time_limit(5m)
  two_worlds.run(with_server, worlds => {
    Cast { course, al, bo, .. } = cast()
    _ = worlds.secretly(owner: al, outsiders: [bo, anonymous()], () => {
      al.post("{course}/drafts", section("b", [5], before: "a"))
    })
  })
}

test "neither another learner nor an author can tell that I've collected an installment" {
  set_time_limit(5m)
  two_worlds.run(with_server, worlds => {
    Cast { course, al, ann, bo, .. } = cast()
    _ = worlds.secretly(
      owner: ann,
      outsiders: [bo, al],
      () => ann.post("{course}/installments", ""),
    )
  })
}

test "neither another learner nor an author can tell that I've joined a course" {
  set_time_limit(5m)
  two_worlds.run(with_server, worlds => {
    Cast { course, al, bo, .. } = cast()
    cy = sign_up("cy")
    _ = worlds.secretly(
      owner: cy,
      outsiders: [bo, al],
      () => cy.put("{course}/enrollment", `{"minutes":5}`),
    )
  })
}

test "neither a learner nor an author can tell whom I've invited" {
  set_time_limit(5m)
  two_worlds.run(with_server, worlds => {
    Cast { course, eve, al, bo, .. } = cast()
    _ = sign_up("cy")
    _ = worlds.secretly(owner: eve, outsiders: [bo, al], () => eve.put("{course}/learners/cy", ""))
  })
}

// Ann has had the part. Bo gets it only after the correction, and Cy never joins.
test "someone who hadn't had a part can't tell what its correction's note or catch-up says" {
  set_time_limit(5m)
  two_worlds.run(with_server, worlds => {
    Cast { course, eve, ann, bo, .. } = cast()
    cy = sign_up("cy")
    expect ride(ann, course) == "a2"
    draft = correction("a", 2, "fixed", 5, catch_up: 1)
    other = correction(
      "a",
      2,
      "fixed",
      5,
      note: "quite another note",
      catch_up: 1,
      catch_up_text: "more reading",
    )
    _ = worlds.secretly_either(
      owner: ann,
      outsiders: [bo, cy],
      () => try_to_publish(eve, course, draft),
      () => try_to_publish(eve, course, other),
    )

    expect ride(bo, course) == "fixed"
  })
}
