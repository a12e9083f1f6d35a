// A correction may withdraw its part's earlier catch-ups.
import tasks
import server/scenarios { TestClient, day, kill, start, wait }
import ./helpers {
  Cast, attached, confirm, correction, new_draft, new_learner, outcome, publish, publish_for_impact,
  refusal, release, ride, section, texts, with_moon, with_server,
}

with scenarios

// Ann, Bob and Cyd collect part 1, and Cyd leaves. Correction A has a catch-up of 10 minutes. Now
// it's March 2, and only Ann has collected that. The scene gets Bob and Cyd after the cast.
fn after_correction_a(scene: fn(Cast, TestClient, TestClient)) {
  with_moon(cast => {
    Cast { course, eve, ann, .. } = cast
    bob = new_learner("bob", course, `{"minutes":10}`)
    cyd = new_learner("cyd", course, `{"minutes":10}`)
    for learner in [ann, bob, cyd] { expect ride(learner, course) == "moon1" }
    _ = cyd.delete("{course}/enrollment")
    publish(eve, course, correction("moon", 1, "A", 10, catch_up: 10))
    wait(day)
    expect ride(ann, course) == "correction:see A"
    scene(cast, bob, cyd)
  })
}

test "a withdrawn catch-up reaches nobody else, even if they had left, and its note stays" {
  after_correction_a((Cast { course, eve, ann, .. }, bob, cyd) => {
    expect publish_for_impact(eve, course, correction("moon", 1, "B", 10, withdraws: true))
      == `[] [{"learner":"bob","from":"2027-03-03","to":"2027-03-02"}]`
    kill()
    start([])

    expect cyd.put("{course}/enrollment", `{"minutes":10}`).status() == 200
    expect ride(bob, course) == "moon2" and ride(cyd, course) == "moon2"
    expect attached(bob.get("{course}/installments/2027-03-01")) == ["moon1 reads B: now A, now B"]
    delivered = ann.get("{course}/installments/2027-03-02")
    expect texts(delivered) == "correction:see A"
    expect attached(delivered) == ["moon1 reads B: now B"]
  })
}

test "a correction that withdraws catch-ups sends its own, and no other withdraws any" {
  withdraws: Bool? = each(some(true), some(false), none)
  after_correction_a((Cast { course, eve, .. }, bob, _) => {
    b = correction("moon", 1, "B", 10, catch_up: 2, withdraws: withdraws)
    shown = eve.get(new_draft(eve, course, b))
    expect shown.contains("withdraws_catch_ups") == (withdraws is not none)
    if withdraws is some(sent) { expect shown.json_at("withdraws_catch_ups") == "{sent}" }

    moves = `{"learner":"ann","from":"2027-03-03","to":"2027-03-04"}`
    var rides: List<Text> = ["correction:see B", "moon2", "409 up_to_date"]
    if withdraws == true {
      expect publish_for_impact(eve, course, b) == `["ann","bob"] ` + "[{moves}]"
    } else {
      expect publish_for_impact(eve, course, b)
        == `["ann","bob"] ` + "[{moves},{moves.replace("ann", "bob")}]"
      rides.insert(0, "correction:see A")
    }

    for expected in rides {
      expect ride(bob, course) == expected
      wait(day)
    }
  })
}

test "a null `withdraws_catch_ups` counts as left out" {
  with_moon((Cast { course, eve, ann, .. }) => {
    expect ride(ann, course) == "moon1"
    publish(eve, course, correction("moon", 1, "A", 10, note: "A", catch_up: 10))
    draft = new_draft(eve, course, """
      \{"kind":"correction","section":"moon","part":1,"note":"B",
      "replacement":\{"text":"B","minutes":10},"withdraws_catch_ups":null}
      """)

    expect eve.get(draft).text_at("note") == "B" and not eve.get(draft).contains("withdraws")
    expect release(eve, draft).status() == 200
    wait(day)
    delivered = ann.post("{course}/installments", "")
    expect outcome(delivered) == "201 03-02/1 correction:see A"
    expect attached(delivered) == ["moon1 reads B: B"]
  })
}

test "withdrawing one part's catch-ups leaves another's, and the last brings the finish back" {
  with_server(() => {
    Cast { course, eve, ann, .. } = Cast([section("moon", [10, 10])], `{"minutes":20}`)
    expect ride(ann, course) == "moon1 moon2"
    for part in [1, 2] {
      publish(eve, course, correction("moon", part, "A", 10, catch_up: 5))
    }

    expect publish_for_impact(eve, course, correction("moon", 1, "B", 10, withdraws: true))
      == "[] []"
    expect ann.get("{course}/enrollment").json_at("upcoming")
      == `[{"date":"2027-03-02","ride":1,"at":"00:00","minutes":5,"items":[{"kind":"correction","section":"moon","part":2,"minutes":5}]}]`
    expect publish_for_impact(eve, course, correction("moon", 2, "B", 10, withdraws: true))
      == `[] [{"learner":"ann","from":"2027-03-02","to":"2027-03-01"}]`

    wait(day)
    expect ride(ann, course) == "409 up_to_date"
    expect ann.get("{course}/installments").int_at("items.0.corrections") == 4
  })
}

test "a withdrawal that races with a ride stops the catch-up, or else its preview is outdated" {
  after_correction_a((Cast { course, eve, .. }, bob, _) => {
    draft = new_draft(eve, course, correction("moon", 1, "B", 10, withdraws: true))
    preview = eve.get("{draft}/preview")
    replies = simulate(only: [], () => tasks.map_index(2, i => {
      if i == 0 { bob.post("{course}/installments", "") } else { confirm(eve, draft, preview) }
    }))

    if replies[1].status() == 200 {
      expect texts(replies[0]) == "moon2"
    } else {
      expect texts(replies[0]) == "correction:see A"
      expect refusal(replies[1]) == "409 preview_outdated"
    }
  })
}
