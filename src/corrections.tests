// A correction may name the edition that it was written from, and withdraw its part's earlier
// catch-ups.
import tasks
import server/scenarios { Reply, TestClient, day, kill, start, wait }
import ./helpers {
  Cast, attached, confirm, correction, move, new_draft, new_learner, publish, publish_for_impact,
  refusal, release, ride, section, texts, try_to_publish, with_moon, with_server,
}

with scenarios

test "a correction doesn't undo one that came after the edition that it was written from" {
  with_moon((Cast { course, eve, wes, .. }) => {
    moon = "{course}/sections/moon"
    expect wes.get(moon).int_at("edition") == 1
    publish(eve, course, correction("moon", 1, "fact", 10))
    stale = correction("moon", 1, "typo", 10, written_from: 1)
    saved = wes.post("{course}/drafts", stale)
    draft = "{course}/drafts/{saved.text_at("id")}"
    expect saved.status() == 201 and wes.get(draft).int_at("written_from") == 1

    for first in ["nothing", "save again", "restart"] {
      if first == "save again" { expect wes.put(draft, stale).status() == 200 }
      if first == "restart" {
        kill()
        start([])
      }

      expect refusal(eve.get("{draft}/preview")) == "409 corrected_since"
      expect refusal(eve.post("{draft}/publish", `{"confirmation":"x"}`)) == "409 corrected_since"
    }

    expect wes.get(moon).text_at("parts.0.text") == "fact" and wes.get(moon).int_at("edition") == 2
    _ = wes.put(draft, correction("moon", 1, "both", 10, written_from: 2))
    expect release(eve, draft).int_at("edition") == 3
  })
}

test "only a renaming minds what's happened to other parts since the edition it was written from" {
  with_moon((Cast { course, eve, .. }) => {
    for draft in [correction("moon", 1, "x", 10), section("sun", [10]), move("sun", "moon")] {
      publish(eve, course, draft)
    }

    expect eve.get("{course}/sections/moon").int_at("edition") == 4
    renaming = new_draft(eve, course, correction("moon", 2, "y", 10, title: "New", written_from: 1))
    expect refusal(eve.get("{renaming}/preview")) == "409 corrected_since"
    expect try_to_publish(eve, course, correction("moon", 2, "y", 10, written_from: 1))
        .int_at("edition")
      == 5

    plain = new_draft(eve, course, correction("moon", 1, "z", 10))
    expect not eve.get(plain).contains("written_from") and not eve.get(plain).contains("withdraws")
    expect release(eve, plain).int_at("edition") == 6
  })
}

test "a correction is written from a whole number, from 0 to the course's edition" {
  with_moon((Cast { course, eve, .. }) => {
    first = correction("moon", 1, "x", 10, written_from: 0)
    draft = new_draft(eve, course, first)
    shown = eve.get(draft).body
    for edition in ["2", "-1", "0.5", "1.5", `"1"`, "true", "null", "9".repeat(30)] {
      wrong = first.replace(`"written_from":0`, `"written_from":` + edition)
      expect eve.post("{course}/drafts", wrong).status() == 400
      expect eve.put(draft, wrong).status() == 400
    }

    expect eve.get("{course}/drafts").int_at("items.size") == 1 and eve.get(draft).body == shown
    expect refusal(release(eve, draft)) == "409 corrected_since"
  })
}

type Pick = Int where 0 <= it <= 1

// A writer may read moon afresh, and then saves a correction from whatever they last read. It may
// be published at once, or after the next turn, and may first be saved again.
data Turn {
  writer: Pick,
  reads: Bool,
  part: Pick,
  title: Pick?,
  waits: Bool,
  saves_again: Bool,
  adds_a_section: Bool,
}

type Turns = List<Turn> where 2 <= it.size <= 10

// A draft, and the section as its author had read it.
data Written { path: Text, body: Text, turn: Turn, seen: Reply }

// Each text is published once at most, so a part that reads the same hasn't been corrected.
fn Cast.publish_if_unchanged(self, written: Written) {
  Written { path, body, turn, seen } = written
  if turn.saves_again { expect @wes.put(path, body).status() == 200 }
  was = @eve.get("{@course}/sections/moon")
  renames = turn.title is some(number) and "Title {number}" != was.text_at("title")
  replaced = if renames { "parts" } else { "parts.{turn.part}" }
  outcome = release(@eve, path)
  if was.json_at(replaced) == seen.json_at(replaced) {
    expect outcome.status() == 200
    expect not renames or was.text_at("title") == seen.text_at("title")
  } else {
    expect refusal(outcome) == "409 corrected_since"
    expect @eve.get("{@course}/sections/moon").body == was.body
  }
}

test "a correction is published just if its author had read all that it replaces" (turns: Turns) {
  set_time_limit(5m)
  with_moon(cast => {
    (writers, moon) = ([cast.eve, cast.wes], "{cast.course}/sections/moon")
    var seen = writers.map(writer => writer.get(moon)), waiting = List<Written>()
    for at, turn in turns {
      if turn.reads { seen[turn.writer] = writers[turn.writer].get(moon) }
      if turn.adds_a_section {
        publish(cast.eve, cast.course, section("s{at}", [5], before: "moon"))
      }

      title = turn.title.map(number => "Title {number}")
      edition = seen[turn.writer].int_at("edition")
      body = correction("moon", turn.part + 1, "text {at}", 10, title: title, written_from: edition)
      path = new_draft(writers[turn.writer], cast.course, body)
      waiting.push(Written { path, body, turn, seen: seen[turn.writer] })
      while not turn.waits and waiting.pop() is some(written) { cast.publish_if_unchanged(written) }
    }
  })
}

// Ann, Bob and Cyd collect part 1, and Cyd leaves. Correction A has a catch-up of 10 minutes. Now
// it's March 2, and only Ann has collected that. The scene gets Bob and Cyd after the cast.
fn after_correction_a(scene: fn(Cast, TestClient, TestClient)) {
  with_moon(cast => {
    Cast { course, eve, ann, .. } = cast
    bob = new_learner("bob", course, `{"minutes":10}`)
    cyd = new_learner("cyd", course, `{"minutes":10}`)
    for learner in [ann, bob, cyd] { expect ride(learner, course) == "moon1" }
    _ = cyd.delete("{course}/enrollment")
    publish(eve, course, correction("moon", 1, "A", 10, catch_up: 10))
    wait(day)
    expect ride(ann, course) == "correction:see A"
    scene(cast, bob, cyd)
  })
}

test "a withdrawn catch-up reaches nobody else, even if they had left, and its note stays" {
  after_correction_a((Cast { course, eve, ann, .. }, bob, cyd) => {
    expect publish_for_impact(eve, course, correction("moon", 1, "B", 10, withdraws: true))
      == `[] [{"learner":"bob","from":"2027-03-03","to":"2027-03-02"}]`
    kill()
    start([])

    expect cyd.put("{course}/enrollment", `{"minutes":10}`).status() == 200
    expect ride(bob, course) == "moon2" and ride(cyd, course) == "moon2"
    expect attached(bob.get("{course}/installments/2027-03-01")) == ["moon1 reads B: now A, now B"]
    delivered = ann.get("{course}/installments/2027-03-02")
    expect texts(delivered) == "correction:see A"
    expect attached(delivered) == ["moon1 reads B: now B"]
  })
}

test "a correction that withdraws catch-ups sends its own, and no other withdraws any" {
  withdraws: Bool? = each(some(true), some(false), none)
  after_correction_a((Cast { course, eve, .. }, bob, _) => {
    b = correction("moon", 1, "B", 10, catch_up: 2, withdraws: withdraws)
    shown = eve.get(new_draft(eve, course, b))
    expect shown.contains("withdraws_catch_ups") == (withdraws is not none)
    if withdraws is some(sent) { expect shown.json_at("withdraws_catch_ups") == "{sent}" }

    moves = `{"learner":"ann","from":"2027-03-03","to":"2027-03-04"}`
    var rides: List<Text> = ["correction:see B", "moon2", "409 up_to_date"]
    if withdraws == true {
      expect publish_for_impact(eve, course, b) == `["ann","bob"] ` + "[{moves}]"
    } else {
      expect publish_for_impact(eve, course, b)
        == `["ann","bob"] ` + "[{moves},{moves.replace("ann", "bob")}]"
      rides.insert(0, "correction:see A")
    }

    for expected in rides {
      expect ride(bob, course) == expected
      wait(day)
    }
  })
}

test "withdrawing one part's catch-ups leaves another's, and the last brings the finish back" {
  with_server(() => {
    Cast { course, eve, ann, .. } = Cast([section("moon", [10, 10])], `{"minutes":20}`)
    expect ride(ann, course) == "moon1 moon2"
    for part in [1, 2] {
      publish(eve, course, correction("moon", part, "A", 10, catch_up: 5))
    }

    expect publish_for_impact(eve, course, correction("moon", 1, "B", 10, withdraws: true))
      == "[] []"
    expect ann.get("{course}/enrollment").json_at("upcoming")
      == `[{"date":"2027-03-02","ride":1,"at":"00:00","minutes":5,"items":[{"kind":"correction","section":"moon","part":2,"minutes":5}]}]`
    expect publish_for_impact(eve, course, correction("moon", 2, "B", 10, withdraws: true))
      == `[] [{"learner":"ann","from":"2027-03-02","to":"2027-03-01"}]`

    wait(day)
    expect ride(ann, course) == "409 up_to_date"
    expect ann.get("{course}/installments").int_at("items.0.corrections") == 4
  })
}

test "a withdrawal that races with a ride stops the catch-up, or else its preview is outdated" {
  after_correction_a((Cast { course, eve, .. }, bob, _) => {
    draft = new_draft(eve, course, correction("moon", 1, "B", 10, withdraws: true))
    preview = eve.get("{draft}/preview")
    replies = simulate(only: [], () => tasks.map_index(2, i => {
      if i == 0 { bob.post("{course}/installments", "") } else { confirm(eve, draft, preview) }
    }))

    if replies[1].status() == 200 {
      expect texts(replies[0]) == "moon2"
    } else {
      expect texts(replies[0]) == "correction:see A"
      expect refusal(replies[1]) == "409 preview_outdated"
    }
  })
}
