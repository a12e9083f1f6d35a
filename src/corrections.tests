// A correction is attached to the installments that have an older text, and never undoes one that
// its author hadn't seen. Withdrawing its catch-up is in withdrawals.tests.
import server/scenarios { Reply, day, kill, start, wait }
import ./helpers {
  Cast, attached, correction, move, new_course, new_draft, new_learner, publish, refusal, release,
  ride, section, sign_up, texts, try_to_publish, with_moon, with_server,
}

with scenarios

test "a correction is attached to a delivered installment, and built into a later one" {
  with_server(() => {
    eve = sign_up("eve")
    course = new_course(eve)
    publish(eve, course, section("a", [5, 5, 5]))
    (ann, bo) =
      (new_learner("ann", course, `{"minutes":10}`), new_learner("bo", course, `{"minutes":5}`))
    delivered = ann.post("{course}/installments", "")
    expect ride(bo, course) == "a1"

    publish(eve, course, correction("a", 2, "typo", 5, title: "Renamed"))
    publish(eve, course, correction("a", 2, "fixed", 4, catch_up: 2))
    later = ann.get("{course}/installments/2027-03-01")
    expect later.json_at("items") == delivered.json_at("items") and later.int_at("minutes") == 10
    expect later.int_at("corrections.size") == 1 and later.int_at("corrections.0.part") == 2
    expect later.text_at("corrections.0.text") == "fixed"
    expect later.text_at("corrections.0.notes.0.note") == "now typo"
    expect later.text_at("corrections.0.notes.1.note") == "now fixed"
    expect ann.get("{course}/installments").int_at("items.0.corrections") == 2

    wait(day)
    expect ride(ann, course) == "correction:see fixed a3"
    fresh = bo.post("{course}/installments", "")
    expect texts(fresh) == "fixed" and fresh.text_at("items.0.title") == "Renamed"
    expect fresh.int_at("corrections.size") == 0
  })
}

test "a correction is attached to an earlier recap, and to a catch-up that it overturns" {
  with_server(() => {
    eve = sign_up("eve")
    course = new_course(eve)
    publish(eve, course, section("moon", [10, 5, 10]))
    ann = new_learner("ann", course, `{"minutes":10}`)
    first = ann.post("{course}/installments", "")
    wait(day * 14)
    recap = ann.post("{course}/installments", "")
    publish(eve, course, correction("moon", 1, "A", 10, catch_up: 1))
    wait(day)
    catch_up = ann.post("{course}/installments", "")
    expect texts(recap) == "recap:moon1 moon2" and texts(catch_up) == "correction:see A"
    expect attached(catch_up).is_empty()

    publish(eve, course, correction("moon", 1, "B", 10))
    for (delivered, notes) in [
      (first, "now A, now B"),
      (recap, "now A, now B"),
      (catch_up, "now B"),
    ] {
      later = ann.get("{course}/installments/{delivered.text_at("date")}")
      expect attached(later) == ["moon1 reads B: {notes}"]
      expect later.json_at("items") == delivered.json_at("items")
    }

    listed = ann.get("{course}/installments")
    expect [0, 1, 2].map(at => listed.int_at("items.{at}.corrections")) == [2, 2, 1]
  })
}

test "a catch-up that's already overturned comes with the later note" {
  with_server(() => {
    eve = sign_up("eve")
    course = new_course(eve)
    publish(eve, course, section("moon", [10, 5, 10]))
    ann = new_learner("ann", course, `{"minutes":10}`)
    _ = ride(ann, course)
    publish(eve, course, correction("moon", 1, "A", 10, catch_up: 1))
    publish(eve, course, correction("moon", 1, "B", 10))
    wait(day * 14)
    delivered = ann.post("{course}/installments", "")
    expect texts(delivered) == "recap:B correction:see A moon2" and delivered.int_at("minutes") == 7
    expect attached(delivered) == ["moon1 reads B: now B"]
    expect ann.get("{course}/installments").int_at("items.1.corrections") == 1
  })
}

test "a corrected title is attached to an installment that has the wrong one" {
  with_server(() => {
    eve = sign_up("eve")
    course = new_course(eve)
    publish(eve, course, section("a", [5]))
    ann = new_learner("ann", course, `{"minutes":5}`)
    _ = ride(ann, course)
    publish(eve, course, correction("a", 1, "a1", 5, title: "Right"))
    later = ann.get("{course}/installments/2027-03-01")
    expect later.text_at("items.0.title") == "On a"
    expect later.text_at("corrections.0.title") == "Right"
  })
}

test "a correction doesn't undo one that its author hadn't seen" {
  with_server(() => {
    eve = sign_up("eve")
    course = new_course(eve)
    publish(eve, course, section("a", [5]))
    stale = new_draft(eve, course, correction("a", 1, "mine", 5))
    publish(eve, course, correction("a", 1, "theirs", 5))
    expect refusal(release(eve, stale)) == "409 corrected_since"
    _ = eve.put(stale, correction("a", 1, "both", 5))
    expect release(eve, stale).status() == 200
    expect refusal(try_to_publish(eve, course, correction("a", 2, "x", 5))) == "409 unknown_part"
  })
}

test "a correction doesn't undo a new title that its author hadn't seen" {
  with_server(() => {
    eve = sign_up("eve")
    course = new_course(eve)
    publish(eve, course, section("a", [5, 5]))
    stale = new_draft(eve, course, correction("a", 2, "x", 5, title: "Old idea"))
    publish(eve, course, correction("a", 1, "y", 5, title: "Right"))
    outcome = release(eve, stale)
    expect eve.get(course).text_at("sections.0.title") == "Right"
    expect refusal(outcome) == "409 corrected_since"
    _ = eve.put(stale, correction("a", 2, "x", 5, title: "Better"))
    expect release(eve, stale).status() == 200
    expect eve.get(course).text_at("sections.0.title") == "Better"
  })
}

test "a correction doesn't undo one that came after the edition that it was written from" {
  with_moon((Cast { course, eve, wes, .. }) => {
    moon = "{course}/sections/moon"
    expect wes.get(moon).int_at("edition") == 1
    publish(eve, course, correction("moon", 1, "fact", 10))
    stale = correction("moon", 1, "typo", 10, written_from: 1)
    saved = wes.post("{course}/drafts", stale)
    draft = "{course}/drafts/{saved.text_at("id")}"
    expect saved.status() == 201 and wes.get(draft).int_at("written_from") == 1

    for first in ["nothing", "save again", "restart"] {
      if first == "save again" { expect wes.put(draft, stale).status() == 200 }
      if first == "restart" {
        kill()
        start([])
      }

      expect refusal(eve.get("{draft}/preview")) == "409 corrected_since"
      expect refusal(eve.post("{draft}/publish", `{"confirmation":"x"}`)) == "409 corrected_since"
    }

    expect wes.get(moon).text_at("parts.0.text") == "fact" and wes.get(moon).int_at("edition") == 2
    _ = wes.put(draft, correction("moon", 1, "both", 10, written_from: 2))
    expect release(eve, draft).int_at("edition") == 3
  })
}

test "only a renaming minds what's happened to other parts since the edition it was written from" {
  with_moon((Cast { course, eve, .. }) => {
    for draft in [correction("moon", 1, "x", 10), section("sun", [10]), move("sun", "moon")] {
      publish(eve, course, draft)
    }

    expect eve.get("{course}/sections/moon").int_at("edition") == 4
    renaming = new_draft(eve, course, correction("moon", 2, "y", 10, title: "New", written_from: 1))
    expect refusal(eve.get("{renaming}/preview")) == "409 corrected_since"
    expect try_to_publish(eve, course, correction("moon", 2, "y", 10, written_from: 1))
        .int_at("edition")
      == 5

    plain = new_draft(eve, course, correction("moon", 1, "z", 10))
    expect not eve.get(plain).contains("written_from") and not eve.get(plain).contains("withdraws")
    expect release(eve, plain).int_at("edition") == 6
  })
}

test "a correction is written from a whole number, from 0 to the course's edition" {
  with_moon((Cast { course, eve, .. }) => {
    first = correction("moon", 1, "x", 10, written_from: 0)
    draft = new_draft(eve, course, first)
    shown = eve.get(draft).body
    for edition in ["2", "-1", "0.5", "1.5", `"1"`, "true", "null", "9".repeat(30)] {
      wrong = first.replace(`"written_from":0`, `"written_from":` + edition)
      expect eve.post("{course}/drafts", wrong).status() == 400
      expect eve.put(draft, wrong).status() == 400
    }

    expect eve.get("{course}/drafts").int_at("items.size") == 1 and eve.get(draft).body == shown
    expect refusal(release(eve, draft)) == "409 corrected_since"
  })
}

type Pick = Int where 0 <= it <= 1

// A writer may read moon afresh, and then saves a correction from whatever they last read. It may
// be published at once, or after the next turn, and may first be saved again.
data Turn {
  writer: Pick,
  reads: Bool,
  part: Pick,
  title: Pick?,
  waits: Bool,
  saves_again: Bool,
  adds_a_section: Bool,
}

type Turns = List<Turn> where 2 <= it.size <= 10

// A draft, and the section as its author had read it.
data Written { path: Text, body: Text, turn: Turn, seen: Reply }

// Each text is published once at most, so a part that reads the same hasn't been corrected.
fn Cast.publish_if_unchanged(self, written: Written) {
  Written { path, body, turn, seen } = written
  if turn.saves_again { expect @wes.put(path, body).status() == 200 }
  was = @eve.get("{@course}/sections/moon")
  renames = turn.title is some(number) and "Title {number}" != was.text_at("title")
  replaced = if renames { "parts" } else { "parts.{turn.part}" }
  outcome = release(@eve, path)
  if was.json_at(replaced) == seen.json_at(replaced) {
    expect outcome.status() == 200
    expect not renames or was.text_at("title") == seen.text_at("title")
  } else {
    expect refusal(outcome) == "409 corrected_since"
    expect @eve.get("{@course}/sections/moon").body == was.body
  }
}

test "a correction is published just if its author had read all that it replaces" (turns: Turns) {
  set_time_limit(5m)
  with_moon(cast => {
    (writers, moon) = ([cast.eve, cast.wes], "{cast.course}/sections/moon")
    var seen = writers.map(writer => writer.get(moon)), waiting = List<Written>()
    for at, turn in turns {
      if turn.reads { seen[turn.writer] = writers[turn.writer].get(moon) }
      if turn.adds_a_section {
        publish(cast.eve, cast.course, section("s{at}", [5], before: "moon"))
      }

      title = turn.title.map(number => "Title {number}")
      edition = seen[turn.writer].int_at("edition")
      body = correction("moon", turn.part + 1, "text {at}", 10, title: title, written_from: edition)
      path = new_draft(writers[turn.writer], cast.course, body)
      waiting.push(Written { path, body, turn, seen: seen[turn.writer] })
      while not turn.waits and waiting.pop() is some(written) { cast.publish_if_unchanged(written) }
    }
  })
}
