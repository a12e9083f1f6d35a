// A learner with a timetable reads on the way out and on the way home.
import json
import tasks
import time
import server/scenarios { Reply, TestClient, checkpoint, kill, move_clock, start }
import ./helpers {
  confirm, correction, log_in, new_course, new_draft, new_learner, publish, refusal, ride, section,
  sign_up, texts, with_server,
}
import ./timetable { entries_json }

with scenarios

// Sets the server's clock to a time in 2027, in UTC, as in "03-01 07:30".
fn at(when: Str) {
  wanted = time.parse("2027-{when.replace(" ", "T")}:00Z") else panic("that isn't a time")
  move_clock(wanted - Moment.from_ms(checkpoint().at))
}

const usual = ["mon,tue,wed,thu,fri 07:30 10", "mon,tue,wed,thu,fri 17:00 25"]

fn riding(entries: [Str], time_zone: Str = "UTC") -> Text {
  "\{\"rides\":{entries_json(entries)},\"time_zone\":\"{time_zone}\"}"
}

data Cast { eve: TestClient, ann: TestClient, course: Text }

// Eve publishes `moon` with parts of those lengths, and Ann joins on Monday, March 1 at 07:00.
fn with_moon(parts: [Int], commute: Str, scene: fn(Cast)) {
  with_server(() => {
    at("03-01 07:00")
    eve = sign_up("eve")
    course = new_course(eve)
    publish(eve, course, section("moon", parts))
    scene(Cast { eve, ann: new_learner("ann", course, commute), course })
  })
}

// A reply to a request for an installment, as in "201 03-01/2 moon2 moon3", or its refusal.
fn outcome(reply: Reply) -> Text {
  if reply.status() >= 400 { return refusal(reply) }
  "{reply.status()} {reply.text_at("date")[5..]}/{reply.int_at("ride")} {texts(reply)}"
}

fn Cast.asks(self, when: Str) -> Text {
  at(when)
  outcome(@ann.post("{@course}/installments", ""))
}

fn Cast.sends(self, commute: Str) -> Reply { @ann.put("{@course}/enrollment", commute) }
fn Cast.enrollment(self) -> Reply { @ann.get("{@course}/enrollment") }
fn Cast.finishes(self) -> Text { @enrollment().text_at("finishing_date")[5..] }

// Ann's plan, as in "03-01/2 17:00 moon2 moon3", with the kind of each item that isn't new.
fn Cast.upcoming(self) -> List<Text> {
  shown = @enrollment()
  List.filled_by(shown.int_at("upcoming.size"), index => {
    line = "upcoming.{index}"
    items = List.filled_by(shown.int_at("{line}.items.size"), item => {
      path = "{line}.items.{item}"
      kind = "{shown.text_at("{path}.kind")}:".replace("new:", "")
      "{kind}{shown.text_at("{path}.section")}{shown.int_at("{path}.part")}"
    })

    id = "{shown.text_at("{line}.date")[5..]}/{shown.int_at("{line}.ride")}"
    "{id} {shown.text_at("{line}.at")} {items.join(" ")}"
  })
}

fn has_field(reply: Reply, name: Str) -> Bool {
  json.parse(reply.body).root().entries().any(member => member.name == name)
}

test "each ride has its own installment, and a missed one isn't made up" {
  with_moon([10; 6], riding(usual), cast => {
    Cast { ann, course, .. } = cast
    expect cast.upcoming() == [
      "03-01/1 07:30 moon1",
      "03-01/2 17:00 moon2 moon3",
      "03-02/1 07:30 moon4",
      "03-02/2 17:00 moon5 moon6",
    ]

    expect cast.finishes() == "03-02"
    expect cast.asks("03-01 07:29") == "409 too_early"
    keyed = Cast { ..cast, ann: ann.with_header("idempotency-key", "morning") }
    expect keyed.asks("03-01 07:30") == "201 03-01/1 moon1"
    expect cast.asks("03-01 16:59") == "200 03-01/1 moon1"
    expect keyed.asks("03-01 17:00") == "201 03-01/1 moon1"
    expect ann.get("{course}/installments").int_at("items.size") == 1
    expect cast.asks("03-01 17:00") == "201 03-01/2 moon2 moon3"
    expect cast.asks("03-01 23:59") == "200 03-01/2 moon2 moon3"
    expect cast.asks("03-02 00:00") == "409 too_early"

    at("03-02 18:00")
    expect cast.finishes() == "03-03"
    expect cast.asks("03-02 18:00") == "201 03-02/2 moon4 moon5"
    for (path, expected) in [
      ("03-01", "200 03-01/1 moon1"),
      ("03-01/2", "200 03-01/2 moon2 moon3"),
      ("03-02", "200 03-02/2 moon4 moon5"),
      ("03-02/2", "200 03-02/2 moon4 moon5"),
      ("03-02/1", "404 not_found"),
    ] {
      expect outcome(ann.get("{course}/installments/2027-{path}")) == expected
    }

    kill()
    start([])
    var from = ""
    for index, (date, number) in [("03-01", 1), ("03-01", 2), ("03-02", 2)] {
      page = ann.get("{course}/installments?limit=1&from={from}")
      expect page.text_at("items.0.date") == "2027-{date}" and page.int_at("items.0.ride") == number
      if index < 2 { from = page.text_at("next") } else { expect page.json_at("next") == "null" }
    }

    expect cast.asks("03-03 08:00") == "201 03-03/1 moon6"
    expect cast.asks("03-03 17:00") == "409 up_to_date"
    expect cast.asks("03-06 08:00") == "409 no_ride_today"
  })
}

test "a long stretch waits for a ride that holds it, and one that fits none comes at once" {
  with_moon([20, 30, 5], riding(usual), cast => {
    expect cast.upcoming() == ["03-01/2 17:00 moon1", "03-02/1 07:30 moon2", "03-02/2 17:00 moon3"]
    expect cast.asks("03-01 08:00") == "409 saved_for_later"
    expect cast.ann.get("{cast.course}/installments").int_at("items.size") == 0
    expect cast.asks("03-01 17:00") == "201 03-01/2 moon1"
    expect cast.asks("03-02 07:30") == "201 03-02/1 moon2"
    expect cast.asks("03-02 17:00") == "201 03-02/2 moon3"
  })
}

test "a stretch waits for tomorrow, but no longer" {
  commute = riding(["mon,tue,wed,thu,fri 07:30 25", "mon,tue,wed,thu,fri 17:00 10"])
  with_moon([20, 20], commute, ann => {
    bob = Cast { ..ann, ann: new_learner("bob", ann.course, commute) }
    expect ann.asks("03-04 07:30") == "201 03-04/1 moon1"
    expect ann.asks("03-04 17:00") == "409 saved_for_later"
    expect ann.asks("03-05 07:30") == "201 03-05/1 moon2"
    expect bob.asks("03-05 07:30") == "201 03-05/1 moon1"
    expect bob.asks("03-05 17:00") == "201 03-05/2 moon2"
  })
}

test "a recap still comes while a stretch waits" {
  with_moon([10, 10, 10, 20], riding(usual), cast => {
    for when in ["03-01 07:30", "03-01 17:00"] { _ = cast.asks(when) }
    expect cast.asks("03-15 08:00") == "201 03-15/1 recap:moon1 recap:moon2 recap:moon3"
    expect cast.asks("03-15 17:00") == "201 03-15/2 moon4"
  })
}

test "a recap that falls due while a stretch waits is in the plan" {
  with_moon([10, 25], riding(["mon 07:30 25", "sun 07:30 10"]), cast => {
    expect cast.asks("03-01 07:30") == "201 03-01/1 moon1"
    expect cast.asks("03-14 07:30") == "409 saved_for_later"
    expect cast.upcoming() == ["03-15/1 07:30 recap:moon1", "03-22/1 07:30 moon2"]
    expect cast.finishes() == "03-22"
    expect cast.asks("03-15 07:30") == "201 03-15/1 recap:moon1"
    expect cast.asks("03-21 07:30") == "409 saved_for_later"
    expect cast.asks("03-22 07:30") == "201 03-22/1 moon2"
  })
}

test "a long catch-up waits too, and nothing is pulled ahead of it" {
  with_moon([25, 5], riding(usual), cast => {
    expect cast.asks("03-01 17:00") == "201 03-01/2 moon1"
    publish(cast.eve, cast.course, correction("moon", 1, "fixed", 25, catch_up: 20))
    expect cast.asks("03-02 07:30") == "409 saved_for_later"
    expect cast.asks("03-02 17:00") == "201 03-02/2 correction:see fixed moon2"
  })
}

test "a finish that moves within a day isn't a move, and each ride has its own corrections" {
  with_moon([10; 4], riding(usual), cast => {
    Cast { eve, ann, course } = cast
    expect cast.asks("03-01 08:00") == "201 03-01/1 moon1"
    gravity = new_draft(eve, course, section("gravity", [5], before: "moon"))
    preview = eve.get("{gravity}/preview")
    expect preview.json_at("needs_catch_up") == `["ann"]`
    expect preview.json_at("finishing_date_moves") == "[]"
    expect confirm(eve, gravity, preview).status() == 200 and cast.finishes() == "03-02"

    short = eve.get("{new_draft(eve, course, section("sun", [25]))}/preview")
    expect short.json_at("needs_catch_up") == "[]" and short.json_at("finishing_date_moves") == "[]"
    long = eve.get("{new_draft(eve, course, section("sun", [25, 25]))}/preview")
    expect long.json_at("finishing_date_moves")
      == `[{"learner":"ann","from":"2027-03-02","to":"2027-03-03"}]`

    expect cast.asks("03-01 17:00") == "201 03-01/2 catch_up:gravity1 moon2 moon3"
    publish(eve, course, correction("moon", 2, "fixed", 10))
    listed = ann.get("{course}/installments")
    expect [0, 1].map(index => listed.int_at("items.{index}.corrections")) == [0, 1]
    expect ann.get("{course}/installments/2027-03-01/2").text_at("corrections.0.text") == "fixed"
  })
}

test "changing my timetable doesn't give a ride a second installment" {
  with_moon([10; 6], `{"minutes":10}`, cast => {
    expect cast.asks("03-01 08:00") == "201 03-01/1 moon1"
    sent = cast.sends(riding(usual))
    expect sent.json_at("rides") == entries_json(usual)
    expect not has_field(sent, "minutes") and not has_field(sent, "days")
    expect cast.asks("03-01 08:00") == "200 03-01/1 moon1"

    expect cast.sends(riding(usual).replace("07:30", "09:00")).status() == 200
    for when in ["03-01 08:00", "03-01 09:00"] { expect cast.asks(when) == "200 03-01/1 moon1" }
    expect cast.asks("03-01 17:00") == "201 03-01/2 moon2 moon3"

    refused = cast.sends(`{"days":["tue"]}`)
    expect refused.status() == 400 and refused.text_at("field") == "minutes"
    dropped = cast.sends(`{"minutes":10}`)
    expect dropped.status() == 200 and dropped.int_at("days.size") == 7
    expect not has_field(dropped, "rides")
    expect cast.asks("03-01 18:00") == "200 03-01/2 moon2 moon3"
    expect cast.asks("03-02 00:00") == "201 03-02/1 moon4"
  })
}

test "a timetable is shown as it was sent, and stays if it's left out" {
  entries = ["fri,mon 17:00 25", "mon 07:30 10"]
  with_moon([10], riding(entries), cast => {
    _ = cast.ann.delete("{cast.course}/enrollment")
    for change in [`{}`, `{"rides":null}`, `{"days":null,"time_zone":"Europe/Oslo"}`] {
      expect cast.sends(change).json_at("rides") == entries_json(entries)
    }

    expect cast.sends(`{"minutes":5,"days":["tue"]}`).json_at("days") == `["tue"]`
  })
}

test "a timetable that makes no sense is refused, and changes nothing" {
  with_moon([10], riding(usual), cast => {
    before = cast.enrollment().body
    for commute in [
      riding([]),
      riding(["mon 24:00 10"]),
      riding(["mon 7:30 10"]),
      riding(["mon 07:30 0"]),
      riding(["mon 01:00 5", "mon 02:00 5", "mon 03:00 5", "mon 04:00 5", "mon 05:00 5"]),
      riding(["mon 07:30 10", "tue,mon 07:30 20"]),
      riding(["mon,mon 07:30 10"]),
      riding(usual).replace(`"time_zone":"UTC"`, `"minutes":10`),
      riding(usual).replace(`"time_zone":"UTC"`, `"days":["mon"]`),
      `{"minutes":null}`,
      `{"rides":[{"days":[],"at":"07:30","minutes":10}]}`,
      `{"rides":[{"at":"07:30","minutes":10}]}`,
      `{"rides":[{"days":["mon"],"minutes":10}]}`,
      `{"rides":[{"days":["mon"],"at":"07:30"}]}`,
    ] {
      expect cast.sends(commute).status() == 400 and cast.enrollment().body == before
    }
  })
}

test "a ride opens by my own clock, also when summer time begins" {
  with_moon([10; 6], riding(["sat,sun 07:30 10"], "Europe/Oslo"), cast => {
    expect cast.asks("03-27 06:29") == "409 too_early"
    expect cast.asks("03-27 06:30") == "201 03-27/1 moon1"
    expect cast.asks("03-28 05:29") == "409 too_early"
    expect cast.asks("03-28 05:30") == "201 03-28/1 moon2"
  })
}

test "a ride that summer time skips isn't planned, and nothing is saved for it" {
  entries = ["sat 07:30 10", "sun 02:30 25", "sun 03:00 10"]
  with_moon([20, 10, 10], riding(entries, "Europe/Oslo"), cast => {
    at("03-27 06:30")
    expect cast.upcoming() == ["03-27/1 07:30 moon1", "03-28/2 03:00 moon2", "04-03/1 07:30 moon3"]
    expect cast.asks("03-27 06:30") == "201 03-27/1 moon1"
    expect cast.asks("03-28 00:59") == "409 too_early"
    expect cast.asks("03-28 01:00") == "201 03-28/2 moon2"
    expect cast.finishes() == "04-03"
  })
}

test "a weekly ride that's skipped makes a long absence, whose recap is in the plan" {
  with_moon([10, 10], riding(["sat 23:30 10"], "America/Nuuk"), cast => {
    at("03-20 12:00")
    expect cast.upcoming()
      == ["03-20/1 23:30 moon1", "04-03/1 23:30 recap:moon1", "04-10/1 23:30 moon2"]
    expect cast.asks("03-21 01:30") == "201 03-20/1 moon1"
    expect cast.asks("03-28 00:59") == "409 too_early"
    expect cast.asks("03-28 01:00") == "409 no_ride_today"
    at("04-04 00:30")
    expect Cast { ..cast, ann: log_in("ann") }.asks("04-04 00:30") == "201 04-03/1 recap:moon1"
  })
}

test "no ride opens twice when summer time ends" {
  with_moon(
    [10, 20],
    riding(["sun 01:00 10", "sun 02:30 5", "sun 09:00 20"], "Europe/Oslo"),
    old_cast => {
      at("10-31 00:30")
      cast = Cast { ..old_cast, ann: log_in("ann") }
      for when in ["10-31 00:30", "10-31 01:10", "10-31 01:30"] {
        expect cast.asks(when) == "409 saved_for_later"
      }

      expect cast.asks("10-31 08:00") == "201 10-31/3 moon1"
    },
  )
}

test "devices that ask at once on the way home all get that ride's installment" {
  with_moon([10; 6], riding(usual), cast => {
    _ = cast.asks("03-01 07:30")
    at("03-01 17:00")
    replies = simulate(only: [], () => tasks.map_index(3, _ => {
      outcome(cast.ann.post("{cast.course}/installments", ""))
    }))

    expect replies.sorted()
      == ["200 03-01/2 moon2 moon3", "200 03-01/2 moon2 moon3", "201 03-01/2 moon2 moon3"]
  })
}

test "devices that race with changes of timetable get four installments a day at most" {
  with_moon([1; 20], riding(["mon 06:00 1"]), cast => {
    entries = ["mon 06:00 1", "mon 05:00 1", "mon 04:00 1", "mon 03:00 1"]
    replies = simulate(only: [], () => tasks.map_index(3, _ => {
      [1, 2, 3, 4, 1, 4].map(count => {
        _ = cast.sends(riding(entries[..count]))
        outcome(cast.ann.post("{cast.course}/installments", ""))
      })
    }))

    collected = replies.flat_map(own => own).filter(reply => reply.starts_with("201")).sorted()
    expect 1 <= collected.size <= 4
    expect Set.of(collected.map(reply => "{reply[..11]}")).size == collected.size
    for index, reply in collected { expect reply.ends_with(" moon{index + 1}") }
    expect cast.ann.get("{cast.course}/installments").int_at("items.size") == collected.size
  })
}
