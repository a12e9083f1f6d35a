// A learner with a timetable reads on the way out and on the way home.
import json
import tasks
import server/scenarios { Reply, kill, start }
import ./helpers {
  Cast, ask_at, confirm, correction, finishing_date, log_in, new_draft, new_learner, outcome,
  publish, riding, section, set_clock, upcoming, with_server,
}
import ./timetable { entries_json }

with scenarios

const usual = ["mon,tue,wed,thu,fri 07:30 10", "mon,tue,wed,thu,fri 17:00 25"]

// The course has moon, in parts of those lengths, and Ann joins on Monday, March 1 at 07:00.
fn on_monday_morning(parts: [Int], commute: Str, scene: fn(Cast)) {
  with_server(() => {
    set_clock("03-01 07:00")
    scene(Cast([section("moon", parts)], commute))
  })
}

fn has_field(reply: Reply, name: Str) -> Bool {
  json.parse(reply.body).root().entries().any(member => member.name == name)
}

test "each ride has its own installment, and a missed one isn't made up" {
  on_monday_morning([10; 6], riding(usual), (Cast { course, ann, .. }) => {
    expect upcoming(ann, course) == [
      "03-01/1 07:30 moon1",
      "03-01/2 17:00 moon2 moon3",
      "03-02/1 07:30 moon4",
      "03-02/2 17:00 moon5 moon6",
    ]

    expect finishing_date(ann, course) == "03-02"
    expect ask_at(ann, course, "03-01 07:29") == "409 too_early"
    keyed = ann.with_header("idempotency-key", "morning")
    expect ask_at(keyed, course, "03-01 07:30") == "201 03-01/1 moon1"
    expect ask_at(ann, course, "03-01 16:59") == "200 03-01/1 moon1"
    expect ask_at(keyed, course, "03-01 17:00") == "201 03-01/1 moon1"
    expect ann.get("{course}/installments").int_at("items.size") == 1
    expect ask_at(ann, course, "03-01 17:00") == "201 03-01/2 moon2 moon3"
    expect ask_at(ann, course, "03-01 23:59") == "200 03-01/2 moon2 moon3"
    expect ask_at(ann, course, "03-02 00:00") == "409 too_early"

    set_clock("03-02 18:00")
    expect finishing_date(ann, course) == "03-03"
    expect ask_at(ann, course, "03-02 18:00") == "201 03-02/2 moon4 moon5"
    for (path, expected) in [
      ("03-01", "200 03-01/1 moon1"),
      ("03-01/2", "200 03-01/2 moon2 moon3"),
      ("03-02", "200 03-02/2 moon4 moon5"),
      ("03-02/2", "200 03-02/2 moon4 moon5"),
      ("03-02/1", "404 not_found"),
    ] {
      expect outcome(ann.get("{course}/installments/2027-{path}")) == expected
    }

    kill()
    start([])
    var from = ""
    for index, (date, number) in [("03-01", 1), ("03-01", 2), ("03-02", 2)] {
      page = ann.get("{course}/installments?limit=1&from={from}")
      expect page.text_at("items.0.date") == "2027-{date}" and page.int_at("items.0.ride") == number
      if index < 2 { from = page.text_at("next") } else { expect page.json_at("next") == "null" }
    }

    expect ask_at(ann, course, "03-03 08:00") == "201 03-03/1 moon6"
    expect ask_at(ann, course, "03-03 17:00") == "409 up_to_date"
    expect ask_at(ann, course, "03-06 08:00") == "409 no_ride_today"
  })
}

test "a long stretch waits for a ride that holds it, and one that fits none comes at once" {
  on_monday_morning([20, 30, 5], riding(usual), (Cast { course, ann, .. }) => {
    expect upcoming(ann, course)
      == ["03-01/2 17:00 moon1", "03-02/1 07:30 moon2", "03-02/2 17:00 moon3"]
    expect ask_at(ann, course, "03-01 08:00") == "409 saved_for_later"
    expect ann.get("{course}/installments").int_at("items.size") == 0
    expect ask_at(ann, course, "03-01 17:00") == "201 03-01/2 moon1"
    expect ask_at(ann, course, "03-02 07:30") == "201 03-02/1 moon2"
    expect ask_at(ann, course, "03-02 17:00") == "201 03-02/2 moon3"
  })
}

test "a stretch waits for tomorrow, but no longer" {
  commute = riding(["mon,tue,wed,thu,fri 07:30 25", "mon,tue,wed,thu,fri 17:00 10"])
  on_monday_morning([20, 20], commute, (Cast { course, ann, .. }) => {
    bob = new_learner("bob", course, commute)
    expect ask_at(ann, course, "03-04 07:30") == "201 03-04/1 moon1"
    expect ask_at(ann, course, "03-04 17:00") == "409 saved_for_later"
    expect ask_at(ann, course, "03-05 07:30") == "201 03-05/1 moon2"
    expect ask_at(bob, course, "03-05 07:30") == "201 03-05/1 moon1"
    expect ask_at(bob, course, "03-05 17:00") == "201 03-05/2 moon2"
  })
}

test "a recap still comes while a stretch waits" {
  on_monday_morning([10, 10, 10, 20], riding(usual), (Cast { course, ann, .. }) => {
    for when in ["03-01 07:30", "03-01 17:00"] { _ = ask_at(ann, course, when) }
    expect ask_at(ann, course, "03-15 08:00") == "201 03-15/1 recap:moon1 recap:moon2 recap:moon3"
    expect ask_at(ann, course, "03-15 17:00") == "201 03-15/2 moon4"
  })
}

test "a recap that falls due while a stretch waits is in the plan" {
  commute = riding(["mon 07:30 25", "sun 07:30 10"])
  on_monday_morning([10, 25], commute, (Cast { course, ann, .. }) => {
    expect ask_at(ann, course, "03-01 07:30") == "201 03-01/1 moon1"
    expect ask_at(ann, course, "03-14 07:30") == "409 saved_for_later"
    expect upcoming(ann, course) == ["03-15/1 07:30 recap:moon1", "03-22/1 07:30 moon2"]
    expect finishing_date(ann, course) == "03-22"
    expect ask_at(ann, course, "03-15 07:30") == "201 03-15/1 recap:moon1"
    expect ask_at(ann, course, "03-21 07:30") == "409 saved_for_later"
    expect ask_at(ann, course, "03-22 07:30") == "201 03-22/1 moon2"
  })
}

test "a long catch-up waits too, and nothing is pulled ahead of it" {
  on_monday_morning([25, 5], riding(usual), (Cast { course, eve, ann, .. }) => {
    expect ask_at(ann, course, "03-01 17:00") == "201 03-01/2 moon1"
    publish(eve, course, correction("moon", 1, "fixed", 25, catch_up: 20))
    expect ask_at(ann, course, "03-02 07:30") == "409 saved_for_later"
    expect ask_at(ann, course, "03-02 17:00") == "201 03-02/2 correction:see fixed moon2"
  })
}

test "a finish that moves within a day isn't a move, and each ride has its own corrections" {
  on_monday_morning([10; 4], riding(usual), (Cast { course, eve, ann, .. }) => {
    expect ask_at(ann, course, "03-01 08:00") == "201 03-01/1 moon1"
    gravity = new_draft(eve, course, section("gravity", [5], before: "moon"))
    preview = eve.get("{gravity}/preview")
    expect preview.json_at("needs_catch_up") == `["ann"]`
    expect preview.json_at("finishing_date_moves") == "[]"
    expect confirm(eve, gravity, preview).status() == 200 and finishing_date(ann, course) == "03-02"

    short = eve.get("{new_draft(eve, course, section("sun", [25]))}/preview")
    expect short.json_at("needs_catch_up") == "[]" and short.json_at("finishing_date_moves") == "[]"
    long = eve.get("{new_draft(eve, course, section("sun", [25, 25]))}/preview")
    expect long.json_at("finishing_date_moves")
      == `[{"learner":"ann","from":"2027-03-02","to":"2027-03-03"}]`

    expect ask_at(ann, course, "03-01 17:00") == "201 03-01/2 catch_up:gravity1 moon2 moon3"
    publish(eve, course, correction("moon", 2, "fixed", 10))
    listed = ann.get("{course}/installments")
    expect [0, 1].map(index => listed.int_at("items.{index}.corrections")) == [0, 1]
    expect ann.get("{course}/installments/2027-03-01/2").text_at("corrections.0.text") == "fixed"
  })
}

test "changing my timetable doesn't give a ride a second installment" {
  on_monday_morning([10; 6], `{"minutes":10}`, (Cast { course, ann, .. }) => {
    expect ask_at(ann, course, "03-01 08:00") == "201 03-01/1 moon1"
    sent = ann.put("{course}/enrollment", riding(usual))
    expect sent.json_at("rides") == entries_json(usual)
    expect not has_field(sent, "minutes") and not has_field(sent, "days")
    expect ask_at(ann, course, "03-01 08:00") == "200 03-01/1 moon1"

    expect ann.put("{course}/enrollment", riding(usual).replace("07:30", "09:00")).status() == 200
    for when in ["03-01 08:00", "03-01 09:00"] {
      expect ask_at(ann, course, when) == "200 03-01/1 moon1"
    }

    expect ask_at(ann, course, "03-01 17:00") == "201 03-01/2 moon2 moon3"

    refused = ann.put("{course}/enrollment", `{"days":["tue"]}`)
    expect refused.status() == 400 and refused.text_at("field") == "minutes"
    dropped = ann.put("{course}/enrollment", `{"minutes":10}`)
    expect dropped.status() == 200 and dropped.int_at("days.size") == 7
    expect not has_field(dropped, "rides")
    expect ask_at(ann, course, "03-01 18:00") == "200 03-01/2 moon2 moon3"
    expect ask_at(ann, course, "03-02 00:00") == "201 03-02/1 moon4"
  })
}

test "dropping the morning ride once it's been taken costs that evening's" {
  every_day = "mon,tue,wed,thu,fri,sat,sun"
  (morning, evening) = ("{every_day} 07:30 10", "{every_day} 17:00 25")
  on_monday_morning([10; 4], riding([morning, evening]), (Cast { course, ann, .. }) => {
    expect ask_at(ann, course, "03-01 09:00") == "201 03-01/1 moon1"
    expect ann.put("{course}/enrollment", riding([evening])).status() == 200
    expect ask_at(ann, course, "03-01 18:00") == "200 03-01/1 moon1"
    expect ask_at(ann, course, "03-02 18:00") == "201 03-02/1 moon2 moon3"
  })
}

test "a timetable is shown as it was sent, and stays if it's left out" {
  entries = ["fri,mon 17:00 25", "mon 07:30 10"]
  on_monday_morning([10], riding(entries), (Cast { course, ann, .. }) => {
    _ = ann.delete("{course}/enrollment")
    for change in [`{}`, `{"rides":null}`, `{"days":null,"time_zone":"Europe/Oslo"}`] {
      expect ann.put("{course}/enrollment", change).json_at("rides") == entries_json(entries)
    }

    expect ann.put("{course}/enrollment", `{"minutes":5,"days":["tue"]}`).json_at("days")
      == `["tue"]`
  })
}

test "a timetable that makes no sense is refused, and changes nothing" {
  on_monday_morning([10], riding(usual), (Cast { course, ann, .. }) => {
    before = ann.get("{course}/enrollment").body
    for commute in [
      riding([]),
      riding(["mon 24:00 10"]),
      riding(["mon 7:30 10"]),
      riding(["mon 07:30 0"]),
      riding(["mon 01:00 5", "mon 02:00 5", "mon 03:00 5", "mon 04:00 5", "mon 05:00 5"]),
      riding(["mon 07:30 10", "tue,mon 07:30 20"]),
      riding(["mon,mon 07:30 10"]),
      riding(usual).replace(`"time_zone":"UTC"`, `"minutes":10`),
      riding(usual).replace(`"time_zone":"UTC"`, `"days":["mon"]`),
      `{"minutes":null}`,
      `{"rides":[{"days":[],"at":"07:30","minutes":10}]}`,
      `{"rides":[{"at":"07:30","minutes":10}]}`,
      `{"rides":[{"days":["mon"],"minutes":10}]}`,
      `{"rides":[{"days":["mon"],"at":"07:30"}]}`,
    ] {
      expect ann.put("{course}/enrollment", commute).status() == 400
        and ann.get("{course}/enrollment").body == before
    }
  })
}

test "a ride opens by my own clock, also when summer time begins" {
  commute = riding(["sat,sun 07:30 10"], "Europe/Oslo")
  on_monday_morning([10; 6], commute, (Cast { course, ann, .. }) => {
    expect ask_at(ann, course, "03-27 06:29") == "409 too_early"
    expect ask_at(ann, course, "03-27 06:30") == "201 03-27/1 moon1"
    expect ask_at(ann, course, "03-28 05:29") == "409 too_early"
    expect ask_at(ann, course, "03-28 05:30") == "201 03-28/1 moon2"
  })
}

test "a ride that summer time skips isn't planned, and nothing is saved for it" {
  entries = ["sat 07:30 10", "sun 02:30 25", "sun 03:00 10"]
  on_monday_morning([20, 10, 10], riding(entries, "Europe/Oslo"), (Cast { course, ann, .. }) => {
    set_clock("03-27 06:30")
    expect upcoming(ann, course)
      == ["03-27/1 07:30 moon1", "03-28/2 03:00 moon2", "04-03/1 07:30 moon3"]
    expect ask_at(ann, course, "03-27 06:30") == "201 03-27/1 moon1"
    expect ask_at(ann, course, "03-28 00:59") == "409 too_early"
    expect ask_at(ann, course, "03-28 01:00") == "201 03-28/2 moon2"
    expect finishing_date(ann, course) == "04-03"
  })
}

test "a weekly ride that's skipped makes a long absence, whose recap is in the plan" {
  commute = riding(["sat 23:30 10"], "America/Nuuk")
  on_monday_morning([10, 10], commute, (Cast { course, ann, .. }) => {
    set_clock("03-20 12:00")
    expect upcoming(ann, course)
      == ["03-20/1 23:30 moon1", "04-03/1 23:30 recap:moon1", "04-10/1 23:30 moon2"]
    expect ask_at(ann, course, "03-21 01:30") == "201 03-20/1 moon1"
    expect ask_at(ann, course, "03-28 00:59") == "409 too_early"
    expect ask_at(ann, course, "03-28 01:00") == "409 no_ride_today"
    set_clock("04-04 00:30")
    expect ask_at(log_in("ann"), course, "04-04 00:30") == "201 04-03/1 recap:moon1"
  })
}

test "no ride opens twice when summer time ends" {
  commute = riding(["sun 01:00 10", "sun 02:30 5", "sun 09:00 20"], "Europe/Oslo")
  on_monday_morning([10, 20], commute, (Cast { course, .. }) => {
    set_clock("10-31 00:30")
    ann = log_in("ann")
    for when in ["10-31 00:30", "10-31 01:10", "10-31 01:30"] {
      expect ask_at(ann, course, when) == "409 saved_for_later"
    }

    expect ask_at(ann, course, "10-31 08:00") == "201 10-31/3 moon1"
  })
}

test "devices that ask at once on the way home all get that ride's installment" {
  on_monday_morning([10; 6], riding(usual), (Cast { course, ann, .. }) => {
    _ = ask_at(ann, course, "03-01 07:30")
    set_clock("03-01 17:00")
    replies = simulate(only: [], () => tasks.map_index(3, _ => {
      outcome(ann.post("{course}/installments", ""))
    }))

    expect replies.sorted()
      == ["200 03-01/2 moon2 moon3", "200 03-01/2 moon2 moon3", "201 03-01/2 moon2 moon3"]
  })
}

test "devices that race with changes of timetable get four installments a day at most" {
  on_monday_morning([1; 20], riding(["mon 06:00 1"]), (Cast { course, ann, .. }) => {
    entries = ["mon 06:00 1", "mon 05:00 1", "mon 04:00 1", "mon 03:00 1"]
    replies = simulate(only: [], () => tasks.map_index(3, _ => {
      [1, 2, 3, 4, 1, 4].map(count => {
        _ = ann.put("{course}/enrollment", riding(entries[..count]))
        outcome(ann.post("{course}/installments", ""))
      })
    }))

    collected = replies.flat_map(own => own).filter(reply => reply.starts_with("201")).sorted()
    expect 1 <= collected.size <= 4
    expect Set.of(collected.map(reply => "{reply[..11]}")).size == collected.size
    for index, reply in collected { expect reply.ends_with(" moon{index + 1}") }
    expect ann.get("{course}/installments").int_at("items.size") == collected.size
  })
}
