// Steps that the scenes share.
import json { Json }
import time
import server/scenarios { Reply, TestClient, anonymous, as_user, checkpoint, move_clock }
import ./main
import ./timetable { entries_json }

// Runs a scene on a new server, with a simulated network, disk and clock. Every scene begins on
// Monday 2027-03-01, at 09:00 UTC.
pub fn with_server(scene: fn()) { scenarios.run(main.main, scene) }

// Sets the server's clock to a time in 2027, in UTC, as in "03-01 07:30".
pub fn set_clock(when: Str) {
  wanted = time.parse("2027-{when.replace(" ", "T")}:00Z") else panic("that isn't a time")
  move_clock(wanted - Moment.from_ms(checkpoint().at))
}

pub fn sign_up(name: Str) -> TestClient {
  as_user(name).with_login(anonymous().post("/join", "name={name}&password={name}+password", :form))
}

pub fn log_in(name: Str) -> TestClient {
  as_user(name)
    .with_login(anonymous().post("/login", "name={name}&password={name}+password", :form))
}

// A refusal's status and code, as in "409 too_many_courses".
pub fn refusal(reply: Reply) -> Text { "{reply.status()} {reply.text_at("error")}" }

// Returns the new course's path.
pub fn new_course(editor: TestClient, title: Str = "Tides") -> Text {
  "/courses/{editor.post("/courses", json.object().put("title", title).finish()).text_at("id")}"
}

// A part, as a draft has it.
pub data Part is Json { text: Text, minutes: Int, summary: Text? = none }

// A section's draft. Its title is "On KEY" unless another is given.
pub fn section_with(
  key: Str,
  parts: List<Part>,
  prerequisites: List<Text> = [],
  before: Str? = none,
  title: Str? = none,
) -> Text {
  json.object()
    .put("kind", "section")
    .put("key", key)
    .put("title", title else "On {key}")
    .put("prerequisites", prerequisites)
    .put("before", before)
    .put("parts", parts)
    .finish()
}

// The same, with parts that read "a1", "a2" and so on if its key is "a".
pub fn section(
  key: Str,
  minutes: [Int],
  prerequisites: List<Text> = [],
  before: Str? = none,
  title: Str? = none,
) -> Text {
  parts = List.filled_by(minutes.size, at => Part { text: "{key}{at + 1}", minutes: minutes[at] })
  section_with(key, parts, prerequisites, before, title)
}

// A correction's draft. `catch_up` is the minutes of its catch-up, if it has one. Its note is
// "now TEXT" and its catch-up reads "see TEXT", unless others are given.
pub fn correction(
  key: Str,
  part: Int,
  text: Str,
  minutes: Int,
  summary: Text? = none,
  note: Str? = none,
  catch_up: Int? = none,
  catch_up_text: Str? = none,
  title: Str? = none,
  written_from: Int? = none,
  withdraws: Bool? = none,
) -> Text {
  var draft = json.object()
    .put("kind", "correction")
    .put("section", key)
    .put("part", part)
    .put("note", note else "now {text}")
    .put("title", title)
    .put("replacement", Part { text, minutes, summary })
  if catch_up is some(reading) {
    draft = draft.put("catch_up", Part { text: catch_up_text else "see {text}", minutes: reading })
  }

  if written_from is some(edition) { draft = draft.put("written_from", edition) }
  if withdraws is some(sent) { draft = draft.put("withdraws_catch_ups", sent) }
  draft.finish()
}

// A move's draft.
pub fn move(key: Str, before: Str? = none) -> Text {
  json.object().put("kind", "move").put("section", key).put("before", before).finish()
}

// Returns the new draft's path.
pub fn new_draft(author: TestClient, course: Str, draft: Str) -> Text {
  "{course}/drafts/{author.post("{course}/drafts", draft).text_at("id")}"
}

// A preview's two lists.
pub fn impact(preview: Reply) -> Text {
  "{preview.json_at("needs_catch_up")} {preview.json_at("finishing_date_moves")}"
}

// Asks to publish a draft, with that preview's confirmation.
pub fn confirm(editor: TestClient, draft: Str, preview: Reply) -> Reply {
  body = json.object().put("confirmation", preview.text_at("confirmation")).finish()
  editor.post("{draft}/publish", body)
}

// Previews a draft and publishes it. Returns the first refusal, if there is one.
pub fn release(editor: TestClient, draft: Str) -> Reply {
  preview = editor.get("{draft}/preview")
  if preview.status() == 200 { confirm(editor, draft, preview) } else { preview }
}

// Drafts a change and tries to publish it.
pub fn try_to_publish(editor: TestClient, course: Str, draft: Str) -> Reply {
  release(editor, new_draft(editor, course, draft))
}

pub fn publish(editor: TestClient, course: Str, draft: Str) {
  expect try_to_publish(editor, course, draft).status() == 200
}

// Publishes a draft as the next edition, and returns its preview's two lists.
pub fn publish_for_impact(editor: TestClient, course: Str, change: Str) -> Text {
  draft = new_draft(editor, course, change)
  preview = editor.get("{draft}/preview")
  edition = editor.get(course).int_at("edition")
  published = confirm(editor, draft, preview)
  expect published.status() == 200 and published.int_at("edition") == edition + 1
  impact(preview)
}

// A commute with a timetable, from entries such as "mon,tue 07:30 10".
pub fn riding(entries: [Str], time_zone: Str = "UTC") -> Text {
  "\{\"rides\":{entries_json(entries)},\"time_zone\":\"{time_zone}\"}"
}

// Signs a member up, and has them join the course with that commute.
pub fn new_learner(name: Str, course: Str, commute: Str) -> TestClient {
  learner = sign_up(name)
  expect learner.put("{course}/enrollment", commute).status() == 201
  learner
}

// Eve edits the course, Wes writes for it and Ann takes it.
pub data Cast { course: Text, eve: TestClient, wes: TestClient, ann: TestClient }

const ten_minutes = `{"minutes":10}`

// Eve publishes those sections, and then Ann joins with that commute.
pub fn Cast.new(sections: [Text], commute: Str = ten_minutes) -> Cast {
  (eve, wes) = (sign_up("eve"), sign_up("wes"))
  course = new_course(eve)
  expect eve.put("{course}/authors/wes", "").status() == 204
  for draft in sections { publish(eve, course, draft) }
  Cast { course, eve, wes, ann: new_learner("ann", course, commute) }
}

// The usual scene: the course has moon, in two parts of 10 minutes, and Ann rides for 10 a day.
pub fn with_moon(scene: fn(Cast)) { with_server(() => scene(Cast([section("moon", [10, 10])]))) }

// An installment's texts, as in "recap:a1 a2", with the kind of each that isn't new.
pub fn texts(installment: Reply) -> Text {
  List
    .filled_by(installment.int_at("items.size"), at => {
      (kind, text) =
        (installment.text_at("items.{at}.kind"), installment.text_at("items.{at}.text"))
      if kind == "new" { text } else { "{kind}:{text}" }
    })
    .join(" ")
}

// An installment's corrections, as in "a1 reads y: now x, now y".
pub fn attached(installment: Reply) -> List<Text> {
  List.filled_by(installment.int_at("corrections.size"), at => {
    entry = "corrections.{at}"
    part = "{installment.text_at("{entry}.section")}{installment.int_at("{entry}.part")}"
    notes = List.filled_by(installment.int_at("{entry}.notes.size"), note => {
      installment.text_at("{entry}.notes.{note}.note")
    })

    "{part} reads {installment.text_at("{entry}.text")}: {notes.join(", ")}"
  })
}

// Collects today's installment, and returns its texts or else the refusal.
pub fn ride(learner: TestClient, course: Str) -> Text {
  reply = learner.post("{course}/installments", "")
  if reply.status() < 400 { texts(reply) } else { refusal(reply) }
}

// A reply that has an installment, as in "201 03-01/2 moon2 moon3" for ride 2, or its refusal.
pub fn outcome(reply: Reply) -> Text {
  if reply.status() >= 400 { return refusal(reply) }
  "{reply.status()} {reply.text_at("date")[5..]}/{reply.int_at("ride")} {texts(reply)}"
}

// Sets the clock, asks for an installment and returns the outcome.
pub fn ask_at(learner: TestClient, course: Str, when: Str) -> Text {
  set_clock(when)
  outcome(learner.post("{course}/installments", ""))
}

// A learner's plan, as in "03-01/2 17:00 catch_up:sun1 moon2", with the kind of each item that
// isn't new.
pub fn upcoming(learner: TestClient, course: Str) -> List<Text> {
  shown = learner.get("{course}/enrollment")
  List.filled_by(shown.int_at("upcoming.size"), index => {
    line = "upcoming.{index}"
    items = List.filled_by(shown.int_at("{line}.items.size"), item => {
      path = "{line}.items.{item}"
      kind = "{shown.text_at("{path}.kind")}:".replace("new:", "")
      "{kind}{shown.text_at("{path}.section")}{shown.int_at("{path}.part")}"
    })

    id = "{shown.text_at("{line}.date")[5..]}/{shown.int_at("{line}.ride")}"
    "{id} {shown.text_at("{line}.at")} {items.join(" ")}"
  })
}

// As in "03-02".
pub fn finishing_date(learner: TestClient, course: Str) -> Text {
  learner.get("{course}/enrollment").text_at("finishing_date")[5..]
}
