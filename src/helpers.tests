// Steps that the scenes share.
import json { Json }
import server/scenarios { Reply, TestClient, anonymous, as_user }
import ./main

// Runs a scene on a new server, with a simulated network, disk and clock. Every scene begins on
// Monday 2027-03-01, at 09:00 UTC.
pub fn with_server(scene: fn()) { scenarios.run(main.main, scene) }

pub fn sign_up(name: Str) -> TestClient {
  as_user(name).with_login(anonymous().post("/join", "name={name}&password={name}+password", :form))
}

pub fn log_in(name: Str) -> TestClient {
  as_user(name)
    .with_login(anonymous().post("/login", "name={name}&password={name}+password", :form))
}

// A refusal's status and code, as in "409 too_many_courses".
pub fn refusal(reply: Reply) -> Text { "{reply.status()} {reply.text_at("error")}" }

// Returns the new course's path.
pub fn new_course(editor: TestClient, title: Str = "Tides") -> Text {
  "/courses/{editor.post("/courses", json.object().put("title", title).finish()).text_at("id")}"
}

// A part, as a draft has it.
pub data Part is Json { text: Text, minutes: Int, summary: Text? = none }

// A section's draft. Its title is "On KEY" unless another is given.
pub fn section_with(
  key: Str,
  parts: List<Part>,
  prerequisites: List<Text> = [],
  before: Str? = none,
  title: Str? = none,
) -> Text {
  json.object()
    .put("kind", "section")
    .put("key", key)
    .put("title", title else "On {key}")
    .put("prerequisites", prerequisites)
    .put("before", before)
    .put("parts", parts)
    .finish()
}

// The same, with parts that read "a1", "a2" and so on if its key is "a".
pub fn section(
  key: Str,
  minutes: [Int],
  prerequisites: List<Text> = [],
  before: Str? = none,
  title: Str? = none,
) -> Text {
  parts = List.filled_by(minutes.size, at => Part { text: "{key}{at + 1}", minutes: minutes[at] })
  section_with(key, parts, prerequisites, before, title)
}

// A correction's draft. `catch_up` is the minutes of its catch-up, if it has one. Its note is
// "now TEXT" and its catch-up reads "see TEXT", unless others are given.
pub fn correction(
  key: Str,
  part: Int,
  text: Str,
  minutes: Int,
  summary: Text? = none,
  note: Str? = none,
  catch_up: Int? = none,
  catch_up_text: Str? = none,
  title: Str? = none,
  written_from: Int? = none,
  withdraws: Bool? = none,
) -> Text {
  var draft = json.object()
    .put("kind", "correction")
    .put("section", key)
    .put("part", part)
    .put("note", note else "now {text}")
    .put("title", title)
    .put("replacement", Part { text, minutes, summary })
  if catch_up is some(reading) {
    draft = draft.put("catch_up", Part { text: catch_up_text else "see {text}", minutes: reading })
  }

  if written_from is some(edition) { draft = draft.put("written_from", edition) }
  if withdraws is some(sent) { draft = draft.put("withdraws_catch_ups", sent) }
  draft.finish()
}

// A move's draft.
pub fn move(key: Str, before: Str? = none) -> Text {
  json.object().put("kind", "move").put("section", key).put("before", before).finish()
}

// Returns the new draft's path.
pub fn new_draft(author: TestClient, course: Str, draft: Str) -> Text {
  "{course}/drafts/{author.post("{course}/drafts", draft).text_at("id")}"
}

// A preview's two lists.
pub fn impact(preview: Reply) -> Text {
  "{preview.json_at("needs_catch_up")} {preview.json_at("finishing_date_moves")}"
}

// Asks to publish a draft, with that preview's confirmation.
pub fn confirm(editor: TestClient, draft: Str, preview: Reply) -> Reply {
  body = json.object().put("confirmation", preview.text_at("confirmation")).finish()
  editor.post("{draft}/publish", body)
}

// Previews a draft and publishes it. Returns the first refusal, if there is one.
pub fn release(editor: TestClient, draft: Str) -> Reply {
  preview = editor.get("{draft}/preview")
  if preview.status() == 200 { confirm(editor, draft, preview) } else { preview }
}

// Drafts a change and tries to publish it.
pub fn try_to_publish(editor: TestClient, course: Str, draft: Str) -> Reply {
  release(editor, new_draft(editor, course, draft))
}

pub fn publish(editor: TestClient, course: Str, draft: Str) {
  expect try_to_publish(editor, course, draft).status() == 200
}

// Signs a member up, and has them join the course with that commute.
pub fn new_learner(name: Str, course: Str, commute: Str) -> TestClient {
  learner = sign_up(name)
  expect learner.put("{course}/enrollment", commute).status() == 201
  learner
}

// An installment's texts, as in "recap:a1 a2", with the kind of each that isn't new.
pub fn texts(installment: Reply) -> Text {
  List
    .filled_by(installment.int_at("items.size"), at => {
      (kind, text) =
        (installment.text_at("items.{at}.kind"), installment.text_at("items.{at}.text"))
      if kind == "new" { text } else { "{kind}:{text}" }
    })
    .join(" ")
}

// An installment's corrections, as in "a1 reads y: now x, now y".
pub fn attached(installment: Reply) -> List<Text> {
  List.filled_by(installment.int_at("corrections.size"), at => {
    entry = "corrections.{at}"
    part = "{installment.text_at("{entry}.section")}{installment.int_at("{entry}.part")}"
    notes = List.filled_by(installment.int_at("{entry}.notes.size"), note => {
      installment.text_at("{entry}.notes.{note}.note")
    })

    "{part} reads {installment.text_at("{entry}.text")}: {notes.join(", ")}"
  })
}

// Collects today's installment, and returns its texts or else the refusal.
pub fn ride(learner: TestClient, course: Str) -> Text {
  reply = learner.post("{course}/installments", "")
  if reply.status() < 400 { texts(reply) } else { refusal(reply) }
}
