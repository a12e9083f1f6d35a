// A client that gets no reply sends its write again, under the same idempotency key.
import tasks
import server/scenarios {
  Call, Reply, TestClient, kill, served_routes, set_disk_fault, start, stored_rows, wait,
}
import ./helpers {
  Cast, Part, attached, correction, new_course, new_draft, new_learner, publish, refusal, ride,
  section, section_with, sign_up, texts, with_moon, with_server,
}

with scenarios

fn keyed(client: TestClient, key: Str) -> TestClient { client.with_header("idempotency-key", key) }

// A section of that many one-minute parts, each of about 90,000 bytes.
fn long_section(key: Str, parts: Size) -> Text {
  padding = "x".repeat(90_000)
  section_with(key, List.filled_by(parts, at => Part {
    text: "{padding}{key}{at + 1}",
    minutes: 1,
  }))
}

fn stored_bytes() -> Int { stored_rows().sum(row => row.value.size) }

test "asking for an installment again and again doesn't store copies of it" {
  with_server(() => {
    eve = sign_up("eve")
    course = new_course(eve)
    publish(eve, course, long_section("a", 1))
    ann = new_learner("ann", course, `{"minutes":5}`)
    before = stored_bytes()
    for n in 0..10 {
      expect keyed(ann, "key-{n}").post("{course}/installments", "").status() < 300
    }

    expect stored_bytes() - before < 10_000
  })
}

test "a retry gets the installment, even if it's over a megabyte" {
  with_server(() => {
    eve = sign_up("eve")
    course = new_course(eve)
    for key in ["a", "b"] { publish(eve, course, long_section(key, 6)) }
    ann = keyed(new_learner("ann", course, `{"minutes":12}`), "once")
    first = ann.post("{course}/installments", "")
    retry = ann.post("{course}/installments", "")
    expect retry.status() == 201
    expect retry.int_at("items.size") == 12 and retry.body == first.body
  })
}

test "a retry after midnight gets the installment that was lost, and not the next one" {
  with_server(() => {
    eve = sign_up("eve")
    course = new_course(eve)
    publish(eve, course, section("a", [5, 5]))
    ann = new_learner("ann", course, `{"minutes":5}`)
    _ = keyed(ann, "monday").post("{course}/installments", "")
    wait(16h)
    expect texts(keyed(ann, "monday").post("{course}/installments", "")) == "a1"
    expect texts(keyed(ann, "tuesday").post("{course}/installments", "")) == "a2"
  })
}

test "a removed learner's retry gets her installment, with the notes that it has now" {
  with_moon((Cast { course, eve, ann, .. }) => {
    collect = keyed(ann, "collect").new_request("POST", "{course}/installments", "")
    first = collect.send()
    expect texts(first) == "moon1"
    publish(eve, course, correction("moon", 1, "fixed", 10, note: "A"))
    expect eve.delete("{course}/learners/ann").status() == 204

    retry = collect.send()
    expect retry.status() == 201 and retry.json_at("items") == first.json_at("items")
    expect attached(retry) == ["moon1 reads fixed: A"]
    expect ride(ann, course) == "404 not_enrolled"
  })
}

test "a repeat of an enrollment doesn't undo a later change, and a key can't be used for another" {
  with_server(() => {
    eve = sign_up("eve")
    enrollment = "{new_course(eve)}/enrollment"
    expect keyed(eve, "join").put(enrollment, `{"minutes":5}`).int_at("minutes") == 5
    _ = eve.put(enrollment, `{"minutes":9}`)
    _ = eve.delete(enrollment)
    again = keyed(eve, "join").put(enrollment, `{"minutes":5}`)
    expect again.status() == 201 and again.int_at("minutes") == 9
    expect refusal(eve.get(enrollment)) == "404 not_enrolled"
    expect refusal(keyed(eve, "join").put(enrollment, `{"minutes":6}`)) == "409 key_reused"
  })
}

test "a request that arrives while the first is being saved gets the installment too" {
  with_server(() => {
    eve = sign_up("eve")
    course = new_course(eve)
    publish(eve, course, section("a", [5, 5]))
    ann = new_learner("ann", course, `{"minutes":5}`)
    set_disk_fault(:slow(1s))
    replies = tasks.map_index(4, i => {
      (if i < 2 { keyed(ann, "same") } else { ann }).post("{course}/installments", "")
    })

    expect replies.all(reply => texts(reply) == "a1")
  })
}

test "being added to a stranger's course as an author, and removed, spoils no retry" {
  with_server(() => {
    (eve, ann, mal) = (sign_up("eve"), sign_up("ann"), sign_up("mal"))
    course = new_course(eve)
    publish(eve, course, section("moon", [10, 10]))
    writes = [
      keyed(ann, "join").new_request("PUT", "{course}/enrollment", `{"minutes":10}`),
      keyed(ann, "collect").new_request("POST", "{course}/installments", ""),
      keyed(eve, "draft").new_request("POST", "{course}/drafts", section("sun", [10])),
      keyed(eve, "course").new_request("POST", "/courses", `{"title":"Stars"}`),
    ]

    firsts = writes.map(write => write.send())
    enrollment = ann.get("{course}/enrollment")
    mals = new_course(mal)
    for name in ["ann", "eve"] {
      for method in ["PUT", "DELETE"] {
        expect mal.call(method, "{mals}/authors/{name}", "").status() == 204
      }
    }

    for _ in 0..2 {
      retries = writes.map(write => write.send())
      expect retries.all(retry => retry.status() == 201) and retries[0].body == enrollment.body
      for at in 1..4 { expect retries[at].body == firsts[at].body }
      kill()
      start([])
    }

    for (member, list, size) in [
      (ann, "{course}/installments", 1),
      (eve, "{course}/drafts", 1),
      (eve, "/courses", 3),
    ] {
      expect member.get(list).int_at("items.size") == size
    }
  })
}

test "a removed author's retry shows nothing newer, and isn't done again" {
  with_server(() => {
    (eve, wes) = (sign_up("eve"), sign_up("wes"))
    course = new_course(eve)
    _ = eve.put("{course}/authors/wes", "")
    create = keyed(wes, "create").new_request("POST", "{course}/drafts", section("a", [5]))
    created = create.send()
    draft = "{course}/drafts/{created.text_at("id")}"
    rewrite = keyed(wes, "rewrite").new_request("PUT", draft, section("b", [5]))
    rewritten = rewrite.send()

    _ = eve.delete("{course}/authors/wes")
    _ = eve.put(draft, section("newer", [5]))
    for (retry, first) in [(create.send(), created), (rewrite.send(), rewritten)] {
      expect retry.status() == first.status() and retry.body == first.body
    }

    expect eve.get(draft).text_at("key") == "newer"
    expect eve.get("{course}/drafts").int_at("items.size") == 1
  })
}

// The routes that a scene has tried, as in "POST /courses", and each write with its reply. Its keys
// begin with `prefix`.
type Tried { prefix: Text, routes: Set<Text> = Set(), writes: List<(Call, Reply)> = [] }

// Sends a write twice under one key, and returns the reply, which has to be the same both times.
fn Tried.twice(edit self, client: TestClient, route: Str, path: Str, body: Str = "") -> Reply {
  (method, _) = route.cut(' ')
  write = keyed(client, "{@prefix}-{@routes.size}").new_request(method, path, body)
  (first, again) = (write.send(), write.send())
  expect first.status() < 300 and again.status() == first.status() and again.body == first.body
  expect again.header("x-already-done") == "1"
  expect stored_rows("kit_keys_used").all(row => row.value.size < 2500)
  @routes.add(route)
  @writes.push((write, first))
  first
}

// Tries every write in a new course, with the member of that name as its author and its learner.
// Each reply here is as long as a title, a text or a plan can make it. A new route fails this until
// it's added.
fn try_every_write(prefix: Str, editor: TestClient, member: TestClient, name: Str) -> Tried {
  var tried = Tried { prefix }
  title = json.object().put("title", "\u{1}".repeat(200)).finish()
  course = "/courses/{tried.twice(editor, "POST /courses", "/courses", title).text_at("id")}"
  for method in ["PUT", "DELETE"] {
    _ = tried.twice(editor, "{method} /courses/:course/authors/:name", "{course}/authors/{name}")
  }

  open = `{"by_invitation":false}`
  _ = tried.twice(editor, "PUT /courses/:course/admission", "{course}/admission", open)

  (drafts, long) = ("{course}/drafts", long_section("a".repeat(64), 1))
  draft =
    "{drafts}/{tried.twice(editor, "POST /courses/:course/drafts", drafts, long).text_at("id")}"
  _ = tried.twice(editor, "PUT /courses/:course/drafts/:draft", draft, long)
  confirmation = editor.get("{draft}/preview").text_at("confirmation")
  confirmed = json.object().put("confirmation", confirmation).finish()
  _ = tried.twice(
    editor,
    "POST /courses/:course/drafts/:draft/publish",
    "{draft}/publish",
    confirmed,
  )
  _ = tried.twice(editor, "DELETE /courses/:course/drafts/:draft", new_draft(editor, course, long))

  publish(editor, course, section("b", List.filled_by(100, _ => 1)))
  enrollment = "{course}/enrollment"
  _ = tried.twice(member, "PUT /courses/:course/enrollment", enrollment, `{"minutes":1}`)
  _ = tried.twice(member, "POST /courses/:course/installments", "{course}/installments")
  _ = tried.twice(member, "DELETE /courses/:course/enrollment", enrollment)
  for method in ["PUT", "DELETE"] {
    _ = tried.twice(editor, "{method} /courses/:course/learners/:name", "{course}/learners/{name}")
  }

  for (method, path) in served_routes() {
    is_sign_in = path is "/join" | "/login" | "/logout"
    expect method == "GET" or is_sign_in or tried.routes.has("{method} {path}")
  }

  tried
}

test "every write can be repeated, and its key takes little room however long its reply is" {
  with_server(() => _ = try_every_write("key", sign_up("eve"), sign_up("ann"), "ann"))
}

test "no write in another course changes what any retry gets" {
  name = each("eve", "ann")
  with_server(() => {
    (eve, ann, mal) = (sign_up("eve"), sign_up("ann"), sign_up("mal"))
    own = try_every_write("own", eve, ann, "ann").writes
    before = own.map(((write, _)) => write.send())
    _ = try_every_write("other", mal, if name == "eve" { eve } else { ann }, name)
    for at, (write, first) in own {
      retry = write.send()
      expect retry.status() == first.status() and retry.body == before[at].body
      expect retry.header("x-already-done") == "1"
    }
  })
}
