// An editor decides who takes her course.
import json
import tasks
import server/scenarios { Reply, TestClient, anonymous, as_user, day, kill, start, wait }
import ./helpers {
  confirm, log_in, new_course, new_draft, new_learner, publish, refusal, ride, section, sign_up,
  with_server,
}

with scenarios

// A page of learners, as in "ann:invited+taking bob:invited".
fn lines(page: Reply) -> Text {
  List
    .filled_by(page.int_at("items.size"), at => {
      marks = ["invited", "taking"].filter(mark => page.json_at("items.{at}.{mark}") == "true")
      "{page.text_at("items.{at}.name")}:{marks.join("+")}"
    })
    .join(" ")
}

test "being removed is just like leaving, and I go on where I stopped" {
  with_server(() => {
    eve = sign_up("eve")
    course = new_course(eve)
    publish(eve, course, section("moon", [10, 10]))
    sam = new_learner("sam", course, `{"minutes":10,"days":["mon","tue"]}`)
    first = sam.post("{course}/installments", "")
    ending = if each(true, false) {
      eve.delete("{course}/learners/sam")
    } else {
      sam.delete("{course}/enrollment")
    }

    expect ending.status() == 204
    expect eve.delete("{course}/learners/sam").status() == 404
    expect ride(sam, course) == "404 not_enrolled"
    expect sam.get("/enrollments").json_at("items.0.has_left") == "true"
    expect sam.get("{course}/installments/2027-03-01").body == first.body
    preview = eve.get("{new_draft(eve, course, section("sun", [10]))}/preview")
    expect preview.json_at("finishing_date_moves") == "[]"

    back = sam.put("{course}/enrollment", `{"minutes":10}`)
    expect back.status() == 200 and back.json_at("days") == `["mon","tue"]`
    expect ride(sam, course) == "moon1"
    wait(day)
    expect ride(sam, course) == "moon2"
  })
}

test "only the editor decides who takes a course" {
  with_server(() => {
    (eve, amy, _) = (sign_up("eve"), sign_up("amy"), sign_up("bob"))
    course = new_course(eve)
    _ = eve.put("{course}/authors/amy", "")
    ann = new_learner("ann", course, `{"minutes":10}`)
    expect eve.put("{course}/admission", `{}`).status() == 400
    for other in [amy, ann] {
      expect refusal(other.put("{course}/admission", `{"by_invitation":true}`))
        == "403 not_the_editor"
      expect refusal(other.get("{course}/learners")) == "403 not_the_editor"
      for name in ["ann", "nobody"] {
        expect refusal(other.put("{course}/learners/{name}", "")) == "403 not_the_editor"
        expect refusal(other.delete("{course}/learners/{name}")) == "403 not_the_editor"
      }
    }

    for name in ["bob", "nobody"] {
      expect eve.delete("{course}/learners/{name}").status() == 404
    }

    expect eve.put("{course}/learners/nobody", "").status() == 404
    expect eve.get("{course}/learners").body
      == `{"items":[{"name":"ann","invited":false,"taking":true}],"next":null}`
  })
}

test "an invitation lasts until the editor withdraws it, and is for one course" {
  with_server(() => {
    (eve, ann) = (sign_up("eve"), sign_up("ann"))
    (course, other) = (new_course(eve), new_course(eve, "Stars"))
    for name in ["ann", "ANN"] {
      expect eve.put("{course}/learners/{name}", "").status() == 204
    }

    expect lines(eve.get("{course}/learners")) == "ann:invited"
    expect ann.get("/enrollments").int_at("items.size") == 0
    expect ann.put("{course}/enrollment", `{"minutes":10}`).status() == 201
    expect lines(eve.get("{course}/learners")) == "ann:invited+taking"
    expect lines(eve.get("{other}/learners")) == ""
    expect eve.delete("{other}/learners/ann").status() == 404

    if each(true, false) {
      _ = ann.delete("{course}/enrollment")
      expect lines(eve.get("{course}/learners")) == "ann:invited"
    }

    expect eve.delete("{course}/learners/ann").status() == 204
    expect lines(eve.get("{course}/learners")) == ""
  })
}

test "the list of learners has each once, whatever changes between its pages" {
  with_server(() => {
    eve = sign_up("eve")
    course = new_course(eve)
    for name in ["ed", "bo", "al"] { _ = new_learner(name, course, `{"minutes":10}`) }
    for name in ["di", "cy"] { _ = sign_up(name) }
    for name in ["di", "cy", "bo"] { _ = eve.put("{course}/learners/{name}", "") }
    first = eve.get("{course}/learners?limit=2")
    expect lines(first) == "al:taking bo:invited+taking"

    _ = eve.delete("{course}/learners/bo")
    _ = log_in("cy").put("{course}/enrollment", `{"minutes":10}`)
    kill()
    start([])
    second = eve.get("{course}/learners?limit=2&from={first.text_at("next")}")
    expect lines(second) == "cy:invited+taking di:invited"
    third = eve.get("{course}/learners?limit=2&from={second.text_at("next")}")
    expect lines(third) == "ed:taking" and third.json_at("next") == "null"
  })
}

fn require_invitations(editor: TestClient, course: Str, by_invitation: Bool) {
  body = json.object().put("by_invitation", by_invitation).finish()
  expect editor.put("{course}/admission", body).status() == 204
}

test "a stranger who has been removed can't stop a publication, and may be invited back" {
  with_server(() => {
    eve = sign_up("eve")
    course = new_course(eve)
    publish(eve, course, section("moon", [10, 10]))
    sam = new_learner("sam", course, `{"minutes":10}`)
    first = sam.post("{course}/installments", "")
    require_invitations(eve, course, true)
    expect eve.delete("{course}/learners/sam").status() == 204

    draft = new_draft(eve, course, section("sun", [10]))
    preview = eve.get("{draft}/preview")
    expect preview.json_at("needs_catch_up") == "[]"
    expect preview.json_at("finishing_date_moves") == "[]"
    attempt = sam.put("{course}/enrollment", `{"minutes":10,"start_date":"2027-04-01"}`)
    expect confirm(eve, draft, preview).status() == 200
    expect refusal(attempt) == "403 not_invited" and ride(sam, course) == "404 not_enrolled"
    expect sam.get("{course}/installments/2027-03-01").body == first.body

    expect eve.put("{course}/learners/sam", "").status() == 204
    expect lines(eve.get("{course}/learners")) == "sam:invited"
    wait(day)
    expect sam.put("{course}/enrollment", `{"minutes":10}`).status() == 200
    expect lines(eve.get("{course}/learners")) == "sam:invited+taking"
    expect ride(sam, course) == "moon2"

    kill()
    start([])
    expect sam.get(course).json_at("by_invitation") == "true"
    expect lines(eve.get("{course}/learners")) == "sam:invited+taking"
  })
}

test "those who were taking a course carry on, but need an invitation to come back" {
  with_server(() => {
    (eve, bob) = (sign_up("eve"), sign_up("bob"))
    course = new_course(eve)
    enrollment = "{course}/enrollment"
    expect bob.get(course).json_at("by_invitation") == "false"
    ann = new_learner("ann", course, `{"minutes":10}`)
    require_invitations(eve, course, true)
    expect lines(eve.get("{course}/learners")) == "ann:taking"
    expect ann.put(enrollment, `{"minutes":20}`).status() == 200

    _ = ann.delete(enrollment)
    expect lines(eve.get("{course}/learners")) == ""
    for outsider in [ann, bob, eve] {
      expect refusal(outsider.put(enrollment, `{"minutes":10}`)) == "403 not_invited"
    }

    require_invitations(eve, course, false)
    expect ann.put(enrollment, `{"minutes":10}`).status() == 200
    expect bob.put(enrollment, `{"minutes":10}`).status() == 201
  })
}

test "a learner who changes his commute as he's removed doesn't stay in" {
  with_server(() => {
    eve = sign_up("eve")
    course = new_course(eve)
    sam = new_learner("sam", course, `{"minutes":10}`)
    require_invitations(eve, course, true)
    _ = eve.put("{course}/learners/sam", "")
    replies = simulate(only: [], () => tasks.map_index(3, i => {
      if i == 0 {
        eve.delete("{course}/learners/sam")
      } else {
        sam.put("{course}/enrollment", `{"minutes":20}`)
      }
    }))

    expect replies[0].status() == 204
    expect replies[1..].all(reply => reply.status() == 200 or refusal(reply) == "403 not_invited")
    expect lines(eve.get("{course}/learners")) == ""
  })
}

test "removing a member frees one of the course's 1,000 places, and of its 1,000 invitations" {
  set_time_limit(5m)
  with_server(() => {
    (eve, newcomer) = (sign_up("eve"), sign_up("newcomer"))
    course = new_course(eve)
    for n in 0..1000 {
      wait(1m)  // Sign-ups from one address are limited.
      _ = new_learner("learner{n}", course, `{"minutes":10}`)
      expect eve.put("{course}/learners/learner{n}", "").status() == 204
    }

    (enrollment, invitation) = ("{course}/enrollment", "{course}/learners/newcomer")
    expect refusal(newcomer.put(enrollment, `{"minutes":10}`)) == "409 too_many_learners"
    expect refusal(eve.put(invitation, "")) == "409 too_many_invitations"
    expect eve.put("{course}/learners/learner0", "").status() == 204
    expect eve.put("{new_course(eve, "Stars")}/learners/newcomer", "").status() == 204

    expect eve.delete("{course}/learners/learner0").status() == 204
    expect newcomer.put(enrollment, `{"minutes":10}`).status() == 201
    expect eve.put(invitation, "").status() == 204
  })
}

type Who = ann | bob
type Deed = invite | remove | join(day_of_april: Digit) | leave | collect
type Digit = Int where 1 <= it <= 9
data Step { who: Who, deed: Deed, toggles_admission: Bool }
type Steps = List<Step> where it.size <= 20

data Standing { invited: Bool = false, taking: Bool = false, has_joined: Bool = false }

// Does the deed to the model, and returns the status that the server should give.
fn Standing.act(edit self, deed: Deed, by_invitation: Bool) -> Int {
  was = copy self
  match deed {
    :invite => {
      @invited = true
      204
    }
    :remove => {
      self = Standing { has_joined: was.has_joined }
      if was.invited or was.taking { 204 } else { 404 }
    }
    :join(_) => {
      if by_invitation and not was.invited and not was.taking { return 403 }
      self = Standing { ..was, taking: true, has_joined: true }
      if was.has_joined { 200 } else { 201 }
    }
    :leave => {
      @taking = false
      if was.taking { 204 } else { 404 }
    }
    :collect => if was.taking { 409 } else { 404 }  // Everyone starts in April.
  }
}

test "only those who are let in take a course, or outdate its previews" (steps: Steps) {
  set_time_limit(5m)
  with_server(() => {
    eve = sign_up("eve")
    course = new_course(eve)
    preview = "{new_draft(eve, course, section("moon", [10]))}/preview"
    members = Who.all.map(who => sign_up(who.name))
    var model = Who.all.map(_ => Standing {}), by_invitation = false
    for step in steps {
      if step.toggles_admission {
        by_invitation = not by_invitation
        require_invitations(eve, course, by_invitation)
      }

      (member, path) = (members[Int(step.who)], "{course}/learners/{step.who.name}")
      (was, shown) = (model[Int(step.who)], eve.get(preview))
      reply = match step.deed {
        :invite => eve.put(path, "")
        :remove => eve.delete(path)
        :join(date) =>
          member.put("{course}/enrollment", "\{\"minutes\":10,\"start_date\":\"2027-04-0{date}\"}")
        :leave => member.delete("{course}/enrollment")
        :collect => member.post("{course}/installments", "")
      }

      expect reply.status() == model[Int(step.who)].act(step.deed, by_invitation)
      if by_invitation and not was.invited and not was.taking {
        expect eve.get(preview).body == shown.body
      }

      expected = Who.all.filter_map(who => {
        Standing { invited, taking, .. } = model[Int(who)]
        line = LearnerLine { name: who.name, invited, taking }
        if invited or taking { line } else { none }
      })

      expect eve.get("{course}/learners").json_at("items") == json.encode(expected)
    }
  })
}

fn check_name(name: Str) {
  with_server(() => {
    eve = sign_up("the-editor")
    course = new_course(eve)
    login = json.object().put("name", name).put("password", "a long password").finish()
    joined = anonymous().post("/join", login)
    if joined.status() == 400 { return }  // Nobody can have that name.

    sam = as_user("sam").with_login(joined)
    expect sam.put("{course}/enrollment", `{"minutes":10}`).status() == 201
    path = "{course}/learners/{name.percent_encode()}"
    expect eve.put(path, "").status() == 204 and eve.delete(path).status() == 204
    expect ride(sam, course) == "404 not_enrolled"

    as_author = "{course}/authors/{name.percent_encode()}"
    expect eve.put(as_author, "").status() == 204 and sam.get("{course}/drafts").status() == 200
    expect eve.delete(as_author).status() == 204
    expect refusal(sam.get("{course}/drafts")) == "403 not_an_author"
  })
}

test "a name that looks like an address or a path doesn't put a learner or an author out of reach" {
  check_name(each("sam@example.com", "Sam", "a b", "a%2Fb", "%2e%2e", `..\a`, `\`, "...", "é?#"))
}

test "nor does any other name" (name: Text) { check_name(name) }
