// Members create courses, and see what courses there are.
import server/scenarios { anonymous, kill, start }
import ./helpers { new_course, refusal, sign_up, with_server }

with scenarios

test "a member can create ten courses, which outlast a crash" {
  with_server(() => {
    eve = sign_up("eve")
    expect anonymous().post("/courses", `{"title":"Tides"}`).status() == 401
    expect eve.post("/courses", `{"title":""}`).status() == 400
    for _ in 0..10 {
      expect eve.post("/courses", `{"title":"Tides"}`).status() == 201
    }

    kill()
    start([])
    expect refusal(eve.post("/courses", `{"title":"Tides"}`)) == "409 too_many_courses"
  })
}

test "any member can page through the courses" {
  with_server(() => {
    (eve, ann) = (sign_up("eve"), sign_up("ann"))
    for title in ["Tides", "Stars"] { _ = new_course(eve, title) }
    first = ann.get("/courses?limit=1")
    expect first.text_at("items.0.title") == "Tides"
    second = ann.get("/courses?limit=1&from={first.text_at("next")}")
    expect second.text_at("items.0.title") == "Stars" and second.json_at("next") == "null"
  })
}
