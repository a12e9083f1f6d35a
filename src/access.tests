// Searches of every route, for one that lets a member past what they may do. They find the routes
// by themselves, so they cover any that's added later.
import server/access_test { Customer }
import server/request_search
import server/scenarios
import ./helpers {
  Part, correction, log_in, new_course, new_draft, new_learner, publish, ride, section,
  section_with, sign_up, with_server,
}

with scenarios

// A customer is a course, with its editor, an author and a learner.
fn set_up_customer(name: Str) -> Customer {
  (editor, author, spare) = (sign_up(name), sign_up("{name}-author"), log_in(name))
  course = new_course(editor, "{name}'s course")
  _ = editor.put("{course}/authors/{name}-author", "")
  own_text = Part { text: "{name}'s text", minutes: 5 }
  publish(editor, course, section_with("a", [own_text, Part { text: "a2", minutes: 5 }]))
  learner = new_learner("{name}-learner", course, `{"minutes":5}`)
  _ = ride(learner, course)
  _ = learner.get("{course}/installments/2027-03-01")
  _ = learner.get("{course}/installments/2027-03-01/1")
  _ = editor.get("{course}/sections/a")
  publish(editor, course, correction("a", 1, "{name}'s fix", 5, catch_up: 1))
  draft = new_draft(author, course, section("b", [5], before: "a", title: "{name}'s draft"))
  _ = editor.get("{draft}/preview")
  Customer {
    people: [editor, author, learner],
    leavers: [(spare, spare.new_request("POST", "/logout", ""))],
  }
}

test "each route keeps courses and learners apart" {
  set_time_limit(5m)
  access_test.run(with_server, set_up_customer, [
    // Any member may see what courses there are, and join one.
    :shared("GET /courses"),
    :shared("GET /courses/:course"),
    :shared("PUT /courses/:course/enrollment"),
    // An editor may ask any member to write for their own course, or to take it.
    :shared_input("PUT /courses/:course/authors/:name", "name"),
    :shared_input("PUT /courses/:course/learners/:name", "name"),
  ])
}

test "no sequence of requests breaks a rule" (seed: request_search.Seed) {
  set_time_limit(5m)
  request_search.run(with_server, seed, set_up_customer)
}
