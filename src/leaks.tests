// A correction's note and catch-up are only for its course's writers, and for learners who had that
// part before it. These scenes find the routes by themselves, so they cover any that's added later.
import server/scenarios { Reply, TestClient, anonymous, day, fill_in_path, served_routes, wait }
import ./helpers {
  attached, correction, new_course, new_learner, publish, ride, section, sign_up, texts,
}
import ./main

with scenarios

fn with_server(scene: fn()) { scenarios.run(main.main, scene) }

// Calls each route that has one of those methods, with each value in each of its other parameters.
fn call_all(client: TestClient, methods: [Str], course: Str, values: [Text]) -> List<Reply> {
  var replies = List<Reply>()
  for (method, pattern) in served_routes() {
    if not methods.has(method) or pattern == "/logout" { continue }
    for path in fill_in_path(pattern.replace("/courses/:course", course), values) {
      replies.push(client.call(method, path, ""))
    }
  }

  replies
}

const every_method = ["GET", "POST", "PUT", "PATCH", "DELETE"]

test "neither a stranger nor a later reader is shown a note or a catch-up" {
  with_server(() => {
    (eve, mal) = (sign_up("eve"), sign_up("mal"))
    course = new_course(eve)
    publish(eve, course, section("moon", [10, 10]))
    (ann, bob) =
      (new_learner("ann", course, `{"minutes":10}`), new_learner("bob", course, `{"minutes":10}`))
    expect ride(ann, course) == "moon1"
    draft = correction("moon", 1, "fixed", 10, catch_up: 10)
    publish(
      eve,
      course,
      draft.replace("now fixed", "secret note").replace("see fixed", "secret catch-up"),
    )

    values: List<Text> = ["moon", "1", "2", "ann", "2027-03-01", "2027-03-02"]
    var replies = call_all(bob, ["GET"], course, values)
    replies.push(bob.post("{course}/installments", ""))
    wait(day)
    expect ride(ann, course) == "correction:secret catch-up"
    expect attached(ann.get("{course}/installments/2027-03-01"))
      == ["moon1 reads fixed: secret note"]

    replies.push(bob.post("{course}/installments", ""))
    expect replies.last_items(2).map(reply => texts(reply)) == ["fixed", "moon2"]
    for client in [bob, mal, anonymous()] {
      for method in every_method { replies.append(call_all(client, [method], course, values)) }
    }

    for reply in replies { expect not reply.contains("secret") }
  })
}
