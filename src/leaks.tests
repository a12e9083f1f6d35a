// A correction's note and catch-up are only for its course's writers, and for learners who had that
// part before it. These scenes find the routes by themselves, so they cover any that's added later.
import json
import server/scenarios { Reply, TestClient, anonymous, day, fill_in_path, served_routes, wait }
import ./helpers {
  attached, correction, log_in, new_course, new_learner, publish, ride, section, sign_up, texts,
  with_server,
}

with scenarios

// Calls each route that has one of those methods, with each value in each of its other parameters.
// A PUT sends a commute, and privacy.tests makes up the bodies of other writes.
fn call_all(client: TestClient, methods: [Str], course: Str, values: [Text]) -> List<Reply> {
  var replies = List<Reply>()
  for method in methods {
    for (_, pattern) in served_routes()
        .filter(route => route.0 == method and route.1 != "/logout") {
      for path in fill_in_path(pattern.replace("/courses/:course", course), values) {
        replies.push(client.call(method, path, if method == "PUT" { `{"minutes":5}` } else { "" }))
      }
    }
  }

  replies
}

const every_method = ["GET", "PUT", "POST", "PATCH", "DELETE"]

test "neither a stranger nor a later reader is shown a note or a catch-up" {
  with_server(() => {
    (eve, mal) = (sign_up("eve"), sign_up("mal"))
    course = new_course(eve)
    publish(eve, course, section("moon", [10, 10]))
    (ann, bob) =
      (new_learner("ann", course, `{"minutes":10}`), new_learner("bob", course, `{"minutes":10}`))
    expect ride(ann, course) == "moon1"
    draft = correction(
      "moon",
      1,
      "fixed",
      10,
      note: "secret note",
      catch_up: 10,
      catch_up_text: "secret catch-up",
    )
    publish(eve, course, draft)

    values: List<Text> = ["moon", "1", "2", "ann", "2027-03-01", "2027-03-02"]
    var replies = call_all(bob, ["GET"], course, values)
    replies.push(bob.post("{course}/installments", ""))
    wait(day)
    expect ride(ann, course) == "correction:secret catch-up"
    expect attached(ann.get("{course}/installments/2027-03-01"))
      == ["moon1 reads fixed: secret note"]

    replies.push(bob.post("{course}/installments", ""))
    expect replies.last_items(2).map(reply => texts(reply)) == ["fixed", "moon2"]
    for client in [bob, mal, anonymous()] {
      replies.append(call_all(client, every_method, course, values))
    }

    for reply in replies { expect not reply.contains("secret") }
  })
}

// Someone who doesn't write for the course. `had` is the parts that they've been given, `dates` is
// when, and `hidden` is the words that they mustn't see.
data Outsider {
  name: Text,
  client: TestClient,
  had: Set<Text> = Set(),
  dates: List<Text> = [],
  hidden: List<Text> = [],
}

fn Outsider.check(self, replies: [Reply]) {
  for reply in replies {
    for words in @hidden { expect not reply.contains(words) }
  }
}

fn Outsider.ride(edit self, course: Str) {
  reply = @client.post("{course}/installments", "")
  @check([reply])
  if reply.status() != 201 { return }
  @dates.push(reply.text_at("date"))
  for at in 0..reply.int_at("items.size") {
    @had.add("{reply.text_at("items.{at}.section")}{reply.int_at("items.{at}.part")}")
  }
}

fn Outsider.try_routes(self, methods: [Str], courses: [Text]) {
  values: List<Text> = ["moon", "sun", "1", "4", @name]
  for course in courses { @check(call_all(@client, methods, course, values + @dates)) }
}

type PartPick = Int where 0 <= it <= 2
type LearnerPick = Int where 0 <= it <= 1

type Event =
  | correct(part: PartPick, has_catch_up: Bool, renames: Bool, withdraws: Bool?)
  | join(who: LearnerPick, has_long_ride: Bool)
  | leave(who: LearnerPick, by_editor: Bool)
  | two_weeks_pass

// After each event, a day passes and either learner may ask for an installment.
data Step { event: Event, ann_rides: Bool, bob_rides: Bool }
type Steps = List<Step> where 2 <= it.size <= 8

// Wes used to be an author. Mal is invited but hasn't joined, and takes a like course of his own.
fn check_for_leaks(steps: [Step]) {
  with_server(() => {
    var eve = sign_up("eve"), people = List<Outsider>()
    for name in ["ann", "bob", "wes", "mal"] {
      people.push(Outsider { name, client: sign_up(name) })
    }

    (course, mals) = (new_course(eve), new_course(people[3].client))
    for (editor, path) in [(eve, course), (people[3].client, mals)] {
      for draft in [section("moon", [5, 5]), section("sun", [5])] { publish(editor, path, draft) }
    }

    for method in ["PUT", "DELETE"] { _ = eve.call(method, "{course}/authors/wes", "") }
    _ = eve.put("{course}/learners/mal", "")
    _ = people[3].client.put("{mals}/enrollment", `{"minutes":15}`)
    people[3].dates.push(people[3].client.post("{mals}/installments", "").text_at("date"))
    for who in 0..2 {
      _ = people[who].client.put("{course}/enrollment", `{"minutes":5}`)
    }

    people[0].ride(course)

    for at, step in steps {
      match step.event {
        :correct(part, has_catch_up, renames, withdraws) => {
          (key, number) = [("moon", 1), ("moon", 2), ("sun", 1)][part]
          catch_up: Int? = if has_catch_up { 2 } else { none }
          title: Text? = if renames { "Title {at}" } else { none }
          draft = correction(
            key,
            number,
            "t{at}",
            5,
            catch_up: catch_up,
            title: title,
            withdraws: withdraws,
          )
          publish(eve, course, draft)
          for edit person in people {
            if not person.had.has("{key}{number}") {
              person.hidden.append(["now t{at}", "see t{at}"])
            }
          }
        }
        :join(who, has_long_ride) => {
          commute = json.object().put("minutes", if has_long_ride { 12 } else { 5 }).finish()
          people[who].check([people[who].client.put("{course}/enrollment", commute)])
        }
        :leave(who, true) => _ = eve.delete("{course}/learners/{people[who].name}")
        :leave(who, false) => people[who].check([people[who].client.delete("{course}/enrollment")])
        :two_weeks_pass => {
          wait(day * 14)
          eve = log_in("eve")
          for edit person in people { person.client = log_in(person.name) }
        }
      }

      for person in people { person.try_routes(["GET"], [course]) }
      wait(day)
      if step.ann_rides { people[0].ride(course) }
      if step.bob_rides { people[1].ride(course) }
    }

    for person in people { person.try_routes(every_method, [course, mals]) }
  })
}

test "nobody is shown the note or catch-up of a part that they hadn't had" (steps: Steps) {
  set_time_limit(5m)
  check_for_leaks(steps)
}

// Drawn histories seldom reach all of these.
test "nor are they shown one in a recap, after a withdrawal, or as they leave and come back" {
  part: PartPick = each(0, 1, 2)
  events: List<Event> = [
    :correct(part, true, false, none),
    :leave(1, false),
    :correct(part, true, true, true),
    :join(1, true),
    :correct(0, true, false, none),
    :two_weeks_pass,
    :leave(1, true),
  ]

  rides_after: List<Event> = [:join(1, true), :two_weeks_pass]
  check_for_leaks(events.map(event => Step {
    event,
    ann_rides: false,
    bob_rides: rides_after.has(event),
  }))
}
