// A client that gets no reply sends its write again, under the same idempotency key.
import server/scenarios { TestClient, stored_rows, wait }
import ./helpers { new_course, new_learner, publish, section, sign_up, texts }
import ./main

with scenarios

fn with_server(scene: fn()) { scenarios.run(main.main, scene) }

fn keyed(client: TestClient, key: Str) -> TestClient { client.with_header("idempotency-key", key) }

// A section of that many one-minute parts, each of about 90,000 bytes.
fn long_section(key: Str, parts: Size) -> Text {
  section(key, List.filled_by(parts, _ => 1)).replace(`"text":"`, `"text":"` + "x".repeat(90_000))
}

fn stored_bytes() -> Int { stored_rows().sum(row => row.value.size) }

test "asking for an installment again and again doesn't store copies of it" {
  with_server(() => {
    eve = sign_up("eve")
    course = new_course(eve)
    publish(eve, course, long_section("a", 1))
    ann = new_learner("ann", course, `{"minutes":5}`)
    before = stored_bytes()
    for n in 0..10 {
      expect keyed(ann, "key-{n}").post("{course}/installments", "").status() < 300
    }

    expect stored_bytes() - before < 10_000
  })
}

test "a retry gets the installment, even if it's over a megabyte" {
  with_server(() => {
    eve = sign_up("eve")
    course = new_course(eve)
    for key in ["a", "b"] { publish(eve, course, long_section(key, 6)) }
    ann = keyed(new_learner("ann", course, `{"minutes":12}`), "once")
    first = ann.post("{course}/installments", "")
    retry = ann.post("{course}/installments", "")
    expect retry.status() == 201
    expect retry.int_at("items.size") == 12 and retry.body == first.body
  })
}

test "a retry after midnight gets the installment that was lost, and not the next one" {
  with_server(() => {
    eve = sign_up("eve")
    course = new_course(eve)
    publish(eve, course, section("a", [5, 5]))
    ann = new_learner("ann", course, `{"minutes":5}`)
    _ = keyed(ann, "monday").post("{course}/installments", "")
    wait(16h)
    expect texts(keyed(ann, "monday").post("{course}/installments", "")) == "a1"
    expect texts(keyed(ann, "tuesday").post("{course}/installments", "")) == "a2"
  })
}
