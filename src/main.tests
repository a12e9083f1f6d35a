// These tests run the real server on a simulated network, disk and clock.
import server/scenarios { anonymous, kill, start }
import ./helpers { refusal, sign_up }

fn with_server(scene: fn()) { scenarios.run(main, scene) }

test "a member can create ten courses, which outlast a crash" with scenarios {
  with_server(() => {
    eve = sign_up("eve")
    expect anonymous().post("/courses", `{"title":"Tides"}`).status() == 401
    expect eve.post("/courses", `{"title":""}`).status() == 400
    for _ in 0..10 {
      expect eve.post("/courses", `{"title":"Tides"}`).status() == 201
    }

    kill()
    start([])
    expect refusal(eve.post("/courses", `{"title":"Tides"}`)) == "409 too_many_courses"
  })
}
