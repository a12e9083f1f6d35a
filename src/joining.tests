// The operator may close sign-up with a code.
import server/scenarios { anonymous, as_user, run_command, start }
import ./helpers { log_in, refusal, sign_up }
import ./main

with scenarios

const code = "tides-evening-course"

test "while the server has a join code, signing up needs it and logging in doesn't" {
  scenarios.run(main.main, () => {
    ann = sign_up("ann")
    start(["JOIN_CODE={code}"])

    for form in ["name=mal", "name=mal&code=tides-evening-cours", "name=ann"] {
      reply = anonymous().post("/join", "{form}&password=mal+password", :form)
      expect refusal(reply) == "403 wrong_code"
    }

    expect anonymous().post("/login", "name=mal&password=mal+password", :form).status() == 401

    as_json = `{"name":"bob","password":"bob password","code":"tides-evening-course"}`
    for (name, reply) in [
      ("bob", anonymous().post("/join", as_json)),
      ("cyd", anonymous().post("/join", "name=cyd&password=cyd+password&code={code}", :form)),
    ] {
      expect reply.status() == 200
      expect as_user(name).with_login(reply).get("/courses").status() == 200
    }

    expect ann.get("/courses").status() == 200 and log_in("ann").get("/courses").status() == 200
  })
}

test "a join code of under 16 characters stops the server from starting" {
  setting = each("short", "", "x".repeat(15), "é".repeat(15))
  scenarios.run(main.main, autostart: false, () => {
    outcome = run_command("JOIN_CODE={setting}")
    expect outcome.exit_code != 0 and outcome.stderr.contains("JOIN_CODE")
  })
}

test "without a join code, anyone may sign up, whatever code they send" {
  scenarios.run(main.main, () => {
    expect sign_up("mal").get("/courses").status() == 200
    with_code = `{"name":"bob","password":"bob password","code":7}`
    expect anonymous().post("/join", with_code).status() == 200
  })
}
