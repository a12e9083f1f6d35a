// The operator may close sign-up with a code.
import json
import server/scenarios {
  anonymous, as_user, fill_in_path, run_command, served_routes, start, stored_rows,
}
import ./helpers { log_in, refusal, sign_up, with_server }
import ./main

with scenarios

const code = "tides-evening-course"

test "while the server has a join code, signing up needs it and logging in doesn't" {
  with_server(() => {
    ann = sign_up("ann")
    start(["JOIN_CODE={code}"])

    for form in ["name=mal", "name=mal&code=tides-evening-cours", "name=ann"] {
      reply = anonymous().post("/join", "{form}&password=mal+password", :form)
      expect refusal(reply) == "403 wrong_code"
    }

    expect anonymous().post("/login", "name=mal&password=mal+password", :form).status() == 401

    as_json = `{"name":"bob","password":"bob password","code":"tides-evening-course"}`
    for (name, reply) in [
      ("bob", anonymous().post("/join", as_json)),
      ("cyd", anonymous().post("/join", "name=cyd&password=cyd+password&code={code}", :form)),
    ] {
      expect reply.status() == 200
      expect as_user(name).with_login(reply).get("/courses").status() == 200
    }

    expect ann.get("/courses").status() == 200 and log_in("ann").get("/courses").status() == 200
  })
}

test "a join code of under 16 characters stops the server from starting" {
  setting = each("short", "", "x".repeat(15), "é".repeat(15))
  scenarios.run(main.main, autostart: false, () => {
    outcome = run_command("JOIN_CODE={setting}")
    expect outcome.exit_code != 0 and outcome.stderr.contains("JOIN_CODE")
  })
}

test "a join code may have 16 characters of any kind" {
  scenarios.run(main.main, settings: ["JOIN_CODE= é+&%\"=0123456é "], () => {
    body = `{"name":"bob","password":"bob password","code":" é+&%\"=0123456é "}`
    expect anonymous().post("/join", body).status() == 200
  })
}

test "without a join code, anyone may sign up, whatever code they send" {
  with_server(() => {
    expect sign_up("mal").get("/courses").status() == 200
    with_code = `{"name":"bob","password":"bob password","code":7}`
    expect anonymous().post("/join", with_code).status() == 200
  })
}

// What someone might send for a code. `part` and `padded` are sometimes the right one.
type Guess =
  | nothing
  | part(dropped_first: Few, dropped_last: Few)
  | padded(ahead: Text, behind: Text)
  | capitals
  | other(Text)
  | not_text(NotText)

type Few = Int where 0 <= it <= 10

table NotText | written: Str {
  null        | "null"
  yes         | "true"
  number      | "0"
  list        | `["tides-evening-course"]`
  object      | "\{}"
}

fn Guess.as_json(self) -> Text? {
  match self {
    :nothing => none
    :part(first, last) => json.quote(code[first..code.size - last])
    :padded(ahead, behind) => json.quote("{ahead}{code}{behind}")
    :capitals => json.quote(code.upper_ascii())
    :other(text) => json.quote(text)
    :not_text(value) => "{value.written}"
  }
}

fn account_count() -> Int { stored_rows("kit_people").size }

test "no route makes an account without the join code" (guess: Guess, is_a_member: Bool) {
  set_time_limit(5m)
  with_server(() => {
    ann = sign_up("ann")
    start(["JOIN_CODE={code}"])
    sender = if is_a_member { ann } else { anonymous() }
    is_right = guess.as_json() == some(json.quote(code))
    field = guess.as_json().map(it => `,"code":` + it) else ""
    body = `{"name":"mal","password":"mal password"` + field + "}"

    reply = sender.post("/join", body)
    expect if is_right { reply.status() == 200 } else { refusal(reply) == "403 wrong_code" }
    for (method, pattern) in served_routes().filter(route => route.1 != "/logout") {
      for path in fill_in_path(pattern, ["mal"]) { _ = sender.call(method, path, body) }
    }

    expect account_count() == if is_right { 2 } else { 1 }
  })
}
