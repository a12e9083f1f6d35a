// Steps that the scenes share.
import json
import server/scenarios { Reply, TestClient, anonymous, as_user }

pub fn sign_up(name: Str) -> TestClient {
  as_user(name).with_login(anonymous().post("/join", "name={name}&password={name}+password", :form))
}

pub fn log_in(name: Str) -> TestClient {
  as_user(name)
    .with_login(anonymous().post("/login", "name={name}&password={name}+password", :form))
}

// A refusal's status and code, as in "409 too_many_courses".
pub fn refusal(reply: Reply) -> Text { "{reply.status()} {reply.text_at("error")}" }

// Returns the new course's path.
pub fn new_course(editor: TestClient, title: Str = "Tides") -> Text {
  "/courses/{editor.post("/courses", json.object().put("title", title).finish()).text_at("id")}"
}
