// A server that releases a course in installments that fit each learner's train ride. NOTES.md
// lists the rules that must always hold, and README.md says what checks each of them.

import cores
import settings
import system
import server/auth
import server/config
import server/http
import server/members
import server/saved_state
import ./access { SignUp }
import ./accounts
import ./admission
import ./authors
import ./collecting
import ./courses
import ./drafts
import ./enrollments
import ./installments
import ./privacy  // so that its claims are proved with the program
import ./publishing
import ./repeats
import ./state { database }

fn add_routes(edit router: http.Router<Text>) {
  accounts.add_routes(edit router)
  courses.add_routes(edit router)
  authors.add_routes(edit router)
  drafts.add_routes(edit router)
  publishing.add_routes(edit router)
  admission.add_routes(edit router)
  enrollments.add_routes(edit router)
  collecting.add_routes(edit router)
  installments.add_routes(edit router)
  router.health("/healthz", () => true)
}

fn sign_in(request: http.SignInRequest) -> auth.SignIn<Text> {
  members.identify_caller(request, database.members())
}

// HOSTS lists the names that the server answers to, DATA is the folder for its data, and JOIN_CODE
// is what people need to sign up.
fn main() {
  system.private_file_modes()  // so that this machine's other users can't read what it saves
  host = settings.host("HOST") else "127.0.0.1"
  port = settings.port("PORT") else 8080
  http_config = http.Config {
    max_body: 65_536,
    max_kept_response: repeats.max_kept_reply,
    logged_params: ["course", "draft"],
  }

  // Check the settings first, since opening the data may upgrade it, and that can't be undone.
  http_config.validate(host)
  sign_up = SignUp.from_settings()
  with saved_state.Store = database.open(), settings.Given = settings.give(sign_up) {
    cores.each(config.core_count(port), _ => {
      http.serve(
        host,
        port,
        http_config,
        sign_in,
        http.coded_errors,
        add_routes,
        store: database.upkeep(),
      )
    })
  }
}
