// A check of the built server, on real sockets and files. It runs in an empty folder, with the
// program's path in PROGRAM and its address in URL.
import exec
import json { Json }
import settings
import unix
import web

data Login is Json { name: Text, password: Text }
data Joined is Json { token: Text }
data Part { text: Text, minutes: Int }
data Section is Json { kind: Text, key: Text, title: Text, parts: List<Part> }
data Made is Json { id: Text }
data Preview is Json { confirmation: Text }
data Published is Json { edition: Int }
data Item is Json { text: Text }
data Installment is Json { date: Text, items: List<Item> }

// Ten parts of this size make a draft that's just within the largest request.
const part_bytes = 99_000

// Starts the server, and waits until it says that it's ready.
fn start() -> exec.Child {
  program = settings.program("PROGRAM") else panic("PROGRAM isn't set")
  options = exec.Start { output: :pipe, error: :inherit, overrides: exec.any_environment() }
  :started(server) = exec.start(program, options) else panic("the server didn't start")
  if Exec.stream(server, :output)?.next() is none { panic("the server didn't start") }
  server
}

fn main() {
  url = settings.url("URL") else panic("URL isn't set")
  var api = web.Client { site: web.site(url) }, server = start()
  login = Login { name: "ann", password: "a long password" }
  token = api.post_json<Joined>("/join", json.encode(login)).token
  api.auth = web.bearer_from_secret(copy token, url)
  course = api.post_json<Made>("/courses", `{"title":"Tides"}`).id

  parts = List.filled(10, Part { text: "a".repeat(part_bytes), minutes: 2 })
  section = json.encode(Section { kind: "section", key: "a", title: "A", parts })
  draft = api.post_json<Made>("/courses/{course}/drafts", section).id
  preview = api.get_json<Preview>("/courses/{course}/drafts/{draft}/preview")
  _ = api.post_json<Published>("/courses/{course}/drafts/{draft}/publish", json.encode(preview))

  _ = api.request("/courses/{course}/enrollment", web.Request {
    method: "PUT",
    body: :bytes("application/json", copy `{"minutes":19}`.bytes),
  })

  delivered = api.post_json<Installment>("/courses/{course}/installments", `{}`)
  if delivered.items.size != 9 { panic("19 minutes should hold nine parts") }

  // The installment is really on the disk.
  _ = exec.stop(server, :kill, 0s)
  server = start()
  if api.get_json<Installment>("/courses/{course}/installments/{delivered.date}") != delivered {
    panic("the installment has changed")
  }

  // On Windows, :term is a kill.
  stopped = exec.stop(server, :term, 10s)
  if stopped is not :exited(0) and Process.system() is not :windows {
    panic("the server didn't stop cleanly")
  }
}
