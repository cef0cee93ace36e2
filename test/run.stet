// Checks the built server for what a simulation can't show: real sockets and files, and the largest
// requests that the limits allow.
import exec
import json { Json }
import settings
import unix
import web

data Login is Json { name: Text, password: Text }
data Session is Json { token: Text }
data Declaration is Json { title: Text, areas: List<Text> }

const password = "a long password"
const city_size = 10_000

// Starts the server, and waits until it says that it's ready.
fn start() -> exec.Child {
  program = settings.program("PROGRAM") else panic("PROGRAM isn't set")
  options = exec.Start {
    output: :pipe,
    error: :inherit,
    overrides: exec.any_environment(),
    settings: [
      exec.EnvVar { name: "EDITOR_NAME", value: "editor" },
      exec.EnvVar { name: "EDITOR_PASSWORD", value: password },
    ],
  }

  :started(server) = exec.start(program, options) else panic("the server didn't start")
  if Exec.stream(server, :output)?.next() is none { panic("the server didn't start") }
  server
}

fn log_in(name: Str) -> web.Client {
  url = settings.url("URL") else panic("URL isn't set")
  var api = web.Client { site: web.site(url) }
  token = api.post_json<Session>("/login", json.encode(Login { name, password })).token
  api.auth = web.bearer_from_secret(copy token, url)
  api
}

// The longest codes that are allowed.
fn areas(count: Size) -> List<Text> { List.filled_by(count, i => i.zero_pad(64)) }

fn main() {
  var server = start()
  editor = log_in("editor")
  declaration = Declaration { title: "Vacant homes", areas: areas(city_size) }
  _ = editor.request("/tables/vacancy", web.Request {
    method: "PUT",
    body: :json(json.encode(declaration)),
  })

  // The table is really on the disk.
  _ = exec.stop(server, :kill, 0s)
  server = start()
  if editor.get_json<Declaration>("/tables/vacancy") != declaration { panic("the table is lost") }

  // On Windows, :term is a kill.
  stopped = exec.stop(server, :term, 10s)
  if stopped is not :exited(0) and Process.system() is not :windows {
    panic("the server didn't stop cleanly")
  }
}
