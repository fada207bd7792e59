// Runs the built server, for what a simulation can't show: real sockets and files, and speed.
import exec
import json { Json }
import settings
import web

data Login is Json { name: Text, password: Text }
data Session is Json { token: Text }

// Starts the server, and waits until it says that it's ready.
fn start() -> exec.Child {
  program = settings.program("PROGRAM") else panic("PROGRAM isn't set")
  options = exec.Start {
    output: :pipe,
    error: :inherit,
    settings: [
      exec.EnvVar { name: "OWNER_NAME", value: "olga" },
      exec.EnvVar { name: "OWNER_PASSWORD", value: "olga password" },
    ],
    overrides: exec.any_environment(),
  }

  :started(server) = exec.start(program, options) else panic("the server didn't start")
  if Exec.stream(server, :output)?.next() is none { panic("the server didn't start") }
  server
}

// Signs up or logs in, as `path` says.
fn enter(path: Url, name: Str) -> web.Client {
  url = settings.url("URL") else panic("URL isn't set")
  var client = web.Client { site: web.site(url) }
  login = Login { name, password: "{name} password" }
  token = client.post_json<Session>(path, json.encode(login)).token
  client.auth = web.bearer_from_secret(copy token, url)
  client
}

fn main() {
  server = start()
  owner = enter("/login", "olga")
  _ = owner.request("/corners/a", web.Request { method: "PUT", body: :json(`{"name":"A"}`) })
  if exec.stop(server, :term, 10s) is not :exited(0) { panic("the server didn't stop cleanly") }
}
