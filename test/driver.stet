// What the scripts share, to start the built server and call it.
import error
import exec
import json { Json }
import settings
import tasks
import web

data Login is Json { name: Text, password: Text }
data Session is Json { token: Text }
pub data Survey is Json { street: Text, from: Text, to: Text, metres: Int, left: Int, right: Int }
pub data Step { block: Text, from: Text, to: Text, side: Text?, mailboxes: List<Int> = [] }
pub data Route is Json { id: Text, minutes: Int, flyers: Int, steps: List<Step> }
pub data ReportForm is Json { block: Text, side: Text }

pub const quota = 5_000
pub const longest_name = "🥐".repeat(100)

// Starts the server, and waits until it says that it's ready.
pub fn start(data_folder: Setting = "data") -> exec.Child {
  program = settings.program("PROGRAM") else panic("PROGRAM isn't set")
  options = exec.Start {
    output: :pipe,
    error: :inherit,
    settings: [
      exec.EnvVar { name: "DATA", value: data_folder },
      exec.EnvVar { name: "OWNER_NAME", value: "olga" },
      exec.EnvVar { name: "OWNER_PASSWORD", value: "olga password" },
    ],
    overrides: exec.any_environment(),
  }

  :started(server) = exec.start(program, options) else panic("the server didn't start")
  if Exec.stream(server, :output)?.next() is none { panic("the server didn't start") }
  server
}

// Signs up or logs in, as `path` says.
pub fn enter(path: Url, name: Str, password: Str) -> web.Client {
  url = settings.url("URL") else panic("URL isn't set")
  var client = web.Client { site: web.site(url) }
  login = Login { name, password }
  token = client.post_json<Session>(path, json.encode(login)).token
  client.auth = web.bearer_from_secret(copy token, url)
  client
}

pub fn put(client: web.Client, path: Url, body: Str) {
  _ = client.request(path, web.Request { method: "PUT", body: :json(body) })
}

// Calls `work` with each number below the quota, 20 at a time.
pub fn up_to_quota(work: concurrent fn(Int) fails error.Error) {
  _ = tasks.map_index(20, first => for number in first..quota by 20 { work(number) })
}

// The longest that an id may be.
pub fn map_id(number: Int) -> Text { number.zero_pad(40) }

pub fn hire(owner: web.Client, name: Str) -> web.Client {
  walker = enter("/join", name, "walker password")
  _ = owner.post("/walkers", :json(json.object().put("name", name).finish()))
  walker
}
