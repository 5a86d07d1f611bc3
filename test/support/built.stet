// Starts the built server, and calls it.
import exec
import json { Json }
import settings
import web

pub const admin_token = "a-long-token-for-the-admin"

pub fn start() -> exec.Child {
  program = settings.program("PROGRAM") else panic("PROGRAM isn't set")
  var options = exec.Start { output: :pipe, overrides: exec.any_environment() }
  options.env.push(exec.Variable { name: "ADMIN_TOKENS", value: "boss:{admin_token}" })
  :started(server) = exec.start(program, options) else panic("the server didn't start")
  if Exec.stream(server, :output)?.next() is none { panic("the server didn't start") }
  server
}

pub fn client(token: Str) -> web.Client {
  url = settings.url("URL") else panic("URL isn't set")
  web.Client { site: web.site(url), auth: web.bearer_from_secret(token, url) }
}

pub fn status_of(token: Str, path: Url, request: web.Request) -> Int {
  client(token).send(path, request).status() else panic("there was no reply")
}

data IssuedKey is Json { key: Text }

// Issues a key for the rack's controller.
pub fn new_key(rack: Str) -> Text {
  client(admin_token).post_json<IssuedKey>("/keys/controller/{rack}", "\{}").key
}

pub fn expect_that(holds: Bool, what: Literal) {
  if holds { return }
  Log.line("it isn't so that {what}")
  panic("a check failed")
}
