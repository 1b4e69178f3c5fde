// Starts the built server on data from before copies had states, and runs another season.
//
// The last release without them wrote old_data/. Ann's 100 GB of photos went to Bo and Cy in its
// first season, and Bo's copy moved to Di in its second.
import exec
import io
import json
import settings
import tasks
import web { Client }

const old_files = embed "old_data/"

fn start() -> exec.Child {
  program = settings.program("PROGRAM") else panic("PROGRAM isn't set")
  options = exec.Start { output: :pipe, error: :inherit, overrides: exec.any_environment() }
  :started(server) = exec.start(program, options) else panic("the server didn't start")
  if Exec.stream(server, :output)?.next() is none { panic("the server didn't start") }
  server
}

fn log_in(name: Str) -> Client {
  url = settings.url("URL") else panic("URL isn't set")
  var client = Client { site: web.site(url) }
  login = json.object().put("name", name).put("password", "a long password").finish()
  token = client.post_json<json.Tree>("/login", login).at("token").text()
  client.auth = web.bearer_from_secret(copy token, url)
  client
}

fn expect_listed(member: Client, id: Str, part: Str) {
  list = member.get("/seasons/{id}/placements").body
  if not list.contains(part) { panic("{list.utf8_lossy()} doesn't have {part}") }
}

// Nobody declares but Ann and Cy. Returns the season's id, once it's drawn.
fn run_season(olga: Client, ann: Client, cy: Client) -> Text {
  terms =
    `{"name":"Next","closes_at":"9999-01-01T00:00:00Z","regions":["North"],"providers":["Cable"]}`
  id = olga.post_json<json.Tree>("/seasons", terms).at("id").text()
  form = `{"offered_gb":100,"upload_mbps":20,"region":"North","provider":"Cable","backups":[]}`
  for (member, body) in [
    (ann, form.replace("[]", `[{"name":"photos","size_gb":100}]`)),
    (cy, copy form),
  ] {
    _ = member.request("/seasons/{id}/declaration", web.Request {
      method: "PUT",
      body: :json(body),
    })
  }

  _ = olga.request("/seasons/{id}/close", web.Request { method: "POST" })
  for _ in 0..600 {
    if olga.get_json<json.Tree>("/seasons/{id}").at("status").text() == "drawn" { return id }
    _ = tasks.sleep(100ms)
  }

  panic("the draw didn't finish")
}

fn main() {
  io.make_folders("data")
  for (name, bytes) in old_files { io.save("data/{name}", bytes) }
  server = start()
  (olga, ann, bo, cy) = (log_in("olga"), log_in("ann"), log_in("bo"), log_in("cy"))
  id = ann.get_json<json.Tree>("/seasons").at("seasons").item(0).at("id").text()

  declared = ann.get_json<json.Tree>("/seasons/{id}/declaration")
  if declared.at("declaration").at("renew").bool() or declared.at("renewed").bool() {
    panic("an old declaration has a renewal")
  }

  // That release showed Cy's copy with nothing to upload.
  expect_listed(
    ann,
    id,
    `"provider":"Phone","state":"pending","upload_gb":100,"upload_minutes":667}`,
  )
  expect_listed(
    cy,
    id,
    `"hosting":[{"member":"ann","backup":"photos","size_gb":100,"state":"pending"}]`,
  )
  for host in ["cy", "di"] {
    arrival = json.object().put("backup", "photos").put("host", host).finish()
    _ = ann.post("/seasons/{id}/confirm", :json(arrival))
  }

  expect_listed(ann, id, `"no_longer_stored":[{"member":"bo","backup":"photos","size_gb":100}]`)
  expect_listed(bo, id, `"no_longer_hosting":[{"member":"ann","backup":"photos","size_gb":100}]`)

  next = run_season(olga, ann, cy)
  expect_listed(ann, next, `"state":"stored","upload_gb":0`)
  expect_listed(
    ann,
    next,
    `"no_longer_stored":[{"member":"di","backup":"photos","size_gb":100,"advice":"keep"}]`,
  )
  if exec.stop(server, :term, 30s) is not :exited(0) { panic("the server didn't stop cleanly") }
}
