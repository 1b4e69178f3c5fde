// Starts the built server on data from two earlier releases, and runs another season on each.
import exec
import io
import json
import settings
import tasks
import web { Client }

// The last release before copies had states wrote this. Ann's 100 GB of photos went to Bo and Cy in
// its first season, and Bo's copy moved to Di in its second.
const old_files = embed "old_data/"

// The last release that kept an old copy for just one season wrote this. In its first season, Ann's
// photos went to Bo and Di, and she confirmed Bo's. Cy's 10 GB of mail went to Bo, and he confirmed
// nothing. In its second, they declared those again, but nobody offered any room.
const advised_files = embed "advised_data/"

fn start(folder: Setting) -> exec.Child {
  program = settings.program("PROGRAM") else panic("PROGRAM isn't set")
  options = exec.Start {
    output: :pipe,
    error: :inherit,
    overrides: exec.any_environment(),
    settings: [exec.EnvVar { name: "DATA", value: folder }],
  }

  :started(server) = exec.start(program, options) else panic("the server didn't start")
  if Exec.stream(server, :output)?.next() is none { panic("the server didn't start") }
  server
}

fn log_in(name: Str) -> Client {
  url = settings.url("URL") else panic("URL isn't set")
  var client = Client { site: web.site(url) }
  login = json.object().put("name", name).put("password", "a long password").finish()
  token = client.post_json<json.Tree>("/login", login).at("token").text()
  client.auth = web.bearer_from_secret(copy token, url)
  client
}

fn expect_listed(member: Client, id: Str, part: Str) {
  list = member.get("/seasons/{id}/placements").body
  if not list.contains(part) { panic("{list.utf8_lossy()} doesn't have {part}") }
}

// Nobody declares but Ann and Cy. Returns the season's id, once it's drawn.
fn run_season(olga: Client, ann: Client, cy: Client) -> Text {
  terms =
    `{"name":"Next","closes_at":"9999-01-01T00:00:00Z","regions":["North"],"providers":["Cable"]}`
  id = olga.post_json<json.Tree>("/seasons", terms).at("id").text()
  form = `{"offered_gb":100,"upload_mbps":20,"region":"North","provider":"Cable","backups":[]}`
  for (member, body) in [
    (ann, form.replace("[]", `[{"name":"photos","size_gb":100}]`)),
    (cy, copy form),
  ] {
    _ = member.request("/seasons/{id}/declaration", web.Request {
      method: "PUT",
      body: :json(body),
    })
  }

  _ = olga.request("/seasons/{id}/close", web.Request { method: "POST" })
  for _ in 0..600 {
    if olga.get_json<json.Tree>("/seasons/{id}").at("status").text() == "drawn" { return id }
    _ = tasks.sleep(100ms)
  }

  panic("the draw didn't finish")
}

fn stop(server: exec.Child) {
  if exec.stop(server, :term, 30s) is not :exited(0) { panic("the server didn't stop cleanly") }
}

fn open_old_data() {
  io.make_folders("data")
  for (name, bytes) in old_files { io.save("data/{name}", bytes) }
  server = start("data")
  (olga, ann, bo, cy) = (log_in("olga"), log_in("ann"), log_in("bo"), log_in("cy"))
  id = ann.get_json<json.Tree>("/seasons").at("seasons").item(0).at("id").text()

  declared = ann.get_json<json.Tree>("/seasons/{id}/declaration")
  if declared.at("declaration").at("renew").bool() or declared.at("renewed").bool() {
    panic("an old declaration has a renewal")
  }

  // That release showed Cy's copy with nothing to upload.
  expect_listed(
    ann,
    id,
    `"provider":"Phone","state":"pending","upload_gb":100,"upload_minutes":667}`,
  )
  expect_listed(
    cy,
    id,
    `"hosting":[{"member":"ann","backup":"photos","size_gb":100,"state":"pending"}]`,
  )
  for host in ["cy", "di"] {
    arrival = json.object().put("backup", "photos").put("host", host).finish()
    _ = ann.post("/seasons/{id}/confirm", :json(arrival))
  }

  expect_listed(ann, id, `"no_longer_stored":[{"member":"bo","backup":"photos","size_gb":100}]`)
  expect_listed(bo, id, `"no_longer_hosting":[{"member":"ann","backup":"photos","size_gb":100}]`)

  next = run_season(olga, ann, cy)
  expect_listed(ann, next, `"state":"stored","upload_gb":0`)
  expect_listed(
    ann,
    next,
    `"no_longer_stored":[{"member":"di","backup":"photos","size_gb":100,"advice":"keep"}]`,
  )
  stop(server)
}

fn open_advised_data() {
  io.make_folders("advised")
  for (name, bytes) in advised_files { io.save("advised/{name}", bytes) }
  server = start("advised")
  (olga, ann, bo, cy) = (log_in("olga"), log_in("ann"), log_in("bo"), log_in("cy"))
  photos_at_bo = `{"member":"bo","backup":"photos","size_gb":100,"advice":"keep"}`
  anns_photos = `{"member":"ann","backup":"photos","size_gb":100,"advice":"keep"}`

  // Di's copy is known to have been pending, but nothing is recorded of Cy's.
  third = run_season(olga, ann, cy)
  expect_listed(ann, third, photos_at_bo)
  expect_listed(ann, third, `{"member":"di","backup":"photos","size_gb":100,"advice":"delete"}`)
  expect_listed(bo, third, anns_photos)
  expect_listed(bo, third, `{"member":"cy","backup":"mail","size_gb":10,"advice":"keep"}`)

  fourth = run_season(olga, ann, cy)
  expect_listed(ann, fourth, "\"no_longer_stored\":[{photos_at_bo}]")
  expect_listed(bo, fourth, anns_photos)
  stop(server)
}

fn main() {
  open_old_data()
  open_advised_data()
}
