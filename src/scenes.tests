// Steps for the tests that run the real server on a simulated network, disk and clock.
import json { Json }
import server/scenarios { Reply, TestClient, anonymous, as_user, becomes_true }
import ./main

pub fn with_server(scene: fn()) {
  settings: List<Text> = ["ORGANIZER_NAME=olga", "ORGANIZER_PASSWORD=olga password"]
  scenarios.run(main.main, settings: settings, scene)
}

pub fn sign_up(name: Str) -> TestClient {
  as_user(name).with_login(anonymous().post("/join", "name={name}&password={name}+password", :form))
}

pub fn log_in(name: Str) -> TestClient {
  as_user(name)
    .with_login(anonymous().post("/login", "name={name}&password={name}+password", :form))
}

// Scenes begin on 2027-03-01, so this closes in a week.
pub const spring = `{"name":"Spring","closes_at":"2027-03-08T09:00:00Z","regions":["North","South","East","West"],"providers":["Cable","Fiber","Phone","Radio","Sat"]}`

// Opens a season, and returns its path.
pub fn open_season(organizer: TestClient, terms: Str = spring) -> Text {
  "/seasons/{organizer.post("/seasons", terms).text_at("id")}"
}

// A declaration as it's sent, which needn't be valid. A field that's none is left out.
pub data Form {
  offered_gb: Int,
  upload_mbps: Int,
  region: Text,
  provider: Text,
  avoid: List<Text>,
  backups: List<Wanted>,
  renew: Bool?,
}

pub Form is Json

pub data Wanted { name: Text, size_gb: Int, copies: Int? }

pub fn backup(name: Str, size_gb: Int = 100, copies: Int? = none) -> Wanted {
  Wanted { name, size_gb, copies }
}

// Unless it says otherwise, it offers 500 GB, and asks for two copies of 100 GB of photos.
pub fn offer(
  region: Str,
  provider: Str,
  offered_gb: Int = 500,
  backups: [Wanted] = [backup("photos")],
  avoid: [Text] = [],
  upload_mbps: Int = 20,
  renew: Bool? = none,
) -> Form {
  Form { offered_gb, upload_mbps, region, provider, avoid, backups, renew }
}

// It asks for nothing.
pub fn room(region: Str, provider: Str, offered_gb: Int) -> Form {
  offer(region, provider, offered_gb, backups: [])
}

// The form as JSON, with a value that its type can't hold.
pub fn Form.with_json(self, field: Str, value: Str) -> Text {
  var body = json.parse(json.encode(self)).tree()
  expect body.put(field, json.parse(value).tree())
  body.json()
}

pub fn declare(member: TestClient, season: Str, form: Form) -> Reply {
  declare_json(member, season, json.encode(form))
}

pub fn declare_json(member: TestClient, season: Str, body: Str) -> Reply {
  member.put("{season}/declaration", body)
}

pub fn wait_for_draw(member: TestClient, season: Str) {
  expect becomes_true(15m, () => member.get(season).text_at("status") == "drawn")
}

pub fn close_and_draw(organizer: TestClient, season: Str) {
  expect organizer.post("{season}/close", "").status() == 202
  wait_for_draw(organizer, season)
}

pub fn confirm(owner: TestClient, season: Str, backup: Str, host: Str) -> Reply {
  owner.post("{season}/confirm", json.object().put("backup", backup).put("host", host).finish())
}

pub fn report_gone(caller: TestClient, season: Str, owner: Str, backup: Str, host: Str) -> Reply {
  body = json.object().put("owner", owner).put("backup", backup).put("host", host).finish()
  caller.post("{season}/gone", body)
}

// Each item of the list at `path`, as these fields with spaces between them.
pub fn lines_at(reply: Reply, path: Str, fields: [Str]) -> List<Text> {
  List.filled_by(reply.int_at("{path}.size"), at => {
    fields.map(field => reply.text_at("{path}.{at}.{field}")).join(" ")
  })
}
