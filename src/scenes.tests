// Steps for the tests that run the real server on a simulated network, disk and clock.
import json
import server/scenarios { Reply, TestClient, anonymous, as_user, becomes_true }

pub const organizer_settings: List<Text> = [
  "ORGANIZER_NAME=olga",
  "ORGANIZER_PASSWORD=olga password",
]

pub fn sign_up(name: Str) -> TestClient {
  as_user(name).with_login(anonymous().post("/join", "name={name}&password={name}+password", :form))
}

pub fn log_in(name: Str) -> TestClient {
  as_user(name)
    .with_login(anonymous().post("/login", "name={name}&password={name}+password", :form))
}

// Scenes begin on 2027-03-01, so this closes in a week.
pub const spring = `{"name":"Spring","closes_at":"2027-03-08T09:00:00Z","regions":["North","South","East","West"],"providers":["Cable","Fiber","Phone","Radio","Sat"]}`

// Opens a season, and returns its path.
pub fn open_season(organizer: TestClient) -> Text {
  "/seasons/{organizer.post("/seasons", spring).text_at("id")}"
}

// A declaration that offers 500 GB, and asks for two copies of 100 GB of photos.
pub fn offer(region: Str, provider: Str, avoid: [Text] = []) -> Text {
  """
    \{"offered_gb":500,"upload_mbps":20,"region":"{region}","provider":"{provider}",
    "avoid":{json.encode(copy avoid)},"backups":[\{"name":"photos","size_gb":100}]}
    """
}

pub fn declare(member: TestClient, season: Str, body: Str) -> Reply {
  member.put("{season}/declaration", body)
}

pub fn wait_for_draw(member: TestClient, season: Str) {
  expect becomes_true(15m, () => member.get(season).text_at("status") == "drawn")
}

pub fn close_and_draw(organizer: TestClient, season: Str) {
  expect organizer.post("{season}/close", "").status() == 202
  wait_for_draw(organizer, season)
}

pub fn confirm(owner: TestClient, season: Str, backup: Str, host: Str) -> Reply {
  owner.post("{season}/confirm", json.object().put("backup", backup).put("host", host).finish())
}

pub fn report_gone(caller: TestClient, season: Str, owner: Str, backup: Str, host: Str) -> Reply {
  body = json.object().put("owner", owner).put("backup", backup).put("host", host).finish()
  caller.post("{season}/gone", body)
}
