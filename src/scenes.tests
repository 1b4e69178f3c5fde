// Steps for the tests that run the real server on a simulated network, disk and clock.
import server/scenarios { Reply, TestClient, anonymous, as_user }

pub const organizer_settings: List<Text> = [
  "ORGANIZER_NAME=olga",
  "ORGANIZER_PASSWORD=olga password",
]

pub fn sign_up(name: Str) -> TestClient {
  as_user(name).with_login(anonymous().post("/join", "name={name}&password={name}+password", :form))
}

pub fn log_in(name: Str) -> TestClient {
  as_user(name)
    .with_login(anonymous().post("/login", "name={name}&password={name}+password", :form))
}

// Scenes begin on 2027-03-01, so this closes in a week.
pub const spring = `{"name":"Spring","closes_at":"2027-03-08T09:00:00Z","regions":["North","South","East","West"],"providers":["Cable","Fiber","Phone","Radio"]}`

// Opens a season, and returns its path.
pub fn open_season(organizer: TestClient) -> Text {
  "/seasons/{organizer.post("/seasons", spring).text_at("id")}"
}
