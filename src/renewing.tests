// Renews declarations through the real server, on a simulated network, disk and clock.
import server/scenarios { Reply, TestClient }
import ./main
import ./scenes { close_and_draw, confirm, declare, log_in, open_season, sign_up }

with scenarios

// `path` is the latest season's.
data Club {
  path: Text,
  olga: TestClient,
  ann: TestClient,
  bo: TestClient,
  cy: TestClient,
  di: TestClient,
}

// Ann wants two copies of 100 GB of photos, and the others only offer room.
const anns_form = `{"offered_gb":300,"upload_mbps":20,"region":"North","provider":"Cable","avoid":[],"backups":[{"name":"photos","size_gb":100,"copies":2}]}`

fn room(region: Str, provider: Str, offered_gb: Int) -> Text {
  """
    \{"offered_gb":{offered_gb},"upload_mbps":20,"region":"{region}","provider":"{provider}",
    "backups":[]}
    """
}

fn with_renew(form: Str, value: Str = "true") -> Text {
  "{form.trim_suffix("}")},\"renew\":{value}}"
}

// A declaration's `renew` and `renewed`.
fn flags(reply: Reply) -> (Bool, Bool) {
  (reply.json_at("declaration.renew") == "true", reply.json_at("renewed") == "true")
}

fn Club.declare(self, member: TestClient, form: Str) {
  expect declare(member, @path, form).status() == 200
}

fn Club.declaration(self, member: TestClient) -> Reply { member.get("{@path}/declaration") }

fn Club.list(self, member: TestClient) -> Reply { member.get("{@path}/placements") }

// Each of the photos' copies, as its host, its state and the gigabytes left to send.
fn Club.photos(self) -> List<Text> {
  list = @list(@ann)
  List.filled_by(list.int_at("backups.0.copies.size"), at => {
    held = "backups.0.copies.{at}"
    "{list.text_at("{held}.host")} {list.text_at("{held}.state")} {list.int_at("{held}.upload_gb")}"
  })
}

// The first season is drawn, and the photos are stored at Bo and Cy. Ann and Bo asked to be
// renewed.
fn Club.new() -> Club {
  olga = log_in("olga")
  club = Club {
    path: open_season(olga),
    olga,
    ann: sign_up("ann"),
    bo: sign_up("bo"),
    cy: sign_up("cy"),
    di: sign_up("di"),
  }

  club.declare(club.ann, with_renew(anns_form))
  club.declare(club.bo, with_renew(room("South", "Fiber", 100)))
  club.declare(club.cy, room("East", "Phone", 100))
  club.declare(club.di, room("West", "Sat", 0))
  close_and_draw(olga, club.path)
  for host in ["bo", "cy"] {
    expect confirm(club.ann, club.path, "photos", host).status() == 204
  }

  club
}

fn with_server(scene: fn()) {
  scenarios.run(main.main, settings: scenes.organizer_settings, scene)
}

fn with_club(scene: fn(edit Club)) {
  with_server(() => {
    var club = Club()
    scene(edit club)
  })
}

test "a declaration shows whether it asks to be renewed, and that its member sent it" {
  with_club(club => {
    expect flags(club.declaration(club.ann)) == (true, false)
    expect club.declaration(club.cy).json_at("declaration.renew") == "false"
    expect club.declaration(club.cy).json_at("renewed") == "false"
    expect club.photos() == ["bo stored 0", "cy stored 0"]
  })
}

test "renew is true or false, and a member can't send renewed" {
  with_server(() => {
    (path, ann) = (open_season(log_in("olga")), sign_up("ann"))
    expect flags(declare(ann, path, with_renew(anns_form))) == (true, false)
    expect flags(declare(ann, path, with_renew(anns_form, "false"))) == (false, false)
    for bad in [`"yes"`, `"true"`, "1", "null", `false,"renewed":true`] {
      expect declare(ann, path, with_renew(anns_form, bad)).status() == 400
    }
  })
}
