// The club that most tests of the real server use. Olga is its organizer.
import server/scenarios { Reply, TestClient }
import ./scenes {
  Form, close_and_draw, confirm, declare, lines_at, log_in, open_season, report_gone, sign_up,
}

pub data Club {
  path: Text,  // This is the latest season's.
  olga: TestClient,
  ann: TestClient,
  bo: TestClient,
  cy: TestClient,
  di: TestClient,
  // What's sent as each season opens, by the member's name. Those who aren't here send nothing.
  forms: Map<Text, Form>,
}

// No season has opened yet.
pub fn Club.new(forms: [(Text, Form)]) -> Club {
  Club {
    path: "",
    olga: log_in("olga"),
    ann: sign_up("ann"),
    bo: sign_up("bo"),
    cy: sign_up("cy"),
    di: sign_up("di"),
    forms: Map.of_pairs(forms),
  }
}

fn Club.member(self, name: Str) -> read TestClient {
  match name {
    "ann" => @ann
    "bo" => @bo
    "cy" => @cy
    "di" => @di
    else => panic("the club has no such member")
  }
}

pub fn Club.set_offer(edit self, name: Str, offered_gb: Int) {
  @forms[name].offered_gb = offered_gb
}

pub fn Club.stop_declaring(edit self, names: [Text]) {
  @forms.retain((name, _) => not names.has(name))
}

pub fn Club.open_next(edit self, terms: Str = scenes.spring) {
  @path = open_season(@olga, terms)
  for name, form in @forms { @declare(@member(name), form) }
}

pub fn Club.declare(self, member: TestClient, form: Form) {
  expect declare(member, @path, form).status() == 200
}

pub fn Club.draw(self) { close_and_draw(@olga, @path) }

pub fn Club.draw_next(edit self) {
  @open_next()
  @draw()
}

pub fn Club.list(self, member: TestClient) -> Reply { member.get("{@path}/placements") }

// The rest are about Ann's first backup, which is her photos.
pub fn Club.resize_photos(edit self, size_gb: Int) { @forms["ann"].backups[0].size_gb = size_gb }

pub fn Club.want_copies(edit self, copies: Int) { @forms["ann"].backups[0].copies = copies }

pub fn Club.confirm(self, host: Str) { expect confirm(@ann, @path, "photos", host).status() == 204 }

pub fn Club.report_gone(self, caller: TestClient, host: Str) {
  expect report_gone(caller, @path, "ann", "photos", host).status() == 204
}

// Each copy, as its host and its state.
pub fn Club.photos(self) -> List<Text> {
  lines_at(@list(@ann), "backups.0.copies", ["host", "state"])
}

// The gigabytes and minutes that Ann has left to send of each copy.
pub fn Club.uploads(self) -> List<(Int, Int)> {
  list = @list(@ann)
  List.filled_by(list.int_at("backups.0.copies.size"), at => {
    (
      list.int_at("backups.0.copies.{at}.upload_gb"),
      list.int_at("backups.0.copies.{at}.upload_minutes"),
    )
  })
}

// Ann's old copies, each as its host and its advice. The hosts who are still in the club are
// expected to be told the same.
pub fn Club.old_copies(self) -> List<Text> {
  lines = lines_at(@list(@ann), "no_longer_stored", ["member", "advice"])
  for name in ["bo", "cy", "di"] {
    host = @member(name)
    status = @list(host).status()
    if status == 401 { continue }

    // Someone who doesn't declare may have no list.
    told = if status == 404 and not @forms.has(name) { [] } else { @advice_at(host) }
    expect told.map(advice => "{name} {advice}")
      == lines.filter(line => line.starts_with("{name} "))
  }

  lines
}

pub fn Club.advice_at(self, host: TestClient) -> List<Text> {
  lines_at(@list(host), "no_longer_hosting", ["advice"])
}
