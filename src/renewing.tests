// Renews declarations through the real server, on a simulated network, disk and clock.
import json
import tasks
import server/scenarios { Reply, TestClient, day, kill, power_loss, start, wait }
import server/two_worlds
import ./scenes {
  Form, backup, close_and_draw, confirm, declare, declare_json, log_in, offer, open_season,
  report_gone, room, sign_up, wait_for_draw, with_server,
}
import ./small_club { Club }

with scenarios

// Ann wants two copies of 100 GB of photos, and the others only offer room.
const anns_form = offer("North", "Cable", 300, [backup("photos", copies: 2)])

fn with_renew(form: Form, renew: Bool = true) -> Form { Form { ..form, renew } }

// A declaration's `renew` and `renewed`.
fn flags(reply: Reply) -> (Bool, Bool) {
  (reply.json_at("declaration.renew") == "true", reply.json_at("renewed") == "true")
}

fn Club.declaration(self, member: TestClient) -> Reply { member.get("{@path}/declaration") }

fn Club.draw_with_cy(self) {
  @declare(@cy, room("East", "Phone", 100))
  @draw()
}

// How many copies the photos lack, and why, as JSON.
fn Club.shortage(self) -> (Int, Text) {
  list = @list(@ann)
  (list.int_at("backups.0.copies_missing"), list.json_at("backups.0.short_because"))
}

const one_lacks_a_host: (Int, Text) = (1, `["no_host_found"]`)

fn restart() {
  kill()
  start([])
}

// The first season is drawn, and the photos are stored at Bo and Cy. Ann and Bo asked to be
// renewed. After that, members only send what a test has them send.
fn after_first_season() -> Club {
  var club = Club([
    ("ann", with_renew(anns_form)),
    ("bo", with_renew(room("South", "Fiber", 100))),
    ("cy", room("East", "Phone", 100)),
    ("di", room("West", "Sat", 0)),
  ])

  club.draw_next()
  for host in ["bo", "cy"] { club.confirm(host) }
  club.stop_declaring(["ann", "bo", "cy", "di"])
  club
}

fn with_club(scene: fn(edit Club)) {
  with_server(() => {
    var club = after_first_season()
    scene(edit club)
  })
}

test "a declaration shows whether it asks to be renewed, and that its member sent it" {
  with_club(club => {
    expect flags(club.declaration(club.ann)) == (true, false)
    expect club.declaration(club.cy).json_at("declaration.renew") == "false"
    expect club.declaration(club.cy).json_at("renewed") == "false"
    expect club.photos() == ["bo stored", "cy stored"] and club.uploads() == [(0, 0), (0, 0)]
  })
}

test "renew is true or false, and a member can't send renewed" {
  with_server(() => {
    (path, ann) = (open_season(log_in("olga")), sign_up("ann"))
    expect flags(declare(ann, path, with_renew(anns_form))) == (true, false)
    expect flags(declare(ann, path, with_renew(anns_form, false))) == (false, false)
    for bad in [`"yes"`, `"true"`, "1", "null"] {
      expect declare_json(ann, path, anns_form.with_json("renew", bad)).status() == 400
    }

    claims_renewed = with_renew(anns_form, false).with_json("renewed", "true")
    expect declare_json(ann, path, claims_renewed).status() == 400
  })
}

test "a member who asked starts the next season with their declaration, and keeps their copies" {
  with_club(club => {
    first = copy club
    club.open_next()
    for _ in 0..2 {
      renewed = club.declaration(club.ann)
      expect renewed.json_at("declaration") == json.encode(with_renew(anns_form, false))
      expect renewed.int_at("needed_gb") == 200 and flags(renewed) == (false, true)
      for other in [club.cy, club.olga] { expect club.declaration(other).status() == 404 }
      restart()
    }

    club.draw_with_cy()
    expect club.photos() == ["bo stored", "cy stored"] and club.uploads() == [(0, 0), (0, 0)]
    expect club.old_copies() == []
    for host in [club.bo, club.cy] { expect club.list(host).json_at("no_longer_hosting") == "[]" }
    expect club.ann.get("{club.path}/report").status() == 200
    expect flags(club.declaration(club.ann)) == (false, true)
    expect flags(first.declaration(club.ann)) == (true, false)
  })
}

test "a declaration renews once" {
  with_club(club => {
    club.open_next()
    club.draw_with_cy()
    club.open_next()
    for member in [club.ann, club.bo] { expect club.declaration(member).status() == 404 }

    club.draw_with_cy()
    expect club.ann.get("{club.path}/report").status() == 404
    expect club.old_copies() == ["bo keep", "cy keep"]
  })
}

test "a member may replace a renewed declaration, and ask again" {
  with_club(club => {
    club.open_next()
    expect flags(declare(club.bo, club.path, with_renew(room("South", "Fiber", 0))))
      == (true, false)
    club.declare(club.di, room("West", "Sat", 100))
    club.draw_with_cy()
    expect club.photos() == ["cy stored", "di pending"] and club.uploads() == [(0, 0), (100, 667)]
    expect club.old_copies() == ["bo keep"]

    club.open_next()
    renewed = club.declaration(club.bo)
    expect flags(renewed) == (false, true) and renewed.int_at("declaration.offered_gb") == 0
    expect club.declaration(club.ann).status() == 404
  })
}

test "a renewed declaration that's withdrawn doesn't come back" {
  with_club(club => {
    club.open_next()
    expect club.bo.delete("{club.path}/declaration").status() == 204
    expect club.declaration(club.bo).status() == 404
    expect club.olga.patch(club.path, `{"name":"Summer"}`).status() == 200
    expect club.declaration(club.bo).status() == 404
    restart()
    expect club.declaration(club.bo).status() == 404

    club.draw_with_cy()
    expect club.photos() == ["cy stored"] and club.uploads() == [(0, 0)]
    expect club.shortage() == one_lacks_a_host
    expect club.old_copies() == ["bo keep"]
    club.open_next()
    expect club.declaration(club.bo).status() == 404
  })
}

test "a renewed declaration avoids the same names" {
  with_club(club => {
    club.open_next()
    club.declare(club.ann, with_renew(Form { ..anns_form, avoid: ["di"] }))
    club.draw_with_cy()

    // Di may leave before the renewal, and come back after it.
    rejoins = each(false, true)
    if rejoins { expect club.di.delete("/me").status() == 204 }
    club.open_next()
    if rejoins { club.di = sign_up("DI") }
    renewed = club.declaration(club.ann)
    expect flags(renewed) == (false, true) and renewed.json_at("declaration.avoid") == `["di"]`
    expect club.declaration(club.bo).status() == 404

    club.declare(club.di, room("West", "Sat", 100))
    club.draw_with_cy()
    expect club.photos() == ["cy stored"] and club.uploads() == [(0, 0)]
    expect club.shortage() == one_lacks_a_host
  })
}

test "someone who takes a departed member's name doesn't get their renewal" {
  with_club(club => {
    expect club.bo.delete("/me").status() == 204
    club.bo = sign_up("bo")
    club.open_next()
    expect flags(club.declaration(club.ann)) == (false, true)
    expect club.declaration(club.bo).status() == 404
  })
}

test "renewed members are drawn in a season that closes by itself" {
  with_club(club => {
    club.open_next()
    wait(day * 7)
    wait_for_draw(club.olga, club.path)
    expect club.list(club.bo).int_at("hosting_gb") == 100
    expect club.photos() == ["bo stored"] and club.uploads() == [(0, 0)]
    expect club.shortage() == one_lacks_a_host
    expect club.old_copies() == ["cy keep"]
  })
}

test "a renewed host shares no region or provider with another, though the season respells it" {
  with_club(club => {
    club.open_next(scenes.spring.replace("South", "SOUTH ").replace("Fiber", "fiber"))
    renewed = club.declaration(club.bo)
    expect renewed.text_at("declaration.region") == "SOUTH "
    expect renewed.text_at("declaration.provider") == "fiber"

    club.declare(club.di, each(room("South", "Sat", 100), room("West", "Fiber", 100)))
    club.draw()
    expect club.photos() == ["bo stored"] and club.uploads() == [(0, 0)]
    expect club.shortage() == one_lacks_a_host
  })
}

test "a declaration isn't renewed if the season no longer lists its region or its provider" {
  with_club(club => {
    (was, now, dis_form) = each(
      ("South", "The South", room("The South", "Sat", 100)),
      ("Fiber", "Fibre", room("West", "Fibre", 100)),
    )

    club.open_next(scenes.spring.replace(was, now))
    expect club.declaration(club.bo).status() == 404
    club.declare(club.di, dis_form)
    club.draw()
    expect club.photos() == ["di pending"] and club.uploads() == [(100, 667)]
    expect club.old_copies() == ["bo keep", "cy keep"]
  })
}

fn latest_season(member: TestClient) -> Text {
  "/seasons/{member.get("/seasons").text_at("seasons.0.id")}"
}

test "what members send or withdraw as the season opens is never overridden" {
  with_club(club => {
    (opened, sent, withdrawn) = simulate(
      only: [],
      () => tasks.all(
        () => club.olga.post("/seasons", scenes.spring).status(),
        () => declare(club.ann, latest_season(club.ann), Form { ..anns_form, offered_gb: 400 })
          .status(),
        () => club.bo.delete("{latest_season(club.bo)}/declaration").status(),
      ),
    )

    expect opened == 201
    club.path = latest_season(club.olga)
    club.draw_with_cy()
    anns = club.declaration(club.ann)
    expect (sent, anns.int_at("declaration.offered_gb"), flags(anns).1) is (200, 400, false)
      | (409, 300, true)
    expect (withdrawn, club.declaration(club.bo).status()) is (204, 404) | (409, 200)
  })
}

test "a member who leaves as the season opens isn't drawn" {
  with_club(club => {
    statuses = simulate(
      only: [],
      () => tasks.all(
        () => club.olga.post("/seasons", scenes.spring).status(),
        () => club.bo.delete("/me").status(),
      ),
    )

    expect statuses == (201, 204)
    club.path = latest_season(club.olga)
    club.draw_with_cy()
    expect club.photos() == ["cy stored"] and club.uploads() == [(0, 0)]
    expect club.shortage() == one_lacks_a_host
  })
}

test "whatever fails, a season opens with all its renewals, and opening it again repeats none" {
  with_club(club => {
    club.olga = club.olga.with_header("idempotency-key", "open")
    simulate(() => { _ = club.olga.post("/seasons", scenes.spring) })
    club.open_next()
    expect club.bo.delete("{club.path}/declaration").status() == 204

    power_loss()
    start([])
    club.open_next()
    expect flags(club.declaration(club.ann)) == (false, true)
    expect club.declaration(club.bo).status() == 404
  })
}

// Sends the writes that two_worlds can't make up by itself.
fn probe(outsider: TestClient, path: Str) {
  _ = outsider.patch(path, scenes.spring)
  _ = outsider.delete("{path}/declaration")
  _ = confirm(outsider, path, "photos", "bo")
  _ = report_gone(outsider, path, "ann", "photos", "bo")
}

test "Ann's buddies and the organizer can't tell whether she sent her declaration or was renewed" {
  two_worlds.run(with_server, worlds => {
    var club = after_first_season()
    club.open_next()
    outsiders = [club.bo, club.cy, club.olga]
    _ = worlds.secretly(owner: club.ann, outsiders, () => declare(club.ann, club.path, anns_form))
    for outsider in outsiders { probe(outsider, club.path) }
    club.declare(club.bo, room("South", "Fiber", 100))
    club.draw_with_cy()
    expect club.photos() == ["bo stored", "cy stored"] and club.uploads() == [(0, 0), (0, 0)]
  })
}

// Ann avoids Olga, who will also close the season and read her own results.
test "opening a season doesn't tell the organizer who asked to be renewed" {
  two_worlds.run(with_server, worlds => {
    (olga, ann) = (log_in("olga"), sign_up("ann"))
    (path, form) = (open_season(olga), Form { ..anns_form, avoid: ["olga"] })
    _ = worlds.secretly_either(
      owner: ann,
      outsiders: [olga],
      () => declare(ann, path, with_renew(form)),
      () => declare(ann, path, form),
    )

    close_and_draw(olga, path)
    probe(olga, open_season(olga))
  })
}
