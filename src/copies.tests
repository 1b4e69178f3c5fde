// Hands copies over through the real server, on a simulated network, disk and clock.
import json
import tasks
import server/scenarios { Reply, TestClient, kill, power_loss, start }
import server/two_worlds
import ./scenes {
  Form, Wanted, backup, close_and_draw, confirm, declare, lines_at, log_in, offer, open_season,
  report_gone, room, sign_up, wait_for_draw, with_server,
}
import ./small_club { Club }

with scenarios

// Ann wants two copies of 100 GB of photos, and the others only offer room. Each season they all
// declare as before, but for what a test changes.
fn before_first_season() -> Club {
  Club([
    ("ann", offer("North", "Cable", 300, [backup("photos", copies: 2)])),
    ("bo", room("South", "Fiber", 100)),
    ("cy", room("East", "Phone", 100)),
    ("di", room("West", "Sat", 0)),
  ])
}

// The state of the photos on this host's list.
fn Club.state_at(self, host: TestClient) -> Text { @list(host).text_at("hosting.0.state") }

fn Club.report(self) -> Reply { @ann.get("{@path}/report") }

// The photos' `stored_left` and `survives_now` in this region's outage.
fn Club.left_now(self, region: Str) -> (Int, Bool) {
  report = json.parse(@report().body)
  outage = report.at("region_outages").items().first_where(each => each.at("name").text() == region)
    else panic("the report has no such outage")
  photos = outage.at("backups").item(0)
  (photos.at("stored_left").int(), photos.at("survives_now").bool())
}

// The first season is drawn, and the photos are to go to Bo and Cy.
fn with_pending_copies(scene: fn(edit Club)) {
  with_server(() => {
    var club = before_first_season()
    club.draw_next()
    scene(edit club)
  })
}

fn with_stored_copies(scene: fn(edit Club)) {
  with_pending_copies(club => {
    for host in ["bo", "cy"] { club.confirm(host) }
    scene(edit club)
  })
}

// Ann wants one copy, and it's stored at Bo's.
fn with_only_copy(scene: fn(edit Club)) {
  with_server(() => {
    var club = before_first_season()
    club.want_copies(1)
    club.set_offer("ann", 100)
    club.set_offer("cy", 0)
    club.draw_next()
    club.confirm("bo")
    scene(edit club)
  })
}

test "a copy is pending until its owner confirms it" {
  with_pending_copies(club => {
    expect club.photos() == ["bo pending", "cy pending"] and club.state_at(club.bo) == "pending"
    expect club.uploads() == [(100, 667), (100, 667)]
    list = club.list(club.ann)
    expect list.int_at("backups.0.copies_stored") == 0
      and list.int_at("backups.0.copies_missing") == 0

    club.confirm("bo")
    expect confirm(club.ann, club.path, "PHOTOS", "BO").status() == 204
    expect club.photos() == ["bo stored", "cy pending"]
    expect club.uploads() == [(0, 0), (100, 667)]
    expect club.state_at(club.bo) == "stored" and club.state_at(club.cy) == "pending"
    expect club.list(club.ann).int_at("backups.0.copies_stored") == 1

    club.confirm("cy")
    before = [club.ann, club.bo, club.cy].map(member => club.list(member).body)
    power_loss()
    start([])
    expect [club.ann, club.bo, club.cy].map(member => club.list(member).body) == before
  })
}

test "the report counts only stored copies as surviving now" {
  with_pending_copies(club => {
    report = club.report()
    expect report.json_at("unfinished_backups") == club.list(club.ann).json_at("backups")
    expect report.json_at("short_backups") == "[]"
    expect report.json_at("region_outages.1")
      == `{"name":"North","home_is_down":true,"backups":[{"name":"photos","copies_left":2,"survives":true,"stored_left":0,"survives_now":false}]}`

    club.confirm("bo")
    expect club.left_now("North") == (1, true) and club.left_now("South") == (0, true)
    expect club.report().int_at("unfinished_backups.size") == 1
    club.confirm("cy")
    expect club.report().json_at("unfinished_backups") == "[]"
  })
}

test "a copy keeps its state at the same host, however its name is now written" {
  with_pending_copies(club => {
    club.confirm("bo")
    club.open_next()
    club.declare(club.ann, offer("North", "Cable", 300, [backup("Photos")]))
    club.draw()
    expect club.photos() == ["bo stored", "cy pending"] and club.state_at(club.bo) == "stored"
  })
}

test "what's left to send is the growth since each copy was last confirmed" {
  with_stored_copies(club => {
    club.resize_photos(110)
    club.set_offer("bo", 150)
    club.set_offer("cy", 150)
    club.draw_next()
    expect club.photos() == ["bo stored", "cy stored"] and club.uploads() == [(10, 67), (10, 67)]
    club.confirm("bo")
    expect club.uploads() == [(0, 0), (10, 67)]

    club.resize_photos(120)
    club.draw_next()
    expect club.uploads() == [(10, 67), (20, 134)]
  })
}

test "a backup that shrinks and grows again has the difference to send" {
  with_only_copy(club => {
    for (photos_gb, upload) in [(10, (0, 0)), (100, (90, 600)), (50, (40, 267))] {
      club.resize_photos(photos_gb)
      club.draw_next()
      expect club.photos() == ["bo stored"] and club.uploads() == [upload]
    }

    club.confirm("bo")
    expect club.uploads() == [(0, 0)]
  })
}

test "only its owner confirms a copy, and only one that's drawn" {
  with_pending_copies(club => {
    missing = confirm(club.ann, club.path, "films", "bo")
    expect missing.status() == 404
    for (caller, host) in [
      (club.bo, "bo"),
      (club.bo, "ann"),
      (club.olga, "bo"),
      (club.ann, "di"),
      (club.ann, "nobody"),
    ] {
      reply = confirm(caller, club.path, "photos", host)
      expect reply.status() == 404 and reply.body == missing.body
    }

    expect club.ann.post("{club.path}/confirm", `{"backup":"photos"}`).status() == 400
    expect confirm(club.ann, "/seasons/other", "photos", "bo").status() == 404
    expect club.photos() == ["bo pending", "cy pending"]
  })
}

test "a copy that its owner or host reports gone is pending again, and stays so" {
  with_stored_copies(club => {
    caller = each(club.ann, club.bo)
    club.report_gone(caller, "bo")
    expect report_gone(caller, club.path, "ANN", "Photos", "BO").status() == 204
    expect club.photos() == ["bo pending", "cy stored"] and club.state_at(club.bo) == "pending"

    club.draw_next()
    expect club.photos() == ["bo pending", "cy stored"]
  })
}

test "nobody else can report a copy gone, or tell that it exists" {
  with_stored_copies(club => {
    missing = report_gone(club.ann, club.path, "ann", "films", "bo")
    expect missing.status() == 404
    for caller in [club.di, club.olga, club.cy] {
      reply = report_gone(caller, club.path, "ann", "photos", "bo")
      expect reply.status() == 404 and reply.body == missing.body
    }

    for (owner, host) in [("bo", "ann"), ("ann", "ann"), ("ann", "di"), ("nobody", "ann")] {
      expect report_gone(club.ann, club.path, owner, "photos", host).body == missing.body
    }

    expect club.photos() == ["bo stored", "cy stored"]
  })
}

test "a copy can't be reported gone once its other side has left, even if the name is taken again" {
  with_stored_copies(club => {
    (leaver, name, other) = each((club.ann, "ann", club.bo), (club.bo, "bo", club.ann))
    expect leaver.delete("/me").status() == 204
    expect report_gone(other, club.path, "ann", "photos", "bo").status() == 404
    for caller in [sign_up(name), other] {
      expect report_gone(caller, club.path, "ann", "photos", "bo").status() == 404
    }
  })
}

fn is_conflict(reply: Reply, code: Str) -> Bool {
  reply.status() == 409 and reply.text_at("error") == code
}

test "copies are confirmed and reported gone in the latest drawn season, until the next is drawn" {
  with_pending_copies(club => {
    first = copy club
    club.open_next()
    first.confirm("bo")
    expect is_conflict(confirm(club.ann, club.path, "photos", "cy"), "not_drawn")
    expect is_conflict(report_gone(club.bo, club.path, "ann", "photos", "bo"), "not_drawn")

    club.draw()
    expect is_conflict(confirm(club.ann, first.path, "photos", "cy"), "season_over")
    expect is_conflict(report_gone(club.bo, first.path, "ann", "photos", "bo"), "season_over")
    club.confirm("cy")
    expect club.photos() == ["bo stored", "cy stored"]
    expect first.photos() == ["bo stored", "cy pending"]
  })
}

test "a departed host's copy isn't stored, nor is a namesake's" {
  with_stored_copies(club => {
    expect club.cy.delete("/me").status() == 204
    list = club.list(club.ann)
    expect list.int_at("backups.0.copies_stored") == 1
      and list.int_at("backups.0.copies_missing") == 1
    expect list.json_at("backups.0.short_because") == `["host_left"]`
    expect club.report().json_at("unfinished_backups") == "[]"
    expect confirm(club.ann, club.path, "photos", "cy").status() == 404

    club.cy = sign_up("cy")
    expect confirm(club.ann, club.path, "photos", "cy").status() == 404
    club.draw_next()
    expect club.photos() == ["bo stored", "cy pending"] and club.uploads() == [(0, 0), (100, 667)]
  })
}

test "a confirmation or a report that races with the next draw counts just if it got 204" {
  with_pending_copies(club => {
    club.confirm("cy")
    first = copy club
    club.open_next()
    (closed, confirmed, reported) = simulate(
      only: [],
      () => tasks.all(
        () => club.olga.post("{club.path}/close", "").status(),
        () => confirm(club.ann, first.path, "photos", "bo").status(),
        () => report_gone(club.cy, first.path, "ann", "photos", "cy").status(),
      ),
    )

    expect closed == 202
    wait_for_draw(club.ann, club.path)
    expect (confirmed, club.state_at(club.bo)[..]) is (204, "stored") | (409, "pending")
    expect (reported, club.state_at(club.cy)[..]) is (204, "pending") | (409, "stored")
    expect first.photos() == club.photos()
  })
}

// In the second season, Bo's copy moves to Di.
fn with_moved_copy(scene: fn(edit Club)) {
  with_stored_copies(club => {
    club.set_offer("bo", 0)
    club.set_offer("di", 100)
    club.draw_next()
    scene(edit club)
  })
}

test "an old copy is kept until the new one is stored, and may then go for good" {
  with_moved_copy(club => {
    expect club.photos() == ["cy stored", "di pending"] and club.old_copies() == ["bo keep"]
    expect club.list(club.bo).int_at("hosting_gb") == 0
    expect confirm(club.ann, club.path, "photos", "bo").status() == 404

    club.confirm("di")
    expect club.old_copies() == ["bo delete"]
    club.report_gone(club.di, "di")
    expect club.photos() == ["cy stored", "di pending"] and club.uploads()[1] == (100, 667)
    expect club.old_copies() == ["bo delete"]
  })
}

test "a backup that outgrows its hosts keeps its old copies, but for one that's reported gone" {
  with_stored_copies(club => {
    club.resize_photos(101)
    club.draw_next()
    list = club.list(club.ann)
    expect list.int_at("backups.0.copies_missing") == 2
    expect list.json_at("backups.0.short_because") == `["no_host_found"]`
    expect club.old_copies() == ["bo keep", "cy keep"] and club.left_now("North") == (0, false)

    expect report_gone(club.cy, club.path, "ann", "photos", "bo").status() == 404
    for _ in 0..2 { club.report_gone(each(club.bo, club.ann), "bo") }
    expect club.old_copies() == ["bo delete", "cy keep"]

    // The next draw lists each again, unless it goes back to that host.
    club.set_offer("bo", 101)
    club.draw_next()
    expect club.photos() == ["bo pending"] and club.uploads() == [(101, 674)]
    expect club.old_copies() == ["cy keep"]
    club.report_gone(club.cy, "cy")

    club.draw_next()
    expect club.old_copies() == ["cy delete"]
    club.report_gone(club.cy, "cy")

    club.draw_next()
    expect club.old_copies() == []
    expect report_gone(club.cy, club.path, "ann", "photos", "cy").status() == 404
  })
}

// In the second season, Ann's only copy moves from Bo to Cy, where it's pending.
fn with_only_copy_moved(scene: fn(edit Club)) {
  with_only_copy(club => {
    club.set_offer("bo", 0)
    club.set_offer("cy", 100)
    club.draw_next()
    expect club.photos() == ["cy pending"] and club.old_copies() == ["bo keep"]
    scene(edit club)
  })
}

fn Club.draw_next_without_ann(edit self) {
  @open_next()
  expect @ann.delete("{@path}/declaration").status() == 204
  @draw()
}

test "the last stored copy is kept through later draws, until another is whole" {
  with_only_copy_moved(club => {
    club.draw_next()
    third = copy club
    club.draw_next()
    kill()
    start([])
    expect third.old_copies() == ["bo keep"] and club.old_copies() == ["bo keep"]
    expect club.list(club.bo).int_at("hosting_gb") == 0

    club.confirm("cy")
    expect third.old_copies() == ["bo keep"] and club.old_copies() == ["bo delete"]
    club.draw_next()
    expect club.old_copies() == ["bo delete"]
    club.draw_next()
    expect club.old_copies() == []
  })
}

test "the last stored copy goes once its backup has missed two seasons" {
  with_only_copy_moved(club => {
    club.draw_next_without_ann()
    expect club.old_copies() == ["bo keep", "cy keep"]
    club.draw_next_without_ann()
    expect club.old_copies() == ["bo delete", "cy delete"]
    club.draw_next()
    expect club.old_copies() == []
  })
}

test "the last stored copy outlasts one missed season, and may be reported gone" {
  with_only_copy_moved(club => {
    club.draw_next_without_ann()
    club.draw_next()
    expect club.photos() == ["cy pending"] and club.old_copies() == ["bo keep"]
    club.report_gone(each(club.bo, club.ann), "bo")
    expect club.old_copies() == ["bo delete"]
  })
}

test "a copy that's kept through later draws goes when either side avoids the other" {
  with_only_copy_moved(club => {
    club.draw_next()
    club.open_next()
    (member, body) = each(
      (club.ann, offer("North", "Cable", avoid: ["bo"])),
      (club.bo, offer("South", "Fiber", offered_gb: 0, avoid: ["ann"])),
    )
    club.declare(member, body)
    club.draw()
    expect club.old_copies() == ["bo delete"]
    club.draw_next()
    expect club.old_copies() == []
  })
}

test "a copy that's kept through later draws goes when its owner leaves, from that season on" {
  with_only_copy_moved(club => {
    club.draw_next()
    third = copy club
    club.draw_next()
    expect club.ann.delete("/me").status() == 204
    club.stop_declaring(["ann", "cy", "di"])
    for season in 4..=6 {
      expect club.advice_at(club.bo) == if season < 6 { ["delete"] } else { [] }
      club.draw_next()
    }

    expect third.advice_at(club.bo) == ["keep"]
  })
}

test "a copy that's drawn back to its host loses its keep, unless it's confirmed again" {
  with_only_copy_moved(club => {
    club.draw_next()
    club.set_offer("bo", 100)
    club.set_offer("cy", 0)
    club.draw_next()
    expect club.photos() == ["bo pending"] and club.uploads() == [(100, 667)]
    expect club.old_copies() == ["cy keep"]

    club.set_offer("bo", 0)
    club.draw_next()
    expect club.old_copies() == ["bo keep", "cy delete"]
    club.draw_next()
    expect club.old_copies() == ["bo delete"]
    club.draw_next()
    expect club.old_copies() == []
  })
}

test "a copy that's kept through later draws goes when its host leaves, from that season on" {
  with_only_copy_moved(club => {
    club.draw_next()
    third = copy club
    club.draw_next()
    expect club.bo.delete("/me").status() == 204
    expect club.old_copies() == ["bo delete"] and third.old_copies() == ["bo keep"]
    expect report_gone(club.ann, club.path, "ann", "photos", "bo").status() == 404

    club.stop_declaring(["bo"])
    for season in 5..=6 {
      club.draw_next()
      expect club.old_copies() == if season == 5 { ["bo delete"] } else { [] }
    }
  })
}

fn Club.draw_next_with(edit self, anns_backups: [Wanted]) {
  @forms["ann"].backups = anns_backups
  @draw_next()
}

// Both lists have these old copies, each as its backup, its size and its advice.
fn Club.expect_old_at_bo(self, lines: [Text]) {
  fields = ["backup", "size_gb", "advice"]
  expect lines_at(@list(@ann), "no_longer_stored", fields) == lines
  expect lines_at(@list(@bo), "no_longer_hosting", fields) == lines
}

test "an old copy is listed as it was, though its backup's name is respelled and its size changes" {
  with_only_copy_moved(club => {
    for _ in 3..=5 { club.draw_next_with([backup("PHOTOS", 80, copies: 1)]) }

    expect club.photos() == ["cy pending"] and club.uploads() == [(80, 534)]
    club.expect_old_at_bo(["photos 100 keep"])
    club.confirm("cy")
    club.expect_old_at_bo(["photos 100 delete"])
  })
}

test "a renamed backup's old copies are kept for a season, though its new one is whole" {
  with_only_copy_moved(club => {
    pictures = [backup("pictures", copies: 1)]
    club.draw_next_with(pictures)
    expect confirm(club.ann, club.path, "pictures", "cy").status() == 204
    expect club.old_copies() == ["bo keep", "cy keep"]
    club.draw_next_with(pictures)
    expect club.old_copies() == ["bo delete", "cy delete"]
    club.draw_next_with(pictures)
    expect club.old_copies() == []
  })
}

test "a renewed declaration keeps the last stored copy as long as one that was sent" {
  with_only_copy_moved(club => {
    club.forms["ann"].renew = true
    club.draw_next()
    club.stop_declaring(["ann"])
    club.draw_next()
    expect club.photos() == ["cy pending"] and club.old_copies() == ["bo keep"]
    club.draw_next()
    expect club.old_copies() == ["bo keep", "cy keep"]
    club.draw_next()
    expect club.old_copies() == ["bo delete", "cy delete"]
  })
}

fn small_backups(names: [Str]) -> List<Wanted> { names.map(name => backup(name, 10, copies: 1)) }

test "old copies of different ages are listed in one order, each with its own advice" {
  with_server(() => {
    var club = before_first_season()
    club.set_offer("ann", 100)
    club.set_offer("cy", 0)
    all_four = small_backups(["photos", "notes", "mail", "films"])
    club.draw_next_with(all_four)
    for name in ["photos", "notes", "mail"] {
      expect confirm(club.ann, club.path, name, "bo").status() == 204
    }

    club.draw_next_with(small_backups(["notes", "mail"]))
    club.expect_old_at_bo(["films 10 keep", "photos 10 keep"])

    club.set_offer("bo", 0)
    club.draw_next_with(all_four)
    expect report_gone(club.bo, club.path, "ann", "notes", "bo").status() == 204
    club.expect_old_at_bo(["films 10 delete", "mail 10 keep", "notes 10 delete", "photos 10 keep"])
    club.draw_next_with(all_four)
    club.expect_old_at_bo(["mail 10 keep", "notes 10 delete", "photos 10 keep"])
  })
}

test "a confirmation that races with a later draw releases the last copy just if it got 204" {
  with_only_copy_moved(club => {
    club.draw_next()
    third = copy club
    club.open_next()
    (closed, confirmed) = simulate(
      only: [],
      () => tasks.all(
        () => club.olga.post("{club.path}/close", "").status(),
        () => confirm(club.ann, third.path, "photos", "cy").status(),
      ),
    )

    expect closed == 202 and confirmed is 204 | 409
    wait_for_draw(club.ann, club.path)
    expect club.old_copies() == [if confirmed == 204 { "bo delete" } else { "bo keep" }]
    club.draw_next()
    expect club.old_copies() == if confirmed == 204 { [] } else { ["bo keep"] }
  })
}

test "a copy that was whole last season doesn't release an old one once it's outgrown" {
  with_moved_copy(club => {
    club.want_copies(1)
    club.resize_photos(101)
    club.set_offer("cy", 101)
    club.open_next()
    expect club.di.delete("/me").status() == 204
    club.draw()
    expect club.photos() == ["cy stored"] and club.old_copies() == ["bo keep", "di delete"]
  })
}

test "after the next draw one whole copy releases an old one, and a pending one isn't kept" {
  with_pending_copies(club => {
    was_stored = each(true, false)
    if was_stored {
      for host in ["bo", "cy"] { club.confirm(host) }
    }

    club.resize_photos(101)
    club.draw_next()
    expect club.old_copies() == ["bo keep", "cy keep"]

    club.set_offer("bo", 101)
    club.draw_next()
    expect club.photos() == ["bo pending"]
    expect club.old_copies() == [if was_stored { "cy keep" } else { "cy delete" }]
    club.confirm("bo")
    expect club.list(club.ann).int_at("backups.0.copies_missing") == 1
    expect club.old_copies() == ["cy delete"]
  })
}

test "a departed owner's copy is old at once, and the next draw lists it for the last time" {
  with_stored_copies(club => {
    expect club.ann.delete("/me").status() == 204
    club.stop_declaring(["ann", "cy", "di"])
    for season in 1..=3 {
      expect club.advice_at(club.bo) == if season < 3 { ["delete"] } else { [] }
      club.draw_next()
    }
  })
}

test "an owner who sits out keeps their old copies, unless the host avoids them or they leave" {
  with_stored_copies(club => {
    club.open_next()
    expect club.ann.delete("{club.path}/declaration").status() == 204
    club.declare(club.cy, offer("East", "Phone", offered_gb: 0, avoid: ["ann"]))
    club.draw()
    expect club.old_copies() == ["bo keep", "cy delete"]

    expect club.ann.delete("/me").status() == 204
    expect club.advice_at(club.bo) == ["delete"]
  })
}

test "an old copy may go if its owner avoids the host, but not if the backup is dropped" {
  with_pending_copies(club => {
    club.open_next()
    club.declare(club.ann, offer("North", "Cable", backups: [backup("films")], avoid: ["bo"]))
    club.draw()
    expect confirm(club.ann, club.path, "films", "cy").status() == 204
    expect club.old_copies() == ["bo delete", "cy keep"]
  })
}

test "a copy that's no longer wanted may go at once, if the rest are stored" {
  with_stored_copies(club => {
    is_lost = each(false, true)
    if is_lost { club.report_gone(club.cy, "cy") }
    club.want_copies(1)
    club.set_offer("bo", 0)
    club.draw_next()
    if is_lost {
      expect club.photos() == ["cy pending"] and club.uploads() == [(100, 667)]
      expect club.old_copies() == ["bo keep"]
      club.confirm("cy")
    }

    expect club.photos() == ["cy stored"] and club.old_copies() == ["bo delete"]
  })
}

test "a copy that its backup has outgrown doesn't release a whole one" {
  with_server(() => {
    var club = before_first_season()
    club.resize_photos(10)
    club.set_offer("ann", 200)
    club.draw_next()
    for host in ["bo", "cy"] { club.confirm(host) }
    club.resize_photos(100)
    club.draw_next()
    club.confirm("cy")

    club.want_copies(1)
    club.set_offer("cy", 0)
    club.draw_next()
    expect club.photos() == ["bo stored"] and club.uploads() == [(90, 600)]
    expect club.list(club.ann).int_at("backups.0.copies_stored") == 1
    expect club.old_copies() == ["cy keep"]
    club.confirm("bo")
    expect club.old_copies() == ["cy delete"]
  })
}

test "a departed host's copy counts toward an old one's going only if that came first" {
  with_moved_copy(club => {
    leaves_first = each(true, false)
    if not leaves_first { club.confirm("di") }
    expect club.cy.delete("/me").status() == 204
    club.confirm("di")
    expect club.old_copies() == [if leaves_first { "bo keep" } else { "bo delete" }]
  })
}

test "an earlier season keeps the advice that it last had, whoever leaves afterward" {
  with_stored_copies(club => {
    club.resize_photos(101)
    club.draw_next()
    is_released = each(false, true)
    if is_released { club.report_gone(club.bo, "bo") }
    expect club.cy.delete("/me").status() == 204
    advice = club.advice_at(club.bo)
    expect club.old_copies() == [if is_released { "bo delete" } else { "bo keep" }, "cy delete"]
    lines = club.list(club.ann).json_at("no_longer_stored")

    close_and_draw(club.olga, open_season(club.olga))
    bo_leaves = each(false, true)
    expect (if bo_leaves { club.bo } else { club.ann }).delete("/me").status() == 204
    close_and_draw(club.olga, open_season(club.olga))
    if bo_leaves {
      expect club.list(club.ann).json_at("no_longer_stored") == lines
    } else {
      expect club.advice_at(club.bo) == advice
    }
  })
}

test "an owner and both hosts can speak of one backup at once, and nothing is lost" {
  with_moved_copy(club => {
    statuses = simulate(
      only: [],
      () => tasks.all(
        () => confirm(club.ann, club.path, "photos", "di").status(),
        () => report_gone(club.cy, club.path, "ann", "photos", "cy").status(),
        () => report_gone(club.bo, club.path, "ann", "photos", "bo").status(),
      ),
    )

    expect statuses == (204, 204, 204)
    expect club.photos() == ["cy pending", "di stored"] and club.old_copies() == ["bo delete"]
  })
}

test "a host's name may be in any case, in any alphabet, or look like an email address" {
  with_pending_copies(club => {
    (name, typed) = each(("émile", "ÉMILE"), ("ed@example.com", "Ed@Example.com"))
    club.di = sign_up(name)
    club.set_offer("bo", 0)
    club.set_offer("di", 100)
    club.draw_next()
    club.confirm(typed)
    expect club.state_at(club.di) == "stored"
    club.report_gone(club.di, typed)
    expect club.state_at(club.di) == "pending"
  })
}

const one_copy: List<Wanted> = [backup("photos", copies: 1)]

// The photos that the member no longer stores, and no longer hosts, as a name and its advice.
fn old_lines(member: TestClient, path: Str) -> List<Text> {
  list = member.get("{path}/placements")
  ["no_longer_stored", "no_longer_hosting"].flat_map(side => lines_at(list, side, [
    "member", "advice",
  ]))
}

test "an old copy stays listed when a member with a like name takes its buddy's place" {
  with_server(() => {
    name = each("Weiß", "Weil")
    (olga, ann, first, weiss) = (log_in("olga"), sign_up("ann"), sign_up(name), sign_up("Weiss"))
    var path = open_season(olga)
    expect declare(ann, path, offer("North", "Cable", 100, one_copy)).status() == 200
    expect declare(first, path, offer("South", "Fiber", 100, one_copy)).status() == 200
    close_and_draw(olga, path)
    expect confirm(ann, path, "photos", name).status() == 204
    expect confirm(first, path, "photos", "ann").status() == 204

    path = open_season(olga)
    expect declare(ann, path, offer("North", "Cable", 100, one_copy)).status() == 200
    expect declare(weiss, path, offer("East", "Phone", 100, one_copy)).status() == 200
    close_and_draw(olga, path)
    expect weiss.get("{path}/placements").text_at("backups.0.copies.0.state") == "pending"
    expect weiss.get("{path}/placements").text_at("hosting.0.state") == "pending"
    expect old_lines(ann, path) == ["{name} keep", "{name} keep"]
    expect old_lines(first, path) == ["ann keep", "ann keep"]

    expect confirm(ann, path, "photos", "Weiss").status() == 204
    expect old_lines(ann, path) == ["{name} delete", "{name} keep"]
    expect old_lines(first, path) == ["ann keep", "ann delete"]

    before = weiss.get("{path}/placements").body
    expect report_gone(ann, path, name, "photos", "ann").status() == 204
    expect old_lines(ann, path) == ["{name} delete", "{name} delete"]
    expect old_lines(first, path) == ["ann delete", "ann delete"]
    expect weiss.get("{path}/placements").body == before
  })
}

test "nobody but Ann and Bo can tell the state of her copy at his house, or its advice" {
  set_time_limit(120s)
  is_old = each(false, true)
  two_worlds.run(with_server, worlds => {
    var club = before_first_season()
    club.draw_next()
    if is_old {
      club.set_offer("bo", 0)
      club.set_offer("di", 100)
      club.draw_next()
    }

    outsiders = [club.cy, club.di, club.olga]
    _ = worlds.secretly(owner: club.ann, outsiders, () => if is_old {
      report_gone(club.ann, club.path, "ann", "photos", "bo")
    } else {
      confirm(club.ann, club.path, "photos", "bo")
    })

    for outsider in outsiders {
      _ = outsider.delete("{club.path}/declaration")
      _ = confirm(outsider, club.path, "photos", "bo")
      _ = report_gone(outsider, club.path, "ann", "photos", "bo")
    }
  })
}
