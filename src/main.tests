// These tests run the real server on a simulated network, disk and clock.
import json
import tasks
import server/access_test { Customer }
import server/request_search
import server/scenarios { TestClient, anonymous, day, kill, power_loss, start, wait }
import server/two_worlds
import ./club_model
import ./scenes {
  Form, backup, close_and_draw, confirm, declare, declare_json, lines_at, log_in, offer,
  open_season, report_gone, room, sign_up, spring, wait_for_draw, with_server,
}
import ./small_club { Club }

test "only the organizer opens a season, and only one at a time" with scenarios {
  with_server(() => {
    (olga, ann) = (log_in("olga"), sign_up("ann"))
    expect anonymous().post("/seasons", spring).status() == 401
    expect ann.post("/seasons", spring).status() == 403

    statuses =
      simulate(only: [], () => tasks.map_index(2, _ => olga.post("/seasons", spring).status()))
    expect statuses.sorted() == [201, 409]
  })
}

test "a season needs a closing time to come, and choices that differ" with scenarios {
  with_server(() => {
    olga = log_in("olga")
    expect olga.post("/seasons", spring.replace("2027", "2026")).status() == 400
    expect olga.post("/seasons", spring.replace("South", "NORTH")).status() == 400
    expect olga.post("/seasons", spring.replace("2027", "9999")).status() == 201
  })
}

test "the organizer can postpone a season and add choices, but not remove any" with scenarios {
  with_server(() => {
    (olga, ann) = (log_in("olga"), sign_up("ann"))
    path = open_season(olga)
    later = `{"closes_at":"2027-04-01T00:00:00Z","regions":["North","South","East","West","Isles"]}`
    expect ann.patch(path, later).status() == 403
    expect olga.patch(path, later).status() == 200
    expect olga.patch(path, `{"providers":["Cable"]}`).status() == 409
    expect olga.patch(path, `{"regions":["North"]}`).status() == 409

    kill()
    start([])
    expect ann.get(path).text_at("regions.4") == "Isles"
    expect ann.get("/seasons").text_at("seasons.0.closes_at").starts_with("2027-04-01")
    expect ann.get("/seasons/other").status() == 404
  })
}

test "seasons are listed fifty to a page, with the newest first" with scenarios {
  with_server(() => {
    olga = log_in("olga")
    for number in 1..=51 {
      close_and_draw(olga, open_season(olga, spring.replace("Spring", "{number}")))
    }

    first = olga.get("/seasons")
    expect lines_at(first, "seasons", ["name"]) == List.filled_by(50, at => "{51 - at}")
    last = olga.get("/seasons?from={first.text_at("next")}")
    expect last.int_at("seasons.size") == 1 and last.text_at("seasons.0.name") == "1"
    expect last.json_at("next") == "null"
  })
}

test "a declaration is saved, replaced and withdrawn by its owner alone" with scenarios {
  with_server(() => {
    (olga, ann, bo) = (log_in("olga"), sign_up("ann"), sign_up("bo"))
    path = open_season(olga)
    expect declare(ann, path, offer("South", "Fiber")).int_at("needed_gb") == 200
    two_backups = offer("South", "Fiber", backups: [backup("photos", copies: 3), backup("mail", 7)])
    expect declare(ann, path, two_backups).int_at("needed_gb") == 314
    expect declare(ann, path, offer(" north", "CABLE", avoid: ["BO"])).status() == 200
    for other in [olga, bo] {
      expect other.get("{path}/declaration").status() == 404
      expect other.delete("{path}/declaration").status() == 404
    }

    kill()
    start([])
    saved = ann.get("{path}/declaration")
    expect saved.text_at("declaration.region") == "North"
    expect saved.text_at("declaration.provider") == "Cable"
    expect saved.json_at("declaration.avoid") == `["bo"]`
    expect declare_json(ann, path, saved.json_at("declaration")).body == saved.body

    expect ann.delete("{path}/declaration").status() == 204
    expect ann.get("{path}/declaration").status() == 404
  })
}

test "a declaration that makes no sense is refused" with scenarios {
  with_server(() => {
    (path, ann) = (open_season(log_in("olga")), sign_up("ann"))
    good = offer("North", "Cable")
    for bad in [
      offer("Nroth", "Cable"),
      offer("North", "Pigeon"),
      offer("North", "Cable", avoid: ["nobody"]),
      Form { ..good, offered_gb: -1 },
      Form { ..good, offered_gb: 10_000_001 },
      Form { ..good, upload_mbps: 0 },
      Form { ..good, backups: [backup("photos", size_gb: 0)] },
      Form { ..good, backups: [backup("photos", copies: 0)] },
      Form { ..good, backups: [backup("photos", copies: 6)] },
      Form { ..good, backups: [backup("photos"), backup("Photos", 1)] },
    ] {
      expect declare(ann, path, bad).status() == 400
    }

    expect declare_json(ann, path, good.with_json("offered_gb", "499.5")).status() == 400
    expect declare(ann, "/seasons/other", good).status() == 404
  })
}

test "a declaration may leave out whom it avoids, its numbers of copies and renew" with scenarios {
  with_server(() => {
    (path, ann) = (open_season(log_in("olga")), sign_up("ann"))
    body = `{"offered_gb":500,"upload_mbps":20,"region":"North","provider":"Cable","backups":[{"name":"photos","size_gb":100}]}`
    expect declare_json(ann, path, body).json_at("declaration")
      == json.encode(offer("North", "Cable", backups: [backup("photos", copies: 2)], renew: false))
  })
}

fn with_disks(count: Size) -> Form {
  offer("North", "Cable", backups: List.filled_by(count, at => backup("disk {at}", 1, copies: 1)))
}

test "a declaration has up to twenty backups" with scenarios {
  with_server(() => {
    (path, ann) = (open_season(log_in("olga")), sign_up("ann"))
    expect declare(ann, path, with_disks(20)).int_at("needed_gb") == 20
    refusal = declare(ann, path, with_disks(21))
    expect refusal.status() == 400 and refusal.text_at("field") == "backups"
    expect ann.get("{path}/declaration").int_at("declaration.backups.size") == 20
  })
}

test "a member whose name looks like an email address can be avoided" with scenarios {
  with_server(() => {
    (path, ann, _) = (open_season(log_in("olga")), sign_up("ann"), sign_up("bo@example.com"))
    expect declare(ann, path, offer("North", "Cable", avoid: ["bo@example.com"])).status() == 200
  })
}

test "nothing changes after the closing time" with scenarios {
  with_server(() => {
    (olga, ann) = (log_in("olga"), sign_up("ann"))
    path = open_season(olga)
    expect declare(ann, path, offer("North", "Cable")).status() == 200
    wait(day * 7)
    expect declare(ann, path, offer("South", "Cable")).status() == 409
    expect ann.delete("{path}/declaration").status() == 409
    expect olga.patch(path, `{"closes_at":"2027-04-01T00:00:00Z"}`).status() == 409
  })
}

test "a season is drawn once its closing time comes, even if the server was down then"
    with scenarios {
  with_server(() => {
    olga = log_in("olga")
    path = open_season(olga)
    wait(day * 6)
    expect olga.get(path).text_at("status") == "open"

    kill()
    wait(day * 2)
    start([])
    wait_for_draw(olga, path)
  })
}

test "only the organizer closes a season early, and then the next can open" with scenarios {
  with_server(() => {
    (olga, ann) = (log_in("olga"), sign_up("ann"))
    path = open_season(olga)
    expect ann.post("{path}/close", "").status() == 403
    close_and_draw(olga, path)
    expect olga.post("{path}/close", "").status() == 409
    expect olga.post("/seasons", spring).status() == 201
  })
}

// The outsiders also close the season and read their results. Those rightly name their hosts, so
// Ann avoids them both.
test "nobody who isn't matched with Ann can tell that she has declared" with scenarios {
  two_worlds.run(with_server, worlds => {
    (olga, ann, bo) = (log_in("olga"), sign_up("ann"), sign_up("bo"))
    path = open_season(olga)
    _ = worlds.secretly(
      owner: ann,
      outsiders: [olga, bo, anonymous()],
      () => declare(ann, path, offer("North", "Cable", avoid: ["bo", "olga"])),
    )
    for outsider in [olga, bo, anonymous()] {
      _ = declare(outsider, path, offer("South", "Fiber", avoid: ["ann"]))
      _ = outsider.delete("{path}/declaration")
      _ = confirm(outsider, path, "photos", "ann")
      _ = report_gone(outsider, path, "ann", "photos", "bo")
    }
  })
}

// An open season in which Ann, Bo and Cy, who share nothing, can each host the other two.
fn trio() -> Club {
  var club = Club([
    ("ann", offer("North", "Cable")),
    ("bo", offer("South", "Fiber")),
    ("cy", offer("East", "Phone")),
  ])

  club.open_next()
  club
}

// The hosts of the member's first backup, by name.
fn hosts_of(member: TestClient, path: Str) -> List<Text> {
  lines_at(member.get("{path}/placements"), "backups.0.copies", ["host"]).sorted()
}

test "each member gets their own placement list once the season is drawn" with scenarios {
  with_server(() => {
    Club { path, olga, ann, bo, .. } = trio()
    expect ann.get("{path}/placements").status() == 409
    close_and_draw(olga, path)
    expect hosts_of(ann, path) == ["bo", "cy"] and hosts_of(bo, path) == ["ann", "cy"]
    expect olga.get("{path}/placements").status() == 404

    list = ann.get("{path}/placements")
    expect list.int_at("backups.0.copies_missing") == 0
    expect list.int_at("hosting.size") == 2 and list.int_at("hosting_gb") == 200
  })
}

test "a copy is shown with its host's region and provider, and the owner's time to upload it"
    with scenarios {
  with_server(() => {
    Club { path, olga, ann, bo, cy, .. } = trio()
    expect cy.delete("{path}/declaration").status() == 204
    expect declare(bo, path, offer("South", "Fiber", upload_mbps: 400)).status() == 200
    close_and_draw(olga, path)
    expect ann.get("{path}/placements").json_at("backups.0.copies")
      == `[{"host":"bo","region":"South","provider":"Fiber","state":"pending","upload_gb":100,"upload_minutes":667}]`
    expect bo.get("{path}/placements").json_at("backups.0.copies")
      == `[{"host":"ann","region":"North","provider":"Cable","state":"pending","upload_gb":100,"upload_minutes":34}]`
  })
}

// In both worlds, each of the three hosts the other two. Ann is the slowest and smallest host in
// one, and the fastest and roomiest in the other. Nobody declares in the second season, which
// lists every copy as ended.
test "Ann's buddies can't tell her speed, her offer, whom she avoids or what they don't host"
    with scenarios {
  modest = offer("North", "Cable", offered_gb: 200, upload_mbps: 1)
  generous = offer(
    "North",
    "Cable",
    offered_gb: 9_000,
    backups: [backup("photos", copies: 3), backup("films", 800)],
    avoid: ["olga"],
    upload_mbps: 900,
  )

  two_worlds.run(with_server, worlds => {
    Club { path, olga, ann, bo, cy, .. } = trio()
    _ = worlds.secretly_either(
      owner: ann,
      outsiders: [bo, cy, olga],
      () => declare(ann, path, modest),
      () => declare(ann, path, generous),
    )

    for (buddy, body) in [(bo, offer("South", "Fiber")), (cy, offer("East", "Phone"))] {
      expect buddy.delete("{path}/declaration").status() == 204
      expect declare(buddy, path, body).status() == 200
    }

    close_and_draw(olga, path)
    expect hosts_of(bo, path) == ["ann", "cy"] and hosts_of(ann, path) == ["bo", "cy"]
    for outsider in [bo, cy, olga] {
      _ = confirm(outsider, path, "films", "ann")
      _ = report_gone(outsider, path, "ann", "films", "bo")
    }

    close_and_draw(olga, open_season(olga))
  })
}

test "Ann's hosts can't tell which of her backups matters more to her" with scenarios {
  with_server(() => {
    Club { path, olga, ann, bo, cy, .. } = trio()
    (first, second) = each(("diary", "photos"), ("photos", "diary"))
    body = offer("North", "Cable", backups: [backup(first), backup(second)])
    expect declare(ann, path, body).status() == 200
    expect cy.delete("{path}/declaration").status() == 204
    close_and_draw(olga, path)
    next = open_season(olga)
    close_and_draw(olga, next)

    hosted = `[{"member":"ann","backup":"diary","size_gb":100,"state":"pending"},{"member":"ann","backup":"photos","size_gb":100,"state":"pending"}]`
    lines = `[{"member":"ann","backup":"diary","size_gb":100,"advice":"keep"},{"member":"ann","backup":"photos","size_gb":100,"advice":"keep"}]`
    expect bo.get("{path}/placements").json_at("hosting") == hosted
    expect bo.get("{next}/placements").json_at("no_longer_hosting") == lines
  })
}

test "the report says what each outage would leave" with scenarios {
  with_server(() => {
    Club { path, olga, ann, .. } = trio()
    close_and_draw(olga, path)
    report = ann.get("{path}/report")
    expect report.int_at("short_backups.size") == 0
    expect report.int_at("region_outages.size") == 3
    expect report.json_at("region_outages.0")
      == `{"name":"East","home_is_down":false,"backups":[{"name":"photos","copies_left":1,"survives":true,"stored_left":0,"survives_now":true}]}`
    expect report.json_at("provider_outages.0")
      == `{"name":"Cable","home_is_down":true,"backups":[{"name":"photos","copies_left":2,"survives":true,"stored_left":0,"survives_now":false}]}`
  })
}

test "a backup that's short is reported, with the reason" with scenarios {
  with_server(() => {
    Club { path, olga, ann, bo, cy, .. } = trio()
    expect declare(bo, path, offer("South", "Fiber", avoid: ["ann"])).status() == 200
    expect declare(cy, path, offer("East", "Phone", backups: [backup("photos", 300)]))
        .int_at("needed_gb")
      == 600
    close_and_draw(olga, path)
    for (member, reason) in [
      (ann, "no_host_found"),
      (bo, "no_host_found"),
      (cy, "offer_too_small"),
    ] {
      list = member.get("{path}/placements")
      expect list.int_at("backups.0.copies_missing") == 1
      expect list.text_at("backups.0.short_because.0") == reason
      expect member.get("{path}/report").json_at("short_backups") == list.json_at("backups")
    }
  })
}

test "a backup with no copies at all is reported as short, and as lost with the home"
    with scenarios {
  with_server(() => {
    Club { path, olga, ann, .. } = trio()
    expect declare(ann, path, offer("North", "Cable", avoid: ["bo", "cy"])).status() == 200
    close_and_draw(olga, path)
    report = ann.get("{path}/report")
    expect report.int_at("short_backups.0.copies_missing") == 2
    expect report.json_at("region_outages")
      == `[{"name":"North","home_is_down":true,"backups":[{"name":"photos","copies_left":0,"survives":false,"stored_left":0,"survives_now":false}]}]`
  })
}

test "someone I avoid can't get round it by leaving and joining again" with scenarios {
  with_server(() => {
    Club { path, olga, ann, bo, .. } = trio()
    expect declare(ann, path, offer("North", "Cable", avoid: ["bo"])).status() == 200
    expect bo.delete("/me").status() == 204
    returned = sign_up(each("bo", "BO"))
    expect declare(returned, path, offer("South", "Fiber")).status() == 200
    close_and_draw(olga, path)
    expect hosts_of(ann, path) == ["cy"] and hosts_of(returned, path) == ["cy"]
  })
}

test "avoiding a member shuts out no other, however alike their names are" with scenarios {
  with_server(() => {
    (avoided, other) = each(("Weiß", "Weiss"), ("ﬁn", "fin"), ("Weil", "Weiss"))
    (olga, ann, _, host) = (log_in("olga"), sign_up("ann"), sign_up(avoided), sign_up(other))
    avoids_host = each(false, true)
    avoid = if avoids_host { other.upper_ascii() } else { copy avoided }

    path = open_season(olga)
    body = offer("North", "Cable", 100, [backup("photos", copies: 1)], avoid: [avoid])
    expect declare(ann, path, body).status() == 200
    expect declare(host, path, room("East", "Phone", 100)).status() == 200
    close_and_draw(olga, path)

    list = ann.get("{path}/placements")
    if avoids_host {
      expect list.json_at("backups.0.short_because") == `["no_host_found"]`
    } else {
      expect list.json_at("backups.0.short_because") == "[]"
      expect list.text_at("backups.0.copies.0.host") == other
    }
  })
}

// The accounts' own rule for names is no standard folding, so the test asks them.
test "avoiding someone who leaves covers just the names that theirs kept from joining"
    with scenarios {
  with_server(() => {
    (first, second) = each(
      ("weiß", "weiss"),
      ("weiß", "WEIẞ"),
      ("ſam", "sam"),
      ("\u{212a}im", "kim"),
      ("\u{212b}sa", "åsa"),
      ("İpek", "i\u{307}pek"),
      ("zoé", "ZOE\u{301}"),
      ("νικος", "ΝΙΚΟΣ"),
      ("θρᾳξ", "θραιξ"),
    )
    (olga, ann, avoided) = (log_in("olga"), sign_up("ann"), sign_up(first))
    path = open_season(olga)
    expect declare(ann, path, offer("North", "Cable", avoid: [first])).status() == 200
    joined = anonymous().post("/join", "name={second}&password={second}+password", :form).status()
    expect joined is 200 | 409

    expect avoided.delete("/me").status() == 204
    other = if joined == 200 { log_in(second) } else { sign_up(second) }
    expect declare(other, path, offer("South", "Fiber")).status() == 200
    close_and_draw(olga, path)
    expect hosts_of(ann, path).size == Int(joined == 200)
  })
}

test "nobody is told both to keep and to delete a copy when its owner has joined again"
    with scenarios {
  with_server(() => {
    var club = trio()
    club.draw()
    club.confirm("bo")
    expect club.bo.delete("/me").status() == 204

    club.bo = sign_up("bo")
    club.draw_next()
    list = club.list(club.ann)
    expect hosts_of(club.ann, club.path) == ["bo", "cy"] and list.int_at("hosting.size") == 2
    expect list.int_at("backups.0.copies.0.upload_gb") == 100
    expect list.json_at("no_longer_hosting") == "[]" and list.json_at("no_longer_stored") == "[]"
  })
}

test "a copy at a departed host survives no outage" with scenarios {
  with_server(() => {
    Club { path, olga, ann, bo, cy, .. } = trio()
    expect declare(cy, path, offer("North", "Cable")).status() == 200
    close_and_draw(olga, path)
    expect confirm(ann, path, "photos", "bo").status() == 204
    expect bo.delete("/me").status() == 204

    report = ann.get("{path}/report")
    for outages in ["region_outages", "provider_outages"] {
      expect report.int_at("{outages}.size") == 1
      expect report.json_at("{outages}.0.backups")
        == `[{"name":"photos","copies_left":0,"survives":false,"stored_left":0,"survives_now":false}]`
    }
  })
}

test "when a member leaves, what they hosted is short and what they stored is released"
    with scenarios {
  with_server(() => {
    Club { path, olga, ann, bo, .. } = trio()
    close_and_draw(olga, path)
    expect bo.delete("/me").status() == 204
    expect hosts_of(ann, path) == ["cy"]

    list = ann.get("{path}/placements")
    expect list.json_at("backups.0.short_because") == `["host_left"]`
    expect list.json_at("no_longer_hosting")
      == `[{"member":"bo","backup":"photos","size_gb":100,"advice":"delete"}]`
    expect list.int_at("hosting_gb") == 100

    // This draw would wait forever if Bo's rows weren't deleted.
    close_and_draw(olga, open_season(olga))
  })
}

test "a member who sits out is told what has ended, and gets no all-clear" with scenarios {
  with_server(() => {
    Club { path, olga, ann, .. } = trio()
    close_and_draw(olga, path)
    next = open_season(olga)
    close_and_draw(olga, next)

    list = ann.get("{next}/placements")
    expect list.int_at("no_longer_stored.size") == 2 and list.int_at("no_longer_hosting.size") == 2
    expect ann.get("{next}/report").status() == 404
  })
}

test "the next season keeps the same hosts, though a roomier one has joined" with scenarios {
  with_server(() => {
    var club = trio()
    club.draw()
    club.confirm("bo")
    (first_path, first) = (copy club.path, club.list(club.ann))

    club.forms["di"] = offer("West", "Radio", offered_gb: 9_000)
    club.draw_next()
    expect hosts_of(club.ann, club.path) == ["bo", "cy"] and club.uploads()[0] == (0, 0)
    expect club.ann.get("{first_path}/placements").body == first.body
  })
}

test "the third season starts from the second, and not from the first" with scenarios {
  with_server(() => {
    var club = trio()
    expect club.cy.delete("{club.path}/declaration").status() == 204
    club.draw()
    expect hosts_of(club.ann, club.path) == ["bo"]

    club.want_copies(1)
    club.open_next()
    expect club.bo.delete("{club.path}/declaration").status() == 204
    club.draw()
    club.confirm("cy")

    club.draw_next()
    list = club.list(club.ann)
    expect hosts_of(club.ann, club.path) == ["cy"]
    expect list.int_at("backups.0.copies.0.upload_gb") == 0

    // What the second season ended is listed once more, and the third ends nothing.
    expect list.json_at("no_longer_stored")
      == `[{"member":"bo","backup":"photos","size_gb":100,"advice":"delete"}]`
    expect list.json_at("no_longer_hosting") == "[]"
  })
}

// The backup is renamed each season, so that it has no former host to favor.
test "a tie between two hosts goes by a new lot each season" with scenarios {
  with_server(() => {
    var club = trio(), winners = Set<Text>()
    for season in 0..24 {
      backups = [backup("photos {season}", copies: 1)]
      club.declare(club.ann, offer("North", "Cable", backups: backups))
      club.draw()
      winners.extend(hosts_of(club.ann, club.path))
      club.open_next()
    }

    expect winners.keys().sorted() == ["bo", "cy"]
  })
}

test "season after season, every reply follows from what the members declared" (seed: Int)
    with scenarios {
  with_server(() => club_model.play(seed))
}

test "one member can't fill the server's memory with stored replies" with scenarios {
  set_time_limit(120s)
  with_server(() => {
    Club { path, ann, bo, .. } = trio()
    body = offer("North", "Cable")
    for key in 0..=1_000 {
      reply = declare(ann.with_header("idempotency-key", "{key}"), path, body)
      expect reply.status() == if key < 1_000 { 200 } else { 429 }
    }

    expect declare(ann, path, body).status() == 200
    expect declare(bo.with_header("idempotency-key", "0"), path, body).status() == 200
  })
}

test "a session that has logged out can't read its member's declaration" with scenarios {
  with_server(() => {
    Club { path, ann, .. } = trio()
    expect ann.post("/logout", "").status() == 204
    expect ann.get("{path}/declaration").status() == 401
  })
}

test "an old session needs the password to delete the account" with scenarios {
  with_server(() => {
    ann = sign_up("ann")
    wait(day)
    expect ann.delete("/me").status() == 403
    expect ann.call("DELETE", "/me", `{"password":"ann password"}`).status() == 204
  })
}

fn add_organizer(name: Str) -> TestClient {
  kill()
  start(["ORGANIZER_NAME={name}", "ORGANIZER_PASSWORD={name} password"])
  log_in(name)
}

test "an organizer may leave only while another remains" with scenarios {
  with_server(() => {
    olga = log_in("olga")
    refusal = olga.delete("/me")
    expect refusal.status() == 409 and refusal.text_at("error") == "last_organizer"
    expect olga.post("/seasons", spring).status() == 201

    pat = add_organizer("pat")
    expect olga.delete("/me").status() == 204
    expect pat.delete("/me").status() == 409
  })
}

test "when everyone leaves at once, just one organizer is kept" with scenarios {
  with_server(() => {
    added = List.filled_by(each(0..3), number => add_organizer("pat{number}"))
    everyone = [sign_up("ann"), log_in("olga")] + added
    statuses = simulate(
      only: [],
      () => tasks.map_index(everyone.size, at => everyone[at].delete("/me").status()),
    )

    expect statuses.sorted() == List.filled(everyone.size - 1, 204) + [409]
    kept = everyone[statuses.find(409) else panic("one was refused")]
    expect kept.post("/seasons", spring).status() == 201
  })
}

test "taking a departed organizer's name doesn't count as being one" with scenarios {
  with_server(() => {
    pat = add_organizer("pat")
    expect log_in("olga").delete("/me").status() == 204
    namesake = sign_up("olga")
    expect pat.delete("/me").status() == 409
    expect namesake.delete("/me").status() == 204
  })
}

test "a member may leave a club that has no organizer" with scenarios {
  scenarios.run(main, () => { expect sign_up("ann").delete("/me").status() == 204 })
}

test "a club with a join code only admits those who know it" with scenarios {
  scenarios.run(main, settings: ["JOIN_CODE=sesame"], () => {
    login = "name=ann&password=ann+password"
    expect anonymous().post("/join", login, :form).status() == 400
    expect anonymous().post("/join", "{login}&code=barley", :form).status() == 403
    expect anonymous().post("/join", "{login}&code=sesame", :form).status() == 200
  })
}

test "a declaration that races with closing is drawn just if it was accepted" with scenarios {
  with_server(() => {
    Club { path, olga, di, .. } = trio()
    (declared, closed) = simulate(
      only: [],
      () => tasks.all(
        () => declare(di, path, offer("West", "Radio")).status(),
        () => olga.post("{path}/close", "").status(),
      ),
    )

    expect closed == 202
    wait_for_draw(di, path)
    expect (declared, di.get("{path}/placements").status()) is (200, 200) | (409, 404)
  })
}

test "a member who leaves during the draw is never counted as a host" with scenarios {
  with_server(() => {
    Club { path, olga, ann, bo, .. } = trio()
    simulate(only: [], () => {
      expect tasks.all(
        () => olga.post("{path}/close", "").status(),
        () => bo.delete("/me").status(),
      ) == (202, 204)
      wait_for_draw(ann, path)
    })

    expect hosts_of(ann, path) == ["cy"]
    expect ann.get("{path}/report").int_at("short_backups.0.copies_missing") == 1
    close_and_draw(olga, open_season(olga))
  })
}

test "whatever fails, a closed season is drawn whole, and the draw then stays as it is"
    with scenarios {
  with_server(() => {
    Club { path, olga, ann, cy, .. } = trio()
    closer = olga.with_header("idempotency-key", "close")
    simulate(() => {
      _ = closer.post("{path}/close", "")
      wait(1s)
    })

    expect closer.post("{path}/close", "").status() == 202
    wait_for_draw(ann, path)
    expect hosts_of(ann, path) == ["bo", "cy"] and hosts_of(cy, path) == ["ann", "bo"]

    first = ann.get("{path}/placements").body
    power_loss()
    start([])
    wait(1m)
    expect ann.get("{path}/placements").body == first
  })
}

fn with_open_season(scene: fn()) {
  with_server(() => {
    _ = open_season(log_in("olga"))
    scene()
  })
}

// Each customer is a member and their host. They take part in a season that's drawn, and the member
// declares in the next. There they offer nothing, since members who are matched are rightly told of
// one another.
fn set_up_customer(name: Str) -> Customer {
  (olga, member, spare, host) = (log_in("olga"), sign_up(name), log_in(name), sign_up("{name}host"))
  photos = "{name} photos"
  hosted = offer("North", "Cable", backups: [backup(photos)])
  body = Form { ..hosted, offered_gb: 0 }
  path = "/seasons/{member.get("/seasons").text_at("seasons.0.id")}"
  for each in [member, host] { expect declare(each, path, hosted).status() == 200 }
  expect olga.post("{path}/close", "").status() == 202
  wait(5s)
  expect member.get("{path}/placements").status() == 200
  expect member.get("{path}/report").status() == 200
  expect confirm(member, path, photos, "{name}host").status() == 204
  expect report_gone(host, path, name, photos, "{name}host").status() == 204

  next = open_season(olga)
  expect olga.patch(next, spring).status() == 200
  expect declare(member, next, body).status() == 200
  expect member.delete("{next}/declaration").status() == 204
  expect declare(member, next, body).status() == 200
  Customer {
    people: [member, host],
    staff: [olga],
    staff_only: ["POST /seasons", "PATCH /seasons/:id", "POST /seasons/:id/close"],
    leavers: [(spare, spare.new_request("POST", "/logout", ""))],
  }
}

test "each route keeps members apart" with scenarios {
  set_time_limit(5m)

  // Seasons belong to the whole club, and a departure is saved with the id of one.
  access_test.run(with_open_season, set_up_customer, [
    :shared_input("/seasons/:id/*", "id"),
    :shared_reply("GET /seasons"),
    :shared_table("departures"),
  ])
}

test "no sequence of requests breaks a rule" (seed: request_search.Seed) with scenarios {
  request_search.run(with_open_season, seed, set_up_customer)
}
