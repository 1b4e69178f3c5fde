// These tests run the real server on a simulated network, disk and clock.
import tasks
import server/scenarios { anonymous, day, kill, start, wait }
import server/two_worlds
import ./scenes {
  close_and_draw, declare, log_in, offer, open_season, sign_up, spring, wait_for_draw,
}

fn with_server(scene: fn()) {
  scenarios.run(main, settings: scenes.organizer_settings, scene)
}

test "only the organizer opens a season, and only one at a time" with scenarios {
  with_server(() => {
    (olga, ann) = (log_in("olga"), sign_up("ann"))
    expect anonymous().post("/seasons", spring).status() == 401
    expect ann.post("/seasons", spring).status() == 403

    statuses =
      simulate(only: [], () => tasks.map_index(2, _ => olga.post("/seasons", spring).status()))
    expect statuses.sorted() == [201, 409]
  })
}

test "a season needs a closing time to come, and choices that differ" with scenarios {
  with_server(() => {
    olga = log_in("olga")
    expect olga.post("/seasons", spring.replace("2027", "2026")).status() == 400
    expect olga.post("/seasons", spring.replace("South", "NORTH")).status() == 400
    expect olga.post("/seasons", spring.replace("2027", "9999")).status() == 201
  })
}

test "the organizer can postpone a season and add choices, but not remove any" with scenarios {
  with_server(() => {
    (olga, ann) = (log_in("olga"), sign_up("ann"))
    path = open_season(olga)
    later = `{"closes_at":"2027-04-01T00:00:00Z","regions":["North","South","East","West","Isles"]}`
    expect ann.patch(path, later).status() == 403
    expect olga.patch(path, later).status() == 200
    expect olga.patch(path, `{"providers":["Cable"]}`).status() == 409

    kill()
    start([])
    expect ann.get(path).text_at("regions.4") == "Isles"
    expect ann.get("/seasons").text_at("seasons.0.closes_at").starts_with("2027-04-01")
    expect ann.get("/seasons/other").status() == 404
  })
}

test "a declaration is saved, replaced and withdrawn by its owner alone" with scenarios {
  with_server(() => {
    (olga, ann, bo) = (log_in("olga"), sign_up("ann"), sign_up("bo"))
    path = open_season(olga)
    expect declare(ann, path, offer("South", "Fiber")).int_at("needed_gb") == 200
    expect declare(ann, path, offer(" north", "CABLE", avoid: ["BO"])).status() == 200
    for other in [olga, bo] {
      expect other.get("{path}/declaration").status() == 404
      expect other.delete("{path}/declaration").status() == 404
    }

    kill()
    start([])
    saved = ann.get("{path}/declaration")
    expect saved.text_at("declaration.region") == "North"
    expect saved.text_at("declaration.provider") == "Cable"
    expect saved.json_at("declaration.avoid") == `["bo"]`
    expect declare(ann, path, saved.json_at("declaration")).body == saved.body

    expect ann.delete("{path}/declaration").status() == 204
    expect ann.get("{path}/declaration").status() == 404
  })
}

test "a declaration that makes no sense is refused" with scenarios {
  with_server(() => {
    (path, ann) = (open_season(log_in("olga")), sign_up("ann"))
    good = offer("North", "Cable")
    for bad in [
      offer("Nroth", "Cable"),
      offer("North", "Pigeon"),
      offer("North", "Cable", avoid: ["nobody"]),
      good.replace("500", "-1"),
      good.replace("500", "499.5"),
      good.replace("500", "10000001"),
      good.replace("20", "0"),
      good.replace("100", "0"),
      good.replace("100", `100,"copies":0`),
      good.replace("100", `100,"copies":6`),
      good.replace("100", `100},{"name":"Photos","size_gb":1`),
    ] {
      expect declare(ann, path, bad).status() == 400
    }

    expect declare(ann, "/seasons/other", good).status() == 404
  })
}

test "a member whose name looks like an email address can be avoided" with scenarios {
  with_server(() => {
    (path, ann, _) = (open_season(log_in("olga")), sign_up("ann"), sign_up("bo@example.com"))
    expect declare(ann, path, offer("North", "Cable", avoid: ["bo@example.com"])).status() == 200
  })
}

test "nothing changes after the closing time" with scenarios {
  with_server(() => {
    (olga, ann) = (log_in("olga"), sign_up("ann"))
    path = open_season(olga)
    expect declare(ann, path, offer("North", "Cable")).status() == 200
    wait(day * 7)
    expect declare(ann, path, offer("South", "Cable")).status() == 409
    expect ann.delete("{path}/declaration").status() == 409
    expect olga.patch(path, `{"closes_at":"2027-04-01T00:00:00Z"}`).status() == 409
  })
}

test "a season is drawn once its closing time comes, even if the server was down then"
    with scenarios {
  with_server(() => {
    olga = log_in("olga")
    path = open_season(olga)
    wait(day * 6)
    expect olga.get(path).text_at("status") == "open"

    kill()
    wait(day * 2)
    start([])
    wait_for_draw(olga, path)
  })
}

test "only the organizer closes a season early, and then the next can open" with scenarios {
  with_server(() => {
    (olga, ann) = (log_in("olga"), sign_up("ann"))
    path = open_season(olga)
    expect ann.post("{path}/close", "").status() == 403
    close_and_draw(olga, path)
    expect olga.post("{path}/close", "").status() == 409
    expect olga.post("/seasons", spring).status() == 201
  })
}

test "while a season is open, nobody else can tell that Ann has declared" with scenarios {
  two_worlds.run(with_server, worlds => {
    (olga, ann, bo) = (log_in("olga"), sign_up("ann"), sign_up("bo"))
    path = open_season(olga)
    _ = worlds.secretly(
      owner: ann,
      outsiders: [olga, bo, anonymous()],
      () => declare(ann, path, offer("North", "Cable", avoid: ["bo"])),
    )
    _ = declare(bo, path, offer("South", "Fiber", avoid: ["ann"]))
  })
}

test "an old session needs the password to delete the account" with scenarios {
  with_server(() => {
    ann = sign_up("ann")
    wait(day)
    expect ann.delete("/me").status() == 403
    expect ann.call("DELETE", "/me", `{"password":"ann password"}`).status() == 204
  })
}
