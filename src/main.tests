// These tests run the real server on a simulated network, disk and clock.
import tasks
import server/scenarios { anonymous, day, kill, start, wait }
import ./scenes { log_in, open_season, sign_up, spring }

fn with_server(scene: fn()) {
  scenarios.run(main, settings: scenes.organizer_settings, scene)
}

test "only the organizer opens a season, and only one at a time" with scenarios {
  with_server(() => {
    (olga, ann) = (log_in("olga"), sign_up("ann"))
    expect anonymous().post("/seasons", spring).status() == 401
    expect ann.post("/seasons", spring).status() == 403

    statuses =
      simulate(only: [], () => tasks.map_index(2, _ => olga.post("/seasons", spring).status()))
    expect statuses.sorted() == [201, 409]
  })
}

test "a season needs a closing time to come, and choices that differ" with scenarios {
  with_server(() => {
    olga = log_in("olga")
    expect olga.post("/seasons", spring.replace("2027", "2026")).status() == 400
    expect olga.post("/seasons", spring.replace("South", "NORTH")).status() == 400
    expect olga.post("/seasons", spring.replace("2027", "9999")).status() == 201
  })
}

test "the organizer can postpone a season and add choices, but not remove any" with scenarios {
  with_server(() => {
    (olga, ann) = (log_in("olga"), sign_up("ann"))
    path = open_season(olga)
    later = `{"closes_at":"2027-04-01T00:00:00Z","regions":["North","South","East","West","Isles"]}`
    expect ann.patch(path, later).status() == 403
    expect olga.patch(path, later).status() == 200
    expect olga.patch(path, `{"providers":["Cable"]}`).status() == 409

    kill()
    start([])
    expect ann.get(path).text_at("regions.4") == "Isles"
    expect ann.get("/seasons").text_at("seasons.0.closes_at").starts_with("2027-04-01")
    expect ann.get("/seasons/other").status() == 404
  })
}

test "an old session needs the password to delete the account" with scenarios {
  with_server(() => {
    ann = sign_up("ann")
    wait(day)
    expect ann.delete("/me").status() == 403
    expect ann.call("DELETE", "/me", `{"password":"ann password"}`).status() == 204
  })
}
