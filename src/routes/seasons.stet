// The organizer runs the seasons, and every member may see them.
import error
import json { Json }
import server/http { Request, Response, Staff }
import server/verbs { Verbs }
import /src/season { Choices, Season, Status, Terms }
import /src/state { database }

pub fn add_routes(edit router: http.Router<Text>) { router.write("POST /seasons", open) }

data SeasonView is Json {
  id: Text,
  name: Text,
  status: Status,
  closes_at: Moment,
  regions: Choices,
  providers: Choices,
}

fn view(id: Str, shown: Season) -> SeasonView {
  Terms { name, closes_at, regions, providers } = shown.terms
  SeasonView { id, name, status: shown.status, closes_at, regions, providers }
}

fn open(caller: Staff<Text>, request: Request, terms: Terms) -> Response {
  database.write(request, caller, (state, tx) => {
    check_closes_later(terms, tx.now)
    if state.undrawn_season_count() > 0 {
      fail error.conflict("the last season hasn't been drawn yet", code: "season_under_way")
    }

    (id, opened) = (tx.new_id(), Season { terms, status: :open })
    state.seasons.insert(id, opened)
    http.json_of(201, view(id, opened))
  })
}

fn check_closes_later(terms: Terms, now: Moment) {
  if terms.closes_at <= now {
    fail error.with_field(error.bad_request("must be in the future"), "closes_at")
  }
}
