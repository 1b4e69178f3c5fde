// The organizer runs the seasons, and every member may see them.
import error
import json { Json }
import server/http { Request, Response, SignedIn, Staff }
import server/verbs { Verbs }
import /src/closing
import /src/opening
import /src/season { Choices, Season, Status, Terms }
import /src/state { database }

pub fn add_routes(edit router: http.Router<Text>) {
  router.read("GET /seasons", list)
  router.read("GET /seasons/:id", show)
  router.write("PATCH /seasons/:id", revise)
  router.write("POST /seasons/:id/close", close_early)

  // This may renew 1,000 declarations, and if a slow machine stopped it, no season could open.
  router.with(http.Options { cpu: 5s }, group => group.write("POST /seasons", open))
}

data SeasonView is Json {
  id: Text,
  name: Text,
  status: Status,
  closes_at: Moment,
  regions: Choices,
  providers: Choices,
}

fn view(id: Str, shown: Season) -> SeasonView {
  Terms { name, closes_at, regions, providers } = shown.terms
  SeasonView { id, name, status: shown.status, closes_at, regions, providers }
}

data Paging is http.Query { from: Text = "" }

data SeasonPage { seasons: List<SeasonView>, next: Text? }
SeasonPage is Json { writes_null = true }

fn list(_: SignedIn<Text>, request: Request, paging: Paging) -> SeasonPage {
  database.read(request, state => {
    page = state.seasons.all().reversed().page(paging.from, 50, (id, listed) => view(id, listed))
    SeasonPage { seasons: page.items, next: page.next }
  })
}

fn show(_: SignedIn<Text>, id: Str) -> SeasonView {
  view(id, error.found(database.state().seasons.get(id)))
}

fn open(caller: Staff<Text>, request: Request, terms: Terms) -> Response {
  database.write(request, caller, (state, tx) => {
    check_closes_later(terms, tx.now)
    if state.undrawn_season_count() > 0 {
      fail error.conflict("the last season hasn't been drawn yet", code: "season_under_way")
    }

    (id, opened) = (tx.new_id(), Season { terms, status: :open })
    opening.renew_declarations(edit state, id, terms)
    state.seasons.insert(id, opened)
    http.json_of(201, view(id, opened))
  })
}

fn revise(caller: Staff<Text>, request: Request, id: Str, patch: http.Patch<Terms>) -> Response {
  database.write(request, caller, (state, tx) => {
    current = state.season_if_open(id, tx.now)
    terms = patch.applied_to(current.terms)
    check_closes_later(terms, tx.now)
    if not terms.keeps_choices_of(current.terms) {
      fail error.conflict("regions and providers can only be added", code: "choice_removed")
    }

    revised = Season { ..current, terms }
    state.seasons.put(id, revised)
    http.json_of(200, view(id, revised))
  })
}

fn close_early(caller: Staff<Text>, request: Request, id: Str) -> Response {
  database.write(request, caller, (state, tx) => {
    var ending = state.season_if_open(id, tx.now)
    ending.terms.closes_at = tx.now
    state.seasons.put(id, ending)
    closing.close(edit state, edit tx, id)
    http.json_of(202, view(id, error.found(state.seasons.get(id))))
  })
}

fn check_closes_later(terms: Terms, now: Moment) {
  if terms.closes_at <= now {
    fail error.with_field(error.bad_request("must be in the future"), "closes_at")
  }
}
