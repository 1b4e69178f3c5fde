// Members say what has become of their copies. A copy that doesn't exist, isn't the caller's or
// whose other side has left gets the same 404.
import error
import json { Json }
import server/http { Request, Response, SignedIn }
import server/members { Members }
import server/verbs { Verbs }
import /src/access
import /src/handover { CopyId }
import /src/state { database }

pub fn add_routes(edit router: http.Router<Text>) {
  router.write("POST /seasons/:id/confirm", confirm)
}

data Arrival is Json { backup: Text, host: Text }

fn confirm(caller: SignedIn<Text>, request: Request, id: Str, arrival: Arrival) -> Response {
  database.write(request, caller, (state, tx) => {
    state.check_is_latest_drawn(id)
    access.confirm(edit state, tx, id, CopyId(id_of(arrival.host, tx.members), arrival.backup))
    http.empty(204)
  })
}

// `by_name` would skip a name that looks like an email address.
fn id_of(name: Str, club: Members) -> Text { error.found(club.any_by_name(name)).id }
