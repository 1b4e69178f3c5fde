// Members say what has become of their copies. A copy that doesn't exist, isn't the caller's or
// whose other side has left gets the same 404.
import error
import json { Json }
import server/http { Request, Response, SignedIn }
import server/members { Members }
import server/verbs { Verbs }
import /src/access
import /src/handover { CopyId }
import /src/state { database }

pub fn add_routes(edit router: http.Router<Text>) {
  router.write("POST /seasons/:id/confirm", confirm)
  router.write("POST /seasons/:id/gone", report_gone)
}

data Arrival is Json { backup: Text, host: Text }

fn confirm(caller: SignedIn<Text>, request: Request, id: Str, arrival: Arrival) -> Response {
  database.write(request, caller, (state, tx) => {
    state.check_is_latest_drawn(id)
    access.confirm(edit state, tx, id, CopyId(id_of(arrival.host, tx.members), arrival.backup))
    http.empty(204)
  })
}

data Loss is Json { owner: Text, backup: Text, host: Text }

fn report_gone(caller: SignedIn<Text>, request: Request, id: Str, loss: Loss) -> Response {
  database.write(request, caller, (state, tx) => {
    state.check_is_latest_drawn(id)
    (owner_id, host_id) = (id_of(loss.owner, tx.members), id_of(loss.host, tx.members))
    access.report_gone(edit state, tx, id, owner_id, CopyId(host_id, loss.backup))
    http.empty(204)
  })
}

// `by_name` would skip a name that looks like an email address.
fn id_of(name: Str, club: Members) -> Text { error.found(club.any_by_name(name)).id }
