// Proves that what a member is sent doesn't depend on anyone else's stored declaration or placement
// list, or on what's recorded of copies that they neither own nor host. Nothing calls this code. It
// says nothing of what the draw puts in the member's own list, or of when their advice changes.
import error
import server/http { SignedIn }
import server/members { Members }
import server/private_rows { Private }
import ./access
import ./advice
import ./declaration { Declaration }
import ./handover { CopyId, Handover }
import ./placement { Placements }
import ./placement_list { PlacementList }
import ./report { OutageReport }
import ./routes/declarations { DeclarationView }
import ./routes/results
import ./state { State }

// Every GET route that reads a private row. Add a case for each new one.
pub type Route = declaration | placements | report

pub data Get { route: Route, season_id: Text }

type Reply =
  | declaration(DeclarationView)
  | placements(PlacementList)
  | report(OutageReport)
  | refusal(error.Error)

fn reply_to(state: State, club: Members, caller: SignedIn<Text>, get: Get) -> Reply {
  {
    match get.route {
      :declaration => Reply.declaration(declarations.view_for(state, caller, get.season_id))
      :placements => Reply.placements(results.list_for(state, club, caller, get.season_id))
      :report => Reply.report(results.report_for(state, club, caller, get.season_id))
    }
  } catch refusal {
    Reply.refusal(refusal)
  }
}

// Adding, changing or removing another member's rows changes no reply and no refusal, whatever the
// caller's role.
pub fn others_rows_change_no_reply(
  edit state: State,
  club: Members,
  caller: SignedIn<Text>,
  get: Get,
  key: (Text, Text),
  declared: Private<Declaration>?,
  placed: Private<Placements>?,
) -> ProofOnly<Bool> fails nothing {
  claim result

  (_, member_id) = key
  if member_id == caller.id { return proof_only(true) }

  before = reply_to(state, club, caller, get)
  if declared is some(row) {
    state.declarations.put(key, row)
  } else {
    state.declarations.remove(key)
  }

  if placed is some(row) { state.placements.put(key, row) } else { state.placements.remove(key) }
  after = reply_to(state, club, caller, get)
  proof_only(identical(before, after))
}

// Another member's handover may change in any way, but for its copies at the caller's house, and
// that changes no reply and no refusal.
pub fn others_copies_change_no_reply(
  edit state: State,
  club: Members,
  caller: SignedIn<Text>,
  get: Get,
  key: (Text, Text),
  changed: Handover,
) -> ProofOnly<Bool> fails nothing {
  proved require agree_at(caller.id, access.handover_in(state, key.0, key.1), changed)
  claim result

  (_, owner_id) = key
  if owner_id == caller.id { return proof_only(true) }

  before = reply_to(state, club, caller, get)
  state.handovers.put(key, Private(owner_id, changed))
  prove identical(
    access.own_handover(state, caller, get.season_id),
    access.own_handover(old state, caller, get.season_id),
  )
  prove every each: placement.Arrangement {
    access.state_for_host(state, caller, get.season_id, each)
      == access.state_for_host(old state, caller, get.season_id, each)
  }

  prove every each: advice.OldCopy {
    access.advice_for_host(state, club, caller, get.season_id, each)
      == access.advice_for_host(old state, club, caller, get.season_id, each)
  }

  after = reply_to(state, club, caller, get)
  proof_only(identical(before, after))
}

spec fn agree_at(host_id: Text, one: Handover, other: Handover) -> Bool {
  every id: CopyId {
    if id.host_id == host_id {
      one.stored.has(id) == other.stored.has(id)
        and one.released.has(id) == other.released.has(id)
        and one.held_over.has(id) == other.held_over.has(id)
    }
  }
}
