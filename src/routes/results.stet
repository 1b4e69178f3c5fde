// A member reads what the draw gave them. The handlers only pass their inputs on, so that the
// claims here cover the whole reply.
import error
import server/http { SignedIn }
import server/members { Members }
import server/verbs { Verbs }
import /src/access
import /src/handover { CopyId }
import /src/placement { Arrangement, Placements }
import /src/placement_list { Marks, PlacementList }
import /src/progress { Progress }
import /src/report { OutageReport }
import /src/state { database, State }

pub fn add_routes(edit router: http.Router<Text>) {
  router.read("GET /seasons/:id/placements", show_placements)
  router.read("GET /seasons/:id/report", show_report)
}

fn show_placements(caller: SignedIn<Text>, id: Str) -> PlacementList {
  list_for(database.state(), database.members(), caller, id)
}

fn show_report(caller: SignedIn<Text>, id: Str) -> OutageReport {
  report_for(database.state(), database.members(), caller, id)
}

spec fn is_drawn(state: State, season_id: Str) -> Bool {
  state.seasons.row(season_id)?.status == :drawn
}

pub fn list_for(
  state: State,
  club: Members,
  caller: SignedIn<Text>,
  season_id: Str,
) -> PlacementList {
  claim if is_drawn(state, season_id)
      and access.own_placements(state, caller, season_id) is some(own) {
    succeeds
      and placement_list.is_true_to(
        result,
        own,
        progress_of(state, club, caller, season_id, own),
        marks_on(state, club, caller, season_id, own),
      )
  } else {
    fails
  }

  own = look_up(state, caller, season_id)
  PlacementList(
    own,
    progress_of(state, club, caller, season_id, own),
    marks_on(state, club, caller, season_id, own),
  )
}

pub fn report_for(
  state: State,
  club: Members,
  caller: SignedIn<Text>,
  season_id: Str,
) -> OutageReport {
  claim if is_drawn(state, season_id)
      and access.own_placements(state, caller, season_id) is some(own)
      and own.home is not none {
    succeeds and report.is_true_to(result, own, progress_of(state, club, caller, season_id, own))
  } else {
    fails
  }

  own = look_up(state, caller, season_id)

  // An empty report would read as if nothing were at risk.
  if own.home is none { fail error.not_found("you didn't declare this season") }

  report.outage_report(own, progress_of(state, club, caller, season_id, own))
}

fn look_up(state: State, caller: SignedIn<Text>, season_id: Str) -> Placements {
  state.check_is_drawn(season_id)
  error.found(access.own_placements(state, caller, season_id))
}

fn progress_of(
  state: State,
  club: Members,
  caller: SignedIn<Text>,
  season_id: Str,
  own: Placements,
) -> Progress {
  claim identical(result.departed, departed_buddies(own, club))
  claim identical(result.stored, access.own_handover(state, caller, season_id).stored)
  claim if state.declarations.row((season_id, caller.id)) is some(row) and row.owner == caller.id {
    result.upload_mbps == access.contents(some(row))?.upload_mbps
  }

  Progress {
    departed: departed_buddies(own, club),
    stored: access.own_handover(state, caller, season_id).stored,
    upload_mbps: access.own_declaration(state, caller, season_id)?.upload_mbps,
  }
}

fn marks_on(
  state: State,
  club: Members,
  caller: SignedIn<Text>,
  season_id: Str,
  own: Placements,
) -> Marks {
  claim every each in own.hosting {
    result.arrived.has(each) == access.handover_in(state, season_id, each.buddy.id).stored
      .has(CopyId(caller.id, each.backup))
  }

  claim every each in own.no_longer_hosting {
    released = access.handover_in(state, season_id, each.buddy.id).released
    result.released_as_host.has(each)
      == (released.has(CopyId(caller.id, each.backup))
        or state.has_left_by(season_id, each.buddy.id, club))
  }

  claim every each in own.no_longer_stored {
    released = access.own_handover(state, caller, season_id).released
    result.released_as_owner.has(each)
      == (released.has(CopyId(each.buddy.id, each.backup))
        or state.has_left_by(season_id, each.buddy.id, club))
  }

  claim every each: Arrangement {
    guest = access.handover_in(state, season_id, each.buddy.id)
    result.kept_as_host.has(each)
      == (own.older_hosting.has(each)
        and guest.keeps_older(caller.id, each.backup)
        and not state.has_left_by(season_id, each.buddy.id, club))
  }

  claim every each in own.older_stored {
    result.kept_as_owner.has(each)
      == (access.own_handover(state, caller, season_id).keeps_older(each.buddy.id, each.backup)
        and not state.has_left_by(season_id, each.buddy.id, club))
  }

  // The privacy proof can follow another member's rows through `map`, but not through `filter`.
  own_handover = access.own_handover(state, caller, season_id)
  arrived =
    own.hosting.map(each => (each, access.guest_copy(state, caller, season_id, each).is_stored))
  as_owner = own.no_longer_stored.map(each => {
    has_left = state.has_left_by(season_id, each.buddy.id, club)
    (each, has_left or own_handover.released.has(CopyId(each.buddy.id, each.backup)))
  })

  as_host = own.no_longer_hosting.map(each => {
    has_left = state.has_left_by(season_id, each.buddy.id, club)
    (each, has_left or access.guest_copy(state, caller, season_id, each).is_released)
  })

  older_as_owner = own.older_stored.map(each => {
    is_kept = own_handover.keeps_older(each.buddy.id, each.backup)
    (each, is_kept and not state.has_left_by(season_id, each.buddy.id, club))
  })

  older_as_host = own.older_hosting.map(each => {
    is_kept = access.keeps_older_guest_copy(state, caller, season_id, each)
    (each, is_kept and not state.has_left_by(season_id, each.buddy.id, club))
  })

  Marks {
    arrived: marked(arrived),
    released_as_owner: marked(as_owner),
    released_as_host: marked(as_host),
    kept_as_owner: marked(older_as_owner),
    kept_as_host: marked(older_as_host),
  }
}

fn marked(lines: [(Arrangement, Bool)]) -> Set<Arrangement> {
  claim every each: Arrangement {
    result.has(each) == any line in lines { line.0 == each and line.1 }
  }

  Set.of(lines.filter(line => line.1).map(line => line.0))
}

// The ids of the member's hosts and guests who have since left the club.
fn departed_buddies(own: Placements, club: Members) -> Set<Text> {
  claim every placed in own.backups {
    every replica in placed.replicas {
      result.has(replica.host.id) == (club.get(replica.host.id) is none)
    }
  }

  claim every hosted in own.hosting {
    result.has(hosted.buddy.id) == (club.get(hosted.buddy.id) is none)
  }

  buddies = (own.stored() + own.hosting).map(arrangement => arrangement.buddy.id)
  Set.of(buddies.filter(id => club.get(id) is none))
}
