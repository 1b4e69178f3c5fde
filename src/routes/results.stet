// A member reads what the draw gave them. The handlers only pass their inputs on, so that the
// claims here cover the whole reply.
import error
import server/http { SignedIn }
import server/members { Members }
import server/verbs { Verbs }
import /src/access
import /src/advice { Advice, OldCopy }
import /src/backup_status
import /src/handover { CopyId }
import /src/placement { Arrangement, Placements }
import /src/placement_list { HostedLine, OldLine, PlacementList }
import /src/progress { Progress }
import /src/report { OutageReport }
import /src/state { database, State }

pub fn add_routes(edit router: http.Router<Text>) {
  router.read("GET /seasons/:id/placements", show_placements)
  router.read("GET /seasons/:id/report", show_report)
}

fn show_placements(caller: SignedIn<Text>, id: Str) -> PlacementList {
  list_for(database.state(), database.members(), caller, id)
}

fn show_report(caller: SignedIn<Text>, id: Str) -> OutageReport {
  report_for(database.state(), database.members(), caller, id)
}

spec fn is_drawn(state: State, season_id: Str) -> Bool {
  state.seasons.row(season_id)?.status == :drawn
}

pub fn list_for(
  state: State,
  club: Members,
  caller: SignedIn<Text>,
  season_id: Str,
) -> PlacementList {
  claim if is_drawn(state, season_id)
      and access.own_placements(state, caller, season_id) is some(own) {
    succeeds and is_true_to(result, state, club, caller, season_id, own) and result.is_sorted()
  } else {
    fails
  }

  own = look_up(state, caller, season_id)
  departed = departed_buddies(own, club)
  current = own.hosting.filter(hosted => not departed.has(hosted.buddy.id))
  list = PlacementList {
    backups: backup_status.statuses(own.backups, progress_of(state, caller, season_id, departed)),
    no_longer_stored: owners_lines(state, club, caller, season_id, advice.owned_copies(own)),
    hosting: hosted_lines(state, caller, season_id, current),
    hosting_gb: current.sum(hosted => hosted.size_gb),
    no_longer_hosting: hosts_lines(
      state,
      club,
      caller,
      season_id,
      advice.hosted_copies(own, departed),
    ),
  }

  list.sorted()
}

pub fn report_for(
  state: State,
  club: Members,
  caller: SignedIn<Text>,
  season_id: Str,
) -> OutageReport {
  claim if is_drawn(state, season_id)
      and access.own_placements(state, caller, season_id) is some(own)
      and own.home is not none {
    succeeds
      and report.is_true_to(
        result,
        own,
        progress_of(state, caller, season_id, departed_buddies(own, club)),
      )
  } else {
    fails
  }

  own = look_up(state, caller, season_id)

  // An empty report would read as if nothing were at risk.
  if own.home is none { fail error.not_found("you didn't declare this season") }

  report.outage_report(own, progress_of(state, caller, season_id, departed_buddies(own, club)))
}

fn look_up(state: State, caller: SignedIn<Text>, season_id: Str) -> Placements {
  state.check_is_drawn(season_id)
  error.found(access.own_placements(state, caller, season_id))
}

fn progress_of(
  state: State,
  caller: SignedIn<Text>,
  season_id: Str,
  departed: Set<Text>,
) -> Progress {
  claim identical(result.departed, departed)
  claim identical(result.stored, access.own_handover(state, caller, season_id).stored)
  claim if state.declarations.row((season_id, caller.id)) is some(row) and row.owner == caller.id {
    result.upload_mbps == access.contents(some(row))?.upload_mbps
  }

  Progress {
    departed,
    stored: access.own_handover(state, caller, season_id).stored,
    upload_mbps: access.own_declaration(state, caller, season_id)?.upload_mbps,
  }
}

// Whether `list` has the member's backups, has them host just what was drawn for those who are
// still in the club, and has each old copy with the advice that's due. Lines may be in any order.
spec fn is_true_to(
  list: PlacementList,
  state: State,
  club: Members,
  caller: SignedIn<Text>,
  season_id: Str,
  own: Placements,
) -> Bool {
  departed = departed_buddies(own, club)
  current = own.hosting.filter(hosted => not departed.has(hosted.buddy.id))
  (as_owner, as_host) = (advice.old_as_owner(own), advice.old_as_host(own, departed))
  backup_status.tells_backups(
    list.backups,
    own.backups,
    progress_of(state, caller, season_id, departed),
  )
    and is_permutation(list.hosting, due_hosting(state, caller, season_id, current))
    and list.hosting_gb == current.sum(hosted => hosted.size_gb)
    and is_permutation(
      list.no_longer_stored,
      due_to_owner(state, club, caller, season_id, as_owner),
    )
    and is_permutation(list.no_longer_hosting, due_to_host(state, club, caller, season_id, as_host))
}

spec fn due_hosting(
  state: State,
  caller: SignedIn<Text>,
  season_id: Str,
  copies: [Arrangement],
) -> [HostedLine] {
  copies.map(each => {
    owners = access.handover_in(state, season_id, each.buddy.id)
    HostedLine {
      member: each.buddy.name,
      backup: each.backup,
      size_gb: each.size_gb,
      state: if owners.stored.has(CopyId(caller.id, each.backup)) { :stored } else { :pending },
    }
  })
}

spec fn due_to_owner(
  state: State,
  club: Members,
  caller: SignedIn<Text>,
  season_id: Str,
  copies: [OldCopy],
) -> [OldLine] {
  owners = access.own_handover(state, caller, season_id)
  copies.map(each => {
    Arrangement { buddy, backup, .. } = each.arrangement
    has_left = state.has_left_by(season_id, buddy.id, club)
    line_about(each.arrangement, advice.due(each.kind, CopyId(buddy.id, backup), owners, has_left))
  })
}

spec fn due_to_host(
  state: State,
  club: Members,
  caller: SignedIn<Text>,
  season_id: Str,
  copies: [OldCopy],
) -> [OldLine] {
  copies.map(each => {
    Arrangement { buddy, backup, .. } = each.arrangement
    owners = access.handover_in(state, season_id, buddy.id)
    has_left = state.has_left_by(season_id, buddy.id, club)
    line_about(each.arrangement, advice.due(each.kind, CopyId(caller.id, backup), owners, has_left))
  })
}

spec fn line_about(each: Arrangement, advice: Advice?) -> OldLine {
  OldLine { member: each.buddy.name, backup: each.backup, size_gb: each.size_gb, advice }
}

fn hosted_lines(
  state: State,
  caller: SignedIn<Text>,
  season_id: Str,
  copies: [Arrangement],
) -> List<HostedLine> {
  claim result == due_hosting(state, caller, season_id, copies)

  // The privacy proof can follow another member's rows through `map`, but not through a loop.
  copies.map(each => HostedLine(each, access.state_for_host(state, caller, season_id, each)))
}

fn owners_lines(
  state: State,
  club: Members,
  caller: SignedIn<Text>,
  season_id: Str,
  copies: [OldCopy],
) -> List<OldLine> {
  claim result == due_to_owner(state, club, caller, season_id, copies)

  own_handover = access.own_handover(state, caller, season_id)
  copies.map(each => {
    host_id = each.arrangement.buddy.id[..]
    has_left = state.has_left_by(season_id, host_id, club)
    OldLine(each.arrangement, each.advice(host_id, own_handover, has_left))
  })
}

fn hosts_lines(
  state: State,
  club: Members,
  caller: SignedIn<Text>,
  season_id: Str,
  copies: [OldCopy],
) -> List<OldLine> {
  claim result == due_to_host(state, club, caller, season_id, copies)

  copies.map(each => {
    OldLine(each.arrangement, access.advice_for_host(state, club, caller, season_id, each))
  })
}

// The ids of the member's hosts, and of the owners that they host, who have since left the club.
fn departed_buddies(own: Placements, club: Members) -> Set<Text> {
  claim every placed in own.backups {
    every replica in placed.replicas {
      result.has(replica.host.id) == (club.get(replica.host.id) is none)
    }
  }

  claim every hosted in own.hosting {
    result.has(hosted.buddy.id) == (club.get(hosted.buddy.id) is none)
  }

  buddies = (own.drawn_copies() + own.hosting).map(arrangement => arrangement.buddy.id)
  Set.of(buddies.filter(id => club.get(id) is none))
}
