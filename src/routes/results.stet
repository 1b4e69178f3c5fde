// A member reads what the draw gave them.
import error
import json { Json }
import server/http { SignedIn }
import server/verbs { Verbs }
import /src/access
import /src/placement { Arrangement, Placements }
import /src/report { BackupStatus, OutageReport }
import /src/state { database }

pub fn add_routes(edit router: http.Router<Text>) {
  router.read("GET /seasons/:id/placements", show_placements)
  router.read("GET /seasons/:id/report", show_report)
}

// Returns the caller's placements, and the ids of those in them who have since left the club.
fn look_up(caller: SignedIn<Text>, season_id: Str) -> (Placements, Set<Text>) {
  (state, club) = (database.state(), database.members())
  if error.found(state.seasons.get(season_id)).status is not :drawn {
    fail error.conflict("the season hasn't been drawn yet", code: "not_drawn")
  }

  own = error.found(access.own_placements(state, caller, season_id))
  buddies = (own.stored() + own.hosting).map(arrangement => arrangement.buddy.id)
  (own, Set.of(buddies.filter(id => club.get(id) is none)))
}

data ArrangementView { member: Text, backup: Text, size_gb: Int }

fn view(arrangement: Arrangement) -> ArrangementView {
  Arrangement { buddy, backup, size_gb } = arrangement
  ArrangementView { member: buddy.name, backup, size_gb }
}

data PlacementList is Json {
  backups: List<BackupStatus>,
  no_longer_stored: List<ArrangementView>,
  hosting: List<ArrangementView>,
  hosting_gb: Int,
  no_longer_hosting: List<ArrangementView>,
}

fn show_placements(caller: SignedIn<Text>, id: Str) -> PlacementList {
  (own, departed) = look_up(caller, id)
  hosting = own.hosting.filter(hosted => not departed.has(hosted.buddy.id))
  abandoned = own.hosting.filter(hosted => departed.has(hosted.buddy.id))
  PlacementList {
    backups: report.statuses(own.backups, departed),
    // Like a backup's copies, these mustn't be in the order in which the draw preferred the hosts.
    no_longer_stored: own.no_longer_stored.map(view).sorted_by(shown => shown.member[..]),
    hosting: hosting.map(view),
    hosting_gb: hosting.sum(hosted => hosted.size_gb),
    no_longer_hosting: (own.no_longer_hosting + abandoned).map(view),
  }
}

fn show_report(caller: SignedIn<Text>, id: Str) -> OutageReport {
  (own, departed) = look_up(caller, id)

  // An empty report would read as if nothing were at risk.
  if own.home is none { fail error.not_found("you didn't declare this season") }

  report.outage_report(own, departed)
}
