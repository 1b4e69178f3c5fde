// A member's placement list, as it's sent. `departed` has the ids of those who have left the club
// since the draw.
import json { Json }
import ./placement { Arrangement, Placements }
import ./report { BackupStatus }

pub data ArrangementView { member: Text, backup: Text, size_gb: Int }
pub ArrangementView is Ordered

pub data PlacementList {
  backups: List<BackupStatus>,
  no_longer_stored: List<ArrangementView>,
  hosting: List<ArrangementView>,
  hosting_gb: Int,
  no_longer_hosting: List<ArrangementView>,
}

pub PlacementList is Json

spec fn describes(shown: ArrangementView, arrangement: Arrangement) -> Bool {
  shown.member == arrangement.buddy.name
    and shown.backup == arrangement.backup
    and shown.size_gb == arrangement.size_gb
}

// Whether `list` has the member host just what was drawn for those who are still in the club.
spec fn tells_hosting(list: PlacementList, own: Placements, departed: Set<Text>) -> Bool {
  kept = own.hosting.filter(hosted => not departed.has(hosted.buddy.id))
  list.hosting.size == kept.size
    and (every at, hosted in kept { describes(list.hosting[at], hosted) })
    and list.hosting_gb == kept.sum(hosted => hosted.size_gb)
}

pub spec fn is_true_to(list: PlacementList, own: Placements, departed: Set<Text>) -> Bool {
  report.tells_backups(list.backups, own.backups, departed) and tells_hosting(list, own, departed)
}

pub fn PlacementList.new(own: Placements, departed: Set<Text>) -> PlacementList {
  claim is_true_to(result, own, departed)

  // The draw's order would give away an owner's priorities, or which host is faster or roomier.
  claim result.hosting.is_sorted()
    and result.no_longer_hosting.is_sorted()
    and result.no_longer_stored.is_sorted()

  hosting = own.hosting.filter(hosted => not departed.has(hosted.buddy.id))
  abandoned = own.hosting.filter(hosted => departed.has(hosted.buddy.id))
  PlacementList {
    backups: report.statuses(own.backups, departed),
    // Like a backup's copies, these mustn't be in the order in which the draw preferred the hosts.
    no_longer_stored: own.no_longer_stored.map(view).sorted_by(shown => shown.member[..]),
    hosting: hosting.map(view),
    hosting_gb: hosting.sum(hosted => hosted.size_gb),
    no_longer_hosting: (own.no_longer_hosting + abandoned).map(view),
  }
}

fn view(arrangement: Arrangement) -> ArrangementView {
  Arrangement { buddy, backup, size_gb } = arrangement
  ArrangementView { member: buddy.name, backup, size_gb }
}
