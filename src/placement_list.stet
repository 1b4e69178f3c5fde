// A member's placement list, as it's sent. `departed` has the ids of those who have left the club
// since the draw.
import json { Json }
import ./placement { Arrangement, Placements }
import ./report { BackupStatus }

pub data ArrangementView { member: Text, backup: Text, size_gb: Int }
pub ArrangementView is Ordered

pub data PlacementList {
  backups: List<BackupStatus>,
  no_longer_stored: List<ArrangementView>,
  hosting: List<ArrangementView>,
  hosting_gb: Int,
  no_longer_hosting: List<ArrangementView>,
}

pub PlacementList is Json

// Whether `shown` has a line for each of these copies, in any order, and no other.
spec fn tells_lines(shown: [ArrangementView], copies: [Arrangement]) -> Bool {
  is_permutation(shown, copies.map(each => {
    ArrangementView { member: each.buddy.name, backup: each.backup, size_gb: each.size_gb }
  }))
}

// Whether `list` has the member host just what was drawn for those who are still in the club, and
// release the rest along with what has ended.
spec fn tells_hosting(list: PlacementList, own: Placements, departed: Set<Text>) -> Bool {
  kept = own.hosting.filter(hosted => not departed.has(hosted.buddy.id))
  released = own.hosting.filter(hosted => departed.has(hosted.buddy.id))
  tells_lines(list.hosting, kept)
    and list.hosting_gb == kept.sum(hosted => hosted.size_gb)
    and tells_lines(list.no_longer_hosting, own.no_longer_hosting + released)
}

pub spec fn is_true_to(list: PlacementList, own: Placements, departed: Set<Text>) -> Bool {
  report.tells_backups(list.backups, own.backups, departed)
    and tells_lines(list.no_longer_stored, own.no_longer_stored)
    and tells_hosting(list, own, departed)
}

pub fn PlacementList.new(own: Placements, departed: Set<Text>) -> PlacementList {
  claim is_true_to(result, own, departed)

  // The draw's order would give away an owner's priorities, or which host is faster or roomier.
  claim result.hosting.is_sorted()
    and result.no_longer_hosting.is_sorted()
    and result.no_longer_stored.is_sorted()

  hosting = own.hosting.filter(hosted => not departed.has(hosted.buddy.id))
  abandoned = own.hosting.filter(hosted => departed.has(hosted.buddy.id))
  PlacementList {
    backups: report.statuses(own.backups, departed),
    no_longer_stored: lines(own.no_longer_stored),
    hosting: lines(hosting),
    hosting_gb: hosting.sum(hosted => hosted.size_gb),
    no_longer_hosting: lines(own.no_longer_hosting + abandoned),
  }
}

fn lines(copies: [Arrangement]) -> List<ArrangementView> {
  claim tells_lines(result, copies) and result.is_sorted()

  copies.map(view).sorted()
}

fn view(arrangement: Arrangement) -> ArrangementView {
  Arrangement { buddy, backup, size_gb } = arrangement
  ArrangementView { member: buddy.name, backup, size_gb }
}
