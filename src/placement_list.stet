// A member's placement list, as it's sent.
import json { Json }
import ./placement { Arrangement, Placements }
import ./progress { CopyState, Progress }
import ./report { BackupStatus }

pub data ArrangementView { member: Text, backup: Text, size_gb: Int }
pub ArrangementView is Ordered

pub data HostedLine { member: Text, backup: Text, size_gb: Int, state: CopyState }

pub data PlacementList {
  backups: List<BackupStatus>,
  no_longer_stored: List<ArrangementView>,
  hosting: List<HostedLine>,
  hosting_gb: Int,
  no_longer_hosting: List<ArrangementView>,
}

pub PlacementList is Json

// Which lines of a member's list have been marked since the draw.
pub data Marks { arrived: Set<Arrangement> }

// Whether `shown` has a line for each of these copies, in any order, and no other.
spec fn tells_lines(shown: [ArrangementView], copies: [Arrangement]) -> Bool {
  is_permutation(shown, copies.map(each => {
    ArrangementView { member: each.buddy.name, backup: each.backup, size_gb: each.size_gb }
  }))
}

spec fn tells_hosted(
  shown: [HostedLine],
  copies: [Arrangement],
  arrived: Set<Arrangement>,
) -> Bool {
  is_permutation(shown, copies.map(each => HostedLine {
    member: each.buddy.name,
    backup: each.backup,
    size_gb: each.size_gb,
    state: if arrived.has(each) { :stored } else { :pending },
  }))
}

// Whether `list` has the member host just what was drawn for those who are still in the club, and
// release the rest along with what has ended.
spec fn tells_hosting(
  list: PlacementList,
  own: Placements,
  progress: Progress,
  marks: Marks,
) -> Bool {
  kept = own.hosting.filter(hosted => not progress.departed.has(hosted.buddy.id))
  released = own.hosting.filter(hosted => progress.departed.has(hosted.buddy.id))
  tells_hosted(list.hosting, kept, marks.arrived)
    and list.hosting_gb == kept.sum(hosted => hosted.size_gb)
    and tells_lines(list.no_longer_hosting, own.no_longer_hosting + released)
}

pub spec fn is_true_to(
  list: PlacementList,
  own: Placements,
  progress: Progress,
  marks: Marks,
) -> Bool {
  report.tells_backups(list.backups, own.backups, progress)
    and tells_lines(list.no_longer_stored, own.no_longer_stored)
    and tells_hosting(list, own, progress, marks)
}

pub fn PlacementList.new(own: Placements, progress: Progress, marks: Marks) -> PlacementList {
  claim is_true_to(result, own, progress, marks)

  // The draw's order would give away an owner's priorities, or which host is faster or roomier.
  claim result.hosting.is_sorted_by(line => (line.member[..], line.backup[..]))
    and result.no_longer_hosting.is_sorted()
    and result.no_longer_stored.is_sorted()

  hosting = own.hosting.filter(hosted => not progress.departed.has(hosted.buddy.id))
  abandoned = own.hosting.filter(hosted => progress.departed.has(hosted.buddy.id))
  PlacementList {
    backups: report.statuses(own.backups, progress),
    no_longer_stored: lines(own.no_longer_stored),
    hosting: hosted_lines(hosting, marks.arrived),
    hosting_gb: hosting.sum(hosted => hosted.size_gb),
    no_longer_hosting: lines(own.no_longer_hosting + abandoned),
  }
}

fn hosted_lines(copies: [Arrangement], arrived: Set<Arrangement>) -> List<HostedLine> {
  claim tells_hosted(result, copies, arrived)
  claim result.is_sorted_by(line => (line.member[..], line.backup[..]))

  copies
    .map(each => HostedLine {
      member: each.buddy.name,
      backup: each.backup,
      size_gb: each.size_gb,
      state: if arrived.has(each) { :stored } else { :pending },
    })
    .sorted_by(line => (line.member[..], line.backup[..]))
}

fn lines(copies: [Arrangement]) -> List<ArrangementView> {
  claim tells_lines(result, copies) and result.is_sorted()

  copies.map(view).sorted()
}

fn view(arrangement: Arrangement) -> ArrangementView {
  Arrangement { buddy, backup, size_gb } = arrangement
  ArrangementView { member: buddy.name, backup, size_gb }
}
