// A member's placement list, as it's sent.
import json { Json }
import ./placement { Arrangement, Placements }
import ./progress { CopyState, Progress }
import ./report { BackupStatus }

pub type Advice = keep | delete

pub data HostedLine { member: Text, backup: Text, size_gb: Int, state: CopyState }
pub data OldLine { member: Text, backup: Text, size_gb: Int, advice: Advice? }

pub data PlacementList {
  backups: List<BackupStatus>,
  no_longer_stored: List<OldLine>,
  hosting: List<HostedLine>,
  hosting_gb: Int,
  no_longer_hosting: List<OldLine>,
}

pub PlacementList is Json

// Which of a member's hosted copies are stored, which of the copies that the draw ended may go, and
// which of the older ones are still to be kept.
pub data Marks {
  arrived: Set<Arrangement>,
  released_as_owner: Set<Arrangement>,
  released_as_host: Set<Arrangement>,
  kept_as_owner: Set<Arrangement>,
  kept_as_host: Set<Arrangement>,
}

spec fn line_about(each: Arrangement, advice: Advice?) -> OldLine {
  OldLine { member: each.buddy.name, backup: each.backup, size_gb: each.size_gb, advice }
}

spec fn due_advice(ended: Arrangement, released: Set<Arrangement>, has_advice: Bool) -> Advice? {
  if not has_advice { none } else if released.has(ended) { :delete } else { :keep }
}

spec fn older_advice(older: Arrangement, kept: Set<Arrangement>) -> Advice? {
  if kept.has(older) { :keep } else { :delete }
}

// Whether `shown` has a line for each of these old copies, in any order, and no other. Those that
// the draw `ended` are to be kept until they're released, and the `older` only if they're `kept`.
spec fn tells_old(
  shown: [OldLine],
  ended: [Arrangement],
  released: Set<Arrangement>,
  has_advice: Bool,
  older: [Arrangement],
  kept: Set<Arrangement>,
) -> Bool {
  advised = ended.map(each => line_about(each, due_advice(each, released, has_advice)))
  is_permutation(shown, advised + older.map(each => line_about(each, older_advice(each, kept))))
}

spec fn tells_hosted(
  shown: [HostedLine],
  copies: [Arrangement],
  arrived: Set<Arrangement>,
) -> Bool {
  is_permutation(shown, copies.map(each => HostedLine {
    member: each.buddy.name,
    backup: each.backup,
    size_gb: each.size_gb,
    state: if arrived.has(each) { :stored } else { :pending },
  }))
}

// Whether `list` has the member host just what was drawn for those who are still in the club, and
// release the rest along with what has ended.
spec fn tells_hosting(
  list: PlacementList,
  own: Placements,
  progress: Progress,
  marks: Marks,
) -> Bool {
  kept = own.hosting.filter(hosted => not progress.departed.has(hosted.buddy.id))
  abandoned = own.hosting.filter(hosted => progress.departed.has(hosted.buddy.id))
  tells_hosted(list.hosting, kept, marks.arrived)
    and list.hosting_gb == kept.sum(hosted => hosted.size_gb)
    and tells_old(
      list.no_longer_hosting,
      own.no_longer_hosting,
      marks.released_as_host,
      own.has_advice,
      own.older_hosting + abandoned,
      marks.kept_as_host,
    )
}

pub spec fn is_true_to(
  list: PlacementList,
  own: Placements,
  progress: Progress,
  marks: Marks,
) -> Bool {
  report.tells_backups(list.backups, own.backups, progress)
    and tells_old(
      list.no_longer_stored, own.no_longer_stored, marks.released_as_owner, own.has_advice,
      own.older_stored, marks.kept_as_owner,
    )
    and tells_hosting(list, own, progress, marks)
}

pub fn PlacementList.new(own: Placements, progress: Progress, marks: Marks) -> PlacementList {
  claim is_true_to(result, own, progress, marks)

  // The draw's order would give away an owner's priorities, or which host is faster or roomier.
  claim result.hosting.is_sorted_by(line => (line.member[..], line.backup[..]))
    and result.no_longer_hosting.is_sorted_by(line => (line.member[..], line.backup[..]))
    and result.no_longer_stored.is_sorted_by(line => (line.member[..], line.backup[..]))

  hosting = own.hosting.filter(hosted => not progress.departed.has(hosted.buddy.id))
  abandoned = own.hosting.filter(hosted => progress.departed.has(hosted.buddy.id))
  PlacementList {
    backups: report.statuses(own.backups, progress),
    no_longer_stored: old_lines(
      own.no_longer_stored, marks.released_as_owner, own.has_advice, own.older_stored,
      marks.kept_as_owner,
    ),
    hosting: hosted_lines(hosting, marks.arrived),
    hosting_gb: hosting.sum(hosted => hosted.size_gb),
    no_longer_hosting: old_lines(
      own.no_longer_hosting,
      marks.released_as_host,
      own.has_advice,
      own.older_hosting + abandoned,
      marks.kept_as_host,
    ),
  }
}

fn hosted_lines(copies: [Arrangement], arrived: Set<Arrangement>) -> List<HostedLine> {
  claim tells_hosted(result, copies, arrived)
  claim result.is_sorted_by(line => (line.member[..], line.backup[..]))

  copies
    .map(each => HostedLine {
      member: each.buddy.name,
      backup: each.backup,
      size_gb: each.size_gb,
      state: if arrived.has(each) { :stored } else { :pending },
    })
    .sorted_by(line => (line.member[..], line.backup[..]))
}

fn old_lines(
  ended: [Arrangement],
  released: Set<Arrangement>,
  has_advice: Bool,
  older: [Arrangement],
  kept: Set<Arrangement>,
) -> List<OldLine> {
  claim tells_old(result, ended, released, has_advice, older, kept)
  claim result.is_sorted_by(line => (line.member[..], line.backup[..]))

  advised = ended.map(each => {
    old_line(each, if not has_advice { none } else if released.has(each) { :delete } else { :keep })
  })

  prove advised == ended.map(each => line_about(each, due_advice(each, released, has_advice)))
  relisted = older.map(each => old_line(each, if kept.has(each) { :keep } else { :delete }))
  prove relisted == older.map(each => line_about(each, older_advice(each, kept)))
  lines = advised + relisted
  lines.sorted_by(line => (line.member[..], line.backup[..]))
}

fn old_line(arrangement: Arrangement, advice: Advice?) -> OldLine {
  Arrangement { buddy, backup, size_gb } = arrangement
  OldLine { member: buddy.name, backup, size_gb, advice }
}
