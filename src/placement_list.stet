// A member's placement list, as it's sent.
import json { Json }
import ./advice { Advice }
import ./backup_status { BackupStatus }
import ./placement { Arrangement }
import ./progress { CopyState }

pub data HostedLine { member: Text, backup: Text, size_gb: Int, state: CopyState }

pub fn HostedLine.new(hosted: Arrangement, state: CopyState) -> HostedLine {
  HostedLine { member: hosted.buddy.name, backup: hosted.backup, size_gb: hosted.size_gb, state }
}

pub data OldLine { member: Text, backup: Text, size_gb: Int, advice: Advice? }

pub fn OldLine.new(former: Arrangement, advice: Advice?) -> OldLine {
  OldLine { member: former.buddy.name, backup: former.backup, size_gb: former.size_gb, advice }
}

pub data PlacementList {
  backups: List<BackupStatus>,
  no_longer_stored: List<OldLine>,
  hosting: List<HostedLine>,
  hosting_gb: Int,
  no_longer_hosting: List<OldLine>,
}

pub PlacementList is Json

// The draw's order would give away an owner's priorities, or which host is faster or roomier.
pub spec fn PlacementList.is_sorted(self) -> Bool {
  @hosting.is_sorted_by(line => (line.member[..], line.backup[..]))
    and @no_longer_hosting.is_sorted_by(line => (line.member[..], line.backup[..]))
    and @no_longer_stored.is_sorted_by(line => (line.member[..], line.backup[..]))
}

pub fn PlacementList.sorted(take self) -> PlacementList {
  claim result.is_sorted()
  claim result.backups == old @backups and result.hosting_gb == old @hosting_gb
  claim is_permutation(result.hosting, old @hosting)
    and is_permutation(result.no_longer_hosting, old @no_longer_hosting)
    and is_permutation(result.no_longer_stored, old @no_longer_stored)

  @hosting.sort_by(line => (line.member[..], line.backup[..]))
  @no_longer_hosting.sort_by(line => (line.member[..], line.backup[..]))
  @no_longer_stored.sort_by(line => (line.member[..], line.backup[..]))
  self
}
