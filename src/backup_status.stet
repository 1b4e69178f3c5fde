// What a member is told about each backup, in their list and in their report. A draw never changes,
// but copies arrive and hosts leave the club after it, so these take the member's `progress`. A
// departed host's copies don't count.
import json { Json }
import ./handover { CopyId }
import ./label
import ./placement { PlacedBackup, Replica }
import ./progress { CopyState, Progress }

const megabits_per_gb = 8_000

pub type ShortageReason = offer_too_small | no_host_found | host_left

pub data CopyStatus {
  host: Text,
  region: Text,
  provider: Text,
  state: CopyState,
  upload_gb: Int,
  upload_minutes: Int,
}

pub data BackupStatus {
  name: Text,
  size_gb: Int,
  copies_wanted: Int,
  copies_stored: Int,
  copies_missing: Int,
  short_because: List<ShortageReason>,
  copies: List<CopyStatus>,
}

pub BackupStatus is Json

pub spec fn has_current_host(replica: Replica, progress: Progress) -> Bool {
  not progress.departed.has(replica.host.id)
}

pub spec fn current_copies(placed: PlacedBackup, progress: Progress) -> Int {
  placed.replicas.count(replica => has_current_host(replica, progress))
}

pub spec fn is_stored(replica: Replica, backup_key: Text, progress: Progress) -> Bool {
  has_current_host(replica, progress)
    and progress.stored.has(CopyId { host_id: replica.host.id, backup_key })
}

pub spec fn copies_stored(placed: PlacedBackup, progress: Progress) -> Int {
  backup_key = label.key(placed.backup.name)
  placed.replicas.count(replica => is_stored(replica, backup_key, progress))
}

// Whether `status` says how many copies the backup lacks, with a reason just if it lacks any.
pub spec fn tells_shortage(status: BackupStatus, placed: PlacedBackup, progress: Progress) -> Bool {
  current = current_copies(placed, progress)
  status.name == placed.backup.name
    and status.size_gb == placed.backup.size_gb
    and status.copies_wanted == placed.backup.copies
    and status.copies.size == current
    and status.copies_stored == copies_stored(placed, progress)
    and status.copies_missing == placed.backup.copies - current
    and status.short_because.is_empty() == (current >= placed.backup.copies)
}

spec fn tells_reasons(status: BackupStatus, placed: PlacedBackup, progress: Progress) -> Bool {
  was_drawn_short = placed.replicas.size < placed.backup.copies
  status.short_because.has(:no_host_found) == (was_drawn_short and placed.offer_covers_more)
    and status.short_because.has(:offer_too_small)
      == (was_drawn_short and not placed.offer_covers_more)
    and status.short_because.has(:host_left)
      == (current_copies(placed, progress) < placed.replicas.size)
}

spec fn describes(
  shown: CopyStatus,
  replica: Replica,
  placed: PlacedBackup,
  progress: Progress,
) -> Bool {
  opaque
  shown.host == replica.host.name
    and shown.region == replica.site.region
    and shown.provider == replica.site.provider
    and (shown.state is :stored) == is_stored(replica, label.key(placed.backup.name), progress)
    and is_left_to_send(shown.upload_gb, replica, placed, progress)
    and progress.upload_mbps is some(upload_mbps)
    and is_timed_at(shown, upload_mbps)
}

// Whether it's all of a pending copy, or what the backup is larger by than a stored one holds.
spec fn is_left_to_send(
  upload_gb: Int,
  replica: Replica,
  placed: PlacedBackup,
  progress: Progress,
) -> Bool {
  size_gb = placed.backup.size_gb
  match progress.stored.get(CopyId(replica.host.id, placed.backup.name)) {
    none => upload_gb == size_gb
    some(stored_gb) => upload_gb == if size_gb > stored_gb { size_gb - stored_gb } else { 0 }
  }
}

// Whether `upload_minutes` is the fewest whole minutes in which this speed sends `upload_gb`.
spec fn is_timed_at(shown: CopyStatus, upload_mbps: Int) -> Bool {
  (megabits, per_minute) = (shown.upload_gb * 8_000, upload_mbps * 60)
  (shown.upload_minutes - 1) * per_minute < megabits <= shown.upload_minutes * per_minute
}

// Whether `copies` shows each copy at a current host as it was drawn, and no others.
spec fn tells_copies(copies: [CopyStatus], placed: PlacedBackup, progress: Progress) -> Bool {
  (every replica in placed.replicas {
    if has_current_host(replica, progress) {
      any shown in copies { describes(shown, replica, placed, progress) }
    }
  })
    and every shown in copies {
      any replica in placed.replicas {
        has_current_host(replica, progress) and describes(shown, replica, placed, progress)
      }
    }
}

pub spec fn tells_backups(
  listed: [BackupStatus],
  backups: [PlacedBackup],
  progress: Progress,
) -> Bool {
  listed.size == backups.size and every at, placed in backups {
    tells_shortage(listed[at], placed, progress)
      and tells_reasons(listed[at], placed, progress)
      and tells_copies(listed[at].copies, placed, progress)
  }
}

pub fn statuses(backups: [PlacedBackup], progress: Progress) -> List<BackupStatus> {
  claim tells_backups(result, backups, progress)

  backups.map(placed => status_of(placed, progress))
}

fn status_of(placed: PlacedBackup, progress: Progress) -> BackupStatus {
  claim tells_shortage(result, placed, progress)
  claim tells_reasons(result, placed, progress)
  claim tells_copies(result.copies, placed, progress)

  PlacedBackup { backup, replicas, offer_covers_more } = placed
  current = current_replicas(placed, progress)

  var short_because = List<ShortageReason>()
  if replicas.size < backup.copies {
    short_because.push(if offer_covers_more { :no_host_found } else { :offer_too_small })
  }

  if current.size < replicas.size { short_because.push(:host_left) }

  BackupStatus {
    name: backup.name,
    size_gb: backup.size_gb,
    copies_wanted: backup.copies,
    copies_stored: stored_replicas(placed, progress).size,
    copies_missing: backup.copies - current.size,
    short_because,
    copies: copy_statuses(placed, progress),
  }
}

fn copy_statuses(placed: PlacedBackup, progress: Progress) -> List<CopyStatus> {
  claim result.size == current_copies(placed, progress) and tells_copies(result, placed, progress)

  // The draw's order would tell the owner which host is faster or has more room.
  current_replicas(placed, progress)
    .map(replica => copy_status(replica, placed, progress))
    .sorted_by(shown => shown.host[..])
}

pub fn current_replicas(placed: PlacedBackup, progress: Progress) -> List<Replica> {
  placed.replicas.filter(replica => not progress.departed.has(replica.host.id))
}

pub fn stored_replicas(placed: PlacedBackup, progress: Progress) -> List<Replica> {
  claim result.size == copies_stored(placed, progress)

  backup_key = label.key(placed.backup.name)
  placed.replicas.filter(replica => {
    host_id = replica.host.id
    not progress.departed.has(host_id) and progress.stored.has(CopyId { host_id, backup_key })
  })
}

fn copy_status(replica: Replica, placed: PlacedBackup, progress: Progress) -> CopyStatus {
  claim if has_current_host(replica, progress) { describes(result, replica, placed, progress) }

  backup = placed.backup
  Replica { host, site } = replica
  stored_gb = progress.stored.get(CopyId(host.id, backup.name))
  upload_gb = max(backup.size_gb - (stored_gb else 0), 0)
  upload_mbps = progress.upload_mbps else panic("a member who has a copy has declared")
  CopyStatus {
    host: host.name,
    region: site.region,
    provider: site.provider,
    state: if stored_gb is none { :pending } else { :stored },
    upload_gb,
    upload_minutes: (upload_gb * megabits_per_gb).ceil_div(upload_mbps * 60),
  }
}
