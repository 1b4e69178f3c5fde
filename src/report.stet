// What a member is told about their backups. A draw never changes, but a host may leave the club
// after it, so these take `departed`, the ids of those who have, and don't count their copies.
import json { Json }
import ./declaration { Site }
import ./placement { PlacedBackup, Placements, Replica }

pub type ShortageReason = offer_too_small | no_host_found | host_left

pub data CopyStatus {
  host: Text,
  region: Text,
  provider: Text,
  upload_gb: Int,
  upload_minutes: Int,
}

pub data BackupStatus {
  name: Text,
  size_gb: Int,
  copies_wanted: Int,
  copies_missing: Int,
  short_because: List<ShortageReason>,
  copies: List<CopyStatus>,
}

pub BackupStatus is Json

spec fn is_held(replica: Replica, departed: Set<Text>) -> Bool { not departed.has(replica.host.id) }

spec fn copies_held(placed: PlacedBackup, departed: Set<Text>) -> Int {
  placed.replicas.count(replica => is_held(replica, departed))
}

// Whether `status` says how many copies the backup lacks, with a reason just if it lacks any.
spec fn tells_shortage(status: BackupStatus, placed: PlacedBackup, departed: Set<Text>) -> Bool {
  held = copies_held(placed, departed)
  status.name == placed.backup.name
    and status.size_gb == placed.backup.size_gb
    and status.copies_wanted == placed.backup.copies
    and status.copies.size == held
    and status.copies_missing == placed.backup.copies - held
    and status.short_because.is_empty() == (held >= placed.backup.copies)
}

spec fn tells_reasons(status: BackupStatus, placed: PlacedBackup, departed: Set<Text>) -> Bool {
  was_drawn_short = placed.replicas.size < placed.backup.copies
  status.short_because.has(:no_host_found) == (was_drawn_short and placed.offer_covers_more)
    and status.short_because.has(:offer_too_small)
      == (was_drawn_short and not placed.offer_covers_more)
    and status.short_because.has(:host_left)
      == (copies_held(placed, departed) < placed.replicas.size)
}

spec fn describes(shown: CopyStatus, replica: Replica) -> Bool {
  shown.host == replica.host.name
    and shown.region == replica.site.region
    and shown.provider == replica.site.provider
    and shown.upload_gb == replica.upload_gb
    and shown.upload_minutes == replica.upload_minutes
}

// Whether `status` shows each copy that's still held as it was drawn, and no others.
spec fn tells_copies(status: BackupStatus, placed: PlacedBackup, departed: Set<Text>) -> Bool {
  (every replica in placed.replicas {
    if is_held(replica, departed) {
      any shown in status.copies { describes(shown, replica) }
    }
  })
    and every shown in status.copies {
      any replica in placed.replicas { is_held(replica, departed) and describes(shown, replica) }
    }
}

pub fn statuses(backups: [PlacedBackup], departed: Set<Text>) -> List<BackupStatus> {
  claim result.size == backups.size
  claim every at in 0..backups.size { tells_shortage(result[at], backups[at], departed) }
  claim every at in 0..backups.size { tells_reasons(result[at], backups[at], departed) }
  claim every at in 0..backups.size { tells_copies(result[at], backups[at], departed) }

  backups.map(placed => status_of(placed, departed))
}

fn status_of(placed: PlacedBackup, departed: Set<Text>) -> BackupStatus {
  PlacedBackup { backup, replicas, offer_covers_more } = placed
  held = held_replicas(placed, departed)

  var short_because = List<ShortageReason>()
  if replicas.size < backup.copies {
    short_because.push(if offer_covers_more { :no_host_found } else { :offer_too_small })
  }

  if held.size < replicas.size { short_because.push(:host_left) }

  BackupStatus {
    name: backup.name,
    size_gb: backup.size_gb,
    copies_wanted: backup.copies,
    copies_missing: backup.copies - held.size,
    short_because,
    copies: held.map(copy_status),
  }
}

fn held_replicas(placed: PlacedBackup, departed: Set<Text>) -> List<Replica> {
  placed.replicas.filter(replica => not departed.has(replica.host.id))
}

fn copy_status(replica: Replica) -> CopyStatus {
  Replica { host, site, upload_gb, upload_minutes } = replica
  CopyStatus {
    host: host.name,
    region: site.region,
    provider: site.provider,
    upload_gb,
    upload_minutes,
  }
}

pub type OutageKind = region | provider

pub data Survival { name: Text, copies_left: Int, survives: Bool }

pub data Outage { name: Text, home_is_down: Bool, backups: List<Survival> }
pub Outage is Json

fn OutageKind.of(self, site: Site) -> Text {
  match self {
    :region => site.region
    :provider => site.provider
  }
}

// What would be left if each region, or each provider, that the member depends on went down.
pub fn outages(own: Placements, departed: Set<Text>, kind: OutageKind) -> List<Outage> {
  home = own.home else return []
  var names = Set.of([kind.of(home)])
  for placed in own.backups {
    for replica in held_replicas(placed, departed) { names.add(kind.of(replica.site)) }
  }

  names.keys().sorted().map(name => {
    home_is_down = kind.of(home) == name
    backups = own.backups.map(placed => {
      copies_left = held_replicas(placed, departed).count(replica => kind.of(replica.site) != name)
      Survival {
        name: placed.backup.name,
        copies_left,
        survives: copies_left > 0 or not home_is_down,
      }
    })

    Outage { name, home_is_down, backups }
  })
}
