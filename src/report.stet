// What a member is told about their backups. A draw never changes, but copies arrive and hosts
// leave the club after it, so these take the member's `progress`. A departed host's copies don't
// count.
import json { Json }
import ./declaration { Site }
import ./handover { CopyId }
import ./label
import ./placement { PlacedBackup, Placements, Replica }
import ./progress { CopyState, Progress }

const megabits_per_gb = 8_000

pub type ShortageReason = offer_too_small | no_host_found | host_left

pub data CopyStatus {
  host: Text,
  region: Text,
  provider: Text,
  state: CopyState,
  upload_gb: Int,
  upload_minutes: Int,
}

pub data BackupStatus {
  name: Text,
  size_gb: Int,
  copies_wanted: Int,
  copies_stored: Int,
  copies_missing: Int,
  short_because: List<ShortageReason>,
  copies: List<CopyStatus>,
}

pub BackupStatus is Json

spec fn has_current_host(replica: Replica, progress: Progress) -> Bool {
  not progress.departed.has(replica.host.id)
}

spec fn current_copies(placed: PlacedBackup, progress: Progress) -> Int {
  placed.replicas.count(replica => has_current_host(replica, progress))
}

spec fn is_stored(replica: Replica, backup_key: Text, progress: Progress) -> Bool {
  has_current_host(replica, progress)
    and progress.stored.has(CopyId { host_id: replica.host.id, backup_key })
}

spec fn copies_stored(placed: PlacedBackup, progress: Progress) -> Int {
  backup_key = label.key(placed.backup.name)
  placed.replicas.count(replica => is_stored(replica, backup_key, progress))
}

// Whether `status` says how many copies the backup lacks, with a reason just if it lacks any.
spec fn tells_shortage(status: BackupStatus, placed: PlacedBackup, progress: Progress) -> Bool {
  current = current_copies(placed, progress)
  status.name == placed.backup.name
    and status.size_gb == placed.backup.size_gb
    and status.copies_wanted == placed.backup.copies
    and status.copies.size == current
    and status.copies_stored == copies_stored(placed, progress)
    and status.copies_missing == placed.backup.copies - current
    and status.short_because.is_empty() == (current >= placed.backup.copies)
}

spec fn tells_reasons(status: BackupStatus, placed: PlacedBackup, progress: Progress) -> Bool {
  was_drawn_short = placed.replicas.size < placed.backup.copies
  status.short_because.has(:no_host_found) == (was_drawn_short and placed.offer_covers_more)
    and status.short_because.has(:offer_too_small)
      == (was_drawn_short and not placed.offer_covers_more)
    and status.short_because.has(:host_left)
      == (current_copies(placed, progress) < placed.replicas.size)
}

spec fn describes(
  shown: CopyStatus,
  replica: Replica,
  placed: PlacedBackup,
  progress: Progress,
) -> Bool {
  opaque
  shown.host == replica.host.name
    and shown.region == replica.site.region
    and shown.provider == replica.site.provider
    and (shown.state is :stored) == is_stored(replica, label.key(placed.backup.name), progress)
    and is_left_to_send(shown.upload_gb, replica, placed, progress)
    and progress.upload_mbps is some(upload_mbps)
    and is_timed_at(shown, upload_mbps)
}

// Whether it's all of a pending copy, or what the backup is larger by than a stored one holds.
spec fn is_left_to_send(
  upload_gb: Int,
  replica: Replica,
  placed: PlacedBackup,
  progress: Progress,
) -> Bool {
  size_gb = placed.backup.size_gb
  match progress.stored.get(CopyId(replica.host.id, placed.backup.name)) {
    none => upload_gb == size_gb
    some(stored_gb) => upload_gb == if size_gb > stored_gb { size_gb - stored_gb } else { 0 }
  }
}

// Whether `upload_minutes` is the fewest whole minutes in which this speed sends `upload_gb`.
spec fn is_timed_at(shown: CopyStatus, upload_mbps: Int) -> Bool {
  (megabits, per_minute) = (shown.upload_gb * 8_000, upload_mbps * 60)
  (shown.upload_minutes - 1) * per_minute < megabits <= shown.upload_minutes * per_minute
}

// Whether `copies` shows each copy at a current host as it was drawn, and no others.
spec fn tells_copies(copies: [CopyStatus], placed: PlacedBackup, progress: Progress) -> Bool {
  (every replica in placed.replicas {
    if has_current_host(replica, progress) {
      any shown in copies { describes(shown, replica, placed, progress) }
    }
  })
    and every shown in copies {
      any replica in placed.replicas {
        has_current_host(replica, progress) and describes(shown, replica, placed, progress)
      }
    }
}

pub spec fn tells_backups(
  listed: [BackupStatus],
  backups: [PlacedBackup],
  progress: Progress,
) -> Bool {
  listed.size == backups.size and every at, placed in backups {
    tells_shortage(listed[at], placed, progress)
      and tells_reasons(listed[at], placed, progress)
      and tells_copies(listed[at].copies, placed, progress)
  }
}

pub fn statuses(backups: [PlacedBackup], progress: Progress) -> List<BackupStatus> {
  claim tells_backups(result, backups, progress)

  backups.map(placed => status_of(placed, progress))
}

fn status_of(placed: PlacedBackup, progress: Progress) -> BackupStatus {
  claim tells_shortage(result, placed, progress)
  claim tells_reasons(result, placed, progress)
  claim tells_copies(result.copies, placed, progress)

  PlacedBackup { backup, replicas, offer_covers_more } = placed
  current = current_replicas(placed, progress)

  var short_because = List<ShortageReason>()
  if replicas.size < backup.copies {
    short_because.push(if offer_covers_more { :no_host_found } else { :offer_too_small })
  }

  if current.size < replicas.size { short_because.push(:host_left) }

  BackupStatus {
    name: backup.name,
    size_gb: backup.size_gb,
    copies_wanted: backup.copies,
    copies_stored: stored_replicas(placed, progress).size,
    copies_missing: backup.copies - current.size,
    short_because,
    copies: copy_statuses(placed, progress),
  }
}

fn copy_statuses(placed: PlacedBackup, progress: Progress) -> List<CopyStatus> {
  claim result.size == current_copies(placed, progress) and tells_copies(result, placed, progress)

  // The draw's order would tell the owner which host is faster or has more room.
  current_replicas(placed, progress)
    .map(replica => copy_status(replica, placed, progress))
    .sorted_by(shown => shown.host[..])
}

fn current_replicas(placed: PlacedBackup, progress: Progress) -> List<Replica> {
  placed.replicas.filter(replica => not progress.departed.has(replica.host.id))
}

fn stored_replicas(placed: PlacedBackup, progress: Progress) -> List<Replica> {
  claim result.size == copies_stored(placed, progress)

  backup_key = label.key(placed.backup.name)
  placed.replicas.filter(replica => {
    host_id = replica.host.id
    not progress.departed.has(host_id) and progress.stored.has(CopyId { host_id, backup_key })
  })
}

fn copy_status(replica: Replica, placed: PlacedBackup, progress: Progress) -> CopyStatus {
  claim if has_current_host(replica, progress) { describes(result, replica, placed, progress) }

  backup = placed.backup
  Replica { host, site } = replica
  stored_gb = progress.stored.get(CopyId(host.id, backup.name))
  upload_gb = max(backup.size_gb - (stored_gb else 0), 0)
  upload_mbps = progress.upload_mbps else panic("a member who has a copy has declared")
  CopyStatus {
    host: host.name,
    region: site.region,
    provider: site.provider,
    state: if stored_gb is none { :pending } else { :stored },
    upload_gb,
    upload_minutes: (upload_gb * megabits_per_gb).ceil_div(upload_mbps * 60),
  }
}

pub type OutageKind = region | provider

pub data Survival {
  name: Text,
  copies_left: Int,
  survives: Bool,
  stored_left: Int,
  survives_now: Bool,
}

pub data Outage { name: Text, home_is_down: Bool, backups: List<Survival> }
pub Outage is Json

fn OutageKind.of(self, site: Site) -> Text {
  match self {
    :region => site.region
    :provider => site.provider
  }
}

spec fn is_hit(site: Site, kind: OutageKind, name: Text) -> Bool {
  if kind is :region { site.region == name } else { site.provider == name }
}

// The stored copies that the outage of this region or provider would leave.
spec fn stored_outside(
  placed: PlacedBackup,
  progress: Progress,
  kind: OutageKind,
  name: Text,
) -> Int {
  backup_key = label.key(placed.backup.name)
  placed.replicas.count(
    replica => is_stored(replica, backup_key, progress) and not is_hit(replica.site, kind, name)
  )
}

spec fn tells_left(
  shown: Survival,
  placed: PlacedBackup,
  progress: Progress,
  kind: OutageKind,
  name: Text,
  home_is_down: Bool,
) -> Bool {
  opaque
  shown.name == placed.backup.name
    and shown.copies_left == placed.replicas.count(replica => {
      has_current_host(replica, progress) and not is_hit(replica.site, kind, name)
    })
    and shown.survives == (shown.copies_left > 0 or not home_is_down)
    and shown.stored_left == stored_outside(placed, progress, kind, name)
    and shown.survives_now == (shown.stored_left > 0 or not home_is_down)
}

// Whether `outage` says what it would leave of every backup.
spec fn tells_survival(
  outage: Outage,
  own: Placements,
  progress: Progress,
  kind: OutageKind,
) -> Bool {
  outage.home_is_down == (own.home is some(home) and is_hit(home, kind, outage.name))
    and outage.backups.size == own.backups.size
    and every at, placed in own.backups {
      tells_left(outage.backups[at], placed, progress, kind, outage.name, outage.home_is_down)
    }
}

// Whether `listed` has the outage of the member's home and of each host, and is right about each.
spec fn tells_outages(
  listed: [Outage],
  own: Placements,
  progress: Progress,
  kind: OutageKind,
) -> Bool {
  home = own.home else return listed.size == 0
  (every outage in listed { tells_survival(outage, own, progress, kind) })
    and (any outage in listed { is_hit(home, kind, outage.name) })
    and every placed in own.backups {
      every replica in placed.replicas {
        if has_current_host(replica, progress) {
          any outage in listed { is_hit(replica.site, kind, outage.name) }
        }
      }
    }
}

fn names_at_stake(
  home: Site,
  backups: [PlacedBackup],
  progress: Progress,
  kind: OutageKind,
) -> List<Text> {
  claim result.has(kind.of(home))
  claim every placed in backups {
    every replica in placed.replicas {
      if has_current_host(replica, progress) { result.has(kind.of(replica.site)) }
    }
  }

  var names = Set.of([kind.of(home)])
  for done, placed in backups {
    invariant every at in 0..done {
      every replica in backups[at].replicas {
        if has_current_host(replica, progress) { names.has(kind.of(replica.site)) }
      }
    }

    names.extend(current_replicas(placed, progress).map(replica => kind.of(replica.site)))
  }

  names.keys().sorted()
}

// What would be left if each region, or each provider, that the member depends on went down.
fn outages(own: Placements, progress: Progress, kind: OutageKind) -> List<Outage> {
  claim tells_outages(result, own, progress, kind)

  home = own.home else return []
  names_at_stake(home, own.backups, progress, kind).map(name => {
    home_is_down = kind.of(home) == name
    backups = own.backups.map(placed => survival(placed, progress, kind, name, home_is_down))
    Outage { name, home_is_down, backups }
  })
}

fn survival(
  placed: PlacedBackup,
  progress: Progress,
  kind: OutageKind,
  name: Text,
  home_is_down: Bool,
) -> Survival {
  claim tells_left(result, placed, progress, kind, name, home_is_down)

  copies_left = current_replicas(placed, progress).count(replica => kind.of(replica.site) != name)
  stored_left = count_stored_outside(placed, progress, kind, name)
  Survival {
    name: placed.backup.name,
    copies_left,
    survives: copies_left > 0 or not home_is_down,
    stored_left,
    survives_now: stored_left > 0 or not home_is_down,
  }
}

fn count_stored_outside(
  placed: PlacedBackup,
  progress: Progress,
  kind: OutageKind,
  name: Text,
) -> Int {
  claim result == stored_outside(placed, progress, kind, name)

  stored_replicas(placed, progress).count(replica => kind.of(replica.site) != name)
}

pub data OutageReport {
  short_backups: List<BackupStatus>,
  unfinished_backups: List<BackupStatus>,
  region_outages: List<Outage>,
  provider_outages: List<Outage>,
}

pub OutageReport is Json

// Whether `listed` has every backup that lacks a copy, and no other.
spec fn tells_short_backups(listed: [BackupStatus], own: Placements, progress: Progress) -> Bool {
  (every placed in own.backups {
    if current_copies(placed, progress) < placed.backup.copies {
      any status in listed { tells_shortage(status, placed, progress) }
    }
  })
    and every status in listed {
      status.copies_missing > 0
        and any placed in own.backups { tells_shortage(status, placed, progress) }
    }
}

// Whether `listed` has every backup with a pending copy, and no other.
spec fn tells_unfinished_backups(
  listed: [BackupStatus],
  own: Placements,
  progress: Progress,
) -> Bool {
  (every placed in own.backups {
    if copies_stored(placed, progress) < current_copies(placed, progress) {
      any status in listed { tells_shortage(status, placed, progress) }
    }
  })
    and every status in listed {
      status.copies_stored < status.copies.size
        and any placed in own.backups { tells_shortage(status, placed, progress) }
    }
}

pub spec fn is_true_to(sent: OutageReport, own: Placements, progress: Progress) -> Bool {
  tells_short_backups(sent.short_backups, own, progress)
    and tells_unfinished_backups(sent.unfinished_backups, own, progress)
    and tells_outages(sent.region_outages, own, progress, :region)
    and tells_outages(sent.provider_outages, own, progress, :provider)
}

pub fn outage_report(own: Placements, progress: Progress) -> OutageReport {
  claim is_true_to(result, own, progress)

  backups = statuses(own.backups, progress)
  OutageReport {
    short_backups: backups.filter(status => status.copies_missing > 0),
    unfinished_backups: backups.filter(status => status.copies_stored < status.copies.size),
    region_outages: outages(own, progress, :region),
    provider_outages: outages(own, progress, :provider),
  }
}
