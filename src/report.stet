// A member's report: which backups are short or unfinished, and what each outage would leave.
import json { Json }
import ./backup_status {
  BackupStatus, copies_stored, current_copies, current_replicas, has_current_host, is_stored,
  stored_replicas, tells_shortage,
}
import ./declaration { Site }
import ./label
import ./placement { PlacedBackup, Placements }
import ./progress { Progress }

pub type OutageKind = region | provider

pub data Survival {
  name: Text,
  copies_left: Int,
  survives: Bool,
  stored_left: Int,
  survives_now: Bool,
}

pub data Outage { name: Text, home_is_down: Bool, backups: List<Survival> }
pub Outage is Json

fn OutageKind.of(self, site: Site) -> Text {
  match self {
    :region => site.region
    :provider => site.provider
  }
}

spec fn is_hit(site: Site, kind: OutageKind, name: Text) -> Bool {
  if kind is :region { site.region == name } else { site.provider == name }
}

// The stored copies that the outage of this region or provider would leave.
spec fn stored_outside(
  placed: PlacedBackup,
  progress: Progress,
  kind: OutageKind,
  name: Text,
) -> Int {
  backup_key = label.key(placed.backup.name)
  placed.replicas.count(
    replica => is_stored(replica, backup_key, progress) and not is_hit(replica.site, kind, name)
  )
}

spec fn tells_left(
  shown: Survival,
  placed: PlacedBackup,
  progress: Progress,
  kind: OutageKind,
  name: Text,
  home_is_down: Bool,
) -> Bool {
  opaque
  shown.name == placed.backup.name
    and shown.copies_left == placed.replicas.count(replica => {
      has_current_host(replica, progress) and not is_hit(replica.site, kind, name)
    })
    and shown.survives == (shown.copies_left > 0 or not home_is_down)
    and shown.stored_left == stored_outside(placed, progress, kind, name)
    and shown.survives_now == (shown.stored_left > 0 or not home_is_down)
}

// Whether `outage` says what it would leave of every backup.
spec fn tells_survival(
  outage: Outage,
  own: Placements,
  progress: Progress,
  kind: OutageKind,
) -> Bool {
  outage.home_is_down == (own.home is some(home) and is_hit(home, kind, outage.name))
    and outage.backups.size == own.backups.size
    and every at, placed in own.backups {
      tells_left(outage.backups[at], placed, progress, kind, outage.name, outage.home_is_down)
    }
}

// Whether `listed` has the outage of the member's home and of each host, and is right about each.
spec fn tells_outages(
  listed: [Outage],
  own: Placements,
  progress: Progress,
  kind: OutageKind,
) -> Bool {
  home = own.home else return listed.size == 0
  (every outage in listed { tells_survival(outage, own, progress, kind) })
    and (any outage in listed { is_hit(home, kind, outage.name) })
    and every placed in own.backups {
      every replica in placed.replicas {
        if has_current_host(replica, progress) {
          any outage in listed { is_hit(replica.site, kind, outage.name) }
        }
      }
    }
}

fn names_at_stake(
  home: Site,
  backups: [PlacedBackup],
  progress: Progress,
  kind: OutageKind,
) -> List<Text> {
  claim result.has(kind.of(home))
  claim every placed in backups {
    every replica in placed.replicas {
      if has_current_host(replica, progress) { result.has(kind.of(replica.site)) }
    }
  }

  var names = Set.of([kind.of(home)])
  for done, placed in backups {
    invariant every at in 0..done {
      every replica in backups[at].replicas {
        if has_current_host(replica, progress) { names.has(kind.of(replica.site)) }
      }
    }

    names.extend(current_replicas(placed, progress).map(replica => kind.of(replica.site)))
  }

  names.keys().sorted()
}

// What would be left if each region, or each provider, that the member depends on went down.
fn outages(own: Placements, progress: Progress, kind: OutageKind) -> List<Outage> {
  claim tells_outages(result, own, progress, kind)

  home = own.home else return []
  names_at_stake(home, own.backups, progress, kind).map(name => {
    home_is_down = kind.of(home) == name
    backups = own.backups.map(placed => survival(placed, progress, kind, name, home_is_down))
    Outage { name, home_is_down, backups }
  })
}

fn survival(
  placed: PlacedBackup,
  progress: Progress,
  kind: OutageKind,
  name: Text,
  home_is_down: Bool,
) -> Survival {
  claim tells_left(result, placed, progress, kind, name, home_is_down)

  copies_left = current_replicas(placed, progress).count(replica => kind.of(replica.site) != name)
  stored_left = count_stored_outside(placed, progress, kind, name)
  Survival {
    name: placed.backup.name,
    copies_left,
    survives: copies_left > 0 or not home_is_down,
    stored_left,
    survives_now: stored_left > 0 or not home_is_down,
  }
}

fn count_stored_outside(
  placed: PlacedBackup,
  progress: Progress,
  kind: OutageKind,
  name: Text,
) -> Int {
  claim result == stored_outside(placed, progress, kind, name)

  stored_replicas(placed, progress).count(replica => kind.of(replica.site) != name)
}

pub data OutageReport {
  short_backups: List<BackupStatus>,
  unfinished_backups: List<BackupStatus>,
  region_outages: List<Outage>,
  provider_outages: List<Outage>,
}

pub OutageReport is Json

// Whether `listed` has every backup that lacks a copy, and no other.
spec fn tells_short_backups(listed: [BackupStatus], own: Placements, progress: Progress) -> Bool {
  (every placed in own.backups {
    if current_copies(placed, progress) < placed.backup.copies {
      any status in listed { tells_shortage(status, placed, progress) }
    }
  })
    and every status in listed {
      status.copies_missing > 0
        and any placed in own.backups { tells_shortage(status, placed, progress) }
    }
}

// Whether `listed` has every backup with a pending copy, and no other.
spec fn tells_unfinished_backups(
  listed: [BackupStatus],
  own: Placements,
  progress: Progress,
) -> Bool {
  (every placed in own.backups {
    if copies_stored(placed, progress) < current_copies(placed, progress) {
      any status in listed { tells_shortage(status, placed, progress) }
    }
  })
    and every status in listed {
      status.copies_stored < status.copies.size
        and any placed in own.backups { tells_shortage(status, placed, progress) }
    }
}

pub spec fn is_true_to(sent: OutageReport, own: Placements, progress: Progress) -> Bool {
  tells_short_backups(sent.short_backups, own, progress)
    and tells_unfinished_backups(sent.unfinished_backups, own, progress)
    and tells_outages(sent.region_outages, own, progress, :region)
    and tells_outages(sent.provider_outages, own, progress, :provider)
}

pub fn outage_report(own: Placements, progress: Progress) -> OutageReport {
  claim is_true_to(result, own, progress)

  backups = backup_status.statuses(own.backups, progress)
  OutageReport {
    short_backups: backups.filter(status => status.copies_missing > 0),
    unfinished_backups: backups.filter(status => status.copies_stored < status.copies.size),
    region_outages: outages(own, progress, :region),
    provider_outages: outages(own, progress, :provider),
  }
}
