// What has arrived of one owner's copies in one season. The draw never changes, so this is stored
// beside it. Each copy is recorded here alone, so its owner and its host are told the same.
import server/store
import ./declaration { BackupSize }
import ./label
import ./placement { Placements }

// One of an owner's copies. It goes by the host's account, since a namesake starts afresh.
pub data CopyId { host_id: Text, backup_key: Text }

pub fn CopyId.new(host_id: Str, backup: Str) -> CopyId {
  CopyId { host_id, backup_key: label.key(backup) }
}

pub type Handover {
  // The drawn copies that are stored, each with its backup's size when it was last confirmed.
  pub readonly stored: Map<CopyId, BackupSize> = Map(),
}

pub Handover is store.Row
pub Handover is Equal

pub fn Handover.new() -> Handover { Handover {} }

spec fn is_drawn(id: CopyId, own: Placements) -> Bool {
  any placed in own.backups { has_copy(placed, id) }
}

spec fn has_copy(placed: placement.PlacedBackup, id: CopyId) -> Bool {
  label.key(placed.backup.name) == id.backup_key
    and any replica in placed.replicas { replica.host.id == id.host_id }
}

// Returns none if the owner's list, `own`, has no such drawn copy.
pub fn Handover.confirmed(self, id: CopyId, own: Placements) -> Handover? {
  claim (result is not none) == is_drawn(id, own)
  claim if result is some(next) {
    (any placed in own.backups {
      has_copy(placed, id) and next.stored.get(id) == placed.backup.size_gb
    }) and every other: CopyId { other == id or next.stored.get(other) == @stored.get(other) }
  }

  placed = try own.backups.first_where(placed => {
    label.key(placed.backup.name) == id.backup_key
      and placed.replicas.any(replica => replica.host.id == id.host_id)
  })

  var next = copy self
  next.stored[id] = placed.backup.size_gb
  next
}

pub fn Handover.report_gone(edit self, id: CopyId) {
  claim not @stored.has(id)
  claim every other: CopyId {
    other == id or @stored.get(other) == (old @stored).get(other)
  }

  _ = @stored.swap_remove(id)
}

// How the next season starts, if `own` is the owner's list in it.
pub fn Handover.carried_into(self, own: Placements) -> Handover {
  claim every id: CopyId {
    result.stored.get(id) == if is_drawn(id, own) { @stored.get(id) } else { none }
  }

  drawn = Set.of(own.stored().map(each => CopyId(each.buddy.id, each.backup)))
  Handover { stored: @stored.filter((id, _) => drawn.has(id)) }
}
