// What has arrived of one owner's copies in one season, and which of their old copies may go. The
// draw never changes, so this is stored beside it. Each copy is recorded here alone, so its owner
// and its host are told the same. advice.stet explains the words for old copies.
import server/members { Members }
import server/store
import ./declaration { Backup, BackupSize, Declaration }
import ./label
import ./placement { Listing, PlacedBackup, Placements }

// One of an owner's copies. It goes by the host's account, since a namesake starts afresh.
pub data CopyId { host_id: Text, backup_key: Text }

pub fn CopyId.new(host_id: Str, backup: Str) -> CopyId {
  CopyId { host_id, backup_key: label.key(backup) }
}

pub type Handover {
  // The drawn copies that are stored, each with what it holds. That's the smallest size that it's
  // been drawn at since it was last confirmed, counting the size then.
  pub readonly stored: Map<CopyId, BackupSize> = Map(),
  // The old copies that may be deleted, for any reason but that their owner or host has left.
  pub readonly released: Set<CopyId> = Set(),
  // The copies that were stored when this season's draw ended them. It's none only if that was
  // never recorded, and then upgrade.stet works it out.
  pub readonly ended_stored: Set<CopyId>? = none,
  // The older copies that this season's draw said to keep. This never changes afterward, so the
  // next draw can rely on it while members go on confirming.
  pub readonly held_over: Set<CopyId> = Set(),
}

pub Handover is store.Row
pub Handover is Equal

pub fn Handover.new() -> Handover { Handover {} }

spec fn is_drawn(id: CopyId, own: Placements) -> Bool {
  any placed in own.backups { has_copy(placed, id) }
}

spec fn has_copy(placed: PlacedBackup, id: CopyId) -> Bool {
  label.key(placed.backup.name) == id.backup_key
    and any replica in placed.replicas { replica.host.id == id.host_id }
}

spec fn has_ended(id: CopyId, own: Placements) -> Bool {
  any each in own.no_longer_stored {
    each.buddy.id == id.host_id and label.key(each.backup) == id.backup_key
  }
}

// Whether the copy has ended, and its backup is declared and has as many whole copies as its owner
// wants.
spec fn is_replaced(
  id: CopyId,
  own: Placements,
  stored: Map<CopyId, BackupSize>,
  club: Members,
) -> Bool {
  has_ended(id, own) and any placed in own.backups {
    label.key(placed.backup.name) == id.backup_key
      and whole_copies(placed, stored, club) >= placed.backup.copies
  }
}

spec fn has_whole_copy(
  backup_key: Text,
  own: Placements,
  stored: Map<CopyId, BackupSize>,
  club: Members,
) -> Bool {
  any placed in own.backups {
    label.key(placed.backup.name) == backup_key and whole_copies(placed, stored, club) > 0
  }
}

// A copy is whole if it's drawn at a current member, stored, and has nothing left to send.
spec fn whole_copies(placed: PlacedBackup, stored: Map<CopyId, BackupSize>, club: Members) -> Int {
  opaque
  backup_key = label.key(placed.backup.name)
  placed.replicas.count(replica => {
    club.get(replica.host.id) is not none
      and stored.get(CopyId { host_id: replica.host.id, backup_key }) is some(stored_gb)
      and stored_gb >= placed.backup.size_gb
  })
}

// Whether it's an old copy that was stored when it ended, and hasn't been released.
spec fn Handover.may_hold_over(self, id: CopyId) -> Bool {
  (@held_over.has(id) or (@ended_stored is some(ended) and ended.has(id))) and not @released.has(id)
}

spec fn is_declared(backup_key: Text, own: Placements, earlier_backups: [Backup]) -> Bool {
  (any placed in own.backups { label.key(placed.backup.name) == backup_key })
    or any backup in earlier_backups { label.key(backup.name) == backup_key }
}

spec fn is_unwanted(owner_id: Text, host_id: Text, declarations: Map<Text, Declaration>) -> Bool {
  is_avoided_by(owner_id, host_id, declarations) or is_avoided_by(host_id, owner_id, declarations)
}

spec fn is_avoided_by(
  member_id: Text,
  other_id: Text,
  declarations: Map<Text, Declaration>,
) -> Bool {
  declarations.get(other_id) is some(other) and any person in other.avoid { person.id == member_id }
}

// Returns none if the owner's list, `own`, has no such drawn copy.
pub fn Handover.confirmed(self, id: CopyId, own: Placements, club: Members) -> Handover? {
  claim (result is not none) == is_drawn(id, own)
  claim if result is some(next) {
    (any placed in own.backups {
      has_copy(placed, id) and next.stored.get(id) == placed.backup.size_gb
    }) and every other: CopyId { other == id or next.stored.get(other) == @stored.get(other) }
  }

  claim if result is some(next) {
    every other: CopyId {
      next.released.has(other)
        == (@released.has(other)
          or is_replaced(other, own, next.stored, club)
          or (@held_over.has(other) and has_whole_copy(other.backup_key, own, next.stored, club)))
    }
  }

  // It never has a host delete a copy of a backup that would be left with no whole one.
  claim if result is some(next) {
    next.held_over == @held_over
      and next.ended_stored == @ended_stored
      and every other in next.released {
        @released.has(other) or has_whole_copy(other.backup_key, own, next.stored, club)
      }
  }

  placed = try own.backups.first_where(placed => {
    label.key(placed.backup.name) == id.backup_key
      and placed.replicas.any(replica => replica.host.id == id.host_id)
  })

  var next = copy self
  next.stored[id] = placed.backup.size_gb
  next.released.extend(replaced_copies(own, next.stored, club))
  next.released.extend(with_whole_copy(@held_over, own, next.stored, club))
  next
}

// Those of these copies whose backups have a whole one.
fn with_whole_copy(
  copies: Set<CopyId>,
  own: Placements,
  stored: Map<CopyId, BackupSize>,
  club: Members,
) -> List<CopyId> {
  claim every id: CopyId {
    result.has(id) == (copies.has(id) and has_whole_copy(id.backup_key, own, stored, club))
  }

  safe = keys_with_whole_copy(own, stored, club)
  copies.keys().filter(id => safe.has(id.backup_key))
}

fn keys_with_whole_copy(
  own: Placements,
  stored: Map<CopyId, BackupSize>,
  club: Members,
) -> List<Text> {
  claim every key: Text { result.has(key) == has_whole_copy(key, own, stored, club) }

  own.backups
    .filter(placed => count_whole(placed, stored, club) > 0)
    .map(placed => label.key(placed.backup.name))
}

fn replaced_copies(
  own: Placements,
  stored: Map<CopyId, BackupSize>,
  club: Members,
) -> List<CopyId> {
  claim every id: CopyId { result.has(id) == is_replaced(id, own, stored, club) }

  complete = own.backups.filter(placed => count_whole(placed, stored, club) >= placed.backup.copies)
  keys = complete.map(placed => label.key(placed.backup.name))
  ended_copies(own).filter(id => keys.has(id.backup_key))
}

fn count_whole(placed: PlacedBackup, stored: Map<CopyId, BackupSize>, club: Members) -> Int {
  claim result == whole_copies(placed, stored, club)

  backup_key = label.key(placed.backup.name)
  placed.replicas.count(replica => {
    stored_gb = stored.get(CopyId { host_id: replica.host.id, backup_key }) else 0
    stored_gb >= placed.backup.size_gb and club.get(replica.host.id) is not none
  })
}

pub fn drawn_sizes(own: Placements) -> Map<CopyId, BackupSize> {
  claim every id: CopyId { result.has(id) == is_drawn(id, own) }
  claim every id, size_gb in result {
    any placed in own.backups { has_copy(placed, id) and size_gb == placed.backup.size_gb }
  }

  Map.of_pairs(own.backups.flat_map(copies_of))
}

fn copies_of(placed: PlacedBackup) -> List<(CopyId, BackupSize)> {
  claim every id: CopyId {
    (any each in result { each.0 == id }) == has_copy(placed, id)
  }

  claim every each in result { each.1 == placed.backup.size_gb }

  backup_key = label.key(placed.backup.name)
  placed.replicas.map(
    replica => (CopyId { host_id: replica.host.id, backup_key }, placed.backup.size_gb)
  )
}

pub fn ended_copies(own: Placements) -> List<CopyId> {
  claim every id: CopyId { result.has(id) == has_ended(id, own) }

  own.no_longer_stored.map(each => CopyId(each.buddy.id, each.backup))
}

pub fn Handover.report_gone(edit self, id: CopyId, listing: Listing) {
  claim if listing is :drawn { not @stored.has(id) }
  claim @held_over == old @held_over and @ended_stored == old @ended_stored
  claim every other: CopyId {
    other == id or @stored.get(other) == (old @stored).get(other)
  }

  claim every other: CopyId {
    @released.has(other) == ((old @released).has(other) or (other == id and listing is :old))
  }

  match listing {
    :drawn => _ = @stored.swap_remove(id)
    :old => @released.add(id)
  }
}

// How the next season starts, which has these declarations, and `own` as the owner's list.
// `earlier_backups` are those that the owner declared in this handover's season.
pub fn Handover.carried_into(
  self,
  owner_id: Text,
  own: Placements,
  earlier_backups: [Backup],
  declarations: Map<Text, Declaration>,
  club: Members,
) -> Handover {
  claim every id: CopyId {
    result.stored.has(id) == (is_drawn(id, own) and @stored.has(id))
  }

  // A host keeps only what's drawn, so a copy holds no more than that, or than it did before.
  claim every id, stored_gb in result.stored {
    @stored.get(id) is some(earlier_gb) and any placed in own.backups {
      has_copy(placed, id) and stored_gb == min(earlier_gb, placed.backup.size_gb)
    }
  }

  claim every id: CopyId {
    result.released.has(id)
      == (is_replaced(id, own, result.stored, club)
        or (has_ended(id, own) and is_unwanted(owner_id, id.host_id, declarations)))
  }

  claim result.ended_stored is some(ended)
    and every id: CopyId { ended.has(id) == (@stored.has(id) and not is_drawn(id, own)) }

  claim every id: CopyId {
    result.held_over.has(id)
      == (@may_hold_over(id)
        and not is_drawn(id, own)
        and not has_whole_copy(id.backup_key, own, result.stored, club)
        and is_declared(id.backup_key, own, earlier_backups)
        and not is_unwanted(owner_id, id.host_id, declarations)
        and club.get(id.host_id) is not none)
  }

  // It never has a host delete a copy of a backup that has no whole one, unless they've fallen out.
  claim every id in result.released {
    has_whole_copy(id.backup_key, own, result.stored, club)
      or is_unwanted(owner_id, id.host_id, declarations)
  }

  drawn = drawn_sizes(own)
  var stored = Map<CopyId, BackupSize>()
  for id, stored_gb in @stored {
    if drawn.get(id) is some(size_gb) { stored[id] = min(stored_gb, size_gb) }
  }

  unwanted = ended_copies(own).filter(id => either_avoids(declarations, owner_id, id.host_id))
  released = Set.of(replaced_copies(own, stored, club) + unwanted)

  (safe, declared) = (keys_with_whole_copy(own, stored, club), declared_keys(own, earlier_backups))
  held_over = Set.of(@hold_over_candidates().filter(id => {
    not drawn.has(id)
      and not safe.has(id.backup_key)
      and declared.has(id.backup_key)
      and not either_avoids(declarations, owner_id, id.host_id)
      and club.get(id.host_id) is not none
  }))

  Handover { stored, released, ended_stored: @stored_outside(drawn), held_over }
}

fn Handover.hold_over_candidates(self) -> List<CopyId> {
  claim every id: CopyId { result.has(id) == @may_hold_over(id) }

  ended = @ended_stored?.keys() else []
  (@held_over.keys() + ended).filter(id => not @released.has(id))
}

pub fn Handover.stored_outside(self, drawn: Map<CopyId, BackupSize>) -> Set<CopyId> {
  claim every id: CopyId { result.has(id) == (@stored.has(id) and not drawn.has(id)) }

  Set.of(@stored.keys().filter(id => not drawn.has(id)))
}

fn declared_keys(own: Placements, earlier_backups: [Backup]) -> List<Text> {
  claim every key: Text { result.has(key) == is_declared(key, own, earlier_backups) }

  own.backups.map(placed => label.key(placed.backup.name))
    + earlier_backups.map(backup => label.key(backup.name))
}

fn either_avoids(declarations: Map<Text, Declaration>, owner_id: Text, host_id: Text) -> Bool {
  claim result == is_unwanted(owner_id, host_id, declarations)

  avoids(declarations, owner_id, host_id) or avoids(declarations, host_id, owner_id)
}

fn avoids(declarations: Map<Text, Declaration>, member_id: Str, other_id: Str) -> Bool {
  declarations.get(member_id) is some(own) and own.avoid.any(person => person.id == other_id)
}

pub fn Handover.with_ended_stored(self, ended_stored: Set<CopyId>) -> Handover {
  require @ended_stored is none

  Handover { ..self, ended_stored }
}

// What's kept of an owner who has left, if their hosts' lists in earlier seasons need any of it.
pub fn Handover.advice_only(self) -> Handover? {
  if @released.is_empty() and @held_over.is_empty() { return none }
  Handover { ..self, stored: Map(), ended_stored: Set() }
}

pub fn Handover.keeps_advice_of(self, earlier: Handover) -> Bool {
  @released.has_all(earlier.released) and @held_over == earlier.held_over
}

// Whether it differs from `earlier` by no more than that copies at this host are gone.
pub fn Handover.only_loses_at(self, host_id: Str, earlier: Handover) -> Bool {
  @stored.all((id, size_gb) => earlier.stored.get(id) == size_gb)
    and earlier.stored.all((id, _) => @stored.has(id) or id.host_id == host_id)
    and @released.all(id => earlier.released.has(id) or id.host_id == host_id)
    and @ended_stored == earlier.ended_stored
}

// These two sets are usually empty, and a name's key is slow to make for each line of a long list.
pub fn Handover.is_released(self, host_id: Str, backup: Str) -> Bool {
  not @released.is_empty() and @released.has(CopyId(host_id, backup))
}

pub fn Handover.is_held_over(self, host_id: Str, backup: Str) -> Bool {
  not @held_over.is_empty() and @held_over.has(CopyId(host_id, backup))
}
