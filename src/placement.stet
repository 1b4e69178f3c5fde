// What a draw gives one member.
import server/store
import ./declaration { Backup, BackupSize, Person, Site }
import ./label { Label }

// One copy of a backup.
pub data Replica { host: Person, site: Site }
pub Replica is store.Row { removed = ["upload_gb", "upload_minutes"] }

pub data PlacedBackup {
  backup: Backup,
  replicas: List<Replica>,
  // Whether its owner's offer would have covered one more copy.
  offer_covers_more: Bool,
} where replicas.size <= backup.copies

// A copy as one side sees it. `buddy` is the other side.
pub data Arrangement { buddy: Person, backup: Label, size_gb: BackupSize }

pub data Placements {
  home: Site? = none,  // This is none for a member who sat the season out.
  backups: List<PlacedBackup> = [],
  hosting: List<Arrangement> = [],
  // Last season's copies that have ended, as an owner and as a host.
  no_longer_stored: List<Arrangement> = [],
  no_longer_hosting: List<Arrangement> = [],
  // This is false if those ended before the server gave advice on them.
  has_advice: Bool = false,
  // The copies that were already old on last season's list, as an owner and as a host.
  older_stored: List<Arrangement> = [],
  older_hosting: List<Arrangement> = [],
}

pub Placements is store.Row {
  older_stored as "expired_stored"
  older_hosting as "expired_hosting"
}

// Whether a copy is part of this season's draw. advice.stet has the kinds of old copy.
pub type Listing = drawn | old

pub fn Placements.listing_as_owner(self, host_id: Str, backup_key: Str) -> Listing? {
  if mentions(@drawn_copies(), host_id, backup_key) { return :drawn }
  if mentions(@no_longer_stored, host_id, backup_key) { return :old }
  if mentions(@older_stored, host_id, backup_key) { :old } else { none }
}

pub fn Placements.listing_as_host(self, owner_id: Str, backup_key: Str) -> Listing? {
  if mentions(@hosting, owner_id, backup_key) { return :drawn }
  if mentions(@no_longer_hosting, owner_id, backup_key) { return :old }
  if mentions(@older_hosting, owner_id, backup_key) { :old } else { none }
}

fn mentions(lines: [Arrangement], buddy_id: Str, backup_key: Str) -> Bool {
  lines.any(each => each.buddy.id == buddy_id and label.key(each.backup) == backup_key)
}

// The member's copies at other houses, whether they're pending or stored.
pub fn Placements.drawn_copies(self) -> List<Arrangement> {
  claim result.sum(each => each.size_gb)
    == @backups.sum(placed => placed.backup.size_gb * placed.replicas.size)
  claim every placed in @backups {
    every replica in placed.replicas {
      any each in result { each.buddy == replica.host }
    }
  }

  @backups.flat_map(placed => placed.replicas.map(replica => {
    Arrangement { buddy: replica.host, backup: placed.backup.name, size_gb: placed.backup.size_gb }
  }))
}

pub fn Placements.backup_named(self, name: Str) -> read PlacedBackup? {
  key = label.key(name)
  @backups.first_where(placed => label.key(placed.backup.name) == key)
}
