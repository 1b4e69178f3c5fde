// What a member privately declares for one season.
import json { Json }
import server/members { Members }
import ./label { Label }

pub const max_gb = 10_000_000
pub const max_copies = 5

pub type Gigabytes = Int where 0 <= it <= max_gb
pub type BackupSize = Int where 1 <= it <= max_gb
pub type CopyCount = Int where 1 <= it <= max_copies
pub type UploadMbps = Int where 1 <= it <= 1_000_000

// A backup is known from one season to the next by its name.
pub data Backup { name: Label, size_gb: BackupSize, copies: CopyCount = 2 }
pub Backup is Json

// The most important backup comes first.
pub type Backups = List<Backup>
  where it.size <= 20 and have_distinct_names(it), "must be up to 20 backups with different names"

fn have_distinct_names(backups: [Backup]) -> Bool {
  label.are_distinct(backups.map(backup => backup.name))
}

// What a household depends on, spelled as in the season's terms.
pub data Site { region: Label, provider: Label }

pub data Person { id: Text, name: Text }

// The account that this person's name now stands for. Compare members by this, and never by a key
// made from their names, since only the accounts can say which names are the same.
pub fn Person.current_id(self, club: Members) -> Text {
  // A member is never taken for another, and someone who has left only for whoever has their name.
  claim result == @id or (club.get(@id) is none and club.any_by_name(@name)?.id == result)
  claim if club.get(@id) is none and club.any_by_name(@name) is some(namesake) {
    result == namesake.id
  }

  if club.get(@id) is not none { return @id }
  club.any_by_name(@name)?.id else @id
}

// A member may ask for their declaration to be renewed in the next season. The renewed one can't
// ask in turn, so someone who has vanished isn't given copies forever.
pub type Renewal = unasked | asked | renewed

pub data Declaration {
  offered_gb: Gigabytes,
  upload_mbps: UploadMbps,
  site: Site,
  avoid: List<Person>,
  backups: Backups,
  renewal: Renewal = :unasked,
}
