// The placement rules of NOTES.md, stated of a season's declarations and placement lists as they're
// stored. Both are keyed by member id. Only claims use these, and they call none of the code that
// they judge.
import ./declaration { Declaration }
import ./placement { Arrangement, PlacedBackup, Placements, Replica }

pub spec fn are_kept(declarations: Map<Text, Declaration>, lists: Map<Text, Placements>) -> Bool {
  (every id, _ in declarations { lists.has(id) })
    and every id, list in lists { list_keeps_rules(id, list, declarations) }
}

// Whether the list has just the backups that its member declared, each well placed, and has them
// neither host nor receive more than they offered.
pub spec fn list_keeps_rules(
  id: Text,
  list: Placements,
  declarations: Map<Text, Declaration>,
) -> Bool {
  own = declarations.get(id) else return list.backups.size == 0 and list.hosting.size == 0
  list.backups.map(placed => placed.backup) == own.backups
    and list.hosting.sum(hosted => hosted.size_gb) <= own.offered_gb
    and list.backups.sum(placed => placed.backup.size_gb * placed.replicas.size) <= own.offered_gb
    and every placed in list.backups { is_well_placed(id, placed, declarations) }
}

pub spec fn is_well_placed(
  owner_id: Text,
  placed: PlacedBackup,
  declarations: Map<Text, Declaration>,
) -> Bool {
  are_apart(placed.replicas)
    and every replica in placed.replicas { is_welcome(owner_id, replica, declarations) }
}

pub spec fn are_apart(replicas: [Replica]) -> Bool {
  every i in 0..replicas.size {
    every j in 0..i {
      replicas[i].site.region != replicas[j].site.region
        and replicas[i].site.provider != replicas[j].site.provider
    }
  }
}

// Whether the copy is at the site that another member declared, and neither avoids the other.
pub spec fn is_welcome(
  owner_id: Text,
  replica: Replica,
  declarations: Map<Text, Declaration>,
) -> Bool {
  owner = declarations.get(owner_id) else return false
  host = declarations.get(replica.host.id) else return false
  replica.site == host.site
    and replica.host.id != owner_id
    and (every person in owner.avoid { person.id != replica.host.id })
    and every person in host.avoid { person.id != owner_id }
}
