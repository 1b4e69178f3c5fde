// The placement rules of NOTES.md, stated of a season's declarations and placement lists as they're
// stored. Both are keyed by member id. Only claims use these. They share just `label.key`,
// `CopyId.new` and `Person.current_id` with the code that they judge.
import server/members { Members }
import ./declaration { Declaration }
import ./handover { CopyId }
import ./label
import ./placement { Arrangement, PlacedBackup, Placements, Replica }

pub spec fn is_sound_draw(
  declarations: Map<Text, Declaration>,
  lists: Map<Text, Placements>,
) -> Bool {
  are_kept(declarations, lists)
    and hosts_are_told(lists)
    and owners_are_told(lists)
    and every id, own in declarations { lists.get(id) is some(list) and fits_its_member(list, own) }
}

pub spec fn are_kept(declarations: Map<Text, Declaration>, lists: Map<Text, Placements>) -> Bool {
  (every id, _ in declarations { lists.has(id) })
    and every id, list in lists { list_keeps_rules(id, list, declarations) }
}

// Whether the list has just the backups that its member declared, each well placed, and has them
// neither host nor receive more than they offered.
pub spec fn list_keeps_rules(
  id: Text,
  list: Placements,
  declarations: Map<Text, Declaration>,
) -> Bool {
  own = declarations.get(id) else return list.backups.size == 0 and list.hosting.size == 0
  list.backups.map(placed => placed.backup) == own.backups
    and list.hosting.sum(hosted => hosted.size_gb) <= own.offered_gb
    and received_gb(list) <= own.offered_gb
    and every placed in list.backups { is_well_placed(id, placed, declarations) }
}

pub spec fn received_gb(list: Placements) -> Int {
  list.backups.sum(placed => placed.backup.size_gb * placed.replicas.size)
}

pub spec fn is_well_placed(
  owner_id: Text,
  placed: PlacedBackup,
  declarations: Map<Text, Declaration>,
) -> Bool {
  are_apart(placed.replicas)
    and every replica in placed.replicas { is_welcome(owner_id, replica, declarations) }
}

spec fn are_apart(replicas: [Replica]) -> Bool {
  every i in 0..replicas.size {
    every j in 0..i {
      replicas[i].site.region != replicas[j].site.region
        and replicas[i].site.provider != replicas[j].site.provider
    }
  }
}

// Whether the copy is at the site that another member declared, and neither avoids the other.
spec fn is_welcome(owner_id: Text, replica: Replica, declarations: Map<Text, Declaration>) -> Bool {
  owner = declarations.get(owner_id) else return false
  host = declarations.get(replica.host.id) else return false
  replica.site == host.site
    and replica.host.id != owner_id
    and (every person in owner.avoid { person.id != replica.host.id })
    and every person in host.avoid { person.id != owner_id }
}

// Whether no name that a member avoids is on their list, as a host or as an owner. Ids aren't
// enough, since someone who leaves can join again under the same name.
pub spec fn keeps_names_apart(
  declarations: Map<Text, Declaration>,
  lists: Map<Text, Placements>,
  club: Members,
) -> Bool {
  every id, own in declarations {
    lists.get(id) is some(list) and names_nobody_avoided(list, own, club)
  }
}

pub spec fn names_nobody_avoided(list: Placements, own: Declaration, club: Members) -> Bool {
  (every placed in list.backups {
    every replica in placed.replicas { not avoids_name_of(own, replica.host.id, club) }
  }) and every hosted in list.hosting { not avoids_name_of(own, hosted.buddy.id, club) }
}

pub spec fn avoids_name_of(own: Declaration, member_id: Text, club: Members) -> Bool {
  opaque
  any person in own.avoid { person.current_id(club) == member_id }
}

// Whether each copy on an owner's list is on its host's list.
pub spec fn hosts_are_told(lists: Map<Text, Placements>) -> Bool {
  every owner_id, list in lists {
    every placed in list.backups { is_known_to_hosts(owner_id, placed, lists) }
  }
}

pub spec fn is_known_to_hosts(
  owner_id: Text,
  placed: PlacedBackup,
  lists: Map<Text, Placements>,
) -> Bool {
  every replica in placed.replicas {
    lists.get(replica.host.id) is some(host)
      and any hosted in host.hosting { is_copy_of(hosted, owner_id, placed) }
  }
}

// Whether each copy on a host's list is on its owner's list.
pub spec fn owners_are_told(lists: Map<Text, Placements>) -> Bool {
  every host_id, list in lists {
    every hosted in list.hosting { is_known_to_owner(host_id, hosted, lists) }
  }
}

pub spec fn is_known_to_owner(
  host_id: Text,
  hosted: Arrangement,
  lists: Map<Text, Placements>,
) -> Bool {
  lists.get(hosted.buddy.id) is some(owner) and any placed in owner.backups {
    is_copy_of(hosted, hosted.buddy.id, placed)
      and any replica in placed.replicas { replica.host.id == host_id }
  }
}

spec fn is_copy_of(hosted: Arrangement, owner_id: Text, placed: PlacedBackup) -> Bool {
  hosted.buddy.id == owner_id
    and hosted.backup == placed.backup.name
    and hosted.size_gb == placed.backup.size_gb
}

// Whether the list's home and reasons follow from its own member's declaration. So neither can give
// away a host's offer.
pub spec fn fits_its_member(list: Placements, own: Declaration) -> Bool {
  list.home == own.site and every placed in list.backups {
    placed.offer_covers_more == (received_gb(list) + placed.backup.size_gb <= own.offered_gb)
  }
}

// Whether a host is told of each copy that ends, and again of each old one that's due, but of none
// that goes on. `previous` has last season's lists of all who haven't left.
pub spec fn tells_host_of_old_copies(
  host_id: Text,
  list: Placements?,
  before: Placements,
  previous: Map<Text, Placements>,
  held_over: Map<Text, Set<CopyId>>,
  club: Members,
) -> Bool {
  older = older_at(host_id, before, held_over)
  now = list else return before.hosting.size == 0 and older.size == 0
  lists_old_copies(now, before, older, previous, club)
}

// The old copies that the last draw ended or held over.
pub spec fn older_at(
  host_id: Text,
  before: Placements,
  held_over: Map<Text, Set<CopyId>>,
) -> [Arrangement] {
  if not before.has_advice { return [] }
  before.no_longer_hosting + before.older_hosting.filter(each => {
    held_over.get(each.buddy.id) is some(ids) and ids.has(CopyId(host_id, each.backup))
  })
}

pub spec fn lists_old_copies(
  now: Placements,
  before: Placements,
  older: [Arrangement],
  previous: Map<Text, Placements>,
  club: Members,
) -> Bool {
  of_members = before.hosting.filter(hosted => previous.has(hosted.buddy.id))
  abandoned = before.hosting.filter(hosted => not previous.has(hosted.buddy.id))
  now.has_advice
    and are_endings(now.no_longer_hosting, of_members, now.hosting, club)
    and are_endings(now.older_hosting, older + abandoned, now.hosting, club)
}

// Whether `ended` has just those of last season's copies that don't go on.
pub spec fn are_endings(
  ended: [Arrangement],
  before: [Arrangement],
  now: [Arrangement],
  club: Members,
) -> Bool {
  (every each in before { goes_on(each, now, club) or ended.has(each) })
    and every each in ended { before.has(each) and not goes_on(each, now, club) }
}

// A list shows only names, so these decide whether two of its lines are about the same copy.
spec fn goes_on(former: Arrangement, now: [Arrangement], club: Members) -> Bool {
  any each in now {
    each.buddy.id == former.buddy.current_id(club)
      and label.key(each.backup) == label.key(former.backup)
  }
}
