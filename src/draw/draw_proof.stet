// What each stage of the draw keeps true, so that the board's rules carry over to the members'
// lists.
part of draw

spec fn are_positions_of(positions: Map<Text, Size>, entrants: [Entrant]) -> Bool {
  every at, entrant in entrants {
    positions.get(entrant.person.id) is some(found) and found == at
  }
}

spec fn backups_of(wishes: [Wish], owner: Int) -> [Backup] {
  wishes.filter(wish => wish.owner == owner).map(wish => wish.backup)
}

spec fn are_wishes_of(wishes: [Wish], entrants: [Entrant]) -> Bool {
  (every wish in wishes { wish.owner < entrants.size })
    and every at, entrant in entrants { backups_of(wishes, at) == entrant.declared.backups }
}

spec fn are_households_of(houses: [Household], entrants: [Entrant]) -> Bool {
  houses.size == entrants.size
    and (every at, entrant in entrants {
      houses[at].offered_gb == entrant.declared.offered_gb
        and houses[at].upload_mbps == entrant.declared.upload_mbps
    })
    and every i, one in entrants {
      every j, other in entrants {
        (houses[i].region == houses[j].region)
            == (one.declared.site.region == other.declared.site.region)
          and (houses[i].provider == houses[j].provider)
            == (one.declared.site.provider == other.declared.site.provider)
          and every person in one.declared.avoid {
            if person.id == other.person.id { houses[i].avoids.has(j) }
          }
      }
    }
}

spec fn avoid_names(houses: [Household], entrants: [Entrant], club: Members) -> Bool {
  houses.size == entrants.size and every i, one in entrants {
    every j, other in entrants {
      if rules.avoids_name_of(one.declared, other.person.id, club) { houses[i].avoids.has(j) }
    }
  }
}

spec fn has_no_repeats(entrants: [Entrant]) -> Bool {
  entrants.all_distinct(entrant => entrant.person.id)
}

spec fn is_board_of(drawn: Board, wishes: [Wish], entrants: [Entrant]) -> Bool {
  are_households_of(drawn.households, entrants)
    and drawn.backups.size == wishes.size
    and every at, wish in wishes {
      drawn.backups[at].need.owner == wish.owner
        and drawn.backups[at].need.size_gb == wish.backup.size_gb
    }
}

spec fn is_award_of(award: Award, wish: Wish, entrants: [Entrant]) -> Bool {
  award.owner == wish.owner
    and award.placed.backup == wish.backup
    and entrants.get(wish.owner)?.person == award.hosted.buddy
    and award.hosted.backup == wish.backup.name
    and award.hosted.size_gb == wish.backup.size_gb
    and award.placed.replicas.size == award.hosts.size
    and every at, replica in award.placed.replicas {
      entrants.get(award.hosts[at]) is some(host)
        and replica.host == host.person
        and replica.site == host.declared.site
    }
}

spec fn are_awards_of(awards: [Award], wishes: [Wish], drawn: Board, entrants: [Entrant]) -> Bool {
  awards.size == wishes.size and every at, award in awards {
    at < drawn.backups.size
      and award.hosts == drawn.backups[at].hosts
      and is_award_of(award, wishes[at], entrants)
  }
}

spec fn hosted_at(award: Award, host: Int) -> [Arrangement] {
  award.hosts.filter(each => each == host).map(_ => award.hosted)
}

spec fn hosted_by(awards: [Award], host: Int) -> [Arrangement] {
  awards.flat_map(award => hosted_at(award, host))
}

spec fn placed_for(awards: [Award], owner: Int) -> [PlacedBackup] {
  awards.filter(award => award.owner == owner).map(award => award.placed)
}

spec fn is_list_of(list: Placements, at: Int, entrant: Entrant, awards: [Award]) -> Bool {
  list.home == entrant.declared.site
    and list.backups == placed_for(awards, at)
    and list.hosting == hosted_by(awards, at)
}

spec fn has_same_copies(one: Placements, other: Placements) -> Bool {
  one.home == other.home and one.backups == other.backups and one.hosting == other.hosting
}

// Whether each entrant's list is under their id, and any other list has no copies.
spec fn is_keyed_from(
  outcome: Map<Text, Placements>,
  lists: [Placements],
  entrants: [Entrant],
) -> Bool {
  lists.size == entrants.size
    and (every at, entrant in entrants {
      outcome.get(entrant.person.id) is some(list) and has_same_copies(list, lists[at])
    })
    and every id, list in outcome {
      has_same_copies(list, Placements {}) or any entrant in entrants { entrant.person.id == id }
    }
}

proof fn draw_is_sound(
  declarations: Map<Text, Declaration>,
  entrants: [Entrant],
  wishes: [Wish],
  drawn: Board,
  awards: [Award],
  lists: [Placements],
  outcome: Map<Text, Placements>,
  club: Members,
) {
  require are_entrants_of(entrants, declarations), are_wishes_of(wishes, entrants)
  require avoid_names(drawn.households, entrants, club)
  require is_board_of(drawn, wishes, entrants), are_awards_of(awards, wishes, drawn, entrants)
  require every award in awards { fits_its_owner(award, drawn, entrants) }
  require is_keyed_from(outcome, lists, entrants)
  require every at, entrant in entrants { is_list_of(lists[at], at, entrant, awards) }
  claim rules.is_sound_draw(declarations, outcome)
  claim rules.keeps_names_apart(declarations, outcome, club)

  prove every at, entrant in entrants {
    rules.list_keeps_rules(entrant.person.id, lists[at], declarations)
  } by {
    list_keeps_rules(declarations, entrants, wishes, drawn, awards, at, lists[at])
  }

  prove every at, entrant in entrants { rules.fits_its_member(lists[at], entrant.declared) } by {
    list_fits_its_member(entrants, wishes, drawn, awards, at, lists[at])
  }

  prove every at, entrant in entrants {
    outcome.get(entrant.person.id) is some(list)
      and rules.names_nobody_avoided(list, entrant.declared, club)
  } by {
    list_names_nobody_avoided(entrants, wishes, drawn, awards, at, outcome[entrant.person.id], club)
  }

  hosts_are_told(entrants, wishes, awards, lists, outcome)
  owners_are_told(entrants, wishes, awards, lists, outcome)
}

proof fn list_keeps_rules(
  declarations: Map<Text, Declaration>,
  entrants: [Entrant],
  wishes: [Wish],
  drawn: Board,
  awards: [Award],
  at: Int,
  list: Placements,
) {
  require are_entrants_of(entrants, declarations), are_wishes_of(wishes, entrants)
  require is_board_of(drawn, wishes, entrants), are_awards_of(awards, wishes, drawn, entrants)
  require 0 <= at < entrants.size, is_list_of(list, at, entrants[at], awards)
  claim rules.list_keeps_rules(entrants[at].person.id, list, declarations)

  awards_have_the_wishes(awards, wishes, at)
  hosting_adds_up(awards, drawn.backups, at)
  prove list.backups.sum(placed => placed.backup.size_gb * placed.replicas.size)
    == board.received_gb(drawn.backups, at)
  prove every index, award in awards {
    rules.is_well_placed(award.hosted.buddy.id, award.placed, declarations)
  } by {
    award_is_well_placed(
      declarations,
      entrants,
      drawn.households,
      drawn.backups[index],
      wishes[index],
      award,
    )
  }
}

proof fn awards_have_the_wishes(awards: [Award], wishes: [Wish], owner: Int) {
  require awards.size == wishes.size
  require every at, award in awards {
    award.owner == wishes[at].owner and award.placed.backup == wishes[at].backup
  }

  claim placed_for(awards, owner).map(placed => placed.backup) == backups_of(wishes, owner)

  if awards.size > 0 {
    awards_have_the_wishes(awards[..awards.size - 1], wishes[..wishes.size - 1], owner)
  }
}

proof fn hosting_adds_up(awards: [Award], entries: [Entry], host: Int) {
  require awards.size == entries.size
  require every at, award in awards {
    award.hosts == entries[at].hosts and award.hosted.size_gb == entries[at].need.size_gb
  }

  claim hosted_by(awards, host).sum(hosted => hosted.size_gb) == board.hosted_gb(entries, host)

  if awards.last() is some(last) {
    hosting_adds_up(awards[..awards.size - 1], entries[..entries.size - 1], host)
  }
}

proof fn award_is_well_placed(
  declarations: Map<Text, Declaration>,
  entrants: [Entrant],
  houses: [Household],
  entry: Entry,
  wish: Wish,
  award: Award,
) {
  require are_entrants_of(entrants, declarations), are_households_of(houses, entrants)
  require board.is_well_placed(entry, houses), is_award_of(award, wish, entrants)
  require award.hosts == entry.hosts, award.owner == entry.need.owner
  claim rules.is_well_placed(award.hosted.buddy.id, award.placed, declarations)
}

spec fn fits_its_owner(award: Award, drawn: Board, entrants: [Entrant]) -> Bool {
  own = entrants.get(award.owner)?.declared else return false
  received_gb = board.received_gb(drawn.backups, award.owner)
  award.placed.offer_covers_more == (received_gb + award.placed.backup.size_gb <= own.offered_gb)
}

proof fn list_fits_its_member(
  entrants: [Entrant],
  wishes: [Wish],
  drawn: Board,
  awards: [Award],
  at: Int,
  list: Placements,
) {
  require is_board_of(drawn, wishes, entrants), are_awards_of(awards, wishes, drawn, entrants)
  require every award in awards { fits_its_owner(award, drawn, entrants) }
  require 0 <= at < entrants.size, is_list_of(list, at, entrants[at], awards)
  claim rules.fits_its_member(list, entrants[at].declared)

  prove rules.received_gb(list) == board.received_gb(drawn.backups, at)
}

proof fn list_names_nobody_avoided(
  entrants: [Entrant],
  wishes: [Wish],
  drawn: Board,
  awards: [Award],
  at: Int,
  list: Placements,
  club: Members,
) {
  require is_board_of(drawn, wishes, entrants), are_awards_of(awards, wishes, drawn, entrants)
  require avoid_names(drawn.households, entrants, club)
  require 0 <= at < entrants.size, is_list_of(list, at, entrants[at], awards)
  claim rules.names_nobody_avoided(list, entrants[at].declared, club)

  prove every award in awards {
    every host in award.hosts {
      not rules.avoids_name_of(entrants[award.owner].declared, entrants[host].person.id, club)
        and not rules.avoids_name_of(entrants[host].declared, entrants[award.owner].person.id, club)
    }
  }
}

proof fn hosts_are_told(
  entrants: [Entrant],
  wishes: [Wish],
  awards: [Award],
  lists: [Placements],
  outcome: Map<Text, Placements>,
) {
  require awards.size == wishes.size,
    every at, award in awards { is_award_of(award, wishes[at], entrants) }
  require is_keyed_from(outcome, lists, entrants)
  require every at, entrant in entrants { is_list_of(lists[at], at, entrant, awards) }
  claim rules.hosts_are_told(outcome)

  prove every award in awards {
    rules.is_known_to_hosts(award.hosted.buddy.id, award.placed, outcome)
  } by {
    prove every host in award.hosts { hosted_by(awards, host).has(award.hosted) }
    prove every replica in award.placed.replicas {
      outcome.get(replica.host.id) is some(host) and host.hosting.has(award.hosted)
    }
  }

  prove every at, entrant in entrants {
    every placed in lists[at].backups {
      rules.is_known_to_hosts(entrant.person.id, placed, outcome)
    }
  }
}

proof fn owners_are_told(
  entrants: [Entrant],
  wishes: [Wish],
  awards: [Award],
  lists: [Placements],
  outcome: Map<Text, Placements>,
) {
  require awards.size == wishes.size,
    every at, award in awards { is_award_of(award, wishes[at], entrants) }
  require is_keyed_from(outcome, lists, entrants)
  require every at, entrant in entrants { is_list_of(lists[at], at, entrant, awards) }
  claim rules.owners_are_told(outcome)

  prove every award in awards {
    every host in award.hosts {
      rules.is_known_to_owner(entrants[host].person.id, award.hosted, outcome)
    }
  } by {
    prove placed_for(awards, award.owner).has(award.placed)
  }
}
