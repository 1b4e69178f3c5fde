// What each stage of the draw keeps true, so that the board's rules carry over to the members'
// lists.
part of draw

spec fn are_positions_of(positions: Map<Text, Size>, entrants: [Entrant]) -> Bool {
  every at, entrant in entrants {
    positions.get(entrant.person.id) is some(found) and found == at
  }
}

spec fn backups_of(wishes: [Wish], owner: Int) -> [Backup] {
  wishes.filter(wish => wish.owner == owner).map(wish => wish.backup)
}

spec fn are_wishes_of(wishes: [Wish], entrants: [Entrant]) -> Bool {
  (every wish in wishes { wish.owner < entrants.size })
    and every at, entrant in entrants { backups_of(wishes, at) == entrant.declared.backups }
}

spec fn are_households_of(houses: [Household], entrants: [Entrant]) -> Bool {
  houses.size == entrants.size
    and (every at, entrant in entrants {
      houses[at].offered_gb == entrant.declared.offered_gb
        and houses[at].upload_mbps == entrant.declared.upload_mbps
    })
    and every i, one in entrants {
      every j, other in entrants {
        (houses[i].region == houses[j].region)
            == (one.declared.site.region == other.declared.site.region)
          and (houses[i].provider == houses[j].provider)
            == (one.declared.site.provider == other.declared.site.provider)
          and every person in one.declared.avoid {
            if person.id == other.person.id { houses[i].avoids.has(j) }
          }
      }
    }
}
