// Turns a season's declarations into each member's placements.
part draw_proof

import server/members { Members }
import /src/declaration { Backup, Declaration, Person }
import /src/handover { CopyId }
import /src/label
import /src/placement { Arrangement, PlacedBackup, Placements, Replica }
import /src/rules
import ./board { Board, Entry, Household, Need }
import ./search

pub data Entrant { person: Person, declared: Declaration }

// A declared backup, and where it was last season. `owner` is a position among the entrants.
data Wish { owner: Size, backup: Backup, former: PlacedBackup? }

// Where a wish's copies go, with the entries for its owner's list and for its hosts' lists.
data Award { owner: Size, hosts: List<Size>, placed: PlacedBackup, hosted: Arrangement }

// Whether the entrants are just those who declared, each once.
pub spec fn are_entrants_of(entrants: [Entrant], declarations: Map<Text, Declaration>) -> Bool {
  has_no_repeats(entrants)
    and (every entrant in entrants { declarations.get(entrant.person.id) == entrant.declared })
    and every id, _ in declarations {
      any entrant in entrants { entrant.person.id == id }
    }
}

// `previous` is the last season's result, and `held_over` has each owner's older copies that it
// said to keep. All are keyed by member id. Ties go to the entrant who is listed first.
pub fn run(
  entrants: [Entrant],
  previous: Map<Text, Placements>,
  held_over: Map<Text, Set<CopyId>>,
  club: Members,
) -> Map<Text, Placements> {
  claim every declarations: Map<Text, Declaration> {
    if are_entrants_of(entrants, declarations) {
      rules.is_sound_draw(declarations, result)
        and rules.keeps_names_apart(declarations, result, club)
    }
  }

  claim every id, before in previous {
    rules.tells_host_of_old_copies(id, result.get(id), before, previous, held_over, club)
  }

  positions = positions_by(entrants, entrant => entrant.person.id)
  wishes = wishes_of(entrants, previous)
  drawn =
    search.assign(households(entrants, positions, club), wishes.map(wish => wish.need(positions)))
  awards = awards_of(entrants, wishes, drawn)
  lists = placements(entrants, awards)
  spec listed = lists
  var outcome = by_member(entrants, lists)
  add_endings(edit outcome, previous, held_over, club)

  prove every declarations: Map<Text, Declaration> {
    if are_entrants_of(entrants, declarations) {
      rules.is_sound_draw(declarations, outcome)
        and rules.keeps_names_apart(declarations, outcome, club)
    }
  } by {
    prove are_positions_of(positions, entrants)
    draw_is_sound(declarations, entrants, wishes, drawn, awards, listed, outcome, club)
  }

  outcome
}

// For each key, the position of an entrant who has it.
fn positions_by(entrants: [Entrant], key: fn(Entrant) -> Text) -> Map<Text, Size> {
  Map.of_pairs(List.filled_by(entrants.size, at => (key(entrants[at]), at)))
}

fn wishes_of(entrants: [Entrant], previous: Map<Text, Placements>) -> List<Wish> {
  claim are_wishes_of(result, entrants)

  var wishes = List<Wish>()
  for owner, entrant in entrants {
    // Only the earlier entrants have wishes yet, and each has all of theirs.
    invariant every wish in wishes { wish.owner < owner }
    invariant every at in 0..owner { backups_of(wishes, at) == entrants[at].declared.backups }

    wishes.append(entrant.declared.backups.map(backup => {
      Wish { owner, backup, former: previous.get(entrant.person.id)?.backup_named(backup.name) }
    }))
  }

  wishes
}

fn households(entrants: [Entrant], positions: Map<Text, Size>, club: Members) -> List<Household> {
  claim if are_positions_of(positions, entrants) {
    are_households_of(result, entrants) and avoid_names(result, entrants, club)
  }

  regions = positions_by(entrants, entrant => entrant.declared.site.region)
  providers = positions_by(entrants, entrant => entrant.declared.site.provider)
  entrants.map(entrant => {
    Declaration { offered_gb, upload_mbps, site, avoid, .. } = entrant.declared
    (region, provider) = (regions[site.region], providers[site.provider])
    avoids = avoided(avoid, positions, club)
    Household { region, provider, offered_gb, upload_mbps, avoids }
  })
}

// The positions of these people, and of anyone who has joined since under one of their names.
fn avoided(people: [Person], positions: Map<Text, Size>, club: Members) -> Set<Int> {
  claim every at: Int {
    result.has(at) == any person in people {
      (positions.get(person.id) is some(own) and own == at)
        or (positions.get(person.current_id(club)) is some(namesake) and namesake == at)
    }
  }

  by_id: List<Int> = people.filter_map(person => positions.get(person.id))
  by_name: List<Int> = people.filter_map(person => positions.get(person.current_id(club)))
  Set.of(by_id + by_name)
}

fn Wish.need(self, positions: Map<Text, Size>) -> Need {
  former_hosts: List<Size> = match @former {
    some(former) => former.replicas.filter_map(replica => positions.get(replica.host.id))
    none => []
  }

  Need { owner: @owner, size_gb: @backup.size_gb, copies: @backup.copies, former_hosts }
}

fn awards_of(entrants: [Entrant], wishes: [Wish], drawn: Board) -> List<Award> {
  claim are_awards_of(result, wishes, drawn, entrants)
  claim if is_board_of(drawn, wishes, entrants) {
    every award in result { fits_its_owner(award, drawn, entrants) }
  }

  List.filled_by(wishes.size, at => {
    wish = wishes[at]
    owner = entrants[wish.owner]
    hosts = drawn.backups[at].hosts
    placed = PlacedBackup {
      backup: wish.backup,
      replicas: hosts.map(host => replica_at(entrants[host])),
      offer_covers_more: drawn.offer_covers_more(at),
    }

    hosted = Arrangement {
      buddy: owner.person,
      backup: wish.backup.name,
      size_gb: wish.backup.size_gb,
    }

    Award { owner: wish.owner, hosts, placed, hosted }
  })
}

// Returns each entrant's list, in the entrants' order.
fn placements(entrants: [Entrant], awards: [Award]) -> List<Placements> {
  claim result.size == entrants.size
  claim every at, entrant in entrants { is_list_of(result[at], at, entrant, awards) }

  var lists = entrants.map(entrant => Placements { home: entrant.declared.site })
  for done, award in awards {
    invariant every at, entrant in entrants { is_list_of(lists[at], at, entrant, awards[..done]) }

    hand_out(award, edit lists)
  }

  lists
}

fn hand_out(award: Award, edit lists: [Placements]) {
  claim every at, list in lists {
    was = (old lists)[at]
    list.home == was.home
      and list.backups == was.backups + (if award.owner == at { [award.placed] } else { [] })
      and list.hosting == was.hosting + hosted_at(award, at)
  }

  lists[award.owner].backups.push(award.placed)
  for host in award.hosts { lists[host].hosting.push(award.hosted) }
}

fn replica_at(host: Entrant) -> Replica { Replica { host: host.person, site: host.declared.site } }

fn by_member(entrants: [Entrant], take lists: List<Placements>) -> Map<Text, Placements> {
  require lists.size == entrants.size
  claim if has_no_repeats(entrants) { is_keyed_from(result, old lists, entrants) }

  var outcome = Map<Text, Placements>()
  for at, list in take lists { outcome[entrants[at].person.id] = list }
  outcome
}

// Those who sit this season out are told what has ended too.
fn add_endings(
  edit outcome: Map<Text, Placements>,
  previous: Map<Text, Placements>,
  held_over: Map<Text, Set<CopyId>>,
  club: Members,
) {
  claim every id, _ in old outcome { outcome.has(id) }
  claim every id, now in outcome {
    has_same_copies(now, (old outcome).get(id) else Placements {})
  }

  claim every id, before in previous {
    rules.tells_host_of_old_copies(id, outcome.get(id), before, previous, held_over, club)
  }

  for member_id, before in previous {
    invariant every id, done in previous {
      _rest.has(id)
        or rules.tells_host_of_old_copies(id, outcome.get(id), done, previous, held_over, club)
    }

    older = OlderCopies(member_id, before, held_over)
    had_nothing = before.backups.is_empty()
      and before.hosting.is_empty()
      and older.as_owner.is_empty()
      and older.as_host.is_empty()
    if had_nothing and not outcome.has(member_id) { continue }
    edit now = outcome.get_or_insert(member_id, Placements {})
    list_old_copies(edit now, before, older, previous, club)
  }
}

// The old copies on a member's last list that the next one has too, unless they're drawn again.
data OlderCopies { as_owner: List<Arrangement>, as_host: List<Arrangement> }

fn OlderCopies.new(
  member_id: Text,
  before: Placements,
  held_over: Map<Text, Set<CopyId>>,
) -> OlderCopies {
  claim result.as_host == rules.older_at(member_id, before, held_over)

  // Copies that ended before there was advice aren't listed again.
  if not before.has_advice { return OlderCopies { as_owner: [], as_host: [] } }
  OlderCopies {
    as_owner: before.no_longer_stored + before.older_stored.filter(each => {
      held_over.get(member_id) is some(ids) and ids.has(CopyId(each.buddy.id, each.backup))
    }),
    as_host: before.no_longer_hosting + before.older_hosting.filter(each => {
      held_over.get(each.buddy.id) is some(ids) and ids.has(CopyId(member_id, each.backup))
    }),
  }
}

fn list_old_copies(
  edit now: Placements,
  before: Placements,
  older: OlderCopies,
  previous: Map<Text, Placements>,
  club: Members,
) {
  claim has_same_copies(now, old now)
    and rules.lists_old_copies(now, before, older.as_host, previous, club)

  // An owner who has left has no list, and their copies were shown as old from then on.
  of_members = before.hosting.filter(hosted => previous.has(hosted.buddy.id))
  abandoned = before.hosting.filter(hosted => not previous.has(hosted.buddy.id))
  drawn = now.drawn_copies()
  now.no_longer_stored = not_drawn_again(before.drawn_copies(), drawn, club)
  now.no_longer_hosting = not_drawn_again(of_members, now.hosting, club)
  now.has_advice = true
  now.older_stored = not_drawn_again(older.as_owner, drawn, club)
  now.older_hosting = not_drawn_again(older.as_host + abandoned, now.hosting, club)
}

// This goes by who has the buddy's name now, since that's all that a list shows. Otherwise someone
// who has joined again would have one copy listed both to keep and to delete.
fn not_drawn_again(before: [Arrangement], now: [Arrangement], club: Members) -> List<Arrangement> {
  claim rules.are_endings(result, before, now, club)

  current = Set.of(now.map(each => (each.buddy.id, label.key(each.backup))))
  before.filter(each => not current.has((each.buddy.current_id(club), label.key(each.backup))))
}
