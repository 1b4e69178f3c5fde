// Turns a season's declarations into each member's placements.
import /src/declaration { Backup, Declaration, Gigabytes, Person, UploadMbps }
import /src/label
import /src/placement { Arrangement, PlacedBackup, Placements, Replica }
import ./board { Board, Household, Need }
import ./search

const megabits_per_gb = 8_000

pub data Entrant { person: Person, declared: Declaration }

// A declared backup, and where it was last season. `owner` is a position among the entrants.
data Wish { owner: Size, backup: Backup, former: PlacedBackup? }

// `previous` is the last season's result. Both are keyed by member id. Ties go to the entrant who
// is listed first.
pub fn run(entrants: [Entrant], previous: Map<Text, Placements>) -> Map<Text, Placements> {
  var positions = Map<Text, Size>(), wishes = List<Wish>()
  for owner, entrant in entrants {
    positions[entrant.person.id] = owner
    for backup in entrant.declared.backups {
      wishes.push(Wish {
        owner,
        backup,
        former: previous.get(entrant.person.id)?.backup_named(backup.name),
      })
    }
  }

  drawn = search.assign(households(entrants, positions), wishes.map(wish => wish.need(positions)))
  var outcome = placements(entrants, wishes, drawn)

  // Those who sit this season out are told what has ended too.
  for member_id, before in previous {
    if before.backups.is_empty() and before.hosting.is_empty() { continue }
    edit now = outcome.get_or_insert(member_id, Placements {})
    now.no_longer_stored = ended(before.stored(), now.stored())
    now.no_longer_hosting = ended(before.hosting, now.hosting)
  }

  outcome
}

fn households(entrants: [Entrant], positions: Map<Text, Size>) -> List<Household> {
  var numbers = Map<Text, Int>()
  entrants.map(entrant => {
    Declaration { offered_gb, upload_mbps, site, avoid, .. } = entrant.declared
    region = number_for(site.region, edit numbers)
    provider = number_for(site.provider, edit numbers)
    avoided: List<Int> = avoid.filter_map(person => positions.get(person.id))
    Household { region, provider, offered_gb, upload_mbps, avoids: Set.of(avoided) }
  })
}

fn number_for(name: Str, edit numbers: Map<Text, Int>) -> Int {
  next = numbers.size
  numbers.get_or_insert(name, next)
}

fn Wish.need(self, positions: Map<Text, Size>) -> Need {
  former_hosts: List<Size> = match @former {
    some(former) => former.replicas.filter_map(replica => positions.get(replica.host.id))
    none => []
  }

  Need { owner: @owner, size_gb: @backup.size_gb, copies: @backup.copies, former_hosts }
}

// A host that already has the backup only needs what it has grown by.
fn Wish.upload_gb(self, host: Person) -> Gigabytes {
  if @former is some(former) and former.replicas.any(replica => replica.host.id == host.id) {
    return max(@backup.size_gb - former.backup.size_gb, 0)
  }

  @backup.size_gb
}

fn minutes_to_send(size_gb: Gigabytes, upload_mbps: UploadMbps) -> Int {
  (size_gb * megabits_per_gb).ceil_div(upload_mbps * 60)
}

fn placements(entrants: [Entrant], wishes: [Wish], drawn: Board) -> Map<Text, Placements> {
  var outcome =
    Map.of(entrants, entrant => (entrant.person.id, Placements { home: entrant.declared.site }))
  for at, wish in wishes {
    owner = entrants[wish.owner]
    replicas = drawn.backups[at].hosts.map(position => {
      host = entrants[position]
      upload_gb = wish.upload_gb(host.person)
      upload_minutes = minutes_to_send(upload_gb, owner.declared.upload_mbps)
      Replica { host: host.person, site: host.declared.site, upload_gb, upload_minutes }
    })

    hosted = Arrangement {
      buddy: owner.person,
      backup: wish.backup.name,
      size_gb: wish.backup.size_gb,
    }

    for replica in replicas { outcome[replica.host.id].hosting.push(hosted) }

    placed = PlacedBackup {
      backup: wish.backup,
      replicas,
      offer_covers_more: drawn.offer_covers_more(at),
    }

    outcome[owner.person.id].backups.push(placed)
  }

  outcome
}

fn ended(before: [Arrangement], now: [Arrangement]) -> List<Arrangement> {
  current = Set.of(now.map(each => (each.buddy.id, label.key(each.backup))))
  before.filter(each => not current.has((each.buddy.id, label.key(each.backup))))
}
