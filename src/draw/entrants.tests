// Named members, for the tests that run a whole draw.
import server/saved_state
import /src/declaration { Backup, Declaration, Gigabytes, Person, Site }
import /src/placement { Placements }
import ./draw { Entrant }

pub fn person(name: Str) -> Person { Person { id: name, name } }

// With no `site`, they have a region and a provider of their own.
pub fn entrant(
  name: Str,
  offered_gb: Gigabytes = 100,
  backups: [Backup] = [],
  avoid: [Str] = [],
  site: Site? = none,
) -> Entrant {
  home = site else Site { region: name, provider: name }
  declared = Declaration {
    offered_gb,
    upload_mbps: 20,
    site: home,
    avoid: avoid.map(person),
    backups,
  }

  Entrant { person: person(name), declared }
}

// No copy is held over, and there are no accounts, so no name has passed to anyone else.
pub fn drawn(
  entrants: [Entrant],
  previous: Map<Text, Placements> = Map(),
) -> Map<Text, Placements> {
  no_accounts = saved_state.fake_tx("", Moment.epoch()).members
  draw.run(entrants, previous, held_over: Map(), club: no_accounts)
}
