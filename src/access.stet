// Who may look inside which private rows. A claim in main.stet keeps these the only ways in.
import random
import server/http
import server/members { Members }
import server/private_rows { Private }
import server/store
import ./audit
import ./declaration { Declaration, Person }
import ./draw/draw { Entrant }
import ./placement { Placements }
import ./state { State }

fn read_own<T: Copy + Owned>(caller: http.SignedIn<Text>, stored: Private<T>) -> T? {
  claim (result is not none) == (stored.owner == caller.id)

  stored.read(private_rows.read_as(caller.id))
}

pub fn own_declaration(state: State, caller: http.SignedIn<Text>, season_id: Str) -> Declaration? {
  read_own(caller, try state.declarations.get((season_id, caller.id)))
}

pub fn own_placements(state: State, caller: http.SignedIn<Text>, season_id: Str) -> Placements? {
  claim if state.placements.row((season_id, caller.id)) is some(stored)
      and stored.owner == caller.id {
    result == some(unseal(stored))
  } else {
    result is none
  }

  read_own(caller, try state.placements.get((season_id, caller.id)))
}

// The draw has to read everyone's rows, so it returns each member's result already sealed for them.
// Returns none if there are still rows of someone who has left.
pub fn sealed_draw(
  state: State,
  club: Members,
  season_id: Str,
  seed: u64,
) -> List<Private<Placements>>? {
  var entrants = List<Entrant>(), previous = Map<Text, Placements>(), lots = random.new(seed)
  for stored in state.declarations.all().under(season_id).values() {
    member = try club.get(stored.owner)
    entrants.push(Entrant {
      person: Person { id: member.id, name: member.name },
      declared: unseal(stored),
    })
  }

  if state.season_before(season_id) is some(previous_id) {
    previous = unseal_season(state.placements, previous_id)
    if previous.any((id, _) => club.get(id) is none) { return none }
  }

  lots.shuffle(edit entrants)
  draw.run(entrants, previous).map((id, placements) => Private(id, placements))
}

pub fn passes_audit(state: State, season_id: Str) -> Bool {
  declarations = unseal_season(state.declarations, season_id)
  audit.find_fault(declarations, unseal_season(state.placements, season_id)) is none
}

fn unseal<T: Copy + Owned>(stored: Private<T>) -> T {
  stored.read(private_rows.read_as(stored.owner)) else panic("a row's owner can read it")
}

fn unseal_season<T: store.Row + Copy + Owned>(
  rows: store.Table<(Text, Text), Private<T>>,
  season_id: Str,
) -> Map<Text, T> {
  Map.of(rows.all().under(season_id).values(), stored => (stored.owner, unseal(stored)))
}
