// Ties in the draw go to the entrant who is listed first, so they're listed by lot.
import random
import server/members { Members }
import /src/declaration { Declaration, Person }
import ./draw { Entrant }

// Returns none if one of them has left.
pub fn entrants_by_lot(
  declarations: Map<Text, Declaration>,
  club: Members,
  seed: u64,
) -> List<Entrant>? {
  claim if result is some(entrants) { draw.are_entrants_of(entrants, declarations) }

  if declarations.any((id, _) => club.get(id) is none) { return none }
  var lots = random.new(seed)
  var entrants = declarations.map((id, declared) => {
    member = club.get(id) else panic("nobody who declared has left")
    Entrant { person: Person { id, name: member.name }, declared }
  })

  prove draw.are_entrants_of(entrants, declarations)
  lots.shuffle(edit entrants)
  entrants
}
