// Takes a draw from the store's rows and back to them. `SealedDraw`'s claims bring the proof of the
// placement rules to the change that saves it.
import server/members { Members }
import server/private_rows { Private }
import server/store
import ./access
import ./declaration { Declaration }
import ./draw/draw
import ./draw/lots
import ./handover { CopyId }
import ./placement { Placements }
import ./rules
import ./state { State }

// A season's rows, with their keys.
pub type Basis = List<((Text, Text), Private<Declaration>)>

pub type SealedDraw {
  pub readonly rows: List<Private<Placements>>,
  // The declarations that it was drawn from.
  pub readonly basis: Basis,
  // What's sealed in those two.
  pub readonly lists: ProofOnly<Map<Text, Placements>>,
  pub readonly declarations: ProofOnly<Map<Text, Declaration>>,
}
  claim rules.is_sound_draw(@declarations, @lists)
  claim access.opens_to(@basis, @declarations)
  claim every row in @rows {
    access.contents(row) is some(list) and @lists.get(row.owner) == list
  }
  claim every id, _ in @lists {
    any row in @rows { row.owner == id }
  }

// The draw has to read everyone's rows, so it returns each member's result already sealed for them.
// Returns none if there are still rows of someone who has left.
pub fn draw_season(state: State, club: Members, season_id: Str, seed: u64) -> SealedDraw? {
  var previous = Map<Text, Placements>(), held_over = Map<Text, Set<CopyId>>()
  if state.season_before(season_id) is some(previous_id) {
    previous = access.unseal_season(state.placements, previous_id)
    if previous.any((id, _) => club.get(id) is none) { return none }
    for owner_id, last in access.unseal_season(state.handovers, previous_id) {
      if not last.held_over.is_empty() { held_over[owner_id] = last.held_over }
    }
  }

  basis = state.declarations.all().under(season_id).to_list()
  declarations = access.unseal_season(state.declarations, season_id)
  entrants = try lots.entrants_by_lot(declarations, club, seed)
  SealedDraw(basis, declarations, draw.run(entrants, previous, held_over, club), club)
}

pub fn SealedDraw.new(
  take basis: Basis,
  declarations: Map<Text, Declaration>,
  lists: Map<Text, Placements>,
  club: Members,
) -> SealedDraw {
  proved require rules.is_sound_draw(declarations, lists)
  proved require access.opens_to(basis, declarations)

  // This isn't among the type's claims, since it depends on who has which name as it's drawn.
  proved require rules.keeps_names_apart(declarations, lists, club)

  rows = lists.map((id, list) => Private(id, list))
  SealedDraw { rows, basis, lists: proof_only(lists), declarations: proof_only(declarations) }
}

pub fn SealedDraw.insert_into(
  self,
  edit saved: store.Table<(Text, Text), Private<Placements>>,
  season_id: Str,
) {
  claim every key: (Text, Text) {
    if key.0 == season_id and @lists.has(key.1) {
      @has_list(saved.row(key), key.1)
    } else {
      saved.row(key) == (old saved).row(key)
    }
  }

  for done, row in @rows {
    invariant every at in 0..done {
      @has_list(saved.row((season_id, @rows[at].owner)), @rows[at].owner)
    }

    invariant every key: (Text, Text) {
      saved.row(key) == (old saved).row(key)
        or (key.0 == season_id and @has_list(saved.row(key), key.1))
    }

    saved.insert((season_id, row.owner), row)
  }
}

// Whether the row is this member's list, and is sealed for them.
spec fn SealedDraw.has_list(self, row: Private<Placements>?, id: Text) -> Bool {
  row?.owner == id and @lists.has(id) and access.contents(row) == @lists.get(id)
}

// Whether this change saves the whole of a sound draw of the season's stored declarations, and no
// other list.
pub spec fn saves_sound_draw(before: State, after: State, season_id: Str) -> Bool {
  any drawn: SealedDraw {
    saves(before, after, season_id, drawn.declarations, drawn.lists)
  }
}

pub spec fn saves(
  before: State,
  after: State,
  season_id: Str,
  declarations: Map<Text, Declaration>,
  lists: Map<Text, Placements>,
) -> Bool {
  rules.is_sound_draw(declarations, lists)
    and access.is_season_of(declarations, after.declarations, season_id)
    and every id: Text {
      now = after.placements.row((season_id, id))
      if lists.has(id) {
        access.contents(now) == lists.get(id)
      } else {
        now == before.placements.row((season_id, id))
      }
    }
}
