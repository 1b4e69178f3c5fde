// Starts a season's handovers from the last season's.
import server/members { Members }
import server/private_rows { Private }
import ./access
import ./state { State }
import ./upgrade

// Call this in the change that saves the draw, since members go on confirming copies while that's
// being worked out.
pub fn start_handovers(edit state: State, club: Members, season_id: Str) {
  previous_id = state.season_before(season_id) else return
  declarations = access.unseal_season(state.declarations, season_id)
  for owner_id, own in access.unseal_season(state.placements, season_id) {
    earlier_backups =
      state.declarations.read((previous_id, owner_id), stored => copy access.unseal(stored).backups)
    carried = upgrade.complete_handover(state, previous_id, owner_id)
      .carried_into(owner_id, own, earlier_backups else [], declarations, club)
    state.handovers.put((season_id, owner_id), Private(owner_id, carried))
  }
}
