// Works out what earlier releases didn't record, which is whether a copy was stored when it ended.
// test/upgrade.stet runs this on their data.
import ./access
import ./handover { CopyId, Handover }
import ./state { State }

// An owner's handover, with its `ended_stored` filled in if no draw recorded that.
pub fn complete_handover(state: State, season_id: Str, owner_id: Str) -> Handover {
  saved = access.handover_of(state, season_id, owner_id)
  if saved.ended_stored is not none { return saved }
  saved.with_ended_stored(stored_when_ended(state, season_id, owner_id))
}

fn stored_when_ended(state: State, season_id: Str, owner_id: Str) -> Set<CopyId> {
  earlier_id = state.season_before(season_id) else return Set()
  earlier = state.handovers.read((earlier_id, owner_id), stored => copy access.unseal(stored))
  found = state.placements.read((season_id, owner_id), stored => {
    own = access.unseal(stored)
    if earlier is some(before) { return before.stored_outside(handover.drawn_sizes(own)) }

    // That season may be from before copies had states, so each is taken to have been stored.
    if own.has_advice { Set.of(handover.ended_copies(own)) } else { Set() }
  })

  found else Set()
}
