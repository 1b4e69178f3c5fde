// A season opens with the declarations that were asked to be renewed.
import server/private_rows { Private }
import ./access
import ./declaration { Declaration }
import ./renewal { Spellings }
import ./season { Terms }
import ./state { State }

// Call this in the change that opens the season, so that no member can have sent or withdrawn a
// declaration yet.
pub fn renew_declarations(edit state: State, season_id: Str, terms: Terms) {
  claim identical(state, State { ..old state, declarations: state.declarations })
  claim every key: (Text, Text) {
    now = state.declarations.row(key)
    now == (old state).declarations.row(key) or (key.0 == season_id and now?.owner == key.1)
  }

  claim if (old state).season_before(season_id) is some(previous_id) {
    every key: (Text, Text) {
      (was, now) = ((old state).declarations.row(key), state.declarations.row(key))
      if key.0 == season_id
          and access.contents((old state).declarations.row((previous_id, key.1))) is some(earlier)
          and renewal.is_due(earlier, terms) {
        was is none and holds_renewal(now, key.1, earlier, terms)
      } else {
        now == was
      }
    }
  } else {
    identical(state, old state)
  }

  previous_id = state.season_before(season_id) else return
  (previous, spellings) = (access.unseal_season(state.declarations, previous_id), Spellings(terms))
  for member_id, earlier in previous {
    invariant every key: (Text, Text) {
      (was, now) = ((old state).declarations.row(key), state.declarations.row(key))
      if key.0 == season_id
          and not _rest.has(key.1)
          and previous.get(key.1) is some(done)
          and renewal.is_due(done, terms) {
        was is none and holds_renewal(now, key.1, done, terms)
      } else {
        now == was
      }
    }

    renewed = renewal.renewed(earlier, spellings) else continue
    state.declarations.insert((season_id, member_id), Private(member_id, renewed))
  }
}

// Whether the row renews `earlier`, and is sealed for this member.
spec fn holds_renewal(
  row: Private<Declaration>?,
  member_id: Text,
  earlier: Declaration,
  terms: Terms,
) -> Bool {
  row?.owner == member_id
    and access.contents(row) is some(later)
    and renewal.renews(later, earlier, terms)
}
