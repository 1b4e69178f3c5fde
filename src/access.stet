// Who may look inside which private rows. A claim in main.stet lists the only ways in.
import error
import server/http
import server/members { Members }
import server/private_rows { Private }
import server/saved_state { Tx }
import server/store
import ./advice { Advice, OldCopy }
import ./audit
import ./declaration { Declaration }
import ./handover { CopyId, Handover }
import ./placement { Arrangement, Placements }
import ./progress { CopyState }
import ./renewal
import ./season { Terms }
import ./state { State }

fn read_own<T: Copy + Owned>(caller: http.SignedIn<Text>, stored: Private<T>) -> T? {
  claim (result is not none) == (stored.owner == caller.id)

  stored.read(private_rows.read_as(caller.id))
}

pub fn own_declaration(state: State, caller: http.SignedIn<Text>, season_id: Str) -> Declaration? {
  read_own(caller, try state.declarations.get((season_id, caller.id)))
}

pub fn own_placements(state: State, caller: http.SignedIn<Text>, season_id: Str) -> Placements? {
  claim if state.placements.row((season_id, caller.id)) is some(stored)
      and stored.owner == caller.id {
    result == contents(some(stored))
  } else {
    result is none
  }

  read_own(caller, try state.placements.get((season_id, caller.id)))
}

pub fn own_handover(state: State, caller: http.SignedIn<Text>, season_id: Str) -> Handover {
  claim if state.handovers.row((season_id, caller.id)) is some(row) and row.owner != caller.id {
    identical(result, Handover())
  } else {
    identical(result, handover_in(state, season_id, caller.id))
  }

  stored = state.handovers.get((season_id, caller.id)) else return Handover()
  read_own(caller, stored) else Handover()
}

// A host may learn two things from an owner's handover, each about one copy at their own house: the
// state of a drawn copy, and the advice on an old one.
pub fn state_for_host(
  state: State,
  caller: http.SignedIn<Text>,
  season_id: Str,
  hosted: Arrangement,
) -> CopyState {
  claim (result is :stored)
    == handover_in(state, season_id, hosted.buddy.id).stored.has(CopyId(caller.id, hosted.backup))

  id = CopyId(caller.id, hosted.backup)
  is_stored = ask_handover(state, season_id, hosted.buddy.id, owners => owners.stored.has(id))
  if is_stored { :stored } else { :pending }
}

pub fn advice_for_host(
  state: State,
  club: Members,
  caller: http.SignedIn<Text>,
  season_id: Str,
  hosted: OldCopy,
) -> Advice? {
  claim result == advice.due(
    hosted.kind,
    CopyId(caller.id, hosted.arrangement.backup),
    handover_in(state, season_id, hosted.arrangement.buddy.id),
    state.has_left_by(season_id, hosted.arrangement.buddy.id, club),
  )

  owner_id = hosted.arrangement.buddy.id[..]
  has_left = state.has_left_by(season_id, owner_id, club)
  ask_handover(state, season_id, owner_id, owners => hosted.advice(caller.id, owners, has_left))
}

// This doesn't copy the handover, since a long list asks for each of its lines.
fn ask_handover<R: Owned>(
  state: State,
  season_id: Str,
  owner_id: Str,
  ask: fn(Handover) -> R,
) -> R {
  match state.handovers.read((season_id, owner_id), stored => ask(unseal(stored))) {
    some(answer) => answer
    none => ask(Handover())
  }
}

// Fails with 404 unless it's one of the caller's own drawn copies.
pub fn confirm(edit state: State, tx: Tx, season_id: Str, id: CopyId) {
  claim state.handovers.differs_only_at((old state).handovers, (season_id, tx.user_id))
  claim if succeeds {
    contents((old state).placements.row((season_id, tx.user_id))) is some(own)
      and identical(
        handover_in(old state, season_id, tx.user_id).confirmed(id, own, tx.members),
        some(handover_in(state, season_id, tx.user_id)),
      )
  }

  before = handover_of(state, season_id, tx.user_id)
  after =
    error.found(search_own_list(state, tx, season_id, own => before.confirmed(id, own, tx.members)))
  state.handovers.put((season_id, tx.user_id), Private(tx.user_id, after))
}

// Fails with 404 unless the caller is the copy's owner or its host, and has it on their own list.
pub fn report_gone(edit state: State, tx: Tx, season_id: Str, owner_id: Str, id: CopyId) {
  claim state.handovers.differs_only_at((old state).handovers, (season_id, owner_id))
  claim if succeeds { tx.user_id == owner_id or tx.user_id == id.host_id }
  claim every other: CopyId {
    (was, now) =
      (handover_in(old state, season_id, owner_id), handover_in(state, season_id, owner_id))
    other == id
      or (now.stored.get(other) == was.stored.get(other)
        and now.released.has(other) == was.released.has(other)
        and now.held_over.has(other) == was.held_over.has(other))
  }

  listing = error.found(search_own_list(state, tx, season_id, own => {
    if tx.user_id == owner_id {
      own.listing_as_owner(id.host_id, id.backup_key)
    } else if tx.user_id == id.host_id {
      own.listing_as_host(owner_id, id.backup_key)
    } else {
      none
    }
  }))

  var changed = handover_of(state, season_id, owner_id)
  changed.report_gone(id, listing)
  state.handovers.put((season_id, owner_id), Private(owner_id, changed))
}

// Deletes the caller's confirmations in one season.
pub fn forget_confirmations(edit state: State, tx: Tx, season_id: Str) {
  match handover_of(state, season_id, tx.user_id).advice_only() {
    some(rest) => state.handovers.put((season_id, tx.user_id), Private(tx.user_id, rest))
    none => state.handovers.remove((season_id, tx.user_id))
  }
}

// This doesn't copy the list, which may have tens of thousands of lines.
fn search_own_list<R: Owned>(
  state: State,
  tx: Tx,
  season_id: Str,
  search: fn(Placements) -> R?,
) -> R? {
  try state.placements.read((season_id, tx.user_id), stored => {
    search(try stored.read(private_rows.read_as(tx.user_id)))
  })
}

fn open_handover(stored: Private<Handover>?) -> Handover { unseal(stored else return Handover()) }

// Whether this member may make this change to a handover of a season that's already drawn.
pub fn may_change_handover(
  user_id: Str,
  owner_id: Str,
  was: Private<Handover>?,
  now: Private<Handover>?,
) -> Bool {
  (before, after) = (open_handover(was), open_handover(now))
  after.keeps_advice_of(before) and (user_id == owner_id or after.only_loses_at(user_id, before))
}

pub fn is_renewal_of(
  later: Private<Declaration>,
  earlier: Private<Declaration>,
  terms: Terms,
) -> Bool {
  renewal.is_renewal_of(unseal(later), unseal(earlier), terms)
}

pub fn is_marked_renewed(stored: Private<Declaration>) -> Bool {
  unseal(stored).renewal is :renewed
}

pub fn passes_audit(state: State, season_id: Str) -> Bool {
  declarations = unseal_season(state.declarations, season_id)
  audit.find_fault(declarations, unseal_season(state.placements, season_id)) is none
}

// These three open anyone's rows, so only the functions that main.stet lists may lead to them.
pub fn handover_of(state: State, season_id: Str, owner_id: Str) -> Handover {
  open_handover(state.handovers.get((season_id, owner_id)))
}

pub fn unseal<T: Copy + Owned>(stored: Private<T>) -> read T {
  stored.read(private_rows.read_as(stored.owner)) else panic("a row's owner can read it")
}

pub fn unseal_season<T: store.Row + Copy + Owned>(
  rows: store.Table<(Text, Text), Private<T>>,
  season_id: Str,
) -> Map<Text, T> {
  claim is_season_of(result, rows, season_id)

  Map.of(
    rows.all().under(season_id).to_list(),
    (((_, member_id), stored)) => (member_id, unseal(stored)),
  )
}

// What a row holds. Only claims can call this.
pub spec fn contents<T: Copy + Owned>(stored: Private<T>?) -> T? {
  row = try stored
  row.read(private_rows.read_as(row.owner))
}

// An owner's handover in one season. Only claims can call this.
pub spec fn handover_in(state: State, season_id: Str, owner_id: Str) -> Handover {
  contents(state.handovers.row((season_id, owner_id))) else Handover()
}

// Whether `opened` has just what these rows hold, by member id.
pub spec fn opens_to<T: Copy + Owned>(
  rows: [((Text, Text), Private<T>)],
  opened: Map<Text, T>,
) -> Bool {
  (every (key, stored) in rows { identical(opened.get(key.1), contents(some(stored))) })
    and every id, _ in opened {
      any (key, _) in rows { key.1 == id }
    }
}

// Whether `opened` has just what the season's rows hold, by member id.
pub spec fn is_season_of<T: store.Row + Copy + Owned>(
  opened: Map<Text, T>,
  rows: store.Table<(Text, Text), Private<T>>,
  season_id: Str,
) -> Bool {
  every id: Text {
    identical(opened.get(id), contents(rows.row((season_id, id))))
  }
}
