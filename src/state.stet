// The stored data, and the rules that every change to it has to pass.
import error
import server/members { Members }
import server/private_rows { Private }
import server/saved_state { Tx }
import server/store
import ./access
import ./declaration { Declaration }
import ./handover { Handover }
import ./placement { Placements }
import ./sealed
import ./season { Season, Status }

pub const organizer_role = 1

// This bounds the time that a draw takes, and the size of the change that saves it.
const max_declarations_per_season = 1_000

pub const store_options = saved_state.Options {
  // A draw is saved in one change. The largest club's takes about 90 MB, or about three times that
  // with all the old copies that it could be keeping.
  max_change_bytes: 512 << 20,
  // Each key keeps its reply in memory for a day, and a declaration's can be 16 KB.
  max_idempotency_keys_per_caller: 1_000,
}

pub data SeasonIndexes { closes: store.Due }

pub SeasonIndexes is store.Indexes<Text, Season> {
  fn add_keys(edit self, _id: Text, row: Season) {
    if row.status is :open { @closes.add(row.terms.closes_at) }
  }
}

pub type State {
  // Ids sort by age, so the last season is the latest.
  pub seasons: store.Table<Text, Season, store.InMemory, SeasonIndexes> = store.Table(),
  // The key of these three is the season's id and the member's.
  pub declarations: store.Table<(Text, Text), Private<Declaration>> = store.Table(),
  pub placements: store.Table<(Text, Text), Private<Placements>> = store.Table(),
  // A member who has no row here has nothing stored or released.
  pub handovers: store.Table<(Text, Text), Private<Handover>> = store.Table(),
  // For each member who has left, the id of the latest drawn season at the time.
  pub departures: store.Table<Text, Text> = store.Table(),
}

pub State is store.Tables

pub const database = saved_state.Database<State>.new()

pub fn State.season_if_open(self, id: Str, now: Moment) -> Season {
  found = error.found(@seasons.get(id))
  if not found.is_open(now) {
    fail error.conflict("the season has closed", code: "season_closed")
  }

  found
}

pub fn State.check_is_drawn(self, id: Str) {
  if error.found(@seasons.get(id)).status is not :drawn {
    fail error.conflict("the season hasn't been drawn yet", code: "not_drawn")
  }
}

pub fn State.check_is_latest_drawn(self, id: Str) {
  @check_is_drawn(id)
  if @latest_drawn() != id {
    fail error.conflict("a later season has been drawn", code: "season_over")
  }
}

pub fn State.latest_drawn(self) -> Text? {
  // A season opens only once the last is drawn, so there's no need to look further back.
  last = try @seasons.all().reversed().limit(1).keys().first()
  if @seasons.get(last)?.status == :drawn { last } else { @season_before(last) }
}

// Whether the member left the club before this season was over. Someone who leaves later doesn't
// change its advice.
pub fn State.has_left_by(self, season_id: Str, member_id: Str, club: Members) -> Bool {
  claim if club.get(member_id) is not none { not result }

  if club.get(member_id) is not none { return false }
  left_in = @departures.get(member_id) else return true
  left_in <= season_id
}

pub fn State.season_before(self, id: Str) -> Text? {
  // It's the latest of the earlier seasons, if there are any.
  claim if result is some(found) { @seasons.row(found) is not none and found < id }
  claim every earlier: Text {
    if @seasons.row(earlier) is not none and earlier < id {
      result is some(found) and earlier <= found
    }
  }

  @seasons.all().before(id).reversed().limit(1).keys().first()
}

pub fn State.undrawn_season_count(self) -> Int {
  @seasons.all().map(row => row.value().status).count(status => status is not :drawn)
}

// Deletes a removed member's rows. The library calls it as that member.
pub fn State.remove_member(edit self, edit tx: Tx, _member_id: Str) {
  require is_leaving(tx, tx.user_id)

  // A new table won't compile until it's listed here.
  State { seasons: _, declarations: _, placements: _, handovers: _, departures: _ } = self
  for season_id in @seasons.all().keys() {
    invariant every key: (Text, Text) {
      @declarations.row(key) == (old @declarations).row(key)
        or (key.1 == tx.user_id and @declarations.row(key) is none)
    }

    invariant every key: (Text, Text) {
      @placements.row(key) == (old @placements).row(key)
        or (key.1 == tx.user_id and @placements.row(key) is none)
    }

    @declarations.remove((season_id, tx.user_id))
    @placements.remove((season_id, tx.user_id))
    access.forget_confirmations(edit self, tx, season_id)
  }
}

pub State is saved_state.Stored {
  keeps_members = true
  keeps_jobs = true

  // Each rule is checked at every change, and a `keeps_rule` is also proved of every route and job.
  fn rules(before: State, after: State, edit tx: Tx) {
    // A new table won't compile until it's listed here.
    State { seasons: _, declarations: _, placements: _, handovers: _, departures: _ } = after

    may_set_terms = has_same_terms(before, after) or tx.role >= organizer_role
    kept_terms = tx.keeps_rule("only an organizer sets a season's terms", may_set_terms)
    proved require kept_terms

    kept_forward = tx.keeps_rule(
      "a season is never reopened, redrawn or removed",
      seasons_move_forward(before, after),
    )
    proved require kept_forward

    // To close early, the organizer changes the closing time.
    tx.guard_rule(
      "a season closes only once its closing time has come",
      closes_on_time(before, after, tx),
    )

    // Each draw starts from the one before it.
    in_turn = after.seasons.size() <= before.seasons.size() or after.undrawn_season_count() == 1
    tx.guard_rule("a season opens only once the last is drawn", in_turn)

    kept_own = tx.keeps_rule(
      "a member changes only their own declaration",
      changes_only_own(before, after, tx),
    )
    proved require kept_own

    kept_in_time =
      tx.keeps_rule("declarations are fixed at closing", declares_in_time(before, after, tx))
    proved require kept_in_time

    // The two rules above let a season open with declarations, and this one says which.
    kept_asked = tx.keeps_rule(
      "a declaration is renewed only as its member asked, when the next season opens",
      renews_only_as_asked(before, after),
    )
    proved require kept_asked

    tx.guard_rule(
      "a season has a limited size",
      has_room(before, after),
      message: "The season is full.",
    )

    kept_final = tx.keeps_rule(
      "placements are written by the draw, and never changed",
      placements_are_final(before, after, tx),
    )
    proved require kept_final

    // The placement rules are proved here, and the audit checks them again by other means.
    if not tx.skips_proof {
      proved require every id: Text {
        if is_being_drawn(before, after, id) { sealed.saves_sound_draw(before, after, id) }
      }
    }

    tx.guard_rule("a draw passes the audit", draws_pass_audit(before, after))

    tx.guard_rule(
      "copies are tracked only in the latest drawn season",
      tracks_only_latest(before, after, tx),
    )
    tx.guard_rule(
      "only a copy's owner confirms it, only they or its host report it gone, and delete is final",
      handovers_change_rightly(before, after, tx),
    )

    tx.guard_rule(
      "a departure is saved only for the member who leaves",
      saves_own_departure(before, after, tx),
    )
  }
}

fn has_same_terms(before: State, after: State) -> Bool {
  after.seasons.all_changes(before.seasons, (_, was, now) => was?.terms == now?.terms)
}

fn seasons_move_forward(before: State, after: State) -> Bool {
  after.seasons.all_changes(before.seasons, (_, was, now) => may_follow(was?.status, now?.status))
}

fn may_follow(was: Status?, now: Status?) -> Bool {
  match (was, now) {
    (none, some(:open)) | (some(:open), some(:drawing)) | (some(:drawing), some(:drawn)) => true
    else => was == now
  }
}

fn closes_on_time(before: State, after: State, tx: Tx) -> Bool {
  after.seasons.all_changes(before.seasons, (_, was, now) => {
    is_closing = was?.status == :open and now?.status == :drawing
    not is_closing or (now is some(closed) and closed.terms.closes_at <= tx.now)
  })
}

fn changes_only_own(before: State, after: State, tx: Tx) -> Bool {
  after.declarations.all_changes(before.declarations, ((season_id, member_id), _, now) => {
    (member_id == tx.user_id or is_being_opened(before, after, season_id))
      and (now is none or now?.owner == member_id)
  })
}

fn declares_in_time(before: State, after: State, tx: Tx) -> Bool {
  after.declarations.all_changes(before.declarations, ((season_id, member_id), _, now) => {
    (now is none and is_leaving(tx, member_id))
      or is_being_opened(before, after, season_id)
      or (before.seasons.get(season_id) is some(current) and current.is_open(tx.now))
  })
}

fn renews_only_as_asked(before: State, after: State) -> Bool {
  after.declarations.all_changes(before.declarations, ((season_id, member_id), was, now) => {
    if is_being_opened(before, after, season_id) {
      was is none and is_renewal(before, after, season_id, member_id)
    } else {
      not (now is some(row) and access.is_marked_renewed(row))
    }
  })
}

// Whether the member's declaration renews the one that they had in the season just before.
fn is_renewal(before: State, after: State, season_id: Str, member_id: Str) -> Bool {
  before.season_before(season_id) is some(previous_id)
    and before.declarations.get((previous_id, member_id)) is some(earlier)
    and after.declarations.get((season_id, member_id)) is some(later)
    and after.seasons.get(season_id) is some(opened)
    and access.is_renewal_of(later, earlier, opened.terms)
}

fn has_room(before: State, after: State) -> Bool {
  after.declarations.all_changes(before.declarations, ((season_id, _), _, _) => {
    after.declarations.count_under(season_id) <= max_declarations_per_season
  })
}

fn placements_are_final(before: State, after: State, tx: Tx) -> Bool {
  after.placements.all_changes(before.placements, ((season_id, member_id), _, now) => match now {
    some(row) => row.owner == member_id and is_being_drawn(before, after, season_id)
    none => is_leaving(tx, member_id)
  })
}

fn draws_pass_audit(before: State, after: State) -> Bool {
  after.seasons.all_changes(before.seasons, (id, _, _) => {
    not is_being_drawn(before, after, id) or access.passes_audit(after, id)
  })
}

fn tracks_only_latest(before: State, after: State, tx: Tx) -> Bool {
  after.handovers.all_changes(before.handovers, ((season_id, owner_id), _, _) => {
    is_being_drawn(before, after, season_id)
      or is_leaving(tx, owner_id)
      or before.latest_drawn() == season_id
  })
}

fn handovers_change_rightly(before: State, after: State, tx: Tx) -> Bool {
  after.handovers.all_changes(before.handovers, ((season_id, owner_id), was, now) => {
    (now is none or now?.owner == owner_id)
      and (is_being_drawn(before, after, season_id)
        or access.may_change_handover(tx.user_id, owner_id, was, now))
  })
}

fn saves_own_departure(before: State, after: State, tx: Tx) -> Bool {
  after.departures.all_changes(before.departures, (member_id, _, now) => {
    is_leaving(tx, member_id) and now is not none
  })
}

fn is_being_opened(before: State, after: State, season_id: Str) -> Bool {
  not before.seasons.has(season_id) and after.seasons.has(season_id)
}

fn is_being_drawn(before: State, after: State, season_id: Str) -> Bool {
  before.seasons.get(season_id)?.status == :drawing
    and after.seasons.get(season_id)?.status == :drawn
}

// Whether this change is for `member_id`, whose account is gone.
fn is_leaving(tx: Tx, member_id: Str) -> Bool {
  // Two rules make an exception for this, and it never covers a current member or someone else.
  claim if tx.members.get(member_id) is not none or member_id != tx.user_id { not result }

  member_id == tx.user_id and tx.members.get(member_id) is none
}
