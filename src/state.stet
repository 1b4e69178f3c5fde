// The stored data, and the rules that every change to it has to pass.
import error
import server/private_rows { Private }
import server/saved_state { Tx }
import server/store
import ./declaration { Declaration }
import ./season { Season, Status }

pub const organizer_role = 1

// This bounds the time that a draw takes, and the size of the change that saves it.
const max_declarations_per_season = 1_000

pub type State {
  // Ids sort by age, so the last season is the latest.
  pub seasons: store.Table<Text, Season> = store.Table(),
  // The key is the season's id and the member's.
  pub declarations: store.Table<(Text, Text), Private<Declaration>> = store.Table(),
}

pub State is store.Tables

pub const database = saved_state.Database<State>.new()

pub fn State.season_if_open(self, id: Str, now: Moment) -> Season {
  found = error.found(@seasons.get(id))
  if not found.is_open(now) {
    fail error.conflict("the season has closed", code: "season_closed")
  }

  found
}

pub fn State.undrawn_season_count(self) -> Int {
  @seasons.all().map(row => row.value().status).count(status => status is not :drawn)
}

// Deletes a removed member's rows. The library calls it as that member.
pub fn State.remove_member(edit self, edit tx: Tx, _member_id: Str) {
  State { seasons: _, declarations: _ } = self  // A new table won't compile until it's listed here.
  for season_id in @seasons.all().keys() { @declarations.remove((season_id, tx.user_id)) }
}

pub State is saved_state.Stored {
  keeps_members = true

  fn rules(before: State, after: State, edit tx: Tx) {
    State { seasons, declarations } = after  // A new table won't compile until it's listed here.

    same_terms = seasons.all_changes(before.seasons, (_, was, now) => was?.terms == now?.terms)
    tx.guard_rule(
      "only an organizer sets a season's terms",
      same_terms or tx.role >= organizer_role,
    )

    moves_forward =
      seasons.all_changes(before.seasons, (_, was, now) => may_follow(was?.status, now?.status))
    tx.guard_rule("a season is never reopened, redrawn or removed", moves_forward)

    // Each draw starts from the one before it.
    in_turn = seasons.size() <= before.seasons.size() or after.undrawn_season_count() == 1
    tx.guard_rule("a season opens only once the last is drawn", in_turn)

    only_own = declarations.all_changes(before.declarations, ((_, member_id), _, now) => {
      member_id == tx.user_id and (now is none or now?.owner == member_id)
    })

    tx.guard_rule("a member changes only their own declaration", only_own)

    has_left = tx.members.get(tx.user_id) is none
    in_time = declarations.all_changes(before.declarations, ((season_id, _), _, now) => {
      (now is none and has_left)
        or (before.seasons.get(season_id) is some(current) and current.is_open(tx.now))
    })

    tx.guard_rule("declarations are fixed at closing", in_time)

    has_room = declarations.all_changes(before.declarations, ((season_id, _), _, _) => {
      declarations.count_under(season_id) <= max_declarations_per_season
    })

    tx.guard_rule("a season has a limited size", has_room, message: "The season is full.")
  }
}

fn may_follow(was: Status?, now: Status?) -> Bool {
  match (was, now) {
    (none, some(:open)) | (some(:open), some(:drawing)) | (some(:drawing), some(:drawn)) => true
    else => was == now
  }
}
