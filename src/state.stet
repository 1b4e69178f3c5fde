// The stored data, and the rules that every change to it has to pass.
import error
import server/saved_state { Tx }
import server/store
import ./season { Season, Status }

pub const organizer_role = 1

pub type State {
  // Ids sort by age, so the last season is the latest.
  pub seasons: store.Table<Text, Season> = store.Table(),
}

pub State is store.Tables

pub const database = saved_state.Database<State>.new()

pub fn State.season_if_open(self, id: Str, now: Moment) -> Season {
  found = error.found(@seasons.get(id))
  if not found.is_open(now) {
    fail error.conflict("the season has closed", code: "season_closed")
  }

  found
}

pub fn State.undrawn_season_count(self) -> Int {
  @seasons.all().map(row => row.value().status).count(status => status is not :drawn)
}

pub State is saved_state.Stored {
  keeps_members = true

  fn rules(before: State, after: State, edit tx: Tx) {
    State { seasons } = after  // A new table won't compile until it's listed here.

    same_terms = seasons.all_changes(before.seasons, (_, was, now) => was?.terms == now?.terms)
    tx.guard_rule(
      "only an organizer sets a season's terms",
      same_terms or tx.role >= organizer_role,
    )

    moves_forward =
      seasons.all_changes(before.seasons, (_, was, now) => may_follow(was?.status, now?.status))
    tx.guard_rule("a season is never reopened, redrawn or removed", moves_forward)

    // Each draw starts from the one before it.
    in_turn = seasons.size() <= before.seasons.size() or after.undrawn_season_count() == 1
    tx.guard_rule("a season opens only once the last is drawn", in_turn)
  }
}

fn may_follow(was: Status?, now: Status?) -> Bool {
  match (was, now) {
    (none, some(:open)) | (some(:open), some(:drawing)) | (some(:drawing), some(:drawn)) => true
    else => was == now
  }
}
