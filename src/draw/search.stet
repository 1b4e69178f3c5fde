// Finds hosts for the backups on a board. It starts from last season's copies, and goes in rounds,
// so that every backup has its chance of a first copy before any gets a second. The best
// assignment is too hard to find, since it includes bin packing, so this is a heuristic.
part plans, second_look

import /src/declaration { max_copies }
import ./board { Board, Entry, Household, Need }
import ./draft { Draft, Round, Step }
import ./guests { Guest }
import ./offer
import ./trade

// How many copies the search may try to move aside. These keep a crowded draw to seconds.
const moves_per_copy = 100
const moves_per_draw = 200_000
const second_look_moves_per_draw = 20_000

// How many surplus copies it may try ending, to make room for a move or a trade.
const trial_endings_per_draw = 200_000

// Ordinary clubs settle within four passes, but declarations can be made to need hundreds.
const max_passes = 6

// In this round, no copy can be surplus.
const no_surplus: Round = max_copies

type Search {
  draft: Draft,
  // Each owner's backups, in the order that they listed them.
  listed: Map<Size, List<Size>>,
  // The backups for which one of their owner's other copies has given way.
  heirs: Set<Size> = Set(),
  // The copies for which a second look has made another give way, each as its backup and host.
  won_back: Set<(Size, Size)> = Set(),
  moves_left: Int = moves_per_draw,
  second_look_moves_left: Int = second_look_moves_per_draw,
  trial_endings_left: Int = trial_endings_per_draw,
}

// Ties go to the household or the backup that's listed first.
pub fn assign(households: [Household], needs: [Need]) -> Board {
  // The board's own claims would also hold of one whose offers or sizes had been changed.
  claim result.is_for(households, needs)

  // Whatever the members declare, they can't keep the search going. No season opens until it ends.
  claim Search.run_round.calls.size <= 30

  (empty, turns) = (Board(households, needs), turn_order(needs))
  listed = indexes(needs.size).group_by(backup => needs[backup].owner)
  var search = Search { draft: Draft(empty, by_claim_to_space(empty, turns)), listed }
  for round in 1..=max_copies { search.keep_copies(turns, round) }

  // A trade or a move can free space for a backup whose turn has passed, so pass over them again.
  for _ in 0..max_passes {
    start = search.draft.steps.size
    for round in 1..=max_copies { search.run_round(turns, round) }
    for backup in turns { search.return_to_former_hosts(backup) }
    if search.draft.steps.size == start { break }
  }

  search.draft.board
}

fn Search.need(self, backup: Size) -> read Need { @draft.board.backups[backup].need }

// How much more room the host would need for a copy of the backup.
fn Search.lacking_gb(self, backup: Size, host: Size) -> Int {
  @need(backup).size_gb - @draft.board.room_gb(host)
}

// One that can have the backup now.
fn former_host(drawn: Board, backup: Size) -> Size? {
  drawn.backups[backup].need.former_hosts.first_where(host => drawn.can_add(backup, host))
}

// The order in which these backups each get to keep one more existing copy. An owner's offer goes
// to their backups in turn.
fn keeping_order(drawn: Board, turns: [Size]) -> List<Size> {
  var allowance_gb = List.filled_by(drawn.households.size, owner => drawn.allowance_gb(owner))
  var covered = List<Size>(), uncovered = List<Size>()
  for backup in turns {
    Need { owner, size_gb, .. } = drawn.backups[backup].need
    if size_gb <= allowance_gb[owner] {
      allowance_gb[owner] -= size_gb
      covered.push(backup)
    } else {
      uncovered.push(backup)
    }
  }

  by_claim_to_space(drawn, covered) + uncovered
}

// A host's space goes to the largest, and then to the one whose owner would be slowest to send it
// again.
fn by_claim_to_space(drawn: Board, turns: [Size]) -> List<Size> {
  turns.sorted_by(backup => {
    need = drawn.backups[backup].need
    (-need.size_gb, drawn.households[need.owner].upload_mbps)
  })
}

fn indexes(count: Size) -> List<Size> { List.filled_by(count, index => index) }

// Everyone's first backup goes before anyone's second. Among those the largest go first, since
// they're the hardest to fit.
fn turn_order(needs: [Need]) -> List<Size> {
  var listed = Map<Size, Int>(), ranks = List<Int>()
  for need in needs {
    listed.increment(need.owner)
    ranks.push(listed[need.owner])
  }

  indexes(needs.size).sorted_by(backup => (ranks[backup], -needs[backup].size_gb))
}

// Offers another copy to each backup whose round it is. Those that can stay put go first, and then
// those that could if surplus copies ended.
fn Search.run_round(edit self, turns: [Size], round: Round) {
  @keep_copies(turns, round)
  crowded_out = turns.filter(backup => {
    @draft.next_round(backup) == round and @need(backup).former_hosts.any(host => {
      @could_fit(backup, host, round) and @draft.board.suits(backup, host)
    })
  })

  for backup in keeping_order(@draft.board, crowded_out) + turns {
    if @draft.next_round(backup) == round { @add_copy(backup) }
  }
}

// Gives each backup whose round it is one more of last season's, if the rules allow it.
fn Search.keep_copies(edit self, turns: [Size], round: Round) {
  keepers = turns.filter(
    backup => @draft.next_round(backup) == round and former_host(@draft.board, backup) is not none
  )
  for backup in keeping_order(@draft.board, keepers) {
    if former_host(@draft.board, backup) is some(host) { @draft.add(backup, host) }
  }
}

// Gives the backup one more copy, or else changes nothing.
fn Search.add_copy(edit self, backup: Size) {
  start = @draft.steps.size
  if @draft.copies(backup) == @need(backup).copies or not @free_offer(backup) { return }
  is_heir = @draft.steps.size > start
  if not @place(backup) { return @draft.undo(start) }
  if is_heir { @heirs.add(backup) }
}

// Adds a copy that its owner's offer covers, or else changes nothing and returns false.
fn Search.place(edit self, backup: Size) -> Bool {
  var moves = take_share(edit @moves_left)
  plan = @best_plan(backup, edit moves)
  @moves_left += moves

  if not is_free(plan) {
    stake = if plan is none { Stake.ending } else { Stake.move }
    if @win_back(backup, stake, under_gb: plan?.drawbacks.displaced_gb else 0) { return true }
  }

  steps = plan?.steps else return @draft.copies(backup) == 0 and @oust_newcomers(backup)
  @draft.apply(steps)
  true
}

// Takes the moves for one copy. The caller gives back those that it doesn't use.
fn take_share(edit moves_left: Int) -> Int {
  share = min(moves_per_copy, moves_left)
  moves_left -= share
  share
}

// When one copy gives way, another of last season's may fit again. Rather than have no copy, it
// takes its place back from any new ones that got there first. Heirs stay, or their owners would
// have given up a copy for nothing.
fn Search.oust_newcomers(edit self, backup: Size) -> Bool {
  for host in @need(backup).former_hosts.filter(host => @draft.board.suits(backup, host)) {
    newcomers =
      @draft.guests_at(host).newcomers(moves_per_copy).filter(guest => not @heirs.has(guest.backup))
    if newcomers.sum(guest => guest.size_gb) < @lacking_gb(backup, host) { continue }
    for guest in newcomers {
      if @lacking_gb(backup, host) > 0 { @draft.remove(guest.backup, host) }
    }

    @draft.add(backup, host)
    return true
  }

  false
}

// Ends the owner's later copies until their offer covers one more of this backup, if it can.
fn Search.free_offer(edit self, backup: Size) -> Bool {
  givers = offer.giving_way(@draft.board, @listed[@need(backup).owner], backup) else return false
  for giver in givers {
    // Where there's a choice of existing copies, end one whose room the backup could use.
    host = @draft.board.backups[giver].hosts.reversed().min_by(host => {
      opens_host =
        0 < @lacking_gb(backup, host) <= @need(giver).size_gb and @draft.board.suits(backup, host)
      (@need(giver).former_hosts.has(host), not opens_host)
    })

    @draft.remove(giver, host else panic("only a backup that has a copy gives one up"))
  }

  true
}
