// Finds hosts for the backups on a board. It starts from last season's copies, and goes in rounds,
// so that every backup has its chance of a first copy before any gets a second. In round n, the
// copies of a backup that has more than n are *surplus*, and may be ended for the sake of another.
// The best assignment is too hard to find, since it includes bin packing, so this is a heuristic.
import /src/declaration { max_copies }
import ./board { Board, Entry, Household, Need }
import ./draft { Draft, Guest }
import ./offer
import ./trade

// How many copies the search may try to move aside. These keep a crowded draw to seconds.
const moves_per_copy = 100
const moves_per_draw = 200_000

// Ordinary clubs settle within four passes, but declarations can be made to need hundreds.
const max_passes = 6

type Search {
  draft: Draft,
  // Each owner's backups, in the order that they listed them.
  listed: Map<Size, List<Size>>,
  // The backups for which one of their owner's other copies has given way.
  heirs: Set<Size> = Set(),
  moves_tried: Int = 0,
}

// Ties go to the household or the backup that's listed first.
pub fn assign(households: [Household], needs: [Need]) -> Board {
  // The board's own claims would also hold of one whose offers or sizes had been changed.
  claim result.is_for(households, needs)

  // Whatever the members declare, they can't keep the search going. No season opens until it ends.
  claim Search.run_round.calls.size <= 30

  (empty, turns) = (Board(households, needs), turn_order(needs))
  listed = indexes(needs.size).group_by(backup => needs[backup].owner)
  var search = Search { draft: Draft(empty, by_claim_to_space(empty, turns)), listed }
  for held in 0..max_copies { search.keep_copies(turns, held) }

  // A trade or a move can free space for a backup whose turn has passed, so pass over them again.
  for _ in 0..max_passes {
    start = search.draft.steps.size
    for held in 0..max_copies { search.run_round(turns, held) }
    for backup in turns { search.return_to_former_hosts(backup) }
    if search.draft.steps.size == start { break }
  }

  search.draft.board
}

fn Search.need(self, backup: Size) -> read Need { @draft.board.backups[backup].need }

// How much more room the host would need for a copy of the backup.
fn Search.lacking_gb(self, backup: Size, host: Size) -> Int {
  @need(backup).size_gb - @draft.board.room_gb(host)
}

// One that can have the backup now.
fn former_host(drawn: Board, backup: Size) -> Size? {
  drawn.backups[backup].need.former_hosts.first_where(host => drawn.can_add(backup, host))
}

// The order in which these backups each get to keep one more existing copy. An owner's offer goes
// to their backups in turn.
fn keeping_order(drawn: Board, turns: [Size]) -> List<Size> {
  var allowance_gb = List.filled_by(drawn.households.size, owner => drawn.allowance_gb(owner))
  var covered = List<Size>(), uncovered = List<Size>()
  for backup in turns {
    Need { owner, size_gb, .. } = drawn.backups[backup].need
    if size_gb <= allowance_gb[owner] {
      allowance_gb[owner] -= size_gb
      covered.push(backup)
    } else {
      uncovered.push(backup)
    }
  }

  by_claim_to_space(drawn, covered) + uncovered
}

// A host's space goes to the largest, and then to the one whose owner would be slowest to send it
// again.
fn by_claim_to_space(drawn: Board, turns: [Size]) -> List<Size> {
  turns.sorted_by(backup => {
    need = drawn.backups[backup].need
    (-need.size_gb, drawn.households[need.owner].upload_mbps)
  })
}

fn indexes(count: Size) -> List<Size> { List.filled_by(count, index => index) }

// Everyone's first backup goes before anyone's second. Among those the largest go first, since
// they're the hardest to fit.
fn turn_order(needs: [Need]) -> List<Size> {
  var listed = Map<Size, Int>(), ranks = List<Int>()
  for need in needs {
    listed.increment(need.owner)
    ranks.push(listed[need.owner])
  }

  indexes(needs.size).sorted_by(backup => (ranks[backup], -needs[backup].size_gb))
}

// Offers another copy to each backup that has `held` of them. Those that can stay put go first.
fn Search.run_round(edit self, turns: [Size], held: Size) {
  @keep_copies(turns, held)
  for backup in turns {
    if @draft.copies(backup) == held { @add_copy(backup) }
  }
}

// Gives each backup that has `held` copies one more of last season's, if the rules allow it.
fn Search.keep_copies(edit self, turns: [Size], held: Size) {
  keepers = turns.filter(
    backup => @draft.copies(backup) == held and former_host(@draft.board, backup) is not none
  )
  for backup in keeping_order(@draft.board, keepers) {
    if former_host(@draft.board, backup) is some(host) { @draft.add(backup, host) }
  }
}

// Gives the backup one more copy, or else changes nothing.
fn Search.add_copy(edit self, backup: Size) {
  (start, round) = (@draft.steps.size, @draft.copies(backup) + 1)
  if round > @need(backup).copies or not @free_offer(backup) { return }
  is_heir = @draft.steps.size > start
  is_placed = @place(backup, round) or (round == 1 and @oust_newcomers(backup))
  if not is_placed { return @draft.undo(start) }
  if is_heir { @heirs.add(backup) }
}

// When one copy gives way, another of last season's may fit again. Rather than have no copy, it
// takes its place back from any new ones that got there first. Heirs stay, or their owners would
// have given up a copy for nothing.
fn Search.oust_newcomers(edit self, backup: Size) -> Bool {
  for host in @need(backup).former_hosts.filter(host => @draft.board.suits(backup, host)) {
    newcomers = @draft.newcomers(host).filter(guest => not @heirs.has(guest.backup))
    last = last_to_leave(newcomers, @lacking_gb(backup, host)) else continue
    for guest in newcomers[..last + 1] { @draft.remove(guest.backup, host) }
    @draft.add(backup, host)
    return true
  }

  false
}

// Ends the owner's later copies until their offer covers one more of this backup, if it can.
fn Search.free_offer(edit self, backup: Size) -> Bool {
  givers = offer.giving_way(@draft.board, @listed[@need(backup).owner], backup) else return false
  for giver in givers {
    // Where there's a choice of existing copies, end one whose room the backup could use.
    host = @draft.board.backups[giver].hosts.reversed().min_by(host => {
      opens_host =
        0 < @lacking_gb(backup, host) <= @need(giver).size_gb and @draft.board.suits(backup, host)
      (@need(giver).former_hosts.has(host), not opens_host)
    })

    @draft.remove(giver, host else panic("only a backup that has a copy gives one up"))
  }

  true
}

// Finds a host for a copy that its owner's offer covers, or returns false and changes nothing.
fn Search.place(edit self, backup: Size, round: Size) -> Bool {
  host =
    @best_host(backup, round) else return @trade_hosts(backup, round) or @squeeze_in(backup, round)
  @move_in(backup, host, round)
  true
}

// Adds a copy, after ending as many of the host's surplus copies as it has to.
fn Search.move_in(edit self, backup: Size, host: Size, round: Size) {
  while @lacking_gb(backup, host) > 0 {
    surplus = @draft.guests[round][host].cheapest_first
    at = last_to_leave(surplus, @lacking_gb(backup, host)) else panic("the host has enough surplus")
    @draft.remove(surplus[at].backup, host)
  }

  @draft.add(backup, host)
}

// The position of the last of these guests that has to leave, if they leave in order.
fn last_to_leave(guests: [Guest], lacking_gb: Int) -> Size? {
  var freed_gb = 0
  for at, guest in guests {
    freed_gb += guest.size_gb
    if freed_gb >= lacking_gb { return at }
  }

  none
}

// Whether the host would have room without its surplus copies.
fn Search.could_fit(self, backup: Size, host: Size, round: Size) -> Bool {
  @lacking_gb(backup, host) <= @draft.guests[round][host].total_gb
}

fn Search.trade_hosts(edit self, backup: Size, round: Size) -> Bool {
  Entry { need, hosts } = @draft.board.backups[backup]
  candidates = indexes(@draft.board.households.size)
    .filter(host => @could_fit(backup, host, round) and @draft.board.may_pair(need.owner, host))
    .map(host => (@drawbacks(backup, host), host))
    .sorted()
    .map(ranked => ranked.1)

  found = trade.find(@draft.board.households, hosts, candidates) else return false
  start = @draft.steps.size
  for host in found.given_up { @draft.remove(backup, host) }
  for host in found.gained {
    // Two of these hosts may have counted on a backup that has only one copy to spare.
    if not @could_fit(backup, host, round) {
      @draft.undo(start)
      return false
    }

    @move_in(backup, host, round)
  }

  true
}

// Adds a copy at a host that's too full for it, by moving some of that host's copies elsewhere.
fn Search.squeeze_in(edit self, backup: Size, round: Size) -> Bool {
  move_limit = min(@moves_tried + moves_per_copy, moves_per_draw)
  crowded = indexes(@draft.board.households.size)
    .filter(host => @could_fit(backup, host, 0) and @draft.board.suits(backup, host))
    .sorted_by(host => -@draft.board.room_gb(host))

  start = @draft.steps.size
  for host in crowded {
    for guest in copy @draft.guests[0][host].cheapest_first.first_items(move_limit - @moves_tried) {
      @moves_tried += 1
      _ = @move_aside(guest.backup, host, round)
      if @could_fit(backup, host, round) {
        @move_in(backup, host, round)
        return true
      }
    }

    @draft.undo(start)
  }

  false
}

// Returns false, and changes nothing, if no other host can have the copy.
fn Search.move_aside(edit self, backup: Size, host: Size, round: Size) -> Bool {
  start = @draft.steps.size
  @draft.remove(backup, host)
  other = @best_host(backup, round, other_than: host) else {
    @draft.undo(start)
    return false
  }

  @move_in(backup, other, round)
  true
}

// Undoes each move that has turned out not to be needed.
fn Search.return_to_former_hosts(edit self, backup: Size) {
  Entry { need, hosts } = copy @draft.board.backups[backup]
  if need.former_hosts.all(host => hosts.has(host)) { return }
  for host in hosts {
    if need.former_hosts.has(host) { continue }
    start = @draft.steps.size
    @draft.remove(backup, host)
    match former_host(@draft.board, backup) {
      some(former) => @draft.add(backup, former)
      none => @draft.undo(start)
    }
  }
}

// What counts against a host, with the weightiest first.
data Drawbacks {
  displaces_a_copy: Bool,
  needs_upload: Bool,
  risks_shared_with_owner: Int,
  is_slower_than_owner: Bool,
  fullness: Int,
}

Drawbacks is Ordered

fn Search.drawbacks(self, backup: Size, host: Size) -> Drawbacks {
  need = @need(backup)
  home = @draft.board.households[need.owner]
  away = @draft.board.households[host]
  Drawbacks {
    displaces_a_copy: @lacking_gb(backup, host) > 0,
    needs_upload: not need.former_hosts.has(host),
    risks_shared_with_owner: Int(away.region == home.region) + Int(away.provider == home.provider),
    // A restore goes at the host's upload speed, and shouldn't take longer than the backup did.
    is_slower_than_owner: away.upload_mbps < home.upload_mbps,
    // Using the roomiest host leaves later backups the widest choice.
    fullness: -@draft.board.room_gb(host),
  }
}

// The best of the hosts that can have the backup without any copy moving aside.
fn Search.best_host(self, backup: Size, round: Size, other_than: Size? = none) -> Size? {
  var best: (Size, Drawbacks)? = none
  for host in 0..@draft.board.households.size {
    if host == other_than or not @could_fit(backup, host, round) { continue }
    drawbacks = @drawbacks(backup, host)
    if best is some((_, fewest)) and fewest <= drawbacks { continue }
    if @draft.board.suits(backup, host) { best = (host, drawbacks) }
  }

  best.map(found => found.0)
}
