// Finds hosts for the backups on a board. It goes in rounds, so that every backup has its chance of
// a first copy before any gets a second. The best assignment is too hard to find, since it includes
// bin packing, so this is a heuristic.
import /src/declaration { max_copies }
import ./board { Board, Entry, Household, Need }
import ./trade

// How many copies the search may try to move aside. These keep a crowded draw to seconds.
const moves_per_copy = 100
const moves_per_draw = 200_000

// Ordinary clubs settle within four passes, but declarations can be made to need hundreds.
const max_passes = 6

type Search {
  board: Board,
  // For each backup, the former hosts that are set aside for its later rounds.
  standing: List<List<Size>>,
  // For each host, the space that's set aside in that way. It's only taken as a last resort.
  reserved_gb: List<Int>,
  // For each host, the backups that it has a copy of.
  guests: List<List<Size>>,
  moves_tried: Int = 0,
}

// Ties go to the household or the backup that's listed first.
pub fn assign(households: [Household], needs: [Need]) -> Board {
  // The board's own claims would also hold of one whose offers or sizes had been changed.
  claim result.is_for(households, needs)

  // Whatever the members declare, they can't keep the search going. No season opens until it ends.
  claim Search.run_round.calls.size <= 30

  turns = turn_order(needs)
  var search = Search(Board(households, needs), turns)

  // A trade or a move can free space for a backup whose turn has passed, so pass over them again.
  for _ in 0..max_passes {
    before = search.score()
    for held in 0..max_copies { search.run_round(turns, held) }
    for backup in turns { search.return_to_former_hosts(backup) }
    if search.score() <= before { break }
  }

  search.board
}

fn Search.new(take empty: Board, turns: [Size]) -> Search {
  kept = with_former_copies(empty, turns)
  standing = kept.backups.map(entry => entry.hosts)
  reserved_gb =
    List.filled_by(empty.households.size, host => empty.room_gb(host) - kept.room_gb(host))
  guests = List.filled(empty.households.size, List<Size>())
  Search { board: empty, standing, reserved_gb, guests }
}

// How many copies are placed, and how many of those haven't moved.
fn Search.score(self) -> (Int, Int) {
  placed = @board.backups.sum(entry => entry.hosts.size)
  unmoved =
    @board.backups.sum(entry => entry.hosts.count(host => entry.need.former_hosts.has(host)))
  (placed, unmoved)
}

fn Search.add(edit self, backup: Size, host: Size) {
  @board.add(backup, host)  // allow(slow-guard): a backup has at most five hosts to compare.
  @guests[host].push(backup)
}

fn Search.remove(edit self, backup: Size, host: Size) {
  @board.remove(backup, host)
  @guests[host].retain(guest => guest != backup)
}

// Adds those of last season's copies that the rules still allow.
fn with_former_copies(take kept: Board, turns: [Size]) -> Board {
  for _ in 0..max_copies {
    keepers = turns.filter(backup => former_host(kept, backup) is not none)
    for backup in keeping_order(kept, keepers) {
      if former_host(kept, backup) is some(host) { kept.add(backup, host) }
    }
  }

  kept
}

// One that can have the backup now.
fn former_host(drawn: Board, backup: Size) -> Size? {
  drawn.backups[backup].need.former_hosts.first_where(host => drawn.can_add(backup, host))
}

// The order in which these backups each get to keep one more existing copy. An owner's offer goes
// to their backups in turn. A host's space goes to the largest, and then to the one whose owner
// would be slowest to send it again.
fn keeping_order(drawn: Board, turns: [Size]) -> List<Size> {
  var allowance_gb = List.filled_by(drawn.households.size, owner => drawn.allowance_gb(owner))
  var covered = List<Size>(), uncovered = List<Size>()
  for backup in turns {
    Need { owner, size_gb, .. } = drawn.backups[backup].need
    if size_gb <= allowance_gb[owner] {
      allowance_gb[owner] -= size_gb
      covered.push(backup)
    } else {
      uncovered.push(backup)
    }
  }

  covered.sort_by(backup => {
    need = drawn.backups[backup].need
    (-need.size_gb, drawn.households[need.owner].upload_mbps)
  })

  covered + uncovered
}

fn indexes(count: Size) -> List<Size> { List.filled_by(count, index => index) }

// Everyone's first backup goes before anyone's second. Among those the largest go first, since
// they're the hardest to fit.
fn turn_order(needs: [Need]) -> List<Size> {
  var listed = Map<Size, Int>(), ranks = List<Int>()
  for need in needs {
    listed.increment(need.owner)
    ranks.push(listed[need.owner])
  }

  indexes(needs.size).sorted_by(backup => (ranks[backup], -needs[backup].size_gb))
}

// Offers another copy to each backup that has `held` of them. Those that can stay put go first.
fn Search.run_round(edit self, turns: [Size], held: Int) {
  waiting = turns.filter(backup => @board.backups[backup].hosts.size == held)
  keepers = waiting.filter(backup => not @standing[backup].is_empty())
  for backup in keeping_order(@board, keepers) { @keep_copy(backup) }

  homeless = waiting.filter(backup => @board.backups[backup].hosts.size == held)
  for backup in homeless { _ = @add_copy(backup) }
}

// Adds a copy at the first of the backup's standing hosts that can still have it, if any can.
fn Search.keep_copy(edit self, backup: Size) {
  while not @standing[backup].is_empty() {
    host = @standing[backup].remove(0)
    @reserved_gb[host] -= @board.backups[backup].need.size_gb
    if @board.can_add(backup, host) { return @add(backup, host) }
  }
}

// Gives the backup one more copy, and returns false if it finds no way to.
fn Search.add_copy(edit self, backup: Size) -> Bool {
  if not @board.may_grow(backup) { return false }
  host = @best_host(backup) else return @trade_hosts(backup) or @squeeze_in(backup)
  @add(backup, host)
  true
}

fn Search.trade_hosts(edit self, backup: Size) -> Bool {
  Entry { need, hosts } = @board.backups[backup]
  candidates = indexes(@board.households.size)
    .filter(host => need.size_gb <= @board.room_gb(host) and @board.may_pair(need.owner, host))
    .map(host => (@drawbacks(backup, host), host))
    .sorted()
    .map(ranked => ranked.1)

  found = trade.find(@board.households, hosts, candidates) else return false
  for host in found.given_up { @remove(backup, host) }
  for host in found.gained { @add(backup, host) }
  true
}

// Adds a copy at a host that's too full for it, by moving some of that host's copies elsewhere.
fn Search.squeeze_in(edit self, backup: Size) -> Bool {
  size_gb = @board.backups[backup].need.size_gb
  move_limit = min(@moves_tried + moves_per_copy, moves_per_draw)
  crowded = indexes(@board.households.size)
    .filter(host => size_gb <= @board.households[host].offered_gb and @board.suits(backup, host))
    .sorted_by(host => -@board.room_gb(host))

  for host in crowded {
    if @moves_tried >= move_limit { break }
    if @make_room(host, size_gb, move_limit) {
      @add(backup, host)
      return true
    }
  }

  false
}

// If it can't free enough, it puts back what it moved and returns false.
fn Search.make_room(edit self, host: Size, size_gb: Int, move_limit: Int) -> Bool {
  // A copy that hasn't been uploaded yet costs nothing to move. Of the others, small ones cost
  // least.
  cheapest_first = @guests[host].sorted_by(guest => {
    need = @board.backups[guest].need
    (need.former_hosts.has(host), need.size_gb)
  })

  var moved = List<(Size, Size)>()
  for guest in cheapest_first {
    if @board.room_gb(host) >= size_gb or @moves_tried >= move_limit { break }
    @moves_tried += 1
    @remove(guest, host)
    other = @best_host(guest, other_than: host)
    @add(guest, other else host)
    if other is some(new_host) { moved.push((guest, new_host)) }
  }

  if @board.room_gb(host) >= size_gb { return true }
  for (guest, new_host) in moved {
    @remove(guest, new_host)
    @add(guest, host)
  }

  false
}

// Undoes each move that has turned out not to be needed.
fn Search.return_to_former_hosts(edit self, backup: Size) {
  Entry { need, hosts } = copy @board.backups[backup]
  for host in hosts {
    if need.former_hosts.has(host) { continue }
    @remove(backup, host)
    @add(backup, former_host(@board, backup) else host)
  }
}

// What counts against a host, with the weightiest first.
data Drawbacks {
  displaces_a_copy: Bool,
  needs_upload: Bool,
  risks_shared_with_owner: Int,
  is_slower_than_owner: Bool,
  fullness: Int,
}

Drawbacks is Ordered

fn Search.drawbacks(self, backup: Size, host: Size) -> Drawbacks {
  need = @board.backups[backup].need
  home = @board.households[need.owner]
  away = @board.households[host]
  Drawbacks {
    displaces_a_copy: @board.room_gb(host) - @reserved_gb[host] < need.size_gb,
    needs_upload: not need.former_hosts.has(host),
    risks_shared_with_owner: Int(away.region == home.region) + Int(away.provider == home.provider),
    // A restore goes at the host's upload speed, and shouldn't take longer than the backup did.
    is_slower_than_owner: away.upload_mbps < home.upload_mbps,
    // Using the roomiest host leaves later backups the widest choice.
    fullness: @reserved_gb[host] - @board.room_gb(host),
  }
}

fn Search.best_host(self, backup: Size, other_than: Size? = none) -> Size? {
  var best: (Size, Drawbacks)? = none
  for host in 0..@board.households.size {
    drawbacks = @drawbacks(backup, host)
    if best is some((_, fewest)) and fewest <= drawbacks { continue }
    if host != other_than and @board.can_add(backup, host) { best = (host, drawbacks) }
  }

  best.map(found => found.0)
}
