// Finds hosts for the backups on a board. It goes in rounds, so that every backup has its chance of
// a first copy before any gets a second. The best assignment is too hard to find, since it includes
// bin packing, so this is a heuristic.
import /src/declaration { max_copies }
import ./board { Board, Entry, Household, Need }
import ./trade

type Search {
  board: Board,
  // For each backup, the former hosts that are set aside for its later rounds.
  standing: List<List<Size>>,
  // For each host, the space that's set aside in that way. It's only taken as a last resort.
  reserved_gb: List<Int>,
}

// Ties go to the household or the backup that's listed first.
pub fn assign(households: [Household], needs: [Need]) -> Board {
  turns = turn_order(needs)
  var search = Search(Board(households, needs))
  for held in 0..max_copies { search.run_round(turns, held) }

  search.board
}

fn Search.new(take empty: Board) -> Search {
  kept = with_former_copies(empty)
  standing = kept.backups.map(entry => entry.hosts)
  reserved_gb =
    List.filled_by(empty.households.size, host => empty.room_gb(host) - kept.room_gb(host))
  Search { board: empty, standing, reserved_gb }
}

// Adds those of last season's copies that the rules still allow. Where they compete for space, the
// largest stays, and then the one whose owner would be slowest to send it again.
fn with_former_copies(take kept: Board) -> Board {
  needs = kept.backups.map(entry => entry.need)
  turns = indexes(needs.size).sorted_by(backup => {
    (-needs[backup].size_gb, kept.households[needs[backup].owner].upload_mbps)
  })

  for _ in 0..max_copies {
    for backup in turns {
      host =
        needs[backup].former_hosts.first_where(former => kept.can_add(backup, former)) else continue
      kept.add(backup, host)
    }
  }

  kept
}

fn indexes(count: Size) -> List<Size> { List.filled_by(count, index => index) }

// Everyone's first backup goes before anyone's second. Among those the largest go first, since
// they're the hardest to fit.
fn turn_order(needs: [Need]) -> List<Size> {
  var listed = Map<Size, Int>(), ranks = List<Int>()
  for need in needs {
    listed.increment(need.owner)
    ranks.push(listed[need.owner])
  }

  indexes(needs.size).sorted_by(backup => (ranks[backup], -needs[backup].size_gb))
}

// Offers another copy to each backup that has `held` of them. Those that can stay put go first.
fn Search.run_round(edit self, turns: [Size], held: Int) {
  waiting = turns.filter(backup => @board.backups[backup].hosts.size == held)
  var homeless = List<Size>()
  for backup in waiting {
    if not @keep_copy(backup) { homeless.push(backup) }
  }

  for backup in homeless { _ = @add_copy(backup) }
}

// Returns false if none of the backup's standing hosts can still have it.
fn Search.keep_copy(edit self, backup: Size) -> Bool {
  while not @standing[backup].is_empty() {
    host = @standing[backup].remove(0)
    @reserved_gb[host] -= @board.backups[backup].need.size_gb
    if @board.can_add(backup, host) {
      @board.add(backup, host)
      return true
    }
  }

  false
}

// Gives the backup one more copy, and returns false if it finds no way to.
fn Search.add_copy(edit self, backup: Size) -> Bool {
  if not @board.may_grow(backup) { return false }
  host = @best_host(backup) else return @trade_hosts(backup)
  @board.add(backup, host)
  true
}

fn Search.trade_hosts(edit self, backup: Size) -> Bool {
  Entry { need, hosts } = @board.backups[backup]
  candidates = indexes(@board.households.size)
    .filter(host => need.size_gb <= @board.room_gb(host) and @board.may_pair(need.owner, host))
    .map(host => (@drawbacks(backup, host), host))
    .sorted()
    .map(ranked => ranked.1)

  found = trade.find(@board.households, hosts, candidates) else return false
  for host in found.given_up { @board.remove(backup, host) }
  for host in found.gained { @board.add(backup, host) }
  true
}

// What counts against a host, with the weightiest first.
data Drawbacks {
  displaces_a_copy: Bool,
  needs_upload: Bool,
  risks_shared_with_owner: Int,
  is_slower_than_owner: Bool,
  fullness: Int,
}

Drawbacks is Ordered

fn Search.drawbacks(self, backup: Size, host: Size) -> Drawbacks {
  need = @board.backups[backup].need
  home = @board.households[need.owner]
  away = @board.households[host]
  Drawbacks {
    displaces_a_copy: @board.room_gb(host) - @reserved_gb[host] < need.size_gb,
    needs_upload: not need.former_hosts.has(host),
    risks_shared_with_owner: Int(away.region == home.region) + Int(away.provider == home.provider),
    // A restore goes at the host's upload speed, and shouldn't take longer than the backup did.
    is_slower_than_owner: away.upload_mbps < home.upload_mbps,
    // Using the roomiest host leaves later backups the widest choice.
    fullness: @reserved_gb[host] - @board.room_gb(host),
  }
}

fn Search.best_host(self, backup: Size) -> Size? {
  var best: (Size, Drawbacks)? = none
  for host in 0..@board.households.size {
    drawbacks = @drawbacks(backup, host)
    if best is some((_, fewest)) and fewest <= drawbacks { continue }
    if @board.can_add(backup, host) { best = (host, drawbacks) }
  }

  best.map(found => found.0)
}
