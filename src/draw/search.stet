// Finds hosts for the backups on a board. It goes in rounds, so that every backup has its chance of
// a first copy before any gets a second. The best assignment is too hard to find, since it includes
// bin packing, so this is a heuristic.
import /src/declaration { max_copies }
import ./board { Board, Household, Need }

type Search { board: Board }

// Ties go to the household or the backup that's listed first.
pub fn assign(households: [Household], needs: [Need]) -> Board {
  turns = turn_order(needs)
  var search = Search { board: Board(households, needs) }
  for held in 0..max_copies {
    for backup in turns {
      if search.board.backups[backup].hosts.size == held { _ = search.add_copy(backup) }
    }
  }

  search.board
}

// Everyone's first backup goes before anyone's second. Among those the largest go first, since
// they're the hardest to fit.
fn turn_order(needs: [Need]) -> List<Size> {
  var listed = Map<Size, Int>(), ranks = List<Int>()
  for need in needs {
    listed.increment(need.owner)
    ranks.push(listed[need.owner])
  }

  backups: List<Size> = List.filled_by(needs.size, backup => backup)
  backups.sorted_by(backup => (ranks[backup], -needs[backup].size_gb))
}

// Gives the backup one more copy, and returns false if it finds no way to.
fn Search.add_copy(edit self, backup: Size) -> Bool {
  if not @board.may_grow(backup) { return false }
  host = @best_host(backup) else return false
  @board.add(backup, host)
  true
}

// What counts against a host, with the weightiest first.
data Drawbacks { risks_shared_with_owner: Int, is_slower_than_owner: Bool, fullness: Int }
Drawbacks is Ordered

fn Search.drawbacks(self, backup: Size, host: Size) -> Drawbacks {
  need = @board.backups[backup].need
  home = @board.households[need.owner]
  away = @board.households[host]
  Drawbacks {
    risks_shared_with_owner: Int(away.region == home.region) + Int(away.provider == home.provider),
    // A restore goes at the host's upload speed, and shouldn't take longer than the backup did.
    is_slower_than_owner: away.upload_mbps < home.upload_mbps,
    // Using the roomiest host leaves later backups the widest choice.
    fullness: -@board.room_gb(host),
  }
}

fn Search.best_host(self, backup: Size) -> Size? {
  var best: (Size, Drawbacks)? = none
  for host in 0..@board.households.size {
    drawbacks = @drawbacks(backup, host)
    if best is some((_, fewest)) and fewest <= drawbacks { continue }
    if @board.can_add(backup, host) { best = (host, drawbacks) }
  }

  best.map(found => found.0)
}
