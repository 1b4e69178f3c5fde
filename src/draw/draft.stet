// A board whose changes can be undone, with each host's copies in the order that they give way.
import /src/declaration { max_copies }
import ./board { Board }
import ./guests { Guest, Guests }

pub type Step = add(backup: Size, host: Size) | remove(backup: Size, host: Size)

// In round n, backups get their nth copies. The copies of a backup that has more than n are then
// *surplus*, and may be ended for the sake of another.
pub type Round = Int where 1 <= it <= max_copies

pub type Draft {
  pub readonly board: Board,
  // Every change that hasn't been undone.
  pub readonly steps: List<Step> = [],
  // `guests[n][host]` has just the backups with more than n copies, so `guests[0]` has them all.
  guests: List<List<Guests>>,
  precedence: List<Int>,
}

// `keeping_order` has every backup, and those that should give way last are first.
pub fn Draft.new(take empty: Board, keeping_order: [Size]) -> Draft {
  var precedence = List.filled(keeping_order.size, 0)
  for at, backup in keeping_order { precedence[backup] = -at }
  nobody = List.filled(max_copies + 1, List.filled(empty.households.size, Guests()))
  Draft { board: empty, guests: nobody, precedence }
}

pub fn Draft.copies(self, backup: Size) -> Size { @board.backups[backup].hosts.size }

pub fn Draft.guests_at(self, host: Size) -> read Guests { @guests[0][host] }

pub fn Draft.surplus_at(self, host: Size, round: Round) -> read Guests { @guests[round][host] }

// The round in which the backup would get another copy.
pub fn Draft.next_round(self, backup: Size) -> Int { @copies(backup) + 1 }

pub fn Draft.add(edit self, backup: Size, host: Size) {
  @board.add(backup, host)  // allow(slow-guard): a backup has at most five hosts to compare.
  @steps.push(:add(backup, host))
  others = @copies(backup) - 1
  for other in @board.backups[backup].hosts[..others] {
    @guests[others][other].add(@guest(backup, other))
  }

  for level in 0..=others { @guests[level][host].add(@guest(backup, host)) }
}

pub fn Draft.remove(edit self, backup: Size, host: Size) {
  @board.remove(backup, host)
  @steps.push(:remove(backup, host))
  others = @copies(backup)
  for other in @board.backups[backup].hosts[..others] {
    @guests[others][other].remove(@guest(backup, other))
  }

  for level in 0..=others { @guests[level][host].remove(@guest(backup, host)) }
}

pub fn Draft.apply(edit self, steps: [Step]) {
  for step in steps {
    match step {
      :add(backup, host) => @add(backup, host)
      :remove(backup, host) => @remove(backup, host)
    }
  }
}

// Does the opposite of these steps, but leaves out any copy that no longer fits.
pub fn Draft.revert(edit self, steps: [Step]) {
  for step in reverse steps {
    match step {
      :add(backup, host) => @remove(backup, host)
      :remove(backup, host) => if @board.can_add(backup, host) { @add(backup, host) }
    }
  }
}

// Undoes and forgets all but the first `start` steps.
pub fn Draft.undo(edit self, start: Size) {
  undone = @steps.split_off(start)
  @revert(undone)
  @steps.truncate(start)
}

// The gigabytes of existing copies that have moved or ended since the first `start` steps, less
// those that have gone back.
pub fn Draft.cost_gb_since(self, start: Size) -> Int {
  @steps[start..].sum(step => match step {
    :add(backup, host) => -@guest(backup, host).cost_gb
    :remove(backup, host) => @guest(backup, host).cost_gb
  })
}

fn Draft.guest(self, backup: Size, host: Size) -> Guest {
  need = @board.backups[backup].need
  cost_gb = if need.former_hosts.has(host) { need.size_gb } else { 0 }
  Guest { cost_gb, precedence: @precedence[backup], backup, size_gb: need.size_gb }
}
