// A new copy goes where it costs least at its turn, but later turns can show that to have been
// dear. The small copy that it ended may go on to displace a large one, or a later newcomer may
// have needed its room. So each existing copy that has lost its place to a new one gets a second
// look. That may move a smaller copy, or end one if `may_end` allows it.
part of search

// What a second look would spare a copy.
type Stake =
  | ending            // It has no other place.
  | move              // It would have to move, or to displace others.
  | move_while_short  // It has moved, and its backup could take another copy as well.

// Undoes each move that has turned out not to be needed.
fn Search.return_to_former_hosts(edit self, backup: Size) {
  Entry { need, hosts } = copy @draft.board.backups[backup]
  if need.former_hosts.all(host => hosts.has(host)) { return }

  stake = if @draft.board.may_grow(backup) { Stake.move_while_short } else { Stake.move }
  for host in hosts.filter(host => not need.former_hosts.has(host)) {
    start = @draft.steps.size
    @draft.remove(backup, host)
    if former_host(@draft.board, backup) is some(former) {
      @draft.add(backup, former)
    } else if @win_back(backup, stake, under_gb: 0) {
      // Its other new copies may have moved, so they wait for the next pass.
      return
    } else {
      @draft.undo(start)
    }
  }
}

// A trial, begun at step `start`, that has to leave `backup` with this many `copies`, one of them
// at `host`, at a cost of under `under_gb`.
data Goal { backup: Size, host: Size, copies: Int, start: Size, under_gb: Int, stake: Stake }

fn Search.has_reached(self, goal: Goal) -> Bool {
  hosts = @draft.board.backups[goal.backup].hosts
  hosts.size == goal.copies
    and hosts.has(goal.host)
    and @draft.cost_gb_since(goal.start) < goal.under_gb
}

// Adds a copy at a former host, if its newcomers can be made to give way at a cost of under
// `under_gb`. Otherwise it changes nothing and returns false.
fn Search.win_back(edit self, backup: Size, stake: Stake, under_gb: Int) -> Bool {
  var moves = take_share(edit @second_look_moves_left), is_won = false
  (start, copies) = (@draft.steps.size, @draft.copies(backup) + 1)
  for host in @need(backup).former_hosts.filter(host => @draft.board.suits(backup, host)) {
    is_won = @win_host(Goal { backup, host, copies, start, under_gb, stake }, edit moves)
    if is_won {
      @won_back.add((backup, host))
      break
    }
  }

  @second_look_moves_left += moves
  is_won
}

// Tries without each of the host's newcomers in turn, the largest first.
fn Search.win_host(edit self, goal: Goal, edit moves: Int) -> Bool {
  for newcomer in @draft.guests_at(goal.host).newcomers(moves).reversed() {
    if moves == 0 { break }
    moves -= 1
    @draft.remove(newcomer.backup, goal.host)
    is_back = @squeeze_in(goal.backup, goal.host, no_surplus, edit moves)
    if is_back and @rehouse(newcomer.backup, goal, edit moves) { return true }
    @draft.undo(goal.start)
  }

  false
}

// A copy whose place is tried for a newcomer. Its backup has this many `copies`, counting it.
data Evicted { backup: Size, size_gb: Int, copies: Int, is_new: Bool }

// Ending a smaller existing copy serves as well, unless its backup has fewer and could end this one
// in turn.
fn Evicted.goes_before(self, other: Evicted) -> Bool {
  not @is_new and @size_gb < other.size_gb and @copies >= other.copies
}

// Looks for a way to reach the goal by giving the newcomer free room, or a single copy's place.
fn Search.rehouse(edit self, newcomer: Size, goal: Goal, edit moves: Int) -> Bool {
  if @give_free_room(newcomer) { return @has_reached(goal) }

  start = @draft.steps.size
  under_gb = goal.under_gb - @draft.cost_gb_since(goal.start)
  var tried = List<Evicted>()
  for (Guest { backup, size_gb, cost_gb, .. }, host) in @single_copies(newcomer, under_gb, moves) {
    if moves == 0 { break }
    moves -= 1
    evicted = Evicted { backup, size_gb, copies: @draft.copies(backup), is_new: cost_gb == 0 }
    @draft.remove(backup, host)
    @draft.add(newcomer, host)
    is_settled = @give_free_room(backup) or @may_end(evicted, newcomer, tried, goal, edit moves)
    if is_settled and @has_reached(goal) { return true }
    tried.push(evicted)
    @draft.undo(start)
  }

  false
}

// The whole rule on when a second look may end a copy. The newcomer has taken its place, no host
// has free room for it, and the cheaper copies that were `tried` didn't reach the goal.
fn Search.may_end(
  edit self,
  evicted: Evicted,
  newcomer: Size,
  tried: [Evicted],
  goal: Goal,
  edit moves: Int,
) -> Bool {
  // It has to be an existing copy, whose backup keeps as many as the newcomer now has.
  if evicted.is_new or evicted.copies <= @draft.copies(newcomer) { return false }
  if tried.any(other => other.goes_before(evicted)) { return false }

  // Ending more for a copy that was won back before could send the search round in circles.
  if @won_back.has((goal.backup, goal.host)) { return false }

  match goal.stake {
    // It only mustn't be able to end that copy in its turn.
    :ending => evicted.copies >= goal.copies or @has_no_way_in(evicted.backup, edit moves)
    :move => @has_no_way_in(evicted.backup, edit moves)
    // That backup might keep both hosts, and then a second copy would have ended for a third.
    :move_while_short => false
  }
}

// Whether the backup couldn't get its copy back by displacing any other. If the moves run out, that
// isn't known.
fn Search.has_no_way_in(edit self, backup: Size, edit moves: Int) -> Bool {
  @best_plan(backup, edit moves) is none and moves > 0
}

// Adds a copy where nothing has to give way, or else changes nothing and returns false.
fn Search.give_free_room(edit self, backup: Size) -> Bool {
  host = @best_host(backup, no_surplus) else return false
  @draft.add(backup, host)
  true
}

// The cheapest `count` copies whose place alone would do for the backup, each with its host.
fn Search.single_copies(self, backup: Size, under_gb: Int, count: Int) -> List<(Guest, Size)> {
  var found = List<(Guest, Size)>(), limit_gb = under_gb
  for host in indexes(@draft.board.households.size)
      .filter(host => @draft.board.suits(backup, host)) {
    lacking_gb = @lacking_gb(backup, host)
    for run in @draft.guests_at(host).runs {
      for guest in run {
        if guest.cost_gb >= limit_gb { break }
        if guest.size_gb < lacking_gb { continue }
        found.insert(
          found.partition_point(other => other.0.cost_gb <= guest.cost_gb),
          (guest, host),
        )
        if found.size > count { limit_gb = found.remove(count).0.cost_gb }
      }
    }
  }

  found
}
