// A new copy goes where it costs least at its turn, but later turns can show that to have been
// dear. The small copy that it ended may go on to displace a large one, or a later newcomer may
// have needed its room. So each existing copy that has lost its place to a new one gets a second
// look.
part of search

// Undoes each move that has turned out not to be needed.
fn Search.return_to_former_hosts(edit self, backup: Size) {
  Entry { need, hosts } = copy @draft.board.backups[backup]
  if need.former_hosts.all(host => hosts.has(host)) { return }

  // One that's short might keep both hosts, and then a second copy would have ended for a third.
  may_end = not @draft.board.may_grow(backup)
  for host in hosts.filter(host => not need.former_hosts.has(host)) {
    start = @draft.steps.size
    @draft.remove(backup, host)
    if former_host(@draft.board, backup) is some(former) {
      @draft.add(backup, former)
    } else if @win_back(backup, under_gb: 0, may_end: may_end, is_only_way: false) {
      // Its other new copies may have moved, so they wait for the next pass.
      return
    } else {
      @draft.undo(start)
    }
  }
}

// A trial, begun at step `start`, that has to leave `backup` with this many `copies`, one of them
// at `host`, at a cost of under `under_gb`. Unless it `may_end` a copy, it can only move them. If
// it `is_only_way` for the backup to have the copy, that's at stake, and not just an upload.
data Goal {
  backup: Size,
  host: Size,
  copies: Int,
  start: Size,
  under_gb: Int,
  may_end: Bool,
  is_only_way: Bool,
}

fn Search.has_reached(self, goal: Goal) -> Bool {
  hosts = @draft.board.backups[goal.backup].hosts
  hosts.size == goal.copies
    and hosts.has(goal.host)
    and @draft.cost_gb_since(goal.start) < goal.under_gb
}

// Adds a copy at a former host, if its newcomers can be made to give way at a cost of under
// `under_gb`. Otherwise it changes nothing and returns false.
fn Search.win_back(
  edit self,
  backup: Size,
  under_gb: Int,
  may_end: Bool,
  is_only_way: Bool,
) -> Bool {
  var moves = take_share(edit @second_look_moves_left), is_won = false
  (start, copies) = (@draft.steps.size, @draft.copies(backup) + 1)
  for host in @need(backup).former_hosts.filter(host => @draft.board.suits(backup, host)) {
    is_first_time = not @won_back.has((backup, host))
    goal = Goal {
      backup,
      host,
      copies,
      start,
      under_gb,
      may_end: may_end and is_first_time,
      is_only_way,
    }

    is_won = @win_host(goal, edit moves)
    if is_won {
      @won_back.add((backup, host))
      break
    }
  }

  @second_look_moves_left += moves
  is_won
}

// Tries without each of the host's newcomers in turn, the largest first.
fn Search.win_host(edit self, goal: Goal, edit moves: Int) -> Bool {
  for newcomer in @draft.guests[0][goal.host].newcomers(moves).reversed() {
    if moves == 0 { break }
    moves -= 1
    @draft.remove(newcomer.backup, goal.host)
    is_back = @squeeze_in(goal.backup, goal.host, no_surplus, edit moves)
    if is_back and @rehouse(newcomer.backup, goal, edit moves) { return true }
    @draft.undo(goal.start)
  }

  false
}

// An existing copy that could end, and how many its backup has.
data Spare { size_gb: Int, copies: Int }

// Ending a smaller copy serves as well, unless its backup has fewer and could end this one in turn.
fn Spare.goes_before(self, other: Spare) -> Bool {
  @size_gb < other.size_gb and @copies >= other.copies
}

// Looks for a way to reach the goal by giving the newcomer free room, or a single copy's place.
fn Search.rehouse(edit self, newcomer: Size, goal: Goal, edit moves: Int) -> Bool {
  if @best_host(newcomer, no_surplus) is some(host) {
    @draft.add(newcomer, host)
    return @has_reached(goal)
  }

  start = @draft.steps.size
  under_gb = goal.under_gb - @draft.cost_gb_since(goal.start)
  var tried = List<Spare>()
  for (guest, host) in @single_copies(newcomer, under_gb, moves) {
    if moves == 0 { break }
    moves -= 1
    spare = Spare { size_gb: guest.size_gb, copies: @draft.copies(guest.backup) }
    @draft.remove(guest.backup, host)
    @draft.add(newcomer, host)
    may_end = goal.may_end
      and guest.cost_gb > 0
      and spare.copies > @draft.copies(newcomer)
      and not tried.any(other => other.goes_before(spare))
    if @settle(guest.backup, goal, may_end, edit moves) and @has_reached(goal) { return true }
    if may_end { tried.push(spare) }
    @draft.undo(start)
  }

  false
}

// The cheapest `count` copies whose place alone would do for the backup, each with its host.
fn Search.single_copies(self, backup: Size, under_gb: Int, count: Int) -> List<(Guest, Size)> {
  var found = List<(Guest, Size)>(), limit_gb = under_gb
  for host in indexes(@draft.board.households.size)
      .filter(host => @draft.board.suits(backup, host)) {
    lacking_gb = @lacking_gb(backup, host)
    for run in @draft.guests[0][host].runs {
      for guest in run {
        if guest.cost_gb >= limit_gb { break }
        if guest.size_gb < lacking_gb { continue }
        found.insert(
          found.partition_point(other => other.0.cost_gb <= guest.cost_gb),
          (guest, host),
        )
        if found.size > count { limit_gb = found.remove(count).0.cost_gb }
      }
    }
  }

  found
}

// Gives free room to a backup that has lost a copy, and returns whether that's the end of the
// matter.
fn Search.settle(edit self, backup: Size, goal: Goal, may_end: Bool, edit moves: Int) -> Bool {
  host =
    @best_host(backup, no_surplus) else return may_end and @may_go_without(backup, goal, edit moves)
  @draft.add(backup, host)
  true
}

// To spare a move, the backup mustn't be able to displace any other copy in its turn. To save a
// copy from ending, it only mustn't be able to end that one.
fn Search.may_go_without(edit self, backup: Size, goal: Goal, edit moves: Int) -> Bool {
  (goal.is_only_way and @draft.copies(backup) + 1 >= goal.copies)
    or (@best_plan(backup, edit moves) is none and moves > 0)
}
