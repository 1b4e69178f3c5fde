// The ways to add one copy: in free room, in place of surplus copies, by trading one of the
// backup's hosts for two, or by moving other copies aside.
part of search

// One way to add a copy.
data Plan { drawbacks: Drawbacks, steps: List<Step> }

// The way to add a copy in which the fewest gigabytes of existing copies move or end.
fn Search.best_plan(edit self, backup: Size, edit moves: Int) -> Plan? {
  round: Round = @draft.next_round(backup)
  var best = @best_host(backup, round).map(host => @move_in(backup, host, round))
  if not is_free(best) { @try_trade(backup, round, edit best) }
  if not is_free(best) { @try_squeeze(backup, round, edit moves, edit best) }
  best
}

fn is_free(plan: Plan?) -> Bool { plan is some(found) and found.drawbacks.displaced_gb <= 0 }

fn beats(drawbacks: Drawbacks, best: Plan?) -> Bool {
  drawbacks < (best?.drawbacks else return true)
}

// Undoes a trial that began at `start`, and keeps it as the best plan if it is.
fn Search.end_trial(edit self, start: Size, hoped: Drawbacks, edit best: Plan?) {
  drawbacks = Drawbacks { ..hoped, displaced_gb: @draft.cost_gb_since(start) }
  if beats(drawbacks, best) { best = Plan { drawbacks, steps: @draft.steps[start..] } }
  @draft.undo(start)
}

// The plan that adds a copy here, after ending any surplus copies that it has to.
fn Search.move_in(self, backup: Size, host: Size, round: Round) -> Plan {
  var steps = List<Step>()
  surplus = @draft.surplus_at(host, round)
  _ = surplus.pick_leavers(
    @lacking_gb(backup, host),
    surplus.size,
    guest => steps.push(:remove(guest.backup, host)),
  )
  steps.push(:add(backup, host))
  Plan { drawbacks: @drawbacks(backup, host, @ending_cost_gb(backup, host, round)), steps }
}

fn Search.apply_on_trial(edit self, plan: Plan) {
  @trial_endings_left -= plan.steps.count(step => step is :remove(_, _))
  @draft.apply(plan.steps)
}

// Once trials have ended all the copies that they may, they see no more surplus.
fn Search.trial_round(self, round: Round) -> Round {
  if @trial_endings_left > 0 { round } else { no_surplus }
}

fn Search.ending_cost_gb(self, backup: Size, host: Size, round: Round) -> Int {
  surplus = @draft.surplus_at(host, round)
  surplus.cost_to_free(@lacking_gb(backup, host), surplus.size)
    else panic("the backup could fit at this host")
}

// Whether the host would have room without its surplus copies.
fn Search.could_fit(self, backup: Size, host: Size, round: Round) -> Bool {
  @lacking_gb(backup, host) <= @draft.surplus_at(host, round).total_gb
}

fn Search.try_trade(edit self, backup: Size, round: Round, edit best: Plan?) {
  found = @find_trade(backup, @trial_round(round)) else return
  (start, hoped) = (@draft.steps.size, @drawbacks(backup, found.gained[0], 0))
  for host in found.given_up { @draft.remove(backup, host) }
  for host in found.gained {
    // Two of these hosts may have counted on a backup that has only one copy to spare.
    if not @could_fit(backup, host, round) { return @draft.undo(start) }
    @apply_on_trial(@move_in(backup, host, round))
  }

  @end_trial(start, hoped, edit best)
}

// Prefers a trade that leaves every existing copy where it is.
fn Search.find_trade(self, backup: Size, round: Round) -> trade.Trade? {
  (Entry { need, hosts }, households) = (@draft.board.backups[backup], @draft.board.households[..])
  if hosts.is_empty() { return none }
  possible = indexes(households.size)
    .filter(host => @could_fit(backup, host, round) and @draft.board.may_pair(need.owner, host))

  // Usually there's none, which is much quicker to find out than the hosts are to rank.
  if trade.find(households, hosts, possible) is none { return none }
  candidates = possible
    .map(host => (@drawbacks(backup, host, @ending_cost_gb(backup, host, round)), host))
    .sorted()

  // A candidate takes the place of the host that has its provider.
  former_providers =
    hosts.filter(host => need.former_hosts.has(host)).map(host => households[host].provider)
  harmless = candidates.filter(
    ((drawbacks, host)) => drawbacks.displaced_gb <= 0
      and not former_providers.has(households[host].provider)
  )
  trade.find(households, hosts, harmless.map(ranked => ranked.1))
    else trade.find(households, hosts, candidates.map(ranked => ranked.1))
}

// Tries the hosts that are too full, in order of what they'd cost if their cheapest copies could
// all give way.
fn Search.try_squeeze(edit self, backup: Size, round: Round, edit moves: Int, edit best: Plan?) {
  if moves == 0 { return }
  crowded = indexes(@draft.board.households.size).filter_map(host => {
    guests = @draft.guests_at(host)
    lacking_gb = @lacking_gb(backup, host)
    if guests.total_gb < lacking_gb { return none }
    reach = moves + @draft.surplus_at(host, round).size
    cost_gb = try guests.cost_to_free(lacking_gb, reach)
    hoped = @drawbacks(backup, host, cost_gb)
    if beats(hoped, best) and @draft.board.suits(backup, host) { (hoped, host) } else { none }
  })

  start = @draft.steps.size
  for (hoped, host) in crowded.sorted() {
    if moves == 0 or not beats(hoped, best) { break }
    if not @squeeze_in(backup, host, round, edit moves) { continue }
    @end_trial(start, hoped, edit best)
  }
}

// Adds a copy at a host that's too full for it, by having the cheapest of that host's copies give
// way. If they can't free enough, it changes nothing and returns false.
fn Search.squeeze_in(edit self, backup: Size, host: Size, round: Round, edit moves: Int) -> Bool {
  start = @draft.steps.size
  var gone = List<(Guest, List<Step>)>(), staying = 0
  while @lacking_gb(backup, host) > 0 and @draft.guests_at(host).get(staying) is some(guest) {
    before = @draft.steps.size
    if @draft.copies(guest.backup) > @trial_round(round) {
      @trial_endings_left -= 1
      @draft.remove(guest.backup, host)
    } else {
      if moves == 0 { break }
      moves -= 1
      if not @move_aside(guest.backup, host, round) { staying += 1 }
    }

    gone.push((guest, @draft.steps[before..]))
  }

  if @lacking_gb(backup, host) > 0 {
    @draft.undo(start)
    return false
  }

  // A later copy may have freed enough for some of the earlier ones to stay.
  @draft.add(backup, host)
  for (guest, steps) in reverse gone {
    if guest.size_gb <= @draft.board.room_gb(host) { @draft.revert(steps) }
  }

  true
}

// Returns false, and changes nothing, if no other host can have the copy.
fn Search.move_aside(edit self, backup: Size, host: Size, round: Round) -> Bool {
  start = @draft.steps.size
  @draft.remove(backup, host)
  other = @best_host(backup, @trial_round(round), other_than: host) else {
    @draft.undo(start)
    return false
  }

  @apply_on_trial(@move_in(backup, other, round))
  true
}

// What counts against a host, with the weightiest first.
data Drawbacks {
  // The gigabytes of existing copies that would move or end, less this one if it goes back.
  displaced_gb: Int,
  displaces_a_copy: Bool,
  needs_upload: Bool,
  risks_shared_with_owner: Int,
  is_slower_than_owner: Bool,
  fullness: Int,
}

Drawbacks is Ordered

fn Search.drawbacks(self, backup: Size, host: Size, displaced_gb: Int) -> Drawbacks {
  need = @need(backup)
  home = @draft.board.households[need.owner]
  away = @draft.board.households[host]
  needs_upload = not need.former_hosts.has(host)
  Drawbacks {
    displaced_gb: if needs_upload { displaced_gb } else { displaced_gb - need.size_gb },
    displaces_a_copy: @lacking_gb(backup, host) > 0,
    needs_upload,
    risks_shared_with_owner: Int(away.region == home.region) + Int(away.provider == home.provider),
    // A restore goes at the host's upload speed, and shouldn't take longer than the backup did.
    is_slower_than_owner: away.upload_mbps < home.upload_mbps,
    // Using the roomiest host leaves later backups the widest choice.
    fullness: -@draft.board.room_gb(host),
  }
}

// The best of the hosts that can have the backup without any copy moving aside.
fn Search.best_host(self, backup: Size, round: Round, other_than: Size? = none) -> Size? {
  var best: (Size, Drawbacks)? = none
  for host in 0..@draft.board.households.size {
    if host == other_than or not @could_fit(backup, host, round) { continue }
    var drawbacks = @drawbacks(backup, host, 0)
    if best is some((_, fewest)) and fewest <= drawbacks { continue }
    if not @draft.board.suits(backup, host) { continue }

    // This can read all of the host's copies, so it comes last.
    drawbacks.displaced_gb += @ending_cost_gb(backup, host, round)
    if best is some((_, fewest)) and fewest <= drawbacks { continue }
    best = (host, drawbacks)
  }

  best.map(found => found.0)
}
