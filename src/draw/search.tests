import random
import /src/declaration { BackupSize, CopyCount, Gigabytes }
import ./clubs { apart, house }

fn hosts(households: [Household], needs: [Need]) -> List<List<Size>> {
  assign(households, needs).backups.map(entry => entry.hosts.sorted())
}

const one_copy = Need { owner: 0, size_gb: 10, copies: 1 }
const two_copies = Need { ..one_copy, copies: 2 }

test "a club of nobody, or of one, places nothing" {
  expect hosts([], []) == []
  expect hosts(apart([100]), [two_copies]) == [[]]
}

test "every backup gets a first copy before any gets a second" {
  expect hosts(apart([100, 10, 10]), [two_copies, two_copies]) == [[1], [2]]
}

test "an offer that's too small goes to the backup that's listed first" {
  expect hosts(apart([25, 100]), [one_copy, Need { ..one_copy, size_gb: 20 }]) == [[1], []]
}

test "an offer that backups have outgrown still goes to the one that's listed first" {
  taxes = Need { ..one_copy, former_hosts: [1] }
  films = Need { ..taxes, size_gb: 95 }
  expect hosts(apart([100, 500]), [taxes, films]) == [[1], []]
}

test "an offer covers the same copies whether all of them are new or all exist" (seed: Int) {
  var rng = random.new(seed)
  households = apart([rng.below(150), 500, 500, 500])
  fresh = List.filled_by(rng.below(6), _ => Need {
    owner: 0,
    size_gb: 1 + rng.below(30),
    copies: 1 + rng.below(3),
  })

  settled = fresh.map(need => Need { ..need, former_hosts: [1, 2, 3] })
  expect hosts(households, settled).map(each => each.size)
    == hosts(households, fresh).map(each => each.size)
}

test "an offer covers the same copies whichever of them exist already" (seed: Int) {
  var rng = random.new(seed)
  households = apart([rng.below(400), 200, 200, 200])
  fresh = List.filled_by(rng.below(6), _ => Need {
    owner: 0,
    size_gb: if rng.below(5) == 0 { 201 } else { 1 + rng.below(40) },
    copies: 1 + rng.below(3),
  })

  mixed =
    fresh.map(need => Need { ..need, former_hosts: indexes(4).filter(_ => rng.below(2) == 0) })
  expect hosts(households, mixed).map(each => each.size)
    == hosts(households, fresh).map(each => each.size)
}

test "no backup lacks a copy because its owner's offer went to later ones" (seed: Int) {
  (households, needs) = clubs.crowded(seed)
  drawn = assign(households, needs)
  for backup, need in needs {
    var without = copy drawn
    for other in indexes(needs.size).filter(other => needs[other].owner == need.owner) {
      earlier_copies = drawn.backups[backup].hosts.size + Int(other < backup)
      for at, host in drawn.backups[other].hosts {
        if at >= earlier_copies { without.remove(other, host) }
      }
    }

    expect not indexes(households.size)
      .any(host => need.size_gb <= drawn.room_gb(host) and without.can_add(backup, host))
  }
}

// Host 1 has lowered its offer, and has no room for the notes while it has the films.
test "the room that's given up for an earlier backup goes to it, and then to an existing copy" {
  (taxes_gb, notes_copies) = each((10, 1), (95, 0))
  households = [house(0, 0, avoids: [2, 3]), house(1, 1), house(2, 2, avoids: [3]), house(3, 3)]
  taxes = Need { ..one_copy, size_gb: taxes_gb }
  films = Need { ..one_copy, size_gb: 95, former_hosts: [1] }
  (vms, keys) =
    (Need { ..one_copy, owner: 2, size_gb: 500 }, Need { ..one_copy, owner: 3, size_gb: 9 })
  notes = Need { ..films, owner: 2, size_gb: 90 }
  expect hosts(households, [taxes, films, vms, notes, keys]).map(each => each.size)
    == [1, 0, 0, notes_copies, 0]
}

test "a host that won't fail with the owner is preferred, but a neighbor beats nobody" {
  expect hosts([house(0, 0), house(0, 1), house(1, 0), house(1, 1, 10)], [one_copy]) == [[3]]
  expect hosts([house(0, 0), house(0, 0)], [one_copy]) == [[1]]
}

test "a host that can restore quickly is preferred" {
  slow = Household { ..house(1, 1), upload_mbps: 1 }
  expect hosts([house(0, 0), slow, house(2, 2, 10)], [one_copy]) == [[2]]
}

test "being apart from the owner counts for more than speed" {
  slow = Household { ..house(1, 1), upload_mbps: 1 }
  expect hosts([house(0, 0), each(house(0, 2), house(2, 0)), slow], [one_copy]) == [[2]]
}

test "of hosts that are otherwise alike, the roomiest is preferred" {
  expect hosts(apart([100, 20, 30, 20]), [one_copy]) == [[2]]
}

test "a copy stays where it is, though a better host has joined" {
  expect hosts(
    [house(0, 0), house(0, 0, 10), house(1, 1)],
    [Need { ..one_copy, former_hosts: [1] }],
  ) == [[1]]
}

test "a newcomer goes around an existing second copy if it can" {
  households = [
    house(0, 0, avoids: [3]),
    house(1, 1, 10),
    house(2, 2, 19),
    house(3, 3),
    house(3, 3, 10),
  ]
  needs = [Need { ..one_copy, owner: 3 }, Need { ..two_copies, former_hosts: [1, 2] }]
  expect hosts(households, needs) == [[4], [1, 2]]
}

test "an existing second copy gives way to a first one, and an existing first copy doesn't" {
  households = [house(0, 0, avoids: [3]), house(1, 1, 10), house(2, 2, 10), house(3, 3)]
  needs = [Need { ..two_copies, owner: 3 }, Need { ..two_copies, former_hosts: [1, 2] }]
  expect hosts(households, needs) == [[1], [2]]
}

// The keys take the notes' place at host 1, as it's the cheapest. Ending the films' third copy then
// leaves room for just one second copy.
test "an existing second copy that has given way still goes before a new one" {
  households = apart([100, 21, 100, 100]) + [
    house(4, 4, avoids: [0, 3, 5, 6]),
    house(5, 5, avoids: [0, 2, 3, 6]),
    house(6, 6, avoids: [0, 3]),
  ]
  films = Need { owner: 0, size_gb: 11, copies: 3, former_hosts: [1, 2, 3] }
  notes = Need { ..two_copies, owner: 4, former_hosts: [1, 2] }
  (keys, vms) = (Need { ..one_copy, owner: 5 }, Need { ..two_copies, owner: 6, size_gb: 11 })
  expect hosts(households, [films, notes, keys, vms]) == [[2, 3], [1, 2], [1], [2]]
}

test "when two hosts come to share a provider, one copy moves" {
  households = [house(0, 0), house(1, 1), house(2, 1), house(3, 3)]
  expect hosts(households, [Need { ..two_copies, former_hosts: [1, 2] }]) == [[1, 3]]
}

test "when a host shrinks, the larger copy stays" {
  small = Need { ..one_copy, former_hosts: [1] }
  expect hosts(apart([100, 30, 100]), [small, Need { ..small, size_gb: 30 }]) == [[2], [1]]
}

test "when a newcomer takes some of a host's space, the larger copy stays" {
  households = apart([500, 60, 60, 500]) + [house(4, 4, avoids: [0, 1, 3])]
  small = Need { ..two_copies, former_hosts: [1, 2] }
  needs = [small, Need { ..small, size_gb: 50 }, Need { ..one_copy, owner: 4 }]
  expect hosts(households, needs) == [[1, 3], [1, 2], [2]]
}

// Host 3 has just the room for everyone's second copies, and is the only host that the newcomer
// has.
test "the same copies stay whether a host's space is withdrawn or goes to a newcomer" (seed: Int) {
  var rng = random.new(seed)
  needs = List.filled_by(2 + rng.below(6), _ => {
    Need { owner: rng.below(2), size_gb: 1 + rng.below(12), copies: 2, former_hosts: [2, 3] }
  })

  full_gb = needs.sum(need => need.size_gb)
  lost_gb = 1 + rng.below(full_gb)
  var households = apart([500, 500, 500, full_gb]) + [house(4, 4, avoids: [0, 1, 2])]
  households[rng.below(2)].upload_mbps = 50
  crowded_out = hosts(households, needs + [Need { owner: 4, size_gb: lost_gb, copies: 1 }])

  households[3].offered_gb -= lost_gb
  expect crowded_out == hosts(households, needs) + [[3]]
}

test "of two equal copies the slower uploader's stays, but a larger one beats it" {
  (slow, fast) = each((0, 1), (1, 0))
  (fast_gb, stays) = each((10, slow), (11, fast))
  var households = apart([100, 100, 11])
  households[fast].upload_mbps = 50
  var needs = [0, 1].map(owner => Need { ..one_copy, owner, former_hosts: [2] })
  needs[fast].size_gb = fast_gb
  expect hosts(households, needs)[stays] == [2]
}

test "of two new backups that want the same space, the larger gets it" {
  households = [house(0, 0, avoids: [1]), house(1, 1), house(2, 2, 20)]
  expect hosts(households, [one_copy, Need { ..one_copy, owner: 1, size_gb: 11 }]) == [[], [2]]
}

test "one member's first backup goes before another's second, however large" {
  households = [house(0, 0, avoids: [1]), house(1, 1), house(2, 2, 30)]
  needs = [one_copy, Need { ..one_copy, size_gb: 20 }, Need { ..one_copy, owner: 1 }]
  expect hosts(households, needs) == [[2], [], [2]]
}

test "a host that shuts out two others is traded for them" {
  households = [house(0, 0), house(1, 1), house(1, 2, 10), house(2, 1, 10)]
  expect hosts(households, [two_copies]) == [[2, 3]]
}

test "a trade doesn't end two copies of a backup that has only one to spare" {
  households = [
    house(0, 0, avoids: [4, 5]),
    house(1, 1, 10),
    house(1, 2, 10),
    house(2, 1, 10),
    house(3, 3, 10),
    house(4, 4),
  ]
  settled = Need { owner: 5, size_gb: 10, copies: 3, former_hosts: [2, 3, 4] }
  expect hosts(households, [two_copies, settled]) == [[1], [2, 3, 4]]
}

type Few = Int where 0 <= it < 4

// Tries every subset of the sites.
fn most_apart(sites: [(Few, Few)]) -> Int {
  (region, provider) = sites.first() else return 0
  others = sites[1..].filter(site => site.0 != region and site.1 != provider)
  max(most_apart(sites[1..]), 1 + most_apart(others))
}

test "a backup with no rivals gets as many copies as there can be" (sites: [(Few, Few); 8]) {
  households = [house(0, 0)] + sites.map(site => house(site.0, site.1))
  expect hosts(households, [Need { ..one_copy, copies: 5 }])[0].size == most_apart(sites)
}

test "a copy moves aside for a backup that has only one possible host" {
  households = [
    house(0, 0, avoids: [3]),
    house(1, 1, 10),
    house(2, 2, 10),
    house(3, 3, avoids: [2]),
  ]
  expect hosts(households, [one_copy, Need { ..one_copy, owner: 3 }]) == [[2], [1]]
}

test "a new copy moves aside before an existing one, and a small one before a large" {
  households = [
    house(0, 0, avoids: [3]),
    house(1, 1, 25),
    house(2, 2, 15),
    house(3, 3, avoids: [2]),
  ]
  (small, newcomer) = (Need { ..one_copy, former_hosts: [1] }, Need { ..one_copy, owner: 3 })
  expect hosts(households, [Need { ..one_copy, size_gb: 15 }, small, newcomer]) == [[2], [1], [1]]
  expect hosts(households, [small, Need { ..small, size_gb: 15 }, newcomer]) == [[2], [1], [1]]
}

test "a copy that moves aside goes to a host that already has it" {
  settled = Need { owner: 3, size_gb: 20, copies: 1, former_hosts: [1, 2] }
  expect hosts(apart([50, 30, 20, 20]), [Need { ..one_copy, size_gb: 30 }, settled, one_copy])
    == [[1], [2], [3]]
}

// Host 3 is held for a second copy, which the owner's offer turns out not to cover.
test "a moved copy goes back to a former host that has come free" {
  needs = [Need { ..one_copy, size_gb: 30 }, Need { ..two_copies, former_hosts: [2, 3] }]
  expect hosts(apart([40, 20, 30, 10]), needs) == [[2], [3]]
}

test "nothing moves aside if that wouldn't free enough" {
  households = [house(0, 0, avoids: [3]), house(1, 1, 20), house(2, 2, 10), house(3, 3)]
  settled = Need { ..one_copy, former_hosts: [1] }
  expect hosts(households, [settled, settled, Need { ..one_copy, owner: 3, size_gb: 20 }])
    == [[1], [1], []]
}

// Host 1 is full of copies of 1 GB, which could all move to host 2. Owner 3 can only use host 1.
fn packed(count: BackupSize) -> (List<Household>, List<Need>) {
  households = apart([count, count, count]) + [house(3, 3, count, avoids: [0, 2])]
  (households, List.filled(count, Need { ..one_copy, size_gb: 1, former_hosts: [1] }))
}

test "up to 100 copies move for a new one" {
  (size_gb, copies_placed) = each((100, 1), (101, 0))
  (households, needs) = packed(size_gb)
  drawn = hosts(households, needs + [Need { owner: 3, size_gb, copies: 1 }])
  expect drawn[size_gb].size == copies_placed
}

// Host 2 lacks 1 GB, so each backup of 100 GB tries 100 moves in vain, before the last has its
// turn.
test "up to 200,000 moves are tried in a draw" {
  (hopeless, copies_placed) = each((1_999, 1), (2_000, 0))
  var (households, needs) = packed(100)
  households[2].offered_gb = 99
  needs.grow_by(hopeless, Need { owner: 3, size_gb: 100, copies: 1 })
  drawn = hosts(households, needs + [Need { owner: 3, size_gb: 99, copies: 1 }])
  expect drawn[needs.size].size == copies_placed
}

// Each backup of 101 GB ends host 1's 100 third copies in vain, since its last copy can't move.
// The last backup's second copy needs another to move from host 5, and to end one of those.
test "up to 200,000 copies are ended on trial in a draw" {
  (hopeless, copies_placed) = each((1_999, 2), (2_000, 1))
  households = apart([300, 102, 100]) + [
    house(3, 3, 101, avoids: [0]),
    house(4, 4, 2, avoids: [0, 2, 3, 5, 6, 7]),
    house(5, 5, 1),
    house(6, 6, 1, avoids: [0, 2, 3, 7]),
    house(7, 7, 2, avoids: [0, 1, 2, 3]),
    house(8, 8, 101, avoids: [3, 4, 6]),
  ]
  var needs = List.filled(100, Need { owner: 0, size_gb: 1, copies: 3, former_hosts: [1, 2, 8] })
  needs.push(Need { owner: 4, size_gb: 2, copies: 1, former_hosts: [1] })
  needs.push(Need { owner: 6, size_gb: 1, copies: 1, former_hosts: [5] })
  needs.grow_by(hopeless, Need { owner: 3, size_gb: 101, copies: 1 })
  drawn = hosts(households, needs + [Need { owner: 7, size_gb: 1, copies: 2, former_hosts: [8] }])
  expect drawn[needs.size].size == copies_placed
}

test "no backup is left short while a host could take it" (seed: Int) {
  (households, needs) = clubs.crowded(seed)
  drawn = assign(households, needs)
  for backup in 0..needs.size {
    expect not indexes(households.size).any(host => drawn.can_add(backup, host))
  }
}

test "if nothing has changed, data only moves to give some backup more copies" (seed: Int) {
  (households, needs) = clubs.crowded(seed)
  first = hosts(households, needs)
  second = hosts(households, List.filled_by(needs.size, at => Need {
    ..needs[at],
    former_hosts: first[at],
  }))

  expect second == first or indexes(needs.size).any(at => second[at].size > first[at].size)
}

data Wanted {
  size_gb: BackupSize,
  copies: CopyCount = 1,
  allowed: List<Int>,
  former_hosts: List<Size> = [],
}

// Draws among hosts with these offers. Each backup has its own owner, who avoids everyone but the
// `allowed` hosts.
fn hosts_among(offers: [Gigabytes], wanted: [Wanted]) -> List<List<Size>> {
  everyone: List<Int> = List.filled_by(offers.size + wanted.size, at => at)
  owners = wanted.map(each => house(-1, -1, 5_000, everyone.filter(at => not each.allowed.has(at))))
  hosts(apart(offers) + owners, List.filled_by(wanted.size, at => {
    Wanted { size_gb, copies, former_hosts, .. } = wanted[at]
    Need { owner: offers.size + at, size_gb, copies, former_hosts }
  }))
}

test "the smallest copy is found among more hosts than there are moves" {
  sizes: List<BackupSize> = List.filled_by(150, at => 200 - at)
  settled =
    List.filled_by(150, at => Wanted { size_gb: sizes[at], allowed: [at, 150], former_hosts: [at] })
  keys = Wanted { size_gb: 1, allowed: List.filled_by(150, at => at) }
  offers: List<Gigabytes> = List.filled_by(151, at => sizes.get(at) else 200)
  expect hosts_among(offers, settled + [keys])[149..] == [[150], [149]]
}

test "one copy moves, though two smaller ones are beside it, to spare a larger one elsewhere" {
  small = Wanted { size_gb: 60, allowed: [0, 2], former_hosts: [0] }
  large = Wanted { size_gb: 100, allowed: [1, 2], former_hosts: [1] }
  expect hosts_among(
    [190, 100, 500],
    [small, small, Wanted { ..small, size_gb: 70 }, large, Wanted { size_gb: 70, allowed: [0, 1] }],
  ) == [[0], [0], [2], [1], [0]]
}

// If the keys take the notes' place at host 0, the notes move the films. The mail could move
// instead.
fn knock_on() -> (List<Gigabytes>, List<Wanted>) {
  notes = Wanted { size_gb: 1, copies: 2, allowed: [0, 1, 3], former_hosts: [0, 3] }
  films = Wanted { size_gb: 1_000, allowed: [1, 3], former_hosts: [1] }
  mail = Wanted { size_gb: 5, allowed: [2, 3], former_hosts: [2] }
  keys = Wanted { size_gb: 1, allowed: [0, 2] }
  ([1, 1_000, 5, 2_000], [notes, films, mail, keys])
}

test "the smallest copy stays if it would go on to displace a large one" {
  (offers, wanted) = knock_on()
  expect hosts_among(offers, wanted) == [[0, 3], [1], [3], [2]]
}

// Each backup that has outgrown host 4 tries 100 moves in vain, among the newcomers there.
test "up to 20,000 moves are tried in second looks" {
  (hopeless, films_host) = each((199, 1), (200, 3))
  var (offers, wanted) = knock_on()
  offers.extend([100, 30_000])
  wanted.grow_by(100, Wanted { size_gb: 1, allowed: [4] })
  wanted.grow_by(hopeless, Wanted {
    size_gb: 101,
    copies: 2,
    allowed: [4, 5],
    former_hosts: [4, 5],
  })

  expect hosts_among(offers, wanted)[1] == [films_host]
}

test "a large copy stays if an earlier newcomer can take a small one's place" {
  films = Wanted { size_gb: 1_000, allowed: [0, 2], former_hosts: [0] }
  moved = Wanted { size_gb: 10, allowed: [1, 2], former_hosts: [1] }
  notes = each(moved, Wanted { ..moved, copies: 2, former_hosts: [1, 2] })
  (mail, keys) = (Wanted { size_gb: 10, allowed: [0, 1] }, Wanted { size_gb: 10, allowed: [0] })
  expect hosts_among([1_010, 10, 2_000], [films, notes, mail, keys]) == [[0], [2], [1], [0]]
}

test "a small second copy still comes before a large third one" {
  films = Wanted { size_gb: 1_000, copies: 3, allowed: [0, 1, 2], former_hosts: [0, 1, 2] }
  notes = Wanted { size_gb: 1, copies: 2, allowed: [0, 1], former_hosts: [0, 1] }
  expect hosts_among([1_001, 1_001, 1_000], [films, notes, Wanted { size_gb: 1, allowed: [0] }])
    == [[1, 2], [0, 1], [0]]
}

test "an existing copy is only traded for two if nothing smaller can move" {
  households = [
    house(0, 0, 5_000, avoids: [4, 5]),
    house(1, 1, 50),
    house(1, 2, 50),
    house(2, 1, 50),
    house(4, 4),
    house(5, 5),
    house(6, 6, 60),
  ]
  films = Need { ..two_copies, size_gb: 50, former_hosts: [1] }
  other = Need { ..one_copy, owner: 4, size_gb: 49, former_hosts: [6] }
  expect hosts(households, [films, other])[0] == [1, 6]
  expect hosts(households, [films, Need { ..other, size_gb: 51 }])[0] == [2, 3]
}

// In these clubs, a copy could be won back and then displaced again, pass after pass.
test "a second look leaves no backup short while a host could take it" {
  (households, needs) = clubs.crowded(each(5_172, 71_477, 93_009))
  drawn = assign(households, needs)
  expect not drawn.can_add(each(0..needs.size), each(0..households.size))
}

// A club's second season. Hosts have little room to spare, many pairs avoid each other, and there
// are new hosts and new backups.
fn joined(seed: Int) -> (List<Household>, List<Need>) {
  var rng = random.new(seed)
  (host_count, owner_count) = (3 + rng.below(4), 3 + rng.below(4))
  var households = List.filled_by(host_count + owner_count, at => {
    avoids: List<Int> = List
      .filled_by(host_count + owner_count, other => other)
      .filter(other => at >= host_count and (other >= host_count or rng.below(3) == 0))
    house(rng.below(5), rng.below(5), if at == 0 { 0 } else { 1_000 }, avoids)
  })

  var needs = List.filled_by(owner_count, at => Need {
    owner: host_count + at,
    size_gb: 1 + rng.below([3, 10, 100][rng.below(3)]),
    copies: 1 + rng.below(3),
  })

  first = assign(households, needs[..owner_count - 1 - rng.below(2)])
  for at, entry in first.backups { needs[at].former_hosts = entry.hosts }
  for host in 0..host_count {
    households[host].offered_gb += rng.below(if host == 0 { 150 } else { 4 }) - first.room_gb(host)
  }

  (households, needs)
}

// Whether the backup can have one more copy, if at most one other gives way, and that one is new or
// under `large_gb`. It has to find a host, or else be a spare that could displace nothing in turn,
// and that no smaller one could end in place of.
fn fits_for_less(drawn: Board, backup: Size, large_gb: Int, may_end: Bool) -> Bool {
  everyone = indexes(drawn.households.size)
  for small, entry in drawn.backups {
    for host in entry.hosts {
      if small == backup or (entry.need.size_gb >= large_gb and entry.need.former_hosts.has(host)) {
        continue
      }

      var trial = copy drawn
      trial.remove(small, host)
      if not trial.can_add(backup, host) { continue }
      trial.add(backup, host)
      is_spare = may_end
        and not can_end_smaller(drawn, backup, entry)
        and entry.need.former_hosts.has(host)
        and entry.hosts.size > trial.backups[backup].hosts.size
        and trial.backups.all(other => other.hosts.size <= entry.hosts.size)
        and trial.backups.count(other => other.hosts.has(host)) == 1
        and everyone.all(
          other => other == host
            or not trial.may_pair(entry.need.owner, other)
            or entry.hosts.has(other)
        )
      if is_spare or everyone.any(other => trial.can_add(small, other)) { return true }
    }
  }

  everyone.any(host => drawn.can_add(backup, host))
}

// Tries every way to put an existing copy back in a new one's place, and returns its backup.
fn needlessly_displaced(drawn: Board) -> Size? {
  for large, Entry { need, hosts: now } in drawn.backups {
    moved_to: List<Size?> =
      now.filter(host => not need.former_hosts.has(host)).map(host => some(host))
    for newcomer, entry in drawn.backups {
      for host in entry.hosts.filter(
        host => need.former_hosts.has(host) and not entry.need.former_hosts.has(host)
      ) {
        for replacement in moved_to + [none] {
          var trial = copy drawn
          trial.remove(newcomer, host)
          if replacement is some(other) { trial.remove(large, other) }
          if not trial.can_add(large, host) { continue }
          trial.add(large, host)

          // If it could keep both hosts, a second copy might be ending for the sake of a third.
          may_end = replacement is none or not drawn.may_grow(large)
          if fits_for_less(trial, newcomer, need.size_gb, may_end) { return large }
        }
      }
    }
  }

  none
}

// In these clubs a large copy moves, since the one that could end for it is spared by a smaller
// one.
test "a copy doesn't end to spare a move if a smaller one could have ended" {
  (households, needs) = joined(each(148_344, 164_264))
  drawn = assign(households, needs)
  expect needlessly_ended(drawn) is none and needlessly_displaced(drawn) is none
}

test "no copy moves or ends for a new one where a single smaller copy would serve" (seed: u32) {
  for offset in 0..20 {
    (households, needs) = joined(Int(seed) * 20 + offset)
    expect needlessly_displaced(assign(households, needs)) is none
  }
}

// A small club's second season, in which there's one more member. The others are just short of room
// for that one's backup, and their own copies can often move to the new house.
fn outgrown(seed: Int) -> (List<Household>, List<Need>) {
  var rng = random.new(seed)
  (size, site_count) = (3 + rng.below(3), 2 + rng.below(2))
  var households = List.filled_by(size + 1, at => {
    site = rng.below(site_count)
    house(site, site, if at == size { 0 } else { 10_000 })
  })

  var needs = List.filled_by(size + rng.below(2), at => Need {
    owner: at % size,
    size_gb: 1 + rng.below([3, 100, 100][rng.below(3)]),
    copies: 1 + rng.below(2),
  })

  first = assign(households, needs)
  for at, entry in first.backups { needs[at].former_hosts = entry.hosts }
  new_gb: BackupSize = 1 + rng.below(150)
  for host in 0..size {
    room_gb = max(new_gb - 1 - rng.below([3, 100][rng.below(2)]), 0)
    unused_gb = min(first.room_gb(host) - room_gb, first.allowance_gb(host))
    households[host].offered_gb -= unused_gb
  }

  households[size].offered_gb = new_gb + rng.below(100)
  (households, needs + [Need { owner: size, size_gb: new_gb, copies: 1 + rng.below(2) }])
}

// Whether the backup can have one more copy in the place of an existing one that's smaller than
// `large`'s. That one's backup has to keep as many copies as this then has, and to have had as many
// as `large`, or it would displace that anyway.
fn can_end_smaller(drawn: Board, backup: Size, large: Entry) -> Bool {
  for small, Entry { need, hosts: now } in drawn.backups {
    is_spare = now.size > drawn.backups[backup].hosts.size + 1 and now.size >= large.hosts.size
    if not is_spare or need.size_gb >= large.need.size_gb { continue }
    for host in now.filter(host => need.former_hosts.has(host)) {
      var trial = copy drawn
      trial.remove(small, host)
      if trial.can_add(backup, host) { return true }
    }
  }

  false
}

// Returns a backup that's short since a new copy has its place, though a smaller one could have
// ended.
fn needlessly_ended(drawn: Board) -> Size? {
  for large in indexes(drawn.backups.size).filter(backup => drawn.may_grow(backup)) {
    former_hosts = drawn.backups[large].need.former_hosts
    for newcomer, Entry { need, hosts: now } in drawn.backups {
      for host in now.filter(host => former_hosts.has(host) and not need.former_hosts.has(host)) {
        var trial = copy drawn
        trial.remove(newcomer, host)
        if not trial.can_add(large, host) { continue }
        trial.add(large, host)
        if can_end_smaller(trial, newcomer, trial.backups[large]) { return large }
      }
    }
  }

  none
}

// About one of these clubs in 3,000 has a small copy that could go on to displace another.
test "no copy ends for a new one where a smaller could, whatever that then displaces" (seed: u32) {
  for offset in 0..200 {
    number = Int(seed) * 200 + offset
    (households, needs) = if offset % 4 == 0 { joined(number) } else { outgrown(number) }
    expect needlessly_ended(assign(households, needs)) is none
  }
}
