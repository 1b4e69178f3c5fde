import random
import ./clubs

test "the guests follow the board, and an undo puts both back" (seed: Int) {
  (households, needs) = clubs.crowded(seed)
  backups: List<Size> = List.filled_by(needs.size, backup => backup)
  var rng = random.new(seed), draft = Draft(Board(households, needs), backups)
  var earlier = copy draft
  for _ in 0..needs.size * 20 {
    (backup, host) = (rng.below(needs.size), rng.below(households.size))
    if draft.board.can_add(backup, host) {
      draft.add(backup, host)
    } else if draft.board.backups[backup].hosts.has(host) {
      draft.remove(backup, host)
    }

    if rng.below(50) == 0 { earlier = draft }
  }

  for level, by_host in draft.guests {
    for host, listed in by_host {
      expected = backups
        .filter(
          backup => draft.board.backups[backup].hosts.has(host) and draft.copies(backup) > level
        )
        .sorted_by(
          backup => (needs[backup].size_gb * Int(needs[backup].former_hosts.has(host)), -backup)
        )
      expect listed.runs.flat_map(run => run.map(guest => guest.backup)) == expected
      expect listed.total_gb == expected.sum(backup => needs[backup].size_gb)
    }
  }

  draft.undo(earlier.steps.size)
  expect draft.guests == earlier.guests and draft.steps == earlier.steps
  expect draft.board.backups.map(entry => entry.hosts.sorted())
    == earlier.board.backups.map(entry => entry.hosts.sorted())
}
