// An owner's offer goes to their first copies, then to their second ones, and so on.
import /src/declaration { max_copies }
import ./board { Board }

// Returns the backups that have to give up a copy for the offer to cover one more of `backup`, each
// once for every copy, or none if that wouldn't do. `listed` has all of the owner's, in order.
pub fn giving_way(drawn: Board, listed: [Size], backup: Size) -> List<Size>? {
  if drawn.offer_covers_more(backup) { return [] }

  var later = List<Size>()
  for held in drawn.backups[backup].hosts.size + 1..max_copies {
    later.append(listed.filter(other => drawn.backups[other].hosts.size > held))
  }

  need = drawn.backups[backup].need
  var left_gb = drawn.allowance_gb(need.owner)
    + later.sum(other => drawn.backups[other].need.size_gb)
    - need.size_gb
  if left_gb < 0 { return none }

  var uncovered = List<Size>()
  for other in later {
    size_gb = drawn.backups[other].need.size_gb
    if size_gb <= left_gb { left_gb -= size_gb } else { uncovered.push(other) }
  }

  uncovered
}
