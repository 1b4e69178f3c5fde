// An owner's offer goes to their first copies, then to their second ones, and so on. Within
// each of those rounds it goes in the order that they listed their backups, whether new or
// existing.
import /src/declaration { max_copies }
import ./board { Board }

// Returns the backups that have to give up a copy for the offer to cover one more of `backup`, each
// once for every copy, or none if that wouldn't do. `listed` has all of the owner's, in order.
pub fn giving_way(drawn: Board, listed: [Size], backup: Size) -> List<Size>? {
  if drawn.offer_covers_more(backup) { return [] }

  // These are the copies that come after the one that's wanted.
  copies = drawn.backups[backup].hosts.size
  var later = listed.filter(other => other > backup and drawn.backups[other].hosts.size > copies)
  for more in copies + 1..max_copies {
    later.append(listed.filter(other => drawn.backups[other].hosts.size > more))
  }

  need = drawn.backups[backup].need
  var left_gb = drawn.allowance_gb(need.owner)
    + later.sum(other => drawn.backups[other].need.size_gb)
    - need.size_gb
  if left_gb < 0 { return none }

  var uncovered = List<Size>()
  for other in later {
    size_gb = drawn.backups[other].need.size_gb
    if size_gb <= left_gb { left_gb -= size_gb } else { uncovered.push(other) }
  }

  uncovered
}
