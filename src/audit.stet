// Checks a finished draw against the declarations, in the form in which both are stored. The draw
// is proved to keep these rules, but it can never be undone, so it's checked too. Keep this
// independent of src/draw.
import ./declaration { Declaration }
import ./placement { PlacedBackup, Placements }
import ./rules

pub type Fault =
  | backups_differ
  | unknown_host
  | unwanted_host
  | shared_region_or_provider
  | hosts_too_much
  | receives_too_much
  | lists_disagree

// Both maps are keyed by member id.
pub fn find_fault(declarations: Map<Text, Declaration>, outcome: Map<Text, Placements>) -> Fault? {
  claim if result is none { rules.are_kept(declarations, outcome) }

  if not declarations.all((id, _) => outcome.has(id)) { return :backups_differ }
  for id, placements in outcome {
    declared = declarations.get(id)
    if placements.backups.map(placed => placed.backup) != (declared?.backups else []) {
      return :backups_differ
    }

    for placed in placements.backups {
      if backup_fault(id, placed, declarations) is some(fault) { return fault }
    }

    offered_gb = declared?.offered_gb else 0
    if placements.hosting.sum(each => each.size_gb) > offered_gb { return :hosts_too_much }
    if placements.drawn_copies().sum(each => each.size_gb) > offered_gb {
      return :receives_too_much
    }
  }

  if lists_agree(outcome) { none } else { :lists_disagree }
}

fn backup_fault(
  owner_id: Str,
  placed: PlacedBackup,
  declarations: Map<Text, Declaration>,
) -> Fault? {
  claim (result is none) == rules.is_well_placed(owner_id, placed, declarations)

  for at, replica in placed.replicas {
    host = declarations.get(replica.host.id) else return :unknown_host
    if host.site != replica.site { return :unknown_host }

    is_unwanted = replica.host.id == owner_id
      or host.avoid.any(person => person.id == owner_id)
      or declarations[owner_id].avoid.any(person => person.id == replica.host.id)
    if is_unwanted { return :unwanted_host }

    is_shared = placed.replicas[..at].any(other => {
      other.site.region == host.site.region or other.site.provider == host.site.provider
    })

    if is_shared { return :shared_region_or_provider }
  }

  none
}

// Whether the owners and the hosts are told of exactly the same copies.
fn lists_agree(outcome: Map<Text, Placements>) -> Bool {
  var unmatched = Set<(Text, Text, Text, Int)>()
  for id, placements in outcome {
    for each in placements.drawn_copies() {
      unmatched.add((id, each.buddy.id, each.backup, each.size_gb))
    }
  }

  for id, placements in outcome {
    for each in placements.hosting {
      if not unmatched.swap_remove((each.buddy.id, id, each.backup, each.size_gb)) { return false }
    }
  }

  unmatched.is_empty()
}
