import ./samples { after_leaving, ann_with, with_bo_and_cy }

// Each outage's name, the copies that it leaves, and whether the photos survive it.
fn summary(own: Placements, kind: OutageKind, departed: [Text] = []) -> List<(Text, Int, Bool)> {
  outages(own, after_leaving(departed), kind)
    .map(outage => (outage.name, outage.backups[0].copies_left, outage.backups[0].survives))
}

test "two copies survive any one outage" {
  expect summary(with_bo_and_cy(), :region) == [("North", 1, true), ("South", 1, true)]
  expect summary(with_bo_and_cy(), :provider)
    == [("Cable", 2, true), ("Fiber", 1, true), ("Phone", 1, true)]
}

test "a backup with no copies is lost with the home" {
  expect summary(ann_with([]), :region) == [("North", 0, false)]
  expect summary(ann_with([]), :provider) == [("Cable", 0, false)]
}

test "a departed host doesn't count, and the original at home does" {
  expect summary(with_bo_and_cy(), :region, departed: ["cy"]) == [("North", 0, false)]
  expect summary(with_bo_and_cy(), :provider, departed: ["cy"])
    == [("Cable", 1, true), ("Fiber", 0, true)]
}

test "a member who sat out has no outages" { expect summary(Placements {}, :region) == [] }
