import ./declaration { Backup, Person }

fn replica(host: Str, region: Str, provider: Str) -> Replica {
  Replica { host: Person { id: host, name: host }, site: Site { region, provider } }
}

// Ann is in the North, on Cable, and wants three copies of her photos.
fn ann_with(replicas: [Replica]) -> Placements {
  backup = Backup { name: "photos", size_gb: 10, copies: 3 }
  Placements {
    home: Site { region: "North", provider: "Cable" },
    backups: [PlacedBackup { backup, replicas, offer_covers_more: true }],
  }
}

fn with_bo_and_cy() -> Placements {
  ann_with([replica("bo", "North", "Fiber"), replica("cy", "South", "Phone")])
}

fn after_leaving(departed: [Text]) -> Progress {
  Progress { departed: Set.of(departed), stored: Map(), upload_mbps: 20 }
}

// Each outage's name, the copies that it leaves, and whether the photos survive it.
fn summary(own: Placements, kind: OutageKind, departed: [Text] = []) -> List<(Text, Int, Bool)> {
  outages(own, after_leaving(departed), kind)
    .map(outage => (outage.name, outage.backups[0].copies_left, outage.backups[0].survives))
}

test "two copies survive any one outage" {
  expect summary(with_bo_and_cy(), :region) == [("North", 1, true), ("South", 1, true)]
  expect summary(with_bo_and_cy(), :provider)
    == [("Cable", 2, true), ("Fiber", 1, true), ("Phone", 1, true)]
}

test "a backup with no copies is lost with the home" {
  expect summary(ann_with([]), :region) == [("North", 0, false)]
  expect summary(ann_with([]), :provider) == [("Cable", 0, false)]
}

test "a departed host doesn't count, and the original at home does" {
  expect summary(with_bo_and_cy(), :region, departed: ["cy"]) == [("North", 0, false)]
  expect summary(with_bo_and_cy(), :provider, departed: ["cy"])
    == [("Cable", 1, true), ("Fiber", 0, true)]
}

test "a backup can be short for two reasons" {
  status = statuses(with_bo_and_cy().backups, after_leaving(["cy"]))[0]
  expect status.copies_missing == 2 and status.short_because == [:no_host_found, :host_left]
}

test "a stored copy only needs its growth uploaded, and a pending one needs it all" {
  (stored_gb, upload_gb, minutes) = each((4, 6, 40), (10, 0, 0), (13, 0, 0))
  progress = Progress {
    ..after_leaving([]),
    stored: Map.of_pairs([(CopyId("bo", "Photos"), stored_gb)]),
  }

  copies = statuses(with_bo_and_cy().backups, progress)[0].copies
  expect copies.map(shown => (shown.upload_gb, shown.upload_minutes))
    == [(upload_gb, minutes), (10, 67)]
}

test "a member who sat out has no outages" { expect summary(Placements {}, :region) == [] }
