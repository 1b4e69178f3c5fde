// Ann's drawn list, for the tests of what she's told.
import ./declaration { Backup, Person, Site }
import ./placement { PlacedBackup, Placements, Replica }
import ./progress { Progress }

fn replica(host: Str, region: Str, provider: Str) -> Replica {
  Replica { host: Person { id: host, name: host }, site: Site { region, provider } }
}

// Ann is in the North, on Cable, and wants three copies of her photos.
pub fn ann_with(replicas: [Replica]) -> Placements {
  backup = Backup { name: "photos", size_gb: 10, copies: 3 }
  Placements {
    home: Site { region: "North", provider: "Cable" },
    backups: [PlacedBackup { backup, replicas, offer_covers_more: true }],
  }
}

pub fn with_bo_and_cy() -> Placements {
  ann_with([replica("bo", "North", "Fiber"), replica("cy", "South", "Phone")])
}

pub fn after_leaving(departed: [Text]) -> Progress {
  Progress { departed: Set.of(departed), stored: Map(), upload_mbps: 20 }
}
