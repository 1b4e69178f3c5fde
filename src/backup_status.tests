import ./samples { after_leaving, with_bo_and_cy }

test "a backup can be short for two reasons" {
  status = statuses(with_bo_and_cy().backups, after_leaving(["cy"]))[0]
  expect status.copies_missing == 2 and status.short_because == [:no_host_found, :host_left]
}

test "a stored copy only needs its growth uploaded, and a pending one needs it all" {
  (stored_gb, upload_gb, minutes) = each((4, 6, 40), (10, 0, 0), (13, 0, 0))
  progress = Progress {
    ..after_leaving([]),
    stored: Map.of_pairs([(CopyId("bo", "Photos"), stored_gb)]),
  }

  copies = statuses(with_bo_and_cy().backups, progress)[0].copies
  expect copies.map(shown => (shown.upload_gb, shown.upload_minutes))
    == [(upload_gb, minutes), (10, 67)]
}
