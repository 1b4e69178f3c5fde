import ./declaration { Declaration, Site }

// A fake Tx has no members, so to these tests Ann has just left.
test "a draw waits for a departed member's rows to be deleted" {
  var state = State {}
  site = Site { region: "North", provider: "Cable" }
  declared = Declaration { offered_gb: 10, upload_mbps: 1, site, avoid: [], backups: [] }
  state.declarations.put(("1", "ann"), Private("ann", declared))
  expect access.sealed_draw(state, saved_state.fake_tx("", Moment.epoch()).members, "1", seed: 0)
    is none
}

test "a draw that includes a departed member is queued again, and not saved" {
  var state = State {}, tx = saved_state.fake_tx("", Moment.epoch())
  save(edit state, edit tx, "1", [Private("ann", Placements {})])
  expect state.placements.size() == 0 and Draws {}.count_for(tx, "1") == 1
}
