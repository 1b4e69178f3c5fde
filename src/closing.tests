import server/private_rows { Private }
import ./declaration { Declaration, Site }
import ./placement { Placements }
import ./season { Season, Terms }

fn with_anns_declaration() -> State {
  var state = State {}
  site = Site { region: "North", provider: "Cable" }
  declared = Declaration { offered_gb: 10, upload_mbps: 1, site, avoid: [], backups: [] }
  state.declarations.put(("1", "ann"), Private("ann", declared))
  state
}

// A fake Tx has no members, so to these tests Ann has just left.
test "a draw waits for a departed member's rows to be deleted" {
  state = with_anns_declaration()
  expect sealed.draw_season(state, saved_state.fake_tx("", Moment.epoch()).members, "1", seed: 0)
    is none
}

test "a draw waits for a departed member's last list to be deleted too" {
  var state = State {}
  terms = Terms {
    name: "Spring",
    closes_at: Moment.epoch(),
    regions: ["North"],
    providers: ["Cable"],
  }

  state.seasons.put("1", Season { terms, status: :drawn })
  state.placements.put(("1", "ann"), Private("ann", Placements {}))
  expect sealed.draw_season(state, saved_state.fake_tx("", Moment.epoch()).members, "2", seed: 0)
    is none
}

test "a draw that includes a departed member is queued again, and not saved" {
  var state = State {}, tx = saved_state.fake_tx("", Moment.epoch())
  save(
    edit state,
    edit tx,
    "1",
    SealedDraw([], Map(), Map.of_pairs([("ann", Placements {})]), tx.members),
  )
  expect state.placements.size() == 0 and Draws {}.count_for(tx, "1") == 1
}

test "a draw of other declarations than the stored ones is queued again, and not saved" {
  var state = with_anns_declaration(), tx = saved_state.fake_tx("", Moment.epoch())
  save(edit state, edit tx, "1", SealedDraw([], Map(), Map(), tx.members))
  expect Draws {}.count_for(tx, "1") == 1
}
