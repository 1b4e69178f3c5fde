test "a change can't add to the copies that a draw said to keep, or take any away" {
  (without, held) = (Handover(), Handover { held_over: Set.of([CopyId("bo", "photos")]) })
  expect not held.keeps_advice_of(without) and not without.keeps_advice_of(held)
  expect held.advice_only().keeps_advice_of(held)
}
