test "a change can't add to the copies that a draw said to keep, or take any away" {
  (without, with_one) = (Handover(), Handover { held_over: Set.of([CopyId("bo", "photos")]) })
  expect not with_one.keeps_advice_of(without) and not without.keeps_advice_of(with_one)
  expect with_one.advice_only() is some(rest) and rest.keeps_advice_of(with_one)
}
