test "a followup reads back from its row as it was" (followup: Followup) {
  expect of(followup).into_followup() == followup
}
