import ./samples { marriage }

fn with_marriages(take marriages: List<MarriageEntry>) -> Register {
  Register(Entries { ..samples.entries_of("a b a-c c"), marriages })
}

test "a marriage needs two known people and an id of its own" {
  expect with_marriages([marriage("a", "x")]) fails Mistake.unknown_person("x")
  expect with_marriages([marriage("a", "a")]) fails Mistake.paired_with_self("a")
  expect with_marriages([marriage("a", "b"), marriage("a", "b")]) fails Mistake.repeated_id("a-b")
  expect with_marriages([marriage("a", "c")]) fails Mistake.repeated_id("a-c")
}
