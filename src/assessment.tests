import ./register { Entries }
import ./samples { cousins, engaged, example_rules, strangers }

pub fn assessed(entries: Entries) -> Assessment {
  register = Register(entries)
  assess(example_rules(), register, register.couples[0])
}

pub fn status_with(held: Permission, entries: Entries = engaged(cousins)) -> Status {
  assessed(Entries { ..entries, permissions: [held] }).status
}

test "referral comes before papers, and papers before ready" {
  expect assessed(engaged(strangers)).status == :ready
  expect assessed(Entries { ..engaged(strangers), certificates: [] }).status == :needs_papers
  expect assessed(engaged(cousins)).status == :needs_referral
  expect assessed(Entries { ..engaged(cousins), certificates: [] }).status == :needs_referral
}
