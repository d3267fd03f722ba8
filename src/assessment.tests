import ./register { CoupleEntry, Entries }
import ./samples {
  certificate, cousin_tie, cousins, engaged, example_rules, fourth_degree, full_tie, marriage,
  paper_name, permission, short_tie, siblings, strangers, twice_in_degree_4,
}

fn assessed(entries: Entries) -> Assessment {
  register = Register(entries)
  assess(example_rules(), register, register.couples[0])
}

fn status_with(held: Permission, entries: Entries = engaged(cousins)) -> Status {
  assessed(Entries { ..entries, permissions: [held] }).status
}

test "referral comes before papers, and papers before ready" {
  expect assessed(engaged(strangers)).status == :ready
  expect assessed(Entries { ..engaged(strangers), certificates: [] }).status == :needs_papers
  expect assessed(engaged(cousins)).status == :needs_referral
  expect assessed(Entries { ..engaged(cousins), certificates: [] }).status == :needs_referral
}

test "a permission clears the tie that it names, in whatever order" {
  held = permission(cousin_tie("q p"))
  expect status_with(held) == :ready
  expect status_with(Permission { ..held, partners: ["b", "a"] }) == :ready

  uncle = permission(full_tie(:blood, "p q", [2, 1]))
  expect status_with(uncle, engaged("{cousins} a:p,q p:x,y q:z,zz")) == :ready
}

test "a permission for anything else clears nothing, and is pointed out" {
  held = permission(
    each(
      full_tie(:adoption, "p q", [2, 2]),
      cousin_tie("p"),
      cousin_tie("r s"),
      full_tie(:blood, "p q", [1, 3]),
      paper_name("baptism", "a"),
    )
  )
  assessment = assessed(Entries { ..engaged(cousins), permissions: [held] })
  expect assessment.status == :needs_referral and assessment.unused_permissions == [held]
}

test "a permission doesn't pass to another couple with the same tie" {
  held = permission(cousin_tie(), ["a", "c"])
  expect status_with(held, engaged("{cousins} c:bf,bm")) == :needs_referral
}

test "a permission holds from the day it's granted to the day it expires" {
  day = "2027-03-10"
  expect status_with(permission(cousin_tie(), granted: day, expires: day)) == :ready
  expect status_with(permission(cousin_tie(), granted: "2027-03-11")) == :needs_referral
  expect status_with(permission(cousin_tie(), expires: "2027-03-09")) == :needs_referral
}

test "a permission leaves the couple's other obstacles standing" {
  held = permission(cousin_tie())
  expect status_with(held, Entries { ..engaged(cousins), certificates: [] }) == :needs_papers
  expect status_with(held, engaged("{cousins} bm:,w")) == :needs_referral
}

test "a second cousinship that comes to light needs a new permission" {
  expect status_with(permission(cousin_tie()), engaged("{cousins} bm:r,s")) == :needs_referral
}

test "a second line to the same ancestors, at the same distance, is part of the same tie" {
  expect status_with(permission(cousin_tie()), engaged("{cousins} bm:p,q")) == :ready
}

test "no permission clears what's forbidden, or a marriage that stands" {
  for entries in [
    engaged(siblings),
    Entries { ..engaged("{strangers} x"), marriages: [marriage("a", "x")] },
  ] {
    [finding] = assessed(entries).findings else panic("there's one obstacle")
    expect status_with(permission(finding.name), entries) == :needs_referral
  }
}

test "an in-law's permission names the marriage" {
  var entries = engaged("{strangers} x")
  entries.marriages = [marriage("a", "bm", :annulment)]
  entries.certificates.push(certificate("nullity", "a-bm"))
  expect status_with(permission(full_tie(:in_law, "bm", [0, 1])), entries) == :needs_referral
  expect status_with(permission(full_tie(:in_law, "bm", [0, 1], "a-bm")), entries) == :ready
}

test "ancestry stays unknown after a permission to go ahead" {
  var entries = engaged("{strangers} b:,bm")
  before = assessed(entries)
  entries.permissions = [permission(:unknown_parents(GapName { person: "b", unknown: :father }))]
  after = assessed(entries)
  expect before.status == :needs_referral and after.status == :ready
  expect after.facts.kinship == before.facts.kinship
}

test "a short form clears its tie, whoever the common ancestors are" {
  entries = engaged(each(cousins, "{cousins} bm:r,s", "{strangers} bm:r,w"))
  expect assessed(entries).status == :needs_referral
  expect status_with(permission(fourth_degree), entries) == :ready
}

test "a short form of another kind, line or degree clears nothing" {
  held = permission(
    each(
      short_tie(:adoption, :collateral, 4),
      short_tie(:in_law, :collateral, 4),
      short_tie(:blood, :direct, 4),
      short_tie(:blood, :collateral, 2),
      short_tie(:blood, :collateral, 5),
    )
  )
  assessment = assessed(Entries { ..engaged(cousins), permissions: [held] })
  expect assessment.status == :needs_referral and assessment.unused_permissions == [held]
}

test "a short form that fits two ties clears neither, even once the other is cleared" {
  var entries = engaged(twice_in_degree_4)
  short = permission(fourth_degree)
  entries.permissions = [short]
  expect assessed(entries).findings.map(finding => finding.is_open()) == [true, true]

  entries.permissions.push(permission(cousin_tie(), reference: "2"))
  expect assessed(entries).findings.map(finding => finding.is_open()) == [true, false]
  expect assessed(entries).unused_permissions == [short]
}

test "an in-law's short form needs no marriage, unless two marriages make such a tie" {
  var entries = engaged(strangers)
  held = permission(short_tie(:in_law, :direct, 2))
  for (spouse, status) in [("t", Status.ready), ("v", :needs_referral)] {
    entries.marriages.push(marriage("a", spouse, :annulment))
    entries.certificates.push(certificate("nullity", "a-{spouse}"))
    expect status_with(held, entries) == status
  }
}

test "a permission that's entered once in each form isn't called unused" {
  permissions = [permission(cousin_tie()), permission(fourth_degree)]
  entries = Entries { ..engaged(cousins), permissions: each(permissions, permissions.reversed()) }
  expect assessed(entries).status == :ready and assessed(entries).unused_permissions.is_empty()
}
