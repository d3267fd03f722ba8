import ./papers { Paper }
import ./register { CoupleEntry, Entries }
import ./samples { cousins, date, engaged, example_rules, marriage, siblings, strangers }

fn assessed(entries: Entries) -> Assessment {
  register = Register(entries)
  assess(example_rules(), register, register.couples[0])
}

fn granted(obstacle: ObstacleName) -> Permission {
  Permission { reference: "1/27", partners: ["a", "b"], obstacle, granted: date("2027-02-01") }
}

fn cousin_tie() -> TieName {
  TieName { kind: :blood, through: ["p", "q"], generations: [2, 2] }
}

fn status_with(permission: Permission, entries: Entries = engaged(cousins)) -> Status {
  assessed(Entries { ..entries, permissions: [permission] }).status
}

test "referral comes before papers, and papers before ready" {
  expect assessed(engaged(strangers)).status == :ready
  expect assessed(Entries { ..engaged(strangers), certificates: [] }).status == :needs_papers
  expect assessed(engaged(cousins)).status == :needs_referral
  expect assessed(Entries { ..engaged(cousins), certificates: [] }).status == :needs_referral
}

test "a permission clears the tie that it names, in whatever order" {
  permission = granted(:tie(TieName { ..cousin_tie(), through: ["q", "p"] }))
  expect status_with(permission) == :ready
  expect status_with(Permission { ..permission, partners: ["b", "a"] }) == :ready

  uncle = granted(:tie(TieName { ..cousin_tie(), generations: [2, 1] }))
  expect status_with(uncle, engaged("{cousins} a:p,q p:x,y q:z,zz")) == :ready
}

test "a permission for anything else clears nothing, and is pointed out" {
  permission = granted(
    each(
      ObstacleName.tie(TieName { ..cousin_tie(), kind: :adoption }),
      ObstacleName.tie(TieName { ..cousin_tie(), through: ["p"] }),
      ObstacleName.tie(TieName { ..cousin_tie(), through: ["r", "s"] }),
      ObstacleName.tie(TieName { ..cousin_tie(), generations: [1, 3] }),
      ObstacleName.paper(Paper { kind: "baptism", about: "a" }),
    )
  )
  assessment = assessed(Entries { ..engaged(cousins), permissions: [permission] })
  expect assessment.status == :needs_referral and assessment.unused_permissions == [permission]
}

test "a permission doesn't pass to another couple with the same tie" {
  permission = Permission { ..granted(:tie(cousin_tie())), partners: ["a", "c"] }
  expect status_with(permission, engaged("{cousins} c:bf,bm")) == :needs_referral
}

test "a permission holds from the day it's granted to the day it expires" {
  permission = granted(:tie(cousin_tie()))
  day = date("2027-03-10")
  expect status_with(Permission { ..permission, granted: day, expires: day }) == :ready
  expect status_with(Permission { ..permission, granted: date("2027-03-11") }) == :needs_referral
  expect status_with(Permission { ..permission, expires: date("2027-03-09") }) == :needs_referral
}

test "a permission leaves the couple's other obstacles standing" {
  permission = granted(:tie(cousin_tie()))
  expect status_with(permission, Entries { ..engaged(cousins), certificates: [] }) == :needs_papers
  expect status_with(permission, engaged("{cousins} bm:,w")) == :needs_referral
}

test "a second cousinship that comes to light needs a new permission" {
  expect status_with(granted(:tie(cousin_tie())), engaged("{cousins} bm:r,s")) == :needs_referral
}

test "a second line to the same ancestors, at the same distance, is part of the same tie" {
  expect status_with(granted(:tie(cousin_tie())), engaged("{cousins} bm:p,q")) == :ready
}

test "no permission clears what's forbidden, or a marriage that stands" {
  for entries in [
    engaged(siblings),
    Entries { ..engaged("{strangers} x"), marriages: [marriage("a", "x")] },
  ] {
    [finding] = assessed(entries).findings else panic("there's one obstacle")
    expect status_with(granted(finding.name), entries) == :needs_referral
  }
}

test "an in-law's permission names the marriage" {
  var entries = engaged("{strangers} x")
  entries.marriages = [marriage("a", "bm", :annulment)]
  entries.certificates.push(samples.certificate("nullity", "a-bm"))
  name = TieName { kind: :in_law, through: ["bm"], generations: [0, 1] }
  expect status_with(granted(:tie(name)), entries) == :needs_referral
  expect status_with(granted(:tie(TieName { ..name, marriage: "a-bm" })), entries) == :ready
}

test "ancestry stays unknown after a permission to go ahead" {
  var entries = engaged("{strangers} b:,bm")
  before = assessed(entries)
  entries.permissions = [granted(:unknown_parents(GapName { person: "b", unknown: :father }))]
  after = assessed(entries)
  expect before.status == :needs_referral and after.status == :ready
  expect after.facts.kinship == before.facts.kinship
}

fn short_tie(kind: kinship.Kind, line: degrees.Line, degree: Degree) -> ObstacleName {
  :short_tie(ShortTieName { kind, line, degree })
}

test "a short form clears its tie, whoever the common ancestors are" {
  entries = engaged(each(cousins, "{cousins} bm:r,s", "{strangers} bm:r,w"))
  expect assessed(entries).status == :needs_referral
  expect status_with(granted(short_tie(:blood, :collateral, 4)), entries) == :ready
}

test "a short form of another kind, line or degree clears nothing" {
  permission = granted(
    each(
      short_tie(:adoption, :collateral, 4),
      short_tie(:in_law, :collateral, 4),
      short_tie(:blood, :direct, 4),
      short_tie(:blood, :collateral, 2),
      short_tie(:blood, :collateral, 5),
    )
  )
  assessment = assessed(Entries { ..engaged(cousins), permissions: [permission] })
  expect assessment.status == :needs_referral and assessment.unused_permissions == [permission]
}

test "a short form that fits two ties clears neither, even once the other is cleared" {
  var entries = engaged(samples.twice_in_degree_4)
  short = granted(short_tie(:blood, :collateral, 4))
  entries.permissions = [short]
  expect assessed(entries).findings.map(finding => finding.is_open()) == [true, true]

  entries.permissions.push(Permission { ..granted(:tie(cousin_tie())), reference: "2/27" })
  expect assessed(entries).findings.map(finding => finding.is_open()) == [true, false]
  expect assessed(entries).unused_permissions == [short]
}

test "an in-law's short form needs no marriage, unless two marriages make such a tie" {
  var entries = engaged(strangers)
  permission = granted(short_tie(:in_law, :direct, 2))
  for (spouse, status) in [("t", Status.ready), ("v", :needs_referral)] {
    entries.marriages.push(marriage("a", spouse, :annulment))
    entries.certificates.push(samples.certificate("nullity", "a-{spouse}"))
    expect status_with(permission, entries) == status
  }
}

test "a permission that's entered once in each form isn't called unused" {
  permissions = [granted(:tie(cousin_tie())), granted(short_tie(:blood, :collateral, 4))]
  entries = Entries { ..engaged(cousins), permissions: each(permissions, permissions.reversed()) }
  expect assessed(entries).status == :ready and assessed(entries).unused_permissions.is_empty()
}
