import server/scenarios { CommandResult }
import ./assessment { assessed, status_with }
import ./main { expect_command }
import ./model
import ./names { GapName }
import ./parishes { Parish, parish }
import ./plan { Plan }
import ./register { CoupleEntry, Entries, Register }
import ./report { check_for, lines_about }
import ./samples {
  ana_and_beto, certificate, cousin_tie, cousins, engaged, example_rules, full_tie, marriage,
  paper_name, permission, person_entries, siblings, strangers,
}

test "a permission clears the tie that it names, in whatever order" {
  held = permission(cousin_tie("q p"))
  expect status_with(held) == :ready
  expect status_with(Permission { ..held, partners: ["b", "a"] }) == :ready

  uncle = permission(full_tie(:blood, "p q", [2, 1]))
  expect status_with(uncle, engaged("{cousins} a:p,q p:x,y q:z,zz")) == :ready
}

test "a permission for anything else clears nothing, and is pointed out" {
  held = permission(
    each(
      full_tie(:adoption, "p q", [2, 2]),
      cousin_tie("p"),
      cousin_tie("r s"),
      full_tie(:blood, "p q", [1, 3]),
      paper_name("baptism", "a"),
    )
  )
  assessment = assessed(Entries { ..engaged(cousins), permissions: [held] })
  expect assessment.status == :needs_referral and assessment.unused_permissions == [held]
}

test "a permission doesn't pass to another couple with the same tie" {
  held = permission(cousin_tie(), ["a", "c"])
  expect status_with(held, engaged("{cousins} c:bf,bm")) == :needs_referral
}

test "a permission holds from the day it's granted to the day it expires" {
  day = "2027-03-10"
  expect status_with(permission(cousin_tie(), granted: day, expires: day)) == :ready
  expect status_with(permission(cousin_tie(), granted: "2027-03-11")) == :needs_referral
  expect status_with(permission(cousin_tie(), expires: "2027-03-09")) == :needs_referral
}

test "a permission leaves the couple's other obstacles standing" {
  held = permission(cousin_tie())
  expect status_with(held, Entries { ..engaged(cousins), certificates: [] }) == :needs_papers
  expect status_with(held, engaged("{cousins} bm:,w")) == :needs_referral
}

test "a second cousinship that comes to light needs a new permission" {
  expect status_with(permission(cousin_tie()), engaged("{cousins} bm:r,s")) == :needs_referral
}

test "a second line to the same ancestors, at the same distance, is part of the same tie" {
  expect status_with(permission(cousin_tie()), engaged("{cousins} bm:p,q")) == :ready
}

test "no permission clears what's forbidden, or a marriage that stands" {
  for entries in [
    engaged(siblings),
    Entries { ..engaged("{strangers} x"), marriages: [marriage("a", "x")] },
  ] {
    [finding] = assessed(entries).findings else panic("there's one obstacle")
    expect status_with(permission(:full(finding.names.full)), entries) == :needs_referral
  }
}

test "an in-law's permission names the marriage" {
  var entries = engaged("{strangers} x")
  entries.marriages = [marriage("a", "bm", :annulment)]
  entries.certificates.push(certificate("nullity", "a-bm"))
  expect status_with(permission(full_tie(:in_law, "bm", [0, 1])), entries) == :needs_referral
  expect status_with(permission(full_tie(:in_law, "bm", [0, 1], "a-bm")), entries) == :ready
}

test "ancestry stays unknown after a permission to go ahead" {
  var entries = engaged("{strangers} b:,bm")
  before = assessed(entries)
  entries.permissions = [
    permission(:full(:unknown_parents(GapName { person: "b", unknown: :father }))),
  ]
  after = assessed(entries)
  expect before.status == :needs_referral and after.status == :ready
  expect after.facts.kinship == before.facts.kinship
}

test "a permission for both of someone's parents isn't used once one is known" with scenarios {
  var diocese = example_rules(), entries = ana_and_beto()
  diocese.ancestry.generations = 1
  entries.people = person_entries("raul ana:raul beto")
  entries.permissions = [("3/26", "ana"), ("4/26", "beto")].map(((reference, person)) => {
    permission(
      :full(:unknown_parents(GapName { person, unknown: :both })),
      ["ana", "beto"],
      reference,
    )
  })

  expected = """
    READY (0)

    NEEDING PAPERS (0)

    NEEDING REFERRAL (1)

    Ana and Beto (Nazaré, 2027-03-20)
      Permission needed: unknown ancestry, the mother of Ana.
          Once it's granted, enter its obstacle as \{"type":"unknown_parents","person":"ana","unknown":"mother"}
      Cleared by permission 4/26: unknown ancestry, both parents of Beto.
      Permission 3/26 isn't used, as it names no obstacle that it could clear.
      In hand: baptism record for Ana.
      In hand: baptism record for Beto.
      No tie is recorded, but unknown ancestry may hide one.
      Unknown in the ancestry of Ana: the mother of Ana; both parents of Raul.
      Unknown in the ancestry of Beto: both parents of Beto.

    REQUESTS TO Prelature of the Upper River (1)
    Degrees are counted by the Roman method.

    Ana and Beto (Nazaré, 2027-03-20)
      1. Permission needed: unknown ancestry, the mother of Ana.

    """
  expect_command(entries, "check", CommandResult { stdout: expected }, diocese)
}

test "a permission that was renewed early isn't called mistaken" {
  var entries = engaged(cousins)
  entries.permissions = [
    permission(cousin_tie(), reference: "7", expires: "2027-04-01"),
    permission(cousin_tie(), reference: "8"),
  ]
  expect check_for(entries)
    .contains("Permission 8 isn't used, as permission 7 clears the same obstacle.")
}

// How the one line about a permission begins. `held` has all of the couple's, in the order entered.
fn model_permission_start(
  drawn: Parish,
  couple: CoupleEntry,
  held: [Permission],
  permission: Permission,
) -> Text {
  day = model.visit_day(drawn.entries, couple)
  in_force = held.filter(other => other.granted <= day <= (other.expires else day))
  unused = "Permission {permission.reference} isn't used, as"
  if not in_force.has(permission) { return "{unused} it isn't in force at the visit." }
  Parish { rules: diocese, entries } = drawn
  fitting = model.fitting(diocese, entries, couple, permission.obstacle)
  if fitting.size > 1 and model.ruling(diocese, fitting[0]) == :permission {
    return "{unused} it fits more than one tie, and needs the full name of the one that it's for."
  }

  for name, remedy in model.obstacles_of(diocese, entries, couple) {
    naming =
      in_force.filter(other => model.is_name_for(diocese, entries, couple, other.obstacle, name))
    if remedy == :nothing or not naming.has(permission) { continue }
    first = naming[0]
    if first == permission { return "Cleared by permission {permission.reference}: " }
    return "{unused} permission {first.reference} clears the same obstacle."
  }

  "{unused} it names no obstacle that it could clear."
}

test "check says truly what became of each of a couple's permissions" (seed: Int) {
  var drawn = parish(seed)
  renewals = drawn.entries.permissions.map(old_one => Permission {
    ..old_one,
    reference: "{old_one.reference}b",
    expires: none,
  })

  drawn.entries.permissions.append(renewals)
  text = check_for(drawn.entries, drawn.rules).cut_text("REQUESTS TO").0
  for couple in drawn.entries.couples {
    lines = lines_about(text, drawn.entries, couple) else []
    held = drawn.entries.permissions.filter(one => couple.partners.all(id => one.partners.has(id)))
    expect lines.count(line => line.starts_with("Cleared by") or line.contains("isn't used"))
      == held.size
    for permission in held {
      start = model_permission_start(drawn, couple, held, permission)
      expect lines.count(line => line.starts_with(start)) == 1
    }
  }
}

test "entering the obstacles that check prints leaves no permission needed" (seed: Int) {
  Parish { rules: diocese, entries } = parish(seed)
  records = Register(entries)
  text = check_for(entries, diocese).cut_text("REQUESTS TO").0
  var granted = copy entries
  for couple in entries.couples {
    for line in lines_about(text, entries, couple) else [] {
      printed = line.strip_prefix("Once it's granted, enter its obstacle as ") else continue
      name = json.decode_strict<EnteredName>(printed)
      granted.permissions.push(permission(name, couple.partners, "new"))
    }
  }

  before = Plan(diocese, records).requests.map(request => request.finding.obstacle.remedy)
  after = Plan(diocese, register.read(json.encode(granted))).requests
  expect after.map(request => request.finding.obstacle.remedy)
    == before.filter(remedy => remedy != :permission)
}
