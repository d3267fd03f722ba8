import ./register { Entries }
import ./samples { certificate, engaged, example_rules, marriage, strangers }

fn requests_for(entries: Entries) -> Text {
  register = Register(entries)
  requests(example_rules(), register, Plan(example_rules(), register))
}

test "a request about a tie shows its path, and all that's unknown" {
  var entries = engaged("a:f,m b:,x")
  entries.marriages = [marriage("x", "a", :annulment)]
  entries.lost_records = [Paper { kind: "nullity", about: "x-a" }]
  expected = """
    REQUESTS TO Prelature of the Upper River (6)
    Degrees are counted by the Roman method.

    a Silva and b Silva (Tefé, 2027-03-10)
      1. Permission needed: related by an earlier marriage in degree 1 of the direct line.
          a Silva married x Silva
          x Silva <- b Silva
      2. Permission needed: unknown ancestry, both parents of f Silva.
      3. Permission needed: unknown ancestry, both parents of m Silva.
      4. Permission needed: unknown ancestry, the father of b Silva.
      5. Permission needed: unknown ancestry, both parents of x Silva.
      6. Permission needed: nullity record for the marriage of x Silva and a Silva.
          The record is lost.
          The rules have no substitute for it.
      Unknown in the ancestry of a Silva: both parents of f Silva; both parents of m Silva.
      Unknown in the ancestry of b Silva: the father of b Silva; both parents of x Silva.
      Unknown in the ancestry of x Silva: both parents of x Silva.

    """
  expect requests_for(entries) == expected
}

test "a request for a lost record says what each substitute still needs" {
  var entries = engaged(strangers)
  entries.certificates = [certificate("baptism", "a"), certificate("first communion", "b")]
  entries.lost_records = [Paper { kind: "baptism", about: "b" }]
  expected = """
      1. Paper needed: baptism record for b Silva.
          The record is lost.
          The rules would take the first communion certificate and 1 witness. Still needed: 1 witness.
          The rules would take 2 witnesses.

    """
  expect requests_for(entries).ends_with(expected)
}

fn everything_for(entries: Entries) -> Text {
  register = Register(entries)
  everything(example_rules(), register, Plan(example_rules(), register))
}

test "a ready couple's unknown ancestry is shown too" {
  text = everything_for(engaged(strangers))
  expect text.starts_with("READY (1)\n")
  expect text.contains("No tie is recorded, but unknown ancestry may hide one.")
  for id in "p q r s t u v w".words() { expect text.contains("both parents of {id} Silva") }
}

test "the closest tie that's allowed is shown, and the others are counted" {
  expected = """
      No obstacle: related by blood in degree 6 of the collateral line.
          a Silva -> af Silva -> p Silva -> x Silva <- t Silva <- bf Silva <- b Silva
      No obstacle: 1 other tie, which the kinship command shows.

    """
  expect everything_for(engaged("{strangers} p:x t:x r:y v:z z:y")).contains(expected)
}

test "entries that count for nothing are pointed out" {
  var entries = engaged(strangers)
  entries.certificates[1].kind = "batism"
  permission = Permission {
    reference: "7",
    partners: ["a", "b"],
    obstacle: :paper(Paper { kind: "baptism", about: "a" }),
    granted: samples.date("2027-01-01"),
  }

  entries.permissions = [
    permission,
    Permission { ..permission, reference: "8", expires: permission.granted },
  ]
  text = everything_for(entries)
  expect text.starts_with(`The rules don't mention "batism" papers, so those count for nothing.`)
  expect text.contains("Permission 7 isn't used, as it names no obstacle that it could clear.")
  expect text.contains("Permission 8 isn't used, as it isn't in force at the visit.")
}
