import ./register { Entries }
import ./samples { certificate, engaged, example_rules, marriage, strangers }

fn requests_for(entries: Entries) -> Text {
  register = Register(entries)
  requests(example_rules(), register, Plan(example_rules(), register))
}

test "a request about a tie shows its path, and all that's unknown" {
  var entries = engaged("a:f,m b:,x")
  entries.marriages = [marriage("x", "a", :annulment)]
  entries.lost_records = [Paper { kind: "nullity", about: "x-a" }]
  expected = """
    REQUESTS TO Prelature of the Upper River (6)
    Degrees are counted by the Roman method.

    a Silva and b Silva (Tefé, 2027-03-10)
      1. Permission needed: related by an earlier marriage in degree 1 of the direct line.
          a Silva married x Silva
          x Silva <- b Silva
      2. Permission needed: unknown ancestry, both parents of f Silva.
      3. Permission needed: unknown ancestry, both parents of m Silva.
      4. Permission needed: unknown ancestry, the father of b Silva.
      5. Permission needed: unknown ancestry, both parents of x Silva.
      6. Permission needed: nullity record for the marriage of x Silva and a Silva.
          The record is lost.
          The rules have no substitute for it.
      Unknown in the ancestry of a Silva: both parents of f Silva; both parents of m Silva.
      Unknown in the ancestry of b Silva: the father of b Silva; both parents of x Silva.
      Unknown in the ancestry of x Silva: both parents of x Silva.

    """
  expect requests_for(entries) == expected
}

test "a request for a lost record says what each substitute still needs" {
  var entries = engaged(strangers)
  entries.certificates = [certificate("baptism", "a"), certificate("first communion", "b")]
  entries.lost_records = [Paper { kind: "baptism", about: "b" }]
  expected = """
      1. Paper needed: baptism record for b Silva.
          The record is lost.
          The rules would take the first communion certificate and 1 witness. Still needed: 1 witness.
          The rules would take 2 witnesses.

    """
  expect requests_for(entries).ends_with(expected)
}
