import ./model
import ./obstacles { obstacles_in }
import ./parishes { Parish, parish }
import ./report { check_for, ready_report, requests_for }
import ./samples {
  ana_and_beto, certificate, date, engaged, example_rules, marriage, rules_without_ancestry,
  statement, strangers,
}

fn baptism_rules(only_if_lost: Bool = true) -> PaperRules {
  substitutes: List<Substitute> = [
    Substitute { certificates: ["communion"], witnesses: 1 },
    Substitute { witnesses: 2, statements_valid_months: 12, only_if_lost },
  ]
  Map.of_pairs([
    ("baptism", PaperRule { valid_months: 6, substitutes }),
    ("communion", PaperRule { valid_months: 120 }),
  ])
}

// A witness's word for the baptism of a.
fn word_of(witness: Str, given: Str = "2027-01-01") -> Statement {
  statement("baptism", "a", witness, given)
}

// Whether a's baptism is shown for a wedding with b.
fn is_met(
  certificates: [Certificate] = [],
  statements: [Statement] = [],
  lost: Str = "a",
  rules: PaperRules = baptism_rules(),
) -> Bool {
  archive = Archive {
    certificates: copy certificates,
    statements: copy statements,
    lost: [Paper { kind: "baptism", about: lost }],
    marriages: [],
  }

  wedding = Wedding { day: date("2027-03-10"), partners: ["a", "b"] }
  archive.review(rules, Paper { kind: "baptism", about: "a" }, wedding).is_met()
}

test "a certificate has to be in date on the day of the wedding" {
  expect is_met([certificate("baptism", "a", "2026-09-10")])
  expect is_met([certificate("baptism", "a", "2027-03-10")])
  expect not is_met([certificate("baptism", "a", "2026-09-09")])
  expect not is_met([certificate("baptism", "a", "2027-03-11")])
  expect is_met([
    certificate("baptism", "a", "2020-01-01"),
    certificate("baptism", "a", "2027-01-01"),
  ])
}

test "months end where the calendar's do" {
  expect is_in_date(date("2026-08-31"), 6, date("2027-02-28"))
  expect not is_in_date(date("2026-08-31"), 6, date("2027-03-01"))
  expect is_in_date(date("9999-12-01"), Int.max_value(), date("9999-12-31"))
}

test "a certificate of another kind, or for someone else, doesn't count" {
  expect not is_met([certificate("communion", "a", "2027-01-01")])
  expect not is_met([certificate("baptism", "b", "2027-01-01")])
}

test "a substitute counts only when the record is lost, unless the diocese says otherwise" {
  two = [word_of("v"), word_of("w")]
  expect is_met(statements: two)
  expect not is_met(statements: two, lost: "b")
  expect is_met(statements: two, lost: "b", rules: baptism_rules(only_if_lost: false))
}

test "a substitute needs all of its parts" {
  expect not is_met()
  expect not is_met(statements: [word_of("v")])
  expect is_met([certificate("communion", "a", "2020-01-01")], [word_of("v")])
  expect not is_met([certificate("communion", "a", "2010-01-01")], [word_of("v")])
}

test "witnesses are different people, other than the couple, who speak of this record" {
  second = each(
    word_of("v", "2027-02-02"),
    word_of("a"),
    word_of("b"),
    word_of("w", "2026-03-09"),
    word_of("w", "2027-03-11"),
    statement("baptism", "b", "w"),
    statement("communion", "a", "w"),
  )
  expect not is_met(statements: [word_of("v"), second])
}

test "a substitute that asks for nothing is refused" {
  expect json.decode_strict<PaperRule>(`{"substitutes": [{}]}`) fails json.Error { .. }
}

test "the earliest date in date is, and the day before it isn't" (months: Months, day: Date) {
  earliest = earliest_in_date(months, day) else date("0000-01-01")
  expect is_in_date(earliest, months, day)
  if earliest.plus_days(-1) is some(before) { expect not is_in_date(before, months, day) }
}

test "a former spouse is no witness for a record about their own marriage" {
  var diocese = rules_without_ancestry()
  var entries = ana_and_beto([marriage("ana", "tito", :annulment)])
  diocese.papers["nullity"].substitutes = [Substitute { witnesses: 2 }]
  entries.lost_records = [Paper { kind: "nullity", about: "ana-tito" }]
  entries.statements = [
    statement("nullity", "ana-tito", "tito"),
    statement("nullity", "ana-tito", "wal"),
  ]
  expected = """
    REQUESTS TO Prelature of the Upper River (1)
    Degrees are counted by the Roman method.

    Ana and Beto (Nazaré, 2027-03-20)
      1. Paper needed: nullity record for the marriage of Ana and Tito.
          The record is lost.
          The rules would take 2 witnesses. Still needed: 1 witness.

    """
  expect requests_for(entries, diocese) == expected

  entries.statements.push(statement("nullity", "ana-tito", "xavi"))
  expect check_for(entries, diocese) == ready_report(
    "Accepted in place of the nullity record for the marriage of Ana and Tito: 2 witnesses."
  )
}

test "a former spouse can be a witness for a record about something else" {
  var entries = ana_and_beto([marriage("ana", "tito", :annulment)])
  entries.certificates = [certificate("baptism", "beto"), certificate("nullity", "ana-tito")]
  entries.lost_records = [Paper { kind: "baptism", about: "ana" }]
  entries.statements = [statement("baptism", "ana", "tito"), statement("baptism", "ana", "wal")]
  expect check_for(entries, rules_without_ancestry()).starts_with("READY (1)")
}

test "what spouses say of their own marriage changes nothing that check prints" (seed: Int) {
  Parish { rules: diocese, entries } = parish(seed)
  var vouched = copy entries
  for wed in entries.marriages {
    for witness in wed.spouses {
      // A spouse who has died speaks on the last day that they could have.
      given = model.death_dates(diocese, entries, witness).min() else date("2027-02-28")
      for kind, _ in diocese.papers {
        vouched.statements.push(Statement { kind, about: wed.id, witness, given })
      }
    }
  }

  expect check_for(vouched, diocese) == check_for(entries, diocese)
}

test "a lost record that has no substitute goes to the diocese" {
  var entries = engaged("{strangers} x")
  entries.marriages = [marriage("a", "x", :annulment)]
  entries.certificates = [certificate("baptism", "a")]
  entries.lost_records = [
    Paper { kind: "baptism", about: "b" },
    Paper { kind: "nullity", about: "a-x" },
  ]
  expect obstacles_in(entries) == ["baptism of b: paper", "nullity of a-x: permission"]
}

test "a lost record goes to the diocese if each substitute needs another that's lost" {
  var diocese = example_rules(), entries = engaged(strangers)
  entries.certificates = [certificate("baptism", "a")]
  entries.lost_records = [
    Paper { kind: "baptism", about: "b" },
    Paper { kind: "first communion", about: "b" },
  ]
  expect obstacles_in(entries, diocese) == ["baptism of b: paper"]  // Two witnesses would do.

  diocese.papers["baptism"].substitutes.truncate(1)
  expect obstacles_in(entries, diocese) == ["baptism of b: permission"]

  // A certificate that was issued before its record was lost still counts.
  entries.certificates.push(certificate("first communion", "b"))
  expect obstacles_in(entries, diocese) == ["baptism of b: paper"]
}
