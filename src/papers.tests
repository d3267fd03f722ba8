import ./samples { certificate, date, statement }

fn baptism_rules(only_if_lost: Bool = true) -> PaperRules {
  substitutes: List<Substitute> = [
    Substitute { certificates: ["communion"], witnesses: 1 },
    Substitute { witnesses: 2, statements_valid_months: 12, only_if_lost },
  ]
  Map.of_pairs([
    ("baptism", PaperRule { valid_months: 6, substitutes }),
    ("communion", PaperRule { valid_months: 120 }),
  ])
}

// A witness's word for the baptism of a.
fn word_of(witness: Str, given: Str = "2027-01-01") -> Statement {
  statement("baptism", "a", witness, given)
}

// Whether a's baptism is shown for a wedding with b.
fn is_met(
  certificates: [Certificate] = [],
  statements: [Statement] = [],
  lost: Str = "a",
  rules: PaperRules = baptism_rules(),
) -> Bool {
  archive = Archive {
    certificates: copy certificates,
    statements: copy statements,
    lost: [Paper { kind: "baptism", about: lost }],
    marriages: [],
  }

  wedding = Wedding { day: date("2027-03-10"), partners: ["a", "b"] }
  archive.review(rules, Paper { kind: "baptism", about: "a" }, wedding).is_met()
}

test "a certificate has to be in date on the day of the wedding" {
  expect is_met([certificate("baptism", "a", "2026-09-10")])
  expect is_met([certificate("baptism", "a", "2027-03-10")])
  expect not is_met([certificate("baptism", "a", "2026-09-09")])
  expect not is_met([certificate("baptism", "a", "2027-03-11")])
  expect is_met([
    certificate("baptism", "a", "2020-01-01"),
    certificate("baptism", "a", "2027-01-01"),
  ])
}

test "months end where the calendar's do" {
  expect is_in_date(date("2026-08-31"), 6, date("2027-02-28"))
  expect not is_in_date(date("2026-08-31"), 6, date("2027-03-01"))
  expect is_in_date(date("9999-12-01"), Int.max_value(), date("9999-12-31"))
}

test "a certificate of another kind, or for someone else, doesn't count" {
  expect not is_met([certificate("communion", "a", "2027-01-01")])
  expect not is_met([certificate("baptism", "b", "2027-01-01")])
}

test "a substitute counts only when the record is lost, unless the diocese says otherwise" {
  two = [word_of("v"), word_of("w")]
  expect is_met(statements: two)
  expect not is_met(statements: two, lost: "b")
  expect is_met(statements: two, lost: "b", rules: baptism_rules(only_if_lost: false))
}

test "a substitute needs all of its parts" {
  expect not is_met()
  expect not is_met(statements: [word_of("v")])
  expect is_met([certificate("communion", "a", "2020-01-01")], [word_of("v")])
  expect not is_met([certificate("communion", "a", "2010-01-01")], [word_of("v")])
}

test "witnesses are different people, other than the couple, who speak of this record" {
  second = each(
    word_of("v", "2027-02-02"),
    word_of("a"),
    word_of("b"),
    word_of("w", "2026-03-09"),
    word_of("w", "2027-03-11"),
    statement("baptism", "b", "w"),
    statement("communion", "a", "w"),
  )
  expect not is_met(statements: [word_of("v"), second])
}

test "a substitute that asks for nothing is refused" {
  expect json.decode_strict<PaperRule>(`{"substitutes": [{}]}`) fails json.Error { .. }
}

test "the earliest date in date is, and the day before it isn't" (months: Months, day: Date) {
  earliest = earliest_in_date(months, day) else date("0000-01-01")
  expect is_in_date(earliest, months, day)
  if earliest.plus_days(-1) is some(before) { expect not is_in_date(before, months, day) }
}
