import server/scenarios { CommandResult }
import ./main { commands, expect_command, refusal }
import ./model
import ./papers { PaperRule, Substitute }
import ./parishes { Parish, parish_with_stray_paper }
import ./plan { Plan }
import ./register { CoupleEntry, Entries }
import ./samples {
  ana_and_beto, certificate, couple, engaged, example_rules, marriage, person_entries,
  rules_without_ancestry, statement, with_tito_as_witness,
}

fn check_entries(entries: Entries, diocese: Rules = example_rules()) {
  check(diocese, Register(entries))
}

test "a witness may speak until the day of their earliest death paper, of either sort" {
  var entries = ana_and_beto()
  (certified, vouched) = each(("2020-05-01", "2026-01-01"), ("2026-01-01", "2020-05-01"))
  entries.certificates = [certificate("death", "tito", certified)]
  entries.statements = [
    statement("death", "tito", "wal", vouched),
    statement("baptism", "ana", "tito", "2020-05-01"),
  ]
  expect check_entries(entries) succeeds

  entries.statements.insert(each(0, 2), statement("unheard of", "wal", "tito", "2020-05-02"))
  expect check_entries(entries) fails Mistake.witness_after_death("tito", _, _)
}

test "a death paper needn't be in date, or be enough" {
  var diocese = example_rules(), entries = ana_and_beto()
  diocese.papers["death"].valid_months = 1
  if each(true, false) {
    entries.certificates = [certificate("death", "beto", each("1990-01-01", "2999-01-01"))]
  } else {
    entries.statements = [statement("death", "beto", each("wal", "ana", "beto"), "2020-01-01")]
  }

  expect check_entries(entries, diocese) fails Mistake.engaged_after_death("beto", _)
}

test "a kind makes no death papers if it's required, or if the rules don't accept it for a death" {
  var diocese = example_rules(), entries = ana_and_beto()
  entries.certificates = [certificate("death", "beto", "2020-01-01")]
  match each("required", "another kind", "not accepted") {
    "required" => diocese.required_papers.push("death")
    "another kind" => diocese.accepted_endings[0].paper = "nullity"
    else => diocese.accepted_endings[0].ending = :divorce
  }

  expect check_entries(entries, diocese) succeeds
}

test "a certificate that stands in for a partner's lost record isn't a death paper" {
  var diocese = example_rules(), entries = ana_and_beto()
  diocese.papers["civil extract"] = PaperRule {}
  diocese.accepted_endings[0].paper = "civil extract"
  diocese.papers["baptism"].substitutes = [Substitute { certificates: ["civil extract"] }]
  entries.certificates = [certificate("civil extract", "beto", "2027-01-05")]
  entries.lost_records = [Paper { kind: "baptism", about: "ana" }]
  expect check_entries(entries, diocese) fails Mistake.engaged_after_death("beto", _)

  entries.lost_records.push(Paper { kind: "baptism", about: "beto" })
  expect check_entries(entries, diocese) succeeds

  entries.statements = [statement("civil extract", "beto", "wal", "2027-01-05")]
  expect check_entries(entries, diocese) fails Mistake.engaged_after_death("beto", _)
}

test "a certificate that stands in for a partner's lost record doesn't free their former spouse"
    with scenarios {
  var diocese = rules_without_ancestry(), entries = ana_and_beto([marriage("ana", "tito")])
  diocese.papers["civil extract"] = PaperRule {}
  diocese.accepted_endings[0].paper = "civil extract"
  diocese.papers["baptism"].substitutes = [Substitute { certificates: ["civil extract"] }]
  entries.people += person_entries("clara")
  entries.couples.push(couple("tito", "clara", "Nazaré"))
  entries.lost_records = [Paper { kind: "baptism", about: "tito" }]
  entries.certificates += [certificate("baptism", "clara"), certificate("civil extract", "tito")]
  expected = """
    REQUESTS TO Prelature of the Upper River (2)
    Degrees are counted by the Roman method.

    Ana and Beto (Nazaré, 2027-03-20)
      1. For judgment, as no permission can clear it: marriage of Ana to Tito, with no recorded end.

    Tito and Clara (Nazaré, 2027-03-20)
      2. For judgment, as no permission can clear it: marriage of Tito to Ana, with no recorded end.

    """
  expect_command(entries, "requests", CommandResult { stdout: expected }, diocese)
}

// Returns whether the parish is refused, once that's been compared with the model.
fn is_refused(seed: Int) -> Bool {
  Parish { rules: diocese, entries } = parish_with_stray_paper(seed)
  records = Register(entries)
  expected = model.dead_and_alive(diocese, entries)
  _ = Plan(diocese, records) catch Mistake(mistake) {
    expect expected.any(id => mistake.message().starts_with("\"{id}\" has a death paper"))
    return true
  }

  expect expected.is_empty()
  false
}

test "a parish is refused just if someone is both dead and alive, under any rules" (seed: Int) {
  _ = is_refused(seed)
}

test "some drawn parishes are refused, and most aren't" {
  expect 10 <= List.filled_by(300, seed => is_refused(seed)).count(refused => refused) < 150
}

test "every command refuses a register in which someone is a witness after their death"
    with scenarios {
  message = `"tito" has a death paper dated 2020-05-01, but gave a statement on 2026-12-01`
  expect_command(
    with_tito_as_witness("2020-05-01"),
    "--today 2027-01-09 {each(commands)}",
    refusal("register.json: {message}"),
  )
}

test "every command refuses a register in which a partner has a death paper" with scenarios {
  var entries = ana_and_beto()
  entries.certificates.push(certificate("death", "beto", "2020-01-01"))
  expect_command(
    entries,
    "{each("", "--today 2027-01-09 ")}{each(commands)}",
    refusal(`register.json: "beto" has a death paper dated 2020-01-01, but is in "couples"`),
  )
}

test "a register is refused if a former spouse with a death paper is engaged" with scenarios {
  var entries = ana_and_beto([marriage("ana", "tito", :divorce)])
  entries.couples.push(couple("tito", "xavi", "Nazaré"))
  entries.certificates.push(certificate("death", "tito", "2026-12-02"))
  expect_command(
    entries,
    "requests",
    refusal(`register.json: "tito" has a death paper dated 2026-12-02, but is in "couples"`),
  )
}

test "a widow's husband can't be engaged himself" {
  var entries = engaged("a b x y")
  entries.marriages = [marriage("a", "x", :death)]
  expect Register(entries).couples.size == 1

  entries.couples.push(CoupleEntry { partners: each(["x", "y"], ["y", "x"]), village: "Tefé" })
  expect Register(entries) fails Mistake.dead_spouse_is_engaged("a-x")

  entries.marriages = [marriage("a", "x", :annulment)]
  expect Register(entries).couples.size == 2

  entries.marriages = [marriage("a", "b", :death)]
  expect Register(entries) fails Mistake.dead_spouse_is_engaged("a-b")
}
