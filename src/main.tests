// These tests run the real main on a simulated machine.
import server/scenarios { CommandResult, run_command, start_command, write_file }
import ./model
import ./papers { Paper }
import ./register { Entries }
import ./samples {
  ana_and_beto, baptisms, certificate, couple, date, example_rules, fourth_degree, marriage,
  paper_name, permission, person_entries, rules_without_ancestry, sending, statement, visit,
}

pub const files = "--rules rules.json --register register.json"
pub const example_register: [u8] = embed "../example/register.json"
pub const example_report: [u8] = embed "../example/check.txt"
const example_schedule: [u8] = embed "../example/schedule.txt"

pub fn with_register(source: [u8], scene: fn()) {
  scenarios.run(main, autostart: false, () => {
    write_file("rules.json", samples.rules_json)
    write_file("register.json", source)
    scene()
  })
}

fn register_of(tree: Str) -> Text {
  json.encode(Entries { people: person_entries(tree, "Silva") })
}

pub fn refusal(message: Str) -> CommandResult {
  CommandResult { exit_code: 2, stderr: "marriage-papers: {message}\n" }
}

test "kinship shows the degree, the ruling, the path and what's unknown" with scenarios {
  with_register(register_of("a:f b:g,n f:p,q g:p,q"), () => {
    expected = """
      They are related by blood in degree 4 of the collateral line: needs permission.
        A Silva -> F Silva -> P Silva and Q Silva <- G Silva <- B Silva
      Unknown in the ancestry of A Silva: the mother of A Silva; both parents of P Silva; both parents of Q Silva.
      Unknown in the ancestry of B Silva: both parents of N Silva; both parents of P Silva; both parents of Q Silva.

      """
    expect run_command("{files} kinship a b") == CommandResult { stdout: expected }
  })
}

test "people with one surname and no recorded tie are called neither kin nor unrelated"
    with scenarios {
  with_register(register_of("a b"), () => {
    expected = """
      No tie is recorded, but unknown ancestry may hide one.
      Unknown in the ancestry of A Silva: both parents of A Silva.
      Unknown in the ancestry of B Silva: both parents of B Silva.

      """
    expect run_command("{files} kinship a b") == CommandResult { stdout: expected }
  })
}

test "a mistake is reported with its file" with scenarios {
  with_register(register_of("a b"), () => {
    expect run_command("{files} kinship a c") == refusal(`register.json: no person has the id "c"`)
    expect run_command("{files} kinship a a") == refusal("name two different people")
    expect run_command("--rules x --register y kinship a b") == refusal("x: no such file or folder")
    write_file("register.json", "\{\"people\": [\n\{\"id\": \"a\", \"name\": 5}]}")
    expect run_command("{files} kinship a b")
      == refusal(`register.json:2: "people[0].name": must be a string`)
  })
}

test "rules with a mistake give no report at all" with scenarios {
  with_register(example_register, () => {
    write_file("rules.json", samples.rules_json.replace(`"up_to": 4`, `"up_to": 0`))
    refused = run_command("{files} {each("check", "requests")}")
    expect refused.exit_code == 2 and refused.stdout == ""
    expect refused.stderr.starts_with(`marriage-papers: rules.json:7: "kinship[2].up_to"`)
  })
}

test "a report that can't be written ends the command with 3" with scenarios {
  with_register(register_of("a b"), () => {
    process = start_command("{files} kinship a b")
    process.close_output()
    expect process.wait_for_exit(1m) == 3
  })
}

test "the example's report ends with the request list that's printed alone" with scenarios {
  with_register(example_register, () => {
    expect run_command("{files} check") == CommandResult { stdout: example_report.utf8_lossy() }
    requests = run_command("{files} requests").stdout
    expect requests.starts_with("REQUESTS") and example_report.ends_with(requests)
  })
}

test "a visit whose date has passed is checked like any other" with scenarios {
  with_register(example_register.replace("2026", "1996").replace("2027", "1997"), () => {
    expected = example_report.utf8_lossy().replace("2026", "1996").replace("2027", "1997")
    expect run_command("{files} check") == CommandResult { stdout: expected }
  })
}

test "with --today, every command reads as if earlier visits weren't entered" with scenarios {
  command = each("check", "requests", "kinship ana joao")
  past = `"visits": [{"village": "Nazaré", "date": "2026-12-14"},`
  with_register(example_register, () => {
    expected = run_command("{files} {command}")
    write_file("register.json", example_register.replace(`"visits": [`, past))
    expect run_command("{files} --today 2026-12-15 {command}") == expected
    expect run_command("{files} {command} --today 2027-03-10") == expected
    expect run_command("{files} --today 2027-03-11 {command}")
      == refusal(`register.json: no visit to "Boa Vista" is entered for 2027-03-11 or later`)
  })
}

test "--today has to be a date" with scenarios {
  with_register(example_register, () => {
    refused = run_command("{files} --today {each("2027-02-29", "9/1/2027")} check")
    expect refused.exit_code == 2 and refused.stdout == "" and refused.stderr.contains("--today")
  })
}

test "the example's schedule, with a visit that has passed" with scenarios {
  past = `"visits": [{"village": "Nazaré", "date": "2026-11-20"},`
  with_register(example_register.replace(`"visits": [`, past), () => {
    expect run_command("{files} --today 2027-01-09 schedule")
      == CommandResult { stdout: example_schedule.utf8_lossy() }
  })
}

test "a schedule is refused without today's date or the days to answer" with scenarios {
  with_register(example_register, () => {
    expect run_command("{files} schedule") == refusal("a schedule needs --today DATE")
    write_file("rules.json", json.encode(rules.Rules { ..example_rules(), days_to_answer: none }))

    expect run_command("{files} --today 2027-01-09 schedule")
      == refusal(`a schedule needs "days_to_answer" in the rules`)
    expect run_command("{files} schedule")
      == refusal(`a schedule needs --today DATE, and "days_to_answer" in the rules`)
    expect run_command("{files} check") == CommandResult { stdout: example_report.utf8_lossy() }
  })
}

// Swapping two of a file's quoted words mostly leaves it valid JSON, with its entries mixed up.
fn with_words_swapped(source: [u8], one: u16, other: u16) -> Text {
  var parts = source.utf8_lossy().split('"').map(part => "{part}")
  words = parts.size / 2
  parts.swap(Int(one) % words * 2 + 1, Int(other) % words * 2 + 1)
  parts.join("\"")
}

fn expect_refusal_or_report(one: u16, other: u16, in_rules: Bool) {
  (in_diocese, in_records) = if in_rules { (other, one) } else { (one, other) }
  diocese = rules.read(with_words_swapped(samples.rules_json, one, in_diocese)) catch _ { return }
  source = with_words_swapped(example_register, one, in_records)
  records = register.read(source) catch _ { return }
  if model.dead_and_alive(diocese, json.decode_strict<Entries>(source)).is_empty() {
    expect report.everything(diocese, records, Plan(diocese, records)).contains("REQUESTS TO")
  } else {
    expect Plan(diocese, records) fails Mistake(mistake)
      and mistake.message().contains("death paper")
  }
}

test "mixed-up files are refused or reported on, without a panic" (
  one: u16,
  other: u16,
  in_rules: Bool,
) {
  expect_refusal_or_report(one, other, in_rules)
}

test "mixed-up rules may turn the partners' baptism certificates into death papers" {
  expect_refusal_or_report(47607, 22654, in_rules: true)
}

// Runs a command on these entries, under rules that ask for no ancestry.
pub fn expect_command(entries: Entries, command: Str, expected: CommandResult) {
  with_register(json.encode(entries), () => {
    write_file("rules.json", json.encode(rules_without_ancestry()))
    expect run_command("{files} {command}") == expected
  })
}

const commands: List<Text> = ["check", "requests", "schedule", "kinship ana beto"]

// Two witnesses vouch for Tito's death on this day, and he vouches for Ana's baptism on December 1.
fn with_tito_as_witness(day: Str) -> Entries {
  Entries {
    ..ana_and_beto([marriage("ana", "tito")]),
    certificates: [certificate("baptism", "beto", "2026-12-01")],
    lost_records: [Paper { kind: "death", about: "tito" }, Paper { kind: "baptism", about: "ana" }],
    statements: [
      statement("death", "tito", "wal", day),
      statement("death", "tito", "xavi", day),
      statement("baptism", "ana", "tito", "2026-12-01"),
      statement("baptism", "ana", "wal", "2026-12-01"),
    ],
  }
}

test "every command refuses a register in which someone is a witness after their death"
    with scenarios {
  message = `"tito" has a death paper dated 2020-05-01, but gave a statement on 2026-12-01`
  expect_command(
    with_tito_as_witness("2020-05-01"),
    "--today 2027-01-09 {each(commands)}",
    refusal("register.json: {message}"),
  )
}

test "every command refuses a register in which a partner has a death paper" with scenarios {
  var entries = ana_and_beto()
  entries.certificates.push(certificate("death", "beto", "2020-01-01"))
  expect_command(
    entries,
    "{each("", "--today 2027-01-09 ")}{each(commands)}",
    refusal(`register.json: "beto" has a death paper dated 2020-01-01, but is in "couples"`),
  )
}

test "a register is refused if a former spouse with a death paper is engaged" with scenarios {
  var entries = ana_and_beto([marriage("ana", "tito", :divorce)])
  entries.couples.push(couple("tito", "xavi", "Nazaré"))
  entries.certificates.push(certificate("death", "tito", "2026-12-02"))
  expect_command(
    entries,
    "requests",
    refusal(`register.json: "tito" has a death paper dated 2026-12-02, but is in "couples"`),
  )
}

test "every command refuses a permission or a paper that's dated after today" with scenarios {
  var entries = ana_and_beto()
  entries.people = person_entries("ana:,m beto:f m:gf,gm f:gf,gm")
  entries.permissions = [permission(fourth_degree, ["ana", "beto"], "1/26", "2026-12-15")]
  entry = match each("permission", "certificate", "statement") {
    "permission" => {
      entries.permissions[0].granted = date("2027-03-01")
      `the permission "1/26"`
    }
    "certificate" => {
      entries.certificates[1].issued = date("2027-03-01")
      `a certificate about "beto"`
    }
    else => {
      entries.statements = [statement("baptism", "ana", "gm", "2027-03-01")]
      `a statement about "ana"`
    }
  }

  expect_command(
    entries,
    "--today 2027-01-09 {each(commands)}",
    refusal("register.json: {entry} is dated 2027-03-01, which is after today"),
  )
}

test "today's papers count, and an expiry or a sending may be later" with scenarios {
  var entries = with_tito_as_witness("2026-12-01")
  entries.certificates = [certificate("baptism", "beto", "2027-01-09")]
  entries.permissions = [
    permission(fourth_degree, ["ana", "beto"], granted: "2027-01-09", expires: "2027-12-31"),
  ]
  entries.sent = [sending(paper_name("baptism", "ana"), "2027-02-01", ["ana", "beto"])]
  expected = """
    SCHEDULE FROM 2027-01-09

    Ana and Beto (Nazaré, 2027-03-20)
      Ready.

    REQUESTS TO Prelature of the Upper River (0)
    Degrees are counted by the Roman method.

    """
  expect_command(entries, "--today 2027-01-09 schedule", CommandResult { stdout: expected })
}

test "a schedule begins with each village that has a visit to come and no couple" with scenarios {
  var entries = ana_and_beto()
  entries.certificates = baptisms("beto ana", "2026-12-01")
  entries.visits = [
    visit("Boa Vista", "2026-11-02"),
    visit("São Tomé", "2027-07-25"),
    visit("Nazare", "2027-03-20"),
    visit("Nazaré", "2027-07-20"),
    visit("São Tomé", "2027-03-14"),
  ]
  expected = """
    No couple is entered for "São Tomé", which has a visit.

    No couple is entered for "Nazare", which has a visit.

    SCHEDULE FROM 2027-01-09

    Ana and Beto (Nazaré, 2027-07-20)
      Paper needed: baptism record for Ana.
          The certificate dated 2026-12-01 isn't in date at the visit.
          Send from 2027-01-20 to 2027-06-20.
          Once it's sent, enter its obstacle as \{"type":"paper","kind":"baptism","about":"ana"}
      Paper needed: baptism record for Beto.
          The certificate dated 2026-12-01 isn't in date at the visit.
          Send from 2027-01-20 to 2027-06-20.
          Once it's sent, enter its obstacle as \{"type":"paper","kind":"baptism","about":"beto"}

    REQUESTS TO Prelature of the Upper River (0)
    Degrees are counted by the Roman method.

    """
  expect_command(entries, "--today 2027-01-09 schedule", CommandResult { stdout: expected })
}
