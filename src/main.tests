// These tests run the real main on a simulated machine, and so can others, with the helpers here.
import server/scenarios { CommandResult, run_command, start_command, write_file }
import ./model
import ./register { Entries }
import ./samples { example_rules, person_entries, rules_without_ancestry }

pub const files = "--rules rules.json --register register.json"
pub const example_register: [u8] = embed "../example/register.json"
pub const example_report: [u8] = embed "../example/check.txt"
const example_schedule: [u8] = embed "../example/schedule.txt"

pub fn with_register(source: [u8], scene: fn()) {
  scenarios.run(main, autostart: false, () => {
    write_file("rules.json", samples.rules_json)
    write_file("register.json", source)
    scene()
  })
}

pub fn register_of(tree: Str) -> Text {
  json.encode(Entries { people: person_entries(tree, "Silva") })
}

pub fn refusal(message: Str) -> CommandResult {
  CommandResult { exit_code: 2, stderr: "marriage-papers: {message}\n" }
}

// Every command, for a register that has Ana and Beto.
pub const commands: List<Text> = ["check", "requests", "schedule", "kinship ana beto"]

pub fn expect_command(
  entries: Entries,
  command: Str,
  expected: CommandResult,
  diocese: rules.Rules = rules_without_ancestry(),
) {
  with_register(json.encode(entries), () => {
    write_file("rules.json", json.encode(diocese))
    expect run_command("{files} {command}") == expected
  })
}

test "a mistake is reported with its file" with scenarios {
  with_register(register_of("a b"), () => {
    expect run_command("{files} kinship a c") == refusal(`register.json: no person has the id "c"`)
    expect run_command("{files} kinship a a") == refusal("name two different people")
    expect run_command("--rules x --register y kinship a b") == refusal("x: no such file or folder")
    write_file("register.json", "\{\"people\": [\n\{\"id\": \"a\", \"name\": 5}]}")
    expect run_command("{files} kinship a b")
      == refusal(`register.json:2: "people[0].name": must be a string`)
  })
}

test "rules with a mistake give no report at all" with scenarios {
  with_register(example_register, () => {
    write_file("rules.json", samples.rules_json.replace(`"up_to": 4`, `"up_to": 0`))
    refused = run_command("{files} {each("check", "requests")}")
    expect refused.exit_code == 2 and refused.stdout == ""
    expect refused.stderr.starts_with(`marriage-papers: rules.json:7: "kinship[2].up_to"`)
  })
}

test "a report that can't be written ends the command with 3" with scenarios {
  with_register(register_of("a b"), () => {
    process = start_command("{files} kinship a b")
    process.close_output()
    expect process.wait_for_exit(1m) == 3
  })
}

test "the example's report ends with the request list that's printed alone" with scenarios {
  with_register(example_register, () => {
    expect run_command("{files} check") == CommandResult { stdout: example_report.utf8_lossy() }
    requests = run_command("{files} requests").stdout
    expect requests.starts_with("REQUESTS") and example_report.ends_with(requests)
  })
}

test "--today has to be a date" with scenarios {
  with_register(example_register, () => {
    refused = run_command("{files} --today {each("2027-02-29", "9/1/2027")} check")
    expect refused.exit_code == 2 and refused.stdout == "" and refused.stderr.contains("--today")
  })
}

test "the example's schedule, with a visit that has passed" with scenarios {
  past = `"visits": [{"village": "Nazaré", "date": "2026-11-20"},`
  with_register(example_register.replace(`"visits": [`, past), () => {
    expect run_command("{files} --today 2027-01-09 schedule")
      == CommandResult { stdout: example_schedule.utf8_lossy() }
  })
}

test "a schedule is refused without today's date or the days to answer" with scenarios {
  with_register(example_register, () => {
    expect run_command("{files} schedule") == refusal("a schedule needs --today DATE")
    write_file("rules.json", json.encode(rules.Rules { ..example_rules(), days_to_answer: none }))

    expect run_command("{files} --today 2027-01-09 schedule")
      == refusal(`a schedule needs "days_to_answer" in the rules`)
    expect run_command("{files} schedule")
      == refusal(`a schedule needs --today DATE, and "days_to_answer" in the rules`)
    expect run_command("{files} check") == CommandResult { stdout: example_report.utf8_lossy() }
  })
}

// Swapping two of a file's quoted words mostly leaves it valid JSON, with its entries mixed up.
fn with_words_swapped(source: [u8], one: u16, other: u16) -> Text {
  var parts = source.utf8_lossy().split('"').map(part => "{part}")
  words = parts.size / 2
  parts.swap(Int(one) % words * 2 + 1, Int(other) % words * 2 + 1)
  parts.join("\"")
}

fn expect_refusal_or_report(one: u16, other: u16, in_rules: Bool) {
  (in_diocese, in_records) = if in_rules { (other, one) } else { (one, other) }
  diocese = rules.read(with_words_swapped(samples.rules_json, one, in_diocese)) catch _ { return }
  source = with_words_swapped(example_register, one, in_records)
  records = register.read(source) catch _ { return }
  if model.dead_and_alive(diocese, json.decode_strict<Entries>(source)).is_empty() {
    expect report.check(diocese, records, Plan(diocese, records)).contains("REQUESTS TO")
  } else {
    expect Plan(diocese, records) fails Mistake(mistake)
      and mistake.message().contains("death paper")
  }
}

test "mixed-up files are refused or reported on, without a panic" (
  one: u16,
  other: u16,
  in_rules: Bool,
) {
  expect_refusal_or_report(one, other, in_rules)
}

test "mixed-up rules may turn the partners' baptism certificates into death papers" {
  expect_refusal_or_report(47607, 22654, in_rules: true)
}
