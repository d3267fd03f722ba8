// Visits: which one a couple is checked for, and the warning about a village that has no couple.
import random
import time { Date }
import server/scenarios { CommandResult, run_command, write_file }
import ./main { example_register, example_report, expect_command, files, refusal, with_register }
import ./model
import ./parishes { Parish, parish_on_a_day }
import ./plan { Plan }
import ./register { Entries, Register, Visit }
import ./report { check_for, schedule_for }
import ./rules { Rules }
import ./samples {
  ana_and_beto, baptisms, certificate, couple, engaged, january_9, paper_name, river_people,
  rules_without_ancestry, sending, strangers, visit,
}

test "a visit whose date has passed is checked like any other" with scenarios {
  with_register(example_register.replace("2026", "1996").replace("2027", "1997"), () => {
    expected = example_report.utf8_lossy().replace("2026", "1996").replace("2027", "1997")
    expect run_command("{files} check") == CommandResult { stdout: expected }
  })
}

test "with --today, every command reads as if earlier visits weren't entered" with scenarios {
  command = each("check", "requests", "kinship ana joao")
  past = `"visits": [{"village": "Nazaré", "date": "2026-12-14"},`
  with_register(example_register, () => {
    expected = run_command("{files} {command}")
    write_file("register.json", example_register.replace(`"visits": [`, past))
    expect run_command("{files} --today 2026-12-15 {command}") == expected
    expect run_command("{files} {command} --today 2027-03-10") == expected
    expect run_command("{files} --today 2027-03-11 {command}")
      == refusal(`register.json: no visit to "Boa Vista" is entered for 2027-03-11 or later`)
  })
}

test "even kinship refuses a register in which a couple has no visit to come" with scenarios {
  expect_command(
    Entries { ..ana_and_beto(), visits: [visit("Nazaré", "2027-03-20")] },
    "--today 2027-03-21 kinship ana beto",
    refusal(`register.json: no visit to "Nazaré" is entered for 2027-03-21 or later`),
  )
}

test "check uses the earliest visit from today on, and lists a request that was sent" {
  var entries = Entries {
    people: river_people,
    couples: [couple("rita", "caio", "Boa Vista")],
    visits: [
      visit("Boa Vista", "2027-08-31"),
      visit("Boa Vista", "2026-11-20"),
      visit("Boa Vista", "2027-03-09"),
    ],
  }

  entries.certificates = [
    certificate("baptism", "rita", "2026-10-01"),
    certificate("baptism", "caio", "2026-06-20"),
  ]
  entries.sent = [sending(paper_name("baptism", "caio"), "2027-01-05", ["rita", "caio"])]
  expected = """
    READY (0)

    NEEDING PAPERS (1)

    Rita and Caio (Boa Vista, 2027-03-09)
      Paper needed: baptism record for Caio.
          The certificate dated 2026-06-20 isn't in date at the visit.
          If the record is lost, enter that, since the rules then take a substitute.
      In hand: baptism record for Rita.
      No tie is recorded, but unknown ancestry may hide one.
      Unknown in the ancestry of Rita: both parents of Rita.
      Unknown in the ancestry of Caio: both parents of Caio.

    NEEDING REFERRAL (0)

    REQUESTS TO Prelature of the Upper River (1)
    Degrees are counted by the Roman method.

    Rita and Caio (Boa Vista, 2027-03-09)
      1. Paper needed: baptism record for Caio.
          The certificate dated 2026-06-20 isn't in date at the visit.

    """
  diocese = Rules { ..rules_without_ancestry(), days_to_answer: none }
  records = Register(entries, january_9)
  expect report.check(diocese, records, Plan(diocese, records)) == expected
}

test "check names a village with no couple before all else" {
  var entries = engaged(strangers)
  entries.certificates[1].kind = "batism"
  entries.visits.push(visit("Tefe", "1999-01-01"))
  expect check_for(entries)
    .starts_with("No couple is entered for \"Tefe\", which has a visit.\n\nThe rules don't mention")
}

test "a schedule begins with each village that has a visit to come and no couple" with scenarios {
  var entries = ana_and_beto()
  entries.certificates = baptisms("beto ana", "2026-12-01")
  entries.visits = [
    visit("Boa Vista", "2026-11-02"),
    visit("São Tomé", "2027-07-25"),
    visit("Nazare", "2027-03-20"),
    visit("Nazaré", "2027-07-20"),
    visit("São Tomé", "2027-03-14"),
  ]
  expected = """
    No couple is entered for "São Tomé", which has a visit.

    No couple is entered for "Nazare", which has a visit.

    SCHEDULE FROM 2027-01-09

    Ana and Beto (Nazaré, 2027-07-20)
      Paper needed: baptism record for Ana.
          The certificate dated 2026-12-01 isn't in date at the visit.
          Send from 2027-01-20 to 2027-06-20.
          Once it's sent, enter its obstacle as \{"type":"paper","kind":"baptism","about":"ana"}
      Paper needed: baptism record for Beto.
          The certificate dated 2026-12-01 isn't in date at the visit.
          Send from 2027-01-20 to 2027-06-20.
          Once it's sent, enter its obstacle as \{"type":"paper","kind":"baptism","about":"beto"}

    REQUESTS TO Prelature of the Upper River (0)
    Degrees are counted by the Roman method.

    """
  expect_command(entries, "--today 2027-01-09 schedule", CommandResult { stdout: expected })
}

// How check and schedule begin.
pub fn model_village_lines(entries: Entries, today: Date) -> Text {
  coming = entries.visits.filter(visit => visit.date >= today).map(visit => copy visit.village)
  var text = ""
  for at, village in coming {
    if coming[..at].has(village) or entries.couples.any(one => one.village == village) { continue }
    text.add("No couple is entered for \"{village}\", which has a visit.\n\n")
  }

  text
}

test "every visit to come is to a couple's village, or check and schedule begin by naming it" (
  seed: Int,
) {
  (Parish { rules: diocese, entries }, today) = parish_on_a_day(seed)
  var misspelled = copy entries, rng = random.new(seed)
  for village in ["Tefe", "tefé", "Tefe\u{301}", "Coari "] {
    for days in rng.sample([-1, 0, 90], rng.below(4)) {
      visit = Visit { village, date: model.days_after(today, days) }
      misspelled.visits.insert(rng.between(0, misspelled.visits.size), visit)
    }
  }

  // Here there's nothing to point out.
  var tidy = copy entries
  tidy.visits.retain(visit => entries.couples.any(couple => couple.village == visit.village))

  lines = model_village_lines(misspelled, today)
  (records, tidy_records) = (Register(misspelled, today), Register(tidy, today))
  (plan, tidy_plan) = (Plan(diocese, records), Plan(diocese, tidy_records))
  expect report.check(diocese, records, plan)
    == lines + report.check(diocese, tidy_records, tidy_plan)
  expect schedule_for(misspelled, today, diocese) == lines + schedule_for(tidy, today, diocese)
  expect report.requests(diocese, records, plan)
    == report.requests(diocese, tidy_records, tidy_plan)
}
