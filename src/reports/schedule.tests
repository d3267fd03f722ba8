// What the command `schedule` prints.
import json
import time { Date }
import ../model
import ../names { EnteredName, MarriageName, ObstacleName }
import ../papers { Paper, PaperRule, Substitute }
import ../parishes { Parish, parish_on_a_day }
import ../plan { Plan }
import ../register { Entries, Register }
import ../report { lines_about, requests_for, schedule_for, shown }
import ../samples {
  baptisms, certificate, couple, cousin_tie, date, engaged, january_9, marriage, paper_name,
  permission, river_people, rules_without_ancestry, sending, strangers, visit,
}
import ../steps { Step }
import ../visits { model_village_lines }

test "a schedule with no couples has an empty letter" {
  expected = """
    SCHEDULE FROM 2027-01-09

    REQUESTS TO Prelature of the Upper River (0)
    Degrees are counted by the Roman method.

    """
  expect schedule_for(Entries { people: [] }, date("2027-01-09")) == expected
}

fn boa_vista() -> Entries {
  Entries {
    people: river_people,
    couples: [couple("ana", "joao", "Boa Vista"), couple("rita", "caio", "Boa Vista")],
    visits: [
      visit("Boa Vista", "2027-08-31"),
      visit("Boa Vista", "2027-03-09"),
      visit("Boa Vista", "2027-12-05"),
    ],
    certificates: baptisms("ana joao rita", "2026-12-02"),
  }
}

test "certificates that lapse while a permission is awaited are asked for again, later" {
  expected = """
    SCHEDULE FROM 2027-01-09

    Rita and Caio (Boa Vista, 2027-03-09)
      Paper needed: baptism record for Caio.
          Send from 2027-01-09 to 2027-02-07.
          Once it's sent, enter its obstacle as \{"type":"paper","kind":"baptism","about":"caio"}

    Ana and Joao (Boa Vista, 2027-08-31)
      Permission needed: related by blood in degree 4 of the collateral line.
          Ana -> Maria -> Jose and Rosa <- Pedro <- Joao
          Send from 2027-01-09 to 2027-07-02.
          Once it's sent, enter its obstacle as \{"type":"tie","kind":"blood","through":["jose","rosa"],"generations":[2,2]}
      Paper needed: baptism record for Ana.
          The certificate dated 2026-12-02 isn't in date at the visit.
          Send from 2027-03-01 to 2027-08-01.
          Once it's sent, enter its obstacle as \{"type":"paper","kind":"baptism","about":"ana"}
      Paper needed: baptism record for Joao.
          The certificate dated 2026-12-02 isn't in date at the visit.
          Send from 2027-03-01 to 2027-08-01.
          Once it's sent, enter its obstacle as \{"type":"paper","kind":"baptism","about":"joao"}

    REQUESTS TO Prelature of the Upper River (2)
    Degrees are counted by the Roman method.

    Rita and Caio (Boa Vista, 2027-03-09)
      1. Paper needed: baptism record for Caio.

    Ana and Joao (Boa Vista, 2027-08-31)
      2. Permission needed: related by blood in degree 4 of the collateral line.
          Ana -> Maria -> Jose and Rosa <- Pedro <- Joao
      Unknown in the ancestry of Ana: the father of Ana; both parents of Jose; both parents of Rosa.
      Unknown in the ancestry of Joao: the mother of Joao; both parents of Jose; both parents of Rosa.

    """
  expect schedule_for(boa_vista(), january_9, rules_without_ancestry()) == expected
}

test "requests that were sent in time keep the first visit, and aren't sent again" {
  var entries = boa_vista()
  entries.sent = [
    sending(cousin_tie("rosa jose"), "2027-01-08", ["joao", "ana"]),
    sending(cousin_tie("rosa jose"), "2026-09-01", ["joao", "ana"]),
    sending(paper_name("baptism", "caio"), "2026-12-10", ["rita", "caio"]),
  ]
  expected = """
    SCHEDULE FROM 2027-01-09

    Ana and Joao (Boa Vista, 2027-03-09)
      Permission needed: related by blood in degree 4 of the collateral line.
          Ana -> Maria -> Jose and Rosa <- Pedro <- Joao
          Sent on 2027-01-08, and due by 2027-03-09.

    Rita and Caio (Boa Vista, 2027-03-09)
      Paper needed: baptism record for Caio.
          Sent on 2026-12-10, and due by 2027-01-09.

    REQUESTS TO Prelature of the Upper River (0)
    Degrees are counted by the Roman method.

    """
  expect schedule_for(entries, january_9, rules_without_ancestry()) == expected
}

test "a sending doesn't count if it's overdue, too early, answered, in the future or another couple's" {
  var entries = Entries {
    people: river_people,
    couples: [couple("ana", "joao", "Boa Vista"), couple("rita", "caio", "Nazare")],
    visits: [visit("Boa Vista", "2027-07-01"), visit("Nazare", "2027-02-08")],
  }

  entries.certificates = [certificate("baptism", "joao", "2027-01-01")]
  entries.permissions = [
    permission(
      cousin_tie("rosa jose"),
      ["ana", "joao"],
      granted: "2027-01-04",
      expires: "2027-06-30",
    ),
  ]
  entries.sent = [
    sending(cousin_tie("rosa jose"), "2026-12-20", ["ana", "joao"]),
    sending(paper_name("baptism", "ana"), "2026-12-31", ["ana", "joao"]),
    sending(paper_name("baptism", "rita"), "2026-12-09", ["rita", "caio"]),
    sending(paper_name("baptism", "caio"), "2027-01-10", ["rita", "caio"]),
    sending(paper_name("baptism", "caio"), "2027-01-05", ["ana", "joao"]),
  ]
  expected = """
    SCHEDULE FROM 2027-01-09

    Rita and Caio (Nazare, 2027-02-08)
      Paper needed: baptism record for Rita.
          Send from 2027-01-09 to 2027-01-09.
          Last sent on 2026-12-09.
          Once it's sent, enter its obstacle as \{"type":"paper","kind":"baptism","about":"rita"}
      Paper needed: baptism record for Caio.
          Send from 2027-01-09 to 2027-01-09.
          Once it's sent, enter its obstacle as \{"type":"paper","kind":"baptism","about":"caio"}

    Ana and Joao (Boa Vista, 2027-07-01)
      Permission needed: related by blood in degree 4 of the collateral line.
          Ana -> Maria -> Jose and Rosa <- Pedro <- Joao
          Send from 2027-01-09 to 2027-05-02.
          Last sent on 2026-12-20.
          Once it's sent, enter its obstacle as \{"type":"tie","kind":"blood","through":["jose","rosa"],"generations":[2,2]}
      Paper needed: baptism record for Ana.
          Send from 2027-01-09 to 2027-06-01.
          Last sent on 2026-12-31.
          Once it's sent, enter its obstacle as \{"type":"paper","kind":"baptism","about":"ana"}

    REQUESTS TO Prelature of the Upper River (4)
    Degrees are counted by the Roman method.

    Rita and Caio (Nazare, 2027-02-08)
      1. Paper needed: baptism record for Rita.
      2. Paper needed: baptism record for Caio.

    Ana and Joao (Boa Vista, 2027-07-01)
      3. Permission needed: related by blood in degree 4 of the collateral line.
          Ana -> Maria -> Jose and Rosa <- Pedro <- Joao
      4. Paper needed: baptism record for Ana.
      Unknown in the ancestry of Ana: the father of Ana; both parents of Jose; both parents of Rosa.
      Unknown in the ancestry of Joao: the mother of Joao; both parents of Jose; both parents of Rosa.

    """
  expect schedule_for(entries, january_9, rules_without_ancestry()) == expected
}

test "a couple has no date if an answer is due too late, can't come in time or is a judgment" {
  var entries = Entries {
    people: river_people,
    couples: [
      couple("lia", "davi", "Tefe"),
      couple("rita", "caio", "Nazare"),
      couple("ana", "joao", "Boa Vista"),
    ],
    visits: [
      visit("Nazare", "2027-02-07"),
      visit("Boa Vista", "2027-01-09"),
      visit("Boa Vista", "2027-03-01"),
      visit("Tefe", "2027-04-01"),
    ],
    certificates: baptisms("ana joao rita lia davi", "2026-12-02"),
  }

  entries.marriages = [marriage("davi", "nina")]
  entries.sent = [
    sending(cousin_tie("rosa jose"), "2027-01-01", ["ana", "joao"]),
    sending(:full(:earlier_marriage(MarriageName { id: "davi-nina" })), "2026-12-15", [
      "lia", "davi",
    ]),
  ]
  expected = """
    SCHEDULE FROM 2027-01-09

    Ana and Joao (Boa Vista, no date)
      Permission needed: related by blood in degree 4 of the collateral line.
          Ana -> Maria -> Jose and Rosa <- Pedro <- Joao
          Sent on 2027-01-01, and due by 2027-03-02.

    Rita and Caio (Nazare, no date)
      Paper needed: baptism record for Caio.
          Send now.
          Once it's sent, enter its obstacle as \{"type":"paper","kind":"baptism","about":"caio"}

    Lia and Davi (Tefe, no date)
      For judgment, as no permission can clear it: marriage of Davi to Nina, with no recorded end.
          Sent on 2026-12-15, and due by 2027-02-13.

    REQUESTS TO Prelature of the Upper River (1)
    Degrees are counted by the Roman method.

    Rita and Caio (Nazare, no date)
      1. Paper needed: baptism record for Caio.

    """
  expect schedule_for(entries, january_9, rules_without_ancestry()) == expected
}

test "a lost record is scheduled by its substitutes" {
  var diocese = rules_without_ancestry()
  for (kind, months) in [("confirmation", 1), ("first communion", 3), ("birth", 12)] {
    diocese.papers[kind] = PaperRule { valid_months: months }
  }

  diocese.papers["baptism"].substitutes = [
    Substitute { certificates: ["confirmation"] },
    Substitute { certificates: ["birth", "first communion"], witnesses: 1 },
  ]
  var entries = Entries {
    people: river_people,
    couples: [couple("rita", "caio", "Boa Vista"), couple("lia", "davi", "Boa Vista")],
    visits: [
      visit("Boa Vista", "2027-01-09"),
      visit("Boa Vista", "2027-02-20"),
      visit("Boa Vista", "2027-06-15"),
    ],
    certificates: baptisms("lia", "2026-12-02"),
  }

  entries.marriages = [marriage("rita", "tito", :annulment)]
  entries.certificates += [
    certificate("baptism", "rita", "2027-01-02"),
    certificate("birth", "davi", "2026-12-02"),
    certificate("first communion", "davi", "2026-12-02"),
  ]
  entries.lost_records = [
    Paper { kind: "baptism", about: "caio" },
    Paper { kind: "confirmation", about: "caio" },
    Paper { kind: "nullity", about: "rita-tito" },
    Paper { kind: "baptism", about: "davi" },
  ]
  expected = """
    SCHEDULE FROM 2027-01-09

    Lia and Davi (Boa Vista, 2027-01-09)
      Paper needed: baptism record for Davi.
          The record is lost.
          The rules would take the confirmation certificate.
          The rules would take the birth certificate and the first communion certificate and 1 witness. Still needed: 1 witness.
          Hear the witnesses at the visit.

    Rita and Caio (Boa Vista, 2027-06-15)
      Paper needed: baptism record for Caio.
          The record is lost.
          The rules would take the confirmation certificate, but the confirmation record is lost.
          The rules would take the birth certificate and the first communion certificate and 1 witness.
          Send from 2027-03-15 to 2027-05-16.
          Once it's sent, enter its obstacle as \{"type":"paper","kind":"baptism","about":"caio"}
      Permission needed: nullity record for the marriage of Rita and Tito.
          The record is lost.
          The rules have no substitute for it.
          Send from 2027-01-09 to 2027-04-16.
          Once it's sent, enter its obstacle as \{"type":"paper","kind":"nullity","about":"rita-tito"}

    REQUESTS TO Prelature of the Upper River (1)
    Degrees are counted by the Roman method.

    Rita and Caio (Boa Vista, 2027-06-15)
      1. Permission needed: nullity record for the marriage of Rita and Tito.
          The record is lost.
          The rules have no substitute for it.

    """
  expect schedule_for(entries, january_9, diocese) == expected
}

test "a schedule works at both ends of the calendar" {
  (today, due) = each(("0000-01-01", "0000-01-31"), ("9999-12-31", "10000-01-30"))
  day = date(today)
  var entries = Entries { ..model.with_one_visit(engaged(strangers), day), certificates: [] }
  entries.sent = [sending(paper_name("baptism", "a"), today)]
  text = schedule_for(entries, day)
  expect text.contains("for A Silva.\n      Sent on {today}, and due by {due}.\n")
  expect text.contains("for B Silva.\n      Send now.\n")
}

// The lines that follow a request in a schedule.
fn model_step_lines(name: ObstacleName, step: Step, last_sent: Date?) -> List<Text> {
  var lines: List<Text> = match step {
    :hear_witnesses => return ["Hear the witnesses at the visit."]
    :wait(sent, days) => return ["Sent on {sent}, and due by {model.days_after(sent, days)}."]
    :send(first, last) => ["Send from {first} to {last}."]
    :send_now => ["Send now."]
  }

  if last_sent is some(sent) { lines.push("Last sent on {sent}.") }
  lines + ["Once it's sent, enter its obstacle as {json.encode(EnteredName.full(name))}"]
}

test "a schedule prints each request as requests does, with its step, and then today's letter" (
  seed: Int,
) {
  (Parish { rules: diocese, entries }, today) = parish_on_a_day(seed)
  var expected = "{model_village_lines(entries, today)}SCHEDULE FROM {today}\n\n"
  var letter = "", count = 0
  for model.Scheduled { couple, visit, has_date, steps } in model.schedule(
    diocese, entries, today,
  ) {
    alone = model.with_one_visit(entries, visit)
    names = Plan(diocese, Register(alone)).requests
      .filter(request => request.couple.wedding.partners == couple.partners)
      .map(request => copy request.finding.names.full)
    listed = lines_about(requests_for(alone, diocese), alone, couple) else []
    var asked = List<Text>(), ancestries = ""
    for line in listed {
      if line[0].is_digit() {
        asked.push("{line.cut(' ').1 else ""}\n")
      } else if line.starts_with("Unknown in the ancestry") {
        ancestries.add("  {line}\n")
      } else {
        asked[asked.size - 1].add("      {line}\n")
      }
    }

    when = if has_date { "{visit}" } else { "no date" }
    heading = "{couple.partners.map(id => shown(id)).join(" and ")} ({couple.village}, {when})\n"
    expected.add(if steps.is_empty() { "{heading}  Ready.\n" } else { heading })
    var going = "", has_tie = false
    for at, name in names {
      (step, last_sent) = steps[name]
      expected.add("  {asked[at]}")
      for line in model_step_lines(name, step, last_sent) { expected.add("      {line}\n") }
      if step == :send_now or (step is :send(first, _) and first == today) {
        count += 1
        going.add("  {count}. {asked[at]}")
        if name is :tie(_) { has_tie = true }
      }
    }

    expected.add("\n")
    if not going.is_empty() { letter.add("\n{heading}{going}") }
    if has_tie { letter.add(ancestries) }
  }

  method = if diocese.counting == :roman { "Roman" } else { "Germanic" }
  expected.add("REQUESTS TO Upper River ({count})\nDegrees are counted by the {method} method.\n")
  expect schedule_for(entries, today, diocese) == expected + letter
}
