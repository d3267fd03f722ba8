import ./model
import ./papers { Certificate, Statement }
import ./parishes { Parish, parish_on_a_day }
import ./people { PersonEntry }
import ./permissions { Permission }
import ./register { CoupleEntry, Entries, Visit }
import ./samples { cousins, date, engaged, example_rules }

test "a schedule needs today's date and the days to answer" {
  without_days = Rules { ..example_rules(), days_to_answer: none }
  entries = engaged(cousins)
  expect Schedule(example_rules(), Register(entries)) fails Missing.today
  expect Schedule(without_days, Register(entries, date("2027-01-09"))) fails Missing.days_to_answer
  expect Schedule(without_days, Register(entries)) fails Missing.both
}

test "couples go by date with no date last, then by village, then as entered" {
  var entries = samples.entries_of("a b c d e f g h i j k l")
  for (village, day) in [
    ("Z", "02-08"),
    ("Y", "02-08"),
    ("X", "03-01"),
    ("W", "02-01"),
    ("V", "02-07"),
  ] {
    entries.visits.push(Visit { village, date: date("2027-{day}") })
  }

  for (one, other, village) in [
    ("a", "b", "W"),
    ("c", "d", "V"),
    ("e", "f", "X"),
    ("k", "l", "Z"),
    ("g", "h", "Z"),
    ("i", "j", "Y"),
  ] {
    entries.couples.push(CoupleEntry { partners: [one, other], village })
  }

  made = Schedule(samples.rules_without_ancestry(), Register(entries, date("2027-01-09")))
  expect made.couples.map(outlook => outlook.assessed.couple.wedding.partners[0]).join("")
    == "ikgeca"
}

// Compares the whole schedule with the model's, and returns the cases that came up.
fn checked_cases(seed: Int) -> List<Text> {
  (Parish { rules: diocese, entries }, today) = parish_on_a_day(seed)
  made = Schedule(diocese, Register(entries, today))
  expected = model.schedule(diocese, entries, today)
  expect made.couples.size == expected.size
  var cases = List<Text>()
  for at, outlook in made.couples {
    wedding = outlook.assessed.couple.wedding
    expect wedding.partners == expected[at].couple.partners and wedding.day == expected[at].visit
    expect outlook.date() == if expected[at].has_date { some(wedding.day) } else { none }
    expect outlook.tasks.size == expected[at].steps.size
    expect Map.of(outlook.tasks, task => (task.finding.name, (task.step, task.last_sent)))
      == expected[at].steps

    first = model.visit_days(entries, expected[at].couple, today)[0]
    cases.push("date: {expected[at].has_date}, first visit: {wedding.day == first}")
    for task in outlook.tasks {
      step = match task.step {
        :hear_witnesses => "witnesses"
        :wait(_, _) => "wait"
        :send(from, _) => if from == today { "send today" } else { "send later" }
        :send_now => "send now"
      }

      cases.push("{task.finding.obstacle.remedy.name}: {step}, sent: {task.last_sent is not none}")
    }
  }

  cases
}

test "dates and steps agree with a plain model, under any rules" (seed: Int) {
  _ = checked_cases(seed)
}

test "the drawn parishes reach every kind of date, and every step of every remedy" {
  var reached = Set<Text>()
  for seed in 0..300 { reached.extend(checked_cases(seed)) }

  // Four for the date. Each step but waiting comes sent and unsent, and a paper has five steps, a
  // permission three and a judgment two.
  expect reached.size == 4 + 9 + 5 + 3
}
