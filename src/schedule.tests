import random { Rng }
import ./entries { Mistake }
import ./model
import ./papers { Certificate, Paper, Statement }
import ./parishes { Parish, parish_on_a_day }
import ./people { PersonEntry }
import ./permissions { Permission, SentRequest }
import ./plan { Plan }
import ./register { CoupleEntry, Entries, Visit }
import ./samples {
  ana_and_beto, couple, cousins, date, engaged, example_rules, marriage, paper_name, person_entries,
  rules_without_ancestry, sending, statement, visit,
}

test "a schedule needs today's date and the days to answer" {
  without_days = Rules { ..example_rules(), days_to_answer: none }
  entries = engaged(cousins)
  expect Schedule(example_rules(), Register(entries)) fails Missing.today
  expect Schedule(without_days, Register(entries, date("2027-01-09"))) fails Missing.days_to_answer
  expect Schedule(without_days, Register(entries)) fails Missing.both
}

test "couples go by date with no date last, then by village, then as entered" {
  var entries = Entries { people: person_entries("a b c d e f g h i j k l") }
  for (village, day) in [
    ("Z", "02-08"),
    ("Y", "02-08"),
    ("X", "03-01"),
    ("W", "02-01"),
    ("V", "02-07"),
  ] {
    entries.visits.push(visit(village, "2027-{day}"))
  }

  for (one, other, village) in [
    ("a", "b", "W"),
    ("c", "d", "V"),
    ("e", "f", "X"),
    ("k", "l", "Z"),
    ("g", "h", "Z"),
    ("i", "j", "Y"),
  ] {
    entries.couples.push(couple(one, other, village))
  }

  made = Schedule(rules_without_ancestry(), Register(entries, date("2027-01-09")))
  expect made.couples.map(outlook => outlook.assessed.couple.wedding.partners[0]).join("")
    == "ikgeca"
}

// Compares the whole schedule with the model's, and returns the cases that came up.
fn checked_cases(seed: Int) -> List<Text> {
  (Parish { rules: diocese, entries }, today) = parish_on_a_day(seed)
  made = Schedule(diocese, Register(entries, today))
  expected = model.schedule(diocese, entries, today)
  expect made.couples.size == expected.size
  var cases = List<Text>()
  for at, outlook in made.couples {
    wedding = outlook.assessed.couple.wedding
    expect wedding.partners == expected[at].couple.partners and wedding.day == expected[at].visit
    expect outlook.date() == if expected[at].has_date { some(wedding.day) } else { none }
    expect outlook.tasks.size == expected[at].steps.size
    expect Map.of(outlook.tasks, task => (task.finding.names.full, (task.step, task.last_sent)))
      == expected[at].steps

    first = model.visit_days(entries, expected[at].couple, today)[0]
    cases.push("date: {expected[at].has_date}, first visit: {wedding.day == first}")
    for task in outlook.tasks {
      step = match task.step {
        :hear_witnesses => "witnesses"
        :wait(_, _) => "wait"
        :send(from, _) => if from == today { "send today" } else { "send later" }
        :send_now => "send now"
      }

      cases.push("{task.finding.obstacle.remedy.name}: {step}, sent: {task.last_sent is not none}")
    }
  }

  cases
}

test "dates and steps agree with a plain model, under any rules" (seed: Int) {
  _ = checked_cases(seed)
}

test "the drawn parishes reach every kind of date, and every step of every remedy" {
  var reached = Set<Text>()
  for seed in 0..300 { reached.extend(checked_cases(seed)) }

  // Four for the date. Each step but waiting comes sent and unsent, and a paper has five steps, a
  // permission three and a judgment two.
  expect reached.size == 4 + 9 + 5 + 3
}

// The day on which a request is answered, which is mostly the first or the last that it could be.
fn answer_day(task: Task, days: Size, edit rng: Rng) -> Date {
  (first, last) = match task.step {
    :wait(sent, _) => (sent, sent)
    :send(from, to) => (from, to)
    :hear_witnesses | :send_now => panic("it isn't sent for a date that was promised")
  }

  span = last.day_number() - first.day_number() + days
  model.days_after(
    first,
    rng.choice([0, span, rng.between(0, span)]) else panic("there's a choice"),
  )
}

// Adds just what the schedule has the priest gather for one couple, to entries with their one
// visit.
fn follow(outlook: Outlook, diocese: Rules, edit entries: Entries, edit rng: Rng) {
  wedding = outlook.assessed.couple.wedding
  before = copy entries
  witnesses = ["w1", "w2"]
  for id in witnesses { entries.people.push(PersonEntry { id, name: id }) }
  for task in outlook.tasks {
    remedy = task.finding.obstacle.remedy
    days = model.days_to_answer(diocese, remedy)
    if remedy == :paper and task.finding.names.full is :paper(paper) {
      if task.step != :hear_witnesses {
        for Paper { kind, about } in model.asked_for(diocese, before, paper, wedding.day) {
          entries.certificates.push(Certificate {
            kind,
            about,
            issued: answer_day(task, days, edit rng),
          })
        }
      }

      if task.step == :hear_witnesses or before.lost_records.has(paper) {
        for witness in witnesses {
          entries.statements.push(Statement {
            kind: paper.kind,
            about: paper.about,
            witness,
            given: wedding.day,
          })
        }
      }
    } else {
      entries.permissions.push(Permission {
        reference: "new",
        partners: wedding.partners,
        obstacle: :full(task.finding.names.full),
        granted: answer_day(task, days, edit rng),
      })
    }
  }
}

// Expects each couple to be ready on their date once their schedule is followed, and returns for
// how many the register is refused instead.
fn refusals_once_followed(diocese: Rules, entries: Entries, today: Date, seed: Int) -> Int {
  var rng = random.new(seed), refusals = 0
  for outlook in Schedule(diocese, Register(entries, today)).couples {
    visit = outlook.date() else continue
    var followed = model.with_one_visit(entries, visit)
    follow(outlook, diocese, edit followed, edit rng)

    // A death record that comes may be dated before a statement by the one who is said to be dead.
    partners = entries.couples.flat_map(couple => copy couple.partners[..])
    if model.dead_and_alive(diocese, followed).any(id => not partners.has(id)) {
      expect Plan(diocese, Register(followed)) fails Mistake.witness_after_death(_, _, _)
      refusals += 1
      continue
    }

    after = Plan(diocese, Register(followed)).couples
      .filter(assessed => assessed.couple == outlook.assessed.couple)
    expect after.map(assessed => assessed.status) == [:ready]
  }

  refusals
}

test "a couple whose schedule is followed is ready on their date" (seed: Int) {
  (Parish { rules: diocese, entries }, today) = parish_on_a_day(seed)
  _ = refusals_once_followed(diocese, entries, today, seed)
}

test "a date isn't kept if the death record that comes is dated before the spouse's statement" {
  var entries = ana_and_beto([marriage("ana", "tito", :death)])
  entries.certificates = []
  entries.statements = [statement("baptism", "wal", "tito", "2027-01-05")]
  entries.sent = [sending(paper_name("death", "tito"), "2026-12-20", ["ana", "beto"])]
  outcomes = List.filled_by(20, seed => {
    refusals_once_followed(rules_without_ancestry(), entries, date("2027-01-09"), seed)
  })

  expect Set.of(outcomes) == Set.of([0, 1])
}

test "a couple's tasks are the requests that their visit would have alone, in order" (seed: Int) {
  (Parish { rules: diocese, entries }, today) = parish_on_a_day(seed)
  for outlook in Schedule(diocese, Register(entries, today)).couples {
    couple = outlook.assessed.couple
    alone = Plan(diocese, Register(model.with_one_visit(entries, couple.wedding.day)))
    expect outlook.tasks.map(task => copy task.finding)
      == alone.requests
        .filter(request => request.couple == couple)
        .map(request => copy request.finding)
  }
}
