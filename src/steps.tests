import ./papers { Paper, PaperRule, Substitute }
import ./plan { Plan }
import ./register { Entries }
import ./rules { Rules }
import ./samples {
  certificate, cousin_tie, cousins, date, engaged, example_rules, permission, sending, siblings,
  strangers,
}

const today = "2027-01-09"

// The task for a couple's one request, if it was sent on these days and the visit is on that one.
pub fn task_for(
  entries: Entries,
  visit: Str,
  sent_on: [Str] = [],
  diocese: Rules = example_rules(),
) -> Task {
  var changed = copy entries
  changed.visits[0].date = date(visit)
  [request] = Plan(diocese, Register(changed)).requests else panic("there's one request")
  for day in sent_on {
    changed.sent.push(sending(:full(request.finding.names.full), day, ["b", "a"]))
  }

  timing = Timing { today: date(today), days_to_answer: DaysToAnswer { paper: 30, permission: 60 } }
  Task(diocese.papers, Register(changed), timing, request.couple.wedding, request.finding)
}

pub fn send(first: Str, last: Str) -> Step { :send(date(first), date(last)) }

fn without_baptism() -> Entries {
  Entries { ..engaged(strangers), certificates: [certificate("baptism", "a")] }
}

test "a request has to go its days before the visit" {
  expect task_for(engaged(cousins), "2027-03-10").step == send(today, today)
  expect task_for(engaged(cousins), "2027-03-09").step == :send_now
  expect task_for(without_baptism(), "2027-02-08").step == send(today, today)
  expect task_for(without_baptism(), "2027-02-07").step == :send_now
}

test "a certificate isn't asked for while it would lapse before the visit" {
  var entries = without_baptism()
  entries.certificates[0].issued = date("2027-07-01")
  expect task_for(entries, "2027-07-09").step == send(today, "2027-06-09")
  expect task_for(entries, "2027-07-10").step == send("2027-01-10", "2027-06-10")
  expect task_for(entries, "2027-08-28").step == send("2027-02-28", "2027-07-29")
  expect task_for(entries, "2027-08-29").step == send("2027-03-01", "2027-07-30")
  expect task_for(entries, "2027-07-09", [today]).step == :wait(date(today), 30)
  expect task_for(entries, "2027-07-10", [today]).step == send("2027-01-10", "2027-06-10")
}

test "a request is awaited from its latest sending up to today, until it's overdue" {
  awaited = task_for(engaged(cousins), "2027-04-01", ["2026-11-10", "2027-01-10", "2026-01-01"])
  expect awaited.step == :wait(date("2026-11-10"), 60) and not awaited.goes_out(date(today))
  overdue = task_for(engaged(cousins), "2027-04-01", ["2026-11-09"])
  expect overdue.step == send(today, "2027-01-31") and overdue.last_sent == date("2026-11-09")
}

test "an answer that's due on the day of the visit is in time" {
  expect task_for(engaged(cousins), "2027-03-10", [today]).is_in_time(date("2027-03-10"))
  expect not task_for(engaged(cousins), "2027-03-09", [today]).is_in_time(date("2027-03-09"))
}

test "a permission that runs out too soon has answered what was sent by its date" {
  var entries = engaged(cousins)
  entries.permissions = [permission(cousin_tie(), granted: "2027-01-05", expires: "2027-03-31")]
  expect task_for(entries, "2027-04-01", ["2027-01-05"]).step == send(today, "2027-01-31")
  expect task_for(entries, "2027-04-01", ["2027-01-06"]).step == :wait(date("2027-01-06"), 60)
}

test "a judgment is sent now, takes a permission's days and is never in time" {
  expect task_for(engaged(siblings), "2027-07-01").step == :send_now
  sent = task_for(engaged(siblings), "2027-07-01", [today])
  expect sent.step == :wait(date(today), 60) and not sent.is_in_time(date("2027-07-01"))
}

test "witnesses are heard at the visit, even if it's today and the request was sent" {
  entries = Entries { ..without_baptism(), lost_records: [Paper { kind: "baptism", about: "b" }] }
  task = task_for(entries, today, [today])
  expect task.step == :hear_witnesses and task.is_in_time(date(today))
}

test "a lost record goes by what's lacking from the first substitute that can be had" {
  var diocese = example_rules(), entries = without_baptism()
  for months in 1..=4 {
    diocese.papers["k{months}"] = PaperRule { valid_months: months }
  }

  diocese.papers["baptism"].substitutes = [
    Substitute { certificates: ["k1"] },
    Substitute { certificates: ["k4", "k3"] },
    Substitute { certificates: ["k2"] },
  ]
  expect task_for(entries, "2027-07-01", [], diocese).step == send(today, "2027-06-01")

  entries.lost_records = [Paper { kind: "baptism", about: "b" }, Paper { kind: "k1", about: "b" }]
  expect task_for(entries, "2027-07-01", [], diocese).step == send("2027-04-01", "2027-06-01")

  entries.certificates.push(certificate("k3", "b", "2027-04-01"))
  expect task_for(entries, "2027-07-01", [], diocese).step == send("2027-03-01", "2027-06-01")

  // No day is too early to ask for a waiver.
  for kind in ["k2", "k4"] { entries.lost_records.push(Paper { kind, about: "b" }) }
  expect task_for(entries, "2027-07-01", [], diocese).step == send(today, "2027-05-02")
}
