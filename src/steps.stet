// Decides what the priest should do about one request, with one visit in view.
import time { Date }
import ./assessment { Finding }
import ./entries { Label }
import ./obstacles { Obstacle, Remedy }
import ./papers { PaperRules, Review, Wedding }
import ./permissions { ObstacleName }
import ./register { Register }
import ./rules { Days, DaysToAnswer }

pub data Timing { today: Date, days_to_answer: DaysToAnswer }

pub type Step =
  | hear_witnesses
  // The answer is due so many days after it was sent, which may be later than any Date.
  | wait(sent: Date, days: Days)
  | send(first: Date, last: Date)
  | send_now

// A request, and what to do about it.
pub data Task { finding: Finding, step: Step, last_sent: Date? }

fn days_for(remedy: Remedy, days: DaysToAnswer) -> Days {
  match remedy {
    :paper => days.paper
    :permission | :nothing => days.permission
  }
}

fn is_due_before(sent: Date, days: Days, day: Date) -> Bool {
  sent.day_number() + days < day.day_number()
}

fn lacks_only_witnesses(obstacle: Obstacle) -> Bool {
  obstacle.cause is :paper(review)
    and review.attempts.any(attempt => attempt.missing_certificates.is_empty())
}

// The kinds of certificate that would answer a request. There are none unless it's for a paper.
fn certificates_wanted(obstacle: Obstacle) -> List<Label> {
  :paper(review) = obstacle.cause else return []
  if not review.is_lost { return [review.paper.kind] }
  attempt =
    review.attempts.first_where(attempt => attempt.lost_certificates.is_empty()) else return []
  attempt.missing_certificates
}

// The first day that isn't too early to send a request, or none if no day is too early.
fn opening_day(rules: PaperRules, obstacle: Obstacle, visit: Date) -> Date? {
  certificates_wanted(obstacle)
    .filter_map(kind => papers.earliest_in_date(try rules[kind].valid_months, visit))
    .max()
}

fn last_sent(register: Register, name: ObstacleName, wedding: Wedding, today: Date) -> Date? {
  register.sent
    .filter(sent => wedding.is_of(sent.partners) and sent.obstacle == name and sent.date <= today)
    .map(sent => sent.date)
    .max()
}

// The request is still open, so such a permission won't do, and no other answer is coming.
fn was_answered(register: Register, name: ObstacleName, wedding: Wedding, sent: Date) -> Bool {
  register.permissions.any(permission => {
    permission.is_for(wedding) and permission.obstacle == name and permission.granted >= sent
  })
}

// Gives an open finding the first step that fits it.
pub fn Task.new(
  rules: PaperRules,
  register: Register,
  timing: Timing,
  wedding: Wedding,
  finding: Finding,
) -> Task {
  Finding { obstacle, name, .. } = finding
  days = days_for(obstacle.remedy, timing.days_to_answer)
  opening = opening_day(rules, obstacle, wedding.day)
  first = max(timing.today, opening else timing.today)
  latest = last_sent(register, name, wedding, timing.today)
  step: Step = if lacks_only_witnesses(obstacle) {
    :hear_witnesses
  } else if latest is some(sent)
      and not is_due_before(sent, days, timing.today)
      and sent >= (opening else sent)
      and not was_answered(register, name, wedding, sent) {
    :wait(sent, days)
  } else if obstacle.remedy != :nothing
      and wedding.day.plus_days(-days) is some(last)
      and first <= last {
    :send(first, last)
  } else {
    :send_now
  }

  Task { finding, step, last_sent: latest }
}

// Whether the request can be expected to be met by the visit that its step was chosen for.
pub fn Task.is_in_time(self, visit: Date) -> Bool {
  @finding.obstacle.remedy != :nothing and match @step {
    :hear_witnesses | :send(_, _) => true
    :wait(sent, days) => sent.day_number() + days <= visit.day_number()
    :send_now => false
  }
}

pub fn Task.goes_out(self, today: Date) -> Bool {
  match @step {
    :send(first, _) => first == today
    :send_now => true
    :hear_witnesses | :wait(_, _) => false
  }
}
