// Decides what the priest should do about one request, with one visit in view.
import time { Date }
import ./entries { Id, Label }
import ./findings { Finding }
import ./obstacles { Obstacle, Remedy }
import ./papers { PaperRules, Review, Wedding }
import ./register { Register }
import ./rules { Days, DaysToAnswer }

pub data Timing { today: Date, days_to_answer: DaysToAnswer }

pub type Step =
  | hear_witnesses
  // The answer is due so many days after it was sent, which may be later than any Date.
  | wait(sent: Date, days: Days)
  | send(first: Date, last: Date)
  | send_now

// A request, and what to do about it.
pub data Task { finding: Finding, step: Step, last_sent: Date? }

fn days_for(remedy: Remedy, days: DaysToAnswer) -> Days {
  match remedy {
    :paper => days.paper
    :permission | :nothing => days.permission
  }
}

fn is_due_before(sent: Date, days: Days, day: Date) -> Bool {
  sent.day_number() + days < day.day_number()
}

fn lacks_only_witnesses(obstacle: Obstacle) -> Bool {
  obstacle.cause is :paper(review)
    and review.attempts.any(attempt => attempt.missing_certificates.is_empty())
}

// The kinds of certificate that would answer a request. There are none unless it's for a paper.
pub fn certificates_wanted(obstacle: Obstacle) -> List<Label> {
  claim if obstacle.cause is :paper(review) and review.can_be_met() {
    if review.is_lost {
      any at, attempt in review.attempts {
        result == attempt.missing_certificates
          and attempt.lost_certificates.size == 0
          and every earlier in review.attempts[..at] { earlier.lost_certificates.size > 0 }
      }
    } else {
      result == [review.paper.kind]
    }
  } else {
    result.size == 0
  }

  :paper(review) = obstacle.cause else return []
  if not review.is_lost { return [review.paper.kind] }
  attempt =
    review.attempts.first_where(attempt => attempt.lost_certificates.is_empty()) else return []
  attempt.missing_certificates
}

// Whether a certificate that's wanted, if it was issued on this day, would have lapsed by the
// visit.
spec fn is_too_early(day: Date, rules: PaperRules, obstacle: Obstacle, visit: Date) -> Bool {
  any kind in certificates_wanted(obstacle) {
    rules.get(kind) is some(rule) and papers.has_lapsed(day, rule.valid_months, visit)
  }
}

// The first day that isn't too early to send a request, or none if no day is too early.
fn opening_day(rules: PaperRules, obstacle: Obstacle, visit: Date) -> Date? {
  claim every day: Date {
    is_too_early(day, rules, obstacle, visit) == (result is some(opening) and day < opening)
  }

  certificates_wanted(obstacle)
    .filter_map(kind => papers.earliest_in_date(try rules[kind].valid_months, visit))
    .max()
}

spec fn is_couple(partners: [Id; 2], wedding: Wedding) -> Bool {
  (partners[0] == wedding.partners[0] and partners[1] == wedding.partners[1])
    or (partners[0] == wedding.partners[1] and partners[1] == wedding.partners[0])
}

// Whether this is the latest day, up to today, on which that couple's request was sent.
spec fn is_last_sent(
  latest: Date?,
  register: Register,
  finding: Finding,
  wedding: Wedding,
  today: Date,
) -> Bool {
  (every sent in register.sent {
    if is_couple(sent.partners, wedding)
        and sent.obstacle.is_one_of(finding.names)
        and sent.date <= today {
      latest is some(day) and sent.date <= day
    }
  })
    and if latest is some(day) {
      day <= today and any sent in register.sent {
        is_couple(sent.partners, wedding)
          and sent.obstacle.is_one_of(finding.names)
          and sent.date == day
      }
    }
}

fn last_sent(register: Register, finding: Finding, wedding: Wedding, today: Date) -> Date? {
  claim is_last_sent(result, register, finding, wedding, today)

  register.sent
    .filter(
      sent => wedding.is_of(sent.partners)
        and finding.names.has(sent.obstacle)
        and sent.date <= today
    )
    .map(sent => sent.date)
    .max()
}

// The request is still open, so such a permission won't do, and no other answer is coming.
fn was_answered(register: Register, finding: Finding, wedding: Wedding, sent: Date) -> Bool {
  register.permissions.any(permission => {
    permission.is_for(wedding)
      and finding.names.has(permission.obstacle)
      and permission.granted >= sent
  })
}

pub spec fn Task.days(self, timing: Timing) -> Int {
  days = timing.days_to_answer
  if @finding.obstacle.remedy == :paper { days.paper } else { days.permission }
}

// Whether the last sending isn't overdue, wasn't too early and hasn't been answered.
spec fn Task.is_awaited(
  self,
  rules: PaperRules,
  register: Register,
  timing: Timing,
  wedding: Wedding,
) -> Bool {
  @last_sent is some(sent)
    and sent.day_number() + @days(timing) >= timing.today.day_number()
    and not is_too_early(sent, rules, @finding.obstacle, wedding.day)
    and every permission in register.permissions {
      if is_couple(permission.partners, wedding) and permission.obstacle.is_one_of(@finding.names) {
        permission.granted < sent
      }
    }
}

// Whether sending it on this day would bring an answer by the visit, that still counts then.
spec fn Task.can_go_on(self, day: Date, rules: PaperRules, timing: Timing, visit: Date) -> Bool {
  @finding.obstacle.remedy != :nothing
    and timing.today <= day
    and day.day_number() + @days(timing) <= visit.day_number()
    and not is_too_early(day, rules, @finding.obstacle, visit)
}

// Whether the task has the first step that fits it.
pub spec fn Task.is_right(
  self,
  rules: PaperRules,
  register: Register,
  timing: Timing,
  wedding: Wedding,
) -> Bool {
  opaque

  is_last_sent(@last_sent, register, @finding, wedding, timing.today)
    and if @finding.obstacle.cause is :paper(review)
        and any attempt in review.attempts { attempt.missing_certificates.size == 0 } {
          @step == :hear_witnesses
        } else if @is_awaited(rules, register, timing, wedding) {
          @step is :wait(sent, days) and @last_sent == sent and days == @days(timing)
        } else if @step is :send(first, last) {
          first <= last and every day: Date {
            @can_go_on(day, rules, timing, wedding.day) == (first <= day <= last)
          }
        } else {
          @step == :send_now and every day: Date { not @can_go_on(day, rules, timing, wedding.day) }
        }
}

// Gives an open finding the first step that fits it.
pub fn Task.new(
  rules: PaperRules,
  register: Register,
  timing: Timing,
  wedding: Wedding,
  finding: Finding,
) -> Task {
  claim identical(result.finding, finding) and result.is_right(rules, register, timing, wedding)

  obstacle = finding.obstacle
  days = days_for(obstacle.remedy, timing.days_to_answer)
  opening = opening_day(rules, obstacle, wedding.day)
  first = max(timing.today, opening else timing.today)
  latest = last_sent(register, finding, wedding, timing.today)
  step: Step = if lacks_only_witnesses(obstacle) {
    :hear_witnesses
  } else if latest is some(sent)
      and not is_due_before(sent, days, timing.today)
      and sent >= (opening else sent)
      and not was_answered(register, finding, wedding, sent) {
    :wait(sent, days)
  } else if obstacle.remedy != :nothing
      and wedding.day.plus_days(-days) is some(last)
      and first <= last {
    :send(first, last)
  } else {
    :send_now
  }

  Task { finding, step, last_sent: latest }
}

// Whether the request can be expected to be met by the visit that its step was chosen for.
pub fn Task.is_in_time(self, visit: Date) -> Bool {
  claim result
    == not (@finding.obstacle.remedy == :nothing
      or @step == :send_now
      or (@step is :wait(sent, days) and sent.day_number() + days > visit.day_number()))

  @finding.obstacle.remedy != :nothing and match @step {
    :hear_witnesses | :send(_, _) => true
    :wait(sent, days) => sent.day_number() + days <= visit.day_number()
    :send_now => false
  }
}

pub fn Task.goes_out(self, today: Date) -> Bool {
  match @step {
    :send(first, _) => first == today
    :send_now => true
    :hear_witnesses | :wait(_, _) => false
  }
}
