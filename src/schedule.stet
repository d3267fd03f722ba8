// Finds the first visit at which each couple could marry, and what has to be done by then.
import time { Date }
import ./assessment { Assessment }
import ./register { Couple, Register }
import ./rules { Rules }
import ./steps { Task, Timing }

// Where a couple would stand at one visit, which is the day of `assessed.couple.wedding`.
pub data Outlook { assessed: Assessment, tasks: List<Task> }

// Returns none if they can't be expected to be ready at that visit.
pub fn Outlook.date(self) -> Date? {
  visit = @assessed.couple.wedding.day
  if @tasks.all(task => task.is_in_time(visit)) { visit } else { none }
}

// Each couple is shown at their date, or at their village's last visit if they have none.
pub data Schedule { today: Date, couples: List<Outlook> }

// What a schedule needs and wasn't given: the register's `today`, or the rules' `days_to_answer`.
pub type Missing = today | days_to_answer | both

fn timing_of(rules: Rules, register: Register) -> Timing {
  match (register.today, rules.days_to_answer) {
    (some(today), some(days_to_answer)) => Timing { today, days_to_answer }
    (none, some(_)) => fail Missing.today
    (some(_), none) => fail Missing.days_to_answer
    (none, none) => fail Missing.both
  }
}

fn outlook_at(rules: Rules, register: Register, timing: Timing, couple: Couple) -> Outlook {
  assessed = assessment.assess(rules, register, couple)
  Outlook {
    tasks: assessed.findings
      .filter(finding => finding.is_open())
      .map(finding => Task(rules.papers, register, timing, couple.wedding, finding)),
    assessed,
  }
}

fn best_outlook(rules: Rules, register: Register, timing: Timing, couple: Couple) -> Outlook {
  days = register.visits
    .filter(visit => visit.village == couple.village)
    .map(visit => visit.date)
    .sorted()
  for day in days[..days.size - 1] {
    outlook = outlook_at(rules, register, timing, couple.at(day))
    if outlook.date() is not none { return outlook }
  }

  outlook_at(rules, register, timing, couple.at(days[days.size - 1]))
}

pub fn Schedule.new(rules: Rules, register: Register) -> Schedule {
  timing = timing_of(rules, register)
  var couples = register.couples.map(couple => best_outlook(rules, register, timing, couple))
  couples.sort_by(outlook => {
    date = outlook.date()
    (date is none, date else timing.today, outlook.assessed.couple.village[..])
  })

  Schedule { today: timing.today, couples }
}
