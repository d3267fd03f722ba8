// Finds the first visit at which each couple could marry, and what has to be done by then. With
// Plan and Relationship, it's one of the library's entry points.
import time { Date }
import ./assessment { Assessment }
import ./death_papers
import ./promises
import ./register { Couple, Register, has_visit }
import ./rules { Rules }
import ./steps { Task, Timing }

// Where a couple would stand at one visit, which is the day of `assessed.couple.wedding`.
pub data Outlook { assessed: Assessment, tasks: List<Task> }

// Returns none if they can't be expected to be ready at that visit.
pub fn Outlook.date(self) -> Date? {
  claim (result is not none)
    == every task in @tasks { task.is_in_time(@assessed.couple.wedding.day) }
  claim if result is some(day) { day == @assessed.couple.wedding.day }

  visit = @assessed.couple.wedding.day
  if @tasks.all(task => task.is_in_time(visit)) { visit } else { none }
}

// Each couple is shown at their date, or at their village's last visit if they have none.
pub data Schedule { timing: Timing, couples: List<Outlook> }

// What a schedule needs and wasn't given: the register's `today`, or the rules' `days_to_answer`.
pub type Missing = today | days_to_answer | both

fn timing_of(rules: Rules, register: Register) -> Timing {
  match (register.today, rules.days_to_answer) {
    (some(today), some(days_to_answer)) => Timing { today, days_to_answer }
    (none, some(_)) => fail Missing.today
    (some(_), none) => fail Missing.days_to_answer
    (none, none) => fail Missing.both
  }
}

// Whether the couple is assessed rightly, and the tasks are just what's open, each with its step.
pub spec fn Outlook.is_right(self, rules: Rules, register: Register, timing: Timing) -> Bool {
  @assessed.is_right(rules, register)
    and identical(
      @tasks.map(task => task.finding),
      @assessed.findings.filter(finding => finding.cleared_by is none),
    )
    and every task in @tasks {
      task.is_right(rules.papers, register, timing, @assessed.couple.wedding)
    }
}

fn outlook_at(rules: Rules, register: Register, timing: Timing, couple: Couple) -> Outlook {
  claim result.assessed.couple == couple and result.is_right(rules, register, timing)

  assessed = assessment.assess(rules, register, couple)
  Outlook {
    tasks: assessed.findings
      .filter(finding => finding.is_open())
      .map(finding => Task(rules.papers, register, timing, couple.wedding, finding)),
    assessed,
  }
}

// Whether it's at the village's first visit that gives a date, or at its last if none does.
spec fn Outlook.is_at_best_visit(self, rules: Rules, register: Register, timing: Timing) -> Bool {
  couple = @assessed.couple
  has_visit(register.visits, couple.village, couple.wedding.day)
    and every visit in register.visits {
      if visit.village == couple.village and visit.date < couple.wedding.day {
        any other: Outlook {
          other.assessed.couple == couple.at(visit.date)
            and other.is_right(rules, register, timing)
            and other.date() is none
        }
      } else if visit.village == couple.village and visit.date > couple.wedding.day {
        @date() is not none
      }
    }
}

fn best_outlook(rules: Rules, register: Register, timing: Timing, couple: Couple) -> Outlook {
  claim result.assessed.couple.at(couple.wedding.day) == couple
  claim result.is_right(rules, register, timing)
    and result.is_at_best_visit(rules, register, timing)

  days = register.visits
    .filter(visit => visit.village == couple.village)
    .map(visit => visit.date)
    .sorted()
  for day in days[..days.size - 1] {
    outlook = outlook_at(rules, register, timing, couple.at(day))
    if outlook.date() is not none { return outlook }
  }

  outlook_at(rules, register, timing, couple.at(days[days.size - 1]))
}

pub fn Schedule.new(rules: Rules, register: Register) -> Schedule {
  claim succeeds
    == (register.today is not none
      and rules.days_to_answer is not none
      and death_papers.are_believable(rules, register))
  claim if succeeds {
    register.today == result.timing.today and rules.days_to_answer == result.timing.days_to_answer
  }

  // Each couple in the register is there once, and nobody else is.
  claim if succeeds {
    is_permutation(
      result.couples.map(outlook => outlook.assessed.couple.at(result.timing.today)),
      register.couples.map(couple => couple.at(result.timing.today)),
    )
  }

  claim if succeeds {
    every outlook in result.couples {
      outlook.is_right(rules, register, result.timing)
        and outlook.is_at_best_visit(rules, register, result.timing)
    }
  }

  // A couple whose schedule is followed can marry on the date that it gives.
  claim if succeeds {
    every outlook in result.couples {
      if outlook.date() is not none {
        promises.can_be_kept(outlook, rules, register, result.timing)
      }
    }
  } by {
    promises.dates_can_be_kept(rules, register, result.timing, outlook)
  }

  death_papers.check(rules, register)
  timing = timing_of(rules, register)
  var couples = register.couples.map(couple => best_outlook(rules, register, timing, couple))
  prove couples.map(outlook => outlook.assessed.couple.at(timing.today))
    == register.couples.map(couple => couple.at(timing.today))
  couples.sort_by(outlook => {
    date = outlook.date()
    (date is none, date else timing.today, outlook.assessed.couple.village[..])
  })

  Schedule { timing, couples }
}
