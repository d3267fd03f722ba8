// The harm that a schedule must never do: promise a date on which the couple can't marry, though
// the priest did as it said and the diocese answered in its time.
import time { Date }
import ./entries { Label }
import ./papers { Attempt, Paper, Wedding }
import ./readiness
import ./register { Register }
import ./rules { Rules }
import ./schedule { Outlook }
import ./steps { Task, Timing }

part proofs/promises

// Whether an answer of this date came within its days of a sending that the step allows.
spec fn is_prompt(answered: Date, task: Task, timing: Timing) -> Bool {
  match task.step {
    :wait(sent, _) =>
      sent <= answered and answered.day_number() <= sent.day_number() + task.days(timing)
    :send(first, last) =>
      first <= answered and answered.day_number() <= last.day_number() + task.days(timing)
    :hear_witnesses | :send_now => true
  }
}

// Whether each substitute that lacked just these certificates has its witnesses.
spec fn are_witnesses_heard(
  later: Register,
  attempts: [Attempt],
  lacked: [Label],
  paper: Paper,
  wedding: Wedding,
) -> Bool {
  every attempt in attempts {
    if attempt.missing_certificates == lacked {
      any witnesses: Set<Text> {
        witnesses.size >= attempt.substitute.witnesses and every witness in witnesses {
          later.archive.attests(witness, paper, attempt.substitute.statements_valid_months, wedding)
        }
      }
    }
  }
}

// Whether `later` has what the task was to bring. Nothing here supposes that an answer came before
// the wedding, or that a certificate is still in date then.
spec fn is_done(task: Task, later: Register, timing: Timing, wedding: Wedding) -> Bool {
  obstacle = task.finding.obstacle
  if obstacle.remedy == :paper and obstacle.cause is :paper(review) {
    if task.step == :hear_witnesses {
      return are_witnesses_heard(later, review.attempts, [], review.paper, wedding)
    }

    wanted = steps.certificates_wanted(obstacle)
    are_witnesses_heard(later, review.attempts, wanted, review.paper, wedding)
      and every kind in wanted {
        any certificate in later.archive.certificates {
          certificate.kind == kind
            and certificate.about == review.paper.about
            and is_prompt(certificate.issued, task, timing)
        }
      }
  } else {
    any permission in later.permissions {
      permission.is_for(wedding)
        and permission.obstacle.is_one_of(task.finding.names)
        and is_prompt(permission.granted, task, timing)
        and if permission.expires is some(last_day) { wedding.day <= last_day }
    }
  }
}

// However the register grows, nothing stands in the couple's way on their date if each task is
// done.
pub spec fn can_be_kept(
  outlook: Outlook,
  rules: Rules,
  register: Register,
  timing: Timing,
) -> Bool {
  opaque

  couple = outlook.assessed.couple
  every later: Register {
    if readiness.has_grown(register, later)
        and every task in outlook.tasks { is_done(task, later, timing, couple.wedding) } {
      readiness.nothing_stands_in_the_way(rules, later, couple)
    }
  }
}

pub proof fn dates_can_be_kept(rules: Rules, register: Register, timing: Timing, outlook: Outlook) {
  require outlook.is_right(rules, register, timing), outlook.date() is not none

  claim can_be_kept(outlook, rules, register, timing)

  couple = outlook.assessed.couple
  prove every later: Register {
    if readiness.has_grown(register, later)
        and every task in outlook.tasks { is_done(task, later, timing, couple.wedding) } {
      readiness.nothing_stands_in_the_way(rules, later, couple)
    }
  } by {
    prove every task in outlook.tasks {
      readiness.settles(later, task.finding, rules, couple.wedding)
    } by {
      done_means_settled(rules, register, later, timing, couple.wedding, task)
    }

    readiness.settled_means_free_to_marry(rules, register, later, outlook.assessed)
  }
}
