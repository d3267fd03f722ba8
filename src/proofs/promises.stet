// Why a task that's in time, and is done, settles its finding.
part of promises

proof fn prompt_answer_counts(
  rules: Rules,
  register: Register,
  timing: Timing,
  wedding: Wedding,
  task: Task,
  answered: Date,
) {
  require task.is_right(rules.papers, register, timing, wedding), task.is_in_time(wedding.day)
  require task.step != :hear_witnesses, is_prompt(answered, task, timing)

  claim answered <= wedding.day
  claim every kind in steps.certificates_wanted(task.finding.obstacle) {
    if rules.papers.get(kind) is some(rule) {
      papers.is_in_date(answered, rule.valid_months, wedding.day)
    }
  }
}

proof fn lacking_kinds_have_rules(
  rules: Rules,
  register: Register,
  wedding: Wedding,
  review: papers.Review,
) {
  require register.archive.supports(review, rules.papers, wedding)

  claim every attempt in review.attempts {
    every kind in attempt.missing_certificates { rules.papers.has(kind) }
  }
}

proof fn substitute_is_completed(
  rules: Rules,
  register: Register,
  later: Register,
  wedding: Wedding,
  review: papers.Review,
  attempt: Attempt,
) {
  require readiness.has_grown(register, later),
    register.archive.supports(review, rules.papers, wedding)
  require review.attempts.has(attempt)
  require are_witnesses_heard(
    later, review.attempts, attempt.missing_certificates, review.paper, wedding,
  )
  require every kind in attempt.missing_certificates {
    later.archive.certifies(rules.papers, kind, review.paper.about, wedding.day)
  }

  claim later.archive.shows(review.paper, rules.papers, wedding)

  prove every kind in attempt.substitute.certificates {
    later.archive.certifies(rules.papers, kind, review.paper.about, wedding.day)
  }
}

proof fn done_means_settled(
  rules: Rules,
  register: Register,
  later: Register,
  timing: Timing,
  wedding: Wedding,
  task: Task,
) {
  require readiness.has_grown(register, later),
    task.is_right(rules.papers, register, timing, wedding)
  require task.is_in_time(wedding.day), is_done(task, later, timing, wedding)
  require if task.finding.obstacle.cause is :paper(review) {
    task.finding.names.full == :paper(review.paper)
      and register.archive.supports(review, rules.papers, wedding)
      and (task.finding.obstacle.remedy == :paper) == review.can_be_met()
  }

  claim readiness.settles(later, task.finding, rules, wedding)

  if task.step != :hear_witnesses {
    prove every answered: Date {
      if is_prompt(answered, task, timing) {
        answered <= wedding.day and every kind in steps.certificates_wanted(task.finding.obstacle) {
          if rules.papers.get(kind) is some(rule) {
            papers.is_in_date(answered, rule.valid_months, wedding.day)
          }
        }
      }
    } by {
      prompt_answer_counts(rules, register, timing, wedding, task, answered)
    }
  }

  if task.finding.obstacle.remedy == :paper and task.finding.obstacle.cause is :paper(review) {
    wanted = if task.step == :hear_witnesses {
      List<Label>()
    } else {
      steps.certificates_wanted(task.finding.obstacle)
    }

    lacking_kinds_have_rules(rules, register, wedding, review)

    // Each certificate that was asked for has come, and is in date.
    prove every kind in wanted {
      later.archive.certifies(rules.papers, kind, review.paper.about, wedding.day)
    }

    prove every attempt in review.attempts {
      if attempt.missing_certificates == wanted {
        later.archive.shows(review.paper, rules.papers, wedding)
      }
    } by {
      substitute_is_completed(rules, register, later, wedding, review, attempt)
    }
  }
}
