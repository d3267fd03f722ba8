// Why an assessment that is right keeps each safeguard.
part of safeguards

proof fn papers_asked_for_can_be_had(rules: Rules, register: Register, assessed: Assessment) {
  require assessed.is_right(rules, register)

  claim asks_for_what_can_be_had(assessed, rules, register)

  prove every review in assessed.facts.reviews {
    review.can_be_met()
      == register.archive.could_show(review.paper, rules.papers, assessed.couple.wedding.day)
  }
}

proof fn unshown_ending_was_entered(
  rules: Rules,
  register: Register,
  couple: Couple,
  entered: Earlier,
  paper: Paper,
) {
  spec ended = endings.as_ended(rules, register, couple, entered)

  require entered.is_of_couple(register.marriages, couple.first, couple.second)
  require endings.is_paper_for(paper, rules, register, ended)
  require not endings.is_shown(rules, register, couple, ended)

  claim is_for_entered_ending(paper, rules, register, couple)

  // A death that replaced this ending was entered for another of the couple's earlier marriages.
  prove every wed in register.marriages {
    if wed.ending == :death and wed.spouse_of(entered.partner) == entered.spouse {
      Earlier { ..entered.ended_by_death(), id: wed.id }.is_of_couple(
        register.marriages, couple.first, couple.second,
      )
    }
  }
}

proof fn dead_spouses_hold_nobody_up(rules: Rules, register: Register, assessed: Assessment) {
  require assessed.is_right(rules, register)

  claim waits_on_no_dead_spouse(assessed, rules, register)

  couple = assessed.couple
  prove every review in assessed.facts.reviews {
    review.is_met() == register.archive.shows(review.paper, rules.papers, couple.wedding)
  } by {
    papers.met_just_when_shown(register.archive, review, rules.papers, couple.wedding)
  }

  prove every review in assessed.facts.reviews {
    every marriage in assessed.facts.earlier_marriages {
      if endings.is_paper_for(review.paper, rules, register, marriage) {
        review.is_met() == endings.is_shown(rules, register, couple, marriage)
      }
    }
  } by {
    endings.only_its_paper_shows_an_ending(rules, register, couple, marriage, review.paper)
  }

  prove every entered: Earlier, paper: Paper {
    ended = endings.as_ended(rules, register, couple, entered)
    if entered.is_of_couple(register.marriages, couple.first, couple.second)
        and endings.is_paper_for(paper, rules, register, ended)
        and not endings.is_shown(rules, register, couple, ended) {
      is_for_entered_ending(paper, rules, register, couple)
    }
  } by {
    unshown_ending_was_entered(rules, register, couple, entered, paper)
  }
}

proof fn witnesses_are_impartial(rules: Rules, register: Register, assessed: Assessment) {
  require assessed.is_right(rules, register), register.couples.has(assessed.couple)

  claim has_impartial_witnesses(assessed, register)

  couple = assessed.couple
  prove register.people.are_two(couple.wedding.partners, couple.first, couple.second)
  prove every review in assessed.facts.reviews {
    every attempt in review.attempts {
      every witness in attempt.witnesses {
        register.archive.attests(
          witness, review.paper, attempt.substitute.statements_valid_months, couple.wedding,
        )
      }
    }
  }

  prove every marriage in register.marriages {
    any entry in register.archive.marriages {
      entry.id == marriage.id
        and register.people.are_two(entry.spouses, marriage.first, marriage.second)
    }
  }
}
