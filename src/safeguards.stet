// The harms that an assessment must never do, stated without the steps by which it's made. The
// gravest, calling a couple ready too soon, has readiness.stet to itself.
import ./assessment { Assessment }
import ./endings
import ./marriages { Earlier }
import ./papers { Paper }
import ./readiness
import ./register { Couple, Register, is_engaged }
import ./rules { Rules }

part proofs/safeguards

// Nobody is sent to look for a paper that can't be had, or referred for one that can.
spec fn asks_for_what_can_be_had(assessed: Assessment, rules: Rules, register: Register) -> Bool {
  every finding in assessed.findings {
    (finding.obstacle.remedy == :paper)
      == (finding.names.full is :paper(paper)
        and register.archive.could_show(paper, rules.papers, assessed.couple.wedding.day))
  }
}

// Whether this paper is for an ending that was entered, and that no death has replaced.
spec fn is_for_entered_ending(
  paper: Paper,
  rules: Rules,
  register: Register,
  couple: Couple,
) -> Bool {
  any marriage: Earlier {
    marriage.is_of_couple(register.marriages, couple.first, couple.second)
      and endings.is_paper_for(paper, rules, register, marriage)
      and not endings.is_death_shown(rules, register, couple, marriage)
      and (marriage.ending == :death or not endings.is_death_entered(rules, register, marriage))
  }
}

// An earlier marriage, or the paper for its ending, is an obstacle only while the spouse may be
// alive. Once their death is entered, that partner is asked for just its paper.
spec fn waits_on_no_dead_spouse(assessed: Assessment, rules: Rules, register: Register) -> Bool {
  every finding in assessed.findings {
    match finding.obstacle.cause {
      :earlier_marriage(marriage) => not endings.is_death_shown(
        rules, register, assessed.couple, marriage,
      ) and not endings.is_death_entered(rules, register, marriage)
      :paper(review) => (rules.required_papers.has(review.paper.kind)
          and assessed.couple.wedding.partners.has(review.paper.about))
        or is_for_entered_ending(review.paper, rules, register, assessed.couple)
      :tie(_) | :unknown_parents(_, _) => true
    }
  }
}

// Nobody is freed by the death of someone who is about to marry.
spec fn takes_no_partner_for_dead(assessed: Assessment, register: Register) -> Bool {
  every marriage in assessed.facts.earlier_marriages {
    if marriage.ending == :death { not is_engaged(register.couples, marriage.spouse) }
  }
}

// Nobody counts as a witness for their own wedding, their own record or their own marriage.
spec fn has_impartial_witnesses(assessed: Assessment, register: Register) -> Bool {
  every review in assessed.facts.reviews {
    every attempt in review.attempts {
      every witness in attempt.witnesses {
        not register.people.is_id_of(witness, assessed.couple.first)
          and not register.people.is_id_of(witness, assessed.couple.second)
          and witness != review.paper.about
          and every marriage in register.marriages {
            if marriage.id == review.paper.about {
              not register.people.is_id_of(witness, marriage.first)
                and not register.people.is_id_of(witness, marriage.second)
            }
          }
      }
    }
  }
}

pub spec fn are_kept(assessed: Assessment, rules: Rules, register: Register) -> Bool {
  opaque

  (if assessed.status == :ready {
    readiness.nothing_stands_in_the_way(rules, register, assessed.couple)
  })
    and asks_for_what_can_be_had(assessed, rules, register)
    and waits_on_no_dead_spouse(assessed, rules, register)
    and takes_no_partner_for_dead(assessed, register)
    and has_impartial_witnesses(assessed, register)
}

pub proof fn right_means_kept(rules: Rules, register: Register, assessed: Assessment) {
  require assessed.is_right(rules, register), register.couples.has(assessed.couple)

  claim are_kept(assessed, rules, register)

  if assessed.status == :ready {
    readiness.ready_means_free_to_marry(rules, register, assessed)
  }

  papers_asked_for_can_be_had(rules, register, assessed)
  dead_spouses_hold_nobody_up(rules, register, assessed)
  witnesses_are_impartial(rules, register, assessed)
}
