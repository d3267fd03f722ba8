// Decides whether a couple is ready, needs papers or needs referral.
import ./endings
import ./facts { Facts }
import ./findings { Finding, unused_permissions }
import ./marriages { Earlier }
import ./names { EnteredName }
import ./naming
import ./obstacles
import ./papers { Paper }
import ./permissions { Permission }
import ./register { Couple, Register }
import ./rules { Rules }

pub type Status = ready | needs_papers | needs_referral

pub data Assessment {
  couple: Couple,
  status: Status,
  facts: Facts,
  findings: List<Finding>,
  // The couple's permissions that clear nothing, which may have been entered wrongly.
  unused_permissions: List<Permission>,
}

fn status_of(findings: [Finding]) -> Status {
  if findings.any(finding => finding.is_open() and finding.obstacle.remedy != :paper) {
    :needs_referral
  } else if findings.any(finding => finding.is_open()) {
    :needs_papers
  } else {
    :ready
  }
}

pub spec fn Assessment.is_right(self, rules: Rules, register: Register) -> Bool {
  opaque

  // The facts have the couple's ties, their ancestry, their earlier marriages and their papers.
  @facts.are_complete(rules, register, @couple)
    // The findings are all that the rules object to in the facts, and nothing else.
    and obstacles.covers(@findings.map(finding => finding.obstacle), rules, @facts)
    and (every finding in @findings {
      finding.obstacle.is_warranted(rules, @facts)
        and naming.are_names_of(
          finding.names, finding.obstacle.cause, register.people, @facts.kinship.ties,
          rules.counting,
        )
        and finding.is_cleared_rightly(register, @couple)
    })
    // A couple is ready just when all is cleared, and is referred just when papers alone won't do.
    and (@status == :ready) == (every finding in @findings { finding.cleared_by is not none })
    and (@status == :needs_referral) == any finding in @findings {
      finding.cleared_by is none and finding.obstacle.remedy != :paper
    }
}

// No two obstacles share a name, in either form, so no permission can clear two.
pub spec fn Assessment.has_distinct_names(self) -> Bool {
  @findings.all_distinct(finding => finding.names.full) and every entered: EnteredName {
    every one in @findings {
      every other in @findings {
        if entered.is_one_of(one.names) and entered.is_one_of(other.names) {
          one.names.full == other.names.full
        }
      }
    }
  }
}

// A paper is the remedy just where the obstacle is a record that gathering more papers could show.
pub spec fn Assessment.asks_for_what_can_be_had(self, rules: Rules, register: Register) -> Bool {
  every finding in @findings {
    (finding.obstacle.remedy == :paper)
      == (finding.names.full is :paper(paper)
        and register.archive.could_show(paper, rules.papers, @couple.wedding.day))
  }
}

pub proof fn papers_asked_for_can_be_had(rules: Rules, register: Register, assessed: Assessment) {
  require assessed.is_right(rules, register)

  claim assessed.asks_for_what_can_be_had(rules, register)

  prove every review in assessed.facts.reviews {
    review.can_be_met()
      == register.archive.could_show(review.paper, rules.papers, assessed.couple.wedding.day)
  }
}

// Whether this paper is for an ending that was entered, and that no death has replaced.
spec fn is_for_entered_ending(
  paper: Paper,
  rules: Rules,
  register: Register,
  couple: Couple,
) -> Bool {
  any marriage: Earlier {
    marriage.is_of_couple(register.marriages, couple.first, couple.second)
      and endings.is_paper_for(paper, rules, register, marriage)
      and not endings.is_death_shown(rules, register, couple, marriage)
      and (marriage.ending == :death or not endings.is_death_entered(rules, register, marriage))
  }
}

// An earlier marriage, or the paper for its ending, is an obstacle only while the spouse may be
// alive. Once their death is entered, that partner is asked for just its paper.
pub spec fn Assessment.waits_on_no_dead_spouse(self, rules: Rules, register: Register) -> Bool {
  every finding in @findings {
    match finding.obstacle.cause {
      :earlier_marriage(marriage) => not endings.is_death_shown(rules, register, @couple, marriage)
        and not endings.is_death_entered(rules, register, marriage)
      :paper(review) => (rules.required_papers.has(review.paper.kind)
          and @couple.wedding.partners.has(review.paper.about))
        or is_for_entered_ending(review.paper, rules, register, @couple)
      :tie(_) | :unknown_parents(_, _) => true
    }
  }
}

proof fn unshown_ending_was_entered(
  rules: Rules,
  register: Register,
  couple: Couple,
  entered: Earlier,
  paper: Paper,
) {
  spec ended = endings.as_ended(rules, register, couple, entered)

  require entered.is_of_couple(register.marriages, couple.first, couple.second)
  require endings.is_paper_for(paper, rules, register, ended)
  require not endings.is_shown(rules, register, couple, ended)

  claim is_for_entered_ending(paper, rules, register, couple)

  // A death that replaced this ending was entered for another of the couple's earlier marriages.
  prove every wed in register.marriages {
    if wed.ending == :death and wed.spouse_of(entered.partner) == entered.spouse {
      Earlier { ..entered.ended_by_death(), id: wed.id }.is_of_couple(
        register.marriages, couple.first, couple.second,
      )
    }
  }
}

pub proof fn dead_spouses_hold_nobody_up(rules: Rules, register: Register, assessed: Assessment) {
  require assessed.is_right(rules, register)

  claim assessed.waits_on_no_dead_spouse(rules, register)

  couple = assessed.couple
  prove every review in assessed.facts.reviews {
    review.is_met() == register.archive.shows(review.paper, rules.papers, couple.wedding)
  } by {
    papers.met_just_when_shown(register.archive, review, rules.papers, couple.wedding)
  }

  prove every review in assessed.facts.reviews {
    every marriage in assessed.facts.earlier_marriages {
      if endings.is_paper_for(review.paper, rules, register, marriage) {
        review.is_met() == endings.is_shown(rules, register, couple, marriage)
      }
    }
  } by {
    endings.only_its_paper_shows_an_ending(rules, register, couple, marriage, review.paper)
  }

  prove every entered: Earlier, paper: Paper {
    ended = endings.as_ended(rules, register, couple, entered)
    if entered.is_of_couple(register.marriages, couple.first, couple.second)
        and endings.is_paper_for(paper, rules, register, ended)
        and not endings.is_shown(rules, register, couple, ended) {
      is_for_entered_ending(paper, rules, register, couple)
    }
  } by {
    unshown_ending_was_entered(rules, register, couple, entered, paper)
  }
}

// Nobody counts as a witness for their own wedding, their own record or their own marriage.
pub spec fn Assessment.has_impartial_witnesses(self, register: Register) -> Bool {
  every review in @facts.reviews {
    every attempt in review.attempts {
      every witness in attempt.witnesses {
        not register.people.is_id_of(witness, @couple.first)
          and not register.people.is_id_of(witness, @couple.second)
          and witness != review.paper.about
          and every marriage in register.marriages {
            if marriage.id == review.paper.about {
              not register.people.is_id_of(witness, marriage.first)
                and not register.people.is_id_of(witness, marriage.second)
            }
          }
      }
    }
  }
}

pub proof fn witnesses_are_impartial(rules: Rules, register: Register, assessed: Assessment) {
  require assessed.is_right(rules, register), register.couples.has(assessed.couple)

  claim assessed.has_impartial_witnesses(register)

  couple = assessed.couple
  prove register.people.are_two(couple.wedding.partners, couple.first, couple.second)
  prove every review in assessed.facts.reviews {
    every attempt in review.attempts {
      every witness in attempt.witnesses {
        register.archive.attests(
          witness, review.paper, attempt.substitute.statements_valid_months, couple.wedding,
        )
      }
    }
  }

  prove every marriage in register.marriages {
    any entry in register.archive.marriages {
      entry.id == marriage.id
        and register.people.are_two(entry.spouses, marriage.first, marriage.second)
    }
  }
}

pub fn assess(rules: Rules, register: Register, couple: Couple) -> Assessment {
  claim result.couple == couple and result.is_right(rules, register)
  claim if couple.first != couple.second { result.has_distinct_names() }

  // Whatever permissions they hold, a couple with a forbidden tie is referred, and so is a partner
  // whose earlier marriage hasn't ended.
  claim every tie in result.facts.kinship.ties {
    if rules.says(:forbidden, tie.kind, tie.distance) { result.status == :needs_referral }
  }

  claim every marriage in result.facts.earlier_marriages {
    if marriage.ending is none { result.status == :needs_referral }
  }

  facts = Facts(rules, register, couple)
  findings = obstacles.find(rules, facts)
    .map(obstacle => Finding(rules, register, couple, facts.kinship.ties, obstacle))
  prove every one in findings {
    every other in findings {
      if one.names.full == other.names.full {
        one.obstacle.cause.key() == other.obstacle.cause.key()
      }
    }
  }

  unused = unused_permissions(register, couple, findings)
  Assessment { couple, status: status_of(findings), facts, findings, unused_permissions: unused }
}
