// Settles how each of a couple's earlier marriages ended. That's as it was entered, unless the
// spouse's death takes the place of that ending.
//
// Each rule is stated by a spec function, and worked out by the `find` function that follows it.
import ./marriages { Earlier }
import ./papers { Paper }
import ./register { Couple, Register, is_engaged }
import ./rules { Rules }

pub spec fn is_accepted(rules: Rules, marriage: Earlier) -> Bool {
  any accepted in rules.accepted_endings { marriage.ending == accepted.ending }
}

// Whether the diocese accepts this paper as showing that a marriage has ended. A death's is about
// the spouse, so the partner's own papers can't be taken for it.
pub spec fn is_paper_for(
  paper: Paper,
  rules: Rules,
  register: Register,
  marriage: Earlier,
) -> Bool {
  (any accepted in rules.accepted_endings {
    marriage.ending == accepted.ending and paper.kind == accepted.paper
  })
    and if marriage.ending == :death {
      register.people.is_id_of(paper.about, marriage.spouse)
    } else {
      paper.about == marriage.id
    }
}

pub fn find_paper_for(rules: Rules, register: Register, marriage: Earlier) -> Paper? {
  claim (result is not none) == is_accepted(rules, marriage)
  claim every paper: Paper {
    (result == paper) == is_paper_for(paper, rules, register, marriage)
  }

  accepted = try rules.accepted_endings.first_where(accepted => accepted.ending == marriage.ending)
  about = if accepted.ending == :death { register.people.id(marriage.spouse) } else { marriage.id }

  Paper { kind: accepted.paper, about }
}

// Whether the marriage ended in an accepted way, and the paper for that is on file or has a whole
// substitute. A waiver shows nothing.
pub spec fn is_shown(rules: Rules, register: Register, couple: Couple, marriage: Earlier) -> Bool {
  any paper: Paper {
    is_paper_for(paper, rules, register, marriage)
      and register.archive.shows(paper, rules.papers, couple.wedding)
  }
}

fn find_if_shown(rules: Rules, register: Register, couple: Couple, marriage: Earlier) -> Bool {
  claim result == is_shown(rules, register, couple, marriage)

  paper = find_paper_for(rules, register, marriage) else return false
  review = register.archive.review(rules.papers, paper, couple.wedding)
  proof papers.met_just_when_shown(register.archive, review, rules.papers, couple.wedding)
  review.is_met()
}

// Whether the spouse's death is shown. Someone who is about to marry is alive, whatever paper is on
// file.
pub spec fn is_death_shown(
  rules: Rules,
  register: Register,
  couple: Couple,
  marriage: Earlier,
) -> Bool {
  not is_engaged(register.couples, marriage.spouse)
    and is_shown(rules, register, couple, marriage.ended_by_death())
}

fn find_if_death_shown(
  rules: Rules,
  register: Register,
  couple: Couple,
  marriage: Earlier,
) -> Bool {
  claim result == is_death_shown(rules, register, couple, marriage)

  spouse = marriage.spouse
  find_if_shown(rules, register, couple, marriage.ended_by_death())
    and not register.couples.any(other => other.first == spouse or other.second == spouse)
}

// Whether the rules accept death, and a marriage of the same two people is entered as ended by it.
pub spec fn is_death_entered(rules: Rules, register: Register, marriage: Earlier) -> Bool {
  is_accepted(rules, marriage.ended_by_death()) and any wed in register.marriages {
    wed.ending == :death
      and ((wed.first == marriage.partner and wed.second == marriage.spouse)
        or (wed.first == marriage.spouse and wed.second == marriage.partner))
  }
}

fn find_if_death_entered(rules: Rules, register: Register, marriage: Earlier) -> Bool {
  claim result == is_death_entered(rules, register, marriage)

  rules.accepted_endings.any(accepted => accepted.ending == :death)
    and register.marriages.any(wed => {
      wed.ending == :death and wed.spouse_of(marriage.partner) == marriage.spouse
    })
}

// A spouse's death, once it's shown or entered, ends a marriage whose own ending isn't shown.
pub spec fn as_ended(
  rules: Rules,
  register: Register,
  couple: Couple,
  marriage: Earlier,
) -> Earlier {
  if (is_death_shown(rules, register, couple, marriage)
        or is_death_entered(rules, register, marriage))
      and not is_shown(rules, register, couple, marriage) {
    marriage.ended_by_death()
  } else {
    marriage
  }
}

fn find_as_ended(rules: Rules, register: Register, couple: Couple, marriage: Earlier) -> Earlier {
  claim result == as_ended(rules, register, couple, marriage)

  if find_if_shown(rules, register, couple, marriage) { return marriage }
  has_died = find_if_death_shown(rules, register, couple, marriage)
    or find_if_death_entered(rules, register, marriage)
  if has_died { marriage.ended_by_death() } else { marriage }
}

// Whether these are all of a couple's marriages to third persons and no others, each as it ended.
pub spec fn are_all_as_ended(
  listed: [Earlier],
  rules: Rules,
  register: Register,
  couple: Couple,
) -> Bool {
  (every entered: Earlier {
    if entered.is_of_couple(register.marriages, couple.first, couple.second) {
      listed.has(as_ended(rules, register, couple, entered))
    }
  })
    and every marriage in listed {
      any entered: Earlier {
        entered.is_of_couple(register.marriages, couple.first, couple.second)
          and marriage == as_ended(rules, register, couple, entered)
      }
    }
}

pub fn find_all_as_ended(rules: Rules, register: Register, couple: Couple) -> List<Earlier> {
  claim are_all_as_ended(result, rules, register, couple)
  claim if couple.first != couple.second { result.all_distinct(marriage => marriage.id) }

  marriages.of_couple(register.marriages, couple.first, couple.second)
    .map(marriage => find_as_ended(rules, register, couple, marriage))
}

// The rules name one paper for each ending, so no other can show it.
pub proof fn only_its_paper_shows_an_ending(
  rules: Rules,
  register: Register,
  couple: Couple,
  marriage: Earlier,
  paper: Paper,
) {
  require is_paper_for(paper, rules, register, marriage)

  claim is_shown(rules, register, couple, marriage)
    == register.archive.shows(paper, rules.papers, couple.wedding)
}
