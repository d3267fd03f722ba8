// Sets the facts about a couple against the diocese's rules, to find what stands in their way.
import ./endings
import ./entries { Id }
import ./family { Person, Unknown }
import ./kinship { Ancestry, Kinship, Tie, TieKey }
import ./marriages { Earlier }
import ./papers { Paper, Review }
import ./register { Couple, Register }
import ./rules { Rules, Ruling }

pub data Facts {
  kinship: Kinship,
  // A spouse's death may have replaced the ending that was entered. An in-law tie doesn't depend on
  // the ending, so its marriage is always as entered.
  earlier_marriages: List<Earlier>,
  // There's one for each paper that the couple needs.
  reviews: List<Review>,
}

pub type Cause =
  | tie(Tie)
  | unknown_parents(Person, Unknown)
  | earlier_marriage(Earlier)
  | paper(Review)

// What tells an obstacle from the couple's other obstacles.
pub spec type CauseKey =
  | tie(TieKey)
  | unknown_parents(Person, Unknown)
  | earlier_marriage(Id)
  | paper(Paper)

pub spec fn Cause.key(self) -> CauseKey {
  match self {
    :tie(tie) => :tie(tie.key())
    :unknown_parents(person, unknown) => :unknown_parents(person, unknown)
    :earlier_marriage(marriage) => :earlier_marriage(marriage.id)
    :paper(review) => :paper(review.paper)
  }
}

// What it takes to clear an obstacle. Where the rules offer `nothing`, the case can only be
// referred.
pub type Remedy = paper | permission | nothing

pub data Obstacle { cause: Cause, remedy: Remedy }

pub spec fn are_different(found: [Obstacle]) -> Bool {
  found.all_distinct(obstacle => obstacle.cause.key())
}

pub spec fn Facts.has_no_repeats(self) -> Bool {
  kinship.are_different(@kinship.ties)
    and @earlier_marriages.all_distinct(marriage => marriage.id)
    and @reviews.all_distinct(review => review.paper)
}

// Whether these are just the papers that a couple needs, once each: each partner's required papers,
// and one for each earlier marriage that ended in an accepted way.
spec fn are_needed(
  needed: [Paper],
  rules: Rules,
  register: Register,
  couple: Couple,
  earlier: [Earlier],
) -> Bool {
  needed.all_distinct(paper => paper)
    and (every partner in couple.wedding.partners {
      every kind in rules.required_papers {
        any paper in needed { paper.kind == kind and paper.about == partner }
      }
    })
    and (every marriage in earlier {
      if endings.is_accepted(rules, marriage) {
        any paper in needed { endings.is_paper_for(paper, rules, register, marriage) }
      }
    })
    and every paper in needed {
      (rules.required_papers.has(paper.kind) and couple.wedding.partners.has(paper.about))
        or any marriage in earlier { endings.is_paper_for(paper, rules, register, marriage) }
    }
}

fn needed_papers(
  rules: Rules,
  register: Register,
  couple: Couple,
  earlier: [Earlier],
) -> List<Paper> {
  claim are_needed(result, rules, register, couple, earlier)

  var needed = List<Paper>()
  for partner in couple.wedding.partners {
    for kind in rules.required_papers { needed.push_unique(Paper { kind, about: partner }) }
  }

  for marriage in earlier {
    if endings.find_paper_for(rules, register, marriage) is some(paper) {
      needed.push_unique(paper)
    }
  }

  needed
}

pub spec fn are_complete(facts: Facts, rules: Rules, register: Register, couple: Couple) -> Bool {
  tree = register.people.family
  (first, second) = (min(couple.first, couple.second), max(couple.first, couple.second))
  kinship.misses_no_ancestor(facts.kinship.ties, tree, couple.first, couple.second)
    and kinship.are_ties_of(facts.kinship.ties, tree, register.marriages, first, second)
    and facts.kinship.shows_all_gaps(tree, register.marriages, first, second)
    and endings.are_all_as_ended(facts.earlier_marriages, rules, register, couple)
    and (every review in facts.reviews {
      register.archive.supports(review, rules.papers, couple.wedding)
    })
    and are_needed(
      facts.reviews.map(review => review.paper),
      rules,
      register,
      couple,
      facts.earlier_marriages,
    )
}

pub fn facts_about(rules: Rules, register: Register, couple: Couple) -> Facts {
  claim are_complete(result, rules, register, couple)
  claim if couple.first != couple.second { result.has_no_repeats() }

  earlier = endings.find_all_as_ended(rules, register, couple)
  Facts {
    kinship: register.kinship(couple.first, couple.second),
    reviews: needed_papers(rules, register, couple, earlier)
      .map(paper => { register.archive.review(rules.papers, paper, couple.wedding) }),
    earlier_marriages: earlier,
  }
}

// The obstacles leave out no tie that the rules restrict, and offer no remedy for a forbidden one.
pub spec fn covers_ties(found: [Obstacle], rules: Rules, ties: [Tie]) -> Bool {
  every tie in ties {
    if rules.says(:forbidden, tie.kind, tie.distance) {
      any obstacle in found { obstacle.cause == :tie(tie) and obstacle.remedy == :nothing }
    } else if rules.says(:permission, tie.kind, tie.distance) {
      any obstacle in found {
        obstacle.cause == :tie(tie) and obstacle.remedy == :permission
      }
    }
  }
}

// They leave out no marriage that hasn't ended in an accepted way, and offer no remedy for one.
pub spec fn covers_marriages(found: [Obstacle], rules: Rules, earlier: [Earlier]) -> Bool {
  every marriage in earlier {
    endings.is_accepted(rules, marriage) or any obstacle in found {
      obstacle.cause == :earlier_marriage(marriage) and obstacle.remedy == :nothing
    }
  }
}

// They leave out no gap within the generations that have to be known.
pub spec fn covers_gaps(found: [Obstacle], rules: Rules, partners: [Ancestry]) -> Bool {
  every ancestry in partners {
    every gap in ancestry.gaps {
      if gap.generations < rules.ancestry.generations and rules.ancestry.if_unknown != :allowed {
        any obstacle in found {
          obstacle.cause == :unknown_parents(gap.person, gap.unknown) and obstacle.remedy != :paper
        }
      }
    }
  }
}

// They leave out no paper that has neither a certificate nor a complete substitute.
pub spec fn covers_papers(found: [Obstacle], reviews: [Review]) -> Bool {
  every review in reviews {
    review.is_met() or any obstacle in found {
      obstacle.cause is :paper(unmet) and unmet.paper == review.paper
    }
  }
}

pub spec fn covers(found: [Obstacle], rules: Rules, facts: Facts) -> Bool {
  covers_ties(found, rules, facts.kinship.ties)
    and covers_marriages(found, rules, facts.earlier_marriages)
    and covers_gaps(found, rules, facts.kinship.partners)
    and covers_papers(found, facts.reviews)
}

// Whether the rules do object to this in the facts, and offer just this remedy for it.
pub spec fn Obstacle.is_warranted(self, rules: Rules, facts: Facts) -> Bool {
  match @cause {
    :tie(tie) => facts.kinship.ties.has(tie) and is_tie_remedy(@remedy, rules, tie)
    :unknown_parents(person, unknown) => is_gap_within(
      person, unknown, rules.ancestry.generations, facts.kinship.partners,
    ) and is_gap_remedy(@remedy, rules)
    :earlier_marriage(marriage) => facts.earlier_marriages.has(marriage)
      and not endings.is_accepted(rules, marriage)
      and @remedy == :nothing
    :paper(review) => (any listed in facts.reviews { identical(listed, review) })
      and not review.is_met()
      and @remedy == (if review.can_be_met() { :paper } else { :permission })
  }
}

spec fn is_tie_remedy(remedy: Remedy, rules: Rules, tie: Tie) -> Bool {
  if rules.says(:forbidden, tie.kind, tie.distance) { return remedy == :nothing }
  rules.says(:permission, tie.kind, tie.distance) and remedy == :permission
}

spec fn is_gap_remedy(remedy: Remedy, rules: Rules) -> Bool {
  if rules.ancestry.if_unknown == :forbidden { return remedy == :nothing }
  rules.ancestry.if_unknown == :permission and remedy == :permission
}

spec fn is_gap_within(
  person: Person,
  unknown: Unknown,
  generations: Size,
  partners: [Ancestry],
) -> Bool {
  any ancestry in partners {
    any gap in ancestry.gaps {
      gap.person == person and gap.unknown == unknown and gap.generations < generations
    }
  }
}

table remedy_for(ruling: Ruling) -> Remedy? {
  :allowed    => none
  :permission => :permission
  :forbidden  => :nothing
}

fn from_ties(rules: Rules, ties: [Tie]) -> List<Obstacle> {
  claim covers_ties(result, rules, ties)
  claim every obstacle in result {
    obstacle.cause is :tie(tie) and ties.has(tie) and is_tie_remedy(obstacle.remedy, rules, tie)
  }

  claim if kinship.are_different(ties) { are_different(result) }

  ties.filter_map(tie => {
    Obstacle { cause: :tie(tie), remedy: try remedy_for(rules.ruling_on(tie.kind, tie.distance)) }
  })
}

// This is a Set because partners who are kin can share a gap.
fn gaps_within(generations: Size, partners: [Ancestry]) -> Set<(Person, Unknown)> {
  claim every ancestry in partners {
    every gap in ancestry.gaps {
      if gap.generations < generations { result.has((gap.person, gap.unknown)) }
    }
  }

  claim every gap in result { is_gap_within(gap.0, gap.1, generations, partners) }

  var gaps = Set<(Person, Unknown)>()
  for ancestry in partners {
    for gap in ancestry.gaps {
      if gap.generations < generations { gaps.add((gap.person, gap.unknown)) }
    }
  }

  gaps
}

fn from_ancestry(rules: Rules, partners: [Ancestry]) -> List<Obstacle> {
  claim covers_gaps(result, rules, partners)
  claim every obstacle in result {
    obstacle.cause is :unknown_parents(person, unknown)
      and is_gap_within(person, unknown, rules.ancestry.generations, partners)
      and is_gap_remedy(obstacle.remedy, rules)
  }

  claim are_different(result)

  remedy = remedy_for(rules.ancestry.if_unknown) else return []
  gaps_within(rules.ancestry.generations, partners).keys().map(((person, unknown)) => {
    Obstacle { cause: :unknown_parents(person, unknown), remedy }
  })
}

fn from_marriages(rules: Rules, earlier: [Earlier]) -> List<Obstacle> {
  claim covers_marriages(result, rules, earlier)
  claim if earlier.all_distinct(marriage => marriage.id) { are_different(result) }

  earlier
    .filter(
      marriage => not rules.accepted_endings.any(accepted => accepted.ending == marriage.ending)
    )
    .map(marriage => Obstacle { cause: :earlier_marriage(marriage), remedy: :nothing })
}

// Where no paper can help, the diocese has to waive the record.
fn from_papers(reviews: [Review]) -> List<Obstacle> {
  claim covers_papers(result, reviews)
  claim if reviews.all_distinct(review => review.paper) { are_different(result) }

  reviews.filter(review => not review.is_met()).map(review => Obstacle {
    cause: :paper(review),
    remedy: if review.can_be_met() { :paper } else { :permission },
  })
}

pub fn find(rules: Rules, facts: Facts) -> List<Obstacle> {
  claim covers(result, rules, facts)
  claim every obstacle in result { obstacle.is_warranted(rules, facts) }
  claim if facts.has_no_repeats() { are_different(result) }

  from_ties(rules, facts.kinship.ties)
    + from_marriages(rules, facts.earlier_marriages)
    + from_ancestry(rules, facts.kinship.partners)
    + from_papers(facts.reviews)
}
