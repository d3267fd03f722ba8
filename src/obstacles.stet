// Sets the facts about a couple against the diocese's rules, to find what stands in their way.
import ./endings
import ./entries { Id }
import ./facts { Facts }
import ./family { Person, Unknown }
import ./kinship { Ancestry, Tie, TieKey }
import ./marriages { Earlier }
import ./papers { Paper, Review }
import ./rules { Rules, Ruling }

pub type Cause =
  | tie(Tie)
  | unknown_parents(Person, Unknown)
  | earlier_marriage(Earlier)
  | paper(Review)

// What tells an obstacle from the couple's other obstacles.
pub spec type CauseKey =
  | tie(TieKey)
  | unknown_parents(Person, Unknown)
  | earlier_marriage(Id)
  | paper(Paper)

pub spec fn Cause.key(self) -> CauseKey {
  match self {
    :tie(tie) => :tie(tie.key())
    :unknown_parents(person, unknown) => :unknown_parents(person, unknown)
    :earlier_marriage(marriage) => :earlier_marriage(marriage.id)
    :paper(review) => :paper(review.paper)
  }
}

// What it takes to clear an obstacle. Where the rules offer `nothing`, the case can only be
// referred.
pub type Remedy = paper | permission | nothing

pub data Obstacle { cause: Cause, remedy: Remedy }

pub spec fn are_different(found: [Obstacle]) -> Bool {
  found.all_distinct(obstacle => obstacle.cause.key())
}

// The obstacles leave out no tie that the rules restrict, and offer no remedy for a forbidden one.
pub spec fn covers_ties(found: [Obstacle], rules: Rules, ties: [Tie]) -> Bool {
  every tie in ties {
    if rules.says(:forbidden, tie.kind, tie.distance) {
      any obstacle in found { obstacle.cause == :tie(tie) and obstacle.remedy == :nothing }
    } else if rules.says(:permission, tie.kind, tie.distance) {
      any obstacle in found {
        obstacle.cause == :tie(tie) and obstacle.remedy == :permission
      }
    }
  }
}

// They leave out no marriage that hasn't ended in an accepted way, and offer no remedy for one.
pub spec fn covers_marriages(found: [Obstacle], rules: Rules, earlier: [Earlier]) -> Bool {
  every marriage in earlier {
    endings.is_accepted(rules, marriage) or any obstacle in found {
      obstacle.cause == :earlier_marriage(marriage) and obstacle.remedy == :nothing
    }
  }
}

// They leave out no gap within the generations that have to be known.
pub spec fn covers_gaps(found: [Obstacle], rules: Rules, partners: [Ancestry]) -> Bool {
  every ancestry in partners {
    every gap in ancestry.gaps {
      if gap.generations < rules.ancestry.generations and rules.ancestry.if_unknown != :allowed {
        any obstacle in found {
          obstacle.cause == :unknown_parents(gap.person, gap.unknown) and obstacle.remedy != :paper
        }
      }
    }
  }
}

// They leave out no paper that has neither a certificate nor a complete substitute.
pub spec fn covers_papers(found: [Obstacle], reviews: [Review]) -> Bool {
  every review in reviews {
    review.is_met() or any obstacle in found {
      obstacle.cause is :paper(unmet) and unmet.paper == review.paper
    }
  }
}

pub spec fn covers(found: [Obstacle], rules: Rules, facts: Facts) -> Bool {
  covers_ties(found, rules, facts.kinship.ties)
    and covers_marriages(found, rules, facts.earlier_marriages)
    and covers_gaps(found, rules, facts.kinship.partners)
    and covers_papers(found, facts.reviews)
}

// Whether the rules do object to this in the facts, and offer just this remedy for it.
pub spec fn Obstacle.is_warranted(self, rules: Rules, facts: Facts) -> Bool {
  match @cause {
    :tie(tie) => facts.kinship.ties.has(tie) and is_tie_remedy(@remedy, rules, tie)
    :unknown_parents(person, unknown) => is_gap_within(
      person, unknown, rules.ancestry.generations, facts.kinship.partners,
    ) and is_gap_remedy(@remedy, rules)
    :earlier_marriage(marriage) => facts.earlier_marriages.has(marriage)
      and not endings.is_accepted(rules, marriage)
      and @remedy == :nothing
    :paper(review) => (any listed in facts.reviews { identical(listed, review) })
      and not review.is_met()
      and @remedy == (if review.can_be_met() { :paper } else { :permission })
  }
}

spec fn is_tie_remedy(remedy: Remedy, rules: Rules, tie: Tie) -> Bool {
  if rules.says(:forbidden, tie.kind, tie.distance) { return remedy == :nothing }
  rules.says(:permission, tie.kind, tie.distance) and remedy == :permission
}

spec fn is_gap_remedy(remedy: Remedy, rules: Rules) -> Bool {
  if rules.ancestry.if_unknown == :forbidden { return remedy == :nothing }
  rules.ancestry.if_unknown == :permission and remedy == :permission
}

spec fn is_gap_within(
  person: Person,
  unknown: Unknown,
  generations: Size,
  partners: [Ancestry],
) -> Bool {
  any ancestry in partners {
    any gap in ancestry.gaps {
      gap.person == person and gap.unknown == unknown and gap.generations < generations
    }
  }
}

table remedy_for(ruling: Ruling) -> Remedy? {
  :allowed    => none
  :permission => :permission
  :forbidden  => :nothing
}

fn from_ties(rules: Rules, ties: [Tie]) -> List<Obstacle> {
  claim covers_ties(result, rules, ties)
  claim every obstacle in result {
    obstacle.cause is :tie(tie) and ties.has(tie) and is_tie_remedy(obstacle.remedy, rules, tie)
  }

  claim if kinship.are_different(ties) { are_different(result) }

  ties.filter_map(tie => {
    Obstacle { cause: :tie(tie), remedy: try remedy_for(rules.ruling_on(tie.kind, tie.distance)) }
  })
}

// This is a Set because partners who are kin can share a gap.
fn gaps_within(generations: Size, partners: [Ancestry]) -> Set<(Person, Unknown)> {
  claim every ancestry in partners {
    every gap in ancestry.gaps {
      if gap.generations < generations { result.has((gap.person, gap.unknown)) }
    }
  }

  claim every gap in result { is_gap_within(gap.0, gap.1, generations, partners) }

  var gaps = Set<(Person, Unknown)>()
  for ancestry in partners {
    for gap in ancestry.gaps {
      if gap.generations < generations { gaps.add((gap.person, gap.unknown)) }
    }
  }

  gaps
}

fn from_ancestry(rules: Rules, partners: [Ancestry]) -> List<Obstacle> {
  claim covers_gaps(result, rules, partners)
  claim every obstacle in result {
    obstacle.cause is :unknown_parents(person, unknown)
      and is_gap_within(person, unknown, rules.ancestry.generations, partners)
      and is_gap_remedy(obstacle.remedy, rules)
  }

  claim are_different(result)

  remedy = remedy_for(rules.ancestry.if_unknown) else return []
  gaps_within(rules.ancestry.generations, partners).keys().map(((person, unknown)) => {
    Obstacle { cause: :unknown_parents(person, unknown), remedy }
  })
}

fn from_marriages(rules: Rules, earlier: [Earlier]) -> List<Obstacle> {
  claim covers_marriages(result, rules, earlier)
  claim if earlier.all_distinct(marriage => marriage.id) { are_different(result) }

  earlier
    .filter(
      marriage => not rules.accepted_endings.any(accepted => accepted.ending == marriage.ending)
    )
    .map(marriage => Obstacle { cause: :earlier_marriage(marriage), remedy: :nothing })
}

// Where no paper can help, the diocese has to waive the record.
fn from_papers(reviews: [Review]) -> List<Obstacle> {
  claim covers_papers(result, reviews)
  claim if reviews.all_distinct(review => review.paper) { are_different(result) }

  reviews.filter(review => not review.is_met()).map(review => Obstacle {
    cause: :paper(review),
    remedy: if review.can_be_met() { :paper } else { :permission },
  })
}

pub fn find(rules: Rules, facts: Facts) -> List<Obstacle> {
  claim covers(result, rules, facts)
  claim every obstacle in result { obstacle.is_warranted(rules, facts) }
  claim if facts.has_no_repeats() { are_different(result) }

  from_ties(rules, facts.kinship.ties)
    + from_marriages(rules, facts.earlier_marriages)
    + from_ancestry(rules, facts.kinship.partners)
    + from_papers(facts.reviews)
}
