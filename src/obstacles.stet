// Sets the facts about a couple against the diocese's rules, to find what stands in their way.
import ./family { Person, Unknown }
import ./kinship { Ancestry, Kinship, Tie }
import ./marriages { Earlier }
import ./papers { Paper, Review }
import ./register { Couple, Register }
import ./rules { Rules, Ruling }

pub data Facts {
  kinship: Kinship,
  earlier_marriages: List<Earlier>,
  // There's one for each paper that the couple needs.
  reviews: List<Review>,
}

pub type Cause =
  | tie(Tie)
  | unknown_parents(Person, Unknown)
  | earlier_marriage(Earlier)
  | paper(Review)

// What it takes to clear an obstacle. Where the rules offer `nothing`, the case can only be
// referred.
pub type Remedy = paper | permission | nothing

pub data Obstacle { cause: Cause, remedy: Remedy }

// Returns the paper that would show that a marriage has ended, if the diocese accepts its ending. A
// death's is about the spouse, so the partner's own papers can't be taken for it.
fn ending_paper(rules: Rules, register: Register, marriage: Earlier) -> Paper? {
  accepted = try rules.accepted_endings.first_where(accepted => accepted.ending == marriage.ending)
  about = if accepted.ending == :death { register.people.id(marriage.spouse) } else { marriage.id }

  Paper { kind: accepted.paper, about }
}

fn needed_papers(
  rules: Rules,
  register: Register,
  couple: Couple,
  earlier: [Earlier],
) -> List<Paper> {
  var needed = List<Paper>()
  for partner in couple.wedding.partners {
    for kind in rules.required_papers { needed.push_unique(Paper { kind, about: partner }) }
  }

  for marriage in earlier {
    if ending_paper(rules, register, marriage) is some(paper) { needed.push_unique(paper) }
  }

  needed
}

pub fn facts_about(rules: Rules, register: Register, couple: Couple) -> Facts {
  earlier = marriages.of_couple(register.marriages, couple.first, couple.second)
  Facts {
    kinship: register.kinship(couple.first, couple.second),
    reviews: needed_papers(rules, register, couple, earlier)
      .map(paper => { register.archive.review(rules.papers, paper, couple.wedding) }),
    earlier_marriages: earlier,
  }
}

table remedy_for(ruling: Ruling) -> Remedy? {
  :allowed    => none
  :permission => :permission
  :forbidden  => :nothing
}

fn from_ties(rules: Rules, ties: [Tie]) -> List<Obstacle> {
  ties.filter_map(tie => {
    Obstacle { cause: :tie(tie), remedy: try remedy_for(rules.ruling_on(tie.kind, tie.distance)) }
  })
}

fn from_ancestry(rules: Rules, partners: [Ancestry]) -> List<Obstacle> {
  remedy = remedy_for(rules.ancestry.if_unknown) else return []
  var obstacles = List<Obstacle>()
  for gap in partners.flat_map(ancestry => copy ancestry.gaps) {
    if gap.generations >= rules.ancestry.generations { continue }

    // Partners who are kin can share a gap.
    obstacles.push_unique(Obstacle { cause: :unknown_parents(gap.person, gap.unknown), remedy })
  }

  obstacles
}

fn from_marriages(rules: Rules, earlier: [Earlier]) -> List<Obstacle> {
  earlier
    .filter(
      marriage => not rules.accepted_endings.any(accepted => accepted.ending == marriage.ending)
    )
    .map(marriage => Obstacle { cause: :earlier_marriage(marriage), remedy: :nothing })
}

// No paper can help if the record is lost and the rules have no substitute for it.
fn from_papers(reviews: [Review]) -> List<Obstacle> {
  reviews.filter(review => not review.is_met()).map(review => Obstacle {
    cause: :paper(review),
    remedy: if review.is_lost and review.attempts.is_empty() { :permission } else { :paper },
  })
}

pub fn find(rules: Rules, facts: Facts) -> List<Obstacle> {
  from_ties(rules, facts.kinship.ties)
    + from_marriages(rules, facts.earlier_marriages)
    + from_ancestry(rules, facts.kinship.partners)
    + from_papers(facts.reviews)
}
