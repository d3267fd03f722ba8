// Gathers what the register says about a couple: their kinship, their earlier marriages and their
// papers.
import ./endings
import ./kinship { Kinship }
import ./marriages { Earlier }
import ./papers { Paper, Review }
import ./register { Couple, Register }
import ./rules { Rules }

pub data Facts {
  kinship: Kinship,
  // A spouse's death may have replaced the ending that was entered. An in-law tie doesn't depend on
  // the ending, so its marriage is always as entered.
  earlier_marriages: List<Earlier>,
  // There's one for each paper that the couple needs.
  reviews: List<Review>,
}

pub spec fn Facts.has_no_repeats(self) -> Bool {
  kinship.are_different(@kinship.ties)
    and @earlier_marriages.all_distinct(marriage => marriage.id)
    and @reviews.all_distinct(review => review.paper)
}

// Whether these are just the papers that a couple needs, once each: each partner's required papers,
// and one for each earlier marriage that ended in an accepted way.
spec fn are_needed(
  needed: [Paper],
  rules: Rules,
  register: Register,
  couple: Couple,
  earlier: [Earlier],
) -> Bool {
  needed.all_distinct(paper => paper)
    and (every partner in couple.wedding.partners {
      every kind in rules.required_papers {
        any paper in needed { paper.kind == kind and paper.about == partner }
      }
    })
    and (every marriage in earlier {
      if endings.is_accepted(rules, marriage) {
        any paper in needed { endings.is_paper_for(paper, rules, register, marriage) }
      }
    })
    and every paper in needed {
      (rules.required_papers.has(paper.kind) and couple.wedding.partners.has(paper.about))
        or any marriage in earlier { endings.is_paper_for(paper, rules, register, marriage) }
    }
}

fn needed_papers(
  rules: Rules,
  register: Register,
  couple: Couple,
  earlier: [Earlier],
) -> List<Paper> {
  claim are_needed(result, rules, register, couple, earlier)

  var needed = List<Paper>()
  for partner in couple.wedding.partners {
    for kind in rules.required_papers { needed.push_unique(Paper { kind, about: partner }) }
  }

  for marriage in earlier {
    if endings.find_paper_for(rules, register, marriage) is some(paper) {
      needed.push_unique(paper)
    }
  }

  needed
}

pub spec fn Facts.are_complete(self, rules: Rules, register: Register, couple: Couple) -> Bool {
  tree = register.people.family
  (first, second) = (min(couple.first, couple.second), max(couple.first, couple.second))
  kinship.are_ties_of(@kinship.ties, tree, register.marriages, first, second)
    and @kinship.shows_all_gaps(tree, register.marriages, first, second)
    and endings.are_all_as_ended(@earlier_marriages, rules, register, couple)
    and (every review in @reviews {
      register.archive.supports(review, rules.papers, couple.wedding)
    })
    and are_needed(
      @reviews.map(review => review.paper),
      rules,
      register,
      couple,
      @earlier_marriages,
    )
}

pub fn Facts.new(rules: Rules, register: Register, couple: Couple) -> Facts {
  claim result.are_complete(rules, register, couple)
  claim if couple.first != couple.second { result.has_no_repeats() }

  earlier = endings.find_all_as_ended(rules, register, couple)
  Facts {
    kinship: register.kinship(couple.first, couple.second),
    reviews: needed_papers(rules, register, couple, earlier)
      .map(paper => { register.archive.review(rules.papers, paper, couple.wedding) }),
    earlier_marriages: earlier,
  }
}
