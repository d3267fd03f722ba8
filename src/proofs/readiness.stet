// Why nothing stands in the way of a couple who are called ready.
part of readiness

proof fn tie_is_clear(
  rules: Rules,
  register: Register,
  assessed: Assessment,
  tie: kinship.Tie,
  way: Way,
) {
  require is_ready(assessed, rules, register),
    assessed.facts.kinship.ties.has(tie),
    tie.has_way(way)

  claim is_way_clear(rules, register, assessed.couple, tie.marriage, way)

  prove tie.fits(way)
  prove not rules.says(:forbidden, tie.kind, tie.distance)
  prove if rules.says(:permission, tie.kind, tie.distance) {
    any finding in assessed.findings { finding.obstacle.cause == :tie(tie) }
  }
}

proof fn ties_are_clear(
  rules: Rules,
  register: Register,
  assessed: Assessment,
  marriage: Earlier?,
) {
  require is_ready(assessed, rules, register)
  require if marriage is some(earlier) {
    earlier.is_of_couple(register.marriages, assessed.couple.first, assessed.couple.second)
  }

  claim are_ties_clear(rules, register, assessed.couple, marriage)

  couple = assessed.couple
  ties = assessed.facts.kinship.ties
  prove every tie in ties {
    every way: Way {
      if tie.has_way(way) { is_way_clear(rules, register, couple, tie.marriage, way) }
    }
  } by {
    tie_is_clear(rules, register, assessed, tie, way)
  }
}

proof fn papers_are_clear(rules: Rules, register: Register, assessed: Assessment) {
  require is_ready(assessed, rules, register)

  claim every review in assessed.facts.reviews {
    is_paper_clear(rules, register, assessed.couple, review.paper)
  }

  prove every review in assessed.facts.reviews {
    if review.is_met() {
      register.archive.shows(review.paper, rules.papers, assessed.couple.wedding)
    }
  } by {
    papers.met_just_when_shown(register.archive, review, rules.papers, assessed.couple.wedding)
  }
}

proof fn marriage_is_clear(
  rules: Rules,
  register: Register,
  assessed: Assessment,
  marriage: Earlier,
) {
  require is_ready(assessed, rules, register)
  require marriage.is_of_couple(register.marriages, assessed.couple.first, assessed.couple.second)

  claim is_marriage_clear(rules, register, assessed.couple, marriage)

  ties_are_clear(rules, register, assessed, marriage)
  papers_are_clear(rules, register, assessed)
  ended = obstacles.with_true_ending(rules, register, assessed.couple, marriage)
  prove assessed.facts.earlier_marriages.has(ended)
  prove any review in assessed.facts.reviews {
    obstacles.shows_ending(review.paper, rules, register, ended)
  }
}

proof fn ancestry_is_clear(
  rules: Rules,
  register: Register,
  assessed: Assessment,
  partner: Person,
) {
  require is_ready(assessed, rules, register)
  require partner == assessed.couple.first or partner == assessed.couple.second

  claim is_ancestry_clear(rules, register, assessed.couple, partner)

  partners = assessed.facts.kinship.partners
  prove any shown in partners { register.people.family.misses_no_gap(shown.gaps, partner) }
  prove every shown in partners {
    every gap in shown.gaps {
      if gap.generations < rules.ancestry.generations {
        is_gap_clear(rules, register, assessed.couple, gap.person, gap.unknown)
      }
    }
  }
}
