// Why nothing stands in a couple's way, once all that was found is settled.
part of readiness

// Any other way that the short form describes would be in another tie that it fits.
proof fn short_name_has_one_meaning(
  rules: Rules,
  register: Register,
  later: Register,
  assessed: Assessment,
  tie: kinship.Tie,
  way: Way,
  short: ShortTieName,
) {
  require assessed.is_right(rules, register), has_grown(register, later), tie.fits(way)
  require naming.stands_for(short, tie, assessed.facts.kinship.ties, rules.counting)

  claim can_only_mean(short, rules, later, assessed.couple, tie.marriage, way)

  prove every marriage: Earlier?, other: Way {
    if is_way_of(later, assessed.couple, marriage, other) {
      any found in assessed.facts.kinship.ties { found.marriage == marriage and found.fits(other) }
    }
  }
}

proof fn tie_is_clear(
  rules: Rules,
  register: Register,
  later: Register,
  assessed: Assessment,
  tie: kinship.Tie,
  way: Way,
) {
  require is_settled(assessed, rules, register, later),
    assessed.facts.kinship.ties.has(tie),
    tie.has_way(way)

  claim is_way_clear(rules, later, assessed.couple, tie.marriage, way)

  prove tie.fits(way)
  prove not rules.says(:forbidden, tie.kind, tie.distance)
  prove if rules.says(:permission, tie.kind, tie.distance) {
    any finding in assessed.findings { finding.obstacle.cause == :tie(tie) }
  }

  prove every short: ShortTieName {
    if naming.stands_for(short, tie, assessed.facts.kinship.ties, rules.counting) {
      can_only_mean(short, rules, later, assessed.couple, tie.marriage, way)
    }
  } by {
    short_name_has_one_meaning(rules, register, later, assessed, tie, way, short)
  }
}

proof fn ties_are_clear(
  rules: Rules,
  register: Register,
  later: Register,
  assessed: Assessment,
  marriage: Earlier?,
) {
  require is_settled(assessed, rules, register, later)
  require if marriage is some(earlier) {
    earlier.is_of_couple(register.marriages, assessed.couple.first, assessed.couple.second)
  }

  claim are_ties_clear(rules, later, assessed.couple, marriage)

  couple = assessed.couple
  ties = assessed.facts.kinship.ties
  prove every tie in ties {
    every way: Way {
      if tie.has_way(way) { is_way_clear(rules, later, couple, tie.marriage, way) }
    }
  } by {
    tie_is_clear(rules, register, later, assessed, tie, way)
  }
}

proof fn stays_shown(
  rules: Rules,
  register: Register,
  later: Register,
  paper: Paper,
  wedding: Wedding,
) {
  require has_grown(register, later), register.archive.shows(paper, rules.papers, wedding)

  claim later.archive.shows(paper, rules.papers, wedding)
}

proof fn papers_are_clear(rules: Rules, register: Register, later: Register, assessed: Assessment) {
  require is_settled(assessed, rules, register, later)

  claim every review in assessed.facts.reviews {
    is_paper_clear(rules, later, assessed.couple, review.paper)
  }

  prove every review in assessed.facts.reviews {
    if review.is_met() {
      later.archive.shows(review.paper, rules.papers, assessed.couple.wedding)
    }
  } by {
    papers.met_just_when_shown(register.archive, review, rules.papers, assessed.couple.wedding)
    stays_shown(rules, register, later, review.paper, assessed.couple.wedding)
  }
}

proof fn required_paper_is_clear(
  rules: Rules,
  register: Register,
  later: Register,
  assessed: Assessment,
  paper: Paper,
) {
  require is_settled(assessed, rules, register, later)
  require assessed.couple.wedding.partners.has(paper.about), rules.required_papers.has(paper.kind)

  claim is_paper_clear(rules, later, assessed.couple, paper)

  prove any review in assessed.facts.reviews { review.paper == paper }

  papers_are_clear(rules, register, later, assessed)
}

proof fn marriage_is_clear(
  rules: Rules,
  register: Register,
  later: Register,
  assessed: Assessment,
  marriage: Earlier,
) {
  require is_settled(assessed, rules, register, later)
  require marriage.is_of_couple(register.marriages, assessed.couple.first, assessed.couple.second)

  claim is_marriage_clear(rules, later, assessed.couple, marriage)

  ties_are_clear(rules, register, later, assessed, marriage)
  papers_are_clear(rules, register, later, assessed)

  ended = endings.as_ended(rules, register, assessed.couple, marriage)
  prove assessed.facts.earlier_marriages.has(ended)
  prove endings.is_accepted(rules, ended)
  prove any review in assessed.facts.reviews {
    endings.is_paper_for(review.paper, rules, register, ended)
  }
}

proof fn ancestry_is_clear(
  rules: Rules,
  register: Register,
  later: Register,
  assessed: Assessment,
  partner: Person,
) {
  require is_settled(assessed, rules, register, later)
  require partner == assessed.couple.first or partner == assessed.couple.second

  claim is_ancestry_clear(rules, later, assessed.couple, partner)

  partners = assessed.facts.kinship.partners
  prove any shown in partners { register.people.family.misses_no_gap(shown.gaps, partner) }
  prove every shown in partners {
    every gap in shown.gaps {
      if gap.generations < rules.ancestry.generations {
        is_gap_clear(rules, later, assessed.couple, gap.person, gap.unknown)
      }
    }
  }
}
