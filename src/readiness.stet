// The harm that must never happen: calling a couple ready while something stands in their way. It's
// stated here from the register and the rules alone, without the facts or findings that the library
// works out, so it would also catch something that was dropped between two of its steps.
import ./assessment { Assessment }
import ./degrees { Distance }
import ./endings
import ./entries { Id }
import ./family { Person, Unknown, Way }
import ./findings { Finding }
import ./kinship { Kind }
import ./marriages { Earlier }
import ./names { ShortTieName }
import ./naming
import ./papers { Paper, Wedding }
import ./register { Couple, Register }
import ./rules { Rules }

part proofs/readiness

// The couple hold a permission, in force on their day, for a tie of this kind and distance through
// this ancestor.
spec fn is_tie_permitted(
  register: Register,
  couple: Couple,
  kind: Kind,
  distance: Distance,
  marriage: Id?,
  ancestor: Person,
) -> Bool {
  any permission in register.permissions {
    permission.holds_at(couple.wedding)
      and permission.obstacle is :full(:tie(name))
      and name.kind == kind
      and name.marriage == marriage
      and name.generations[0] == distance.nearer
      and name.generations[1] == distance.farther
      and any id in name.through { register.people.is_id_of(id, ancestor) }
  }
}

spec fn kind_of(marriage: Earlier?, way: Way) -> Kind {
  if marriage is not none { :in_law } else if way.is_adoptive { :adoption } else { :blood }
}

spec fn distance_of(way: Way) -> Distance {
  Distance(way.first_generations, way.second_generations)
}

spec fn describes(short: ShortTieName, rules: Rules, marriage: Earlier?, way: Way) -> Bool {
  short.kind == kind_of(marriage, way)
    and short.line == distance_of(way).line()
    and short.degree == distance_of(way).degree(rules.counting)
}

// Whether the records relate the couple in this way, through a marriage of theirs or through none.
spec fn is_way_of(register: Register, couple: Couple, marriage: Earlier?, way: Way) -> Bool {
  (first, second) = (min(couple.first, couple.second), max(couple.first, couple.second))
  kinship.are_related(register.people.family, first, second, marriage, way)
    and if marriage is some(earlier) { earlier.is_of_couple(register.marriages, first, second) }
}

// A short form describes this way, and couldn't be meant for one at another distance or through
// another marriage.
spec fn can_only_mean(
  short: ShortTieName,
  rules: Rules,
  register: Register,
  couple: Couple,
  marriage: Earlier?,
  way: Way,
) -> Bool {
  describes(short, rules, marriage, way) and every other_marriage: Earlier?, other: Way {
    if is_way_of(register, couple, other_marriage, other)
        and describes(short, rules, other_marriage, other) {
      other_marriage == marriage and distance_of(other) == distance_of(way)
    }
  }
}

spec fn is_permitted_in_short(
  rules: Rules,
  register: Register,
  couple: Couple,
  marriage: Earlier?,
  way: Way,
) -> Bool {
  any permission in register.permissions {
    permission.holds_at(couple.wedding)
      and permission.obstacle is :short(short)
      and can_only_mean(short, rules, register, couple, marriage, way)
  }
}

spec fn is_way_clear(
  rules: Rules,
  register: Register,
  couple: Couple,
  marriage: Earlier?,
  way: Way,
) -> Bool {
  (kind, distance) = (kind_of(marriage, way), distance_of(way))
  not rules.says(:forbidden, kind, distance)
    and if rules.says(:permission, kind, distance) {
      is_tie_permitted(register, couple, kind, distance, marriage?.id, way.ancestor)
        or is_permitted_in_short(rules, register, couple, marriage, way)
    }
}

// However the records relate the couple, through this marriage or through none, it's no obstacle.
spec fn are_ties_clear(
  rules: Rules,
  register: Register,
  couple: Couple,
  marriage: Earlier?,
) -> Bool {
  (first, second) = (min(couple.first, couple.second), max(couple.first, couple.second))
  every way: Way {
    if kinship.are_related(register.people.family, first, second, marriage, way) {
      is_way_clear(rules, register, couple, marriage, way)
    }
  }
}

// The record is on file, or a whole substitute for it is, or the diocese has waived it.
spec fn is_paper_clear(rules: Rules, register: Register, couple: Couple, paper: Paper) -> Bool {
  register.archive.shows(paper, rules.papers, couple.wedding)
    or any permission in register.permissions {
      permission.holds_at(couple.wedding) and permission.obstacle == :full(:paper(paper))
    }
}

// Only the paper for an ending that was entered can be waived: the marriage's own, or a death that
// ended another marriage of the same two people.
spec fn is_marriage_clear(
  rules: Rules,
  register: Register,
  couple: Couple,
  marriage: Earlier,
) -> Bool {
  are_ties_clear(rules, register, couple, marriage)
    and (endings.is_death_shown(rules, register, couple, marriage) or any paper: Paper {
      (endings.is_paper_for(paper, rules, register, marriage)
          or (endings.is_death_entered(rules, register, marriage)
            and endings.is_paper_for(paper, rules, register, marriage.ended_by_death())))
        and is_paper_clear(rules, register, couple, paper)
    })
}

spec fn is_gap_clear(
  rules: Rules,
  register: Register,
  couple: Couple,
  person: Person,
  unknown: Unknown,
) -> Bool {
  if rules.ancestry.if_unknown == :allowed { return true }
  rules.ancestry.if_unknown == :permission and any permission in register.permissions {
    permission.holds_at(couple.wedding)
      and permission.obstacle is :full(:unknown_parents(name))
      and register.people.is_id_of(name.person, person)
      and name.unknown == unknown
  }
}

spec fn is_ancestry_clear(
  rules: Rules,
  register: Register,
  couple: Couple,
  partner: Person,
) -> Bool {
  tree = register.people.family
  every ancestor: Person, up: Size {
    if up < rules.ancestry.generations
        and tree.descends(partner, ancestor, up, false)
        and ancestor < tree.links.size
        and family.unknown_parents(tree.links[ancestor]) is some(unknown) {
      is_gap_clear(rules, register, couple, ancestor, unknown)
    }
  }
}

pub spec fn nothing_stands_in_the_way(rules: Rules, register: Register, couple: Couple) -> Bool {
  opaque

  are_ties_clear(rules, register, couple, none)
    and (every marriage: Earlier {
      if marriage.is_of_couple(register.marriages, couple.first, couple.second) {
        is_marriage_clear(rules, register, couple, marriage)
      }
    })
    and is_ancestry_clear(rules, register, couple, couple.first)
    and is_ancestry_clear(rules, register, couple, couple.second)
    and every partner in couple.wedding.partners {
      every kind in rules.required_papers {
        is_paper_clear(rules, register, couple, Paper { kind, about: partner })
      }
    }
}

// Whether `later` is this register with more certificates, statements or permissions.
pub spec fn has_grown(register: Register, later: Register) -> Bool {
  identical(later.people, register.people)
    and later.marriages == register.marriages
    and later.couples == register.couples
    and later.archive.lost == register.archive.lost
    and later.archive.marriages == register.archive.marriages
    and (every one in register.archive.certificates { later.archive.certificates.has(one) })
    and (every one in register.archive.statements { later.archive.statements.has(one) })
    and every one in register.permissions { later.permissions.has(one) }
}

// Whether a register has the permission or the paper that clears this finding.
pub spec fn settles(register: Register, finding: Finding, rules: Rules, wedding: Wedding) -> Bool {
  (finding.obstacle.remedy != :nothing
      and any permission in register.permissions { permission.grants(finding.names, wedding) })
    or (finding.names.full is :paper(paper)
      and register.archive.shows(paper, rules.papers, wedding))
}

// Whether all that was found in a couple's way is settled once the register has grown.
pub spec fn is_settled(
  assessed: Assessment,
  rules: Rules,
  register: Register,
  later: Register,
) -> Bool {
  assessed.is_right(rules, register)
    and has_grown(register, later)
    and every finding in assessed.findings {
      settles(later, finding, rules, assessed.couple.wedding)
    }
}

pub proof fn settled_means_free_to_marry(
  rules: Rules,
  register: Register,
  later: Register,
  assessed: Assessment,
) {
  require is_settled(assessed, rules, register, later)

  claim nothing_stands_in_the_way(rules, later, assessed.couple)

  couple = assessed.couple
  ties_are_clear(rules, register, later, assessed, none)
  prove every marriage: Earlier {
    if marriage.is_of_couple(register.marriages, couple.first, couple.second) {
      is_marriage_clear(rules, later, couple, marriage)
    }
  } by {
    marriage_is_clear(rules, register, later, assessed, marriage)
  }

  // Each partner's ancestry has to be known.
  ancestry_is_clear(rules, register, later, assessed, couple.first)
  ancestry_is_clear(rules, register, later, assessed, couple.second)
  prove every partner in couple.wedding.partners {
    every kind in rules.required_papers {
      is_paper_clear(rules, later, couple, Paper { kind, about: partner })
    }
  } by {
    required_paper_is_clear(rules, register, later, assessed, Paper { kind, about: partner })
  }
}

pub proof fn ready_means_free_to_marry(rules: Rules, register: Register, assessed: Assessment) {
  require assessed.is_right(rules, register), assessed.status == :ready

  claim nothing_stands_in_the_way(rules, register, assessed.couple)

  settled_means_free_to_marry(rules, register, register, assessed)
}
