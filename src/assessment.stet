// Decides whether a couple is ready, needs papers or needs referral.
import ./degrees { Method }
import ./endings
import ./entries { Id }
import ./facts { Facts }
import ./kinship { Tie }
import ./marriages { Earlier }
import ./names {
  EnteredName, GapName, MarriageName, Names, ObstacleName, ShortForm, ShortTieName, TieName,
}
import ./obstacles { Cause, Obstacle }
import ./papers { Paper }
import ./people { People }
import ./permissions { Permission }
import ./register { Couple, Register }
import ./rules { Degree, Rules }

pub type Status = ready | needs_papers | needs_referral

pub data Finding { obstacle: Obstacle, names: Names, cleared_by: Permission? }

pub fn Finding.is_open(self) -> Bool { @cleared_by is none }

// A permission that was entered twice is still one permission, whichever form each entry has.
fn Finding.is_cleared_by(self, permission: Permission) -> Bool {
  @cleared_by is some(used)
    and @names.has(permission.obstacle)
    and Permission { ..used, obstacle: permission.obstacle } == permission
}

pub data Assessment {
  couple: Couple,
  status: Status,
  facts: Facts,
  findings: List<Finding>,
  // The couple's permissions that clear nothing, which may have been entered wrongly.
  unused_permissions: List<Permission>,
}

// Whether these are the ids of all of a tie's common ancestors and of nobody else, in order.
pub spec fn are_ancestors_in(ids: [Id], people: People, tie: Tie) -> Bool {
  ids.is_sorted()
    and ids.all_distinct(id => id)
    and (every meeting in tie.meetings {
      any id in ids { people.is_id_of(id, meeting.ancestor) }
    })
    and every id in ids {
      any meeting in tie.meetings { people.is_id_of(id, meeting.ancestor) }
    }
}

fn ancestor_ids(people: People, tie: Tie) -> List<Id> {
  claim are_ancestors_in(result, people, tie)

  var ids = Set<Id>()
  for at, meeting in tie.meetings {
    invariant every done in tie.meetings[..at] {
      any id in ids { people.is_id_of(id, done.ancestor) }
    }

    invariant every id in ids {
      any done in tie.meetings { people.is_id_of(id, done.ancestor) }
    }

    ids.add(people.id(meeting.ancestor))
  }

  ids.keys().sorted()
}

spec fn is_full_name_of(name: ObstacleName, people: People, cause: Cause) -> Bool {
  match cause {
    :tie(tie) => name is :tie(named)
      and named.kind == tie.kind
      and named.marriage == tie.marriage?.id
      and named.generations[0] == tie.distance.nearer
      and named.generations[1] == tie.distance.farther
      and are_ancestors_in(named.through, people, tie)
    :unknown_parents(person, unknown) => name is :unknown_parents(named)
      and people.is_id_of(named.person, person)
      and named.unknown == unknown
    :earlier_marriage(marriage) => name is :earlier_marriage(named) and named.id == marriage.id
    :paper(review) => name is :paper(named) and named == review.paper
  }
}

fn full_name_of(people: People, cause: Cause) -> ObstacleName {
  claim is_full_name_of(result, people, cause)

  match cause {
    :tie(tie) => :tie(TieName {
      kind: tie.kind,
      marriage: tie.marriage?.id,
      through: ancestor_ids(people, tie),
      generations: [tie.distance.nearer, tie.distance.farther],
    })
    :unknown_parents(person, unknown) =>
      :unknown_parents(GapName { person: people.id(person), unknown })
    :earlier_marriage(marriage) => :earlier_marriage(MarriageName { id: marriage.id })
    :paper(review) => :paper(review.paper)
  }
}

spec fn describes(short: ShortTieName, tie: Tie, method: Method) -> Bool {
  short.kind == tie.kind
    and short.line == tie.distance.line()
    and short.degree == tie.distance.degree(method)
}

// Whether a short form stands for this tie: it has the tie's kind, line and degree, and no other of
// the couple's ties has all three.
pub spec fn stands_for(short: ShortTieName, tie: Tie, ties: [Tie], method: Method) -> Bool {
  describes(short, tie, method)
    and every other in ties { other == tie or not describes(short, other, method) }
}

spec fn is_short_form_of(form: ShortForm?, cause: Cause, ties: [Tie], method: Method) -> Bool {
  :tie(tie) = cause else return form is none
  every short: ShortTieName {
    (form == :own(short)) == stands_for(short, tie, ties, method)
      and (form == :ambiguous(short))
        == (describes(short, tie, method) and not stands_for(short, tie, ties, method))
  }
}

fn short_form_of(cause: Cause, ties: [Tie], method: Method) -> ShortForm? {
  claim is_short_form_of(result, cause, ties, method)

  :tie(tie) = cause else return none
  short = ShortTieName {
    kind: tie.kind,
    line: tie.distance.line(),
    degree: try Degree.of(tie.distance.degree(method)),
  }

  is_ambiguous = ties.any(other => {
    other.kind == short.kind
      and other.distance.line() == short.line
      and other.distance.degree(method) == short.degree
      and other != tie
  })

  if is_ambiguous { :ambiguous(short) } else { :own(short) }
}

// Whether these are that obstacle's names, for a couple who have these ties.
pub spec fn are_names_of(
  names: Names,
  cause: Cause,
  people: People,
  ties: [Tie],
  method: Method,
) -> Bool {
  is_full_name_of(names.full, people, cause) and is_short_form_of(names.short, cause, ties, method)
}

pub fn names_of(cause: Cause, people: People, ties: [Tie], method: Method) -> Names {
  claim are_names_of(result, cause, people, ties, method)

  Names { full: full_name_of(people, cause), short: short_form_of(cause, ties, method) }
}

// A finding is cleared if, and only if, it can be and the couple holds a permission that names it.
spec fn is_cleared_rightly(finding: Finding, register: Register, couple: Couple) -> Bool {
  if finding.cleared_by is some(permission) {
    finding.obstacle.remedy != :nothing
      and register.permissions.has(permission)
      and permission.grants(finding.names, couple.wedding)
  } else {
    finding.obstacle.remedy == :nothing or every permission in register.permissions {
      not permission.grants(finding.names, couple.wedding)
    }
  }
}

fn finding_for(
  rules: Rules,
  register: Register,
  couple: Couple,
  ties: [Tie],
  obstacle: Obstacle,
) -> Finding {
  claim identical(result.obstacle, obstacle) and is_cleared_rightly(result, register, couple)
  claim are_names_of(result.names, obstacle.cause, register.people, ties, rules.counting)

  names = names_of(obstacle.cause, register.people, ties, rules.counting)
  if obstacle.remedy == :nothing { return Finding { obstacle, names, cleared_by: none } }
  Finding {
    obstacle,
    cleared_by: permissions.find(register.permissions, names, couple.wedding),
    names,
  }
}

fn status_of(findings: [Finding]) -> Status {
  if findings.any(finding => finding.is_open() and finding.obstacle.remedy != :paper) {
    :needs_referral
  } else if findings.any(finding => finding.is_open()) {
    :needs_papers
  } else {
    :ready
  }
}

pub spec fn Assessment.is_right(self, rules: Rules, register: Register) -> Bool {
  opaque

  // The facts have the couple's ties, their ancestry, their earlier marriages and their papers.
  @facts.are_complete(rules, register, @couple)
    // The findings are all that the rules object to in the facts, and nothing else.
    and obstacles.covers(@findings.map(finding => finding.obstacle), rules, @facts)
    and (every finding in @findings {
      finding.obstacle.is_warranted(rules, @facts)
        and are_names_of(
          finding.names, finding.obstacle.cause, register.people, @facts.kinship.ties,
          rules.counting,
        )
        and is_cleared_rightly(finding, register, @couple)
    })
    // A couple is ready just when all is cleared, and is referred just when papers alone won't do.
    and (@status == :ready) == (every finding in @findings { finding.cleared_by is not none })
    and (@status == :needs_referral) == any finding in @findings {
      finding.cleared_by is none and finding.obstacle.remedy != :paper
    }
}

// No two obstacles share a name, in either form, so no permission can clear two.
pub spec fn Assessment.has_distinct_names(self) -> Bool {
  @findings.all_distinct(finding => finding.names.full) and every entered: EnteredName {
    every one in @findings {
      every other in @findings {
        if entered.is_one_of(one.names) and entered.is_one_of(other.names) {
          one.names.full == other.names.full
        }
      }
    }
  }
}

// A paper is the remedy just where the obstacle is a record that gathering more papers could show.
pub spec fn Assessment.asks_for_what_can_be_had(self, rules: Rules, register: Register) -> Bool {
  every finding in @findings {
    (finding.obstacle.remedy == :paper)
      == (finding.names.full is :paper(paper)
        and register.archive.could_show(paper, rules.papers, @couple.wedding.day))
  }
}

pub proof fn papers_asked_for_can_be_had(rules: Rules, register: Register, assessed: Assessment) {
  require assessed.is_right(rules, register)

  claim assessed.asks_for_what_can_be_had(rules, register)

  prove every review in assessed.facts.reviews {
    review.can_be_met()
      == register.archive.could_show(review.paper, rules.papers, assessed.couple.wedding.day)
  }
}

// Whether this paper is for an ending that was entered, and that no death has replaced.
spec fn is_for_entered_ending(
  paper: Paper,
  rules: Rules,
  register: Register,
  couple: Couple,
) -> Bool {
  any marriage: Earlier {
    marriage.is_of_couple(register.marriages, couple.first, couple.second)
      and endings.is_paper_for(paper, rules, register, marriage)
      and not endings.is_death_shown(rules, register, couple, marriage)
      and (marriage.ending == :death or not endings.is_death_entered(rules, register, marriage))
  }
}

// An earlier marriage, or the paper for its ending, is an obstacle only while the spouse may be
// alive. Once their death is entered, that partner is asked for just its paper.
pub spec fn Assessment.waits_on_no_dead_spouse(self, rules: Rules, register: Register) -> Bool {
  every finding in @findings {
    match finding.obstacle.cause {
      :earlier_marriage(marriage) => not endings.is_death_shown(rules, register, @couple, marriage)
        and not endings.is_death_entered(rules, register, marriage)
      :paper(review) => (rules.required_papers.has(review.paper.kind)
          and @couple.wedding.partners.has(review.paper.about))
        or is_for_entered_ending(review.paper, rules, register, @couple)
      :tie(_) | :unknown_parents(_, _) => true
    }
  }
}

proof fn unshown_ending_was_entered(
  rules: Rules,
  register: Register,
  couple: Couple,
  entered: Earlier,
  paper: Paper,
) {
  spec ended = endings.as_ended(rules, register, couple, entered)

  require entered.is_of_couple(register.marriages, couple.first, couple.second)
  require endings.is_paper_for(paper, rules, register, ended)
  require not endings.is_shown(rules, register, couple, ended)

  claim is_for_entered_ending(paper, rules, register, couple)

  // A death that replaced this ending was entered for another of the couple's earlier marriages.
  prove every wed in register.marriages {
    if wed.ending == :death and wed.spouse_of(entered.partner) == entered.spouse {
      Earlier { ..entered.ended_by_death(), id: wed.id }.is_of_couple(
        register.marriages, couple.first, couple.second,
      )
    }
  }
}

pub proof fn dead_spouses_hold_nobody_up(rules: Rules, register: Register, assessed: Assessment) {
  require assessed.is_right(rules, register)

  claim assessed.waits_on_no_dead_spouse(rules, register)

  couple = assessed.couple
  prove every review in assessed.facts.reviews {
    review.is_met() == register.archive.shows(review.paper, rules.papers, couple.wedding)
  } by {
    papers.met_just_when_shown(register.archive, review, rules.papers, couple.wedding)
  }

  prove every review in assessed.facts.reviews {
    every marriage in assessed.facts.earlier_marriages {
      if endings.is_paper_for(review.paper, rules, register, marriage) {
        review.is_met() == endings.is_shown(rules, register, couple, marriage)
      }
    }
  } by {
    endings.only_its_paper_shows_an_ending(rules, register, couple, marriage, review.paper)
  }

  prove every entered: Earlier, paper: Paper {
    ended = endings.as_ended(rules, register, couple, entered)
    if entered.is_of_couple(register.marriages, couple.first, couple.second)
        and endings.is_paper_for(paper, rules, register, ended)
        and not endings.is_shown(rules, register, couple, ended) {
      is_for_entered_ending(paper, rules, register, couple)
    }
  } by {
    unshown_ending_was_entered(rules, register, couple, entered, paper)
  }
}

// Nobody counts as a witness for their own wedding, their own record or their own marriage.
pub spec fn Assessment.has_impartial_witnesses(self, register: Register) -> Bool {
  every review in @facts.reviews {
    every attempt in review.attempts {
      every witness in attempt.witnesses {
        not register.people.is_id_of(witness, @couple.first)
          and not register.people.is_id_of(witness, @couple.second)
          and witness != review.paper.about
          and every marriage in register.marriages {
            if marriage.id == review.paper.about {
              not register.people.is_id_of(witness, marriage.first)
                and not register.people.is_id_of(witness, marriage.second)
            }
          }
      }
    }
  }
}

pub proof fn witnesses_are_impartial(rules: Rules, register: Register, assessed: Assessment) {
  require assessed.is_right(rules, register), register.couples.has(assessed.couple)

  claim assessed.has_impartial_witnesses(register)

  couple = assessed.couple
  prove register.people.are_two(couple.wedding.partners, couple.first, couple.second)
  prove every review in assessed.facts.reviews {
    every attempt in review.attempts {
      every witness in attempt.witnesses {
        register.archive.attests(
          witness, review.paper, attempt.substitute.statements_valid_months, couple.wedding,
        )
      }
    }
  }

  prove every marriage in register.marriages {
    any entry in register.archive.marriages {
      entry.id == marriage.id
        and register.people.are_two(entry.spouses, marriage.first, marriage.second)
    }
  }
}

pub fn assess(rules: Rules, register: Register, couple: Couple) -> Assessment {
  claim result.couple == couple and result.is_right(rules, register)
  claim if couple.first != couple.second { result.has_distinct_names() }

  // Whatever permissions they hold, a couple with a forbidden tie is referred, and so is a partner
  // whose earlier marriage hasn't ended.
  claim every tie in result.facts.kinship.ties {
    if rules.says(:forbidden, tie.kind, tie.distance) { result.status == :needs_referral }
  }

  claim every marriage in result.facts.earlier_marriages {
    if marriage.ending is none { result.status == :needs_referral }
  }

  facts = Facts(rules, register, couple)
  findings = obstacles.find(rules, facts)
    .map(obstacle => finding_for(rules, register, couple, facts.kinship.ties, obstacle))
  prove every one in findings {
    every other in findings {
      if one.names.full == other.names.full {
        one.obstacle.cause.key() == other.obstacle.cause.key()
      }
    }
  }

  unused_permissions = register.permissions.filter(permission => {
    permission.is_for(couple.wedding)
      and not findings.any(finding => finding.is_cleared_by(permission))
  })

  Assessment { couple, status: status_of(findings), facts, findings, unused_permissions }
}
