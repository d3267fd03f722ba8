// Gives each obstacle the names by which a permission or a sent request may refer to it.
import ./degrees { Method }
import ./entries { Id }
import ./kinship { Tie }
import ./names { GapName, MarriageName, Names, ObstacleName, ShortForm, ShortTieName, TieName }
import ./obstacles { Cause }
import ./people { People }
import ./rules { Degree }

// Whether these are the ids of all of a tie's common ancestors and of nobody else, in order.
spec fn are_ancestors_in(ids: [Id], people: People, tie: Tie) -> Bool {
  ids.is_sorted()
    and ids.all_distinct(id => id)
    and (every meeting in tie.meetings {
      any id in ids { people.is_id_of(id, meeting.ancestor) }
    })
    and every id in ids {
      any meeting in tie.meetings { people.is_id_of(id, meeting.ancestor) }
    }
}

fn ancestor_ids(people: People, tie: Tie) -> List<Id> {
  claim are_ancestors_in(result, people, tie)

  var ids = Set<Id>()
  for at, meeting in tie.meetings {
    invariant every done in tie.meetings[..at] {
      any id in ids { people.is_id_of(id, done.ancestor) }
    }

    invariant every id in ids {
      any done in tie.meetings { people.is_id_of(id, done.ancestor) }
    }

    ids.add(people.id(meeting.ancestor))
  }

  ids.keys().sorted()
}

spec fn is_full_name_of(name: ObstacleName, people: People, cause: Cause) -> Bool {
  match cause {
    :tie(tie) => name is :tie(named)
      and named.kind == tie.kind
      and named.marriage == tie.marriage?.id
      and named.generations[0] == tie.distance.nearer
      and named.generations[1] == tie.distance.farther
      and are_ancestors_in(named.through, people, tie)
    :unknown_parents(person, unknown) => name is :unknown_parents(named)
      and people.is_id_of(named.person, person)
      and named.unknown == unknown
    :earlier_marriage(marriage) => name is :earlier_marriage(named) and named.id == marriage.id
    :paper(review) => name is :paper(named) and named == review.paper
  }
}

fn full_name_of(people: People, cause: Cause) -> ObstacleName {
  claim is_full_name_of(result, people, cause)

  match cause {
    :tie(tie) => :tie(TieName {
      kind: tie.kind,
      marriage: tie.marriage?.id,
      through: ancestor_ids(people, tie),
      generations: [tie.distance.nearer, tie.distance.farther],
    })
    :unknown_parents(person, unknown) =>
      :unknown_parents(GapName { person: people.id(person), unknown })
    :earlier_marriage(marriage) => :earlier_marriage(MarriageName { id: marriage.id })
    :paper(review) => :paper(review.paper)
  }
}

spec fn describes(short: ShortTieName, tie: Tie, method: Method) -> Bool {
  short.kind == tie.kind
    and short.line == tie.distance.line()
    and short.degree == tie.distance.degree(method)
}

// Whether a short form stands for this tie: it has the tie's kind, line and degree, and no other of
// the couple's ties has all three.
pub spec fn stands_for(short: ShortTieName, tie: Tie, ties: [Tie], method: Method) -> Bool {
  describes(short, tie, method)
    and every other in ties { other == tie or not describes(short, other, method) }
}

spec fn is_short_form_of(form: ShortForm?, cause: Cause, ties: [Tie], method: Method) -> Bool {
  :tie(tie) = cause else return form is none
  every short: ShortTieName {
    (form == :own(short)) == stands_for(short, tie, ties, method)
      and (form == :ambiguous(short))
        == (describes(short, tie, method) and not stands_for(short, tie, ties, method))
  }
}

fn short_form_of(cause: Cause, ties: [Tie], method: Method) -> ShortForm? {
  claim is_short_form_of(result, cause, ties, method)

  :tie(tie) = cause else return none
  short = ShortTieName {
    kind: tie.kind,
    line: tie.distance.line(),
    degree: try Degree.of(tie.distance.degree(method)),
  }

  is_ambiguous = ties.any(other => {
    other.kind == short.kind
      and other.distance.line() == short.line
      and other.distance.degree(method) == short.degree
      and other != tie
  })

  if is_ambiguous { :ambiguous(short) } else { :own(short) }
}

// Whether these are that obstacle's names, for a couple who have these ties.
pub spec fn are_names_of(
  names: Names,
  cause: Cause,
  people: People,
  ties: [Tie],
  method: Method,
) -> Bool {
  is_full_name_of(names.full, people, cause) and is_short_form_of(names.short, cause, ties, method)
}

pub fn names_of(cause: Cause, people: People, ties: [Tie], method: Method) -> Names {
  claim are_names_of(result, cause, people, ties, method)

  Names { full: full_name_of(people, cause), short: short_form_of(cause, ties, method) }
}
