// Says how two people are related, and how much of that is unknown.
import json { Json }
import ./degrees { Distance, Method }
import ./entries { Id }
import ./family { Family, Gap, Meeting, Person, Way }
import ./marriages { Earlier, Marriage }

// A tie is by adoption if any link in it is. An in-law is a relative of an earlier spouse, by blood
// or adoption, and is as close as they are to that spouse.
pub type Kind = blood | adoption | in_law
pub Kind is Json

// All the ways in which two people are related by one kind of tie at one distance. Full siblings
// have one tie, with a meeting at each parent.
pub data Tie {
  kind: Kind,
  distance: Distance,
  meetings: List<Meeting>,
  // For in-laws, the marriage that relates them. The meetings are then with its spouse.
  marriage: Earlier? = none,
}

// What tells a tie from the couple's other ties.
pub spec data TieKey { kind: Kind, distance: Distance, marriage: Id? }

pub spec fn Tie.key(self) -> TieKey {
  TieKey { kind: @kind, distance: @distance, marriage: @marriage?.id }
}

pub spec fn are_different(ties: [Tie]) -> Bool { ties.all_distinct(tie => tie.key()) }

pub data Ancestry { person: Person, gaps: List<Gap> }

pub data Kinship {
  ties: List<Tie>,  // The fewest links are first. For the order of degrees, see `ties_by_degree`.
  partners: List<Ancestry>,
  earlier_spouses: List<Ancestry>,
}

pub fn Kinship.ancestries(self) -> List<Ancestry> { @partners + @earlier_spouses }

// Which tie is the closest depends on how degrees are counted.
pub fn Kinship.ties_by_degree(self, method: Method) -> List<Tie> {
  @ties.sorted_by(tie => tie.distance.degree(method))
}

fn distance_of(meeting: Meeting) -> Distance {
  Distance(meeting.first_generations, meeting.second_generations)
}

fn kind_of(meeting: Meeting) -> Kind {
  if meeting.is_adoptive { :adoption } else { :blood }
}

// Whether the couple are related in this way. With a marriage, it's its spouse who is kin to the
// partner who wasn't in it.
pub spec fn are_related(
  tree: Family,
  first: Person,
  second: Person,
  marriage: Earlier?,
  way: Way,
) -> Bool {
  earlier = marriage else return tree.relates(first, second, way)
  tree.relates(earlier.spouse, if earlier.partner == first { second } else { first }, way)
}

// Whether a tie has the kind and the distance of this way.
pub spec fn Tie.fits(self, way: Way) -> Bool {
  @distance.nearer == min(way.first_generations, way.second_generations)
    and @distance.farther == max(way.first_generations, way.second_generations)
    and @kind
      == (if @marriage is not none {
        :in_law
      } else if way.is_adoptive {
        :adoption
      } else {
        :blood
      })
}

// A tie has at least one meeting, and the records bear out each of them.
pub spec fn Tie.is_recorded(self, tree: Family, first: Person, second: Person) -> Bool {
  opaque

  @meetings.size > 0 and every meeting in @meetings {
    @fits(meeting.way()) and are_related(tree, first, second, @marriage, meeting.way())
  }
}

pub spec fn Tie.has_way(self, way: Way) -> Bool {
  opaque

  any meeting in @meetings { meeting.way() == way }
}

// Every way in which the couple are related through this marriage, or through none, is in a tie.
pub spec fn misses_no_way(
  ties: [Tie],
  tree: Family,
  first: Person,
  second: Person,
  marriage: Earlier?,
) -> Bool {
  every way: Way {
    if are_related(tree, first, second, marriage, way) {
      any tie in ties { tie.marriage == marriage and tie.has_way(way) }
    }
  }
}

// Whether these are all of a couple's ties, their own and as in-laws, and no others.
pub spec fn are_ties_of(
  ties: [Tie],
  tree: Family,
  all: [Marriage],
  first: Person,
  second: Person,
) -> Bool {
  (every tie in ties {
    tie.is_recorded(tree, first, second)
      and (if tie.marriage is some(marriage) { marriage.is_of_couple(all, first, second) })
  })
    and misses_no_way(ties, tree, first, second, none)
    and every marriage: Earlier {
      if marriage.is_of_couple(all, first, second) {
        misses_no_way(ties, tree, first, second, marriage)
      }
    }
}

fn grouped(meetings: [Meeting]) -> List<Tie> {
  claim every meeting in meetings {
    any tie in result { tie.marriage is none and tie.has_way(meeting.way()) }
  }

  claim are_different(result)

  meetings
    .group_by(meeting => (kind_of(meeting), distance_of(meeting)))
    .map(((kind, distance), group) => Tie { kind, distance, meetings: group })
}

fn own_ties(tree: Family, first: Person, second: Person) -> List<Tie> {
  claim misses_no_way(result, tree, first, second, none)
  claim every tie in result {
    tie.marriage is none and tie.is_recorded(tree, first, second)
  }

  grouped(tree.meetings(first, second))
}

fn in_law_ties(tree: Family, first: Person, second: Person, marriage: Earlier) -> List<Tie> {
  claim misses_no_way(result, tree, first, second, marriage)
  claim every tie in result {
    tie.marriage == marriage and tie.is_recorded(tree, first, second)
  }

  other = if marriage.partner == first { second } else { first }
  tree.meetings(marriage.spouse, other)
    .group_by(distance_of)
    .map((distance, meetings) => Tie { kind: :in_law, distance, meetings, marriage })
}

fn all_in_law_ties(tree: Family, first: Person, second: Person, earlier: [Earlier]) -> List<Tie> {
  claim every marriage in earlier { misses_no_way(result, tree, first, second, marriage) }
  claim every tie in result {
    tie.is_recorded(tree, first, second) and any marriage in earlier { tie.marriage == marriage }
  }

  claim if earlier.all_distinct(marriage => marriage.id) { are_different(result) }

  earlier.flat_map(marriage => in_law_ties(tree, first, second, marriage))
}

// Whether a kinship has the ancestry of both partners and of each earlier spouse, with all its
// gaps.
pub spec fn Kinship.shows_all_gaps(
  self,
  tree: Family,
  all: [Marriage],
  first: Person,
  second: Person,
) -> Bool {
  @partners.size == 2
    and @partners[0].person == first
    and @partners[1].person == second
    and (every shown in @partners { tree.are_gaps_of(shown.gaps, shown.person) })
    and (every shown in @earlier_spouses { tree.are_gaps_of(shown.gaps, shown.person) })
    and every marriage: Earlier {
      if marriage.is_of_couple(all, first, second) {
        any shown in @earlier_spouses { shown.person == marriage.spouse }
      }
    }
}

fn ancestry(tree: Family, person: Person) -> Ancestry {
  claim result.person == person and tree.are_gaps_of(result.gaps, person)

  Ancestry { person, gaps: tree.gaps(person) }
}

fn spouses_ancestries(tree: Family, earlier: [Earlier]) -> List<Ancestry> {
  claim every shown in result { tree.are_gaps_of(shown.gaps, shown.person) }
  claim every marriage in earlier {
    any shown in result { shown.person == marriage.spouse }
  }

  spouses = Set.of(earlier.map(marriage => marriage.spouse)).keys()
  spouses.map(spouse => ancestry(tree, spouse))
}

fn fewest_links_first(ties: [Tie]) -> List<Tie> {
  claim is_permutation(result, ties)

  ties.sorted_by(tie => (tie.distance.degree(:roman), tie.distance.nearer, Int(tie.kind)))
}

fn search(tree: Family, all_marriages: [Marriage], first: Person, second: Person) -> Kinship {
  claim are_ties_of(result.ties, tree, all_marriages, first, second)
  claim result.shows_all_gaps(tree, all_marriages, first, second)
  claim if marriages.have_own_ids(all_marriages) and first != second { are_different(result.ties) }

  earlier = marriages.of_couple(all_marriages, first, second)
  in_laws = all_in_law_ties(tree, first, second, earlier)
  prove every marriage: Earlier {
    if marriage.is_of_couple(all_marriages, first, second) { earlier.has(marriage) }
  }

  ties = own_ties(tree, first, second) + in_laws
  prove are_ties_of(ties, tree, all_marriages, first, second)
  Kinship {
    ties: fewest_links_first(ties),
    partners: [ancestry(tree, first), ancestry(tree, second)],
    earlier_spouses: spouses_ancestries(tree, earlier),
  }
}

// Always searching from the same side gives the same paths, in the same order, for both.
pub fn between(tree: Family, all_marriages: [Marriage], one: Person, other: Person) -> Kinship {
  search(tree, all_marriages, min(one, other), max(one, other))
}

// Kinship comes out the same from either partner.
pub proof fn same_from_either_partner(tree: Family, all: [Marriage], one: Person, other: Person) {
  claim if between(tree, all, one, other) returns found { between(tree, all, other, one) == found }
}
