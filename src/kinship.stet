// Says how two people are related, and how much of that is unknown.
import json { Json }
import ./degrees { Distance }
import ./family { Family, Gap, Meeting, Person }
import ./marriages { Earlier, Marriage }

// A tie is by adoption if any link in it is. An in-law is a relative of an earlier spouse, by blood
// or adoption, and is as close as they are to that spouse.
pub type Kind = blood | adoption | in_law
pub Kind is Json

// All the ways in which two people are related by one kind of tie at one distance. Full siblings
// have one tie, with a meeting at each parent.
pub data Tie {
  kind: Kind,
  distance: Distance,
  meetings: List<Meeting>,
  // For in-laws, the marriage that relates them. The meetings are then with its spouse.
  marriage: Earlier? = none,
}

pub data Ancestry { person: Person, gaps: List<Gap> }

pub data Kinship {
  ties: List<Tie>,  // The closest is first.
  partners: List<Ancestry>,
  earlier_spouses: List<Ancestry>,
}

pub fn Kinship.ancestries(self) -> List<Ancestry> { @partners + @earlier_spouses }

fn distance_of(meeting: Meeting) -> Distance {
  Distance(meeting.first_generations, meeting.second_generations)
}

fn kind_of(meeting: Meeting) -> Kind {
  if meeting.is_adoptive { :adoption } else { :blood }
}

// Whether there's a tie of the couple's own that's no farther than this.
pub spec fn has_tie_within(ties: [Tie], up: Int, down: Int, by_birth: Bool) -> Bool {
  any tie in ties {
    tie.distance.nearer <= min(up, down)
      and tie.distance.farther <= max(up, down)
      and (tie.kind == :blood or (tie.kind == :adoption and not by_birth))
  }
}

// If two people share a recorded ancestor, they have a tie that's at least that close. It's a tie
// of blood if they both descend from that ancestor by birth.
pub spec fn misses_no_ancestor(ties: [Tie], tree: Family, one: Person, other: Person) -> Bool {
  every ancestor: Person, up: Size, down: Size, by_birth: Bool {
    if tree.descends(one, ancestor, up, by_birth)
        and tree.descends(other, ancestor, down, by_birth) {
      has_tie_within(ties, up, down, by_birth)
    }
  }
}

fn grouped(meetings: [Meeting]) -> List<Tie> {
  claim every meeting in meetings {
    has_tie_within(
      result,
      meeting.first_generations,
      meeting.second_generations,
      not meeting.is_adoptive,
    )
  }

  meetings
    .group_by(meeting => (kind_of(meeting), distance_of(meeting)))
    .map(((kind, distance), group) => Tie { kind, distance, meetings: group })
}

fn own_ties(tree: Family, first: Person, second: Person) -> List<Tie> {
  claim misses_no_ancestor(result, tree, first, second)

  grouped(tree.meetings(first, second))
}

fn in_law_ties(tree: Family, marriage: Earlier, other: Person) -> List<Tie> {
  tree.meetings(marriage.spouse, other)
    .group_by(distance_of)
    .map((distance, meetings) => Tie { kind: :in_law, distance, meetings, marriage })
}

fn ancestry(tree: Family, person: Person) -> Ancestry {
  Ancestry { person, gaps: tree.gaps(person) }
}

pub fn between(tree: Family, all_marriages: [Marriage], one: Person, other: Person) -> Kinship {
  claim misses_no_ancestor(result.ties, tree, one, other)

  // Always searching from the same side gives the same paths, in the same order, for both.
  search(tree, all_marriages, min(one, other), max(one, other))
}

fn closest_first(ties: [Tie]) -> List<Tie> {
  ties.sorted_by(tie => (tie.distance.degree(:roman), tie.distance.nearer, Int(tie.kind)))
}

fn search(tree: Family, all_marriages: [Marriage], first: Person, second: Person) -> Kinship {
  claim misses_no_ancestor(result.ties, tree, first, second)

  earlier = marriages.of_couple(all_marriages, first, second)
  in_laws = earlier.flat_map(marriage => {
    in_law_ties(tree, marriage, if marriage.partner == first { second } else { first })
  })

  spouses = Set.of(earlier.map(marriage => marriage.spouse))
  Kinship {
    ties: closest_first(own_ties(tree, first, second) + in_laws),
    partners: [ancestry(tree, first), ancestry(tree, second)],
    earlier_spouses: spouses.map(spouse => ancestry(tree, spouse)),
  }
}

// Kinship comes out the same from either partner.
pub proof fn same_from_either_partner(tree: Family, all: [Marriage], one: Person, other: Person) {
  claim if between(tree, all, one, other) returns found { between(tree, all, other, one) == found }
}
