// Says how two people are related, and how much of that is unknown.
import json { Json }
import ./degrees { Distance }
import ./family { Family, Gap, Meeting, Person }
import ./marriages { Earlier, Marriage }

// A tie is by adoption if any link in it is. An in-law is a relative of an earlier spouse, by blood
// or adoption, and is as close as they are to that spouse.
pub type Kind = blood | adoption | in_law
pub Kind is Json

// All the ways in which two people are related by one kind of tie at one distance. Full siblings
// have one tie, with a meeting at each parent.
pub data Tie {
  kind: Kind,
  distance: Distance,
  meetings: List<Meeting>,
  // For in-laws, the marriage that relates them. The meetings are then with its spouse.
  marriage: Earlier? = none,
}

pub data Ancestry { person: Person, gaps: List<Gap> }

pub data Kinship {
  ties: List<Tie>,  // The closest is first.
  partners: List<Ancestry>,
  earlier_spouses: List<Ancestry>,
}

pub fn Kinship.ancestries(self) -> List<Ancestry> { @partners + @earlier_spouses }

fn distance_of(meeting: Meeting) -> Distance {
  Distance(meeting.first_generations, meeting.second_generations)
}

fn kind_of(meeting: Meeting) -> Kind {
  if meeting.is_adoptive { :adoption } else { :blood }
}

fn own_ties(tree: Family, first: Person, second: Person) -> List<Tie> {
  tree.meetings(first, second)
    .group_by(meeting => (kind_of(meeting), distance_of(meeting)))
    .map(((kind, distance), meetings) => Tie { kind, distance, meetings })
}

fn in_law_ties(tree: Family, marriage: Earlier, other: Person) -> List<Tie> {
  tree.meetings(marriage.spouse, other)
    .group_by(distance_of)
    .map((distance, meetings) => Tie { kind: :in_law, distance, meetings, marriage })
}

fn ancestry(tree: Family, person: Person) -> Ancestry {
  Ancestry { person, gaps: tree.gaps(person) }
}

pub fn between(tree: Family, all_marriages: [Marriage], one: Person, other: Person) -> Kinship {
  // Always searching from the same side gives the same paths, in the same order, for both.
  search(tree, all_marriages, min(one, other), max(one, other))
}

fn search(tree: Family, all_marriages: [Marriage], first: Person, second: Person) -> Kinship {
  var ties = own_ties(tree, first, second), spouses = Set<Person>()
  for marriage in marriages.of_couple(all_marriages, first, second) {
    ties.append(in_law_ties(tree, marriage, if marriage.partner == first { second } else { first }))
    spouses.add(marriage.spouse)
  }

  Kinship {
    ties: ties.sorted_by(tie => (tie.distance.degree(:roman), tie.distance.nearer, Int(tie.kind))),
    partners: [ancestry(tree, first), ancestry(tree, second)],
    earlier_spouses: spouses.map(spouse => ancestry(tree, spouse)),
  }
}

// Kinship comes out the same from either partner.
pub proof fn same_from_either_partner(tree: Family, all: [Marriage], one: Person, other: Person) {
  claim if between(tree, all, one, other) returns found { between(tree, all, other, one) == found }
}
