// Says how two people are related.
import json { Json }
import ./degrees { Distance }
import ./family { Family, Meeting, Person }

// A tie is by adoption if any link in it is.
pub type Kind = blood | adoption
pub Kind is Json

// All the ways in which two people are related by one kind of tie at one distance. Full siblings
// have one tie, with a meeting at each parent.
pub data Tie { kind: Kind, distance: Distance, meetings: List<Meeting> }

fn distance_of(meeting: Meeting) -> Distance {
  Distance(meeting.first_generations, meeting.second_generations)
}

fn kind_of(meeting: Meeting) -> Kind {
  if meeting.is_adoptive { :adoption } else { :blood }
}

// Returns the ties of blood and adoption between two people, with the closest first.
pub fn ties(tree: Family, one: Person, other: Person) -> List<Tie> {
  // Always searching from the same side gives the same paths, in the same order, for both.
  meetings = tree.meetings(min(one, other), max(one, other))
  meetings
    .group_by(meeting => (kind_of(meeting), distance_of(meeting)))
    .map(((kind, distance), group) => Tie { kind, distance, meetings: group })
    .sorted_by(tie => (tie.distance.degree(:roman), tie.distance.nearer, Int(tie.kind)))
}

// Kinship comes out the same from either partner.
pub proof fn same_from_either_partner(tree: Family, one: Person, other: Person) {
  require one < tree.size(), other < tree.size()

  claim ties(tree, one, other) == ties(tree, other, one)
}
