// Puts what the library found into words.
import ./degrees { Distance, Method }
import ./family { Gap, Meeting, Person, Unknown }
import ./kinship { Ancestry, Kind, Tie }
import ./people { People }
import ./register { Register }
import ./rules { Rules, Ruling }

table kind_words(kind: Kind) -> Str {
  :blood    => "related by blood"
  :adoption => "related by adoption"
  :in_law   => "related by an earlier marriage"
}

table ruling_words(ruling: Ruling) -> Str {
  :allowed    => "no obstacle"
  :permission => "needs permission"
  :forbidden  => "forbidden by the rules"
}

table unknown_words(unknown: Unknown) -> Str {
  :father => "the father of"
  :mother => "the mother of"
  :both   => "both parents of"
}

fn names(people: People, persons: [Person]) -> List<Text> {
  persons.map(person => "{people.name(person)}")
}

fn tie_words(tie: Tie, method: Method) -> Text {
  "{kind_words(tie.kind)} in degree {tie.distance.degree(method)} of the {tie.distance.line().name} line"
}

// The people on each side of the common ancestor.
fn sides(meeting: Meeting) -> (List<Person>, List<Person>) {
  at = meeting.first_generations
  (copy meeting.path[..at], copy meeting.path[at + 1..])
}

// Draws each path with its arrows pointing from child to parent. Ancestors who are reached through
// the same children share a line.
fn path_lines(people: People, tie: Tie) -> List<Text> {
  paths = tie.meetings.group_by(sides).map(((up, down), meetings) => {
    var line = ""
    for person in up { line.add("{people.name(person)} -> ") }
    line.add(names(people, meetings.map(meeting => meeting.ancestor)).sorted().join(" and "))
    for person in down { line.add(" <- {people.name(person)}") }
    line
  })

  marriage = tie.marriage else return paths
  wed: List<Text> = ["{people.name(marriage.partner)} married {people.name(marriage.spouse)}"]
  wed + paths
}

fn gap_words(people: People, gap: Gap) -> Text {
  "{unknown_words(gap.unknown)} {people.name(gap.person)}"
}

fn ancestry_line(people: People, ancestry: Ancestry) -> Text {
  places = ancestry.gaps.map(gap => gap_words(people, gap)).join("; ")
  "Unknown in the ancestry of {people.name(ancestry.person)}: {places}."
}

// The records can't show that two people are unrelated, so no report says that they are.
const no_tie = "No tie is recorded, but unknown ancestry may hide one."

// Describes every tie between two people, and where their ancestry is unknown.
pub fn relationship(rules: Rules, register: Register, one: Person, other: Person) -> Text {
  var text = ""
  found = register.kinship(one, other)
  if found.ties.is_empty() { text.add("{no_tie}\n") }
  for tie in found.ties {
    ruling = ruling_words(rules.ruling_on(tie.kind, tie.distance))
    text.add("They are {tie_words(tie, rules.counting)}: {ruling}.\n")
    for line in path_lines(register.people, tie) { text.add("  {line}\n") }
  }

  for ancestry in found.ancestries() { text.add("{ancestry_line(register.people, ancestry)}\n") }
  text
}
