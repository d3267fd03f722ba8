// The people in the register, with their ids, their names and their places in the family tree.
import graph
import json { Json }
import unicode
import ./entries { Id, Label, Mistake }
import ./family { Family, Link, Person, Role }

// A parent who is left out is unknown.
pub data PersonEntry {
  id: Id,
  name: Label,
  father: Id? = none,
  mother: Id? = none,
  adopted_by: List<Id> = [],
}

pub PersonEntry is Json

fn PersonEntry.parents(self) -> List<(Text, Role)> {
  var parents = List<(Text, Role)>()
  if @father is some(id) { parents.push((id, :father)) }
  if @mother is some(id) { parents.push((id, :mother)) }
  for id in @adopted_by { parents.push((id, :adoptive)) }
  parents
}

pub type People {
  pub readonly family: Family,
  // Both are in the order of the family tree.
  ids: Set<Text>,
  names: List<Text>,
}

// The entries may be in any order.
pub fn People.new(entries: [PersonEntry]) -> People {
  var by_id = Map<Text, PersonEntry>()
  for entry in entries {
    if by_id.put(entry.id, entry) is not none { fail Mistake.repeated_id(entry.id) }
  }

  ids = Set.of(parents_first(by_id))
  var tree = Family()
  for id in ids {
    // allow(slow-guard): it looks at one person's parents.
    _ = tree.add(by_id[id].parents().map(((parent, role)) => Link {
      parent: ids.position(parent) else panic("every parent has an entry"),
      role,
    }))
  }

  People { family: tree, ids, names: distinct_names(ids.map(id => copy by_id[id])) }
}

fn parents_first(by_id: Map<Text, PersonEntry>) -> List<Text> {
  var edges = List<(Text, Text)>()
  for id, entry in by_id {
    if entry.father is not none and entry.father == entry.mother {
      fail Mistake.same_father_and_mother(id)
    }

    for (parent, _) in entry.parents() {
      if not by_id.has(parent) { fail Mistake.unknown_person(parent) }
      edges.push((id, parent))
    }
  }

  match graph.dependency_order<Text>(by_id.keys(), edges) {
    :sorted(ids) => ids
    :cycle(ids) => fail Mistake.own_ancestor(ids[0])
  }
}

// Namesakes are common in a village, so each is told apart by their id.
fn distinct_names(entries: [PersonEntry]) -> List<Text> {
  var counts = Map<Text, Int>()
  for entry in entries { counts.increment(unicode.name_key(entry.name)) }
  entries.map(entry => {
    if counts[unicode.name_key(entry.name)] > 1 {
      "{entry.name} ({entry.id})"
    } else {
      "{entry.name}"
    }
  })
}

pub fn People.has(self, id: Str) -> Bool { @ids.has(id) }

pub fn People.find(self, id: Str) -> Person {
  @ids.position(id) else fail Mistake.unknown_person(id)
}

pub fn People.find_two(self, ids: [Id; 2]) -> (Person, Person) {
  if ids[0] == ids[1] { fail Mistake.paired_with_self(ids[0]) }
  (@find(ids[0]), @find(ids[1]))
}

// Whether this is the id of the person at that place in the tree.
pub spec fn People.is_id_of(self, id: Str, person: Int) -> Bool {
  0 <= person < @ids.size and @ids.key_at(person) == id
}

pub fn People.id(self, person: Person) -> Id {
  claim @is_id_of(result, person)

  @ids.key_at(person)
}

pub fn People.name(self, person: Person) -> Str { @names[person] }
