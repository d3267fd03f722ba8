// The people in the register, with their ids, their names and their places in the family tree.
import graph
import json { Json }
import unicode
import ./entries { Id, Label, Mistake }
import ./family { Family, Link, Person, Role }

// A parent who is left out is unknown. A father or mother who is in `adopted_by` too, as when they
// adopt with a stepparent, counts only as a birth parent.
pub data PersonEntry {
  id: Id,
  name: Label,
  father: Id? = none,
  mother: Id? = none,
  adopted_by: List<Id> = [],
}

pub PersonEntry is Json

spec fn PersonEntry.has_parent(self, id: Str, role: Role) -> Bool {
  match role {
    :father => @father == id
    :mother => @mother == id
    :adoptive => @father != id and @mother != id and any parent in @adopted_by { parent == id }
  }
}

fn PersonEntry.parents(self) -> List<(Text, Role)> {
  claim every parent in result { @has_parent(parent.0, parent.1) }
  claim every id: Text, role: Role {
    if @has_parent(id, role) {
      any parent in result { parent.0 == id and parent.1 == role }
    }
  }

  var parents = List<(Text, Role)>()
  if @father is some(id) { parents.push((id, :father)) }
  if @mother is some(id) { parents.push((id, :mother)) }
  adopters = @adopted_by.filter(id => @father != id and @mother != id)
  for id in adopters { parents.push((id, :adoptive)) }
  parents
}

pub type People {
  pub readonly family: Family,
  // Both are in the order of the family tree.
  ids: Set<Text>,
  names: List<Text>,
}
  claim every links in @family.links { adopts_no_own_child(links) }

// A birth link never counts as an adoption too.
spec fn adopts_no_own_child(links: [Link]) -> Bool {
  every adoption in links {
    every link in links {
      if adoption.role == :adoptive and link.parent == adoption.parent { link.role == :adoptive }
    }
  }
}

// Whether these links lead to all of the parents that an entry names, and to nobody else.
spec fn are_links_of(links: [Link], entry: PersonEntry, ids: Set<Text>) -> Bool {
  opaque

  (every link in links {
    link.parent < ids.size and entry.has_parent(ids.items()[link.parent].key, link.role)
  })
    and every id: Text, role: Role {
      if entry.has_parent(id, role) {
        any link in links {
          link.role == role and link.parent < ids.size and ids.items()[link.parent].key == id
        }
      }
    }
}

fn links_of(entry: PersonEntry, ids: Set<Text>) -> List<Link> {
  claim are_links_of(result, entry, ids)

  entry.parents().map(((parent, role)) => Link {
    parent: ids.position(parent) else panic("every parent has an entry"),
    role,
  })
}

// Whether everyone in the tree has just one entry, and is linked to just the parents that it names.
pub spec fn People.are_as_entered(self, entries: [PersonEntry]) -> Bool {
  entries.all_distinct(entry => entry.id)
    and @family.links.size == @ids.size
    and every person, links in @family.links {
      any entry in entries {
        @is_id_of(entry.id, person) and are_links_of(links, entry, @ids)
      }
    }
}

// The entries may be in any order.
pub fn People.new(entries: [PersonEntry]) -> People {
  claim if succeeds { result.are_as_entered(entries) }

  var by_id = Map<Text, PersonEntry>()
  for at, entry in entries {
    invariant entries[..at].all_distinct(earlier => earlier.id)
    invariant every earlier in entries[..at] { by_id.has(earlier.id) }
    invariant every id, kept in by_id { kept.id == id and entries.has(kept) }

    if by_id.put(entry.id, entry) is not none { fail Mistake.repeated_id(entry.id) }
  }

  ids = Set.of(parents_first(by_id))
  var tree = Family()
  for person in 0..ids.size {
    invariant tree.links.size == person
    invariant every added, links in tree.links {
      any entry in entries {
        ids.key_at(added) == entry.id and are_links_of(links, entry, ids)
      }
    }

    // allow(slow-guard): it looks at one person's parents.
    _ = tree.add(links_of(by_id[ids.key_at(person)], ids))
  }

  People { family: tree, ids, names: distinct_names(ids.map(id => copy by_id[id])) }
}

fn parents_first(by_id: Map<Text, PersonEntry>) -> List<Text> {
  var edges = List<(Text, Text)>()
  for id, entry in by_id {
    if entry.father is not none and entry.father == entry.mother {
      fail Mistake.same_father_and_mother(id)
    }

    for (parent, _) in entry.parents() {
      if not by_id.has(parent) { fail Mistake.unknown_person(parent) }
      edges.push((id, parent))
    }
  }

  match graph.dependency_order<Text>(by_id.keys(), edges) {
    :sorted(ids) => ids
    :cycle(ids) => fail Mistake.own_ancestor(ids[0])
  }
}

// Namesakes are common in a village, so each is told apart by their id.
fn distinct_names(entries: [PersonEntry]) -> List<Text> {
  var counts = Map<Text, Int>()
  for entry in entries { counts.increment(unicode.name_key(entry.name)) }
  entries.map(entry => {
    if counts[unicode.name_key(entry.name)] > 1 {
      "{entry.name} ({entry.id})"
    } else {
      "{entry.name}"
    }
  })
}

pub fn People.has(self, id: Str) -> Bool { @ids.has(id) }

pub fn People.find(self, id: Str) -> Person {
  claim if succeeds { @is_id_of(id, result) }

  @ids.position(id) else fail Mistake.unknown_person(id)
}

// Whether two ids are those of these two different people.
pub spec fn People.are_two(self, ids: [Id; 2], first: Person, second: Person) -> Bool {
  @is_id_of(ids[0], first) and @is_id_of(ids[1], second) and first != second
}

pub fn People.find_two(self, ids: [Id; 2]) -> (Person, Person) {
  claim if succeeds { @are_two(ids, result.0, result.1) }

  if ids[0] == ids[1] { fail Mistake.paired_with_self(ids[0]) }
  (@find(ids[0]), @find(ids[1]))
}

// Whether this is the id of the person at that place in the tree.
pub spec fn People.is_id_of(self, id: Str, person: Int) -> Bool {
  0 <= person < @ids.size and @ids.items()[person].key == id
}

pub fn People.id(self, person: Person) -> Id {
  claim @is_id_of(result, person)

  @ids.key_at(person)
}

pub fn People.name(self, person: Person) -> Str { @names[person] }
