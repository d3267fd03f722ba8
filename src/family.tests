fn child_of(father: Person, mother: Person) -> List<Link> {
  [Link { parent: father, role: :father }, Link { parent: mother, role: :mother }]
}

// Each number picks one of the people who are already in the tree.
data Birth { father: u8?, mother: u8?, adoptive: u8? }
type Births = List<Birth> where it.size <= 9

fn family_of(births: [Birth]) -> Family {
  var family = Family()
  _ = family.add([])
  for birth in births {
    var links = List<Link>()
    picks = [
      (birth.father, Role.father),
      (birth.mother, Role.mother),
      (birth.adoptive, Role.adoptive),
    ]
    for (pick, role) in picks {
      if pick is some(n) {
        links.push(Link { parent: Int(n) % family.links.size, role })
      }
    }

    _ = family.add(links)
  }

  family
}

// The model lists every line upward from a person, and whether it crosses an adoption.
fn all_lines(family: Family, person: Person) -> List<(List<Person>, Bool)> {
  start: List<Person> = [person]
  var lines: List<(List<Person>, Bool)> = [(start, false)]
  for link in family.links[person] {
    for (above, is_adoptive) in all_lines(family, link.parent) {
      lines.push((start + above, is_adoptive or link.role == :adoptive))
    }
  }

  lines
}

fn model_meetings(family: Family, first: Person, second: Person) -> List<Meeting> {
  var meetings = List<Meeting>()
  for (up, up_is_adoptive) in all_lines(family, first) {
    for (down, down_is_adoptive) in all_lines(family, second) {
      if up.last() != down.last() or up.count(person => down.has(person)) > 1 { continue }
      meetings.push(Meeting {
        ancestor: up[up.size - 1],
        first_generations: up.size - 1,
        second_generations: down.size - 1,
        is_adoptive: up_is_adoptive or down_is_adoptive,
        path: up + down[..down.size - 1].reversed(),
      })
    }
  }

  meetings
}

test "meetings are those found by trying every two lines" (births: Births) {
  family = family_of(births)
  for first in 0..family.links.size {
    for second in 0..family.links.size {
      found = family.meetings(first, second)
      model = model_meetings(family, first, second)
      expect found.all(meeting => model.has(meeting))
      ways = Set.of(model.map(meeting => Meeting { ..meeting, path: [] }))
      expect Set.of(found.map(meeting => Meeting { ..meeting, path: [] })) == ways
      expect found.size == ways.size
    }
  }
}

test "siblings meet at their parents, and not again at their grandparents" {
  var family = Family()
  father = family.add(child_of(family.add([]), family.add([])))
  mother = family.add([])
  brother = family.add(child_of(father, mother))
  sister = family.add(child_of(father, mother))
  expect family.meetings(brother, sister).map(meeting => meeting.path).sorted()
    == [[brother, father, sister], [brother, mother, sister]]
}

test "a hundred generations of intermarriage don't multiply the work" {
  var family = Family()
  var man = family.add([]), woman = family.add([])
  for _ in 0..100 {
    parents = child_of(man, woman)
    man = family.add(parents)
    woman = family.add(parents)
  }

  expect family.meetings(man, woman).size == 200
}

test "gaps are those found by following every line" (births: Births) {
  family = family_of(births)
  for person in 0..family.links.size {
    lines = all_lines(family, person).map(((line, _)) => copy line)
    var model = List<Gap>()
    for ancestor in 0..family.links.size {
      shortest =
        lines.filter(line => line.last() == ancestor).map(line => line.size).min() else continue
      roles = family.links[ancestor].map(link => link.role)
      if roles.has(:father) and roles.has(:mother) { continue }
      unknown: Unknown = if roles.has(:father) {
        :mother
      } else if roles.has(:mother) {
        :father
      } else {
        :both
      }

      model.push(Gap { person: ancestor, generations: shortest - 1, unknown })
    }

    expect family.gaps(person) == model.sorted_by(gap => gap.generations)
    expect not model.is_empty()
  }
}

test "an adoptive parent leaves the birth parents unknown" {
  var family = Family()
  guardian = family.add([])
  child = family.add([Link { parent: guardian, role: :adoptive }])
  expect family.gaps(child) == [
    Gap { person: child, generations: 0, unknown: :both },
    Gap { person: guardian, generations: 1, unknown: :both },
  ]
}
