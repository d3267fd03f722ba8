// Why the searches of the family tree invent nothing and miss nothing.
part of family

spec fn is_step(pair: Pair, link: Link, next: Pair) -> Bool {
  next.is_adoptive == (pair.is_adoptive or link.role == :adoptive)
    and if pair.first.person > pair.second.person {
      next.second == pair.second
        and next.first.person == link.parent
        and next.first.generations == pair.first.generations + 1
    } else {
      next.first == pair.first
        and next.second.person == link.parent
        and next.second.generations == pair.second.generations + 1
    }
}

spec fn has_step(trail: Trail, pair: Pair, link: Link) -> Bool {
  any next: Pair { trail.has(next) and is_step(pair, link, next) }
}

// The search has gone on from this pair by every link.
spec fn Family.is_followed(self, pair: Pair, trail: Trail) -> Bool {
  pair.has_met()
    or (pair.climber() < @links.size
      and every link in @links[pair.climber()] { has_step(trail, pair, link) })
}

spec fn describes(meeting: Meeting, met: Pair) -> Bool {
  meeting.ancestor == met.first.person
    and meeting.ancestor == met.second.person
    and meeting.first_generations == met.first.generations
    and meeting.second_generations == met.second.generations
    and meeting.is_adoptive == met.is_adoptive
}

// The link with which such a line of descent begins.
spec fn Family.first_link(self, person: Int, top: Int, generations: Int, by_birth: Bool) -> Link? {
  if generations <= 0 or not 0 <= person < @links.size { return none }
  @links[person].first_where(link => {
    (if by_birth { link.role != :adoptive })
      and @descends(link.parent, top, generations - 1, by_birth)
  })
}

proof fn line_extends(
  tree: Family,
  person: Int,
  top: Int,
  generations: Int,
  by_birth: Bool,
  link: Link,
  still_by_birth: Bool,
) {
  require tree.descends(person, top, generations, by_birth)
  require 0 <= top < tree.links.size, tree.links[top].has(link)
  require if still_by_birth { by_birth and link.role != :adoptive }

  claim tree.descends(person, link.parent, generations + 1, still_by_birth)
  decreases generations

  if tree.first_link(person, top, generations, by_birth) is some(next) {
    line_extends(tree, next.parent, top, generations - 1, by_birth, link, still_by_birth)
  }
}

// Whoever has been counted is that many generations above the person, by some line.
spec fn Family.are_distances(self, above: [Size?], person: Int) -> Bool {
  every ancestor, distance in above {
    if distance is some(generations) { @descends(person, ancestor, generations, false) }
  }
}

// Each of this child's parents is counted as at most one generation farther up.
spec fn Family.is_settled(self, above: [Size?], child: Int) -> Bool {
  0 <= child < above.size
    and child < @links.size
    and if above[child] is some(generations) {
      every link in @links[child] {
        link.parent < above.size and above[link.parent] is some(known) and known <= generations + 1
      }
    }
}

proof fn line_is_counted(
  tree: Family,
  above: [Size?],
  child: Int,
  counted: Int,
  ancestor: Int,
  generations: Int,
) {
  require every person in 0..above.size { tree.is_settled(above, person) }
  require 0 <= child < above.size, above[child] is some(known) and known <= counted
  require tree.descends(child, ancestor, generations, false)

  claim 0 <= ancestor < above.size
    and above[ancestor] is some(known)
    and known <= counted + generations
  decreases generations

  if tree.first_link(child, ancestor, generations, false) is some(link) {
    line_is_counted(tree, above, link.parent, counted + 1, ancestor, generations - 1)
  }
}
