// Why the searches of the family tree invent nothing and miss nothing.
part of family

// Both of a pair's lines are made of recorded links.
spec fn Family.is_reached(self, start: Pair, pair: Pair) -> Bool {
  @descends(start.first.person, pair.first.person, pair.first.generations, not pair.is_adoptive)
    and @descends(
      start.second.person,
      pair.second.person,
      pair.second.generations,
      not pair.is_adoptive,
    )
}

spec fn is_step(pair: Pair, link: Link, next: Pair) -> Bool {
  next.is_adoptive == (pair.is_adoptive or link.role == :adoptive)
    and if pair.first.person > pair.second.person {
      next.second == pair.second
        and next.first.person == link.parent
        and next.first.generations == pair.first.generations + 1
    } else {
      next.first == pair.first
        and next.second.person == link.parent
        and next.second.generations == pair.second.generations + 1
    }
}

spec fn has_step(trail: Trail, pair: Pair, link: Link) -> Bool {
  any next: Pair { trail.has(next) and is_step(pair, link, next) }
}

// The search has gone on from this pair by every link.
spec fn Family.is_followed(self, pair: Pair, trail: Trail) -> Bool {
  pair.has_met()
    or (pair.climber() < @links.size
      and every link in @links[pair.climber()] { has_step(trail, pair, link) })
}

spec fn describes(meeting: Meeting, met: Pair) -> Bool {
  meeting.ancestor == met.first.person
    and meeting.ancestor == met.second.person
    and meeting.first_generations == met.first.generations
    and meeting.second_generations == met.second.generations
    and meeting.is_adoptive == met.is_adoptive
}

spec fn meets_within(trail: Trail, up: Int, down: Int, by_birth: Bool) -> Bool {
  any met: Pair {
    trail.has(met)
      and met.has_met()
      and met.first.generations <= up
      and met.second.generations <= down
      and (if by_birth { not met.is_adoptive })
  }
}

// The link with which such a line of descent begins.
spec fn Family.first_link(self, person: Int, top: Int, generations: Int, by_birth: Bool) -> Link? {
  if generations <= 0 or not 0 <= person < @links.size { return none }
  @links[person].first_where(link => {
    (if by_birth { link.role != :adoptive })
      and @descends(link.parent, top, generations - 1, by_birth)
  })
}

proof fn line_extends(
  tree: Family,
  person: Int,
  top: Int,
  generations: Int,
  by_birth: Bool,
  link: Link,
  still_by_birth: Bool,
) {
  require tree.descends(person, top, generations, by_birth)
  require 0 <= top < tree.links.size, tree.links[top].has(link)
  require if still_by_birth { by_birth and link.role != :adoptive }

  claim tree.descends(person, link.parent, generations + 1, still_by_birth)
  decreases generations

  if tree.first_link(person, top, generations, by_birth) is some(next) {
    line_extends(tree, next.parent, top, generations - 1, by_birth, link, still_by_birth)
  }
}

proof fn birth_line_is_a_line(tree: Family, person: Int, top: Int, generations: Int) {
  claim if tree.descends(person, top, generations, true) {
    tree.descends(person, top, generations, false)
  }

  decreases generations

  if tree.first_link(person, top, generations, true) is some(link) {
    birth_line_is_a_line(tree, link.parent, top, generations - 1)
  }
}

proof fn step_is_reached(tree: Family, start: Pair, pair: Pair, link: Link, next: Pair) {
  require tree.is_reached(start, pair), is_step(pair, link, next)
  require pair.climber() < tree.links.size, tree.links[pair.climber()].has(link)

  claim tree.is_reached(start, next)

  (from, climbing, other_from, waiting) = if pair.first.person > pair.second.person {
    (start.first.person, pair.first, start.second.person, pair.second)
  } else {
    (start.second.person, pair.second, start.first.person, pair.first)
  }

  line_extends(
    tree,
    from,
    climbing.person,
    climbing.generations,
    not pair.is_adoptive,
    link,
    not next.is_adoptive,
  )
  birth_line_is_a_line(tree, other_from, waiting.person, waiting.generations)
}

proof fn ancestors_come_first(
  tree: Family,
  person: Int,
  ancestor: Int,
  generations: Int,
  by_birth: Bool,
) {
  claim if tree.descends(person, ancestor, generations, by_birth) { ancestor <= person }
  decreases generations

  if tree.first_link(person, ancestor, generations, by_birth) is some(link) {
    ancestors_come_first(tree, link.parent, ancestor, generations - 1, by_birth)
  }
}

// From any pair with a common ancestor, the search follows the climber's line toward that ancestor,
// until the two lines meet there or below.
proof fn lines_meet(
  tree: Family,
  trail: Trail,
  pair: Pair,
  ancestor: Int,
  up: Int,
  down: Int,
  by_birth: Bool,
) {
  require every reached, _ in trail { tree.is_followed(reached, trail) }
  require trail.has(pair), if by_birth { not pair.is_adoptive }
  require tree.descends(pair.first.person, ancestor, up, by_birth)
  require tree.descends(pair.second.person, ancestor, down, by_birth)

  claim meets_within(trail, pair.first.generations + up, pair.second.generations + down, by_birth)
  decreases up + down

  if pair.has_met() { return }
  ancestors_come_first(tree, pair.first.person, ancestor, up, by_birth)
  ancestors_come_first(tree, pair.second.person, ancestor, down, by_birth)
  is_first = pair.first.person > pair.second.person
  (next_up, next_down) = if is_first { (up - 1, down) } else { (up, down - 1) }
  if tree.first_link(pair.climber(), ancestor, if is_first { up } else { down }, by_birth)
        is some(link)
      and trail.keys().first_where(next => is_step(pair, link, next)) is some(next) {
    lines_meet(tree, trail, next, ancestor, next_up, next_down, by_birth)
  }
}

// Whoever has been counted is that many generations above the person, by some line.
spec fn Family.are_distances(self, above: [Size?], person: Int) -> Bool {
  every ancestor, distance in above {
    if distance is some(generations) { @descends(person, ancestor, generations, false) }
  }
}

// Each of this child's parents is counted as at most one generation farther up.
spec fn Family.is_settled(self, above: [Size?], child: Int) -> Bool {
  0 <= child < above.size
    and child < @links.size
    and if above[child] is some(generations) {
      every link in @links[child] {
        link.parent < above.size and above[link.parent] is some(known) and known <= generations + 1
      }
    }
}

proof fn line_is_counted(
  tree: Family,
  above: [Size?],
  child: Int,
  counted: Int,
  ancestor: Int,
  generations: Int,
) {
  require every person in 0..above.size { tree.is_settled(above, person) }
  require 0 <= child < above.size, above[child] is some(known) and known <= counted
  require tree.descends(child, ancestor, generations, false)

  claim 0 <= ancestor < above.size
    and above[ancestor] is some(known)
    and known <= counted + generations
  decreases generations

  if tree.first_link(child, ancestor, generations, false) is some(link) {
    line_is_counted(tree, above, link.parent, counted + 1, ancestor, generations - 1)
  }
}
