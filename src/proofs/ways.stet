// Why the search finds just the ways in which two people are kin.
part of family

// The two lines lead from the start to the pair. Everyone whom they've passed is on just one of
// them, and is later in the tree than both of the pair, so neither line can come back to them.
spec fn Family.traces(self, start: Pair, pair: Pair, up: Descent, down: Descent) -> Bool {
  up.from == start.first.person
    and down.from == start.second.person
    and @records(up)
    and @records(down)
    and up.top() == pair.first.person
    and down.top() == pair.second.person
    and up.links.size == pair.first.generations
    and down.links.size == pair.second.generations
    and pair.is_adoptive == (up.is_adoptive() or down.is_adoptive())
    and (every i in 0..up.links.size { up.person_at(i) > pair.climber() })
    and (every j in 0..down.links.size { down.person_at(j) > pair.climber() })
    and every i in 0..up.links.size {
      every j in 0..down.links.size { up.person_at(i) != down.person_at(j) }
    }
}

spec fn Family.is_traced(self, start: Pair, pair: Pair) -> Bool {
  opaque

  any up: Descent, down: Descent { @traces(start, pair, up, down) }
}

proof fn start_is_traced(tree: Family, start: Pair) {
  require start.first.generations == 0, start.second.generations == 0, not start.is_adoptive

  claim tree.is_traced(start, start)

  up = Descent { from: start.first.person, links: [] }
  down = Descent { from: start.second.person, links: [] }
  prove tree.traces(start, start, up, down)
}

spec fn Descent.extended(self, link: Link) -> Descent {
  claim result.from == @from and result.links.size == @links.size + 1
  claim every at in 0..=@links.size { result.person_at(at) == @person_at(at) }
  claim result.top() == link.parent
  claim result.is_adoptive() == (@is_adoptive() or link.role == :adoptive)

  Descent { from: @from, links: @links + [link] }
}

proof fn lines_step(
  tree: Family,
  start: Pair,
  pair: Pair,
  link: Link,
  next: Pair,
  up: Descent,
  down: Descent,
) {
  require tree.traces(start, pair, up, down), is_step(pair, link, next), not pair.has_met()
  require pair.climber() < tree.links.size, tree.links[pair.climber()].has(link)

  claim tree.is_traced(start, next)

  if pair.first.person > pair.second.person {
    prove tree.traces(start, next, up.extended(link), down)
  } else {
    prove tree.traces(start, next, up, down.extended(link))
  }
}

proof fn step_is_traced(tree: Family, start: Pair, pair: Pair, link: Link, next: Pair) {
  require tree.is_traced(start, pair), is_step(pair, link, next), not pair.has_met()
  require pair.climber() < tree.links.size, tree.links[pair.climber()].has(link)

  claim tree.is_traced(start, next)

  prove every up: Descent, down: Descent {
    if tree.traces(start, pair, up, down) { tree.is_traced(start, next) }
  } by {
    lines_step(tree, start, pair, link, next, up, down)
  }
}

proof fn meeting_is_a_way(tree: Family, trail: Trail, start: Pair, meeting: Meeting) {
  require every pair, _ in trail { tree.is_traced(start, pair) }
  require any met: Pair { trail.has(met) and describes(meeting, met) }

  claim tree.relates(start.first.person, start.second.person, meeting.way())
}

spec fn has_way(trail: Trail, way: Way) -> Bool {
  any met: Pair {
    trail.has(met)
      and met.first.person == way.ancestor
      and met.second.person == way.ancestor
      and met.first.generations == way.first_generations
      and met.second.generations == way.second_generations
      and met.is_adoptive == way.is_adoptive
  }
}

proof fn top_comes_first(tree: Family, line: Descent, at: Int) {
  require tree.records(line), 0 <= at <= line.links.size

  claim line.top() <= line.person_at(at)
  decreases line.links.size - at

  if at < line.links.size { top_comes_first(tree, line, at + 1) }
}

spec fn Descent.is_adoptive_below(self, generations: Int) -> Bool {
  any at, link in @links { at < generations and link.role == :adoptive }
}

// From any pair that's on two joined lines, the search follows them to their top. The climber is
// never there already, since the top comes first in the tree.
proof fn lines_are_followed(
  tree: Family,
  trail: Trail,
  pair: Pair,
  up: Descent,
  down: Descent,
  way: Way,
) {
  require every reached, _ in trail { tree.is_followed(reached, trail) }
  require trail.has(pair), tree.joins(up, down), way.is_made_of(up, down)
  require pair.first.generations <= up.links.size, pair.second.generations <= down.links.size
  require pair.first.person == up.person_at(pair.first.generations)
  require pair.second.person == down.person_at(pair.second.generations)
  require pair.is_adoptive
    == (up.is_adoptive_below(pair.first.generations)
      or down.is_adoptive_below(pair.second.generations))

  claim has_way(trail, way)
  decreases up.links.size + down.links.size - pair.first.generations - pair.second.generations

  if pair.has_met() { return }
  top_comes_first(tree, up, pair.first.generations)
  top_comes_first(tree, down, pair.second.generations)
  link = if pair.first.person > pair.second.person {
    up.links[pair.first.generations]
  } else {
    down.links[pair.second.generations]
  }

  prove has_step(trail, pair, link)
  if trail.keys().first_where(next => is_step(pair, link, next)) is some(next) {
    lines_are_followed(tree, trail, next, up, down, way)
  }
}

proof fn way_is_met(tree: Family, trail: Trail, start: Pair, way: Way) {
  require every reached, _ in trail { tree.is_followed(reached, trail) }
  require start.first.generations == 0, start.second.generations == 0, not start.is_adoptive
  require trail.has(start), tree.relates(start.first.person, start.second.person, way)

  claim has_way(trail, way)

  prove every up: Descent, down: Descent {
    if up.from == start.first.person
        and down.from == start.second.person
        and tree.joins(up, down)
        and way.is_made_of(up, down) {
      has_way(trail, way)
    }
  } by {
    lines_are_followed(tree, trail, start, up, down, way)
  }
}
