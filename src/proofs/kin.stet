// Why two people are kin just when they share an ancestor.
part of family

proof fn line_descends(tree: Family, line: Descent, at: Int, by_birth: Bool) {
  require tree.records(line), 0 <= at <= line.links.size, not (by_birth and line.is_adoptive())

  claim tree.descends(line.person_at(at), line.top(), line.links.size - at, by_birth)
  decreases line.links.size - at

  if at < line.links.size { line_descends(tree, line, at + 1, by_birth) }
}

proof fn ancestors_come_first(
  tree: Family,
  person: Int,
  ancestor: Int,
  generations: Int,
  by_birth: Bool,
) {
  claim if tree.descends(person, ancestor, generations, by_birth) { ancestor <= person }
  decreases generations

  if tree.first_link(person, ancestor, generations, by_birth) is some(link) {
    ancestors_come_first(tree, link.parent, ancestor, generations - 1, by_birth)
  }
}

// From any pair with a common ancestor, the climber's line leads toward that ancestor, until the
// two lines meet there or below. `up` and `down` count from the start.
proof fn lines_meet(
  tree: Family,
  start: Pair,
  pair: Pair,
  ancestor: Int,
  up: Size,
  down: Size,
  by_birth: Bool,
) {
  spec (up_left, down_left) = (up - pair.first.generations, down - pair.second.generations)

  require tree.is_traced(start, pair), if by_birth { not pair.is_adoptive }
  require tree.descends(pair.first.person, ancestor, up_left, by_birth)
  require tree.descends(pair.second.person, ancestor, down_left, by_birth)

  claim tree.relates_within(start.first.person, start.second.person, up, down, by_birth)

  decreases up_left + down_left

  if pair.has_met() {
    prove tree.relates(start.first.person, start.second.person, Way {
      ancestor: pair.first.person,
      first_generations: pair.first.generations,
      second_generations: pair.second.generations,
      is_adoptive: pair.is_adoptive,
    })

    return
  }

  ancestors_come_first(tree, pair.first.person, ancestor, up_left, by_birth)
  ancestors_come_first(tree, pair.second.person, ancestor, down_left, by_birth)
  left = if pair.first.person > pair.second.person { up_left } else { down_left }
  if tree.first_link(pair.climber(), ancestor, left, by_birth) is some(link) {
    next = pair.after(link)
    step_is_traced(tree, start, pair, link, next)
    lines_meet(tree, start, next, ancestor, up, down, by_birth)
  }
}
