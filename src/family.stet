// The family tree, and the searches through it. People here are only numbers, so nothing that this
// module finds can depend on a name.
import json { Json }

part proofs/family, proofs/kin, proofs/ways

// A person's position in the tree.
pub type Person = Size

pub type Role = father | mother | adoptive
pub data Link { parent: Person, role: Role }

// Parents come before their children, so nobody is their own ancestor.
pub type Family { pub readonly links: List<List<Link>> = [] }
  claim every child, links in @links {
    every link in links { link.parent < child }
  }

pub fn Family.new() -> Family { Family {} }

// Adds a person whose recorded parents are already in the tree.
pub fn Family.add(edit self, take links: List<Link>) -> Person {
  require links.all(link => link.parent < @links.size)

  @links.push(links)
  @links.size - 1
}

// Whether just so many recorded links lead up from a person to an ancestor. With `by_birth`, none
// of them may be an adoption.
pub spec fn Family.descends(
  self,
  person: Int,
  ancestor: Int,
  generations: Int,
  by_birth: Bool,
) -> Bool {
  decreases generations

  if generations <= 0 { return generations == 0 and person == ancestor }
  0 <= person < @links.size and any link in @links[person] {
    (if by_birth { link.role != :adoptive })
      and @descends(link.parent, ancestor, generations - 1, by_birth)
  }
}

// A line of descent, as the links that lead up from a person, one for each generation.
pub spec data Descent { from: Int, links: List<Link> }

pub spec fn Descent.person_at(self, generations: Int) -> Int {
  if 0 < generations <= @links.size { @links[generations - 1].parent } else { @from }
}

pub spec fn Descent.top(self) -> Int { @person_at(@links.size) }

pub spec fn Descent.is_adoptive(self) -> Bool { @links.any(link => link.role == :adoptive) }

pub spec fn Family.records(self, line: Descent) -> Bool {
  every at, link in line.links {
    0 <= line.person_at(at) < @links.size and @links[line.person_at(at)].has(link)
  }
}

// What it means to be kin: two recorded lines end at one ancestor, and share nobody below. That's
// why siblings aren't also cousins through their grandparents.
pub spec fn Family.joins(self, up: Descent, down: Descent) -> Bool {
  @records(up) and @records(down) and every i in 0..=up.links.size {
    every j in 0..=down.links.size {
      (up.person_at(i) == down.person_at(j)) == (i == up.links.size and j == down.links.size)
    }
  }
}

// One way in which two people may be kin. The generations are from each of them up to the ancestor.
pub data Way {
  ancestor: Person,
  first_generations: Size,
  second_generations: Size,
  is_adoptive: Bool,
}

pub spec fn Way.is_made_of(self, up: Descent, down: Descent) -> Bool {
  @ancestor == up.top()
    and @first_generations == up.links.size
    and @second_generations == down.links.size
    and @is_adoptive == (up.is_adoptive() or down.is_adoptive())
}

// Whether the records make two people kin in just this way.
pub spec fn Family.relates(self, first: Person, second: Person, way: Way) -> Bool {
  opaque

  any up: Descent, down: Descent {
    up.from == first and down.from == second and @joins(up, down) and way.is_made_of(up, down)
  }
}

// The search is held to `relates`, so a slip in that definition would pass unnoticed. The next two
// proofs are kept as an independent check on what "kin" means: they compare it with `descends`,
// which says only that someone has an ancestor.
pub proof fn kin_share_an_ancestor(tree: Family, first: Person, second: Person, way: Way) {
  require tree.relates(first, second, way)

  claim tree.descends(first, way.ancestor, way.first_generations, not way.is_adoptive)
  claim tree.descends(second, way.ancestor, way.second_generations, not way.is_adoptive)

  prove every line: Descent, by_birth: Bool {
    if tree.records(line) and not (by_birth and line.is_adoptive()) {
      tree.descends(line.from, line.top(), line.links.size, by_birth)
    }
  } by {
    line_descends(tree, line, 0, by_birth)
  }
}

// Whether two people are kin at least this closely. With `by_birth`, it isn't by adoption.
pub spec fn Family.relates_within(
  self,
  first: Person,
  second: Person,
  up: Int,
  down: Int,
  by_birth: Bool,
) -> Bool {
  any way: Way {
    @relates(first, second, way)
      and way.first_generations <= up
      and way.second_generations <= down
      and if by_birth { not way.is_adoptive }
  }
}

pub proof fn a_shared_ancestor_makes_kin(
  tree: Family,
  first: Person,
  second: Person,
  ancestor: Person,
  up: Size,
  down: Size,
  by_birth: Bool,
) {
  require tree.descends(first, ancestor, up, by_birth),
    tree.descends(second, ancestor, down, by_birth)

  claim tree.relates_within(first, second, up, down, by_birth)

  start = Pair { first: Climb { person: first }, second: Climb { person: second } }
  start_is_traced(tree, start)
  lines_meet(tree, start, start, ancestor, up, down, by_birth)
}

// A line of descent that's being followed upward: whom it has reached, and in how many generations.
data Climb { person: Person, generations: Size = 0 }

// Two lines that are followed together. `is_adoptive` says whether either has crossed an adoption.
data Pair { first: Climb, second: Climb, is_adoptive: Bool = false }

fn Pair.has_met(self) -> Bool { @first.person == @second.person }

// The later of the two in the tree can't be the other's ancestor, so that's the one who climbs. The
// lines therefore never pass through the same person without stopping there.
fn Pair.climber(self) -> Person { max(@first.person, @second.person) }

fn Pair.after(self, link: Link) -> Pair {
  is_adoptive = @is_adoptive or link.role == :adoptive
  if @first.person > @second.person {
    first = Climb { person: link.parent, generations: @first.generations + 1 }
    Pair { first, second: @second, is_adoptive }
  } else {
    second = Climb { person: link.parent, generations: @second.generations + 1 }
    Pair { first: @first, second, is_adoptive }
  }
}

// Every pair that the search reached, and the pair that it was first reached from.
type Trail = Map<Pair, Pair?>

// Visiting each pair once keeps this quick where cousins have married for generations, though the
// number of lines doubles with each one.
fn Family.climb(self, start: Pair) -> Trail {
  require start.first.generations == 0, start.second.generations == 0, not start.is_adoptive

  claim result.has(start)
  claim every pair, _ in result { @is_traced(start, pair) }
  claim every pair, _ in result { @is_followed(pair, result) }

  var trail = Trail(), done = 0
  trail[start] = none
  proof start_is_traced(self, start)
  while done < trail.size {
    invariant every at in 0..done { @is_followed(trail.key_at(at), trail) }

    pair = copy trail.key_at(done)
    if not pair.has_met() {
      spec before = trail
      for followed, link in @links[pair.climber()] {
        invariant before.size <= trail.size
        invariant every at in 0..before.size { trail.key_at(at) == before.key_at(at) }
        invariant every reached, _ in before { trail.has(reached) }
        invariant every reached, _ in trail { @is_traced(start, reached) }
        invariant every earlier in @links[pair.climber()][..followed] {
          has_step(trail, pair, earlier)
        }

        next = pair.after(link)
        proof step_is_traced(self, start, pair, link, next)
        if not trail.has(next) { trail[next] = pair }
      }
    }

    done += 1
  }

  trail
}

// Two lines of descent that share a common ancestor, and nobody below that ancestor.
pub data Meeting {
  ancestor: Person,
  first_generations: Size,
  second_generations: Size,
  is_adoptive: Bool,
  // The people on the way, from the first person up to the ancestor and down to the second.
  path: List<Person>,
}

pub spec fn Meeting.way(self) -> Way {
  Way {
    ancestor: @ancestor,
    first_generations: @first_generations,
    second_generations: @second_generations,
    is_adoptive: @is_adoptive,
  }
}

fn path_to(trail: Trail, met: Pair) -> List<Person> {
  var down_to_first: List<Person> = [met.first.person], down_to_second = List<Person>(), pair = met
  while trail[pair] is some(before) {
    if before.first == pair.first {
      down_to_second.push(before.second.person)
    } else {
      down_to_first.push(before.first.person)
    }

    pair = before
  }

  down_to_first.reversed() + down_to_second
}

fn meetings_in(trail: Trail) -> List<Meeting> {
  claim every meeting in result {
    any met: Pair { trail.has(met) and describes(meeting, met) }
  }

  claim every met, _ in trail {
    if met.has_met() {
      any meeting in result { describes(meeting, met) }
    }
  }

  var meetings = List<Meeting>()
  for met, _ in trail {
    if not met.has_met() { continue }
    meetings.push(Meeting {
      ancestor: met.first.person,
      first_generations: met.first.generations,
      second_generations: met.second.generations,
      is_adoptive: met.is_adoptive,
      path: path_to(trail, met),
    })
  }

  meetings
}

// Returns each way in which two people descend from one person, who may be one of the two. Ways
// that differ only in their `path` are returned once.
pub fn Family.meetings(self, first: Person, second: Person) -> List<Meeting> {
  require first < @links.size, second < @links.size

  // The meetings are all of the ways in which the two are kin, and no others.
  claim every meeting in result { @relates(first, second, meeting.way()) }
  claim every way: Way {
    if @relates(first, second, way) {
      any meeting in result { meeting.way() == way }
    }
  }

  start = Pair { first: Climb { person: first }, second: Climb { person: second } }
  trail = @climb(start)
  prove every way: Way {
    if @relates(first, second, way) { has_way(trail, way) }
  } by {
    way_is_met(self, trail, start, way)
  }

  meetings = meetings_in(trail)
  prove every meeting in meetings { @relates(first, second, meeting.way()) } by {
    meeting_is_a_way(self, trail, start, meeting)
  }

  meetings
}

// Which of a person's birth parents aren't recorded. An adoptive parent doesn't stand in for one.
pub type Unknown = father | mother | both
pub Unknown is Json

pub fn unknown_parents(links: [Link]) -> Unknown? {
  // A birth parent is unknown just when there's no link to one.
  claim (result is some(:father | :both)) == every link in links { link.role != :father }
  claim (result is some(:mother | :both)) == every link in links { link.role != :mother }

  match (links.any(link => link.role == :father), links.any(link => link.role == :mother)) {
    (true, true) => none
    (true, false) => :mother
    (false, true) => :father
    (false, false) => :both
  }
}

// A place where the records of someone's ancestry end. `generations` is how far `person` is above
// that someone by the shortest line, so it's 0 if their own parent is unknown.
pub data Gap { person: Person, generations: Size, unknown: Unknown }

// Returns the fewest generations from a person up to each ancestor, and none for everyone else.
fn Family.generations_above(self, person: Person) -> List<Size?> {
  require person < @links.size

  claim result.size == person + 1 and result[person] == 0
  claim every child in 0..result.size { @is_settled(result, child) }
  claim @are_distances(result, person)

  var above = List<Size?>.filled(person + 1, none)
  above[person] = 0
  for child in reverse 0..person + 1 {
    // Children come later in the tree, so each count is final before it's passed up to the parents.
    invariant every later in child..above.size { @is_settled(above, later) }
    invariant @are_distances(above, person)

    generations = above[child] else continue
    for followed, link in @links[child] {
      invariant above.size == person + 1 and above[person] == 0 and above[child] == generations
      invariant every earlier in @links[child][..followed] {
        above[earlier.parent] is some(known) and known <= generations + 1
      }

      if above[link.parent] is some(known) and known <= generations + 1 { continue }
      proof line_extends(self, person, child, generations, false, link, false)
      above[link.parent] = generations + 1
    }
  }

  above
}

// No unknown parent is left out, or shown as farther up than they are.
pub spec fn Family.misses_no_gap(self, gaps: [Gap], person: Person) -> Bool {
  every ancestor: Person, up: Size {
    if @descends(person, ancestor, up, false)
        and ancestor < @links.size
        and unknown_parents(@links[ancestor]) is some(unknown) {
      any gap in gaps {
        gap.person == ancestor and gap.unknown == unknown and gap.generations <= up
      }
    }
  }
}

// Whether these are all of the gaps in a person's ancestry, and no others.
pub spec fn Family.are_gaps_of(self, gaps: [Gap], person: Person) -> Bool {
  @misses_no_gap(gaps, person) and every gap in gaps {
    @descends(person, gap.person, gap.generations, false)
      and gap.person < @links.size
      and unknown_parents(@links[gap.person]) == gap.unknown
  }
}

// Returns every gap in a person's ancestry, by birth or by adoption, with the nearest first.
pub fn Family.gaps(self, person: Person) -> List<Gap> {
  require person < @links.size

  claim @are_gaps_of(result, person)

  above = @generations_above(person)
  prove every ancestor: Person, up: Size {
    if @descends(person, ancestor, up, false) {
      ancestor < above.size and above[ancestor] is some(known) and known <= up
    }
  } by {
    line_is_counted(self, above, person, 0, ancestor, up)
  }

  var gaps = List<Gap>()
  for ancestor, distance in above {
    if distance is some(generations) and unknown_parents(@links[ancestor]) is some(unknown) {
      gaps.push(Gap { person: ancestor, generations, unknown })
    }
  }

  gaps.sorted_by(gap => gap.generations)
}
