// How any two people are related. With Plan and Schedule, it's one of the library's entry points.
import ./death_papers
import ./family { Person }
import ./kinship { Kinship }
import ./register { Register }
import ./rules { Rules }

// A kinship from a register that the rules don't refuse, which a report can therefore be made of.
pub type Relationship { pub readonly kinship: Kinship }

pub fn Relationship.new(
  rules: Rules,
  register: Register,
  one: Person,
  other: Person,
) -> Relationship {
  spec tree = register.people.family
  spec first = min(one, other)
  spec second = max(one, other)

  claim succeeds == death_papers.are_believable(rules, register)
  claim if succeeds {
    kinship.are_ties_of(result.kinship.ties, tree, register.marriages, first, second)
      and result.kinship.shows_all_gaps(tree, register.marriages, first, second)
  }

  death_papers.check(rules, register)
  Relationship { kinship: register.kinship(one, other) }
}
