import ./register { Entries, Register }
import ./rules { AncestryRule }
import ./samples { cousins, engaged, example_rules, siblings, strangers }

// Describes each obstacle of the first couple, with its remedy.
pub fn obstacles_in(entries: Entries, rules: Rules = example_rules()) -> List<Text> {
  register = Register(entries)
  find(rules, Facts(rules, register, register.couples[0])).map(obstacle => {
    cause = match obstacle.cause {
      :tie(tie) => "{tie.kind.name} {tie.distance.degree(rules.counting)}"
      :unknown_parents(person, unknown) => "{unknown.name} of {register.people.id(person)}"
      :earlier_marriage(earlier) => "marriage {earlier.id}"
      :paper(review) => "{review.paper.kind} of {review.paper.about}"
    }

    "{cause}: {obstacle.remedy.name}"
  })
}

test "a tie is an obstacle only if the rules say so" {
  expect obstacles_in(engaged(strangers)).is_empty()
  expect obstacles_in(engaged("{strangers} p:x t:x")).is_empty()
  expect obstacles_in(engaged(cousins)) == ["blood 4: permission"]
  expect obstacles_in(engaged(siblings)) == ["blood 2: nothing"]
}

test "unknown ancestry is an obstacle within the generations that the diocese asks for" {
  entries = engaged("{strangers} bm:,w")
  expect obstacles_in(entries) == ["father of bm: permission"]
  ancestry = each(
    AncestryRule { generations: 1, if_unknown: :permission },
    AncestryRule { generations: 2, if_unknown: :allowed },
  )
  expect obstacles_in(entries, Rules { ..example_rules(), ancestry }).is_empty()
}

test "a gap that both partners share is one obstacle" {
  expect obstacles_in(engaged("{siblings} af:p"))
    == ["blood 2: nothing", "mother of af: permission"]
}
