fn read_people(source: Str) -> People { People(json.decode_strict<List<PersonEntry>>(source)) }

test "a child may be entered before their parents" {
  people = read_people(`
    [{"id": "ana", "name": "Ana", "father": "raul", "adopted_by": ["rosa"]},
     {"id": "raul", "name": "Raul"},
     {"id": "rosa", "name": "Rosa"}]
    `)
  expect people.family.links[people.find("ana")] == [
    Link { parent: people.find("raul"), role: :father },
    Link { parent: people.find("rosa"), role: :adoptive },
  ]
  expect people.id(people.find("rosa")) == "rosa" and people.name(people.find("rosa")) == "Rosa"
}

test "namesakes are told apart by their ids" {
  people = read_people(`[{"id": "a", "name": "José Lima"}, {"id": "b", "name": "JOSÉ Lima"}]`)
  expect people.name(people.find("a")) == "José Lima (a)"
  expect people.name(people.find("b")) == "JOSÉ Lima (b)"
}

test "links that can't be right are refused" {
  expect read_people(
    `[{"id": "a", "name": "A"}, {"id": "a", "name": "B"}]`
  ) fails Mistake.repeated_id("a")
  expect read_people(`[{"id": "a", "name": "A", "mother": "b"}]`) fails Mistake.unknown_person("b")
  expect read_people(`[{"id": "a", "name": "A", "father": "a"}]`) fails Mistake.own_ancestor("a")
  expect read_people(
    `[{"id": "a", "name": "A", "father": "b"}, {"id": "b", "name": "B", "adopted_by": ["a"]}]`
  ) fails Mistake.own_ancestor(_)
  expect read_people(
    `[{"id": "a", "name": "A", "father": "b", "mother": "b"}, {"id": "b", "name": "B"}]`
  ) fails Mistake.same_father_and_mother("a")
}

test "a name can't be blank, or forge a line of a report" {
  name = each("", " ", `Ana\nREADY`, `Ana\rREADY`, `Ana\u001b[2J`)
  expect read_people(`[{"id": "a", "name": "` + name + `"}]`) fails json.Error { .. }
}
