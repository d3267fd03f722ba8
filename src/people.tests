import server/scenarios
import ./main { expect_command, refusal }
import ./parishes { Parish, parish_on_a_day }
import ./register { Entries }
import ./report { check_for, kinship_for, requests_for, schedule_for }
import ./samples { ana_and_beto, certificate, marriage, person_entries, rules_without_ancestry }

fn read_people(source: Str) -> People { People(json.decode_strict<List<PersonEntry>>(source)) }

test "a child may be entered before their parents" {
  people = read_people(`
    [{"id": "ana", "name": "Ana", "father": "raul", "adopted_by": ["rosa"]},
     {"id": "raul", "name": "Raul"},
     {"id": "rosa", "name": "Rosa"}]
    `)
  expect people.family.links[people.find("ana")] == [
    Link { parent: people.find("raul"), role: :father },
    Link { parent: people.find("rosa"), role: :adoptive },
  ]
  expect people.id(people.find("rosa")) == "rosa" and people.name(people.find("rosa")) == "Rosa"
}

test "namesakes are told apart by their ids" {
  people = read_people(`[{"id": "a", "name": "José Lima"}, {"id": "b", "name": "JOSÉ Lima"}]`)
  expect people.name(people.find("a")) == "José Lima (a)"
  expect people.name(people.find("b")) == "JOSÉ Lima (b)"
}

test "links that can't be right are refused" {
  expect read_people(
    `[{"id": "a", "name": "A"}, {"id": "a", "name": "B"}]`
  ) fails Mistake.repeated_id("a")
  expect read_people(`[{"id": "a", "name": "A", "mother": "b"}]`) fails Mistake.unknown_person("b")
  expect read_people(`[{"id": "a", "name": "A", "father": "a"}]`) fails Mistake.own_ancestor("a")
  expect read_people(
    `[{"id": "a", "name": "A", "father": "b"}, {"id": "b", "name": "B", "adopted_by": ["a"]}]`
  ) fails Mistake.own_ancestor(_)
  expect read_people(
    `[{"id": "a", "name": "A", "father": "b", "mother": "b"}, {"id": "b", "name": "B"}]`
  ) fails Mistake.same_father_and_mother("a")
}

test "the command refuses a father who was adopted by his own child" with scenarios {
  entries = Entries { ..ana_and_beto(), people: person_entries("ana raul:,,ana ana:raul beto") }
  expect_command(entries, "check", refusal(`register.json: "ana" is their own ancestor`))
}

test "a name can't be blank, or forge a line of a report" {
  name = each("", " ", `Ana\nREADY`, `Ana\rREADY`, `Ana\u001b[2J`)
  expect read_people(`[{"id": "a", "name": "` + name + `"}]`) fails json.Error { .. }
}

test "a birth parent who also adopted their child makes no second tie, and is drawn once" {
  var diocese = rules_without_ancestry(), entries = ana_and_beto()
  diocese.kinship[4].up_to = 4
  children = "ana:,maria,maria,wal beto:pedro tito:beto,,xavi,beto"
  entries.people =
    person_entries("ana beto tito wal xavi maria:jose,rosa pedro:jose,rosa {children}")
  entries.marriages = [marriage("ana", "tito", :death)]
  entries.certificates.push(certificate("death", "tito", "2020-01-01"))
  expected = """
    REQUESTS TO Prelature of the Upper River (2)
    Degrees are counted by the Roman method.

    Ana and Beto (Nazaré, 2027-03-20)
      1. Permission needed: related by an earlier marriage in degree 1 of the direct line.
          Ana married Tito
          Tito -> Beto
      2. Permission needed: related by blood in degree 4 of the collateral line.
          Ana -> Maria -> Jose and Rosa <- Pedro <- Beto
      Unknown in the ancestry of Ana: the father of Ana; both parents of Wal; both parents of Jose; both parents of Rosa.
      Unknown in the ancestry of Beto: the mother of Beto; both parents of Jose; both parents of Rosa.
      Unknown in the ancestry of Tito: the mother of Tito; the mother of Beto; both parents of Xavi; both parents of Jose; both parents of Rosa.

    """
  expect requests_for(entries, diocese) == expected
}

test "every report reads the same whether or not birth parents are in adopted_by" (seed: Int) {
  (Parish { rules: diocese, entries }, today) = parish_on_a_day(seed)
  var without = copy entries, doubled = copy entries
  for at, person in entries.people {
    birth_parents = [person.father, person.mother].filter_map(parent => copy parent)
    without.people[at].adopted_by.retain(parent => not birth_parents.has(parent))
    doubled.people[at].adopted_by = birth_parents + person.adopted_by
  }

  expect check_for(doubled, diocese) == check_for(without, diocese)
  expect schedule_for(doubled, today, diocese) == schedule_for(without, today, diocese)
  two = entries.couples[0].partners
  expect kinship_for(doubled, two, diocese) == kinship_for(without, two, diocese)
}
