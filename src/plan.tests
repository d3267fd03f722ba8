import time
import ./entries { Id }
import ./marriages { Ending, MarriageEntry }
import ./model
import ./names { MarriageName, ObstacleName }
import ./papers { Certificate, Paper, Statement }
import ./parishes { Parish, parish }
import ./people { PersonEntry }
import ./register { Entries }
import ./samples { couple, cousins, date, engaged, example_rules, permission, visit }

test "one list has every village's requests, with the earliest visit first" {
  var entries = engaged("{cousins} c:af,am d:x,y x:h,i y:j,k")
  entries.visits.push(visit("Coari", "2027-02-01"))
  entries.couples.push(couple("c", "d", "Coari"))
  plan = Plan(example_rules(), Register(entries))
  expect plan.couples.map(assessed => assessed.status) == [:needs_papers, :needs_referral]
  expect plan.requests.map(request => request.finding.names.full.to_json()) == [
    `{"type":"paper","kind":"baptism","about":"c"}`,
    `{"type":"paper","kind":"baptism","about":"d"}`,
    `{"type":"tie","kind":"blood","through":["p","q"],"generations":[2,2]}`,
  ]
}

test "a register with no couples has no requests" {
  plan = Plan(example_rules(), Register(Entries { people: [] }))
  expect plan.couples.is_empty() and plan.requests.is_empty()
}

// Each number picks one of the people who came before.
data Birth { father: u8?, mother: u8?, adoptive: u8? }
type Births = List<Birth> where it.size <= 10
type Weddings = List<(u8, u8, Ending?)> where it.size <= 3

// The last two people are the couple, and have no papers.
fn generated(births: [Birth], weddings: [(u8, u8, Ending?)], last: [Birth; 2]) -> Entries {
  var ids: List<Text> = ["p0"], tree = "p0"
  for at, birth in births + last {
    id = if at < births.size { "p{ids.size}" } else if at == births.size { "a" } else { "b" }
    parents = [birth.father, birth.mother, birth.adoptive].map(pick => {
      if pick is some(n) { "{ids[Int(n) % ids.size]}" } else { "" }
    })

    mother = if parents[1] == parents[0] { "" } else { "{parents[1]}" }
    tree.add(" {id}:{parents[0]},{mother},{parents[2]}")
    ids.push(id)
  }

  var entries = Entries { ..engaged(tree), certificates: [] }
  for at, (one, other, ending) in weddings {
    spouses: [Id; 2] = [ids[ids.size - 1 - Int(one) % 3], ids[Int(other) % ids.size]]
    if spouses[0] != spouses[1] {
      entries.marriages.push(MarriageEntry { id: "m{at}", spouses, ending })
    }
  }

  parishes.annul_impossible_deaths(edit entries)
  entries
}

fn requested(entries: Entries) -> Set<ObstacleName> {
  requests = Plan(example_rules(), Register(entries)).requests
  names = Set.of(requests.map(request => copy request.finding.names.full))
  expect names.size == requests.size
  names
}

test "granting a request takes that one off the list, and no other" (
  births: Births,
  weddings: Weddings,
  last: [Birth; 2],
) {
  entries = generated(births, weddings, last)
  before = requested(entries)
  for request in Plan(example_rules(), Register(entries)).requests {
    name = request.finding.names.full
    after = requested(Entries { ..entries, permissions: [permission(:full(name), ["b", "a"])] })
    if request.finding.obstacle.remedy == :nothing {
      expect after == before
    } else {
      expect after == before.filter(other => other != name)
    }
  }
}

test "names and the order of entries make no difference" (
  births: Births,
  weddings: Weddings,
  last: [Birth; 2],
) {
  entries = generated(births, weddings, last)
  var changed = copy entries
  changed.people.reverse()
  changed.marriages.reverse()
  changed.couples[0].partners = ["b", "a"]
  for edit person in changed.people { person.name = "Someone {person.id}" }
  for edit marriage in changed.marriages { marriage.spouses.reverse() }
  expect requested(changed) == requested(entries)
}

// Lists a person and their ancestors straight from the entries, once for each line to them.
fn model_ancestors(entries: Entries, id: Str, by_birth: Bool) -> List<(Text, Int)> {
  entry = entries.people.first_where(person => person.id == id) else panic("everyone is entered")
  var parents = if by_birth { List<Id>() } else { copy entry.adopted_by }
  if entry.father is some(father) { parents.push(father) }
  if entry.mother is some(mother) { parents.push(mother) }
  var ancestors: List<(Text, Int)> = [("{id}", 0)]
  for parent in parents {
    for (ancestor, up) in model_ancestors(entries, parent, by_birth) {
      ancestors.push((ancestor, up + 1))
    }
  }

  ancestors
}

fn model_is_direct(entries: Entries, one: Str, other: Str, by_birth: Bool) -> Bool {
  model_ancestors(entries, one, by_birth).any(((id, _)) => id == other)
    or model_ancestors(entries, other, by_birth).any(((id, _)) => id == one)
}

test "the requests agree with a plain reading of the example's rules" (
  births: Births,
  weddings: Weddings,
  last: [Birth; 2],
) {
  entries = generated(births, weddings, last)
  names = requested(entries)

  var degrees = List<Int>()
  for (ancestor, up) in model_ancestors(entries, "a", true) {
    for (other, down) in model_ancestors(entries, "b", true) {
      if ancestor == other { degrees.push(up + down) }
    }
  }

  expect names.any(name => name is :tie(tie) and tie.kind == :blood)
    == (model_is_direct(entries, "a", "b", true) or degrees.any(degree => degree <= 4))

  for marriage in entries.marriages {
    outsiders = marriage.spouses.filter(id => id != "a" and id != "b")
    is_earlier = outsiders.size == 1
    other = if marriage.spouses.has("a") { "b" } else { "a" }
    expect names.any(name => name is :tie(tie) and tie.marriage == marriage.id)
      == (is_earlier and model_is_direct(entries, outsiders[0], other, false))
    is_widowed = entries.marriages.any(wed => {
      wed.ending == :death and wed.spouses.sorted() == marriage.spouses.sorted()
    })

    expect names.has(:earlier_marriage(MarriageName { id: marriage.id }))
      == (is_earlier and not is_widowed and marriage.ending != :annulment)
    expect names.has(:paper(Paper { kind: "nullity", about: marriage.id }))
      == (is_earlier and not is_widowed and marriage.ending == :annulment)
    if is_earlier and is_widowed {
      expect names.has(:paper(Paper { kind: "death", about: outsiders[0] }))
    }
  }
}

fn checked_plan(drawn: Parish) -> Plan {
  Parish { rules: diocese, entries } = drawn
  plan = Plan(diocese, Register(entries))
  in_order =
    entries.couples.sorted_by(couple => { (model.visit_day(entries, couple), couple.village[..]) })

  expect plan.couples.map(assessed => assessed.couple.wedding.partners)
    == in_order.map(couple => couple.partners)
  var listed = 0
  for at, couple in in_order {
    open = model.open_obstacles(diocese, entries, couple)
    expect plan.couples[at].status == model.status(open)

    requests = plan.requests[listed..].first_items(open.size)
    expect requests.all(request => request.couple.wedding.partners == couple.partners)
    expect Map.of(
      requests,
      request => (request.finding.names.full, request.finding.obstacle.remedy),
    ) == open
    listed += open.size
  }

  expect plan.requests.size == listed
  plan
}

test "statuses and requests agree with a plain model, under any rules" (seed: Int) {
  _ = checked_plan(parish(seed))
}

// Adds all that the priest could gather by that day: a fresh certificate of every record that isn't
// lost, and as many new witnesses to every record as any drawn rule asks for. There are no death
// papers to be had for a partner, and nobody has been heard after that day.
fn with_all_gathered(drawn: Parish, day: time.Date) -> Entries {
  var entries = copy drawn.entries
  witnesses: List<Id> = ["w1", "w2"]
  for id in witnesses { entries.people.push(PersonEntry { id, name: id }) }
  subjects = drawn.entries.people.map(person => copy person.id)
    + drawn.entries.marriages.map(marriage => copy marriage.id)
  for edit statement in entries.statements { statement.given = min(statement.given, day) }
  for about in subjects {
    is_partner = entries.couples.any(couple => couple.partners.has(about))
    for kind, _ in drawn.rules.papers {
      paper = Paper { kind, about }
      if not entries.lost_records.has(paper)
          and not (is_partner and model.certifies_death(drawn.rules, entries, paper)) {
        entries.certificates.push(Certificate { kind, about, issued: day })
      }

      if is_partner and kind == model.death_kind(drawn.rules) { continue }
      for witness in witnesses {
        entries.statements.push(Statement { kind, about, witness, given: day })
      }
    }
  }

  entries
}

test "gathering papers clears just the requests for papers, and marriages to the dead" (seed: Int) {
  drawn = parish(seed)
  gathered = with_all_gathered(drawn, date("2027-02-28"))
  widowed = gathered.couples.flat_map(couple => model.ended_by_death(drawn.rules, gathered, couple))
  before = Plan(drawn.rules, Register(drawn.entries))
  after = Plan(drawn.rules, Register(gathered))
  left = before.requests.filter(request => match request.finding.names.full {
    :earlier_marriage(marriage) => not widowed.has(marriage.id)
    :paper(paper) => request.finding.obstacle.remedy != :paper and not widowed.has(paper.about)
    :tie(_) | :unknown_parents(_) => true
  })

  expect after.requests.map(request => copy request.finding.names.full)
    == left.map(request => copy request.finding.names.full)
  expect after.couples.map(assessed => assessed.status == :ready)
    == before.couples.map(assessed => not left.any(request => request.couple == assessed.couple))
}

// Which of the rules' branches decided something for this couple.
fn cases_in(diocese: Rules, assessed: Assessment) -> List<Text> {
  var cases: List<Text> = ["{assessed.status.name}"]
  for finding in assessed.findings {
    state = if finding.is_open() { finding.obstacle.remedy.name } else { "cleared" }
    cases.push(match finding.names.full {
      :tie(tie) => "{diocese.counting.name} {tie.kind.name} {state}"
      :unknown_parents(_) => "gap {state}"
      :earlier_marriage(_) => "marriage {state}"
      :paper(_) => "paper {state}"
    })
  }

  for review in assessed.facts.reviews {
    if review.is_met() {
      cases.push("met, lost: {review.is_lost}, certified: {review.has_certificate}")
    }
  }

  cases
}

// Without this, a change to the generator could leave the model with nothing to compare.
test "the drawn parishes reach every status, obstacle and way to meet a paper" {
  var reached = Set<Text>()
  for seed in 0..300 {
    drawn = parish(seed)
    for assessed in checked_plan(drawn).couples {
      reached.extend(cases_in(drawn.rules, assessed))
      for wed in drawn.entries.marriages {
        if assessed.facts.earlier_marriages.any(
          found => found.id == wed.id and found.ending != wed.ending
        ) {
          reached.add("widowed after {wed.ending?.name else "no ending"}")
          if assessed.findings.any(finding => {
            finding.names.full is :paper(paper)
              and wed.spouses.has(paper.about)
              and not assessed.couple.wedding.partners.has(paper.about)
          }) {
            reached.add("widowed by a death that's only entered")
          }
        }
      }
    }
  }

  // Three statuses, three states for each method and kind of tie, three each for a gap and a paper,
  // one for a marriage, four ways to meet a paper, four entries that a death can replace, and a
  // death that replaces one before it's shown.
  expect reached.size == 3 + 3 * 2 * 3 + 3 + 3 + 1 + 4 + 4 + 1
}
