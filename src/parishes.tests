// Draws a diocese's rules and a whole register from a seed. There are few people, kinds of paper
// and dates, so that entries often bear on each other.
import random { Rng }
import time { Date }
import ./degrees { Line, Method }
import ./entries { Id, Label }
import ./kinship { Kind }
import ./marriages { Ending, MarriageEntry }
import ./model
import ./names { EnteredName }
import ./papers { Certificate, Months, Paper, PaperRule, Statement, Substitute }
import ./people { PersonEntry }
import ./permissions { Permission, SentRequest }
import ./register { CoupleEntry, Entries, Visit }
import ./rules { AcceptedEnding, AncestryRule, DaysToAnswer, KinshipRule, Rules, Ruling }
import ./samples { date, visit }

pub data Parish { rules: Rules, entries: Entries }

const paper_kinds: List<Label> = ["baptism", "communion", "decree"]

type Dice { rng: Rng }

fn Dice.pick<T: Copy>(edit self, items: [T]) -> T {
  @rng.choice(items) else panic("there's a choice")
}

fn Dice.perhaps<T: Copy>(edit self, items: [T]) -> T? {
  if @rng.chance(0.7) { @rng.choice(items) } else { none }
}

// These are on, or a day to either side of, the days on which a paper would run out.
fn Dice.some_day(edit self) -> Date {
  days = "2026-02-27 2026-08-27 2026-08-28 2026-08-31 2026-09-01 2027-01-31 2027-02-28 2027-03-01"
  date(@pick(days.words().list()))
}

fn Dice.some_months(edit self) -> Months? { @perhaps<Months>([1, 6, 12]) }

fn Dice.some_substitute(edit self) -> Substitute {
  certificates = @rng.sample(paper_kinds, @rng.below(3))
  Substitute {
    witnesses: @rng.between(if certificates.is_empty() { 1 } else { 0 }, 2),
    certificates,
    statements_valid_months: @some_months(),
    only_if_lost: @rng.chance(0.6),
  }
}

fn Dice.some_rules(edit self) -> Rules {
  rulings: List<Ruling> = [:allowed, :permission, :permission, :forbidden]
  var kinship = List<KinshipRule>(), paper_rules = Map<Text, PaperRule>()
  for kind in Kind.all {
    for line in Line.all {
      for _ in 0..@rng.between(1, 2) {
        kinship.push(KinshipRule {
          kind,
          line,
          up_to: @perhaps([1, 2, 3, 4]),
          ruling: @pick(rulings),
        })
      }
    }
  }

  for kind in paper_kinds {
    substitutes = List.filled_by(@rng.below(3), _ => @some_substitute())
    paper_rules[kind] = PaperRule { valid_months: @some_months(), substitutes }
  }

  Rules {
    diocese: "Upper River",
    counting: @pick(Method.all),
    kinship,
    ancestry: AncestryRule { generations: @rng.below(4), if_unknown: @pick(Ruling.all) },
    papers: paper_rules,
    required_papers: List.filled_by(@rng.below(3), _ => @pick(paper_kinds)),
    accepted_endings: @rng.sample(Ending.all, @rng.between(1, 4))
      .map(ending => AcceptedEnding { ending, paper: @pick(paper_kinds) }),
  }
}

// Everyone has the same name.
fn Dice.some_people(edit self, ids: [Id]) -> List<PersonEntry> {
  var people = List<PersonEntry>()
  for at, id in ids {
    father = @perhaps(ids[..at])
    mother = @perhaps(ids[..at].filter(other => other != father))
    adopted_by = if @rng.chance(0.2) { @rng.sample(ids[..at], min(at, 2)) } else { [] }
    people.push(PersonEntry { id, name: "José Silva", father, mother, adopted_by })
  }

  @rng.shuffle(edit people)
  people
}

fn Dice.two_of(edit self, ids: [Id]) -> [Id; 2] {
  two = @rng.sample(ids, 2)
  [two[0], two[1]]
}

// Some are of the same two people as the one before.
fn Dice.some_marriages(edit self, ids: [Id]) -> List<MarriageEntry> {
  var spouses = @two_of(ids)
  List.filled_by(@rng.below(6), n => {
    spouses = @two_of(if @rng.chance(0.4) { spouses[..] } else { ids })
    MarriageEntry { id: "m{n}", spouses, ending: @perhaps(Ending.all) }
  })
}

fn Dice.add_papers(edit self, edit entries: Entries, ids: [Id]) {
  for about in ids + entries.marriages.map(marriage => copy marriage.id) {
    for kind in paper_kinds {
      if @rng.chance(0.4) { entries.lost_records.push(Paper { kind, about }) }
      for _ in 0..@rng.below(3) {
        entries.certificates.push(Certificate { kind, about, issued: @some_day() })
      }

      for _ in 0..@rng.below(4) {
        entries.statements.push(Statement { kind, about, witness: @pick(ids), given: @some_day() })
      }
    }
  }
}

// A register is refused if someone is both dead and alive. So the living lose their death papers,
// and take the place of any witness who had died.
fn Dice.part_living_from_dead(edit self, diocese: Rules, edit entries: Entries, ids: [Id]) {
  living =
    ids.filter(id => entries.couples.any(couple => couple.partners.has(id)) or @rng.chance(0.4))
  kind = model.death_kind(diocese)
  entries.certificates.retain(one => one.kind != kind or not living.has(one.about))
  entries.statements.retain(one => one.kind != kind or not living.has(one.about))
  before = copy entries
  for edit statement in entries.statements {
    if model.death_dates(diocese, before, statement.witness).any(dated => dated < statement.given) {
      statement.witness = @pick(living)
    }
  }
}

// Most are for a real obstacle of the couple that they name, and are in force.
fn Dice.some_permission(edit self, entries: Entries, take permission: Permission) -> Permission {
  var drawn = permission
  if @rng.chance(0.1) { drawn.partners = @pick(entries.couples).partners }
  if @rng.chance(0.1) { drawn.granted = @some_day() }
  if @rng.chance(0.1) { drawn.expires = @some_day() }
  @rng.shuffle(edit drawn.partners)
  if edit drawn.obstacle is :full(:tie(tie)) {
    @rng.shuffle(edit tie.through)
    @rng.shuffle(edit tie.generations)
    if @rng.chance(0.05) { tie.kind = @pick(Kind.all) }
    if @rng.chance(0.05) { _ = tie.through.pop() }
  }

  drawn
}

// Puts some ties in the short form, and counts a few of those by the wrong method.
fn Dice.shorten(edit self, diocese: Rules, edit name: EnteredName) {
  if @rng.chance(0.6) { return }
  counting = if @rng.chance(0.2) { @pick(Method.all) } else { diocese.counting }
  if name is :full(:tie(tie)) { name = model.short_form(Rules { ..diocese, counting }, tie) }
}

// These are at the ends of months of every length, where it's hardest to count months back.
fn Dice.add_later_visits(edit self, edit entries: Entries) {
  days = "2027-03-31 2027-04-30 2027-08-28 2027-08-31 2028-02-29".words().map(day => date(day))
  for first in copy entries.visits {
    for day in @rng.sample(days, @rng.below(4)) {
      entries.visits.push(Visit { ..first, date: day })
    }
  }

  @rng.shuffle(edit entries.visits)
}

// A drawn marriage can't have ended by death if both of its spouses are engaged, so it's annulled.
pub fn annul_impossible_deaths(edit entries: Entries) {
  partners = entries.couples.flat_map(couple => copy couple.partners[..])
  for edit wed in entries.marriages {
    if wed.ending == :death and wed.spouses.all(id => partners.has(id)) { wed.ending = :annulment }
  }
}

pub fn parish(seed: Int) -> Parish {
  var dice = Dice { rng: random.new(seed) }
  diocese = dice.some_rules()
  ids = List<Id>.filled_by(dice.rng.between(6, 11), n => "p{n}")
  var entries = Entries {
    people: dice.some_people(ids),
    marriages: dice.some_marriages(ids),
    visits: [visit("Coari", "2027-03-01"), visit("Tefé", "2027-02-28")],
  }

  for pair in dice.rng.sample(ids, 2 * dice.rng.between(1, 3)).chunks(2) {
    village = dice.pick(entries.visits).village
    entries.couples.push(CoupleEntry { partners: dice.two_of(pair), village })
  }

  annul_impossible_deaths(edit entries)
  dice.add_papers(edit entries, ids)
  dice.part_living_from_dead(diocese, edit entries, ids)
  for couple in copy entries.couples {
    for obstacle, _ in model.obstacles_of(diocese, entries, couple) {
      if dice.rng.chance(0.3) { continue }
      permission = dice.some_permission(entries, Permission {
        reference: "{entries.permissions.size}/26",
        partners: couple.partners,
        obstacle: :full(obstacle),
        granted: date("2026-01-01"),
      })

      entries.permissions.push(permission)
    }
  }

  dice.add_later_visits(edit entries)
  for edit permission in entries.permissions { dice.shorten(diocese, edit permission.obstacle) }
  Parish { rules: diocese, entries }
}

// A register is refused if anything was issued, given or granted after today.
fn date_by(edit entries: Entries, today: Date) {
  for edit one in entries.certificates { one.issued = min(one.issued, today) }
  for edit one in entries.statements { one.given = min(one.given, today) }
  for edit one in entries.permissions { one.granted = min(one.granted, today) }
}

// A parish with days to answer, a past visit and requests that were sent, and today's date. Some of
// its permissions are taken back, so that more is left to ask for.
pub fn parish_on_a_day(seed: Int) -> (Parish, Date) {
  var drawn = parish(seed), dice = Dice { rng: random.new(~seed) }
  today = date(dice.pick(["2026-08-28", "2026-09-01", "2027-01-29", "2027-02-28"]))
  lengths = [0, 1, 30, 31, 181]
  drawn.rules.days_to_answer = DaysToAnswer {
    paper: dice.pick(lengths),
    permission: dice.pick(lengths),
  }

  drawn.entries.visits.push(Visit { village: "Coari", date: model.days_after(today, -1) })
  drawn.entries.permissions.retain(_ => dice.rng.chance(0.5))
  date_by(edit drawn.entries, today)
  for couple in copy drawn.entries.couples {
    late = model.with_one_visit(drawn.entries, date("2027-08-31"))
    for obstacle, _ in model.obstacles_of(drawn.rules, late, couple) {
      for _ in 0..dice.rng.below(3) {
        day = model.days_after(today, 1 - dice.pick(lengths) - dice.rng.below(3))

        // This is a permission for now, so that it's entered with the same slips as those are.
        entered = dice.some_permission(drawn.entries, Permission {
          reference: "lapsed",
          partners: couple.partners,
          obstacle: :full(obstacle),
          granted: day,
        })

        drawn.entries.sent.push(SentRequest {
          partners: entered.partners,
          obstacle: entered.obstacle,
          date: day,
        })

        if dice.rng.chance(0.2) {
          granted = min(model.days_after(day, dice.rng.between(-1, 1)), today)
          drawn.entries.permissions.push(Permission { ..entered, granted, expires: granted })
        }
      }
    }
  }

  for edit sent in drawn.entries.sent { dice.shorten(drawn.rules, edit sent.obstacle) }
  for edit held in drawn.entries.permissions { dice.shorten(drawn.rules, edit held.obstacle) }
  (drawn, today)
}

// A parish with one more certificate or statement, which may be about anyone and from anyone.
pub fn parish_with_stray_paper(seed: Int) -> Parish {
  var drawn = parish(seed), dice = Dice { rng: random.new(~seed) }
  ids = drawn.entries.people.map(person => copy person.id)
  kind = dice.pick(paper_kinds)
  about = dice.pick(ids + drawn.entries.marriages.map(marriage => copy marriage.id))
  day = dice.some_day()
  if dice.rng.chance(0.4) {
    drawn.entries.certificates.push(Certificate { kind, about, issued: day })
  } else {
    drawn.entries.statements.push(Statement { kind, about, witness: dice.pick(ids), given: day })
  }

  drawn
}
