// A slow, plain reading of SPEC.md, NOTES.md and README.md, straight from the entries. It shares
// the library's types, but calls none of its functions, so that one slip can't change both.
import time { Date }
import ./assessment { Status }
import ./degrees { Line }
import ./entries { Id, Label }
import ./family { Unknown }
import ./kinship { Kind }
import ./marriages { Ending, MarriageEntry }
import ./names { EnteredName, GapName, MarriageName, ObstacleName, ShortTieName, TieName }
import ./obstacles { Remedy }
import ./papers { Paper, Substitute }
import ./people { PersonEntry }
import ./register { CoupleEntry, Entries, Visit }
import ./rules { Rules, Ruling }
import ./steps { Step }

fn entry_of(entries: Entries, id: Str) -> PersonEntry {
  entries.people.first_where(person => person.id == id) else panic("everyone is entered")
}

// A person, one of their parents, one of that parent's parents, and so on.
data Descent { people: List<Id>, is_adoptive: Bool = false }

fn descents(entries: Entries, id: Id) -> List<Descent> {
  entry = entry_of(entries, id)
  var parents = entry.adopted_by
    .filter(parent => parent != entry.father and parent != entry.mother)
    .map(parent => (copy parent, true))
  if entry.father is some(father) { parents.push((father, false)) }
  if entry.mother is some(mother) { parents.push((mother, false)) }
  var found: List<Descent> = [Descent { people: [id] }]
  for (parent, is_adoptive) in parents {
    for above in descents(entries, parent) {
      found.push(Descent {
        people: found[0].people + above.people,
        is_adoptive: is_adoptive or above.is_adoptive,
      })
    }
  }

  found
}

// Tries every two lines of descent, and keeps those that share their last person and no other.
fn ties_between(entries: Entries, one: Id, other: Id, marriage: Id?) -> List<TieName> {
  var ancestors = Map<(Kind, [Size; 2]), Set<Id>>()
  downs = descents(entries, other)
  for up in descents(entries, one) {
    top = up.people[up.people.size - 1]
    for down in downs {
      if down.people.last() != top or up.people.count(id => down.people.has(id)) > 1 { continue }
      kind: Kind = if marriage is not none {
        :in_law
      } else if up.is_adoptive or down.is_adoptive {
        :adoption
      } else {
        :blood
      }

      var generations: [Size; 2] = [up.people.size - 1, down.people.size - 1]
      generations.sort()
      ancestors.get_or_insert((kind, generations), Set()).add(top)
    }
  }

  ancestors.map(((kind, generations), through) => {
    TieName { kind, marriage, through: through.keys().sorted(), generations }
  })
}

data Former { marriage: MarriageEntry, spouse: Id, other_partner: Id }

fn former_marriages(entries: Entries, couple: CoupleEntry) -> List<Former> {
  entries.marriages.filter_map(marriage => {
    [spouse] = marriage.spouses.filter(id => not couple.partners.has(id)) else return none
    [other_partner] = couple.partners.filter(id => not marriage.spouses.has(id)) else return none
    Former { marriage, spouse, other_partner }
  })
}

pub fn earlier_spouses(entries: Entries, couple: CoupleEntry) -> List<Id> {
  former_marriages(entries, couple).map(former => copy former.spouse)
}

pub fn ties(entries: Entries, couple: CoupleEntry) -> List<TieName> {
  ties_between(entries, couple.partners[0], couple.partners[1], none)
    + former_marriages(entries, couple).flat_map(former => {
      ties_between(entries, former.spouse, former.other_partner, former.marriage.id)
    })
}

pub fn degree(rules: Rules, tie: TieName) -> Int {
  [one, other] = tie.generations
  if rules.counting == :roman { one + other } else { max(one, other) }
}

pub fn line(tie: TieName) -> Line {
  if tie.generations.has(0) { :direct } else { :collateral }
}

pub fn ruling(rules: Rules, tie: TieName) -> Ruling {
  reaching = rules.kinship.filter(rule => {
    rule.kind == tie.kind and rule.line == line(tie) and degree(rules, tie) <= (rule.up_to else 99)
  })

  for strictest in [Ruling.forbidden, :permission] {
    if reaching.any(rule => rule.ruling == strictest) { return strictest }
  }

  :allowed
}

// The unknown parents within so many generations above a person.
pub fn gaps(entries: Entries, id: Id, generations: Int = 99) -> Set<GapName> {
  Set.of(descents(entries, id).filter_map(descent => {
    if descent.people.size > generations { return none }
    top = entry_of(entries, descent.people[descent.people.size - 1])
    unknown: Unknown = match (top.father, top.mother) {
      (none, none) => :both
      (none, some(_)) => :father
      (some(_), none) => :mother
      (some(_), some(_)) => return none
    }

    GapName { person: top.id, unknown }
  }))
}

pub fn visit_day(entries: Entries, couple: CoupleEntry) -> Date {
  visits = entries.visits.filter(visit => visit.village == couple.village)
  visits.map(visit => visit.date).min() else panic("every village has a visit")
}

fn is_fresh(dated: Date, months: Int?, day: Date) -> Bool {
  started = (day.year - dated.year) * 12 + day.month - dated.month
  age = if day.day > dated.day { started + 1 } else { started }
  dated <= day and age <= (months else age)
}

fn has_certificate(rules: Rules, entries: Entries, paper: Paper, day: Date) -> Bool {
  entries.certificates.any(held => {
    Paper { kind: held.kind, about: held.about } == paper
      and is_fresh(held.issued, rules.papers[paper.kind].valid_months, day)
  })
}

fn is_complete(
  rules: Rules,
  entries: Entries,
  couple: CoupleEntry,
  paper: Paper,
  substitute: Substitute,
) -> Bool {
  day = visit_day(entries, couple)
  witnesses = entries.people.count(person => {
    person.id != paper.about
      and not couple.partners.has(person.id)
      and not entries.marriages.any(wed => wed.id == paper.about and wed.spouses.has(person.id))
      and entries.statements.any(s => {
        s.witness == person.id
          and Paper { kind: s.kind, about: s.about } == paper
          and is_fresh(s.given, substitute.statements_valid_months, day)
      })
  })

  witnesses >= substitute.witnesses and substitute.certificates.all(kind => {
    has_certificate(rules, entries, Paper { kind, about: paper.about }, day)
  })
}

// Returns none if the paper is in hand, or a substitute for it is.
fn paper_remedy(rules: Rules, entries: Entries, couple: CoupleEntry, paper: Paper) -> Remedy? {
  if has_certificate(rules, entries, paper, visit_day(entries, couple)) { return none }
  is_lost = entries.lost_records.has(paper)
  substitutes = rules.papers[paper.kind].substitutes
  for substitute in substitutes {
    if substitute.only_if_lost and not is_lost { continue }
    if is_complete(rules, entries, couple, paper, substitute) { return none }
  }

  is_hopeless = substitutes.all(substitute => substitute.certificates.any(kind => {
    part_of_it = Paper { kind, about: paper.about }
    entries.lost_records.has(part_of_it)
      and not has_certificate(rules, entries, part_of_it, visit_day(entries, couple))
  }))

  if is_lost and is_hopeless { :permission } else { :paper }
}

// Returns none if the rules don't accept that ending.
fn ending_paper(rules: Rules, former: Former, ending: Ending?) -> Paper? {
  rule = try rules.accepted_endings.first_where(rule => rule.ending == ending)
  Paper {
    kind: rule.paper,
    about: if ending == :death { former.spouse } else { former.marriage.id },
  }
}

// The kind that death papers have, if the rules make any.
pub fn death_kind(rules: Rules) -> Label? {
  rule = try rules.accepted_endings.first_where(rule => rule.ending == :death)
  if rules.required_papers.has(rule.paper) { none } else { rule.paper }
}

// Whether a certificate of this paper would be a death paper. A partner's isn't if it can stand in
// for a lost record that they need.
pub fn certifies_death(rules: Rules, entries: Entries, paper: Paper) -> Bool {
  is_engaged = entries.couples.any(couple => couple.partners.has(paper.about))
  stand_ins = entries.lost_records
    .filter(
      lost => is_engaged and lost.about == paper.about and rules.required_papers.has(lost.kind)
    )
    .flat_map(lost => rules.papers[lost.kind].substitutes.flat_map(one => copy one.certificates))
  paper.kind == death_kind(rules) and not stand_ins.has(paper.kind)
}

// The dates of a person's death papers.
pub fn death_dates(rules: Rules, entries: Entries, id: Str) -> List<Date> {
  kind = death_kind(rules)
  entries.certificates
      .filter(
        one => one.about == id
          and certifies_death(rules, entries, Paper { kind: one.kind, about: one.about })
      )
      .map(one => one.issued)
    + entries.statements.filter(one => one.about == id and one.kind == kind).map(one => one.given)
}

// Everyone with a death paper who is engaged, or is a witness afterwards.
pub fn dead_and_alive(rules: Rules, entries: Entries) -> List<Id> {
  entries.people.map(person => copy person.id).filter(id => {
    death_dates(rules, entries, id).any(dated => {
      entries.couples.any(couple => couple.partners.has(id))
        or entries.statements.any(one => one.witness == id and one.given > dated)
    })
  })
}

// The couple's earlier marriages that count as ended by death, whatever ending was entered.
pub fn ended_by_death(rules: Rules, entries: Entries, couple: CoupleEntry) -> List<Id> {
  former_marriages(entries, couple).filter_map(former => {
    death = try ending_paper(rules, former, :death)
    is_shown = paper_remedy(rules, entries, couple, death) is none
      and not entries.couples.any(other => other.partners.has(former.spouse))
    is_entered = entries.marriages.any(wed => {
      wed.ending == :death and wed.spouses.sorted() == former.marriage.spouses.sorted()
    })

    if not is_shown and not is_entered { return none }
    if ending_paper(rules, former, former.marriage.ending) is some(own)
        and paper_remedy(rules, entries, couple, own) is none {
      return none
    }

    copy former.marriage.id
  })
}

// Everything in a couple's way, before any permission is counted.
pub fn obstacles_of(
  rules: Rules,
  entries: Entries,
  couple: CoupleEntry,
) -> Map<ObstacleName, Remedy> {
  var ruled = ties(entries, couple).map(tie => (ObstacleName.tie(tie), ruling(rules, tie)))
  var needed = List<Paper>()
  for partner in couple.partners {
    for gap in gaps(entries, partner, rules.ancestry.generations) {
      ruled.push((:unknown_parents(gap), rules.ancestry.if_unknown))
    }

    for kind in rules.required_papers { needed.push(Paper { kind, about: partner }) }
  }

  widowed = ended_by_death(rules, entries, couple)
  for former in former_marriages(entries, couple) {
    MarriageEntry { id, ending, .. } = former.marriage
    if ending_paper(rules, former, if widowed.has(id) { :death } else { ending }) is some(paper) {
      needed.push(paper)
    } else {
      ruled.push((:earlier_marriage(MarriageName { id }), :forbidden))
    }
  }

  var found = Map<ObstacleName, Remedy>()
  for (name, verdict) in ruled {
    if verdict == :forbidden { found[name] = :nothing }
    if verdict == :permission { found[name] = :permission }
  }

  for paper in needed {
    if paper_remedy(rules, entries, couple, paper) is some(remedy) { found[:paper(paper)] = remedy }
  }

  found
}

pub fn short_form(rules: Rules, tie: TieName) -> EnteredName {
  :short(ShortTieName { kind: tie.kind, line: line(tie), degree: degree(rules, tie) })
}

// The couple's ties whose short form this is.
pub fn fitting(
  rules: Rules,
  entries: Entries,
  couple: CoupleEntry,
  entered: EnteredName,
) -> List<TieName> {
  if entered is not :short(_) { return [] }
  ties(entries, couple).filter(tie => short_form(rules, tie) == entered)
}

// Writes out a short form that fits just one of the couple's ties, and leaves any other name alone.
pub fn in_full(
  rules: Rules,
  entries: Entries,
  couple: CoupleEntry,
  entered: EnteredName,
) -> EnteredName {
  [tie] = fitting(rules, entries, couple, entered) else return entered
  :full(:tie(tie))
}

pub fn is_name_for(
  rules: Rules,
  entries: Entries,
  couple: CoupleEntry,
  entered: EnteredName,
  name: ObstacleName,
) -> Bool {
  :full(meant) = in_full(rules, entries, couple, entered) else return false
  (:tie(granted), :tie(tie)) = (meant, name) else return meant == name
  granted.kind == tie.kind
    and granted.marriage == tie.marriage
    and granted.through.sorted() == tie.through
    and (granted.generations == tie.generations
      or granted.generations == [tie.generations[1], tie.generations[0]])
}

// What a couple is still waiting for.
pub fn open_obstacles(
  rules: Rules,
  entries: Entries,
  couple: CoupleEntry,
) -> Map<ObstacleName, Remedy> {
  day = visit_day(entries, couple)
  held = entries.permissions.filter(permission => {
    couple.partners.all(id => permission.partners.has(id))
      and permission.granted <= day <= (permission.expires else day)
  })

  var open = obstacles_of(rules, entries, couple)
  open.retain(
    (name, remedy) => remedy == :nothing
      or not held.any(one => is_name_for(rules, entries, couple, one.obstacle, name))
  )
  open
}

pub fn status(open: Map<ObstacleName, Remedy>) -> Status {
  if open.is_empty() { return :ready }
  if open.all((_, remedy) => remedy == :paper) { :needs_papers } else { :needs_referral }
}

pub fn visit_days(entries: Entries, couple: CoupleEntry, today: Date) -> List<Date> {
  entries.visits
    .filter(visit => visit.village == couple.village and visit.date >= today)
    .map(visit => visit.date)
    .sorted()
}

pub fn with_one_visit(entries: Entries, day: Date) -> Entries {
  villages = Set.of(entries.visits.map(visit => copy visit.village))
  Entries { ..entries, visits: villages.map(village => Visit { village, date: day }) }
}

pub fn days_after(day: Date, days: Int) -> Date {
  day.plus_days(days) else panic("it's this century")
}

// The certificates that each substitute that's open to a record lacks, in the rules' order.
fn lacking(rules: Rules, entries: Entries, paper: Paper, day: Date) -> List<List<Paper>> {
  rules.papers[paper.kind].substitutes
    .filter(substitute => entries.lost_records.has(paper) or not substitute.only_if_lost)
    .map(
      substitute => substitute.certificates
        .map(kind => Paper { kind, about: paper.about })
        .filter(part_of_it => not has_certificate(rules, entries, part_of_it, day))
    )
}

// The certificates that a "Paper needed" asks for.
pub fn asked_for(rules: Rules, entries: Entries, paper: Paper, day: Date) -> List<Paper> {
  if not entries.lost_records.has(paper) { return [paper] }
  lacking(rules, entries, paper, day)
    .filter(parts => not parts.any(one => entries.lost_records.has(one)))[0]
}

pub fn days_to_answer(rules: Rules, remedy: Remedy) -> Size {
  days = rules.days_to_answer else panic("the rules give the days")
  if remedy == :paper { days.paper } else { days.permission }
}

// Returns a request's step, and the day on which it was last sent. The entries have one visit.
fn step_for(
  rules: Rules,
  entries: Entries,
  couple: CoupleEntry,
  today: Date,
  name: ObstacleName,
  remedy: Remedy,
) -> (Step, Date?) {
  visit = visit_day(entries, couple)
  days = days_to_answer(rules, remedy)
  latest = entries.sent
    .filter(
      sent => sent.partners.sorted() == couple.partners.sorted()
        and is_name_for(rules, entries, couple, sent.obstacle, name)
    )
    .map(sent => sent.date)
    .sorted()
    .last_where(day => day <= today)

  var lifetimes = List<Int?>()
  if remedy == :paper and name is :paper(paper) {
    if lacking(rules, entries, paper, visit).has([]) { return (:hear_witnesses, latest) }
    lifetimes =
      asked_for(rules, entries, paper, visit).map(one => rules.papers[one.kind].valid_months)
  }

  if latest is some(sent)
      and days_after(sent, days) >= today
      and lifetimes.all(months => is_fresh(sent, months, visit))
      and not entries.permissions.any(one => {
        one.partners.sorted() == couple.partners.sorted()
          and is_name_for(rules, entries, couple, one.obstacle, name)
          and one.granted >= sent
      }) {
    return (:wait(sent, days), latest)
  }

  usable = today.through(days_after(visit, -days))
    .filter(day => lifetimes.all(months => is_fresh(day, months, visit)))
  if remedy == :nothing or usable.is_empty() { return (:send_now, latest) }
  (:send(usable[0], usable[usable.size - 1]), latest)
}

pub data Scheduled {
  couple: CoupleEntry,
  visit: Date,
  has_date: Bool,
  steps: Map<ObstacleName, (Step, Date?)>,
}

fn scheduled_at(
  rules: Rules,
  entries: Entries,
  couple: CoupleEntry,
  today: Date,
  visit: Date,
) -> Scheduled {
  alone = with_one_visit(entries, visit)
  var scheduled = Scheduled { couple, visit, has_date: true, steps: Map() }
  for name, remedy in open_obstacles(rules, alone, couple) {
    (step, latest) = step_for(rules, alone, couple, today, name, remedy)
    scheduled.steps[name] = (step, latest)
    if remedy == :nothing
        or step == :send_now
        or (step is :wait(sent, days) and days_after(sent, days) > visit) {
      scheduled.has_date = false
    }
  }

  scheduled
}

pub fn schedule(rules: Rules, entries: Entries, today: Date) -> List<Scheduled> {
  var dated = List<Scheduled>(), undated = List<Scheduled>()
  for couple in entries.couples.sorted_by(couple => couple.village[..]) {
    tried = visit_days(entries, couple, today)
      .map(visit => scheduled_at(rules, entries, couple, today, visit))
    if tried.first_where(one => one.has_date) is some(first) {
      dated.push(first)
    } else {
      undated.push(tried[tried.size - 1])
    }
  }

  dated.sorted_by(one => one.visit) + undated
}
