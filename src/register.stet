// The priest's register: his entries, once they've been checked against each other.
import json { Json }
import time { Date }
import ./entries { Id, Label, Mistake }
import ./family { Person }
import ./kinship { Kinship }
import ./marriages { Marriage, MarriageEntry }
import ./papers { Archive, Certificate, Paper, Statement, Wedding }
import ./people { People, PersonEntry }
import ./permissions { Permission, SentRequest }

// One of the priest's visits to a village.
pub data Visit { village: Label, date: Date }

pub data CoupleEntry { partners: [Id; 2], village: Label }

pub data Entries {
  people: List<PersonEntry>,
  marriages: List<MarriageEntry> = [],
  visits: List<Visit> = [],
  couples: List<CoupleEntry> = [],
  certificates: List<Certificate> = [],
  statements: List<Statement> = [],
  lost_records: List<Paper> = [],
  permissions: List<Permission> = [],
  sent: List<SentRequest> = [],
}

pub Entries is Json

// A couple who hope to marry at a visit to their village. In a register, that's its earliest.
pub data Couple { first: Person, second: Person, village: Label, wedding: Wedding }

// The same couple, with their wedding on another day.
pub fn Couple.at(self, day: Date) -> Couple {
  Couple { ..self, wedding: Wedding { ..@wedding, day } }
}

pub type Register {
  pub readonly people: People,
  pub readonly marriages: List<Marriage>,
  pub readonly today: Date?,
  // Those before today are left out.
  pub readonly visits: List<Visit>,
  pub readonly couples: List<Couple>,
  pub readonly archive: Archive,
  pub readonly permissions: List<Permission>,
  pub readonly sent: List<SentRequest>,
}
  claim marriages.have_own_ids(@marriages)
  claim are_marriages_of(@marriages, @people, @archive.marriages)
  claim @couples.all_distinct(couple => couple.wedding.partners)
  claim every couple in @couples {
    @people.are_two(couple.wedding.partners, couple.first, couple.second)
  }
  claim no_dead_spouse_is_engaged(@marriages, @couples)
  claim every visit in @visits { not is_past(visit, @today) }
  claim every couple in @couples { has_visit(@visits, couple.village, couple.wedding.day) }
  claim if @today is some(day) { are_dated_by(@archive, @permissions, day) }

pub spec fn is_past(visit: Visit, today: Date?) -> Bool { today is some(day) and visit.date < day }

// Whether all that could make a couple ready had been issued, given or granted by this day.
spec fn are_dated_by(archive: Archive, held: [Permission], day: Date) -> Bool {
  (every certificate in archive.certificates { certificate.issued <= day })
    and (every statement in archive.statements { statement.given <= day })
    and every permission in held { permission.granted <= day }
}

pub spec fn is_engaged(couples: [Couple], person: Person) -> Bool {
  any couple in couples { couple.first == person or couple.second == person }
}

// Someone who is about to marry is alive, so nobody can be free to marry by their death.
spec fn no_dead_spouse_is_engaged(listed: [Marriage], couples: [Couple]) -> Bool {
  every marriage in listed {
    if marriage.ending == :death {
      not (is_engaged(couples, marriage.first) and is_engaged(couples, marriage.second))
    }
  }
}

spec fn are_marriages_of(listed: [Marriage], people: People, entries: [MarriageEntry]) -> Bool {
  listed.size == entries.size and every at, entry in entries {
    listed[at].id == entry.id
      and listed[at].ending == entry.ending
      and people.are_two(entry.spouses, listed[at].first, listed[at].second)
  }
}

pub spec fn has_visit(visits: [Visit], village: Str, day: Date) -> Bool {
  any visit in visits { visit.village == village and visit.date == day }
}

spec fn is_earliest_visit(visits: [Visit], village: Str, day: Date) -> Bool {
  has_visit(visits, village, day) and every visit in visits {
    if visit.village == village { day <= visit.date }
  }
}

// Each couple's wedding is on the day of the earliest visit to their own village.
spec fn are_couples_of(
  listed: [Couple],
  people: People,
  entries: [CoupleEntry],
  visits: [Visit],
) -> Bool {
  listed.size == entries.size and every at, entry in entries {
    listed[at].wedding.partners == entry.partners
      and people.are_two(entry.partners, listed[at].first, listed[at].second)
      and listed[at].village == entry.village
      and is_earliest_visit(visits, entry.village, listed[at].wedding.day)
  }
}

// Whether the register says what the priest entered, with nothing added or changed.
pub spec fn Register.is_as_entered(self, entries: Entries) -> Bool {
  @people.are_as_entered(entries.people)
    and are_marriages_of(@marriages, @people, entries.marriages)
    and (every visit: Visit {
      @visits.has(visit) == (entries.visits.has(visit) and not is_past(visit, @today))
    })
    and are_couples_of(@couples, @people, entries.couples, @visits)
    and @archive.certificates == entries.certificates
    and @archive.statements == entries.statements
    and @archive.lost == entries.lost_records
    and @archive.marriages == entries.marriages
    and @permissions.size == entries.permissions.size
    and (every at, entry in entries.permissions { @permissions[at].is_as_entered(entry) })
    and @sent.size == entries.sent.size
    and every at, entry in entries.sent { @sent[at].is_as_entered(entry) }
}

// Visits before `today` count as not entered, and a paper or a permission can't be dated after it.
pub fn Register.new(entries: Entries, today: Date? = none) -> Register {
  claim if succeeds { result.today == today and result.is_as_entered(entries) }

  people = People(entries.people)
  wed = checked_marriages(people, entries.marriages)
  visits = entries.visits.filter(visit => not (today is some(day) and visit.date < day))
  couples = checked_couples(people, entries.couples, visits, today)
  check_no_dead_spouse_is_engaged(wed, couples)
  archive = checked_archive(people, entries)
  held = checked_permissions(people, entries.permissions)
  sent = checked_sent(people, entries.sent)
  if today is some(day) { check_dates(archive, held, day) }
  Register { people, marriages: wed, today, visits, couples, archive, permissions: held, sent }
}

// A misspelled name is refused, since skipping it could drop a family link.
pub fn read(source: [u8], today: Date? = none) -> Register {
  Register(json.decode_strict<Entries>(source), today)
}

fn checked_marriages(people: People, entries: [MarriageEntry]) -> List<Marriage> {
  claim if succeeds { are_marriages_of(result, people, entries) }
  claim if succeeds { marriages.have_own_ids(result) }

  var ids = Set<Text>()
  entries.map(entry => {
    // A paper may be about a person or a marriage, so they can't share an id.
    if people.has(entry.id) or not ids.add(entry.id) { fail Mistake.repeated_id(entry.id) }
    (first, second) = people.find_two(entry.spouses)
    Marriage { id: entry.id, first, second, ending: entry.ending }
  })
}

fn earliest_visits(visits: [Visit]) -> Map<Text, Date> {
  claim if succeeds {
    every village, day in result { is_earliest_visit(visits, village, day) }
  }

  var days = Map<Text, Date>(), seen = Set<Visit>()
  for visit in visits {
    if not seen.add(visit) { fail Mistake.repeated_visit(visit.village, visit.date) }
    if days.get(visit.village) is some(day) and day < visit.date { continue }
    days[visit.village] = visit.date
  }

  days
}

fn checked_couples(
  people: People,
  entries: [CoupleEntry],
  visits: [Visit],
  today: Date?,
) -> List<Couple> {
  claim if succeeds { are_couples_of(result, people, entries, visits) }
  claim if succeeds { result.all_distinct(couple => couple.wedding.partners) }

  days = earliest_visits(visits)
  var couples = List<Couple>(), engaged = Set<Text>()
  for at, entry in entries {
    invariant are_couples_of(couples, people, entries[..at], visits)

    // A new couple differs from those before, whose partners are all in `engaged` already.
    invariant couples.all_distinct(couple => couple.wedding.partners)
    invariant every couple in couples { engaged.has(couple.wedding.partners[0]) }

    (first, second) = people.find_two(entry.partners)
    [one, other] = entry.partners
    if not engaged.add(one) { fail Mistake.in_two_couples(one) }
    if not engaged.add(other) { fail Mistake.in_two_couples(other) }
    day = days.get(entry.village) else fail Mistake.no_visit(entry.village, today)
    couples.push(Couple {
      first,
      second,
      village: entry.village,
      wedding: Wedding { day, partners: entry.partners },
    })
  }

  couples
}

fn check_no_dead_spouse_is_engaged(wed: [Marriage], couples: [Couple]) {
  claim succeeds == no_dead_spouse_is_engaged(wed, couples)

  engaged = Set.of(couples.map(couple => couple.first) + couples.map(couple => couple.second))
  for marriage in wed {
    if marriage.ending == :death and engaged.has(marriage.first) and engaged.has(marriage.second) {
      fail Mistake.dead_spouse_is_engaged(marriage.id)
    }
  }
}

fn checked_archive(people: People, entries: Entries) -> Archive {
  claim if succeeds {
    result.certificates == entries.certificates
      and result.statements == entries.statements
      and result.lost == entries.lost_records
      and result.marriages == entries.marriages
  }

  marriage_ids = Set.of(entries.marriages.map(marriage => copy marriage.id))
  subjects = entries.certificates.map(certificate => copy certificate.about)
    + entries.statements.map(statement => copy statement.about)
    + entries.lost_records.map(paper => copy paper.about)
  for id in subjects {
    if not people.has(id) and not marriage_ids.has(id) { fail Mistake.unknown_subject(id) }
  }

  // A witness who could be spelled two ways would count twice.
  for statement in entries.statements { _ = people.find(statement.witness) }

  Archive {
    certificates: entries.certificates,
    statements: entries.statements,
    lost: entries.lost_records,
    marriages: entries.marriages,
  }
}

fn checked_permissions(people: People, entries: [Permission]) -> List<Permission> {
  claim if succeeds {
    result.size == entries.size and every at, entry in entries { result[at].is_as_entered(entry) }
  }

  for permission in entries { _ = people.find_two(permission.partners) }
  entries.map(permission => Permission { ..permission, obstacle: permission.obstacle.normalized() })
}

fn checked_sent(people: People, entries: [SentRequest]) -> List<SentRequest> {
  claim if succeeds {
    result.size == entries.size and every at, entry in entries { result[at].is_as_entered(entry) }
  }

  for request in entries { _ = people.find_two(request.partners) }
  entries.map(request => SentRequest { ..request, obstacle: request.obstacle.normalized() })
}

fn check_dates(archive: Archive, held: [Permission], today: Date) {
  claim succeeds == are_dated_by(archive, held, today)

  if archive.certificates.first_where(one => one.issued > today) is some(found) {
    fail Mistake.future_certificate(found.about, found.issued)
  }

  if archive.statements.first_where(one => one.given > today) is some(found) {
    fail Mistake.future_statement(found.about, found.given)
  }

  if held.first_where(one => one.granted > today) is some(found) {
    fail Mistake.future_permission(found.reference, found.granted)
  }
}

pub fn Register.kinship(self, one: Person, other: Person) -> Kinship {
  kinship.between(@people.family, @marriages, one, other)
}
