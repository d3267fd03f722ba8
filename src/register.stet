// The priest's register: his entries, once they've been checked against each other.
import json { Json }
import time { Date }
import ./entries { Id, Label, Mistake }
import ./family { Person }
import ./kinship { Kinship }
import ./marriages { Marriage, MarriageEntry }
import ./papers { Archive, Certificate, Paper, Statement, Wedding }
import ./people { People, PersonEntry }
import ./permissions { Permission }

// The priest's next visit to a village.
pub data Visit { village: Label, date: Date }

pub data CoupleEntry { partners: [Id; 2], village: Label }

pub data Entries {
  people: List<PersonEntry>,
  marriages: List<MarriageEntry> = [],
  visits: List<Visit> = [],
  couples: List<CoupleEntry> = [],
  certificates: List<Certificate> = [],
  statements: List<Statement> = [],
  lost_records: List<Paper> = [],
  permissions: List<Permission> = [],
}

pub Entries is Json

// A couple who hope to marry at the next visit to their village.
pub data Couple { first: Person, second: Person, village: Label, wedding: Wedding }

pub type Register {
  pub readonly people: People,
  pub readonly marriages: List<Marriage>,
  pub readonly couples: List<Couple>,
  pub readonly archive: Archive,
  pub readonly permissions: List<Permission>,
}

pub fn Register.new(entries: Entries) -> Register {
  people = People(entries.people)
  Register {
    marriages: checked_marriages(people, entries.marriages),
    couples: checked_couples(people, entries),
    archive: checked_archive(people, entries),
    permissions: checked_permissions(people, entries.permissions),
    people,
  }
}

// A misspelled name is refused, since skipping it could drop a family link.
pub fn read(source: [u8]) -> Register { Register(json.decode_strict<Entries>(source)) }

fn checked_marriages(people: People, entries: [MarriageEntry]) -> List<Marriage> {
  var ids = Set<Text>()
  entries.map(entry => {
    // A paper may be about a person or a marriage, so they can't share an id.
    if people.has(entry.id) or not ids.add(entry.id) { fail Mistake.repeated_id(entry.id) }
    (first, second) = people.find_two(entry.spouses)
    Marriage { id: entry.id, first, second, ending: entry.ending }
  })
}

fn checked_couples(people: People, entries: Entries) -> List<Couple> {
  var days = Map<Text, Date>(), engaged = Set<Text>()
  for visit in entries.visits {
    if days.put(visit.village, visit.date) is not none {
      fail Mistake.repeated_visit(visit.village)
    }
  }

  entries.couples.map(entry => {
    (first, second) = people.find_two(entry.partners)
    for id in entry.partners {
      if not engaged.add(id) { fail Mistake.in_two_couples(id) }
    }

    day = days.get(entry.village) else fail Mistake.no_visit(entry.village)
    Couple {
      first,
      second,
      village: entry.village,
      wedding: Wedding { day, partners: entry.partners },
    }
  })
}

fn checked_archive(people: People, entries: Entries) -> Archive {
  marriage_ids = Set.of(entries.marriages.map(marriage => copy marriage.id))
  subjects = entries.certificates.map(certificate => copy certificate.about)
    + entries.statements.map(statement => copy statement.about)
    + entries.lost_records.map(paper => copy paper.about)
  for id in subjects {
    if not people.has(id) and not marriage_ids.has(id) { fail Mistake.unknown_subject(id) }
  }

  // A witness who could be spelled two ways would count twice.
  for statement in entries.statements { _ = people.find(statement.witness) }

  Archive {
    certificates: entries.certificates,
    statements: entries.statements,
    lost: entries.lost_records,
  }
}

fn checked_permissions(people: People, entries: [Permission]) -> List<Permission> {
  for permission in entries { _ = people.find_two(permission.partners) }
  entries.map(permission => permission.normalized())
}

pub fn Register.kinship(self, one: Person, other: Person) -> Kinship {
  kinship.between(@people.family, @marriages, one, other)
}
