// The one way to build each kind of entry in a test, and the rules and registers that tests share.
import time { Date }
import ./degrees { Line }
import ./entries { Id }
import ./kinship { Kind }
import ./marriages { Ending, MarriageEntry }
import ./names { EnteredName, ShortTieName, TieName }
import ./papers { Certificate, Paper, Statement }
import ./people { PersonEntry }
import ./permissions { Permission, SentRequest }
import ./register { CoupleEntry, Entries, Visit }
import ./rules { AncestryRule, Degree, Rules }

pub const rules_json: [u8] = embed "../example/rules.json"

pub fn example_rules() -> Rules { rules.read(rules_json) }

// The example's rules, but no ancestry has to be known.
pub fn rules_without_ancestry() -> Rules {
  Rules { ..example_rules(), ancestry: AncestryRule { generations: 0, if_unknown: :allowed } }
}

pub fn date(text: Str) -> Date { Date.parse(text) else panic("a test's dates are valid") }

pub const january_9 = date("2027-01-09")

fn person(id: Str, surname: Str) -> PersonEntry {
  PersonEntry { id, name: "{id[..1].upper_ascii()}{id[1..]} {surname}".trim() }
}

// Reads "ana:raul,rosa raul:,ines" as Ana, the child of Raul and Rosa, and Raul, whose father is
// unknown. Any further parents are adoptive. A parent who has no word of their own is added too.
// Each is named after their id, and they all have any surname that's given.
pub fn person_entries(tree: Str, surname: Str = "") -> List<PersonEntry> {
  var entries = Map<Text, PersonEntry>()
  for word in tree.words() {
    (id, rest) = word.cut(':')
    var entry = person(id, surname)
    for at, parent in (rest else "").split(',').list() {
      if parent.is_empty() { continue }
      _ = entries.get_or_insert(parent, person(parent, surname))
      match at {
        0 => entry.father = "{parent}"
        1 => entry.mother = "{parent}"
        else => entry.adopted_by.push(parent)
      }
    }

    entries[id] = entry
  }

  entries.values()
}

pub fn marriage(one: Str, other: Str, ending: Ending? = none, id: Str? = none) -> MarriageEntry {
  MarriageEntry { id: id else "{one}-{other}", spouses: [one, other], ending }
}

pub fn visit(village: Str, day: Str) -> Visit { Visit { village, date: date(day) } }

pub fn couple(one: Str, other: Str, village: Str) -> CoupleEntry {
  CoupleEntry { partners: [one, other], village }
}

pub fn certificate(kind: Str, about: Str, issued: Str = "2027-01-05") -> Certificate {
  Certificate { kind, about, issued: date(issued) }
}

pub fn baptisms(ids: Str, issued: Str = "2027-01-05") -> List<Certificate> {
  ids.words().map(id => certificate("baptism", id, issued))
}

pub fn statement(kind: Str, about: Str, witness: Str, given: Str = "2027-01-05") -> Statement {
  Statement { kind, about, witness, given: date(given) }
}

pub fn permission(
  obstacle: EnteredName,
  partners: [Id; 2] = ["a", "b"],
  reference: Str = "1",
  granted: Str = "2027-01-01",
  expires: Str? = none,
) -> Permission {
  Permission {
    reference,
    partners,
    obstacle,
    granted: date(granted),
    expires: expires.map(day => date(day)),
  }
}

pub fn sending(obstacle: EnteredName, day: Str, partners: [Id; 2] = ["a", "b"]) -> SentRequest {
  SentRequest { partners, obstacle, date: date(day) }
}

// These name obstacles, for a permission or a sending.
pub fn paper_name(kind: Str, about: Str) -> EnteredName { :full(:paper(Paper { kind, about })) }

pub fn full_tie(
  kind: Kind,
  through: Str,
  generations: [Size; 2],
  by_marriage: Id? = none,
) -> EnteredName {
  :full(:tie(TieName {
    kind,
    marriage: by_marriage,
    through: through.words().map(id => "{id}"),
    generations,
  }))
}

pub fn short_tie(kind: Kind, line: Line, degree: Degree) -> EnteredName {
  :short(ShortTieName { kind, line, degree })
}

// The tie of first cousins with these grandparents, in full and in the short form.
pub fn cousin_tie(grandparents: Str = "p q") -> EnteredName {
  full_tie(:blood, grandparents, [2, 2])
}

pub const fourth_degree = short_tie(:blood, :collateral, 4)

// Trees in which the grandparents of a and b are all known.
pub const strangers = "a:af,am b:bf,bm af:p,q am:r,s bf:t,u bm:v,w"
pub const cousins = "a:af,am b:bf,bm af:p,q am:r,s bf:p,q bm:v,w"
pub const siblings = "a:af,am b:af,am af:p,q am:r,s"

// These first cousins are also a great-uncle and his great-niece.
pub const twice_in_degree_4 = "{cousins} v:af,am"

// Maria and Pedro are brother and sister, so Ana and Joao are first cousins.
pub const ana_and_joao = "maria:jose,rosa pedro:jose,rosa ana:,maria joao:pedro"

// Ana and Joao are first cousins, and nobody else is related.
pub const river_people = person_entries("{ana_and_joao} rita caio tito lia davi nina")

// For tests of a family tree: a and b are engaged, and have their baptism certificates. Everyone
// has the same surname.
pub fn engaged(tree: Str) -> Entries {
  Entries {
    people: person_entries(tree, "Silva"),
    visits: [visit("Tefé", "2027-03-10")],
    couples: [couple("a", "b", "Tefé")],
    certificates: baptisms("a b"),
  }
}

// For tests of papers and earlier marriages: Ana and Beto are engaged, and have their baptism
// certificates. Nobody is kin, and the priest comes three times.
pub fn ana_and_beto(take marriages: List<MarriageEntry> = []) -> Entries {
  Entries {
    people: person_entries("ana beto tito wal xavi"),
    marriages,
    visits: ["03-20", "07-20", "11-20"].map(day => visit("Nazaré", "2027-{day}")),
    couples: [couple("ana", "beto", "Nazaré")],
    certificates: baptisms("ana beto", "2026-12-01"),
  }
}

// Two witnesses vouch for Tito's death on this day, and he vouches for Ana's baptism on December 1.
pub fn with_tito_as_witness(day: Str) -> Entries {
  Entries {
    ..ana_and_beto([marriage("ana", "tito")]),
    certificates: [certificate("baptism", "beto", "2026-12-01")],
    lost_records: [Paper { kind: "death", about: "tito" }, Paper { kind: "baptism", about: "ana" }],
    statements: [
      statement("death", "tito", "wal", day),
      statement("death", "tito", "xavi", day),
      statement("baptism", "ana", "tito", "2026-12-01"),
      statement("baptism", "ana", "wal", "2026-12-01"),
    ],
  }
}
