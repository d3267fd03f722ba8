// The one way to build each kind of entry in a test, and the rules and registers that tests share.
import time { Date }
import ./degrees { Line }
import ./entries { Id }
import ./kinship { Kind }
import ./marriages { Ending, MarriageEntry }
import ./people { PersonEntry }
import ./papers { Certificate, Paper, Statement }
import ./permissions { ObstacleName, Permission, SentRequest, ShortTieName, TieName }
import ./register { CoupleEntry, Entries, Visit }
import ./rules { AncestryRule, Degree, Rules }

pub const rules_json: [u8] = embed "../example/rules.json"

pub fn example_rules() -> Rules { rules.read(rules_json) }

// The example's rules, but no ancestry has to be known.
pub fn rules_without_ancestry() -> Rules {
  Rules { ..example_rules(), ancestry: AncestryRule { generations: 0, if_unknown: :allowed } }
}

pub fn date(text: Str) -> Date { Date.parse(text) else panic("a test's dates are valid") }

// Reads "ana:raul,rosa raul:,ines" as Ana, the child of Raul and Rosa, and Raul, whose father is
// unknown. Any further parents are adoptive. A parent who has no word of their own is added too.
// Everyone has the same surname.
pub fn person_entries(tree: Str) -> List<PersonEntry> {
  var entries = Map<Text, PersonEntry>()
  for word in tree.words() {
    (id, rest) = word.cut(':')
    var entry = PersonEntry { id, name: "{id} Silva" }
    for at, parent in (rest else "").split(',').list() {
      if parent.is_empty() { continue }
      _ = entries.get_or_insert(parent, PersonEntry { id: parent, name: "{parent} Silva" })
      match at {
        0 => entry.father = "{parent}"
        1 => entry.mother = "{parent}"
        else => entry.adopted_by.push(parent)
      }
    }

    entries[id] = entry
  }

  entries.values()
}

pub fn entries_of(tree: Str) -> Entries { Entries { people: person_entries(tree) } }

pub fn marriage(one: Str, other: Str, ending: Ending? = none, id: Str? = none) -> MarriageEntry {
  MarriageEntry { id: id else "{one}-{other}", spouses: [one, other], ending }
}

pub fn visit(village: Str, day: Str) -> Visit { Visit { village, date: date(day) } }

pub fn couple(one: Str, other: Str, village: Str) -> CoupleEntry {
  CoupleEntry { partners: [one, other], village }
}

pub fn certificate(kind: Str, about: Str, issued: Str = "2027-01-05") -> Certificate {
  Certificate { kind, about, issued: date(issued) }
}

pub fn statement(kind: Str, about: Str, witness: Str, given: Str = "2027-01-05") -> Statement {
  Statement { kind, about, witness, given: date(given) }
}

pub fn permission(
  obstacle: ObstacleName,
  partners: [Id; 2] = ["a", "b"],
  reference: Str = "1",
  granted: Str = "2027-01-01",
  expires: Str? = none,
) -> Permission {
  Permission {
    reference,
    partners,
    obstacle,
    granted: date(granted),
    expires: expires.map(day => date(day)),
  }
}

pub fn sending(obstacle: ObstacleName, day: Str, partners: [Id; 2] = ["a", "b"]) -> SentRequest {
  SentRequest { partners, obstacle, date: date(day) }
}

// These name obstacles, for a permission or a sending.
pub fn paper_name(kind: Str, about: Str) -> ObstacleName { :paper(Paper { kind, about }) }

pub fn full_tie(
  kind: Kind,
  through: Str,
  generations: [Size; 2],
  by_marriage: Id? = none,
) -> ObstacleName {
  :tie(TieName {
    kind,
    marriage: by_marriage,
    through: through.words().map(id => "{id}"),
    generations,
  })
}

pub fn short_tie(kind: Kind, line: Line, degree: Degree) -> ObstacleName {
  :short_tie(ShortTieName { kind, line, degree })
}

// The tie of first cousins with these grandparents, in full and in the short form.
pub fn cousin_tie(grandparents: Str = "p q") -> ObstacleName {
  full_tie(:blood, grandparents, [2, 2])
}

pub const fourth_degree = short_tie(:blood, :collateral, 4)

// A drawn marriage can't have ended by death if both of its spouses are engaged, so it's annulled.
pub fn annul_impossible_deaths(edit entries: Entries) {
  partners = entries.couples.flat_map(couple => copy couple.partners[..])
  for edit wed in entries.marriages {
    if wed.ending == :death and wed.spouses.all(id => partners.has(id)) { wed.ending = :annulment }
  }
}

// Trees in which the grandparents of a and b are all known.
pub const strangers = "a:af,am b:bf,bm af:p,q am:r,s bf:t,u bm:v,w"
pub const cousins = "a:af,am b:bf,bm af:p,q am:r,s bf:p,q bm:v,w"
pub const siblings = "a:af,am b:af,am af:p,q am:r,s"

// These first cousins are also a great-uncle and his great-niece.
pub const twice_in_degree_4 = "{cousins} v:af,am"

// A register in which a and b are engaged, and have their baptism certificates.
pub fn engaged(tree: Str) -> Entries {
  Entries {
    people: person_entries(tree),
    visits: [visit("Tefé", "2027-03-10")],
    couples: [couple("a", "b", "Tefé")],
    certificates: [certificate("baptism", "a"), certificate("baptism", "b")],
  }
}

// Rita and Caio are engaged, and have their baptism certificates. She was married to Tito.
pub fn rita_and_caio(ending: Ending?) -> Entries {
  Entries {
    people: "Rita Caio Tito Bento Clara".words()
      .map(name => PersonEntry { id: name.lower_ascii(), name }),
    marriages: [marriage("rita", "tito", ending, id: "m1")],
    visits: [visit("Boa Vista", "2027-03-10")],
    couples: [couple("rita", "caio", "Boa Vista")],
    certificates: [certificate("baptism", "rita"), certificate("baptism", "caio")],
  }
}

// Ana and Beto are engaged, and have no papers. The priest comes to Nazaré three times.
pub fn ana_and_beto() -> Entries {
  Entries {
    people: "Ana Beto Tito Wal Xavi".words()
      .map(name => PersonEntry { id: name.lower_ascii(), name }),
    visits: ["03-20", "07-20", "11-20"].map(day => visit("Nazaré", "2027-{day}")),
    couples: [couple("ana", "beto", "Nazaré")],
  }
}
