// Builds the entries that the tests share.
import time { Date }
import ./marriages { Ending, MarriageEntry }
import ./people { PersonEntry }
import ./papers { Certificate, Statement }
import ./permissions { ObstacleName, ShortTieName }
import ./register { CoupleEntry, Entries, Visit }
import ./rules { AncestryRule, Rules }

pub const rules_json: [u8] = embed "../example/rules.json"

pub fn example_rules() -> Rules { rules.read(rules_json) }

// Reads "ana:raul,rosa raul:,ines" as Ana, the child of Raul and Rosa, and Raul, whose father is
// unknown. Any further parents are adoptive. A parent who has no word of their own is added too.
// Everyone has the same surname.
pub fn person_entries(tree: Str) -> List<PersonEntry> {
  var entries = Map<Text, PersonEntry>()
  for word in tree.words() {
    (id, rest) = word.cut(':')
    var entry = PersonEntry { id, name: "{id} Silva" }
    for at, parent in (rest else "").split(',').list() {
      if parent.is_empty() { continue }
      _ = entries.get_or_insert(parent, PersonEntry { id: parent, name: "{parent} Silva" })
      match at {
        0 => entry.father = "{parent}"
        1 => entry.mother = "{parent}"
        else => entry.adopted_by.push(parent)
      }
    }

    entries[id] = entry
  }

  entries.values()
}

pub fn entries_of(tree: Str) -> Entries { Entries { people: person_entries(tree) } }

pub fn marriage(one: Str, other: Str, ending: Ending? = none) -> MarriageEntry {
  MarriageEntry { id: "{one}-{other}", spouses: [one, other], ending }
}

// A drawn marriage can't have ended by death if both of its spouses are engaged, so it's annulled.
pub fn annul_impossible_deaths(edit entries: Entries) {
  partners = entries.couples.flat_map(couple => copy couple.partners[..])
  for edit wed in entries.marriages {
    if wed.ending == :death and wed.spouses.all(id => partners.has(id)) { wed.ending = :annulment }
  }
}

pub fn date(text: Str) -> Date { Date.parse(text) else panic("a test's dates are valid") }

// Trees in which the grandparents of a and b are all known.
pub const strangers = "a:af,am b:bf,bm af:p,q am:r,s bf:t,u bm:v,w"
pub const cousins = "a:af,am b:bf,bm af:p,q am:r,s bf:p,q bm:v,w"
pub const siblings = "a:af,am b:af,am af:p,q am:r,s"

// These first cousins are also a great-uncle and his great-niece.
pub const twice_in_degree_4 = "{cousins} v:af,am"

pub const fourth_degree: ObstacleName =
  :short_tie(ShortTieName { kind: :blood, line: :collateral, degree: 4 })

pub fn certificate(kind: Str, about: Str) -> Certificate {
  Certificate { kind, about, issued: date("2027-01-05") }
}

// A register in which a and b are engaged, and have their baptism certificates.
pub fn engaged(tree: Str) -> Entries {
  Entries {
    people: person_entries(tree),
    visits: [Visit { village: "Tefé", date: date("2027-03-10") }],
    couples: [CoupleEntry { partners: ["a", "b"], village: "Tefé" }],
    certificates: [certificate("baptism", "a"), certificate("baptism", "b")],
  }
}

pub fn statement(kind: Str, about: Str, witness: Str) -> Statement {
  Statement { kind, about, witness, given: date("2027-01-05") }
}

// The example's rules, but no ancestry has to be known.
pub fn rules_without_ancestry() -> Rules {
  Rules { ..example_rules(), ancestry: AncestryRule { generations: 0, if_unknown: :allowed } }
}

// Rita and Caio are engaged, and have their baptism certificates. She was married to Tito.
pub fn rita_and_caio(ending: Ending?) -> Entries {
  Entries {
    people: "Rita Caio Tito Bento Clara".words()
      .map(name => PersonEntry { id: name.lower_ascii(), name }),
    marriages: [MarriageEntry { id: "m1", spouses: ["rita", "tito"], ending }],
    visits: [Visit { village: "Boa Vista", date: date("2027-03-10") }],
    couples: [CoupleEntry { partners: ["rita", "caio"], village: "Boa Vista" }],
    certificates: [certificate("baptism", "rita"), certificate("baptism", "caio")],
  }
}

// Ana and Beto are engaged, and have no papers. The priest comes to Nazaré three times.
pub fn ana_and_beto() -> Entries {
  Entries {
    people: "Ana Beto Tito Wal Xavi".words()
      .map(name => PersonEntry { id: name.lower_ascii(), name }),
    visits: ["03-20", "07-20", "11-20"].map(day => Visit {
      village: "Nazaré",
      date: date("2027-{day}"),
    }),
    couples: [CoupleEntry { partners: ["ana", "beto"], village: "Nazaré" }],
  }
}

pub fn issued(kind: Str, about: Str, day: Str) -> Certificate {
  Certificate { kind, about, issued: date(day) }
}

pub fn given(kind: Str, about: Str, witness: Str, day: Str) -> Statement {
  Statement { kind, about, witness, given: date(day) }
}
