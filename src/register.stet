// The priest's register: his entries, once they've been checked against each other.
import json { Json }
import ./entries { Mistake }
import ./family { Person }
import ./kinship { Kinship }
import ./marriages { Marriage, MarriageEntry }
import ./people { People, PersonEntry }

pub data Entries { people: List<PersonEntry>, marriages: List<MarriageEntry> = [] }

pub Entries is Json

pub type Register { pub readonly people: People, pub readonly marriages: List<Marriage> }

pub fn Register.new(entries: Entries) -> Register {
  people = People(entries.people)
  Register { marriages: checked_marriages(people, entries.marriages), people }
}

// A misspelled name is refused, since skipping it could drop a family link.
pub fn read(source: [u8]) -> Register { Register(json.decode_strict<Entries>(source)) }

fn checked_marriages(people: People, entries: [MarriageEntry]) -> List<Marriage> {
  var ids = Set<Text>()
  entries.map(entry => {
    // A paper may be about a person or a marriage, so they can't share an id.
    if people.has(entry.id) or not ids.add(entry.id) { fail Mistake.repeated_id(entry.id) }
    (first, second) = people.find_two(entry.spouses)
    Marriage { id: entry.id, first, second, ending: entry.ending }
  })
}

pub fn Register.kinship(self, one: Person, other: Person) -> Kinship {
  kinship.between(@people.family, @marriages, one, other)
}
