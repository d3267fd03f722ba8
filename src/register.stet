// The priest's register: his entries, once they've been checked against each other.
import json { Json }
import ./people { People, PersonEntry }

pub data Entries { people: List<PersonEntry> }

pub Entries is Json

pub type Register { pub readonly people: People }

pub fn Register.new(entries: Entries) -> Register { Register { people: People(entries.people) } }

// A misspelled name is refused, since skipping it could drop a family link.
pub fn read(source: [u8]) -> Register { Register(json.decode_strict<Entries>(source)) }
