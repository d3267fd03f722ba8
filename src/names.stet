// The names by which permissions and sent requests refer to obstacles, and how they're written.
import json { Json }
import ./degrees { Line }
import ./entries { Id }
import ./family { Unknown }
import ./kinship { Kind }
import ./papers { Paper }
import ./rules { Degree }

// This has the generations and not the degree, since one degree can be two different ties: by the
// Germanic method, first cousins are as close as an uncle and his niece.
pub data TieName {
  kind: Kind,
  marriage: Id? = none,  // This is for in-laws.
  through: List<Id>,     // These are the common ancestors.
  generations: [Size; 2],
}

// A tie as the diocese's letter gives it, by the rules' method of counting.
pub data ShortTieName { kind: Kind, line: Line, degree: Degree }

pub data GapName { person: Id, unknown: Unknown }
pub data MarriageName { id: Id }

// An obstacle's full name, which tells it from all of the couple's others.
pub type ObstacleName =
  | tie(TieName)
  | unknown_parents(GapName)
  | earlier_marriage(MarriageName)
  | paper(Paper)

// What the priest may enter for an obstacle.
pub type EnteredName = full(ObstacleName) | short(ShortTieName)

// A tie's short form is ambiguous if it fits another of the couple's ties too. A permission is for
// one tie, so that form then names neither.
pub type ShortForm = own(ShortTieName) | ambiguous(ShortTieName)

// The names of an obstacle that was found. Only a tie has a short form.
pub data Names { full: ObstacleName, short: ShortForm? }

pub spec fn EnteredName.is_one_of(self, names: Names) -> Bool {
  self == :full(names.full) or (names.short is some(:own(short)) and self == :short(short))
}

pub fn Names.has(self, entered: EnteredName) -> Bool {
  claim result == entered.is_one_of(self)

  match entered {
    :full(name) => name == @full
    :short(name) => @short == :own(name)
  }
}

// Whether what was entered fits this tie, and fails to name it only because it fits another too.
pub fn Names.is_ambiguous(self, entered: EnteredName) -> Bool {
  entered is :short(name) and @short == :ambiguous(name)
}

// Whether a name says what was entered, but for the order of a tie's ancestors and generations.
pub spec fn EnteredName.is_as_entered(self, entry: EnteredName) -> Bool {
  :full(:tie(entered)) = entry else return self == entry
  :full(:tie(name)) = self else return false
  name.kind == entered.kind
    and name.marriage == entered.marriage
    and is_permutation(name.through, entered.through)
    and name.generations[0] == min(entered.generations[0], entered.generations[1])
    and name.generations[1] == max(entered.generations[0], entered.generations[1])
}

// Puts the parts of a name whose order means nothing into the order that obstacles use.
pub fn EnteredName.normalized(self) -> EnteredName {
  claim result.is_as_entered(self)

  :full(:tie(name)) = self else return self
  [one, other] = name.generations
  :full(:tie(TieName {
    ..name,
    through: name.through.sorted(),
    generations: [min(one, other), max(one, other)],
  }))
}

// In a file, both forms of a tie have the type "tie", and their members tell them apart.
pub type WrittenName =
  | tie(WrittenTie)
  | unknown_parents(GapName)
  | earlier_marriage(MarriageName)
  | paper(Paper)

pub WrittenName is Json { tag = :member("type") }

pub data WrittenTie {
  kind: Kind,
  marriage: Id?? = none,  // This alone may be null.
  through: List<Id>? = none,
  generations: [Size; 2]? = none,
  line: Line? = none,
  degree: Degree? = none,
}
  where (line is none) == (degree is none), "has just one of \"line\" and \"degree\"",
    line is none or (marriage is none and through is none and generations is none),
    "can't have \"line\" and \"degree\" with \"through\", \"generations\" or \"marriage\"",
    line is not none or (through is not none and generations is not none),
    "needs \"through\" and \"generations\", or \"line\" and \"degree\""

pub WrittenTie is Json { null_is_none = false }

pub EnteredName is StandIn {
  fn stand_in(self) -> WrittenName {
    match self {
      :short(ShortTieName { kind, line, degree }) => :tie(WrittenTie { kind, line, degree })
      :full(:tie(TieName { kind, marriage, through, generations })) =>
        :tie(WrittenTie { kind, marriage: marriage.map(id => some(id)), through, generations })
      :full(:unknown_parents(gap)) => :unknown_parents(gap)
      :full(:earlier_marriage(marriage)) => :earlier_marriage(marriage)
      :full(:paper(paper)) => :paper(paper)
    }
  }

  fn from_stand_in(take written: WrittenName) -> EnteredName? {
    match written {
      :tie(WrittenTie { kind, line: some(line), degree: some(degree), .. }) =>
        :short(ShortTieName { kind, line, degree })
      :tie(tie) => :full(:tie(TieName {
        kind: tie.kind,
        marriage: tie.marriage else none,
        through: try tie.through,
        generations: try tie.generations,
      }))
      :unknown_parents(gap) => :full(:unknown_parents(gap))
      :earlier_marriage(marriage) => :full(:earlier_marriage(marriage))
      :paper(paper) => :full(:paper(paper))
    }
  }
}

// The name as it's written in a register.
pub fn ObstacleName.to_json(self) -> Text { json.encode(EnteredName.full(self)) }
