// Requests that were sent, permissions that the diocese has granted, and the names by which both
// refer to obstacles.
import json { Json }
import time { Date }
import ./degrees { Line, Method }
import ./entries { Id, Label }
import ./family { Unknown }
import ./kinship { Kind, Tie }
import ./papers { Paper, Wedding }
import ./rules { Degree }

// This has the generations and not the degree, since one degree can be two different ties: by the
// Germanic method, first cousins are as close as an uncle and his niece.
pub data TieName {
  kind: Kind,
  marriage: Id? = none,  // This is for in-laws.
  through: List<Id>,     // These are the common ancestors.
  generations: [Size; 2],
}

// A tie as the diocese's letter gives it, by the rules' method of counting.
pub data ShortTieName { kind: Kind, line: Line, degree: Degree }

pub fn ShortTieName.fits(self, tie: Tie, method: Method) -> Bool {
  @kind == tie.kind and @line == tie.distance.line() and @degree == tie.distance.degree(method)
}

pub data GapName { person: Id, unknown: Unknown }
pub data MarriageName { id: Id }

pub type ObstacleName =
  | tie(TieName)
  | short_tie(ShortTieName)  // This is only ever entered. What's found has its full name.
  | unknown_parents(GapName)
  | earlier_marriage(MarriageName)
  | paper(Paper)

pub data Permission {
  reference: Label,
  partners: [Id; 2],
  obstacle: ObstacleName,
  granted: Date,
  expires: Date? = none,
}

pub Permission is Json

// A request that has gone to the diocese. It clears nothing.
pub data SentRequest { partners: [Id; 2], obstacle: ObstacleName, date: Date }

pub SentRequest is Json

// Whether a name says what was entered, but for the order of a tie's ancestors and generations.
pub spec fn ObstacleName.is_as_entered(self, entry: ObstacleName) -> Bool {
  :tie(entered) = entry else return self == entry
  :tie(name) = self else return false
  name.kind == entered.kind
    and name.marriage == entered.marriage
    and is_permutation(name.through, entered.through)
    and name.generations[0] == min(entered.generations[0], entered.generations[1])
    and name.generations[1] == max(entered.generations[0], entered.generations[1])
}

pub spec fn Permission.is_as_entered(self, entry: Permission) -> Bool {
  Permission { ..self, obstacle: entry.obstacle } == entry
    and @obstacle.is_as_entered(entry.obstacle)
}

pub spec fn SentRequest.is_as_entered(self, entry: SentRequest) -> Bool {
  @partners == entry.partners and @date == entry.date and @obstacle.is_as_entered(entry.obstacle)
}

// Puts the parts of a name whose order means nothing into the order that obstacles use.
pub fn ObstacleName.normalized(self) -> ObstacleName {
  claim result.is_as_entered(self)

  :tie(name) = self else return self
  [one, other] = name.generations
  :tie(TieName {
    ..name,
    through: name.through.sorted(),
    generations: [min(one, other), max(one, other)],
  })
}

// Whether what was entered is an obstacle's full name or, if it has one, its short name.
pub fn ObstacleName.is_either(self, name: ObstacleName, short_name: ShortTieName?) -> Bool {
  claim result == (self == name or (short_name is some(short) and self == :short_tie(short)))

  self == name or (self is :short_tie(entered) and entered == short_name)
}

pub fn Permission.is_for(self, wedding: Wedding) -> Bool { wedding.is_of(@partners) }

pub fn Permission.is_in_force(self, day: Date) -> Bool {
  if @expires is some(last_day) and day > last_day { return false }
  @granted <= day
}

// Whether a permission was granted to this couple, for this very obstacle, and holds on their day.
pub spec fn Permission.grants(self, name: ObstacleName, wedding: Wedding) -> Bool {
  @obstacle == name
    and ((@partners[0] == wedding.partners[0] and @partners[1] == wedding.partners[1])
      or (@partners[0] == wedding.partners[1] and @partners[1] == wedding.partners[0]))
    and @granted <= wedding.day
    and (if @expires is some(last_day) { wedding.day <= last_day })
}

pub spec fn Permission.grants_either(
  self,
  name: ObstacleName,
  short_name: ShortTieName?,
  wedding: Wedding,
) -> Bool {
  @grants(name, wedding) or (short_name is some(short) and @grants(:short_tie(short), wedding))
}

pub fn find(
  permissions: [Permission],
  name: ObstacleName,
  short_name: ShortTieName?,
  wedding: Wedding,
) -> Permission? {
  claim if result is some(found) {
    permissions.has(found) and found.grants_either(name, short_name, wedding)
  }

  claim if result is none {
    every permission in permissions { not permission.grants_either(name, short_name, wedding) }
  }

  permissions.first_where(permission => {
    permission.is_for(wedding)
      and permission.obstacle.is_either(name, short_name)
      and permission.is_in_force(wedding.day)
  })
}

// In a file, both forms of a tie have the type "tie", and their members tell them apart.
pub type WrittenName =
  | tie(WrittenTie)
  | unknown_parents(GapName)
  | earlier_marriage(MarriageName)
  | paper(Paper)

pub WrittenName is Json { tag = :member("type") }

pub data WrittenTie {
  kind: Kind,
  marriage: Id?? = none,  // This alone may be null.
  through: List<Id>? = none,
  generations: [Size; 2]? = none,
  line: Line? = none,
  degree: Degree? = none,
}
  where (line is none) == (degree is none), "has just one of \"line\" and \"degree\"",
    line is none or (marriage is none and through is none and generations is none),
    "can't have \"line\" and \"degree\" with \"through\", \"generations\" or \"marriage\"",
    line is not none or (through is not none and generations is not none),
    "needs \"through\" and \"generations\", or \"line\" and \"degree\""

pub WrittenTie is Json { null_is_none = false }

pub ObstacleName is StandIn {
  fn stand_in(self) -> WrittenName {
    match self {
      :tie(TieName { kind, marriage, through, generations }) =>
        :tie(WrittenTie { kind, marriage: marriage.map(id => some(id)), through, generations })
      :short_tie(ShortTieName { kind, line, degree }) => :tie(WrittenTie { kind, line, degree })
      :unknown_parents(gap) => :unknown_parents(gap)
      :earlier_marriage(marriage) => :earlier_marriage(marriage)
      :paper(paper) => :paper(paper)
    }
  }

  fn from_stand_in(take written: WrittenName) -> ObstacleName? {
    match written {
      :tie(WrittenTie { kind, line: some(line), degree: some(degree), .. }) =>
        :short_tie(ShortTieName { kind, line, degree })
      :tie(tie) => :tie(TieName {
        kind: tie.kind,
        marriage: tie.marriage else none,
        through: try tie.through,
        generations: try tie.generations,
      })
      :unknown_parents(gap) => :unknown_parents(gap)
      :earlier_marriage(marriage) => :earlier_marriage(marriage)
      :paper(paper) => :paper(paper)
    }
  }
}
