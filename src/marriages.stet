// Marriages that have already taken place.
import json { Json }
import ./entries { Id }
import ./family { Person }

pub type Ending = death | annulment | dissolution | divorce
pub Ending is Json

// A marriage with no ending still stands, as far as anyone knows.
pub data MarriageEntry { id: Id, spouses: [Id; 2], ending: Ending? = none }
pub MarriageEntry is Json

pub data Marriage { id: Id, first: Person, second: Person, ending: Ending? }

pub spec fn have_own_ids(marriages: [Marriage]) -> Bool {
  marriages.all_distinct(marriage => marriage.id)
}

// A marriage as it's seen by a partner who now wants to marry someone else.
pub data Earlier { id: Id, partner: Person, spouse: Person, ending: Ending? }

// The same marriage as the spouse's death would have ended it, whatever ending was entered.
pub fn Earlier.ended_by_death(self) -> Earlier {
  // The claims about deaths use this too, so they wouldn't notice a slip in it.
  claim result.ending == :death and Earlier { ..result, ending: @ending } == self

  Earlier { ..self, ending: :death }
}

pub fn Marriage.spouse_of(self, person: Person) -> Person? {
  if @first == person { @second } else if @second == person { @first } else { none }
}

// Whether this is that marriage as the partner sees it, and their spouse is a third person. Either
// spouse may have been entered first.
pub spec fn Earlier.is_view_of(self, marriage: Marriage, partner: Person, other: Person) -> Bool {
  @id == marriage.id
    and @ending == marriage.ending
    and @partner == partner
    and @spouse != other
    and ((marriage.first == partner and marriage.second == @spouse)
      or (marriage.second == partner and marriage.first == @spouse))
}

// Whether this is a recorded marriage of either partner to a third person.
pub spec fn Earlier.is_of_couple(self, marriages: [Marriage], one: Person, other: Person) -> Bool {
  any marriage in marriages {
    @is_view_of(marriage, one, other) or @is_view_of(marriage, other, one)
  }
}

// No marriage of this partner to a third person is overlooked, or given the wrong spouse.
pub spec fn misses_none(
  listed: [Earlier],
  marriages: [Marriage],
  partner: Person,
  other: Person,
) -> Bool {
  every marriage in marriages {
    if (marriage.first == partner and marriage.second != other)
        or (marriage.second == partner and marriage.first != other) {
      any found in listed { found.is_view_of(marriage, partner, other) }
    }
  }
}

// Whether these are all of a couple's recorded marriages to third persons, and no others.
pub spec fn are_of_couple(
  listed: [Earlier],
  marriages: [Marriage],
  one: Person,
  other: Person,
) -> Bool {
  misses_none(listed, marriages, one, other)
    and misses_none(listed, marriages, other, one)
    and every found in listed { found.is_of_couple(marriages, one, other) }
}

// Returns a partner's marriages to anyone but the other partner. A couple's own civil or customary
// marriage doesn't stand in their way.
pub fn earlier(marriages: [Marriage], partner: Person, other: Person) -> List<Earlier> {
  claim misses_none(result, marriages, partner, other)
  claim every found in result {
    any marriage in marriages { found.is_view_of(marriage, partner, other) }
  }

  claim if have_own_ids(marriages) { result.all_distinct(found => found.id) }

  marriages.filter_map(marriage => {
    spouse = try marriage.spouse_of(partner)
    if spouse == other { return none }
    Earlier { id: marriage.id, partner, spouse, ending: marriage.ending }
  })
}

// Returns both partners' earlier marriages, in an order that's the same from either.
pub fn of_couple(marriages: [Marriage], one: Person, other: Person) -> List<Earlier> {
  claim are_of_couple(result, marriages, one, other)
  claim if have_own_ids(marriages) and one != other { result.all_distinct(found => found.id) }

  (first, second) = (min(one, other), max(one, other))
  earlier(marriages, first, second) + earlier(marriages, second, first)
}
