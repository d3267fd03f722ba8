// What all of the priest's entries share: the text that they may hold, and the mistakes in them.
import time { Date }

// Text is printed in reports, where a line break or an escape could pass for another entry.
pub type Label = Text where is_label(it), "can't be blank or have control characters"

fn is_label(text: Str) -> Bool {
  not text.is_blank() and not text.chars.any(c => c.is_unsafe_to_print() or c is '\n' | '\t')
}

// What the priest calls a person or a marriage in his other entries. Ids have to match exactly.
pub type Id = Label

// An entry that can't be right. Guessing what was meant could hide an obstacle.
pub type Mistake =
  | repeated_id(Text)
  | unknown_person(Text)
  | same_father_and_mother(child: Text)
  | own_ancestor(Text)
  | paired_with_self(Text)
  | unknown_subject(Text)
  | repeated_visit(village: Text, date: Date)
  | no_visit(village: Text, today: Date?)
  | in_two_couples(Text)
  | dead_spouse_is_engaged(marriage: Text)
  | engaged_after_death(id: Text, dated: Date)
  | witness_after_death(id: Text, dated: Date, given: Date)
  | future_certificate(about: Text, issued: Date)
  | future_statement(about: Text, given: Date)
  | future_permission(reference: Text, granted: Date)

pub fn Mistake.message(self) -> Text {
  match self {
    :repeated_id(id) => "the id \"{id}\" is used twice"
    :unknown_person(id) => "no person has the id \"{id}\""
    :same_father_and_mother(child) => "\"{child}\" has the same person as father and mother"
    :own_ancestor(id) => "\"{id}\" is their own ancestor"
    :paired_with_self(id) => "\"{id}\" is named twice where two people are needed"
    :unknown_subject(id) => "a paper is about \"{id}\", but no person or marriage has that id"
    :repeated_visit(village, date) => "\"{village}\" has two visits on {date}"
    :no_visit(village, none) => "no visit to \"{village}\" is entered"
    :no_visit(village, some(today)) => "no visit to \"{village}\" is entered for {today} or later"
    :in_two_couples(id) => "\"{id}\" is in two couples"
    :dead_spouse_is_engaged(marriage) =>
      "the marriage \"{marriage}\" ended by death, but both of its spouses are in \"couples\""
    :engaged_after_death(id, dated) =>
      "\"{id}\" has a death paper dated {dated}, but is in \"couples\""
    :witness_after_death(id, dated, given) =>
      "\"{id}\" has a death paper dated {dated}, but gave a statement on {given}"
    :future_certificate(about, issued) =>
      "a certificate about \"{about}\" is dated {issued}, which is after today"
    :future_statement(about, given) =>
      "a statement about \"{about}\" is dated {given}, which is after today"
    :future_permission(reference, granted) =>
      "the permission \"{reference}\" is dated {granted}, which is after today"
  }
}
