// Prints and reads the reports for other tests. Each report's own tests are in reports/, and what
// it says about a rule is tested with that rule.
import ./model
import ./names { TieName }
import ./register { CoupleEntry, Entries }
import ./samples { example_rules }

pub fn check_for(entries: Entries, diocese: Rules = example_rules()) -> Text {
  register = Register(entries)
  check(diocese, register, Plan(diocese, register))
}

pub fn requests_for(entries: Entries, diocese: Rules = example_rules()) -> Text {
  register = Register(entries)
  requests(diocese, register, Plan(diocese, register))
}

pub fn schedule_for(entries: Entries, today: Date, diocese: Rules = example_rules()) -> Text {
  register = Register(entries, today)
  schedule(diocese, register, Schedule(diocese, register))
}

pub fn kinship_for(entries: Entries, two: [Id; 2], diocese: Rules) -> Text {
  register = Register(entries)
  (one, other) = register.people.find_two(two)
  kinship(diocese, register, Relationship(diocese, register, one, other))
}

// All that check prints when Ana and Beto are ready, with this line about her marriage to Tito.
pub fn ready_report(line: Str) -> Text {
  """
    READY (1)

    Ana and Beto (Nazaré, 2027-03-20)
      In hand: baptism record for Ana.
      In hand: baptism record for Beto.
      {line}
      No tie is recorded, but unknown ancestry may hide one.
      Unknown in the ancestry of Ana: both parents of Ana.
      Unknown in the ancestry of Beto: both parents of Beto.
      Unknown in the ancestry of Tito: both parents of Tito.

    NEEDING PAPERS (0)

    NEEDING REFERRAL (0)

    REQUESTS TO Prelature of the Upper River (0)
    Degrees are counted by the Roman method.

    """
}

// Everyone in a drawn parish has one name, so the reports add their ids.
pub fn shown(id: Str) -> Text { "José Silva ({id})" }

// The lines under a couple's heading, or none if the text has no such heading.
pub fn lines_about(text: Str, entries: Entries, couple: CoupleEntry) -> List<Text>? {
  partners = couple.partners.map(id => shown(id)).join(" and ")
  heading = "\n{partners} ({couple.village}, {model.visit_day(entries, couple)})\n"
  expect text.count(heading) <= 1
  rest = try text.cut_text(heading).1
  rest.cut_text("\n\n").0.lines().map(line => "{line.trim()}")
}

pub fn expect_all_gaps(lines: [Text], entries: Entries, couple: CoupleEntry) {
  for id in model.earlier_spouses(entries, couple) + couple.partners {
    start = "Unknown in the ancestry of {shown(id)}: "
    expect lines.count(line => line.starts_with(start)) == 1
    line = lines.first_where(line => line.starts_with(start)) else continue
    expected = model.gaps(entries, id).map(gap => {
      whom = if gap.unknown == :both { "both parents" } else { "the {gap.unknown.name}" }
      "{whom} of {shown(gap.person)}"
    })

    places = line.trim_prefix(start).trim_suffix(".").split_text("; ").map(place => "{place}")
    expect places.sorted() == expected.sorted()
  }
}

pub fn model_tie_words(diocese: Rules, tie: TieName) -> Text {
  how = if tie.kind == :in_law { "an earlier marriage" } else { tie.kind.name }
  "related by {how} in degree {model.degree(diocese, tie)} of the {model.line(tie).name} line"
}
