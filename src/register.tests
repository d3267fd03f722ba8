import ./samples { date, marriage, person_entries }

fn with_marriages(take marriages: List<MarriageEntry>) -> Register {
  Register(Entries { people: person_entries("a b a-c c"), marriages })
}

test "a marriage needs two known people and an id of its own" {
  expect with_marriages([marriage("a", "x")]) fails Mistake.unknown_person("x")
  expect with_marriages([marriage("a", "a")]) fails Mistake.paired_with_self("a")
  expect with_marriages([marriage("a", "b"), marriage("a", "b")]) fails Mistake.repeated_id("a-b")
  expect with_marriages([marriage("a", "c")]) fails Mistake.repeated_id("a-c")
}

// Reads a register of a, b and c, with these further members.
fn read_with(members: Str, today: Date? = none) -> Register {
  read("\{\"people\": {json.encode(person_entries("a b c"))}, {members}}", today)
}

const visit = `{"village": "Tefé", "date": "2027-03-10"}`
const couple = `{"partners": ["a", "b"], "village": "Tefé"}`

test "a couple's wedding is at the visit to their village" {
  other = `{"village": "Coari", "date": "2027-02-01"}`
  register = read_with("\"visits\": [{other}, {visit}], \"couples\": [{couple}]")
  expect register.couples.map(couple_read => couple_read.wedding.day) == [date("2027-03-10")]
}

const later_visit = `{"village": "Tefé", "date": "2027-07-01"}`

test "a village may have several visits, and its couples' weddings are at the earliest" {
  visits = each("{visit}, {later_visit}", "{later_visit}, {visit}")
  register = read_with("\"visits\": [{visits}], \"couples\": [{couple}]")
  expect register.couples[0].wedding.day == date("2027-03-10")
}

test "a village can't have the same date twice, though two villages can share one" {
  expect read_with(
    "\"visits\": [{later_visit}, {visit}, {later_visit}]"
  ) fails Mistake.repeated_visit("Tefé", day) and day == date("2027-07-01")
  expect read_with("\"visits\": [{visit}, {visit.replace("Tefé", "Coari")}]").couples.is_empty()
}

test "a visit before today counts as not entered, and today's still counts" {
  members = "\"visits\": [{visit}, {later_visit}], \"couples\": [{couple}]"
  (today, day) = each(("2027-03-10", "2027-03-10"), ("2027-03-11", "2027-07-01"))
  expect read_with(members, date(today)).couples[0].wedding.day == date(day)
  expect read_with(members, date("2027-07-02")) fails Mistake.no_visit("Tefé", some(_))
  expect read_with("\"visits\": [{visit}, {visit}]", date("2027-03-11")).visits.is_empty()
}

test "a couple needs a visit, and nobody is in two couples" {
  expect read_with("\"couples\": [{couple}]") fails Mistake.no_visit("Tefé", none)
  expect read_with("\"visits\": [{visit}, {visit}]") fails Mistake.repeated_visit("Tefé", _)
  rival = `{"partners": ["c", "b"], "village": "Tefé"}`
  expect read_with(
    "\"visits\": [{visit}], \"couples\": [{couple}, {rival}]"
  ) fails Mistake.in_two_couples("b")
}

test "papers have to be about, and from, someone in the register" {
  members = each(
    `"certificates": [{"kind": "k", "about": "x", "issued": "2027-01-01"}]`,
    `"statements": [{"kind": "k", "about": "x", "witness": "c", "given": "2027-01-01"}]`,
    `"lost_records": [{"kind": "k", "about": "x"}]`,
  )
  expect read_with(members) fails Mistake.unknown_subject("x")
  expect read_with(
    `"statements": [{"kind": "k", "about": "a", "witness": "x", "given": "2027-01-01"}]`
  ) fails Mistake.unknown_person("x")
}

test "a misspelled name is refused" { expect read_with(`"mariages": []`) fails json.Error { .. } }

test "a member that's given twice is refused, since one of the two would be dropped" {
  expect read_with(`"marriages": [], "marriages": []`) fails json.Error { .. }
  expect read(
    `{"people": [{"id": "a", "name": "A", "father": "b", "father": null}, {"id": "b", "name": "B"}]}`
  ) fails json.Error { path: "people[0].father", .. }
}

fn with_permission(partners: Str, more: Str = "") -> Register {
  obstacle = `{"type": "paper", "kind": "baptism", "about": "a"}`
  members = `"reference": "1", "granted": "2027-01-01", "obstacle": ` + obstacle
  read_with("\"permissions\": [\{{members}, \"partners\": {partners}{more}}]")
}

test "a permission needs two known people, and a misspelled expiry can't make it last" {
  expect with_permission(`["a", "b"]`, `, "expires": "2027-02-01"`).permissions.size == 1
  expect with_permission(`["a", "b"]`, `, "expire": "2027-02-01"`) fails json.Error { .. }
  expect with_permission(`["a", "x"]`) fails Mistake.unknown_person("x")
  expect with_permission(`["a", "a"]`) fails Mistake.paired_with_self("a")
}

fn with_sent(partners: Str, obstacle: Str = `{"type": "earlier_marriage", "id": "m"}`) -> Register {
  read_with(
    "\"sent\": [\{\"partners\": {partners}, \"obstacle\": {obstacle}, \"date\": \"2027-01-10\"}]",
    date("2027-01-09"),
  )
}

test "a sent request is checked as a permission is, even if it's dated after today" {
  expect with_sent(`["a", "c"]`).sent.size == 1
  expect with_sent(`["a", "x"]`) fails Mistake.unknown_person("x")
  expect with_sent(`["a", "a"]`) fails Mistake.paired_with_self("a")
  expect with_sent(`["a", "b"]`, `{"type": "earlier_marriage", "di": "m"}`) fails json.Error { .. }
}

test "either partner of a second couple may be the one who is engaged already" {
  (partners, engaged) = each((`["a", "c"]`, "a"), (`["b", "c"]`, "b"), (`["c", "a"]`, "a"))
  rival = "\{\"partners\": {partners}, \"village\": \"Tefé\"}"
  expect read_with(
    "\"visits\": [{visit}], \"couples\": [{couple}, {rival}]"
  ) fails Mistake.in_two_couples(id) and id == engaged
}
