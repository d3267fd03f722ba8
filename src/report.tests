import ./marriages { MarriageEntry }
import ./model
import ./papers { PaperRule }
import ./parishes { Parish, parish, parish_on_a_day }
import ./permissions { MarriageName, TieName }
import ./register { CoupleEntry, Entries }
import ./samples {
  ana_and_beto, baptisms, certificate, couple, cousin_tie, date, engaged, example_rules, january_9,
  marriage, paper_name, permission, river_people, rules_without_ancestry, sending, statement,
  strangers, visit,
}
import ./visits { model_village_lines }

pub fn requests_for(entries: Entries, diocese: Rules = example_rules()) -> Text {
  register = Register(entries)
  requests(diocese, register, Plan(diocese, register))
}

test "a request about a tie shows its path, and all that's unknown" {
  var entries = engaged("a:f,m b:,x")
  entries.marriages = [marriage("x", "a", :annulment)]
  entries.lost_records = [Paper { kind: "nullity", about: "x-a" }]
  expected = """
    REQUESTS TO Prelature of the Upper River (6)
    Degrees are counted by the Roman method.

    A Silva and B Silva (Tefé, 2027-03-10)
      1. Permission needed: related by an earlier marriage in degree 1 of the direct line.
          A Silva married X Silva
          X Silva <- B Silva
      2. Permission needed: unknown ancestry, both parents of F Silva.
      3. Permission needed: unknown ancestry, both parents of M Silva.
      4. Permission needed: unknown ancestry, the father of B Silva.
      5. Permission needed: unknown ancestry, both parents of X Silva.
      6. Permission needed: nullity record for the marriage of X Silva and A Silva.
          The record is lost.
          The rules have no substitute for it.
      Unknown in the ancestry of A Silva: both parents of F Silva; both parents of M Silva.
      Unknown in the ancestry of B Silva: the father of B Silva; both parents of X Silva.
      Unknown in the ancestry of X Silva: both parents of X Silva.

    """
  expect requests_for(entries) == expected
}

test "a request for a lost record says what each substitute still needs" {
  var entries = engaged(strangers)
  entries.certificates = [certificate("baptism", "a"), certificate("first communion", "b")]
  entries.lost_records = [Paper { kind: "baptism", about: "b" }]
  expected = """
      1. Paper needed: baptism record for B Silva.
          The record is lost.
          The rules would take the first communion certificate and 1 witness. Still needed: 1 witness.
          The rules would take 2 witnesses.

    """
  expect requests_for(entries).ends_with(expected)
}

test "a request says when a substitute's own record is lost" {
  var entries = engaged(strangers)
  entries.certificates = [certificate("baptism", "a")]
  entries.lost_records = [
    Paper { kind: "baptism", about: "b" },
    Paper { kind: "first communion", about: "b" },
  ]
  expected = """
      1. Paper needed: baptism record for B Silva.
          The record is lost.
          The rules would take the first communion certificate and 1 witness, but the first communion record is lost.
          The rules would take 2 witnesses.

    """
  expect requests_for(entries).ends_with(expected)
}

const three_kinds: List<Label> = ["birth", "confirmation", "first communion"]

// The requests when Beto's baptism record is lost, and its one substitute asks for the three kinds
// of certificate and so many witnesses. The other arguments say what there is about him.
fn requests_for_lost_baptism(
  on_file: [Label],
  lost: [Label],
  witnesses: Size = 0,
  heard: [Id] = [],
) -> Text {
  var diocese = rules_without_ancestry(), entries = ana_and_beto()
  for kind in three_kinds { diocese.papers[kind] = PaperRule {} }
  diocese.papers["baptism"].substitutes = [Substitute { certificates: three_kinds, witnesses }]
  entries.certificates = on_file.map(kind => certificate(kind, "beto"))
  entries.certificates.push(certificate("baptism", "ana"))
  entries.lost_records = lost.map(kind => Paper { kind, about: "beto" })
  entries.lost_records.push(Paper { kind: "baptism", about: "beto" })
  entries.statements = heard.map(witness => statement("baptism", "beto", witness))
  requests_for(entries, diocese)
}

test "a request names every certificate that a substitute still lacks" {
  expected = """
    REQUESTS TO Prelature of the Upper River (1)
    Degrees are counted by the Roman method.

    Ana and Beto (Nazaré, 2027-03-20)
      1. Paper needed: baptism record for Beto.
          The record is lost.
          The rules would take the birth certificate and the confirmation certificate and the first communion certificate. Still needed: the birth certificate and the first communion certificate.

    """
  expect requests_for_lost_baptism(on_file: ["confirmation"], lost: []) == expected
}

test "a request doesn't call a record lost when its certificate is only missing" {
  expected = """
    REQUESTS TO Prelature of the Upper River (1)
    Degrees are counted by the Roman method.

    Ana and Beto (Nazaré, 2027-03-20)
      1. Permission needed: baptism record for Beto.
          The record is lost.
          The rules would take the birth certificate and the confirmation certificate and the first communion certificate, but the confirmation record is lost.

    """
  expect requests_for_lost_baptism(on_file: [], lost: ["confirmation"]) == expected
}

test "a request names just what's lacking, or just what's lost, in every state of a substitute" {
  on_file = three_kinds.filter(_ => each(false, true))
  lost = three_kinds.filter(_ => each(false, true))
  witnesses = each(0, 2)
  everyone: List<Id> = ["wal", "xavi", "tito"]
  heard = everyone.first_items(each(0..=3))
  text = requests_for_lost_baptism(on_file, lost, witnesses, heard)

  missing = three_kinds.filter(kind => not on_file.has(kind))
  gone = missing.filter(kind => lost.has(kind)).map(kind => "the {kind} record is lost")
  var lacking = missing.map(kind => "the {kind} certificate")
  if witnesses > heard.size {
    lacking.push(if heard.is_empty() { "2 witnesses" } else { "1 witness" })
  }

  if lacking.is_empty() {
    expect text.starts_with("REQUESTS TO Prelature of the Upper River (0)")
    return
  }

  var whole = three_kinds.map(kind => "the {kind} certificate").join(" and ")
  if witnesses > 0 { whole.add(" and 2 witnesses") }
  rest = if not gone.is_empty() {
    ", but {gone.join(" and ")}."
  } else if on_file.is_empty() and heard.is_empty() {
    "."
  } else {
    ". Still needed: {lacking.join(" and ")}."
  }

  expect text.ends_with("The record is lost.\n      The rules would take {whole}{rest}\n")
}

pub fn check_for(entries: Entries, diocese: Rules = example_rules()) -> Text {
  register = Register(entries)
  everything(diocese, register, Plan(diocese, register))
}

test "a request says which marriage it means, if the same two people married twice" {
  var entries = engaged("{strangers} x")
  entries.marriages = [
    marriage("a", "x", :annulment, id: "civil"),
    marriage("a", "x", :annulment, id: "church"),
  ]
  entries.certificates.push(certificate("nullity", "civil"))
  text = check_for(entries)
  expect text.contains(
    "In hand: nullity record for the marriage of A Silva and X Silva (marriage civil)."
  )
  expect text.contains(
    "1. Paper needed: nullity record for the marriage of A Silva and X Silva (marriage church)."
  )
}

test "a ready couple's unknown ancestry is shown too" {
  text = check_for(engaged(strangers))
  expect text.starts_with("READY (1)\n")
  expect text.contains("No tie is recorded, but unknown ancestry may hide one.")
  for id in "P Q R S T U V W".words() { expect text.contains("both parents of {id} Silva") }
}

test "the closest tie that's allowed is shown, and the others are counted" {
  expected = """
      No obstacle: related by blood in degree 6 of the collateral line.
          A Silva -> Af Silva -> P Silva -> X Silva <- T Silva <- Bf Silva <- B Silva
      No obstacle: 1 other tie, which the kinship command shows.

    """
  expect check_for(engaged("{strangers} p:x t:x r:y v:z z:y")).contains(expected)
}

test "the diocese's method decides which tie is the closest" {
  // They're three generations below x on both sides, and one and four below af.
  diocese = Rules {
    ..example_rules(),
    counting: :germanic,
    kinship: example_rules().kinship.filter(rule => rule.up_to != 4),
  }

  records = Register(engaged("{strangers} r:x t:x v:y y:af"))
  text = everything(diocese, records, Plan(diocese, records))
  expect text.contains("No obstacle: related by blood in degree 3 of the collateral line.")
}

test "entries that count for nothing are pointed out" {
  var entries = engaged(strangers)
  entries.certificates[1].kind = "batism"
  entries.permissions = [
    permission(paper_name("baptism", "a"), reference: "7"),
    permission(paper_name("baptism", "a"), reference: "8", expires: "2027-01-01"),
  ]
  text = check_for(entries)
  expect text.starts_with(`The rules don't mention "batism" papers, so those count for nothing.`)
  expect text.contains("Permission 7 isn't used, as it names no obstacle that it could clear.")
  expect text.contains("Permission 8 isn't used, as it isn't in force at the visit.")
}

// Everyone in a drawn parish has one name, so the reports add their ids.
fn shown(id: Str) -> Text { "José Silva ({id})" }

// The lines under a couple's heading, or none if the text has no such heading.
pub fn lines_about(text: Str, entries: Entries, couple: CoupleEntry) -> List<Text>? {
  partners = couple.partners.map(id => shown(id)).join(" and ")
  heading = "\n{partners} ({couple.village}, {model.visit_day(entries, couple)})\n"
  expect text.count(heading) <= 1
  rest = try text.cut_text(heading).1
  rest.cut_text("\n\n").0.lines().map(line => "{line.trim()}")
}

fn expect_all_gaps(lines: [Text], entries: Entries, couple: CoupleEntry) {
  for id in model.earlier_spouses(entries, couple) + couple.partners {
    start = "Unknown in the ancestry of {shown(id)}: "
    expect lines.count(line => line.starts_with(start)) == 1
    line = lines.first_where(line => line.starts_with(start)) else continue
    expected = model.gaps(entries, id).map(gap => {
      whom = if gap.unknown == :both { "both parents" } else { "the {gap.unknown.name}" }
      "{whom} of {shown(gap.person)}"
    })

    places = line.trim_prefix(start).trim_suffix(".").split_text("; ").map(place => "{place}")
    expect places.sorted() == expected.sorted()
  }
}

fn model_tie_words(diocese: Rules, tie: TieName) -> Text {
  how = if tie.kind == :in_law { "an earlier marriage" } else { tie.kind.name }
  "related by {how} in degree {model.degree(diocese, tie)} of the {model.line(tie).name} line"
}

test "check lists each couple under their status alone, with all that's unknown" (seed: Int) {
  Parish { rules: diocese, entries } = parish(seed)
  records = Register(entries)
  text = everything(diocese, records, Plan(diocese, records))
  for couple in entries.couples {
    expected = model.status(model.open_obstacles(diocese, entries, couple))
    sections = [
      (Status.ready, "READY", "NEEDING PAPERS"),
      (Status.needs_papers, "NEEDING PAPERS", "NEEDING REFERRAL"),
      (Status.needs_referral, "NEEDING REFERRAL", "REQUESTS TO"),
    ]
    for (status, title, next_title) in sections {
      section = (text.cut_text(title).1 else "").cut_text(next_title).0
      lines = lines_about(section, entries, couple)
      expect (lines is not none) == (status == expected)
      if lines is some(found) { expect_all_gaps(found, entries, couple) }
    }
  }
}

test "kinship prints every tie and every gap, the same from either partner" (seed: Int) {
  Parish { rules: diocese, entries } = parish(seed)
  records = Register(entries)
  for couple in entries.couples {
    (one, other) = records.people.find_two(couple.partners)
    text = relationship(diocese, records, one, other)
    expect text == relationship(diocese, records, other, one)

    lines = text.lines().map(line => "{line}")
    expect_all_gaps(lines, entries, couple)
    expected = model.ties(entries, couple).map(tie => {
      ruling = ["no obstacle", "needs permission", "forbidden by the rules"][Int(
        model.ruling(diocese, tie)
      )]
      "They are {model_tie_words(diocese, tie)}: {ruling}."
    })

    expect lines.filter(line => line.starts_with("They are")).sorted() == expected.sorted()
  }
}

// The degrees that are printed in the lines which begin this way.
fn degrees_in(lines: [Text], start: Str) -> List<Int> {
  lines
    .filter(line => line.starts_with(start))
    .filter_map(line => { (try line.cut_text(" in degree ").1).cut(' ').0.to_int() })
}

test "the closest ties come first, by the diocese's method" (seed: Int) {
  Parish { rules: diocese, entries } = parish(seed)
  records = Register(entries)
  text = everything(diocese, records, Plan(diocese, records)).cut_text("REQUESTS TO").0
  for couple in entries.couples {
    ties = model.ties(entries, couple).sorted_by(tie => model.degree(diocese, tie))
    allowed = ties.filter(tie => model.ruling(diocese, tie) == :allowed)
    expect degrees_in(lines_about(text, entries, couple) else [], "No obstacle")
      == allowed.first_items(1).map(tie => model.degree(diocese, tie))

    (one, other) = records.people.find_two(couple.partners)
    lines = relationship(diocese, records, one, other).lines().map(line => "{line}")
    expect degrees_in(lines, "They are") == ties.map(tie => model.degree(diocese, tie))
  }
}

// How the line of a request begins, after its number.
fn model_request_start(diocese: Rules, name: ObstacleName, remedy: Remedy) -> Text {
  need = match remedy {
    :paper => "Paper needed"
    :permission => "Permission needed"
    :nothing => "For judgment, as no permission can clear it"
  }

  match name {
    :tie(tie) => "{need}: {model_tie_words(diocese, tie)}."
    :short_tie(_) => panic("what's found has its full name")
    :unknown_parents(_) => "{need}: unknown ancestry, "
    :earlier_marriage(_) => "{need}: marriage of "
    :paper(paper) => "{need}: {paper.kind} record for "
  }
}

test "the printed list has each open obstacle once, under its own couple" (seed: Int) {
  Parish { rules: diocese, entries } = parish(seed)
  records = Register(entries)
  text = requests(diocese, records, Plan(diocese, records))
  for couple in entries.couples {
    open = model.open_obstacles(diocese, entries, couple)
    lines = lines_about(text, entries, couple) else []
    asked = lines.filter(line => line[0].is_digit()).map(line => "{line.cut(' ').1 else ""}")
    starts = open.map((name, remedy) => model_request_start(diocese, name, remedy))
    expect asked.size == starts.size
    for start in starts {
      expect asked.count(line => line.starts_with(start)) == starts.count(other => other == start)
    }

    if open.any((name, _) => name is :tie(_)) { expect_all_gaps(lines, entries, couple) }
  }
}

// Everyone has one name already, and here each marriage has a twin too.
test "no two of a couple's requests read alike" (seed: Int) {
  Parish { rules: diocese, entries } = parish(seed)
  twins = entries.marriages.map(wed => MarriageEntry { ..wed, id: "{wed.id}-again" })
  records = Register(Entries { ..entries, marriages: entries.marriages + twins })
  text = requests(diocese, records, Plan(diocese, records))
  for couple in entries.couples {
    var asked = List<Text>()
    for line in lines_about(text, entries, couple) else [] {
      if line[0].is_digit() {
        asked.push(line.cut(' ').1 else "")
      } else if not line.starts_with("Unknown in the ancestry") {
        asked[asked.size - 1].add(line)
      }
    }

    expect Set.of(asked).keys() == asked
  }
}

test "sending requests changes nothing that check or requests prints" (seed: Int) {
  Parish { rules: diocese, entries } = parish(seed)
  sent = Plan(diocese, Register(entries)).requests.map(request => {
    sending(request.finding.name, "2026-09-01", request.couple.wedding.partners)
  })

  expect check_for(Entries { ..entries, sent }, diocese) == check_for(entries, diocese)
  expect requests_for(Entries { ..entries, sent }, diocese) == requests_for(entries, diocese)
}

pub fn schedule_for(entries: Entries, today: Date, diocese: Rules = example_rules()) -> Text {
  register = Register(entries, today)
  whole_schedule(diocese, register, Schedule(diocese, register))
}

test "a schedule with no couples has an empty letter" {
  expected = """
    SCHEDULE FROM 2027-01-09

    REQUESTS TO Prelature of the Upper River (0)
    Degrees are counted by the Roman method.

    """
  expect schedule_for(Entries { people: [] }, date("2027-01-09")) == expected
}

test "a schedule works at both ends of the calendar" {
  (today, due) = each(("0000-01-01", "0000-01-31"), ("9999-12-31", "10000-01-30"))
  day = date(today)
  var entries = Entries { ..model.with_one_visit(engaged(strangers), day), certificates: [] }
  entries.sent = [sending(paper_name("baptism", "a"), today)]
  text = schedule_for(entries, day)
  expect text.contains("for A Silva.\n      Sent on {today}, and due by {due}.\n")
  expect text.contains("for B Silva.\n      Send now.\n")
}

// The lines that follow a request in a schedule.
fn model_step_lines(name: ObstacleName, step: Step, last_sent: Date?) -> List<Text> {
  var lines: List<Text> = match step {
    :hear_witnesses => return ["Hear the witnesses at the visit."]
    :wait(sent, days) => return ["Sent on {sent}, and due by {model.days_after(sent, days)}."]
    :send(first, last) => ["Send from {first} to {last}."]
    :send_now => ["Send now."]
  }

  if last_sent is some(sent) { lines.push("Last sent on {sent}.") }
  lines + ["Once it's sent, enter its obstacle as {json.encode(name)}"]
}

test "a schedule prints each request as requests does, with its step, and then today's letter" (
  seed: Int,
) {
  (Parish { rules: diocese, entries }, today) = parish_on_a_day(seed)
  var expected = "{model_village_lines(entries, today)}SCHEDULE FROM {today}\n\n"
  var letter = "", count = 0
  for model.Scheduled { couple, visit, has_date, steps } in model.schedule(
    diocese, entries, today,
  ) {
    alone = model.with_one_visit(entries, visit)
    names = Plan(diocese, Register(alone)).requests
      .filter(request => request.couple.wedding.partners == couple.partners)
      .map(request => copy request.finding.name)
    listed = lines_about(requests_for(alone, diocese), alone, couple) else []
    var asked = List<Text>(), ancestries = ""
    for line in listed {
      if line[0].is_digit() {
        asked.push("{line.cut(' ').1 else ""}\n")
      } else if line.starts_with("Unknown in the ancestry") {
        ancestries.add("  {line}\n")
      } else {
        asked[asked.size - 1].add("      {line}\n")
      }
    }

    when = if has_date { "{visit}" } else { "no date" }
    heading = "{couple.partners.map(id => shown(id)).join(" and ")} ({couple.village}, {when})\n"
    expected.add(if steps.is_empty() { "{heading}  Ready.\n" } else { heading })
    var going = "", has_tie = false
    for at, name in names {
      (step, last_sent) = steps[name]
      expected.add("  {asked[at]}")
      for line in model_step_lines(name, step, last_sent) { expected.add("      {line}\n") }
      if step == :send_now or (step is :send(first, _) and first == today) {
        count += 1
        going.add("  {count}. {asked[at]}")
        if name is :tie(_) { has_tie = true }
      }
    }

    expected.add("\n")
    if not going.is_empty() { letter.add("\n{heading}{going}") }
    if has_tie { letter.add(ancestries) }
  }

  method = if diocese.counting == :roman { "Roman" } else { "Germanic" }
  expected.add("REQUESTS TO Upper River ({count})\nDegrees are counted by the {method} method.\n")
  expect schedule_for(entries, today, diocese) == expected + letter
}

fn boa_vista() -> Entries {
  Entries {
    people: river_people,
    couples: [couple("ana", "joao", "Boa Vista"), couple("rita", "caio", "Boa Vista")],
    visits: [
      visit("Boa Vista", "2027-08-31"),
      visit("Boa Vista", "2027-03-09"),
      visit("Boa Vista", "2027-12-05"),
    ],
    certificates: baptisms("ana joao rita", "2026-12-02"),
  }
}

test "certificates that lapse while a permission is awaited are asked for again, later" {
  expected = """
    SCHEDULE FROM 2027-01-09

    Rita and Caio (Boa Vista, 2027-03-09)
      Paper needed: baptism record for Caio.
          Send from 2027-01-09 to 2027-02-07.
          Once it's sent, enter its obstacle as \{"type":"paper","kind":"baptism","about":"caio"}

    Ana and Joao (Boa Vista, 2027-08-31)
      Permission needed: related by blood in degree 4 of the collateral line.
          Ana -> Maria -> Jose and Rosa <- Pedro <- Joao
          Send from 2027-01-09 to 2027-07-02.
          Once it's sent, enter its obstacle as \{"type":"tie","kind":"blood","through":["jose","rosa"],"generations":[2,2]}
      Paper needed: baptism record for Ana.
          The certificate dated 2026-12-02 isn't in date at the visit.
          Send from 2027-03-01 to 2027-08-01.
          Once it's sent, enter its obstacle as \{"type":"paper","kind":"baptism","about":"ana"}
      Paper needed: baptism record for Joao.
          The certificate dated 2026-12-02 isn't in date at the visit.
          Send from 2027-03-01 to 2027-08-01.
          Once it's sent, enter its obstacle as \{"type":"paper","kind":"baptism","about":"joao"}

    REQUESTS TO Prelature of the Upper River (2)
    Degrees are counted by the Roman method.

    Rita and Caio (Boa Vista, 2027-03-09)
      1. Paper needed: baptism record for Caio.

    Ana and Joao (Boa Vista, 2027-08-31)
      2. Permission needed: related by blood in degree 4 of the collateral line.
          Ana -> Maria -> Jose and Rosa <- Pedro <- Joao
      Unknown in the ancestry of Ana: the father of Ana; both parents of Jose; both parents of Rosa.
      Unknown in the ancestry of Joao: the mother of Joao; both parents of Jose; both parents of Rosa.

    """
  expect schedule_for(boa_vista(), january_9, rules_without_ancestry()) == expected
}

test "requests that were sent in time keep the first visit, and aren't sent again" {
  var entries = boa_vista()
  entries.sent = [
    sending(cousin_tie("rosa jose"), "2027-01-08", ["joao", "ana"]),
    sending(cousin_tie("rosa jose"), "2026-09-01", ["joao", "ana"]),
    sending(paper_name("baptism", "caio"), "2026-12-10", ["rita", "caio"]),
  ]
  expected = """
    SCHEDULE FROM 2027-01-09

    Ana and Joao (Boa Vista, 2027-03-09)
      Permission needed: related by blood in degree 4 of the collateral line.
          Ana -> Maria -> Jose and Rosa <- Pedro <- Joao
          Sent on 2027-01-08, and due by 2027-03-09.

    Rita and Caio (Boa Vista, 2027-03-09)
      Paper needed: baptism record for Caio.
          Sent on 2026-12-10, and due by 2027-01-09.

    REQUESTS TO Prelature of the Upper River (0)
    Degrees are counted by the Roman method.

    """
  expect schedule_for(entries, january_9, rules_without_ancestry()) == expected
}

test "a sending doesn't count if it's overdue, too early, answered, in the future or another couple's" {
  var entries = Entries {
    people: river_people,
    couples: [couple("ana", "joao", "Boa Vista"), couple("rita", "caio", "Nazare")],
    visits: [visit("Boa Vista", "2027-07-01"), visit("Nazare", "2027-02-08")],
  }

  entries.certificates = [certificate("baptism", "joao", "2027-01-01")]
  entries.permissions = [
    permission(
      cousin_tie("rosa jose"),
      ["ana", "joao"],
      granted: "2027-01-04",
      expires: "2027-06-30",
    ),
  ]
  entries.sent = [
    sending(cousin_tie("rosa jose"), "2026-12-20", ["ana", "joao"]),
    sending(paper_name("baptism", "ana"), "2026-12-31", ["ana", "joao"]),
    sending(paper_name("baptism", "rita"), "2026-12-09", ["rita", "caio"]),
    sending(paper_name("baptism", "caio"), "2027-01-10", ["rita", "caio"]),
    sending(paper_name("baptism", "caio"), "2027-01-05", ["ana", "joao"]),
  ]
  expected = """
    SCHEDULE FROM 2027-01-09

    Rita and Caio (Nazare, 2027-02-08)
      Paper needed: baptism record for Rita.
          Send from 2027-01-09 to 2027-01-09.
          Last sent on 2026-12-09.
          Once it's sent, enter its obstacle as \{"type":"paper","kind":"baptism","about":"rita"}
      Paper needed: baptism record for Caio.
          Send from 2027-01-09 to 2027-01-09.
          Once it's sent, enter its obstacle as \{"type":"paper","kind":"baptism","about":"caio"}

    Ana and Joao (Boa Vista, 2027-07-01)
      Permission needed: related by blood in degree 4 of the collateral line.
          Ana -> Maria -> Jose and Rosa <- Pedro <- Joao
          Send from 2027-01-09 to 2027-05-02.
          Last sent on 2026-12-20.
          Once it's sent, enter its obstacle as \{"type":"tie","kind":"blood","through":["jose","rosa"],"generations":[2,2]}
      Paper needed: baptism record for Ana.
          Send from 2027-01-09 to 2027-06-01.
          Last sent on 2026-12-31.
          Once it's sent, enter its obstacle as \{"type":"paper","kind":"baptism","about":"ana"}

    REQUESTS TO Prelature of the Upper River (4)
    Degrees are counted by the Roman method.

    Rita and Caio (Nazare, 2027-02-08)
      1. Paper needed: baptism record for Rita.
      2. Paper needed: baptism record for Caio.

    Ana and Joao (Boa Vista, 2027-07-01)
      3. Permission needed: related by blood in degree 4 of the collateral line.
          Ana -> Maria -> Jose and Rosa <- Pedro <- Joao
      4. Paper needed: baptism record for Ana.
      Unknown in the ancestry of Ana: the father of Ana; both parents of Jose; both parents of Rosa.
      Unknown in the ancestry of Joao: the mother of Joao; both parents of Jose; both parents of Rosa.

    """
  expect schedule_for(entries, january_9, rules_without_ancestry()) == expected
}

test "a couple has no date if an answer is due too late, can't come in time or is a judgment" {
  var entries = Entries {
    people: river_people,
    couples: [
      couple("lia", "davi", "Tefe"),
      couple("rita", "caio", "Nazare"),
      couple("ana", "joao", "Boa Vista"),
    ],
    visits: [
      visit("Nazare", "2027-02-07"),
      visit("Boa Vista", "2027-01-09"),
      visit("Boa Vista", "2027-03-01"),
      visit("Tefe", "2027-04-01"),
    ],
    certificates: baptisms("ana joao rita lia davi", "2026-12-02"),
  }

  entries.marriages = [marriage("davi", "nina")]
  entries.sent = [
    sending(cousin_tie("rosa jose"), "2027-01-01", ["ana", "joao"]),
    sending(:earlier_marriage(MarriageName { id: "davi-nina" }), "2026-12-15", ["lia", "davi"]),
  ]
  expected = """
    SCHEDULE FROM 2027-01-09

    Ana and Joao (Boa Vista, no date)
      Permission needed: related by blood in degree 4 of the collateral line.
          Ana -> Maria -> Jose and Rosa <- Pedro <- Joao
          Sent on 2027-01-01, and due by 2027-03-02.

    Rita and Caio (Nazare, no date)
      Paper needed: baptism record for Caio.
          Send now.
          Once it's sent, enter its obstacle as \{"type":"paper","kind":"baptism","about":"caio"}

    Lia and Davi (Tefe, no date)
      For judgment, as no permission can clear it: marriage of Davi to Nina, with no recorded end.
          Sent on 2026-12-15, and due by 2027-02-13.

    REQUESTS TO Prelature of the Upper River (1)
    Degrees are counted by the Roman method.

    Rita and Caio (Nazare, no date)
      1. Paper needed: baptism record for Caio.

    """
  expect schedule_for(entries, january_9, rules_without_ancestry()) == expected
}

test "a lost record is scheduled by its substitutes" {
  var diocese = rules_without_ancestry()
  for (kind, months) in [("confirmation", 1), ("first communion", 3), ("birth", 12)] {
    diocese.papers[kind] = PaperRule { valid_months: months }
  }

  diocese.papers["baptism"].substitutes = [
    Substitute { certificates: ["confirmation"] },
    Substitute { certificates: ["birth", "first communion"], witnesses: 1 },
  ]
  var entries = Entries {
    people: river_people,
    couples: [couple("rita", "caio", "Boa Vista"), couple("lia", "davi", "Boa Vista")],
    visits: [
      visit("Boa Vista", "2027-01-09"),
      visit("Boa Vista", "2027-02-20"),
      visit("Boa Vista", "2027-06-15"),
    ],
    certificates: baptisms("lia", "2026-12-02"),
  }

  entries.marriages = [marriage("rita", "tito", :annulment)]
  entries.certificates += [
    certificate("baptism", "rita", "2027-01-02"),
    certificate("birth", "davi", "2026-12-02"),
    certificate("first communion", "davi", "2026-12-02"),
  ]
  entries.lost_records = [
    Paper { kind: "baptism", about: "caio" },
    Paper { kind: "confirmation", about: "caio" },
    Paper { kind: "nullity", about: "rita-tito" },
    Paper { kind: "baptism", about: "davi" },
  ]
  expected = """
    SCHEDULE FROM 2027-01-09

    Lia and Davi (Boa Vista, 2027-01-09)
      Paper needed: baptism record for Davi.
          The record is lost.
          The rules would take the confirmation certificate.
          The rules would take the birth certificate and the first communion certificate and 1 witness. Still needed: 1 witness.
          Hear the witnesses at the visit.

    Rita and Caio (Boa Vista, 2027-06-15)
      Paper needed: baptism record for Caio.
          The record is lost.
          The rules would take the confirmation certificate, but the confirmation record is lost.
          The rules would take the birth certificate and the first communion certificate and 1 witness.
          Send from 2027-03-15 to 2027-05-16.
          Once it's sent, enter its obstacle as \{"type":"paper","kind":"baptism","about":"caio"}
      Permission needed: nullity record for the marriage of Rita and Tito.
          The record is lost.
          The rules have no substitute for it.
          Send from 2027-01-09 to 2027-04-16.
          Once it's sent, enter its obstacle as \{"type":"paper","kind":"nullity","about":"rita-tito"}

    REQUESTS TO Prelature of the Upper River (1)
    Degrees are counted by the Roman method.

    Rita and Caio (Boa Vista, 2027-06-15)
      1. Permission needed: nullity record for the marriage of Rita and Tito.
          The record is lost.
          The rules have no substitute for it.

    """
  expect schedule_for(entries, january_9, diocese) == expected
}

// All that check prints when Ana and Beto are ready, with this line about her marriage to Tito.
pub fn ready_report(line: Str) -> Text {
  """
    READY (1)

    Ana and Beto (Nazaré, 2027-03-20)
      In hand: baptism record for Ana.
      In hand: baptism record for Beto.
      {line}
      No tie is recorded, but unknown ancestry may hide one.
      Unknown in the ancestry of Ana: both parents of Ana.
      Unknown in the ancestry of Beto: both parents of Beto.
      Unknown in the ancestry of Tito: both parents of Tito.

    NEEDING PAPERS (0)

    NEEDING REFERRAL (0)

    REQUESTS TO Prelature of the Upper River (0)
    Degrees are counted by the Roman method.

    """
}
