// A tie's short form: which tie it stands for, and what the command and the reports make of it.
import server/scenarios { CommandResult, run_command, write_file }
import ./assessment { Status, assessed, status_with }
import ./main { example_register, example_report, expect_command, files, refusal, with_register }
import ./model
import ./parishes { Parish, parish, parish_on_a_day }
import ./plan { Plan }
import ./register { CoupleEntry, Entries, Register }
import ./report { check_for, schedule_for }
import ./rules { Rules, Ruling }
import ./samples {
  ana_and_beto, ana_and_joao, baptisms, certificate, couple, cousin_tie, cousins, date, engaged,
  example_rules, fourth_degree, full_tie, january_9, marriage, permission, person_entries,
  rules_without_ancestry, sending, short_tie, strangers, twice_in_degree_4, visit,
}
import ./steps { send, task_for }

const full_members = `"through": ["jose", "rosa"], "generations": [2, 2]`
const short_members = `"line": "collateral", "degree": 4`

test "a register is refused if a tie has both forms, or half of the short one" with scenarios {
  with_register(example_register.replace(full_members, "{short_members}, {full_members}"), () => {
    mixed = `can't have "line" and "degree" with "through", "generations" or "marriage"`
    expect run_command("{files} check")
      == refusal(`register.json:62: "permissions[0].obstacle": ` + mixed)

    half = `{"type": "tie", "kind": "blood", "degree": 4}`
    sent = `{"partners": ["ana", "joao"], "date": "2026-12-01", "obstacle": ` + half + "}"
    write_file(
      "register.json",
      example_register.replace(`"visits":`, "\"sent\": [{sent}], \"visits\":"),
    )
    expect run_command("{files} check")
      == refusal(`register.json:2: "sent[0].obstacle": has just one of "line" and "degree"`)
  })
}

test "the example reads the same with its permission in the short form" with scenarios {
  expect example_register.contains(full_members)
  with_register(example_register.replace(full_members, short_members), () => {
    expect run_command("{files} check") == CommandResult { stdout: example_report.utf8_lossy() }
  })
}

test "a short form clears its tie, whoever the common ancestors are" {
  entries = engaged(each(cousins, "{cousins} bm:r,s", "{strangers} bm:r,w"))
  expect assessed(entries).status == :needs_referral
  expect status_with(permission(fourth_degree), entries) == :ready
}

test "a short form of another kind, line or degree clears nothing" {
  held = permission(
    each(
      short_tie(:adoption, :collateral, 4),
      short_tie(:in_law, :collateral, 4),
      short_tie(:blood, :direct, 4),
      short_tie(:blood, :collateral, 2),
      short_tie(:blood, :collateral, 5),
    )
  )
  assessment = assessed(Entries { ..engaged(cousins), permissions: [held] })
  expect assessment.status == :needs_referral and assessment.unused_permissions == [held]
}

test "a short form that fits two ties clears neither, even once the other is cleared" {
  var entries = engaged(twice_in_degree_4)
  short = permission(fourth_degree)
  entries.permissions = [short]
  expect assessed(entries).findings.map(finding => finding.is_open()) == [true, true]

  entries.permissions.push(permission(cousin_tie(), reference: "2"))
  expect assessed(entries).findings.map(finding => finding.is_open()) == [true, false]
  expect assessed(entries).unused_permissions == [short]
}

test "an in-law's short form needs no marriage, unless two marriages make such a tie" {
  var entries = engaged(strangers)
  held = permission(short_tie(:in_law, :direct, 2))
  for (spouse, status) in [("t", Status.ready), ("v", :needs_referral)] {
    entries.marriages.push(marriage("a", spouse, :annulment))
    entries.certificates.push(certificate("nullity", "a-{spouse}"))
    expect status_with(held, entries) == status
  }
}

test "a permission that's entered once in each form isn't called unused" {
  permissions = [permission(cousin_tie()), permission(fourth_degree)]
  entries = Entries { ..engaged(cousins), permissions: each(permissions, permissions.reversed()) }
  expect assessed(entries).status == :ready and assessed(entries).unused_permissions.is_empty()
}

test "no short form takes two requests off the list, or one for another tie" (seed: Int) {
  var drawn = parish(seed)
  drawn.entries.permissions = []
  couple = drawn.entries.couples[0]
  before = Plan(drawn.rules, Register(drawn.entries)).requests
  for tie in model.ties(drawn.entries, couple) {
    held = permission(model.short_form(drawn.rules, tie), couple.partners)
    after = Plan(drawn.rules, Register(Entries { ..drawn.entries, permissions: [held] })).requests
    gone = before.filter(request => not after.has(request))
    expect gone.size <= 1 and gone.all(request => request.finding.names.full == :tie(tie))
  }
}

test "the drawn parishes have short forms that fit no tie, one and several, by each method" {
  var reached = Set<Text>()
  for seed in 0..300 {
    Parish { rules: diocese, entries } = parishes.parish_on_a_day(seed).0
    named = entries.permissions.map(held => ("permission", held.partners, held.obstacle))
      + entries.sent.map(sent => ("sent", sent.partners, sent.obstacle))
    for (entry, partners, name) in named {
      if name is not :short(_) { continue }
      fitting = model.fitting(diocese, entries, CoupleEntry { partners, village: "Coari" }, name)
      reached.add("{diocese.counting.name} {entry} {min(fitting.size, 2)}")
    }
  }

  expect reached.size == 2 * 2 * 3
}

test "a short form that fits two ties is pointed out, if a full name would help" {
  var entries = engaged(twice_in_degree_4), diocese = example_rules()
  entries.permissions = [permission(fourth_degree, reference: "7")]
  text = check_for(entries)
  expect text.contains("Permission 7 isn't used, as it fits more than one tie, and needs the full")
  expect text.count("Once it's granted, enter its obstacle as") == 2

  diocese.kinship[2].ruling = each(Ruling.allowed, Ruling.forbidden)
  expect check_for(entries, diocese)
    .contains("Permission 7 isn't used, as it names no obstacle that it could clear.")
}

test "someone who married one spouse twice needs a full name for each in-law tie" with scenarios {
  var entries = ana_and_beto([
    marriage("ana", "tito", :death, id: "civil"),
    marriage("ana", "tito", :death, id: "church"),
  ])
  entries.people = person_entries("ana tito caio:tito")
  entries.couples = [couple("ana", "caio", "Nazaré")]
  entries.certificates = baptisms("ana caio") + [certificate("death", "tito", "2020-05-01")]
  entries.permissions = [
    permission(short_tie(:in_law, :direct, 1), ["ana", "caio"], "1/26"),
    permission(full_tie(:in_law, "tito", [1, 0], "church"), ["ana", "caio"], "2/26"),
  ]
  expected = """
    READY (0)

    NEEDING PAPERS (0)

    NEEDING REFERRAL (1)

    Ana and Caio (Nazaré, 2027-03-20)
      Permission needed: related by an earlier marriage in degree 1 of the direct line.
          Ana married Tito (marriage civil)
          Tito <- Caio
          Once it's granted, enter its obstacle as \{"type":"tie","kind":"in_law","marriage":"civil","through":["tito"],"generations":[0,1]}
      Cleared by permission 2/26: related by an earlier marriage in degree 1 of the direct line.
          Ana married Tito (marriage church)
          Tito <- Caio
      Permission 1/26 isn't used, as it fits more than one tie, and needs the full name of the one that it's for.
      In hand: baptism record for Ana.
      In hand: baptism record for Caio.
      In hand: death record for Tito.
      Unknown in the ancestry of Ana: both parents of Ana.
      Unknown in the ancestry of Caio: the mother of Caio; both parents of Tito.
      Unknown in the ancestry of Tito: both parents of Tito.

    REQUESTS TO Prelature of the Upper River (1)
    Degrees are counted by the Roman method.

    Ana and Caio (Nazaré, 2027-03-20)
      1. Permission needed: related by an earlier marriage in degree 1 of the direct line.
          Ana married Tito (marriage civil)
          Tito <- Caio
      Unknown in the ancestry of Ana: both parents of Ana.
      Unknown in the ancestry of Caio: the mother of Caio; both parents of Tito.
      Unknown in the ancestry of Tito: both parents of Tito.

    """
  expect_command(entries, "check", CommandResult { stdout: expected })
}

// These ask for no papers, and a brother- or sister-in-law needs a permission too.
fn rules_for_ties() -> Rules {
  var diocese = Rules { ..rules_without_ancestry(), diocese: "Upper River", required_papers: [] }
  diocese.kinship.push(rules.KinshipRule {
    kind: :in_law,
    line: :collateral,
    up_to: 2,
    ruling: :permission,
  })

  diocese
}

// The couples marry in Boa Vista. Maria's children and Pedro's are first cousins.
fn among_cousins(couples: [(Str, Str)], more_people: Str = "") -> Entries {
  Entries {
    people: person_entries(
      "{ana_and_joao} rita:,maria caio:pedro ines:,maria nuno:pedro {more_people}"
    ),
    couples: couples.map(((one, other)) => couple(one, other, "Boa Vista")),
    visits: [visit("Boa Vista", "2027-03-10")],
  }
}

test "a short form clears its own couple's tie, and check still prints the full name" {
  var entries = among_cousins([("ana", "joao"), ("rita", "caio")])
  entries.permissions = [permission(fourth_degree, ["joao", "ana"], "14/2026")]
  expected = """
    READY (1)

    Ana and Joao (Boa Vista, 2027-03-10)
      Cleared by permission 14/2026: related by blood in degree 4 of the collateral line.
          Ana -> Maria -> Jose and Rosa <- Pedro <- Joao
      Unknown in the ancestry of Ana: the father of Ana; both parents of Jose; both parents of Rosa.
      Unknown in the ancestry of Joao: the mother of Joao; both parents of Jose; both parents of Rosa.

    NEEDING PAPERS (0)

    NEEDING REFERRAL (1)

    Rita and Caio (Boa Vista, 2027-03-10)
      Permission needed: related by blood in degree 4 of the collateral line.
          Rita -> Maria -> Jose and Rosa <- Pedro <- Caio
          Once it's granted, enter its obstacle as \{"type":"tie","kind":"blood","through":["jose","rosa"],"generations":[2,2]}
      Unknown in the ancestry of Rita: the father of Rita; both parents of Jose; both parents of Rosa.
      Unknown in the ancestry of Caio: the mother of Caio; both parents of Jose; both parents of Rosa.

    REQUESTS TO Upper River (1)
    Degrees are counted by the Roman method.

    Rita and Caio (Boa Vista, 2027-03-10)
      1. Permission needed: related by blood in degree 4 of the collateral line.
          Rita -> Maria -> Jose and Rosa <- Pedro <- Caio
      Unknown in the ancestry of Rita: the father of Rita; both parents of Jose; both parents of Rosa.
      Unknown in the ancestry of Caio: the mother of Caio; both parents of Jose; both parents of Rosa.

    """
  expect check_for(entries, rules_for_ties()) == expected
}

test "a short form's degree is counted by the rules' method" {
  var diocese = rules_for_ties(), entries = among_cousins([("ana", "joao")])
  diocese.counting = :germanic
  diocese.kinship[1].up_to = 1
  diocese.kinship[2].up_to = 3
  entries.permissions = [
    permission(fourth_degree, ["ana", "joao"], "14/2026"),
    permission(short_tie(:blood, :collateral, 2), ["ana", "joao"], "15/2026"),
  ]
  expected = """
    READY (1)

    Ana and Joao (Boa Vista, 2027-03-10)
      Cleared by permission 15/2026: related by blood in degree 2 of the collateral line.
          Ana -> Maria -> Jose and Rosa <- Pedro <- Joao
      Permission 14/2026 isn't used, as it names no obstacle that it could clear.
      Unknown in the ancestry of Ana: the father of Ana; both parents of Jose; both parents of Rosa.
      Unknown in the ancestry of Joao: the mother of Joao; both parents of Jose; both parents of Rosa.

    NEEDING PAPERS (0)

    NEEDING REFERRAL (0)

    REQUESTS TO Upper River (0)
    Degrees are counted by the Germanic method.

    """
  expect check_for(entries, diocese) == expected
}

test "an in-law's short form needs the kind and the line, but no marriage" {
  var entries = among_cousins([("lia", "davi")], "nina:bento,clara lia:bento,clara davi")
  entries.marriages = [marriage("davi", "nina", :death)]
  entries.certificates = [certificate("death", "nina", "2025-05-02")]
  entries.permissions = [
    permission(short_tie(:blood, :collateral, 2), ["lia", "davi"], "1/2027"),
    permission(short_tie(:in_law, :direct, 2), ["lia", "davi"], "2/2027"),
    permission(short_tie(:in_law, :collateral, 2), ["lia", "davi"], "3/2027"),
  ]
  expected = """
    READY (1)

    Lia and Davi (Boa Vista, 2027-03-10)
      Cleared by permission 3/2027: related by an earlier marriage in degree 2 of the collateral line.
          Davi married Nina
          Nina -> Bento and Clara <- Lia
      Permission 1/2027 isn't used, as it names no obstacle that it could clear.
      Permission 2/2027 isn't used, as it names no obstacle that it could clear.
      In hand: death record for Nina.
      Unknown in the ancestry of Lia: both parents of Bento; both parents of Clara.
      Unknown in the ancestry of Davi: both parents of Davi.
      Unknown in the ancestry of Nina: both parents of Bento; both parents of Clara.

    NEEDING PAPERS (0)

    NEEDING REFERRAL (0)

    REQUESTS TO Upper River (0)
    Degrees are counted by the Roman method.

    """
  expect check_for(entries, rules_for_ties()) == expected
}

test "the first permission in force clears a tie, whichever form it has" {
  var entries = among_cousins([("ana", "joao"), ("rita", "caio")])
  entries.permissions = [
    permission(fourth_degree, ["ana", "joao"], "1/2026", "2026-03-09", "2027-03-09"),
    permission(fourth_degree, ["ana", "joao"], "2/2026"),
    permission(cousin_tie("rosa jose"), ["ana", "joao"], "3/2026"),
    permission(cousin_tie("rosa jose"), ["rita", "caio"], "4/2026"),
    permission(fourth_degree, ["rita", "caio"], "5/2026"),
  ]
  expected = """
    READY (2)

    Ana and Joao (Boa Vista, 2027-03-10)
      Cleared by permission 2/2026: related by blood in degree 4 of the collateral line.
          Ana -> Maria -> Jose and Rosa <- Pedro <- Joao
      Permission 1/2026 isn't used, as it isn't in force at the visit.
      Permission 3/2026 isn't used, as permission 2/2026 clears the same obstacle.
      Unknown in the ancestry of Ana: the father of Ana; both parents of Jose; both parents of Rosa.
      Unknown in the ancestry of Joao: the mother of Joao; both parents of Jose; both parents of Rosa.

    Rita and Caio (Boa Vista, 2027-03-10)
      Cleared by permission 4/2026: related by blood in degree 4 of the collateral line.
          Rita -> Maria -> Jose and Rosa <- Pedro <- Caio
      Permission 5/2026 isn't used, as permission 4/2026 clears the same obstacle.
      Unknown in the ancestry of Rita: the father of Rita; both parents of Jose; both parents of Rosa.
      Unknown in the ancestry of Caio: the mother of Caio; both parents of Jose; both parents of Rosa.

    NEEDING PAPERS (0)

    NEEDING REFERRAL (0)

    REQUESTS TO Upper River (0)
    Degrees are counted by the Roman method.

    """
  expect check_for(entries, rules_for_ties()) == expected
}

test "a short form doesn't clear what's forbidden" {
  var entries = among_cousins([("maria", "pedro")], "maria:jose pedro:jose")
  entries.permissions = [
    permission(short_tie(:blood, :collateral, 2), ["maria", "pedro"], "9/2026"),
  ]
  expected = """
    READY (0)

    NEEDING PAPERS (0)

    NEEDING REFERRAL (1)

    Maria and Pedro (Boa Vista, 2027-03-10)
      For judgment, as no permission can clear it: related by blood in degree 2 of the collateral line.
          Maria -> Jose <- Pedro
      Permission 9/2026 isn't used, as it names no obstacle that it could clear.
      Unknown in the ancestry of Maria: the mother of Maria; both parents of Jose.
      Unknown in the ancestry of Pedro: the mother of Pedro; both parents of Jose.

    REQUESTS TO Upper River (1)
    Degrees are counted by the Roman method.

    Maria and Pedro (Boa Vista, 2027-03-10)
      1. For judgment, as no permission can clear it: related by blood in degree 2 of the collateral line.
          Maria -> Jose <- Pedro
      Unknown in the ancestry of Maria: the mother of Maria; both parents of Jose.
      Unknown in the ancestry of Pedro: the mother of Pedro; both parents of Jose.

    """
  expect check_for(entries, rules_for_ties()) == expected
}

test "a tie's sendings and answers count together, whichever form each has" {
  forms = [cousin_tie(), fourth_degree]
  var entries = engaged(cousins)
  entries.sent = [sending(each(forms), "2027-01-05"), sending(each(forms), "2027-01-02")]
  expect task_for(entries, "2027-04-01").step == :wait(date("2027-01-05"), 60)

  entries.permissions = [permission(each(forms), granted: "2027-01-05", expires: "2027-03-31")]
  expect task_for(entries, "2027-04-01").step == send("2027-01-09", "2027-01-31")
}

test "a short form that fits two ties isn't taken as the sending of either" {
  var entries = engaged(twice_in_degree_4)
  entries.sent = [sending(fourth_degree, "2027-01-09")]
  entries.permissions = [permission(cousin_tie(), granted: "2027-01-09")]
  task = task_for(entries, "2027-04-01")
  expect task.step == send("2027-01-09", "2027-01-31") and task.last_sent is none
}

test "a schedule takes short forms as sendings and as answers, and prints the full name" {
  var entries = among_cousins([("ana", "joao"), ("rita", "caio"), ("ines", "nuno")])
  entries.visits.push(visit("Boa Vista", "2027-07-14"))
  entries.permissions = [
    permission(fourth_degree, ["rita", "caio"], "20/2026", "2026-12-20", "2027-02-28"),
    permission(fourth_degree, ["ines", "nuno"], "21/2026", "2026-12-20"),
  ]
  entries.sent = [
    sending(fourth_degree, "2026-12-01", ["ana", "joao"]),
    sending(cousin_tie("rosa jose"), "2026-12-01", ["rita", "caio"]),
  ]
  expected = """
    SCHEDULE FROM 2027-01-09

    Ana and Joao (Boa Vista, 2027-03-10)
      Permission needed: related by blood in degree 4 of the collateral line.
          Ana -> Maria -> Jose and Rosa <- Pedro <- Joao
          Sent on 2026-12-01, and due by 2027-01-30.

    Rita and Caio (Boa Vista, 2027-03-10)
      Permission needed: related by blood in degree 4 of the collateral line.
          Rita -> Maria -> Jose and Rosa <- Pedro <- Caio
          Send from 2027-01-09 to 2027-01-09.
          Last sent on 2026-12-01.
          Once it's sent, enter its obstacle as \{"type":"tie","kind":"blood","through":["jose","rosa"],"generations":[2,2]}

    Ines and Nuno (Boa Vista, 2027-03-10)
      Ready.

    REQUESTS TO Upper River (1)
    Degrees are counted by the Roman method.

    Rita and Caio (Boa Vista, 2027-03-10)
      1. Permission needed: related by blood in degree 4 of the collateral line.
          Rita -> Maria -> Jose and Rosa <- Pedro <- Caio
      Unknown in the ancestry of Rita: the father of Rita; both parents of Jose; both parents of Rosa.
      Unknown in the ancestry of Caio: the mother of Caio; both parents of Jose; both parents of Rosa.

    """
  expect schedule_for(entries, january_9, rules_for_ties()) == expected
}

// The same entries, with the full name for each short form that fits just one tie.
fn written_in_full(diocese: Rules, entries: Entries) -> Entries {
  var full = copy entries
  for couple in entries.couples {
    for edit held in full.permissions {
      if held.partners.sorted() != couple.partners.sorted() { continue }
      held.obstacle = model.in_full(diocese, entries, couple, held.obstacle)
    }

    for edit sent in full.sent {
      if sent.partners.sorted() != couple.partners.sorted() { continue }
      sent.obstacle = model.in_full(diocese, entries, couple, sent.obstacle)
    }
  }

  full
}

test "a short form gives the same reports as its tie's full name" (seed: Int) {
  (Parish { rules: diocese, entries }, today) = parish_on_a_day(seed)
  full = written_in_full(diocese, entries)
  expect schedule_for(entries, today, diocese) == schedule_for(full, today, diocese)

  // Here each permission is entered twice, and the second time in full.
  expect check_for(
    Entries { ..entries, permissions: entries.permissions + full.permissions },
    diocese,
  ) == check_for(Entries { ..full, permissions: full.permissions + full.permissions }, diocese)
}
