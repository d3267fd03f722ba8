// How an earlier marriage ended: by the ending that was entered, or by the spouse's death, once
// that's shown or entered.
import server/scenarios { CommandResult }
import ./main { expect_command }
import ./marriages { Ending }
import ./model
import ./obstacles { obstacles_in }
import ./parishes { Parish, parish }
import ./register { Entries }
import ./report { check_for, ready_report, requests_for }
import ./samples {
  ana_and_beto, certificate, couple, engaged, example_rules, marriage, paper_name, permission,
  rules_without_ancestry, statement, strangers,
}

test "an earlier marriage stands unless it ended in a way that the diocese accepts" {
  var entries = engaged("{strangers} x y")
  entries.marriages = [each(marriage("x", "b"), marriage("x", "b", :divorce))]
  entries.certificates.push(certificate("death", each("y", "b", "x-b")))
  expect obstacles_in(entries) == ["marriage x-b: nothing"]
  entries.certificates.push(certificate("death", "x"))
  expect obstacles_in(entries).is_empty()
}

test "each accepted ending needs its own paper" {
  var entries = engaged("{strangers} x y z")
  entries.marriages = [marriage("a", "x", :death), marriage("a", "y", :annulment)]
  entries.certificates.append([certificate("death", "z"), certificate("nullity", "a-x")])
  expect obstacles_in(entries) == ["death of x: paper", "nullity of a-y: paper"]
  entries.certificates.append([certificate("death", "x"), certificate("nullity", "a-y")])
  expect obstacles_in(entries).is_empty()
}

test "a former spouse's death certificate ends the marriage, whatever was entered" {
  var entries = ana_and_beto([
    marriage("ana", "tito", each<Ending?>(none, :divorce, :annulment, :dissolution, :death)),
  ])
  entries.certificates.push(certificate("death", "tito"))
  expect check_for(entries, rules_without_ancestry())
    == ready_report("In hand: death record for Tito.")
}

test "a substitute for a former spouse's death record ends the marriage too" {
  var entries = ana_and_beto([marriage("ana", "tito")])
  entries.lost_records = [Paper { kind: "death", about: "tito" }]
  entries.statements = [statement("death", "tito", "wal"), statement("death", "tito", "xavi")]
  expect check_for(entries, rules_without_ancestry())
    == ready_report("Accepted in place of the death record for Tito: 2 witnesses.")
}

test "a death ends no marriage unless the rules accept it, and its certificate is in date" {
  var diocese = example_rules(), entries = engaged("{strangers} x")
  entries.marriages = [marriage("x", "b", :divorce)]
  entries.certificates.push(certificate("death", "x"))
  if each(true, false) {
    diocese.accepted_endings.retain(accepted => accepted.ending != :death)
  } else {
    diocese.papers["death"].valid_months = 1
  }

  expect obstacles_in(entries, diocese) == ["marriage x-b: nothing"]
}

test "one death ends every marriage to that spouse, of either partner" {
  var entries = engaged("{strangers} x")
  entries.marriages = [
    marriage("a", "x", :death),
    marriage("x", "a", :annulment),
    marriage("b", "x"),
  ]
  expect obstacles_in(entries) == ["marriage b-x: nothing", "death of x: paper"]
  entries.certificates.push(certificate("death", "x"))
  expect obstacles_in(entries).is_empty()
}

test "an annulment whose paper is in hand stays an annulment after the spouse's death" {
  var entries = ana_and_beto([marriage("ana", "tito", :annulment)])
  entries.certificates.append([certificate("death", "tito"), certificate("nullity", "ana-tito")])
  expect check_for(entries, rules_without_ancestry())
    == ready_report("In hand: nullity record for the marriage of Ana and Tito.")
}

test "a death that's shown takes the place of an annulment whose paper was only waived" {
  var entries = ana_and_beto([marriage("ana", "tito", :annulment)])
  entries.certificates.push(certificate("death", "tito"))
  entries.permissions = [permission(paper_name("nullity", "ana-tito"), ["ana", "beto"], "7")]
  text = check_for(entries, rules_without_ancestry())
  expect text.starts_with("READY (1)") and text.contains("In hand: death record for Tito.")
  expect text.contains("Permission 7 isn't used, as it names no obstacle that it could clear.")
}

test "a dead former spouse's kin are still in-laws" {
  var entries = ana_and_beto([marriage("ana", "tito", :annulment)])
  entries.people[1].father = "tito"
  entries.certificates.push(certificate("death", "tito"))
  expected = """
    READY (0)

    NEEDING PAPERS (0)

    NEEDING REFERRAL (1)

    Ana and Beto (Nazaré, 2027-03-20)
      Permission needed: related by an earlier marriage in degree 1 of the direct line.
          Ana married Tito
          Tito <- Beto
          Once it's granted, enter its obstacle as \{"type":"tie","kind":"in_law","marriage":"ana-tito","through":["tito"],"generations":[0,1]}
      In hand: baptism record for Ana.
      In hand: baptism record for Beto.
      In hand: death record for Tito.
      Unknown in the ancestry of Ana: both parents of Ana.
      Unknown in the ancestry of Beto: the mother of Beto; both parents of Tito.
      Unknown in the ancestry of Tito: both parents of Tito.

    REQUESTS TO Prelature of the Upper River (1)
    Degrees are counted by the Roman method.

    Ana and Beto (Nazaré, 2027-03-20)
      1. Permission needed: related by an earlier marriage in degree 1 of the direct line.
          Ana married Tito
          Tito <- Beto
      Unknown in the ancestry of Ana: both parents of Ana.
      Unknown in the ancestry of Beto: the mother of Beto; both parents of Tito.
      Unknown in the ancestry of Tito: both parents of Tito.

    """
  expect check_for(entries, rules_without_ancestry()) == expected
}

test "neither a waiver nor an incomplete substitute shows a former spouse's death" {
  var entries = ana_and_beto([marriage("ana", "tito", :divorce)])
  entries.lost_records = [Paper { kind: "death", about: "tito" }]
  entries.statements = [statement("death", "tito", "wal"), statement("death", "tito", "ana")]
  entries.permissions = [permission(paper_name("death", "tito"), ["ana", "beto"], "3/2027")]
  expected = """
    READY (0)

    NEEDING PAPERS (0)

    NEEDING REFERRAL (1)

    Ana and Beto (Nazaré, 2027-03-20)
      For judgment, as no permission can clear it: marriage of Ana to Tito, ended by divorce.
      Permission 3/2027 isn't used, as it names no obstacle that it could clear.
      In hand: baptism record for Ana.
      In hand: baptism record for Beto.
      No tie is recorded, but unknown ancestry may hide one.
      Unknown in the ancestry of Ana: both parents of Ana.
      Unknown in the ancestry of Beto: both parents of Beto.
      Unknown in the ancestry of Tito: both parents of Tito.

    REQUESTS TO Prelature of the Upper River (1)
    Degrees are counted by the Roman method.

    Ana and Beto (Nazaré, 2027-03-20)
      1. For judgment, as no permission can clear it: marriage of Ana to Tito, ended by divorce.

    """
  expect check_for(entries, rules_without_ancestry()) == expected
}

test "a former spouse who is engaged is alive, though a required paper would show their death" {
  var diocese = rules_without_ancestry()
  var entries = ana_and_beto([marriage("ana", "tito", :divorce)])
  diocese.accepted_endings = [rules.AcceptedEnding { ending: :death, paper: "baptism" }]
  entries.couples.push(couple("tito", "xavi", "Nazaré"))
  entries.certificates.append([certificate("baptism", "tito"), certificate("baptism", "xavi")])
  expected = """
    REQUESTS TO Prelature of the Upper River (2)
    Degrees are counted by the Roman method.

    Ana and Beto (Nazaré, 2027-03-20)
      1. For judgment, as no permission can clear it: marriage of Ana to Tito, ended by divorce.

    Tito and Xavi (Nazaré, 2027-03-20)
      2. For judgment, as no permission can clear it: marriage of Tito to Ana, ended by divorce.

    """
  expect requests_for(entries, diocese) == expected
}

// Ana married Tito twice, and just the church marriage is entered as ended by death.
fn twice_married() -> Entries {
  ana_and_beto([
    marriage("ana", "tito", :divorce, id: "civil"),
    marriage("tito", "ana", :death, id: "church"),
  ])
}

test "a widow who married her husband twice needs just his death record, and has a date"
    with scenarios {
  expected = """
    SCHEDULE FROM 2027-01-09

    Ana and Beto (Nazaré, 2027-03-20)
      Paper needed: death record for Tito.
          Send from 2027-01-09 to 2027-02-18.
          Once it's sent, enter its obstacle as \{"type":"paper","kind":"death","about":"tito"}

    REQUESTS TO Prelature of the Upper River (1)
    Degrees are counted by the Roman method.

    Ana and Beto (Nazaré, 2027-03-20)
      1. Paper needed: death record for Tito.

    """
  expect_command(twice_married(), "--today 2027-01-09 schedule", CommandResult { stdout: expected })
}

test "a waived death covers the same two people's marriages, but for one whose own paper is met"
    with scenarios {
  var entries = twice_married()
  entries.marriages += [
    marriage("ana", "tito", :annulment, id: "first"),
    marriage("beto", "xavi", :divorce),
    marriage("xavi", "wal", :death),
  ]
  entries.certificates.push(certificate("nullity", "first", "2001-01-01"))
  entries.permissions = [permission(paper_name("death", "tito"), ["ana", "beto"], "1/26")]
  expected = """
    READY (0)

    NEEDING PAPERS (0)

    NEEDING REFERRAL (1)

    Ana and Beto (Nazaré, 2027-03-20)
      For judgment, as no permission can clear it: marriage of Beto to Xavi, ended by divorce.
      Cleared by permission 1/26: death record for Tito.
      In hand: baptism record for Ana.
      In hand: baptism record for Beto.
      In hand: nullity record for the marriage of Ana and Tito (marriage first).
      No tie is recorded, but unknown ancestry may hide one.
      Unknown in the ancestry of Ana: both parents of Ana.
      Unknown in the ancestry of Beto: both parents of Beto.
      Unknown in the ancestry of Tito: both parents of Tito.
      Unknown in the ancestry of Xavi: both parents of Xavi.

    REQUESTS TO Prelature of the Upper River (1)
    Degrees are counted by the Roman method.

    Ana and Beto (Nazaré, 2027-03-20)
      1. For judgment, as no permission can clear it: marriage of Beto to Xavi, ended by divorce.

    """
  expect_command(entries, "--today 2027-01-09 check", CommandResult { stdout: expected })
}

test "a death that's entered ends no other marriage unless the rules accept it" {
  var diocese = example_rules(), entries = engaged("{strangers} x")
  entries.marriages = [marriage("a", "x", :death), marriage("x", "a", :annulment)]
  diocese.accepted_endings.retain(accepted => accepted.ending != :death)
  expect obstacles_in(entries, diocese) == ["marriage a-x: nothing", "nullity of x-a: paper"]
}

test "a marriage to someone whose death is shown or entered reads as if it had that ending" (
  seed: Int,
) {
  Parish { rules: diocese, entries } = parish(seed)
  widowed = entries.couples.flat_map(couple => model.ended_by_death(diocese, entries, couple))
  var corrected = copy entries
  for edit wed in corrected.marriages {
    if widowed.has(wed.id) { wed.ending = :death }
  }

  expect check_for(entries, diocese) == check_for(corrected, diocese)
}
