// What the command `requests` prints.
import ../entries { Id, Label }
import ../marriages { MarriageEntry }
import ../model
import ../names { ObstacleName }
import ../obstacles { Remedy }
import ../papers { Paper, PaperRule, Substitute }
import ../parishes { Parish, parish }
import ../plan { Plan }
import ../register { Entries, Register }
import ../report { check_for, expect_all_gaps, lines_about, model_tie_words, requests_for }
import ../rules { Rules }
import ../samples {
  ana_and_beto, certificate, engaged, marriage, rules_without_ancestry, sending, statement,
  strangers,
}

test "a request about a tie shows its path, and all that's unknown" {
  var entries = engaged("a:f,m b:,x")
  entries.marriages = [marriage("x", "a", :annulment)]
  entries.lost_records = [Paper { kind: "nullity", about: "x-a" }]
  expected = """
    REQUESTS TO Prelature of the Upper River (6)
    Degrees are counted by the Roman method.

    A Silva and B Silva (Tefé, 2027-03-10)
      1. Permission needed: related by an earlier marriage in degree 1 of the direct line.
          A Silva married X Silva
          X Silva <- B Silva
      2. Permission needed: unknown ancestry, both parents of F Silva.
      3. Permission needed: unknown ancestry, both parents of M Silva.
      4. Permission needed: unknown ancestry, the father of B Silva.
      5. Permission needed: unknown ancestry, both parents of X Silva.
      6. Permission needed: nullity record for the marriage of X Silva and A Silva.
          The record is lost.
          The rules have no substitute for it.
      Unknown in the ancestry of A Silva: both parents of F Silva; both parents of M Silva.
      Unknown in the ancestry of B Silva: the father of B Silva; both parents of X Silva.
      Unknown in the ancestry of X Silva: both parents of X Silva.

    """
  expect requests_for(entries) == expected
}

test "a request for a lost record says what each substitute still needs" {
  var entries = engaged(strangers)
  entries.certificates = [certificate("baptism", "a"), certificate("first communion", "b")]
  entries.lost_records = [Paper { kind: "baptism", about: "b" }]
  expected = """
      1. Paper needed: baptism record for B Silva.
          The record is lost.
          The rules would take the first communion certificate and 1 witness. Still needed: 1 witness.
          The rules would take 2 witnesses.

    """
  expect requests_for(entries).ends_with(expected)
}

test "a request says when a substitute's own record is lost" {
  var entries = engaged(strangers)
  entries.certificates = [certificate("baptism", "a")]
  entries.lost_records = [
    Paper { kind: "baptism", about: "b" },
    Paper { kind: "first communion", about: "b" },
  ]
  expected = """
      1. Paper needed: baptism record for B Silva.
          The record is lost.
          The rules would take the first communion certificate and 1 witness, but the first communion record is lost.
          The rules would take 2 witnesses.

    """
  expect requests_for(entries).ends_with(expected)
}

const three_kinds: List<Label> = ["birth", "confirmation", "first communion"]

// The requests when Beto's baptism record is lost, and its one substitute asks for the three kinds
// of certificate and so many witnesses. The other arguments say what there is about him.
fn requests_for_lost_baptism(
  on_file: [Label],
  lost: [Label],
  witnesses: Size = 0,
  heard: [Id] = [],
) -> Text {
  var diocese = rules_without_ancestry(), entries = ana_and_beto()
  for kind in three_kinds { diocese.papers[kind] = PaperRule {} }
  diocese.papers["baptism"].substitutes = [Substitute { certificates: three_kinds, witnesses }]
  entries.certificates = on_file.map(kind => certificate(kind, "beto"))
  entries.certificates.push(certificate("baptism", "ana"))
  entries.lost_records = lost.map(kind => Paper { kind, about: "beto" })
  entries.lost_records.push(Paper { kind: "baptism", about: "beto" })
  entries.statements = heard.map(witness => statement("baptism", "beto", witness))
  requests_for(entries, diocese)
}

test "a request names every certificate that a substitute still lacks" {
  expected = """
    REQUESTS TO Prelature of the Upper River (1)
    Degrees are counted by the Roman method.

    Ana and Beto (Nazaré, 2027-03-20)
      1. Paper needed: baptism record for Beto.
          The record is lost.
          The rules would take the birth certificate and the confirmation certificate and the first communion certificate. Still needed: the birth certificate and the first communion certificate.

    """
  expect requests_for_lost_baptism(on_file: ["confirmation"], lost: []) == expected
}

test "a request doesn't call a record lost when its certificate is only missing" {
  expected = """
    REQUESTS TO Prelature of the Upper River (1)
    Degrees are counted by the Roman method.

    Ana and Beto (Nazaré, 2027-03-20)
      1. Permission needed: baptism record for Beto.
          The record is lost.
          The rules would take the birth certificate and the confirmation certificate and the first communion certificate, but the confirmation record is lost.

    """
  expect requests_for_lost_baptism(on_file: [], lost: ["confirmation"]) == expected
}

test "a request names just what's lacking, or just what's lost, in every state of a substitute" {
  on_file = three_kinds.filter(_ => each(false, true))
  lost = three_kinds.filter(_ => each(false, true))
  witnesses = each(0, 2)
  everyone: List<Id> = ["wal", "xavi", "tito"]
  heard = everyone.first_items(each(0..=3))
  text = requests_for_lost_baptism(on_file, lost, witnesses, heard)

  missing = three_kinds.filter(kind => not on_file.has(kind))
  gone = missing.filter(kind => lost.has(kind)).map(kind => "the {kind} record is lost")
  var lacking = missing.map(kind => "the {kind} certificate")
  if witnesses > heard.size {
    lacking.push(if heard.is_empty() { "2 witnesses" } else { "1 witness" })
  }

  if lacking.is_empty() {
    expect text.starts_with("REQUESTS TO Prelature of the Upper River (0)")
    return
  }

  var whole = three_kinds.map(kind => "the {kind} certificate").join(" and ")
  if witnesses > 0 { whole.add(" and 2 witnesses") }
  rest = if not gone.is_empty() {
    ", but {gone.join(" and ")}."
  } else if on_file.is_empty() and heard.is_empty() {
    "."
  } else {
    ". Still needed: {lacking.join(" and ")}."
  }

  expect text.ends_with("The record is lost.\n      The rules would take {whole}{rest}\n")
}

test "a request says which marriage it means, if the same two people married twice" {
  var entries = engaged("{strangers} x")
  entries.marriages = [
    marriage("a", "x", :annulment, id: "civil"),
    marriage("a", "x", :annulment, id: "church"),
  ]
  entries.certificates.push(certificate("nullity", "civil"))
  text = check_for(entries)
  expect text.contains(
    "In hand: nullity record for the marriage of A Silva and X Silva (marriage civil)."
  )
  expect text.contains(
    "1. Paper needed: nullity record for the marriage of A Silva and X Silva (marriage church)."
  )
}

// How the line of a request begins, after its number.
fn model_request_start(diocese: Rules, name: ObstacleName, remedy: Remedy) -> Text {
  need = match remedy {
    :paper => "Paper needed"
    :permission => "Permission needed"
    :nothing => "For judgment, as no permission can clear it"
  }

  match name {
    :tie(tie) => "{need}: {model_tie_words(diocese, tie)}."
    :unknown_parents(_) => "{need}: unknown ancestry, "
    :earlier_marriage(_) => "{need}: marriage of "
    :paper(paper) => "{need}: {paper.kind} record for "
  }
}

test "the printed list has each open obstacle once, under its own couple" (seed: Int) {
  Parish { rules: diocese, entries } = parish(seed)
  text = requests_for(entries, diocese)
  for couple in entries.couples {
    open = model.open_obstacles(diocese, entries, couple)
    lines = lines_about(text, entries, couple) else []
    asked = lines.filter(line => line[0].is_digit()).map(line => "{line.cut(' ').1 else ""}")
    starts = open.map((name, remedy) => model_request_start(diocese, name, remedy))
    expect asked.size == starts.size
    for start in starts {
      expect asked.count(line => line.starts_with(start)) == starts.count(other => other == start)
    }

    if open.any((name, _) => name is :tie(_)) { expect_all_gaps(lines, entries, couple) }
  }
}

// Everyone has one name already, and here each marriage has a twin too.
test "no two of a couple's requests read alike" (seed: Int) {
  Parish { rules: diocese, entries } = parish(seed)
  twins = entries.marriages.map(wed => MarriageEntry { ..wed, id: "{wed.id}-again" })
  text = requests_for(Entries { ..entries, marriages: entries.marriages + twins }, diocese)
  for couple in entries.couples {
    var asked = List<Text>()
    for line in lines_about(text, entries, couple) else [] {
      if line[0].is_digit() {
        asked.push(line.cut(' ').1 else "")
      } else if not line.starts_with("Unknown in the ancestry") {
        asked[asked.size - 1].add(line)
      }
    }

    expect Set.of(asked).keys() == asked
  }
}

test "sending requests changes nothing that check or requests prints" (seed: Int) {
  Parish { rules: diocese, entries } = parish(seed)
  sent = Plan(diocese, Register(entries)).requests.map(request => {
    sending(:full(request.finding.names.full), "2026-09-01", request.couple.wedding.partners)
  })

  expect check_for(Entries { ..entries, sent }, diocese) == check_for(entries, diocese)
  expect requests_for(Entries { ..entries, sent }, diocese) == requests_for(entries, diocese)
}
