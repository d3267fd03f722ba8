// What the command `check` prints.
import server/scenarios { CommandResult }
import ../assessment { Status }
import ../main { expect_command }
import ../model
import ../parishes { Parish, parish }
import ../report { check_for, expect_all_gaps, kinship_for, lines_about }
import ../rules { Rules }
import ../samples {
  ana_and_beto, certificate, engaged, example_rules, paper_name, permission, strangers, visit,
}

test "a ready couple's unknown ancestry is shown too" {
  text = check_for(engaged(strangers))
  expect text.starts_with("READY (1)\n")
  expect text.contains("No tie is recorded, but unknown ancestry may hide one.")
  for id in "P Q R S T U V W".words() { expect text.contains("both parents of {id} Silva") }
}

test "the closest tie that's allowed is shown, and the others are counted" {
  expected = """
      No obstacle: related by blood in degree 6 of the collateral line.
          A Silva -> Af Silva -> P Silva -> X Silva <- T Silva <- Bf Silva <- B Silva
      No obstacle: 1 other tie, which the kinship command shows.

    """
  expect check_for(engaged("{strangers} p:x t:x r:y v:z z:y")).contains(expected)
}

test "the diocese's method decides which tie is the closest" {
  // They're three generations below x on both sides, and one and four below af.
  diocese = Rules {
    ..example_rules(),
    counting: :germanic,
    kinship: example_rules().kinship.filter(rule => rule.up_to != 4),
  }

  text = check_for(engaged("{strangers} r:x t:x v:y y:af"), diocese)
  expect text.contains("No obstacle: related by blood in degree 3 of the collateral line.")
}

test "entries that count for nothing are pointed out" {
  var entries = engaged(strangers)
  entries.certificates[1].kind = "batism"
  entries.permissions = [
    permission(paper_name("baptism", "a"), reference: "7"),
    permission(paper_name("baptism", "a"), reference: "8", expires: "2027-01-01"),
  ]
  text = check_for(entries)
  expect text.starts_with(`The rules don't mention "batism" papers, so those count for nothing.`)
  expect text.contains("Permission 7 isn't used, as it names no obstacle that it could clear.")
  expect text.contains("Permission 8 isn't used, as it isn't in force at the visit.")
}

test "the warnings come first, and a certificate lasts to the end of a shorter month"
    with scenarios {
  var entries = ana_and_beto()
  entries.visits = [visit("Nazaré", "2027-02-28"), visit("Nazare", "2027-02-01")]
  entries.certificates = [
    certificate("baptism", "ana", "2026-08-31"),
    certificate("baptism", "beto", "2026-08-27"),
    certificate("batism", "beto", "2026-12-01"),
  ]
  expected = """
    No couple is entered for "Nazare", which has a visit.

    The rules don't mention "batism" papers, so those count for nothing.

    READY (0)

    NEEDING PAPERS (1)

    Ana and Beto (Nazaré, 2027-02-28)
      Paper needed: baptism record for Beto.
          The certificate dated 2026-08-27 isn't in date at the visit.
          If the record is lost, enter that, since the rules then take a substitute.
      In hand: baptism record for Ana.
      No tie is recorded, but unknown ancestry may hide one.
      Unknown in the ancestry of Ana: both parents of Ana.
      Unknown in the ancestry of Beto: both parents of Beto.

    NEEDING REFERRAL (0)

    REQUESTS TO Prelature of the Upper River (1)
    Degrees are counted by the Roman method.

    Ana and Beto (Nazaré, 2027-02-28)
      1. Paper needed: baptism record for Beto.
          The certificate dated 2026-08-27 isn't in date at the visit.

    """
  expect_command(entries, "check", CommandResult { stdout: expected })
}

test "check lists each couple under their status alone, with all that's unknown" (seed: Int) {
  Parish { rules: diocese, entries } = parish(seed)
  text = check_for(entries, diocese)
  for couple in entries.couples {
    expected = model.status(model.open_obstacles(diocese, entries, couple))
    sections = [
      (Status.ready, "READY", "NEEDING PAPERS"),
      (Status.needs_papers, "NEEDING PAPERS", "NEEDING REFERRAL"),
      (Status.needs_referral, "NEEDING REFERRAL", "REQUESTS TO"),
    ]
    for (status, title, next_title) in sections {
      section = (text.cut_text(title).1 else "").cut_text(next_title).0
      lines = lines_about(section, entries, couple)
      expect (lines is not none) == (status == expected)
      if lines is some(found) { expect_all_gaps(found, entries, couple) }
    }
  }
}

// The degrees that are printed in the lines which begin this way.
fn degrees_in(lines: [Text], start: Str) -> List<Int> {
  lines
    .filter(line => line.starts_with(start))
    .filter_map(line => { (try line.cut_text(" in degree ").1).cut(' ').0.to_int() })
}

test "the closest ties come first, by the diocese's method" (seed: Int) {
  Parish { rules: diocese, entries } = parish(seed)
  text = check_for(entries, diocese).cut_text("REQUESTS TO").0
  for couple in entries.couples {
    ties = model.ties(entries, couple).sorted_by(tie => model.degree(diocese, tie))
    allowed = ties.filter(tie => model.ruling(diocese, tie) == :allowed)
    expect degrees_in(lines_about(text, entries, couple) else [], "No obstacle")
      == allowed.first_items(1).map(tie => model.degree(diocese, tie))

    lines = kinship_for(entries, couple.partners, diocese).lines().map(line => "{line}")
    expect degrees_in(lines, "They are") == ties.map(tie => model.degree(diocese, tie))
  }
}
