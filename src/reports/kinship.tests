// What the command `kinship` prints.
import server/scenarios { CommandResult, run_command }
import ../main { expect_command, files, register_of, with_register }
import ../model
import ../parishes { Parish, parish }
import ../people { PersonEntry }
import ../register { Entries }
import ../report { expect_all_gaps, kinship_for, model_tie_words }
import ../samples { person_entries }

test "kinship shows the degree, the ruling, the path and what's unknown" with scenarios {
  with_register(register_of("a:f b:g,n f:p,q g:p,q"), () => {
    expected = """
      They are related by blood in degree 4 of the collateral line: needs permission.
        A Silva -> F Silva -> P Silva and Q Silva <- G Silva <- B Silva
      Unknown in the ancestry of A Silva: the mother of A Silva; both parents of P Silva; both parents of Q Silva.
      Unknown in the ancestry of B Silva: both parents of N Silva; both parents of P Silva; both parents of Q Silva.

      """
    expect run_command("{files} kinship a b") == CommandResult { stdout: expected }
  })
}

test "people with one surname and no recorded tie are called neither kin nor unrelated"
    with scenarios {
  with_register(register_of("a b"), () => {
    expected = """
      No tie is recorded, but unknown ancestry may hide one.
      Unknown in the ancestry of A Silva: both parents of A Silva.
      Unknown in the ancestry of B Silva: both parents of B Silva.

      """
    expect run_command("{files} kinship a b") == CommandResult { stdout: expected }
  })
}

test "a grandfather who adopts makes a second tie, and a namesake is shown with her id"
    with scenarios {
  var entries = Entries { people: person_entries("jose maria:jose ana:,maria,jose beto:jose") }
  entries.people.push(PersonEntry { id: "ana2", name: "Ana" })
  expected = """
    They are related by adoption in degree 2 of the collateral line: needs permission.
      Ana (ana) -> Jose <- Beto
    They are related by blood in degree 3 of the collateral line: needs permission.
      Ana (ana) -> Maria -> Jose <- Beto
    Unknown in the ancestry of Ana (ana): the father of Ana (ana); both parents of Jose; the mother of Maria.
    Unknown in the ancestry of Beto: the mother of Beto; both parents of Jose.

    """
  expect_command(entries, "kinship beto ana", CommandResult { stdout: expected })
}

test "kinship prints every tie and every gap, the same from either partner" (seed: Int) {
  Parish { rules: diocese, entries } = parish(seed)
  for couple in entries.couples {
    [one, other] = couple.partners
    text = kinship_for(entries, [one, other], diocese)
    expect text == kinship_for(entries, [other, one], diocese)

    lines = text.lines().map(line => "{line}")
    expect_all_gaps(lines, entries, couple)
    expected = model.ties(entries, couple).map(tie => {
      ruling = ["no obstacle", "needs permission", "forbidden by the rules"][Int(
        model.ruling(diocese, tie)
      )]
      "They are {model_tie_words(diocese, tie)}: {ruling}."
    })

    expect lines.filter(line => line.starts_with("They are")).sorted() == expected.sorted()
  }
}
