// Entries that are dated after today.
import server/scenarios { CommandResult }
import ./entries { Mistake }
import ./main { commands, expect_command, refusal }
import ./model
import ./parishes
import ./register { Register }
import ./samples {
  ana_and_beto, certificate, date, fourth_degree, paper_name, permission, person_entries, sending,
  statement, with_tito_as_witness,
}

test "every command refuses a permission or a paper that's dated after today" with scenarios {
  var entries = ana_and_beto()
  entries.people = person_entries("ana:,m beto:f m:gf,gm f:gf,gm")
  entries.permissions = [permission(fourth_degree, ["ana", "beto"], "1/26", "2026-12-15")]
  entry = match each("permission", "certificate", "statement") {
    "permission" => {
      entries.permissions[0].granted = date("2027-03-01")
      `the permission "1/26"`
    }
    "certificate" => {
      entries.certificates[1].issued = date("2027-03-01")
      `a certificate about "beto"`
    }
    else => {
      entries.statements = [statement("baptism", "ana", "gm", "2027-03-01")]
      `a statement about "ana"`
    }
  }

  expect_command(
    entries,
    "--today 2027-01-09 {each(commands)}",
    refusal("register.json: {entry} is dated 2027-03-01, which is after today"),
  )
}

test "today's papers count, and an expiry or a sending may be later" with scenarios {
  var entries = with_tito_as_witness("2026-12-01")
  entries.certificates = [certificate("baptism", "beto", "2027-01-09")]
  entries.permissions = [
    permission(fourth_degree, ["ana", "beto"], granted: "2027-01-09", expires: "2027-12-31"),
  ]
  entries.sent = [sending(paper_name("baptism", "ana"), "2027-02-01", ["ana", "beto"])]
  expected = """
    SCHEDULE FROM 2027-01-09

    Ana and Beto (Nazaré, 2027-03-20)
      Ready.

    REQUESTS TO Prelature of the Upper River (0)
    Degrees are counted by the Roman method.

    """
  expect_command(entries, "--today 2027-01-09 schedule", CommandResult { stdout: expected })
}

type Dated = certificate | statement | grant | expiry | sending

test "a date after today is refused just if a paper or a permission is dated so" (
  seed: Int,
  which: Dated,
  at: u8,
) {
  (drawn, today) = parishes.parish_on_a_day(seed)
  day = model.days_after(today, each(-1, 0, 1, 40_000))
  var entries = copy drawn.entries
  size = match which {
    :certificate => entries.certificates.size
    :statement => entries.statements.size
    :grant | :expiry => entries.permissions.size
    :sending => entries.sent.size
  }

  if size == 0 { return }
  match which {
    :certificate => entries.certificates[at % size].issued = day
    :statement => entries.statements[at % size].given = day
    :grant => entries.permissions[at % size].granted = day
    :expiry => entries.permissions[at % size].expires = day
    :sending => entries.sent[at % size].date = day
  }

  expect Register(entries) succeeds
  if day > today and which is :certificate | :statement | :grant {
    expect Register(entries, today) fails Mistake(mistake) and mistake.message().contains("{day}")
  } else {
    expect Register(entries, today) succeeds
  }
}
