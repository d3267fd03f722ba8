import ./samples { example_rules }

// Reads the example's rules with one piece of their text replaced.
fn read_with(piece: Str, replacement: Str) -> Rules {
  expect samples.rules_json.contains(piece)
  read(samples.rules_json.replace(piece, replacement))
}

test "a rule reaches up to and including its degree" {
  rules = example_rules()
  expect rules.ruling_on(:blood, Distance(0, 40)) == :forbidden
  expect rules.ruling_on(:blood, Distance(1, 1)) == :forbidden
  expect rules.ruling_on(:blood, Distance(1, 2)) == :permission
  expect rules.ruling_on(:blood, Distance(2, 2)) == :permission
  expect rules.ruling_on(:blood, Distance(2, 3)) == :allowed
  expect rules.ruling_on(:adoption, Distance(1, 1)) == :permission
  expect rules.ruling_on(:adoption, Distance(1, 2)) == :allowed
}

test "the supplied method decides how far a rule reaches" {
  rules = read_with(`"roman"`, `"germanic"`)
  expect rules.ruling_on(:blood, Distance(2, 2)) == :forbidden
  expect rules.ruling_on(:blood, Distance(4, 4)) == :permission
  expect rules.ruling_on(:blood, Distance(1, 5)) == :allowed
}

test "rules that are misspelled or incomplete are refused" {
  expect read_with(`"up_to"`, `"upto"`) fails json.Error { .. }
  expect read_with(`"up_to": 4`, `"up_to": 3.5`) fails json.Error { path: "kinship[2].up_to", .. }
  expect read_with(`"up_to": 4`, `"up_to": 0`) fails json.Error { path: "kinship[2].up_to", .. }
  expect read_with(`"counting": "roman",`, "") fails json.Error { path: "counting", .. }
  expect read_with(`"blood", "line": "direct"`, `"adoption", "line": "direct"`) fails json.Error {
    path: "kinship",
    ..,
  }
}

test "each kind of paper that a rule names has to be defined" {
  (piece, misspelled) = each(
    (`["baptism"]`, `["batism"]`),
    (`"paper": "nullity"`, `"paper": "nulity"`),
    (`["first communion"]`, `["communion"]`),
  )
  expect read_with(piece, misspelled) fails json.Error { .. }
}

test "an ending has one paper" {
  expect read_with(`"ending": "annulment"`, `"ending": "death"`) fails json.Error { .. }
}

test "the days to answer are both given, each from 0 to 1000" {
  days = `"paper": 30, "permission": 60`
  expect read_with(days, `"paper": 0, "permission": 1000`).days_to_answer
    == DaysToAnswer { paper: 0, permission: 1000 }
  wrong = each(
    `"paper": -1, "permission": 60`,
    `"paper": 30, "permission": 1001`,
    `"paper": 30`,
    days + `, "judgment": 90`,
  )
  expect read_with(days, wrong) fails json.Error { .. }
}
