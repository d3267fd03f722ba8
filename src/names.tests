// Reading and writing an obstacle's name.

fn tie_with(members: Str) -> EnteredName {
  json.decode_strict<EnteredName>("\{\"type\": \"tie\", \"kind\": \"blood\"{members}}")
}

const short = `, "line": "collateral", "degree": 4`
const full = `, "through": ["p", "q"], "generations": [2, 2]`

test "a tie is read in either form" {
  expect tie_with(short) == :short(ShortTieName { kind: :blood, line: :collateral, degree: 4 })
  name = TieName { kind: :blood, through: ["p", "q"], generations: [2, 2] }
  expect tie_with(full) == :full(:tie(name))
  expect tie_with(full + `, "marriage": null`) == :full(:tie(name))
  expect tie_with(full + `, "marriage": "m"`) == :full(:tie(TieName { ..name, marriage: "m" }))
}

test "every name reads back as it was written" (name: EnteredName) {
  expect json.decode_strict<EnteredName>(json.encode(name)) == name
}

test "a tie can't have just one of line and degree" {
  members = "{each(`, "line": "direct"`, `, "degree": 1`)}{each("", full)}"
  expect tie_with(members) fails json.Error { reason, .. } and "{reason}".contains("just one of")
}

test "a line is direct or collateral" {
  line = each(`"Direct"`, `"lateral"`, `""`, "1", "null")
  expect tie_with(", \"line\": {line}, \"degree\": 4") fails json.Error { path: "line", .. }
}

test "a degree is a whole number from 1" {
  degree = each("0", "-1", "1.5", `"4"`, "[4]", "null", "99999999999999999999")
  expect tie_with(", \"line\": \"direct\", \"degree\": {degree}") fails json.Error {
    path: "degree",
    ..,
  }
}

test "a short form can't have any part of the full one, even if that's empty" {
  more = each(
    full,
    `, "through": ["p"]`,
    `, "through": []`,
    `, "generations": [2, 2]`,
    `, "marriage": "m"`,
    `, "marriage": null`,
  )
  expect tie_with(short + more) fails json.Error { reason, .. }
    and "{reason}".contains("can't have")
}

test "a full name still needs its ancestors and its generations, and no other members" {
  members = each(
    "",
    `, "through": ["p"]`,
    `, "generations": [2, 2]`,
    `, "through": null, "generations": [2, 2]`,
    full + `, "line": null, "degree": null`,
    full + `, "degre": 4`,
  )
  expect tie_with(members) fails json.Error { .. }
}
