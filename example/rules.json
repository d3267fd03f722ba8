{
  "diocese": "Prelature of the Upper River",
  "counting": "roman",
  "kinship": [
    {"kind": "blood", "line": "direct", "ruling": "forbidden"},
    {"kind": "blood", "line": "collateral", "up_to": 2, "ruling": "forbidden"},
    {"kind": "blood", "line": "collateral", "up_to": 4, "ruling": "permission"},
    {"kind": "adoption", "line": "direct", "ruling": "permission"},
    {"kind": "adoption", "line": "collateral", "up_to": 2, "ruling": "permission"},
    {"kind": "in_law", "line": "direct", "ruling": "permission"},
    {"kind": "in_law", "line": "collateral", "ruling": "allowed"}
  ],
  "ancestry": {"generations": 2, "if_unknown": "permission"},
  "required_papers": ["baptism"],
  "accepted_endings": [
    {"ending": "death", "paper": "death"},
    {"ending": "annulment", "paper": "nullity"}
  ],
  "papers": {
    "baptism": {
      "valid_months": 6,
      "substitutes": [{"certificates": ["first communion"], "witnesses": 1}, {"witnesses": 2}]
    },
    "first communion": {},
    "death": {"substitutes": [{"witnesses": 2}]},
    "nullity": {}
  },
  "days_to_answer": {"paper": 30, "permission": 60}
}
