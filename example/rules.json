{
  "diocese": "Prelature of the Upper River",
  "counting": "roman",
  "kinship": [
    {"kind": "blood", "line": "direct", "ruling": "forbidden"},
    {"kind": "blood", "line": "collateral", "up_to": 2, "ruling": "forbidden"},
    {"kind": "blood", "line": "collateral", "up_to": 4, "ruling": "permission"},
    {"kind": "adoption", "line": "direct", "ruling": "permission"},
    {"kind": "adoption", "line": "collateral", "up_to": 2, "ruling": "permission"},
    {"kind": "in_law", "line": "direct", "ruling": "permission"},
    {"kind": "in_law", "line": "collateral", "ruling": "allowed"}
  ]
}
