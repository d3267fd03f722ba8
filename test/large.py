#!/usr/bin/env python3
# Runs the built program on six villages that have intermarried for as long as records go back.
import json
import os
import pathlib
import random
import re
import subprocess
import sys

GENERATIONS, VILLAGE_SIZE, COUPLES_PER_VILLAGE = map(int, sys.argv[1:] or (8, 400, 50))
RULES = pathlib.Path(__file__).resolve().parent.parent / "example" / "rules.json"

rng = random.Random(1)
people, couples, visits, parents = [], [], [], {}
for village in range(6):
    visits.append({"village": f"Village {village}", "date": f"2027-03-{10 + village}"})
    older = []
    for generation in range(GENERATIONS):
        ids = [f"{village}-{generation}-{n}" for n in range(VILLAGE_SIZE)]
        households = list(zip(older[0::2], older[1::2]))
        for id in ids:
            person = {"id": id, "name": f"Person {id} Silva"}
            parents[id] = set()
            if households:
                person["father"], person["mother"] = rng.choice(households)
                parents[id] = {person["father"], person["mother"]}
            people.append(person)
        older = ids
    for n in range(COUPLES_PER_VILLAGE):
        couples.append({"partners": older[2 * n : 2 * n + 2], "village": f"Village {village}"})

rng.shuffle(people)
certificates = [{"kind": "baptism", "about": p["id"], "issued": "2027-01-05"} for p in people]
register = {"people": people, "visits": visits, "couples": couples, "certificates": certificates}
pathlib.Path("register.json").write_text(json.dumps(register))

command = [os.environ["PROGRAM"], "--rules", RULES, "--register", "register.json", "check"]
report = subprocess.run(command, check=True, capture_output=True, text=True).stdout


def grandparents(id):
    return {grandparent for parent in parents[id] for grandparent in parents[parent]}


# Generations don't overlap here, so the rules stop just those who share a grandparent.
expected = {
    frozenset(couple["partners"])
    for couple in couples
    if set.intersection(*map(grandparents, couple["partners"]))
}
referrals = report.split("NEEDING REFERRAL")[1].split("REQUESTS TO")[0]
found = {frozenset(pair) for pair in re.findall(r"^Person (\S+) Silva and Person (\S+)", referrals, re.M)}
assert expected and found == expected, (found, expected)
assert report.startswith(f"READY ({len(couples) - len(expected)})\n")

# A permission for first cousins, in the short form, leaves just the siblings to be referred.
cousins = {"type": "tie", "kind": "blood", "line": "collateral", "degree": 4}
permissions = [
    {"reference": f"{n}/2027", "partners": couple["partners"], "obstacle": cousins, "granted": "2027-01-05"}
    for n, couple in enumerate(couples)
]
pathlib.Path("register.json").write_text(json.dumps(register | {"permissions": permissions}))
report = subprocess.run(command, check=True, capture_output=True, text=True).stdout
siblings = {pair for pair in expected if set.intersection(*(parents[id] for id in pair))}
assert siblings != expected and report.startswith(f"READY ({len(couples) - len(siblings)})\n")

# With a visit every month for a year, a permission that takes 60 days misses just the first. The
# couples who have an earlier marriage have no date, so every visit is tried for them.
register["visits"] = [
    {"village": f"Village {village}", "date": f"{2027 + month // 12}-{month % 12 + 1:02}-{10 + village}"}
    for village in range(6)
    for month in range(2, 14)
]
married = {frozenset(couple["partners"]) for couple in couples[::2]}
people += [{"id": f"spouse-{n}", "name": f"Spouse {n}"} for n in range(len(couples[::2]))]
register["marriages"] = [
    {"id": f"marriage-{n}", "spouses": [couple["partners"][0], f"spouse-{n}"]}
    for n, couple in enumerate(couples[::2])
]
pathlib.Path("register.json").write_text(json.dumps(register))

command[-1:] = ["--today", "2027-02-01", "schedule"]
schedule = subprocess.run(command, check=True, capture_output=True, text=True).stdout
headings = re.findall(
    r"^Person (\S+) Silva and Person (\S+) Silva \(.*, (no date|\d+-\d+)",
    schedule.split("REQUESTS TO")[0],
    re.M,
)
assert len(headings) == len(couples)
for one, other, month in headings:
    pair = frozenset([one, other])
    if pair in married or (pair in expected and parents[one] & parents[other]):
        assert month == "no date", pair
    else:
        assert month == ("2027-04" if pair in expected else "2027-03"), pair

# Everyone in the older generations has died, and was a witness on the day of their own certificate.
dead = [id for id in parents if int(id.split("-")[1]) < GENERATIONS - 1]
certificates += [{"kind": "death", "about": id, "issued": "2020-05-01"} for id in dead]
register["statements"] = [
    {"kind": "death", "about": about, "witness": witness, "given": "2020-05-01"}
    for about, witness in zip(dead, dead[1:])
]
pathlib.Path("register.json").write_text(json.dumps(register))
assert subprocess.run(command, check=True, capture_output=True, text=True).stdout == schedule

register["statements"][-1]["given"] = "2020-05-02"
pathlib.Path("register.json").write_text(json.dumps(register))
refused = subprocess.run(command, capture_output=True, text=True)
assert refused.returncode == 2 and refused.stdout == "" and f'"{dead[-1]}"' in refused.stderr
