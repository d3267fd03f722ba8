#!/usr/bin/env python3
# Runs the built program on six villages that have intermarried for as long as records go back.
# No register is changed once it's made, so each test stands alone.
import json
import os
import pathlib
import random
import re
import subprocess
import sys

GENERATIONS, VILLAGE_SIZE, COUPLES_PER_VILLAGE = map(int, sys.argv[1:] or (8, 400, 50))
RULES = pathlib.Path(__file__).resolve().parent.parent / "example" / "rules.json"
SCHEDULE = ["--today", "2027-02-01", "schedule"]


def six_villages():
    """Returns a register, and each person's parents."""
    rng = random.Random(1)
    people, couples, visits, parents = [], [], [], {}
    for village in range(6):
        visits.append({"village": f"Village {village}", "date": f"2027-03-{10 + village}"})
        older = []
        for generation in range(GENERATIONS):
            ids = [f"{village}-{generation}-{n}" for n in range(VILLAGE_SIZE)]
            households = list(zip(older[0::2], older[1::2]))
            for id in ids:
                person = {"id": id, "name": f"Person {id} Silva"}
                parents[id] = set()
                if households:
                    person["father"], person["mother"] = rng.choice(households)
                    parents[id] = {person["father"], person["mother"]}
                people.append(person)
            older = ids
        for n in range(COUPLES_PER_VILLAGE):
            couples.append({"partners": older[2 * n : 2 * n + 2], "village": f"Village {village}"})

    rng.shuffle(people)
    certificates = [{"kind": "baptism", "about": p["id"], "issued": "2027-01-05"} for p in people]
    register = {"people": people, "visits": visits, "couples": couples, "certificates": certificates}
    return register, parents


def grandparents(id):
    return {grandparent for parent in PARENTS[id] for grandparent in PARENTS[parent]}


REGISTER, PARENTS = six_villages()
COUPLES = [couple["partners"] for couple in REGISTER["couples"]]

# Generations don't overlap here, so the rules stop just the couples who share a grandparent.
KIN = {frozenset(pair) for pair in COUPLES if set.intersection(*map(grandparents, pair))}
SIBLINGS = {pair for pair in KIN if set.intersection(*(PARENTS[id] for id in pair))}

# For a schedule, one partner of each of these couples has a marriage that hasn't ended.
MARRIED = COUPLES[::2]
OLDER_GENERATIONS = [id for id in PARENTS if int(id.split("-")[1]) < GENERATIONS - 1]


def year_of_visits():
    """The register with a visit every month. The married have no date, so each is tried for them."""
    visits = [
        {"village": f"Village {village}", "date": f"{2027 + month // 12}-{month % 12 + 1:02}-{10 + village}"}
        for village in range(6)
        for month in range(2, 14)
    ]
    spouses = [{"id": f"spouse-{n}", "name": f"Spouse {n}"} for n in range(len(MARRIED))]
    marriages = [{"id": f"marriage-{n}", "spouses": [pair[0], f"spouse-{n}"]} for n, pair in enumerate(MARRIED)]
    return REGISTER | {"visits": visits, "people": REGISTER["people"] + spouses, "marriages": marriages}


def with_death_papers(register, last_statement):
    """The older generations have died, and each was a witness on the day of their own certificate.

    The last of those statements is given on `last_statement` instead.
    """
    dead = OLDER_GENERATIONS
    deaths = [{"kind": "death", "about": id, "issued": "2020-05-01"} for id in dead]
    statements = [
        {"kind": "death", "about": about, "witness": witness, "given": day}
        for about, witness, day in zip(dead, dead[1:], ["2020-05-01"] * (len(dead) - 2) + [last_statement])
    ]
    return register | {"certificates": register["certificates"] + deaths, "statements": statements}


def run(register, command):
    pathlib.Path("register.json").write_text(json.dumps(register))
    files = ["--rules", RULES, "--register", "register.json"]
    return subprocess.run([os.environ["PROGRAM"], *files, *command], capture_output=True, text=True)


def report(register, command):
    finished = run(register, command)
    assert finished.returncode == 0, finished.stderr
    return finished.stdout


def test_just_kin_are_referred():
    check = report(REGISTER, ["check"])
    referrals = check.split("NEEDING REFERRAL")[1].split("REQUESTS TO")[0]
    found = {frozenset(pair) for pair in re.findall(r"^Person (\S+) Silva and Person (\S+)", referrals, re.M)}
    assert KIN and found == KIN, (found, KIN)
    assert check.startswith(f"READY ({len(COUPLES) - len(KIN)})\n")


def test_a_short_form_for_cousins_leaves_just_siblings():
    cousins = {"type": "tie", "kind": "blood", "line": "collateral", "degree": 4}
    permissions = [
        {"reference": f"{n}/2027", "partners": pair, "obstacle": cousins, "granted": "2027-01-05"}
        for n, pair in enumerate(COUPLES)
    ]
    check = report(REGISTER | {"permissions": permissions}, ["check"])
    assert SIBLINGS != KIN and check.startswith(f"READY ({len(COUPLES) - len(SIBLINGS)})\n")


def test_a_permission_of_60_days_misses_just_the_first_visit():
    schedule = report(year_of_visits(), SCHEDULE).split("REQUESTS TO")[0]
    headings = re.findall(r"^Person (\S+) Silva and Person (\S+) Silva \(.*, (no date|\d+-\d+)", schedule, re.M)
    assert len(headings) == len(COUPLES)
    for_judgment = SIBLINGS | set(map(frozenset, MARRIED))
    for one, other, month in headings:
        pair = frozenset([one, other])
        if pair in for_judgment:
            assert month == "no date", pair
        else:
            assert month == ("2027-04" if pair in KIN else "2027-03"), pair


def test_death_papers_of_ancestors_change_no_schedule():
    register = year_of_visits()
    assert report(with_death_papers(register, last_statement="2020-05-01"), SCHEDULE) == report(register, SCHEDULE)


def test_one_witness_after_their_death_is_refused():
    refused = run(with_death_papers(year_of_visits(), last_statement="2020-05-02"), SCHEDULE)
    assert refused.returncode == 2 and refused.stdout == "" and f'"{OLDER_GENERATIONS[-1]}"' in refused.stderr


test_just_kin_are_referred()
test_a_short_form_for_cousins_leaves_just_siblings()
test_a_permission_of_60_days_misses_just_the_first_visit()
test_death_papers_of_ancestors_change_no_schedule()
test_one_witness_after_their_death_is_refused()
