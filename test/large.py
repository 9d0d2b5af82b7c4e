#!/usr/bin/env python3
# Runs the built program on an intake several times that of the largest manufacturers.
import csv
import json
import os
import random
import subprocess

EMPLOYEES = 5_000
rng = random.Random(1)


def run(command, document):
    arguments = [os.environ["PROGRAM"], command, "-"]
    return subprocess.check_output(arguments, input=json.dumps(document), encoding="utf-8")


def section(operator, first, last):
    fare = 140 + 30 * (last - first)
    return {
        "operator": operator,
        "stops": [f"駅{stop}" for stop in range(first, last + 1)],
        "fare": fare,
        "offers": [{"months": n, "price": fare * rides} for n, rides in [(1, 30), (3, 86), (6, 162)]],
    }


methods = ["months", "ten_days", "round_trips"]
sections = {
    f"{operator} {first}-{last}": section(operator, first, last)
    for operator in methods
    for last in range(20)
    for first in range(last)
}
names = list(sections)


def employee(number):
    old_legs = rng.sample(names, 3)
    return {
        "id": f"G{number}",
        "moves": f"2027-{rng.randint(5, 9):02}-{rng.randint(1, 30):02}",
        "old_route": {"calendar": "all", "legs": old_legs},
        "new_route": {"calendar": "all", "legs": rng.sample(names, 3)},
        "passes": [
            {"section": leg, "starts": "2027-04-01", **sections[leg]["offers"][2]} for leg in old_legs
        ],
    }


document = {
    "period": {"starts": "2027-04-01", "settles": "2027-05-10", "renews": "2027-10-01"},
    "calendars": {"all": {"holidays": [f"2027-08-{day:02}" for day in range(9, 14)]}},
    "operators": {method: {"refund": {"method": method, "fee": 220}} for method in methods},
    "sections": sections,
    "employees": [employee(number) for number in range(EMPLOYEES)],
}

# What each employee is told has to add up to what payroll is told.
rows = list(csv.DictReader(run("payroll", document).splitlines()))
plans = run("plan", document).split("\n\n")
assert len(rows) == len(plans) == EMPLOYEES
for number, (row, plan) in enumerate(zip(rows, plans)):
    heading, *lines = plan.splitlines()
    *amounts, total = [int(line.split()[-1].replace(",", "")) for line in lines if line[2] != " "]
    assert heading == row["employee"] == f"G{number}"
    assert sum(yen for yen in amounts if yen > 0) == int(row["new_costs"]), plan
    assert sum(-yen for yen in amounts if yen < 0) == int(row["refunds"]), plan
    assert sum(amounts) == total == int(row["adjustment"]), plan
