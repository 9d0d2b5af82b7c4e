#!/usr/bin/env python3
# Runs the built program on an intake several times that of the largest manufacturers, and on
# a smaller, odder one, and checks every line that it prints.
import csv
import json
import os
import random
import subprocess
from concurrent.futures import ThreadPoolExecutor
from datetime import date, timedelta

from audit import Audit, day_after_term, day_of

EMPLOYEES = 5_000
rng = random.Random(1)


def run(command, document, may_exchange=False):
    arguments = [os.environ["PROGRAM"], command, *["--exchange"] * may_exchange, "-"]
    return subprocess.check_output(arguments, input=json.dumps(document), encoding="utf-8")


def section(operator, first, last):
    fare = 140 + 30 * (last - first)
    return {
        "operator": operator,
        "stops": [f"駅{stop}" for stop in range(first, last + 1)],
        "fare": fare,
        "offers": [{"months": n, "price": fare * rides} for n, rides in [(1, 30), (3, 86), (6, 162)]],
    }


methods = ["months", "ten_days", "round_trips"]
sections = {
    f"{operator} {first}-{last}": section(operator, first, last)
    for operator in methods
    for last in range(20)
    for first in range(last)
}
names = list(sections)


def employee(number):
    old_legs = rng.sample(names, 3)
    return {
        "id": f"G{number}",
        "moves": f"2027-{rng.randint(5, 9):02}-{rng.randint(1, 30):02}",
        "old_route": {"calendar": "all", "legs": old_legs},
        "new_route": {"calendar": "all", "legs": rng.sample(names, 3)},
        "passes": [
            {"section": leg, "starts": "2027-04-01", **sections[leg]["offers"][2]} for leg in old_legs
        ],
    }


document = {
    "period": {"starts": "2027-04-01", "settles": "2027-05-10", "renews": "2027-10-01"},
    "calendars": {"all": {"holidays": [f"2027-08-{day:02}" for day in range(9, 14)]}},
    "operators": {method: {"refund": {"method": method, "fee": 220}} for method in methods},
    "sections": sections,
    "employees": [employee(number) for number in range(EMPLOYEES)],
}


# This one crosses a year's end and a leap day. Its sections are few and run both ways, so that they
# often overlap, and a pass may overlap another, have run out or not have started.
def winter_intake():
    def day(first, last):
        return str(date(2027, 10, 31) + timedelta(rng.randint(first, last)))

    lines = {}
    for operator in methods:
        for first, last in [(0, 4), (0, 2), (1, 2), (3, 6)]:
            entry = section(operator, first, last)
            lines[f"{operator} {first}-{last}"] = entry
            lines[f"{operator} {last}-{first}"] = {**entry, "stops": entry["stops"][::-1]}

    def route():
        legs = rng.choices(list(lines), k=rng.randint(0, 4))
        return {"calendar": rng.choice(["office", "shifts"]), "legs": legs}

    def held(leg):
        starts = rng.choice([day(0, 0), day(-40, 182)])
        return {"section": leg, "starts": starts, **rng.choice(lines[leg]["offers"])}

    # The program refuses two passes from one day over the same stops, and one that ran out before
    # the period.
    def without_slips(passes):
        def key(entry):
            line = lines[entry["section"]]
            return entry["starts"], line["operator"], frozenset(line["stops"])

        def is_current(entry):
            return day_after_term(day_of(entry["starts"]), entry["months"]) > day_of(day(0, 0))

        return list({key(entry): entry for entry in passes if is_current(entry)}.values())

    def member(number):
        old_route = route()
        passes = [held(leg) for leg in old_route["legs"] for _ in range(rng.randint(0, 2))]
        return {
            "id": f"W{number}",
            "moves": day(0, 183),
            "old_route": old_route,
            "new_route": route(),
            "passes": without_slips(passes),
        }

    return {
        "period": {"starts": day(0, 0), "settles": day(20, 20), "renews": day(183, 183)},
        "calendars": {
            "office": {"holidays": [day(n, n) for n in range(59, 65)], "extra_days": [day(60, 60)]},
            "shifts": {"weekdays": ["sun", "tue", "thu", "sat"], "extra_days": ["2028-02-28"]},
        },
        "operators": {
            method: {"refund": {"method": method, "fee": 100 * n, "grace_days": 7}}
            for n, method in enumerate(methods)
        },
        "sections": lines,
        "employees": [member(number) for number in range(1_000)],
    }


# Returns each employee's plan.
def check(intake, may_exchange=False):
    audit = Audit(intake, may_exchange)
    with ThreadPoolExecutor() as pool:
        payroll, printed = pool.map(lambda name: run(name, intake, may_exchange), ["payroll", "plan"])

    rows, plans = list(csv.DictReader(payroll.splitlines())), printed.split("\n\n")
    assert len(rows) == len(plans) == len(intake["employees"])
    for person, row, plan in zip(intake["employees"], rows, plans):
        # What each employee is told has to add up to what payroll is told.
        heading, *lines = plan.splitlines()
        *amounts, total = [int(line.split()[-1].replace(",", "")) for line in lines if line[2] != " "]
        assert heading == row["employee"] == person["id"]
        assert sum(yen for yen in amounts if yen > 0) == int(row["new_costs"]), plan
        assert sum(-yen for yen in amounts if yen < 0) == int(row["refunds"]), plan
        assert sum(amounts) == total == int(row["adjustment"]), plan
        try:
            audit.check(person, lines[:-1])
        except Exception as error:
            raise AssertionError(f"{person}\n{plan}") from error

    return plans


def verbs_in(plans):
    return {line[2:].split("  ")[0] for plan in plans for line in plan.splitlines()[1:]}


if __name__ == "__main__":
    for intake in [document, winter_intake()]:
        assert verbs_in(check(intake)) >= {"keep", "surrender", "let expire", "buy", "pay fares"}
