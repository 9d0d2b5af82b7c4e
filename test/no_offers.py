#!/usr/bin/env python3
# Runs large.py's winter intake with no passes on sale for half of its sections, with and without
# --exchange, and checks every line that's printed.
from large import check, winter_intake

intake = winter_intake()
bare = {name: intake["sections"][name] for name in list(intake["sections"])[::2]}
for section in bare.values():
    section["offers"] = []
for operator in intake["operators"].values():
    operator["exchange"] = {"method": "ten_days", "fee": 220, "within_days": 7}

for may_exchange in [False, True]:
    lines = [line for plan in check(intake, may_exchange) for line in plan.splitlines()]

    # Each operator is named after its refund method, and each has taken such a pass back.
    assert set(intake["operators"]) == {
        section["operator"]
        for name, section in bare.items()
        if any(line.startswith("  surrender") and f" {name} " in line for line in lines)
    }
