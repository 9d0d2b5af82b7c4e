#!/usr/bin/env python3
# Runs large.py's two intakes with --exchange, and checks every line that's printed.
from large import check, document, run, verbs_in, winter_intake


def adjustment(plan):
    return int(plan.split()[-1].replace(",", ""))


for intake, windows in [(document, [7, 7, 7]), (winter_intake(), [1, 10, 31])]:
    for operator, within_days in zip(intake["operators"].values(), windows):
        operator["exchange"] = {"method": "ten_days", "fee": 220, "within_days": within_days}

    plans = check(intake, may_exchange=True)
    assert verbs_in(plans) >= {"keep", "surrender", "exchange", "let expire", "buy", "pay fares"}
    for plan, usual in zip(plans, run("plan", intake).split("\n\n"), strict=True):
        assert adjustment(plan) < adjustment(usual) or plan == usual, f"{plan}\n{usual}"
