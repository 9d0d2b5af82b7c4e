#!/usr/bin/env python3
# Runs large.py's two intakes with counters that are often shut, with and without --exchange, and
# checks every line that's printed.
from datetime import timedelta

from audit import WEEKDAYS, day_of, days_from
from large import check, document, run, verbs_in, winter_intake

for intake in [document, winter_intake()]:
    for operator in intake["operators"].values():
        operator["exchange"] = {"method": "ten_days", "fee": 220, "within_days": 7}

    # A counter that's always open is the same as none.
    some = {**intake, "employees": intake["employees"][:300]}
    usual = [run("plan", some, may_exchange) for may_exchange in [False, True]]
    intake["calendars"]["always"] = {"weekdays": WEEKDAYS}
    for operator in intake["operators"].values():
        operator["counter"] = "always"
    assert [run("plan", some, may_exchange) for may_exchange in [False, True]] == usual

    settles, renews = (day_of(intake["period"][name]) for name in ["settles", "renews"])
    days = [str(day) for day in days_from(settles, renews + timedelta(30))]
    counters = {
        "late to open": {"holidays": days[:12] + days[::9]},
        "two days a week": {"weekdays": ["wed", "sat"], "holidays": days[-40:-25]},
        "now and then": {"weekdays": [], "extra_days": days[5::17]},
    }
    intake["calendars"].update(counters)
    for operator, name in zip(intake["operators"].values(), counters):
        operator["counter"] = name

    for may_exchange in [False, True]:
        plans = check(intake, may_exchange)
        assert verbs_in(plans) >= {"keep", "surrender", "let expire", "buy", "pay fares"}
        assert ("exchange" in verbs_in(plans)) == may_exchange
        assert any("buy by" in plan for plan in plans)
