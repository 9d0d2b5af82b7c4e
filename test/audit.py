# Checks the printed plans against the input file, as an employee who followed them would find out.
# It's written from README.md and NOTES.md, and knows nothing of how a plan is chosen.
import re
from collections import namedtuple
from datetime import date, timedelta
from functools import cache
from itertools import permutations
from math import inf

WEEKDAYS = ["mon", "tue", "wed", "thu", "fri", "sat", "sun"]
Row = namedtuple("Row", "verb label detail yen days")
Cover = namedtuple("Cover", "section first last")
day_of = date.fromisoformat


def read_rows(lines):
    rows = []
    for line in lines:
        cells = re.split(" {2,}", line.strip())
        if line.startswith("   "):
            rows[-1].days.extend(map(day_of, line.split()))
        else:
            verb, label, detail, yen = cells
            rows.append(Row(verb, label, detail, int(yen.replace(",", "")), []))
    return rows


@cache
def days_from(first, end):
    return [first + timedelta(days) for days in range((end - first).days)]


def day_after_term(starts, months):
    year, month = divmod(starts.year * 12 + starts.month - 1 + months, 12)
    try:
        return date(year, month + 1, starts.day)
    except ValueError:  # That month is too short, so it isn't December.
        return date(year, month + 2, 1)


# With no offers, no amount would have been enough.
def cheapest_passes(offers, months):
    if months <= 0:
        return 0
    prices = (offer["price"] + cheapest_passes(offers, months - offer["months"]) for offer in offers)
    return min(prices, default=inf)


def refund(held, section, terms, day):
    starts, price = day_of(held["starts"]), held["price"]
    if day < starts:
        return price - terms["fee"]

    month = next(n for n in range(1, held["months"] + 1) if day < day_after_term(starts, n))
    thirds = 3 * (month - 1) + min((day - day_after_term(starts, month - 1)).days // 10 + 1, 3)
    days_used = (day - starts).days + 1
    charges = {
        "months": price if month == held["months"] else cheapest_passes(section["offers"], month),
        "ten_days": thirds * 10 * -(-price // (30 * held["months"])),
        "round_trips": days_used * 2 * section["fare"],
    }
    charge = charges[terms["method"]]
    if days_used <= terms.get("grace_days", 0):
        charge = min(charge, charges["round_trips"])
    return price - charge - terms["fee"]


class Audit:
    def __init__(self, document, may_exchange=False):
        self.may_exchange = may_exchange
        self.document = document
        self.sections = document["sections"]
        self.settles = day_of(document["period"]["settles"])
        self.renews = day_of(document["period"]["renews"])
        self.labels = {name: f"{entry['operator']} {name}" for name, entry in self.sections.items()}
        self.names = {label: name for name, label in self.labels.items()}

    def includes(self, name, leg):
        outer, inner = self.sections[name], self.sections[leg]
        stops, run = outer["stops"], inner["stops"]
        stretches = [stops[first : first + len(run)] for first in range(len(stops))]
        return outer["operator"] == inner["operator"] and (run in stretches or run[::-1] in stretches)

    @cache
    def works(self, name, day):
        calendar = self.document["calendars"][name]
        if str(day) in calendar.get("extra_days", []):
            return True
        is_usual = WEEKDAYS[day.weekday()] in calendar.get("weekdays", WEEKDAYS[:5])
        return is_usual and str(day) not in calendar.get("holidays", [])

    def is_open(self, section, day):
        operator = self.document["operators"][self.sections[section]["operator"]]
        return "counter" not in operator or self.works(operator["counter"], day)

    # Lists each leg of both routes, with the days on which it's ridden.
    def rides(self, employee):
        moves = day_of(employee["moves"])
        spans = [("old_route", self.settles, moves), ("new_route", moves, self.renews)]
        return [
            (leg, [day for day in days_from(first, end) if self.works(employee[route]["calendar"], day)])
            for route, first, end in spans
            for leg in employee[route]["legs"]
        ]

    def unpaid(self, leg, days, covers):
        for cover in covers:
            if self.includes(cover.section, leg):
                days = [day for day in days if not cover.first <= day <= cover.last]
        return days

    def check_held(self, employee, held, row):
        name, starts = held["section"], day_of(held["starts"])
        last = day_after_term(starts, held["months"]) - timedelta(1)
        term = f"{held['months']}-month pass from {starts}"
        reaches = any(self.includes(name, leg) for leg in employee["new_route"]["legs"])
        serves = reaches and last >= day_of(employee["moves"])
        may_go = not serves or self.may_exchange and last < self.renews
        if not may_go or row.verb not in ["surrender", "exchange"]:
            assert row == Row("keep" if serves else "let expire", self.labels[name], term, 0, [])
            return Cover(name, starts, last)

        day, section = day_of(row.detail[-10:]), self.sections[name]
        assert self.settles <= day <= last and self.is_open(name, day)
        assert row.verb == "surrender" or self.may_exchange
        operator = self.document["operators"][section["operator"]]
        yen = refund(held, section, operator["refund" if row.verb == "surrender" else "exchange"], day)
        assert yen > 0 and row == Row(row.verb, self.labels[name], f"{term}, on {day}", -yen, [])
        return Cover(name, starts, day)

    def is_same_stretch(self, name, other):
        return self.includes(name, other) and self.includes(other, name)

    def qualifies(self, employee, new, old):
        operator = self.sections[old.section]["operator"]
        within_days = self.document["operators"][operator]["exchange"]["within_days"]
        return (
            self.sections[new.section]["operator"] == operator
            and any(self.is_same_stretch(new.section, leg) for leg in employee["new_route"]["legs"])
            and not self.is_same_stretch(new.section, old.section)
            and 1 <= (new.first - old.last).days <= within_days
        )

    # Each exchanged pass has a new one of its own. Two held passes may be for one section.
    def check_exchanges(self, employee, exchanged, bought):
        assert len(exchanged) == len(bought)
        assert any(
            all(
                name == old.section and self.qualifies(employee, new, old)
                for old, (new, name) in zip(order, bought)
            )
            for order in permutations(exchanged)
        )

    def read_purchase(self, row):
        name = self.names[row.label]
        pattern = r"(\d+)-month pass from ([\d-]+)(?:, in exchange for (.+)|, buy by ([\d-]+))?"
        months, starts, exchanged, buy_by = re.fullmatch(pattern, row.detail).groups()
        months, starts = int(months), day_of(starts)
        last = day_after_term(starts, months) - timedelta(1)
        assert {"months": months, "price": row.yen} in self.sections[name]["offers"]
        assert starts >= self.settles and not row.days
        if exchanged or self.is_open(name, starts):
            assert not buy_by
        else:
            open_days = [day for day in days_from(self.settles, starts) if self.is_open(name, day)]
            assert buy_by == str(open_days[-1])
        return Cover(name, starts, last), exchanged

    # With all the other passes in hand, this one is still needed on its first day. Unless it's for
    # an exchange, it costs less than the fares that it saves on its own stretch. The legs inside it
    # count too if it starts early, or with the option, as it may have been chosen for an exchange.
    def check_worth(self, employee, cover, price, rides, others, is_for_exchange):
        name, starts, last = cover
        is_early = starts < day_of(employee["moves"]) and name not in employee["old_route"]["legs"]
        assert not is_early or name in employee["new_route"]["legs"] and not is_for_exchange
        saved = [
            (leg, day)
            for leg, days in rides
            if (self.includes if is_early or self.may_exchange else self.is_same_stretch)(name, leg)
            for day in self.unpaid(leg, days, others)
            if starts <= day <= last
        ]
        assert any(day == starts and (is_early or leg == name) for leg, day in saved)
        assert is_for_exchange or price < sum(2 * self.sections[leg]["fare"] for leg, _ in saved)

    # Any open day that would refund more leaves a ride which only this pass covers.
    def check_not_idle(self, held, cover, yen, rides, others):
        section = self.sections[cover.section]
        terms = self.document["operators"][section["operator"]]["refund"]
        needed = [
            day
            for leg, days in rides
            if self.includes(cover.section, leg)
            for day in self.unpaid(leg, days, others)
            if cover.first <= day <= cover.last
        ]
        for day in days_from(max([self.settles, *needed]), cover.last):
            assert not self.is_open(cover.section, day) or refund(held, section, terms, day) <= yen

    def fare_row(self, leg, days):
        trips = f"{len(days)} round trip{'' if len(days) == 1 else 's'}, on"
        return Row("pay fares", self.labels[leg], trips, len(days) * 2 * self.sections[leg]["fare"], days)

    # `lines` is an employee's plan, without its heading and its total.
    def check(self, employee, lines):
        rows, rides = read_rows(lines), self.rides(employee)
        verbs, refunds = [row.verb for row in rows], [-row.yen for row in rows]
        covers = [self.check_held(employee, held, rows.pop(0)) for held in employee["passes"]]
        exchanged = [cover for cover, verb in zip(covers, verbs) if verb == "exchange"]
        prices, for_exchanges = {}, {}
        while rows and rows[0].verb == "buy":
            prices[len(covers)] = rows[0].yen
            cover, old_section = self.read_purchase(rows.pop(0))
            if old_section:
                for_exchanges[len(covers)] = (cover, old_section)
            covers.append(cover)

        self.check_exchanges(employee, exchanged, list(for_exchanges.values()))
        for at, price in prices.items():
            others = covers[:at] + covers[at + 1 :]
            self.check_worth(employee, covers[at], price, rides, others, at in for_exchanges)

        for at, held in enumerate(employee["passes"]):
            if verbs[at] != "keep":
                self.check_not_idle(held, covers[at], refunds[at], rides, covers[:at] + covers[at + 1 :])

        fares = [(leg, self.unpaid(leg, days, covers)) for leg, days in rides]
        assert rows == [self.fare_row(leg, days) for leg, days in fares if days]
