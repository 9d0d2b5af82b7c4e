# Commuter passes after transfers

A library, with a small command, that resettles prepaid commuter passes when employees move house
or workplace. It keeps the passes that cover a leg of the new route, picks the day to surrender each
of the others, and chooses passes and single fares up to the common renewal date. Payroll gets one
adjustment per employee. With `--exchange`, it also exchanges passes, and gives up ones that still
serve, where that's cheaper.

## The command

    stet build
    tmp/main plan sample/spring.json
    tmp/main payroll sample/spring.json

`plan` prints [what each employee is to do](sample/spring-plan.txt). `payroll` prints CSV, in which
a positive adjustment is paid to the employee, and a negative one is deducted:

    employee,new_costs,refunds,adjustment
    G001,38540,22560,15980
    G002,1320,27780,-26460

The file may be `-`, for standard input. The exit code is 1 for a mistake in the file, 2 for a wrong
command line or a file that can't be read, and 3 if the output couldn't be written.

**A second run can pay the same fares again.** A run has one move for each employee, and remembers
no earlier run. If someone moves twice, list only the passes that they still hold, and take off by
hand any fares that the first run paid for the same days.

## When a ride gets longer

A pass for a new leg may start before the move, on a day with a ride that it covers and no other pass
does, if that saves money. So someone who goes one stop further from 15 June can surrender their pass
on 31 May, and use the longer one from 1 June. An exchange's own new pass doesn't start early in this
way, and nor does any pass if a third leg lies inside or around the old leg or the new one.

## Exchanging a pass

Both commands take `--exchange`. In [sample/exchange.json](sample/exchange.json), someone's ride gets
shorter in July. Their pass still covers it, so without the option they keep it and pay nothing.

    tmp/main plan --exchange sample/exchange.json

    G003
      exchange    Bay Rail Aoba-Minato  6-month pass from 2027-04-01, on 2027-06-30                -23,750
      buy         Bay Rail Aoba-Kawabe  3-month pass from 2027-07-01, in exchange for Aoba-Minato   20,000
      adjustment                                                                                    -3,750

- A pass that still serves may be surrendered or exchanged if that lowers the adjustment, unless it's
  good on the renewal date.
- Any pass that may go can be exchanged, if its operator has `exchange` terms and they give a refund.
  Payroll gets that under `refunds`.
- Each exchange needs a new pass of its own, which is bought at the same visit. It's the same
  operator's, for a leg of the new route, and not over the old pass's stops. It starts 1 to
  `within_days` days later, and may cost more than the fares that it replaces.
- If the option saves an employee nothing, their plan is the usual one. [NOTES.md](NOTES.md) says how
  ties are settled.

## When a counter is shut

An operator may have a `counter`, which names one of the file's calendars. Its counter is open on
that calendar's working days. Without one, it's open every day.

    "calendars": {"bus counter": {"weekdays": ["tue", "wed", "thu", "fri", "sat"]}},
    "operators": {"City Bus": {"refund": {"method": "round_trips", "fee": 520}, "counter": "bus counter"}}

- A pass is surrendered or exchanged only on an open day. That may be before its last ride, with
  fares for the rest, or after it, whichever gives the lower adjustment.
- A new pass may start on a shut day, since it can be bought ahead. Its line then gives the last open
  day before that, as in `1-month pass from 2027-06-07, buy by 2027-06-05`. An exchange's new pass is
  bought at the same visit, so its line has no such day.
- Nothing can be bought before the settlement, so no new pass starts before the counter's first open
  day from then on.
- Fares can be paid on any day.

## The input

Start from [sample/spring.json](sample/spring.json).

| Part | What it holds |
|-|-|
| `period` | The day that the advance `starts`, the first day on which passes can be surrendered or bought (`settles`), and the first day of the next advance (`renews`). |
| `calendars` | Each workplace's or counter's `weekdays` (`"mon"` to `"fri"` unless listed), `holidays`, and `extra_days` that are worked regardless. |
| `operators` | Each one's `refund` terms: a `method`, a `fee`, and any `grace_days`. It may have `exchange` terms too, with those fields and `within_days`, and a `counter`, which is a calendar's name. |
| `sections` | A stretch of one `operator`'s line: all of its `stops` in order, the one-way `fare`, and the passes on sale (`offers`). |
| `employees` | An `id`, the first day of the new route (`moves`), both routes, and the `passes` held, with the price paid for each. A route's `legs` are sections. |

A refund is the price paid, less the fee and a charge for use, and is never below zero. The day of
the surrender or exchange counts as used.

| `method` | The charge for use |
|-|-|
| `months` | The cheapest passes that would have lasted for each month begun. The last month refunds nothing. |
| `ten_days` | Ten days at the daily rate for each third of a month begun. The rate is the price over 30 days a month, rounded up. |
| `round_trips` | A round trip at the single fare for each calendar day. |

In its first `grace_days`, a pass is charged by round trips if that comes to less.

## What's refused

One mistake refuses the whole run, and payroll gets no rows. The mistakes are the slips in the next
two sections, and these:

- The file isn't JSON of the shape above. A field is missing, unknown, given twice or of the wrong
  kind, a date doesn't exist, or a calendar, operator or section is undefined or defined twice.
- An amount isn't a whole number from 0 to a billion yen, a term isn't 1 to 120 months,
  `grace_days` is negative, `within_days` isn't 1 to 31, or a section has fewer than two stops.
  Exchange terms are checked even without the option, and a `counter` even if nobody uses it.
- The period is 13 months or longer, or doesn't settle from its first day to the day before the
  renewal.
- A move is before the period or after the renewal date, or a held pass starts on or after that date.
- An id is listed twice.

## Slips in prices, stops and ids

The command refuses these, and says which section or id is wrong. The library doesn't, so its
callers have to.

- Any section, used or not, has an offer that costs less than 6 or more than 150 one-way fares for
  each month of its term. A caller of the library can ask for the same check, with
  `slips.refuse_unlikely_offers(section)`.
- An id, or a stop in any section, is empty, has a space at either end, or has a control or format
  character anywhere (Unicode's categories Cc and Cf), such as a zero-width space.
- An id starts with `=`, `+`, `-` or `@`, which a spreadsheet would run as a formula.
- Two ids match once full-width forms (U+FF01 to U+FF5E) are read as ordinary ones, as `G001` and
  `Ｇ００１` do. Case matters, and an accepted id is printed as written.

**Other mistakes in prices, stops and ids are believed.** That includes any fare in a section without
offers, a stop that's misspelled or left out, and someone who's listed again as `g001` or `GOO1`,
and so is paid twice.

## Slips in the list of held passes

The command and the library both refuse these, and name the employee and the section:

- One employee has two passes that start on the same day, over the same stops of one operator. It
  doesn't matter what their sections are called, which way they run, or what their terms and prices
  are. Passes that only overlap are accepted.
- A pass's price is more than double, or less than half, the lowest that its section lists for that
  term. If the section lists no such term, the price is believed.
- A pass's last day is before the period starts.

**A slip that these lists don't name is believed,** and reaches the employee's pay. That includes a pass
that's listed again with another start or under another employee, a smaller mistake in a price, a
wrong term or section, a wrong date that still touches the period, and a pass that's left out. Every
listed pass is taken to be the company's, so don't list an employee's own.

## The library

The library is src/passes/, and reads no files and no clock. `resettle.resettle` plans for one
employee, and `payroll.resettle_all` for a list. Both take `may_exchange: true` for the option, and
an `Operator` has optional `exchange` terms. It may have a `counter: Frozen.of(calendar)` too, and
`plan.buy_by(pass)` then gives the day for a new pass that has to be bought ahead. Saved in src/,
this program prints -26460:

```stet
import time { Date }
import ./passes/commute { Period, Route, Transfer }
import ./passes/pass { Pass }
import ./passes/resettle { resettle }
import ./passes/tariff { Offer, Operator, RefundTerms, Section }

fn main() {
  april = Date { year: 2027, month: 4, day: 1 }
  period = Period { starts: april, settles: Date { ..april, month: 5 }, renews: Date { ..april, month: 10 } }
  section = Section {
    name: "Aoba-Minato",
    operator: Operator { name: "Bay Rail", refund: RefundTerms { method: :months, fee: 220 } },
    stops: ["Aoba", "Minato"],
    fare: 330,
    offers: [Offer { months: 1, price: 10_000 }],
  }

  transfer = Transfer {
    employee: "G002",
    moves: Date { year: 2027, month: 6, day: 3 },
    old_route: Route { legs: [section] },
    new_route: Route { legs: [] },
    passes: [Pass { section, starts: april, months: 6, price: 48_000 }],
  }

  Console.print("{resettle(period, transfer).adjustment()}")
}
```

## What's proved

For every plan that the library returns, with or without the option:

- **Cover.** Each leg has a pass or a single fare on every working day, from the settlement (or the
  move, if that's earlier) to the renewal. No fare is paid on any other day, on a day when a pass
  covers that leg, or twice for one leg on one day.
- **Working days** are a calendar's extra days, and those of its weekdays that aren't holidays.
- **Passes.** A pass covers a leg just when it has the same operator, and the leg's stops are an
  unbroken run of its own, in either direction. It counts only during its term, and until it's handed
  in. Any rides after that have another pass or single fares.
- **Refunds.** No pass is handed in before the settlement, or after it expires, though that day may
  be after the renewal. Its refund is more than zero, and is exactly what the operator's surrender or
  exchange terms give for that day, by the methods above.
- **Held passes.** Nobody is docked two refunds for passes that start on one day over the same
  stops of one operator. No refund is more than twice any price that its section lists for that
  term. Every held pass is good on some day of the period.
- **No useless pass.** Unless a held pass is kept, no earlier open day from the settlement would
  bring a larger refund for surrendering it, and leave every ride covered with nothing else changed.
- **Order.** The plan has the held passes in the order listed. Any other order gives the same new
  costs, refunds and adjustment, and is refused only if this one is.
- **Purchases.** Each new pass has a listed term and price, and starts on or after the settlement
  and before the renewal. Its first day has a ride that it covers and no other pass does, whether
  held or new. That ride is over its own section, unless it's a new leg's pass that starts before the
  move and isn't for an exchange.
- **Counters.** Each surrender and exchange is on a day when its operator's counter is open. Each new
  pass is bought at an exchange, or on its first day if the counter is open then, or else by the last
  open day before that, which is never before the settlement.
- **The adjustment** is the new passes plus the fares minus the refunds, in whole yen. The
  `Adjustment` for payroll has the right costs and refunds too.
- **One plan each.** Each id gets exactly one. The library refuses a list just when it has the very
  same id twice, a move outside the period, a held pass that starts after the period, or one of the
  three slips in held passes. To the library, `"G002"` and `"G002 "` are two people.

Without the option:

- **Keeping.** A held pass is kept just when it covers a leg of the new route on some day from the
  move, even a day off or one after the renewal. Nothing is exchanged.

With it:

- **Keeping.** A pass is kept only if it would be without the option. Such a pass is always kept if
  it's good on the renewal date. Otherwise it's kept, or handed in for a refund.
- **Exchanges.** The plan buys a new pass for each exchange, and none counts for two. It's the same
  operator's, over the stops of a leg of the new route and not those of the old pass, and starts 1 to
  `within_days` days after the exchange.
- **Never dearer.** The adjustment is lower than without the option, or else the plan is the very
  same. The library works out both plans and compares them, on every call.

Apart from plans, `refuse_unlikely_offers` fails just when a section has an offer of less than 6 or
more than 150 fares for each month.

The proofs start from the `Period` and `Transfer`s that the library is given, and end at the plans
that it returns. They don't show that a plan is cheap, or that a pass is cashed in where fares or a
new pass would have to replace it. They say nothing of a call that panics, or of what an earlier run
paid.

They also take the input as true: the held passes, dates, calendars, stops and refund terms. So a
holiday that's left out can send someone to a shut counter, and a stop that's misspelled can have a
pass surrendered that still serves.

## What's only tested

- That a plan without the option is the cheapest, given the passes that are kept, and how ties are
  broken. The adjustment matches a model that tries every date, on generated periods, calendars and
  tariffs, where no leg lies inside a longer one and at most one pass is held for each line. That pass
  may be for a longer or shorter section than the leg. Legs over the same stops may run either way, if
  they have the same prices.
- That a ride which gets longer has the lowest adjustment, with or without the option. It matches a
  model that tries every day, action and new pass, where an operator has one leg on each route, the
  old inside the new, and at most one held pass. However legs overlap, a pass starts early only if
  that saves money.
- Otherwise a cheaper plan may exist. With other legs inside each other, the tests are that the plan
  costs no more than they would apart, and the same in either order. With several passes, the test is
  that it costs no more than surrendering nothing. With two for each operator, it also costs no more
  than deciding them one at a time, in any order.
- That the option finds a saving at all, and how its ties are broken. Where an operator has one held
  pass, the adjustment matches the first model, and is no higher than a search of every action, day
  and new pass, in which legs may overlap. With several, a cheaper plan may exist. The tests are that
  no pass is given up that's as cheap to hold, and that if no legs overlap, no change to one pass is
  cheaper.
- That the best open day is chosen. With counters, the adjustment is held to those models and that
  search, where they apply. A counter that's always open prints the same plans as none.
- Reading the JSON, refusing ids, stops and offers, and writing both outputs. Three scripts run 5,000
  employees, and 1,000 more over a winter, with and without the option and counters. They check every
  printed section, date and amount against the input file, and that each new pass either qualifies for
  its exchange or costs less than the fares that it replaces.
- Speed, which was measured by hand. The 5,000 take two to five seconds for each command. With the
  option and ten-day exchange terms for every operator, they take 9 to 20 seconds if `within_days` is
  7, and 15 to 31 if it's 31. If everyone has three rides that get longer, it's 6, 16 and 24 seconds.
  Counters with 20 holidays a year add little, and ones that list every open day add about half.

## What's checked at run time

Ranges, and the order and length of the period, are checked as the input is read. A caller of the
library that builds a value which breaks them gets a panic. Overflow is checked too.
