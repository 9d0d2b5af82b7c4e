# Commuter passes after transfers

A company advances its employees some months of train and bus passes, and then some of them move
house or workplace. This program works out what each of them should do with their passes. It keeps
the ones that still serve, picks the day to surrender each of the others, and chooses new passes and
single fares up to the common renewal date. Payroll gets one adjustment for each employee, which is
the new costs minus the refunds, in whole yen.

It's a library, with a small command that drives it.

## Running it

Build the command, and ask it for payroll's figures for the two employees in the sample:

    stet build
    tmp/main payroll sample/spring.json

It prints CSV. A positive adjustment is paid to the employee, and a negative one is deducted.

    employee,new_costs,refunds,adjustment
    G001,38540,22560,15980
    G002,1320,27780,-26460

To see what each employee has to do, ask for the plans:

    tmp/main plan sample/spring.json

[The output](sample/spring-plan.txt) ends with G002, who walks to work from 3 June. Holding their
pass into June would lose a month's refund, so they hand it in on 31 May and pay two days' fares.

    G002
      surrender   Bay Rail Aoba-Minato  6-month pass from 2027-04-01, on 2027-05-31  -27,780
      pay fares   Bay Rail Aoba-Minato  2 round trips, on                              1,320
                                        2027-06-01 2027-06-02
      adjustment                                                                     -26,460

The file may be `-`, for standard input. The exit code is 1 for a mistake in the file, 2 for a wrong
command line or a file that can't be read, and 3 if the output couldn't be written.

**A second run can pay the same fares again.** A run has one move for each employee, and remembers
no earlier run. If someone moves twice, list only the passes that they still hold, and take off by
hand any fares that the first run paid for the same days.

## The input

The input is one JSON file with five parts. Start from [sample/spring.json](sample/spring.json).

| Part | What it holds |
|-|-|
| `period` | It gives the day that the advance `starts`, the first day on which passes can be surrendered or bought (`settles`, the settlement), and the first day of the next advance (`renews`). |
| `calendars` | Each has `weekdays` (`"mon"` to `"fri"` unless listed), `holidays`, and `extra_days` that are worked regardless. |
| `operators` | Each has `refund` terms, which are a `method`, a `fee`, and any `grace_days`. It may also have a [`counter`](#when-a-counter-is-shut) and [`exchange` terms](#exchanging-a-pass). |
| `sections` | Each is a stretch of one `operator`'s line, with all of its `stops` in order, the one-way `fare`, and the passes on sale (`offers`). |
| `employees` | Each has an `id`, the first day of the new route (`moves`), both routes, and the `passes` held, with the price paid for each. A route has a `calendar`, and `legs` that are sections. |

Each leg is ridden out and back on every working day. A pass covers a leg of the same operator whose
stops are an unbroken run of its own, in either direction. Covering part of a leg counts for
nothing, so to extend a pass, split the leg in two.

**An express that a local's pass isn't good for needs its own operator.** Legs over the same stops
of one operator share their passes, whatever their names and fares are.

Every listed pass is taken to be the company's to cash in, even one from before the advance, so
**don't list an employee's own.**

## An ordinary plan

A held pass that covers a leg of the new route is kept, even if a shorter one would be cheaper, or
another held pass covers that leg too. Each of the others is surrendered after the rides of the day
that gives the lowest adjustment. That may be before the move, for any saving, however small. If no
surrender saves anything, the pass is left to expire. New passes and single fares then pay for the
rides that are left.

A refund is the price paid, less the fee and a charge for use, and is never below zero. The day of
the surrender counts as used. The operator's `method` sets the charge:

| `method` | The charge for use |
|-|-|
| `months` | It's the cheapest passes that would have lasted for each month begun. It's the whole price in the last month, or if the section has no offers. |
| `ten_days` | It's ten days at the daily rate for each third of a month begun. The rate is the price over 30 days a month, rounded up. |
| `round_trips` | It's a round trip at the single fare for each calendar day. |

In its first `grace_days`, a pass is charged by round trips if that comes to less.

**A plan isn't always the cheapest.** Held passes are decided one at a time, so two passes may both
be held where it only pays to cash in both, even with `--exchange`. [NOTES.md](NOTES.md) has the
finer rules, such as how ties are settled.

### When a ride gets longer

A pass for a new leg may start before the move, if that saves money. It starts on a day with a ride
that it covers and no other pass does. So someone who goes one stop further from 15 June can
surrender their pass on 31 May, and use the longer one from 1 June. No pass starts early in this way
if a third leg lies inside or around the old leg or the new one.

### When a counter is shut

An operator may have a `counter`, which names one of the file's calendars. Its counter is open on
that calendar's working days. Without one, it's open every day.

    "calendars": {"bus counter": {"weekdays": ["tue", "wed", "thu", "fri", "sat"]}},
    "operators": {"City Bus": {"refund": {"method": "round_trips", "fee": 520}, "counter": "bus counter"}}

- A pass is handed in only on an open day. That may be before its last ride, with fares for the
  rest, or after it, whichever gives the lower adjustment. It may even be on or after the renewal
  date, so payroll can deduct a refund that isn't collected until then.
- A new pass may start on a shut day, since it can be bought ahead. Its line then gives the last open
  day before that, as in `1-month pass from 2027-06-07, buy by 2027-06-05`.
- Nothing can be bought before the settlement, so no new pass starts before the counter's first open
  day from then on. Fares can be paid on any day, and pay for the rides until then.

## Exchanging a pass

Both commands take one option, `--exchange`. With it, a plan may also exchange passes, and give up
ones that still serve, where that's cheaper. An operator's `exchange` terms have the same fields as
its `refund` terms, and `within_days` too.

In [sample/exchange.json](sample/exchange.json), someone's ride gets shorter in July. Their pass
still covers it, so without the option they keep it and pay nothing. With it, they save 3,750 yen:

    tmp/main plan --exchange sample/exchange.json

    G003
      exchange    Bay Rail Aoba-Minato  6-month pass from 2027-04-01, on 2027-06-30                -23,750
      buy         Bay Rail Aoba-Kawabe  3-month pass from 2027-07-01, in exchange for Aoba-Minato   20,000
      adjustment                                                                                    -3,750

- A pass that still serves may be surrendered or exchanged for any saving, however small, unless
  it's good on the renewal date.
- Any pass that may go can be exchanged, if its operator has `exchange` terms and they give a refund.
  That's worked out as for a surrender, and payroll gets it under `refunds`.
- Each exchange needs a new pass of its own. It's the same operator's, for a leg of the new route,
  and not over the old pass's stops. It starts 1 to `within_days` days later, and may cost more than
  the fares that it replaces.
- That pass is bought at the same visit, so its line has no `buy by` day. It doesn't start early as
  a longer ride's pass may.
- If the option saves an employee nothing, their plan is the ordinary one.

## What's refused, and what's believed

One mistake refuses the whole run, and payroll gets no rows. Only the first that's found is
reported. The command refuses a file in these cases:

- **The file** isn't JSON of the shape above. A field is missing, unknown, given twice or of the
  wrong kind, a date doesn't exist, or a calendar, operator or section is undefined or defined twice.
  A `counter` is checked even if nobody uses it, and exchange terms even without the option.
- **A number** is out of range. An amount has to be a whole number from 0 to a billion yen, a term 1
  to 120 months, `grace_days` at least 0, and `within_days` 1 to 31.
- **The period** is 13 months or longer, or doesn't settle from its first day to the day before the
  renewal.
- **A section,** used or not, has fewer than two stops, or has an offer that costs less than 6 or
  more than 150 one-way fares for each month of its term.
- **A stop or an id** is empty, has a space at either end, or has a control or format character
  anywhere (Unicode's categories Cc and Cf), such as a zero-width space.
- **An id** starts with `=`, `+`, `-` or `@`, which a spreadsheet would run as a formula.
- **An id is listed twice.** Full-width forms (U+FF01 to U+FF5E) are read as ordinary ones for this,
  so `G001` matches `Ｇ００１`. Case matters, and an accepted id is printed as written.
- **A move** is before the period, or after the renewal date.
- **A held pass** starts on or after the renewal date, or its last day is before the period starts.
- **A held pass's price** is more than double, or less than half, the lowest that its section lists
  for that term. If the section lists no such term, the price is believed.
- **Two held passes** of one employee start on the same day, over the same stops of one operator. It
  doesn't matter what their sections are called, which way they run, or what their terms and prices
  are. Passes that only overlap are accepted.

**A slip that this list doesn't name is believed,** and reaches the employee's pay. For example:

- A pass may be left out, or listed again with another start or under another employee. It may have
  a smaller mistake in its price, a wrong term or section, or a wrong date that still touches the
  period.
- Any fare is believed in a section without offers.
- A stop that's misspelled or left out can have a pass surrendered that still serves.
- A holiday that's left out can send someone to a shut counter.
- Someone who's listed again as `g001` or `GOO1` is paid twice.

## The library

The library is src/passes/, and reads no files and no clock. `resettle.resettle` plans for one
employee, and `payroll.resettle_all` for a list. Both take `may_exchange: true` for the option, and
an `Operator` has optional `exchange` terms. It may have a `counter: Frozen.of(calendar)` too, and
`plan.buy_by(pass)` then gives the day for a new pass that has to be bought ahead.

**The library checks less than the command does.** It refuses the mistakes above in moves and held
passes, and the very same id twice. Its callers have to check the spelling of ids and stops
themselves, and can check a section's offers with `slips.refuse_unlikely_offers(section)`. A caller
that builds a number out of range, a section with one stop or a bad period gets a panic. Overflow is
checked at run time too.

Saved in src/, this program prints -26460:

```stet
import time { Date }
import ./passes/commute { Period, Route, Transfer }
import ./passes/pass { Pass }
import ./passes/resettle { resettle }
import ./passes/tariff { Offer, Operator, RefundTerms, Section }

fn main() {
  april = Date { year: 2027, month: 4, day: 1 }
  period = Period { starts: april, settles: Date { ..april, month: 5 }, renews: Date { ..april, month: 10 } }
  section = Section {
    name: "Aoba-Minato",
    operator: Operator { name: "Bay Rail", refund: RefundTerms { method: :months, fee: 220 } },
    stops: ["Aoba", "Minato"],
    fare: 330,
    offers: [Offer { months: 1, price: 10_000 }],
  }

  transfer = Transfer {
    employee: "G002",
    moves: Date { year: 2027, month: 6, day: 3 },
    old_route: Route { legs: [section] },
    new_route: Route { legs: [] },
    passes: [Pass { section, starts: april, months: 6, price: 48_000 }],
  }

  Console.print("{resettle(period, transfer).adjustment()}")
}
```

## What's proved

These are proved of every plan that the library returns, with or without `--exchange`:

- **Cover.** Each leg has a pass or a single fare on every working day, from the settlement (or the
  move, if that's earlier) to the renewal. No fare is paid on any other day, on a day when a pass
  covers that leg, or twice for one leg on one day.
- **Working days** are a calendar's extra days, and those of its weekdays that aren't holidays.
- **Passes.** A pass covers a leg just when it has the same operator, and the leg's stops are an
  unbroken run of its own, in either direction. It counts only during its term, and until it's handed
  in. Any rides after that have another pass or single fares.
- **Refunds.** No pass is handed in before the settlement, or after it expires, though that day may
  be after the renewal. Its refund is more than zero, and is exactly what the operator's surrender or
  exchange terms give for that day, by the methods above.
- **Held passes.** Nobody is docked two refunds for passes that start on one day over the same
  stops of one operator. No refund is more than twice any price that its section lists for that
  term. Every held pass is good on some day of the period.
- **No useless pass.** Unless a held pass is kept, no earlier open day from the settlement would
  bring a larger refund for surrendering it, and leave every ride covered with nothing else changed.
- **Order.** The plan has the held passes in the order listed. Any other order gives the same new
  costs, refunds and adjustment, and is refused only if this one is.
- **Purchases.** Each new pass has a listed term and price, and starts on or after the settlement
  and before the renewal. Its first day has a ride that it covers and no other pass does, whether
  held or new. That ride is over its own section, unless it's a new leg's pass that starts before the
  move and isn't for an exchange.
- **Counters.** Each surrender and exchange is on a day when its operator's counter is open. Each new
  pass is bought at an exchange, or on its first day if the counter is open then, or else by the last
  open day before that, which is never before the settlement.
- **The adjustment** is the new passes plus the fares minus the refunds, in whole yen. The
  `Adjustment` for payroll has the right costs and refunds too.
- **One plan each.** Each id gets exactly one. The library refuses a list just when it has the very
  same id twice, or one of the mistakes listed above in a move or in held passes. To the
  library, `"G002"` and `"G002 "` are two people.

Without the option, this is proved too:

- **Keeping.** A held pass is kept just when it covers a leg of the new route on some day from the
  move, even a day off or one after the renewal. Nothing is exchanged.

With the option, these are:

- **Keeping.** A pass is kept only if it would be without the option. Such a pass is always kept if
  it's good on the renewal date. Otherwise it's kept, or handed in for a refund.
- **Exchanges.** The plan buys a new pass for each exchange, and none counts for two. It's the same
  operator's, over the stops of a leg of the new route and not those of the old pass, and starts 1 to
  `within_days` days after the exchange.
- **Never dearer.** The adjustment is lower than without the option, or else the plan is the very
  same. The library works out both plans and compares them, on every call.

Apart from plans, `refuse_unlikely_offers` fails just when a section has an offer of less than 6 or
more than 150 fares for each month.

The proofs start from the `Period` and `Transfer`s that the library is given, and end at the plans
that it returns. They don't show that a plan is cheap, or that a pass is cashed in where fares or a
new pass would have to replace it. They say nothing of a call that panics, or of what an earlier run
paid.

They also take the input as true: the held passes, dates, calendars, stops and refund terms.

## What's only tested

- **A plan without the option is the cheapest,** given the passes that are kept, where no leg lies
  inside a longer one and at most one pass is held for each line. Its adjustment matches a model that
  tries every date, on generated periods, calendars and tariffs. The pass may be for a longer or
  shorter section than the leg. Legs over the same stops may run either way, if they have the same
  prices.
- **A ride that gets longer has the lowest adjustment,** with or without the option, where an
  operator has one leg on each route, the old inside the new, and at most one held pass. It matches a
  model that tries every day, action and new pass. However legs overlap, a pass starts early only if
  that saves money.
- **Otherwise a cheaper plan may exist.** With other legs inside each other, the tests are that the
  plan costs no more than they would apart, and the same in either order. With several passes, the
  test is that it costs no more than surrendering nothing. With two for each operator, it also costs
  no more than deciding them one at a time, in any order.
- **The option finds the savings.** Where an operator has one held pass, the adjustment matches the
  first model, and is no higher than a search of every action, day and new pass, in which legs may
  overlap. With several, a cheaper plan may exist. The tests are that no pass is given up that's as
  cheap to hold, and that if no legs overlap, no change to one pass is cheaper.
- **The best open day is chosen.** With counters, the adjustment is held to those models and that
  search, where they apply. A counter that's always open prints the same plans as none.
- **Ties are broken as NOTES.md says.** Examples test the main ones, with and without the option.
- **The command reads, refuses and prints correctly.** That covers the JSON, the checks of ids, stops
  and offers, and both outputs. The scripts in test/ run 5,000 employees, and 1,000 more over a
  winter, with and without the option and counters. They check every printed section, date and amount
  against the input file, and that each new pass either qualifies for its exchange or costs less than
  the fares that it replaces.

Speed was measured by hand. The 5,000 take two to five seconds for each command. With the option and
ten-day exchange terms for every operator, they take 8 to 20 seconds if `within_days` is 7, and 12 to
31 if it's 31. If everyone has three rides that get longer, those three runs take up to 6, 16 and 24
seconds. Counters with 20 holidays a year add little, and ones that list every open day add about
half. With the option, 5,000 people who each hold many passes on one line can take minutes.

## Working on it

Start at src/passes/steps.stet, which has the steps of a plan in order. Most of the claims above are
in resettle.stet, beside it. The library's refusals are in slips.stet, and the command's own are in
src/checks.stet. The `_rules.stet` files, model.tests and test/audit.py judge the code, so never merge
them with it. These two commands run the proofs and the tests:

    stet prove --thorough
    stet test --thorough --scripts
