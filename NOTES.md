# Notes

## Open questions
None.

## Rules that must always hold
1. I can always get to work and back: every leg of my commute has a pass or a single fare on every
   working day.
2. A pass that I still need is never surrendered or exchanged without a replacement.
3. My adjustment is my new costs minus my refunds, in whole yen.
4. Payroll gets exactly one adjustment for me.
5. I'm never docked for a refund that I can't get: each is what the operator's terms give on its
   day, none is more than the pass cost, and none is dated in the past, before the advance, or after
   the pass has run out.
6. A run never has the company pay a single fare for a ride that a pass covers, or twice for one ride.
7. Every pass that I'm told to buy is on sale at that price, doesn't start or have to be bought in
   the past, and is for a ride that I'll make and that no other pass of mine covers.
8. I'm never docked twice for one pass.
9. The order in which my passes are listed never changes my pay.
10. A run is refused just for the reasons that README.md and this file give, and then payroll gets
    no rows.
11. I'm docked an exchange's refund only if my plan buys a new pass that qualifies for it, and no new
    pass counts for two.
12. My adjustment is never higher with `--exchange` than without it.
13. I'm never sent to a counter on a day when it's shut.
14. An operator without a `counter` gives the same answers as one whose counter is always open.
15. Apart from passes kept for the new route, I'm never told to hold one when surrendering it sooner,
    with nothing else changed, would refund more and leave every ride covered.

## Other rules
- A run has one move for each employee, and remembers no earlier run.
- Old-route days before the settlement count as paid for by the advance, even if no listed pass
  covers them. The employer pays single fares for the days between a move and a later settlement.
- Every listed pass is the company's to cash in, even one from before the advance.
- Without `--exchange`, a pass that still covers a leg is kept, even if a shorter one would be
  cheaper, or another held pass covers that leg too.
- Each leg is ridden out and back once on each working day. A section that's listed twice in a
  route, such as a flat-fare bus, is ridden twice and needs only one pass.
- A pass covers a leg of the same operator whose stops are an unbroken run of its own, in either
  direction. Covering part of a leg counts for nothing, so to extend a pass, split the leg in two.
- Legs over the same stops of one operator share their new passes, whatever they're called and
  whichever way they run. So an express that a local's pass isn't good for needs its own operator.
- New passes are chosen, and listed, from the section with the most stops to the one with the fewest.
- A term ends the day before the same day of the month, or with its last month if there's no such
  day. A new pass can start on any day once its counter has been open since the settlement, and may
  run past the renewal. The days that are left on it then aren't credited to anyone.
- A pass is surrendered after that day's rides. It may go before the move for any saving, however
  small, and single fares count as its replacement. If no surrender saves anything, it's left to
  expire.
- Of the open days that give up the same rides, a surrender is on the first, even if it's a day off.
- No pass is bought if the last open day before its start is before the settlement. New passes start
  no earlier than the counter's first open day from the settlement, and fares pay for the rides
  until then.
- If the counter is shut from a pass's last ride until the renewal date, the pass may be surrendered
  on or after that date, where that gives the lowest adjustment.
- A counter is open all day or not at all, and sells a pass any number of days ahead. One that never
  opens is accepted: its passes aren't handed in, and none is bought.
- `"counter": null` is refused, and so is an undefined calendar for an operator that nobody uses.
- A pass for a new leg may start before the move, with an old leg's ride that no other pass covers.
  It has to save money, given what's done with the held passes. It can be bought for the old leg's
  rides alone, and the two legs may have the same stops at different prices.
- Where an operator has one leg on each route, the old inside the new, and at most one held pass, the
  adjustment is the lowest that the rules allow.
- Otherwise the plan needn't be the very cheapest. No pass starts early if a third leg lies inside or
  around either of those two, for instance.
- Each operator's held passes are decided one at a time, from the dearest down and from the cheapest
  up. The lower adjustment wins, and then the lower new costs. With three or more, some other order
  may be cheaper. The plan shows held passes in the order listed.
- Then each pass that isn't kept goes sooner, if that refunds more and other passes, held or new,
  cover its later rides. If either of two could go, the dearer one does.
- At the same cost, a later surrender is chosen over one that gives up rides, a fare over a pass,
  and a shorter pass over a longer one.
- One price list serves for new passes and for the charge in a refund. An operator has one set of
  terms for surrenders, whatever is bought, and at most one for exchanges.
- A settlement can be on any day from the start of the period to the day before the renewal. One
  before the advance is refused. No clock is read, so "the past" means before the settlement.
- A move can be on any day from the start of the period to the renewal date itself.
- A held pass has to start before the renewal. A later one belongs to the next advance, or is
  mistyped.
- A period is shorter than 13 months, an amount at most a billion yen, and a term at most 120 months.
- A section with a fare of 0 can only offer passes that are free.
- Names and stops are compared exactly. So are ids, apart from full-width forms.
- Any of Unicode's white space counts as a space in an id or a stop, such as the ideographic one.
- Only the first mistake that's found is reported.

## Other rules with `--exchange`
- A pass that still serves may be surrendered or exchanged for any saving, however small, unless it's
  good on the renewal date. If the option saves an employee nothing, their plan is the usual one.
- A pass is exchanged after that day's rides, on a day when it could be surrendered, and for a
  refund above zero. One that hasn't started can be exchanged too.
- The new pass is the same operator's, for a leg of the new route, and not over the old pass's stops.
  It starts 1 to `within_days` days later, and may cost more than the fares that it replaces.
- The new pass may start before the move only if the old route has a leg over the same stops. It's
  then bought under that leg's name and prices.
- If the usual purchases would cover that new pass's first day, the exchange stands. The remaining
  rides are bought in the cheapest way that leaves that day uncovered.
- An operator's only held pass gets the action, day and new pass with the lowest adjustment. Several
  start from the usual plan, and are reconsidered one at a time, from the dearest down, until no
  helpful change is found. A cheaper plan may change two at once, or use legs that overlap.
- An exchange then becomes a sooner surrender, if that refunds more and leaves every ride covered. Its
  new pass is still bought if that's cheaper than the fares that it replaces.
- At the same cost, keeping beats giving up, and a surrender beats an exchange. Then the pass is held
  for as many rides as it can be.
- Between exchanges that still tie, a new pass that would be bought anyway wins, and the earliest of
  those. Otherwise it's the latest to start, and then the shortest. Sections' names settle the rest.
- An exchange is made on the first open day that gives up no more rides and is in time for its new
  pass.
