# Notes

## Open questions
None.

## Rules that must always hold
1. I can always get to work and back: every leg of my commute has a pass or a single fare on every
   working day.
2. A pass that I still need is never surrendered or exchanged without a replacement.
3. My adjustment is my new costs minus my refunds, in whole yen.
4. Payroll gets exactly one adjustment for me.
5. I'm never docked for a refund that I can't get: each is what the operator's terms give on its
   day, none is more than the pass cost, and none is dated in the past, before the advance, or after
   the pass has run out.
6. A run never has the company pay a single fare for a ride that a pass covers, or twice for one ride.
7. Every pass that I'm told to buy is on sale at that price, doesn't start or have to be bought in
   the past, and is for a ride that I'll make and that no other pass of mine covers.
8. I'm never docked twice for one pass.
9. The order in which my passes are listed never changes my pay.
10. A run is refused just for the reasons that README.md and this file give, and then payroll gets
    no rows.
11. I'm docked an exchange's refund only if my plan buys a new pass that qualifies for it, and no new
    pass counts for two.
12. My adjustment is never higher with `--exchange` than without it.
13. I'm never sent to a counter on a day when it's shut.
14. Apart from passes kept for the new route, I'm never told to hold one when surrendering it sooner,
    with nothing else changed, would refund more and leave every ride covered.

No clock is read, so "the past" means before the settlement.

## Other rules
These are the ones that neither SPEC.md nor README.md gives.

### Reading the file
- Names and stops are compared exactly.
- Any of Unicode's white space counts as a space in an id or a stop, such as the ideographic one.
- `"counter": null` and `"exchange": null` are refused.

### Rides, terms and counters
- Old-route days before the settlement count as paid for by the advance, even if no listed pass
  covers them.
- A section that's listed twice in a route, such as a flat-fare bus, is ridden twice and needs only
  one pass.
- A term ends the day before the same day of the month, or with its last month if there's no such
  day.
- A new pass may run past the renewal. The days that are left on it then aren't credited to anyone.
- One price list serves for new passes and for the charge in a refund, and an operator's terms are
  the same whatever is bought.
- A counter is open all day or not at all, and sells a pass any number of days ahead. One that never
  opens is accepted: its passes aren't handed in, and none is bought.

### Choosing a plan
- Each operator's held passes are decided one at a time, from the dearest down and from the cheapest
  up. The lower adjustment wins, and then the lower new costs. With three or more, some other order
  may be cheaper.
- New passes are chosen, and listed, from the section with the most stops to the one with the fewest.
- A new leg's pass that starts before the move has to save money given what's done with the held
  passes. It can be bought for the old leg's rides alone, and the two legs may have the same stops at
  different prices.
- If either of two passes could go sooner under rule 14, the dearer one does.
- At the same cost, a later surrender is chosen over one that gives up rides, a fare over a pass,
  and a shorter pass over a longer one.
- Of the open days that give up the same rides, a surrender is on the first, even if it's a day off.

### Choosing with `--exchange`
- A pass is exchanged after that day's rides, on a day when it could be surrendered. One that hasn't
  started can be exchanged too.
- An exchange's new pass may start before the move only if the old route has a leg over the same
  stops. It's then bought under that leg's name and prices.
- If the usual purchases would cover that new pass's first day, the exchange stands. The remaining
  rides are bought in the cheapest way that leaves that day uncovered.
- An operator's several held passes start from the ordinary plan, and are reconsidered one at a time,
  from the dearest down, until no helpful change is found.
- If rule 14 turns an exchange into a sooner surrender, its new pass is still bought if that's
  cheaper than the fares that it replaces.
- At the same cost, keeping beats giving up, and a surrender beats an exchange. Then the pass is held
  for as many rides as it can be.
- Between exchanges that still tie, a new pass that would be bought anyway wins, and the earliest of
  those. Otherwise it's the latest to start, and then the shortest. Sections' names settle the rest.
- An exchange is made on the first open day that gives up no more rides and is in time for its new
  pass.
