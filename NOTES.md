# Notes

## Open questions
- **Should a held pass that looks mistyped refuse the run?** It's believed, since it might be real.
  A 48,000-yen pass that's listed twice is cashed in twice, and docks 55,560. With a price of 480,000,
  it docks 459,780. Dated a year early, it's left to expire, and 41,800 is paid to replace it.
- **What about someone who moves twice?** A run has one move for each employee, and remembers no
  earlier run. A second run has to list the passes then held. It doesn't take back fares that the
  first one paid, and pays them again for a leg that's still ridden: 5,500 yen, for the sample's G001.
- **Who pays for the old route before the settlement, where no listed pass covers it?** Nobody does.
  Those days count as paid for by the advance, since a pass that has run out may not be listed. So if
  the only pass ran out on April 30, and the settlement is on May 24, fares are paid only from then.
- **Is a pass that the advance didn't buy the company's to cash in?** Every listed pass is taken to
  be, even one from before the advance, so an employee's own pass shouldn't be listed.
- **Does the plan have to be the very cheapest?** The spec doesn't say so, and two savings are missed.
  A longer pass isn't bought early to cover a shorter old leg, which would save 3,260 yen on a move
  from Aoba-Kawabe to Aoba-Minato on June 10. And held passes on one line are decided one at a time,
  as listed, so their order has changed an adjustment by as much as 5,140 yen in trials.
- **Are single fares a replacement for a pass that's still needed?** They count as one. A pass goes
  early for any saving, however small, even if that means weeks of fares, or buying it again.
- **Is a settlement ever needed before the advance starts?** It's refused, since the spec has the
  postings follow the advance, and an earlier date is likelier a slip that docks whole refunds. So
  someone who moves on the first day is charged for that day's use of the old pass.
- **Should a pass that still covers a leg be cashed in when a shorter one would be cheaper?** The
  spec says to keep the passes that still serve, so it's kept, whatever a change would save. If two
  cover the same leg, both are kept, though one could be cashed in.
- **May a new pass run past the renewal date?** It may, when that's the cheapest way to reach the
  date. The days that are left on it aren't credited to anyone.
- **Who pays for the days between a move and a later settlement?** The employer does, as single
  fares, since every working day has to be covered.
- **Should a refund be better when another pass is bought from the same operator?** Some railways
  offer that for a change of route. Here an operator has one set of terms, whatever is bought.

## Rules that must always hold
1. I can always get to work and back: every leg of my commute has a pass or a single fare on every
   working day.
2. A pass that I still need is never surrendered without a replacement.
3. My adjustment is my new costs minus my refunds, in whole yen.
4. Payroll gets exactly one adjustment for me.
5. I'm never docked for a refund that I can't get: each is what the operator's terms give on its
   day, none is more than the pass cost, and none is dated in the past, before the advance, or after
   the pass has run out.
6. A run never has the company pay a single fare for a ride that a pass covers, or twice for one ride.
7. Every pass that I'm told to buy is on sale at that price, doesn't start in the past, and is for
   a ride that I'll make and that no other pass of mine covers.

## Other rules
- Each leg is ridden out and back once on each working day. A section that's listed twice in a
  route, such as a flat-fare bus, is ridden twice and needs only one pass.
- A pass covers a leg of the same operator whose stops are an unbroken run of its own, in either
  direction. Covering part of a leg counts for nothing, so to extend a pass, split the leg in two.
- Legs over the same stops of one operator share their new passes, whatever they're called and
  whichever way they run. So an express that a local's pass isn't good for needs its own operator.
- New passes are chosen, and listed, from the section with the most stops to the one with the fewest.
- A term ends the day before the same day of the month, or with its last month if there's no such
  day. A new pass can start on any day from the settlement.
- A pass is surrendered after that day's rides. It may go before the move, if the larger refund more
  than pays for its replacement. If no surrender saves anything, it's left to expire.
- At the same cost, a later surrender is chosen over one that gives up rides, a fare over a pass,
  and a shorter pass over a longer one.
- One price list serves for new passes and for the charge in a refund.
- A settlement can be on any day from the start of the period to the day before the renewal. No
  clock is read, so "the past" means before the settlement.
- A move can be on any day from the start of the period to the renewal date itself.
- A held pass has to start before the renewal. A later one belongs to the next advance, or is mistyped.
- A period is shorter than 13 months, an amount at most a billion yen, and a term at most 120 months.
- Names and ids are compared exactly, and an id can't be empty or have a space at either end.
- Any mistake in the file, including an unknown field, refuses the whole run and prints no rows.
