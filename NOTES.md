# Notes

## Open questions
- **Should a pass that still covers a leg be cashed in when a shorter one would be cheaper?** The
  spec says to keep the passes that still serve, so it's kept, whatever a change would save.
- **May a new pass run past the renewal date?** It may, when that's the cheapest way to reach the
  date. The days that are left on it aren't credited to anyone.
- **Who pays for the days between a move and a later settlement?** The employer does, as single
  fares, since every working day has to be covered.

## Rules that must always hold
1. I can always get to work and back: every leg of my commute has a pass or a single fare on every
   working day.
2. A pass that I still need is never surrendered without a replacement.
3. My adjustment is my new costs minus my refunds, in whole yen.
4. Payroll gets exactly one adjustment for me.
5. I'm never docked for a refund that I can't get: none is more than the pass cost, and none is
   dated in the past or after the pass has run out.
6. The company never pays a single fare for a ride that a pass covers.
