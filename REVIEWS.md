# Reviews

## 2027-01-08, of af9d1e5

**No bug found.**

### What was tried
- About 52,000 random adjustments, with and without `--exchange`, against a new search of every day,
  action and new pass. They had odd counters and calendars, month ends, and nested and reversed legs.
  Nine were dearer than the search, by at most 3,625 yen, each where README.md allows that (1 below).
- About 470,000 random plans with several held passes, through test/audit.py and with their passes
  and legs shuffled. None panicked, hung or changed with the order. The audit found nothing, but it
  can't check a refund on a section with no `offers`, so it left out those plans.
- Files that were cut short, doubled or not UTF-8; repeated keys, nulls, odd numbers and dates; the
  years 0 and 9999; quotes and control characters in names and ids; a full or closed output.
- Intakes of 5,000, and the library through README.md's sample, with and without a counter.

### For the owner to decide
None of these breaks SPEC.md, README.md or NOTES.md, but each could cost someone money or time, with
no warning. The examples are changes to sample/spring.json.

1. **A ride that gets longer can be overpaid.** Add Bay Rail's Aoba-Beyond, which is Aoba-Minato and
   one more stop, at a fare of 360, 10,800 for a month and 30,800 for three. Move G002 to it on
   2027-06-15. The plan pays 15,240 in fares for June, and comes to 18,260, with or without
   `--exchange`. One Aoba-Beyond pass from 1 June covers all of those rides, which makes 13,820.
   NOTES.md allows this, but it's an ordinary transfer. Smaller sums are also missed where an old
   leg's pass could be bought again to cover a shorter new leg, and where two legs over the same
   stops have different prices.
2. **`--exchange` can miss the minute for 5,000 employees** that its ticket asked for. These had two
   or three legs a route, all on one 12-stop line with ten-day exchange terms:

   | Period | Legs | Passes held | `within_days` | Without | With |
   |-|-|-|-|-|-|
   | 12 months | 2 | two of six months for each leg | 31 | 5 s | 158 s |
   | 6 months | 3 | six of one month for each leg | 7 | 15 s | 63 s |
   | 6 months | 3 | one of six months for each leg | 31 | 1 s | 52 s |

   I don't count that as a bug, since the bad case needs a year's advance, and the spec's is six months.
3. **A slip in a section's stops gives up a pass that still serves.** Write `"Sakura "` in
   Aoba-Minato's stops, and move G001 on 2027-07-15. The rail pass is surrendered, and the adjustment
   goes from 15,040 to 21,160. Leaving Sakura out of Aoba-Kawabe also has it surrendered.
4. **A slip in a counter's calendar is believed.** List the holiday as 2026-05-31 in place of
   2027-05-31, and G002 is sent on 31 May, which is the counter ticket's own loss of 8,500 yen. With
   `"weekdays": []` and no `extra_days`, G002's pass is left to expire, and 26,460 isn't recovered.
5. **Payroll can dock a refund that's only collected after the renewal** (NOTES.md's second open
   question). Give G002 a 12-month pass from 2027-04-15 at 96,000 and a move on 2027-10-01, and shut
   a weekday counter on 30 September and 1 October. 47,780 is docked for a surrender on 4 October.
6. **An express counts as covered by the local's pass.** Move G002 to a Bay Rail section with
   Aoba-Minato's stops and a fare of 800. The pass is kept, and nothing is paid. Only NOTES.md says
   that such a service needs its own operator.
7. **The slips that README.md says are believed are large.** G002's adjustment of -26,460 becomes
   -54,900 if the pass is listed again from 2 April, and -62,460 if its price is typed as 84,000. At
   480,000 with a term that isn't on sale, such as 5 months, it's -458,460.
