# Reviews

## 2027-01-08, of af9d1e5

**No bug found.**

### What was tried
- About 52,000 random adjustments, with and without `--exchange`, against a new search of every day,
  action and new pass. They had odd counters and calendars, month ends, and nested and reversed legs.
  Nine were dearer than the search, by at most 3,625 yen, each where README.md allows that (1 below).
- About 470,000 random plans with several held passes, through test/audit.py and with their passes
  and legs shuffled. None panicked, hung or changed with the order. The audit found nothing, but it
  can't check a refund on a section with no `offers`, so it left out those plans.
- Files that were cut short, doubled or not UTF-8; repeated keys, nulls, odd numbers and dates; the
  years 0 and 9999; quotes and control characters in names and ids; a full or closed output.
- Intakes of 5,000, and the library through README.md's sample, with and without a counter.

### For the owner to decide
None of these breaks SPEC.md, README.md or NOTES.md, but each could cost someone money or time, with
no warning. The examples are changes to sample/spring.json.

1. **A ride that gets longer can be overpaid.** Add Bay Rail's Aoba-Beyond, which is Aoba-Minato and
   one more stop, at a fare of 360, 10,800 for a month and 30,800 for three. Move G002 to it on
   2027-06-15. The plan pays 15,240 in fares for June, and comes to 18,260, with or without
   `--exchange`. One Aoba-Beyond pass from 1 June covers all of those rides, which makes 13,820.
   NOTES.md allows this, but it's an ordinary transfer. Smaller sums are also missed where an old
   leg's pass could be bought again to cover a shorter new leg, and where two legs over the same
   stops have different prices.
2. **`--exchange` can miss the minute for 5,000 employees** that its ticket asked for. These had two
   or three legs a route, all on one 12-stop line with ten-day exchange terms:

   | Period | Legs | Passes held | `within_days` | Without | With |
   |-|-|-|-|-|-|
   | 12 months | 2 | two of six months for each leg | 31 | 5 s | 158 s |
   | 6 months | 3 | six of one month for each leg | 7 | 15 s | 63 s |
   | 6 months | 3 | one of six months for each leg | 31 | 1 s | 52 s |

   I don't count that as a bug, since the bad case needs a year's advance, and the spec's is six months.
3. **A slip in a section's stops gives up a pass that still serves.** Write `"Sakura "` in
   Aoba-Minato's stops, and move G001 on 2027-07-15. The rail pass is surrendered, and the adjustment
   goes from 15,040 to 21,160. Leaving Sakura out of Aoba-Kawabe also has it surrendered.
4. **A slip in a counter's calendar is believed.** List the holiday as 2026-05-31 in place of
   2027-05-31, and G002 is sent on 31 May, which is the counter ticket's own loss of 8,500 yen. With
   `"weekdays": []` and no `extra_days`, G002's pass is left to expire, and 26,460 isn't recovered.
5. **Payroll can dock a refund that's only collected after the renewal** (NOTES.md's second open
   question). Give G002 a 12-month pass from 2027-04-15 at 96,000 and a move on 2027-10-01, and shut
   a weekday counter on 30 September and 1 October. 47,780 is docked for a surrender on 4 October.
6. **An express counts as covered by the local's pass.** Move G002 to a Bay Rail section with
   Aoba-Minato's stops and a fare of 800. The pass is kept, and nothing is paid. Only NOTES.md says
   that such a service needs its own operator.
7. **The slips that README.md says are believed are large.** G002's adjustment of -26,460 becomes
   -54,900 if the pass is listed again from 2 April, and -62,460 if its price is typed as 84,000. At
   480,000 with a term that isn't on sale, such as 5 months, it's -458,460.

## 2027-01-08, a second review, of 11d3a35

**No bug found.** The code is the same as above, so this looked where that review didn't.

### What was tried
- **Ties.** 48,000 plans with one held pass, half of them with `--exchange`, against a new search
  that follows NOTES.md's tie rules. It compared each action, day and new pass, on round prices that
  often tie. No tie was broken wrongly. Five plans were dearer, all without the option and with legs
  inside each other, which README.md allows.
- **Several passes in a row.** 12,000 plans with up to twelve held passes of one operator, against
  every change to one pass. With the option, no such change was cheaper. Without it, 18 plans had
  one, all with three or more passes (1 below).
- **"As today".** Against builds from before each ticket, 180,000 plans without the option and 45,000
  without counters were the same to the byte. None of about 34,000 people with two passes costs more
  than either order did before the order was mended.
- **Files.** A byte-order mark, CR LF, UTF-16 and Shift JIS, Japanese names in the table, keys that
  repeat only once they're unescaped, deep nesting, a link, a folder, a pipe that stalls, and the
  program's own output. Also no employees, 200,000 employees (9 s), 200,000 sections, and a roster
  for each of 5,000.
- **Speed.** 62 kinds of six-month transfer, changing the legs, terms, prices, stops or counter. Each
  was timed on 100 employees. Scaled to 5,000, the slowest takes 58 s with the option, for monthly
  passes on three legs, as in 2 above.

### For the owner to decide
README.md or NOTES.md allows each of these. The examples are changes to sample/spring.json.

1. **Someone can be told to hold a pass that their new pass makes useless.** Settle on 2027-04-02,
   give Bay Rail the `ten_days` method, and move G002 on 2027-09-21. Give them Aoba-Minato passes for
   three months from 1 April at 28,500, and one month from 1 July at 10,000. The plan buys a 6-month
   pass from 5 April, and yet holds the July pass until 9 July, for 6,440. Handing it in on 2 April
   brings 9,780, and nothing else changes. `--exchange` finds that. About 1 in 800 random plans with
   mixed terms did this, and lost up to 8,680 yen.
2. **Two passes aren't cashed in where it only pays to cash both.** Settle on 2027-04-01, move G002 on
   2027-09-22, and give them 3-month Aoba-Minato passes from 1 April and 1 July, at 28,500 each. Both
   are left to expire, with or without `--exchange`, and the adjustment is 0. Surrendering both for
   one 6-month pass makes -7,900. With six monthly passes, 10,020 is missed.
3. **A dropped zero in a fare or an offer is believed, and the employee pays for it.** Only a held
   pass's price is checked, and README.md's warning gives only slips in the held passes.

   | Slip | Who | Right | With the slip |
   |-|-|-|-|
   | Minato-Institute's fare is 22 | G001 | 15,980 | -7,384 |
   | Kawabe-Plant's fare is 25 | G001 | 15,980 | -17,920 |
   | Aoba-Minato's 1-month offer is 1,000 | G002 | -26,460 | -44,780 |

   The first and last dock a refund that the counter won't give. One such slip reaches everyone who
   uses that section.
4. **An id that only looks the same is paid twice.** List G001 again with a zero-width space after
   the id, a byte-order mark before it, or in full-width letters as `Ｇ００１`. Payroll gets two rows of
   15,980. The first two can come with pasted text, and can't be seen in the file.
