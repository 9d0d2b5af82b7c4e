// When a new pass counts for an exchange.

pub module

import time { Date }
import ./pass { Pass }
import ./plan { Decision }
import ./tariff { Section, runs_like }

// Says whether `new_pass` lets `pass` be exchanged on `day`.
pub spec fn qualifies(new_pass: Pass, pass: Pass, day: Date, new_legs: [Section]) -> Bool {
  terms = pass.section.operator.exchange else return false
  new_pass.section.operator.name == pass.section.operator.name
    and (any leg in new_legs { runs_like(new_pass.section, leg) })
    and not runs_like(new_pass.section, pass.section)
    and 1 <= time.epoch_day(new_pass.starts) - time.epoch_day(day) <= terms.within_days
}

// Says whether each exchange's new pass starts on a day when no held pass covers its section, and
// no other exchange's new pass does. So two exchanges can't name the same one.
internal fn has_no_clash(decisions: [Decision]) -> Bool {
  for at, decision in decisions {
    :exchange(_, _, Pass { section, starts, .. }) = decision.action else continue
    for other_at, other in decisions {
      if other.covers(section, starts) { return false }
      if other_at != at and other.action is :exchange(_, _, pass) and pass.covers(section, starts) {
        return false
      }
    }
  }

  true
}

// Lists the new passes that the exchanges need.
internal fn promised_by(decisions: [Decision]) -> List<Pass> {
  var promised = List<Pass>()
  for decision in decisions {
    if decision.action is :exchange(_, _, new_pass) { promised.push(new_pass) }
  }

  promised
}
