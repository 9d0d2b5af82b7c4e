// When a new pass counts for an exchange.

pub module

import time { Date }
import ./pass { Pass, has_no_doubles }
import ./plan { Decision }
import ./tariff { Section, runs_like }

// Says whether `new_pass` lets `pass` be exchanged on `day`.
pub spec fn qualifies(new_pass: Pass, pass: Pass, day: Date, new_legs: [Section]) -> Bool {
  terms = pass.section.operator.exchange else return false
  new_pass.section.operator.name == pass.section.operator.name
    and new_pass.section.operator.is_open_on(day)
    and (any leg in new_legs { runs_like(new_pass.section, leg) })
    and not runs_like(new_pass.section, pass.section)
    and 1 <= time.epoch_day(new_pass.starts) - time.epoch_day(day) <= terms.within_days
}

// Each exchange's new pass starts on a day when no held pass covers its section, and no other
// exchange's new pass does. So two exchanges can't name the same one.
internal spec fn are_compatible(decisions: [Decision]) -> Bool {
  every at, decision in decisions {
    if decision.action is :exchange(_, _, new_pass) {
      every other_at, other in decisions {
        not other.covers(new_pass.section, new_pass.starts)
          and if other_at != at and other.action is :exchange(_, _, pass) {
            not pass.covers(new_pass.section, new_pass.starts)
          }
      }
    }
  }
}

internal fn has_no_clash(decisions: [Decision]) -> Bool {
  claim result == are_compatible(decisions)

  for at, decision in decisions {
    :exchange(_, _, Pass { section, starts, .. }) = decision.action else continue
    for other_at, other in decisions {
      if other.covers(section, starts) { return false }
      if other_at != at and other.action is :exchange(_, _, pass) and pass.covers(section, starts) {
        return false
      }
    }
  }

  true
}

// Lists the new passes that the exchanges need.
internal fn promised_by(decisions: [Decision]) -> List<Pass> {
  claim every decision in decisions {
    if decision.action is :exchange(_, _, new_pass) { result.has(new_pass) }
  }

  claim every pass in result { is_promised(pass, decisions) }
  claim if are_compatible(decisions) { has_no_doubles(result) }

  var promised = List<Pass>()
  for at, decision in decisions {
    invariant every pass in promised { is_promised(pass, decisions[..at]) }

    if decision.action is :exchange(_, _, new_pass) { promised.push(new_pass) }
  }

  promised
}

internal spec fn is_promised(pass: Pass, decisions: [Decision]) -> Bool {
  any decision in decisions {
    decision.action is :exchange(_, _, new_pass) and new_pass == pass
  }
}
