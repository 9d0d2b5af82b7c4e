// What one employee is to do, and what it comes to.

pub module

import time { Date }
import ./commute { Rides }
import ./pass { Pass, is_in_term }
import ./tariff { Section, Yen }

pub type Action =
  | keep                                              // it covers a leg of the new route
  | surrender(day: Date, refund: Yen)                 // hand it in after the last ride of that day
  | exchange(day: Date, refund: Yen, new_pass: Pass)  // the same, and buy that pass too
  | let_expire                                        // surrendering it would save nothing

pub data Decision { pass: Pass, action: Action }

// A plan is always complete: it pays for every ride that it was made for.
pub data Plan {
  decisions: List<Decision>,  // one for each pass that's held, in the same order
  purchases: List<Pass>,      // including the new pass of each exchange
  fares: List<Rides>,         // for each leg, old and then new, the rides that no pass covers
}

// Some held and new passes, without any fares. This is enough to ask what's covered.
internal data PassesInHand { decisions: [Decision], purchases: [Pass] }

internal fn PassesInHand.covers(self, section: Section, day: Date) -> Bool {
  @decisions.any(decision => decision.covers(section, day))
    or @purchases.any(pass => pass.covers(section, day))
}

pub fn Decision.covers(self, section: Section, day: Date) -> Bool {
  claim result
    == (is_good_for(@pass, section, day)
      and if @action is :surrender(handed_in, _) | :exchange(handed_in, _, _) { day <= handed_in })

  @is_in_hand(day) and @pass.section.includes(section)
}

// Says whether the pass is in its term, and hasn't been handed in.
internal fn Decision.is_in_hand(self, day: Date) -> Bool {
  if @action is :surrender(last_day, _) | :exchange(last_day, _, _) and day > last_day {
    return false
  }

  @pass.is_valid_on(day)
}

pub fn Decision.refund(self) -> Yen {
  match @action {
    :surrender(_, refund) | :exchange(_, refund, _) => refund
    :keep | :let_expire => 0
  }
}

internal fn with_action(decisions: [Decision], at: Size, action: Action) -> List<Decision> {
  var changed = copy decisions
  changed[at].action = action
  changed
}

// Returns the held pass that a new one is bought in exchange for.
pub fn Plan.exchanged_for(self, new_pass: Pass) -> Pass? {
  claim (result is not none) == any decision in @decisions {
    decision.action is :exchange(_, _, pass) and pass == new_pass
  }

  @decisions
    .first_where(decision => decision.action is :exchange(_, _, pass) and pass == new_pass)
    .map(decision => decision.pass)
}

// Returns the last day to buy a new pass, if the counter is shut on its first. One that's bought in
// an exchange has none, since that's done at the same visit.
pub fn Plan.buy_by(self, new_pass: Pass) -> Date? {
  spec operator = new_pass.section.operator
  spec is_bought_ahead =
    not operator.is_open_on(new_pass.starts) and @exchanged_for(new_pass) is none
  claim if result is some(found) {
    is_bought_ahead and found < new_pass.starts and operator.is_open_on(found)
  }

  claim every day: Date {
    if is_bought_ahead and day < new_pass.starts and operator.is_open_on(day) {
      result is some(found) and found >= day
    }
  }

  counter = try new_pass.section.operator.counter
  if counter.is_working_day(new_pass.starts) or @exchanged_for(new_pass) is not none { return none }
  counter.last_working_day(new_pass.starts)
}

// Says whether the employee has a pass in hand for a ride.
pub fn Plan.has_pass_for(self, section: Section, day: Date) -> Bool {
  // A pass counts only inside its term and its section, and never once it has been handed in.
  claim result
    == ((any pass in @purchases { is_good_for(pass, section, day) }) or any decision in @decisions {
      is_good_for(decision.pass, section, day)
        and if decision.action is :surrender(handed_in, _) | :exchange(handed_in, _, _) {
          day <= handed_in
        }
    })

  PassesInHand { decisions: @decisions, purchases: @purchases }.covers(section, day)
}

// Says whether a held pass is the only one that covers a ride.
pub spec fn Plan.depends_on(self, decision: Decision, section: Section, day: Date) -> Bool {
  decision.covers(section, day)
    and (every other in @decisions {
      other.pass == decision.pass or not other.covers(section, day)
    })
    and every pass in @purchases { not pass.covers(section, day) }
}

pub spec fn is_good_for(pass: Pass, section: Section, day: Date) -> Bool {
  is_in_term(pass.starts, pass.months, day) and pass.section.includes(section)
}

pub fn Plan.new_costs(self) -> Int {
  claim result
    == @purchases.sum(pass => pass.price)
      + @fares.sum(rides => 2 * rides.section.fare * rides.days.size)

  @purchases.sum(pass => pass.price) + @fares.sum(rides => rides.single_fares())
}

pub fn Plan.refunds(self) -> Int { @decisions.sum(decision => decision.refund()) }

// Payroll pays this to the employee, or deducts it if it's negative.
pub fn Plan.adjustment(self) -> Int {
  claim result
    == @purchases.sum(pass => pass.price)
      + @fares.sum(rides => 2 * rides.section.fare * rides.days.size)
      - @decisions.sum(decision => if decision.action is :surrender(_, yen) | :exchange(_, yen, _) {
        yen
      } else {
        0
      })

  @new_costs() - @refunds()
}
