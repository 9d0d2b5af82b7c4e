// What one employee is to do, and what it comes to.

pub module

import time { Date }
import ./commute { Rides }
import ./pass { Pass, is_in_term }
import ./tariff { Section, Yen }

pub type Action =
  | keep                               // it covers a leg of the new route
  | surrender(day: Date, refund: Yen)  // hand it in after the last ride of that day
  | let_expire                         // surrendering it would save nothing

pub data Decision { pass: Pass, action: Action }

pub data Plan {
  decisions: List<Decision>,  // one for each pass that's held, in the same order
  purchases: List<Pass>,
  fares: List<Rides>,  // for each leg, old and then new, the rides that no pass covers
}

pub fn Decision.covers(self, section: Section, day: Date) -> Bool {
  claim result
    == (is_good_for(@pass, section, day)
      and if @action is :surrender(handed_in, _) { day <= handed_in })

  if @action is :surrender(last_day, _) and day > last_day { return false }
  @pass.covers(section, day)
}

pub fn Decision.refund(self) -> Yen {
  match @action {
    :surrender(_, refund) => refund
    :keep | :let_expire => 0
  }
}

// Says whether the employee has a pass in hand for a ride.
pub fn Plan.has_pass_for(self, section: Section, day: Date) -> Bool {
  // A pass counts only inside its term and its section, and never once it has been handed in.
  claim result
    == ((any pass in @purchases { is_good_for(pass, section, day) }) or any decision in @decisions {
      is_good_for(decision.pass, section, day)
        and if decision.action is :surrender(handed_in, _) { day <= handed_in }
    })

  @decisions.any(decision => decision.covers(section, day))
    or @purchases.any(pass => pass.covers(section, day))
}

pub spec fn is_good_for(pass: Pass, section: Section, day: Date) -> Bool {
  is_in_term(pass.starts, pass.months, day) and pass.section.includes(section)
}

pub fn Plan.new_costs(self) -> Int {
  claim result
    == @purchases.sum(pass => pass.price)
      + @fares.sum(rides => 2 * rides.section.fare * rides.days.size)

  @purchases.sum(pass => pass.price) + @fares.sum(rides => rides.single_fares())
}

pub fn Plan.refunds(self) -> Int { @decisions.sum(decision => decision.refund()) }

// Payroll pays this to the employee, or deducts it if it's negative.
pub fn Plan.adjustment(self) -> Int {
  claim result
    == @purchases.sum(pass => pass.price)
      + @fares.sum(rides => 2 * rides.section.fare * rides.days.size)
      - @decisions.sum(decision => if decision.action is :surrender(_, yen) { yen } else { 0 })

  @new_costs() - @refunds()
}
