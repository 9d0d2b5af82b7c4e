// Writes settlements out, for payroll and for the employees.

import csv
import unicode
import ./passes/commute { Rides }
import ./passes/pass { Pass }
import ./passes/payroll { Settlement }
import ./passes/plan { Decision, Plan }
import ./passes/tariff { Section }

const dates_per_line = 4

pub fn payroll_csv(settlements: [Settlement]) -> Text {
  var writer = csv.Writer.for_programs(',', line_ending: :lf)
  writer.write_row(["employee", "new_costs", "refunds", "adjustment"])
  for settlement in settlements {
    row = settlement.adjustment()
    writer.write_row([row.employee, "{row.new_costs}", "{row.refunds}", "{row.amount}"])
  }

  writer.take_text()
}

pub fn instructions(settlements: [Settlement]) -> Text {
  settlements.map(instructions_for).join("\n")
}

// The amounts in the last column add up to the adjustment.
fn instructions_for(settlement: Settlement) -> Text {
  plan = settlement.plan
  var rows = plan.decisions.map(decision_row)
  for pass in plan.purchases { rows.push(purchase_row(plan, pass)) }
  for rides in plan.fares {
    if not rides.days.is_empty() { rows.append(fare_rows(rides)) }
  }

  rows.push(["  adjustment", "", "", plan.adjustment().with_commas()])
  "{settlement.employee}\n{unicode.format_table(rows, [:left, :left, :left, :right])}"
}

fn decision_row(decision: Decision) -> List<Text> {
  pass = decision.pass
  match decision.action {
    :keep => row("keep", pass.section, term(pass), 0)
    :let_expire => row("let expire", pass.section, term(pass), 0)
    :surrender(day, refund) => row("surrender", pass.section, "{term(pass)}, on {day}", -refund)
    :exchange(day, refund, _) => row("exchange", pass.section, "{term(pass)}, on {day}", -refund)
  }
}

fn purchase_row(plan: Plan, pass: Pass) -> List<Text> {
  var detail = term(pass)
  if plan.exchanged_for(pass) is some(held) { detail.add(", in exchange for {held.section.name}") }
  if plan.buy_by(pass) is some(day) { detail.add(", buy by {day}") }
  row("buy", pass.section, detail, pass.price)
}

fn fare_rows(rides: Rides) -> List<List<Text>> {
  trips = rides.days.size.with_noun("round trip", "round trips")
  var rows: List<List<Text>> = [
    row("pay fares", rides.section, "{trips}, on", rides.single_fares()),
  ]
  for days in rides.days.chunks(dates_per_line) {
    rows.push(["", "", days.map(day => "{day}").join(" ")])
  }

  rows
}

fn row(verb: Str, section: Section, detail: Str, yen: Int) -> List<Text> {
  ["  {verb}", "{section.operator.name} {section.name}", detail, yen.with_commas()]
}

fn term(pass: Pass) -> Text { "{pass.months}-month pass from {pass.starts}" }
