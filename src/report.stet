// Writes settlements out.

import csv
import ./passes/payroll { Settlement }

pub fn payroll_csv(settlements: [Settlement]) -> Text {
  var writer = csv.Writer.for_programs(',', line_ending: :lf)
  writer.write_row(["employee", "new_costs", "refunds", "adjustment"])
  for settlement in settlements {
    row = settlement.adjustment()
    writer.write_row([row.employee, "{row.new_costs}", "{row.refunds}", "{row.amount}"])
  }

  writer.take_text()
}
