// Catches slips in the list of held passes, before they reach anyone's pay.

pub module

import time { Date }
import ./commute { Transfer }
import ./pass { Pass }
import ./tariff { runs_like }

// The two sections may have the same name.
pub data RepeatedPass { employee: Text, starts: Date, section: Text, other_section: Text }

pub RepeatedPass is Shown {
  fn text(self) -> Text {
    names = "{@section} and {@other_section}"
    "employee {@employee} holds two passes from {@starts} over the same stops: {names}"
  }
}

internal fn refuse_slips(transfer: Transfer) fails RepeatedPass {
  claim succeeds == has_no_slips(transfer.passes)

  employee = transfer.employee
  for at, pass in transfer.passes {
    if transfer.passes[..at].first_where(earlier => is_repeat(earlier, pass)) is some(earlier) {
      fail RepeatedPass {
        employee,
        starts: pass.starts,
        section: earlier.section.name,
        other_section: pass.section.name,
      }
    }
  }
}

pub spec fn has_no_slips(passes: [Pass]) -> Bool { has_no_repeated_pass(passes) }

pub spec fn has_no_repeated_pass(passes: [Pass]) -> Bool {
  every at, pass in passes {
    every earlier in 0..at {
      passes[earlier].starts != pass.starts or not runs_like(passes[earlier].section, pass.section)
    }
  }
}

// The terms and prices don't count, since either entry may have those wrong too.
fn is_repeat(a: Pass, b: Pass) -> Bool {
  a.starts == b.starts and a.section.is_same_stretch(b.section)
}
