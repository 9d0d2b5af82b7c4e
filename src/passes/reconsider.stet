// Improves on the usual decisions, when passes may be exchanged and those that still serve may go.

import ./commute { Period, Rides }
import ./cover { rides_left }
import ./plan { Action, Decision }
import ./quotes { Outlook, quotes_for }

// Changes one decision at a time, until no single change helps. That ends, since each change lowers
// the adjustment, or else does less with a pass at the same cost.
internal fn reconsider(period: Period, legs: [Rides], usual: [Decision]) -> List<Decision> {
  var decisions = copy usual, waiting: List<Size> = List.filled_by(usual.size, at => at)
  while not waiting.is_empty() {
    at = waiting.remove(0)
    serves = usual[at].action is :keep

    // The next advance can use such a pass, and this plan doesn't count what that's worth.
    if serves and usual[at].pass.is_valid_on(period.renews) { continue }

    decisions[at].action = better_action(period, legs, decisions, at, serves) else continue
    for other, decision in usual {
      if other != at and share_operator(decision, usual[at]) { waiting.push_unique(other) }
    }
  }

  decisions
}

fn share_operator(a: Decision, b: Decision) -> Bool {
  a.pass.section.operator.name == b.pass.section.operator.name
}

// Returns the best thing to do with the pass at `at`, unless what's been decided is as good.
fn better_action(
  period: Period,
  legs: [Rides],
  decisions: [Decision],
  at: Size,
  serves: Bool,
) -> Action? {
  require at < decisions.size

  outlook = outlook_for(period, legs, decisions, at)
  current = decisions[at].action
  to_beat = (outlook.plan_with(current).adjustment(), effort(current))
  quotes = quotes_for(outlook, if serves { :keep } else { :let_expire })
  best = try quotes.min_by(quote => quote.adjustment)
  if (best.adjustment, effort(best.action)) < to_beat { best.action } else { none }
}

// At the same cost, lower is better.
table effort(action: Action) -> Int {
  :keep or :let_expire => 0
  :surrender(_, _)     => 1
}

// Other operators' legs cost the same whatever becomes of the pass.
fn outlook_for(period: Period, legs: [Rides], decisions: [Decision], at: Size) -> Outlook {
  pass = decisions[at].pass
  others = decisions.filter(other => share_operator(other, decisions[at]) and other.pass != pass)
  Outlook {
    pass,
    settles: period.settles,
    legs: rides_left(
      legs.filter(leg => leg.section.operator.name == pass.section.operator.name),
      others,
    ),
  }
}
