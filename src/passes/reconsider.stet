// Improves on the usual decisions, when passes may be exchanged and those that still serve may go.

import ./action_rules { is_honored }
import ./commute { Period, Rides, legs_run_by }
import ./cover { rides_left }
import ./exchange { are_compatible, has_no_clash, promised_by }
import ./plan { Action, Decision, PassesInHand, with_action }
import ./quotes { Outlook, Quote, is_way_out }
import ./tariff { Section }

// Changes one decision at a time, until it finds none that helps. That ends, since each change
// lowers the adjustment, or else does less with a pass at the same cost.
internal fn reconsider(
  period: Period,
  new_legs: [Section],
  legs: [Rides],
  usual: [Decision],
) -> List<Decision> {
  proved require every decision in usual {
    decision.action is not :exchange(_, _, _) and is_honored(period, decision.pass, decision.action)
  }

  claim result.size == usual.size and are_compatible(result)
  claim every at, decision in result { is_revision(period, new_legs, legs, usual[at], decision) }

  var decisions = copy usual, waiting: List<Size> = List.filled_by(usual.size, at => at)
  while not waiting.is_empty() {
    at = waiting.remove(0)
    serves = usual[at].action is :keep

    // The next advance can use such a pass, and this plan doesn't count what that's worth.
    if serves and usual[at].pass.is_valid_on(period.renews) { continue }

    outlook = outlook_for(period, new_legs, legs, decisions, at)
    holding: Action = if serves { :keep } else { :let_expire }
    decisions[at].action = better_action(outlook, decisions, at, holding) else continue
    for other, decision in usual {
      if other != at and share_operator(decision, usual[at]) { waiting.push_unique(other) }
    }
  }

  decisions
}

// The pass is held as before, or else it may go, and does so in a way that's open to it.
internal spec fn is_revision(
  period: Period,
  new_legs: [Section],
  legs: [Rides],
  usual: Decision,
  revised: Decision,
) -> Bool {
  serves = usual.action is :keep
  revised.pass == usual.pass and match revised.action {
    :keep => serves
    :let_expire => not serves
    :surrender(_, _) | :exchange(_, _, _) => not (serves and usual.pass.is_valid_on(period.renews))
      and is_way_out(period, new_legs, legs, usual.pass, revised.action)
  }
}

fn share_operator(a: Decision, b: Decision) -> Bool {
  a.pass.section.operator.name == b.pass.section.operator.name
}

// Returns the best thing to do with the pass at `at`, unless what's been decided is as good.
fn better_action(outlook: Outlook, decisions: [Decision], at: Size, holding: Action) -> Action? {
  require at < decisions.size
  claim if result is some(action) {
    (action == holding or outlook.allows(action))
      and are_compatible(with_action(decisions, at, action))
  }

  current = decisions[at].action
  var best: Action? = none, to_beat = (outlook.plan_with(current).adjustment(), effort(current), -1)
  quotes = outlook.quotes(holding, to_beat.0)
  for position in List.filled_by(quotes.size, n => n).sorted_by(n => quotes[n].at_least) {
    Quote { action, at_least } = quotes[position]
    if (at_least, effort(action), position) > to_beat { break }

    rank = (outlook.plan_with(action).adjustment(), effort(action), position)
    if rank < to_beat and has_no_clash(with_action(decisions, at, action)) {
      best = action
      to_beat = rank
    }
  }

  best
}

// At the same cost, lower is better.
table effort(action: Action) -> Int {
  :keep or :let_expire => 0
  :surrender(_, _)     => 1
  :exchange(_, _, _)   => 2
}

fn outlook_for(
  period: Period,
  new_legs: [Section],
  legs: [Rides],
  decisions: [Decision],
  at: Size,
) -> Outlook {
  require at < decisions.size
  claim every action: Action {
    if result.allows(action) {
      is_way_out(period, new_legs, legs, decisions[at].pass, action)
    }
  }

  pass = decisions[at].pass
  affected = legs_run_by(pass.section.operator, legs)
  others = decisions.filter(other => share_operator(other, decisions[at]) and other.pass != pass)
  Outlook {
    pass,
    period,
    legs: rides_left(affected, PassesInHand { decisions: others, purchases: [] }),
    new_legs,
    promised: promised_by(others),
    is_only_pass: others.is_empty(),
  }
}
