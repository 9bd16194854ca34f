// The arithmetic of an error budget.
import json { Json }
import ./ledger { Totals }

pub type Percent = Decimal(4)

// The share of events that should be good.
pub type Objective = Percent where 0 <= it <= 100

// 100%, in a Percent's units.
const whole = 1_000_000

// `remaining` is below zero once the budget is overspent.
pub type Budget { pub readonly allowance: Int, pub readonly remaining: Int }
  claim @remaining <= @allowance

pub fn Budget.of(objective: Objective, period: Totals) -> Budget {
  spec events = period.good + period.bad
  claim result.remaining == result.allowance - period.bad

  // The allowance is the share of the events that may be bad, rounded down.
  claim result.allowance * 1_000_000
    <= events * (1_000_000 - objective.units)
    < (result.allowance + 1) * 1_000_000

  // A group is overspent exactly when too few of its events were good.
  claim (result.remaining < 0) == (period.good * 1_000_000 < events * objective.units)

  allowance = (period.good + period.bad).mul_div(whole - objective.units, whole, :floor) else never
  Budget { allowance, remaining: allowance - period.bad }
}

pub type Rate = Decimal(2)

// How fast a budget is being spent. A rate of 1 spends just the allowance, and 2 spends twice that.
// It's `unbounded` if there were bad events and the objective allows none.
pub type Burn = no_events | rate(Rate) | unbounded

pub Burn is Json

pub Burn is Shown {
  fn text(self) -> Text {
    match self {
      :no_events => "-"
      :rate(rate) => "{rate}x"
      :unbounded => "inf"
    }
  }
}

// The rate is rounded up, so that 1.00 never hides overspending, and 0.00 never hides a bad event.
pub fn Burn.of(objective: Objective, recent: Totals) -> Burn {
  spec all = recent.good + recent.bad
  spec allowed = all * (1_000_000 - objective.units)
  claim (result is :no_events) == (all == 0)
  claim (result is :unbounded) == (recent.bad > 0 and objective == 100)

  // The rate is the bad share over the allowed share, rounded up to a hundredth.
  claim if result is :rate(rate) and recent.bad > 0 {
    (rate.units - 1) * allowed < recent.bad * 1_000_000 * 100 <= rate.units * allowed
  }

  // A rate is 0 exactly when nothing was bad, and above 1 exactly when too few events were good.
  claim if result is :rate(rate) { (rate == 0) == (recent.bad == 0) }
  claim if result is :rate(rate) {
    (rate > 1) == (recent.good * 1_000_000 < all * objective.units)
  }

  events = recent.good + recent.bad
  if events == 0 { return :no_events }
  if recent.bad == 0 { return :rate(0) }
  if objective == 100 { return :unbounded }

  bad_share =
    recent.bad.mul_div(100 * whole, events, :ceiling) else panic("a share is at most the whole")
  :rate(Rate.units(bad_share.ceil_div(whole - objective.units)))
}
