// A slow search that tries every possibility, for the tests to compare the suggestions with.
import ./draft { Cell }
import ./forecast
import ./plan { Plan, Usd }
import ./search_checks { with_more }

// Tries every way to spend the budget on one title's cells from `at` on, and keeps the least
// waiting for each cost of the plan.
fn try_cells(plan: Plan, title: Size, at: Size, edit least: Map<Usd, Int>) {
  months = plan.settings.months
  if at == months * plan.titles[title].offers.size {
    waiting = forecast.project(plan.settings, plan.titles[title].value).totals.waits.days
    edit known = least.get_or_insert(plan.cost(), waiting)
    known = min(known, waiting)
    return
  }

  try_cells(plan, title, at + 1, edit least)
  more = with_more(plan, Cell { title, offer: at / months, month: at % months }, 1)
  if more.remaining_budget() >= 0 { try_cells(more, title, at, edit least) }
}

// Tries every way to share the budget among the titles, and every way to spend each one's share.
// Returns the plan's cost and waiting with each.
pub fn all_outcomes(plan: Plan) -> List<(Usd, Int)> {
  var totals: List<(Usd, Int)> = [(plan.cost(), 0)]
  for title in 0..plan.titles.size {
    var least = Map<Usd, Int>()
    try_cells(plan, title, 0, edit least)
    totals = totals
      .flat_map(
        total => least.map((cost, waiting) => (total.0 + cost - plan.cost(), total.1 + waiting))
      )
      .filter(total => total.0 <= plan.settings.budget)
  }

  totals
}

pub fn least_waiting(plan: Plan) -> Int {
  all_outcomes(plan).map(total => total.1).min() else panic("buying nothing is possible")
}
