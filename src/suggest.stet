// Looks for the purchases that would remove the most waiting with the remaining budget.
//
// Finding the very best set is a knapsack problem in which every purchase changes what the others
// are worth. So this finds a good one, and then improves it:
//
// 1. It buys greedily, once by days saved per dollar and once by days saved, and keeps the better.
// 2. It puts off each copy for as long as that costs no waiting.
// 3. It looks for other ways to share the budget among the titles, and takes one only if it leaves
//    less waiting, or as much for less money.
// 4. That can miss a saving, or overshoot as it spends what's left. So any title that then costs
//    more than a known way of ending its waiting is switched to that way.
import ./draft { Draft, changes_only_purchases, keeps_purchases }
import ./forecast { Totals }
import ./greedy
import ./plan { Plan, cents_left, cents_planned }
import ./postponing
import ./respending
import ./search { Search }
import ./suggestion { Suggestion, cents_suggested, explain, lists_additions }

// `plan` has the suggestions in it, and `totals` sums up its forecast.
pub data Proposal { plan: Plan, totals: Totals, suggestions: List<Suggestion> }

// Returns none if the plan is over its budget already.
pub fn propose(plan: Plan) -> Proposal? {
  claim (result is none) == (cents_left(plan) < 0)

  // With the suggestions in it, the plan and what's been spent still come to no more than the
  // budget.
  claim if result is some(proposal) {
    cents_planned(proposal.plan) + plan.settings.spent.units <= plan.settings.budget.units
  }

  // No typed purchase is moved or removed.
  claim if result is some(proposal) { keeps_purchases(proposal.plan, plan) }

  // The settings, titles, waiting lists, owned copies, prices and terms are all as they were.
  claim if result is some(proposal) { changes_only_purchases(proposal.plan, plan) }

  // What's listed is what goes into the table.
  claim if result is some(proposal) { lists_additions(proposal.suggestions, proposal.plan, plan) }

  // At the prices that were typed, the list costs no more than what was left of the budget.
  claim if result is some(proposal) {
    cents_suggested(proposal.suggestions, plan) <= cents_left(plan)
  }

  // The waits that are shown with the list are those of the plan that holds it.
  claim if result is some(proposal) { proposal.totals == forecast.plan_totals(proposal.plan) }

  start = Search.new(try Draft.start(plan))
  var search = copy start
  ranking = greedy.spend_both_ways(edit search)
  postponing.postpone(edit search, ranking)
  var menus = respending.menus_for(search, start)
  respending.share_budget(edit search, edit menus)
  respending.stop_overpaying(edit search, menus)

  totals = forecast.plan_totals(search.draft.plan)
  Proposal { suggestions: explain(search.draft, search.standings), totals, plan: search.draft.plan }
}
