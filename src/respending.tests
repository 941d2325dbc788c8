import random
import ./draft { Draft }
import ./plan { Usd }
import ./samples { drawn_plan }
import ./search_checks {
  expect_no_copy_is_worth_adding, expect_no_title_costs_more_than_by_use, total_waiting,
}
import ./search_samples { with_money_for_everyone }

// Trading seldom leaves such a title, so this begins from what buying greedily left.
test "a title that trading leaves dearer than pay per use is switched to it" (seed: u64) {
  set_time_limit(120s)
  var rng = random.new(seed)
  var plan = with_money_for_everyone(drawn_plan(edit rng, 8), edit rng)
  plan.settings.budget -= Usd.units(rng.between(0, plan.remaining_budget().units))
  start = Search.new(Draft.start(plan) else panic("the plan is within its budget"))
  var search = copy start
  greedy.spend(edit search, :days)
  before = search.total().waiting

  stop_overpaying(edit search, menus_for(search, start))
  expect_no_title_costs_more_than_by_use(plan, search.draft.plan)
  expect_no_copy_is_worth_adding(search.draft.plan)
  expect total_waiting(search.draft.plan) <= before
}
