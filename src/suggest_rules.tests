// The rules that suggestions always keep, on generated plans.
import random
import ./draft { Cell }
import ./plan { Offer, Settings, Usd, max_count }
import ./samples { drawn_plan, january, plan_of, two_years }
import ./search_checks {
  expect_every_copy_is_needed_in_its_month, expect_no_copy_is_worth_adding,
  expect_no_title_costs_more_than_by_use, expect_suggestions_add_up, modeled_waits, proposal,
  total_waiting, with_more,
}
import ./search_samples {
  Few, SmallTitle, line_of, small_plan, uneven_plan, with_money_for_everyone,
}

test "the suggestions are all that changes, fit the budget and save what they say" (
  spare: Few,
  small: [SmallTitle; 2],
) {
  plan = small_plan(spare, small)
  expect_suggestions_add_up(plan, proposal(plan))
}

test "no suggested copy is needless, and no single copy would do better or add to them" (
  spare: Few,
  small: [SmallTitle; 2],
) {
  plan = small_plan(spare, small)
  proposed = proposal(plan)
  waiting = total_waiting(proposed.plan)
  for suggestion in proposed.suggestions {
    expect total_waiting(with_more(proposed.plan, suggestion.cell, -1)) > waiting
  }

  for at in 0..12 {
    cell = Cell { title: at / 6, offer: at / 3 % 2, month: at % 3 }
    for other in [with_more(plan, cell, 1), with_more(proposed.plan, cell, 1)] {
      if other.remaining_budget() >= 0 { expect total_waiting(other) >= waiting }
    }
  }
}

test "no suggested copy could wait for a later month or be dropped, and none is worth adding" (
  seed: u64,
) {
  set_time_limit(120s)
  var rng = random.new(seed)
  for _ in 0..20 {
    plan = uneven_plan(edit rng)
    proposed = proposal(plan)
    expect_every_copy_is_needed_in_its_month(proposed)
    expect_no_copy_is_worth_adding(proposed.plan)
    expect_suggestions_add_up(plan, proposed)
  }
}

test "on real dates, the suggestions keep their rules and do what a model says" (seed: u64) {
  set_time_limit(120s)
  var rng = random.new(seed)
  var plan = drawn_plan(edit rng, 6)
  plan.settings.spent = Usd.units(rng.below(2) * rng.below(6000))
  plan.settings.budget = plan.settings.spent + plan.cost() + Usd.units(rng.below(6000))
  proposed = proposal(plan)
  expect_every_copy_is_needed_in_its_month(proposed)
  expect_no_copy_is_worth_adding(proposed.plan)
  expect_suggestions_add_up(plan, proposed)

  (before, after) = (modeled_waits(plan), modeled_waits(proposed.plan))
  expect proposed.totals.waits.still_waiting == after.sum(waits => waits.still_waiting)
  expect proposed.suggestions.sum(suggestion => suggestion.days_saved)
    == before.sum(waits => waits.days) - after.sum(waits => waits.days)
}

test "nobody waits if the budget would pay for a checkout for every reader" (seed: u64) {
  set_time_limit(120s)
  var rng = random.new(seed)
  by_copy = Offer { ..two_years, price: Usd.units(rng.between(500, 6000)) }
  long_line = plan_of(Settings { first_month: january }, [line_of(rng.below(60), [by_copy])])
  for drawn in [drawn_plan(edit rng, 8), long_line] {
    plan = with_money_for_everyone(drawn, edit rng)
    proposed = proposal(plan)
    expect modeled_waits(proposed.plan).all(waits => waits.days == 0)
    expect_every_copy_is_needed_in_its_month(proposed)
    expect_suggestions_add_up(plan, proposed)
  }
}

test "whatever the budget, no title costs more than ending its waiting by pay per use" (seed: u64) {
  set_time_limit(120s)
  var rng = random.new(seed)
  for drawn in [drawn_plan(edit rng, 8), uneven_plan(edit rng)] {
    var plan = with_money_for_everyone(drawn, edit rng)
    for_everyone = (plan.settings.budget - plan.cost()).units
    for cents in [
      rng.between(0, for_everyone / 4),
      rng.between(0, for_everyone),
      10 * for_everyone,
    ] {
      plan.settings.budget = plan.cost() + Usd.units(cents)
      expect_no_title_costs_more_than_by_use(plan, proposal(plan).plan)
    }
  }
}

test "the suggestions keep their rules when the lines and the cells are as large as they can be" (
  seed: u64,
) {
  set_time_limit(120s)
  var rng = random.new(seed)
  var plan = drawn_plan(edit rng, 3)
  for edit frozen in plan.titles {
    frozen.edit_value(title => {
      title.waiting = rng.below(2) * max_count
      title.requests[plan.settings.first_month] = rng.between(1, 3) * 33_333
      for edit offer in title.offers {
        if rng.chance(0.3) {
          offer.set_copies(plan.settings.first_month, max_count - rng.below(2))
        }
      }
    })
  }

  plan.settings.budget = plan.cost() + Usd.units(rng.below(100_000_000))
  proposed = proposal(plan)
  expect_every_copy_is_needed_in_its_month(proposed)
  expect_suggestions_add_up(plan, proposed)
}
