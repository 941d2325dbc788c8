// How near the suggestions come to the best that's possible.
import random
import ./exhaustive
import ./plan { Offer, Plan, Settings, Terms, Usd }
import ./samples { example, january, pay_per_use, plan_of }
import ./search_checks { proposal, total_waiting }
import ./search_samples {
  five_dollars_a_use, four_lines, line_of, one_line, plan_with_any_terms, plan_with_dear_copies,
  plan_with_money_to_spare, uneven_plan,
}

// Returns the days that the suggestions save, and the most that any purchases could.
fn saved_and_possible(plan: Plan) -> (Int, Int) {
  before = total_waiting(plan)
  (before - total_waiting(proposal(plan).plan), before - exhaustive.least_waiting(plan))
}

test "on each small plan, the suggestions save 99% of what the best possible purchases do" {
  set_time_limit(120s)
  var rng = random.new(1)
  has_any_terms = each(true, false)
  for _ in 0..100 {
    plan = if has_any_terms {
      plan_with_any_terms(edit rng)
    } else {
      plan_with_dear_copies(edit rng)
    }

    (saved, possible) = saved_and_possible(plan)
    expect saved <= possible and saved * 100 >= possible * 99
  }
}

// README.md gives this share, the worst in the first 10,000 plans of each kind that the test
// above draws.
test "the worst small plan that's been found gets 96.5% of the best saving" {
  short = Offer { price: 0.70, terms: Terms { months: 1, checkouts: 3 } }
  long = Offer { price: 0.70, terms: Terms { months: 3, checkouts: 2 } }
  dear: List<Offer> = [
    Offer { price: 2.10, terms: Terms { checkouts: 3 } },
    Offer { price: 2.10, terms: Terms {} },
  ]
  titles = [line_of(0, [short, long], requests: 3), line_of(1, dear, requests: 2)]
  (saved, possible) =
    saved_and_possible(plan_of(Settings { budget: 3, first_month: january, months: 3 }, titles))
  expect saved >= 389 and possible == 403
}

// Returns what the suggestions cost, and the least that any list with no more waiting does.
fn paid_and_needed(plan: Plan) -> (Usd, Usd) {
  proposed = proposal(plan)
  var no_dearer = copy plan
  no_dearer.settings.budget = proposed.plan.cost()
  as_good =
    exhaustive.all_outcomes(no_dearer).filter(total => total.1 <= proposed.totals.waits.days)
  (proposed.plan.cost(), as_good.map(total => total.0).min() else panic("the suggestions are one"))
}

test "on each small plan, no other list leaves the same waiting for less" {
  set_time_limit(120s)
  var rng = random.new(3)
  has_money_to_spare = each(true, false)
  for _ in 0..100 {
    plan = if has_money_to_spare {
      plan_with_money_to_spare(edit rng)
    } else {
      plan_with_any_terms(edit rng)
    }

    (paid, needed) = paid_and_needed(plan)
    expect paid == needed
  }
}

// README.md gives this price, the worst in the first 10,000 plans of each of the three kinds
// that the tests above draw.
test "the dearest small plan that's been found costs 29% more than it has to" {
  offers: List<Offer> = [
    Offer { price: 4.10, terms: Terms { months: 1, checkouts: 2 } },
    Offer { price: 4.41, terms: Terms { checkouts: 2 } },
  ]
  settings = Settings { budget: 1000, first_month: january, months: 3, loan_days: 12 }
  (paid, needed) = paid_and_needed(plan_of(settings, [line_of(3, offers, requests: 1)]))
  expect paid <= 16.71 and needed == 12.92
}

// Repeating the best purchases for a small plan is one way to buy for a larger one.
test "a plan with more titles or longer lines does at least as well for its size" {
  set_time_limit(120s)
  (dollars, months, titles, waiting) = each(
    (200, 24, one_line(five_dollars_a_use, 0), 0),
    (240, 24, one_line(pay_per_use, 2), 1401),
    (120, 12, four_lines(), 6635),
  )
  (repeats, scale) = each((25, 1), (1, 10), (1, 2000), (3, 50))
  scaled = titles.map(
    title => line_of(title.waiting * scale, title.offers, title.requests[january] * scale)
  )
  budget = Usd.units(100 * dollars * repeats * scale)
  plan = plan_of(
    Settings { budget, first_month: january, months },
    List.filled(repeats, scaled).flat_map(part => part),
  )
  expect proposal(plan).totals.waits.days <= waiting * repeats * scale
}

test "a library with many titles like the example's does as well for each" {
  set_time_limit(120s)
  var plan = example()
  plan.titles = List.filled(75, plan.titles).flat_map(titles => titles)
  plan.settings.budget = 75_000
  expect proposal(plan).totals.waits.days <= 75 * 1901
}

// These were recorded from the search that only bought greedily, for the plans below.
const greedy_waiting: List<Int> = [
  140, 105, 8872, 18402, 2330, 0, 1382, 1122, 36, 0, 0, 0, 0, 0, 4, 50, 1157, 14933, 0, 0, 571, 0,
  0, 0, 0, 26120, 0, 0, 767, 299, 0, 0, 0, 728, 0, 0, 6367, 0, 0, 0, 8095, 0, 3703, 19, 0, 0, 90, 0,
  0, 0, 0, 240, 0, 0, 0, 0, 0, 0, 3246, 0, 814, 0, 0, 32, 21, 0, 0, 789, 365, 0, 2229, 0, 0, 8471,
  0, 0, 0, 0, 0, 0,
]

test "no plan is left with more waiting than buying greedily left" {
  set_time_limit(120s)
  var rng = random.new(2)
  for waiting in greedy_waiting {
    expect proposal(uneven_plan(edit rng)).totals.waits.days <= waiting
  }
}
