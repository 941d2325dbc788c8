import random
import ./holding { Batch, row_of }
import ./samples {
  buying, drawn_plan, february, january, march, metered, pay_per_use, plan_of, two_titles,
}

test "a rate of requests holds until the next one, whichever was entered first" {
  title = Title { name: "A", requests: Map.of_pairs([(march, 2), (february, 7)]) }
  settings = Settings { first_month: january }
  expect [0, 1, 2, 20].map(index => title.requests_in(settings.month(index))) == [0, 7, 2, 2]
}

test "months have their real lengths" {
  settings = Settings { first_month: january }
  expect [0, 1, 2, 12, 24].map(index => settings.start_of(index)) == [0, 31, 59, 365, 731]
}

test "the remaining budget counts every purchase, and may be negative" {
  plan = plan_of(Settings { budget: 100, first_month: january }, [
    Title { name: "A", offers: [buying(metered, january, 3), buying(pay_per_use, march, 2)] },
    Title { name: "B", offers: [buying(pay_per_use, february, 5)] },
  ])
  expect plan.cost() == 110.50 and plan.remaining_budget() == -10.50
}

test "what has been spent comes out of the remaining budget, and isn't part of the cost" {
  plan = plan_of(Settings { budget: 100, first_month: january, spent: 30 }, [
    Title { name: "A", offers: [buying(pay_per_use, march, 2)] },
  ])
  expect plan.cost() == 8 and plan.remaining_budget() == 62
}

test "a plan reads back as it was saved" (plan: Plan) {
  expect json.decode_saved<Plan>(plan.to_json()) == plan
}

// The test above seldom hits on batches that agree with their row.
test "a plan with carried rows reads back as it was saved" (seed: u64) {
  var rng = random.new(seed)
  plan = drawn_plan(edit rng, 6)
  expect Plan.from_json(plan.to_json()) == plan
}

test "a file is refused if a number is out of range or a purchase is outside the forecast" {
  saved = two_titles().to_json()
  expect Plan.from_json(saved) == two_titles()
  expect Plan.from_json(saved.replace("27.50", "-1")) fails json.Error { .. }

  titles = [Title { name: "A", offers: [buying(metered, february, 1)] }]
  for settings in [Settings { first_month: march }, Settings { first_month: january, months: 1 }] {
    expect Plan.from_json(plan_of(settings, titles).to_json()) fails PurchaseOutsideForecast {
      title: "A",
      ..,
    }
  }
}

test "a file is refused if a row of owned copies disagrees with its batches" {
  row = row_of([Batch { copies: 1, checkouts_left: 24 }, Batch { copies: 2, checkouts_left: 25 }])
  plan = two_titles().with_title(0, Title { name: "A", holdings: [row] })
  expect Plan.from_json(plan.to_json()) == plan

  (was, now) = each((`"copies": 3`, `"copies": 4`), (": 24", ": 26"), (": 24", ": null"))
  expect Plan.from_json(plan.to_json().replace(was, now)) fails json.Error { .. }
}

test "a file is refused if a row's ranks are out of order, or aren't of metered copies" {
  row = row_of([1, 2].map(rank => Batch { copies: 1, checkouts_left: 77, rank }))
  plan = two_titles().with_title(0, Title { name: "A", holdings: [row] })
  expect Plan.from_json(plan.to_json()) == plan

  (was, now) = each((`"rank": 1`, `"rank": 3`), (": 77", ": null"))
  expect Plan.from_json(plan.to_json().replace(was, now)) fails json.Error { .. }
}

test "a file is refused if its forecast begins in a closed month" {
  saved = plan_of(Settings { first_month: february, last_closed: january }, []).to_json()
  expect Plan.from_json(saved.replace("2027-02", "2027-01")) fails json.Error { .. }
}
