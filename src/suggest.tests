// Worked cases. suggest_rules.tests and suggest_quality.tests try generated plans.
import time { YearMonth }
import ./draft { Cell }
import ./holding { Holding }
import ./plan { Budget, Count, Offer, Settings, Terms, Title, Usd, max_count }
import ./samples {
  april, buying, date, example, february, january, march, may, metered, pay_per_use, plan_of,
  two_titles, two_years,
}
import ./search_checks { expect_every_copy_is_needed_in_its_month, proposal, total_waiting }
import ./search_samples { five_dollars_a_use, four_lines, line_of }

fn bought(budget: Budget, titles: [Title]) -> List<(Cell, Int)> {
  plan = plan_of(Settings { budget, first_month: january, months: 12 }, titles)
  proposal(plan).suggestions.map(suggestion => (suggestion.cell, suggestion.copies))
}

const two_dollars_a_use = Offer { ..pay_per_use, price: 2 }

// Has one title, which 25 readers ask for in April and nobody does in any other month.
fn book_club(budget: Budget, offer: Offer) -> Plan {
  title = Title { name: "Moss", requests: Map.of_pairs([(april, 25), (may, 0)]), offers: [offer] }
  plan_of(Settings { budget, first_month: january, months: 6 }, [title])
}

// Returns each suggestion's month and copies, and what they cost and save together.
fn summary(plan: Plan) -> Text {
  proposed = proposal(plan)
  purchases = proposed.suggestions.map(
    suggestion => "{suggestion.copies} in {plan.settings.month(suggestion.cell.month)}"
  )
  days = proposed.suggestions.sum(suggestion => suggestion.days_saved)
  "{purchases.join(", ")} for ${proposed.plan.cost() - plan.cost()}, saving {days}"
}

test "the money goes to the longer list" {
  titles = [1, 30].map(waiting => Title { name: "A", waiting, offers: [two_years] })
  expect bought(119.99, titles) == [(Cell { title: 1, offer: 0, month: 0 }, 1)]
}

test "a copy is bought for the month that it's needed, and no sooner" {
  title = Title {
    name: "A",
    requests: Map.of_pairs([(march, 1)]),
    holdings: [Holding(copies: 1, last_day: date("2027-06-30"))],
    offers: [metered],
  }

  expect bought(1000, [title]) == [(Cell { title: 0, offer: 0, month: 6 }, 1)]
}

test "a bargain isn't taken if it leaves too little for something much better" {
  titles = [
    Title { name: "A", waiting: 1, offers: [pay_per_use] },
    Title { name: "B", waiting: 30, offers: [two_years] },
  ]
  expect bought(60, titles) == [(Cell { title: 1, offer: 0, month: 0 }, 1)]
}

test "a long list is paid for exactly, up to what a cell holds" {
  waiting = each(5000, 99_999)
  title = Title { name: "A", waiting, offers: [pay_per_use] }
  expect bought(1_000_000, [title]) == [(Cell { title: 0, offer: 0, month: 0 }, waiting)]
}

test "nothing is suggested without money, titles or anyone waiting" {
  expect bought(3.99, [Title { name: "A", waiting: 9, offers: [pay_per_use] }]).is_empty()
  expect bought(100, []).is_empty()
    and bought(100, [Title { name: "A", offers: [metered] }]).is_empty()
  expect propose(two_titles()
      .with_title(1, Title { name: "A", offers: [buying(metered, march, 8)] }))
    is none
}

test "checkouts for April's readers are all bought in April" {
  expect summary(book_club(100, two_dollars_a_use)) == "25 in 2027-04 for $50.00, saving 1910"
}

test "checkouts are bought in April even if there aren't enough for everyone" {
  plan = book_club(40, two_dollars_a_use)
  expect summary(plan) == "20 in 2027-04 for $40.00, saving 1588"
  expect proposal(plan).totals.waits.still_waiting == 5
}

test "checkouts that were typed in early stay there" {
  plan = book_club(100, buying(two_dollars_a_use, january, 5))
  expect summary(plan) == "20 in 2027-04 for $40.00, saving 1468"
  expect proposal(plan).plan.titles[0].offers[0].purchases
    == Map.of_pairs([(january, 5), (april, 20)])
}

test "copies that last by date aren't bought to sit on the shelf" {
  expect summary(book_club(2000, two_years)) == "18 in 2027-04 for $1080.00, saving 1910"
}

test "metered copies aren't bought to sit on the shelf" {
  expect summary(book_club(1000, metered)) == "18 in 2027-04 for $495.00, saving 1910"
}

test "each month's checkouts are bought in that month" {
  title = Title {
    name: "A",
    waiting: 10,
    requests: Map.of_pairs([(january, 20)]),
    offers: [two_dollars_a_use],
  }

  expect summary(plan_of(Settings { budget: 200, first_month: january, months: 3 }, [title]))
    == "30 in 2027-01, 20 in 2027-02, 20 in 2027-03 for $140.00, saving 3630"
}

test "the most readers that can ask in a month are all bought for in that month" {
  var plan = book_club(1_000_000, two_dollars_a_use)
  plan.titles[0].edit_value(title => title.requests[april] = max_count)
  expect summary(plan).starts_with("99999 in 2027-04 for $199998.00")
}

test "no copy is moved into a cell that's full" {
  // February's copies have expired by April, so its readers go on waiting.
  offer = Offer { price: 1, terms: Terms { months: 1, checkouts: 1 } }
  title = Title {
    name: "A",
    waiting: 5,
    requests: Map.of_pairs([(april, 25)]),
    offers: [buying(offer, february, max_count)],
  }

  settings = Settings { budget: 100_001, first_month: january, months: 4 }
  expect summary(plan_of(settings, [title])) == "2 in 2027-01 for $2.00, saving 62"
}

test "a line that the budget could serve today is served today" {
  plan = plan_of(Settings { budget: 200, first_month: january }, [
    line_of(40, [two_years, five_dollars_a_use]),
  ])
  expect summary(plan) == "40 in 2027-01 for $200.00, saving 29240"
  expect proposal(plan).totals.waits.days == 0
}

test "a copy is given up if its price in checkouts saves more" {
  plan = plan_of(Settings { budget: 240, first_month: january }, [
    line_of(40, [two_years, pay_per_use], requests: 2),
  ])
  expect proposal(plan).totals.waits.days <= 1401
}

test "a copy is given up for checkouts that take its price and what was left of the budget" {
  title = line_of(6, [Offer { ..two_years, price: 3.10 }, Offer { ..pay_per_use, price: 1.82 }])
  plan = plan_of(Settings { budget: 8.69, first_month: january, months: 3 }, [title])
  expect summary(plan) == "1 in 2027-01, 3 in 2027-01 for $8.56, saving 477"
}

test "two middling purchases are made if they save more than the best and the cheapest" {
  expect bought(120, four_lines())
    == [(Cell { title: 1, offer: 0, month: 0 }, 1), (Cell { title: 2, offer: 0, month: 0 }, 1)]
  plan = plan_of(Settings { budget: 120, first_month: january, months: 12 }, four_lines())
  expect summary(plan) == "1 in 2027-01, 1 in 2027-01 for $120.00, saving 5410"
}

test "money to spare doesn't buy copies where checkouts end the waiting for less" {
  settings = Settings { budget: each(400, 1000), first_month: january, months: 12 }
  plan = plan_of(settings, [line_of(100, [pay_per_use, metered])])
  expect summary(plan) == "100 in 2027-01 for $400.00, saving 36500"
}

test "two years' readers cost no more than a checkout for each" {
  offers: List<Offer> = [
    Offer { price: 35, terms: Terms { months: 12 } },
    Offer { ..pay_per_use, price: 3 },
  ]
  proposed = proposal(plan_of(Settings { budget: 2000, first_month: january }, [
    line_of(40, offers, requests: 4),
  ]))
  expect proposed.totals.waits.days == 0 and proposed.plan.cost() <= 408
}

test "a mix of copies and checkouts costs no more for a larger budget" {
  settings = Settings { budget: each(205, 500), first_month: january, months: 12 }
  proposed = proposal(plan_of(settings, [line_of(5, [two_years, five_dollars_a_use], requests: 4)]))
  expect proposed.totals.waits.days == 0 and proposed.plan.cost() == 205
  expect proposed.plan.titles[0].offers.map(offer => offer.purchases.values().sum()) == [3, 5]
}

test "nobody waits if the checkouts only fit by using a dearer row too" {
  // January's readers overflow the cheap row's cell. The budget is exactly enough.
  requests: Map<YearMonth, Count> = Map.of_pairs([(january, 60_000), (february, 10), (march, 0)])
  offers: List<Offer> = [
    two_years,
    five_dollars_a_use,
    buying(pay_per_use, january, each(1, 50_000)),
  ]
  title = Title { name: "A", waiting: 70_000, requests, offers }
  var plan = plan_of(Settings { first_month: january }, [title])
  plan.settings.budget = Usd.units(400 * (max_count + 10) + 500 * (130_000 - max_count))
  expect proposal(plan).totals.waits.days == 0
}

test "a row can be suggested more checkouts in all than one cell holds" {
  title = line_of(0, [pay_per_use], requests: 60_000)
  plan = plan_of(Settings { budget: 600_000, first_month: january, months: 3 }, [title])
  expect summary(plan).starts_with("60000 in 2027-01, 60000 in 2027-02, 30000 in 2027-03 for")
}

test "nothing is suggested for the example's book club before April" {
  plan = example()
  proposed = proposal(plan)
  moss = proposed.suggestions.filter(
    suggestion => plan.titles[suggestion.cell.title].name.starts_with("Moss")
  )
  expect moss.map(suggestion => plan.settings.month(suggestion.cell.month)).min() == april
  expect proposed.plan.cost() <= 1000
  expect proposed.suggestions.sum(suggestion => suggestion.days_saved) >= 182_170
}

test "the example is left with at most 1,901 days of waiting" {
  plan = example()
  proposed = proposal(plan)
  expect total_waiting(plan) == 186_191
  expect proposed.plan.cost() <= 1000 and total_waiting(proposed.plan) <= 1901
  expect_every_copy_is_needed_in_its_month(proposed)
}
