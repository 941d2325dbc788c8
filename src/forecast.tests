import random
import time { YearMonth }
import ./holding { Batch, Holding, row_of }
import ./lending { LoanDays }
import ./model
import ./plan { Offer, Terms }
import ./samples { buying, date, drawn_plan, february, january, march, pay_per_use, two_years }

const quarter = Settings { first_month: january, months: 3, loan_days: 21 }  // 90 days

test "with no copies, everyone is still waiting at the end" {
  title = Title { name: "A", waiting: 10, requests: Map.of_pairs([(march, 1)]) }
  result = project(quarter, title)
  expect result.totals == Totals { waits: Waits { readers: 11, days: 916, still_waiting: 11 } }
  expect result.months.map(month => month.waiting_at_end) == [10, 10, 11]
  expect result.months.map(month => month.waits.average()) == [90, none, 16]
}

test "a copy that expires by date leaves the rest of the list waiting" {
  holdings = [Holding(copies: 1, last_day: date("2027-02-28"))]
  result = project(quarter, Title { name: "A", waiting: 5, holdings })
  expect result.totals.waits == Waits { readers: 5, days: 21 + 42 + 2 * 90, still_waiting: 2 }
  expect result.months.map(month => month.checkouts) == [2, 1, 0]
  expect result.months.map(month => month.copies_expiring) == [0, 1, 0]
}

test "copies that are metered expire one by one, at their last checkouts" {
  holdings = [Holding(copies: 2, checkouts_left: 2)]
  title = Title { name: "A", waiting: 3, requests: Map.of_pairs([(march, 1)]), holdings }
  expect project(quarter, title).months.map(month => month.copies_expiring) == [1, 0, 1]
}

test "checkouts are unused if they expire, and left over if they outlast the forecast" {
  offer = Offer { price: 1, terms: Terms { months: 2, checkouts: 10 } }
  expiring = project(quarter, Title { name: "A", waiting: 1, offers: [buying(offer, february, 1)] })
  expect expiring.months.map(month => month.unused) == [0, 0, 9]
  expect (expiring.totals.unused, expiring.totals.left_over) == (9, 0)

  lasting = project(quarter, Title { name: "A", waiting: 1, offers: [buying(offer, march, 1)] })
  expect (lasting.totals.unused, lasting.totals.left_over) == (0, 9)
}

test "time on the shelf counts as unused checkouts" {
  title = Title { name: "A", waiting: 1, offers: [buying(two_years, january, 1)] }
  expect project(quarter, title).months.map(month => month.unused) == [0, 1, 2]
}

test "a copy that's on loan is lent again on the day that it's due, and isn't idle until then" {
  holdings = [row_of([Batch { copies: 1, due: date("2027-03-01") }])]
  result = project(quarter, Title { name: "A", waiting: 1, holdings })
  expect result.totals == Totals { waits: Waits { readers: 1, days: 59 } }
}

test "a copy that expires while it's on loan is never lent again" {
  out = Batch { copies: 1, checkouts_left: 5, due: date("2027-02-12") }
  holdings = [row_of([out], date("2027-01-31"))]
  result = project(quarter, Title { name: "A", waiting: 1, holdings })
  expect result.months.map(month => (month.checkouts, month.copies_expiring, month.unused))
    == [(0, 1, 5), (0, 0, 0), (0, 0, 0)]
}

test "a row's copies add their days on the shelf together, whenever they came back" {
  // They're idle for 10 and 11 days.
  batches = ["2027-03-22", "2027-03-21"].map(due => Batch { copies: 1, due: date(due) })
  expect project(quarter, Title { name: "A", holdings: [row_of(batches)] }).totals.unused == 1
}

test "a row's lower ranks are used up first, and the copies of one rank take turns" {
  (ranks, expiring) = each(([0, 0, 0], [0, 0, 0]), ([0, 1, 1], [1, 0, 0]), ([0, 0, 1], [0, 1, 1]))
  batches =
    List.filled_by(3, at => Batch { copies: 1, checkouts_left: [1, 2, 9][at], rank: ranks[at] })
  title = Title { name: "A", requests: Map.of_pairs([(january, 1)]), holdings: [row_of(batches)] }
  expect project(quarter, title).months.map(month => month.copies_expiring) == expiring
}

test "paying per use serves readers all at once, and has no copies to expire" {
  title = Title { name: "A", waiting: 7, offers: [buying(pay_per_use, february, 10)] }
  result = project(quarter, title)
  expect result.totals == Totals { waits: Waits { readers: 7, days: 7 * 31 }, left_over: 3 }
  expect result.months.all(month => month.copies_expiring == 0)
}

type Few = Int where 0 <= it <= 9
type OneToThree = Int where 1 <= it <= 3
data SmallPurchase { month: OneToThree, copies: OneToThree, months: OneToThree?, uses: OneToThree? }

test "the months add up to the totals, and no reader or checkout goes missing" (
  waiting: Few,
  requests: Few,
  purchases: List<SmallPurchase>,
  loan_days: LoanDays,
) {
  offers = purchases.map(
    purchase => buying(
      Offer { price: 1, terms: Terms { months: purchase.months, checkouts: purchase.uses } },
      quarter.month(purchase.month - 1),
      purchase.copies,
    )
  )
  title = Title { name: "A", waiting, requests: Map.of_pairs([(january, requests)]), offers }
  Forecast { months, totals } = project(Settings { ..quarter, loan_days }, title)

  served = months.sum(month => month.checkouts)
  expect served + totals.waits.still_waiting == waiting + 3 * requests
  expect months[2].waiting_at_end == totals.waits.still_waiting
  expect totals.unused == months.sum(month => month.unused)
  expect totals.waits == Waits {
    readers: months.sum(month => month.waits.readers),
    days: months.sum(month => month.waits.days),
    still_waiting: months.sum(month => month.waits.still_waiting),
  }

  if purchases.all(purchase => purchase.uses is not none) {
    bought = purchases.sum(purchase => purchase.copies * (purchase.uses else 0))
    expect served + totals.unused + totals.left_over == bought
  }
}

// Loans last a day and the line never empties, so one copy makes a checkout on each of its days.
fn days_lent(year: Int, first: Int, title: Title) -> List<Size> {
  settings = Settings { first_month: YearMonth { year, month: first }, months: 5, loan_days: 1 }
  project(settings, Title { ..title, waiting: 999 }).months.map(month => month.checkouts)
}

test "a license that's bought in December ends with February, however long that is" {
  for (year, days) in [(2027, 28), (2028, 29), (2100, 28), (2400, 29)] {
    december = YearMonth { year: year - 1, month: 12 }
    offers = [buying(Offer { price: 1, terms: Terms { months: 3 } }, december, 1)]
    expect days_lent(year - 1, 11, Title { name: "A", offers }) == [0, 31, 31, days, 0]
  }
}

test "an owned copy whose last day is near a leap day lends through that day" {
  for (last_day, days) in [
    ("2028-01-31", [0, 0]),
    ("2028-02-01", [1, 0]),
    ("2028-02-28", [28, 0]),
    ("2028-02-29", [29, 0]),
    ("2028-03-01", [29, 1]),
  ] {
    holdings = [Holding(copies: 1, last_day: date(last_day))]
    expect days_lent(2028, 2, Title { name: "A", holdings })[..2] == days
  }
}

test "the whole forecast agrees with a model of single readers and copies on real dates" (
  seed: u64,
) {
  set_time_limit(120s)
  var rng = random.new(seed)
  for most_months in [3, 6, 14, 60] {
    plan = drawn_plan(edit rng, most_months)
    for title in plan.titles {
      expect project(plan.settings, title.value) == model.forecast_of(plan.settings, title.value)
    }
  }
}
