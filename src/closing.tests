import random
import time { YearMonth }
import ./holding { listed_batches, row_of }
import ./model
import ./plan { Terms, max_count }
import ./samples {
  buying, date, drawn_plan, february, january, march, may, metered, pay_per_use, plan_of, two_years,
}

const year = Settings { budget: 500, first_month: january, months: 12 }

fn rows_after_move(title: Title) -> List<Holding> {
  move_on(plan_of(year, [title])).titles[0].holdings
}

test "the month's purchases become owned copies, and later ones stay in the table" {
  offer = Offer { ..two_years, purchases: Map.of_pairs([(january, 2), (march, 1)]) }
  out = Batch { copies: 2, due: date("2027-02-12") }
  expect move_on(plan_of(year, [Title { name: "A", waiting: 10, offers: [offer] }]))
    == plan_of(Settings { ..year, first_month: february, spent: 120, last_closed: january }, [
      Title {
        name: "A",
        waiting: 6,
        holdings: [row_of([out], date("2028-12-31"))],
        offers: [buying(two_years, march, 1)],
      },
    ])
}

test "each copy keeps the checkouts that it has left" {
  [row] = rows_after_move(Title { name: "A", waiting: 4, offers: [buying(metered, january, 3)] })
    else panic("there's one row")
  expect row.all_batches() == [
    Batch { copies: 2, checkouts_left: 25 },
    Batch { copies: 1, checkouts_left: 24, due: date("2027-02-12") },
  ]
}

test "a copy that's due on the new first day is free" {
  title = Title { name: "A", waiting: 1, holdings: [Holding(copies: 1)] }
  (loan_days, copies_out) = each((30, 0), (31, 0), (32, 1))
  row = move_on(plan_of(Settings { ..year, loan_days }, [title])).titles[0].holdings[0]
  expect listed_batches(row).size == copies_out and row.copies_out(date("2027-02-01")) == copies_out
}

test "a purchase that has ended leaves no row, and its whole cost is spent" {
  offers: List<Offer> = [
    buying(Offer { price: 10, terms: Terms { months: 1 } }, january, 1),
    buying(pay_per_use, january, 3),
  ]
  moved = move_on(plan_of(year, [Title { name: "A", waiting: 9, offers }]))
  expect moved.titles[0].holdings.is_empty() and moved.settings.spent == 22
}

test "a joined row still uses up its highest row's copies first" {
  requests: Map<YearMonth, Count> = Map.of_pairs([(february, 1), (may, 3)])
  holdings = [3, 26].map(checkouts_left => Holding(copies: 1, checkouts_left: checkouts_left))
  moved = move_on(plan_of(year, [Title { name: "A", requests, holdings }]))
  expect moved.titles[0].holdings.size == 1

  // If the fuller copy were lent first, both would last until June, and nobody would wait in May.
  months = forecast.project(moved.settings, moved.titles[0].value).months
  expect future(months[..4]) == [(1, 0, 0), (1, 0, 0), (1, 0, 1), (2, 1, 0)]
}

test "a joined row adds its copies' days on the shelf together" {
  settings = Settings { ..year, months: 1, loan_days: 40 }
  holdings = List.filled(2, Holding(copies: 1))
  moved = move_on(plan_of(settings, [Title { name: "A", holdings }]))
  expect forecast.project(moved.settings, moved.titles[0].value).totals.unused == 1
}

test "rows with too many copies for one stay where they are, while other kinds are joined" {
  (many, one) = each(
    (Holding(copies: max_count), Holding(copies: 1)),
    (Holding(copies: max_count, checkouts_left: 2), Holding(copies: 1, checkouts_left: 5)),
    (Holding.pay_per_use(max_count), Holding.pay_per_use(1)),
  )
  dated = Holding(copies: 1, last_day: date("2028-12-31"))
  expect rows_after_move(Title { name: "A", holdings: [one, dated, many, dated, one] })
    == [one, Holding(2, dated.last_day), many, one]
}

test "checkouts that the month used up don't count toward a row's limit" {
  offers = [buying(pay_per_use, january, 5)]
  title = Title { name: "A", waiting: 5, holdings: [Holding.pay_per_use(max_count)], offers }
  expect rows_after_move(title) == [Holding.pay_per_use(max_count)]
}

test "a move can reach each limit, and is refused if it would pass one" {
  requests: Map<YearMonth, Count> = Map.of_pairs([(january, 1)])
  full = move_on(plan_of(year, [
    Title { name: "A" },
    Title { name: "B", waiting: max_count - 1, requests },
  ]))
  expect move_on(full) fails :waiting_list("B")

  offer = Offer {
    ..pay_per_use,
    price: 0.01,
    purchases: Map.of_pairs([(january, 1), (february, 1)]),
  }

  dear = move_on(plan_of(Settings { ..year, spent: 999_999_999.98 }, [
    Title { name: "A", offers: [offer] },
  ]))
  expect move_on(dear) fails :spent

  late = move_on(plan_of(Settings { first_month: YearMonth { year: 2999, month: 11 } }, []))
  expect move_on(late) fails :first_month
}

fn future(months: [forecast.MonthForecast]) -> List<(Int, Int, Int)> {
  months.map(month => (month.checkouts, month.waiting_at_end, month.copies_expiring))
}

// Buys a copy or two of the same kind in most months, for about as many readers as they can serve.
fn topped_up_title(edit rng: random.Rng, settings: Settings) -> Title {
  var offer = Offer { price: 1, terms: Terms { checkouts: rng.between(2, 6) } }
  var requests = Map<YearMonth, Count>()
  for index in 0..settings.months {
    offer.set_copies(settings.month(index), rng.below(3))
    requests[settings.month(index)] = rng.below(7)
  }

  holdings = List.filled_by(
    rng.below(3),
    _ => Holding(copies: rng.between(1, 3), checkouts_left: rng.below(8)),
  )

  Title { name: "Topped up", requests, holdings, offers: [offer] }
}

// Moves a drawn plan on several times, and now and then changes the length of a loan in between.
fn for_each_move(seed: u64, check: fn(Plan, Plan)) {
  var rng = random.new(seed)
  var plan = drawn_plan(edit rng, 14)
  plan.titles.push(Frozen.of(topped_up_title(edit rng, plan.settings)))
  for _ in 0..8 {
    if plan.settings.first_month == YearMonth { year: 2999, month: 12 } { return }
    moved = move_on(plan)
    check(plan, moved)
    plan = moved
    if rng.chance(0.3) { plan.settings.loan_days = rng.between(1, 90) }
  }
}

test "moving on never changes the future, or what's left of the budget" (seed: u64) {
  set_time_limit(120s)
  for_each_move(seed, (plan, moved) => {
    expect moved.remaining_budget() == plan.remaining_budget()
    expect Plan.from_json(moved.to_json()) == moved
    for at, title in plan.titles {
      before = forecast.project(plan.settings, title.value).months
      after = forecast.project(moved.settings, moved.titles[at].value)
      expect future(before[1..]) == future(after.months[..before.size - 1])
      expect after == model.forecast_of(moved.settings, moved.titles[at].value)
    }
  })
}

test "a move leaves the copies that a model of single readers and copies does" (seed: u64) {
  set_time_limit(120s)
  for_each_move(seed, (plan, moved) => {
    for at, title in plan.titles {
      expect model.rows_entered(moved.titles[at].value)
        == model.rows_after_a_month(plan.settings, title.value)
    }
  })
}
