import random
import time { YearMonth }
import ./model
import ./plan { Budget, Holding, Offer, Settings, Terms, Usd, max_count }
import ./samples {
  april, buying, date, drawn_plan, february, january, march, may, metered, pay_per_use, plan_of,
  two_titles, two_years,
}

const example: [u8] = embed "../examples/branch.json"

fn proposal(plan: Plan) -> Proposal { propose(plan) else panic("the plan is within its budget") }

fn total_waiting(plan: Plan) -> Int {
  plan.titles.sum(title => forecast.project(plan.settings, title.value).totals.waits.days)
}

fn bought(budget: Budget, titles: [Title]) -> List<(Cell, Int)> {
  plan = plan_of(Settings { budget, first_month: january, months: 12 }, titles)
  proposal(plan).suggestions.map(suggestion => (suggestion.cell, suggestion.copies))
}

test "the money goes to the longer list" {
  titles = [1, 30].map(waiting => Title { name: "A", waiting, offers: [two_years] })
  expect bought(119.99, titles) == [(Cell { title: 1, offer: 0, month: 0 }, 1)]
}

test "a copy is bought for the month that it's needed, and no sooner" {
  title = Title {
    name: "A",
    requests: Map.of_pairs([(march, 1)]),
    holdings: [Holding { copies: 1, last_day: date("2027-06-30") }],
    offers: [metered],
  }

  expect bought(1000, [title]) == [(Cell { title: 0, offer: 0, month: 6 }, 1)]
}

test "a bargain isn't taken if it leaves too little for something much better" {
  titles = [
    Title { name: "A", waiting: 1, offers: [pay_per_use] },
    Title { name: "B", waiting: 30, offers: [two_years] },
  ]
  expect bought(60, titles) == [(Cell { title: 1, offer: 0, month: 0 }, 1)]
}

test "a long list is paid for exactly, up to what a cell holds" {
  waiting = each(5000, 99_999)
  title = Title { name: "A", waiting, offers: [pay_per_use] }
  expect bought(1_000_000, [title]) == [(Cell { title: 0, offer: 0, month: 0 }, waiting)]
}

test "nothing is suggested without money, titles or anyone waiting" {
  expect bought(3.99, [Title { name: "A", waiting: 9, offers: [pay_per_use] }]).is_empty()
  expect bought(100, []).is_empty()
    and bought(100, [Title { name: "A", offers: [metered] }]).is_empty()
  expect propose(two_titles()
      .with_title(1, Title { name: "A", offers: [buying(metered, march, 8)] }))
    is none
}

const two_dollars_a_use = Offer { ..pay_per_use, price: 2 }

// Has one title, which 25 readers ask for in April and nobody does in any other month.
fn book_club(budget: Budget, offer: Offer) -> Plan {
  title = Title { name: "Moss", requests: Map.of_pairs([(april, 25), (may, 0)]), offers: [offer] }
  plan_of(Settings { budget, first_month: january, months: 6 }, [title])
}

// Returns each suggestion's month and copies, and what they cost and save together.
fn summary(plan: Plan) -> Text {
  proposed = proposal(plan)
  purchases = proposed.suggestions.map(
    suggestion => "{suggestion.copies} in {plan.settings.month(suggestion.cell.month)}"
  )
  days = proposed.suggestions.sum(suggestion => suggestion.days_saved)
  "{purchases.join(", ")} for ${proposed.plan.cost() - plan.cost()}, saving {days}"
}

test "checkouts for April's readers are all bought in April" {
  expect summary(book_club(100, two_dollars_a_use)) == "25 in 2027-04 for $50.00, saving 1910"
}

test "checkouts are bought in April even if there aren't enough for everyone" {
  plan = book_club(40, two_dollars_a_use)
  expect summary(plan) == "20 in 2027-04 for $40.00, saving 1588"
  expect proposal(plan).totals.waits.still_waiting == 5
}

test "checkouts that were typed in early stay there" {
  plan = book_club(100, buying(two_dollars_a_use, january, 5))
  expect summary(plan) == "20 in 2027-04 for $40.00, saving 1468"
  expect proposal(plan).plan.titles[0].offers[0].purchases
    == Map.of_pairs([(january, 5), (april, 20)])
}

test "copies that last by date aren't bought to sit on the shelf" {
  expect summary(book_club(2000, two_years)) == "18 in 2027-04 for $1080.00, saving 1910"
}

test "metered copies aren't bought to sit on the shelf" {
  expect summary(book_club(1000, metered)) == "18 in 2027-04 for $495.00, saving 1910"
}

test "each month's checkouts are bought in that month" {
  title = Title {
    name: "A",
    waiting: 10,
    requests: Map.of_pairs([(january, 20)]),
    offers: [two_dollars_a_use],
  }

  expect summary(plan_of(Settings { budget: 200, first_month: january, months: 3 }, [title]))
    == "30 in 2027-01, 20 in 2027-02, 20 in 2027-03 for $140.00, saving 3630"
}

test "the most readers that can ask in a month are all bought for in that month" {
  var plan = book_club(1_000_000, two_dollars_a_use)
  plan.titles[0].edit_value(title => title.requests[april] = max_count)
  expect summary(plan).starts_with("99999 in 2027-04 for $199998.00")
}

test "no copy is moved into a cell that's full" {
  // February's copies have expired by April, so its readers go on waiting.
  offer = Offer { price: 1, terms: Terms { months: 1, checkouts: 1 } }
  title = Title {
    name: "A",
    waiting: 5,
    requests: Map.of_pairs([(april, 25)]),
    offers: [buying(offer, february, max_count)],
  }

  settings = Settings { budget: 100_001, first_month: january, months: 4 }
  expect summary(plan_of(settings, [title])) == "2 in 2027-01 for $2.00, saving 62"
}

test "nothing is suggested for the example's book club before April" {
  plan = Plan.from_json(example)
  proposed = proposal(plan)
  moss = proposed.suggestions.filter(
    suggestion => plan.titles[suggestion.cell.title].name.starts_with("Moss")
  )
  expect moss.map(suggestion => plan.settings.month(suggestion.cell.month)).min() == april
  expect proposed.plan.cost() <= 1000
  expect proposed.suggestions.sum(suggestion => suggestion.days_saved) >= 182_170
}

fn line_of(waiting: Count, offers: [Offer], requests: Count = 0) -> Title {
  Title { name: "A", waiting, requests: Map.of_pairs([(january, requests)]), offers }
}

const five_dollars_a_use = Offer { ..pay_per_use, price: 5 }

// Has 40 readers in line, for a title that's sold by the copy and by the checkout.
fn one_line(by_use: Offer, requests: Count) -> List<Title> {
  [line_of(40, [two_years, by_use], requests)]
}

// The cheapest is the best for its price and the dearest saves the most, but neither is in the best
// plan for $120.
fn four_lines() -> List<Title> {
  [
    line_of(1, [pay_per_use]),
    line_of(10, [two_years]),
    line_of(10, [two_years]),
    line_of(12, [Offer { ..two_years, price: 95 }]),
  ]
}

test "a line that the budget could serve today is served today" {
  plan = plan_of(Settings { budget: 200, first_month: january }, [
    line_of(40, [two_years, five_dollars_a_use]),
  ])
  expect summary(plan) == "40 in 2027-01 for $200.00, saving 29240"
  expect proposal(plan).totals.waits.days == 0
}

test "a copy is given up if its price in checkouts saves more" {
  plan = plan_of(Settings { budget: 240, first_month: january }, [
    line_of(40, [two_years, pay_per_use], requests: 2),
  ])
  expect proposal(plan).totals.waits.days <= 1401
}

test "a copy is given up for checkouts that take its price and what was left of the budget" {
  title = line_of(6, [Offer { ..two_years, price: 3.10 }, Offer { ..pay_per_use, price: 1.82 }])
  plan = plan_of(Settings { budget: 8.69, first_month: january, months: 3 }, [title])
  expect summary(plan) == "1 in 2027-01, 3 in 2027-01 for $8.56, saving 477"
}

test "two middling purchases are made if they save more than the best and the cheapest" {
  expect bought(120, four_lines())
    == [(Cell { title: 1, offer: 0, month: 0 }, 1), (Cell { title: 2, offer: 0, month: 0 }, 1)]
  plan = plan_of(Settings { budget: 120, first_month: january, months: 12 }, four_lines())
  expect summary(plan) == "1 in 2027-01, 1 in 2027-01 for $120.00, saving 5410"
}

test "money to spare doesn't buy copies where checkouts end the waiting for less" {
  settings = Settings { budget: each(400, 1000), first_month: january, months: 12 }
  plan = plan_of(settings, [line_of(100, [pay_per_use, metered])])
  expect summary(plan) == "100 in 2027-01 for $400.00, saving 36500"
}

test "two years' readers cost no more than a checkout for each" {
  offers: List<Offer> = [
    Offer { price: 35, terms: Terms { months: 12 } },
    Offer { ..pay_per_use, price: 3 },
  ]
  proposed = proposal(plan_of(Settings { budget: 2000, first_month: january }, [
    line_of(40, offers, requests: 4),
  ]))
  expect proposed.totals.waits.days == 0 and proposed.plan.cost() <= 408
}

test "a mix of copies and checkouts costs no more for a larger budget" {
  settings = Settings { budget: each(205, 500), first_month: january, months: 12 }
  proposed = proposal(plan_of(settings, [line_of(5, [two_years, five_dollars_a_use], requests: 4)]))
  expect proposed.totals.waits.days == 0 and proposed.plan.cost() == 205
  expect proposed.plan.titles[0].offers.map(offer => offer.purchases.values().sum()) == [3, 5]
}

test "the example is left with at most 1,901 days of waiting" {
  plan = Plan.from_json(example)
  proposed = proposal(plan)
  expect total_waiting(plan) == 186_191
  expect proposed.plan.cost() <= 1000 and total_waiting(proposed.plan) <= 1901
  expect_every_copy_is_needed_in_its_month(proposed)
}

type Few = Int where 0 <= it <= 12
type OneToThree = Int where 1 <= it <= 3
data SmallOffer { price: OneToThree, months: OneToThree?, checkouts: OneToThree?, is_bought: Bool }
data SmallTitle { waiting: Few, requests: Few, offers: [SmallOffer; 2] }

fn small_plan(spare: Few, small: [SmallTitle]) -> Plan {
  titles = small.map(title => Title {
    name: "A",
    waiting: title.waiting,
    requests: Map.of_pairs([(january, title.requests)]),
    offers: title.offers.map(offer => Offer {
      price: Usd.units(70 * offer.price),
      terms: Terms { months: offer.months, checkouts: offer.checkouts },
      purchases: if offer.is_bought { Map.of_pairs([(january, 1)]) } else { Map() },
    }),
  })

  var plan = plan_of(Settings { first_month: january, months: 3 }, titles)
  plan.settings.budget = plan.cost() + Usd.units(100 * spare)
  plan
}

fn with_more(plan: Plan, cell: Cell, more: Int) -> Plan {
  var title = copy plan.titles[cell.title].value
  month = plan.settings.month(cell.month)
  edit offer = title.offers[cell.offer]
  offer.set_copies(month, offer.copies_in(month) + more)
  plan.with_title(cell.title, title)
}

fn expect_suggestions_add_up(plan: Plan, proposed: Proposal) {
  var expected = copy plan
  for suggestion in proposed.suggestions {
    before = total_waiting(expected)
    expected = with_more(expected, suggestion.cell, suggestion.copies)
    expect suggestion.copies > 0 and suggestion.days_saved == before - total_waiting(expected)
  }

  expect proposed.plan == expected
  expect plan.settings.spent + expected.cost() <= plan.settings.budget
  expect proposed.totals.waits.days == total_waiting(expected)
}

test "the suggestions are all that changes, fit the budget and save what they say" (
  spare: Few,
  small: [SmallTitle; 2],
) {
  plan = small_plan(spare, small)
  expect_suggestions_add_up(plan, proposal(plan))
}

test "no suggested copy is needless, and no single copy would do better or add to them" (
  spare: Few,
  small: [SmallTitle; 2],
) {
  plan = small_plan(spare, small)
  proposed = proposal(plan)
  waiting = total_waiting(proposed.plan)
  for suggestion in proposed.suggestions {
    expect total_waiting(with_more(proposed.plan, suggestion.cell, -1)) > waiting
  }

  for at in 0..12 {
    cell = Cell { title: at / 6, offer: at / 3 % 2, month: at % 3 }
    for other in [with_more(plan, cell, 1), with_more(proposed.plan, cell, 1)] {
      if other.remaining_budget() >= 0 { expect total_waiting(other) >= waiting }
    }
  }
}

// Tries every way to spend the budget on one title's cells from `at` on, and keeps the least
// waiting for each cost of the plan.
fn try_cells(plan: Plan, title: Size, at: Size, edit least: Map<Usd, Int>) {
  months = plan.settings.months
  if at == months * plan.titles[title].offers.size {
    waiting = forecast.project(plan.settings, plan.titles[title].value).totals.waits.days
    edit known = least.get_or_insert(plan.cost(), waiting)
    known = min(known, waiting)
    return
  }

  try_cells(plan, title, at + 1, edit least)
  more = with_more(plan, Cell { title, offer: at / months, month: at % months }, 1)
  if more.remaining_budget() >= 0 { try_cells(more, title, at, edit least) }
}

// Tries every way to share the budget among the titles, and every way to spend each one's share.
// Returns the plan's cost and waiting with each.
fn all_outcomes(plan: Plan) -> List<(Usd, Int)> {
  var totals: List<(Usd, Int)> = [(plan.cost(), 0)]
  for title in 0..plan.titles.size {
    var least = Map<Usd, Int>()
    try_cells(plan, title, 0, edit least)
    totals = totals
      .flat_map(
        total => least.map((cost, waiting) => (total.0 + cost - plan.cost(), total.1 + waiting))
      )
      .filter(total => total.0 <= plan.settings.budget)
  }

  totals
}

fn least_waiting(plan: Plan) -> Int {
  all_outcomes(plan).map(total => total.1).min() else panic("buying nothing is possible")
}

// Returns the days that the suggestions save, and the most that any purchases could.
fn saved_and_possible(plan: Plan) -> (Int, Int) {
  before = total_waiting(plan)
  (before - total_waiting(proposal(plan).plan), before - least_waiting(plan))
}

fn random_offer(edit rng: random.Rng) -> SmallOffer {
  SmallOffer {
    price: 1 + rng.below(3),
    months: if rng.below(2) == 0 { none } else { 1 + rng.below(3) },
    checkouts: if rng.below(2) == 0 { none } else { 1 + rng.below(3) },
    is_bought: false,
  }
}

// Has two titles that are each sold in two ways, on any terms.
fn plan_with_any_terms(edit rng: random.Rng) -> Plan {
  small = List.filled_by(2, _ => SmallTitle {
    waiting: rng.below(13),
    requests: rng.below(5),
    offers: [random_offer(edit rng), random_offer(edit rng)],
  })

  small_plan(2 + rng.below(4), small)
}

// Has up to four titles, which are sold by the copy, by the checkout or both. The budget pays for
// only a few copies.
fn plan_with_dear_copies(edit rng: random.Rng) -> Plan {
  titles = List.filled_by(rng.between(1, 4), _ => {
    by_copy = Offer { ..two_years, price: Usd.units(rng.between(250, 700)) }
    by_use = Offer { ..pay_per_use, price: Usd.units(rng.between(90, 200)) }
    choices: List<List<Offer>> = [[by_copy], [by_use], [by_copy, by_use], [by_copy, by_use]]
    line_of(rng.between(1, 12), choices[rng.below(4)], requests: rng.below(2) * rng.below(4))
  })

  budget = Usd.units(rng.between(500, 1100))
  plan_of(
    Settings { budget, first_month: january, months: 3, loan_days: rng.between(5, 21) },
    titles,
  )
}

test "on each small plan, the suggestions save 99% of what the best possible purchases do" {
  set_time_limit(120s)
  var rng = random.new(1)
  has_any_terms = each(true, false)
  for _ in 0..100 {
    plan = if has_any_terms {
      plan_with_any_terms(edit rng)
    } else {
      plan_with_dear_copies(edit rng)
    }

    (saved, possible) = saved_and_possible(plan)
    expect saved <= possible and saved * 100 >= possible * 99
  }
}

// README.md gives this share, the worst in the first 10,000 plans of each kind above.
test "the worst small plan that's been found gets 96.5% of the best saving" {
  short = Offer { price: 0.70, terms: Terms { months: 1, checkouts: 3 } }
  long = Offer { price: 0.70, terms: Terms { months: 3, checkouts: 2 } }
  dear: List<Offer> = [
    Offer { price: 2.10, terms: Terms { checkouts: 3 } },
    Offer { price: 2.10, terms: Terms {} },
  ]
  titles = [line_of(0, [short, long], requests: 3), line_of(1, dear, requests: 2)]
  (saved, possible) =
    saved_and_possible(plan_of(Settings { budget: 3, first_month: january, months: 3 }, titles))
  expect saved >= 389 and possible == 403
}

// Returns what the suggestions cost, and the least that any list with no more waiting does.
fn paid_and_needed(plan: Plan) -> (Usd, Usd) {
  proposed = proposal(plan)
  var no_dearer = copy plan
  no_dearer.settings.budget = proposed.plan.cost()
  as_good = all_outcomes(no_dearer).filter(total => total.1 <= proposed.totals.waits.days)
  (proposed.plan.cost(), as_good.map(total => total.0).min() else panic("the suggestions are one"))
}

// Has one title with a few readers, which is sold in two ways, and far more money than it needs.
fn plan_with_money_to_spare(edit rng: random.Rng) -> Plan {
  offers = List.filled_by(2, at => {
    SmallOffer { months, checkouts, .. } = random_offer(edit rng)
    if at == 0 and rng.chance(0.6) {
      Offer { ..pay_per_use, price: Usd.units(rng.between(90, 200)) }
    } else {
      Offer { price: Usd.units(rng.between(150, 500)), terms: Terms { months, checkouts } }
    }
  })

  plan_of(
    Settings { budget: 1000, first_month: january, months: 3, loan_days: rng.between(5, 21) },
    [line_of(rng.below(4), offers, requests: rng.below(3))],
  )
}

test "on each small plan, no other list leaves the same waiting for less" {
  set_time_limit(120s)
  var rng = random.new(3)
  has_money_to_spare = each(true, false)
  for _ in 0..100 {
    plan = if has_money_to_spare {
      plan_with_money_to_spare(edit rng)
    } else {
      plan_with_any_terms(edit rng)
    }

    (paid, needed) = paid_and_needed(plan)
    expect paid == needed
  }
}

// README.md gives this price, the worst in the first 10,000 plans of each of the three kinds above.
test "the dearest small plan that's been found costs 29% more than it has to" {
  offers: List<Offer> = [
    Offer { price: 4.10, terms: Terms { months: 1, checkouts: 2 } },
    Offer { price: 4.41, terms: Terms { checkouts: 2 } },
  ]
  settings = Settings { budget: 1000, first_month: january, months: 3, loan_days: 12 }
  (paid, needed) = paid_and_needed(plan_of(settings, [line_of(3, offers, requests: 1)]))
  expect paid <= 16.71 and needed == 12.92
}

// Tries each suggestion with one copy fewer, and with that copy in each later month.
fn expect_every_copy_is_needed_in_its_month(proposed: Proposal) {
  settings = proposed.plan.settings
  waiting = total_waiting(proposed.plan)
  for suggestion in proposed.suggestions {
    cell = suggestion.cell
    offer = proposed.plan.titles[cell.title].offers[cell.offer]
    without = with_more(proposed.plan, cell, -1)
    expect total_waiting(without) > waiting
    for month in cell.month + 1..settings.months {
      if offer.copies_in(settings.month(month)) == max_count { continue }
      expect total_waiting(with_more(without, Cell { ..cell, month }, 1)) > waiting
    }
  }
}

fn expect_no_copy_is_worth_adding(plan: Plan) {
  waiting = total_waiting(plan)
  for title, entry in plan.titles {
    for offer in 0..entry.offers.size {
      for month in 0..plan.settings.months {
        more = with_more(plan, Cell { title, offer, month }, 1)
        if more.remaining_budget() >= 0 { expect total_waiting(more) >= waiting }
      }
    }
  }
}

test "a copy that saves waiting is bought even if two would save none" {
  title = Title {
    name: "A",
    requests: Map.of_pairs([(january, 16)]),
    holdings: [Holding { copies: 2, last_day: date("2027-03-01") }],
    offers: [
      buying(Offer { price: 5, terms: Terms { months: 1 } }, april, 1),
      Offer { price: 2, terms: Terms { months: 2 } },
    ],
  }

  settings = Settings { budget: 97, first_month: january, months: 4, loan_days: 38 }
  plan = plan_of(settings, [title])
  expect_no_copy_is_worth_adding(proposal(plan).plan)

  // Trading leaves no money for another copy, so it's buying greedily that meets this case.
  var search = Search.new(Draft.start(plan) else panic("the plan is within its budget"))
  search.spend(each(Ranking.all))
  expect_no_copy_is_worth_adding(search.draft.plan)
}

// Demand comes and goes, and the owned and typed copies can end in any month.
fn uneven_title(edit rng: random.Rng, settings: Settings) -> Title {
  var title = Title { name: "A", waiting: rng.below(2) * rng.below(40) }
  for _ in 0..rng.between(1, 4) {
    title.requests[settings.month(rng.below(settings.months))] = rng.below(2) * rng.below(40)
  }

  for _ in 0..rng.below(3) {
    last_day = settings.month(rng.below(settings.months)).first_day()
    title.holdings.push(Holding {
      copies: rng.between(1, 4),
      last_day: if rng.chance(0.5) { none } else { last_day },
      checkouts_left: if rng.chance(0.5) { none } else { rng.below(6) },
    })
  }

  for _ in 0..rng.between(1, 3) {
    terms = Terms {
      months: if rng.chance(0.5) { none } else { rng.between(1, 6) },
      checkouts: if rng.chance(0.4) { none } else { rng.between(1, 3) },
    }

    var offer = Offer { price: Usd.units(100 * rng.between(1, 5)), terms }
    for _ in 0..rng.below(3) {
      offer.set_copies(settings.month(rng.below(settings.months)), rng.below(4))
    }

    title.offers.push(offer)
  }

  title
}

fn uneven_plan(edit rng: random.Rng) -> Plan {
  settings = Settings {
    first_month: january,
    months: rng.between(2, 9),
    loan_days: rng.between(7, 45),
  }

  var plan =
    plan_of(settings, List.filled_by(rng.between(1, 2), _ => uneven_title(edit rng, settings)))
  plan.settings.budget = plan.cost() + Usd.units(100 * rng.below(200))
  plan
}

test "no suggested copy could wait for a later month or be dropped, and none is worth adding" (
  seed: u64,
) {
  set_time_limit(120s)
  var rng = random.new(seed)
  for _ in 0..20 {
    plan = uneven_plan(edit rng)
    proposed = proposal(plan)
    expect_every_copy_is_needed_in_its_month(proposed)
    expect_no_copy_is_worth_adding(proposed.plan)
    expect_suggestions_add_up(plan, proposed)
  }
}

fn modeled_waits(plan: Plan) -> List<forecast.Waits> {
  plan.titles.map(title => model.forecast_of(plan.settings, title.value).totals.waits)
}

test "on real dates, the suggestions keep their rules and do what a model says" (seed: u64) {
  set_time_limit(120s)
  var rng = random.new(seed)
  var plan = drawn_plan(edit rng, 6)
  plan.settings.spent = Usd.units(rng.below(2) * rng.below(6000))
  plan.settings.budget = plan.settings.spent + plan.cost() + Usd.units(rng.below(6000))
  proposed = proposal(plan)
  expect_every_copy_is_needed_in_its_month(proposed)
  expect_no_copy_is_worth_adding(proposed.plan)
  expect_suggestions_add_up(plan, proposed)

  (before, after) = (modeled_waits(plan), modeled_waits(proposed.plan))
  expect proposed.totals.waits.still_waiting == after.sum(waits => waits.still_waiting)
  expect proposed.suggestions.sum(suggestion => suggestion.days_saved)
    == before.sum(waits => waits.days) - after.sum(waits => waits.days)
}

// Adds a pay-per-use license to each title, and sets the budget to what's typed and a checkout for
// every reader.
fn with_money_for_everyone(take plan: Plan, edit rng: random.Rng) -> Plan {
  var budget = plan.cost()
  for at, waits in modeled_waits(plan) {
    offer = Offer { ..pay_per_use, price: Usd.units(rng.between(1, 500)) }
    plan.titles[at].edit_value(
      title => title.offers.insert(rng.below(title.offers.size + 1), offer)
    )
    budget += offer.price * waits.readers
  }

  plan.settings.budget = budget
  plan
}

test "nobody waits if the budget would pay for a checkout for every reader" (seed: u64) {
  set_time_limit(120s)
  var rng = random.new(seed)
  by_copy = Offer { ..two_years, price: Usd.units(rng.between(500, 6000)) }
  long_line = plan_of(Settings { first_month: january }, [line_of(rng.below(60), [by_copy])])
  for drawn in [drawn_plan(edit rng, 8), long_line] {
    plan = with_money_for_everyone(drawn, edit rng)
    proposed = proposal(plan)
    expect modeled_waits(proposed.plan).all(waits => waits.days == 0)
    expect_every_copy_is_needed_in_its_month(proposed)
    expect_suggestions_add_up(plan, proposed)
  }
}

// Returns what the fewest checkouts on the title's cheapest pay-per-use license cost, if they're to
// leave no waiting in the model. No month is better for them than the first.
fn cost_by_use(settings: Settings, title: Title) -> Usd? {
  price =
    try title.offers.filter(offer => offer.terms.is_pay_per_use()).map(offer => offer.price).min()
  var fewest = 0, enough = model.forecast_of(settings, title).totals.waits.readers
  while fewest < enough {
    checkouts = (fewest + enough) / 2
    var offer = copy pay_per_use
    offer.set_copies(settings.first_month, checkouts)
    waits =
      model.forecast_of(settings, Title { ..title, offers: title.offers + [offer] }).totals.waits
    if waits.days == 0 { enough = checkouts } else { fewest = checkouts + 1 }
  }

  price * enough
}

fn expect_no_title_costs_more_than_by_use(typed: Plan, suggested: Plan) {
  for at, title in typed.titles {
    most = cost_by_use(typed.settings, title.value) else continue
    expect suggested.titles[at].cost() - title.cost() <= most
  }
}

test "whatever the budget, no title costs more than ending its waiting by pay per use" (seed: u64) {
  set_time_limit(120s)
  var rng = random.new(seed)
  for drawn in [drawn_plan(edit rng, 8), uneven_plan(edit rng)] {
    var plan = with_money_for_everyone(drawn, edit rng)
    for_everyone = (plan.settings.budget - plan.cost()).units
    for cents in [
      rng.between(0, for_everyone / 4),
      rng.between(0, for_everyone),
      10 * for_everyone,
    ] {
      plan.settings.budget = plan.cost() + Usd.units(cents)
      expect_no_title_costs_more_than_by_use(plan, proposal(plan).plan)
    }
  }
}

// Trading seldom leaves such a title, so this begins from what buying greedily left.
test "a title that trading leaves dearer than pay per use is switched to it" (seed: u64) {
  set_time_limit(120s)
  var rng = random.new(seed)
  var plan = with_money_for_everyone(drawn_plan(edit rng, 8), edit rng)
  plan.settings.budget -= Usd.units(rng.between(0, plan.remaining_budget().units))
  start = Search.new(Draft.start(plan) else panic("the plan is within its budget"))
  var search = copy start
  search.spend(:days)
  before = search.total_waiting()

  search.stop_overpaying(search.menus(start))
  expect_no_title_costs_more_than_by_use(plan, search.draft.plan)
  expect_no_copy_is_worth_adding(search.draft.plan)
  expect total_waiting(search.draft.plan) <= before
}

test "nobody waits if the checkouts only fit by using a dearer row too" {
  // January's readers overflow the cheap row's cell. The budget is exactly enough.
  requests: Map<YearMonth, Count> = Map.of_pairs([(january, 60_000), (february, 10), (march, 0)])
  offers: List<Offer> = [
    two_years,
    five_dollars_a_use,
    buying(pay_per_use, january, each(1, 50_000)),
  ]
  title = Title { name: "A", waiting: 70_000, requests, offers }
  var plan = plan_of(Settings { first_month: january }, [title])
  plan.settings.budget = Usd.units(400 * (max_count + 10) + 500 * (130_000 - max_count))
  expect proposal(plan).totals.waits.days == 0
}

// Repeating the best purchases for a small plan is one way to buy for a larger one.
test "a plan with more titles or longer lines does at least as well for its size" {
  set_time_limit(120s)
  (dollars, months, titles, waiting) = each(
    (200, 24, one_line(five_dollars_a_use, 0), 0),
    (240, 24, one_line(pay_per_use, 2), 1401),
    (120, 12, four_lines(), 6635),
  )
  (repeats, scale) = each((25, 1), (1, 10), (1, 2000), (3, 50))
  scaled = titles.map(
    title => line_of(title.waiting * scale, title.offers, title.requests[january] * scale)
  )
  budget = Usd.units(100 * dollars * repeats * scale)
  plan = plan_of(
    Settings { budget, first_month: january, months },
    List.filled(repeats, scaled).flat_map(part => part),
  )
  expect proposal(plan).totals.waits.days <= waiting * repeats * scale
}

// These were recorded from the search that only bought greedily, for the plans below.
const greedy_waiting: List<Int> = [
  140, 105, 8872, 18402, 2330, 0, 1382, 1122, 36, 0, 0, 0, 0, 0, 4, 50, 1157, 14933, 0, 0, 571, 0,
  0, 0, 0, 26120, 0, 0, 767, 299, 0, 0, 0, 728, 0, 0, 6367, 0, 0, 0, 8095, 0, 3703, 19, 0, 0, 90, 0,
  0, 0, 0, 240, 0, 0, 0, 0, 0, 0, 3246, 0, 814, 0, 0, 32, 21, 0, 0, 789, 365, 0, 2229, 0, 0, 8471,
  0, 0, 0, 0, 0, 0,
]

test "no plan is left with more waiting than buying greedily left" {
  set_time_limit(120s)
  var rng = random.new(2)
  for waiting in greedy_waiting {
    expect proposal(uneven_plan(edit rng)).totals.waits.days <= waiting
  }
}

test "a library with many titles like the example's does as well for each" {
  set_time_limit(120s)
  var plan = Plan.from_json(example)
  plan.titles = List.filled(75, plan.titles).flat_map(titles => titles)
  plan.settings.budget = 75_000
  expect proposal(plan).totals.waits.days <= 75 * 1901
}

test "a row can be suggested more checkouts in all than one cell holds" {
  title = line_of(0, [pay_per_use], requests: 60_000)
  plan = plan_of(Settings { budget: 600_000, first_month: january, months: 3 }, [title])
  expect summary(plan).starts_with("60000 in 2027-01, 60000 in 2027-02, 30000 in 2027-03 for")
}

test "the suggestions keep their rules when the lines and the cells are as large as they can be" (
  seed: u64,
) {
  set_time_limit(120s)
  var rng = random.new(seed)
  var plan = drawn_plan(edit rng, 3)
  for edit frozen in plan.titles {
    frozen.edit_value(title => {
      title.waiting = rng.below(2) * max_count
      title.requests[plan.settings.first_month] = rng.between(1, 3) * 33_333
      for edit offer in title.offers {
        if rng.chance(0.3) {
          offer.set_copies(plan.settings.first_month, max_count - rng.below(2))
        }
      }
    })
  }

  plan.settings.budget = plan.cost() + Usd.units(rng.below(100_000_000))
  proposed = proposal(plan)
  expect_every_copy_is_needed_in_its_month(proposed)
  expect_suggestions_add_up(plan, proposed)
}
