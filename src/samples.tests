// Plans for the other tests to share.
import random { Rng }
import time { Date, YearMonth }
import ./holding { Batch, Holding, row_of }
import ./model { month_after }
import ./plan { Budget, Count, Offer, Plan, Settings, Terms, Title, Usd }

pub const january = YearMonth { year: 2027, month: 1 }
pub const february = YearMonth { year: 2027, month: 2 }
pub const march = YearMonth { year: 2027, month: 3 }
pub const april = YearMonth { year: 2027, month: 4 }
pub const may = YearMonth { year: 2027, month: 5 }

pub const two_years = Offer { price: 60, terms: Terms { months: 24 } }
pub const metered = Offer { price: 27.50, terms: Terms { checkouts: 26 } }
pub const pay_per_use = Offer { price: 4, terms: Terms { checkouts: 1 } }

pub fn date(text: Str) -> Date { Date.read(text) else panic("that's a date") }

pub fn buying(offer: Offer, month: YearMonth, copies: Int) -> Offer {
  Offer { ..offer, purchases: Map.of_pairs([(month, copies)]) }
}

pub fn plan_of(settings: Settings, titles: [Title]) -> Plan {
  Plan { settings, titles: titles.map(title => Frozen.of(title)) }
}

const example_file: [u8] = embed "../examples/branch.json"

pub fn example() -> Plan { Plan.from_json(example_file) }

pub fn two_titles() -> Plan {
  plan_of(Settings { budget: 200, first_month: january, months: 12 }, [
    Title {
      name: "The Salt Road",
      isbn: "9780000000019",
      waiting: 20,
      requests: Map.of_pairs([(january, 3)]),
      holdings: [Holding(copies: 1, last_day: date("2027-03-15"))],
      offers: [two_years, pay_per_use],
    },
    Title { name: "Night Ferry", waiting: 4, offers: [metered] },
  ])
}

pub fn four_waiting() -> Title { Title { name: "A", waiting: 4, offers: [two_years] } }

// Has the twelve months of 2027.
pub fn year_plan(titles: [Title], budget: Budget = 500) -> Plan {
  plan_of(Settings { budget, first_month: january, months: 12 }, titles)
}

fn one_of<T: Copy>(edit rng: Rng, choices: [T]) -> T { choices[rng.below(choices.size)] }

// A forecast can begin in any month, and often takes in a February of 2028 or 2400, which are leap
// years, or of 2100, which isn't.
fn drawn_settings(edit rng: Rng, most_months: Int) -> Settings {
  any_year = rng.between(2000, 2999)
  year = one_of(edit rng, [2000, 2027, 2028, 2099, 2100, 2399, 2400, 2999, any_year])
  any_length = rng.between(1, 365)
  Settings {
    first_month: YearMonth { year, month: rng.between(1, 12) },
    months: rng.between(1, most_months),
    loan_days: one_of(edit rng, [1, 7, 14, 21, 28, 29, 30, 31, any_length]),
  }
}

// Returns a month of the forecast, or one up to `margin` months before or after it.
fn drawn_month(edit rng: Rng, settings: Settings, margin: Int) -> YearMonth {
  month_after(settings.first_month, rng.between(-margin, settings.months - 1 + margin))
}

fn drawn_date(edit rng: Rng, settings: Settings) -> Date {
  last_of_month = drawn_month(edit rng, settings, 1).last_day()
  any_day = rng.between(1, 31)
  last_of_month.with_day(one_of(edit rng, [1, 31, any_day]))
}

// The copies can differ by many checkouts, and be out for longer than a loan now lasts.
fn drawn_batches(edit rng: Rng, settings: Settings) -> List<Batch> {
  is_metered = rng.chance(0.6)
  ranks = if is_metered { rng.between(1, 3) } else { 1 }
  batches = List.filled_by(rng.between(1, 4), _ => Batch {
    copies: rng.between(1, 3),
    checkouts_left: if is_metered { rng.below(8) } else { none },
    due: if rng.chance(0.3) { none } else { drawn_date(edit rng, settings) },
    rank: rng.below(ranks),
  })

  batches.sorted_by(batch => batch.rank)
}

fn drawn_holding(edit rng: Rng, settings: Settings) -> Holding {
  if rng.chance(0.1) { return Holding.pay_per_use(rng.below(12)) }
  last_day = if rng.chance(0.3) { none } else { some(drawn_date(edit rng, settings)) }
  if rng.chance(0.3) { return row_of(drawn_batches(edit rng, settings), last_day) }
  Holding(
    copies: rng.between(1, 3),
    last_day: last_day,
    checkouts_left: if rng.chance(0.5) { none } else { rng.below(8) },
  )
}

fn drawn_offer(edit rng: Rng, settings: Settings) -> Offer {
  terms = Terms {
    months: if rng.chance(0.4) { none } else { one_of(edit rng, [1, 2, 3, 6, 12, 24, 1200]) },
    checkouts: if rng.chance(0.4) { none } else { one_of(edit rng, [1, 1, 2, 5, 26]) },
  }

  var offer = Offer { price: Usd.units(rng.between(1, 900)), terms }
  for _ in 0..rng.below(4) {
    month = drawn_month(edit rng, settings, 0)
    offer.purchases[month] = rng.between(1, 4)
  }

  offer
}

fn drawn_title(edit rng: Rng, settings: Settings, name: Str) -> Title {
  var requests = Map<YearMonth, Count>()
  for _ in 0..rng.below(4) {
    month = drawn_month(edit rng, settings, 2)
    requests[month] = rng.below(one_of(edit rng, [1, 4, 12, 70]))
  }

  Title {
    name,
    isbn: if rng.chance(0.5) { "" } else { "978{rng.below(1_000_000).zero_pad(10)}" },
    waiting: rng.below(2) * rng.below(40),
    requests,
    holdings: List.filled_by(rng.below(4), _ => drawn_holding(edit rng, settings)),
    offers: List.filled_by(rng.below(4), _ => drawn_offer(edit rng, settings)),
  }
}

// Has up to three titles, and no budget.
pub fn drawn_plan(edit rng: Rng, most_months: Int) -> Plan {
  settings = drawn_settings(edit rng, most_months)
  titles = List.filled_by(rng.between(1, 3), at => drawn_title(edit rng, settings, "Book {at + 1}"))
  plan_of(settings, titles)
}
