// What the librarian has entered, which is also what the plan's file holds.
import json { Json }
import time { Date, YearMonth }
import ./holding { Holding }
import ./lending { LoanDays }

// These ranges are far beyond a library's needs. They keep each entry within a cell of the table,
// and each date within the calendar.
pub type Usd = Decimal(2)
pub type Price = Usd where 0.01 <= it <= 99_999.99
pub type Budget = Usd where 0 <= it <= 999_999_999.99
pub const max_count = 99_999
pub type Count = Int where 0 <= it <= max_count
pub type Quantity = Int where 1 <= it <= max_count
pub type LicenseMonths = Int where 1 <= it <= 1200
pub type ForecastMonths = Int where 1 <= it <= 60
pub type FirstMonth = YearMonth where 2000 <= it.year <= 2999
pub type Name = Text where not it.is_blank(), "can't be blank"

// The limits on each copy. It ends at whichever comes first, and with neither it never does.
pub data Terms { months: LicenseMonths? = none, checkouts: Quantity? = none }

// One way to buy a title, and the copies that are to be bought that way in each month.
pub data Offer { price: Price, terms: Terms, purchases: Map<YearMonth, Quantity> = Map() }

pub data Title {
  name: Name,
  isbn: Text = "",
  waiting: Count = 0,
  // New requests a month. Each entry holds from its month until the next entry's.
  requests: Map<YearMonth, Count> = Map(),
  holdings: List<Holding> = [],
  offers: List<Offer> = [],
}

pub data Settings {
  budget: Budget = 0,
  first_month: FirstMonth,
  months: ForecastMonths = 24,
  loan_days: LoanDays = 21,
  // What has gone from the budget already, apart from the purchases in the table.
  spent: Budget = 0,
  last_closed: YearMonth? = none,
} where not is_closed(first_month, last_closed), "must begin after the last month that was closed"

// A month that was skipped counts as closed once a later one is.
pub fn is_closed(month: YearMonth, last_closed: YearMonth?) -> Bool {
  last_closed is some(last) and month <= last
}

// The titles are frozen so that the versions kept for undo share those that haven't changed.
pub data Plan { settings: Settings, titles: List<Frozen<Title>> = [] }

Plan is Json { is_saved = true }

pub data PurchaseOutsideForecast { title: Text, month: YearMonth }

// Paying for each use is the same as buying copies that allow one checkout each.
pub fn Terms.is_pay_per_use(self) -> Bool { @checkouts == 1 and @months is none }

pub fn Terms.describe(self) -> Text {
  if @is_pay_per_use() { return "pay per use" }
  match (@months, @checkouts) {
    (some(months), some(checkouts)) =>
      "{months.with_commas()} mo or {checkouts.with_noun("use", "uses")}"
    (some(months), none) => months.with_noun("month", "months")
    (none, some(checkouts)) => checkouts.with_noun("checkout", "checkouts")
    (none, none) => "no expiry"
  }
}

pub fn Offer.copies_in(self, month: YearMonth) -> Count { @purchases.get(month) else 0 }

pub fn Offer.set_copies(edit self, month: YearMonth, copies: Count) {
  claim identical(self, Offer { ..old self, purchases: @purchases })
  claim cents_for_offer(self)
    == cents_for_offer(old self) + @price.units * (copies - (old self).copies_in(month))
  claim every other: YearMonth {
    @copies_in(other) == if other == month { copies } else { (old self).copies_in(other) }
  }

  if copies == 0 { _ = @purchases.swap_remove(month) } else { @purchases[month] = copies }
}

pub fn Offer.move_copies(edit self, from: YearMonth, to: YearMonth, copies: Count) {
  claim identical(self, Offer { ..old self, purchases: @purchases })
  claim cents_for_offer(self) == cents_for_offer(old self)
  claim every other: YearMonth {
    @copies_in(other)
      == (old self).copies_in(other)
        - (if other == from { copies } else { 0 })
        + (if other == to { copies } else { 0 })
  }

  @set_copies(from, @copies_in(from) - copies)
  @set_copies(to, @copies_in(to) + copies)
}

pub fn Offer.cost(self) -> Usd { @price * @purchases.values().sum() }

pub fn Title.requests_in(self, month: YearMonth) -> Count {
  // There are none before the first entry, and from then on the latest entry holds.
  claim if every since, _ in @requests { since > month } { result == 0 }
  claim every since, requests in @requests {
    if since <= month and every other, _ in @requests { other <= since or other > month } {
      result == requests
    }
  }

  latest = @requests.keys().filter(since => since <= month).max() else return 0
  @requests[latest]
}

// Returns the title with this many copies bought in one of its cells.
pub fn Title.with_copies(take self, offer: Size, month: YearMonth, copies: Count) -> Title {
  @offers[offer].set_copies(month, copies)
  self
}

pub fn Title.cost(self) -> Usd { @offers.sum(offer => offer.cost()) }

// Returns the month that comes `index` months after the first.
pub fn Settings.month(self, index: Int) -> YearMonth {
  claim @first_month.months_until(result) == index

  @first_month.plus_months(index) else panic("forecasts and licenses end within the calendar")
}

// Returns the forecast's number for this date, which is negative if it's before the first day.
pub fn Settings.day_of(self, date: Date) -> Int {
  time.days_between(@first_month.first_day(), date)
}

// Returns the day on which the month with this index begins.
pub fn Settings.start_of(self, index: Int) -> Size {
  claim date_of(self, result).day == 1
  claim @first_month.months_until(date_of(self, result).year_month()) == index

  @day_of(@month(index).first_day())
}

pub fn Settings.date_on(self, day: Size) -> Date {
  @first_month.first_day().plus_days(day) else panic("forecasts and loans end within the calendar")
}

// Returns the index of the month that has the forecast's day with this number.
pub fn Settings.month_of(self, day: Size) -> Size {
  @first_month.months_until(@date_on(day).year_month())
}

// The date of the forecast's day with this number.
pub spec fn date_of(settings: Settings, day: Int) -> Date {
  time.date_of_epoch_day(time.epoch_day(settings.first_month.first_day()) + day)
}

// The readers who are on the list now, or ask in the forecast's first `months` months.
pub spec fn readers_expected(settings: Settings, title: Title, months: Int) -> Int {
  title.waiting + range_list(0, months).sum(index => requests_expected(settings, title, index))
}

spec fn requests_expected(settings: Settings, title: Title, index: Int) -> Int {
  if 0 <= index < 60 and settings.first_month.plus_months(index) is some(month) {
    title.requests_in(month)
  } else {
    0
  }
}

// A forecast has at most 60 months of 31 days.
pub const max_days = 1860

pub fn Plan.with_title(self, at: Size, take title: Title) -> Plan {
  var changed = copy self
  changed.titles[at] = Frozen.of(title)
  changed
}

pub spec fn cents_for_offer(offer: Offer) -> Int {
  offer.price.units * offer.purchases.values().sum()
}

pub spec fn cents_for_title(title: Title) -> Int {
  title.offers.sum(offer => cents_for_offer(offer))
}

// The cost of every purchase in the plan.
pub spec fn cents_planned(plan: Plan) -> Int {
  plan.titles.sum(title => cents_for_title(title.value))
}

pub fn Plan.cost(self) -> Usd {
  claim result.units == cents_planned(self)

  @titles.sum(title => title.cost())
}

pub spec fn cents_in_month(title: Title, month: YearMonth) -> Int {
  title.offers.sum(offer => offer.price.units * offer.copies_in(month))
}

pub fn Plan.cost_in(self, month: YearMonth) -> Usd {
  claim result.units == @titles.sum(title => cents_in_month(title.value, month))

  @titles.sum(title => title.offers.sum(offer => offer.price * offer.copies_in(month)))
}

// The budget, less what has been spent already and what the purchases in the table cost.
pub spec fn cents_left(plan: Plan) -> Int {
  plan.settings.budget.units - plan.settings.spent.units - cents_planned(plan)
}

// This is negative if the plan is over its budget.
pub fn Plan.remaining_budget(self) -> Usd {
  claim result.units == cents_left(self)

  @settings.budget - @settings.spent - @cost()
}

// A purchase in a month that the table doesn't show would be paid for without being seen.
pub fn Plan.check_purchases(self) {
  for title in @titles {
    for offer in title.offers {
      for month, _ in offer.purchases {
        if not (0 <= @settings.first_month.months_until(month) < @settings.months) {
          fail PurchaseOutsideForecast { title: title.name, month }
        }
      }
    }
  }
}

pub fn Plan.to_json(self) -> Text { json.pretty(json.encode(self)) + "\n" }

pub fn Plan.from_json(saved: [u8]) -> Plan {
  plan = json.decode_saved<Plan>(saved)
  plan.check_purchases()
  plan
}
