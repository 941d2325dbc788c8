// Closes the forecast's first month, and begins the plan again from where that month leaves it.
import time { Date, YearMonth }
import ./forecast
import ./holding { Batch, Holding }
import ./joining
import ./lending { Checkout, License }
import ./plan {
  Budget, Count, FirstMonth, Offer, Plan, Settings, Title, cents_for_title, cents_in_month,
  cents_left, max_count,
}
import ./schedule { Schedule }
import ./supply { Entry }

// What a move would take past its limit.
pub type Refusal = waiting_list(title: Text) | spent | first_month

// Returns a license's copies as these loans leave them. They're lent in rotation, so each loan
// takes its copies from the front of a queue and puts them at the back.
fn after_loans(settings: Settings, license: License, loans: [Checkout]) -> List<Batch> {
  var queue = Deque<Batch>()
  queue.push_back(Batch {
    copies: license.copies,
    checkouts_left: license.checkouts.map(all => all / license.copies),
    due: settings.date_on(license.arrives),
    rank: license.rank,
  })

  for loan in loans {
    due = settings.date_on(loan.day + settings.loan_days)
    var readers = loan.readers
    while readers > 0 {
      next = queue.pop_front() else panic("a license has copies")
      copies = min(readers, next.copies)
      if copies < next.copies {
        queue.push_front(Batch { ..next, copies: next.copies - copies })
      }

      queue.push_back(Batch {
        copies,
        checkouts_left: next.checkouts_left.map(left => left - 1),
        due,
        rank: next.rank,
      })

      readers -= copies
    }
  }

  queue.map(batch => batch)
}

// Returns the copies that can still be lent after the first month, from the entries that
// `is_in_row` picks.
fn copies_left(settings: Settings, played: Schedule, is_in_row: fn(Entry) -> Bool) -> List<Batch> {
  end = settings.start_of(1)
  checkouts = played.checkouts[..played.checkouts.partition_point(checkout => checkout.day < end)]
  var batches = List<Batch>()
  for at, lot in played.lots {
    if not is_in_row(lot.entry) or lot.license.has_expired(end) { continue }
    batches.append(
      after_loans(settings, lot.license, checkouts.filter(checkout => checkout.license == at))
    )
  }

  batches.filter(batch => batch.checkouts_left != 0)
}

// The new rows go below the old ones, which keeps the order that copies are lent in.
fn carried_holdings(settings: Settings, title: Title) -> List<Holding> {
  played = schedule.play(settings, title)
  first_day = settings.month(1).first_day()
  var rows = List<Holding?>()
  for row, holding in title.holdings {
    batches = copies_left(settings, played, entry => entry is :owned(at, _) and at == row)
    rows.push(joining.gathered_row(batches, first_day, holding.last_day, holding.is_pay_per_use))
  }

  for row, offer in title.offers {
    batches = copies_left(settings, played, entry => entry == :bought(row, settings.first_month))
    last_day = offer.terms.months.map(months => settings.month(months - 1).last_day())
    rows.push(joining.gathered_row(batches, first_day, last_day, offer.terms.is_pay_per_use()))
  }

  joining.join_rows(rows.filter_map(row => row), first_day)
}

// The line that the table shows for the end of the first month.
fn line_at_end(settings: Settings, title: Title) -> Size {
  forecast.project(settings, title).months[0].waiting_at_end
}

// `carried` is `title` with nothing bought in `month`, apart from its line and its owned copies.
spec fn keeps_entries(carried: Title, title: Title, month: YearMonth) -> Bool {
  identical(
    Title { ..carried, waiting: title.waiting, holdings: title.holdings, offers: title.offers },
    title,
  )
    and carried.offers.size == title.offers.size
    and every row, offer in title.offers { is_cleared(carried.offers[row], offer, month) }
}

spec fn is_cleared(cleared: Offer, offer: Offer, month: YearMonth) -> Bool {
  cleared.price == offer.price and cleared.terms == offer.terms and every other: YearMonth {
    cleared.copies_in(other) == if other == month { 0 } else { offer.copies_in(other) }
  }
}

fn carried_title(settings: Settings, title: Title) -> Title {
  claim fails == (line_at_end(settings, title) > max_count)
  claim if succeeds { result.waiting == line_at_end(settings, title) }
  claim if succeeds { keeps_entries(result, title, settings.first_month) }
  claim if succeeds {
    cents_for_title(result) == cents_for_title(title) - cents_in_month(title, settings.first_month)
  }

  waiting = Count.of(line_at_end(settings, title)) else fail Refusal.waiting_list(title.name)
  var offers = List<Offer>()
  for offer in title.offers {
    var cleared = copy offer
    cleared.set_copies(settings.first_month, 0)
    offers.push(cleared)
  }

  Title { ..title, waiting, holdings: carried_holdings(settings, title), offers }
}

// Returns the plan as it stands when its second month begins.
pub fn move_on(plan: Plan) -> Plan {
  // It's refused just when it would pass a limit.
  claim fails
    == (plan.settings.first_month == YearMonth { year: 2999, month: 12 }
      or plan.settings.spent.units
          + plan.titles.sum(title => cents_in_month(title.value, plan.settings.first_month))
        > 99_999_999_999
      or any title in plan.titles { line_at_end(plan.settings, title.value) > max_count })

  // What's left of the budget is the same to the cent.
  claim if succeeds { cents_left(result) == cents_left(plan) }

  // The forecast begins a month later and is as long as before.
  claim if succeeds {
    (before, after) = (plan.settings, result.settings)
    before.first_month.months_until(after.first_month) == 1
      and after.last_closed == before.first_month
      and (after.budget, after.months, after.loan_days)
        == (before.budget, before.months, before.loan_days)
  }

  // The closed month's purchases leave the table, and all others stay, as do the new requests.
  claim if succeeds {
    result.titles.size == plan.titles.size and every at, title in plan.titles {
      keeps_entries(result.titles[at].value, title.value, plan.settings.first_month)
    }
  }

  // Each waiting list is the line that was forecast.
  claim if succeeds {
    every at, title in plan.titles {
      result.titles[at].waiting == line_at_end(plan.settings, title.value)
    }
  }

  settings = plan.settings
  first_month = FirstMonth.of(settings.month(1)) else fail Refusal.first_month
  var titles = List<Frozen<Title>>()
  for title in plan.titles { titles.push(Frozen.of(carried_title(settings, title.value))) }

  spent = Budget.of(settings.spent + plan.cost_in(settings.first_month)) else fail Refusal.spent
  Plan {
    settings: Settings { ..settings, first_month, spent, last_closed: settings.first_month },
    titles,
  }
}
