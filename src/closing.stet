// Closes the forecast's first month, and begins the plan again from where that month leaves it.
import time { Date, YearMonth }
import ./forecast
import ./lending { Checkout, License }
import ./plan {
  Batch, Budget, Count, FirstMonth, Holding, Offer, Plan, Settings, Title, cents_for_title,
  cents_in_month, cents_left, max_count,
}
import ./schedule { Schedule }
import ./supply { Entry }

// What a move would take past its limit.
pub type Refusal = waiting_list(title: Text) | spent | first_month

// Returns a license's copies as these loans leave them. They're lent in rotation, so each loan
// takes its copies from the front of a queue and puts them at the back.
fn after_loans(settings: Settings, license: License, loans: [Checkout]) -> List<Batch> {
  var queue = Deque<Batch>()
  queue.push_back(Batch {
    copies: license.copies,
    checkouts_left: license.checkouts.map(all => all / license.copies),
    due: settings.date_on(license.arrives),
    rank: license.rank,
  })

  for loan in loans {
    due = settings.date_on(loan.day + settings.loan_days)
    var readers = loan.readers
    while readers > 0 {
      next = queue.pop_front() else panic("a license has copies")
      copies = min(readers, next.copies)
      if copies < next.copies {
        queue.push_front(Batch { ..next, copies: next.copies - copies })
      }

      queue.push_back(Batch {
        copies,
        checkouts_left: next.checkouts_left.map(left => left - 1),
        due,
        rank: next.rank,
      })

      readers -= copies
    }
  }

  queue.map(batch => batch)
}

// Returns the copies that can still be lent after the first month, from the entries that
// `is_in_row` picks.
fn copies_left(settings: Settings, played: Schedule, is_in_row: fn(Entry) -> Bool) -> List<Batch> {
  end = settings.start_of(1)
  checkouts = played.checkouts[..played.checkouts.partition_point(checkout => checkout.day < end)]
  var batches = List<Batch>()
  for at, lot in played.lots {
    if not is_in_row(lot.entry) or lot.license.has_expired(end) { continue }
    batches.append(
      after_loans(settings, lot.license, checkouts.filter(checkout => checkout.license == at))
    )
  }

  batches.filter(batch => batch.checkouts_left != 0)
}

// Puts the copies in one row, with those that are alike on `first_day` together. Returns none if
// there are no copies.
fn row_of(
  copies_left: [Batch],
  first_day: Date,
  last_day: Date?,
  is_pay_per_use: Bool,
) -> Holding? {
  var alike = Map<(Count?, Date?, Count), Int>()
  for batch in copies_left {
    due = if batch.is_out(first_day) { batch.due } else { none }
    alike.get_or_insert((batch.checkouts_left, due, batch.rank), 0) += batch.copies
  }

  if alike.is_empty() { return none }
  var batches =
    alike.map(((checkouts_left, due, rank), copies) => Batch { copies, checkouts_left, due, rank })
  batches.sort_by(batch => (batch.rank, batch.due else first_day, batch.checkouts_left else 0))
  Holding {
    copies: batches.sum(batch => batch.copies),
    last_day,
    checkouts_left: batches.filter_map(batch => batch.checkouts_left).max(),
    batches: if batches is [only] and only.due is none { [] } else { batches },
    is_pay_per_use,
  }
}

data Kind { last_day: Date?, is_metered: Bool, is_pay_per_use: Bool }

fn kind_of(row: Holding) -> Kind {
  Kind {
    last_day: row.last_day,
    is_metered: row.checkouts_left is not none,
    is_pay_per_use: row.is_pay_per_use,
  }
}

// Makes one row of rows of the same kind. Which metered copy is lent decides when each runs out, so
// those are ranked in the order that their rows were lent in. Any other copy is as good as the
// next.
fn joined_row(rows: [Holding], first_day: Date) -> Holding {
  kind = kind_of(rows[0])
  var batches = List<Batch>(), ranks = Map<(Size, Count), Count>()
  for place, row in rows {
    for at in 0..row.batch_count() {
      var batch = row.batch(at)
      if kind.is_metered and not kind.is_pay_per_use {
        batch.rank = ranks.get_or_insert((place, batch.rank), ranks.size)
      }

      batches.push(batch)
    }
  }

  row_of(batches, first_day, kind.last_day, kind.is_pay_per_use) else panic("a row has copies")
}

// Puts each kind's rows together in the place of the highest, unless that's too many for one row.
fn join_rows(rows: [Holding], first_day: Date) -> List<Holding> {
  kinds = rows.group_by(kind_of)
  var joined = List<Holding>(), done = Set<Kind>()
  for row in rows {
    alike = kinds[kind_of(row)]
    if alike.sum(other => other.copies) > max_count {
      joined.push(row)
    } else if done.add(kind_of(row)) {
      joined.push(joined_row(alike, first_day))
    }
  }

  joined
}

// The new rows go below the old ones, which keeps the order that copies are lent in.
fn carried_holdings(settings: Settings, title: Title) -> List<Holding> {
  played = schedule.play(settings, title)
  first_day = settings.month(1).first_day()
  var rows = List<Holding?>()
  for row, holding in title.holdings {
    batches = copies_left(settings, played, entry => entry is :owned(at, _) and at == row)
    rows.push(row_of(batches, first_day, holding.last_day, holding.is_pay_per_use))
  }

  for row, offer in title.offers {
    batches = copies_left(settings, played, entry => entry == :bought(row, settings.first_month))
    last_day = offer.terms.months.map(months => settings.month(months - 1).last_day())
    rows.push(row_of(batches, first_day, last_day, offer.terms.is_pay_per_use()))
  }

  join_rows(rows.filter_map(row => row), first_day)
}

// The line that the table shows for the end of the first month.
fn line_at_end(settings: Settings, title: Title) -> Size {
  forecast.project(settings, title).months[0].waiting_at_end
}

// `carried` is `title` with nothing bought in `month`, apart from its line and its owned copies.
spec fn keeps_entries(carried: Title, title: Title, month: YearMonth) -> Bool {
  identical(
    Title { ..carried, waiting: title.waiting, holdings: title.holdings, offers: title.offers },
    title,
  )
    and carried.offers.size == title.offers.size
    and every row, offer in title.offers { is_cleared(carried.offers[row], offer, month) }
}

spec fn is_cleared(cleared: Offer, offer: Offer, month: YearMonth) -> Bool {
  cleared.price == offer.price and cleared.terms == offer.terms and every other: YearMonth {
    cleared.copies_in(other) == if other == month { 0 } else { offer.copies_in(other) }
  }
}

fn carried_title(settings: Settings, title: Title) -> Title {
  claim fails == (line_at_end(settings, title) > max_count)
  claim if succeeds { result.waiting == line_at_end(settings, title) }
  claim if succeeds { keeps_entries(result, title, settings.first_month) }
  claim if succeeds {
    cents_for_title(result) == cents_for_title(title) - cents_in_month(title, settings.first_month)
  }

  waiting = Count.of(line_at_end(settings, title)) else fail Refusal.waiting_list(title.name)
  var offers = List<Offer>()
  for offer in title.offers {
    var cleared = copy offer
    cleared.set_copies(settings.first_month, 0)
    offers.push(cleared)
  }

  Title { ..title, waiting, holdings: carried_holdings(settings, title), offers }
}

// Returns the plan as it stands when its second month begins.
pub fn move_on(plan: Plan) -> Plan {
  // It's refused just when it would pass a limit.
  claim fails
    == (plan.settings.first_month == YearMonth { year: 2999, month: 12 }
      or plan.settings.spent.units
          + plan.titles.sum(title => cents_in_month(title.value, plan.settings.first_month))
        > 99_999_999_999
      or any title in plan.titles { line_at_end(plan.settings, title.value) > max_count })

  // What's left of the budget is the same to the cent.
  claim if succeeds { cents_left(result) == cents_left(plan) }

  // The forecast begins a month later and is as long as before.
  claim if succeeds {
    (before, after) = (plan.settings, result.settings)
    before.first_month.months_until(after.first_month) == 1
      and after.last_closed == before.first_month
      and (after.budget, after.months, after.loan_days)
        == (before.budget, before.months, before.loan_days)
  }

  // The closed month's purchases leave the table, and all others stay, as do the new requests.
  claim if succeeds {
    result.titles.size == plan.titles.size and every at, title in plan.titles {
      keeps_entries(result.titles[at].value, title.value, plan.settings.first_month)
    }
  }

  // Each waiting list is the line that was forecast.
  claim if succeeds {
    every at, title in plan.titles {
      result.titles[at].waiting == line_at_end(plan.settings, title.value)
    }
  }

  settings = plan.settings
  first_month = FirstMonth.of(settings.month(1)) else fail Refusal.first_month
  var titles = List<Frozen<Title>>()
  for title in plan.titles { titles.push(Frozen.of(carried_title(settings, title.value))) }

  spent = Budget.of(settings.spent + plan.cost_in(settings.first_month)) else fail Refusal.spent
  Plan {
    settings: Settings { ..settings, first_month, spent, last_closed: settings.first_month },
    titles,
  }
}
