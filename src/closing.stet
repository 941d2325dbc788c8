// Closes the forecast's first month, and begins the plan again from where that month leaves it.
import time { Date, YearMonth }
import ./forecast
import ./lending { Checkout, License }
import ./plan {
  Batch, Budget, Count, FirstMonth, Holding, Offer, Plan, Settings, Title, cents_for_title,
  cents_in_month, cents_left, max_count,
}
import ./schedule { Schedule }
import ./supply { Entry }

// What a move would take past its limit.
pub type Refusal = waiting_list(title: Text) | spent | first_month

// Returns a license's copies as these loans leave them. They're lent in rotation, so each loan
// takes its copies from the front of a queue and puts them at the back.
fn after_loans(settings: Settings, license: License, loans: [Checkout]) -> List<Batch> {
  var queue = Deque<Batch>()
  queue.push_back(Batch {
    copies: license.copies,
    checkouts_left: license.checkouts.map(all => all / license.copies),
    due: settings.date_on(license.arrives),
    rank: license.rank,
  })

  for loan in loans {
    due = settings.date_on(loan.day + settings.loan_days)
    var readers = loan.readers
    while readers > 0 {
      next = queue.pop_front() else panic("a license has copies")
      copies = min(readers, next.copies)
      if copies < next.copies {
        queue.push_front(Batch { ..next, copies: next.copies - copies })
      }

      queue.push_back(Batch {
        copies,
        checkouts_left: next.checkouts_left.map(left => left - 1),
        due,
        rank: next.rank,
      })

      readers -= copies
    }
  }

  queue.map(batch => batch)
}

// Returns the copies that can still be lent after the first month, from the entries that
// `is_in_row` picks.
fn copies_left(settings: Settings, played: Schedule, is_in_row: fn(Entry) -> Bool) -> List<Batch> {
  end = settings.start_of(1)
  checkouts = played.checkouts[..played.checkouts.partition_point(checkout => checkout.day < end)]
  var batches = List<Batch>()
  for at, lot in played.lots {
    if not is_in_row(lot.entry) or lot.license.has_expired(end) { continue }
    batches.append(
      after_loans(settings, lot.license, checkouts.filter(checkout => checkout.license == at))
    )
  }

  batches.filter(batch => batch.checkouts_left != 0)
}

// All that matters about one copy. `due` is none if it's free on the forecast's first day.
data CopyState { last_day: Date?, is_pay_per_use: Bool, checkouts_left: Count?, due: Date? }

spec fn is_like(checkouts_left: Count?, due: Date?, state: CopyState, first_day: Date) -> Bool {
  checkouts_left == state.checkouts_left
    and state.due == if due is some(day) and first_day < day { due } else { none }
}

spec fn batched_like(batches: [Batch], state: CopyState, first_day: Date) -> Int {
  batches.sum(batch => if is_like(batch.checkouts_left, batch.due, state, first_day) {
    batch.copies
  } else {
    0
  })
}

// How many of the row's copies are in this state.
spec fn copies_like(row: Holding, state: CopyState, first_day: Date) -> Int {
  if row.last_day != state.last_day or row.is_pay_per_use != state.is_pay_per_use { return 0 }
  if not row.batches.is_empty() { return batched_like(row.batches, state, first_day) }
  if is_like(row.checkouts_left, none, state, first_day) { row.copies } else { 0 }
}

// Puts the copies in one row, with those that are alike on `first_day` together. Returns none if
// there are no copies.
fn row_of(
  copies_left: [Batch],
  first_day: Date,
  last_day: Date?,
  is_pay_per_use: Bool,
) -> Holding? {
  claim if result is some(row) {
    every state: CopyState {
      copies_like(row, state, first_day)
        == if state.last_day == last_day and state.is_pay_per_use == is_pay_per_use {
          batched_like(copies_left, state, first_day)
        } else {
          0
        }
    }
  }

  claim every is_metered: Bool {
    if result is some(row)
        and copies_left.all(batch => (batch.checkouts_left is not none) == is_metered) {
      kind_of(row) == Kind { last_day, is_metered, is_pay_per_use }
    }
  }

  var alike = Map<(Count?, Date?, Count), Int>()
  for at, batch in copies_left {
    invariant every state: CopyState {
      alike.entry_list().sum(entry => if is_like(entry.key.0, entry.key.1, state, first_day) {
        entry.value
      } else {
        0
      }) == batched_like(copies_left[..at], state, first_day)
    }

    invariant every key, _ in alike { copies_left.any(other => other.checkouts_left == key.0) }

    due = if batch.is_out(first_day) { batch.due } else { none }
    alike.get_or_insert((batch.checkouts_left, due, batch.rank), 0) += batch.copies
  }

  if alike.is_empty() { return none }
  var batches =
    alike.map(((checkouts_left, due, rank), copies) => Batch { copies, checkouts_left, due, rank })
  prove every state: CopyState {
    batched_like(batches, state, first_day) == batched_like(copies_left, state, first_day)
  }

  batches.sort_by(batch => (batch.rank, batch.due else first_day, batch.checkouts_left else 0))
  prove every state: CopyState {
    batched_like(batches, state, first_day) == batched_like(copies_left, state, first_day)
  }

  prove batches.size > 0
  prove every batch in batches {
    copies_left.any(other => other.checkouts_left == batch.checkouts_left)
  }

  prove copies_left.any(other => other.checkouts_left == batches[0].checkouts_left)
  Holding {
    copies: batches.sum(batch => batch.copies),
    last_day,
    checkouts_left: batches.filter_map(batch => batch.checkouts_left).max(),
    batches: if batches is [only] and only.due is none { [] } else { batches },
    is_pay_per_use,
  }
}

data Kind { last_day: Date?, is_metered: Bool, is_pay_per_use: Bool }

fn kind_of(row: Holding) -> Kind {
  Kind {
    last_day: row.last_day,
    is_metered: row.checkouts_left is not none,
    is_pay_per_use: row.is_pay_per_use,
  }
}

// Which metered copy is lent decides when each runs out, so those are ranked in the order that they
// were lent in before. Any other copy is as good as the next.
fn joined_row(higher: Holding, lower: Holding, first_day: Date) -> Holding {
  proved require kind_of(higher) == kind_of(lower)
  claim kind_of(result) == kind_of(higher)
  claim every state: CopyState {
    copies_like(result, state, first_day)
      == copies_like(higher, state, first_day) + copies_like(lower, state, first_day)
  }

  kind = kind_of(higher)
  var batches = higher.all_batches() + lower.all_batches()
  prove batches.all(batch => (batch.checkouts_left is not none) == kind.is_metered)
  if kind.is_metered and not kind.is_pay_per_use {
    var ranks = Map<(Bool, Count), Count>()
    for at, edit batch in batches {
      invariant batches.all(other => other.checkouts_left is not none)

      is_lower = at >= higher.batch_count()
      batch.rank = ranks.get_or_insert((is_lower, batch.rank), ranks.size)
    }
  }

  row_of(batches, first_day, kind.last_day, kind.is_pay_per_use) else panic("a row has copies")
}

spec fn rows_of(rows: [Holding], kind: Kind) -> Int { rows.count(row => kind_of(row) == kind) }

spec fn copies_of(rows: [Holding], kind: Kind) -> Int {
  rows.sum(row => if kind_of(row) == kind { row.copies } else { 0 })
}

// Puts each kind's rows together in the place of the highest, unless that's too many for one row.
fn join_rows(rows: [Holding], first_day: Date) -> List<Holding> {
  // No copy is added or lost, and each keeps its last day, its checkouts and its loan.
  claim every state: CopyState {
    result.sum(row => copies_like(row, state, first_day))
      == rows.sum(row => copies_like(row, state, first_day))
  }

  // Each kind ends up as one row, unless it has too many copies. Then it has as many rows as
  // before.
  claim every kind: Kind {
    rows_of(result, kind)
      == if copies_of(rows, kind) > 99_999 {
        rows_of(rows, kind)
      } else {
        min(rows_of(rows, kind), 1)
      }
  }

  var copies = Map<Kind, Int>()
  for done, row in rows {
    invariant every kind: Kind { (copies.get(kind) else 0) == copies_of(rows[..done], kind) }

    copies.get_or_insert(kind_of(row), 0) += row.copies
  }

  var joined = List<Holding>()
  for done, row in rows {
    invariant every state: CopyState {
      joined.sum(other => copies_like(other, state, first_day))
        == rows[..done].sum(other => copies_like(other, state, first_day))
    }

    invariant every other: Kind {
      rows_of(joined, other)
        == if copies_of(rows, other) > 99_999 {
          rows_of(rows[..done], other)
        } else {
          min(rows_of(rows[..done], other), 1)
        }
    }

    kind = kind_of(row)
    if copies[kind] <= max_count
        and joined.find_where(other => kind_of(other) == kind) is some(at) {
      joined[at] = joined_row(joined[at], row, first_day)
    } else {
      joined.push(row)
    }
  }

  joined
}

// The new rows go below the old ones, which keeps the order that copies are lent in.
fn carried_holdings(settings: Settings, title: Title) -> List<Holding> {
  played = schedule.play(settings, title)
  first_day = settings.month(1).first_day()
  var rows = List<Holding?>()
  for row, holding in title.holdings {
    batches = copies_left(settings, played, entry => entry is :owned(at, _) and at == row)
    rows.push(row_of(batches, first_day, holding.last_day, holding.is_pay_per_use))
  }

  for row, offer in title.offers {
    batches = copies_left(settings, played, entry => entry == :bought(row, settings.first_month))
    last_day = offer.terms.months.map(months => settings.month(months - 1).last_day())
    rows.push(row_of(batches, first_day, last_day, offer.terms.is_pay_per_use()))
  }

  join_rows(rows.filter_map(row => row), first_day)
}

// The line that the table shows for the end of the first month.
fn line_at_end(settings: Settings, title: Title) -> Size {
  forecast.project(settings, title).months[0].waiting_at_end
}

// `carried` is `title` with nothing bought in `month`, apart from its line and its owned copies.
spec fn keeps_entries(carried: Title, title: Title, month: YearMonth) -> Bool {
  identical(
    Title { ..carried, waiting: title.waiting, holdings: title.holdings, offers: title.offers },
    title,
  )
    and carried.offers.size == title.offers.size
    and every row, offer in title.offers { is_cleared(carried.offers[row], offer, month) }
}

spec fn is_cleared(cleared: Offer, offer: Offer, month: YearMonth) -> Bool {
  cleared.price == offer.price and cleared.terms == offer.terms and every other: YearMonth {
    cleared.copies_in(other) == if other == month { 0 } else { offer.copies_in(other) }
  }
}

fn carried_title(settings: Settings, title: Title) -> Title {
  claim fails == (line_at_end(settings, title) > max_count)
  claim if succeeds { result.waiting == line_at_end(settings, title) }
  claim if succeeds { keeps_entries(result, title, settings.first_month) }
  claim if succeeds {
    cents_for_title(result) == cents_for_title(title) - cents_in_month(title, settings.first_month)
  }

  waiting = Count.of(line_at_end(settings, title)) else fail Refusal.waiting_list(title.name)
  var offers = List<Offer>()
  for offer in title.offers {
    var cleared = copy offer
    cleared.set_copies(settings.first_month, 0)
    offers.push(cleared)
  }

  Title { ..title, waiting, holdings: carried_holdings(settings, title), offers }
}

// Returns the plan as it stands when its second month begins.
pub fn move_on(plan: Plan) -> Plan {
  // It's refused just when it would pass a limit.
  claim fails
    == (plan.settings.first_month == YearMonth { year: 2999, month: 12 }
      or plan.settings.spent.units
          + plan.titles.sum(title => cents_in_month(title.value, plan.settings.first_month))
        > 99_999_999_999
      or any title in plan.titles { line_at_end(plan.settings, title.value) > max_count })

  // What's left of the budget is the same to the cent.
  claim if succeeds { cents_left(result) == cents_left(plan) }

  // The forecast begins a month later and is as long as before.
  claim if succeeds {
    (before, after) = (plan.settings, result.settings)
    before.first_month.months_until(after.first_month) == 1
      and after.last_closed == before.first_month
      and (after.budget, after.months, after.loan_days)
        == (before.budget, before.months, before.loan_days)
  }

  // The closed month's purchases leave the table, and all others stay, as do the new requests.
  claim if succeeds {
    result.titles.size == plan.titles.size and every at, title in plan.titles {
      keeps_entries(result.titles[at].value, title.value, plan.settings.first_month)
    }
  }

  // Each waiting list is the line that was forecast.
  claim if succeeds {
    every at, title in plan.titles {
      result.titles[at].waiting == line_at_end(plan.settings, title.value)
    }
  }

  settings = plan.settings
  first_month = FirstMonth.of(settings.month(1)) else fail Refusal.first_month
  var titles = List<Frozen<Title>>()
  for title in plan.titles { titles.push(Frozen.of(carried_title(settings, title.value))) }

  spent = Budget.of(settings.spent + plan.cost_in(settings.first_month)) else fail Refusal.spent
  Plan {
    settings: Settings { ..settings, first_month, spent, last_closed: settings.first_month },
    titles,
  }
}
