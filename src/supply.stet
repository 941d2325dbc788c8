// Turns a title's owned copies and purchases into licenses on the forecast's calendar.
import time { Date, YearMonth }
import ./holding { Batch }
import ./lending { License }
import ./plan { Count, Settings, Title, date_of, max_days, readers_expected }

// Where a title's copies were entered: in one batch of a row of owned copies, or in a cell of the
// table.
pub type Entry = owned(row: Size, batch: Size) | bought(row: Size, month: YearMonth)

pub data Lot { entry: Entry, license: License, is_pay_per_use: Bool }

spec fn owned_batch(title: Title, row: Size, at: Size) -> Batch? {
  if row < title.holdings.size and at < title.holdings[row].batch_count() {
    title.holdings[row].batch(at)
  } else {
    none
  }
}

// The copies that were entered there, or 0 if there's no such place.
pub spec fn copies_entered(title: Title, entry: Entry) -> Int {
  match entry {
    :owned(row, at) => if owned_batch(title, row, at) is some(batch) { batch.copies } else { 0 }
    :bought(row, month) => if row < title.offers.size {
      title.offers[row].purchases.get(month) else 0
    } else {
      0
    }
  }
}

// The checkouts that each of those copies allows, if there's a limit.
pub spec fn checkouts_each(title: Title, entry: Entry) -> Int? {
  match entry {
    :owned(row, at) => if owned_batch(title, row, at) is some(batch) {
      batch.checkouts_left
    } else {
      none
    }
    :bought(row, _) => if row < title.offers.size {
      title.offers[row].terms.checkouts
    } else {
      none
    }
  }
}

// Owned copies can be lent from the day that they're due back, if they're out, through their last
// day. A purchase lasts from the month that it's bought in, for its number of calendar months.
pub spec fn is_in_term(title: Title, entry: Entry, date: Date) -> Bool {
  match entry {
    :owned(row, at) => owned_batch(title, row, at) is some(batch)
      and not (batch.due is some(due) and date < due)
      and not (title.holdings[row].last_day is some(last) and last < date)
    :bought(row, month) => {
      age = month.months_until(date.year_month())
      row < title.offers.size
        and age >= 0
        and not (title.offers[row].terms.months is some(months) and age >= months)
    }
  }
}

// The lot's license says in numbered days just what its entry says in dates.
pub spec fn is_as_entered(lot: Lot, settings: Settings, title: Title) -> Bool {
  license = lot.license
  license.copies > 0
    and license.copies == copies_entered(title, lot.entry)
    and match checkouts_each(title, lot.entry) {
      some(limit) => license.checkouts is some(all) and all == limit * license.copies
      none => license.checkouts is none
    }
    and every day in 0..max_days {
      is_in_term(title, lot.entry, date_of(settings, day))
        == (license.arrives <= day and not (license.expires is some(end) and end <= day))
    }
}

// Each entry has one lot, unless it's empty or had expired before the forecast began.
pub spec fn are_all_entries(lots: [Lot], settings: Settings, title: Title) -> Bool {
  lots.all(lot => is_as_entered(lot, settings, title)) and every entry: Entry {
    lots.count(lot => lot.entry == entry) == if needs_lot(settings, title, entry) { 1 } else { 0 }
  }
}

spec fn needs_lot(settings: Settings, title: Title, entry: Entry) -> Bool {
  copies_entered(title, entry) > 0
    and not (entry is :owned(row, _)
      and title.holdings[row].last_day is some(last)
      and last < settings.first_month.first_day())
}

// A day's number and its date compare alike with any other date.
proof fn numbers_follow_dates(settings: Settings, date: Date) {
  claim every day in 0..max_days {
    (date_of(settings, day) < date) == (day < settings.day_of(date))
      and (date < date_of(settings, day)) == (settings.day_of(date) < day)
  }
}

// Returns none for copies that expired before the forecast began.
fn owned_lot(settings: Settings, title: Title, row: Size, at: Size) -> Lot? {
  proved require owned_batch(title, row, at) is not none
  claim (result is not none) == needs_lot(settings, title, :owned(row, at))
  claim if result is some(lot) {
    lot.entry == :owned(row, at) and is_as_entered(lot, settings, title)
  }

  holding = title.holdings[row]
  var expires: Size? = none
  if holding.last_day is some(date) {
    last_day = try Size.of(settings.day_of(date))
    expires = last_day + 1
  }

  batch = holding.batch(at)
  arrives = if batch.due is some(due) { max(settings.day_of(due), 0) } else { 0 }
  checkouts = batch.checkouts_left.map(left => left * batch.copies)

  // Taking turns is slower, and a batch that's alone in its rank has no need to.
  shared_row = if holding.shares_rank(at) { some(row) } else { none }
  Lot {
    entry: :owned(row, at),
    license: License {
      copies: batch.copies,
      arrives,
      expires,
      checkouts,
      row: shared_row,
      rank: batch.rank,
    },
    is_pay_per_use: holding.is_pay_per_use,
  }
}

fn bought_lot(settings: Settings, title: Title, row: Size, month: YearMonth, copies: Size) -> Lot {
  proved require copies > 0 and copies == copies_entered(title, :bought(row, month))
  claim result.entry == :bought(row, month) and is_as_entered(result, settings, title)

  terms = title.offers[row].terms
  index = settings.first_month.months_until(month)
  license = License {
    copies,
    arrives: settings.start_of(index),
    expires: terms.months.map(months => settings.start_of(index + months)),
    checkouts: terms.checkouts.map(limit => limit * copies),
  }

  proof numbers_follow_dates(settings, settings.month(index).first_day())
  proof numbers_follow_dates(settings, settings.month(index + (terms.months else 0)).first_day())
  Lot { entry: :bought(row, month), license, is_pay_per_use: terms.is_pay_per_use() }
}

// Returns the lots in the order that they should be lent. Copies that aren't metered cost nothing
// to lend, so they go first. Then come the checkouts that would expire soonest, and paying for a
// single use is the last resort.
pub fn lots(settings: Settings, title: Title) -> List<Lot> {
  claim are_all_entries(result, settings, title)

  var found = List<Lot>()
  for row, holding in title.holdings {
    for batch in 0..holding.batch_count() {
      invariant every entry: Entry {
        is_done = entry is :owned(at, other) and (at < row or (at == row and other < batch))
        found.count(lot => lot.entry == entry) == Int(is_done and needs_lot(settings, title, entry))
      }

      if owned_lot(settings, title, row, batch) is some(lot) { found.push(lot) }
    }
  }

  for row, offer in title.offers {
    invariant found.all(lot => is_as_entered(lot, settings, title))

    for month, copies in offer.purchases {
      invariant every entry: Entry {
        is_done = not (entry is :bought(at, when) and (at > row or (at == row and _rest.has(when))))
        found.count(lot => lot.entry == entry) == Int(is_done and needs_lot(settings, title, entry))
      }

      found.push(bought_lot(settings, title, row, month, copies))
    }
  }

  found.sort_by(
    lot => (
      lot.license.checkouts is not none,
      lot.is_pay_per_use,
      lot.license.expires else Int.max_value(),
      // Being out on loan doesn't move a batch from its row.
      if lot.entry is :owned(_, _) { 0 } else { lot.license.arrives },
    )
  )
  found
}

// By the end of the forecast's first `months` months, all of their readers have asked, and no
// others.
pub spec fn has_readers_of(asked: [Size], settings: Settings, title: Title, months: Int) -> Bool {
  opaque
  1 <= months <= 60
    and 0 < settings.start_of(months) <= asked.size
    and asked[settings.start_of(months) - 1] == readers_expected(settings, title, months)
}

// `asked` has a running total for each day of the forecast, which begins with those on the list
// now.
pub spec fn are_all_readers(asked: [Size], settings: Settings, title: Title) -> Bool {
  asked.size == settings.start_of(settings.months)
    and 0 < asked.size <= max_days
    and asked.is_sorted()
    and asked[0] >= title.waiting
    and every months in 1..=settings.months { has_readers_of(asked, settings, title, months) }
}

// Adds a running total for each of a month's days. Each request comes in the middle of its
// share of the month.
fn spread(edit asked: List<Size>, earlier: Size, requests: Count, days: Int) {
  proved require days >= 1 and asked.is_sorted() and asked.all(readers => readers <= earlier)
  claim asked.size == old asked.size + days and (old asked).is_prefix_of(asked)
  claim asked.is_sorted() and asked[old asked.size] >= earlier
  claim asked[asked.size - 1] == earlier + requests
  claim asked.all(readers => readers <= earlier + requests)

  for day in 1..=days {
    asked.push(earlier + (2 * requests * day + days - 1) / (2 * days))
  }
}

// Returns how many readers have asked by each day. Those already on the list count from the first
// day, and a month's new requests are spread evenly over it.
pub fn readers_by_day(settings: Settings, title: Title) -> List<Size> {
  claim are_all_readers(result, settings, title)

  var asked = List<Size>(), earlier: Size = title.waiting
  for month in 0..settings.months {
    invariant asked.size == settings.start_of(month) and month <= asked.size <= 31 * month
    invariant earlier == readers_expected(settings, title, month)
    invariant if month > 0 { asked[0] >= title.waiting } else { earlier == title.waiting }

    requests = title.requests_in(settings.month(month))
    days = settings.start_of(month + 1) - settings.start_of(month)
    prove readers_expected(settings, title, month + 1) == earlier + requests
    spread(edit asked, earlier, requests, days)
    earlier += requests
  }

  asked
}
