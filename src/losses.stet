// Counts the copies that expire and the checkouts that go unused, once a title has been played.
import ./lending { Checkout, License, LoanDays, before, served_by_day }
import ./plan { Settings }
import ./supply { Entry, Lot }

// The lists have a count for each month. `left_over` is the checkouts that could still be lent
// after the last.
pub data Losses { copies_expiring: List<Size>, unused: List<Size>, left_over: Size = 0 }

// Copies are lent in rotation, so each of a license's last checkouts uses up one of them.
fn copies_used_up(license: License, lent: Size) -> Size {
  limit = license.checkouts else return 0
  max(license.copies - (limit - lent), 0)
}

// Returns how many copies have ended, by date or by use, when this day begins. `lent` is the
// license's own running total of checkouts.
fn copies_ended(license: License, lent: [Size], day: Size) -> Size {
  if license.has_expired(day) { license.copies } else { copies_used_up(license, before(lent, day)) }
}

// Returns the days that a license's copies spend on the shelf, from `start` up to `end`.
fn idle_days(license: License, lent: [Size], start: Size, end: Size, loan_days: LoanDays) -> Size {
  var days = 0
  for day in max(start, license.arrives)..min(end, license.expires else end) {
    on_loan = lent[day] - before(lent, day + 1 - loan_days)
    days += license.copies - on_loan
  }

  days
}

// Here and below, `starts` has the day that each month begins, and then the day after the last.
fn Losses.add_expirations(edit self, license: License, lent: [Size], starts: [Size]) {
  for month, edit count in @copies_expiring {
    count += copies_ended(license, lent, starts[month + 1])
      - copies_ended(license, lent, starts[month])
  }
}

// What a metered license doesn't lend is lost in the month that it expires, or else left over.
fn Losses.add_unlent(edit self, license: License, checkouts: Size, starts: [Size]) {
  if starts[1..].find_where(end => license.has_expired(end)) is some(month) {
    @unused[month] += checkouts
  } else {
    @left_over += checkouts
  }
}

// A checkout is lost for each loan's worth of days on the shelf. Any fewer count toward the next.
fn Losses.add_idle(edit self, days_by_month: [Size], loan_days: LoanDays) {
  var days = 0
  for month, edit count in @unused {
    days += days_by_month[month]
    count += days / loan_days
    days %= loan_days
  }
}

// The copies in a cell add their days on the shelf together, and so do all of a row's batches.
fn shelf_of(entry: Entry) -> Entry {
  if entry is :owned(row, _) { :owned(row, 0) } else { entry }
}

// A checkout's `license` is a position in `lots`.
pub fn count(settings: Settings, lots: [Lot], checkouts: [Checkout]) -> Losses {
  starts = List.filled_by(settings.months + 1, month => settings.start_of(month))
  days = starts[settings.months]
  zeros: List<Size> = List.filled(settings.months, 0)
  var losses = Losses { copies_expiring: zeros, unused: zeros }
  var idle_by_shelf = Map<Entry, List<Size>>()
  for at, lot in lots {
    license = lot.license
    lent = served_by_day(checkouts.filter(checkout => checkout.license == at), days)
    if not lot.is_pay_per_use { losses.add_expirations(license, lent, starts) }
    if license.checkouts is some(limit) {
      losses.add_unlent(license, limit - before(lent, days), starts)
    } else {
      edit idle = idle_by_shelf.get_or_insert(shelf_of(lot.entry), zeros)
      for month, edit count in idle {
        count += idle_days(license, lent, starts[month], starts[month + 1], settings.loan_days)
      }
    }
  }

  for _, idle in idle_by_shelf { losses.add_idle(idle, settings.loan_days) }
  losses
}
