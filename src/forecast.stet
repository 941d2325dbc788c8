// Sums up a title's projected checkouts: the waits, the expirations and what goes unused.
import ./lending { Checkout, License, LoanDays }
import ./plan { Settings, Title }
import ./schedule { Schedule }

// How a group of readers fares. The days are counted up to the end of the forecast, so they're only
// a lower bound if some of the readers are still waiting then.
pub data Waits { readers: Size = 0, days: Size = 0, still_waiting: Size = 0 }

pub data MonthForecast {
  // For the readers who ask in this month. The first month includes those who are on the list now.
  waits: Waits,
  checkouts: Size,
  waiting_at_end: Size,
  copies_expiring: Size = 0,
  unused: Size = 0,
}

pub data Totals {
  waits: Waits = Waits {},
  // Checkouts that are lost for good, and those that could still be lent after the forecast.
  unused: Size = 0,
  left_over: Size = 0,
}

pub data Forecast { months: List<MonthForecast>, totals: Totals }

// Rounds to the nearest day, and returns none if there are no readers.
pub fn Waits.average(self) -> Int? {
  if @readers == 0 { none } else { (2 * @days + @readers) / (2 * @readers) }
}

pub fn Totals.plus(self, other: Totals) -> Totals {
  waits = Waits {
    readers: @waits.readers + other.waits.readers,
    days: @waits.days + other.waits.days,
    still_waiting: @waits.still_waiting + other.waits.still_waiting,
  }

  Totals { waits, unused: @unused + other.unused, left_over: @left_over + other.left_over }
}

// Returns the waits of all readers. `asked` and `checkouts` are as for `lending.lend`.
pub fn all_waits(asked: [Size], checkouts: [Checkout]) -> Waits {
  readers = asked.last() else 0
  days_spared = checkouts.sum(checkout => checkout.readers * (asked.size - checkout.day))
  Waits {
    readers,
    days: asked.sum() - days_spared,
    still_waiting: readers - checkouts.sum(checkout => checkout.readers),
  }
}

// Returns how many readers have been served by each day.
fn served_by_day(checkouts: [Checkout], days: Size) -> List<Size> {
  var served: List<Size> = List.filled(days, 0)
  for checkout in checkouts { served[checkout.day] += checkout.readers }
  for day in 1..days { served[day] += served[day - 1] }
  served
}

// Returns what a running total was when this day began.
fn before(totals: [Size], day: Int) -> Size {
  if day <= 0 { 0 } else { totals[day - 1] }
}

// Returns the waits of the readers who are numbered from `first` up to `end`.
fn group_waits(asked: [Size], served: [Size], first: Size, end: Size) -> Waits {
  var days = 0, waiting = 0
  for day in 0..asked.size {
    waiting = max(min(asked[day], end) - max(served[day], first), 0)
    days += waiting
  }

  Waits { readers: end - first, days, still_waiting: waiting }
}

// Copies are lent in rotation, so each of a license's last checkouts uses up one of them.
fn copies_used_up(license: License, lent: Size) -> Size {
  limit = license.checkouts else return 0
  max(license.copies - (limit - lent), 0)
}

// Returns how many copies have ended, by date or by use, when this day begins. `lent` is the
// license's own running total of checkouts.
fn copies_ended(license: License, lent: [Size], day: Size) -> Size {
  if license.has_expired(day) { license.copies } else { copies_used_up(license, before(lent, day)) }
}

// Returns how many checkouts have been lost when this day begins. A metered license loses what it
// has left when it expires. Any other loses one for each loan's worth of days on the shelf.
fn checkouts_lost(license: License, lent: [Size], day: Size, loan_days: LoanDays) -> Size {
  if license.checkouts is some(limit) {
    return if license.has_expired(day) { limit - before(lent, day) } else { 0 }
  }

  var idle_days = 0
  for past in license.arrives..min(day, license.expires else day) {
    on_loan = lent[past] - before(lent, past + 1 - loan_days)
    idle_days += license.copies - on_loan
  }

  idle_days / loan_days
}

pub fn project(settings: Settings, title: Title) -> Forecast {
  Schedule { asked, lots, checkouts } = schedule.play(settings, title)
  served = served_by_day(checkouts, asked.size)

  var months = List.filled_by(settings.months, month => {
    (start, end) = (settings.start_of(month), settings.start_of(month + 1))
    MonthForecast {
      waits: group_waits(asked, served, before(asked, start), before(asked, end)),
      checkouts: before(served, end) - before(served, start),
      waiting_at_end: before(asked, end) - before(served, end),
    }
  })

  var totals = Totals { waits: all_waits(asked, checkouts) }
  for at, lot in lots {
    lent = served_by_day(checkouts.filter(checkout => checkout.license == at), asked.size)
    var ended_before = copies_ended(lot.license, lent, 0), lost_before = 0
    for month in 0..settings.months {
      end = settings.start_of(month + 1)
      ended = copies_ended(lot.license, lent, end)
      lost = checkouts_lost(lot.license, lent, end, settings.loan_days)
      if not lot.is_pay_per_use { months[month].copies_expiring += ended - ended_before }
      months[month].unused += lost - lost_before
      (ended_before, lost_before) = (ended, lost)
    }

    totals.unused += lost_before
    if lot.license.checkouts is some(limit) and not lot.license.has_expired(asked.size) {
      totals.left_over += limit - before(lent, asked.size)
    }
  }

  Forecast { months, totals }
}
