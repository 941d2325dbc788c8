// A slow, plain forecast for the tests to compare with, written from NOTES.md. It follows each
// reader and each copy from date to date. It has its own calendar and calls none of the program's
// functions, so that a mistake in one of them can't be in both.
import time { Date, YearMonth }
import ./correction { Correction }
import ./forecast { Forecast, MonthForecast, Totals, Waits }
import ./holding { Batch, Holding, listed_batches }
import ./plan { Settings, Title }

// `month` is the one that the reader asked in, counting from the forecast's first.
data Reader { month: Size, days_waited: Size = 0 }

// `carried_until` is the day that it's due, if it was on loan before the forecast began. `rank` is
// the place of the row that it was in before that was joined.
data Book {
  uses_left: Size?,
  rank: Size = 0,
  carried_until: Date? = none,
  days_until_due: Size = 0,
  has_ended: Bool = false,
}

// Copies that are entered together, in one row of owned copies or one cell of the table. They can
// be lent from `first_day` through `last_day`. `position` is their place in the table.
data Shelf {
  position: Size,
  first_day: Date,
  last_day: Date?,
  books: List<Book>,
  is_metered: Bool,
  is_pay_per_use: Bool = false,
  idle_days: Size = 0,
}

pub fn month_after(start: YearMonth, months: Int) -> YearMonth {
  count = start.year * 12 + start.month - 1 + months
  YearMonth { year: count / 12, month: count % 12 + 1 }
}

fn dates_in(month: YearMonth) -> List<Date> {
  is_leap = month.year % 400 == 0 or (month.year % 4 == 0 and month.year % 100 != 0)
  lengths = [31, if is_leap { 29 } else { 28 }, 31, 30, 31, 30, 31, 31, 30, 31, 30, 31]
  List.filled_by(lengths[month.month - 1], at => Date {
    year: month.year,
    month: month.month,
    day: at + 1,
  })
}

fn batches_of(holding: Holding) -> List<Batch> {
  alike: List<Batch> = [Batch { copies: holding.copies, checkouts_left: holding.checkouts_left }]
  listed = listed_batches(holding)
  if listed.is_empty() { alike } else { listed }
}

// Returns the shelves in the order that they're lent from.
fn shelves_for(settings: Settings, title: Title) -> List<Shelf> {
  today = dates_in(settings.first_month)[0]
  var shelves = List<Shelf>()
  for holding in title.holdings {
    has_expired = holding.last_day is some(last) and last < today
    shelves.push(Shelf {
      position: shelves.size,
      first_day: today,
      last_day: holding.last_day,
      books: batches_of(holding).flat_map(batch => List.filled(batch.copies, Book {
        uses_left: batch.checkouts_left,
        rank: batch.rank,
        carried_until: batch.due,
        has_ended: has_expired or batch.checkouts_left == 0,
      })),
      is_metered: holding.checkouts_left is not none,
      is_pay_per_use: holding.is_pay_per_use,
    })
  }

  for offer in title.offers {
    for month, copies in offer.purchases {
      last_day =
        offer.terms.months.map(months => dates_in(month_after(month, months - 1)).reversed()[0])
      shelves.push(Shelf {
        position: shelves.size,
        first_day: dates_in(month)[0],
        last_day,
        books: List.filled(copies, Book { uses_left: offer.terms.checkouts }),
        is_metered: offer.terms.checkouts is not none,
        is_pay_per_use: offer.terms.checkouts == 1 and offer.terms.months is none,
      })
    }
  }

  shelves.sorted_by(
    shelf => (
      shelf.is_metered,
      shelf.is_pay_per_use,
      shelf.last_day is none,
      shelf.last_day else today,
      shelf.first_day,
    )
  )
}

// Returns the day of the month, from 1, of each new request.
fn request_days(title: Title, month: YearMonth) -> List<Int> {
  var requests = 0
  for since in title.requests.keys().sorted() {
    if since <= month { requests = title.requests[since] }
  }

  days = dates_in(month).size
  List.filled_by(requests, at => 1 + (2 * at + 1) * days / (2 * requests))
}

// Lends the shelf's free copies to the front of the line, by rank and then those with the most uses
// left first, and ends its day.
fn Shelf.open_for_a_day(
  edit self,
  date: Date,
  loan_days: Int,
  edit line: Deque<Reader>,
  edit served: List<Reader>,
  edit month: MonthForecast,
) {
  @books.sort_by(book => (book.rank, -(book.uses_left else 0)))
  for edit book in @books {
    if book.has_ended { continue }
    is_carried = book.carried_until is some(due) and date < due
    if not is_carried and book.days_until_due == 0 and line.pop_front() is some(reader) {
      served.push(reader)
      month.checkouts += 1
      book.days_until_due = loan_days
      book.uses_left = book.uses_left.map(left => left - 1)
    }

    if book.days_until_due > 0 {
      book.days_until_due -= 1
    } else if not is_carried and not @is_metered {
      @idle_days += 1
      if @idle_days % loan_days == 0 { month.unused += 1 }
    }

    if book.uses_left == 0 or @last_day == date {
      book.has_ended = true
      month.unused += book.uses_left else 0
      if not @is_pay_per_use { month.copies_expiring += 1 }
    }
  }
}

fn waits_of(served: [Reader], in_line: [Reader]) -> Waits {
  Waits {
    readers: served.size + in_line.size,
    days: (served + in_line).sum(reader => reader.days_waited),
    still_waiting: in_line.size,
  }
}

// Returns the forecast, and the shelves as it leaves them.
fn play(settings: Settings, title: Title) -> (Forecast, List<Shelf>) {
  var shelves = shelves_for(settings, title), months = List<MonthForecast>()
  var line = Deque<Reader>(), served = List<Reader>()
  for _ in 0..title.waiting { line.push_back(Reader { month: 0 }) }

  for index in 0..settings.months {
    var month = MonthForecast { waits: Waits {}, checkouts: 0, waiting_at_end: 0 }
    requests = request_days(title, month_after(settings.first_month, index))
    for date in dates_in(month_after(settings.first_month, index)) {
      for _ in 0..requests.count(day => day == date.day) { line.push_back(Reader { month: index }) }
      for edit shelf in shelves {
        if shelf.first_day > date { continue }
        shelf.open_for_a_day(date, settings.loan_days, edit line, edit served, edit month)
      }

      for at in 0..line.size { line[at].days_waited += 1 }
    }

    months.push(MonthForecast { ..month, waiting_at_end: line.size })
  }

  in_line = line.map(reader => reader)
  for index, edit month in months {
    month.waits = waits_of(
      served.filter(reader => reader.month == index),
      in_line.filter(reader => reader.month == index),
    )
  }

  books_left = shelves.flat_map(shelf => shelf.books.filter(book => not book.has_ended))
  totals = Totals {
    waits: waits_of(served, in_line),
    unused: months.sum(month => month.unused),
    left_over: books_left.sum(book => book.uses_left else 0),
  }

  (Forecast { months, totals }, shelves)
}

pub fn forecast_of(settings: Settings, title: Title) -> Forecast { play(settings, title).0 }

// A row of owned copies, with each copy's uses left and the day that it's due, if it's out.
pub data OwnedRow { last_day: Date?, is_pay_per_use: Bool, copies: List<(Int?, Date?)> }

fn owned_row(last_day: Date?, is_pay_per_use: Bool, copies: [(Int?, Date?)]) -> OwnedRow {
  OwnedRow {
    last_day,
    is_pay_per_use,
    copies: copies.sorted_by(((uses, due)) => (uses else 0, due.map(date => "{date}") else "")),
  }
}

pub fn rows_entered(title: Title) -> List<OwnedRow> {
  title.holdings.map(holding => {
    var copies = List<(Int?, Date?)>()
    for batch in batches_of(holding) {
      copies.grow_by(batch.copies, (batch.checkouts_left.map(left => Int(left)), batch.due))
    }

    owned_row(holding.last_day, holding.is_pay_per_use, copies)
  })
}

fn are_same_kind(one: OwnedRow, other: OwnedRow) -> Bool {
  one.last_day == other.last_day
    and one.is_pay_per_use == other.is_pay_per_use
    and (one.copies[0].0 is none) == (other.copies[0].0 is none)
}

fn put_together(rows: [OwnedRow]) -> List<OwnedRow> {
  var together = List<OwnedRow>()
  for at, row in rows {
    copies = rows.filter(other => are_same_kind(row, other)).flat_map(other => other.copies)
    if copies.size > 99_999 {
      together.push(row)
    } else if not rows[..at].any(higher => are_same_kind(row, higher)) {
      together.push(owned_row(row.last_day, row.is_pay_per_use, copies))
    }
  }

  together
}

// Returns the rows of owned copies that moving on should leave.
pub fn rows_after_a_month(settings: Settings, title: Title) -> List<OwnedRow> {
  // No loan lasts beyond these dates.
  dates = List
    .filled_by(14, at => dates_in(month_after(settings.first_month, at + 1)))
    .flat_map(days => days)
  var rows = List<OwnedRow>()
  for shelf in play(Settings { ..settings, months: 1 }, title).1
      .sorted_by(shelf => shelf.position) {
    var copies = List<(Int?, Date?)>()
    for book in shelf.books {
      if book.has_ended or shelf.first_day >= dates[0] { continue }
      due = if book.days_until_due > 0 {
        dates[book.days_until_due]
      } else {
        book.carried_until else dates[0]
      }

      copies.push((book.uses_left.map(left => Int(left)), if due > dates[0] { due } else { none }))
    }

    if not copies.is_empty() {
      rows.push(owned_row(shelf.last_day, shelf.is_pay_per_use, copies))
    }
  }

  put_together(rows)
}

// `free_from` is the forecast's first day unless the copy is out then.
pub data OwnedCopy { uses_left: Size?, free_from: Date, rank: Size }

// Returns a row's copies, in an order that depends on nothing else about the row.
pub fn copies_of(settings: Settings, row: Holding) -> List<OwnedCopy> {
  today = dates_in(settings.first_month)[0]
  in_order(batches_of(row).flat_map(batch => List.filled(batch.copies, OwnedCopy {
    uses_left: batch.checkouts_left,
    free_from: if batch.due is some(due) and due > today { due } else { today },
    rank: batch.rank,
  })))
}

// Those with the fewest uses come first, then those that are free soonest, then those lent last.
fn in_order(copies: [OwnedCopy]) -> List<OwnedCopy> {
  copies.sorted_by(one => (one.uses_left else 0, one.free_from, -one.rank))
}

// Returns the copies that a row should have once `entered` is typed into its form.
pub fn copies_after_correction(
  settings: Settings,
  row: Holding,
  entered: Correction,
) -> List<OwnedCopy> {
  var copies = copies_of(settings, row)
  while copies.size > entered.copies { _ = copies.remove(0) }
  copies.grow_to(entered.copies, OwnedCopy {
    uses_left: entered.checkouts_left,
    free_from: dates_in(settings.first_month)[0],
    rank: copies.map(one => one.rank).max() else 0,
  })

  if entered.checkouts_left != row.checkouts_left {
    for edit one in copies {
      one.uses_left = entered.checkouts_left
      if one.uses_left is none { one.rank = 0 }
    }
  }

  in_order(copies)
}
