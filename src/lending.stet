// Plays one title's waiting list against its licenses, a day at a time. Days are numbered from 0,
// and so are readers, in the order that they asked.

// Copies that arrive together on the same terms. They're lent in rotation, so their checkouts can
// be counted as one pool.
pub data License {
  copies: Size,
  arrives: Size,
  // The first day on which it can't be lent. A loan that started earlier runs to its end.
  expires: Size?,
  checkouts: Size?,  // for all of the copies together
  // Licenses in the same row are neighbors in a list. Those of the same rank take turns, as one
  // license's copies do.
  row: Size? = none,
  rank: Size = 0,
}

// `readers` readers, numbered from `first_reader`, each borrow a copy of one license.
pub data Checkout { day: Size, license: Size, first_reader: Size, readers: Size }

pub type LoanDays = Int where 1 <= it <= 365

pub fn License.has_expired(self, day: Int) -> Bool { @expires is some(end) and day >= end }

// Returns how many copies could be lent on a day within its term, after `used` checkouts.
fn License.free_copies(self, on_loan: Int, used: Int) -> Int {
  if @checkouts is some(limit) { min(@copies - on_loan, limit - used) } else { @copies - on_loan }
}

// Copies of the license at this position that are next to be lent.
data Turn { license: Size, copies: Int }

// Returns the free copies with the most checkouts left, among the license at `first` and the rest
// of its rank in its row.
fn next_turn(licenses: [License], first: Size, day: Int, on_loan: [Int], used: [Int]) -> Turn {
  var turn = Turn {
    license: first,
    copies: licenses[first].free_copies(on_loan[first], used[first]),
  }

  var most_left = 0
  for at in first..licenses.size {
    license = licenses[at]
    if license.row != licenses[first].row or license.rank != licenses[first].rank { break }
    limit = license.checkouts else break
    if day < license.arrives or license.has_expired(day) { continue }
    free = license.free_copies(on_loan[at], used[at])
    if free <= 0 or limit - used[at] <= most_left * license.copies { continue }

    // The copies that this round of the rotation hasn't reached have one more than the others.
    most_left = (limit - used[at]).ceil_div(license.copies)
    turn = Turn { license: at, copies: min(free, license.copies - used[at] % license.copies) }
  }

  turn
}

// The number of checkouts that are made on one license.
pub spec fn lent(checkouts: [Checkout], license: Int) -> Int {
  checkouts.sum(checkout => if checkout.license == license { checkout.readers } else { 0 })
}

// Readers are served in order, with none skipped or served twice, and none before they ask.
pub spec fn is_in_request_order(checkouts: [Checkout], asked: [Size]) -> Bool {
  every at, checkout in checkouts {
    checkout.first_reader == checkouts[..at].sum(earlier => earlier.readers)
      and checkouts[..at].all(earlier => earlier.day <= checkout.day)
      and checkout.day < asked.size
      and checkout.first_reader + checkout.readers <= asked[checkout.day]
  }
}

// The checkouts that start on one license from day `first` through day `last`.
pub spec fn lent_between(checkouts: [Checkout], license: Int, first: Int, last: Int) -> Int {
  checkouts.sum(checkout => if checkout.license == license and first <= checkout.day <= last {
    checkout.readers
  } else {
    0
  })
}

pub spec fn served_by(checkouts: [Checkout], day: Int) -> Int {
  checkouts.sum(checkout => if checkout.day <= day { checkout.readers } else { 0 })
}

// At the end of this day, a license has no more copies out than it has. And if anyone is still
// waiting, they're all out, or else the license hasn't arrived, has expired or is used up.
pub spec fn is_well_used(
  checkouts: [Checkout],
  at: Int,
  license: License,
  day: Int,
  asked: Int,
  loan_days: Int,
) -> Bool {
  copies_out = lent_between(checkouts, at, day - loan_days + 1, day)
  copies_out <= license.copies
    and (served_by(checkouts, day) >= asked
      or copies_out == license.copies
      or day < license.arrives
      or (license.expires is some(end) and end <= day)
      or (license.checkouts is some(limit) and lent_between(checkouts, at, 0, day) == limit))
}

// The license has nothing to lend from `day` up to `until`, unless a loan comes back.
spec fn has_none_free(license: License, on_loan: Int, used: Int, day: Int, until: Int) -> Bool {
  on_loan == license.copies
    or until <= license.arrives
    or license.has_expired(day)
    or (license.checkouts is some(limit) and used == limit)
}

// The loans that are out today are those that haven't been returned.
proof fn loans_out(checkouts: [Checkout], returned: Int, license: Int, day: Int, loan_days: Int) {
  require 0 <= returned <= checkouts.size
  require every at in 0..checkouts.size {
    checkouts[at].day <= day and (at < returned) == (checkouts[at].day + loan_days <= day)
  }

  claim lent_between(checkouts, license, day - loan_days + 1, day)
    == lent(checkouts, license) - lent(checkouts[..returned], license)

  if checkouts.size > 0 {
    loans_out(
      checkouts[..checkouts.size - 1],
      min(returned, checkouts.size - 1),
      license,
      day,
      loan_days,
    )
  }
}

// Returns the checkouts in the order that they happen. `asked[day]` is the number of readers who
// have asked by that day. When several licenses have a copy free, the earliest in the list is used,
// except that those of one row and rank take turns.
pub fn lend(asked: [Size], licenses: [License], loan_days: LoanDays) -> List<Checkout> {
  // No checkout starts on a license that hasn't arrived or has expired.
  claim every checkout in result {
    checkout.license < licenses.size
      and licenses[checkout.license].arrives <= checkout.day
      and not (licenses[checkout.license].expires is some(end) and end <= checkout.day)
  }

  // No license makes more checkouts than it allows.
  claim every at, license in licenses {
    if license.checkouts is some(limit) { lent(result, at) <= limit }
  }

  claim is_in_request_order(result, asked)

  // A copy is never lent to two readers at once, and nobody waits while one is free.
  claim every day in 0..asked.size {
    every at, license in licenses {
      is_well_used(result, at, license, day, asked[day], loan_days)
    }
  }

  var checkouts = List<Checkout>(), served = 0
  var on_loan = List.filled(licenses.size, 0), used = List.filled(licenses.size, 0)

  // Every loan is as long as the others, so they come back in the order that they went out.
  var returned = 0

  // No copy is free before this day, unless a loan comes back. The search for suggestions spends
  // most of its time here, on days when there's a line and nothing to lend.
  var none_free_until = 0
  for day, readers_so_far in asked {
    invariant served == checkouts.sum(checkout => checkout.readers)
    invariant is_in_request_order(checkouts, asked)
    invariant every checkout in checkouts { checkout.day <= day }
    invariant every at, license in licenses {
      used[at] == lent(checkouts, at) and if license.checkouts is some(limit) { used[at] <= limit }
    }

    invariant every past in 0..day {
      every other, terms in licenses {
        is_well_used(checkouts, other, terms, past, asked[past], loan_days)
      }
    }

    invariant returned <= checkouts.size
      and every done in 0..returned { checkouts[done].day + loan_days <= day }
    invariant every other, terms in licenses {
      on_loan[other] == used[other] - lent(checkouts[..returned], other)
        and on_loan[other] <= terms.copies
    }

    invariant every other, terms in licenses {
      has_none_free(terms, on_loan[other], used[other], day, none_free_until)
        or none_free_until <= day
    }

    while returned < checkouts.size and checkouts[returned].day + loan_days <= day {
      invariant every other, terms in licenses {
        has_none_free(terms, on_loan[other], used[other], day, none_free_until)
          or none_free_until <= day
      }

      invariant returned <= checkouts.size
        and every done in 0..returned { checkouts[done].day + loan_days <= day }
      invariant every other, terms in licenses {
        on_loan[other] == used[other] - lent(checkouts[..returned], other)
          and on_loan[other] <= terms.copies
      }

      on_loan[checkouts[returned].license] -= checkouts[returned].readers
      returned += 1
      none_free_until = 0
    }

    prove every other in 0..licenses.size {
      on_loan[other] == lent_between(checkouts, other, day - loan_days + 1, day)
    } by {
      loans_out(checkouts, returned, other, day, loan_days)
    }

    prove every other in 0..licenses.size { used[other] == lent_between(checkouts, other, 0, day) }

    if day < none_free_until { continue }

    var next_arrival = asked.size, at = 0
    while at < licenses.size {
      invariant served == checkouts.sum(checkout => checkout.readers)
      invariant is_in_request_order(checkouts, asked)
      invariant every checkout in checkouts { checkout.day <= day }
      invariant every other, terms in licenses {
        used[other] == lent(checkouts, other)
          and if terms.checkouts is some(limit) { used[other] <= limit }
      }

      invariant every past in 0..day {
        every other, terms in licenses {
          is_well_used(checkouts, other, terms, past, asked[past], loan_days)
        }
      }

      invariant returned <= checkouts.size
        and every done in 0..returned { checkouts[done].day + loan_days <= day }
      invariant every other, terms in licenses {
        on_loan[other] == used[other] - lent(checkouts[..returned], other)
          and on_loan[other] <= terms.copies
      }

      invariant served == served_by(checkouts, day)
      invariant every other in 0..licenses.size {
        on_loan[other] == lent_between(checkouts, other, day - loan_days + 1, day)
          and used[other] == lent_between(checkouts, other, 0, day)
      }

      invariant every other in 0..at {
        is_well_used(checkouts, other, licenses[other], day, readers_so_far, loan_days)
      }

      invariant every other in 0..at {
        has_none_free(licenses[other], on_loan[other], used[other], day, next_arrival)
          or served >= readers_so_far
      }

      if served >= readers_so_far { break }
      license = licenses[at]
      if day < license.arrives { next_arrival = min(next_arrival, license.arrives) }
      if day < license.arrives or license.has_expired(day) {
        at += 1
        continue
      }

      var turn = Turn { license: at, copies: license.free_copies(on_loan[at], used[at]) }
      if turn.copies == 0 {
        at += 1
        continue
      }

      // A row can take several turns before this license has nothing free.
      if license.row is none { at += 1 } else { turn = next_turn(licenses, at, day, on_loan, used) }
      readers = min(readers_so_far - served, turn.copies)
      checkouts.push(Checkout { day, license: turn.license, first_reader: served, readers })
      served += readers
      on_loan[turn.license] += readers
      used[turn.license] += readers
    }

    if served < readers_so_far { none_free_until = next_arrival }
  }

  checkouts
}

// Returns how many readers have been served by each day.
pub fn served_by_day(checkouts: [Checkout], days: Size) -> List<Size> {
  claim result.size == days
    and every day, readers in result { readers == served_by(checkouts, day) }
  claim every checkout in checkouts { checkout.day < days }

  var served: List<Size> = List.filled(days, 0)
  for at, checkout in checkouts {
    invariant every done in checkouts[..at] { done.day < days }

    served[checkout.day] += checkout.readers
  }

  for day in 1..days {
    invariant served.size == days and every other, readers in served {
      readers
        == served_by(checkouts, other)
          - if other < day { 0 } else { served_by(checkouts, other - 1) }
    }

    served[day] += served[day - 1]
  }

  served
}

// Returns what a running total was when this day began.
pub fn before(totals: [Size], day: Int) -> Size {
  if day <= 0 { 0 } else { totals[day - 1] }
}
