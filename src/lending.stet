// Plays one title's waiting list against its licenses, a day at a time. Days are numbered from 0,
// and so are readers, in the order that they asked.

// Copies that arrive together on the same terms. They're lent in rotation, so their checkouts can
// be counted as one pool.
pub data License {
  copies: Size,
  arrives: Size,
  // The first day on which it can't be lent. A loan that started earlier runs to its end.
  expires: Size?,
  checkouts: Size?,  // for all of the copies together
}

// `readers` readers, numbered from `first_reader`, each borrow a copy of one license.
pub data Checkout { day: Size, license: Size, first_reader: Size, readers: Size }

pub type LoanDays = Int where 1 <= it <= 365

pub fn License.has_expired(self, day: Int) -> Bool { @expires is some(end) and day >= end }

// The number of checkouts that are made on one license.
spec fn lent(checkouts: [Checkout], license: Int) -> Int {
  checkouts.sum(checkout => if checkout.license == license { checkout.readers } else { 0 })
}

// Readers are served in order, with none skipped or served twice, and none before they ask.
pub spec fn is_in_request_order(checkouts: [Checkout], asked: [Size]) -> Bool {
  every at, checkout in checkouts {
    checkout.first_reader == checkouts[..at].sum(earlier => earlier.readers)
      and checkouts[..at].all(earlier => earlier.day <= checkout.day)
      and checkout.day < asked.size
      and checkout.first_reader + checkout.readers <= asked[checkout.day]
  }
}

// Returns the checkouts in the order that they happen. `asked[day]` is the number of readers who
// have asked by that day. When several licenses have a copy free, the earliest in the list is used.
pub fn lend(asked: [Size], licenses: [License], loan_days: LoanDays) -> List<Checkout> {
  // No checkout starts on a license that hasn't arrived or has expired.
  claim every checkout in result {
    checkout.license < licenses.size
      and licenses[checkout.license].arrives <= checkout.day
      and not (licenses[checkout.license].expires is some(end) and end <= checkout.day)
  }

  // No license makes more checkouts than it allows.
  claim every at, license in licenses {
    if license.checkouts is some(limit) { lent(result, at) <= limit }
  }

  claim is_in_request_order(result, asked)

  var checkouts = List<Checkout>(), served = 0
  var on_loan = List.filled(licenses.size, 0), used = List.filled(licenses.size, 0)

  // Every loan is as long as the others, so they come back in the order that they went out.
  var returned = 0
  for day, readers_so_far in asked {
    invariant served == checkouts.sum(checkout => checkout.readers)
    invariant is_in_request_order(checkouts, asked)
    invariant every checkout in checkouts { checkout.day <= day }
    invariant every at, license in licenses {
      used[at] == lent(checkouts, at) and if license.checkouts is some(limit) { used[at] <= limit }
    }

    while returned < checkouts.size and checkouts[returned].day + loan_days <= day {
      on_loan[checkouts[returned].license] -= checkouts[returned].readers
      returned += 1
    }

    for at, license in licenses {
      invariant served == checkouts.sum(checkout => checkout.readers)
      invariant is_in_request_order(checkouts, asked)
      invariant every checkout in checkouts { checkout.day <= day }
      invariant every other, terms in licenses {
        used[other] == lent(checkouts, other)
          and if terms.checkouts is some(limit) { used[other] <= limit }
      }

      if served >= readers_so_far { break }
      if day < license.arrives or license.has_expired(day) { continue }
      var readers = min(readers_so_far - served, license.copies - on_loan[at])
      if license.checkouts is some(limit) { readers = min(readers, limit - used[at]) }
      if readers == 0 { continue }

      checkouts.push(Checkout { day, license: at, first_reader: served, readers })
      served += readers
      on_loan[at] += readers
      used[at] += readers
    }
  }

  checkouts
}
