// Returns the day and the license of each reader's checkout.
fn by_reader(checkouts: [Checkout]) -> List<(Int, Int)> {
  var loans = List<(Int, Int)>()
  for checkout in checkouts {
    expect checkout.first_reader == loans.size and checkout.readers > 0
    for _ in 0..checkout.readers { loans.push((checkout.day, checkout.license)) }
  }

  loans
}

fn days_served(readers: Size, days: Size, license: License) -> List<Int> {
  by_reader(lend(List.filled(days, readers), [license], 10)).map(loan => loan.0)
}

const one_copy = License { copies: 1, arrives: 0, expires: none, checkouts: none }

test "a copy goes to the next reader on the day that it comes back" {
  expect days_served(3, 100, one_copy) == [0, 10, 20]
  expect days_served(3, 100, License { ..one_copy, copies: 2, arrives: 5 }) == [5, 5, 15]
}

test "a license lends on its last day, and not on the day that it expires" {
  expect days_served(9, 100, License { ..one_copy, expires: 21 }) == [0, 10, 20]
  expect days_served(9, 100, License { ..one_copy, expires: 20 }) == [0, 10]
}

test "a license stops when its checkouts are used" {
  expect days_served(9, 100, License { ..one_copy, copies: 2, checkouts: 3 }) == [0, 0, 10]
}

test "nothing is lent without readers, days or licenses" {
  expect days_served(0, 100, one_copy).is_empty() and days_served(5, 0, one_copy).is_empty()
  expect lend([5, 5], [], 10).is_empty()
}

test "in a row, the free copy with the most checkouts left is lent first" {
  row = [
    License { ..one_copy, checkouts: 2, row: 0 },
    License { ..one_copy, arrives: 1, checkouts: 4, row: 0 },
  ]

  // One reader asks each day, and a loan lasts a day.
  loans = by_reader(lend(List.filled_by(9, day => day + 1), row, 1))
  expect loans.map(loan => loan.1) == [0, 1, 1, 1, 0, 1]
}

test "a copy that's used up doesn't borrow the checkouts of one that's still to come" {
  row = [
    License { ..one_copy, checkouts: 2, row: 0 },
    License { ..one_copy, arrives: 55, checkouts: 1, row: 0 },
  ]
  expect by_reader(lend(List.filled(100, 9), row, 10)) == [(0, 0), (10, 0), (55, 1)]
}

type Few = Int where 0 <= it <= 4
type Day = Int where 0 <= it <= 30
data SmallLicense { copies: Few, arrives: Day, expires: Day?, checkouts_each: Few? }
data ModelCopy { license: Int, terms: SmallLicense, due: Int = 0, lent: Int = 0 }

// Follows each reader and each copy, and meters every copy by itself.
fn model(new_readers: [Few], licenses: [SmallLicense], loan_days: Int) -> List<(Int, Int)> {
  var shelf = List<ModelCopy>(), loans = List<(Int, Int)>(), queue = 0
  for license, terms in licenses {
    for _ in 0..terms.copies { shelf.push(ModelCopy { license, terms }) }
  }

  for day, arrivals in new_readers {
    queue += arrivals
    shelf.sort_by(book => (book.license, book.lent))
    for edit book in shelf {
      if queue == 0 or book.due > day or day < book.terms.arrives { continue }
      if book.terms.expires is some(end) and end <= day { continue }
      if book.terms.checkouts_each == book.lent { continue }
      (book.due, book.lent, queue) = (day + loan_days, book.lent + 1, queue - 1)
      loans.push((day, book.license))
    }
  }

  loans
}

test "it agrees with a model of single readers and copies" (
  new_readers: [Few; 30],
  small: List<SmallLicense>,
  extra_loan_days: Few,
) {
  var asked = List<Size>()
  for arrivals in new_readers { asked.push((asked.last() else 0) + arrivals) }
  licenses = small.map(terms => License {
    copies: terms.copies,
    arrives: terms.arrives,
    expires: terms.expires,
    checkouts: terms.checkouts_each.map(each_copy => each_copy * terms.copies),
  })

  loan_days = 1 + extra_loan_days
  expect by_reader(lend(asked, licenses, loan_days)) == model(new_readers, small, loan_days)
}

data SmallBatch { copies: Few, arrives: Day, checkouts_each: Few }
data RowCopy { due: Int, left: Int }

// Returns each reader's day, and the checkouts that their copy had left.
fn row_model(new_readers: [Few], row: [SmallBatch], loan_days: Int) -> List<(Int, Int)> {
  var shelf = row.flat_map(batch => List.filled(batch.copies, RowCopy {
    due: batch.arrives,
    left: batch.checkouts_each,
  }))

  var loans = List<(Int, Int)>(), queue = 0
  for day, arrivals in new_readers {
    queue += arrivals
    shelf.sort_by(book => -book.left)
    for edit book in shelf {
      if queue == 0 or book.due > day or book.left == 0 { continue }
      loans.push((day, book.left))
      (book.due, book.left, queue) = (day + loan_days, book.left - 1, queue - 1)
    }
  }

  loans
}

test "a row lends as a model of single copies does, however its copies differ" (
  new_readers: [Few; 30],
  row: List<SmallBatch>,
  extra_loan_days: Few,
) {
  var asked = List<Size>()
  for arrivals in new_readers { asked.push((asked.last() else 0) + arrivals) }
  licenses = row.map(batch => License {
    copies: batch.copies,
    arrives: batch.arrives,
    expires: none,
    checkouts: batch.checkouts_each * batch.copies,
    row: 0,
  })

  var loans = List<(Int, Int)>(), used = List.filled(row.size, 0)
  for (day, at) in by_reader(lend(asked, licenses, 1 + extra_loan_days)) {
    loans.push((day, row[at].checkouts_each - used[at] / row[at].copies))
    used[at] += 1
  }

  expect loans == row_model(new_readers, row, 1 + extra_loan_days)
}
