// Makes a row that lists its batches, as a file can even for one that's alone and free.
pub fn row_of(batches: [Batch], last_day: Date? = none) -> Holding {
  Holding {
    copies: batches.sum(batch => batch.copies),
    last_day,
    checkouts_left: batches.filter_map(batch => batch.checkouts_left).max(),
    batches,
  }
}

// Returns the batches that the row's entry in a file lists. The model reads a row by this, so that
// it needs none of the program's functions.
pub fn listed_batches(row: Holding) -> List<Batch> { row.batches }

test "a row is saved with its batches, unless it has the short form" {
  free = Batch { copies: 2, checkouts_left: 7 }
  short = `{"copies":2,"checkouts_left":7,"batches":[],"is_pay_per_use":false}`
  long = short.replace("[]", `[{"copies":2,"checkouts_left":7,"rank":0}]`)
  expect json.encode(Holding.of_batches([Batch { ..free, rank: 3 }], none, false)) == short

  // A row keeps the form that it was read in.
  saved = each(short, long)
  row = json.decode<Holding>(saved)
  expect row.all_batches() == [free] and json.encode(row.replaced_by([free], none)) == saved
}

test "a row in the short form lists its batches once they differ" {
  other = each(
    Batch { copies: 1, checkouts_left: 6 },
    Batch { copies: 1, checkouts_left: 7, due: Date { year: 2027, month: 2, day: 12 } },
    Batch { copies: 1, checkouts_left: 7, rank: 1 },
  )
  batches = [Batch { copies: 2, checkouts_left: 7 }, other]
  expect Holding(1).replaced_by(batches, none) == row_of(batches)
}
