// Corrects a row of owned copies to the numbers in its form.
import time { Date }
import ./plan { Batch, Count, Holding, Settings }

// How many of the copies have these checkouts, this loan and this place in the lending order.
spec fn copies_like(batches: [Batch], checkouts_left: Count?, due: Date?, rank: Count) -> Int {
  batches.sum(
    batch => if batch.checkouts_left == checkouts_left and batch.due == due and batch.rank == rank {
      batch.copies
    } else {
      0
    }
  )
}

spec fn copies_due(batches: [Batch], date: Date) -> Int {
  batches.sum(batch => if batch.due == date { batch.copies } else { 0 })
}

// `entered` has the form's three fields. Its checkouts are new unless they're the row's own, which
// is the most that any of its copies has.
pub fn corrected(_settings: Settings, row: Holding, entered: Holding) -> Holding {
  require entered.batches.is_empty()
  claim result.copies == entered.copies and result.last_day == entered.last_day

  // Unless the checkouts are changed too, every copy that stays is as it was, and only as many go
  // or come as it takes.
  claim every checkouts_left: Count?, due: Date?, rank: Count {
    before = copies_like(row.all_batches(), checkouts_left, due, rank)
    after = copies_like(result.all_batches(), checkouts_left, due, rank)
    if entered.checkouts_left == row.checkouts_left {
      if entered.copies < row.copies { after <= before } else { after >= before }
    }
  }

  // No loan is added or moved, and none ends unless copies are taken away.
  claim every date: Date {
    (before, after) = (copies_due(row.batches, date), copies_due(result.batches, date))
    if entered.copies < row.copies { after <= before } else { after == before }
  }

  is_recounted = entered.copies != row.copies or entered.checkouts_left != row.checkouts_left
  if is_recounted { entered } else { Holding { ..row, last_day: entered.last_day } }
}
