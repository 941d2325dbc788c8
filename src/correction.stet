// Corrects a row of owned copies to the numbers in its form.
import time { Date }
import ./holding { Batch, Holding, batches_of }
import ./plan { Count, Quantity, Settings }

// The fields of a row's form. Its checkouts are new unless they're the row's own, which is the most
// that any of its copies has.
pub data Correction { copies: Quantity, last_day: Date? = none, checkouts_left: Count? = none }

// How many of the copies have these checkouts, this loan and this place in the lending order.
spec fn copies_matching(batches: [Batch], checkouts_left: Count?, due: Date?, rank: Count) -> Int {
  batches.sum(
    batch => if batch.checkouts_left == checkouts_left and batch.due == due and batch.rank == rank {
      batch.copies
    } else {
      0
    }
  )
}

spec fn copies_due(batches: [Batch], date: Date) -> Int {
  batches.sum(batch => if batch.due == date { batch.copies } else { 0 })
}

// Keeps the copies with the most checkouts left, then those that are out longest, and then those
// that are lent first.
fn with_fewer(settings: Settings, batches: [Batch], copies: Quantity) -> List<Batch> {
  claim result.is_empty() == batches.is_empty()
  claim result.sum(batch => batch.copies) == min(copies, batches.sum(batch => batch.copies))
  claim every checkouts_left: Count?, due: Date?, rank: Count {
    copies_matching(result, checkouts_left, due, rank)
      <= copies_matching(batches, checkouts_left, due, rank)
  }

  claim every date: Date { copies_due(result, date) <= copies_due(batches, date) }

  by_worth = batches.sorted_by(batch => {
    days_out = if batch.due is some(due) { max(settings.day_of(due), 0) } else { 0 }
    (-(batch.checkouts_left else 0), -days_out, batch.rank)
  })

  var kept = List<Batch>(), room: Count = copies
  for at, batch in by_worth {
    invariant every checkouts_left: Count?, due: Date?, rank: Count {
      copies_matching(kept, checkouts_left, due, rank)
        <= copies_matching(by_worth[..at], checkouts_left, due, rank)
    }

    invariant every date: Date { copies_due(kept, date) <= copies_due(by_worth[..at], date) }
    invariant room == copies - kept.sum(batch => batch.copies)
      and room == max(copies - by_worth[..at].sum(batch => batch.copies), 0)

    if room > 0 {
      kept.push(Batch { ..batch, copies: min(batch.copies, room) })
    }

    room -= min(batch.copies, room)
  }

  kept.sorted_by(batch => batch.rank)
}

pub fn corrected(settings: Settings, row: Holding, entered: Correction) -> Holding {
  claim result.copies == entered.copies and result.last_day == entered.last_day

  // Unless the checkouts are changed too, every copy that stays is as it was, and only as many go
  // or come as it takes.
  claim every checkouts_left: Count?, due: Date?, rank: Count {
    before = copies_matching(batches_of(row), checkouts_left, due, rank)
    after = copies_matching(batches_of(result), checkouts_left, due, rank)
    if entered.checkouts_left == row.checkouts_left {
      if entered.copies < row.copies { after <= before } else { after >= before }
    }
  }

  // No loan is added or moved, and none ends unless copies are taken away.
  claim every date: Date {
    (before, after) = (copies_due(batches_of(row), date), copies_due(batches_of(result), date))
    if entered.copies < row.copies { after <= before } else { after == before }
  }

  var batches = row.all_batches()
  prove batches.sum(batch => batch.copies) == row.copies
  if entered.copies < row.copies {
    batches = with_fewer(settings, batches, entered.copies)
  } else if entered.copies > row.copies {
    batches.push(Batch {
      copies: entered.copies - row.copies,
      checkouts_left: row.checkouts_left,
      rank: batches[batches.size - 1].rank,
    })
  }

  if entered.checkouts_left != row.checkouts_left {
    batches = batches.map(batch => Batch {
      ..batch,
      checkouts_left: entered.checkouts_left,
      rank: if entered.checkouts_left is none { 0 } else { batch.rank },
    })
  }

  prove batches.sum(batch => batch.copies) == entered.copies
  prove every date: Date {
    (before, after) = (copies_due(batches_of(row), date), copies_due(batches, date))
    if entered.copies < row.copies { after <= before } else { after == before }
  }

  row.replaced_by(batches, entered.last_day)
}
