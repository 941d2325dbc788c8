// A row of copies that the library owns.
import time { Date }
import ./plan { Count, Quantity }

// Owned copies that are alike. If they're on loan, `due` is the day that they can be lent again.
// Metered copies are lent only while their row has none of a lower `rank` free.
pub data Batch {
  copies: Quantity,
  checkouts_left: Count? = none,
  due: Date? = none,
  rank: Count = 0,
}

// A row of copies that the library has already. Unless it lists `batches`, they're all free and
// each has `checkouts_left`. If it does, that's the most that any of them has.
pub data Holding {
  copies: Quantity,
  last_day: Date? = none,
  checkouts_left: Count? = none,
  batches: List<Batch> = [],
  is_pay_per_use: Bool = false,
}
  where batches.is_empty() or are_batches_of(batches, copies, checkouts_left),
    "must agree with its batches",
    batches.map(batch => batch.rank).is_sorted()
      and batches.all(batch => batch.rank == 0 or batch.checkouts_left is not none),
    "must list its batches by rank, and rank only metered ones",
    not is_pay_per_use
      or (last_day is none
        and batches.is_empty()
        and (checkouts_left == 1 or (checkouts_left == 0 and copies == 1))),
    "must have only a number of checkouts, if it's pay per use"

fn are_batches_of(batches: [Batch], copies: Int, checkouts_left: Count?) -> Bool {
  batches.size <= copies
    and batches.sum(batch => batch.copies) == copies
    and batches.all(batch => (batch.checkouts_left is none) == (checkouts_left is none))
    and batches.filter_map(batch => batch.checkouts_left).max() == checkouts_left
}

// Each checkout is a copy that allows just one, as when it's bought. A row can't have no copies, so
// one with no checkouts has a copy that's used up.
pub fn Holding.pay_per_use(checkouts: Count) -> Holding {
  Holding { copies: max(checkouts, 1), checkouts_left: min(checkouts, 1), is_pay_per_use: true }
}

// Returns none unless the row is pay per use.
pub fn Holding.prepaid_checkouts(self) -> Count? {
  if not @is_pay_per_use { return none }
  if @checkouts_left == 0 { 0 } else { @copies }
}

pub fn Holding.batch_count(self) -> Size { max(@batches.size, 1) }

// A row that lists no batches is one batch.
pub fn Holding.batch(self, at: Size) -> Batch {
  @batches.get(at) else Batch { copies: @copies, checkouts_left: @checkouts_left }
}

pub fn Holding.all_batches(self) -> List<Batch> {
  if @batches.is_empty() { [@batch(0)] } else { @batches }
}

pub fn Holding.shares_rank(self, at: Size) -> Bool {
  rank = @batch(at).rank
  @batches.get(at - 1)?.rank == rank or @batches.get(at + 1)?.rank == rank
}

// A copy that's due on this date is free.
pub fn Batch.is_out(self, date: Date) -> Bool { @due is some(due) and date < due }

pub fn Holding.copies_out(self, date: Date) -> Size {
  @batches.sum(batch => if batch.is_out(date) { batch.copies } else { 0 })
}
