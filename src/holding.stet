// A row of copies that the library owns. Its copies are always one or more batches.
//
// The plan's file has a short form for a row whose copies are all alike and free, which lists no
// batches. Only this module can tell which form a row has.
import json { Json }
import time { Date }
import ./plan { Count, Quantity }

// Owned copies that are alike. If they're on loan, `due` is the day that they can be lent again.
// Metered copies are lent only while their row has none of a lower `rank` free.
pub data Batch {
  copies: Quantity,
  checkouts_left: Count? = none,
  due: Date? = none,
  rank: Count = 0,
}

// `copies` counts all of its copies, and `checkouts_left` is the most that any of them has.
// `batches` is empty in the short form.
pub type Holding {
  pub readonly copies: Quantity,
  pub readonly last_day: Date? = none,
  pub readonly checkouts_left: Count? = none,
  batches: List<Batch> = [],
  pub readonly is_pay_per_use: Bool = false,
}
  where batches.is_empty() or are_batches_of(batches, copies, checkouts_left),
    "must agree with its batches",
    batches.map(batch => batch.rank).is_sorted()
      and batches.all(batch => batch.rank == 0 or batch.checkouts_left is not none),
    "must list its batches by rank, and rank only metered ones",
    not is_pay_per_use
      or (last_day is none
        and batches.is_empty()
        and (checkouts_left == 1 or (checkouts_left == 0 and copies == 1))),
    "must have only a number of checkouts, if it's pay per use"

pub Holding is Json

fn are_batches_of(batches: [Batch], copies: Int, checkouts_left: Count?) -> Bool {
  batches.size <= copies
    and batches.sum(batch => batch.copies) == copies
    and batches.all(batch => (batch.checkouts_left is none) == (checkouts_left is none))
    and batches.filter_map(batch => batch.checkouts_left).max() == checkouts_left
}

// A row's batches, for claims to use.
pub spec fn batches_of(row: Holding) -> [Batch] {
  if row.batches.is_empty() {
    [Batch { copies: row.copies, checkouts_left: row.checkouts_left }]
  } else {
    row.batches
  }
}

// The copies are all free, and each has `checkouts_left`.
pub fn Holding.new(
  copies: Quantity,
  last_day: Date? = none,
  checkouts_left: Count? = none,
) -> Holding {
  Holding { copies, last_day, checkouts_left }
}

// Each checkout is a copy that allows just one, as when it's bought. A row can't have no copies, so
// one with no checkouts has a copy that's used up.
pub fn Holding.pay_per_use(checkouts: Count) -> Holding {
  Holding { copies: max(checkouts, 1), checkouts_left: min(checkouts, 1), is_pay_per_use: true }
}

// A batch that's alone and free takes the short form, where it has no need of a rank.
pub fn Holding.of_batches(batches: [Batch], last_day: Date?, is_pay_per_use: Bool) -> Holding {
  is_short = batches is [only] and only.due is none
  Holding.in_form(is_short, batches, last_day, is_pay_per_use)
}

// Returns a row of these copies to take this one's place. It keeps this row's form if it can.
pub fn Holding.replaced_by(self, batches: [Batch], last_day: Date?) -> Holding {
  // Only batches that are all free are ever merged.
  claim batches_of(result) == batches
    or (batches + batches_of(result)).all(batch => batch.due is none)

  is_short = @batches.is_empty()
    and batches.all(
      batch => batch == Batch { copies: batch.copies, checkouts_left: batches[0].checkouts_left }
    )
  Holding.in_form(is_short, batches, last_day, is_pay_per_use: false)
}

fn Holding.in_form(
  is_short: Bool,
  batches: [Batch],
  last_day: Date?,
  is_pay_per_use: Bool,
) -> Holding {
  Holding {
    copies: batches.sum(batch => batch.copies),
    last_day,
    checkouts_left: batches.filter_map(batch => batch.checkouts_left).max(),
    batches: if is_short { [] } else { batches },
    is_pay_per_use,
  }
}

// Returns the batches in order of rank.
pub fn Holding.all_batches(self) -> List<Batch> {
  claim result == batches_of(self)

  if @batches.is_empty() { [@batch(0)] } else { @batches }
}

// This and `batch` read the batches without making a list, which a search would do millions of
// times.
pub fn Holding.batch_count(self) -> Size { max(@batches.size, 1) }

pub fn Holding.batch(self, at: Size) -> Batch {
  @batches.get(at) else Batch { copies: @copies, checkouts_left: @checkouts_left }
}

pub fn Holding.shares_rank(self, at: Size) -> Bool {
  rank = @batch(at).rank
  @batches.get(at - 1)?.rank == rank or @batches.get(at + 1)?.rank == rank
}

// Returns none unless the row is pay per use.
pub fn Holding.prepaid_checkouts(self) -> Count? {
  if not @is_pay_per_use { return none }
  if @checkouts_left == 0 { 0 } else { @copies }
}

// A copy that's due on this date is free.
pub fn Batch.is_out(self, date: Date) -> Bool { @due is some(due) and date < due }

pub fn Holding.copies_out(self, date: Date) -> Size {
  @all_batches().sum(batch => if batch.is_out(date) { batch.copies } else { 0 })
}
