// Puts the copies that a move leaves into rows, and joins a title's rows of the same kind.
import time { Date }
import ./holding { Batch, Holding, batches_of }
import ./plan { Count, max_count }

// All that matters about one copy. `due` is none if it's free on the forecast's first day.
data CopyState { last_day: Date?, is_pay_per_use: Bool, checkouts_left: Count?, due: Date? }

spec fn is_in_state(checkouts_left: Count?, due: Date?, state: CopyState, first_day: Date) -> Bool {
  checkouts_left == state.checkouts_left
    and state.due == if due is some(day) and first_day < day { due } else { none }
}

spec fn batched_in_state(batches: [Batch], state: CopyState, first_day: Date) -> Int {
  batches.sum(batch => if is_in_state(batch.checkouts_left, batch.due, state, first_day) {
    batch.copies
  } else {
    0
  })
}

// How many of the row's copies are in this state.
spec fn copies_in_state(row: Holding, state: CopyState, first_day: Date) -> Int {
  if row.last_day != state.last_day or row.is_pay_per_use != state.is_pay_per_use { return 0 }
  batched_in_state(batches_of(row), state, first_day)
}

// Puts the copies in one row, with those that are alike on `first_day` together. Returns none if
// there are no copies.
pub fn gathered_row(
  copies_left: [Batch],
  first_day: Date,
  last_day: Date?,
  is_pay_per_use: Bool,
) -> Holding? {
  claim if result is some(row) {
    every state: CopyState {
      copies_in_state(row, state, first_day)
        == if state.last_day == last_day and state.is_pay_per_use == is_pay_per_use {
          batched_in_state(copies_left, state, first_day)
        } else {
          0
        }
    }
  }

  claim every is_metered: Bool {
    if result is some(row)
        and copies_left.all(batch => (batch.checkouts_left is not none) == is_metered) {
      kind_of(row) == Kind { last_day, is_metered, is_pay_per_use }
    }
  }

  var alike = Map<(Count?, Date?, Count), Int>()
  for at, batch in copies_left {
    invariant every state: CopyState {
      alike.entry_list().sum(entry => if is_in_state(entry.key.0, entry.key.1, state, first_day) {
        entry.value
      } else {
        0
      }) == batched_in_state(copies_left[..at], state, first_day)
    }

    invariant every key, _ in alike { copies_left.any(other => other.checkouts_left == key.0) }

    due = if batch.is_out(first_day) { batch.due } else { none }
    alike.get_or_insert((batch.checkouts_left, due, batch.rank), 0) += batch.copies
  }

  if alike.is_empty() { return none }
  var batches =
    alike.map(((checkouts_left, due, rank), copies) => Batch { copies, checkouts_left, due, rank })

  prove every state: CopyState {
    batched_in_state(batches, state, first_day) == batched_in_state(copies_left, state, first_day)
  }

  batches.sort_by(batch => (batch.rank, batch.due else first_day, batch.checkouts_left else 0))
  prove every state: CopyState {
    batched_in_state(batches, state, first_day) == batched_in_state(copies_left, state, first_day)
  }

  prove batches.size > 0
  prove every batch in batches {
    copies_left.any(other => other.checkouts_left == batch.checkouts_left)
  }

  prove copies_left.any(other => other.checkouts_left == batches[0].checkouts_left)
  Holding.of_batches(batches, last_day, is_pay_per_use)
}

// Rows are joined if they agree on all of these.
data Kind { last_day: Date?, is_metered: Bool, is_pay_per_use: Bool }

fn kind_of(row: Holding) -> Kind {
  Kind {
    last_day: row.last_day,
    is_metered: row.checkouts_left is not none,
    is_pay_per_use: row.is_pay_per_use,
  }
}

// Which metered copy is lent decides when each runs out, so those are ranked in the order that they
// were lent in before. Any other copy is as good as the next.
fn joined_row(higher: Holding, lower: Holding, first_day: Date) -> Holding {
  proved require kind_of(higher) == kind_of(lower)
  claim kind_of(result) == kind_of(higher)
  claim every state: CopyState {
    copies_in_state(result, state, first_day)
      == copies_in_state(higher, state, first_day) + copies_in_state(lower, state, first_day)
  }

  kind = kind_of(higher)
  var batches = higher.all_batches() + lower.all_batches()
  if kind.is_metered and not kind.is_pay_per_use {
    var ranks = Map<(Bool, Count), Count>()
    for at, edit batch in batches {
      is_lower = at >= higher.batch_count()
      batch.rank = ranks.get_or_insert((is_lower, batch.rank), ranks.size)
    }
  }

  gathered_row(batches, first_day, kind.last_day, kind.is_pay_per_use)
    else panic("a row has copies")
}

spec fn row_count(rows: [Holding], kind: Kind) -> Int { rows.count(row => kind_of(row) == kind) }

spec fn copy_count(rows: [Holding], kind: Kind) -> Int {
  rows.sum(row => if kind_of(row) == kind { row.copies } else { 0 })
}

// Puts each kind's rows together in the place of the highest, unless that's too many for one row.
pub fn join_rows(rows: [Holding], first_day: Date) -> List<Holding> {
  // No copy is added or lost, and each keeps its last day, its checkouts and its loan.
  claim every state: CopyState {
    result.sum(row => copies_in_state(row, state, first_day))
      == rows.sum(row => copies_in_state(row, state, first_day))
  }

  // Each kind ends up as one row, unless it has too many copies. Then it has as many rows as
  // before.
  claim every kind: Kind {
    row_count(result, kind)
      == if copy_count(rows, kind) > 99_999 {
        row_count(rows, kind)
      } else {
        min(row_count(rows, kind), 1)
      }
  }

  var copies = Map<Kind, Int>()
  for done, row in rows {
    invariant every kind: Kind { (copies.get(kind) else 0) == copy_count(rows[..done], kind) }

    copies.get_or_insert(kind_of(row), 0) += row.copies
  }

  var joined = List<Holding>()
  for done, row in rows {
    invariant every state: CopyState {
      joined.sum(other => copies_in_state(other, state, first_day))
        == rows[..done].sum(other => copies_in_state(other, state, first_day))
    }

    invariant every other: Kind {
      row_count(joined, other)
        == if copy_count(rows, other) > 99_999 {
          row_count(rows[..done], other)
        } else {
          min(row_count(rows[..done], other), 1)
        }
    }

    kind = kind_of(row)
    if copies[kind] <= max_count
        and joined.find_where(other => kind_of(other) == kind) is some(at) {
      joined[at] = joined_row(joined[at], row, first_day)
    } else {
      joined.push(row)
    }
  }

  joined
}
