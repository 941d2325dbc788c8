// A plan that can only be added to, and only within its budget. The search for suggestions works on
// one of these, so it can't overspend or undo a typed purchase however it goes about its job.
import time { YearMonth }
import ./plan {
  Count, Offer, Plan, Price, Title, Usd, cents_for_offer, cents_for_title, cents_left,
  cents_planned, max_count,
}

// A place in the table. `month` counts from the forecast's first.
pub data Cell { title: Size, offer: Size, month: Size }

// Each cell of `plan` has at least the copies that it has in `typed`.
pub spec fn keeps_purchases(plan: Plan, typed: Plan) -> Bool {
  plan.titles.size == typed.titles.size and every at, title in typed.titles {
    plan.titles[at].offers.size == title.offers.size and every row, offer in title.offers {
      every month: YearMonth {
        plan.titles[at].offers[row].copies_in(month) >= offer.copies_in(month)
      }
    }
  }
}

// The two plans differ in nothing but their purchases in the forecast's months.
pub spec fn changes_only_purchases(plan: Plan, typed: Plan) -> Bool {
  identical(Plan { ..plan, titles: typed.titles }, typed)
    and plan.titles.size == typed.titles.size
    and every at, title in typed.titles {
      identical(Title { ..plan.titles[at].value, offers: title.offers }, title.value)
        and plan.titles[at].offers.size == title.offers.size
        and every row, offer in title.offers {
          changed = plan.titles[at].offers[row]
          identical(Offer { ..changed, purchases: offer.purchases }, offer)
            and every month: YearMonth {
              0 <= typed.settings.first_month.months_until(month) < typed.settings.months
                or changed.copies_in(month) == offer.copies_in(month)
            }
        }
    }
}

// The copies that `plan` has in a cell, or 0 if its table has no such cell.
pub spec fn copies_at(plan: Plan, cell: Cell) -> Int {
  if is_in_table(plan, cell) {
    plan.titles[cell.title].offers[cell.offer].copies_in(plan.settings.month(cell.month))
  } else {
    0
  }
}

pub spec fn is_in_table(plan: Plan, cell: Cell) -> Bool {
  cell.title < plan.titles.size
    and cell.offer < plan.titles[cell.title].offers.size
    and cell.month < plan.settings.months
}

// Of the cells that come before this title, month and offer, `cells` has each one that was added to
// once. It has no others.
spec fn lists_additions_before(
  cells: [Cell],
  draft: Draft,
  title: Int,
  month: Int,
  offer: Int,
) -> Bool {
  every cell: Cell {
    is_done = cell.title < title
      or (cell.title == title
        and (cell.month < month or (cell.month == month and cell.offer < offer)))
    cells.count(listed => listed == cell)
      == if is_done and copies_at(draft.plan, cell) > copies_at(draft.typed, cell) { 1 } else { 0 }
  }
}

// `typed` is the plan as the librarian left it.
pub type Draft { pub readonly plan: Plan, pub readonly typed: Plan, left: Usd }
  claim keeps_purchases(@plan, @typed)
  claim changes_only_purchases(@plan, @typed)
  claim @left >= 0 and @left.units == cents_left(@plan)

// Returns none if the plan is over its budget already.
pub fn Draft.start(take plan: Plan) -> Draft? {
  claim (result is none) == (cents_left(plan) < 0)
  claim if result is some(draft) {
    draft.plan.settings == plan.settings and identical(draft.typed, plan)
  }

  left = plan.remaining_budget()
  if left < 0 { none } else { Draft { plan, typed: plan, left } }
}

pub fn Draft.price(self, cell: Cell) -> Price { @plan.titles[cell.title].offers[cell.offer].price }

pub fn Draft.copies(self, cell: Cell) -> Count {
  @plan.titles[cell.title].offers[cell.offer].copies_in(@plan.settings.month(cell.month))
}

pub fn Draft.typed_copies(self, cell: Cell) -> Count {
  @typed.titles[cell.title].offers[cell.offer].copies_in(@plan.settings.month(cell.month))
}

pub fn Draft.added_copies(self, cell: Cell) -> Count { @copies(cell) - @typed_copies(cell) }

// Returns the cells that have more copies than were typed, by title and then by month.
pub fn Draft.additions(self) -> List<Cell> {
  claim every cell: Cell {
    result.count(listed => listed == cell)
      == if copies_at(@plan, cell) > copies_at(@typed, cell) { 1 } else { 0 }
  }

  var cells = List<Cell>()
  for title, entry in @plan.titles {
    invariant lists_additions_before(cells, self, title, 0, 0)

    for month in 0..@plan.settings.months {
      invariant lists_additions_before(cells, self, title, month, 0)

      for offer in 0..entry.offers.size {
        invariant lists_additions_before(cells, self, title, month, offer)

        cell = Cell { title, offer, month }
        if @added_copies(cell) > 0 { cells.push(cell) }
      }
    }
  }

  cells
}

// Returns the most copies that this cell could have.
pub fn Draft.most_copies(self, cell: Cell) -> Count {
  claim result >= @copies(cell)
  claim @price(cell).units * (result - @copies(cell)) <= @left.units

  min(@copies(cell) + @left.units / @price(cell).units, max_count)
}

pub fn Draft.set_copies(edit self, cell: Cell, copies: Count) {
  proved require cell.month < @typed.settings.months
  proved require @typed_copies(cell) <= copies <= @most_copies(cell)
  claim @plan.settings == old @plan.settings and identical(@typed, old @typed)

  month = @plan.settings.month(cell.month)
  @left -= @price(cell) * (copies - @copies(cell))
  @plan.titles[cell.title].edit_value(title => title.offers[cell.offer].set_copies(month, copies))
}

// Moves copies to another month of the same row, which costs nothing.
pub fn Draft.move_copies(edit self, cell: Cell, month: Size, copies: Count) {
  proved require cell.month < @typed.settings.months and month < @typed.settings.months
  proved require copies <= @added_copies(cell)
  claim @plan.settings == old @plan.settings and identical(@typed, old @typed)

  (from, to) = (@plan.settings.month(cell.month), @plan.settings.month(month))
  @plan.titles[cell.title].edit_value(
    title => title.offers[cell.offer].move_copies(from, to, copies)
  )
}

proof fn same_copies_cost_the_same(a: Offer, b: Offer) {
  require a.price == b.price and every month: YearMonth { a.copies_in(month) == b.copies_in(month) }
  claim cents_for_offer(a) == cents_for_offer(b)

  permutation_of_equal_maps(a.purchases, b.purchases)
}

// What a table costs doesn't depend on the order in which its cells were filled in.
pub proof fn same_tables_cost_the_same(a: Plan, b: Plan, typed: Plan) {
  require changes_only_purchases(a, typed) and changes_only_purchases(b, typed)
  require every cell: Cell { copies_at(a, cell) == copies_at(b, cell) }
  claim cents_planned(a) == cents_planned(b)

  prove every title in 0..a.titles.size {
    cents_for_title(a.titles[title].value) == cents_for_title(b.titles[title].value)
  } by {
    prove every offer in 0..a.titles[title].offers.size {
      cents_for_offer(a.titles[title].offers[offer])
        == cents_for_offer(b.titles[title].offers[offer])
    } by {
      prove every month: YearMonth {
        a.titles[title].offers[offer].copies_in(month)
          == b.titles[title].offers[offer].copies_in(month)
      } by {
        index = typed.settings.first_month.months_until(month)
        if 0 <= index < typed.settings.months {
          prove copies_at(a, Cell { title, offer, month: index })
            == copies_at(b, Cell { title, offer, month: index })
        }
      }

      same_copies_cost_the_same(a.titles[title].offers[offer], b.titles[title].offers[offer])
    }
  }
}
