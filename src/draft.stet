// A plan that can only be changed within its budget. The search for suggestions works on one of
// these, so it can't overspend however it goes about its job.
import ./plan { Count, Plan, Price, Usd, cents_spent, max_count }

// A place in the table. `month` counts from the forecast's first.
pub data Cell { title: Size, offer: Size, month: Size }

pub type Draft { pub readonly plan: Plan, left: Usd }
  claim @left >= 0 and @left.units == @plan.settings.budget.units - cents_spent(@plan)

// Returns none if the plan is over its budget already.
pub fn Draft.start(take plan: Plan) -> Draft? {
  claim (result is none) == (cents_spent(plan) > plan.settings.budget.units)
  claim if result is some(draft) { draft.plan.settings == plan.settings }

  left = plan.remaining_budget()
  if left < 0 { none } else { Draft { plan, left } }
}

pub fn Draft.price(self, cell: Cell) -> Price { @plan.titles[cell.title].offers[cell.offer].price }

pub fn Draft.copies(self, cell: Cell) -> Count {
  @plan.titles[cell.title].offers[cell.offer].copies_in(@plan.settings.month(cell.month))
}

// Returns the most copies that this cell could have.
pub fn Draft.most_copies(self, cell: Cell) -> Count {
  claim result >= @copies(cell)
  claim @price(cell).units * (result - @copies(cell)) <= @left.units

  min(@copies(cell) + @left.units / @price(cell).units, max_count)
}

pub fn Draft.set_copies(edit self, cell: Cell, copies: Count) {
  proved require copies <= @most_copies(cell)
  claim @plan.settings == old @plan.settings

  month = @plan.settings.month(cell.month)
  @left -= @price(cell) * (copies - @copies(cell))
  @plan.titles[cell.title].edit_value(title => title.offers[cell.offer].set_copies(month, copies))
}

// Moves copies to another month of the same row, which costs nothing.
pub fn Draft.move_copies(edit self, cell: Cell, month: Size, copies: Count) {
  claim @plan.settings == old @plan.settings

  (from, to) = (@plan.settings.month(cell.month), @plan.settings.month(month))
  @plan.titles[cell.title].edit_value(
    title => title.offers[cell.offer].move_copies(from, to, copies)
  )
}
