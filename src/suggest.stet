// Looks for the purchases that would remove the most waiting with the remaining budget.
//
// Finding the very best set is a knapsack problem in which every purchase changes what the others
// are worth. So this buys greedily, once by days saved per dollar and once by days saved, and keeps
// the better result. Either way alone can be far off, the first when something cheap leaves too
// little for something much better.
import ./draft { Cell, Draft }
import ./forecast { Totals }
import ./lending
import ./plan { Count, Plan, Settings, Title, cents_spent }
import ./supply

// `days_saved` supposes that the suggestions before this one are bought too.
pub data Suggestion { cell: Cell, copies: Size, days_saved: Int }

// `plan` has the suggestions in it, and `totals` sums up its forecast.
pub data Proposal { plan: Plan, totals: Totals, suggestions: List<Suggestion> }

type Ranking = days_per_dollar | days

// A title's days of waiting under the draft. `version` goes up whenever its purchases change.
data Standing { asked: List<Size>, waiting: Int, version: Int = 0 }

// What raising a cell to `copies` would do, when its title was at `version`.
data Option { cell: Cell, copies: Count, waiting: Int, score: F64, version: Int }

type Search {
  draft: Draft,
  standings: List<Standing>,
  // The cells that have been added to, and the copies that the librarian had in them.
  typed: Map<Cell, Count> = Map(),
}

fn waiting_days(settings: Settings, title: Title, asked: [Size]) -> Int {
  licenses = supply.lots(settings, title).map(lot => lot.license)
  forecast.all_waits(asked, lending.lend(asked, licenses, settings.loan_days)).days
}

fn Search.new(take draft: Draft) -> Search {
  settings = draft.plan.settings
  standings = draft.plan.titles.map(title => {
    asked = supply.readers_by_day(settings, title.value)
    Standing { waiting: waiting_days(settings, title.value, asked), asked }
  })

  Search { draft, standings }
}

fn Search.total_waiting(self) -> Int { @standings.sum(standing => standing.waiting) }

// Returns the title's days of waiting if the cell had this many copies.
fn Search.waiting_with(self, cell: Cell, copies: Count) -> Int {
  settings = @draft.plan.settings
  var title = copy @draft.plan.titles[cell.title].value
  title.offers[cell.offer].set_copies(settings.month(cell.month), copies)
  waiting_days(settings, title, @standings[cell.title].asked)
}

fn Search.set_copies(edit self, cell: Cell, copies: Count, waiting: Int) {
  proved require copies <= @draft.most_copies(cell)

  _ = @typed.get_or_insert(cell, @draft.copies(cell))
  @draft.set_copies(cell, copies)
  @standings[cell.title].waiting = waiting
  @standings[cell.title].version += 1
}

// Returns none if the budget has no room for another copy, or it would save nothing.
fn Search.option(self, cell: Cell, ranking: Ranking) -> Option? {
  standing = @standings[cell.title]
  current = @draft.copies(cell)

  // The steps grow with what's been added, so that a list of thousands takes dozens of them.
  added = current - (@typed.get(cell) else current)
  copies = min(current + 1 + added / 8, @draft.most_copies(cell))
  if copies == current or standing.waiting == 0 { return none }

  waiting = @waiting_with(cell, copies)
  if waiting >= standing.waiting { return none }
  days_each = F64(standing.waiting - waiting) / F64(copies - current)
  score = match ranking {
    :days_per_dollar => days_each / F64(@draft.price(cell).units)
    :days => days_each
  }

  Option { cell, copies, waiting, score, version: standing.version }
}

// A tie goes to the later month, so that money isn't spent before it's needed.
fn is_better(a: Option, b: Option) -> Bool {
  if a.score != b.score { return a.score > b.score }
  (-a.cell.month, a.cell.title, a.cell.offer) < (-b.cell.month, b.cell.title, b.cell.offer)
}

fn Search.options(self, ranking: Ranking) -> List<Option> {
  var found = List<Option>()
  for title, entry in @draft.plan.titles {
    for offer in 0..entry.offers.size {
      for month in 0..@draft.plan.settings.months {
        if @option(Cell { title, offer, month }, ranking) is some(option) { found.push(option) }
      }
    }
  }

  found
}

// Buys the best option until none is left. A purchase nearly always makes its title's other options
// worth less, so an option is only worked out again when it reaches the top.
fn Search.buy(edit self, take options: List<Option>, ranking: Ranking) {
  var queue = Heap.of(options, is_better)
  while queue.pop(is_better) is some(best) {
    is_current = best.version == @standings[best.cell.title].version
    if is_current and best.copies <= @draft.most_copies(best.cell) {
      @set_copies(best.cell, best.copies, best.waiting)
    }

    if @option(best.cell, ranking) is some(next) { queue.push(next, is_better) }
  }
}

// Takes back the copies that later purchases have made needless. Returns whether there were any.
fn Search.trim(edit self) -> Bool {
  var has_trimmed = false
  for cell, typed in copy @typed {
    var step = 1
    while @draft.copies(cell) > typed {
      invariant step >= 1

      fewer = max(@draft.copies(cell) - step, typed)
      waiting = @waiting_with(cell, fewer)
      if waiting <= @standings[cell.title].waiting {
        @set_copies(cell, fewer, waiting)
        (has_trimmed, step) = (true, step * 2)
      } else if step > 1 {
        step = 1
      } else {
        break
      }
    }
  }

  has_trimmed
}

// This ends because each round leaves less waiting than the one before.
fn Search.spend(edit self, ranking: Ranking) {
  loop {
    options = @options(ranking)
    if options.is_empty() { return }
    @buy(options, ranking)
    while @trim() {}
  }
}

// Makes the search's additions to the original plan again, by title and month, to find what each
// one saves.
fn Search.explain(self, take original: Plan) -> List<Suggestion> {
  var suggestions = List<Suggestion>()
  settings = original.settings
  for cell in @typed.keys().sorted_by(cell => (cell.title, cell.month, cell.offer)) {
    copies = @draft.copies(cell)
    if copies == @typed[cell] { continue }

    asked = @standings[cell.title].asked
    var title = copy original.titles[cell.title].value
    before = waiting_days(settings, title, asked)
    title.offers[cell.offer].set_copies(settings.month(cell.month), copies)
    days_saved = before - waiting_days(settings, title, asked)
    suggestions.push(Suggestion { cell, copies: copies - @typed[cell], days_saved })
    original.titles[cell.title] = Frozen.of(title)
  }

  suggestions
}

// Returns none if the plan is over its budget already.
pub fn propose(plan: Plan) -> Proposal? {
  claim (result is none) == (cents_spent(plan) > plan.settings.budget.units)

  // With the suggestions in it, the plan still costs no more than the budget.
  claim if result is some(proposal) { cents_spent(proposal.plan) <= plan.settings.budget.units }

  start = Search.new(try Draft.start(plan))
  var by_value = copy start, by_days = copy start
  by_value.spend(:days_per_dollar)
  by_days.spend(:days)

  is_by_days_better = (by_days.total_waiting(), by_days.draft.plan.cost())
    < (by_value.total_waiting(), by_value.draft.plan.cost())
  best = if is_by_days_better { by_days } else { by_value }

  var totals = Totals {}
  for title in best.draft.plan.titles {
    totals = totals.plus(forecast.project(plan.settings, title.value).totals)
  }

  Proposal { suggestions: best.explain(plan), totals, plan: best.draft.plan }
}
