// Spends a search's budget on whichever purchase is worth the most, again and again.
import ./draft { Cell }
import ./plan { Count }
import ./search { Search }

pub type Ranking = days_per_dollar | days

// What adding `copies` to a cell would do, when its title was at `version`.
data Option { cell: Cell, copies: Count, waiting: Int, score: F64, version: Int }

// Returns none if the budget has no room for another copy, or it would save nothing.
fn option_for(edit search: Search, cell: Cell, ranking: Ranking) -> Option? {
  claim if result is some(option) { option.cell == cell }

  (before, version) = (search.standings[cell.title].waiting, search.standings[cell.title].version)
  current = search.draft.copies(cell)

  // The steps grow with what's been added, so that a list of thousands takes dozens of them.
  var copies =
    min(current + 1 + search.draft.added_copies(cell) / 8, search.draft.most_copies(cell))
  if copies == current or before == 0 { return none }

  var waiting = search.waiting_with(cell, copies)
  if waiting >= before and copies > current + 1 {
    // More copies can undo what one saves, by changing which copy is lent when.
    copies = current + 1
    waiting = search.waiting_with(cell, copies)
  }

  if waiting >= before { return none }
  days_each = F64(before - waiting) / F64(copies - current)
  score = match ranking {
    :days_per_dollar => days_each / F64(search.draft.price(cell).units)
    :days => days_each
  }

  Option { cell, copies: copies - current, waiting, score, version }
}

// A tie goes to the later month, which leaves fewer copies to postpone.
fn is_better(a: Option, b: Option) -> Bool {
  if a.score != b.score { return a.score > b.score }
  (-a.cell.month, a.cell.title, a.cell.offer) < (-b.cell.month, b.cell.title, b.cell.offer)
}

fn all_options(edit search: Search, ranking: Ranking) -> List<Option> {
  claim every option in result { option.cell.month < search.draft.typed.settings.months }

  var found = List<Option>()
  for title in 0..search.draft.plan.titles.size {
    for offer in 0..search.draft.plan.titles[title].offers.size {
      for month in 0..search.draft.plan.settings.months {
        if option_for(edit search, Cell { title, offer, month }, ranking) is some(option) {
          found.push(option)
        }
      }
    }
  }

  found
}

// Buys the best option until none is left. A purchase nearly always makes its title's other options
// worth less, so an option is only worked out again when it reaches the top.
fn buy(edit search: Search, take options: List<Option>, ranking: Ranking) {
  proved require every option in options { option.cell.month < search.draft.typed.settings.months }

  var queue = Heap.of(options, is_better)
  while queue.pop(is_better) is some(best) {
    invariant every option in queue.items() {
      option.cell.month < search.draft.typed.settings.months
    }

    is_current = best.version == search.standings[best.cell.title].version
    copies = search.draft.copies(best.cell) + best.copies
    if is_current and copies <= search.draft.most_copies(best.cell) {
      search.set_copies(best.cell, copies, best.waiting)
    }

    if option_for(edit search, best.cell, ranking) is some(next) { queue.push(next, is_better) }
  }
}

// Takes back the copies that later purchases have made needless. Returns whether there were any.
pub fn trim(edit search: Search) -> Bool {
  var has_trimmed = false
  for cell in copy search.changed {
    typed = search.draft.typed_copies(cell)
    var step = 1
    while search.draft.copies(cell) > typed {
      invariant step >= 1

      fewer = max(search.draft.copies(cell) - step, typed)
      waiting = search.waiting_with(cell, fewer)
      if waiting <= search.standings[cell.title].waiting {
        search.set_copies(cell, fewer, waiting)
        (has_trimmed, step) = (true, step * 2)
      } else if step > 1 {
        step = 1
      } else {
        break
      }
    }
  }

  has_trimmed
}

// This ends because each round leaves less waiting than the one before.
pub fn spend(edit search: Search, ranking: Ranking) {
  claim identical(search.draft.typed, old search.draft.typed)

  loop {
    options = all_options(edit search, ranking)
    if options.is_empty() { return }
    buy(edit search, options, ranking)
    while trim(edit search) {}
  }
}

// Spends by each ranking, keeps the better result and returns its ranking. Either alone can be far
// off, as days per dollar is when something cheap leaves too little for something much better. The
// meter counts the work of both.
pub fn spend_both_ways(edit search: Search) -> Ranking {
  claim identical(search.draft.typed, old search.draft.typed)

  var other = copy search, ranking = Ranking.days_per_dollar
  spend(edit search, :days_per_dollar)
  spend(edit other, :days)
  if other.total() < search.total() {
    swap(edit search, edit other)
    ranking = :days
  }

  search.add_work(other.meter.work)
  ranking
}
