// Looks for the purchases that would remove the most waiting with the remaining budget.
//
// Finding the very best set is a knapsack problem in which every purchase changes what the others
// are worth. So this buys greedily, once by days saved per dollar and once by days saved, and keeps
// the better result. Either way alone can be far off, the first when something cheap leaves too
// little for something much better. Then it puts off each copy for as long as that costs no
// waiting. Last, it looks for other ways to spend the same money, and takes one only if it leaves
// less waiting, or as much for less money.
import ./basket { Basket, Slot }
import ./draft { Cell, Draft, changes_only_purchases, keeps_purchases }
import ./forecast { Totals }
import ./knapsack { Choice }
import ./menu { Listing, Menu }
import ./meter { Meter }
import ./plan { Count, Plan, cents_left, cents_planned, max_count }
import ./search { Search }
import ./suggestion { Suggestion, cents_suggested, lists_additions, explain }
import ./trades

// `plan` has the suggestions in it, and `totals` sums up its forecast.
pub data Proposal { plan: Plan, totals: Totals, suggestions: List<Suggestion> }

type Ranking = days_per_dollar | days

// What adding `copies` to a cell would do, when its title was at `version`.
data Option { cell: Cell, copies: Count, waiting: Int, score: F64, version: Int }

// Returns none if the budget has no room for another copy, or it would save nothing.
fn option_for(edit search: Search, cell: Cell, ranking: Ranking) -> Option? {
  claim if result is some(option) { option.cell == cell }

  (before, version) = (search.standings[cell.title].waiting, search.standings[cell.title].version)
  current = search.draft.copies(cell)

  // The steps grow with what's been added, so that a list of thousands takes dozens of them.
  var copies =
    min(current + 1 + search.draft.added_copies(cell) / 8, search.draft.most_copies(cell))
  if copies == current or before == 0 { return none }

  var waiting = search.waiting_with(cell, copies)
  if waiting >= before and copies > current + 1 {
    // More copies can undo what one saves, by changing which copy is lent when.
    copies = current + 1
    waiting = search.waiting_with(cell, copies)
  }

  if waiting >= before { return none }
  days_each = F64(before - waiting) / F64(copies - current)
  score = match ranking {
    :days_per_dollar => days_each / F64(search.draft.price(cell).units)
    :days => days_each
  }

  Option { cell, copies: copies - current, waiting, score, version }
}

// A tie goes to the later month, which leaves fewer copies to postpone.
fn is_better(a: Option, b: Option) -> Bool {
  if a.score != b.score { return a.score > b.score }
  (-a.cell.month, a.cell.title, a.cell.offer) < (-b.cell.month, b.cell.title, b.cell.offer)
}

fn all_options(edit search: Search, ranking: Ranking) -> List<Option> {
  claim every option in result { option.cell.month < search.draft.typed.settings.months }

  var found = List<Option>()
  for title in 0..search.draft.plan.titles.size {
    for offer in 0..search.draft.plan.titles[title].offers.size {
      for month in 0..search.draft.plan.settings.months {
        if option_for(edit search, Cell { title, offer, month }, ranking) is some(option) {
          found.push(option)
        }
      }
    }
  }

  found
}

// Buys the best option until none is left. A purchase nearly always makes its title's other options
// worth less, so an option is only worked out again when it reaches the top.
fn buy(edit search: Search, take options: List<Option>, ranking: Ranking) {
  proved require every option in options { option.cell.month < search.draft.typed.settings.months }

  var queue = Heap.of(options, is_better)
  while queue.pop(is_better) is some(best) {
    invariant every option in queue.items() {
      option.cell.month < search.draft.typed.settings.months
    }

    is_current = best.version == search.standings[best.cell.title].version
    copies = search.draft.copies(best.cell) + best.copies
    if is_current and copies <= search.draft.most_copies(best.cell) {
      search.set_copies(best.cell, copies, best.waiting)
    }

    if option_for(edit search, best.cell, ranking) is some(next) { queue.push(next, is_better) }
  }
}

// Takes back the copies that later purchases have made needless. Returns whether there were any.
fn trim(edit search: Search) -> Bool {
  var has_trimmed = false
  for cell in copy search.changed {
    typed = search.draft.typed_copies(cell)
    var step = 1
    while search.draft.copies(cell) > typed {
      invariant step >= 1

      fewer = max(search.draft.copies(cell) - step, typed)
      waiting = search.waiting_with(cell, fewer)
      if waiting <= search.standings[cell.title].waiting {
        search.set_copies(cell, fewer, waiting)
        (has_trimmed, step) = (true, step * 2)
      } else if step > 1 {
        step = 1
      } else {
        break
      }
    }
  }

  has_trimmed
}

// This ends because each round leaves less waiting than the one before.
fn spend(edit search: Search, ranking: Ranking) {
  claim identical(search.draft.typed, old search.draft.typed)

  loop {
    options = all_options(edit search, ranking)
    if options.is_empty() { return }
    buy(edit search, options, ranking)
    while trim(edit search) {}
  }
}

// Spends by each ranking, keeps the better result and returns its ranking. Either alone can be far
// off, the first when something cheap leaves too little for something much better. The meter counts
// the work of both.
fn spend_both_ways(edit search: Search) -> Ranking {
  claim identical(search.draft.typed, old search.draft.typed)

  var other = copy search, ranking = Ranking.days_per_dollar
  spend(edit search, :days_per_dollar)
  spend(edit other, :days)
  if other.total() < search.total() {
    swap(edit search, edit other)
    ranking = :days
  }

  search.add_work(other.meter.work)
  ranking
}

// Moves added copies from the cell to `month`, for as long as that makes the waiting no greater.
fn postpone_to(edit search: Search, cell: Cell, month: Size) {
  proved require cell.month < month < search.draft.typed.settings.months

  var step = 1
  loop {
    room = max_count - search.draft.copies(Cell { ..cell, month })
    copies = min(step, min(search.draft.added_copies(cell), room))
    if copies == 0 { return }

    waiting = search.waiting_if_moved(cell, month, copies)
    if waiting <= search.standings[cell.title].waiting {
      search.move_copies(cell, month, copies, waiting)
      step *= 2
    } else if copies > 1 {
      step = 1
    } else {
      return
    }
  }
}

// Returns the months that one of the cell's copies might be put off to. The nearest can be worse
// than a farther one, so each has to be tried. But until a copy arrives, lending goes on as if it
// weren't bought. So a month is too late if, without the copy, readers would by then have waited
// longer than they now do in the whole forecast.
fn later_months(edit search: Search, cell: Cell) -> List<Size> {
  claim every month in result { cell.month < month < search.draft.typed.settings.months }

  settings = search.draft.plan.settings
  standing = search.standings[cell.title]
  checkouts = search.checkouts_with(cell, search.draft.copies(cell) - 1)

  var months = List<Size>()
  for month in cell.month + 1..settings.months {
    day = settings.start_of(month)
    earlier = checkouts[..checkouts.partition_point(checkout => checkout.day < day)]
    if forecast.all_waits(standing.asked[..day], earlier).days > standing.waiting { break }
    months.push(month)
  }

  months
}

// Moves the title's added copies to later months, until moving any one would mean more waiting.
fn postpone_title(edit search: Search, title: Size) {
  while search.standings[title].postponed_version != search.standings[title].version {
    search.mark_postponed(title)
    for month in 0..search.draft.plan.settings.months {
      for offer in 0..search.draft.plan.titles[title].offers.size {
        cell = Cell { title, offer, month }
        if search.draft.added_copies(cell) == 0 { continue }
        for later in later_months(edit search, cell) { postpone_to(edit search, cell, later) }
      }
    }
  }
}

// Leaves no added copy that could be bought later. A move can make another copy needless or worth
// buying, and that can allow more moves. This ends because each change leaves less waiting, or as
// much with fewer or later copies.
fn postpone(edit search: Search, ranking: Ranking) {
  claim identical(search.draft.typed, old search.draft.typed)

  loop {
    versions = search.standings.map(standing => standing.version)
    for title in 0..search.standings.size { postpone_title(edit search, title) }
    if search.standings.map(standing => standing.version) == versions { return }

    while trim(edit search) {}
    spend(edit search, ranking)
  }
}

// Looking for better purchases may take this many times the work of buying greedily, or about half
// a second's if that's more. With the postponing that follows it, that keeps a search within the
// time that NOTES.md allows, and leaves some to spare for a slower computer.
const work_multiple = 2
const least_work = 1_000_000_000

fn basket_of(search: Search, title: Size) -> Basket {
  var basket = Basket.new()
  for offer in 0..search.draft.plan.titles[title].offers.size {
    for month in 0..search.draft.plan.settings.months {
      copies = search.draft.added_copies(Cell { title, offer, month })
      if copies > 0 { basket.add(Slot { month, offer }, copies) }
    }
  }

  basket
}

// Returns what has been added to each title.
fn listings_of(search: Search) -> List<Listing> {
  List.filled_by(search.standings.size, title => {
    cost = search.draft.plan.titles[title].cost() - search.draft.typed.titles[title].cost()
    Listing {
      basket: basket_of(search, title),
      choice: Choice { cents: cost.units, waiting: search.standings[title].waiting },
    }
  })
}

fn set_added(edit search: Search, title: Size, slot: Slot, added: Size, waiting: Int) {
  cell = Cell { title, offer: slot.offer, month: slot.month }
  copies = search.draft.typed_copies(cell) + added
  if cell.month >= search.draft.typed.settings.months or copies > search.draft.most_copies(cell) {
    panic("the baskets fit the table and the budget")
  }

  search.set_copies(cell, copies, waiting)
}

// Replaces what has been added to each title with its listing's basket, and spends what that
// leaves. All that's given up goes first, so that the draft is never over its budget.
fn switch_to(edit search: Search, listings: [Listing]) {
  claim identical(search.draft.typed, old search.draft.typed)

  var switched = List<Size>()
  for title, listing in listings {
    current = basket_of(search, title)
    if current == listing.basket { continue }
    for item in current.items {
      set_added(edit search, title, item.slot, 0, listing.choice.waiting)
    }

    switched.push(title)
  }

  for title in switched {
    Listing { basket, choice, .. } = listings[title]
    for item in basket.items {
      set_added(edit search, title, item.slot, item.copies, choice.waiting)
    }
  }

  while trim(edit search) {}
  spend(edit search, :days_per_dollar)
  postpone(edit search, :days_per_dollar)
}

// Each title's menu begins with what has been bought for it, and with a checkout for everyone who
// would wait. So if the budget covers those checkouts, no waiting is left, and no title has to cost
// more than they do. `start` has nothing added.
fn menus_for(search: Search, start: Search) -> List<Menu> {
  budget = search.draft.typed.remaining_budget().units
  var meter = Meter.new(), menus = List<Menu>()
  for at, title in search.draft.typed.titles {
    var menu = Menu.new(search.draft.typed.settings, title, start.standings[at].waiting, budget)
    _ = menu.consider(basket_of(search, at), edit meter)
    _ = menu.consider(menu.checkouts_for_everyone(edit meter), edit meter)
    menus.push(menu)
  }

  menus
}

// Spends the budget another way, if it finds one with less waiting, or as much for less money.
fn improve(edit search: Search, start: Search) {
  claim identical(search.draft.typed, old search.draft.typed)

  var menus = menus_for(search, start)
  most_work = max(work_multiple * search.meter.work, least_work)
  listings =
    trades.best_listings(edit menus, search.draft.typed.remaining_budget().units, most_work)
  if trades.total_of(listings) < search.total() { switch_to(edit search, listings) }

  // Sharing the budget can miss a saving, and spending what it leaves can overshoot.
  stop_overpaying(edit search, menus)
}

// Switches each title to its menu's way of ending the waiting, if that's cheaper than what it has.
// The money that this frees goes to other titles, which may then have to switch too. This ends
// because nothing is added to a title once nobody waits for it.
fn stop_overpaying(edit search: Search, menus: [Menu]) {
  claim identical(search.draft.typed, old search.draft.typed)

  loop {
    current = listings_of(search)
    cheaper = List.filled_by(
      current.size,
      title => menus[title].no_waiting_for_less(current[title].choice.cents) else current[title],
    )
    if cheaper == current { return }
    switch_to(edit search, cheaper)
  }
}

// Returns none if the plan is over its budget already.
pub fn propose(plan: Plan) -> Proposal? {
  claim (result is none) == (cents_left(plan) < 0)

  // With the suggestions in it, the plan and what's been spent still come to no more than the
  // budget.
  claim if result is some(proposal) {
    cents_planned(proposal.plan) + plan.settings.spent.units <= plan.settings.budget.units
  }

  // No typed purchase is moved or removed.
  claim if result is some(proposal) { keeps_purchases(proposal.plan, plan) }

  // The settings, titles, waiting lists, owned copies, prices and terms are all as they were.
  claim if result is some(proposal) { changes_only_purchases(proposal.plan, plan) }

  // What's listed is what goes into the table.
  claim if result is some(proposal) { lists_additions(proposal.suggestions, proposal.plan, plan) }

  // At the prices that were typed, the list costs no more than what was left of the budget.
  claim if result is some(proposal) {
    cents_suggested(proposal.suggestions, plan) <= cents_left(plan)
  }

  // The waits that are shown with the list are those of the plan that holds it.
  claim if result is some(proposal) { proposal.totals == forecast.plan_totals(proposal.plan) }

  start = Search.new(try Draft.start(plan))
  var best = copy start
  ranking = spend_both_ways(edit best)
  postpone(edit best, ranking)
  improve(edit best, start)

  totals = forecast.plan_totals(best.draft.plan)
  Proposal { suggestions: explain(best.draft, best.standings), totals, plan: best.draft.plan }
}
