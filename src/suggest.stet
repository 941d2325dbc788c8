// Looks for the purchases that would remove the most waiting with the remaining budget.
//
// Finding the very best set is a knapsack problem in which every purchase changes what the others
// are worth. So this buys greedily, once by days saved per dollar and once by days saved, and keeps
// the better result. Either way alone can be far off, the first when something cheap leaves too
// little for something much better. Then it puts off each copy for as long as that costs no
// waiting. Last, it looks for other ways to spend the same money, and takes one only if it leaves
// less waiting, or as much for less money.
import ./basket { Basket, Slot }
import ./draft {
  Cell, Draft, changes_only_purchases, copies_at, is_in_table, keeps_purchases,
  same_tables_cost_the_same,
}
import ./forecast { Totals }
import ./knapsack { Choice }
import ./menu { Listing, Menu }
import ./meter { Meter }
import ./plan { Count, Plan, Title, cents_left, cents_planned, max_count }
import ./supply
import ./trades

// `days_saved` supposes that the suggestions before this one are bought too.
pub data Suggestion { cell: Cell, copies: Size, days_saved: Int }

// `plan` has the suggestions in it, and `totals` sums up its forecast.
pub data Proposal { plan: Plan, totals: Totals, suggestions: List<Suggestion> }

// Looking for better purchases may take this many times the work of buying greedily, or about half
// a second's if that's more. With the postponing that follows it, that keeps a search within the
// time that NOTES.md allows, and leaves some to spare for a slower computer.
const work_multiple = 2
const least_work = 1_000_000_000

type Ranking = days_per_dollar | days

// A title's days of waiting under the draft. `version` goes up whenever its purchases change.
// `postponed_version` is the last one whose copies were tried in later months.
data Standing { asked: List<Size>, waiting: Int, version: Int = 0, postponed_version: Int = 0 }

// What adding `copies` to a cell would do, when its title was at `version`.
data Option { cell: Cell, copies: Count, waiting: Int, score: F64, version: Int }

type Search {
  draft: Draft,
  standings: List<Standing>,
  meter: Meter,
  // The cells that have been added to, including any that have been emptied again.
  changed: Set<Cell> = Set(),
}

fn Search.new(take draft: Draft) -> Search {
  settings = draft.plan.settings
  var meter = Meter.new()
  standings = draft.plan.titles.map(title => {
    asked = supply.readers_by_day(settings, title.value)
    Standing { waiting: meter.waiting_days(settings, title.value, asked), asked }
  })

  Search { draft, standings, meter }
}

// Returns the waiting that the draft leaves, and the cost of what has been added to it.
fn Search.total(self) -> Choice {
  Choice {
    waiting: @standings.sum(standing => standing.waiting),
    cents: (@draft.plan.cost() - @draft.typed.cost()).units,
  }
}

fn Search.title_with(self, cell: Cell, copies: Count) -> Title {
  month = @draft.plan.settings.month(cell.month)
  @draft.plan.titles[cell.title].value.with_copies(cell.offer, month, copies)
}

// Returns the title's days of waiting if the cell had this many copies.
fn Search.waiting_with(edit self, cell: Cell, copies: Count) -> Int {
  @meter.waiting_days(@draft.plan.settings, @title_with(cell, copies), @standings[cell.title].asked)
}

// Returns the title's days of waiting if this many of the cell's copies were bought in `month`.
fn Search.waiting_if_moved(edit self, cell: Cell, month: Size, copies: Count) -> Int {
  settings = @draft.plan.settings
  var title = copy @draft.plan.titles[cell.title].value
  title.offers[cell.offer].move_copies(settings.month(cell.month), settings.month(month), copies)
  @meter.waiting_days(settings, title, @standings[cell.title].asked)
}

fn Standing.record_change(edit self, waiting: Int) {
  @waiting = waiting
  @version += 1
}

fn Search.set_copies(edit self, cell: Cell, copies: Count, waiting: Int) {
  proved require cell.month < @draft.typed.settings.months
  proved require @draft.typed_copies(cell) <= copies <= @draft.most_copies(cell)

  @changed.add(cell)
  @draft.set_copies(cell, copies)
  @standings[cell.title].record_change(waiting)
}

fn Search.move_copies(edit self, cell: Cell, month: Size, copies: Count, waiting: Int) {
  proved require cell.month < @draft.typed.settings.months and month < @draft.typed.settings.months
  proved require copies <= @draft.added_copies(cell)

  @changed.add(Cell { ..cell, month })
  @draft.move_copies(cell, month, copies)
  @standings[cell.title].record_change(waiting)
}

// Returns none if the budget has no room for another copy, or it would save nothing.
fn Search.option(edit self, cell: Cell, ranking: Ranking) -> Option? {
  claim if result is some(option) { option.cell == cell }

  (before, version) = (@standings[cell.title].waiting, @standings[cell.title].version)
  current = @draft.copies(cell)

  // The steps grow with what's been added, so that a list of thousands takes dozens of them.
  var copies = min(current + 1 + @draft.added_copies(cell) / 8, @draft.most_copies(cell))
  if copies == current or before == 0 { return none }

  var waiting = @waiting_with(cell, copies)
  if waiting >= before and copies > current + 1 {
    // More copies can undo what one saves, by changing which copy is lent when.
    copies = current + 1
    waiting = @waiting_with(cell, copies)
  }

  if waiting >= before { return none }
  days_each = F64(before - waiting) / F64(copies - current)
  score = match ranking {
    :days_per_dollar => days_each / F64(@draft.price(cell).units)
    :days => days_each
  }

  Option { cell, copies: copies - current, waiting, score, version }
}

// A tie goes to the later month, which leaves fewer copies to postpone.
fn is_better(a: Option, b: Option) -> Bool {
  if a.score != b.score { return a.score > b.score }
  (-a.cell.month, a.cell.title, a.cell.offer) < (-b.cell.month, b.cell.title, b.cell.offer)
}

fn Search.options(edit self, ranking: Ranking) -> List<Option> {
  claim every option in result { option.cell.month < @draft.typed.settings.months }

  var found = List<Option>()
  for title in 0..@draft.plan.titles.size {
    for offer in 0..@draft.plan.titles[title].offers.size {
      for month in 0..@draft.plan.settings.months {
        if @option(Cell { title, offer, month }, ranking) is some(option) { found.push(option) }
      }
    }
  }

  found
}

// Buys the best option until none is left. A purchase nearly always makes its title's other options
// worth less, so an option is only worked out again when it reaches the top.
fn Search.buy(edit self, take options: List<Option>, ranking: Ranking) {
  proved require every option in options { option.cell.month < @draft.typed.settings.months }

  var queue = Heap.of(options, is_better)
  while queue.pop(is_better) is some(best) {
    invariant every option in queue.items() { option.cell.month < @draft.typed.settings.months }

    is_current = best.version == @standings[best.cell.title].version
    copies = @draft.copies(best.cell) + best.copies
    if is_current and copies <= @draft.most_copies(best.cell) {
      @set_copies(best.cell, copies, best.waiting)
    }

    if @option(best.cell, ranking) is some(next) { queue.push(next, is_better) }
  }
}

// Takes back the copies that later purchases have made needless. Returns whether there were any.
fn Search.trim(edit self) -> Bool {
  var has_trimmed = false
  for cell in copy @changed {
    typed = @draft.typed_copies(cell)
    var step = 1
    while @draft.copies(cell) > typed {
      invariant step >= 1

      fewer = max(@draft.copies(cell) - step, typed)
      waiting = @waiting_with(cell, fewer)
      if waiting <= @standings[cell.title].waiting {
        @set_copies(cell, fewer, waiting)
        (has_trimmed, step) = (true, step * 2)
      } else if step > 1 {
        step = 1
      } else {
        break
      }
    }
  }

  has_trimmed
}

// This ends because each round leaves less waiting than the one before.
fn Search.spend(edit self, ranking: Ranking) {
  claim identical(@draft.typed, old @draft.typed)

  loop {
    options = @options(ranking)
    if options.is_empty() { return }
    @buy(options, ranking)
    while @trim() {}
  }
}

// Spends by each ranking, keeps the better result and returns its ranking. Either alone can be far
// off, the first when something cheap leaves too little for something much better. The meter counts
// the work of both.
fn Search.spend_both_ways(edit self) -> Ranking {
  claim identical(@draft.typed, old @draft.typed)

  var other = copy self, ranking = Ranking.days_per_dollar
  @spend(:days_per_dollar)
  other.spend(:days)
  if other.total() < @total() {
    swap(edit self, edit other)
    ranking = :days
  }

  @meter.add(other.meter.work)
  ranking
}

// Moves added copies from the cell to `month`, for as long as that makes the waiting no greater.
fn Search.postpone_to(edit self, cell: Cell, month: Size) {
  proved require cell.month < month < @draft.typed.settings.months

  var step = 1
  loop {
    room = max_count - @draft.copies(Cell { ..cell, month })
    copies = min(step, min(@draft.added_copies(cell), room))
    if copies == 0 { return }

    waiting = @waiting_if_moved(cell, month, copies)
    if waiting <= @standings[cell.title].waiting {
      @move_copies(cell, month, copies, waiting)
      step *= 2
    } else if copies > 1 {
      step = 1
    } else {
      return
    }
  }
}

// Returns the months that one of the cell's copies might be put off to. The nearest can be worse
// than a farther one, so each has to be tried. But until a copy arrives, lending goes on as if it
// weren't bought. So a month is too late if, without the copy, readers would by then have waited
// longer than they now do in the whole forecast.
fn Search.later_months(edit self, cell: Cell) -> List<Size> {
  claim every month in result { cell.month < month < @draft.typed.settings.months }

  settings = @draft.plan.settings
  standing = @standings[cell.title]
  checkouts = @meter.checkouts(settings, @title_with(cell, @draft.copies(cell) - 1), standing.asked)

  var months = List<Size>()
  for month in cell.month + 1..settings.months {
    day = settings.start_of(month)
    earlier = checkouts[..checkouts.partition_point(checkout => checkout.day < day)]
    if forecast.all_waits(standing.asked[..day], earlier).days > standing.waiting { break }
    months.push(month)
  }

  months
}

// Moves the title's added copies to later months, until moving any one would mean more waiting.
fn Search.postpone_title(edit self, title: Size) {
  while @standings[title].postponed_version != @standings[title].version {
    @standings[title].postponed_version = @standings[title].version
    for month in 0..@draft.plan.settings.months {
      for offer in 0..@draft.plan.titles[title].offers.size {
        cell = Cell { title, offer, month }
        if @draft.added_copies(cell) == 0 { continue }
        for later in @later_months(cell) { @postpone_to(cell, later) }
      }
    }
  }
}

// Leaves no added copy that could be bought later. A move can make another copy needless or worth
// buying, and that can allow more moves. This ends because each change leaves less waiting, or as
// much with fewer or later copies.
fn Search.postpone(edit self, ranking: Ranking) {
  claim identical(@draft.typed, old @draft.typed)

  loop {
    versions = @standings.map(standing => standing.version)
    for title in 0..@standings.size { @postpone_title(title) }
    if @standings.map(standing => standing.version) == versions { return }

    while @trim() {}
    @spend(ranking)
  }
}

fn Search.basket(self, title: Size) -> Basket {
  var basket = Basket.new()
  for offer in 0..@draft.plan.titles[title].offers.size {
    for month in 0..@draft.plan.settings.months {
      copies = @draft.added_copies(Cell { title, offer, month })
      if copies > 0 { basket.add(Slot { month, offer }, copies) }
    }
  }

  basket
}

// Returns what has been added to each title.
fn Search.listings(self) -> List<Listing> {
  List.filled_by(@standings.size, title => {
    cost = @draft.plan.titles[title].cost() - @draft.typed.titles[title].cost()
    Listing {
      basket: @basket(title),
      choice: Choice { cents: cost.units, waiting: @standings[title].waiting },
    }
  })
}

fn Search.set_added(edit self, title: Size, slot: Slot, added: Size, waiting: Int) {
  cell = Cell { title, offer: slot.offer, month: slot.month }
  copies = @draft.typed_copies(cell) + added
  if cell.month >= @draft.typed.settings.months or copies > @draft.most_copies(cell) {
    panic("the baskets fit the table and the budget")
  }

  @set_copies(cell, copies, waiting)
}

// Replaces what has been added to each title with its listing's basket, and spends what that
// leaves. All that's given up goes first, so that the draft is never over its budget.
fn Search.switch_to(edit self, listings: [Listing]) {
  claim identical(@draft.typed, old @draft.typed)

  var switched = List<Size>()
  for title, listing in listings {
    current = @basket(title)
    if current == listing.basket { continue }
    for item in current.items { @set_added(title, item.slot, 0, listing.choice.waiting) }
    switched.push(title)
  }

  for title in switched {
    Listing { basket, choice, .. } = listings[title]
    for item in basket.items { @set_added(title, item.slot, item.copies, choice.waiting) }
  }

  while @trim() {}
  @spend(:days_per_dollar)
  @postpone(:days_per_dollar)
}

// Switches each title to its menu's way of ending the waiting, if that's cheaper than what it has.
// The money that this frees goes to other titles, which may then have to switch too. This ends
// because nothing is added to a title once nobody waits for it.
fn Search.stop_overpaying(edit self, menus: [Menu]) {
  claim identical(@draft.typed, old @draft.typed)

  loop {
    current = @listings()
    cheaper = List.filled_by(
      current.size,
      title => menus[title].no_waiting_for_less(current[title].choice.cents) else current[title],
    )
    if cheaper == current { return }
    @switch_to(cheaper)
  }
}

// Each title's menu begins with what has been bought for it, and with a checkout for everyone who
// would wait. So if the budget covers those checkouts, no waiting is left, and no title has to cost
// more than they do. `start` has nothing added.
fn Search.menus(self, start: Search) -> List<Menu> {
  budget = @draft.typed.remaining_budget().units
  var meter = Meter.new(), menus = List<Menu>()
  for at, title in @draft.typed.titles {
    var menu = Menu.new(@draft.typed.settings, title, start.standings[at].waiting, budget)
    _ = menu.consider(@basket(at), edit meter)
    _ = menu.consider(menu.checkouts_for_everyone(edit meter), edit meter)
    menus.push(menu)
  }

  menus
}

// Spends the budget another way, if it finds one with less waiting, or as much for less money.
fn Search.improve(edit self, start: Search) {
  claim identical(@draft.typed, old @draft.typed)

  var menus = @menus(start)
  most_work = max(work_multiple * @meter.work, least_work)
  listings = trades.best_listings(edit menus, @draft.typed.remaining_budget().units, most_work)
  if trades.total_of(listings) < @total() { @switch_to(listings) }

  // Sharing the budget can miss a saving, and spending what it leaves can overshoot.
  @stop_overpaying(menus)
}

// The suggestions are just what `plan` adds to `typed`, with one for each cell that has more
// copies.
spec fn lists_additions(suggestions: [Suggestion], plan: Plan, typed: Plan) -> Bool {
  suggestions.all(
    suggestion => suggestion.copies
      == copies_at(plan, suggestion.cell) - copies_at(typed, suggestion.cell)
  )
    and every cell: Cell {
      suggestions.count(suggestion => suggestion.cell == cell)
        == if copies_at(plan, cell) > copies_at(typed, cell) { 1 } else { 0 }
    }
}

spec fn cents_suggested(suggestions: [Suggestion], typed: Plan) -> Int {
  suggestions.sum(suggestion => {
    cell = suggestion.cell
    if is_in_table(typed, cell) {
      typed.titles[cell.title].offers[cell.offer].price.units * suggestion.copies
    } else {
      0
    }
  })
}

// Makes the search's additions to the original plan again, by title and month, to find what each
// one saves.
fn Search.explain(edit self) -> List<Suggestion> {
  claim lists_additions(result, @draft.plan, @draft.typed)
  claim cents_suggested(result, @draft.typed)
    == cents_planned(@draft.plan) - cents_planned(@draft.typed)

  var suggestions = List<Suggestion>(), original = copy @draft.typed
  settings = original.settings
  cells = @draft.additions()
  for at, cell in cells {
    invariant every other: Cell {
      suggestions.count(suggestion => suggestion.cell == other)
        == cells[..at].count(listed => listed == other)
    }

    invariant suggestions.all(
      suggestion => suggestion.copies
        == copies_at(@draft.plan, suggestion.cell) - copies_at(@draft.typed, suggestion.cell)
    )

    invariant changes_only_purchases(original, @draft.typed)
    invariant cents_planned(original)
      == cents_planned(@draft.typed) + cents_suggested(suggestions, @draft.typed)
    invariant every other: Cell {
      copies_at(original, other)
        == if cells[..at].count(listed => listed == other) > 0 {
          copies_at(@draft.plan, other)
        } else {
          copies_at(@draft.typed, other)
        }
    }

    prove cells.count(listed => listed == cell) > 0
    prove cells[..at].count(listed => listed == cell) == 0
    prove is_in_table(@draft.typed, cell) and copies_at(original, cell) == @draft.typed_copies(cell)
    copies = @draft.added_copies(cell)
    asked = @standings[cell.title].asked
    before = original.titles[cell.title].value
    after = before.with_copies(cell.offer, settings.month(cell.month), @draft.copies(cell))
    days_saved =
      @meter.waiting_days(settings, before, asked) - @meter.waiting_days(settings, after, asked)
    suggestions.push(Suggestion { cell, copies, days_saved })
    original.titles[cell.title] = Frozen.of(after)
  }

  proof same_tables_cost_the_same(original, @draft.plan, @draft.typed)
  suggestions
}

// Returns none if the plan is over its budget already.
pub fn propose(plan: Plan) -> Proposal? {
  claim (result is none) == (cents_left(plan) < 0)

  // With the suggestions in it, the plan and what's been spent still come to no more than the
  // budget.
  claim if result is some(proposal) {
    cents_planned(proposal.plan) + plan.settings.spent.units <= plan.settings.budget.units
  }

  // No typed purchase is moved or removed.
  claim if result is some(proposal) { keeps_purchases(proposal.plan, plan) }

  // The settings, titles, waiting lists, owned copies, prices and terms are all as they were.
  claim if result is some(proposal) { changes_only_purchases(proposal.plan, plan) }

  // What's listed is what goes into the table.
  claim if result is some(proposal) { lists_additions(proposal.suggestions, proposal.plan, plan) }

  // At the prices that were typed, the list costs no more than what was left of the budget.
  claim if result is some(proposal) {
    cents_suggested(proposal.suggestions, plan) <= cents_left(plan)
  }

  // The waits that are shown with the list are those of the plan that holds it.
  claim if result is some(proposal) { proposal.totals == forecast.plan_totals(proposal.plan) }

  start = Search.new(try Draft.start(plan))
  var best = copy start
  ranking = best.spend_both_ways()
  best.postpone(ranking)
  best.improve(start)

  totals = forecast.plan_totals(best.draft.plan)
  Proposal { suggestions: best.explain(), totals, plan: best.draft.plan }
}
