// Looks for better ways to spend what a search has spent. Trading works on a basket for each title,
// so this turns the search's additions into baskets, and the chosen baskets back into additions.
import ./basket { Basket, Slot }
import ./draft { Cell }
import ./greedy
import ./knapsack { Choice }
import ./menu { Listing, Menu }
import ./meter { Meter }
import ./postponing
import ./search { Search }
import ./trades

// Looking for better purchases may take this many times the work of buying greedily, or about half
// a second's if that's more. With the postponing that follows it, that keeps a search within the
// time that NOTES.md allows, and leaves some to spare for a slower computer.
const work_multiple = 2
const least_work = 1_000_000_000

fn basket_of(search: Search, title: Size) -> Basket {
  var basket = Basket.new()
  for offer in 0..search.draft.plan.titles[title].offers.size {
    for month in 0..search.draft.plan.settings.months {
      copies = search.draft.added_copies(Cell { title, offer, month })
      if copies > 0 { basket.add(Slot { month, offer }, copies) }
    }
  }

  basket
}

// Returns what has been added to each title.
fn listings_of(search: Search) -> List<Listing> {
  List.filled_by(search.standings.size, title => {
    cost = search.draft.plan.titles[title].cost() - search.draft.typed.titles[title].cost()
    Listing {
      basket: basket_of(search, title),
      choice: Choice { cents: cost.units, waiting: search.standings[title].waiting },
    }
  })
}

fn set_added(edit search: Search, title: Size, slot: Slot, added: Size, waiting: Int) {
  cell = Cell { title, offer: slot.offer, month: slot.month }
  copies = search.draft.typed_copies(cell) + added
  if cell.month >= search.draft.typed.settings.months or copies > search.draft.most_copies(cell) {
    panic("the baskets fit the table and the budget")
  }

  search.set_copies(cell, copies, waiting)
}

// Replaces what has been added to each title with its listing's basket, and spends what that
// leaves. All that's given up goes first, so that the draft is never over its budget.
fn switch_to(edit search: Search, listings: [Listing]) {
  claim identical(search.draft.typed, old search.draft.typed)

  var switched = List<Size>()
  for title, listing in listings {
    current = basket_of(search, title)
    if current == listing.basket { continue }
    for item in current.items {
      set_added(edit search, title, item.slot, 0, listing.choice.waiting)
    }

    switched.push(title)
  }

  for title in switched {
    Listing { basket, choice, .. } = listings[title]
    for item in basket.items {
      set_added(edit search, title, item.slot, item.copies, choice.waiting)
    }
  }

  while greedy.trim(edit search) {}
  greedy.spend(edit search, :days_per_dollar)
  postponing.postpone(edit search, :days_per_dollar)
}

// Each title's menu begins with what has been bought for it, and with a checkout for everyone who
// would wait. So if the budget covers those checkouts, no waiting is left, and no title has to cost
// more than they do. `start` has nothing added.
pub fn menus_for(search: Search, start: Search) -> List<Menu> {
  budget = search.draft.typed.remaining_budget().units
  var meter = Meter.new(), menus = List<Menu>()
  for at, title in search.draft.typed.titles {
    var menu = Menu.new(search.draft.typed.settings, title, start.standings[at].waiting, budget)
    _ = menu.consider(basket_of(search, at), edit meter)
    _ = menu.consider(menu.checkouts_for_everyone(edit meter), edit meter)
    menus.push(menu)
  }

  menus
}

// Spends the budget another way, if it finds one with less waiting, or as much for less money.
pub fn share_budget(edit search: Search, edit menus: List<Menu>) {
  claim identical(search.draft.typed, old search.draft.typed)

  most_work = max(work_multiple * search.meter.work, least_work)
  listings =
    trades.best_listings(edit menus, search.draft.typed.remaining_budget().units, most_work)
  if trades.total_of(listings) < search.total() { switch_to(edit search, listings) }
}

// Switches each title to its menu's way of ending the waiting, if that's cheaper than what it has.
// The money that this frees goes to other titles, which may then have to switch too. This ends
// because nothing is added to a title once nobody waits for it.
pub fn stop_overpaying(edit search: Search, menus: [Menu]) {
  claim identical(search.draft.typed, old search.draft.typed)

  loop {
    current = listings_of(search)
    cheaper = List.filled_by(
      current.size,
      title => menus[title].no_waiting_for_less(current[title].choice.cents) else current[title],
    )
    if cheaper == current { return }
    switch_to(edit search, cheaper)
  }
}
