// Looks for the best way to share a budget among the titles' menus, and improves the menus as it
// goes. Each round picks a basket for each title, and tries adding to it, taking from it and
// trading one purchase for another. Once that finds nothing, it tries the same on the runners-up.
import ./basket { Basket, Item, Slot }
import ./knapsack { Choice, Selection }
import ./menu { Listing, Menu, Reach }
import ./meter { Meter }

// Idle rounds are those spent on runners-up since the picks last got better. The first few try only
// nearby months, because trying every month could use up all the work that a large plan is allowed.
const quick_idle_rounds = 5
const most_idle_rounds = 35

// `meter` has the work so far, and no more is begun once that's over `most_work`.
type Trader { meter: Meter, most_work: Size }

fn Trader.is_done(self) -> Bool { @meter.work > @most_work }

// Here and below, the step doubles while it gives a basket worth listing, so that a list of
// thousands takes only dozens of steps.
fn Trader.try_more(edit self, edit menu: Menu, basket: Basket, slot: Slot) {
  var step = 1
  while menu.consider(basket.plus(slot, step), edit @meter) { step *= 2 }
}

fn Trader.try_fewer(edit self, edit menu: Menu, basket: Basket, item: Item) {
  var step = 1
  while menu.consider(basket.plus(item.slot, -step), edit @meter) and step < item.copies {
    step = min(2 * step, item.copies)
  }
}

// Spends some of an item's money in another cell, and in the end all of it, which can help when a
// part doesn't. If the search is to reach everywhere, it also rounds the copies that it buys up.
fn Trader.try_trading(
  edit self,
  edit menu: Menu,
  basket: Basket,
  item: Item,
  slot: Slot,
  reach: Reach,
) {
  (old_price, new_price) = (menu.price(item.slot), menu.price(slot))
  all_cents = old_price * item.copies
  var cents = min(max(old_price, new_price), all_cents)
  loop {
    fewer = cents.ceil_div(old_price)
    traded = basket.plus(item.slot, -fewer).plus(slot, max(cents / new_price, 1))
    if reach is :everywhere and cents > new_price and cents % new_price != 0 {
      _ = menu.consider(traded.plus(slot, 1), edit @meter)
    }

    is_listed = menu.consider(traded, edit @meter)
    if fewer == item.copies { return }
    cents = if is_listed { min(2 * cents, all_cents) } else { all_cents }
  }
}

// Tries the changes in the months that the basket has purchases in or leaves its first wait in,
// with trades only between neighbors among those.
fn Trader.try_nearby(edit self, edit menu: Menu, basket: Basket) {
  var months = basket.items.map(item => item.slot.month)
  if menu.first_month_with_a_line(basket, edit @meter) is some(month) { months.push(month) }
  months.sort()
  months.dedup()

  for item in basket.items { @try_fewer(edit menu, basket, item) }
  for at, month in months {
    (first, last) = (months[max(at - 1, 0)], months[min(at + 1, months.size - 1)])
    neighbors = basket.items.filter(item => first <= item.slot.month <= last)
    @try_month(edit menu, basket, month, neighbors, :nearby)
  }
}

// Tries more copies in each of a month's cells, with new money and with that of each of `givers`.
fn Trader.try_month(
  edit self,
  edit menu: Menu,
  basket: Basket,
  month: Size,
  givers: [Item],
  reach: Reach,
) {
  for offer in 0..menu.title.offers.size {
    if @is_done() { return }
    slot = Slot { month, offer }
    @try_more(edit menu, basket, slot)
    for item in givers {
      if item.slot != slot { @try_trading(edit menu, basket, item, slot, reach) }
    }
  }
}

// Moves the copies of each license with no end date to the first month that has any, if they fit.
// They're nearly as useful there, and it takes one trade, not one for each month, to give them up.
fn pooled(menu: Menu, basket: Basket) -> Basket {
  var pool = copy basket
  for item in basket.items {
    if menu.title.offers[item.slot.offer].terms.months is not none { continue }
    first = basket.items.first_where(other => other.slot.offer == item.slot.offer) else item
    moved = pool.plus(item.slot, -item.copies).plus(first.slot, item.copies)
    if menu.has_room_for(moved) { pool = moved }
  }

  pool
}

// Tries the changes to a listing that are nearby, or if that's been done, those in every month.
fn Trader.explore(edit self, edit menu: Menu, at: Size) {
  listing = copy menu.listings[at]
  menu.mark_tried(at, if listing.tried is :nowhere { :nearby } else { :everywhere })

  var baskets: List<Basket> = [pooled(menu, listing.basket)]
  baskets.push_unique(listing.basket)
  for basket in baskets {
    if listing.tried is :nowhere {
      @try_nearby(edit menu, basket)
    } else {
      for month in 0..menu.settings.months {
        @try_month(edit menu, basket, month, basket.items, :everywhere)
      }
    }
  }
}

// Returns the most promising listing that hasn't been tried as far as `reach`.
fn runner_up(menu: Menu, rate: F64, reach: Reach) -> Size? {
  at = try menu.listings.find_min_by(
    listing => (listing.is_tried(reach), listing.choice.burden(rate))
  )
  if menu.listings[at].is_tried(reach) { none } else { at }
}

pub fn total_of(listings: [Listing]) -> Choice {
  Choice {
    waiting: listings.sum(listing => listing.choice.waiting),
    cents: listings.sum(listing => listing.choice.cents),
  }
}

// Returns a listing from each menu, which together fit the budget. It goes on looking once nobody
// waits, since the same may be had for less.
pub fn best_listings(edit menus: List<Menu>, budget: Size, most_work: Size) -> List<Listing> {
  var trader = Trader { meter: Meter.new(), most_work }
  var best = List<Listing>()
  var best_total = Choice { waiting: Int.max_value(), cents: 0 }
  var idle_rounds = 0
  loop {
    // No one round of picking may use up the work, which would leave the menus as they began.
    lists = menus.map(menu => menu.listings.map(listing => listing.choice))
    Selection { picks, rate, work } = knapsack.choose(lists, budget, most_work / 8)
    trader.meter.add(work)

    picked = List.filled_by(menus.size, at => menus[at].listings[picks[at]])
    total = total_of(picked)
    if total < best_total { (best, best_total, idle_rounds) = (picked, total, 0) }
    is_unbeatable = total == Choice { waiting: 0, cents: 0 }
    if is_unbeatable or trader.is_done() or idle_rounds == most_idle_rounds { return best }

    reach: Reach = if idle_rounds < quick_idle_rounds { :nearby } else { :everywhere }
    are_picks_tried = picked.all(listing => listing.is_tried(reach))
    if are_picks_tried { idle_rounds += 1 }
    for at, edit menu in menus {
      if trader.is_done() { break }
      if are_picks_tried {
        if runner_up(menu, rate, reach) is some(next) { trader.explore(edit menu, next) }
      } else if not picked[at].is_tried(reach) {
        trader.explore(edit menu, picks[at])
      }
    }
  }
}
