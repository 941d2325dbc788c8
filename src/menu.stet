// The best ways that have been found to spend each amount on one title.
import ./basket { Basket, Item, Slot }
import ./forecast
import ./knapsack { Choice }
import ./lending { Checkout, License, served_by_day }
import ./meter { Meter, licenses_of }
import ./plan { Settings, Title, max_count }
import ./supply

// Estimates, in a Meter's units, of copying and pricing a basket. One that's turned down by its
// cost is never played, so without these a search could try any number of them and count no work.
const work_per_basket = 100
const work_per_item = 50

// The months in which changes to a basket have been tried.
pub type Reach = nowhere | nearby | everywhere

// A basket, with its cost and the title's days of waiting if it's bought.
pub data Listing { basket: Basket, choice: Choice, tried: Reach = :nowhere }

pub fn Listing.is_tried(self, reach: Reach) -> Bool { Int(@tried) >= Int(reach) }

// `title` is as it was typed, and `budget` is the cents that are left for all titles. The first
// listing is the empty basket, and each other costs more and leaves less waiting than the one
// before.
pub type Menu {
  pub readonly settings: Settings,
  pub readonly title: Frozen<Title>,
  asked: List<Size>,
  budget: Size,
  pub readonly listings: List<Listing>,
}

// `waiting` is the title's days of waiting as it was typed.
pub fn Menu.new(settings: Settings, take title: Frozen<Title>, waiting: Int, budget: Size) -> Menu {
  nothing = Listing { basket: Basket.new(), choice: Choice { cents: 0, waiting } }
  asked = supply.readers_by_day(settings, title.value)
  Menu { settings, title, asked, budget, listings: [nothing] }
}

pub fn Menu.price(self, slot: Slot) -> Size { @title.offers[slot.offer].price.units }

fn Menu.room(self, slot: Slot) -> Size {
  max_count - @title.offers[slot.offer].copies_in(@settings.month(slot.month))
}

pub fn Menu.has_room_for(self, basket: Basket) -> Bool {
  basket.items.all(item => item.copies <= @room(item.slot))
}

fn Menu.checkouts_with(self, basket: Basket, edit meter: Meter) -> List<Checkout> {
  var title = copy @title.value
  for item in basket.items {
    month = @settings.month(item.slot.month)
    copies = title.offers[item.slot.offer].copies_in(month) + item.copies
    title = title.with_copies(item.slot.offer, month, copies)
  }

  meter.checkouts(@settings, title, @asked)
}

// Lists the basket if it can be bought and nothing that costs as little does as well, and drops the
// listings that it beats. Returns whether it's on the menu.
pub fn Menu.consider(edit self, take basket: Basket, edit meter: Meter) -> Bool {
  meter.add(work_per_basket + work_per_item * basket.items.size)
  cents = basket.items.sum(item => @price(item.slot) * item.copies)
  if cents > @budget or not @has_room_for(basket) { return false }

  rival = @listings[@listings.partition_point(listing => listing.choice.cents <= cents) - 1]
  if rival.basket == basket { return true }
  if rival.choice.waiting == 0 { return false }
  waiting = forecast.all_waits(@asked, @checkouts_with(basket, edit meter)).days
  if rival.choice.waiting <= waiting { return false }

  first = @listings.partition_point(listing => listing.choice.cents < cents)
  end = @listings.partition_point(listing => listing.choice.waiting >= waiting)
  @listings.remove_range(first, end)
  @listings.insert(first, Listing { basket, choice: Choice { cents, waiting } })
  true
}

// Returns a listing that leaves nobody waiting and costs less than `cents`, if there is one.
pub fn Menu.no_waiting_for_less(self, cents: Size) -> Listing? {
  last = @listings[@listings.size - 1]
  if last.choice.waiting == 0 and last.choice.cents < cents { last } else { none }
}

pub fn Menu.mark_tried(edit self, at: Size, reach: Reach) { @listings[at].tried = reach }

pub fn Menu.first_month_with_a_line(self, basket: Basket, edit meter: Meter) -> Size? {
  served = served_by_day(@checkouts_with(basket, edit meter), @asked.size)
  for day, readers in @asked {
    if served[day] < readers { return @settings.month_of(day) }
  }

  none
}

// Returns, for each month, the readers who would find no copy free if none were left to wait.
fn Menu.shortfalls(self, edit meter: Meter) -> List<Int> {
  readers = @asked[@asked.size - 1]
  var licenses = licenses_of(@settings, @title.value)
  licenses.push(License { copies: readers, arrives: 0, expires: none, checkouts: readers })

  var shortfalls = List.filled(@settings.months, 0)
  for checkout in meter.lend(@settings, licenses, @asked) {
    if checkout.license == licenses.size - 1 {
      shortfalls[@settings.month_of(checkout.day)] += checkout.readers
    }
  }

  shortfalls
}

// Returns the cheapest pay-per-use checkouts that leave nobody waiting, as far as the cells have
// room for them. They're lent last and never expire, so any that were bought by then will do.
pub fn Menu.checkouts_for_everyone(self, edit meter: Meter) -> Basket {
  var basket = Basket.new()
  if not @title.offers.any(offer => offer.terms.is_pay_per_use()) { return basket }

  // The room in each cell so far, with the cheapest last, and the latest of those.
  var rooms = List<Item>()
  for month, shortfall in @shortfalls(edit meter) {
    for at, offer in @title.offers {
      slot = Slot { month, offer: at }
      if offer.terms.is_pay_per_use() { rooms.push(Item { slot, copies: @room(slot) }) }
    }

    rooms.sort_by(room => -@price(room.slot))
    var needed = shortfall
    while needed > 0 and rooms.pop() is some(room) {
      copies = min(needed, room.copies)
      basket.add(room.slot, copies)
      needed -= copies
      if copies < room.copies { rooms.push(Item { ..room, copies: room.copies - copies }) }
    }
  }

  basket
}
