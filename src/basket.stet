// Copies to add to one title, on top of those that were typed.

// One of the title's cells. `month` counts from the forecast's first.
pub data Slot { month: Size, offer: Size }
pub data Item { slot: Slot, copies: Size }

Slot is Ordered

// The items are by month, and none is empty, so equal baskets have equal lists.
pub type Basket { pub readonly items: List<Item> = [] }

pub fn Basket.new() -> Basket { Basket {} }

// `copies` is negative to take some out.
pub fn Basket.add(edit self, slot: Slot, copies: Int) {
  at = @items.partition_point(item => item.slot < slot)
  if @items.get(at)?.slot != slot { @items.insert(at, Item { slot, copies: 0 }) }
  @items[at].copies += copies
  if @items[at].copies == 0 { _ = @items.remove(at) }
}

pub fn Basket.plus(self, slot: Slot, copies: Int) -> Basket {
  var changed = copy self
  changed.add(slot, copies)
  changed
}
