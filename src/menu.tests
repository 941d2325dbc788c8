import random
import ./plan { Offer }
import ./samples { buying, drawn_plan, february, january, march, pay_per_use }
import ./forecast

fn menu_for(settings: Settings, title: Title, budget: Size) -> Menu {
  Menu.new(settings, Frozen.of(title), forecast.project(settings, title).totals.waits.days, budget)
}

test "the menu has something as cheap and as good as each affordable basket, and nothing beaten" (
  seed: u64,
) {
  var rng = random.new(seed), meter = Meter.new()
  plan = drawn_plan(edit rng, 4)
  title = Title { ..plan.titles[0].value, offers: plan.titles[0].offers + [pay_per_use] }
  var menu = menu_for(plan.settings, title, 3000)
  for _ in 0..10 {
    var basket = Basket.new(), bought = copy title
    for _ in 0..rng.below(6) {
      slot = Slot { month: rng.below(plan.settings.months), offer: rng.below(title.offers.size) }
      basket.add(slot, 1)
      month = plan.settings.month(slot.month)
      edit offer = bought.offers[slot.offer]
      offer.set_copies(month, offer.copies_in(month) + 1)
    }

    _ = menu.consider(basket, edit meter)
    cents = (bought.cost() - title.cost()).units
    waiting = forecast.project(plan.settings, bought).totals.waits.days
    choices = menu.listings.map(listing => listing.choice)
    expect cents > 3000
      or choices.any(choice => choice.cents <= cents and choice.waiting <= waiting)
    expect choices[0].cents == 0 and choices.all(choice => choice.cents <= 3000)
    for at in 1..choices.size {
      expect choices[at - 1].cents < choices[at].cents
        and choices[at - 1].waiting > choices[at].waiting
    }
  }
}

test "checkouts go in the cheapest cell with room that isn't too late, and the latest of those" {
  title = Title {
    name: "A",
    waiting: 5,
    requests: Map.of_pairs([(january, max_count), (february, 20), (march, 0)]),
    offers: [Offer { ..pay_per_use, price: 5 }, buying(pay_per_use, january, 9)],
  }

  var meter = Meter.new()
  basket = menu_for(Settings { first_month: january }, title, 0).checkouts_for_everyone(edit meter)
  expect basket.items.map(item => (item.slot.month, item.slot.offer, item.copies))
    == [(0, 0, 5), (0, 1, max_count - 9), (1, 1, 20)]
}
