// Plans for the tests of the suggestions. `greedy_waiting` and README.md's figures were recorded
// from the drawn ones, so each function has to go on making the same draws in the same order.
import random
import ./holding { Holding }
import ./plan { Count, Offer, Plan, Settings, Terms, Title, Usd }
import ./samples { january, pay_per_use, plan_of, two_years }
import ./search_checks { modeled_waits }

pub const five_dollars_a_use = Offer { ..pay_per_use, price: 5 }

pub fn line_of(waiting: Count, offers: [Offer], requests: Count = 0) -> Title {
  Title { name: "A", waiting, requests: Map.of_pairs([(january, requests)]), offers }
}

// Has 40 readers in line, for a title that's sold by the copy and by the checkout.
pub fn one_line(by_use: Offer, requests: Count) -> List<Title> {
  [line_of(40, [two_years, by_use], requests)]
}

// The cheapest is the best for its price and the dearest saves the most, but neither is in the best
// plan for $120.
pub fn four_lines() -> List<Title> {
  [
    line_of(1, [pay_per_use]),
    line_of(10, [two_years]),
    line_of(10, [two_years]),
    line_of(12, [Offer { ..two_years, price: 95 }]),
  ]
}

pub type Few = Int where 0 <= it <= 12
pub type OneToThree = Int where 1 <= it <= 3

pub data SmallOffer {
  price: OneToThree,
  months: OneToThree?,
  checkouts: OneToThree?,
  is_bought: Bool,
}

pub data SmallTitle { waiting: Few, requests: Few, offers: [SmallOffer; 2] }

pub fn small_plan(spare: Few, small: [SmallTitle]) -> Plan {
  titles = small.map(title => Title {
    name: "A",
    waiting: title.waiting,
    requests: Map.of_pairs([(january, title.requests)]),
    offers: title.offers.map(offer => Offer {
      price: Usd.units(70 * offer.price),
      terms: Terms { months: offer.months, checkouts: offer.checkouts },
      purchases: if offer.is_bought { Map.of_pairs([(january, 1)]) } else { Map() },
    }),
  })

  var plan = plan_of(Settings { first_month: january, months: 3 }, titles)
  plan.settings.budget = plan.cost() + Usd.units(100 * spare)
  plan
}

fn random_offer(edit rng: random.Rng) -> SmallOffer {
  SmallOffer {
    price: 1 + rng.below(3),
    months: if rng.below(2) == 0 { none } else { 1 + rng.below(3) },
    checkouts: if rng.below(2) == 0 { none } else { 1 + rng.below(3) },
    is_bought: false,
  }
}

// Has two titles that are each sold in two ways, on any terms.
pub fn plan_with_any_terms(edit rng: random.Rng) -> Plan {
  small = List.filled_by(2, _ => SmallTitle {
    waiting: rng.below(13),
    requests: rng.below(5),
    offers: [random_offer(edit rng), random_offer(edit rng)],
  })

  small_plan(2 + rng.below(4), small)
}

// Has up to four titles, which are sold by the copy, by the checkout or both. The budget pays for
// only a few copies.
pub fn plan_with_dear_copies(edit rng: random.Rng) -> Plan {
  titles = List.filled_by(rng.between(1, 4), _ => {
    by_copy = Offer { ..two_years, price: Usd.units(rng.between(250, 700)) }
    by_use = Offer { ..pay_per_use, price: Usd.units(rng.between(90, 200)) }
    choices: List<List<Offer>> = [[by_copy], [by_use], [by_copy, by_use], [by_copy, by_use]]
    line_of(rng.between(1, 12), choices[rng.below(4)], requests: rng.below(2) * rng.below(4))
  })

  budget = Usd.units(rng.between(500, 1100))
  plan_of(
    Settings { budget, first_month: january, months: 3, loan_days: rng.between(5, 21) },
    titles,
  )
}

// Has one title with a few readers, which is sold in two ways, and far more money than it needs.
pub fn plan_with_money_to_spare(edit rng: random.Rng) -> Plan {
  offers = List.filled_by(2, at => {
    SmallOffer { months, checkouts, .. } = random_offer(edit rng)
    if at == 0 and rng.chance(0.6) {
      Offer { ..pay_per_use, price: Usd.units(rng.between(90, 200)) }
    } else {
      Offer { price: Usd.units(rng.between(150, 500)), terms: Terms { months, checkouts } }
    }
  })

  plan_of(
    Settings { budget: 1000, first_month: january, months: 3, loan_days: rng.between(5, 21) },
    [line_of(rng.below(4), offers, requests: rng.below(3))],
  )
}

// Demand comes and goes, and the owned and typed copies can end in any month.
fn uneven_title(edit rng: random.Rng, settings: Settings) -> Title {
  var title = Title { name: "A", waiting: rng.below(2) * rng.below(40) }
  for _ in 0..rng.between(1, 4) {
    title.requests[settings.month(rng.below(settings.months))] = rng.below(2) * rng.below(40)
  }

  for _ in 0..rng.below(3) {
    last_day = settings.month(rng.below(settings.months)).first_day()
    title.holdings.push(
      Holding(
        copies: rng.between(1, 4),
        last_day: if rng.chance(0.5) { none } else { last_day },
        checkouts_left: if rng.chance(0.5) { none } else { rng.below(6) },
      )
    )
  }

  for _ in 0..rng.between(1, 3) {
    terms = Terms {
      months: if rng.chance(0.5) { none } else { rng.between(1, 6) },
      checkouts: if rng.chance(0.4) { none } else { rng.between(1, 3) },
    }

    var offer = Offer { price: Usd.units(100 * rng.between(1, 5)), terms }
    for _ in 0..rng.below(3) {
      offer.set_copies(settings.month(rng.below(settings.months)), rng.below(4))
    }

    title.offers.push(offer)
  }

  title
}

pub fn uneven_plan(edit rng: random.Rng) -> Plan {
  settings = Settings {
    first_month: january,
    months: rng.between(2, 9),
    loan_days: rng.between(7, 45),
  }

  var plan =
    plan_of(settings, List.filled_by(rng.between(1, 2), _ => uneven_title(edit rng, settings)))
  plan.settings.budget = plan.cost() + Usd.units(100 * rng.below(200))
  plan
}

// Adds a pay-per-use license to each title, and sets the budget to what's typed and a checkout for
// every reader.
pub fn with_money_for_everyone(take plan: Plan, edit rng: random.Rng) -> Plan {
  var budget = plan.cost()
  for at, waits in modeled_waits(plan) {
    offer = Offer { ..pay_per_use, price: Usd.units(rng.between(1, 500)) }
    plan.titles[at].edit_value(
      title => title.offers.insert(rng.below(title.offers.size + 1), offer)
    )
    budget += offer.price * waits.readers
  }

  plan.settings.budget = budget
  plan
}
