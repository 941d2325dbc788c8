// What the tests of the suggestions share: ways to try a list, and the rules that every list keeps.
import ./draft { Cell }
import ./forecast
import ./model
import ./plan { Plan, Settings, Title, Usd, max_count }
import ./samples { pay_per_use }
import ./suggest { Proposal, propose }

pub fn proposal(plan: Plan) -> Proposal {
  propose(plan) else panic("the plan is within its budget")
}

pub fn total_waiting(plan: Plan) -> Int {
  plan.titles.sum(title => forecast.project(plan.settings, title.value).totals.waits.days)
}

pub fn modeled_waits(plan: Plan) -> List<forecast.Waits> {
  plan.titles.map(title => model.forecast_of(plan.settings, title.value).totals.waits)
}

pub fn with_more(plan: Plan, cell: Cell, more: Int) -> Plan {
  var title = copy plan.titles[cell.title].value
  month = plan.settings.month(cell.month)
  edit offer = title.offers[cell.offer]
  offer.set_copies(month, offer.copies_in(month) + more)
  plan.with_title(cell.title, title)
}

pub fn expect_suggestions_add_up(plan: Plan, proposed: Proposal) {
  var expected = copy plan
  for suggestion in proposed.suggestions {
    before = total_waiting(expected)
    expected = with_more(expected, suggestion.cell, suggestion.copies)
    expect suggestion.copies > 0 and suggestion.days_saved == before - total_waiting(expected)
  }

  expect proposed.plan == expected
  expect plan.settings.spent + expected.cost() <= plan.settings.budget
  expect proposed.totals.waits.days == total_waiting(expected)
}

// Tries each suggestion with one copy fewer, and with that copy in each later month.
pub fn expect_every_copy_is_needed_in_its_month(proposed: Proposal) {
  settings = proposed.plan.settings
  waiting = total_waiting(proposed.plan)
  for suggestion in proposed.suggestions {
    cell = suggestion.cell
    offer = proposed.plan.titles[cell.title].offers[cell.offer]
    without = with_more(proposed.plan, cell, -1)
    expect total_waiting(without) > waiting
    for month in cell.month + 1..settings.months {
      if offer.copies_in(settings.month(month)) == max_count { continue }
      expect total_waiting(with_more(without, Cell { ..cell, month }, 1)) > waiting
    }
  }
}

pub fn expect_no_copy_is_worth_adding(plan: Plan) {
  waiting = total_waiting(plan)
  for title, entry in plan.titles {
    for offer in 0..entry.offers.size {
      for month in 0..plan.settings.months {
        more = with_more(plan, Cell { title, offer, month }, 1)
        if more.remaining_budget() >= 0 { expect total_waiting(more) >= waiting }
      }
    }
  }
}

// Returns what the fewest checkouts on the title's cheapest pay-per-use license cost, if they're to
// leave no waiting in the model. No month is better for them than the first.
fn cost_by_use(settings: Settings, title: Title) -> Usd? {
  price =
    try title.offers.filter(offer => offer.terms.is_pay_per_use()).map(offer => offer.price).min()
  var fewest = 0, enough = model.forecast_of(settings, title).totals.waits.readers
  while fewest < enough {
    checkouts = (fewest + enough) / 2
    var offer = copy pay_per_use
    offer.set_copies(settings.first_month, checkouts)
    waits =
      model.forecast_of(settings, Title { ..title, offers: title.offers + [offer] }).totals.waits
    if waits.days == 0 { enough = checkouts } else { fewest = checkouts + 1 }
  }

  price * enough
}

pub fn expect_no_title_costs_more_than_by_use(typed: Plan, suggested: Plan) {
  for at, title in typed.titles {
    most = cost_by_use(typed.settings, title.value) else continue
    expect suggested.titles[at].cost() - title.cost() <= most
  }
}
