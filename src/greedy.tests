import ./draft { Draft }
import ./holding { Holding }
import ./plan { Offer, Settings, Terms, Title }
import ./samples { april, buying, date, january, plan_of }
import ./search_checks { expect_no_copy_is_worth_adding, proposal }

test "a copy that saves waiting is bought even if two would save none" {
  title = Title {
    name: "A",
    requests: Map.of_pairs([(january, 16)]),
    holdings: [Holding(copies: 2, last_day: date("2027-03-01"))],
    offers: [
      buying(Offer { price: 5, terms: Terms { months: 1 } }, april, 1),
      Offer { price: 2, terms: Terms { months: 2 } },
    ],
  }

  settings = Settings { budget: 97, first_month: january, months: 4, loan_days: 38 }
  plan = plan_of(settings, [title])
  expect_no_copy_is_worth_adding(proposal(plan).plan)

  // Trading leaves no money for another copy, so it's buying greedily that meets this case.
  var search = Search.new(Draft.start(plan) else panic("the plan is within its budget"))
  spend(edit search, each(Ranking.all))
  expect_no_copy_is_worth_adding(search.draft.plan)
}
