import ./holding { Holding }
import ./plan { Offer, Terms }
import ./samples { buying, date, february, january, may, pay_per_use, two_years }

const quarter = Settings { first_month: january, months: 3 }  // 90 days

test "an empty cell says what a first copy would do" {
  title = Title { name: "A", waiting: 2, offers: [two_years] }
  expect describe(quarter, title, 0, january)
    == (
      "Buying 1 here for $60.00 would save 159 days of waiting.",
      "Average wait 90+ → 11 days, still waiting 2 → 0, unused 0 → 2",
    )
}

test "a purchase is compared with the plan without it" {
  title = Title { name: "A", waiting: 3, offers: [buying(pay_per_use, february, 2)] }
  expect describe(quarter, title, 0, february)
    == (
      "Buying 2 for $8.00 saves 118 days of waiting. One more: 59.",
      "Average wait 90+ → 51+ days, still waiting 3 → 1, unused 0 → 0",
    )
}

test "a purchase that nobody needs saves nothing" {
  title = Title { name: "A", offers: [buying(pay_per_use, january, max_count)] }
  expect describe(quarter, title, 0, january).0 == "Buying 99999 for $399,996.00 saves no waiting."
}

// A copy with no limit on checkouts is lent first, which changes when the others are free.
test "a copy that makes the waits longer has a saving below zero" {
  settings = Settings { first_month: january, months: 8, loan_days: 44 }
  one_month = Offer { price: 1, terms: Terms { months: 1 } }
  var title = Title {
    name: "A",
    requests: Map.of_pairs([(january, 3), (may, 0)]),
    holdings: [
      Holding(copies: 1, last_day: date("2027-07-01")),
      Holding(copies: 2, last_day: date("2027-02-01"), checkouts_left: 3),
    ],
    offers: [one_month],
  }

  expect describe(settings, title, 0, january).0
    == "Buying 1 here for $1.00 would save -92 days of waiting."
  title.offers[0].set_copies(january, 1)
  expect describe(settings, title, 0, january).0
    .starts_with("Buying 1 for $1.00 saves -92 days of waiting.")
}

test "a comparison has commas in its counts, and what's left at the end unless there's none" {
  waits = forecast.Waits { readers: 2000, days: 2000, still_waiting: 1000 }
  (before, after, ending) = each(
    (0, 0, ""),
    (0, 1260, ", at end 0 → 1,260"),
    (1260, 0, ", at end 1,260 → 0"),
    (1, 1, ", at end 1 → 1"),
  )
  expect comparison(
    Totals { waits, unused: 3000, left_over: before },
    Totals { waits, unused: 1_234_567, left_over: after },
  ) == "Average wait 1+ → 1+ days, still waiting 1,000 → 1,000, unused 3,000 → 1,234,567{ending}"
}
