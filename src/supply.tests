import ./holding { Holding }
import ./plan { Offer, Terms }
import ./samples { buying, date, february, january, march, metered, pay_per_use, two_years }

const settings = Settings { first_month: january, months: 3 }

fn licenses(title: Title) -> List<License> { lots(settings, title).map(lot => lot.license) }

test "a purchase arrives on the first of its month, and its terms are for each copy" {
  offer = Offer { price: 1, terms: Terms { months: 12, checkouts: 26 } }
  expect licenses(Title { name: "A", offers: [buying(offer, february, 2)] })
    == [License { copies: 2, arrives: 31, expires: 396, checkouts: 52 }]
}

test "an owned copy lends on its last day, and one that has expired is left out" {
  holdings = ["2026-12-31", "2027-01-01", "9999-12-31"].map(
    last_day => Holding(copies: 1, last_day: date(last_day))
  )

  expect licenses(Title { name: "A", holdings }).map(license => license.expires) == [1, 2_912_078]
}

test "unmetered copies are lent first, then those that expire soonest, and pay per use last" {
  title = Title {
    name: "A",
    holdings: [Holding(copies: 2, last_day: date("2027-06-30"), checkouts_left: 5)],
    offers: [
      buying(pay_per_use, january, 4),
      buying(metered, march, 3),
      buying(two_years, march, 1),
    ],
  }

  expect licenses(title).map(license => license.copies) == [1, 2, 3, 4]
}

test "checkouts that are owned are lent after every copy, and before those that are bought" {
  title = Title {
    name: "A",
    holdings: [Holding.pay_per_use(2)],
    offers: [buying(pay_per_use, january, 3), buying(metered, march, 1)],
  }

  expect licenses(title).map(license => license.copies) == [1, 2, 3]
}

test "a single request comes in the middle of its month" {
  asked = readers_by_day(settings, Title { name: "A", requests: Map.of_pairs([(january, 1)]) })
  expect [1, 2, 3].map(readers => asked.find(readers)) == [15, 45, 74]
}

test "every request is counted, in its own month" (waiting: Count, first: Count, later: Count) {
  requests = Map.of_pairs([(january, first), (march, later)])
  asked = readers_by_day(settings, Title { name: "A", waiting, requests })
  expect asked.size == 90 and asked.is_sorted() and asked[0] >= waiting
  expect [asked[30], asked[58], asked[89]]
    == [waiting + first, waiting + 2 * first, waiting + 2 * first + later]
}
