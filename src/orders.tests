import ./plan { Settings, Title }
import ./samples { buying, january, march, metered, pay_per_use, plan_of, two_years }

test "orders are by month, and a title can't break the file or run as a formula" {
  plan = plan_of(Settings { first_month: january }, [
    Title {
      name: `Salt, "Sea"`,
      isbn: "9780000000019",
      offers: [buying(metered, march, 3), two_years],
    },
    Title { name: "=1+1", offers: [buying(pay_per_use, january, 10), buying(two_years, march, 1)] },
  ])
  expect csv.rows(to_csv(list(plan)), ',').map(row => row.join("|")) == [
    "Order on|Title|ISBN|License|Quantity|Price|Cost",
    "2027-01-01|'=1+1||pay per use|10|4.00|40.00",
    `2027-03-01|Salt, "Sea"|'9780000000019|26 checkouts|3|27.50|82.50`,
    "2027-03-01|'=1+1||24 months|1|60.00|60.00",
  ]
}

test "the file has a line for each purchase, and its costs add up to the plan's" (plan: Plan) {
  rows = csv.rows(to_csv(list(plan)), ',')
  expect rows.size == 1 + plan.titles.sum(title => title.offers.sum(offer => offer.purchases.size))
  expect rows[1..].sum(row => Usd.read(row[6]) else panic("that's an amount")) == plan.cost()
}
