import ./holding { Batch, row_of }
import ./samples { buying, date, january, march, metered, plan_of, two_titles }

// Puts the texts in the form's first fields.
fn filled(take form: Form, texts: [Str]) -> Form {
  fields = form.texts.keys()
  for at, text in texts { form.texts[fields[at]] = text }
  form
}

// Opens one form of each kind, on the first title's first rows.
fn each_form(plan: Plan) -> List<Form> {
  [
    for_settings(plan.settings),
    for_title(plan, 0),
    for_owned_row(plan, 0, 0),
    for_offer(plan, 0, 0),
  ]
}

test "every form shows what the plan has, so accepting it as it opens changes nothing" (
  settings: Settings,
  waiting: Count,
  holding: Holding,
  price: Price,
  terms: Terms,
) {
  // No form shows the requests, the purchases or the other title, and they have to be kept too.
  var plan = Plan { ..two_titles(), settings }
  offer = buying(Offer { price, terms }, settings.month(settings.months - 1), 2)
  plan.titles[0].edit_value(title => {
    title = Title { ..title, waiting, holdings: [holding], offers: [offer] }
  })

  for opened in [plan, two_titles()] {
    for form in each_form(opened) { expect form.apply(opened) == opened }
  }
}

test "a title, its owned copies and an offer can be added" {
  var plan = plan_of(Settings { first_month: january }, [])
  plan = filled(for_title(plan, none), [" Émile ", "1,200", "5", "978-0"]).apply(plan)
  plan = filled(for_holding(plan, 0, none), ["2", "2027-06-30", " "]).apply(plan)
  plan = filled(for_offer(plan, 0, none), ["$27.5", "", "26"]).apply(plan)
  expect plan.titles[0].value == Title {
    name: "Émile",
    isbn: "978-0",
    waiting: 1200,
    requests: Map.of_pairs([(january, 5)]),
    holdings: [Holding(copies: 2, last_day: date("2027-06-30"))],
    offers: [metered],
  }
}

test "a row keeps its loans, whichever of its fields is changed" {
  free = Batch { copies: 2, checkouts_left: 25 }
  out = Batch { copies: 1, checkouts_left: 24, due: date("2027-01-12") }
  batches = [free, out]
  plan = two_titles().with_title(0, Title { name: "A", holdings: [row_of(batches)] })
  (texts, expected) = each(
    (["03", "2028-06-30", " 25"], row_of(batches, date("2028-06-30"))),
    (["4", "", "25"], row_of([free, out, Batch { ..free, copies: 1 }])),
    (["3", "", "24"], row_of([Batch { ..free, checkouts_left: 24 }, out])),
    (["3", "", ""], row_of(batches.map(batch => Batch { ..batch, checkouts_left: none }))),
    (["2", "", "7"], row_of([Batch { ..free, checkouts_left: 7 }])),
  )
  expect filled(for_holding(plan, 0, 0), texts).apply(plan).titles[0].holdings == [expected]
}

test "a price is refused unless it's exact and in range" {
  plan = two_titles()
  price = each("", "0", "-1", "4,50", "1.999", "100000", "1e2", "free", ",")
  expect filled(for_offer(plan, 0, none), [price]).apply(plan) fails Mistake { field: :price, .. }
}

test "what's been spent has the budget's range" {
  plan = two_titles()
  var form = for_settings(plan.settings)
  form.texts[:spent] = "$999,999,999.99"
  expect form.apply(plan).settings.spent == 999_999_999.99
  form.texts[:spent] = each("", "-1", "1000000000", "0.001")
  expect form.apply(plan) fails Mistake { field: :spent, .. }
}

test "a mistake names its field" {
  plan = two_titles()
  expect filled(for_title(plan, none), ["\u{a0}"]).apply(plan) fails Mistake { field: :title, .. }
  expect filled(for_offer(plan, 0, none), ["1", "0"]).apply(plan) fails Mistake {
    field: :license_months,
    ..,
  }

  expect filled(for_holding(plan, 0, none), ["1", "2027-02-29"]).apply(plan) fails Mistake {
    field: :last_day,
    message: "Last day to lend: enter a date such as 2027-06-30, or blank.",
  }
}

test "the forecast can't be moved or shortened past a purchase" {
  plan = two_titles().with_title(1, Title { name: "A", offers: [buying(metered, march, 2)] })
  form = for_settings(plan.settings)
  expect filled(form, ["1", "2027-04"]).apply(plan) fails Mistake { field: :first_month, .. }
  expect filled(form, ["1", "2027-01", "2"]).apply(plan) fails Mistake {
    field: :forecast_months,
    message: "A has a purchase in Mar 2027, which this leaves out. Clear it first, and if it's been bought, add it as owned copies.",
  }

  expect filled(form, ["1,000.50", "2027-03", "1"]).apply(plan).settings.budget == 1000.50
}

test "the forecast can't begin in or before a closed month" {
  plan = plan_of(Settings { first_month: march, last_closed: january }, [])
  form = for_settings(plan.settings)
  expect filled(form, ["1", each("2027-01", "2026-12")]).apply(plan) fails Mistake {
    field: :first_month,
    message: "Jan 2027 is closed, so the first month has to be later.",
  }

  expect filled(form, ["1", "2027-02"]).apply(plan).settings.last_closed == january
}

test "whatever is typed, a form is refused or gives a plan that reads back" (
  text: Text,
  field: u8,
) {
  plan = two_titles()
  for opened in each_form(plan) {
    var form = copy opened
    form.texts[opened.texts.keys()[field % opened.texts.size]] = text
    changed = form.apply(plan) catch _ { continue }
    expect Plan.from_json(changed.to_json()) == changed
  }
}
