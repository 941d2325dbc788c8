// What the table, and the lines above and below it, show.
import random
import ./effect
import ./forecast { Waits }
import ./holding { Batch, Holding, row_of }
import ./model
import ./plan { Budget, Count, Offer, Plan, Quantity, Settings, Title, max_count }
import ./samples {
  buying, date, drawn_plan, example, four_waiting, january, march, metered, pay_per_use, plan_of,
  two_years, year_plan,
}
import ./screen {
  Screen, down, escape, left, line_starting, named, owned_rows, right, setting_spent, shown_counts,
  year_of,
}

test "the table shows the budget, the waits and who's still waiting at the end" {
  var screen = Screen.new()
  shown = screen.press("")
  expect shown.contains("Budget $200.00 Planned $0.00 Left $200.00")
  expect shown.contains("56 still waiting after Dec 2027")
  expect shown.contains("Night Ferry 365+ – – – – – – 365+ 4")
  expect shown.contains("own 1 copy until 2027-03-15") and shown.contains("$27.50 26 checkouts")
}

test "a wait is green up to 30 days and yellow up to 90, and red after that or if it isn't over" {
  (loan_days, months, wait, color) = each(
    (60, 12, "30", tui.Color.green),
    (62, 12, "31", tui.Color.yellow),
    (180, 12, "90", tui.Color.yellow),
    (182, 12, "91", tui.Color.red),
    (60, 1, "16+", tui.Color.red),
  )
  var plan = year_plan([Title { ..four_waiting(), waiting: 2, holdings: [Holding(copies: 1)] }])
  plan.settings = Settings { ..plan.settings, loan_days, months }
  var screen = Screen.new(plan)

  // The wait is under January, and in the title's totals.
  runs = screen.frame().runs()[4].filter(run => run.text.words().has(wait))
  expect runs.map(run => run.style.color) == [color, color]
}

fn shown_wait(waits: Waits) -> Text {
  if waits.readers == 0 { return "–" }
  "{(F64(waits.days) / F64(waits.readers)).round()}{if waits.still_waiting > 0 { "+" } else { "" }}"
}

test "the readers that a model leaves waiting are shown in all, by title and by month" (seed: u64) {
  set_time_limit(120s)
  var rng = random.new(seed)
  plan = drawn_plan(edit rng, 14)
  expected = plan.titles.map(title => model.forecast_of(plan.settings, title.value))
  total = expected.sum(projected => projected.totals.waits.still_waiting)
  last_month = named(model.month_after(plan.settings.first_month, plan.settings.months - 1))

  // This is wide enough for all of the months.
  var screen = Screen.new(plan, (140, 24))
  expect screen.press("v").contains("\n{total.with_commas()} still waiting after {last_month} ")
  for at, projected in expected {
    month = rng.below(plan.settings.months)
    shown = screen.press(left.repeat(screen.app.month()) + right.repeat(month))
    expect line_starting(shown, "Book {at + 1}")
      .ends_with(" {projected.totals.waits.still_waiting}")

    in_line = projected.months.map(counts => if counts.waiting_at_end == 0 {
      "·"
    } else {
      "{counts.waiting_at_end}"
    })

    expect line_starting(shown, "In line") == "In line at month's end {in_line.join(" ")}"

    waits = projected.months[month].waits
    if waits.readers > 0 {
      expect shown.contains("Still waiting when the forecast ends: {waits.still_waiting}.")
    }

    screen.press("\t")
  }
}

test "the waits, expirations and unused checkouts on the screen are a model's" (seed: u64) {
  set_time_limit(120s)
  var rng = random.new(seed)
  plan = drawn_plan(edit rng, 14)
  expected = plan.titles.map(title => model.forecast_of(plan.settings, title.value))
  all_waits = Waits {
    readers: expected.sum(projected => projected.totals.waits.readers),
    days: expected.sum(projected => projected.totals.waits.days),
    still_waiting: expected.sum(projected => projected.totals.waits.still_waiting),
  }

  unused = expected.sum(projected => projected.totals.unused)
  left_over = expected.sum(projected => projected.totals.left_over)
  all_at_end = if left_over > 0 { " +{left_over.with_commas()} at end" } else { "" }
  var screen = Screen.new(plan, (140, 24))
  expect screen.press("v")
    .contains("Avg wait {shown_wait(all_waits)} days {unused.with_commas()} unused{all_at_end}\n")
  for at, projected in expected {
    shown = screen.press(if at == 0 { "" } else { "\t" })
    (months, totals) = (projected.months, projected.totals)
    waits = months.map(month => shown_wait(month.waits)).join(" ")
    at_end = if totals.left_over > 0 { " +{totals.left_over} at end" } else { "" }
    expect shown.contains("\nBook {at + 1} {waits} {shown_wait(totals.waits)} ")
    expect shown.contains("\nCheckouts {shown_counts(months.map(month => month.checkouts))}\n")
    expect shown.contains(
      "\nCopies expiring {shown_counts(months.map(month => month.copies_expiring))}\n"
    )
    expect shown.contains(
      "\nCheckouts unused {shown_counts(months.map(month => month.unused))}{at_end}\n"
    )
  }
}

test "each license's row shows its own purchases and cost, and explains its own cell" (seed: u64) {
  set_time_limit(120s)
  var rng = random.new(seed)
  plan = drawn_plan(edit rng, 14)
  months =
    List.filled_by(plan.settings.months, at => model.month_after(plan.settings.first_month, at))
  var screen = Screen.new(plan, (140, 40))
  for position, row in screen.app.rows() {
    :offer(at) = row.part else continue
    title = plan.titles[row.title]
    copies = months.map(month => title.offers[at].purchases.get(month) else 0)
    cost = if copies.sum() > 0 { " ${title.offers[at].price * copies.sum()}" } else { "" }
    month = rng.below(months.size)
    screen.app.move_to(position, month)
    lines = screen.press("").lines().map(line => Text(line))

    // Four lines come before the table's first row.
    expect lines[4 + position].ends_with(
      "{title.offers[at].terms.describe()} {shown_counts(copies)}{cost}"
    )
    expect lines.has(effect.describe(plan.settings, title.value, at, months[month]).0)
  }
}

test "the most readers that can be left waiting are all counted" {
  title = Title { name: "A", waiting: max_count, requests: Map.of_pairs([(january, max_count)]) }
  var screen = Screen.new(plan_of(Settings { first_month: january, months: 60 }, [title, title]))
  shown = screen.press("")
  expect shown.contains("\n12,199,878 still waiting after Dec 2031")
  expect line_starting(shown, "A ").ends_with(" 6099k")
}

test "a row of owned copies shows their range of checkouts, and how many are out" {
  (first, second) = (date("2027-01-01"), date("2027-01-02"))
  (holding, expected) = each(
    (row_of([Batch { copies: 2, due: first }]), "own 2 copies no expiry"),
    (row_of([Batch { copies: 2, due: second }]), "own 2 copies no expiry, 2 out"),
    (row_of([Batch { copies: 1, checkouts_left: 1, due: second }]), "own 1 copy 1 use left, 1 out"),
    (
      row_of(
        [
          Batch { copies: 1, checkouts_left: 99_999 },
          Batch { copies: 99_998, checkouts_left: 99_998, due: second },
        ],
        date("2028-12-31"),
      ),
      "own 99,999 copies until 2028-12-31, 99,998–99,999 uses left each, 99,998 out",
    ),
  )
  settings = Settings { first_month: january, months: each(1, 24) }
  var screen = Screen.new(plan_of(settings, [Title { name: "A", holdings: [holding] }]))
  expect line_starting(screen.press(""), "own") == expected
}

test "a plan that was saved before rows were joined opens with the same rows and answers" {
  uneven = `{"copies":2,"checkouts_left":9,"batches":[{"copies":1,"checkouts_left":2,"due":null},`
    + `{"copies":1,"checkouts_left":9,"due":"2027-02-12"}]}`
  saved = `{"settings":{"first_month":"2027-02","months":12,"last_closed":"2027-01"},"titles":[`
    + `{"name":"A","requests":{"2027-02":1},"holdings":[`
    + uneven
    + `,{"copies":1,"checkouts_left":1}]}]}`
  var screen = Screen.new(Plan.from_json(saved))
  shown = screen.press("")
  expect owned_rows(shown) == ["own 2 copies 2–9 uses left each, 1 out", "own 1 copy 1 use left"]
  expect shown.contains("Checkouts 1 1 1 1 1 1 1")
    and shown.contains("Copies expiring · · · · · · ·")
}

test "the selected title's checkouts and expirations are shown, with what its cell does" {
  var screen = Screen.new()
  shown = screen.press("")
  expect shown.contains("Checkouts 2 1 1 · · · ·")
    and shown.contains("Copies expiring · · 1 · · · ·")
  expect shown.contains("In line at month's end 21 23 25 28 31 34 37")
  expect shown.contains("Still waiting when the forecast ends: 19.")

  expect screen.press("\t" + down + down + "2")
    .contains("Checkouts unused · · · · · · · +48 at end")
  expect screen.press("").contains("Buying 2 for $55.00 saves 1,418 days of waiting. One more: 21.")
}

test "the title's details are left out below 19 rows, but the cell is still explained" {
  (rows, has_details) = each((19, true), (18, false))
  var screen = Screen.new(year_plan([four_waiting()]), (80, rows))
  shown = screen.press("")
  expect shown.contains("In line at month's end") == has_details
  expect shown.contains("Still waiting when the forecast ends: 4.")
}

test "a month without requests says so" {
  var screen = Screen.new()
  expect screen.press("\t" + right).contains("No requests are expected in Feb 2027.")
}

test "a large library can read how far over its budget it is" {
  title = Title { name: "A", offers: [buying(two_years, january, 25_000)] }
  var screen = Screen.new(plan_of(Settings { budget: 1_250_000, first_month: january }, [title]))
  expect screen.press("").contains("$250,000.00")
}

test "the lines above and below the table are whole, however large their numbers" (
  budget: Budget,
  spent: Budget,
  waiting: Count,
  copies: Quantity,
) {
  title = Title { name: "A", waiting, offers: [buying(two_years, january, copies)] }
  plan = plan_of(Settings { budget, first_month: january, spent }, [title])
  keys = each("", down, down + down)
  width = each(40, 60, 80)
  var wide = Screen.new(plan, (200, 24)), narrow = Screen.new(plan, (width, 24))
  var lines = wide.press(keys).lines().map(line => Text(line))

  // Each of the top line's gaps is two columns wider than `press` returns it.
  if lines[0].size + 2 * lines[0].count("$") > width {
    lines[0] = Text(lines[0].trim_prefix("Shorter Waits "))
  }

  shown = narrow.press(keys).replace("\n", " ")
  for at in [0, 1, 21, 22] {
    expect not lines[at].is_empty() and shown.contains(lines[at])
  }
}

test "the top line leaves out the program's name just when it wouldn't fit" {
  offer = Offer { ..two_years, purchases: Map.of_pairs([(january, 200), (march, 300)]) }
  var screen = year_of([Title { name: "A", offers: [offer] }], 50_000)
  expect screen.press("").starts_with("Shorter Waits Budget")
  amounts = "Budget $50,000.00 Spent $12,000.00 Planned $18,000.00 Left $20,000.00"
  expect screen.press("my").starts_with("{amounts}\n0 still waiting")

  (width, name) = each((75, ""), (90, ""), (91, "Shorter Waits "), (100, "Shorter Waits "))
  var resized = Screen.new(screen.app.book.plan, (width, 24))
  expect resized.press("").starts_with("{name}{amounts}\n0 still waiting")
}

test "what's been spent is shown, and the suggestions and the warnings go by what it leaves" {
  title = Title { name: "A", waiting: 15, offers: [pay_per_use] }
  var screen = Screen.new(plan_of(Settings { budget: 100, first_month: january }, [title]))
  expect screen.press(setting_spent("60"))
    .contains("Budget $100.00 Spent $60.00 Planned $0.00 Left $40.00")
  expect screen.suggest().contains("$40.00 of the remaining $40.00")
  screen.press(escape)

  expect screen.press(setting_spent("110")).contains("Spent $110.00 Planned $0.00 Over by $10.00")
  expect screen.suggest().contains("over its budget")
  expect screen.press("w").contains("That's $10.00 over the budget.")
  expect screen.press("n" + setting_spent("0"))
    .contains("Budget $100.00 Planned $0.00 Left $100.00")
}

// Nobody needs what's bought for Quiet, and Last's copy expires on the forecast's last day.
fn overbought() -> Plan {
  plan_of(Settings { budget: 5000, first_month: january, months: 12 }, [
    Title {
      name: "Quiet",
      offers: [
        buying(Offer { ..pay_per_use, price: 2 }, january, 1000),
        buying(metered, january, 10),
      ],
    },
    Title { name: "Other", waiting: 3, holdings: [Holding(copies: 1, checkouts_left: 40)] },
    Title {
      name: "Last",
      holdings: [Holding(copies: 1, last_day: date("2027-12-31"), checkouts_left: 5)],
    },
  ])
}

test "the totals have every title's checkouts left at the end, and a cell has its own title's" {
  var screen = Screen.new(overbought())
  for _ in 0..3 {
    expect screen.press("\t").contains(" 5 unused +1,297 at end\n")
  }

  expect screen.press(down + down).contains("unused 0 → 0, at end 260 → 1,260\n")
}

test "the suggestions compare the checkouts left at the end of the whole plan" {
  plan = overbought().with_title(2, Title { name: "New", waiting: 1, offers: [metered] })
  var screen = Screen.new(plan)
  screen.suggest()
  expect screen.press("").contains("1,297 → 1,322")
}

test "checkouts that are all used leave nothing at the end to show" {
  offers: List<Offer> = [two_years, Offer { ..pay_per_use, price: 5 }]
  title = Title { name: "A", waiting: 40, offers }
  var screen = Screen.new(plan_of(Settings { budget: 200, first_month: january }, [title]))
  expect not screen.suggest().contains("at end")
  shown = screen.press("y" + down.repeat(3))
  expect shown.contains("Buying 40 for $200.00") and not shown.contains("at end")
}

test "the example's totals fit one line of 80 columns once its suggestions are taken" {
  var screen = Screen.new(example())
  screen.suggest()
  expect screen.press("y").lines()[1].ends_with(" at end")
}

const readme: [u8] = embed "../README.md"

test "README.md pictures the example as it opens, and after the keys that it gives" {
  var screen = Screen.new(example())
  opened = screen.lines()[..9].map(line => "    {line.trim_end()}\n").join("")
  screen.suggest()
  screen.press("y" + down.repeat(3))
  suggested = screen.lines().map(line => "    {line.trim_end()}\n").join("")
  expect readme.contains(opened) and readme.contains(suggested)
}

test "a screen of any size can be drawn" (columns: u8, rows: u8) {
  var screen = Screen.new(size: (Int(columns), Int(rows)))
  screen.press(down.repeat(3) + right.repeat(11))
}

test "the help fits on a small screen" {
  var screen = Screen.new()
  shown = screen.press("?")
  expect shown.contains("Arrows") and shown.contains("Click") and shown.contains("close")
  expect shown.contains("m Move on a month") and not shown.contains("…")
  expect not screen.press(escape).contains("Arrows")
}
