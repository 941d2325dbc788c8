import random
import time { YearMonth }
import ./app { Row }
import ./correction
import ./effect
import ./forecast { Waits }
import ./model
import ./plan {
  Batch, Budget, Count, Holding, Offer, Plan, Quantity, Settings, Terms, Title, Usd, max_count,
}
import ./samples {
  april, buying, date, drawn_plan, example, february, january, march, metered, pay_per_use, plan_of,
  row_of, two_titles, two_years,
}
import ./schedule
import ./screen {
  Screen, backspace, clear_field, click, delete, dialog_lines, down, escape, filling_in, in_dialog,
  left, line_starting, named, owned_rows, right, setting_spent, shown_counts, to_requests,
  to_two_years, two_now_and_one_in_march, up, year_of,
}
import ./searcher { Searcher }

test "the table shows the budget, the waits and who's still waiting at the end" {
  var screen = Screen.new()
  shown = screen.press("")
  expect shown.contains("Budget $200.00 Planned $0.00 Left $200.00")
  expect shown.contains("56 still waiting after Dec 2027")
  expect shown.contains("Night Ferry 365+ – – – – – – 365+ 4")
  expect shown.contains("own 1 copy until 2027-03-15") and shown.contains("$27.50 26 checkouts")
}

test "the readers that a model leaves waiting are shown in all, by title and by month" (seed: u64) {
  set_time_limit(120s)
  var rng = random.new(seed)
  plan = drawn_plan(edit rng, 14)
  expected = plan.titles.map(title => model.forecast_of(plan.settings, title.value))
  total = expected.sum(projected => projected.totals.waits.still_waiting)
  last_month = named(model.month_after(plan.settings.first_month, plan.settings.months - 1))

  // This is wide enough for all of the months.
  var screen = Screen.new(plan, (140, 24))
  expect screen.press("v").contains("\n{total.with_commas()} still waiting after {last_month} ")
  for at, projected in expected {
    month = rng.below(plan.settings.months)
    shown = screen.press(left.repeat(screen.app.month) + right.repeat(month))
    expect line_starting(shown, "Book {at + 1}")
      .ends_with(" {projected.totals.waits.still_waiting}")

    in_line = projected.months.map(counts => if counts.waiting_at_end == 0 {
      "·"
    } else {
      "{counts.waiting_at_end}"
    })

    expect line_starting(shown, "In line") == "In line at month's end {in_line.join(" ")}"

    waits = projected.months[month].waits
    if waits.readers > 0 {
      expect shown.contains("Still waiting when the forecast ends: {waits.still_waiting}.")
    }

    screen.press("\t")
  }
}

fn shown_wait(waits: Waits) -> Text {
  if waits.readers == 0 { return "–" }
  "{(F64(waits.days) / F64(waits.readers)).round()}{if waits.still_waiting > 0 { "+" } else { "" }}"
}

test "the waits, expirations and unused checkouts on the screen are a model's" (seed: u64) {
  set_time_limit(120s)
  var rng = random.new(seed)
  plan = drawn_plan(edit rng, 14)
  expected = plan.titles.map(title => model.forecast_of(plan.settings, title.value))
  all_waits = Waits {
    readers: expected.sum(projected => projected.totals.waits.readers),
    days: expected.sum(projected => projected.totals.waits.days),
    still_waiting: expected.sum(projected => projected.totals.waits.still_waiting),
  }

  unused = expected.sum(projected => projected.totals.unused)
  left_over = expected.sum(projected => projected.totals.left_over)
  all_at_end = if left_over > 0 { " +{left_over.with_commas()} at end" } else { "" }
  var screen = Screen.new(plan, (140, 24))
  expect screen.press("v")
    .contains("Avg wait {shown_wait(all_waits)} days {unused.with_commas()} unused{all_at_end}\n")
  for at, projected in expected {
    shown = screen.press(if at == 0 { "" } else { "\t" })
    (months, totals) = (projected.months, projected.totals)
    waits = months.map(month => shown_wait(month.waits)).join(" ")
    at_end = if totals.left_over > 0 { " +{totals.left_over} at end" } else { "" }
    expect shown.contains("\nBook {at + 1} {waits} {shown_wait(totals.waits)} ")
    expect shown.contains("\nCheckouts {shown_counts(months.map(month => month.checkouts))}\n")
    expect shown.contains(
      "\nCopies expiring {shown_counts(months.map(month => month.copies_expiring))}\n"
    )
    expect shown.contains(
      "\nCheckouts unused {shown_counts(months.map(month => month.unused))}{at_end}\n"
    )
  }
}

test "each license's row shows its own purchases and cost, and explains its own cell" (seed: u64) {
  set_time_limit(120s)
  var rng = random.new(seed)
  plan = drawn_plan(edit rng, 14)
  months =
    List.filled_by(plan.settings.months, at => model.month_after(plan.settings.first_month, at))
  var screen = Screen.new(plan, (140, 40))
  for position, row in screen.app.rows() {
    :offer(at) = row.part else continue
    title = plan.titles[row.title]
    copies = months.map(month => title.offers[at].purchases.get(month) else 0)
    cost = if copies.sum() > 0 { " ${title.offers[at].price * copies.sum()}" } else { "" }
    month = rng.below(months.size)
    screen.app.move_to(position, month)
    lines = screen.press("").lines().map(line => Text(line))

    // Four lines come before the table's first row.
    expect lines[4 + position].ends_with(
      "{title.offers[at].terms.describe()} {shown_counts(copies)}{cost}"
    )
    expect lines.has(effect.describe(plan.settings, title.value, at, months[month]).0)
  }
}

test "the most readers that can be left waiting are all counted" {
  title = Title { name: "A", waiting: max_count, requests: Map.of_pairs([(january, max_count)]) }
  var screen = Screen.new(plan_of(Settings { first_month: january, months: 60 }, [title, title]))
  shown = screen.press("")
  expect shown.contains("\n12,199,878 still waiting after Dec 2031")
  expect line_starting(shown, "A ").ends_with(" 6099k")
}

test "a large library can read how far over its budget it is" {
  title = Title { name: "A", offers: [buying(two_years, january, 25_000)] }
  var screen = Screen.new(plan_of(Settings { budget: 1_250_000, first_month: january }, [title]))
  expect screen.press("").contains("$250,000.00")
}

test "the lines above and below the table are whole, however large their numbers" (
  budget: Budget,
  spent: Budget,
  waiting: Count,
  copies: Quantity,
) {
  title = Title { name: "A", waiting, offers: [buying(two_years, january, copies)] }
  plan = plan_of(Settings { budget, first_month: january, spent }, [title])
  keys = each("", down, down + down)
  width = each(40, 60, 80)
  var wide = Screen.new(plan, (200, 24)), narrow = Screen.new(plan, (width, 24))
  var lines = wide.press(keys).lines().map(line => Text(line))

  // Each of the top line's gaps is two columns wider than `press` returns it.
  if lines[0].size + 2 * lines[0].count("$") > width {
    lines[0] = Text(lines[0].trim_prefix("Shorter Waits "))
  }

  shown = narrow.press(keys).replace("\n", " ")
  for at in [0, 1, 21, 22] {
    expect not lines[at].is_empty() and shown.contains(lines[at])
  }
}

test "a row of owned copies shows their range of checkouts, and how many are out" {
  (first, second) = (date("2027-01-01"), date("2027-01-02"))
  (holding, expected) = each(
    (row_of([Batch { copies: 2, due: first }]), "own 2 copies no expiry"),
    (row_of([Batch { copies: 2, due: second }]), "own 2 copies no expiry, 2 out"),
    (row_of([Batch { copies: 1, checkouts_left: 1, due: second }]), "own 1 copy 1 use left, 1 out"),
    (
      row_of(
        [
          Batch { copies: 1, checkouts_left: 99_999 },
          Batch { copies: 99_998, checkouts_left: 99_998, due: second },
        ],
        date("2028-12-31"),
      ),
      "own 99,999 copies until 2028-12-31, 99,998–99,999 uses left each, 99,998 out",
    ),
  )
  settings = Settings { first_month: january, months: each(1, 24) }
  var screen = Screen.new(plan_of(settings, [Title { name: "A", holdings: [holding] }]))
  expect line_starting(screen.press(""), "own") == expected
}

test "the cursor stops at the edges, and brings later months into view" {
  var screen = Screen.new()
  expect screen.press(up + left).contains("Jan Feb Mar Apr May Jun Jul")
  expect screen.press(right.repeat(20) + down.repeat(20)).contains("Jun Jul Aug Sep Oct Nov Dec")
  expect screen.app.month == 11 and screen.app.selected() == Row { title: 1, part: :offer(0) }
}

test "Tab goes from title to title, and the overview keeps the place" {
  var screen = Screen.new()
  expect not screen.press("\tv").contains("new requests")
  expect screen.app.selected() == Row { title: 1, part: :waits }
  screen.press("v\x1b[Z")
  expect screen.app.row == 0
}

test "a screen of any size can be drawn" (columns: u8, rows: u8) {
  var screen = Screen.new(size: (Int(columns), Int(rows)))
  screen.press(down.repeat(3) + right.repeat(11))
}

test "a purchase changes the budget and the waits as it's typed" {
  var screen = Screen.new()
  expect screen.press(to_two_years + right + "1").contains("Planned $60.00 Left $140.00")
  shown = screen.press("2")
  expect shown.contains("Planned $720.00 Over by $520.00") and shown.contains("4 still waiting")
  expect screen.app.title(0).offers[0].purchases == Map.of_pairs([(february, 12)])
}

test "Enter or a move ends a number, and Backspace, + and - change it" {
  for (keys, copies) in [
    ("12\r3", 3),
    ("12" + right + left + "3", 3),
    ("12" + up + down + "3", 3),
    ("123" + backspace + "4", 124),
    ("12++-", 13),
    ("12" + delete, 0),
  ] {
    var screen = Screen.new()
    screen.press(to_two_years + keys)
    expect screen.app.title(0).offers[0].copies_in(january) == copies
  }
}

test "a number that's out of range or in the wrong row is refused, with a reason" {
  var screen = Screen.new()
  expect screen.press("5").contains("Type numbers in a row")
  expect screen.press(to_two_years + "-").contains("from 0 to 99,999")
  expect screen.app.book.plan == two_titles()
  expect screen.press("123456").contains("from 0 to 99,999")
  expect screen.app.title(0).offers[0].copies_in(january) == 12345
  expect not screen.press(left).contains("from 0 to 99,999")
}

test "new requests carry on into later months, until their entry is deleted" {
  var screen = Screen.new()
  expect screen.press(to_requests + right + right + "0").contains("new requests 3 3 0 0 0 0 0")
  expect screen.press(delete).contains("new requests 3 3 3 3 3 3 3")
}

test "undo takes back a whole number" {
  var screen = Screen.new()
  expect screen.press(to_two_years + "12u")
    .contains("Undid the entry for The Salt Road in Jan 2027.")
  expect screen.app.book.plan == two_titles()
  expect screen.press("u").contains("nothing to undo")
}

test "a number that's typed after there was nothing to undo is a new one, and can be undone" {
  var screen = Screen.new()

  // The cell holds 3 already.
  expect screen.press(to_requests + "3u").contains("nothing to undo")
  expect screen.press("5").contains("new requests 5 5")
  screen.press("u")
  expect screen.app.book.plan == two_titles()
}

// Presses the keys, and then undoes all that it can. Each undo has to go further back, to a plan
// that was on the screen, and the last to the one that the run began with.
fn expect_undo_retraces(keys: [Text]) {
  var screen = Screen.new(), earlier: List<Plan> = [two_titles()]
  for key in keys {
    screen.press(key)
    earlier.push(screen.app.book.plan)
  }

  while screen.press("u").contains("Undid") {
    at = earlier[..earlier.size - 1].find_last_where(plan => plan == screen.app.book.plan)
    earlier.truncate(1 + (at else panic("the plan was never like that")))
  }

  expect screen.app.book.plan == two_titles()
}

// Several of these can leave a cell as it was, or be refused.
const cell_edits: List<Text> = ["0", "3", "+", "-", backspace, delete, "x", "u"]

test "undo retraces any three keys in a cell" {
  set_time_limit(120s)
  to_cell = each(to_requests, to_two_years)
  expect_undo_retraces([to_cell, each(cell_edits), each(cell_edits), each(cell_edits)])
}

test "undo retraces any run of edits and moves" (choices: List<u8>) {
  set_time_limit(120s)
  keys = cell_edits + [up, down, right, "\t", "\r", "v", "e\r", "o1\r", "l5\r", "my"]
  expect_undo_retraces(choices.first_items(30).map(choice => keys[choice % keys.size]))
}

test "the selected title's checkouts and expirations are shown, with what its cell does" {
  var screen = Screen.new()
  shown = screen.press("")
  expect shown.contains("Checkouts 2 1 1 · · · ·")
    and shown.contains("Copies expiring · · 1 · · · ·")
  expect shown.contains("In line at month's end 21 23 25 28 31 34 37")
  expect shown.contains("Still waiting when the forecast ends: 19.")

  expect screen.press("\t" + down + down + "2")
    .contains("Checkouts unused · · · · · · · +48 at end")
  expect screen.press("").contains("Buying 2 for $55.00 saves 1,418 days of waiting. One more: 21.")
}

// Nobody needs what's bought for Quiet, and Last's copy expires on the forecast's last day.
fn overbought() -> Plan {
  plan_of(Settings { budget: 5000, first_month: january, months: 12 }, [
    Title {
      name: "Quiet",
      offers: [
        buying(Offer { ..pay_per_use, price: 2 }, january, 1000),
        buying(metered, january, 10),
      ],
    },
    Title { name: "Other", waiting: 3, holdings: [Holding { copies: 1, checkouts_left: 40 }] },
    Title {
      name: "Last",
      holdings: [Holding { copies: 1, last_day: date("2027-12-31"), checkouts_left: 5 }],
    },
  ])
}

test "the totals have every title's checkouts left at the end, and a cell has its own title's" {
  var screen = Screen.new(overbought())
  for _ in 0..3 {
    expect screen.press("\t").contains(" 5 unused +1,297 at end\n")
  }

  expect screen.press(down + down).contains("unused 0 → 0, at end 260 → 1,260\n")
}

test "the suggestions compare the checkouts left at the end of the whole plan" {
  plan = overbought().with_title(2, Title { name: "New", waiting: 1, offers: [metered] })
  var screen = Screen.new(plan)
  screen.suggest()
  expect screen.press("").contains("1,297 → 1,322")
}

test "checkouts that are all used leave nothing at the end to show" {
  offers: List<Offer> = [two_years, Offer { ..pay_per_use, price: 5 }]
  title = Title { name: "A", waiting: 40, offers }
  var screen = Screen.new(plan_of(Settings { budget: 200, first_month: january }, [title]))
  expect not screen.suggest().contains("at end")
  shown = screen.press("y" + down.repeat(3))
  expect shown.contains("Buying 40 for $200.00") and not shown.contains("at end")
}

test "the example's totals fit one line of 80 columns once its suggestions are taken" {
  var screen = Screen.new(example())
  screen.suggest()
  expect screen.press("y").lines()[1].ends_with(" at end")
}

test "a plan can be entered from nothing" {
  var screen = Screen.new()
  screen.app = App.for_new_plan(Plan { settings: Settings { first_month: january } })
  expect screen.press("").contains("Budget and forecast")
  expect screen.press("\r").contains("Budget: enter an amount")
  expect screen.press("500\r").contains("Press t to add a title")
  expect screen.press("l").contains("add a title first")
  screen.press("tQuiet Hours\t10" + down + "2\r")
  expect screen.press("o1\t\t5\r").contains("own 1 copy 5 uses left")
  shown = screen.press("l4\t\t1\r53")
  expect shown.contains("$4 pay per use 53") and shown.contains("Left $288.00")
  expect shown.contains("\n0 still waiting after Dec 2028")
}

test "a form with a mistake stays open at that field, and Escape drops it" {
  var screen = Screen.new()
  expect screen.press("tA\r").contains("Readers waiting now: enter a whole number")
  expect screen.press("7\r").contains("New requests a month: enter")
  expect not screen.press(escape).contains("Readers waiting now")
  expect screen.app.book.plan == two_titles()
}

test "a pay-per-use row's form asks only for its checkouts, and it stays pay per use" {
  title = Title { name: "A", waiting: 9, holdings: [Holding.pay_per_use(6)] }
  var screen = Screen.new(plan_of(Settings { first_month: january }, [title]))
  expect screen.press("").contains("own 6 checkouts pay per use\n")
  shown = screen.press(down + down + "e")
  expect shown.contains("Checkouts left 6") and not shown.contains("Last day")
  expect screen.press(filling_in(["0"])).contains("own 0 checkouts pay per use\n")
  expect screen.press("").contains("\n9 still waiting")
  expect screen.press("e" + filling_in(["1"])).contains("own 1 checkout pay per use\n")
  expect screen.press("").contains("\n8 still waiting")
}

test "changing a price keeps the purchases" {
  var screen = Screen.new()
  expect screen.press(to_two_years + "2e" + clear_field + "75\r").contains("Planned $150.00")
}

// Presses the keys in one cell of the plan, which must then be as `change` leaves that cell's
// title.
fn expect_title_change(plan: Plan, row: Row, month: Size, keys: Str, change: fn(edit Title)) {
  var screen = Screen.new(plan), expected = copy plan
  screen.app.move_to(screen.app.rows().find(row) else panic("the table has that row"), month)
  screen.press(keys)
  expected.titles[row.title].edit_value(title => change(edit title))
  expect screen.app.book.plan == expected
}

test "typing, editing and removing change what's under the cursor, and nothing else" (seed: u64) {
  set_time_limit(120s)
  var rng = random.new(seed)
  plan = drawn_plan(edit rng, 6)
  for row in App.new(plan).rows() {
    index = rng.below(plan.settings.months)
    month = model.month_after(plan.settings.first_month, index)
    match row.part {
      :waits => {
        keys = "e" + filling_in(["New", "41", "978-1"])
        expect_title_change(plan, row, index, keys, (edit title) => {
          title = Title { ..title, name: "New", waiting: 41, isbn: "978-1" }
        })

        var screen = Screen.new(plan)
        screen.press("\t".repeat(row.title) + "x")
        others = plan.titles[..row.title] + plan.titles[row.title + 1..]
        expect screen.app.book.plan == Plan { ..plan, titles: others }
      }
      :requests =>
        expect_title_change(plan, row, index, "77", (edit title) => { title.requests[month] = 77 })
      :holding(at) => {
        entered = Holding { copies: 9, last_day: date("2030-05-06"), checkouts_left: 11 }
        var holding =
          correction.corrected(plan.settings, plan.titles[row.title].holdings[at], entered)
        var keys = "e" + filling_in(["9", "2030-05-06", "11"])
        if plan.titles[row.title].holdings[at].is_pay_per_use {
          holding = Holding { copies: 19, checkouts_left: 1, is_pay_per_use: true }
          keys = "e" + filling_in(["19"])
        }

        expect_title_change(plan, row, index, keys, (edit title) => {
          title.holdings[at] = holding
        })

        expect_title_change(plan, row, index, "x", (edit title) => {
          _ = title.holdings.remove(at)
        })
      }
      :offer(at) => {
        terms = Terms { months: 7, checkouts: 13 }
        expect_title_change(
          plan,
          row,
          index,
          "e" + filling_in(["12.34", "7", "13"]),
          (edit title) => {
            title.offers[at] = Offer { ..title.offers[at], price: 12.34, terms }
          },
        )
        expect_title_change(plan, row, index, "77", (edit title) => {
          title.offers[at].purchases[month] = 77
        })

        expect_title_change(plan, row, index, "x", (edit title) => { _ = title.offers.remove(at) })
      }
    }
  }
}

test "each of the settings can be changed" {
  var screen = Screen.new()
  screen.press("b" + filling_in(["750", "2027-02", "18", "14", "12.50"]))
  settings = Settings {
    budget: 750,
    first_month: february,
    months: 18,
    loan_days: 14,
    spent: 12.50,
  }

  expect screen.app.book.plan == Plan { ..two_titles(), settings }
}

test "the form shows a budget of $0, and closes without its being typed again" {
  var plan = two_titles()
  plan.settings.budget = 0
  var screen = Screen.new(plan)
  expect screen.press("b").contains("Budget 0.00")
  shown = screen.press("\t\t\t" + clear_field + "14\r")
  expect shown.contains("Budget $0.00") and not shown.contains("Budget and forecast")
  expect screen.app.book.plan.settings == Settings { ..plan.settings, loan_days: 14 }
}

test "a shorter forecast brings the cursor back into the table" {
  var screen = Screen.new()
  expect screen.press(right.repeat(11) + "b\t\t" + clear_field + "2\r").contains("after Feb 2027")
  expect screen.app.month == 1
}

test "rows can be removed, and brought back" {
  var screen = Screen.new()
  expect screen.press(to_two_years + "2x").contains("Planned $0.00")
  expect not screen.press(up + "x").contains("own 1 copy")
  expect screen.press("\txv\tx").contains("Press t to add a title")
  expect screen.press("uuuu").contains("Planned $120.00")
}

test "the help fits on a small screen" {
  var screen = Screen.new()
  shown = screen.press("?")
  expect shown.contains("Arrows") and shown.contains("Click") and shown.contains("close")
  expect shown.contains("m Move on a month") and not shown.contains("…")
  expect not screen.press(escape).contains("Arrows")
}

test "no keys take the cursor off the table, or make a plan that can't be read" (
  choices: List<u8>,
) {
  var screen = Screen.new()
  screen.press("")
  for choice in choices.first_items(40) {
    events = screen.session.active_events()
    screen.wait()
    screen.session.send_event(events[choice % events.size])
    screen.press(if choice >= 200 { "1\t2\t3\r" } else { "" })

    plan = screen.app.book.plan
    expect screen.app.selected() is not none or plan.titles.is_empty()
    expect screen.app.month < plan.settings.months and Plan.from_json(plan.to_json()) == plan
  }
}

test "suggestions are listed, and go into the table only if they're accepted" {
  var screen = Screen.new()
  shown = screen.suggest()
  expect shown.contains("Jan 2027 Night Ferry 1 × 26 checkouts $27.50 1,334")
  expect shown.contains("of the remaining $200.00 saves") and shown.contains("still waiting 56 → 9")
  screen.press(escape)
  expect screen.app.book.plan == two_titles()

  screen.suggest()
  expect screen.press("y").contains("Planned $199.50 Left $0.50")
  expect screen.suggest().contains("No license that's for sale at $0.50 or less")
  screen.press("u")
  expect screen.app.book.plan == two_titles()
}

test "Escape stops a search, and the next one is of the plan as it is then" {
  var screen = Screen.new()
  screen.press("s")
  if each(true, false) { screen.wait() }
  expect not screen.press(escape).contains("Trying each license") and Searcher.running() is none
  screen.press(to_two_years + "1")
  expect screen.suggest().contains("of the remaining $140.00 saves")
}

test "a suggestion for a cell that has copies already lists only the ones that it adds" {
  title = Title { name: "A", waiting: 5, offers: [buying(pay_per_use, january, 2)] }
  var screen = Screen.new(plan_of(Settings { budget: 100, first_month: january }, [title]))
  expect screen.suggest().contains("Jan 2027 A 3 × pay per use $12.00")
  expect screen.press("").contains("$12.00 of the remaining $92.00")
  expect screen.press("yw").contains("Jan 2027 A 5 × pay per use $20.00")
}

test "it says why there's nothing to suggest" {
  var screen = Screen.new()
  screen.press(to_two_years + "4")
  expect screen.suggest().contains("over its budget")
  screen.press("\txv\tx")
  expect screen.suggest().contains("Nobody waits")
}

test "the order list is shown before it's written, with a warning if it's over the budget" {
  var screen = Screen.new()
  expect screen.press("w").contains("0 orders for $0.00.")
  shown = screen.press("n" + to_two_years + right + "4w")
  expect shown.contains("Feb 2027 The Salt Road 4 × 24 months $240.00")
  expect shown.contains("That's $40.00 over the budget.")
  expect screen.press("y").contains("Wrote 1 order to orders.csv.")
}

test "what's been spent is shown, and the suggestions and the warnings go by what it leaves" {
  title = Title { name: "A", waiting: 15, offers: [pay_per_use] }
  var screen = Screen.new(plan_of(Settings { budget: 100, first_month: january }, [title]))
  expect screen.press(setting_spent("60"))
    .contains("Budget $100.00 Spent $60.00 Planned $0.00 Left $40.00")
  expect screen.suggest().contains("$40.00 of the remaining $40.00")
  screen.press(escape)

  expect screen.press(setting_spent("110")).contains("Spent $110.00 Planned $0.00 Over by $10.00")
  expect screen.suggest().contains("over its budget")
  expect screen.press("w").contains("That's $10.00 over the budget.")
  expect screen.press("n" + setting_spent("0"))
    .contains("Budget $100.00 Planned $0.00 Left $100.00")
}

test "a month without requests says so" {
  var screen = Screen.new()
  expect screen.press("\t" + right).contains("No requests are expected in Feb 2027.")
}

// Returns how a dialog would list each cell that has more copies in `plan` than `earlier` gives it.
fn purchase_lines(plan: Plan, earlier: fn(Size, Size, YearMonth) -> Int) -> List<Text> {
  var lines = List<Text>()
  for at, title in plan.titles {
    for row, offer in title.offers {
      for month, copies in offer.purchases {
        added = copies - earlier(at, row, month)
        if added == 0 { continue }
        lines.push(
          "{named(month)} {title.name} {added} × {offer.terms.describe()} ${offer.price * added}"
        )
      }
    }
  }

  lines.sorted()
}

// Returns the open dialog's purchases as far as their costs, scrolling to each one in turn.
fn Screen.listed_purchases(edit self, count: Size) -> List<Text> {
  var lines = List<Text>()
  for at in 0..count {
    rows = dialog_lines(@press(if at == 0 { "" } else { down })).filter(line => line.contains("×"))
    expect rows.size == min(count, 12)

    words = rows[min(at, 11)].words().list()
    cost = words.find_where(word => word.starts_with("$")) else panic("a purchase has a cost")
    lines.push(words[..cost + 1].join(" "))
  }

  lines.sorted()
}

test "the suggestions on the screen are what y adds, and the orders are then the whole table" (
  seed: u64,
) {
  set_time_limit(120s)
  var rng = random.new(seed)
  var typed = drawn_plan(edit rng, 6)
  typed.settings.budget = typed.cost() + Usd.units(rng.between(1, 6000))
  var screen = Screen.new(typed), suggested = List<Text>()
  screen.suggest()
  if copy screen.app.dialog is some(:proposal(proposal, _)) {
    suggested = screen.listed_purchases(proposal.suggestions.size)
    screen.press("y")
  }

  plan = copy screen.app.book.plan
  expect suggested
    == purchase_lines(plan, (at, row, month) => typed.titles[at].offers[row].copies_in(month))

  ordered = purchase_lines(plan, (_, _, _) => 0)
  expect screen.press("w").contains("{ordered.size} order")
  expect screen.listed_purchases(ordered.size) == ordered
}

test "an order list that's longer than its dialog scrolls to every line" {
  settings = Settings { first_month: january }
  offer = Offer {
    ..pay_per_use,
    purchases: Map.of_pairs(List.filled_by(20, at => (settings.month(at), at + 1))),
  }

  plan = plan_of(settings, [Title { name: "A", offers: [offer] }])
  var screen = Screen.new(plan)
  screen.press("w")
  expect screen.listed_purchases(20) == purchase_lines(plan, (_, _, _) => 0)
}

// Accepting suggestions replaces the whole plan, and the order list is made when its dialog opens.
// So a change behind either dialog would be lost.
test "no key changes the table behind the suggestions or the order list" {
  keys = each("7", "+", "-", "=", backspace, delete, "x", "u", "e", "t", "l", "o", "b", "m", "\r")
  var screen = Screen.new()
  screen.press(to_two_years + "1")
  typed = copy screen.app.book.plan
  if each(true, false) {
    screen.press("s" + keys)
    screen.wait()
    expect screen.press(keys).contains("Suggested purchases")
  } else {
    expect screen.press("w" + keys).contains("Order list")
  }

  expect screen.app.book.plan == typed
}

test "m lists the first month's purchases, and no key but y changes the plan" {
  var screen = two_now_and_one_in_march()
  before = screen.press(down + down)
  shown = screen.press("m")
  expect shown.contains("Close Jan 2027") and shown.contains("Jan 2027 A 2 × 24 months $120.00")
  expect shown.contains("1 purchase for $120.00") and shown.count("×") == 1
  expect shown.contains("count as bought, and leave the order list")
  screen.press(each("7", "+", delete, "x", "u", "e", "b", "m", "s", "\r"))
  expect screen.press(escape) == before and screen.app.book.revision == 0
}

test "moving on carries over the line, the copies, their loans and the money, and u undoes it" {
  var screen = two_now_and_one_in_march()
  before = copy screen.app.book.plan
  shown = screen.press("my")
  expect shown.contains("Budget $500.00 Spent $120.00 Planned $60.00 Left $320.00")
  expect shown.contains("asking in Feb Mar") and shown.contains("after Jan 2028")
  expect shown.contains(" 6 now") and owned_rows(shown) == ["own 2 copies until 2028-12-31, 2 out"]
  expect shown.contains("Checkouts 2 4 ·") and shown.contains("In line at month's end 4 · ·")

  orders = screen.press("w")
  expect orders.contains("Mar 2027 A 1 × 24 months") and orders.contains("1 order for $60.00")

  undone = screen.press("nu")
  expect undone.contains("Undid closing Jan 2027.") and not undone.contains("Spent")
  expect screen.app.book.plan == before
}

test "what was carried over can be corrected, but a closed month can't be opened by b" {
  var screen = two_now_and_one_in_march()
  expect screen.press("myb\t" + filling_in(["2027-01"])).contains("Jan 2027 is closed")
  screen.press(escape)

  dated = screen.press(down + down + "e\t" + filling_in(["2028-06-30"]))
  expect owned_rows(dated) == ["own 2 copies until 2028-06-30, 2 out"]
  expect dated.contains("Checkouts 2 ")

  recounted = screen.press("e" + filling_in(["3"]))
  expect owned_rows(recounted) == ["own 3 copies until 2028-06-30, 2 out"]
  expect recounted.contains("Checkouts 4 ")

  removed = screen.press("x")
  expect owned_rows(removed).is_empty() and removed.contains("Spent $120.00")
  expect screen.press("\tx").contains("Spent $120.00 Planned $0.00")
}

test "a carried loan is due when it was, whatever the length of a loan becomes" {
  var screen = two_now_and_one_in_march()
  screen.press("myb\t\t\t" + filling_in([each("1", "365")]))
  played = schedule.play(screen.app.book.plan.settings, screen.app.title(0))
  expect played.checkouts[0].day == 11
}

test "a row with uneven checkouts shows their range, and its form the larger number" {
  var screen = year_of([Title { name: "A", waiting: 4, offers: [buying(metered, january, 3)] }])
  shown = screen.press("my")
  expect owned_rows(shown) == ["own 3 copies 24–25 uses left each, 1 out"]
  expect shown.lines()[1].ends_with("+74 at end")

  moved = copy screen.app.book.plan
  expect screen.press(down + down + "e").contains("Checkouts left on each 25")
  screen.press("\r")
  expect screen.app.book.plan == moved

  changed = screen.press("e\t\t" + filling_in(["20"]))
  expect owned_rows(changed) == ["own 3 copies 20 uses left each, 1 out"]
  expect changed.lines()[1].ends_with("+60 at end")
}

test "pay-per-use checkouts are carried over, and are still lent last" {
  requests: Map<YearMonth, Count> = Map.of_pairs([(february, 1), (march, 0)])
  offers: List<Offer> = [
    buying(Offer { ..pay_per_use, price: 2 }, january, 10),
    buying(metered, february, 1),
  ]
  var screen = year_of([Title { name: "A", waiting: 4, requests, offers }])
  first = screen.press("my")
  expect first.contains("Spent $20.00") and owned_rows(first) == ["own 6 checkouts pay per use"]

  second = screen.press("my")
  expect second.contains("Spent $47.50")
  expect owned_rows(second) == ["own 6 checkouts pay per use", "own 1 copy 25 uses left, 1 out"]
  expect screen.press("w").contains("0 orders")
}

test "copies that have expired or are used up are dropped" {
  holdings =
    ["2027-01-31", "2027-02-01"].map(last_day => Holding { copies: 1, last_day: date(last_day) })
  var screen = year_of([
    Title { name: "A", holdings },
    Title { name: "B", waiting: 1, holdings: [Holding { copies: 2, checkouts_left: 1 }] },
    Title { name: "C", waiting: 2, holdings: [Holding { copies: 1, checkouts_left: 2 }] },
  ])
  shown = screen.press("my")
  expect owned_rows(shown) == ["own 1 copy until 2027-02-01", "own 1 copy 1 use left"]
  expect screen.app.book.plan.titles.map(title => title.holdings.size) == [1, 1, 0]
  expect shown.count(" 0 now") == 3 and not shown.contains("Spent")
}

test "after a move, the suggestions go by what's left" {
  title = Title { name: "A", waiting: 30, offers: [buying(pay_per_use, january, 15)] }
  var screen = year_of([title], 100)
  shown = screen.press("my")
  expect shown.contains(" 15 now") and shown.contains("Left $40.00")
  expect screen.suggest().contains("Feb 2027 A 10 × pay per use $40.00 3,650")

  screen.press("n" + setting_spent("0"))
  expect screen.suggest().contains("Feb 2027 A 15 × pay per use $60.00")

  expect screen.press("n" + setting_spent("110")).contains("Over by $10.00")
  expect screen.suggest().contains("over its budget") and screen.app.dialog is none
  expect screen.press("w").contains("That's $10.00 over the budget.")
}

test "a move that would pass a limit says which, and changes nothing" {
  crowded = Title { name: "Moss", waiting: max_count, requests: Map.of_pairs([(january, 1)]) }
  bought = Title { name: "A", offers: [buying(metered, january, 1)] }
  (plan, reason) = each(
    (
      plan_of(Settings { first_month: january }, [bought, crowded]),
      "the waiting list for Moss would be over 99,999",
    ),
    (
      plan_of(Settings { first_month: january, spent: 999_999_999 }, [bought]),
      "Spent would be over $999,999,999.99",
    ),
    (
      plan_of(Settings { first_month: YearMonth { year: 2999, month: 12 } }, []),
      "the first month would be after Dec 2999",
    ),
  )
  var screen = Screen.new(plan)
  expect screen.press("my").contains("Can't move on: {reason}.")
  expect screen.app.book.plan == plan and screen.press("u").contains("nothing to undo")
}

test "the example can be moved on through all of its months" {
  var screen = Screen.new(example())
  screen.suggest()
  expect screen.press("y").lines()[0].ends_with("Planned $999.59 Left $0.41")
  for _ in 0..24 {
    expect screen.press("my").lines()[0].ends_with(" Left $0.41")
  }

  expect screen.press("").contains("Spent $999.59 Planned $0.00")
  expect screen.app.book.plan.settings.first_month == YearMonth { year: 2029, month: 1 }
  expect screen.press("w").contains("0 orders")
}

test "the cursor stays on its license when a move adds a row above it" {
  var screen = two_now_and_one_in_march()
  screen.press(down + down + "my")
  expect screen.app.selected() == Row { title: 0, part: :offer(0) }
}

test "each month's pay-per-use checkouts join one row" {
  purchases: Map<YearMonth, Quantity> = Map.of_pairs([(january, 10), (february, 5), (march, 3)])
  offer = Offer { ..pay_per_use, price: 2, purchases }
  var screen = year_of([Title { name: "A", waiting: 4, offers: [offer] }])
  for checkouts in [6, 11, 14] {
    expect owned_rows(screen.press("my")) == ["own {checkouts} checkouts pay per use"]
  }

  expect screen.press("").contains("Spent $36.00")
  shown = screen.press(down + down + "e")
  expect shown.contains("Checkouts left 14") and not shown.contains("Last day")
}

test "a purchase joins the row with its last day, and every loan is kept" {
  holdings =
    ["2028-12-31", "2027-06-30"].map(last_day => Holding { copies: 1, last_day: date(last_day) })
  offers = [buying(two_years, january, 2)]
  var screen = year_of([Title { name: "A", waiting: 10, holdings, offers }])
  shown = screen.press("my")
  expect shown.contains(" 2 now") and shown.contains("\nCheckouts 2 ")
  expect owned_rows(shown)
    == ["own 3 copies until 2028-12-31, 3 out", "own 1 copy until 2027-06-30, 1 out"]

  dated = screen.press(down + down + "e\t" + filling_in(["2028-06-30"]))
  expect owned_rows(dated)[0] == "own 3 copies until 2028-06-30, 3 out"
  expect owned_rows(screen.press("x")) == ["own 1 copy until 2027-06-30, 1 out"]
}

test "metered copies from different months make one row, which is like any carried row" {
  offer = Offer { ..metered, purchases: Map.of_pairs([(january, 1), (february, 2)]) }
  var screen = year_of([Title { name: "A", waiting: 2, offers: [offer] }])
  screen.press("mymy")
  shown = screen.press(up)
  expect owned_rows(shown) == ["own 3 copies 24–26 uses left each"]
  expect shown.lines()[1].ends_with("+76 at end")

  moved = copy screen.app.book.plan
  expect screen.press(down + down + "e").contains("Checkouts left on each 26")
  screen.press("\r")
  var reopened = screen.reopened()
  expect reopened.app.book.plan == moved and reopened.press("") == shown

  screen.press("e\t\t" + filling_in(["20"]))
  expect screen.app.title(0).holdings == [
    row_of([
      Batch { copies: 1, checkouts_left: 20 },
      Batch { copies: 2, checkouts_left: 20, rank: 1 },
    ]),
  ]
}

fn rows_of_each_kind() -> Screen {
  last_day = date("2027-12-31")
  holdings: List<Holding> = [
    Holding { copies: 1 },
    Holding { copies: 1, checkouts_left: 1 },
    Holding { copies: 2 },
    Holding { copies: 1, last_day },
    Holding { copies: 1, last_day, checkouts_left: 5 },
  ]
  offers = [buying(Offer { ..pay_per_use, price: 2 }, january, 3)]
  year_of([
    Title { name: "A", holdings, offers },
    Title { name: "B", holdings: [Holding { copies: 1 }] },
  ])
}

test "only one title's rows of one kind are joined, and u brings them back" {
  var screen = rows_of_each_kind().reopened()
  before = owned_rows(screen.press(""))
  expect screen.app.title(0).holdings.size == 5
  expect owned_rows(screen.press("my")) == [
    "own 3 copies no expiry",
    "own 1 copy 1 use left",
    "own 1 copy until 2027-12-31",
    "own 1 copy until 2027-12-31, 5 uses left",
    "own 3 checkouts pay per use",
    "own 1 copy no expiry",
  ]
  expect owned_rows(screen.press("u")) == before
  expect screen.app.book.plan == rows_of_each_kind().app.book.plan
}

test "o, e and opening a plan join no rows, but the next move does" {
  var screen = rows_of_each_kind()
  screen.press("my\to1\r")
  screen.press("e\r")
  screen = screen.reopened()
  expect owned_rows(screen.press(""))[5..] == ["own 1 copy no expiry", "own 1 copy no expiry"]
  expect owned_rows(screen.press("my"))[5..] == ["own 2 copies no expiry"]
}

test "rows are joined up to 99,999 copies, and past that they all stay apart" {
  holdings = [99_998, 1, 1].map(copies => Holding { copies })
  var screen =
    year_of([Title { name: "A", holdings: holdings[..2] }, Title { name: "B", holdings }])
  expect owned_rows(screen.press("my")) == [
    "own 99,999 copies no expiry",
    "own 99,998 copies no expiry",
    "own 1 copy no expiry",
    "own 1 copy no expiry",
  ]
  expect screen.app.title(1).holdings == holdings
}

test "the top line leaves out the program's name just when it wouldn't fit" {
  offer = Offer { ..two_years, purchases: Map.of_pairs([(january, 200), (march, 300)]) }
  var screen = year_of([Title { name: "A", offers: [offer] }], 50_000)
  expect screen.press("").starts_with("Shorter Waits Budget")
  amounts = "Budget $50,000.00 Spent $12,000.00 Planned $18,000.00 Left $20,000.00"
  expect screen.press("my").starts_with("{amounts}\n0 still waiting")

  (width, name) = each((75, ""), (90, ""), (91, "Shorter Waits "), (100, "Shorter Waits "))
  var resized = Screen.new(screen.app.book.plan, (width, 24))
  expect resized.press("").starts_with("{name}{amounts}\n0 still waiting")
}

test "b refuses a first month after a purchase, and points to m" {
  var screen = year_of([Title { name: "Moss", offers: [buying(metered, january, 1)] }])
  shown = screen.press("b\t" + filling_in(["2027-02"]))
  expect shown.contains("Moss has a purchase in Jan 2027") and shown.contains("press m to move on")
  expect not shown.contains("owned copies") and screen.app.book.revision == 0
}

test "a plan that was saved before rows were joined opens with the same rows and answers" {
  uneven = `{"copies":2,"checkouts_left":9,"batches":[{"copies":1,"checkouts_left":2,"due":null},`
    + `{"copies":1,"checkouts_left":9,"due":"2027-02-12"}]}`
  saved = `{"settings":{"first_month":"2027-02","months":12,"last_closed":"2027-01"},"titles":[`
    + `{"name":"A","requests":{"2027-02":1},"holdings":[`
    + uneven
    + `,{"copies":1,"checkouts_left":1}]}]}`
  var screen = Screen.new(Plan.from_json(saved))
  shown = screen.press("")
  expect owned_rows(shown) == ["own 2 copies 2–9 uses left each, 1 out", "own 1 copy 1 use left"]
  expect shown.contains("Checkouts 1 1 1 1 1 1 1")
    and shown.contains("Copies expiring · · · · · · ·")
}

// Has a copy that was bought in each month of 2027, after all of those months were closed.
fn topped_up_for_a_year() -> Screen {
  var offer = copy metered
  for index in 0..12 { offer.set_copies(model.month_after(january, index), 1) }
  requests: Map<YearMonth, Count> = Map.of_pairs([(january, 10)])
  var screen = year_of([Title { name: "A", waiting: 200, requests, offers: [offer] }])
  screen.press("my".repeat(12))
  screen.app.move_to(2, 0)
  screen
}

test "correcting a joined row keeps its copies' checkouts and loans, and u undoes it" {
  var screen = topped_up_for_a_year()
  before = copy screen.app.book.plan
  expect owned_rows(screen.press("")) == ["own 12 copies 8–24 uses left each, 12 out"]
  expect screen.press("").contains("\n147 still waiting")

  for (keys, row, waiting, checkouts) in [
    (filling_in(["11"]), "own 11 copies 10–24 uses left each, 11 out", 155, 17),
    (filling_in(["13"]), "own 13 copies 8–24 uses left each, 12 out", 129, 20),
    ("\t\t" + filling_in(["10"]), "own 12 copies 10 uses left each, 12 out", 201, 18),
  ] {
    shown = screen.press("e" + keys)
    expect owned_rows(shown) == [row]
    expect shown.contains("\n{waiting} still waiting")
      and shown.contains("\nCheckouts {checkouts} ")
    screen.press("u")
    expect screen.app.book.plan == before
  }
}

test "a row's form gives the range of its copies' checkouts, just while they differ" {
  var screen = topped_up_for_a_year()
  shown = screen.press("e")
  expect shown.contains("Checkouts left on each 24")
  expect shown.contains("The copies have 8–24 checkouts left. A new number goes to every copy.")
  expect not screen.press("\t\t" + filling_in(["10"]) + "e").contains("every copy")
}

test "taking a copy away drops a free one before one that's out, and the others stay out" {
  (waiting, copies_out, checkouts) = each((10, 3, 2), (5, 2, 0))
  var screen = year_of([Title { name: "A", waiting, holdings: [Holding { copies: 3 }] }])
  expect owned_rows(screen.press("my")) == ["own 3 copies no expiry, {copies_out} out"]

  screen.press(down + down + "e" + filling_in(["2"]))
  var reopened = screen.reopened()
  for shown in [screen.press(""), reopened.press("")] {
    expect owned_rows(shown) == ["own 2 copies no expiry, 2 out"]
    expect shown.contains("\nCheckouts {shown_counts([checkouts])} ")
  }
}

test "a click picks the month that it's under, and one on a label keeps the month" {
  var screen = year_of([Title { name: "A", waiting: 4, offers: [two_years] }])
  screen.press(click(screen.place_of("Apr").0, screen.place_of("$60").1) + "7")
  (column, line) = screen.place_of("new requests")
  screen.press(click(column, line) + "3")
  expect screen.app.title(0).offers == [buying(two_years, april, 7)]
  expect screen.app.title(0).requests == Map.of_pairs([(april, 3)])
}

// Returns the month whose heading is over this column, going only by what's drawn. Each heading
// ends its column, which is six wide, and the first has its year above it.
fn month_over(lines: [Text], heading_line: Int, column: Int) -> YearMonth? {
  (years, names) = (lines[heading_line - 1].char_list(), lines[heading_line].char_list())
  var year = 0
  for end in 6..=min(names.size, years.size) {
    name = names[end - 3..end].map(letter => "{letter}").join("")
    month = time.month_names.find_where(full => full[..3] == name) else continue
    year = years[end - 4..end].map(digit => "{digit}").join("").to_int() else year
    if end - 6 <= column < end { return YearMonth { year, month: month + 1 } }
  }

  none
}

// Returns the row that's drawn on this line, counting from the first title that's shown.
fn Screen.row_on(edit self, line: Int) -> Int {
  lines = @lines()
  title_line = lines.find_where(shown => shown.starts_with("Book")) else panic("a title is shown")
  title = lines[title_line].words().list()[1].to_int() else panic("a title has a number")
  title_row = @app.rows().find(Row { title, part: :waits }) else panic("it has a row")
  title_row + line - title_line
}

test "wherever a row is clicked, the cursor goes there and nothing else changes" (seed: u64) {
  set_time_limit(120s)
  var rng = random.new(seed)
  titles = List.filled_by(30, at => Title {
    name: "Book {at}",
    holdings: [Holding { copies: at + 1 }],
    offers: [Offer { ..two_years, price: Usd.units(100 * (at + 1)) }],
  })

  plan = plan_of(Settings { first_month: march, months: rng.between(1, 60) }, titles)
  width = rng.between(60, 200)
  var screen = Screen.new(plan, (width, rng.between(22, 30)))
  screen.press(if rng.chance(0.3) { "v" } else { "" })
  for _ in 0..8 {
    screen.app.move_to(rng.below(screen.app.rows().size), rng.below(plan.settings.months))
    (before, heading_line) = (screen.lines(), screen.place_of("Wait in days").1)
    (column, line) = (rng.below(width - 1), heading_line + rng.between(1, 14))
    month = month_over(before, heading_line, column) else plan.settings.month(screen.app.month)

    // The second click of a double click has to find the same month under it.
    for _ in 0..2 {
      // Below the table, a click does nothing.
      expected = if line < screen.place_of("──").1 {
        (screen.row_on(line), month)
      } else {
        (Int(screen.app.row), plan.settings.month(screen.app.month))
      }

      screen.press(click(column, line))
      expect (Int(screen.app.row), plan.settings.month(screen.app.month)) == expected
      expect screen.app.book.revision == 0
    }
  }
}

test "a click ends a number, even in the same cell, and does nothing behind a dialog" {
  var screen = year_of([Title { name: "A", offers: [two_years] }])
  line = screen.place_of("$60").1
  (in_march, in_april) =
    (click(screen.place_of("Mar").0, line), click(screen.place_of("Apr").0, line))
  screen.press(in_march + "1" + in_april + "2" + in_april + "3?" + in_march + "\r+")
  expect screen.app.title(0).offers[0].purchases == Map.of_pairs([(march, 1), (april, 4)])
}

test "a series' titles are whole in the suggestions, the order list and the month's purchases" {
  offer = Offer { price: 55, terms: Terms { months: 24, checkouts: 52 } }
  titles = [1, 2, 3].map(volume => Title {
    name: "The Walking Dead Compendium, Volume {volume}",
    waiting: 10 * volume,
    offers: [offer],
  })

  plan = plan_of(Settings { budget: 500, first_month: january, months: 12 }, titles)
  var screen = Screen.new(plan, (each(80, 200), 24))
  suggested = in_dialog(screen.suggest())
  some(:proposal(proposal, _)) = copy screen.app.dialog else panic("there are suggestions")
  (ordered, closed) = (in_dialog(screen.press("yw")), in_dialog(screen.press("nm")))
  expect proposal.suggestions.size == 3
  for at, suggestion in proposal.suggestions {
    copies = suggestion.copies
    line = "Jan 2027 {titles[at].name} {copies} × 24 mo or 52 uses ${offer.price * copies}"
    expect suggested.contains("{line} {suggestion.days_saved.with_commas()} ")
    expect ordered.contains(line) and closed.contains(line)
  }
}

// Has up to 120 characters, which may be wide, and may have no spaces to break at.
fn drawn_name(edit rng: random.Rng) -> Text {
  alphabets: List<Text> = ["abcdefgh", "abcdéf-  ", "源氏物語", "ab源氏 "]
  letters = alphabets[rng.below(4)].char_list()
  size = if rng.chance(0.3) { 120 } else { rng.between(1, 120) }
  "A" + List.filled_by(size - 1, _ => "{letters[rng.below(letters.size)]}").join("")
}

// Scrolls to each line in turn, which has to be whole then, wherever it's broken.
fn Screen.expect_whole_lines(edit self, lines: [Text]) {
  for line in lines {
    shown = in_dialog(@press(""))
    expect shown.replace(" ", "").contains(line.replace(" ", ""))
    expect shown.contains(" escape ")
    @press(down)
  }
}

test "every list shows each title whole with its numbers, however long they all are" (seed: u64) {
  set_time_limit(120s)
  var rng = random.new(seed)
  (waiting, offer) = each(
    (3, two_years),
    (max_count, Offer { price: 999.99, terms: Terms { months: 1200, checkouts: max_count } }),
  )
  titles = List.filled_by(rng.between(1, 8), _ => Title {
    name: drawn_name(edit rng),
    waiting,
    offers: [offer],
  })

  plan = plan_of(Settings { budget: 999_999_999, first_month: january, months: 2 }, titles)
  var screen = Screen.new(plan, (if rng.chance(0.5) { 80 } else { rng.between(80, 260) }, 24))
  screen.suggest()
  some(:proposal(proposal, _)) = copy screen.app.dialog else panic("there are suggestions")
  var lines = List<Text>(), with_days = List<Text>()
  for suggestion in proposal.suggestions {
    (name, copies) = (titles[suggestion.cell.title].name, suggestion.copies)
    cost = (offer.price * copies).text().with_commas()
    line = "Jan 2027 {name} {copies} × {offer.terms.describe()} ${cost}"
    with_days.push("{line} {suggestion.days_saved.with_commas()}")
    lines.push(line)
  }

  screen.expect_whole_lines(with_days)
  for keys in ["yw", "nm"] {
    screen.press(keys)
    screen.expect_whole_lines(lines)
  }
}
