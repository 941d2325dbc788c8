// Filling in the forms.
import random
import ./app { App, Row }
import ./correction { Correction }
import ./holding { Holding }
import ./model
import ./plan { Offer, Plan, Settings, Terms, Title }
import ./samples { buying, date, drawn_plan, february, january, metered, two_titles }
import ./screen { Screen, clear_field, down, escape, filling_in, to_two_years, year_of }

test "a plan can be entered from nothing" {
  var screen = Screen.new()
  screen.app = App.for_new_plan(Plan { settings: Settings { first_month: january } })
  expect screen.press("").contains("Budget and forecast")
  expect screen.press("\r").contains("Budget: enter an amount")
  expect screen.press("500\r").contains("Press t to add a title")
  expect screen.press("l").contains("add a title first")
  screen.press("tQuiet Hours\t10" + down + "2\r")
  expect screen.press("o1\t\t5\r").contains("own 1 copy 5 uses left")
  shown = screen.press("l4\t\t1\r53")
  expect shown.contains("$4 pay per use 53") and shown.contains("Left $288.00")
  expect shown.contains("\n0 still waiting after Dec 2028")
}

test "a form with a mistake stays open at that field, and Escape drops it" {
  var screen = Screen.new()
  expect screen.press("tA\r").contains("Readers waiting now: enter a whole number")
  expect screen.press("7\r").contains("New requests a month: enter")
  expect not screen.press(escape).contains("Readers waiting now")
  expect screen.app.book.plan == two_titles()
}

test "changing a price keeps the purchases" {
  var screen = Screen.new()
  expect screen.press(to_two_years + "2e" + clear_field + "75\r").contains("Planned $150.00")
}

test "each of the settings can be changed" {
  var screen = Screen.new()
  screen.press("b" + filling_in(["750", "2027-02", "18", "14", "12.50"]))
  settings = Settings {
    budget: 750,
    first_month: february,
    months: 18,
    loan_days: 14,
    spent: 12.50,
  }

  expect screen.app.book.plan == Plan { ..two_titles(), settings }
}

test "the form shows a budget of $0, and closes without its being typed again" {
  var plan = two_titles()
  plan.settings.budget = 0
  var screen = Screen.new(plan)
  expect screen.press("b").contains("Budget 0.00")
  shown = screen.press("\t\t\t" + clear_field + "14\r")
  expect shown.contains("Budget $0.00") and not shown.contains("Budget and forecast")
  expect screen.app.book.plan.settings == Settings { ..plan.settings, loan_days: 14 }
}

test "b refuses a first month after a purchase, and points to m" {
  var screen = year_of([Title { name: "Moss", offers: [buying(metered, january, 1)] }])
  shown = screen.press("b\t" + filling_in(["2027-02"]))
  expect shown.contains("Moss has a purchase in Jan 2027") and shown.contains("press m to move on")
  expect not shown.contains("owned copies") and screen.app.book.revision == 0
}

// Presses the keys in one cell of the plan, which must then be as `change` leaves that cell's
// title.
fn expect_title_change(plan: Plan, row: Row, month: Size, keys: Str, change: fn(edit Title)) {
  var screen = Screen.new(plan), expected = copy plan
  screen.app.move_to(screen.app.rows().find(row) else panic("the table has that row"), month)
  screen.press(keys)
  expected.titles[row.title].edit_value(title => change(edit title))
  expect screen.app.book.plan == expected
}

test "typing, editing and removing change what's under the cursor, and nothing else" (seed: u64) {
  set_time_limit(120s)
  var rng = random.new(seed)
  plan = drawn_plan(edit rng, 6)
  for row in App.new(plan).rows() {
    index = rng.below(plan.settings.months)
    month = model.month_after(plan.settings.first_month, index)
    match row.part {
      :waits => {
        keys = "e" + filling_in(["New", "41", "978-1"])
        expect_title_change(plan, row, index, keys, (edit title) => {
          title = Title { ..title, name: "New", waiting: 41, isbn: "978-1" }
        })

        var screen = Screen.new(plan)
        screen.press("\t".repeat(row.title) + "x")
        others = plan.titles[..row.title] + plan.titles[row.title + 1..]
        expect screen.app.book.plan == Plan { ..plan, titles: others }
      }
      :requests =>
        expect_title_change(plan, row, index, "77", (edit title) => { title.requests[month] = 77 })
      :holding(at) => {
        entered = Correction { copies: 9, last_day: date("2030-05-06"), checkouts_left: 11 }
        var holding =
          correction.corrected(plan.settings, plan.titles[row.title].holdings[at], entered)
        var keys = "e" + filling_in(["9", "2030-05-06", "11"])
        if plan.titles[row.title].holdings[at].is_pay_per_use {
          holding = Holding.pay_per_use(19)
          keys = "e" + filling_in(["19"])
        }

        expect_title_change(plan, row, index, keys, (edit title) => {
          title.holdings[at] = holding
        })

        expect_title_change(plan, row, index, "x", (edit title) => {
          _ = title.holdings.remove(at)
        })
      }
      :offer(at) => {
        terms = Terms { months: 7, checkouts: 13 }
        expect_title_change(
          plan,
          row,
          index,
          "e" + filling_in(["12.34", "7", "13"]),
          (edit title) => {
            title.offers[at] = Offer { ..title.offers[at], price: 12.34, terms }
          },
        )
        expect_title_change(plan, row, index, "77", (edit title) => {
          title.offers[at].purchases[month] = 77
        })

        expect_title_change(plan, row, index, "x", (edit title) => { _ = title.offers.remove(at) })
      }
    }
  }
}
