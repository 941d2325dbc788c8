// Moving on a month, and the rows of owned copies that it leaves and joins.
import time { YearMonth }
import ./holding { Batch, Holding, row_of }
import ./plan { Count, Offer, Quantity, Settings, Title, max_count }
import ./samples {
  buying, date, example, february, january, march, metered, pay_per_use, plan_of, two_years,
}
import ./schedule
import ./screen {
  Screen, delete, down, escape, filling_in, owned_rows, setting_spent, two_now_and_one_in_march, up,
  year_of,
}

test "m lists the first month's purchases, and no key but y changes the plan" {
  var screen = two_now_and_one_in_march()
  before = screen.press(down + down)
  shown = screen.press("m")
  expect shown.contains("Close Jan 2027") and shown.contains("Jan 2027 A 2 × 24 months $120.00")
  expect shown.contains("1 purchase for $120.00") and shown.count("×") == 1
  expect shown.contains("count as bought, and leave the order list")
  screen.press(each("7", "+", delete, "x", "u", "e", "b", "m", "s", "\r"))
  expect screen.press(escape) == before and screen.app.book.revision == 0
}

test "moving on carries over the line, the copies, their loans and the money, and u undoes it" {
  var screen = two_now_and_one_in_march()
  before = copy screen.app.book.plan
  shown = screen.press("my")
  expect shown.contains("Budget $500.00 Spent $120.00 Planned $60.00 Left $320.00")
  expect shown.contains("asking in Feb Mar") and shown.contains("after Jan 2028")
  expect shown.contains(" 6 now") and owned_rows(shown) == ["own 2 copies until 2028-12-31, 2 out"]
  expect shown.contains("Checkouts 2 4 ·") and shown.contains("In line at month's end 4 · ·")

  orders = screen.press("w")
  expect orders.contains("Mar 2027 A 1 × 24 months") and orders.contains("1 order for $60.00")

  undone = screen.press("nu")
  expect undone.contains("Undid closing Jan 2027.") and not undone.contains("Spent")
  expect screen.app.book.plan == before
}

test "a carried loan is due when it was, whatever the length of a loan becomes" {
  var screen = two_now_and_one_in_march()
  screen.press("myb\t\t\t" + filling_in([each("1", "365")]))
  played = schedule.play(screen.app.book.plan.settings, screen.app.title(0))
  expect played.checkouts[0].day == 11
}

test "pay-per-use checkouts are carried over, and are still lent last" {
  requests: Map<YearMonth, Count> = Map.of_pairs([(february, 1), (march, 0)])
  offers: List<Offer> = [
    buying(Offer { ..pay_per_use, price: 2 }, january, 10),
    buying(metered, february, 1),
  ]
  var screen = year_of([Title { name: "A", waiting: 4, requests, offers }])
  first = screen.press("my")
  expect first.contains("Spent $20.00") and owned_rows(first) == ["own 6 checkouts pay per use"]

  second = screen.press("my")
  expect second.contains("Spent $47.50")
  expect owned_rows(second) == ["own 6 checkouts pay per use", "own 1 copy 25 uses left, 1 out"]
  expect screen.press("w").contains("0 orders")
}

test "copies that have expired or are used up are dropped" {
  holdings =
    ["2027-01-31", "2027-02-01"].map(last_day => Holding(copies: 1, last_day: date(last_day)))
  var screen = year_of([
    Title { name: "A", holdings },
    Title { name: "B", waiting: 1, holdings: [Holding(copies: 2, checkouts_left: 1)] },
    Title { name: "C", waiting: 2, holdings: [Holding(copies: 1, checkouts_left: 2)] },
  ])
  shown = screen.press("my")
  expect owned_rows(shown) == ["own 1 copy until 2027-02-01", "own 1 copy 1 use left"]
  expect screen.app.book.plan.titles.map(title => title.holdings.size) == [1, 1, 0]
  expect shown.count(" 0 now") == 3 and not shown.contains("Spent")
}

test "after a move, the suggestions go by what's left" {
  title = Title { name: "A", waiting: 30, offers: [buying(pay_per_use, january, 15)] }
  var screen = year_of([title], 100)
  shown = screen.press("my")
  expect shown.contains(" 15 now") and shown.contains("Left $40.00")
  expect screen.suggest().contains("Feb 2027 A 10 × pay per use $40.00 3,650")

  screen.press("n" + setting_spent("0"))
  expect screen.suggest().contains("Feb 2027 A 15 × pay per use $60.00")

  expect screen.press("n" + setting_spent("110")).contains("Over by $10.00")
  expect screen.suggest().contains("over its budget") and screen.app.dialog is none
  expect screen.press("w").contains("That's $10.00 over the budget.")
}

test "a move that would pass a limit says which, and changes nothing" {
  crowded = Title { name: "Moss", waiting: max_count, requests: Map.of_pairs([(january, 1)]) }
  bought = Title { name: "A", offers: [buying(metered, january, 1)] }
  (plan, reason) = each(
    (
      plan_of(Settings { first_month: january }, [bought, crowded]),
      "the waiting list for Moss would be over 99,999",
    ),
    (
      plan_of(Settings { first_month: january, spent: 999_999_999 }, [bought]),
      "Spent would be over $999,999,999.99",
    ),
    (
      plan_of(Settings { first_month: YearMonth { year: 2999, month: 12 } }, []),
      "the first month would be after Dec 2999",
    ),
  )
  var screen = Screen.new(plan)
  expect screen.press("my").contains("Can't move on: {reason}.")
  expect screen.app.book.plan == plan and screen.press("u").contains("nothing to undo")
}

test "the example can be moved on through all of its months" {
  var screen = Screen.new(example())
  screen.suggest()
  expect screen.press("y").lines()[0].ends_with("Planned $999.59 Left $0.41")
  for _ in 0..24 {
    expect screen.press("my").lines()[0].ends_with(" Left $0.41")
  }

  expect screen.press("").contains("Spent $999.59 Planned $0.00")
  expect screen.app.book.plan.settings.first_month == YearMonth { year: 2029, month: 1 }
  expect screen.press("w").contains("0 orders")
}

test "each month's pay-per-use checkouts join one row" {
  purchases: Map<YearMonth, Quantity> = Map.of_pairs([(january, 10), (february, 5), (march, 3)])
  offer = Offer { ..pay_per_use, price: 2, purchases }
  var screen = year_of([Title { name: "A", waiting: 4, offers: [offer] }])
  for checkouts in [6, 11, 14] {
    expect owned_rows(screen.press("my")) == ["own {checkouts} checkouts pay per use"]
  }

  expect screen.press("").contains("Spent $36.00")
  shown = screen.press(down + down + "e")
  expect shown.contains("Checkouts left 14") and not shown.contains("Last day")
}

test "a purchase joins the row with its last day, and every loan is kept" {
  holdings =
    ["2028-12-31", "2027-06-30"].map(last_day => Holding(copies: 1, last_day: date(last_day)))
  offers = [buying(two_years, january, 2)]
  var screen = year_of([Title { name: "A", waiting: 10, holdings, offers }])
  shown = screen.press("my")
  expect shown.contains(" 2 now") and shown.contains("\nCheckouts 2 ")
  expect owned_rows(shown)
    == ["own 3 copies until 2028-12-31, 3 out", "own 1 copy until 2027-06-30, 1 out"]

  dated = screen.press(down + down + "e\t" + filling_in(["2028-06-30"]))
  expect owned_rows(dated)[0] == "own 3 copies until 2028-06-30, 3 out"
  expect owned_rows(screen.press("x")) == ["own 1 copy until 2027-06-30, 1 out"]
}

test "metered copies from different months make one row, which is like any carried row" {
  offer = Offer { ..metered, purchases: Map.of_pairs([(january, 1), (february, 2)]) }
  var screen = year_of([Title { name: "A", waiting: 2, offers: [offer] }])
  screen.press("mymy")
  shown = screen.press(up)
  expect owned_rows(shown) == ["own 3 copies 24–26 uses left each"]
  expect shown.lines()[1].ends_with("+76 at end")

  moved = copy screen.app.book.plan
  expect screen.press(down + down + "e").contains("Checkouts left on each 26")
  screen.press("\r")
  var reopened = screen.reopened()
  expect reopened.app.book.plan == moved and reopened.press("") == shown

  screen.press("e\t\t" + filling_in(["20"]))
  expect screen.app.title(0).holdings == [
    row_of([
      Batch { copies: 1, checkouts_left: 20 },
      Batch { copies: 2, checkouts_left: 20, rank: 1 },
    ]),
  ]
}

fn rows_of_each_kind() -> Screen {
  last_day = date("2027-12-31")
  holdings: List<Holding> = [
    Holding(copies: 1),
    Holding(copies: 1, checkouts_left: 1),
    Holding(copies: 2),
    Holding(copies: 1, last_day: last_day),
    Holding(copies: 1, last_day: last_day, checkouts_left: 5),
  ]
  offers = [buying(Offer { ..pay_per_use, price: 2 }, january, 3)]
  year_of([
    Title { name: "A", holdings, offers },
    Title { name: "B", holdings: [Holding(copies: 1)] },
  ])
}

test "only one title's rows of one kind are joined, and u brings them back" {
  var screen = rows_of_each_kind().reopened()
  before = owned_rows(screen.press(""))
  expect screen.app.title(0).holdings.size == 5
  expect owned_rows(screen.press("my")) == [
    "own 3 copies no expiry",
    "own 1 copy 1 use left",
    "own 1 copy until 2027-12-31",
    "own 1 copy until 2027-12-31, 5 uses left",
    "own 3 checkouts pay per use",
    "own 1 copy no expiry",
  ]
  expect owned_rows(screen.press("u")) == before
  expect screen.app.book.plan == rows_of_each_kind().app.book.plan
}

test "o, e and opening a plan join no rows, but the next move does" {
  var screen = rows_of_each_kind()
  screen.press("my\to1\r")
  screen.press("e\r")
  screen = screen.reopened()
  expect owned_rows(screen.press(""))[5..] == ["own 1 copy no expiry", "own 1 copy no expiry"]
  expect owned_rows(screen.press("my"))[5..] == ["own 2 copies no expiry"]
}

test "rows are joined up to 99,999 copies, and past that they all stay apart" {
  holdings = [99_998, 1, 1].map(copies => Holding(copies))
  var screen =
    year_of([Title { name: "A", holdings: holdings[..2] }, Title { name: "B", holdings }])
  expect owned_rows(screen.press("my")) == [
    "own 99,999 copies no expiry",
    "own 99,998 copies no expiry",
    "own 1 copy no expiry",
    "own 1 copy no expiry",
  ]
  expect screen.app.title(1).holdings == holdings
}
