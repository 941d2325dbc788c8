// Correcting a row of owned copies.
import time { YearMonth }
import ./holding { Holding }
import ./model
import ./plan { Count, Settings, Title }
import ./samples { buying, february, four_waiting, january, metered, plan_of }
import ./screen {
  Screen, down, escape, filling_in, owned_rows, shown_counts, two_now_and_one_in_march, year_of,
}

test "what was carried over can be corrected, but a closed month can't be opened by b" {
  var screen = two_now_and_one_in_march()
  expect screen.press("myb\t" + filling_in(["2027-01"])).contains("Jan 2027 is closed")
  screen.press(escape)

  dated = screen.press(down + down + "e\t" + filling_in(["2028-06-30"]))
  expect owned_rows(dated) == ["own 2 copies until 2028-06-30, 2 out"]
  expect dated.contains("Checkouts 2 ")

  recounted = screen.press("e" + filling_in(["3"]))
  expect owned_rows(recounted) == ["own 3 copies until 2028-06-30, 2 out"]
  expect recounted.contains("Checkouts 4 ")

  removed = screen.press("x")
  expect owned_rows(removed).is_empty() and removed.contains("Spent $120.00")
  expect screen.press("\tx").contains("Spent $120.00 Planned $0.00")
}

test "a row with uneven checkouts shows their range, and its form the larger number" {
  var screen = year_of([Title { name: "A", waiting: 4, offers: [buying(metered, january, 3)] }])
  shown = screen.press("my")
  expect owned_rows(shown) == ["own 3 copies 24–25 uses left each, 1 out"]
  expect shown.lines()[1].ends_with("+74 at end")

  moved = copy screen.app.book.plan
  expect screen.press(down + down + "e").contains("Checkouts left on each 25")
  screen.press("\r")
  expect screen.app.book.plan == moved

  changed = screen.press("e\t\t" + filling_in(["20"]))
  expect owned_rows(changed) == ["own 3 copies 20 uses left each, 1 out"]
  expect changed.lines()[1].ends_with("+60 at end")
}

test "a pay-per-use row's form asks only for its checkouts, and it stays pay per use" {
  title = Title { name: "A", waiting: 9, holdings: [Holding.pay_per_use(6)] }
  var screen = Screen.new(plan_of(Settings { first_month: january }, [title]))
  expect screen.press("").contains("own 6 checkouts pay per use\n")
  shown = screen.press(down + down + "e")
  expect shown.contains("Checkouts left 6") and not shown.contains("Last day")
  expect screen.press(filling_in(["0"])).contains("own 0 checkouts pay per use\n")
  expect screen.press("").contains("\n9 still waiting")
  expect screen.press("e" + filling_in(["1"])).contains("own 1 checkout pay per use\n")
  expect screen.press("").contains("\n8 still waiting")
}

// Has a copy that was bought in each month of 2027, after all of those months were closed.
fn topped_up_for_a_year() -> Screen {
  var offer = copy metered
  for index in 0..12 { offer.set_copies(model.month_after(january, index), 1) }
  requests: Map<YearMonth, Count> = Map.of_pairs([(january, 10)])
  var screen = year_of([Title { name: "A", waiting: 200, requests, offers: [offer] }])
  screen.press("my".repeat(12))
  screen.app.move_to(2, 0)
  screen
}

test "correcting a joined row keeps its copies' checkouts and loans, and u undoes it" {
  var screen = topped_up_for_a_year()
  before = copy screen.app.book.plan
  expect owned_rows(screen.press("")) == ["own 12 copies 8–24 uses left each, 12 out"]
  expect screen.press("").contains("\n147 still waiting")

  for (keys, row, waiting, checkouts) in [
    (filling_in(["11"]), "own 11 copies 10–24 uses left each, 11 out", 155, 17),
    (filling_in(["13"]), "own 13 copies 8–24 uses left each, 12 out", 129, 20),
    ("\t\t" + filling_in(["10"]), "own 12 copies 10 uses left each, 12 out", 201, 18),
  ] {
    shown = screen.press("e" + keys)
    expect owned_rows(shown) == [row]
    expect shown.contains("\n{waiting} still waiting")
      and shown.contains("\nCheckouts {checkouts} ")
    screen.press("u")
    expect screen.app.book.plan == before
  }
}

test "a copy that's added to a joined row takes turns with its lowest part" {
  holdings = [2, 26].map(checkouts_left => Holding(copies: 1, checkouts_left: checkouts_left))
  requests: Map<YearMonth, Count> = Map.of_pairs([(february, 1)])
  var screen = year_of([Title { ..four_waiting(), waiting: 0, requests, holdings }])
  shown = screen.press("my" + down + down + "e" + filling_in(["3"]))
  expect owned_rows(shown) == ["own 3 copies 2–26 uses left each"]

  // The highest part is still used up first, in March.
  expect shown.contains("\nCopies expiring · 1 · ") and shown.lines()[1].ends_with("+42 at end")
}

test "a row's form gives the range of its copies' checkouts, just while they differ" {
  var screen = topped_up_for_a_year()
  shown = screen.press("e")
  expect shown.contains("Checkouts left on each 24")
  expect shown.contains("The copies have 8–24 checkouts left. A new number goes to every copy.")
  expect not screen.press("\t\t" + filling_in(["10"]) + "e").contains("every copy")
}

test "taking a copy away drops a free one before one that's out, and the others stay out" {
  (waiting, copies_out, checkouts) = each((10, 3, 2), (5, 2, 0))
  var screen = year_of([Title { name: "A", waiting, holdings: [Holding(copies: 3)] }])
  expect owned_rows(screen.press("my")) == ["own 3 copies no expiry, {copies_out} out"]

  screen.press(down + down + "e" + filling_in(["2"]))
  var reopened = screen.reopened()
  for shown in [screen.press(""), reopened.press("")] {
    expect owned_rows(shown) == ["own 2 copies no expiry, 2 out"]
    expect shown.contains("\nCheckouts {shown_counts([checkouts])} ")
  }
}
