// The dialogs that list the suggestions and the orders.
import random
import time { YearMonth }
import ./plan { Offer, Plan, Settings, Terms, Title, Usd, max_count }
import ./samples { buying, drawn_plan, january, pay_per_use, plan_of, two_titles, two_years }
import ./screen {
  Screen, backspace, delete, dialog_lines, down, escape, in_dialog, named, right, to_two_years,
}
import ./searcher { Searcher }

test "suggestions are listed, and go into the table only if they're accepted" {
  var screen = Screen.new()
  shown = screen.suggest()
  expect shown.contains("Jan 2027 Night Ferry 1 × 26 checkouts $27.50 1,334")
  expect shown.contains("of the remaining $200.00 saves") and shown.contains("still waiting 56 → 9")
  screen.press(escape)
  expect screen.app.book.plan == two_titles()

  screen.suggest()
  expect screen.press("y").contains("Planned $199.50 Left $0.50")
  expect screen.suggest().contains("No license that's for sale at $0.50 or less")
  screen.press("u")
  expect screen.app.book.plan == two_titles()
}

test "Escape stops a search, and the next one is of the plan as it is then" {
  var screen = Screen.new()
  screen.press("s")
  if each(true, false) { screen.wait() }
  expect not screen.press(escape).contains("Trying each license") and Searcher.running() is none
  screen.press(to_two_years + "1")
  expect screen.suggest().contains("of the remaining $140.00 saves")
}

test "a suggestion for a cell that has copies already lists only the ones that it adds" {
  title = Title { name: "A", waiting: 5, offers: [buying(pay_per_use, january, 2)] }
  var screen = Screen.new(plan_of(Settings { budget: 100, first_month: january }, [title]))
  expect screen.suggest().contains("Jan 2027 A 3 × pay per use $12.00")
  expect screen.press("").contains("$12.00 of the remaining $92.00")
  expect screen.press("yw").contains("Jan 2027 A 5 × pay per use $20.00")
}

test "it says why there's nothing to suggest" {
  var screen = Screen.new()
  screen.press(to_two_years + "4")
  expect screen.suggest().contains("over its budget")
  screen.press("\txv\tx")
  expect screen.suggest().contains("Nobody waits")
}

test "the order list is shown before it's written, with a warning if it's over the budget" {
  var screen = Screen.new()
  expect screen.press("w").contains("0 orders for $0.00.")
  shown = screen.press("n" + to_two_years + right + "4w")
  expect shown.contains("Feb 2027 The Salt Road 4 × 24 months $240.00")
  expect shown.contains("That's $40.00 over the budget.")
  expect screen.press("y").contains("Wrote 1 order to orders.csv.")
}

// Accepting suggestions replaces the whole plan, and the order list is made when its dialog opens.
// So a change behind either dialog would be lost.
test "no key changes the table behind the suggestions or the order list" {
  keys = each("7", "+", "-", "=", backspace, delete, "x", "u", "e", "t", "l", "o", "b", "m", "\r")
  var screen = Screen.new()
  screen.press(to_two_years + "1")
  typed = copy screen.app.book.plan
  if each(true, false) {
    screen.press("s" + keys)
    screen.wait()
    expect screen.press(keys).contains("Suggested purchases")
  } else {
    expect screen.press("w" + keys).contains("Order list")
  }

  expect screen.app.book.plan == typed
}

// Returns how a dialog would list each cell that has more copies in `plan` than `earlier` gives it.
fn purchase_lines(plan: Plan, earlier: fn(Size, Size, YearMonth) -> Int) -> List<Text> {
  var lines = List<Text>()
  for at, title in plan.titles {
    for row, offer in title.offers {
      for month, copies in offer.purchases {
        added = copies - earlier(at, row, month)
        if added == 0 { continue }
        lines.push(
          "{named(month)} {title.name} {added} × {offer.terms.describe()} ${offer.price * added}"
        )
      }
    }
  }

  lines.sorted()
}

// Returns the open dialog's purchases as far as their costs, scrolling to each one in turn.
fn Screen.listed_purchases(edit self, count: Size) -> List<Text> {
  var lines = List<Text>()
  for at in 0..count {
    rows = dialog_lines(@press(if at == 0 { "" } else { down })).filter(line => line.contains("×"))
    expect rows.size == min(count, 12)

    words = rows[min(at, 11)].words().list()
    cost = words.find_where(word => word.starts_with("$")) else panic("a purchase has a cost")
    lines.push(words[..cost + 1].join(" "))
  }

  lines.sorted()
}

test "the suggestions on the screen are what y adds, and the orders are then the whole table" (
  seed: u64,
) {
  set_time_limit(120s)
  var rng = random.new(seed)
  var typed = drawn_plan(edit rng, 6)
  typed.settings.budget = typed.cost() + Usd.units(rng.between(1, 6000))
  var screen = Screen.new(typed), suggested = List<Text>()
  screen.suggest()
  if copy screen.app.dialog is some(:review(:proposal(proposal), _)) {
    suggested = screen.listed_purchases(proposal.suggestions.size)
    screen.press("y")
  }

  plan = copy screen.app.book.plan
  expect suggested
    == purchase_lines(plan, (at, row, month) => typed.titles[at].offers[row].copies_in(month))

  ordered = purchase_lines(plan, (_, _, _) => 0)
  expect screen.press("w").contains("{ordered.size} order")
  expect screen.listed_purchases(ordered.size) == ordered
}

test "an order list that's longer than its dialog scrolls to every line" {
  settings = Settings { first_month: january }
  offer = Offer {
    ..pay_per_use,
    purchases: Map.of_pairs(List.filled_by(20, at => (settings.month(at), at + 1))),
  }

  plan = plan_of(settings, [Title { name: "A", offers: [offer] }])
  var screen = Screen.new(plan)
  screen.press("w")
  expect screen.listed_purchases(20) == purchase_lines(plan, (_, _, _) => 0)
}

test "a series' titles are whole in the suggestions, the order list and the month's purchases" {
  offer = Offer { price: 55, terms: Terms { months: 24, checkouts: 52 } }
  titles = [1, 2, 3].map(volume => Title {
    name: "The Walking Dead Compendium, Volume {volume}",
    waiting: 10 * volume,
    offers: [offer],
  })

  plan = plan_of(Settings { budget: 500, first_month: january, months: 12 }, titles)
  var screen = Screen.new(plan, (each(80, 200), 24))
  suggested = in_dialog(screen.suggest())
  some(:review(:proposal(proposal), _)) = copy screen.app.dialog else panic("there are suggestions")
  (ordered, closed) = (in_dialog(screen.press("yw")), in_dialog(screen.press("nm")))
  expect proposal.suggestions.size == 3
  for at, suggestion in proposal.suggestions {
    copies = suggestion.copies
    line = "Jan 2027 {titles[at].name} {copies} × 24 mo or 52 uses ${offer.price * copies}"
    expect suggested.contains("{line} {suggestion.days_saved.with_commas()} ")
    expect ordered.contains(line) and closed.contains(line)
  }
}

// Has up to 120 characters, which may be wide, and may have no spaces to break at.
fn drawn_name(edit rng: random.Rng) -> Text {
  alphabets: List<Text> = ["abcdefgh", "abcdéf-  ", "源氏物語", "ab源氏 "]
  letters = alphabets[rng.below(4)].char_list()
  size = if rng.chance(0.3) { 120 } else { rng.between(1, 120) }
  "A" + List.filled_by(size - 1, _ => "{letters[rng.below(letters.size)]}").join("")
}

// Scrolls to each line in turn, which has to be whole then, wherever it's broken.
fn Screen.expect_whole_lines(edit self, lines: [Text]) {
  for line in lines {
    shown = in_dialog(@press(""))
    expect shown.replace(" ", "").contains(line.replace(" ", ""))
    expect shown.contains(" escape ")
    @press(down)
  }
}

test "every list shows each title whole with its numbers, however long they all are" (seed: u64) {
  set_time_limit(120s)
  var rng = random.new(seed)
  (waiting, offer) = each(
    (3, two_years),
    (max_count, Offer { price: 999.99, terms: Terms { months: 1200, checkouts: max_count } }),
  )
  titles = List.filled_by(rng.between(1, 8), _ => Title {
    name: drawn_name(edit rng),
    waiting,
    offers: [offer],
  })

  plan = plan_of(Settings { budget: 999_999_999, first_month: january, months: 2 }, titles)
  var screen = Screen.new(plan, (if rng.chance(0.5) { 80 } else { rng.between(80, 260) }, 24))
  screen.suggest()
  some(:review(:proposal(proposal), _)) = copy screen.app.dialog else panic("there are suggestions")
  var lines = List<Text>(), with_days = List<Text>()
  for suggestion in proposal.suggestions {
    (name, copies) = (titles[suggestion.cell.title].name, suggestion.copies)
    cost = (offer.price * copies).text().with_commas()
    line = "Jan 2027 {name} {copies} × {offer.terms.describe()} ${cost}"
    with_days.push("{line} {suggestion.days_saved.with_commas()}")
    lines.push(line)
  }

  screen.expect_whole_lines(with_days)
  for keys in ["yw", "nm"] {
    screen.press(keys)
    screen.expect_whole_lines(lines)
  }
}
