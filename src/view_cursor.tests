// Moving the cursor, with the keys and the mouse.
import random
import time { YearMonth }
import ./app { Row }
import ./holding { Holding }
import ./plan { Offer, Plan, Settings, Title, Usd }
import ./samples { april, buying, four_waiting, march, plan_of, two_years }
import ./screen {
  Screen, clear_field, click, down, left, line_starting, owned_rows, right,
  two_now_and_one_in_march, up, year_of,
}

test "the cursor stops at the edges, and brings later months into view" {
  var screen = Screen.new()
  expect screen.press(up + left).contains("Jan Feb Mar Apr May Jun Jul")
  expect screen.press(right.repeat(20) + down.repeat(20)).contains("Jun Jul Aug Sep Oct Nov Dec")
  expect screen.app.month() == 11 and screen.app.selected() == Row { title: 1, part: :offer(0) }
}

test "Tab goes from title to title, and the overview keeps the place" {
  var screen = Screen.new()
  expect not screen.press("\tv").contains("new requests")
  expect screen.app.selected() == Row { title: 1, part: :waits }
  screen.press("v\x1b[Z")
  expect screen.app.row == 0
}

test "a shorter forecast brings the cursor back into the table" {
  var screen = Screen.new()
  expect screen.press(right.repeat(11) + "b\t\t" + clear_field + "2\r").contains("after Feb 2027")
  expect screen.app.month() == 1
}

test "the cursor stays on its license when a move adds a row above it" {
  var screen = two_now_and_one_in_march()
  screen.press(down + down + "my")
  expect screen.app.selected() == Row { title: 0, part: :offer(0) }
}

test "the cursor goes to copies that are added in the overview, and from them to the title at a move" {
  var screen = year_of([four_waiting()])
  added = screen.press("vo1\r")
  expect added.contains("new requests") and added.contains("$60 24 months")
  expect owned_rows(added) == ["own 1 copy no expiry"]
  expect screen.app.selected() == Row { title: 0, part: :holding(0) }

  moved = screen.press("my")
  expect owned_rows(moved) == ["own 1 copy no expiry, 1 out"]
  expect screen.app.selected() == Row { title: 0, part: :waits }
  expect moved.contains("2 readers on the list now or asking in Feb 2027")
}

test "no keys take the cursor off the table, or make a plan that can't be read" (
  choices: List<u8>,
) {
  var screen = Screen.new()
  screen.press("")
  for choice in choices.first_items(40) {
    events = screen.session.active_events()
    screen.wait()
    screen.session.send_event(events[choice % events.size])
    screen.press(if choice >= 200 { "1\t2\t3\r" } else { "" })

    plan = screen.app.book.plan
    expect screen.app.selected() is not none or plan.titles.is_empty()
    expect screen.app.month() < plan.settings.months and Plan.from_json(plan.to_json()) == plan
  }
}

test "a click picks the month that it's under, and one on a label keeps the month" {
  var screen = year_of([four_waiting()])
  screen.press(click(screen.place_of("Apr").0, screen.place_of("$60").1) + "7")
  (column, line) = screen.place_of("new requests")
  screen.press(click(column, line) + "3")
  expect screen.app.title(0).offers == [buying(two_years, april, 7)]
  expect screen.app.title(0).requests == Map.of_pairs([(april, 3)])
}

// Returns the months in the headings, between the arrows that point to any others.
fn months_shown(shown: Str) -> Text {
  names = line_starting(shown, "Wait in days").words().list()
  (earlier, later) =
    (if shown.contains("◂") { "◂ " } else { "" }, if shown.contains("▸") { " ▸" } else { "" })
  "{earlier}{names[5]} to {names[names.size - 4]}{later}"
}

test "a click keeps the months that are on the screen, until a key moves to another month" {
  var screen = year_of([four_waiting()])
  expect months_shown(screen.press("")) == "Jan to Jul ▸"
  expect months_shown(screen.press(right.repeat(11))) == "◂ Jun to Dec"

  in_june = click(screen.place_of("Jun").0, screen.place_of("$60").1)
  expect months_shown(screen.press(in_june + "1")) == "◂ Jun to Dec"
  expect screen.app.title(0).offers == [buying(two_years, YearMonth { year: 2027, month: 6 }, 1)]
  expect months_shown(screen.press(left)) == "Jan to Jul ▸"
}

// Returns the month whose heading is over this column, going only by what's drawn. Each heading
// ends its column, which is six wide, and the first has its year above it.
fn month_over(lines: [Text], heading_line: Int, column: Int) -> YearMonth? {
  (years, names) = (lines[heading_line - 1].char_list(), lines[heading_line].char_list())
  var year = 0
  for end in 6..=min(names.size, years.size) {
    name = names[end - 3..end].map(letter => "{letter}").join("")
    month = time.month_names.find_where(full => full[..3] == name) else continue
    year = years[end - 4..end].map(digit => "{digit}").join("").to_int() else year
    if end - 6 <= column < end { return YearMonth { year, month: month + 1 } }
  }

  none
}

// Returns the row that's drawn on this line, counting from the first title that's shown.
fn Screen.row_on(edit self, line: Int) -> Int {
  lines = @lines()
  title_line = lines.find_where(shown => shown.starts_with("Book")) else panic("a title is shown")
  title = lines[title_line].words().list()[1].to_int() else panic("a title has a number")
  title_row = @app.rows().find(Row { title, part: :waits }) else panic("it has a row")
  title_row + line - title_line
}

test "wherever a row is clicked, the cursor goes there and nothing else changes" (seed: u64) {
  set_time_limit(120s)
  var rng = random.new(seed)
  titles = List.filled_by(30, at => Title {
    name: "Book {at}",
    holdings: [Holding(copies: at + 1)],
    offers: [Offer { ..two_years, price: Usd.units(100 * (at + 1)) }],
  })

  plan = plan_of(Settings { first_month: march, months: rng.between(1, 60) }, titles)
  width = rng.between(60, 200)
  var screen = Screen.new(plan, (width, rng.between(22, 30)))
  screen.press(if rng.chance(0.3) { "v" } else { "" })
  for _ in 0..8 {
    screen.app.move_to(rng.below(screen.app.rows().size), rng.below(plan.settings.months))
    (before, heading_line) = (screen.lines(), screen.place_of("Wait in days").1)
    (column, line) = (rng.below(width - 1), heading_line + rng.between(1, 14))
    month = month_over(before, heading_line, column) else plan.settings.month(screen.app.month())

    // The second click of a double click has to find the same month under it.
    for _ in 0..2 {
      // Below the table, a click does nothing.
      expected = if line < screen.place_of("──").1 {
        (screen.row_on(line), month)
      } else {
        (Int(screen.app.row), plan.settings.month(screen.app.month()))
      }

      screen.press(click(column, line))
      expect (Int(screen.app.row), plan.settings.month(screen.app.month())) == expected
      expect screen.app.book.revision == 0
    }
  }
}

test "a click ends a number, even in the same cell, and does nothing behind a dialog" {
  var screen = year_of([Title { name: "A", offers: [two_years] }])
  line = screen.place_of("$60").1
  (in_march, in_april) =
    (click(screen.place_of("Mar").0, line), click(screen.place_of("Apr").0, line))
  screen.press(in_march + "1" + in_april + "2" + in_april + "3?" + in_march + "\r+")
  expect screen.app.title(0).offers[0].purchases == Map.of_pairs([(march, 1), (april, 4)])
}
