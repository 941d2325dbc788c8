// Typing numbers into the table, removing rows, and undoing those.
import ./plan { Plan }
import ./samples { february, four_waiting, january, two_titles, year_plan }
import ./screen {
  Screen, backspace, delete, down, left, right, to_requests, to_two_years, up, year_of,
}

test "a purchase changes the budget and the waits as it's typed" {
  var screen = Screen.new()
  expect screen.press(to_two_years + right + "1").contains("Planned $60.00 Left $140.00")
  shown = screen.press("2")
  expect shown.contains("Planned $720.00 Over by $520.00") and shown.contains("4 still waiting")
  expect screen.app.title(0).offers[0].purchases == Map.of_pairs([(february, 12)])
}

test "Enter or a move ends a number, and Backspace, + and - change it" {
  for (keys, copies) in [
    ("12\r3", 3),
    ("12" + right + left + "3", 3),
    ("12" + up + down + "3", 3),
    ("123" + backspace + "4", 124),
    ("12++-", 13),
    ("12" + delete, 0),
  ] {
    var screen = Screen.new()
    screen.press(to_two_years + keys)
    expect screen.app.title(0).offers[0].copies_in(january) == copies
  }
}

test "a number that's out of range or in the wrong row is refused, with a reason" {
  var screen = Screen.new()
  expect screen.press("5").contains("Type numbers in a row")
  expect screen.press(to_two_years + "-").contains("from 0 to 99,999")
  expect screen.app.book.plan == two_titles()
  expect screen.press("123456").contains("from 0 to 99,999")
  expect screen.app.title(0).offers[0].copies_in(january) == 12345
  expect not screen.press(left).contains("from 0 to 99,999")
}

test "new requests carry on into later months, until their entry is deleted" {
  var screen = Screen.new()
  expect screen.press(to_requests + right + right + "0").contains("new requests 3 3 0 0 0 0 0")
  expect screen.press(delete).contains("new requests 3 3 3 3 3 3 3")
}

test "rows can be removed, and brought back" {
  var screen = Screen.new()
  expect screen.press(to_two_years + "2x").contains("Planned $0.00")
  expect not screen.press(up + "x").contains("own 1 copy")
  expect screen.press("\txv\tx").contains("Press t to add a title")
  expect screen.press("uuuu").contains("Planned $120.00")
}

test "the row of new requests can't be removed" {
  var screen = year_of([four_waiting()])
  expect screen.press(down + "x").contains("To remove a title, move to its name.")
  expect screen.app.book.plan == year_plan([four_waiting()])
}

test "undo takes back a whole number" {
  var screen = Screen.new()
  expect screen.press(to_two_years + "12u")
    .contains("Undid the entry for The Salt Road in Jan 2027.")
  expect screen.app.book.plan == two_titles()
  expect screen.press("u").contains("nothing to undo")
}

test "Backspace after Enter is a change of its own, and so is =, which adds a copy" {
  var screen = year_of([four_waiting()])
  expect screen.press(down + down + "12\r" + backspace).contains("Planned $60.00")
  expect screen.press("=").contains("Planned $120.00")
  expect screen.press("u").contains("Planned $60.00")
  expect screen.press("u").contains("Planned $720.00")
}

test "a number that's typed after there was nothing to undo is a new one, and can be undone" {
  var screen = Screen.new()

  // The cell holds 3 already.
  expect screen.press(to_requests + "3u").contains("nothing to undo")
  expect screen.press("5").contains("new requests 5 5")
  screen.press("u")
  expect screen.app.book.plan == two_titles()
}

// Presses the keys, and then undoes all that it can. Each undo has to go further back, to a plan
// that was on the screen, and the last to the one that the run began with.
fn expect_undo_retraces(keys: [Text]) {
  var screen = Screen.new(), earlier: List<Plan> = [two_titles()]
  for key in keys {
    screen.press(key)
    earlier.push(screen.app.book.plan)
  }

  while screen.press("u").contains("Undid") {
    at = earlier[..earlier.size - 1].find_last_where(plan => plan == screen.app.book.plan)
    earlier.truncate(1 + (at else panic("the plan was never like that")))
  }

  expect screen.app.book.plan == two_titles()
}

// Several of these can leave a cell as it was, or be refused.
const cell_edits: List<Text> = ["0", "3", "+", "-", backspace, delete, "x", "u"]

test "undo retraces any three keys in a cell" {
  set_time_limit(120s)
  to_cell = each(to_requests, to_two_years)
  expect_undo_retraces([to_cell, each(cell_edits), each(cell_edits), each(cell_edits)])
}

test "undo retraces any run of edits and moves" (choices: List<u8>) {
  set_time_limit(120s)
  keys = cell_edits + [up, down, right, "\t", "\r", "v", "e\r", "o1\r", "l5\r", "my"]
  expect_undo_retraces(choices.first_items(30).map(choice => keys[choice % keys.size]))
}
