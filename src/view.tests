// A Session runs the view with no terminal.
import ./app { Row }
import ./plan { Plan }
import ./samples { two_titles }

const up = "\x1b[A"
const down = "\x1b[B"
const right = "\x1b[C"
const left = "\x1b[D"

type Screen { app: App, session: ui.Session }

fn Screen.new(plan: Plan = two_titles(), size: (Int, Int) = (80, 24)) -> Screen {
  Screen { app: App.new(plan), session: ui.Session.new(size, theme) }
}

// Types the keys, and returns the text on the screen with each run of spaces as one space.
fn Screen.press(edit self, keys: Str) -> ignorable Text {
  @session.send_keys(keys, uses_alt: false)
  edit state = @app
  frame = @session.render((edit provider) => with ui.View = edit provider { show(edit state) })
  frame.text().lines().map(line => line.words().list().join(" ")).join("\n")
}

test "the table shows the budget, the waits and who's still waiting at the end" {
  var screen = Screen.new()
  shown = screen.press("")
  expect shown.contains("Budget $200.00 Planned $0.00 Left $200.00")
  expect shown.contains("56 still waiting after Dec 2027")
  expect shown.contains("Night Ferry 365+ – – – – – – 365+ 4")
  expect shown.contains("own 1 copy until 2027-03-15") and shown.contains("$27.50 26 checkouts")
}

test "the cursor stops at the edges, and brings later months into view" {
  var screen = Screen.new()
  expect screen.press(up + left).contains("Jan Feb Mar Apr May Jun Jul")
  expect screen.press(right.repeat(20) + down.repeat(20)).contains("Jun Jul Aug Sep Oct Nov Dec")
  expect screen.app.month == 11 and screen.app.selected() == Row { title: 1, part: :offer(0) }
}

test "Tab goes from title to title, and the overview keeps the place" {
  var screen = Screen.new()
  expect not screen.press("\tv").contains("new requests")
  expect screen.app.selected() == Row { title: 1, part: :waits }
  screen.press("v\x1b[Z")
  expect screen.app.row == 0
}

test "a screen of any size can be drawn" (columns: u8, rows: u8) {
  var screen = Screen.new(size: (Int(columns), Int(rows)))
  screen.press(down.repeat(3) + right.repeat(11))
}
