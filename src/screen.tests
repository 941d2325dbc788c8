// What the tests of the screen share: the keys to press, a screen with no terminal to press them
// on, and ways to read what it shows.
import tasks
import time { YearMonth }
import extra/term_ui as ui
import extra/tui
import ./app { App }
import ./plan { Budget, Offer, Plan, Title }
import ./samples { january, march, two_titles, two_years, year_plan }
import ./searcher { Searcher }
import ./view

pub const up = "\x1b[A"
pub const down = "\x1b[B"
pub const right = "\x1b[C"
pub const left = "\x1b[D"
pub const delete = "\x1b[3~"
pub const escape = "\x1b"
pub const clear_field = "\x15"
pub const backspace = "\x7f"

// These move from the top of the table to rows of The Salt Road.
pub const to_requests = down
pub const to_two_years = down.repeat(3)

// Returns the keys that replace each of a form's fields, and accept it.
pub fn filling_in(texts: [Str]) -> Text { texts.map(text => clear_field + text).join("\t") + "\r" }

pub fn setting_spent(amount: Str) -> Text { "b\t\t\t\t" + clear_field + amount + "\r" }

// Returns what a terminal sends for a click. The column and the line count from 0.
pub fn click(column: Int, line: Int) -> Text {
  "\x1b[<0;{column + 1};{line + 1}M\x1b[<0;{column + 1};{line + 1}m"
}

pub data Screen { app: App, session: ui.Session }

pub fn Screen.new(plan: Plan = two_titles(), size: (Int, Int) = (80, 24)) -> Screen {
  Screen { app: App.new(plan), session: ui.Session.new(size, view.theme) }
}

// Opens a plan for the twelve months of 2027.
pub fn year_of(titles: [Title], budget: Budget = 500) -> Screen {
  Screen.new(year_plan(titles, budget))
}

pub fn two_now_and_one_in_march() -> Screen {
  offer = Offer { ..two_years, purchases: Map.of_pairs([(january, 2), (march, 1)]) }
  year_of([Title { name: "A", waiting: 10, offers: [offer] }])
}

// Saves the plan, and opens it in a new run.
pub fn Screen.reopened(self) -> Screen { Screen.new(Plan.from_json(@app.book.plan.to_json())) }

pub fn Screen.frame(edit self) -> tui.Frame {
  edit state = @app
  @session.render((edit provider) => with ui.View = edit provider {
    view.show(edit state, "orders.csv", _ => {})
  })
}

// Returns the screen's lines as they're drawn.
pub fn Screen.lines(edit self) -> List<Text> { @frame().text().lines().map(line => Text(line)) }

// Types the keys, and returns the text on the screen with each run of spaces as one space.
pub fn Screen.press(edit self, keys: Str) -> ignorable Text {
  @session.send_keys(keys, uses_alt: false)
  @lines().map(line => line.words().list().join(" ")).join("\n")
}

// Lets any search finish, and a second pass on the screen.
pub fn Screen.wait(edit self) {
  tasks.cancel_when(() => {
    while Searcher.running() is not none { _ = tasks.sleep(1s) }
  }, searcher.serve)

  @session.advance(1s)
}

// Asks for suggestions, and waits for the search.
pub fn Screen.suggest(edit self) -> ignorable Text {
  expect @press("s").contains("Trying each license")
  @wait()
  @press("")
}

// Returns the column and the line where the text first begins.
pub fn Screen.place_of(edit self, text: Str) -> (Int, Int) {
  for line, shown in @lines() {
    if shown.cut_text(text) is (before, some(_)) { return (before.char_count(), line) }
  }

  panic("the screen doesn't show {text}")
}

pub fn line_starting(shown: Str, start: Str) -> Text {
  shown.lines().first_where(line => line.starts_with(start)) else panic("no line has {start}")
}

pub fn owned_rows(shown: Str) -> List<Text> {
  shown.lines().filter(line => line.starts_with("own ")).map(line => Text(line))
}

// Returns each line between the open dialog's borders, without its scrollbar.
pub fn dialog_lines(shown: Str) -> List<Text> {
  shown.lines().filter_map(line => {
    inside = try line.split_text("│").list().get(1)
    inside.replace("┃", "").words().list().join(" ")
  })
}

// Returns the open dialog's text as one line.
pub fn in_dialog(shown: Str) -> Text {
  dialog_lines(shown).filter(line => not line.is_empty()).join(" ")
}

pub fn named(month: YearMonth) -> Text { "{time.month_names[month.month - 1][..3]} {month.year}" }

pub fn shown_counts(counts: [Int]) -> Text {
  counts.map(count => if count == 0 { "·" } else { "{count}" }).join(" ")
}
