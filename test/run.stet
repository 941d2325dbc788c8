// Types into the built program, PROGRAM, on a terminal of its own, and checks the files it writes.
import csv
import exec
import io
import json
import net
import settings
import tasks
import time { YearMonth }
import unix
import extra/tui
import /src/plan { Budget, Count, Offer, Plan, Quantity, Settings, Terms, Title }

const example: [u8] = embed "../examples/branch.json"

const january = YearMonth { year: 2027, month: 1 }
const five_years = Settings { first_month: january, months: 60 }
const metered = Offer { price: 27.50, terms: Terms { checkouts: 26 } }

fn plan_json(settings: Settings, titles: [Title]) -> Text {
  json.encode(Plan { settings, titles: titles.map(title => Frozen.of(title)) })
}

fn from_january(requests: Count) -> Map<YearMonth, Count> { Map.of_pairs([(january, requests)]) }

fn in_every_month(copies: Quantity) -> Map<YearMonth, Quantity> {
  Map.of_pairs(List.filled_by(five_years.months, index => (five_years.month(index), copies)))
}

// Plays the program's output on `screen`, which is a terminal emulator, until that shows `text`.
fn wait_for(terminal: net.Conn, edit screen: tui.Pane, text: Str) {
  while not screen.frame(0).text().contains(text) {
    output = tasks.limit_waits(120s, () => terminal.next()) catch _ { none }
    _ = screen.push(output else panic("it didn't show {text}, but {screen.frame(0).text()}"))
  }
}

// Runs the program on plan.json until `end` ends it. Each step is some keys, and a text to wait for
// after them.
fn play_and_end<E>(steps: [(Str, Str)], end: fn(exec.Child, net.Conn) fails E) {
  program = settings.program("PROGRAM") else panic("PROGRAM isn't set")
  options = exec.Start {
    input: :terminal,
    output: :terminal,
    rows: 24,
    columns: 80,
    input_permit: exec.any_input(),
  }

  :started(child) = exec.start("{program} plan.json", options) else panic("it didn't start")
  terminal = Exec.stream(child, :input) else panic("it has no terminal")
  var screen = tui.Pane.new(80, 24, 0)
  wait_for(terminal, edit screen, "Planned $")
  for (keys, expected) in steps {
    terminal.add(keys.bytes)
    wait_for(terminal, edit screen, expected)
  }

  end(child, terminal)
}

fn wait_for_end(child: exec.Child, terminal: net.Conn) -> exec.StopResult {
  // Read to the end, since it can't end while the terminal's buffer is full.
  while tasks.limit_waits(10s, () => terminal.next()) is not none {}
  exec.wait_for_end(child)
}

fn quit(child: exec.Child, terminal: net.Conn) {
  terminal.add("q".bytes)
  if wait_for_end(child, terminal) is not :exited(0) { panic("it didn't end cleanly") }
}

fn play(steps: [(Str, Str)]) { play_and_end(steps, quit) }

// Accepts the suggestions, and writes the order list in a second run, from the plan that was saved.
fn check_orders(saved: [u8], budget: Int) {
  io.save("plan.json", saved)
  play([("s", "Suggested purchases"), ("y", "Added")])
  play([("w", "Order list"), ("y", "Wrote")])

  rows = csv.rows(io.read_text("orders.csv"), ',')
  cents = rows[1..].sum(row => row[6].replace(".", "").to_int() else panic("a cost is an amount"))
  if not (budget * 99 <= cents <= budget * 100) { panic("{cents} cents of ${budget} were ordered") }
}

// The example's book club meets in April, so that's when its checkouts are ordered.
fn check_book_club_orders() {
  rows = csv.rows(io.read_text("orders.csv"), ',').filter(row => row[1].starts_with("Moss"))
  ordered = rows.map(row => "{row[4]} on {row[0]}").join(", ")
  if not ordered.starts_with("23 on 2027-04-01") { panic("Moss was ordered as {ordered}") }
}

// Has the longest forecast, and one title with the most readers that can be entered.
fn large_plan(title_count: Size, budget: Budget) -> Text {
  offers: List<Offer> = [
    Offer { price: 60, terms: Terms { months: 24 } },
    metered,
    Offer { price: 4, terms: Terms { checkouts: 1 } },
  ]
  plan_json(Settings { ..five_years, budget }, List.filled_by(title_count, at => {
    (waiting, requests) = if at == 0 { (99_999, 99_999) } else { (at * 37 % 300, at % 20) }
    Title { name: "Title {at}", waiting, requests: from_january(requests), offers }
  }))
}

// Has the longest forecast and loans. The first title has the most copies that a cell can hold, and
// some of them are lent on every day.
fn plan_with_purchases(title_count: Size) -> Text {
  plan_json(Settings { ..five_years, loan_days: 365 }, List.filled_by(title_count, at => {
    (requests, copies) = if at == 0 { (8000, 99_999) } else { (at % 60, 1 + at % 40) }
    offer = Offer { ..metered, purchases: Map.of_pairs([(january, copies)]) }
    Title { name: "Title {at}", requests: from_january(requests), offers: [offer] }
  }))
}

// Moves on for a year, and looks at the result in a second run.
fn check_moving_on() {
  io.save("plan.json", plan_with_purchases(2000))
  play([
    ("m", "2,000 purchases for $3,877,445.00"),
    ("y", "Closed Jan 2027"),
    ("my".repeat(11), "Closed Dec 2027"),
  ])
  play([("", "Spent $3,877,445.00"), ("", "25–26 uses left each, 95,742 out")])
}

// Tops up a bestseller for the longest forecast, and moves on through all of it. Its 60 purchases
// come to nearly the most copies that a row can hold.
fn check_joining_rows() {
  offer = Offer { price: 1, terms: Terms { checkouts: 99_999 }, purchases: in_every_month(1666) }
  title = Title { name: "Moss", requests: from_january(1000), offers: [offer] }
  io.save("plan.json", plan_json(five_years, [title]))
  play([("my".repeat(60), "Closed Dec 2031")])

  // Each copy allowed 99,999 checkouts. There have been 60,000, and 60,000 more are forecast.
  play([("", "own 99,960 copies"), ("", "+9,995,780,040 at")])
}

// Buys in every month for each of 2,000 titles whose names have 120 characters, and then clicks
// under April in the first title's price row.
fn check_longest_order_list() {
  offer = Offer { price: 1, terms: Terms { months: 1 }, purchases: in_every_month(1) }
  titles = List.filled_by(2000, at => Title {
    name: "{"Saga ".repeat(22)}Vol. {at.zero_pad(5)}",
    offers: [offer],
  })

  io.save("plan.json", plan_json(five_years, titles))
  play([
    ("\x1b[<0;46;7M\x1b[<0;46;7m7", "Planned $120,006.00"),
    ("w", "120,000 orders"),
    ("\x1b[F", "Vol. 01999"),
    ("y", "Wrote 120,000 orders"),
  ])

  rows = csv.rows(io.read_text("orders.csv"), ',')
  if rows.filter(row => row[4] == "7").map(row => row[0]).join(" ") != "2027-04-01" {
    panic("the click didn't buy in April")
  }
}

// Closes January in a second window, while the first has the order list on its screen.
fn check_two_windows() {
  io.save("plan.json", plan_with_purchases(3))
  play_and_end([("w", "3 orders")], (child, terminal) => {
    play([("my", "Closed Jan 2027"), ("wy", "Wrote 0 orders")])
    written = io.read("orders.csv")
    terminal.add("y".bytes)
    quit(child, terminal)
    if io.read("orders.csv") != written { panic("a closed month was ordered again") }
  })
}

// Types a number, starts a search that would take a minute or more, and lets `end` end the program.
fn check_saved_during_search<E>(end: fn(exec.Child, net.Conn) fails E) {
  io.save("plan.json", large_plan(2000, 20_000_000))
  play_and_end([("\x1b[B\x1b[B777s", "Trying each license")], end)
  if not io.read_text("plan.json").contains(`"2027-01": 777`) { panic("the 777 wasn't saved") }
}

// The program has to stop by itself, before the five seconds that it has after a signal are up.
fn check_endings_during_search() {
  for signal in [unix.SignalKind.term, :hup, :int] {
    check_saved_during_search((child, _) => {
      _ = tasks.sleep(200ms)
      if exec.stop(child, signal, 4s) != :killed(signal.number) { panic("it ignored a signal") }
    })
  }

  check_saved_during_search((child, terminal) => {
    _ = tasks.sleep(200ms)
    terminal.add("\x03".bytes)
    if wait_for_end(child, terminal) is not :exited(130) { panic("it ignored Ctrl-C") }
  })

  // After this it can't do anything, so the change has to be saved while the search goes on.
  check_saved_during_search((child, _) => {
    _ = tasks.sleep(4s)
    _ = exec.stop(child, :kill, 4s)
  })
}

fn main() {
  play([("500\r", "Press t to add a title"), ("tMoss\t3\t0\r", "3 still waiting")])
  play([("", "Moss")])
  check_orders(example, 1000)
  check_book_club_orders()
  check_orders(large_plan(200, 2_000_000), 2_000_000)
  check_moving_on()
  check_joining_rows()
  check_longest_order_list()
  check_two_windows()
  check_endings_during_search()
}
