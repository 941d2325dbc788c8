// These tests run the real main on a fake terminal. Time is simulated, so waiting takes no time.
import clock { FakeClock }
import csv
import file_details
import sockets { FakeSignals }
import system { FakeDisk, FakeEnv, FakeLog, FakeStdin, FakeStdout }
import tasks
import time
import unix { FakeTerminal }
import ./closing
import ./samples {
  buying, four_waiting, january, march, metered, plan_of, two_titles, two_years, year_plan,
}

fn disk_with_plan() -> FakeDisk {
  var disk = FakeDisk.new()
  disk.files["plan.json"] = two_titles().to_json().into_bytes()
  disk
}

with Env = FakeEnv { vars: Map(), arguments: ["plan.json"] },
  Fs, Disk, FileInfo, FileControl = disk_with_plan(),
  Log = FakeLog.new(),
  Signals = FakeSignals.new(),
  Stdin = FakeStdin { input: [], stays_open: true },
  Stdout, Console = FakeStdout.new(),
  Terminal = FakeTerminal.new()

// These keys buy two $60 copies of The Salt Road.
const buy_two = "\x1b[B\x1b[B\x1b[B2"

fn saved_cost() -> plan.Usd { Plan.from_json(Fs.files["plan.json"]).cost() }

test "q quits, and the terminal is put back" {
  run_as_written()  // If the q were lost, the program would rightly keep running.
  Stdin.after(1s, "q")
  expect main() == 0 and Terminal.mode is :normal
  expect Stdout.out.contains("The Salt Road")
}

test "a new plan begins in the month that it is where the library is"
    with Clock = FakeClock { ms: 0 } {
  run_as_written()
  (time_zone, now, month) = each(
    ("PST8", "2027-02-01T01:00:00Z", "2027-01"),
    ("AEST-10", "2027-01-31T23:00:00Z", "2027-02"),
    ("No/Such_Place", "2027-01-31T23:00:00Z", "2027-01"),
  )
  Env.vars["TZ"] = time_zone
  Clock.ms = (time.parse(now) else panic("that's a time")).ms()
  Env.arguments = ["new.json"]
  Stdin.after(1s, "500\rq")
  expect main() == 0 and "{Plan.from_json(Fs.files["new.json"]).settings.first_month}" == month
}

test "a saved budget of $0 needn't be typed again to change the length of a loan" {
  run_as_written()
  var saved = two_titles()
  saved.settings.budget = 0
  if each(false, true) { saved.titles.clear() }
  Fs.files["plan.json"] = saved.to_json().into_bytes()
  Stdin.after(1s, "b\t\t\t\x1514\r")
  Stdin.after(2s, "\x03")
  _ = main()
  expect Plan.from_json(Fs.files["plan.json"]).settings
    == Settings { ..saved.settings, loan_days: 14 }
}

test "a change is saved within a second, while the program runs" {
  run_as_written()
  Stdin.after(1s, buy_two)
  Stdin.after(3s, "q")
  _ = tasks.all(
    () => main(),
    () => {
      _ = tasks.sleep(2s)
      expect saved_cost() == 120
    },
  )
}

test "a move is saved, with its loans and the month that it closed" {
  run_as_written()
  Stdin.after(1s, buy_two + "myq")
  expect main() == 0

  var bought = two_titles()
  bought.titles[0].edit_value(title => title.offers[0].set_copies(january, 2))
  expect Plan.from_json(Fs.files["plan.json"]) == closing.move_on(bought)
}

test "a plan that can't be saved says so, and is printed at the end" {
  run_as_written()
  Fs.free_bytes = 0
  Stdin.after(1s, buy_two)
  Stdin.after(3s, "q")
  expect main() == 1 and saved_cost() == 0
  expect Stdout.out.contains("Not saved") and Stdout.out.contains(`"2027-01": 2`)
}

test "once a save works again, it no longer says that the plan isn't saved" {
  var state = State { app: App.new(two_titles()), file: plan_file.open("plan.json").0 }
  var session = ui.Session.new((80, 24))
  state.app.remove_row()
  room = Fs.free_bytes
  for is_full in [true, false] {
    Fs.free_bytes = if is_full { 0 } else { room }
    for _ in 0..2 {
      session.advance(1s)
      _ = session.render((edit provider) => with ui.View = edit provider { autosave(edit state) })
    }

    expect (state.app.save_problem is not none) == is_full and state.is_saved() != is_full
  }
}

test "Ctrl-C isn't a success, but the last change is saved" {
  run_as_written()
  Stdin.after(1s, buy_two + "\x03")
  expect main() == 130 and saved_cost() == 120
}

test "after SIGTERM, the terminal is put back and the last change is saved" {
  run_as_written()
  Stdin.after(900ms, buy_two)
  Signals.after(1s, :term)
  _ = main()
  expect saved_cost() == 120
  expect Terminal.mode is :normal and Signals.exit_signal == :term
}

test "however it ends and whenever the disk fails, the last change is saved or printed" {
  run_as_written()
  Fs.failing_changes = [each(0..12)]
  Stdin.after(1s, buy_two)
  ends_at = each(1100ms, 1700ms, 3s)
  match each("q", "Ctrl-C", "hangup", "end of input") {
    "q" => Stdin.after(ends_at, "q")
    "Ctrl-C" => Stdin.after(ends_at, "\x03")
    "hangup" => Signals.after(ends_at, :hup)
    else => {
      Stdin.after(ends_at, "\r")
      Stdin.stays_open = false
    }
  }

  if main() == 1 {
    expect Stdout.out.contains(`"2027-01": 2`)
      and Log.lines.any(line => line.contains("can't save"))
  } else {
    expect saved_cost() == 120
  }
}

test "the last change is saved even if the screen can no longer be drawn" {
  run_as_written()
  Stdin.after(1100ms, buy_two)
  Stdin.after(1200ms, "q")
  _ = tasks.all(
    () => main(),
    () => {
      _ = tasks.sleep(1s)
      Stdout.lost = true
    },
  )
  expect saved_cost() == 120
}

test "a file that another program has changed is left alone, and the plan is printed" {
  run_as_written()
  Stdin.after(2s, buy_two)
  Stdin.after(4s, "q")
  _ = tasks.all(
    () => { expect main() == 1 },
    () => {
      _ = tasks.sleep(1s)
      io.save("plan.json", "theirs")
    },
  )
  expect Fs.files["plan.json"] == "theirs"
  expect Stdout.out.contains("Not saved") and Stdout.out.contains(`"2027-01": 2`)
  expect Log.lines.any(line => line.contains("another program has changed"))
}

test "a file with a purchase that the table couldn't show is refused" {
  title = plan.Title {
    name: "A",
    offers: [buying(metered, time.YearMonth { year: 2026, month: 12 }, 1)],
  }

  Fs.files["plan.json"] = plan_of(Settings { first_month: january }, [title]).to_json().into_bytes()
  expect main() == 1 and Log.lines.any(line => line.contains("outside the forecast"))
}

test "a file that isn't a plan is refused and left alone" {
  Fs.files["plan.json"] = copy "shopping list".bytes
  Stdin.after(1s, "q")
  expect main() == 1 and Fs.files["plan.json"] == "shopping list"
  expect Log.lines.any(line => line.contains("doesn't hold a valid plan"))
}

test "it says so if there's no terminal" {
  Terminal.attached = false
  expect main() == 1 and Log.lines.any(line => line.contains("can't use the terminal"))
}

test "the order list is written only after y" {
  run_as_written()
  is_confirmed = each(true, false)
  Stdin.after(1s, buy_two + if is_confirmed { "wyq" } else { "wnq" })
  expect main() == 0 and Fs.files.has("orders.csv") == is_confirmed
  if is_confirmed {
    rows = csv.rows(io.read_text("orders.csv"), ',')
    expect rows[1..].map(row => row.join("|"))
      == ["2027-01-01|The Salt Road|'9780000000019|24 months|2|60.00|120.00"]
  }
}

// These keys buy two copies of `four_waiting` in January.
const buy_two_of_a = "\x1b[B\x1b[B2"

test "--orders puts the order list in another file, which begins with a byte-order mark" {
  run_as_written()
  io.save("plan.json", year_plan([four_waiting()]).to_json())
  Env.arguments = ["plan.json", "--orders", "spring.csv"]
  Stdin.after(1s, buy_two_of_a + "wy")
  Stdin.after(2s, "q")
  expect main() == 0 and Stdout.out.contains("Wrote 1 order to spring.csv.")
  expect Fs.files["spring.csv"].starts_with("\u{feff}") and not Fs.files.has("orders.csv")
  expect csv.rows(io.read_text("spring.csv"), ',')[1..].map(row => row.join("|"))
    == ["2027-01-01|A||24 months|2|60.00|120.00"]
}

test "the order list is refused for as long as the plan's file can't be read" {
  run_as_written()
  io.save("plan.json", year_plan([four_waiting()]).to_json())
  Stdin.after(1s, buy_two_of_a)
  Stdin.after(4s, "wy")
  Stdin.after(6s, "wy")
  Stdin.after(7s, "q")
  _ = tasks.all(
    () => { expect main() == 0 },
    () => {
      _ = tasks.sleep(3s)
      expect saved_cost() == 120
      io.remove("plan.json")
      io.make_folders("plan.json")

      _ = tasks.sleep(2s)
      expect Stdout.out.contains("The order list wasn't written: can't check the plan's file: ")
      expect Stdout.out.contains("folder") and not Fs.files.has("orders.csv")
      io.remove("plan.json")
    },
  )
  expect csv.rows(io.read_text("orders.csv"), ',')[1..].map(row => row[4]) == ["2"]
}

test "a window that was left open doesn't order a month that another has closed" {
  run_as_written()
  offer = plan.Offer { ..two_years, purchases: Map.of_pairs([(january, 2), (march, 1)]) }
  settings = Settings { budget: 500, first_month: january, months: 12 }
  opened = plan_of(settings, [plan.Title { name: "A", waiting: 4, offers: [offer] }])
  io.save("plan.json", opened.to_json())

  // The other window acts before the list is on the screen, or while it is.
  Stdin.after(each(3s, 1s), "w")
  Stdin.after(4s, "y")
  Stdin.after(6s, "q")
  moved = closing.move_on(opened)
  march_only = orders.to_csv(orders.list(moved))
  _ = tasks.all(
    () => { expect main() == 0 },
    () => {
      _ = tasks.sleep(2s)
      io.save("plan.json", moved.to_json())
      io.save("orders.csv", march_only)
    },
  )
  expect Fs.files["orders.csv"] == march_only.bytes
  expect Stdout.out.contains("the plan has changed, and should be reopened")
  expect not Stdout.out.contains("Wrote") and not Stdout.out.contains(`"settings"`)

  io.remove("orders.csv")
  Stdin.after(1s, "wyq")
  expect main() == 0 and Fs.files["orders.csv"] == march_only.bytes
}

test "the order list is refused just when the plan's file has changed, whatever was typed" {
  run_as_written()
  is_new = each(false, true)
  if is_new { io.remove("plan.json") }
  io.save("orders.csv", "earlier")

  // The budget may be changed before the other program acts, and after.
  (early, late) = (each("", "b\x15300\r"), each("", "b\x15400\r"))
  if is_new { Stdin.after(500ms, "\x1b") }
  Stdin.after(1s, early + "w")
  Stdin.after(4s, if late.is_empty() { "y" } else { "n{late}wy" })
  Stdin.after(6s, "q")
  action = each("nothing", "same bytes", "remove", "empty", "other plan")
  _ = tasks.all(
    () => main(),
    () => {
      _ = tasks.sleep(3s)
      match action {
        "same bytes" => if io.exists("plan.json") { io.save("plan.json", io.read("plan.json")) }
        "remove" => io.remove("plan.json")
        "empty" => io.save("plan.json", "")
        "other plan" => io.save("plan.json", closing.move_on(two_titles()).to_json())
        else => {}
      }
    },
  )

  has_changed = action == "empty" or action == "other plan"
  expect (Fs.files["orders.csv"] == "earlier") == has_changed
  expect Stdout.out.contains("should be reopened") == has_changed
  expect Log.lines.any(line => line.contains("can't save")) == (has_changed and late != "")
}

test "the order list never replaces the plan" {
  run_as_written()
  Env.arguments = ["plan.json", "--orders", "./plan.json"]
  Stdin.after(1s, "wy")
  Stdin.after(2s, "q")
  expect main() == 0 and saved_cost() == 0 and Stdout.out.contains("it would replace the plan")
}

test "the order list never takes the place of a plan that hasn't been saved yet" {
  run_as_written()
  Env.arguments = if each(true, false) {
    ["orders.csv"]
  } else {
    ["new.json", "--orders", "./new.json"]
  }

  Stdin.after(1s, "500\rwy")
  Stdin.after(3s, "q")
  expect main() == 0 and Stdout.out.contains("it would replace the plan")
  expect Plan.from_json(Fs.files[Env.arguments[0]]).settings.budget == 500
}

test "an order list that's a link to a plan that hasn't been saved yet is refused" {
  run_as_written()
  io.remove("plan.json")
  file_details.make_symlink("plan.json", "o.csv")
  Env.arguments = ["plan.json", "--orders", "o.csv"]
  Stdin.after(1s, "\x1b")
  Stdin.after(2s, "wy")
  Stdin.after(3s, "b\x15500\rq")
  expect main() == 0
  expect Stdout.out.contains("The order list wasn't written: it would replace the plan")
  expect Plan.from_json(Fs.files["plan.json"]).settings.budget == 500
}

test "it says so if the order list can't be written" {
  run_as_written()
  Fs.free_bytes = 0
  Stdin.after(1s, "wy")
  Stdin.after(2s, "q")
  expect main() == 0 and Stdout.out.contains("wasn't written") and not Stdout.out.contains("Wrote")
}
