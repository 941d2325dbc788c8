// shorter-waits PLAN [--orders FILE]
//
// Shows a library's buying table on the terminal until the user quits, and saves it in PLAN as it
// changes.
import cli
import io
import screen_io { ScreenIo }
import system
import tasks
import terminal
import zone
import extra/term_ui as ui
import ./app { App }
import ./orders
import ./plan { FirstMonth, Plan, Settings }
import ./plan_file { PlanFile }
import ./searcher
import ./view

// Nothing but the plan is written without a fresh check that the plan's file is as this run left
// it.
claim before io.save(_, _, _) inside orders.write { last PlanFile.check_unchanged returned _ }

claim never uses files except [
  io.read,
  io.save,
  PlanFile.save,
  orders.is_plans_file,
  system.time_zone,
]

// Plans a library's ebook purchases, and shows what they do to readers' waits. The plan is
// saved in PLAN, which is created if it doesn't exist.
data Options {
  plan: cli.File,
  orders: cli.File?,  // where to write the order list, in place of orders.csv
}

Options is cli.Cli { plan as "PLAN" }

// How long the program has to finish after a signal such as SIGTERM.
const time_to_stop = 5s
const save_interval = 500ms

type Failure { message: LogLine }

// `saved_revision` is the workbook's revision that the file holds.
type State { app: App, file: PlanFile, saved_revision: Int = 0 }

fn State.is_saved(self) -> Bool { @saved_revision == @app.book.revision }

fn State.save(edit self) {
  @file.save(@app.book.plan)
  @saved_revision = @app.book.revision
}

// After a failure the work goes on, and the save is tried again.
fn autosave(edit state: State) {
  if not state.is_saved() and ui.every("save", save_interval) {
    state.app.save_problem = none
    state.save() catch e { state.app.save_problem = "{e}" }
  }
}

fn new_plan() -> Plan {
  // A form shows this month before anything is entered, so an unknown zone needn't stop the
  // program.
  local_zone = zone.local(system.time_zone()) catch _ { zone.Zone.new_utc() }
  first_month = FirstMonth.of(local_zone.to_local(Clock.now()).date.year_month())
    else fail Failure { message: "the computer's clock isn't set to a year from 2000 to 2999" }
  Plan { settings: Settings { first_month } }
}

fn interact(edit state: State, orders_path: Path) -> ui.Ending {
  ui.run(edit state, ui.Options { theme: view.theme }, (edit draft, edit provider) => {
    with ui.View = edit provider {
      view.show(
        edit draft.app,
        "{orders_path.display()}",
        list => orders.write(list, orders_path, draft.file),
      )
      autosave(edit draft)
    }
  })
}

fn run(options: Options) -> ui.Ending {
  plan_path = options.plan.path()
  orders_path: Path = options.orders?.path() else "orders.csv"
  (file, saved) = plan_file.open(plan_path) catch e { fail Failure { message: "{e}" } }
  app = if saved is some(plan) { App.new(plan) } else { App.for_new_plan(new_plan()) }
  var state = State { app, file }
  (ending, received) = terminal.full_screen(time_to_stop, screen => with ScreenIo = screen.io() {
    tasks.cancel_when(() => interact(edit state, orders_path), searcher.serve)
  }) catch e {
    fail Failure { message: "can't use the terminal: {e}" }
  }

  // This takes effect when main returns.
  if received is some(signal) { Signals.exit_with_signal(signal) }

  if not state.is_saved() {
    state.save() catch e {
      Console.print(state.app.book.plan.to_json())
      fail Failure { message: "can't save the plan, so it's printed above: {e}" }
    }
  }

  ending
}

fn main() -> u8 {
  options = cli.read<Options>("shorter-waits") catch e { return cli.report(e) }
  ending = run(options) catch failure { return io.report(1, "shorter-waits: {failure.message}") }
  match ending {
    :quit => 0
    :interrupted => 130  // as a shell reports Ctrl-C
  }
}
