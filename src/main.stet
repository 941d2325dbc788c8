// shorter-waits PLAN
//
// Shows a library's buying table on the terminal until the user quits.
import cli
import io
import json
import screen_io { ScreenIo }
import terminal
import extra/term_ui as ui
import ./app { App }
import ./plan { Plan }
import ./view

// Plans a library's ebook purchases, and shows what they do to readers' waits.
data Options { plan: cli.File }

Options is cli.Cli { plan as "PLAN" }

// How long the program has to finish after a signal such as SIGTERM.
const time_to_stop = 5s

type Failure { message: LogLine }

fn load(path: Path) -> Plan {
  bytes = io.read(path) catch e { fail Failure { message: "can't read the plan: {e}" } }
  Plan.from_json(bytes) catch e {
    reason: LogLine = match e {
      json.Error(problem) => "{problem}"
      plan.PurchaseOutsideForecast(stray) =>
        "{stray.title} has a purchase in {stray.month}, which is outside the forecast"
    }

    fail Failure { message: "that file doesn't hold a valid plan: {reason}" }
  }
}

fn run(options: Options) -> ui.Ending {
  var app = App.new(load(options.plan.path()))
  (ending, received) = terminal.full_screen(time_to_stop, screen => with ScreenIo = screen.io() {
    ui.run(edit app, ui.Options { theme: view.theme }, (edit draft, edit provider) => {
      with ui.View = edit provider { view.show(edit draft) }
    })
  }) catch e {
    fail Failure { message: "can't use the terminal: {e}" }
  }

  // This takes effect when main returns.
  if received is some(signal) { Signals.exit_with_signal(signal) }
  ending
}

fn main() -> u8 {
  options = cli.read<Options>("shorter-waits") catch e { return cli.report(e) }
  ending = run(options) catch failure { return io.report(1, "shorter-waits: {failure.message}") }
  match ending {
    :quit => 0
    :interrupted => 130  // as a shell reports Ctrl-C
  }
}
