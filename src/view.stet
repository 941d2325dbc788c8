// What the screen shows, and what each key does.
import extra/term_ui as ui
import extra/tui { Run, Style }
import ./app { App }
import ./dialogs
import ./orders { Order, WriteProblem }
import ./sheet
import ./wording { average_wait, money }

// The table marks its own cursor, which is one cell and not a whole row.
pub const theme = ui.Theme { selection: Style {}, inactive_selection: Style {} }

// This runs again after every key or timer, so change the state only inside a handler.
// `write_orders` puts an order list in the file whose name is `orders_file`.
pub fn show(edit app: App, orders_file: Str, write_orders: fn([Order]) fails WriteProblem) {
  ui.intercept_keys(_ => {
    app.notice = none
    false
  })

  if app.save_problem is some(problem) {
    ui.label("Not saved: {problem}", style: Style { color: :red, bold: true, reverse: true })
  }

  budget_line(app)
  totals_line(app)
  if app.book.plan.titles.is_empty() { welcome() } else { sheet.show(edit app) }
  cell_keys(edit app)
  table_keys(edit app)
  command_keys(edit app)
  status_line(app)
  dialogs.show(edit app, orders_file, write_orders)
}

fn welcome() {
  ui.column(
    height: :fill,
    padding: (2, 1),
    () => ui.text(
      "Press t to add a title and its waiting list. Then press o to add copies that you own, and l "
        + "to add each license that's for sale."
    ),
  )
}

fn status_line(app: App) {
  notice = app.notice else return ui.key_help()
  ui.text(notice.text, style: Style {
    color: if notice.is_warning { :red } else { :cyan },
    bold: true,
  })
}

fn budget_line(app: App) {
  plan = app.book.plan
  left = plan.remaining_budget()
  balance = if left < 0 {
    Run { text: "Over by {money(left.abs())}", style: Style { color: :red, bold: true } }
  } else {
    Run { text: "Left {money(left)}", style: Style { color: :green, bold: true } }
  }

  var spending = "Budget {money(plan.settings.budget)}"
  if plan.settings.spent > 0 { spending.add("   Spent {money(plan.settings.spent)}") }
  spending.add("   Planned {money(plan.cost())}   ")
  name = Run { text: "Shorter Waits   ", style: Style { bold: true } }
  ui.with_size(height: :fit, (width, _) => {
    var runs: List<Run> = [Run { text: spending }, balance]
    if tui.display_width(name.text + spending + balance.text) <= width { runs.insert(0, name) }
    ui.styled_text(runs)
  })
}

fn totals_line(app: App) {
  settings = app.book.plan.settings
  totals = app.book.totals()
  last_month = wording.month_and_year(settings.month(settings.months - 1))
  still_waiting = Run {
    text: "{totals.waits.still_waiting.with_commas()} still waiting after {last_month}",
    style: Style { color: if totals.waits.still_waiting > 0 { :red } else { :green } },
  }

  var rest = "   Avg wait {average_wait(totals.waits)} days   {totals.unused.with_commas()} unused"
  if totals.left_over > 0 { rest.add("   +{totals.left_over.with_commas()} at end") }
  ui.styled_text([still_waiting, Run { text: rest }])
}

fn cell_keys(edit app: App) {
  for digit in 0..=9 {
    if ui.is_pressed(:char(Char(u8('0' + digit)))) { app.type_digit(digit) }
  }

  if ui.is_pressed(:backspace) { app.delete_digit() }
  if ui.is_pressed(:delete) { app.clear_cell() }
  if ui.is_pressed(:char('+')) or ui.is_pressed(:char('=')) { app.add_to_cell(1) }
  if ui.is_pressed(:char('-')) { app.add_to_cell(-1) }
  if ui.is_pressed(:enter) or ui.is_pressed(:escape) { app.is_typing = false }
}

fn table_keys(edit app: App) {
  if ui.is_pressed(:left) { app.move_to(app.row, app.month() - 1) }
  if ui.is_pressed(:right) { app.move_to(app.row, app.month() + 1) }
  if ui.is_pressed(:tab) { app.step_title(1) }
  if ui.is_pressed(:tab, mods: :shift) { app.step_title(-1) }
  if ui.is_pressed(:char('v')) { app.toggle_overview() }
}

fn command_keys(edit app: App) {
  if ui.is_pressed(:char('t'), help: "title") { app.add_title() }
  if ui.is_pressed(:char('l'), help: "license") { app.add_offer() }
  if ui.is_pressed(:char('o')) { app.add_holding() }
  if ui.is_pressed(:char('b'), help: "budget") { app.edit_settings() }
  if ui.is_pressed(:char('e')) { app.edit_row() }
  if ui.is_pressed(:char('x')) { app.remove_row() }
  if ui.is_pressed(:char('s'), help: "suggest") { app.ask_for_suggestions() }
  if ui.is_pressed(:char('w'), help: "orders") { app.review_orders() }
  if ui.is_pressed(:char('m')) { app.ask_to_move_on() }
  if ui.is_pressed(:char('u'), help: "undo") { app.undo() }
  if ui.is_pressed(:char('?'), help: "help") { app.show_help() }
  if ui.is_pressed(:char('q'), help: "quit") { ui.quit() }
}
