// The boxes that open over the table.
import extra/term_ui as ui
import extra/tui { Style }
import ./app { App }
import ./effect
import ./form { Form }
import ./orders { Order, WriteProblem }
import ./purchase_list { PurchaseList }
import ./searcher { Searcher }
import ./suggest { Proposal }
import ./wording { money }

const usual_width = 76
const width: ui.Length = :fixed(usual_width)

// A dialog's borders, and the spaces inside them.
const frame_width = 4

const keys = [
  ("Arrows", "Move. Page Up, Page Down, Home and End work too."),
  ("Click", "Go to that row and month. A label or total keeps the month."),
  ("Tab", "Go to the next title, or with Shift, the one before."),
  ("v", "Show only the waits, with one row for each title."),
  ("0-9 + - Del", "Set the copies to buy, or the new requests a month."),
  ("t", "Add a title and its waiting list."),
  ("o", "Add copies of this title that the library owns."),
  ("l", "Add a license that's for sale: by date, by use or per use."),
  ("e, x", "Edit this row, or remove it."),
  ("b", "Set the budget, Spent, the months and a loan's length."),
  ("s", "Suggest how to spend the rest of the budget."),
  ("w", "Look over the order list, and write it as a CSV file."),
  ("m", "Move on a month, and count its purchases as bought."),
  ("u", "Undo."),
  ("q", "Quit. The plan is saved as it changes."),
]

pub fn show(edit app: App, orders_file: Str, write_orders: fn([Order]) fails WriteProblem) {
  match copy app.dialog else return {
    :form(entries) => form_dialog(edit app, entries)
    :help => ui.dialog("help", "Help", width: width, () => {
      help_text()
      if ui.is_pressed(:escape, help: "close") or ui.is_pressed(:enter) { app.dialog = none }
      ui.key_help()
    })
    :searching => searching_dialog(edit app)
    :proposal(proposal, list) => proposal_dialog(edit app, proposal.value, list.value)
    :orders(orders, list) =>
      orders_dialog(edit app, orders.value, list.value, orders_file, write_orders)
    :closing(orders, list) => closing_dialog(edit app, orders.value, list.value)
  }
}

fn form_dialog(edit app: App, take entries: Form) {
  ui.dialog("form", copy entries.heading, width: width, () => {
    is_submitted = form_fields(edit entries)
    app.dialog = :form(entries)
    ui.label("Enter accept  Tab next field  Ctrl-U clear it  Esc cancel", style: ui.theme().muted)
    if is_submitted and app.submit_form() is some(field) { ui.focus(field.name) }
    if ui.is_pressed(:escape) { app.dialog = none }
  })
}

// Returns true when Enter is pressed in any field.
fn form_fields(edit entries: Form) -> Bool {
  var is_submitted = false
  for field, edit text in entries.texts {
    ui.row(() => {
      has_focus = ui.has_focus(field.name)
      ui.label(
        field.label,
        style: if has_focus { ui.theme().focus } else { Style {} },
        width: :fixed(24),
      )
      if ui.text_input(field.name, edit text, placeholder: field.rule) { is_submitted = true }
    })
  }

  if entries.note is some(note) { ui.text(note) }
  ui.text(entries.mistake?.message else " ", style: ui.theme().error)
  is_submitted
}

fn help_text() {
  for (key, action) in keys {
    ui.row(() => {
      ui.label(key, style: Style { bold: true }, width: :fixed(13))
      ui.label(action)
    })
  }

  ui.separator()
  ui.text(
    "A title's row has the average wait, in days, of the readers who ask in each month. Waits over "
      + "30 days are yellow, and over 90 red. A + means that some readers are still in line when the "
      + "forecast ends, so the real wait is longer. They're counted on the right."
  )
}

fn searching_dialog(edit app: App) {
  ui.dialog("searching", "Suggestions", () => {
    ui.label("Trying each license in each month…")
    if ui.every("search", 50ms) and Searcher.outcome() is some(outcome) {
      app.show_outcome(outcome)
    }

    if ui.is_pressed(:escape, help: "stop") { app.stop_search() }
    ui.key_help()
  })
}

// A dialog grows to fit its list's titles, as far as the screen allows.
fn width_for(list: PurchaseList) -> ui.Length {
  :fixed(max(list.full_width() + frame_width, usual_width))
}

fn proposal_dialog(edit app: App, proposal: Proposal, list: PurchaseList) {
  ui.dialog("proposal", "Suggested purchases", width: width_for(list), () => {
    suggestions = proposal.suggestions
    list.show(edit app.dialog_row)
    ui.separator()

    cost = proposal.plan.cost() - app.book.plan.cost()
    days = wording.counted(suggestions.sum(suggestion => suggestion.days_saved), "day", "days")
    ui.text(
      "{money(cost)} of the remaining {money(app.book.plan.remaining_budget())} saves {days} of waiting.",
      style: Style { bold: true },
    )
    ui.text(effect.comparison(app.book.totals(), proposal.totals))
    if ui.is_pressed(:char('y'), help: "add them to the table") { app.accept_suggestions() }
    if ui.is_pressed(:escape, help: "leave them") or ui.is_pressed(:char('n')) { app.dialog = none }
    ui.key_help()
  })
}

fn orders_dialog(
  edit app: App,
  orders: [Order],
  list: PurchaseList,
  file: Str,
  write: fn([Order]) fails WriteProblem,
) {
  ui.dialog("orders", "Order list", width: width_for(list), () => {
    list.show(edit app.dialog_row)
    ui.separator()

    count = wording.counted(orders.size, "order", "orders")
    ui.text("{count} for {money(app.book.plan.cost())}.", style: Style { bold: true })
    left = app.book.plan.remaining_budget()
    if left < 0 {
      ui.text("That's {money(left.abs())} over the budget.", style: ui.theme().error)
    }

    ui.text("Write the list to {file}? This replaces any file of that name.")

    if ui.is_pressed(:escape, help: "cancel") or ui.is_pressed(:char('n')) { app.dialog = none }
    if ui.is_pressed(:char('y'), help: "write it") {
      app.dialog = none
      write(orders) catch e { return app.warn("The order list wasn't written: {e.reason}") }
      app.tell("Wrote {count} to {file}.")
    }

    ui.key_help()
  })
}

fn closing_dialog(edit app: App, orders: [Order], list: PurchaseList) {
  settings = copy app.book.plan.settings
  month = wording.month_and_year(settings.first_month)
  ui.dialog("closing", "Close {month}", width: width_for(list), () => {
    list.show(edit app.dialog_row)
    ui.separator()

    count = wording.counted(orders.size, "purchase", "purchases")
    cost = orders.sum(order => order.cost())
    ui.text("{count} for {money(cost)} in {month}.", style: Style { bold: true })
    if not orders.is_empty() {
      ui.text("They'll count as bought, and leave the order list.")
    }

    ui.text("The forecast will begin in {wording.month_and_year(settings.month(1))}.")

    if ui.is_pressed(:char('y'), help: "move on") { app.move_on() }
    if ui.is_pressed(:escape, help: "cancel") or ui.is_pressed(:char('n')) { app.dialog = none }
    ui.key_help()
  })
}
