// The boxes that open over the table.
import extra/term_ui as ui
import extra/tui { Style }
import ./app { App, Review }
import ./effect
import ./form { Form }
import ./orders { Order, WriteProblem }
import ./plan { Plan, Settings }
import ./purchase_list { PurchaseList }
import ./searcher { Searcher }
import ./suggest { Proposal }
import ./wording { money }

const usual_width = 76
const width: ui.Length = :fixed(usual_width)

// A dialog's borders, and the spaces inside them.
const frame_width = 4

const keys = [
  ("Arrows", "Move. Page Up, Page Down, Home and End work too."),
  ("Click", "Go to that row and month. A label or total keeps the month."),
  ("Tab", "Go to the next title, or with Shift, the one before."),
  ("v", "Show only the waits, with one row for each title."),
  ("0-9 + - Del", "Set the copies to buy, or the new requests a month."),
  ("t", "Add a title and its waiting list."),
  ("o", "Add copies of this title that the library owns."),
  ("l", "Add a license that's for sale: by date, by use or per use."),
  ("e, x", "Edit this row, or remove it."),
  ("b", "Set the budget, Spent, the months and a loan's length."),
  ("s", "Suggest how to spend the rest of the budget."),
  ("w", "Look over the order list, and write it as a CSV file."),
  ("m", "Move on a month, and count its purchases as bought."),
  ("u", "Undo."),
  ("q", "Quit. The plan is saved as it changes."),
]

pub fn show(edit app: App, orders_file: Str, write_orders: fn([Order]) fails WriteProblem) {
  match copy app.dialog else return {
    :form(entries) => form_dialog(edit app, entries)
    :help => ui.dialog("help", "Help", width: width, () => {
      help_text()
      if ui.is_pressed(:escape, help: "close") or ui.is_pressed(:enter) { app.dialog = none }
      ui.key_help()
    })
    :searching => searching_dialog(edit app)
    :review(review, list) => review_dialog(edit app, review, list.value, orders_file, write_orders)
  }
}

fn form_dialog(edit app: App, take entries: Form) {
  ui.dialog("form", copy entries.heading, width: width, () => {
    is_submitted = form_fields(edit entries)
    app.dialog = :form(entries)
    ui.label("Enter accept  Tab next field  Ctrl-U clear it  Esc cancel", style: ui.theme().muted)
    if is_submitted and app.submit_form() is some(field) { ui.focus(field.name) }
    if ui.is_pressed(:escape) { app.dialog = none }
  })
}

// Returns true when Enter is pressed in any field.
fn form_fields(edit entries: Form) -> Bool {
  var is_submitted = false
  for field, edit text in entries.texts {
    ui.row(() => {
      has_focus = ui.has_focus(field.name)
      ui.label(
        field.label,
        style: if has_focus { ui.theme().focus } else { Style {} },
        width: :fixed(24),
      )
      if ui.text_input(field.name, edit text, placeholder: field.rule) { is_submitted = true }
    })
  }

  if entries.note is some(note) { ui.text(note) }
  ui.text(entries.mistake?.message else " ", style: ui.theme().error)
  is_submitted
}

fn help_text() {
  for (key, action) in keys {
    ui.row(() => {
      ui.label(key, style: Style { bold: true }, width: :fixed(13))
      ui.label(action)
    })
  }

  ui.separator()
  ui.text(
    "A title's row has the average wait, in days, of the readers who ask in each month. Waits over "
      + "30 days are yellow, and over 90 red. A + means that some readers are still in line when the "
      + "forecast ends, so the real wait is longer. They're counted on the right."
  )
}

fn searching_dialog(edit app: App) {
  ui.dialog("searching", "Suggestions", () => {
    ui.label("Trying each license in each month…")
    if ui.every("search", 50ms) and Searcher.outcome() is some(outcome) {
      app.show_outcome(outcome)
    }

    if ui.is_pressed(:escape, help: "stop") { app.stop_search() }
    ui.key_help()
  })
}

// A review's heading, and how the line of help describes its two answers.
data Question { heading: Text, yes: Text, no: Text = "cancel", is_no_first: Bool = false }

fn question_for(review: Review, settings: Settings) -> Question {
  match review {
    :proposal(_) => Question {
      heading: "Suggested purchases",
      yes: "add them to the table",
      no: "leave them",
    }
    :orders(_) => Question { heading: "Order list", yes: "write it", is_no_first: true }
    :closing(_) => Question {
      heading: "Close {wording.month_and_year(settings.first_month)}",
      yes: "move on",
    }
  }
}

// Shows a list of purchases with a summary below it, until the user says yes or no.
fn review_dialog(
  edit app: App,
  review: Review,
  list: PurchaseList,
  file: Str,
  write: fn([Order]) fails WriteProblem,
) {
  question = question_for(review, app.book.plan.settings)

  // The dialog grows to fit the list's titles, as far as the screen allows.
  list_width = max(list.full_width() + frame_width, usual_width)
  ui.dialog("review", question.heading, width: :fixed(list_width), () => {
    list.show(edit app.dialog_row)
    ui.separator()
    match review {
      :proposal(proposal) => proposal_summary(app, proposal.value)
      :orders(orders) => orders_summary(app.book.plan, orders.value, file)
      :closing(orders) => closing_summary(app.book.plan.settings, orders.value)
    }

    ui.key_help()
    is_yes = read_answer(question) else return
    app.dialog = none
    if not is_yes { return }
    match review {
      :proposal(proposal) => app.accept_suggestions(proposal.value)
      :orders(orders) => write_list(edit app, orders.value, file, write)
      :closing(_) => app.move_on()
    }
  })
}

// The line of help lists the keys in the order that they're checked.
fn read_answer(question: Question) -> Bool? {
  var answer: Bool? = none
  for is_yes in [not question.is_no_first, question.is_no_first] {
    is_pressed = if is_yes {
      ui.is_pressed(:char('y'), help: question.yes)
    } else {
      ui.is_pressed(:escape, help: question.no) or ui.is_pressed(:char('n'))
    }

    if is_pressed { answer = is_yes }
  }

  answer
}

fn proposal_summary(app: App, proposal: Proposal) {
  cost = proposal.plan.cost() - app.book.plan.cost()
  days =
    wording.counted(proposal.suggestions.sum(suggestion => suggestion.days_saved), "day", "days")
  ui.text(
    "{money(cost)} of the remaining {money(app.book.plan.remaining_budget())} saves {days} of waiting.",
    style: Style { bold: true },
  )
  ui.text(effect.comparison(app.book.totals(), proposal.totals))
}

fn order_count(orders: [Order]) -> Text { wording.counted(orders.size, "order", "orders") }

fn orders_summary(plan: Plan, orders: [Order], file: Str) {
  ui.text("{order_count(orders)} for {money(plan.cost())}.", style: Style { bold: true })
  left = plan.remaining_budget()
  if left < 0 {
    ui.text("That's {money(left.abs())} over the budget.", style: ui.theme().error)
  }

  ui.text("Write the list to {file}? This replaces any file of that name.")
}

fn write_list(edit app: App, orders: [Order], file: Str, write: fn([Order]) fails WriteProblem) {
  write(orders) catch e { return app.warn("The order list wasn't written: {e.reason}") }
  app.tell("Wrote {order_count(orders)} to {file}.")
}

fn closing_summary(settings: Settings, orders: [Order]) {
  count = wording.counted(orders.size, "purchase", "purchases")
  cost = orders.sum(order => order.cost())
  month = wording.month_and_year(settings.first_month)
  ui.text("{count} for {money(cost)} in {month}.", style: Style { bold: true })
  if not orders.is_empty() {
    ui.text("They'll count as bought, and leave the order list.")
  }

  ui.text("The forecast will begin in {wording.month_and_year(settings.month(1))}.")
}
