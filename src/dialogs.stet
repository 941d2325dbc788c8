// The boxes that open over the table.
import extra/term_ui as ui
import extra/tui { Style }
import ./app { App }
import ./form { Form }

const width: ui.Length = :fixed(76)

const keys = [
  ("Arrows", "Move. Page Up, Page Down, Home and End work too."),
  ("Tab", "Go to the next title, or with Shift, the one before."),
  ("v", "Show only the waits, with one row for each title."),
  ("0-9 + - Del", "Set the copies to buy, or the new requests a month."),
  ("t", "Add a title and its waiting list."),
  ("o", "Add copies of this title that the library owns."),
  ("l", "Add a license that's for sale: by date, by use or per use."),
  ("e, x", "Edit this row, or remove it."),
  ("b", "Set the budget, the months to forecast and a loan's length."),
  ("u", "Undo."),
  ("q", "Quit. The plan is saved as it changes."),
]

pub fn show(edit app: App) {
  var is_submitted = false, is_closed = false
  edit dialog = app.dialog else return
  match edit dialog {
    :form(entries) => ui.dialog("form", copy entries.heading, width: width, () => {
      is_submitted = form_fields(edit entries)
      is_closed = ui.is_pressed(:escape, help: "cancel")
      ui.label("Enter accept  Tab next field  Ctrl-U clear it  Esc cancel", style: ui.theme().muted)
    })
    :help => ui.dialog("help", "Help", width: width, () => {
      help_text()
      is_closed = ui.is_pressed(:escape, help: "close") or ui.is_pressed(:enter)
      ui.key_help()
    })
  }

  if is_submitted and app.submit_form() is some(field) { ui.focus("field {field}") }
  if is_closed { app.dialog = none }
}

// Returns true when Enter is pressed in any field.
fn form_fields(edit entries: Form) -> Bool {
  var is_submitted = false
  for at in 0..entries.fields.size {
    edit field = entries.fields[at]
    name = "field {at}"
    ui.row(() => {
      has_focus = ui.has_focus(name)
      ui.label(
        field.label,
        style: if has_focus { ui.theme().focus } else { Style {} },
        width: :fixed(24),
      )
      if ui.text_input(name, edit field.text, placeholder: field.rule) { is_submitted = true }
    })
  }

  ui.text(entries.mistake?.message else " ", style: ui.theme().error)
  is_submitted
}

fn help_text() {
  for (key, action) in keys {
    ui.row(() => {
      ui.label(key, style: Style { bold: true }, width: :fixed(13))
      ui.label(action)
    })
  }

  ui.separator()
  ui.text(
    "A title's row has the average wait, in days, of the readers who ask in each month. Waits over "
      + "30 days are yellow, and over 90 red. A + means that some readers are still in line when the "
      + "forecast ends, so the real wait is longer. They're counted on the right."
  )
}
