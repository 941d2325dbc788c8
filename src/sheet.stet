// Draws the table of titles by month.
import extra/term_ui as ui
import extra/tui { Run, Style }
import ./app { App, Row }
import ./effect
import ./forecast { Forecast, MonthForecast, Waits }
import ./holding { Holding }
import ./plan { Offer, Settings, Title }
import ./wording

const cell_width = 6
const summary_width = 14
const scrollbar_width = 1

// On a shorter screen, the selected title's details are left out to make room for the table.
const min_rows_for_details = 16

const plain = Style {}
const muted = Style { dim: true }
const strong = Style { bold: true }

// The columns that fit on the screen: a label, the months from `first` up to `end`, and a summary.
data Columns { width: Size, label_width: Size, first: Size, end: Size }

fn Columns.fitting(width: Size, app: App) -> Columns {
  months = app.book.plan.settings.months
  room = width - summary_width - scrollbar_width
  shown = ((room - (width / 4).clamp(23, 36)) / cell_width).clamp(1, months)
  first = app.month_cursor.first_shown(shown, months)
  Columns {
    width,
    label_width: (room - shown * cell_width).clamp(0, 44),
    first,
    end: first + shown,
  }
}

// Returns none for a column of the label or the summary.
fn Columns.month_at(self, column: Int) -> Size? {
  month = @first + (column - @label_width).floor_div(cell_width)
  if @first <= month < @end { month } else { none }
}

fn padded(text: Str, width: Size) -> Text {
  shown = tui.truncate(text, width)
  shown + " ".repeat(max(width - tui.display_width(shown), 0))
}

fn draw_line(columns: Columns, label: Run, summary: Run, cell: fn(Size) -> Run) {
  var runs: List<Run> = [Run { ..label, text: padded(label.text, columns.label_width) }]
  for month in columns.first..columns.end {
    content = cell(month)
    runs.push(Run { ..content, text: content.text.pad_start(cell_width) })
  }

  runs.push(Run { ..summary, text: summary.text.pad_start(summary_width) })
  ui.styled_text(runs, wraps: false)
}

fn wait_style(waits: Waits) -> Style {
  days = waits.average() else return muted
  if waits.still_waiting > 0 or days > 90 { return Style { color: :red } }
  Style { color: if days > 30 { :yellow } else { :green } }
}

fn draw_headings(app: App, columns: Columns) {
  settings = app.book.plan.settings
  earlier = if columns.first > 0 { "◂" } else { "" }
  later = if columns.end < settings.months { " ▸" } else { "  " }
  draw_line(
    columns,
    Run { text: earlier.pad_start(columns.label_width), style: muted },
    Run { text: "{later}  Avg  Still", style: muted },
    month => {
      starts_year = month == columns.first or settings.month(month).month == 1
      Run { text: if starts_year { "{settings.month(month).year}" } else { "" }, style: muted }
    },
  )
  draw_line(
    columns,
    Run { text: "Wait in days, asking in", style: muted },
    Run { text: "wait in line", style: muted },
    month => Run {
      text: wording.month_name(settings.month(month)),
      style: if month == app.month() { Style { bold: true, underline: true } } else { muted },
    },
  )
}

// Here and below, `cursor` is the cursor's month if it's in this row.
fn draw_row(app: App, columns: Columns, row: Row, cursor: Size?) {
  settings = app.book.plan.settings
  title = app.title(row.title)
  match row.part {
    :waits => draw_waits(columns, title, app.book.forecasts[row.title].value, cursor)
    :requests => draw_requests(columns, settings, title, cursor)
    :holding(at) => draw_holding(columns, settings, title.holdings[at], cursor)
    :offer(at) => draw_offer(columns, settings, title.offers[at], cursor)
  }
}

fn label_style(cursor: Size?) -> Style {
  if cursor is none { plain } else { Style { color: :cyan } }
}

fn draw_waits(columns: Columns, title: Title, projected: Forecast, cursor: Size?) {
  total = projected.totals.waits
  summary = wording.average_wait(total) + wording.short_count(total.still_waiting).pad_start(7)
  label = Run { text: title.name, style: Style { ..label_style(cursor), bold: true } }
  draw_line(columns, label, Run { text: summary, style: wait_style(total) }, month => {
    waits = projected.months[month].waits
    style = Style { ..wait_style(waits), reverse: cursor == month }
    Run { text: wording.average_wait(waits), style }
  })
}

fn draw_requests(columns: Columns, settings: Settings, title: Title, cursor: Size?) {
  label = Run { text: "  new requests", style: label_style(cursor) }
  summary = Run { text: "{title.waiting} now", style: muted }
  draw_line(columns, label, summary, month => Run {
    text: "{title.requests_in(settings.month(month))}",
    style: Style { dim: not title.requests.has(settings.month(month)), reverse: cursor == month },
  })
}

fn draw_holding(columns: Columns, settings: Settings, holding: Holding, cursor: Size?) {
  limits = Run {
    text: wording.holding_limits(holding, settings.first_month.first_day()),
    style: Style { ..muted, reverse: cursor is not none },
  }

  // Long limits begin further left, so that their end isn't cut off.
  owned = "  own {wording.holding_size(holding)} "
  room = columns.width - scrollbar_width - tui.display_width(limits.text)
  label = padded(owned, min(columns.label_width + 3, max(room, owned.size)))
  ui.styled_text([Run { text: label, style: label_style(cursor) }, limits], wraps: false)
}

fn draw_offer(columns: Columns, settings: Settings, offer: Offer, cursor: Size?) {
  label = Run {
    text: "  {wording.price(offer.price)} {offer.terms.describe()}",
    style: label_style(cursor),
  }

  cost = if offer.purchases.is_empty() { "" } else { wording.money(offer.cost()) }
  draw_line(columns, label, Run { text: cost, style: plain }, month => {
    copies = offer.copies_in(settings.month(month))
    style = Style { ..if copies > 0 { strong } else { muted }, reverse: cursor == month }
    Run { text: if copies > 0 { "{copies}" } else { "·" }, style }
  })
}

fn draw_details(app: App, columns: Columns, title: Size) {
  projected = app.book.forecasts[title]
  totals = projected.totals
  heading = "── {app.title(title).name} "
  ui.canvas(
    height: :fixed(1),
    (edit frame) => frame.put(0, 0, heading + "─".repeat(frame.columns), muted),
  )

  months = projected.months[..]
  draw_counts(columns, "Checkouts", months, "", month => month.checkouts)
  draw_counts(columns, "In line at month's end", months, "", month => month.waiting_at_end)
  draw_counts(columns, "Copies expiring", months, "", month => month.copies_expiring)
  left_over = if totals.left_over > 0 {
    "+{wording.short_count(totals.left_over)} at end"
  } else {
    ""
  }

  draw_counts(columns, "Checkouts unused", months, left_over, month => month.unused)
}

fn draw_counts(
  columns: Columns,
  label: Str,
  months: [MonthForecast],
  summary: Str,
  count: fn(MonthForecast) -> Size,
) {
  draw_line(columns, Run { text: label }, Run { text: summary }, month => {
    number = count(months[month])
    if number == 0 {
      Run { text: "·", style: muted }
    } else {
      Run { text: wording.short_count(number) }
    }
  })
}

// Returns two lines that explain the cell under the cursor.
fn explanation(app: App, row: Row) -> (Text, Text) {
  settings = app.book.plan.settings
  month = settings.month(app.month())
  match row.part {
    :waits => {
      waits = app.book.forecasts[row.title].months[app.month()].waits
      if waits.readers == 0 {
        return (
          "No requests are expected in {wording.month_and_year(month)}.",
          "Type them in the row of new requests.",
        )
      }

      readers = wording.counted(waits.readers, "reader", "readers")
      who = if app.month() == 0 { "on the list now or asking" } else { "asking" }
      (
        "{readers} {who} in {wording.month_and_year(month)}. Average wait: {wording.average_wait(waits)} days.",
        "Still waiting when the forecast ends: {waits.still_waiting.with_commas()}.",
      )
    }
    :requests => (
      "Type the new requests to expect each month from {wording.month_and_year(month)} on.",
      "Delete carries on the rate of the month before.",
    )
    :holding(_) => ("The library has these copies already.", "They aren't charged to the budget.")
    :offer(at) => effect.describe(settings, app.title(row.title), at, month)
  }
}

// Takes a click in the element that's being drawn, and returns its column there.
fn clicked_column() -> Int? {
  var column: Int? = none
  ui.on_event(event => {
    if event is :mouse(mouse) and mouse.act is :press(:left) { column = mouse.column }
    column is not none
  })

  column
}

pub fn show(edit app: App) {
  ui.with_size((width, height) => {
    columns = Columns.fitting(width, app)
    draw_headings(app, columns)
    rows = app.rows()
    var click: (Size, Int)? = none
    row = ui.list("sheet", rows.size, app.row, at => {
      draw_row(app, columns, rows[at], if at == app.row { some(app.month()) } else { none })
      if clicked_column() is some(column) { click = (at, column) }
    })

    if click is some((at, column)) {
      app.click(at, columns.month_at(column) else app.month(), columns.first)
    } else if row != app.row {
      app.move_to(row, app.month())
    }

    selected = app.selected() else return
    if height >= min_rows_for_details { draw_details(app, columns, selected.title) }
    (first_line, second_line) = explanation(app, selected)
    ui.text(first_line, style: Style { color: :cyan })
    ui.text(second_line, style: Style { color: :cyan })
  })
}
