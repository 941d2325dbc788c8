// The lists of purchases in the dialogs, in which no title is cut short.
import extra/term_ui as ui
import extra/tui { Style }
import ./orders { Order }
import ./suggest { Proposal }
import ./wording { money }

const month_width = 8
const gap = 1

// The scrollbar, and a space that keeps it off the last number.
const scrollbar_width = 2
const most_rows = 12

// `details` has what's bought, and then the numbers.
data Line { month: Text, title: Text, details: List<Text> }

// The columns are measured once, since a list can have a hundred thousand lines.
pub type PurchaseList { headings: Line, lines: List<Line>, title_width: Size, widths: List<Size> }

fn PurchaseList.new(details: [Text], take lines: List<Line>) -> PurchaseList {
  headings = Line { month: "Month", title: "Title", details }
  var title_width = tui.display_width(headings.title)
  var widths: List<Size> = details.map(heading => tui.display_width(heading))
  for line in lines {
    title_width = max(title_width, tui.display_width(line.title))
    for at, text in line.details { widths[at] = max(widths[at], tui.display_width(text)) }
  }

  PurchaseList { headings, lines, title_width, widths }
}

pub fn of_orders(orders: [Order]) -> PurchaseList {
  PurchaseList.new(["Buy", "Cost"], orders.map(order => Line {
    month: wording.month_and_year(order.month),
    title: order.title,
    details: ["{order.copies} × {order.terms.describe()}", money(order.cost())],
  }))
}

pub fn of_suggestions(proposal: Proposal) -> PurchaseList {
  PurchaseList.new(["Buy", "Cost", "Days saved"], proposal.suggestions.map(suggestion => {
    title = proposal.plan.titles[suggestion.cell.title]
    offer = title.offers[suggestion.cell.offer]
    Line {
      month: wording.month_and_year(proposal.plan.settings.month(suggestion.cell.month)),
      title: title.name,
      details: [
        "{suggestion.copies} × {offer.terms.describe()}",
        money(offer.price * suggestion.copies),
        suggestion.days_saved.with_commas(),
      ],
    }
  }))
}

// Returns the width at which each purchase takes just one row.
pub fn PurchaseList.full_width(self) -> Size {
  month_width + gap + @title_width + @widths.sum(width => gap + width) + scrollbar_width
}

fn PurchaseList.draw_details(self, line: Line, style: Style) {
  for at, text in line.details {
    ui.label(
      text,
      style: style,
      align: if at == 0 { :left } else { :right },
      width: :fixed(@widths[at]),
    )
  }
}

// A title that's too long for its column takes the whole row, or several, with the details below.
fn PurchaseList.draw_line(self, line: Line, title_room: Int, style: Style) {
  fits = tui.display_width(line.title) <= title_room
  ui.row(gap: gap, () => {
    ui.label(line.month, style: style, width: :fixed(month_width))
    ui.text(line.title, style: style, width: :fill)
    if fits { @draw_details(line, style) }
  })

  if not fits {
    ui.row(gap: gap, () => {
      ui.spacer()
      @draw_details(line, style)
    })
  }
}

pub fn PurchaseList.show(self, edit selected: Size) {
  ui.with_size(height: :fit, (width, _) => {
    title_room = width - (@full_width() - @title_width)
    row_width: ui.Length = :fixed(max(width - scrollbar_width, 0))
    ui.column(width: row_width, () => @draw_line(@headings, title_room, Style { bold: true }))
    row = ui.list("purchases", @lines.size, selected, height: :at_most(most_rows), at => {
      style = Style { color: if at == selected { :cyan } else { :usual } }
      ui.column(width: row_width, () => @draw_line(@lines[at], title_room, style))
    })

    if row != selected { selected = row }
  })
}
