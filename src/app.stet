// The state of the interface, and what the user can do to it. It knows nothing about the screen.
import ./plan { Plan, Title }
import ./workbook { Workbook }

// Each title has a row for its waits, one for its new requests, and one for each holding and offer.
pub type Part = waits | requests | holding(Size) | offer(Size)
pub data Row { title: Size, part: Part }

pub data App {
  book: Workbook,
  // The cursor. `row` is a position in `rows()`, or 0 if there are none.
  row: Size = 0,
  month: Size = 0,
  // The overview has only the rows of waits.
  is_overview: Bool = false,
}

pub fn App.new(take plan: Plan) -> App { App { book: Workbook.new(plan) } }

pub fn App.title(self, at: Size) -> read Title { @book.plan.titles[at].value }

pub fn App.rows(self) -> List<Row> {
  var rows = List<Row>()
  for at, title in @book.plan.titles {
    rows.push(Row { title: at, part: :waits })
    if @is_overview { continue }
    rows.push(Row { title: at, part: :requests })
    for holding in 0..title.holdings.size { rows.push(Row { title: at, part: :holding(holding) }) }
    for offer in 0..title.offers.size { rows.push(Row { title: at, part: :offer(offer) }) }
  }

  rows
}

pub fn App.selected(self) -> Row? { @rows().get(@row) }

// The cursor stops at the table's edges.
pub fn App.move_to(edit self, row: Int, month: Int) {
  @row = max(min(row, @rows().size - 1), 0)
  @month = month.clamp(0, @book.plan.settings.months - 1)
}

fn App.select(edit self, row: Row) {
  if @rows().find(row) is some(at) { @move_to(at, @month) }
}

pub fn App.step_title(edit self, step: Int) {
  current = @selected() else return
  @select(Row { title: (current.title + step).floor_mod(@book.plan.titles.size), part: :waits })
}

pub fn App.toggle_overview(edit self) {
  current = @selected() else return
  @is_overview = not @is_overview
  @select(Row { title: current.title, part: :waits })
}
