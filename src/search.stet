// The state of a search for suggestions: a draft, the waiting that it leaves for each title, and
// the work so far. suggest.stet says what's done with it.
import ./draft { Cell, Draft }
import ./knapsack { Choice }
import ./lending { Checkout }
import ./meter { Meter }
import ./plan { Count, Title }
import ./supply

// A title's days of waiting under the draft. `version` goes up whenever its purchases change.
// `postponed_version` is the last one whose copies were tried in later months.
pub data Standing { asked: List<Size>, waiting: Int, version: Int = 0, postponed_version: Int = 0 }

pub type Search {
  pub readonly draft: Draft,
  pub readonly standings: List<Standing>,
  pub readonly meter: Meter,
  // The cells that have been added to, including any that have been emptied again.
  pub readonly changed: Set<Cell> = Set(),
}

pub fn Search.new(take draft: Draft) -> Search {
  settings = draft.plan.settings
  var meter = Meter.new()
  standings = draft.plan.titles.map(title => {
    asked = supply.readers_by_day(settings, title.value)
    Standing { waiting: meter.waiting_days(settings, title.value, asked), asked }
  })

  Search { draft, standings, meter }
}

// Returns the waiting that the draft leaves, and the cost of what has been added to it.
pub fn Search.total(self) -> Choice {
  Choice {
    waiting: @standings.sum(standing => standing.waiting),
    cents: (@draft.plan.cost() - @draft.typed.cost()).units,
  }
}

fn Search.title_with(self, cell: Cell, copies: Count) -> Title {
  month = @draft.plan.settings.month(cell.month)
  @draft.plan.titles[cell.title].value.with_copies(cell.offer, month, copies)
}

// Returns the title's days of waiting if the cell had this many copies.
pub fn Search.waiting_with(edit self, cell: Cell, copies: Count) -> Int {
  @meter.waiting_days(@draft.plan.settings, @title_with(cell, copies), @standings[cell.title].asked)
}

// Returns the title's days of waiting if this many of the cell's copies were bought in `month`.
pub fn Search.waiting_if_moved(edit self, cell: Cell, month: Size, copies: Count) -> Int {
  settings = @draft.plan.settings
  var title = copy @draft.plan.titles[cell.title].value
  title.offers[cell.offer].move_copies(settings.month(cell.month), settings.month(month), copies)
  @meter.waiting_days(settings, title, @standings[cell.title].asked)
}

// Returns the title's checkouts if the cell had this many copies.
pub fn Search.checkouts_with(edit self, cell: Cell, copies: Count) -> List<Checkout> {
  @meter.checkouts(@draft.plan.settings, @title_with(cell, copies), @standings[cell.title].asked)
}

fn Standing.record_change(edit self, waiting: Int) {
  @waiting = waiting
  @version += 1
}

pub fn Search.set_copies(edit self, cell: Cell, copies: Count, waiting: Int) {
  proved require cell.month < @draft.typed.settings.months
  proved require @draft.typed_copies(cell) <= copies <= @draft.most_copies(cell)

  @changed.add(cell)
  @draft.set_copies(cell, copies)
  @standings[cell.title].record_change(waiting)
}

pub fn Search.move_copies(edit self, cell: Cell, month: Size, copies: Count, waiting: Int) {
  proved require cell.month < @draft.typed.settings.months and month < @draft.typed.settings.months
  proved require copies <= @draft.added_copies(cell)

  @changed.add(Cell { ..cell, month })
  @draft.move_copies(cell, month, copies)
  @standings[cell.title].record_change(waiting)
}

pub fn Search.mark_postponed(edit self, title: Size) {
  @standings[title].postponed_version = @standings[title].version
}

pub fn Search.add_work(edit self, work: Size) { @meter.add(work) }
