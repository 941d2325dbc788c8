// The state of the interface, and what the user can do to it. It knows nothing about the screen.
import ./closing { Refusal }
import ./form { Field, Form }
import ./month_cursor { MonthCursor }
import ./orders { Order }
import ./plan { Count, Plan, Title, max_count }
import ./purchase_list { PurchaseList }
import ./searcher { Outcome, Searcher }
import ./suggest { Proposal }
import ./wording
import ./workbook { Workbook }

// Each title has a row for its waits, one for its new requests, and one for each holding and offer.
pub type Part = waits | requests | holding(Size) | offer(Size)
pub data Row { title: Size, part: Part }

// A message that stays until the next key.
pub data Notice { text: Text, is_warning: Bool = false }

// Purchases that the user is asked to say yes to. `closing` has the first month's orders.
pub type Review =
  | proposal(Frozen<Proposal>)
  | orders(Frozen<List<Order>>)
  | closing(Frozen<List<Order>>)

// `searching` is shown while the search for suggestions runs. A review is what `y` acts on, and its
// list is the same purchases as text. That's kept because the screen is drawn at every key, and
// there can be too many lines to word and measure each time.
pub type Dialog = form(Form) | help | searching | review(Review, Frozen<PurchaseList>)

pub data App {
  book: Workbook,
  // The cursor. `row` is a position in `rows()`, or 0 if there are none.
  row: Size = 0,
  month_cursor: MonthCursor = MonthCursor.new(),
  // The overview has only the rows of waits.
  is_overview: Bool = false,
  // While this is true, a digit adds to the cell's number and doesn't replace it.
  is_typing: Bool = false,
  dialog: Dialog? = none,
  // The selected row of a dialog's list.
  dialog_row: Size = 0,
  notice: Notice? = none,
  // Unlike a notice, this stays until a save succeeds.
  save_problem: Text? = none,
}

pub fn App.new(take plan: Plan) -> App { App { book: Workbook.new(plan) } }

// A plan that has never been saved begins by asking for its budget.
pub fn App.for_new_plan(take plan: Plan) -> App {
  var app = App.new(plan)
  app.open(:form(form.for_new_plan(app.book.plan.settings)))
  app
}

pub fn App.title(self, at: Size) -> read Title { @book.plan.titles[at].value }

pub fn App.rows(self) -> List<Row> {
  var rows = List<Row>()
  for at, title in @book.plan.titles {
    rows.push(Row { title: at, part: :waits })
    if @is_overview { continue }
    rows.push(Row { title: at, part: :requests })
    for holding in 0..title.holdings.size { rows.push(Row { title: at, part: :holding(holding) }) }
    for offer in 0..title.offers.size { rows.push(Row { title: at, part: :offer(offer) }) }
  }

  rows
}

pub fn App.selected(self) -> Row? { @rows().get(@row) }

pub fn App.month(self) -> Size { @month_cursor.month }

// The cursor stops at the table's edges.
pub fn App.move_to(edit self, row: Int, month: Int) {
  @is_typing = false
  @row = max(min(row, @rows().size - 1), 0)
  @month_cursor.move_to(month, @book.plan.settings.months)
}

pub fn App.click(edit self, row: Size, month: Size, page: Size) {
  @move_to(row, month)
  @month_cursor = MonthCursor.clicked(month, page)
}

fn App.select(edit self, row: Row) {
  at = @rows().find(row) else panic("the row is in the table")
  @move_to(at, @month())
}

pub fn App.step_title(edit self, step: Int) {
  current = @selected() else return
  @select(Row { title: (current.title + step).floor_mod(@book.plan.titles.size), part: :waits })
}

pub fn App.toggle_overview(edit self) {
  current = @selected() else return
  @is_overview = not @is_overview
  @select(Row { title: current.title, part: :waits })
}

pub fn App.tell(edit self, text: Str) { @notice = Notice { text } }

pub fn App.warn(edit self, text: Str) { @notice = Notice { text, is_warning: true } }

// Changes the number under the cursor, and with it the forecast. If `new_number` returns none, the
// cell's entry is removed.
fn App.edit_cell(edit self, keeps_typing: Bool, new_number: fn(Count) -> Int?) {
  row = @selected() else return
  month = @book.plan.settings.month(@month())
  var title = copy @title(row.title)
  shown = match row.part {
    :requests => title.requests_in(month)
    :offer(at) => title.offers[at].copies_in(month)
    :waits | :holding(_) =>
      return @warn("Type numbers in a row of new requests, or one with a price.")
  }

  var entry: Count? = none
  if new_number(shown) is some(number) {
    entry = Count.of(number)
      else return @warn("A cell holds a number from 0 to {max_count.with_commas()}.")
  }

  if row.part is :offer(at) {
    title.offers[at].set_copies(month, entry else 0)
  } else if entry is some(requests) {
    title.requests[month] = requests
  } else {
    _ = title.requests.swap_remove(month)
  }

  changed = @book.plan.with_title(row.title, title)
  if @is_typing and keeps_typing {
    @book.amend(changed)
  } else {
    @book.change("the entry for {title.name} in {wording.month_and_year(month)}", changed)
  }

  @is_typing = keeps_typing
}

pub fn App.type_digit(edit self, digit: Int) {
  is_typing = @is_typing
  @edit_cell(true, shown => if is_typing { shown * 10 + digit } else { digit })
}

pub fn App.delete_digit(edit self) { @edit_cell(true, shown => shown / 10) }

pub fn App.add_to_cell(edit self, step: Int) { @edit_cell(false, shown => shown + step) }

pub fn App.clear_cell(edit self) { @edit_cell(false, _ => none) }

pub fn App.undo(edit self) {
  // Even if there's nothing to undo, this drops the step that another digit would be added to.
  @is_typing = false
  description = @book.undo() else return @warn("There's nothing to undo.")
  @move_to(@row, @month())
  @tell("Undid {description}.")
}

fn App.open(edit self, take dialog: Dialog) {
  @is_typing = false
  @dialog = dialog
  @dialog_row = 0
}

fn App.open_review(edit self, take review: Review) {
  list = match review {
    :proposal(proposal) => purchase_list.of_suggestions(proposal.value)
    :orders(listed) | :closing(listed) => purchase_list.of_orders(listed.value)
  }

  @open(:review(review, Frozen.of(list)))
}

pub fn App.show_help(edit self) { @open(:help) }

pub fn App.edit_settings(edit self) { @open(:form(form.for_settings(@book.plan.settings))) }

pub fn App.add_title(edit self) { @open(:form(form.for_title(@book.plan, none))) }

pub fn App.add_holding(edit self) {
  row = @selected() else return @warn("Press t to add a title first.")
  @open(:form(form.for_holding(@book.plan, row.title, none)))
}

pub fn App.add_offer(edit self) {
  row = @selected() else return @warn("Press t to add a title first.")
  @open(:form(form.for_offer(@book.plan, row.title, none)))
}

pub fn App.edit_row(edit self) {
  row = @selected() else return
  @open(:form(match row.part {
    :waits | :requests => form.for_title(@book.plan, row.title)
    :holding(at) => form.for_owned_row(@book.plan, row.title, at)
    :offer(at) => form.for_offer(@book.plan, row.title, at)
  }))
}

// Closes the form and moves to the row that it has added. If a field is wrong, the form stays open,
// and that field is returned.
pub fn App.submit_form(edit self) -> Field? {
  some(:form(entries)) = copy @dialog else panic("a form is open")
  changed = entries.apply(@book.plan) catch mistake {
    @dialog = :form(Form { ..entries, mistake })
    return mistake.field
  }

  @dialog = none
  @book.change("the entries for “{entries.heading}”", changed)
  @move_to(@row, @month())
  match entries.target {
    :title(none) => @show_row(Row { title: @book.plan.titles.size - 1, part: :waits })
    :holding(title, none) =>
      @show_row(Row { title, part: :holding(@title(title).holdings.size - 1) })
    :offer(title, none) => @show_row(Row { title, part: :offer(@title(title).offers.size - 1) })
    else => {}
  }

  none
}

fn App.show_row(edit self, row: Row) {
  @is_overview = false
  @select(row)
}

pub fn App.remove_row(edit self) {
  row = @selected() else return
  var plan = copy @book.plan
  name = copy @title(row.title).name
  removed = match row.part {
    :requests => return @warn("To remove a title, move to its name.")
    :waits => {
      _ = plan.titles.remove(row.title)
      "{name}"
    }
    :holding(at) => {
      _ = plan.titles[row.title].edit_value(title => title.holdings.remove(at))
      "owned copies of {name}"
    }
    :offer(at) => {
      _ = plan.titles[row.title].edit_value(title => title.offers.remove(at))
      "a license for {name}"
    }
  }

  @book.change("removing {removed}", plan)
  @move_to(@row, @month())
  @tell("Removed {removed}. Press u to undo.")
}

pub fn App.ask_for_suggestions(edit self) {
  Searcher.start(@book.plan)
  @open(:searching)
}

pub fn App.stop_search(edit self) {
  Searcher.stop()
  @dialog = none
}

pub fn App.show_outcome(edit self, outcome: Outcome) {
  @dialog = none
  proposal = match outcome {
    :proposal(found) => found
    :over_budget =>
      return @warn("The plan is over its budget. Press b to change that, or buy less.")
    :crashed(reason) => return @warn("A bug stopped the search: {reason}")
  }

  if not proposal.suggestions.is_empty() { return @open_review(:proposal(proposal)) }
  if @book.totals().waits.days == 0 { return @tell("Nobody waits, so there's nothing to suggest.") }
  @tell(
    "No license that's for sale at {wording.money(@book.plan.remaining_budget())} or less would shorten a wait."
  )
}

// The plan can't have changed since the search began, because the dialogs take every key.
pub fn App.accept_suggestions(edit self, proposal: Proposal) {
  @book.change("the suggested purchases", proposal.plan)
  @tell(
    "Added {wording.counted(proposal.suggestions.size, "purchase", "purchases")}. Press u to undo."
  )
}

pub fn App.review_orders(edit self) { @open_review(:orders(Frozen.of(orders.list(@book.plan)))) }

pub fn App.ask_to_move_on(edit self) {
  month = @book.plan.settings.first_month
  bought = orders.list(@book.plan).filter(order => order.month == month)
  @open_review(:closing(Frozen.of(bought)))
}

fn reason_for(refusal: Refusal) -> Text {
  match refusal {
    :waiting_list(title) => "the waiting list for {title} would be over {max_count.with_commas()}"
    :spent => "Spent would be over $999,999,999.99"
    :first_month => "the first month would be after Dec 2999"
  }
}

pub fn App.move_on(edit self) {
  moved = closing.move_on(@book.plan) catch refusal {
    return @warn("Can't move on: {reason_for(refusal)}.")
  }

  month = wording.month_and_year(@book.plan.settings.first_month)
  cursor = @selected()
  @book.change("closing {month}", moved)
  @tell("Closed {month}. Press u to undo.")

  // Rows of owned copies come and go, so from one of those the cursor goes to its title.
  row = cursor else return
  @select(if row.part is :holding(_) { Row { ..row, part: :waits } } else { row })
}
