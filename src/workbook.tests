import ./lending
import ./samples { two_titles }

fn with_waiting(plan: Plan, at: Size, waiting: u8) -> Plan {
  plan.with_title(at, Title { ..plan.titles[at].value, waiting })
}

test "the totals cover every title" {
  expect Workbook.new(two_titles()).totals().waits.readers == 20 + 36 + 4
}

test "undo takes back a change with its amendments, and skips one that changed nothing" {
  var book = Workbook.new(two_titles())
  book.change("first", with_waiting(book.plan, 0, 1))
  book.amend(with_waiting(book.plan, 0, 12))
  book.change("nothing", book.plan)
  expect book.undo() == "first" and book.plan == two_titles()
  expect book.undo() is none
}

type Change = waiting(u8, u8) | loan_days(lending.LoanDays) | remove(u8) | add | undo

test "the forecasts are never stale" (changes: List<Change>) {
  var book = Workbook.new(two_titles())
  for change in changes.first_items(12) {
    var next = copy book.plan
    count = next.titles.size
    match change {
      :waiting(at, readers) => if count > 0 { next = with_waiting(next, at % count, readers) }
      :loan_days(days) => next.settings.loan_days = days
      :remove(at) => if count > 0 { _ = next.titles.remove(at % count) }
      :add => next.titles.push(two_titles().titles[0])
      :undo => {}
    }

    if change is :undo { _ = book.undo() } else { book.change("it", next) }
    expect book.forecasts == Workbook.new(book.plan).forecasts
  }
}
