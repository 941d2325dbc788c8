// Puts into words what a purchase does to a title's forecast.
import time { YearMonth }
import ./forecast { Totals }
import ./plan { Count, Settings, Title, max_count }
import ./wording { average_wait, counted, money }

fn totals_with(
  settings: Settings,
  title: Title,
  offer: Size,
  month: YearMonth,
  copies: Count,
) -> Totals {
  forecast.project(settings, title.with_copies(offer, month, copies)).totals
}

fn change(before: Size, after: Size) -> Text { "{before.with_commas()} → {after.with_commas()}" }

pub fn comparison(before: Totals, after: Totals) -> Text {
  var text = "Average wait {average_wait(before.waits)} → {average_wait(after.waits)} days"
    + ", still waiting {change(before.waits.still_waiting, after.waits.still_waiting)}"
    + ", unused {change(before.unused, after.unused)}"
  if before.left_over > 0 or after.left_over > 0 {
    text.add(", at end {change(before.left_over, after.left_over)}")
  }

  text
}

fn saving(before: Totals, after: Totals) -> Text {
  days = before.waits.days - after.waits.days
  if days == 0 { return "no waiting" }
  "{counted(days, "day", "days")} of waiting"
}

// Returns two lines about one cell. They compare the title's forecast with and without the cell's
// purchase, or if it's empty, with and without a first copy.
pub fn describe(settings: Settings, title: Title, offer: Size, month: YearMonth) -> (Text, Text) {
  copies = title.offers[offer].copies_in(month)
  price = title.offers[offer].price
  without = totals_with(settings, title, offer, month, 0)
  if copies == 0 {
    first = totals_with(settings, title, offer, month, 1)
    return (
      "Buying 1 here for {money(price)} would save {saving(without, first)}.",
      comparison(without, first),
    )
  }

  planned = totals_with(settings, title, offer, month, copies)
  var summary = "Buying {copies} for {money(price * copies)} saves {saving(without, planned)}."
  if copies < max_count {
    next = totals_with(settings, title, offer, month, copies + 1)
    summary.add(" One more: {(planned.waits.days - next.waits.days).with_commas()}.")
  }

  (summary, comparison(without, planned))
}
