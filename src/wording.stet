// How amounts, months and waits are written on the screen.
import time { Date, YearMonth }
import ./forecast { Waits }
import ./holding { Holding }
import ./plan { Usd }

const month_names = [
  "Jan", "Feb", "Mar", "Apr", "May", "Jun", "Jul", "Aug", "Sep", "Oct", "Nov", "Dec",
]

pub fn money(amount: Usd) -> Text { "${amount.text().with_commas()}" }

// Leaves out the cents if there are none.
pub fn price(amount: Usd) -> Text { money(amount).trim_suffix(".00") }

pub fn month_name(month: YearMonth) -> Text { month_names[month.month - 1] }

pub fn month_and_year(month: YearMonth) -> Text { "{month_name(month)} {month.year}" }

pub fn counted(count: Int, one: Str, several: Str) -> Text {
  "{count.with_commas()} {if count == 1 { one } else { several }}"
}

// Fits a count into five columns.
pub fn short_count(count: Size) -> Text {
  if count < 100_000 { return "{count}" }
  if count < 10_000_000 { "{count / 1000}k" } else { "{count / 1_000_000}M" }
}

// A + means that some of the readers are still waiting when the forecast ends.
pub fn average_wait(waits: Waits) -> Text {
  days = waits.average() else return "–"
  if waits.still_waiting > 0 { "{days}+" } else { "{days}" }
}

pub fn holding_size(holding: Holding) -> Text {
  checkouts = holding.prepaid_checkouts() else return counted(holding.copies, "copy", "copies")
  counted(checkouts, "checkout", "checkouts")
}

// Returns none unless the row's copies have different numbers of checkouts left.
pub fn checkouts_range(holding: Holding) -> Text? {
  most = try holding.checkouts_left
  fewest = try holding.all_batches().filter_map(batch => batch.checkouts_left).min()
  if fewest < most { "{fewest.with_commas()}–{most.with_commas()}" } else { none }
}

// Ends with the copies that are on loan on `first_day`, if any are.
pub fn holding_limits(holding: Holding, first_day: Date) -> Text {
  if holding.is_pay_per_use { return "pay per use" }

  var limits = List<Text>()
  if holding.last_day is some(date) { limits.push("until {date}") }
  if holding.checkouts_left is some(left) {
    amount = if checkouts_range(holding) is some(range) {
      "{range} uses"
    } else {
      counted(left, "use", "uses")
    }

    limits.push("{amount} left{if holding.copies > 1 { " each" } else { "" }}")
  }

  if limits.is_empty() { limits.push("no expiry") }
  copies_out = holding.copies_out(first_day)
  if copies_out > 0 { limits.push("{copies_out.with_commas()} out") }
  limits.join(", ")
}

expect money(1234.5) == "$1,234.50"

expect [99_999, 100_000, 9_999_999, 10_000_000].map(short_count)
  == ["99999", "100k", "9999k", "10M"]
