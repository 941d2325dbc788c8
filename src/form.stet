// The forms that add to a plan or change it, and how their fields are read.
import time { Date, YearMonth }
import unicode
import ./correction { Correction }
import ./holding { Holding }
import ./lending { LoanDays }
import ./plan {
  Budget, Count, FirstMonth, ForecastMonths, LicenseMonths, Name, Offer, Plan, Price, Quantity,
  Settings, Terms, Title, Usd, is_closed,
}
import ./wording

// `at` is the position of what's being changed, or none if it's being added. `prepaid` is a row of
// pay-per-use checkouts, which only a move can add.
pub type Target =
  | settings
  | title(at: Size?)
  | holding(title: Size, at: Size?)
  | prepaid(title: Size, at: Size)
  | offer(title: Size, at: Size?)

// The fields of all of the forms. `rule` says what each accepts.
pub table Field     | label: Str               | rule: Str {
  budget            | "Budget"                 | "an amount from 0 to 999,999,999.99"
  first_month       | "First month"            | "a month such as 2027-01, from 2000 to 2999"
  forecast_months   | "Months to forecast"     | "a whole number from 1 to 60"
  loan_days         | "Days in a loan"         | "a whole number from 1 to 365"
  spent             | "Spent so far"           | "an amount from 0 to 999,999,999.99"
  title             | "Title"                  | "the book's name"
  waiting           | "Readers waiting now"    | "a whole number from 0 to 99,999"
  requests          | "New requests a month"   | "a whole number from 0 to 99,999"
  isbn              | "ISBN"                   | "for the order list, or blank"
  copies            | "Copies"                 | "a whole number from 1 to 99,999"
  last_day          | "Last day to lend"       | "a date such as 2027-06-30, or blank"
  checkouts_left    | "Checkouts left on each" | "0 to 99,999, or blank for no limit"
  prepaid_checkouts | "Checkouts left"         | "a whole number from 0 to 99,999"
  price             | "Price"                  | "an amount from 0.01 to 99,999.99"
  license_months    | "Months it lasts"        | "1 to 1,200, or blank for no limit"
  license_checkouts | "Checkouts it allows"    | "1 (pay per use) to 99,999, or blank"
}

pub data Mistake { field: Field, message: Text }

// `texts` has what's in each of the form's fields, from the top down. `note` is shown below them.
pub data Form {
  target: Target,
  heading: Text,
  texts: Map<Field, Text>,
  note: Text? = none,
  mistake: Mistake? = none,
}

fn text_of<T: Shown>(value: T?) -> Text {
  if value is some(shown) { "{shown}" } else { "" }
}

pub fn for_settings(settings: Settings) -> Form {
  Form {
    target: :settings,
    heading: "Budget and forecast",
    texts: Map.of_pairs([
      (:budget, "{settings.budget}"),
      (:first_month, "{settings.first_month}"),
      (:forecast_months, "{settings.months}"),
      (:loan_days, "{settings.loan_days}"),
      (:spent, "{settings.spent}"),
    ]),
  }
}

// A new plan's budget is blank, so that it has to be entered.
pub fn for_new_plan(settings: Settings) -> Form {
  var form = for_settings(settings)
  form.texts[:budget] = ""
  form
}

pub fn for_title(plan: Plan, at: Size?) -> Form {
  title = at.map(position => plan.titles[position])
  var texts = Map<Field, Text>()
  texts[:title] = title?.name else ""
  texts[:waiting] = text_of(title?.waiting)

  // Once the title is in the table, its requests are changed there.
  if at is none { texts[:requests] = "" }
  texts[:isbn] = title?.isbn else ""
  Form { target: :title(at), heading: "Title", texts }
}

// Returns the form that suits a row that the title has.
pub fn for_owned_row(plan: Plan, title: Size, at: Size) -> Form {
  checkouts =
    plan.titles[title].holdings[at].prepaid_checkouts() else return for_holding(plan, title, at)
  for_prepaid(plan, title, at, checkouts)
}

pub fn for_holding(plan: Plan, title: Size, at: Size?) -> Form {
  holding = at.map(position => plan.titles[title].holdings[position])
  Form {
    target: :holding(title, at),
    heading: "Owned copies of {plan.titles[title].name}",
    texts: Map.of_pairs([
      (:copies, text_of(holding?.copies)),
      (:last_day, text_of(holding?.last_day)),
      (:checkouts_left, text_of(holding?.checkouts_left)),
    ]),
    note: if holding is some(row) and wording.checkouts_range(row) is some(range) {
      "The copies have {range} checkouts left. A new number goes to every copy."
    } else {
      none
    },
  }
}

fn for_prepaid(plan: Plan, title: Size, at: Size, checkouts: Count) -> Form {
  Form {
    target: :prepaid(title, at),
    heading: "Pay-per-use checkouts of {plan.titles[title].name}",
    texts: Map.of_pairs([(:prepaid_checkouts, "{checkouts}")]),
  }
}

pub fn for_offer(plan: Plan, title: Size, at: Size?) -> Form {
  offer = at.map(position => plan.titles[title].offers[position])
  Form {
    target: :offer(title, at),
    heading: "License for sale: {plan.titles[title].name}",
    texts: Map.of_pairs([
      (:price, text_of(offer?.price)),
      (:license_months, text_of(offer?.terms.months)),
      (:license_checkouts, text_of(offer?.terms.checkouts)),
    ]),
  }
}

// A comma has to separate thousands, so that 4,50 isn't taken for 450.
fn without_commas(text: Str) -> Text? {
  digits = text.replace(",", "")
  if digits == text or digits.with_commas() == text { digits } else { none }
}

fn whole_number(text: Str) -> Int? { (try without_commas(text)).to_int() }

// `Usd.read` would also take an exponent, which here can only be a slip.
fn amount(text: Str) -> Usd? {
  digits = try without_commas(text.trim_prefix("$"))
  if digits.bytes.all(byte => byte is '0'..='9' | '.') { Usd.read(digits) } else { none }
}

fn Form.text(self, field: Field) -> Text { unicode.trim(@texts[field]) }

fn Form.required<T: Owned>(self, field: Field, parse: fn(Str) -> T?) -> T {
  parse(@text(field)) else fail Mistake { field, message: "{field.label}: enter {field.rule}." }
}

fn Form.optional<T: Owned>(self, field: Field, parse: fn(Str) -> T?) -> T? {
  if @text(field).is_empty() { none } else { some(@required(field, parse)) }
}

fn Form.with_settings(self, plan: Plan) -> Plan {
  budget = @required(:budget, text => Budget.of(try amount(text)))
  first_month = @required(:first_month, text => FirstMonth.of(try YearMonth.read(text)))
  last_closed = plan.settings.last_closed
  if last_closed is some(closed) and is_closed(first_month, closed) {
    fail Mistake {
      field: :first_month,
      message: "{wording.month_and_year(closed)} is closed, so the first month has to be later.",
    }
  }

  settings = Settings {
    budget,
    first_month,
    months: @required(:forecast_months, text => ForecastMonths.of(try whole_number(text))),
    loan_days: @required(:loan_days, text => LoanDays.of(try whole_number(text))),
    spent: @required(:spent, text => Budget.of(try amount(text))),
    last_closed,
  }

  changed = Plan { ..plan, settings }
  changed.check_purchases() catch stray {
    (field, advice) = if stray.month < settings.first_month {
      (Field.first_month, "To count it as bought, cancel this and press m to move on.")
    } else {
      (Field.forecast_months, "Clear it first, and if it's been bought, add it as owned copies.")
    }

    fail Mistake {
      field,
      message: "{stray.title} has a purchase in {wording.month_and_year(stray.month)}, which this "
        + "leaves out. {advice}",
    }
  }

  changed
}

fn Form.with_title(self, plan: Plan, at: Size?) -> Plan {
  name = @required(:title, text => Name.of(Text(text)))
  waiting = @required(:waiting, text => Count.of(try whole_number(text)))
  isbn = @text(:isbn)
  if at is some(position) {
    return plan.with_title(position, Title { ..plan.titles[position].value, name, waiting, isbn })
  }

  monthly = @required(:requests, text => Count.of(try whole_number(text)))
  requests = Map.of_pairs([(plan.settings.month(0), monthly)])
  Plan { ..plan, titles: plan.titles + [Frozen.of(Title { name, isbn, waiting, requests })] }
}

fn Form.with_holding(self, settings: Settings, take title: Title, at: Size?) -> Title {
  copies = @required(:copies, text => Quantity.of(try whole_number(text)))
  last_day = @optional(:last_day, text => Date.read(text))
  checkouts_left = @optional(:checkouts_left, text => Count.of(try whole_number(text)))
  if at is some(position) {
    entered = Correction { copies, last_day, checkouts_left }
    title.holdings[position] = correction.corrected(settings, title.holdings[position], entered)
  } else {
    title.holdings.push(Holding(copies, last_day, checkouts_left))
  }

  title
}

fn Form.with_prepaid(self, take title: Title, at: Size) -> Title {
  checkouts = @required(:prepaid_checkouts, text => Count.of(try whole_number(text)))
  title.holdings[at] = Holding.pay_per_use(checkouts)
  title
}

fn Form.with_offer(self, take title: Title, at: Size?) -> Title {
  price = @required(:price, text => Price.of(try amount(text)))
  terms = Terms {
    months: @optional(:license_months, text => LicenseMonths.of(try whole_number(text))),
    checkouts: @optional(:license_checkouts, text => Quantity.of(try whole_number(text))),
  }

  if at is some(position) {
    edit offer = title.offers[position]
    (offer.price, offer.terms) = (price, terms)
  } else {
    title.offers.push(Offer { price, terms })
  }

  title
}

// Returns the plan with this form's entries in it, or fails with the first field that's wrong.
pub fn Form.apply(self, plan: Plan) -> Plan {
  match @target {
    :settings => @with_settings(plan)
    :title(at) => @with_title(plan, at)
    :holding(title, at) =>
      plan.with_title(title, @with_holding(plan.settings, plan.titles[title].value, at))
    :prepaid(title, at) => plan.with_title(title, @with_prepaid(plan.titles[title].value, at))
    :offer(title, at) => plan.with_title(title, @with_offer(plan.titles[title].value, at))
  }
}
