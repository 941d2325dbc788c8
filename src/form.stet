// The forms that add to a plan or change it, and how their fields are read.
import time { Date, YearMonth }
import unicode
import ./correction { Correction }
import ./holding { Holding }
import ./lending { LoanDays }
import ./plan {
  Budget, Count, FirstMonth, ForecastMonths, LicenseMonths, Name, Offer, Plan, Price, Quantity,
  Settings, Terms, Title, Usd, is_closed,
}
import ./wording

// `at` is the position of what's being changed, or none if it's being added.
pub type Target =
  | settings
  | title(at: Size?)
  | holding(title: Size, at: Size?)
  | offer(title: Size, at: Size?)

// `rule` says what the field accepts.
pub data Field { label: Text, rule: Text, text: Text }
pub data Mistake { field: Size, message: Text }

// `note` is shown below the fields.
pub data Form {
  target: Target,
  heading: Text,
  fields: List<Field>,
  note: Text? = none,
  mistake: Mistake? = none,
}

const budget_rule = "an amount from 0 to 999,999,999.99"
const count_rule = "a whole number from 0 to 99,999"

fn text_of<T: Shown>(value: T?) -> Text {
  if value is some(shown) { "{shown}" } else { "" }
}

pub fn for_settings(settings: Settings) -> Form {
  Form {
    target: :settings,
    heading: "Budget and forecast",
    fields: [
      Field { label: "Budget", rule: budget_rule, text: "{settings.budget}" },
      Field {
        label: "First month",
        rule: "a month such as 2027-01, from 2000 to 2999",
        text: "{settings.first_month}",
      },
      Field {
        label: "Months to forecast",
        rule: "a whole number from 1 to 60",
        text: "{settings.months}",
      },
      Field {
        label: "Days in a loan",
        rule: "a whole number from 1 to 365",
        text: "{settings.loan_days}",
      },
      Field { label: "Spent so far", rule: budget_rule, text: "{settings.spent}" },
    ],
  }
}

// A new plan's budget is blank, so that it has to be entered.
pub fn for_new_plan(settings: Settings) -> Form {
  var form = for_settings(settings)
  form.fields[0].text.clear()
  form
}

pub fn for_title(plan: Plan, at: Size?) -> Form {
  title = at.map(position => plan.titles[position])
  var fields: List<Field> = [
    Field { label: "Title", rule: "the book's name", text: title?.name else "" },
    Field { label: "Readers waiting now", rule: count_rule, text: text_of(title?.waiting) },
    Field { label: "ISBN", rule: "for the order list, or blank", text: title?.isbn else "" },
  ]

  // Once the title is in the table, its requests are changed there.
  if at is none {
    fields.insert(2, Field { label: "New requests a month", rule: count_rule, text: "" })
  }

  Form { target: :title(at), heading: "Title", fields }
}

pub fn for_holding(plan: Plan, title: Size, at: Size?) -> Form {
  holding = at.map(position => plan.titles[title].holdings[position])
  if holding is some(row) and row.prepaid_checkouts() is some(checkouts) {
    return Form {
      target: :holding(title, at),
      heading: "Pay-per-use checkouts of {plan.titles[title].name}",
      fields: [Field { label: "Checkouts left", rule: count_rule, text: "{checkouts}" }],
    }
  }

  Form {
    target: :holding(title, at),
    heading: "Owned copies of {plan.titles[title].name}",
    fields: [
      Field {
        label: "Copies",
        rule: "a whole number from 1 to 99,999",
        text: text_of(holding?.copies),
      },
      Field {
        label: "Last day to lend",
        rule: "a date such as 2027-06-30, or blank",
        text: text_of(holding?.last_day),
      },
      Field {
        label: "Checkouts left on each",
        rule: "0 to 99,999, or blank for no limit",
        text: text_of(holding?.checkouts_left),
      },
    ],
    note: if holding is some(row) and wording.checkouts_range(row) is some(range) {
      "The copies have {range} checkouts left. A new number goes to every copy."
    } else {
      none
    },
  }
}

pub fn for_offer(plan: Plan, title: Size, at: Size?) -> Form {
  offer = at.map(position => plan.titles[title].offers[position])
  Form {
    target: :offer(title, at),
    heading: "License for sale: {plan.titles[title].name}",
    fields: [
      Field {
        label: "Price",
        rule: "an amount from 0.01 to 99,999.99",
        text: text_of(offer?.price),
      },
      Field {
        label: "Months it lasts",
        rule: "1 to 1,200, or blank for no limit",
        text: text_of(offer?.terms.months),
      },
      Field {
        label: "Checkouts it allows",
        rule: "1 (pay per use) to 99,999, or blank",
        text: text_of(offer?.terms.checkouts),
      },
    ],
  }
}

// A comma has to separate thousands, so that 4,50 isn't taken for 450.
fn without_commas(text: Str) -> Text? {
  digits = text.replace(",", "")
  if digits == text or digits.with_commas() == text { digits } else { none }
}

fn whole_number(text: Str) -> Int? { (try without_commas(text)).to_int() }

// `Usd.read` would also take an exponent, which here can only be a slip.
fn amount(text: Str) -> Usd? {
  digits = try without_commas(text.trim_prefix("$"))
  if digits.bytes.all(byte => byte is '0'..='9' | '.') { Usd.read(digits) } else { none }
}

fn Form.text(self, field: Size) -> Text { unicode.trim(@fields[field].text) }

fn Form.required<T: Owned>(self, field: Size, parse: fn(Str) -> T?) -> T {
  parse(@text(field))
    else fail Mistake { field, message: "{@fields[field].label}: enter {@fields[field].rule}." }
}

fn Form.optional<T: Owned>(self, field: Size, parse: fn(Str) -> T?) -> T? {
  if @text(field).is_empty() { none } else { some(@required(field, parse)) }
}

fn Form.with_settings(self, plan: Plan) -> Plan {
  budget = @required(0, text => Budget.of(try amount(text)))
  first_month = @required(1, text => FirstMonth.of(try YearMonth.read(text)))
  last_closed = plan.settings.last_closed
  if last_closed is some(closed) and is_closed(first_month, closed) {
    fail Mistake {
      field: 1,
      message: "{wording.month_and_year(closed)} is closed, so the first month has to be later.",
    }
  }

  settings = Settings {
    budget,
    first_month,
    months: @required(2, text => ForecastMonths.of(try whole_number(text))),
    loan_days: @required(3, text => LoanDays.of(try whole_number(text))),
    spent: @required(4, text => Budget.of(try amount(text))),
    last_closed,
  }

  changed = Plan { ..plan, settings }
  changed.check_purchases() catch stray {
    (field, advice) = if stray.month < settings.first_month {
      (1, "To count it as bought, cancel this and press m to move on.")
    } else {
      (2, "Clear it first, and if it's been bought, add it as owned copies.")
    }

    fail Mistake {
      field,
      message: "{stray.title} has a purchase in {wording.month_and_year(stray.month)}, which this "
        + "leaves out. {advice}",
    }
  }

  changed
}

fn Form.with_title(self, plan: Plan, at: Size?) -> Plan {
  name = @required(0, text => Name.of(Text(text)))
  waiting = @required(1, text => Count.of(try whole_number(text)))
  isbn = @text(@fields.size - 1)
  if at is some(position) {
    return plan.with_title(position, Title { ..plan.titles[position].value, name, waiting, isbn })
  }

  monthly = @required(2, text => Count.of(try whole_number(text)))
  requests = Map.of_pairs([(plan.settings.month(0), monthly)])
  Plan { ..plan, titles: plan.titles + [Frozen.of(Title { name, isbn, waiting, requests })] }
}

fn Form.with_holding(self, settings: Settings, take title: Title, at: Size?) -> Title {
  if at is some(position) and title.holdings[position].is_pay_per_use {
    checkouts = @required(0, text => Count.of(try whole_number(text)))
    title.holdings[position] = Holding.pay_per_use(checkouts)
    return title
  }

  copies = @required(0, text => Quantity.of(try whole_number(text)))
  last_day = @optional(1, text => Date.read(text))
  checkouts_left = @optional(2, text => Count.of(try whole_number(text)))
  if at is some(position) {
    entered = Correction { copies, last_day, checkouts_left }
    title.holdings[position] = correction.corrected(settings, title.holdings[position], entered)
  } else {
    title.holdings.push(Holding(copies, last_day, checkouts_left))
  }

  title
}

fn Form.with_offer(self, take title: Title, at: Size?) -> Title {
  price = @required(0, text => Price.of(try amount(text)))
  terms = Terms {
    months: @optional(1, text => LicenseMonths.of(try whole_number(text))),
    checkouts: @optional(2, text => Quantity.of(try whole_number(text))),
  }

  if at is some(position) {
    edit offer = title.offers[position]
    (offer.price, offer.terms) = (price, terms)
  } else {
    title.offers.push(Offer { price, terms })
  }

  title
}

// Returns the plan with this form's entries in it, or fails with the first field that's wrong.
pub fn Form.apply(self, plan: Plan) -> Plan {
  match @target {
    :settings => @with_settings(plan)
    :title(at) => @with_title(plan, at)
    :holding(title, at) =>
      plan.with_title(title, @with_holding(plan.settings, plan.titles[title].value, at))
    :offer(title, at) => plan.with_title(title, @with_offer(plan.titles[title].value, at))
  }
}
