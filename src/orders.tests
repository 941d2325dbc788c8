import file_details
import random
import system { FakeDisk }
import ./plan { Settings, Title, max_count }
import ./samples {
  buying, drawn_plan, january, march, metered, pay_per_use, plan_of, two_titles, two_years,
}

test "orders are by month, and a title can't break the file or run as a formula" {
  plan = plan_of(Settings { first_month: january }, [
    Title {
      name: `Salt, "Sea"`,
      isbn: "9780000000019",
      offers: [buying(metered, march, 3), two_years],
    },
    Title { name: "=1+1", offers: [buying(pay_per_use, january, 10), buying(two_years, march, 1)] },
  ])
  expect csv.rows(to_csv(list(plan)), ',').map(row => row.join("|")) == [
    "Order on|Title|ISBN|License|Quantity|Price|Cost",
    "2027-01-01|'=1+1||pay per use|10|4.00|40.00",
    `2027-03-01|Salt, "Sea"|'9780000000019|26 checkouts|3|27.50|82.50`,
    "2027-03-01|'=1+1||24 months|1|60.00|60.00",
  ]
}

test "the file has a line for each purchase, and its costs add up to the plan's" (plan: Plan) {
  rows = csv.rows(to_csv(list(plan)), ',')
  expect rows.size == 1 + plan.titles.sum(title => title.offers.sum(offer => offer.purchases.size))
  expect rows[1..].sum(row => Usd.read(row[6]) else panic("that's an amount")) == plan.cost()
}

fn dollars(cents: Int) -> Text { "{cents / 100}.{(cents % 100).zero_pad(2)}" }

fn license_name(terms: Terms) -> Text {
  match (terms.months, terms.checkouts) {
    (none, none) => "no expiry"
    (none, some(1)) => "pay per use"
    (none, some(checkouts)) => "{checkouts.with_commas()} checkouts"
    (some(1), none) => "1 month"
    (some(months), none) => "{months.with_commas()} months"
    (some(months), some(1)) => "{months.with_commas()} mo or 1 use"
    (some(months), some(checkouts)) => "{months.with_commas()} mo or {checkouts.with_commas()} uses"
  }
}

// Reads the table a month at a time, from its top row down.
fn expected_lines(plan: Plan) -> List<List<Text>> {
  offers = plan.titles.flat_map(title => title.offers)
  months = Set.of(offers.flat_map(offer => offer.purchases.keys())).keys().sorted()
  var lines = List<List<Text>>()
  for month in months {
    for title in plan.titles {
      for offer in title.offers {
        copies = offer.purchases.get(month) else continue
        lines.push([
          "{month.year.zero_pad(4)}-{month.month.zero_pad(2)}-01",
          title.name,
          title.isbn,
          license_name(offer.terms),
          "{copies}",
          dollars(offer.price.units),
          dollars(offer.price.units * copies),
        ])
      }
    }
  }

  lines
}

fn written_lines(plan: Plan) -> List<List<Text>> {
  csv.rows(to_csv(list(plan)), ',')[1..].map(row => row.map(cell => csv.unescape_formula(cell)))
}

test "each line of the file is its cell of the table, whatever the names and numbers" (plan: Plan) {
  expect written_lines(plan) == expected_lines(plan)
}

test "purchases that share a month are written in the table's order" (seed: u64) {
  var rng = random.new(seed)
  plan = drawn_plan(edit rng, 4)
  expect written_lines(plan) == expected_lines(plan)
}

test "purchases that are alike each have a line, and the largest is written in full" {
  offer = buying(Offer { price: 99_999.99, terms: Terms { months: 1200 } }, march, max_count)
  title = Title { name: "A", offers: [offer, offer] }
  lines = written_lines(plan_of(Settings { first_month: january }, [title, title]))
  expect lines.map(line => line.join("|"))
    == List.filled(4, "2027-03-01|A||1,200 months|99999|99999.99|9999899000.01")
}

// These lead to two files, a and b, neither of which has to exist.
const names: List<Path> = [
  "a", "./a", "to-a", "to-to-a", "here/a", "here/to-a", "folder/up-to-a", "to-here-a", "b", "to-b",
]

fn make_links() {
  io.make_folders("folder")
  file_details.make_symlink("a", "to-a")
  file_details.make_symlink("to-a", "to-to-a")
  file_details.make_symlink(".", "here")
  file_details.make_symlink("../a", "folder/up-to-a")
  file_details.make_symlink("here/a", "to-here-a")
  file_details.make_symlink("b", "to-b")
}

fn contents(path: Path) -> Text? {
  some(io.read_text(path)) catch io.Error { reason: :missing, .. } { none }
}

test "the order list is refused just when it would land in the plan's file, by any name"
    with Fs, Disk, FileInfo, FileControl = FakeDisk.new() {
  make_links()
  (path, plan_path) = (names[each(0..names.size)], names[each(0..names.size)])
  if each(false, true) { io.save(plan_path, two_titles().to_json()) }

  before = contents(plan_path)
  var refusal: Text? = none
  file = plan_file.open(plan_path).0
  write([], path, file) catch problem { refusal = problem.reason }
  expect contents(plan_path) == before
  if refusal is some(reason) {
    io.save(path, "anything")
    expect reason == "it would replace the plan" and contents(plan_path) == "anything"
  } else {
    expect contents(path) == to_csv([])
  }
}

test "the order list isn't written if the plan's file can't be read"
    with Fs, Disk, FileInfo, FileControl = FakeDisk.new() {
  file = plan_file.open("plan.json").0
  io.make_folders("plan.json")
  expect write([], "orders.csv", file) fails WriteProblem { .. }
  expect contents("orders.csv") is none
}
