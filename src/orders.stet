// The order list, which has a line for each purchase in the table.
import csv
import file_details
import io
import time { YearMonth }
import ./plan {
  Offer, Plan, Price, Quantity, Terms, Title, Usd, cents_for_offer, cents_for_title, cents_planned,
}
import ./plan_file { PlanFile }

pub data Order {
  month: YearMonth,
  title: Text,
  isbn: Text,
  terms: Terms,
  copies: Quantity,
  price: Price,
}

pub data WriteProblem { reason: Text }

pub fn Order.cost(self) -> Usd { @price * @copies }

spec fn cents_ordered(orders: [Order]) -> Int {
  orders.sum(order => order.price.units * order.copies)
}

// The order is for this title on this license, and has the copies in that row's cell for its month.
spec fn is_purchase(order: Order, title: Title, offer: Offer) -> Bool {
  order.title == title.name
    and order.isbn == title.isbn
    and order.terms == offer.terms
    and order.price == offer.price
    and order.copies == offer.copies_in(order.month)
}

// Two titles or two licenses can be alike, so an order can match more than one cell.
spec fn matching_cells(order: Order, titles: [Frozen<Title>]) -> Int {
  titles.sum(title => title.offers.count(offer => is_purchase(order, title.value, offer)))
}

fn orders_for(title: Title, offer: Offer) -> List<Order> {
  claim cents_ordered(result) == cents_for_offer(offer)
  claim every order: Order {
    result.count(line => line == order) == if is_purchase(order, title, offer) { 1 } else { 0 }
  }

  var orders = List<Order>()
  for month, copies in offer.purchases {
    invariant every order: Order {
      orders.count(line => line == order)
        == if is_purchase(order, title, offer) and not _rest.has(order.month) { 1 } else { 0 }
    }

    orders.push(Order {
      month,
      title: title.name,
      isbn: title.isbn,
      terms: offer.terms,
      copies,
      price: offer.price,
    })
  }

  orders
}

// Returns the orders by month, and within a month in the table's order.
pub fn list(plan: Plan) -> List<Order> {
  // The orders cost exactly what the table's purchases do.
  claim cents_ordered(result) == cents_planned(plan)

  // Each purchase in the table has a line, and there are no others.
  claim every order: Order {
    result.count(line => line == order) == matching_cells(order, plan.titles)
  }

  claim every at in 1..result.size { result[at - 1].month <= result[at].month }

  var orders = List<Order>()
  for position, title in plan.titles {
    spec earlier_titles = cents_ordered(orders)
    for at, offer in title.offers {
      invariant cents_ordered(orders)
        == earlier_titles + title.offers[..at].sum(done => cents_for_offer(done))
      invariant every order: Order {
        orders.count(line => line == order)
          == matching_cells(order, plan.titles[..position])
            + title.offers[..at].count(done => is_purchase(order, title.value, done))
      }

      orders.append(orders_for(title.value, offer))
    }
  }

  orders.sort_by(order => order.month)
  orders
}

pub fn to_csv(orders: [Order]) -> Text {
  var writer = csv.Writer.for_people(',', [:general, :words, :codes])
  writer.write_row(["Order on", "Title", "ISBN", "License", "Quantity", "Price", "Cost"])
  for order in orders {
    writer.write_row([
      "{order.month.first_day()}",
      order.title,
      order.isbn,
      order.terms.describe(),
      "{order.copies}",
      "{order.price}",
      "{order.cost()}",
    ])
  }

  // Excel needs the byte-order mark to show letters that aren't ASCII.
  "\u{feff}" + writer.take_text()
}

// A new plan has no file yet, so the places where the two would be saved are compared too. A save
// follows a link even if it leads to nothing, which `is_within` doesn't.
fn is_plans_file(path: Path, plan_path: Path) -> Bool {
  io.is_same_file(path, plan_path)
    or io.is_within(file_details.resolve_link(path), file_details.resolve_link(plan_path))
}

pub fn write(orders: [Order], path: Path, plan_file: PlanFile) {
  is_plan = is_plans_file(path, plan_file.path) catch e { fail WriteProblem { reason: "{e}" } }
  if is_plan { fail WriteProblem { reason: "it would replace the plan" } }

  // This comes last, to leave another program as little time as possible.
  text = to_csv(orders)
  plan_file.check_unchanged() catch e {
    fail WriteProblem {
      reason: if e is :changed {
        "the plan has changed, and should be reopened."
      } else {
        "can't check the plan's file: {e}"
      },
    }
  }

  io.save(path, text) catch e { fail WriteProblem { reason: "{e}" } }
}
