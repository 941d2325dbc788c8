// The order list, which has a line for each purchase in the table.
import csv
import io
import time { YearMonth }
import ./plan { Plan, Price, Quantity, Terms, Usd }

pub data Order {
  month: YearMonth,
  title: Text,
  isbn: Text,
  terms: Terms,
  copies: Quantity,
  price: Price,
}

pub data WriteProblem { reason: Text }

pub fn Order.cost(self) -> Usd { @price * @copies }

// Returns the orders by month, and within a month in the table's order.
pub fn list(plan: Plan) -> List<Order> {
  var orders = List<Order>()
  for title in plan.titles {
    for offer in title.offers {
      for month, copies in offer.purchases {
        orders.push(Order {
          month,
          title: title.name,
          isbn: title.isbn,
          terms: offer.terms,
          copies,
          price: offer.price,
        })
      }
    }
  }

  orders.sort_by(order => order.month)
  orders
}

pub fn to_csv(orders: [Order]) -> Text {
  var writer = csv.Writer.for_people(',', [:general, :words, :codes])
  writer.write_row(["Order on", "Title", "ISBN", "License", "Quantity", "Price", "Cost"])
  for order in orders {
    writer.write_row([
      "{order.month.first_day()}",
      order.title,
      order.isbn,
      order.terms.describe(),
      "{order.copies}",
      "{order.price}",
      "{order.cost()}",
    ])
  }

  // Excel needs the byte-order mark to show letters that aren't ASCII.
  "\u{feff}" + writer.take_text()
}

pub fn write(orders: [Order], path: Path, plan_path: Path) {
  is_plan = io.is_same_file(path, plan_path) catch e { fail WriteProblem { reason: "{e}" } }
  if is_plan { fail WriteProblem { reason: "it would replace the plan" } }
  io.save(path, to_csv(orders)) catch e { fail WriteProblem { reason: "{e}" } }
}
