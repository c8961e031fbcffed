import ./fixtures { draw, pour }

fn shipment(customer: Code, batch: Code, grams: Grams) -> Shipment {
  shipped_on = Date.of(2027, 3, 1) else panic("that's a date")
  Shipment { id: 1, note: "N", customer, customer_name: customer, batch, grams, shipped_on }
}

// Of the 25 g of lot L, 10 g may be in X, 20 g in Y, and 15 g surely are in Z. W is clear.
fn traced() -> Trace {
  tracing.follow("L", [
    pour("M", "A", 900),
    draw("A", "W", 100),
    pour("L", "A", 10),
    draw("A", "X", 100),
    draw("A", "Y", 100),
    pour("L", "B", 15),
    draw("B", "Z", 15),
    draw("A", "Y", 100),
  ])
}

fn limit_for(sent: [Shipment]) -> Int {
  affected_customers(traced(), sent)[0].quantities.value.at_most_grams
}

test "a customer's limit counts each batch once, and the lot once" {
  expect limit_for([shipment("DELI", "X", 4), shipment("DELI", "X", 4)]) == 8
  expect limit_for([shipment("DELI", "X", 40), shipment("DELI", "X", 40)]) == 10
  expect limit_for([shipment("DELI", "X", 40), shipment("DELI", "Y", 5)]) == 15
  expect limit_for([shipment("DELI", "X", 40), shipment("DELI", "Z", 15), shipment("DELI", "Y", 9)])
    == 25
}

type Buyer = deli | mart
type Made = w | x | y | z
type Few = Int where 1 <= it <= 15

test "a customer is listed with just what they were sent of batches that aren't clear" (
  orders: List<(Buyer, Made, Few)>,
) {
  sent = orders.map(((buyer, made, grams)) => {
    shipment(buyer.name.upper_ascii(), made.name.upper_ascii(), grams)
  })

  listed = affected_customers(traced(), sent)
  for buyer in Buyer.all {
    [_, x, y, z] = Made.all.map(made => {
      orders.filter(order => order.0 == buyer and order.1 == made).sum(order => order.2)
    }) else panic("there are four batches")

    found = listed.filter(entry => entry.customer == buyer.name.upper_ascii())
    expect found.size == if x + y + z > 0 { 1 } else { 0 }
    for customer in found {
      expect customer.shipments.sum(marked => marked.grams) == x + y + z
      expect customer.quantities.value == Quantities {
        certainly_affected_grams: z,
        possibly_affected_grams: x + y,
        at_most_grams: min(min(x, 10) + min(y, 20) + min(z, 15), 25),
      }
    }
  }
}
