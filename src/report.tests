import ./fixtures { draw, pour, shipment }
import ./plant { Action, Bin, BusyDay, Buyer, Plant }

// Of the 25 g of lot L, 10 g may be in X, 20 g in Y, and 15 g surely are in Z. W is clear.
fn traced() -> Trace {
  tracing.follow("L", [
    pour("M", "A", 900),
    draw("A", "W", 100),
    pour("L", "A", 10),
    draw("A", "X", 100),
    draw("A", "Y", 100),
    pour("L", "B", 15),
    draw("B", "Z", 15),
    draw("A", "Y", 100),
  ])
}

fn limit_for(sent: [Shipment]) -> Int {
  affected_customers(traced(), sent)[0].quantities.value.at_most_grams
}

test "a customer's limit counts each batch once, and the lot once" {
  expect limit_for([shipment("DELI", "X", 4), shipment("DELI", "X", 4)]) == 8
  expect limit_for([shipment("DELI", "X", 40), shipment("DELI", "X", 40)]) == 10
  expect limit_for([shipment("DELI", "X", 40), shipment("DELI", "Y", 5)]) == 15
  expect limit_for([shipment("DELI", "X", 40), shipment("DELI", "Z", 15), shipment("DELI", "Y", 9)])
    == 25
}

type Made = w | x | y | z
type Few = Int where 1 <= it <= 15

test "a customer is listed with just what they were sent of batches that aren't clear" (
  orders: List<(Buyer, Made, Few)>,
) {
  sent = orders.map(((buyer, made, grams)) => {
    shipment(buyer.name.upper_ascii(), made.name.upper_ascii(), grams)
  })

  listed = affected_customers(traced(), sent)
  for buyer in Buyer.all {
    [_, x, y, z] = Made.all.map(made => {
      orders.filter(order => order.0 == buyer and order.1 == made).sum(order => order.2)
    }) else panic("there are four batches")

    found = listed.filter(entry => entry.customer == buyer.name.upper_ascii())
    expect found.size == if x + y + z > 0 { 1 } else { 0 }
    for customer in found {
      expect customer.shipments.sum(marked => marked.grams) == x + y + z
      expect customer.quantities.value == Quantities {
        certainly_affected_grams: z,
        possibly_affected_grams: x + y,
        at_most_grams: min(min(x, 10) + min(y, 20) + min(z, 15), 25),
      }
    }
  }
}

// ## Against a plant where every gram is known

test "what a customer really has is listed, and is within their limits" (actions: BusyDay) {
  var plant = Plant()
  for action in actions {
    plant.apply(action)
    listed = affected_customers(tracing.follow("L", plant.history), plant.shipments)
    for buyer in Buyer.all {
      sent = plant.shipments.filter(each => each.customer == buyer.code())
      received = sent.sum(each => plant.lot_in_shipment(each.id))
      customer = listed.first_where(entry => entry.customer == buyer.code()) else {
        expect received == 0
        continue
      }

      told = customer.quantities.value
      expect received <= told.at_most_grams
      expect 0 < told.at_most_grams <= told.certainly_affected_grams + told.possibly_affected_grams
      expect customer.shipments.sum(marked => plant.lot_in_shipment(marked.id)) == received
      for marked in customer.shipments {
        expect plant.lot_in_shipment(marked.id) <= marked.at_most_grams <= marked.grams
      }
    }
  }
}

test "a bin that really has some of the lot is listed, until it's cleaned out" (
  actions: List<Action>,
) {
  var plant = Plant()
  for action in actions {
    plant.apply(action)
    listed = suspect_bins(tracing.follow("L", plant.history))
    expect listed.map(entry => entry.bin).is_sorted()
    for bin in Bin.all {
      limit = listed.first_where(entry => entry.bin == bin.code())?.at_most_grams
      expect plant.lot_in_bin(bin) <= (limit else 0)
      if action == :clean(bin) { expect limit is none }
    }
  }
}
