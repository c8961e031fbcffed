// Short ways for tests to write movements and shipments.
import time { Date }
import ./movement { Cleanout, Draw, Movement, Pour, Rework, Transfer }
import ./report { Shipment }
import ./terms { Code, Grams }

pub fn pour(lot: Code, bin: Code, grams: Grams) -> Movement { :pour(Pour { lot, bin, grams }) }

pub fn draw(bin: Code, batch: Code, grams: Grams) -> Movement { :draw(Draw { bin, batch, grams }) }

pub fn transfer(from: Code, to: Code, grams: Grams) -> Movement {
  :transfer(Transfer { from, to, grams })
}

pub fn cleanout(bin: Code) -> Movement { :cleanout(Cleanout { bin }) }

pub fn rework(batch: Code, bin: Code, grams: Grams) -> Movement {
  :rework(Rework { batch, bin, grams })
}

pub fn shipment(customer: Code, batch: Code, grams: Grams, id: Int = 1) -> Shipment {
  shipped_on = Date.of(2027, 3, 1) else panic("that's a date")
  Shipment { id, note: "N", customer, customer_name: customer, batch, grams, shipped_on }
}
