// The record of what went to customers. A delivery note has one shipment for each of its batches.
import error
import format { Flat }
import json { Json }
import sql { Row }
import time { Date }
import server/db { Page, Tx }
import server/http { Created }
import server/verbs { Verbs }
import ./access { Manager, Operator }
import ./registers { Paging }
import ./report { Shipment }
import ./terms { Code, Grams }
import ./voiding { Void, Voiding }

pub fn add_routes(edit router: http.Router<Text>) {
  router.change("POST /shipments", add_shipment)
  router.read("GET /shipments", list_shipments)
  router.change("POST /shipments/:id/void", void_shipment)
}

data NewShipment is Json { note: Code, customer: Code, batch: Code, grams: Grams, shipped_on: Date }
data Added is Json, Row { id: Int }

fn add_shipment(operator: Operator, edit tx: Tx, new: NewShipment) -> Created<Added> {
  registers.check_customer(operator, edit tx, new.customer)
  registers.check_batch(operator, edit tx, new.batch)
  added = tx.execute_one<Added>("""
    insert into {access.shipments(operator)} (note, customer, batch, grams, shipped_on, recorded_by)
    values ({new.note}, {new.customer}, {new.batch}, {new.grams}, {new.shipped_on},
      {access.account_id(operator)})
    on conflict (note, batch) where voided_at is null do nothing returning *
    """)
  Created(added else fail error.conflict("That note already has that batch.", code: "shipped"))
}

// It's 404 if the shipment is already void.
fn void_shipment(manager: Manager, edit tx: Tx, id: Int, voiding: Voiding) {
  operator = access.as_operator(manager)
  tx.must_change("""
    update {access.shipments(operator)}
    set voided_by = {access.account_id(operator)}, voided_at = now(), void_reason = {voiding.reason}
    where id = {id}
    """)
}

data Entry is Json, Row {
  id: Int,
  note: Code,
  customer: Code,
  batch: Code,
  grams: Grams,
  shipped_on: Date,
  recorded_by: Int,
  recorded_at: Moment,
  void: Flat<Void>,
}

data Filter { customer: Code? = none, batch: Code? = none }
Filter is http.Query { null_is_none = false }

fn list_shipments(operator: Operator, filter: Filter, paging: Paging) -> Page<Entry> {
  var rows = access.shipments_with_voided(operator)
  if filter.customer is some(customer) { rows = rows.where("customer = {customer}") }
  if filter.batch is some(batch) { rows = rows.where("batch = {batch}") }
  db.page<Entry>(rows, "id", paging.page())
}

// Every shipment that counts, in order of customer and then of date.
pub fn all(operator: Operator, edit tx: Tx) -> List<Shipment> {
  tx.all<Shipment>("""
    select shipment.*, customer.name as customer_name
    from {access.shipments(operator)}
    join {access.customers(operator)} on customer.code = shipment.customer
    order by shipment.customer, shipment.shipped_on, shipment.id
    """)
}
