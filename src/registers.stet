// The things that records name. Each is registered first, so that a mistyped code is refused and
// doesn't start a trail of its own.
import error
import json { Json }
import sql { Row }
import server/db { Page, Tx }
import server/http { Created }
import server/owned
import server/row_ids { Id }
import server/verbs { Verbs }
import ./access { Batches, Bins, Customers, Lots, Manager, Operator }
import ./terms { Code, Grams, Name }

pub fn add_routes(edit router: http.Router<Text>) {
  router.change("POST /bins", add_bin)
  router.read("GET /bins", list_bins)
  router.change("POST /lots", add_lot)
  router.read("GET /lots", list_lots)
  router.change("PUT /lots/:code/weight", correct_weight)
  router.change("POST /batches", add_batch)
  router.read("GET /batches", list_batches)
  router.change("POST /customers", add_customer)
  router.read("GET /customers", list_customers)
}

// Reads a list's `after` and `limit` from the query string.
pub type Paging = owned.Wanted<500>

// Takes what an insert returned, which is none if its code was taken.
fn created<T>(take added: T?) -> Created<T> {
  Created(added else fail error.conflict("That code is already registered.", code: "code_taken"))
}

// Fails with 400 if looking up the request's `field` found nothing.
fn check_found(field: Str, found: Text?) { _ = error.check_field(field, found, "isn't registered") }

// ## Bins

data NewBin is Json { code: Code, name: Name }
data Bin is Json, Row { code: Id<Bins>, name: Text }

fn add_bin(operator: Operator, edit tx: Tx, new: NewBin) -> Created<Bin> {
  created(tx.execute_one<Bin>("""
    insert into {access.bins(operator)} (code, name) values ({new.code}, {new.name})
    on conflict (code) do nothing returning *
    """))
}

fn list_bins(operator: Operator, paging: Paging) -> Page<Bin> {
  db.page<Bin>(access.bins(operator), "code", paging.page())
}

pub fn check_bin(operator: Operator, edit tx: Tx, code: Code, field: Str = "bin") {
  check_found(field, tx.one<Text>("select code from {access.bins(operator)} where code = {code}"))
}

// ## Lots

data NewLot is Json { code: Code, ingredient: Name, supplier: Name, grams: Grams }
pub data Lot is Json, Row { code: Id<Lots>, ingredient: Text, supplier: Text, grams: Grams }

fn add_lot(operator: Operator, edit tx: Tx, new: NewLot) -> Created<Lot> {
  created(tx.execute_one<Lot>("""
    insert into {access.lots(operator)} (code, ingredient, supplier, grams)
    values ({new.code}, {new.ingredient}, {new.supplier}, {new.grams})
    on conflict (code) do nothing returning *
    """))
}

fn list_lots(operator: Operator, paging: Paging) -> Page<Lot> {
  db.page<Lot>(access.lots(operator), "code", paging.page())
}

data Weight is Json { grams: Grams }

// Without this, a weight that was entered too low would keep real pours off the record.
fn correct_weight(manager: Manager, edit tx: Tx, code: Code, weight: Weight) -> Lot {
  lots = access.lots(access.as_operator(manager))
  error.found(
    tx.execute_one<Lot>("update {lots} set grams = {weight.grams} where code = {code} returning *")
  )
}

pub fn check_lot(operator: Operator, edit tx: Tx, code: Code) {
  check_found("lot", tx.one<Text>("select code from {access.lots(operator)} where code = {code}"))
}

// ## Batches
// A batch has no weight of its own. It weighs what was drawn for it.

data NewBatch is Json { code: Code, product: Name }
data Batch is Json, Row { code: Id<Batches>, product: Text }

fn add_batch(operator: Operator, edit tx: Tx, new: NewBatch) -> Created<Batch> {
  created(tx.execute_one<Batch>("""
    insert into {access.batches(operator)} (code, product) values ({new.code}, {new.product})
    on conflict (code) do nothing returning *
    """))
}

fn list_batches(operator: Operator, paging: Paging) -> Page<Batch> {
  db.page<Batch>(access.batches(operator), "code", paging.page())
}

pub fn check_batch(operator: Operator, edit tx: Tx, code: Code) {
  batches = access.batches(operator)
  check_found("batch", tx.one<Text>("select code from {batches} where code = {code}"))
}

// ## Customers

data NewCustomer is Json { code: Code, name: Name }
data Customer is Json, Row { code: Id<Customers>, name: Text }

fn add_customer(operator: Operator, edit tx: Tx, new: NewCustomer) -> Created<Customer> {
  created(tx.execute_one<Customer>("""
    insert into {access.customers(operator)} (code, name) values ({new.code}, {new.name})
    on conflict (code) do nothing returning *
    """))
}

fn list_customers(operator: Operator, paging: Paging) -> Page<Customer> {
  db.page<Customer>(access.customers(operator), "code", paging.page())
}

pub fn check_customer(operator: Operator, edit tx: Tx, code: Code) {
  customers = access.customers(operator)
  check_found("customer", tx.one<Text>("select code from {customers} where code = {code}"))
}
