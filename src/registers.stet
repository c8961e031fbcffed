// The things that records name. Each is registered first, so that a mistyped code is refused and
// doesn't start a trail of its own.
import error
import json { Json }
import sql { Row }
import server/db { Page, Tx }
import server/http { Created }
import server/owned
import server/row_ids { Id }
import server/verbs { Verbs }
import ./access { Bins, Operator }
import ./terms { Code, Name }

pub fn add_routes(edit router: http.Router<Text>) {
  router.change("POST /bins", add_bin)
  router.read("GET /bins", list_bins)
}

// Reads a list's `after` and `limit` from the query string.
pub type Paging = owned.Wanted<500>

// Takes what an insert returned, which is none if its code was taken.
fn created<T>(take added: T?) -> Created<T> {
  Created(added else fail error.conflict("That code is already registered.", code: "code_taken"))
}

// ## Bins

data NewBin is Json { code: Code, name: Name }
data Bin is Json, Row { code: Id<Bins>, name: Text }

fn add_bin(operator: Operator, edit tx: Tx, new: NewBin) -> Created<Bin> {
  created(tx.execute_one<Bin>("""
    insert into {access.bins(operator)} (code, name) values ({new.code}, {new.name})
    on conflict (code) do nothing returning *
    """))
}

fn list_bins(operator: Operator, paging: Paging) -> Page<Bin> {
  db.page<Bin>(access.bins(operator), "code", paging.page())
}
