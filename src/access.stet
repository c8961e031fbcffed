// Who is calling, and which tables they may change. Everyone works at one plant and may read its
// records, so what differs between callers is what they may write.

import json { Json }
import keys
import sql { Row }
import server/auth
import server/http { SignedIn, Staff }
import server/row_ids { Id }
import server/tables

// ## Callers

// In order of rank, since the library knows a role by its number.
pub type Role = operator | manager
pub Role is Json
pub Role is Row

// A handler's first parameter is one of these. A manager can do all that an operator can.
pub type Operator = SignedIn<Text>
pub type Manager = Staff<Text>

// The first migration adds this account, which is a manager's.
const admin_id: Str = "1"

data TokenOwner is Row { id: Int, role: Role }

// The admin's token is a setting. Every other is stored, as its hash.
pub fn sign_in(request: http.SignInRequest, admin_token: keys.Key) -> auth.SignIn<Text> {
  proof = auth.verify_key("ADMIN_TOKEN", request.bearer(), admin_token) catch e {
    return auth.key_unavailable(e)
  }

  if proof is not none {
    return auth.by_proof_lookup(proof, _ => :found(copy admin_id, Int(Role.manager)))
  }

  auth.by_hash(request.bearer(), hash => {
    owner = Accounts.whole().find_by_token<TokenOwner>("token_hash", hash) else return :unknown
    :found("{owner.id}", Int(owner.role))
  })
}

pub fn as_operator(manager: Manager) -> Operator { http.caller_of_staff(manager) }

pub fn is_manager(operator: Operator) -> Bool { operator.role >= Int(Role.manager) }

pub fn account_id(operator: Operator) -> Int {
  operator.id.to_int() else panic("sign_in gives each caller their account's number")
}

// ## Tables

pub type Accounts {}

Accounts is tables.OfMember {
  name = "account"
  member_column = "id"
}

pub fn accounts(manager: Manager) -> sql.Writable<Accounts, sql.Everyone> {
  Accounts.whole().for_staff(manager)
}

pub type Bins {}

Bins is tables.Shared {
  name = "bin"
  fixed = ["code"]
}

pub Bins is row_ids.Table {
  fn column() -> row_ids.Column { Bins.whole().ids_in("code") }
}

pub fn bins(_: Operator) -> sql.Writable<Bins, sql.Everyone> { Bins.rows() }

pub type Lots {}

Lots is tables.Shared {
  name = "lot"
  fixed = ["code"]
}

pub Lots is row_ids.Table {
  fn column() -> row_ids.Column { Lots.whole().ids_in("code") }
}

pub fn lots(_: Operator) -> sql.Writable<Lots, sql.Everyone> { Lots.rows() }

pub type Batches {}

Batches is tables.Shared {
  name = "batch"
  fixed = ["code"]
}

pub Batches is row_ids.Table {
  fn column() -> row_ids.Column { Batches.whole().ids_in("code") }
}

pub fn batches(_: Operator) -> sql.Writable<Batches, sql.Everyone> { Batches.rows() }

pub type Movements {}
Movements is tables.Shared { name = "movement" }

// Those that count.
pub fn movements(_: Operator) -> sql.Writable<Movements, sql.Everyone> {
  Movements.rows().where("voided_at is null")
}

pub fn movements_with_voided(_: Operator) -> sql.Rows<Movements> { Movements.rows().read_only() }

pub type RefusedPours {}
RefusedPours is tables.Shared { name = "refused_pour" }

pub fn refused_pours(_: Operator) -> sql.Writable<RefusedPours, sql.Everyone> {
  RefusedPours.rows()
}

pub type Recalls {}

Recalls is tables.Shared {
  name = "recall"
  fixed = ["lot"]
}

pub Recalls is row_ids.Table {
  fn column() -> row_ids.Column { Recalls.whole().ids_in("lot") }
}

pub fn recalls(_: Manager) -> sql.Writable<Recalls, sql.Everyone> { Recalls.rows() }

// For checking an operator's record, and not for showing to them.
pub fn recalls_to_check(_: Operator) -> sql.Rows<Recalls> { Recalls.rows().read_only() }

pub type Customers {}

Customers is tables.Shared {
  name = "customer"
  fixed = ["code"]
}

pub Customers is row_ids.Table {
  fn column() -> row_ids.Column { Customers.whole().ids_in("code") }
}

pub fn customers(_: Operator) -> sql.Writable<Customers, sql.Everyone> { Customers.rows() }

pub type Shipments {}
Shipments is tables.Shared { name = "shipment" }

// Those that count.
pub fn shipments(_: Operator) -> sql.Writable<Shipments, sql.Everyone> {
  Shipments.rows().where("voided_at is null")
}

pub fn shipments_with_voided(_: Operator) -> sql.Rows<Shipments> { Shipments.rows().read_only() }
